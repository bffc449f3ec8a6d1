// The drawing that people work on.
import ../state/yard
import ./drawing
import ./trouble

pub view YardMap() {
  sheet = drawing.Sheet(yard.survey.layout)

  <svg
    class="drawing map"
    viewBox={sheet.view_box()}
    font-size={sheet.letter}
    role="group"
    aria-label="The yard"
  >
    <drawing.Textures/>
    <drawing.Ground survey={yard.survey}/>
    for at, one in yard.plan.items key at { <drawing.Standing item={one}/> }
    <trouble.Trouble survey={yard.survey}/>
    <drawing.Names survey={yard.survey}/>
    <trouble.Marks survey={yard.survey}/>
  </svg>
}

pub view Legend() {
  <ul class="legend" aria-label="Key to the drawing">
    <li><span class="swatch own"></span>"Clear space"</li>
    <li><span class="swatch shared"></span>"Shareable"</li>
    <li><span class="swatch arc"></span>"Swing arc"</li>
    <li><span class="swatch run-out"></span>"Slide run-out"</li>
    <li><span class="swatch conflict"></span>"Conflict"</li>
    <li><span class="swatch risky"></span>"Risky run"</li>
  </ul>
}
