import ./rules/example
import ./rules/survey { Survey }
import ./views/drawing

live survey = Survey(example.yard())

view Page() {
  sheet = drawing.Sheet(@survey.layout)

  <main>
    <svg
      class="drawing map"
      viewBox={sheet.view_box()}
      font-size={sheet.letter}
      role="img"
      aria-label="The yard"
    >
      <drawing.Textures/>
      <drawing.Ground survey={@survey}/>
      for at, one in @survey.layout.footprints key at { <drawing.Standing item={one.item}/> }
      <drawing.Names survey={@survey}/>
    </svg>
  </main>
}
