// The yard's name and size, and the chart of depths.
import ../rules/depth { Band }
import ../rules/item { Depth }
import ../rules/length
import ../rules/plan { YardSide }
import ../state/edits
import ../state/yard
import ./length_field { LengthField, Limits }

const any_side = Limits { least: plan.min_side, most: item.max_inches, round: :down }

pub view Settings() {
  <div class="panel form">
    <label>
      "Name of the plan"
      <input
        maxlength="60"
        autocomplete="off"
        value={yard.current.name}
        on.change={edits.change(it => it.name = value.trim())}
      />
    </label>
    <div class="pair">
      <LengthField
        label="Yard, left to right"
        inches={yard.current.width}
        limits={any_side}
        on.enter={edits.resize(YardSide(value), yard.current.length)}
      />
      <LengthField
        label="Yard, top to bottom"
        inches={yard.current.length}
        limits={any_side}
        on.enter={edits.resize(yard.current.width, YardSide(value))}
      />
    </div>
    <small class="muted">
      "Measure to the edges of your ground. If the yard isn't a rectangle, cover the rest with Off limits."
    </small>
    <h2>"Mulch depth, once it has settled"</h2>
    <div class="pair">
      for band in Band.all {
        <LengthField
          label="Falls up to {length.show(band.top)}"
          hint={hint_for(yard.current.chart, band)}
          inches={yard.current.chart.depth(band)}
          limits={length_field.any_depth}
          on.enter={edits.change(it => it.chart.set(band, Depth(value)))}
        />
      }
    </div>
    <small class="muted">
      "These are only starting figures. Replace them with the tested depths for the surfacing that you buy."
    </small>
  </div>
}

fn hint_for(chart: depth.Chart, band: Band) -> Text {
  used = chart.depth_for_fall(band.top)
  if used > chart.depth(band) { "It gets {used} in, as a lower fall does." } else { "" }
}
