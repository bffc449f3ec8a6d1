// A page to print and take outside on the day: the drawing, where each piece goes and what to buy.
import fields
import icons { Icon }
import extra/data_table { Query }
import widgets/dialog
import ../rules/item { Item }
import ../rules/length
import ../rules/plan { Plan }
import ../rules/shape
import ../rules/survey { Survey }
import ../rules/wording
import ./checklist
import ./drawing
import ./materials { ShoppingList }
import ./trouble

pub view BuildSheet(yard: Plan, survey: Survey, on.close) {
  <dialog.Dialog class="build-sheet" aria-label="Build sheet" on.close={on.close()}>
    <header>
      <hgroup>
        <h2>
          if yard.name.is_blank() { "Build sheet" } else { {yard.name} }
        </h2>
        <p>"{length.show(yard.width)} × {length.show(yard.length)}. {wording.verdict(survey)}."</p>
      </hgroup>
      <button class="primary" on.click={Window.print()}><Icon name={icons.printer}/>"Print"</button>
      <button on.click={on.close()}>"Close"</button>
    </header>
    <Picture yard={yard} survey={survey}/>
    if survey.failing_count() > 0 { <Outstanding survey={survey}/> }
    <Doubts yard={yard}/>
    <h3>"Where each piece goes"</h3>
    <Placings yard={yard}/>
    <h3>"What to buy"</h3>
    <ShoppingList survey={survey} supplies={yard.supplies}/>
    <p class="muted">{wording.caveat}</p>
  </dialog.Dialog>
}

view Picture(yard: Plan, survey: Survey) {
  sheet = drawing.Sheet(survey.layout)

  <svg
    class="drawing"
    viewBox={sheet.view_box()}
    font-size={sheet.letter}
    role="img"
    aria-label="The yard, with the length of each side of the edging"
  >
    <drawing.Ground survey={survey}/>
    for at in drawing.stacking_order(yard.items) key at {
      <drawing.Standing item={yard.items[at]}/>
    }
    <trouble.Trouble survey={survey}/>
    <drawing.Names survey={survey}/>
    <drawing.EdgeLengths survey={survey}/>
  </svg>
}

view Outstanding(survey: Survey) {
  <h3>"Sort these out before you build"</h3>
  for at, one in survey.layout.footprints key at {
    if survey.passes(at) { continue }
    <div class="outstanding">
      <strong>{one.item.title()}</strong>
      <checklist.Warnings survey={survey} at={at}/>
    </div>
  }
}

view Doubts(yard: Plan) {
  doubted = yard.items.filter(one => not wording.doubts(one).is_empty())

  if doubted.is_empty() { return }
  <h3>"Worth checking against the instructions"</h3>
  for at, one in doubted key at {
    <div class="doubted">
      <strong>{one.title()}</strong>
      <checklist.Hints item={one}/>
    </div>
  }
}

data Placing { id: Text, piece: Text, left: Text, top: Text, turn: Text, space: Text, depth: Text }
Placing is fields.Fields

fn placings(yard: Plan) -> List<Placing> {
  var rows = List<Placing>()
  for at, one in yard.items {
    if not one.is_equipment() { continue }
    rows.push(Placing {
      id: "{at}",
      piece: one.title(),
      left: length.show(one.x),
      top: length.show(one.y),
      turn: "{one.turn * shape.degrees_per_turn}°",
      space: clear_space(one),
      depth: "{yard.chart.depth_under(one)} in",
    })
  }

  rows
}

fn clear_space(one: Item) -> Text {
  if one.lacks(:around) or one.lacks(:reach) { return "Missing" }
  around = "{length.show(one.figures.around else 0)} all round"
  if one.kind.motion == :still { return around }
  "{around}, {length.show(one.figures.reach else 0)} {wording.figure_name(:reach, one.kind).lower_ascii()}"
}

view Placings(yard: Plan) {
  live columns = [
    data_table.column("piece", "Piece", sortable: false),
    data_table.column("left", "Center from left", sortable: false),
    data_table.column("top", "Center from top", sortable: false),
    data_table.column("turn", "Turned", sortable: false),
    data_table.column("space", "Clear space", sortable: false),
    data_table.column("depth", "Mulch", sortable: false),
  ]
  live table =
    data_table.table(placings(yard), row => row.id, @columns, Query { page_size: plan.max_items })

  <data_table.Table table={@table} label="Where each piece goes" empty="There's no equipment yet."/>
}
