// A page to print and take outside on the day: the drawing, where each piece goes and what to buy.
import fields
import icons { Icon }
import extra/data_table { Query }
import widgets/dialog
import ../rules/depth { Chart }
import ../rules/item { Item }
import ../rules/length
import ../rules/plan { Plan }
import ../rules/shape
import ../rules/survey { Survey }
import ../rules/wording
import ./checklist
import ./drawing
import ./labels
import ./materials { ShoppingList }
import ./trouble

pub view BuildSheet(yard: Plan, survey: Survey, on.close) {
  <dialog.Dialog class="build-sheet" aria-label="Build sheet" on.close={on.close()}>
    <header>
      <hgroup>
        <h2>
          if yard.name.is_blank() { "Build sheet" } else { {yard.name} }
        </h2>
        <p>"{length.show(yard.width)} × {length.show(yard.length)}. {wording.verdict(survey)}."</p>
      </hgroup>
      <button class="primary" on.click={Window.print()}><Icon name={icons.printer}/>"Print"</button>
      <button on.click={on.close()}>"Close"</button>
    </header>
    <Picture yard={yard} survey={survey}/>
    if survey.failing_count() > 0 { <Outstanding survey={survey}/> }
    <Doubts yard={yard} pieces={survey.pieces()}/>
    <h3>"Where each piece goes"</h3>
    <AllPlacings yard={yard} pieces={survey.pieces()}/>
    <h3>"What to buy"</h3>
    <ShoppingList survey={survey} supplies={yard.supplies}/>
    <p class="muted">{wording.caveat}</p>
  </dialog.Dialog>
}

view Picture(yard: Plan, survey: Survey) {
  metrics = drawing.Metrics(survey.layout)
  cuts = labels.cuts(survey, metrics.letter, metrics.margin)

  <svg
    class="drawing"
    viewBox={metrics.view_box()}
    font-size={metrics.letter}
    role="img"
    aria-label="The yard, with the length of each side of the edging"
  >
    <drawing.Ground survey={survey}/>
    for at in drawing.stacking_order(yard.items) key at {
      <drawing.Standing item={yard.items[at]}/>
    }
    <trouble.Trouble survey={survey}/>
    <drawing.EdgeLengths cuts={cuts}/>
    <drawing.Names survey={survey}/>
  </svg>
  if cuts.any(cut => cut.tag is not none) {
    <h3>"The lettered sides of the edging"</h3>
    <dl class="cuts">
      for at, cut in cuts key at {
        if cut.tag is some(tag) { <div><dt>{tag.text}</dt><dd>{cut.length}</dd></div> }
      }
    </dl>
  }
}

view Outstanding(survey: Survey) {
  <h3>"Sort these out before you build"</h3>
  for at in survey.pieces() key at {
    if survey.passes(at) { continue }
    <div class="outstanding">
      <strong>{survey.layout.footprints[at].item.piece_title()}</strong>
      <div><checklist.PieceWarnings survey={survey} at={at}/></div>
    </div>
  }
}

fn doubted_parts(yard: Plan, at: Size) -> List<Item> {
  yard.items_of(at).filter(one => not wording.doubts(one).is_empty())
}

view Doubts(yard: Plan, pieces: List<Size>) {
  doubted = pieces.filter(at => not doubted_parts(yard, at).is_empty())

  if doubted.is_empty() { return }
  <h3>"Worth checking against the instructions"</h3>
  for at in doubted key at {
    <div class="doubted">
      <strong>{yard.items[at].piece_title()}</strong>
      <div>
        for place, one in doubted_parts(yard, at) key place {
          if one.playset is not none { <b class="part-name">{one.title()}</b> }
          <checklist.Hints item={one}/>
        }
      </div>
    </div>
  }
}

data Placing { id: Text, piece: Text, left: Text, top: Text, turn: Text, space: Text, depth: Text }
Placing is fields.Fields

fn placings(items: [Item], chart: Chart) -> List<Placing> {
  var rows = List<Placing>()
  for at, one in items {
    rows.push(Placing {
      id: "{at}",
      piece: one.title(),
      left: length.show(one.x),
      top: length.show(one.y),
      turn: "{one.turn * shape.degrees_per_turn}°",
      space: clear_space(one),
      depth: "{chart.depth_under(one)} in",
    })
  }

  rows
}

fn clear_space(one: Item) -> Text {
  if one.lacks(:around) or one.lacks(:reach) { return "Missing" }
  around = "{length.show(one.figures.around else 0)} all round"
  if one.kind.motion == :still { return around }
  "{around}, {length.show(one.figures.reach else 0)} {wording.figure_name(:reach, one.kind).lower_ascii()}"
}

// Each playset's parts have a table of their own, under its name.
view AllPlacings(yard: Plan, pieces: List<Size>) {
  loose = yard.items.filter(one => one.is_equipment() and one.playset is none)

  if pieces.is_empty() or not loose.is_empty() {
    <Placings label="Where each piece goes" noun="Piece" rows={placings(loose, yard.chart)}/>
  }
  for at in pieces key at {
    playset = yard.items[at].playset else continue
    <div class="playset">
      <h4>{playset.title()}</h4>
      <Placings
        label="Where each part of {playset.title()} goes"
        noun="Part"
        rows={placings(yard.items_of(at), yard.chart)}
      />
    </div>
  }
}

view Placings(label: Str, noun: Str, rows: List<Placing>) {
  live columns = [
    data_table.column("piece", noun, sortable: false),
    data_table.column("left", "Center from left", sortable: false),
    data_table.column("top", "Center from top", sortable: false),
    data_table.column("turn", "Turned", sortable: false),
    data_table.column("space", "Clear space", sortable: false),
    data_table.column("depth", "Mulch", sortable: false),
  ]
  live table = data_table.table(rows, row => row.id, @columns, Query { page_size: plan.max_items })

  <data_table.Table table={@table} label={label} empty="There's no equipment yet."/>
}
