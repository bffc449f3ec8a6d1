// What there is to buy, and the supplies that it's worked out from.
import ../rules/beds { Outline }
import ../rules/item { Extent }
import ../rules/length
import ../rules/shopping { Supplies }
import ../rules/survey { Survey }
import ../rules/wording
import ../state/edits
import ../state/yard
import ./length_field { LengthField, Limits }

// The figures that stay in sight under the drawing.
pub view Totals(survey: Survey) {
  <dl class="totals">
    <div><dt>"Surfaced"</dt><dd>{wording.square_feet(survey.order.specks)}</dd></div>
    <div><dt>"Mulch"</dt><dd>{wording.count(survey.order.bags, "bag")}</dd></div>
    <div><dt>"Edging"</dt><dd>{wording.count(survey.order.boards, "board")}</dd></div>
    <div>
      <dt>
        if survey.is_provisional() { "Each family, so far" } else { "Each family" }
      </dt>
      <dd>{wording.money(survey.bill.each_family)}</dd>
    </div>
  </dl>
}

pub view Materials() {
  <div class="panel form">
    <ShoppingList survey={yard.survey} supplies={yard.current.supplies}/>
    <h2>"Shape of the edging"</h2>
    <div class="segmented" role="group" aria-label="Shape of the edging">
      for choice in Outline.all {
        <button
          aria-pressed={yard.current.outline == choice}
          on.click={edits.change(it => it.outline = choice)}
        >
          {choice.label}
        </button>
      }
    </div>
    <h2>"What the store sells"</h2>
    <SupplyFields supplies={yard.current.supplies}/>
  </div>
}

pub view ShoppingList(survey: Survey, supplies: Supplies) {
  (order, bill) = (survey.order, survey.bill)
  mulched = survey.mulched()

  if survey.is_provisional() {
    <p class="alert warning">"Some figures are missing, so these totals may change."</p>
  }
  <ul class="receipt">
    <Line title="{wording.count(order.bags, "bag")} of mulch" cost={bill.mulch}>
      for layer in survey.layers {
        <small class="layer">
          <span class="mulch-swatch" style.--depth={layer.depth}></span>
          "{wording.square_feet(layer.specks)} at {layer.depth} in deep"
        </small>
      }
      if not mulched.is_empty() {
        <small class="already-down">{wording.mulch_down(mulched, order.bags_saved)}</small>
      }
      <small>"{wording.volume(order.cubic_inches)}, with {supplies.settling}% for settling"</small>
      for at, one in survey.covered key at {
        <small class="covered">"The ground under {one.title()} is counted."</small>
      }
    </Line>
    <Line
      title="{wording.count(order.boards, "board")} of {length.show(supplies.board_length)}"
      cost={bill.edging}
    >
      <small>
        "{length.show(order.edge_inches)} of edge, {wording.count(order.rows, "board")} high, using the offcuts"
      </small>
      if order.rows > 0 {
        <small class="pour">
          "They hold a pour up to {order.rows * supplies.board_height} in deep."
        </small>
        <small class="pour">
          "The deepest pour here is {wording.exact_inches(order.deepest_pour)}."
        </small>
      }
    </Line>
    <Line title="Total" cost={bill.total}>
      <small>
        "{wording.money(bill.each_family)} each for {supplies.families.with_noun("family", "families")}"
      </small>
    </Line>
  </ul>
}

view Line(title: Str, cost: shopping.Dollars, children: view()) {
  <li>
    <strong>{title}</strong>
    <strong class="number">{wording.money(cost)}</strong>
    children()
  </li>
}

const any_board = Limits { least: 12, most: 480, round: :down }
const any_board_height = Limits { least: 1, most: 48, bare: :inches, round: :down }

view SupplyFields(supplies: Supplies) {
  <div class="pair">
    <label>
      "Bag, in cubic feet"
      <input
        inputmode="decimal"
        value={supplies.bag_size}
        on.change={edits.change(it => it.supplies.bag_size = value)}
      />
    </label>
    <label>
      "Price of a bag, $"
      <input
        inputmode="decimal"
        value={supplies.bag_price}
        on.change={edits.change(it => it.supplies.bag_price = value)}
      />
    </label>
    <LengthField
      label="Board length"
      inches={supplies.board_length}
      limits={any_board}
      on.enter={edits.change(it => it.supplies.board_length = Extent(value))}
    />
    <label>
      "Price of a board, $"
      <input
        inputmode="decimal"
        value={supplies.board_price}
        on.change={edits.change(it => it.supplies.board_price = value)}
      />
    </label>
    <LengthField
      label="Board height"
      inches={supplies.board_height}
      limits={any_board_height}
      on.enter={edits.change(it => it.supplies.board_height = Extent(value))}
    />
    <label>
      "Extra for settling, %"
      <input
        inputmode="numeric"
        value={supplies.settling}
        on.change={edits.change(it => it.supplies.settling = value)}
      />
    </label>
    <label>
      "Families chipping in"
      <input
        inputmode="numeric"
        value={supplies.families}
        on.change={edits.change(it => it.supplies.families = value)}
      />
    </label>
  </div>
}
