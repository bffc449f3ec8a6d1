// Everything that follows from a plan: its warnings, its surfacing and what there is to buy.
import ./beds { Bed }
import ./checks { Layout, Warning }
import ./covering
import ./edging
import ./item
import ./parts
import ./plan { Plan }
import ./polygon { Side }
import ./rigid
import ./shopping { Bill, Order }
import ./surfacing { Layer }
import ./shape
import ./zones { Footprint }
import ./pieces { Pieces }

part proofs/playset
part proofs/survey
part proofs/ticks

// Only this file can make or change one, so what the page shows is what `Survey.new` claims.
pub type Survey {
  pub readonly layout: Layout,
  // Each item's warnings are at its own position.
  pub readonly warnings: List<List<Warning>>,
  pub readonly beds: List<Bed>,
  pub readonly layers: List<Layer>,
  // The beds whose mulch is already down, which the order leaves out.
  pub readonly full_beds: List<Bed>,
  // The trees, sheds and off-limits ground that the layers are counted under.
  pub readonly covered: List<item.Item>,
  pub readonly outline: List<Side>,
  pub readonly order: Order,
  pub readonly bill: Bill,
}
  // Each item has all of the warnings that it deserves, and no others.
  claim @warnings.size == @layout.footprints.size
  claim every at, found in @warnings {
    every warning: Warning { found.has(warning) == @layout.deserves(at, warning) }
  }

pub fn layout_of(plan: Plan) -> Layout {
  claim result.width == plan.width and result.length == plan.length
  claim result.footprints.size == plan.items.size
  claim every at, one in plan.items { result.footprints[at].item == one }

  Layout {
    width: plan.width,
    length: plan.length,
    footprints: plan.items.map(one => Footprint(one)),
  }
}

// Whether it has the plan's own yard, and all of its items in order.
pub spec fn Survey.is_of(self, plan: Plan) -> Bool {
  @layout.width == plan.width
    and @layout.length == plan.length
    and @layout.footprints.size == plan.items.size
    and every at, one in plan.items { @layout.footprints[at].item == one }
}

pub fn Survey.new(plan: Plan) -> Survey {
  spec volume = surfacing.volume(result.beds, plan.width, plan.length)
  spec shortfall = surfacing.shortfall(result.beds, result.full_beds, plan.width, plan.length)

  claim result.is_of(plan)
  claim every at, one in plan.items { one.is_complete() or not result.warnings[at].is_empty() }

  // Each part is worked out from the one before it, by the function whose claims say what it is.
  claim result.beds == beds.lay(result.layout.footprints, plan.chart, plan.outline)
  claim result.layers == surfacing.layers(result.beds, plan.width, plan.length)
  claim result.full_beds == beds.already_full(result.layout.footprints, plan.chart, plan.outline)
  claim identical(result.outline, edging.outline(result.beds, plan.width, plan.length))
  claim result.order == shopping.order(
    result.layers,
    volume,
    shortfall,
    edging.total_inches(result.outline),
    plan.supplies,
  )
  claim result.bill == result.order.bill(plan.supplies)

  // The bags on the list fill what's still empty of the beds that are drawn, with the extra for
  // settling. With the bags that are saved, they'd fill all of them.
  claim result.order.bags >= 0 and plan.supplies.are_bags_for(result.order.bags, shortfall)
  claim plan.supplies.are_bags_for(result.order.bags + result.order.bags_saved, volume)
  claim shopping.is_just_enough(
    result.order.cubic_inches,
    100 * surfacing.square_inch,
    shortfall * (100 + plan.supplies.settling),
  )

  // The boards go round the outline, in enough rows to hold the deepest mulch as it's poured.
  claim every layer in result.layers {
    layer.depth * (100 + plan.supplies.settling)
      <= 100 * result.order.rows * plan.supplies.board_height
  }

  claim shopping.is_just_enough(
    result.order.boards,
    plan.supplies.board_length,
    edging.total_inches(result.outline) * result.order.rows,
  )

  layout = layout_of(plan)
  warnings = List.filled_by(plan.items.size, at => layout.warnings(at))
  laid = beds.lay(layout.footprints, plan.chart, plan.outline)
  layers = surfacing.layers(laid, plan.width, plan.length)
  full_beds = beds.already_full(layout.footprints, plan.chart, plan.outline)
  whole = layers.sum(layer => layer.depth * layer.specks)
  lacking = surfacing.measure_shortfall(laid, full_beds, plan.width, plan.length, whole)
  covered = covering.covered_items(layout, laid)
  outline = edging.outline(laid, plan.width, plan.length)
  order = shopping.order(layers, whole, lacking, edging.total_inches(outline), plan.supplies)
  Survey {
    layout,
    warnings,
    beds: laid,
    layers,
    full_beds,
    covered,
    outline,
    order,
    bill: order.bill(plan.supplies),
  }
}

// Whether an item's piece passes. For a part, that's its whole playset.
pub fn Survey.passes(self, at: Size) -> Bool {
  require at < @warnings.size
  claim result == every part in 0..@warnings.size {
    if @layout.is_one_piece(at, part) {
      every warning: Warning { not @layout.deserves(part, warning) }
    }
  }

  for part, found in @warnings {
    if @layout.is_one_piece(at, part) and not found.is_empty() { return false }
  }

  true
}

// A position for each piece of equipment. A playset has just its first part's.
pub fn Survey.pieces(self) -> List<Size> {
  claim every at: Size {
    result.has(at)
      == (at < @warnings.size
        and @layout.footprints[at].item.is_equipment()
        and @layout.is_first_part(at))
  }

  List
    .filled_by(@warnings.size, at => Size(at))
    .filter(at => @layout.footprints[at].item.is_equipment() and @layout.is_first_part(at))
}

pub fn Survey.piece_count(self) -> Int { @pieces().size }

pub fn Survey.failing_count(self) -> Int {
  claim (result == 0) == every at in 0..@warnings.size { @passes(at) }

  prove every at in 0..@warnings.size {
    if not @passes(at) {
      any first in @pieces() { not @passes(first) }
    }
  } by {
    failing_piece_is_counted(self, at)
  }

  @pieces().count(at => not @passes(at))
}

// The pieces and parts whose mulch is already down.
pub fn Survey.mulched(self) -> List<item.Item> {
  claim every one: item.Item {
    result.has(one)
      == (one.is_equipment()
        and one.is_mulched
        and any piece in @layout.footprints { piece.item == one })
  }

  @layout.footprints.map(one => one.item).filter(one => one.is_equipment() and one.is_mulched)
}

// Until every piece has its figures and a known depth, the totals may be too low.
pub fn Survey.is_provisional(self) -> Bool {
  claim result == any at, one in @layout.footprints {
    not one.item.is_complete() or @layout.deserves(at, :off_the_chart)
  }

  prove every at, one in @layout.footprints {
    every figure: item.Figure {
      @warnings[at].has(:missing(figure)) == one.item.lacks(figure)
    }
  }

  @warnings.any(found => found.any(warning => warning is :missing(_) | :off_the_chart))
}
