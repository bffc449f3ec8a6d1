// Everything that follows from a plan: its warnings, its surfacing and what there is to buy.
import ./beds { Bed }
import ./checks { Layout, Warning }
import ./edging
import ./plan { Plan }
import ./polygon { Side }
import ./shopping { Bill, Order }
import ./surfacing { Layer }
import ./zones { Footprint }

pub data Survey {
  layout: Layout,
  // Each item's warnings are at its own position.
  warnings: List<List<Warning>>,
  beds: List<Bed>,
  layers: List<Layer>,
  outline: List<Side>,
  order: Order,
  bill: Bill,
}

pub fn layout_of(plan: Plan) -> Layout {
  claim result.width == plan.width and result.length == plan.length
  claim result.footprints.size == plan.items.size
  claim every at, one in plan.items { result.footprints[at].item == one }

  Layout {
    width: plan.width,
    length: plan.length,
    footprints: plan.items.map(one => Footprint(one)),
  }
}

pub fn Survey.new(plan: Plan) -> Survey {
  claim result.warnings.size == plan.items.size
  claim every at, one in plan.items { one.is_complete() or not result.warnings[at].is_empty() }

  // The bags on the list fill the beds that are drawn, with the extra for settling.
  claim shopping.is_just_enough(
    result.order.bags,
    plan.supplies.bag_size.units * shopping.cubic_inches_per_foot * surfacing.square_inch,
    surfacing.volume(result.beds, plan.width, plan.length) * (100 + plan.supplies.settling),
  )

  layout = layout_of(plan)
  warnings = List.filled_by(plan.items.size, at => layout.warnings(at))
  laid = beds.lay(layout.footprints, plan.chart, plan.outline)
  layers = surfacing.layers(laid, plan.width, plan.length)
  outline = edging.outline(laid, plan.width, plan.length)
  order = shopping.order(layers, edging.total_inches(outline), plan.supplies)
  Survey { layout, warnings, beds: laid, layers, outline, order, bill: order.bill(plan.supplies) }
}

pub fn Survey.passes(self, at: Size) -> Bool { @warnings[at].is_empty() }

pub fn Survey.piece_count(self) -> Int { @layout.footprints.count(one => one.item.is_equipment()) }

pub fn Survey.failing_count(self) -> Int { @warnings.count(found => not found.is_empty()) }

// Until every piece has its figures and a known depth, the totals may be too low.
pub fn Survey.is_provisional(self) -> Bool {
  @warnings.any(found => found.any(warning => warning is :missing(_) | :off_the_chart))
}
