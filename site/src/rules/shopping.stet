// Turns the surfaced area and its outline into things to buy.
import ./item { Extent }
import ./surfacing { Layer, square_inch }

pub type Dollars = Decimal(2)
pub type Price = Decimal(2) where 0 <= it <= 10_000, "Enter a price from 0 to 10,000."
pub type BagSize = Decimal(2) where 0.1 <= it <= 100, "Enter a size from 0.1 to 100 cubic feet."
pub type Percent = Int where 0 <= it <= 100, "Enter a whole number from 0 to 100."
pub type Families = Int where 1 <= it <= 1000, "Enter a whole number from 1 to 1,000."

pub const cubic_inches_per_foot = 12 * 12 * 12

pub data Supplies {
  bag_size: BagSize = 2,
  bag_price: Price = 4.25,
  // Loose mulch packs down, so more is poured than the depth that has to remain.
  settling: Percent = 25,
  board_length: Extent = 96,
  board_height: Extent = 6,
  board_price: Price = 12.50,
  families: Families = 6,
}

pub data Order {
  specks: Int,
  // This includes the extra for settling.
  cubic_inches: Int,
  bags: Int,
  // How many more bags it would take if no mulch were already down.
  bags_saved: Int,
  edge_inches: Int,
  // How deep the deepest mulch is as it's poured, in hundredths of an inch.
  deepest_pour: Int,
  rows: Int,
  boards: Int,
}

// Whether `count` things of one size are enough for `needed`, with none to spare.
pub spec fn is_just_enough(count: Int, size: Int, needed: Int) -> Bool {
  (count - 1) * size < needed <= count * size
}

// What a bag holds, in hundredths of a speck times an inch of depth. Its size is in hundredths of a
// cubic foot.
pub spec fn Supplies.bag_in_specks(self) -> Int {
  @bag_size.units * cubic_inches_per_foot * square_inch
}

// Whether that's the fewest bags for a settled volume, with the extra for settling.
pub spec fn Supplies.are_bags_for(self, bags: Int, settled: Int) -> Bool {
  is_just_enough(bags, @bag_in_specks(), settled * (100 + @settling))
}

// What has to be poured for a settled volume, in hundredths of a cubic inch, rounded up.
fn pour_for(settled: Int, supplies: Supplies) -> Int {
  exact = i128(settled) * (100 + supplies.settling)
  Int((exact + square_inch - 1).floor_div(square_inch))
}

// Boards are stacked in rows to hold the deepest mulch as it's poured, and their offcuts are used.
// `whole` is the layers' volume and `lacking` is how much of it isn't there yet, in specks times
// inches of depth.
pub fn order(
  layers: [Layer],
  whole: Int,
  lacking: Int,
  edge_inches: Size,
  supplies: Supplies,
) -> Order {
  spec deepest = layers.map(layer => layer.depth).max() else 0

  claim supplies.are_bags_for(result.bags, lacking)
  claim supplies.are_bags_for(result.bags + result.bags_saved, whole)
  claim is_just_enough(result.cubic_inches, 100 * square_inch, lacking * (100 + supplies.settling))
  claim result.deepest_pour == deepest * (100 + supplies.settling)
  claim is_just_enough(result.rows, 100 * supplies.board_height, result.deepest_pour)
  claim is_just_enough(result.boards, supplies.board_length, edge_inches * result.rows)
  claim result.specks == layers.sum(layer => layer.specks) and result.edge_inches == edge_inches

  poured = pour_for(lacking, supplies)
  bag = supplies.bag_size.units * cubic_inches_per_foot
  bags = poured.ceil_div(bag)
  deepest_pour = (layers.map(layer => layer.depth).max() else 0) * (100 + supplies.settling)
  rows = deepest_pour.ceil_div(100 * supplies.board_height)
  Order {
    specks: layers.sum(layer => layer.specks),
    cubic_inches: poured.ceil_div(100),
    bags,
    bags_saved: pour_for(whole, supplies).ceil_div(bag) - bags,
    edge_inches,
    deepest_pour,
    rows,
    boards: (edge_inches * rows).ceil_div(supplies.board_length),
  }
}

pub proof fn only_mulch_is_saved(
  layers: [Layer],
  whole: Int,
  lacking: Int,
  other: Int,
  edge_inches: Size,
  supplies: Supplies,
) {
  spec a = order(layers, whole, lacking, edge_inches, supplies)
  spec b = order(layers, whole, other, edge_inches, supplies)
  claim a.boards == b.boards and a.specks == b.specks
}

pub data Bill { mulch: Dollars, edging: Dollars, total: Dollars, each_family: Dollars }

pub fn Order.bill(self, supplies: Supplies) -> Bill {
  claim result.mulch.units == @bags * supplies.bag_price.units
  claim result.edging.units == @boards * supplies.board_price.units
  claim result.total.units
    == @bags * supplies.bag_price.units + @boards * supplies.board_price.units

  // The families' shares always cover the bill.
  claim is_just_enough(result.each_family.units, supplies.families, result.total.units)

  mulch = Dollars.units(@bags * supplies.bag_price.units)
  edging = Dollars.units(@boards * supplies.board_price.units)
  total = mulch + edging
  Bill { mulch, edging, total, each_family: Dollars.units(total.units.ceil_div(supplies.families)) }
}
