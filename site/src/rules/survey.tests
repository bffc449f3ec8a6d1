import ./beds { Outline }
import ./cutouts
import ./example
import ./item { Figure, Figures, Item }
import ./polygon { Spot }
import ./samples { Yard, blue, red, ticked, yard_with }
import ./search
import ./shape { Direction }
import ./wording

test "the example has an overlap, a crossed arc and a missing figure" {
  survey = Survey(example.yard())
  expect survey.warnings[..5]
    == [[:crossed(2, 8)], [:overlap(3)], [], [:overlap(1)], [:missing(:around)]]
  expect (survey.failing_count(), survey.piece_count()) == (4, 5) and survey.is_provisional()
}

// All that's worked out for a plan, once one figure of its first item has been changed.
fn outcome_with(take yard: Plan, figure: Figure, inches: item.Inches?) -> Outcome {
  var one = copy yard.items[0]
  one.figures.set(figure, inches)
  yard.replace(0, one)
  survey = Survey(yard)
  _ = search.add_piece(edit yard, "Copy", [one])
  Outcome {
    warnings: survey.warnings,
    is_provisional: survey.is_provisional(),
    beds: survey.beds,
    order: survey.order,
    is_doubted: Figure.all.map(other => wording.doubt(one, other) is not none),
    place_of_copy: yard.items.last()?.center(),
  }
}

data Outcome {
  warnings: List<List<Warning>>,
  is_provisional: Bool,
  beds: List<Bed>,
  order: Order,
  is_doubted: List<Bool>,
  place_of_copy: shape.Point?,
}

test "a figure of 0 has just the effects of a blank one" {
  var yard = Plan("Yard", 720, 600)
  yard.add(samples.piece(each(item.Kind.all), 200, 200, height: 40))
  yard.add(Item(:tree, 320, 200))
  figure = each(Figure.all)
  expect outcome_with(yard, figure, 0) == outcome_with(yard, figure, none)
}

// The model below measures the beds as polygons, and knows nothing of rows or squares.

// The cubic inches that the beds hold within a polygon, down to `limit`. Each bed adds its own
// volume, less what it shares with the beds after it.
fn volume_within(ground: [Spot], laid: [Bed], limit: Int) -> F64 {
  var volume = 0.0
  for at, bed in laid {
    part = cutouts.within(ground, bed.walls)
    if part.is_empty() { continue }
    depth = min(limit, bed.depth)
    volume += F64(depth) * cutouts.area(part) - volume_within(part, laid[at + 1..], depth)
  }

  volume
}

// The cubic inches in a strip that's one inch wide along each slanted side.
fn slanted_strips(laid: [Bed], yard: Plan) -> F64 {
  laid.sum(bed => {
    sides = polygon.sides(bed.walls_within(yard.width, yard.length))
    slanted = sides.filter(side => not shape.is_square(side.wall.direction))
    F64(bed.depth) * slanted.sum(side => side.length())
  })
}

// The model's own error, in cubic inches.
const float_error = 0.000_01

fn expect_enough_mulch(yard: Plan) {
  survey = Survey(yard)
  ground = cutouts.yard(yard.width, yard.length)
  extra = F64(100 + yard.supplies.settling) / 100.0
  needed = volume_within(ground, survey.beds, item.max_depth) * extra
  (least, most) =
    (needed - float_error, needed + slanted_strips(survey.beds, yard) * extra + float_error)
  bag = F64(yard.supplies.bag_size.units) * 17.28
  expect least <= F64(survey.order.cubic_inches) <= most.ceil()
  expect (least / bag).ceil() <= F64(survey.order.bags) <= (most / bag).ceil()
}

test "the order fills the beds, with at most an inch over along a slanted side" (
  yard: Yard,
  outline: Outline,
) {
  expect_enough_mulch(yard.plan(outline))
}

test "beds that are square to the yard get just what they hold" (yard: Yard) {
  expect_enough_mulch(yard.plan(:square, turns_apart: shape.quarter_turn))
}

test "a piece gets enough at every turn" {
  var yard = Plan("Yard", 300, 300)
  yard.outline = each(Outline.snug, Outline.square, Outline.single)
  yard.add(Item { ..Item(:slide, 150, 150), width: 25, length: 97 })
  for turn in 0..shape.directions {
    figures = Figures { height: 60, around: turn % 3 * 9, reach: turn }
    yard.replace(0, Item { ..yard.items[0], turn: Direction(turn), figures })
    expect_enough_mulch(yard)
  }
}

// The fence cuts off every slanted side, and leaves two that end at no round fraction of an inch.
test "a turned piece's straight sides are measured exactly" {
  (width, length) = each((60, 900), (900, 60))
  var yard = Plan("Yard", width, length)
  yard.add(Item { ..samples.piece(:climber, width / 2, length / 2, around: 200), turn: 9 })
  expect slanted_strips(Survey(yard).beds, yard) == 0.0
  expect_enough_mulch(yard)
}

fn order_for(items: [Item], outline: Outline = :square) -> Order {
  Survey(yard_with(items, outline: outline)).order
}

test "ground that two pieces share is only topped up to the greater depth" {
  // They share 64 of the 256 square feet that each has. Red needs 9 inches, and this one 12.
  tall = Item { ..blue, x: 324, figures: Figures { height: 96, around: 72 } }
  expect order_for([red, tall]).bags == 250

  // 192 square feet at 12 inches and 64 at 3, with a quarter more, are 260 cubic feet.
  expect order_for([ticked(red), tall]).cubic_inches == 260 * 1728
  expect order_for([red, ticked(tall)]).bags == 90
  expect order_for([ticked(red), ticked(tall)]).bags == 0
}

test "ticking a piece that lies within another's full bed saves nothing more" {
  small = Item { ..red, figures: Figures { height: 30, around: 12 } }
  expect order_for([ticked(red), ticked(small), blue]) == order_for([ticked(red), small, blue])
}

test "one big bed gets enough for the ground round its ticked pieces" {
  // This leaves 1,328 square inches, which take 4.32 bags or 8.65 cubic feet.
  near = order_for([red, Item { ..blue, x: 300 }].map(ticked), outline: :single)
  expect 5 <= near.bags <= 8 and near.cubic_inches > 8 * 1728

  apart = order_for([red, blue].map(ticked), outline: :single)
  expect 85 <= apart.bags <= 89 and apart.cubic_inches > 169 * 1728

  six = List.filled_by(6, at => ticked(Item {
    ..red,
    x: 180 * (1 + at % 3),
    y: 180 * (1 + at / 3),
  }))

  expect 48 <= order_for(six, outline: :single).bags <= 57
}

test "a piece beside a ticked one that's at a slant gets enough" {
  (turned, beside) = (Item { ..red, turn: 9 }, Item { ..blue, x: 330 })
  expect order_for([ticked(turned), blue]).bags == 120

  // It needs 98.24 bags.
  expect 99 <= order_for([ticked(turned), beside]).bags <= 101
  expect order_for([turned, beside].map(ticked)).bags == 0
  expect order_for([turned, beside]).bags == 219
}

fn with_ticks(take yard: Plan, ticks: [Bool; 3]) -> Plan {
  for at, is_mulched in ticks { yard.replace(at, Item { ..yard.items[at], is_mulched }) }
  yard
}

// The mulch that's down is measured in a yard that has only the ticked pieces, and no big bed.
fn expect_only_the_rest(plain: Plan, ticks: [Bool; 3]) {
  var alone = copy plain
  for at in reverse 0..ticks.size {
    if not ticks[at] { alone.remove(at) }
  }

  own = Survey(alone).layout.footprints.sum(one => one.zones.size)
  (before, after) = (Survey(plain), Survey(with_ticks(plain, ticks)))
  full = Survey(alone).beds[..own].list()
  ground = cutouts.yard(plain.width, plain.length)
  extra = F64(100 + plain.supplies.settling) / 100.0
  empty =
    volume_within(ground, before.beds, item.max_depth) - volume_within(ground, full, item.max_depth)
  least = empty * extra - float_error
  most = (empty + slanted_strips(before.beds, plain)) * extra + float_error
  expect max(least, 0.0) <= F64(after.order.cubic_inches) <= most.ceil()
  expect least <= F64(after.order.bags * plain.supplies.bag_size.units) * 17.28

  expect 0 <= after.order.bags <= before.order.bags and before.order.bags_saved == 0
  expect after.order == Order {
    ..before.order,
    cubic_inches: after.order.cubic_inches,
    bags: after.order.bags,
    bags_saved: before.order.bags - after.order.bags,
  }

  expect (after.warnings, after.beds, after.layers) == (before.warnings, before.beds, before.layers)
}

test "ticks leave out the mulch that's down, and change nothing else" (
  yard: Yard,
  outline: Outline,
  ticks: [Bool; 3],
) {
  expect_only_the_rest(yard.plan(outline), ticks)
}

test "beds that are square to the yard get just what they still lack" (
  yard: Yard,
  ticks: [Bool; 3],
) {
  expect_only_the_rest(yard.plan(:square, turns_apart: shape.quarter_turn), ticks)
}

// Its bed ends between two inches. With no clear space, its slanted walls only touch its corners.
test "a ticked piece at any turn leaves enough to buy, and no more than its slanted sides allow" {
  var yard = Plan("Yard", 120, 120)
  yard.outline = each(Outline.all)
  odd = Item { ..samples.piece(:climber, 60, 60, around: each(0, 1)), width: 25, length: 37 }
  for one in [odd, samples.piece(:climber, 60, 60, around: 0), Item(:tree, 0, 0)] { yard.add(one) }
  for turn in 0..=shape.quarter_turn {
    yard.replace(0, Item { ..odd, turn: Direction(turn) })
    expect_only_the_rest(yard, [true, false, false])
  }
}
