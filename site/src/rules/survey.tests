import ./beds { Outline }
import ./cutouts
import ./example
import ./item { Figure, Figures, Item }
import ./polygon { Spot }
import ./samples { Yard }
import ./search
import ./shape { Direction }
import ./wording

test "the example has an overlap, a crossed arc and a missing figure" {
  survey = Survey(example.yard())
  expect survey.warnings[..5]
    == [[:crossed(2, 8)], [:overlap(3)], [], [:overlap(1)], [:missing(:around)]]
  expect (survey.failing_count(), survey.piece_count()) == (4, 5) and survey.is_provisional()
}

// All that's worked out for a plan, once one figure of its first item has been changed.
fn outcome_with(take yard: Plan, figure: Figure, inches: item.Inches?) -> Outcome {
  var one = copy yard.items[0]
  one.figures.set(figure, inches)
  yard.replace(0, one)
  survey = Survey(yard)
  Outcome {
    warnings: survey.warnings,
    is_provisional: survey.is_provisional(),
    beds: survey.beds,
    order: survey.order,
    is_doubted: Figure.all.map(other => wording.doubt(one, other) is not none),
    place_of_copy: search.first_spot(yard, one).center(),
  }
}

data Outcome {
  warnings: List<List<Warning>>,
  is_provisional: Bool,
  beds: List<Bed>,
  order: Order,
  is_doubted: List<Bool>,
  place_of_copy: shape.Point,
}

test "a figure of 0 has just the effects of a blank one" {
  var yard = Plan("Yard", 720, 600)
  yard.add(samples.piece(each(item.Kind.all), 200, 200, height: 40))
  yard.add(Item(:tree, 320, 200))
  figure = each(Figure.all)
  expect outcome_with(yard, figure, 0) == outcome_with(yard, figure, none)
}

// The model below measures the beds as polygons, and knows nothing of rows or squares.

// The cubic inches that the beds hold within a polygon, down to `limit`. Each bed adds its own
// volume, less what it shares with the beds after it.
fn volume_within(ground: [Spot], laid: [Bed], limit: Int) -> F64 {
  var volume = 0.0
  for at, bed in laid {
    part = cutouts.within(ground, bed.walls)
    if part.is_empty() { continue }
    depth = min(limit, bed.depth)
    volume += F64(depth) * cutouts.area(part) - volume_within(part, laid[at + 1..], depth)
  }

  volume
}

// The cubic inches in a strip that's one inch wide along each slanted side.
fn slanted_strips(laid: [Bed], yard: Plan) -> F64 {
  laid.sum(bed => {
    sides = polygon.sides(bed.walls_within(yard.width, yard.length))
    slanted = sides.filter(side => side.wall.direction % 18 != 0)
    F64(bed.depth) * slanted.sum(side => side.length())
  })
}

// The model's own error, in cubic inches.
const float_error = 0.000_01

fn expect_enough_mulch(yard: Plan) {
  survey = Survey(yard)
  ground = cutouts.yard(yard.width, yard.length)
  extra = F64(100 + yard.supplies.settling) / 100.0
  needed = volume_within(ground, survey.beds, item.max_depth) * extra
  (least, most) =
    (needed - float_error, needed + slanted_strips(survey.beds, yard) * extra + float_error)
  bag = F64(yard.supplies.bag_size.units) * 17.28
  expect least <= F64(survey.order.cubic_inches) <= most.ceil()
  expect (least / bag).ceil() <= F64(survey.order.bags) <= (most / bag).ceil()
}

test "the order fills the beds, with at most an inch over along a slanted side" (
  yard: Yard,
  outline: Outline,
) {
  expect_enough_mulch(yard.plan(outline))
}

test "beds that are square to the yard get just what they hold" (yard: Yard) {
  expect_enough_mulch(yard.plan(:square, turns_apart: 18))
}

test "a piece gets enough at every turn" {
  var yard = Plan("Yard", 300, 300)
  yard.outline = each(Outline.snug, Outline.square, Outline.single)
  yard.add(Item { ..Item(:slide, 150, 150), width: 25, length: 97 })
  for turn in 0..shape.directions {
    figures = Figures { height: 60, around: turn % 3 * 9, reach: turn }
    yard.replace(0, Item { ..yard.items[0], turn: Direction(turn), figures })
    expect_enough_mulch(yard)
  }
}

// The fence cuts off every slanted side, and leaves two that end at no round fraction of an inch.
test "a turned piece's straight sides are measured exactly" {
  (width, length) = each((60, 900), (900, 60))
  var yard = Plan("Yard", width, length)
  yard.add(Item { ..samples.piece(:climber, width / 2, length / 2, around: 200), turn: 9 })
  expect slanted_strips(Survey(yard).beds, yard) == 0.0
  expect_enough_mulch(yard)
}
