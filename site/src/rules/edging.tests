import ./beds { Outline }
import ./cutouts
import ./depth { Chart }
import ./item { Item }
import ./plan { Plan }
import ./polygon { Spot }
import ./samples { Yard, piece }
import ./surfacing
import ./survey { Survey }
import ./zones { Footprint }

fn beds_of(items: [Item], style: Outline) -> List<Bed> {
  beds.lay(items.map(one => Footprint(one)), Chart {}, style)
}

// The number of sides and their length in feet, in a yard that's 100 feet square.
fn edge_of(items: [Item], style: Outline = :square) -> (Int, F64) {
  sides = outline(beds_of(items, style), 1200, 1200)
  (sides.size, F64(total_inches(sides)) / 12.0)
}

test "one bed's outline is its perimeter, however it's turned" {
  climber = Item { ..piece(:climber, 300, 300), turn: each(0, 1, 7, 18, 40) }
  expect edge_of([climber]) == (4, 68.0)

  // Each cut corner swaps two legs of 3.515 feet for a side of 4.971.
  expect edge_of([climber], :snug) == (8, 718.0 / 12.0)
}

test "a lone piece's edge follows from its figures" (
  width: u8,
  length: u8,
  around: u8,
  turn: shape.Direction,
) {
  (across, down, clear) = (1 + Int(width), 1 + Int(length), Int(around) / 2)
  climber = Item { ..piece(:climber, 601, 577, around: clear), turn, width: across, length: down }
  expect edge_of([climber]) == (4, F64(2 * (across + down) + 8 * clear) / 12.0)

  // The cut corners add up to a regular octagon around a circle of the clearance.
  octagon = 16.0 * F64(clear) * (2.0.sqrt() - 1.0)
  cut = outline(beds_of([climber], :snug), 1200, 1200).sum(side => side.length())
  expect cut.is_near(F64(2 * (across + down)) + octagon, 0.05)
}

test "beds that overlap, touch or coincide have no boards between them" {
  first = piece(:climber, 300, 300)
  expect edge_of([first, piece(:climber, 480, 300)]) == (4, 98.0)
  expect edge_of([first, piece(:climber, 516, 300)]) == (4, 104.0)
  expect edge_of([first, first, first]) == (4, 68.0)
  expect edge_of([first, piece(:climber, 517, 300)]) == (8, 136.0)
}

test "a swing's bed is a cross" { expect edge_of([piece(:swing, 300, 300)]) == (12, 82.0) }

test "boards run along the fence where a bed is cut off" {
  expect edge_of([piece(:climber, 0, 0)]) == (4, 34.0)
  expect edge_of([piece(:climber, 108, 96)]) == (4, 68.0)
}

test "a patch of lawn inside the beds is edged too" {
  ring =
    [(300, 120), (300, 480), (96, 300), (504, 300)].map(((x, y)) => piece(:climber, x + 100, y))
  expect edge_of(ring) == (16, 256.0)
}

test "a zone with no area takes no boards, and hides none" {
  expect edge_of([piece(:slide, 300, 300, around: 0, reach: 0)]) == (4, 20.0)
  expect edge_of([]) == (0, 0.0)
}

test "an edge is rounded up, unless it's over by no more than a twentieth of an inch" {
  wall = Wall { direction: 0, reach: 0 }
  lengths = [96.0, 96.04, 96.06, 96.5, 96.99]
  expect lengths.map(to => total_inches([Side { wall, from: 0.0, to }])) == [96, 96, 97, 97, 97]

  // The sides are added up before they're rounded.
  expect total_inches(List.filled(10, Side { wall, from: -1.0, to: 0.31 })) == 14
}

data Placed { kind: item.Kind, x: u8, y: u8, turn: shape.Direction, around: u8, reach: u8 }

// The outline and the area are worked out in unrelated ways, so each is a model for the other. A
// side that's missing or doubled changes the area that the shoelace formula finds.
test "the outline encloses the area that was measured" (placed: [Placed; 3], style: Outline) {
  items = placed.map(one => {
    Item {
      ..piece(one.kind, one.x, one.y, around: one.around / 4, reach: one.reach / 2),
      turn: one.turn,
    }
  })

  laid = beds_of(items, style)
  sides = outline(laid, 260, 260)
  middle = Spot { x: 131.3, y: 127.7 }
  enclosed = sides.sum(side => {
    (a, b) = (side.start() - middle, side.end() - middle)
    (a.x * b.y - a.y * b.x) / 2.0
  })

  measured = surfacing.layers(laid, 260, 260).sum(layer => layer.specks) / surfacing.square_inch
  expect enclosed.is_near(F64(measured), F64(total_inches(sides)) / 2.0 + 1.0)

  // The sides close up, so they lead back to where they began.
  drift = sides.map(side => side.end() - side.start())
  expect drift.sum(step => step.x).abs() < 0.1 and drift.sum(step => step.y).abs() < 0.1
}

// The model below finds the edge's length without tracing it. Two beds together have both of their
// perimeters, less the perimeter of the ground that they share.

// Beds are widened by this many inches, so that those which touch overlap. Any real gap is wider.
const hair = 0.000_001

fn edge_within(ground: [Spot], laid: [Bed]) -> F64 {
  var edge = 0.0
  for at, bed in laid {
    part = cutouts.within(ground, bed.walls, margin: hair)
    if not part.is_empty() {
      edge += cutouts.perimeter(part) - edge_within(part, laid[at + 1..])
    }
  }

  edge
}

fn is_mulched(spot: Spot, laid: [Bed], yard: Plan) -> Bool {
  0.0 < spot.x < F64(yard.width)
    and 0.0 < spot.y < F64(yard.length)
    and laid.any(bed => bed.walls.all(wall => cutouts.beyond(spot, wall) < 0.0))
}

fn expect_true_edge(yard: Plan) {
  survey = Survey(yard)
  ground = cutouts.yard(yard.width, yard.length)
  laid = survey.beds.filter(bed => cutouts.area(cutouts.within(ground, bed.walls)) > 0.001)
  edge = edge_within(ground, laid)

  // A slanted arrow is up to 1 in 90,000 short, so a side that's measured by it comes out long.
  (least, most) = (edge - 0.01, edge + edge / 90_000.0 + 0.01)
  expect least <= survey.outline.sum(side => side.length()) <= most
  expect (least - 0.05).ceil() <= F64(survey.order.edge_inches) <= (most - 0.05).ceil()

  // Each board has mulch on its inner side, and none on its outer side. It's tried away from any
  // round fraction of its length, where two beds may touch and a spot would be in neither.
  for side in survey.outline {
    // Where three walls meet, rounding can leave a crumb that's too short to have an inside.
    if side.length() < 0.01 { continue }
    outward = polygon.heading(side.wall.direction) * hair
    for share in [0.131_307, 0.517_709, 0.893_903] {
      spot = side.start() + (side.end() - side.start()) * share
      expect is_mulched(spot - outward, laid, yard) and not is_mulched(spot + outward, laid, yard)
    }
  }
}

test "the edge is as long as the model finds, to a hundredth of an inch" (
  yard: Yard,
  style: Outline,
) {
  expect_true_edge(yard.plan(style))
}

type Few = Int where 0 <= it <= 3

data OnGrid {
  kind: Few,
  x: Few,
  y: Few,
  eighths: u8,
  width: Few,
  length: Few,
  around: Few,
  reach: Few,
}

// Everything is in whole feet, so beds often touch, share a side, or end just at the fence.
test "the edge of beds that line up is as long as the model finds" (
  pieces: [OnGrid; 4],
  style: Outline,
  is_square: Bool,
) {
  kinds: List<item.Kind> = [:climber, :swing, :slide, :dome]
  var yard = Plan("Yard", 120, 96)
  yard.outline = style
  for one in pieces {
    yard.add(Item {
      ..piece(
        kinds[one.kind],
        36 * one.x,
        24 * one.y,
        around: 12 * one.around,
        reach: 12 * one.reach,
      ),
      turn: shape.turned(0, Int(one.eighths) * if is_square { shape.quarter_turn } else { 9 }),
      width: 24 + 24 * one.width,
      length: 24 + 24 * one.length,
    })
  }

  expect_true_edge(yard)
}

test "the edge of a swing or a slide is as long as the model finds, at every turn" {
  var yard = Plan("Yard", 400, 400)
  yard.outline = each(Outline.all)
  one = Item {
    ..piece(
      each(item.Kind.swing, item.Kind.slide),
      200,
      200,
      around: each(0, 35),
      reach: each(0, 83),
    ),
    width: 25,
    length: 97,
  }

  yard.add(one)
  for turn in 0..shape.directions {
    yard.replace(0, Item { ..one, turn: shape.Direction(turn) })
    expect_true_edge(yard)
  }
}

// At a slant, whole inches put two beds any small distance apart, or into each other. The fence
// cuts across the gap, so that two of its boards almost meet.
test "the edge of beds that nearly touch is as long as the model finds" {
  turn = shape.Direction(each(1, 2, 5, 7))
  first = Item { ..piece(:climber, 100, 0, around: 0), width: 20, length: 200, turn }
  for x in 108..=122 {
    for y in 0..=20 {
      var yard = Plan("Yard", 300, 300)
      yard.outline = :square
      yard.add(first)
      yard.add(Item { ..first, x, y })
      expect_true_edge(yard)
    }
  }
}

test "the edge of the largest yard is as long as the model finds, when it's full" {
  var yard = Plan("Yard", item.max_inches, item.max_inches)
  yard.outline = each(Outline.all)
  for at in 0..plan.max_items {
    one = piece(
      item.Kind.all[at % 6],
      60 + at % 8 * 330,
      90 + at / 8 * 560,
      around: 72 + at,
      reach: 100 + 5 * at,
    )
    yard.add(Item { ..one, turn: shape.turned(0, at * 7) })
  }

  expect_true_edge(yard)
}
