import ./beds { Outline }
import ./depth { Chart }
import ./item { Item }
import ./polygon { Spot }
import ./samples { piece }
import ./surfacing
import ./zones { Footprint }

fn beds_of(items: [Item], style: Outline) -> List<Bed> {
  beds.lay(items.map(one => Footprint(one)), Chart {}, style)
}

// The number of sides and their length in feet, in a yard that's 100 feet square.
fn edge_of(items: [Item], style: Outline = :square) -> (Int, F64) {
  sides = outline(beds_of(items, style), 1200, 1200)
  (sides.size, F64(total_inches(sides)) / 12.0)
}

test "one bed's outline is its perimeter, however it's turned" {
  climber = Item { ..piece(:climber, 300, 300), turn: each(0, 1, 7, 18, 40) }
  expect edge_of([climber]) == (4, 68.0)

  // Each cut corner swaps two legs of 3.515 feet for a side of 4.971.
  expect edge_of([climber], :snug) == (8, 718.0 / 12.0)
}

test "beds that overlap, touch or coincide have no boards between them" {
  first = piece(:climber, 300, 300)
  expect edge_of([first, piece(:climber, 480, 300)]) == (4, 98.0)
  expect edge_of([first, piece(:climber, 516, 300)]) == (4, 104.0)
  expect edge_of([first, first, first]) == (4, 68.0)
  expect edge_of([first, piece(:climber, 517, 300)]) == (8, 136.0)
}

test "a swing's bed is a cross" { expect edge_of([piece(:swing, 300, 300)]) == (12, 82.0) }

test "boards run along the fence where a bed is cut off" {
  expect edge_of([piece(:climber, 0, 0)]) == (4, 34.0)
  expect edge_of([piece(:climber, 108, 96)]) == (4, 68.0)
}

test "a patch of lawn inside the beds is edged too" {
  ring =
    [(300, 120), (300, 480), (96, 300), (504, 300)].map(((x, y)) => piece(:climber, x + 100, y))
  expect edge_of(ring) == (16, 256.0)
}

test "a zone with no area takes no boards, and hides none" {
  expect edge_of([piece(:slide, 300, 300, around: 0, reach: 0)]) == (4, 20.0)
  expect edge_of([]) == (0, 0.0)
}

data Placed { kind: item.Kind, x: u8, y: u8, turn: shape.Direction, around: u8, reach: u8 }

// The outline and the area are worked out in unrelated ways, so each is a model for the other. A
// side that's missing or doubled changes the area that the shoelace formula finds.
test "the outline encloses the area that was measured" (placed: [Placed; 3], style: Outline) {
  items = placed.map(one => {
    Item {
      ..piece(one.kind, one.x, one.y, around: one.around / 4, reach: one.reach / 2),
      turn: one.turn,
    }
  })

  laid = beds_of(items, style)
  sides = outline(laid, 260, 260)
  middle = Spot { x: 131.3, y: 127.7 }
  enclosed = sides.sum(side => {
    (a, b) = (side.start() - middle, side.end() - middle)
    (a.x * b.y - a.y * b.x) / 2.0
  })

  measured = surfacing.layers(laid, 260, 260).sum(layer => layer.specks) / surfacing.square_inch
  expect enclosed.is_near(F64(measured), F64(total_inches(sides)) / 2.0 + 1.0)

  // The sides close up, so they lead back to where they began.
  drift = sides.map(side => side.end() - side.start())
  expect drift.sum(step => step.x).abs() < 0.1 and drift.sum(step => step.y).abs() < 0.1
}
