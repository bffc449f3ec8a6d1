import ./checks { Warning }
import ./example
import ./item { Kind }
import ./samples { next_door, piece }

fn warnings_in(yard: Plan) -> List<List<Warning>> {
  layout = survey.layout_of(yard)
  List.filled_by(yard.items.size, at => layout.warnings(at))
}

test "a piece that's already clear stays where it is" {
  yard = example.yard()
  expect clear_spot(yard, 4) == yard.items[4]
}

test "a piece goes the shortest way out of trouble" {
  var yard = Plan("", 720, 720)
  yard.add(piece(:dome, 96, 300))

  // The dome's zone has a radius of 114 inches.
  expect clear_spot(yard, 0)?.center() == Point { x: 114, y: 300 }
}

test "a swing is turned if it only fits the other way, and is left if it can't fit" {
  var yard = Plan("", 400, 260)
  yard.add(piece(:swing, 200, 130, reach: 180))
  expect clear_spot(yard, 0)?.turn == 18
  expect yard.resize(350, 260)
  expect clear_spot(yard, 0) is none
}

test "a piece is moved off ground that's off limits, and a new one isn't put there" {
  var yard = Plan("", 480, 360)
  yard.add(next_door)
  expect first_spot(yard, Item(:climber, 360, 180)).center() == Point { x: 144, y: 180 }

  yard.add(piece(:climber, 360, 180, height: 48))
  moved = clear_spot(yard, 1) else panic("the left half is clear")
  yard.replace(1, moved)
  expect moved.center() == Point { x: 144, y: 180 } and moved.turn == 18
  expect warnings_in(yard) == [[], []]
}

test "a new item gets no figures from the search, and causes no warning for any other" (
  kind: Kind,
) {
  var yard = example.yard()
  before = warnings_in(yard)
  yard.add(first_spot(yard, Item(kind, 360, 252)))
  after = warnings_in(yard)
  expect after[..before.size] == before
  expect after[before.size].all(warning => warning is :missing(_))
  expect yard.items[before.size].figures == Figures {}
}
