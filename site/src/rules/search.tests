import ./example
import ./item { Kind }
import ./samples {
  complaints, joined, next_door, piece, slide, swing, tower, warnings_in, yard_with,
}

test "a piece that's already clear stays where it is" {
  yard = example.yard()
  expect clear_spot(yard, 4) == yard.items[4]
}

test "a piece goes the shortest way out of trouble" {
  yard = yard_with([piece(:dome, 96, 300)], length: 720)

  // The dome's zone has a radius of 114 inches.
  expect clear_spot(yard, 0)?.center() == Point { x: 114, y: 300 }
}

test "a swing is turned if it only fits the other way, and is left if it can't fit" {
  var yard = yard_with([piece(:swing, 200, 130, reach: 180)], width: 400, length: 260)
  expect clear_spot(yard, 0)?.turn == shape.quarter_turn
  expect yard.resize(350, 260)
  expect clear_spot(yard, 0) is none
}

test "a piece is moved off ground that's off limits, and a new one isn't put there" {
  var yard = yard_with([next_door], width: 480, length: 360)
  var added = copy yard
  expect add_piece(edit added, "Climber", [Item(:climber, 360, 180)]) == :in_the_clear
  expect added.items[1].center() == Point { x: 144, y: 180 }

  yard.add(piece(:climber, 360, 180, height: 48))
  moved = clear_spot(yard, 1) else panic("the left half is clear")
  yard.replace(1, moved)
  expect moved.center() == Point { x: 144, y: 180 } and moved.turn == shape.quarter_turn
  expect warnings_in(yard) == [[], []]
}

test "a new item gets no figures from the search, and causes no warning for any other" (
  kind: Kind,
) {
  var yard = example.yard()
  before = warnings_in(yard)
  expect add_piece(edit yard, kind.label, [Item(kind, 360, 252)]) == :in_the_clear
  after = warnings_in(yard)
  expect after[..before.size] == before
  expect after[before.size].all(warning => warning is :missing(_))
  expect yard.items[before.size].figures == Figures {}
}

test "a new piece that fits nowhere is left where it was, unless the yard can't hold its parts" {
  var yard = yard_with([], width: 77, length: 72)
  expect add_piece(edit yard, "Playset", item.new_playset(0, 0)) == :refused
  expect add_piece(edit yard, "Shed", [Item(:shed, 30, 40)]) == :where_it_was
  expect yard.items == [Item(:shed, 30, 40)]
}

fn move_clear(edit yard: Plan, at: Size) {
  expect clear_spot(yard, at) is some(moved) and yard.move(at, moved.pose())
}

test "a playset is moved clear in the same shape, though its own parts are in each other's way" {
  before = yard_with(
    joined([tower, slide, Item { ..swing, x: 317 }])
      + [Item(:gate, 600, 240), Item(:tree, 162, 432)]
  )
  var yard = copy before
  move_clear(edit yard, each(0, 1, 2))
  expect complaints(before).size == 4 and complaints(yard) == ["Tower stands in Swing's arc."]
  expect yard.move(0, tower.pose()) and yard == before
}

test "a playset is squared to fit, whichever part is selected" {
  var yard = yard_with(joined([tower, swing]))
  expect yard.move(0, Item { ..tower, turn: 4 }.pose())
  yard.add(piece(:dome, 240, 240, around: 12))
  yard.join(2, 0)
  yard.replace(2, Item { ..yard.items[2], width: 24 })

  // It needs 300 inches along the beam, and 336 for the arc.
  expect yard.resize(340, 310)
  move_clear(edit yard, each(0, 2))
  expect complaints(yard).is_empty() and yard.items[1].turn % shape.half_turn == shape.quarter_turn

  expect yard.resize(335, 310) and clear_spot(yard, 0) is none
}
