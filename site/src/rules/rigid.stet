// Carries a playset's parts along with the one that's moved or turned, and keeps its exact shape.
//
// An exact place is how far it lies in each of the 72 directions, so a turn only renumbers the
// directions, and there's nothing to round. A part's own place is the nearest whole inch to that.
import ./item { Inches, Item, Leftover, Rounding }
import ./shape { Direction, Point }

// Whether a part has been turned by `steps`, and has had nothing else changed but its place.
pub spec fn is_only_carried(before: Item, after: Item, steps: Direction) -> Bool {
  after == Item {
    ..before,
    x: after.x,
    y: after.y,
    turn: shape.turned(before.turn, steps),
    rounding: after.rounding,
  }
}

// Whether two parts lie exactly as they did from each other, but for a turn of `steps`.
pub spec fn keep_shape(a: Item, b: Item, new_a: Item, new_b: Item, steps: Direction) -> Bool {
  is_only_carried(a, new_a, steps)
    and is_only_carried(b, new_b, steps)
    and every at in 0..shape.directions {
      new_b.exactly_toward(shape.turned(at, steps)) - new_a.exactly_toward(shape.turned(at, steps))
        == b.exactly_toward(at) - a.exactly_toward(at)
    }
}

// How far a part lies from the pivot in a direction, once they've been turned.
fn offset_toward(pivot: Item, part: Item, steps: Direction, direction: Direction) -> Int {
  before = shape.turned(direction, -steps)
  part.exactly_toward(before) - pivot.exactly_toward(before)
}

fn nearest_inch(reach: Int) -> Int { (reach + shape.scale / 2).floor_div(shape.scale) }

// The same in whole inches, across and down the yard. A move with no turn rounds nothing afresh.
pub fn offset(pivot: Item, part: Item, steps: Direction) -> Point {
  if steps == 0 { return Point { x: part.x - pivot.x, y: part.y - pivot.y } }
  Point {
    x: nearest_inch(offset_toward(pivot, part, steps, 0)),
    y: nearest_inch(offset_toward(pivot, part, steps, 18)),
  }
}

// It's none only if the part's own rounding is that of no real place, as in a hand-made file.
fn rounding_after(pivot: Item, part: Item, steps: Direction) -> Rounding? {
  if steps == 0 { return part.rounding }
  whole = offset(pivot, part, steps)
  var left = List<Leftover>()
  for direction in 0..shape.directions / 2 {
    left.push(
      try Leftover.of(offset_toward(pivot, part, steps, direction) - whole.toward(direction))
    )
  }

  if left.all(over => over == 0) { left.clear() }
  left
}

// A part as it is once the pivot has been turned by `steps`, and moved to `center`.
pub fn carried(pivot: Item, part: Item, center: Point, steps: Direction) -> Item? {
  whole = offset(pivot, part, steps)
  Item {
    ..part,
    x: try Inches.of(center.x + whole.x),
    y: try Inches.of(center.y + whole.y),
    turn: shape.turned(part.turn, steps),
    rounding: try rounding_after(pivot, part, steps),
  }
}
