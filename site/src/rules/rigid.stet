// Carries a playset's parts along with the one that's moved or turned, and keeps its exact shape.
//
// An exact place is how far it lies in each of the 72 directions, so a turn only renumbers the
// directions, and there's nothing to round. A part's own place is the nearest whole inch to that.
import ./item { Extent, Inches, Item, Leftover, Rounding }
import ./shape { Direction, Point }

part proofs/rigid

// Whether a part has been turned by `steps`, and has had nothing else changed but its place.
pub spec fn is_only_carried(before: Item, after: Item, steps: Direction) -> Bool {
  after == Item {
    ..before,
    x: after.x,
    y: after.y,
    turn: shape.turned(before.turn, steps),
    rounding: after.rounding,
  }
}

// Whether two parts lie exactly as they did from each other, but for a turn of `steps`.
pub spec fn keep_shape(a: Item, b: Item, new_a: Item, new_b: Item, steps: Direction) -> Bool {
  is_only_carried(a, new_a, steps)
    and is_only_carried(b, new_b, steps)
    and every at in 0..shape.directions {
      new_b.exactly_toward(shape.turned(at, steps)) - new_a.exactly_toward(shape.turned(at, steps))
        == b.exactly_toward(at) - a.exactly_toward(at)
    }
}

// How far a part lies from the pivot in a direction, once they've been turned.
fn offset_toward(pivot: Item, part: Item, steps: Direction, direction: Direction) -> Int {
  before = shape.turned(direction, -steps)
  part.exactly_toward(before) - pivot.exactly_toward(before)
}

fn nearest_inch(reach: Int) -> Int { (reach + shape.scale / 2).floor_div(shape.scale) }

// The same in whole inches, across and down the yard. A move with no turn rounds nothing afresh.
pub fn offset(pivot: Item, part: Item, steps: Direction) -> Point {
  if steps == 0 { return Point { x: part.x - pivot.x, y: part.y - pivot.y } }
  Point {
    x: nearest_inch(offset_toward(pivot, part, steps, shape.rightward)),
    y: nearest_inch(offset_toward(pivot, part, steps, shape.downward)),
  }
}

// It's none only if the part's own rounding is that of no real place, as in a hand-made file.
fn rounding_after(pivot: Item, part: Item, steps: Direction) -> Rounding? {
  spec step = offset(pivot, part, steps)
  claim if steps == 0 { result == part.rounding }
  claim if steps != 0 and result is some(rounding) {
    every at in 0..shape.half_turn {
      (if rounding.is_empty() { 0 } else { rounding[at] })
        == offset_toward(pivot, part, steps, at)
          - step.x * shape.arrow(at).x
          - step.y * shape.arrow(at).y
    }
  }

  if steps == 0 { return part.rounding }
  whole = offset(pivot, part, steps)
  var left = List<Leftover>()
  for direction in 0..shape.half_turn {
    left.push(
      try Leftover.of(offset_toward(pivot, part, steps, direction) - whole.toward(direction))
    )
  }

  if left.all(over => over == 0) { left.clear() }
  left
}

// Whether `moved` is at the nearest inch to where the pivot takes a part, and has kept the rest.
pub spec fn is_carried(
  pivot: Item,
  part: Item,
  moved: Item,
  center: Point,
  steps: Direction,
) -> Bool {
  step = offset(pivot, part, steps)
  is_only_carried(part, moved, steps)
    and moved.x == center.x + step.x
    and moved.y == center.y + step.y
    and if steps == 0 {
      moved.rounding == part.rounding
    } else {
      every at in 0..shape.half_turn {
        moved.rounded_off(at)
          == offset_toward(pivot, part, steps, at)
            - step.x * shape.arrow(at).x
            - step.y * shape.arrow(at).y
      }
    }
}

// A part as it is once the pivot has been turned by `steps`, and moved to `center`.
pub fn carried(pivot: Item, part: Item, center: Point, steps: Direction) -> Item? {
  spec step = offset(pivot, part, steps)
  claim if result is some(moved) { is_carried(pivot, part, moved, center, steps) }
  claim if steps == 0
      and 0 <= center.x + step.x <= item.max_inches
      and 0 <= center.y + step.y <= item.max_inches {
    result is not none
  }

  whole = offset(pivot, part, steps)
  Item {
    ..part,
    x: try Inches.of(center.x + whole.x),
    y: try Inches.of(center.y + whole.y),
    turn: shape.turned(part.turn, steps),
    rounding: try rounding_after(pivot, part, steps),
  }
}

// Whether a yard has room for the centers of all the parts of each playset.
pub spec fn can_fit(items: [Item], width: Int, length: Int) -> Bool {
  every a in items {
    every b in items {
      if a.is_joined_to(b) { a.x - b.x <= width and a.y - b.y <= length }
    }
  }
}

// Whether `over` is how far the farthest center of an item's piece lies beyond each far edge.
spec fn is_overshoot(items: [Item], one: Item, width: Int, length: Int, over: Point) -> Bool {
  over.x >= max(0, one.x - width)
    and over.y >= max(0, one.y - length)
    and (every part in items {
      if one.is_joined_to(part) { over.x >= part.x - width and over.y >= part.y - length }
    })
    and (over.x == max(0, one.x - width)
      or any part in items { one.is_joined_to(part) and over.x == part.x - width })
    and (over.y == max(0, one.y - length)
      or any part in items { one.is_joined_to(part) and over.y == part.y - length })
}

fn overshoot(items: [Item], one: Item, width: Extent, length: Extent) -> Point {
  claim is_overshoot(items, one, width, length, result)

  var over = Point { x: max(0, one.x - width), y: max(0, one.y - length) }
  for part in items {
    if one.is_joined_to(part) {
      over = Point { x: max(over.x, part.x - width), y: max(over.y, part.y - length) }
    }
  }

  over
}

// Whether each piece has been moved back whole, by just as much as it was outside the yard.
pub spec fn are_brought_in(before: [Item], after: [Item], width: Int, length: Int) -> Bool {
  after.size == before.size and every at, one in before {
    after[at] == Item { ..one, x: after[at].x, y: after[at].y }
      and is_overshoot(before, one, width, length, Point {
        x: one.x - after[at].x,
        y: one.y - after[at].y,
      })
  }
}

pub fn brought_in(items: [Item], width: Extent, length: Extent) -> List<Item>? {
  claim (result is not none) == can_fit(items, width, length)
  claim if result is some(moved) { are_brought_in(items, moved, width, length) }

  var moved = List<Item>()
  for one in items {
    over = overshoot(items, one, width, length)
    moved.push(Item { ..one, x: try Inches.of(one.x - over.x), y: try Inches.of(one.y - over.y) })
  }

  moved
}
