// Compares the ground behind two sets of walls. Different walls can enclose the same ground, since
// a wall may stand clear of it, or only touch a corner.
import ./polygon
import ./shape { Wall }

part proofs/region

spec fn holds(walls: [Wall], x: Int, y: Int, parts: Int) -> Bool {
  every wall in walls { shape.is_behind(wall, x, y, parts) }
}

// This is above zero if `b` is less than half a turn clockwise of `a`.
fn cross(a: Wall, b: Wall) -> Int {
  (from, to) = (shape.arrow(a.direction), shape.arrow(b.direction))
  from.x * to.y - from.y * to.x
}

// Whether two walls that face to either side of `wall` meet on it or behind it.
fn meet_behind(left: Wall, right: Wall, wall: Wall) -> Bool {
  cross(left, wall) > 0
    and cross(wall, right) > 0
    and cross(left, right) > 0
    and i128(cross(wall, right)) * left.reach + i128(cross(left, wall)) * right.reach
      <= i128(cross(left, right)) * wall.reach
}

// Whether `wall` cuts nothing off the ground behind some others.
fn stands_clear(wall: Wall, walls: [Wall]) -> Bool {
  claim every x: Int, y: Int, parts: Int {
    if result and parts > 0 and holds(walls, x, y, parts) { shape.is_behind(wall, x, y, parts) }
  } by {
    prove every left in walls {
      every right in walls {
        if meet_behind(left, right, wall) { shape.is_behind(wall, x, y, parts) }
      }
    } by {
      corner_is_behind(left, right, wall, x, y, parts)
    }
  }

  walls.any(own => own.direction == wall.direction and own.reach <= wall.reach)
    or walls.any(left => walls.any(right => meet_behind(left, right, wall)))
}

// There's no ground if the rest leave nothing on the inside of some wall, as under an arc that's
// missing. That's slow to ask, so the sides that would be drawn get to say no first.
fn is_empty(walls: [Wall]) -> Bool {
  claim every x: Int, y: Int, parts: Int {
    if result and parts > 0 { not holds(walls, x, y, parts) }
  }

  polygon.sides(walls).is_empty() and walls.any(wall => stands_clear(wall.reversed(), walls))
}

fn is_within(inner: [Wall], outer: [Wall]) -> Bool {
  claim every x: Int, y: Int, parts: Int {
    if result and parts > 0 and holds(inner, x, y, parts) { holds(outer, x, y, parts) }
  }

  outer.all(wall => stands_clear(wall, inner)) or is_empty(inner)
}

pub spec fn hold_same_points(a: [Wall], b: [Wall]) -> Bool {
  every x: Int, y: Int, parts: Int {
    if parts > 0 { holds(a, x, y, parts) == holds(b, x, y, parts) }
  }
}

pub fn are_same(a: [Wall], b: [Wall]) -> Bool {
  claim if result { hold_same_points(a, b) }
  claim if a == b { result }

  a == b or (is_within(a, b) and is_within(b, a))
}
