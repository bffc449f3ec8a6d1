// Compares the ground behind two sets of walls. Different walls can enclose the same ground, since
// a wall may stand clear of it, or only touch a corner.
import ./polygon
import ./shape { Wall }

pub spec fn holds(walls: [Wall], x: Int, y: Int, parts: Int) -> Bool {
  every wall in walls { shape.is_behind(wall, x, y, parts) }
}

// This is above zero if `b` is less than half a turn clockwise of `a`.
fn cross(a: Wall, b: Wall) -> Int {
  (from, to) = (shape.arrow(a.direction), shape.arrow(b.direction))
  from.x * to.y - from.y * to.x
}

// Whether two walls that face to either side of `wall` meet on it or behind it.
fn meet_behind(left: Wall, right: Wall, wall: Wall) -> Bool {
  cross(left, wall) > 0
    and cross(wall, right) > 0
    and cross(left, right) > 0
    and i128(cross(wall, right)) * left.reach + i128(cross(left, wall)) * right.reach
      <= i128(cross(left, right)) * wall.reach
}

// Whether `wall` cuts nothing off the ground behind some others.
fn stands_clear(wall: Wall, walls: [Wall]) -> Bool {
  walls.any(own => own.direction == wall.direction and own.reach <= wall.reach)
    or walls.any(left => walls.any(right => meet_behind(left, right, wall)))
}

// There's no ground if the rest leave nothing on the inside of some wall, as under an arc that's
// missing. That's slow to ask, so the sides that would be drawn get to say no first.
fn is_empty(walls: [Wall]) -> Bool {
  polygon.sides(walls).is_empty() and walls.any(wall => stands_clear(reversed(wall), walls))
}

fn reversed(wall: Wall) -> Wall {
  Wall { direction: shape.opposite(wall.direction), reach: -wall.reach }
}

fn is_within(inner: [Wall], outer: [Wall]) -> Bool {
  outer.all(wall => stands_clear(wall, inner)) or is_empty(inner)
}

pub fn are_same(a: [Wall], b: [Wall]) -> Bool { a == b or (is_within(a, b) and is_within(b, a)) }
