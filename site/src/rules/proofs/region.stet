// A point that's behind two walls is behind any third that they meet behind.
part of region

proof fn corner_is_behind(left: Wall, right: Wall, wall: Wall, x: Int, y: Int, parts: Int) {
  require parts > 0 and meet_behind(left, right, wall)
  require shape.is_behind(left, x, y, parts) and shape.is_behind(right, x, y, parts)
  claim shape.is_behind(wall, x, y, parts)

  spec a = shape.arrow(left.direction)
  spec b = shape.arrow(right.direction)
  spec c = shape.arrow(wall.direction)

  // How far a point lies along the wall's arrow is a mix of how far it lies along the other two.
  mix_keeps_order(
    cross(wall, right),
    cross(left, wall),
    cross(left, right),
    x * a.x + y * a.y,
    x * b.x + y * b.y,
    x * c.x + y * c.y,
    left.reach,
    right.reach,
    wall.reach,
    parts,
  )
}

proof fn mix_keeps_order(
  a_weight: Int,
  b_weight: Int,
  c_weight: Int,
  a: Int,
  b: Int,
  c: Int,
  a_reach: Int,
  b_reach: Int,
  c_reach: Int,
  parts: Int,
) {
  require a_weight > 0 and b_weight > 0 and c_weight > 0 and parts > 0
  require c_weight * c == a_weight * a + b_weight * b
  require a_weight * a_reach + b_weight * b_reach <= c_weight * c_reach
  require a < a_reach * parts and b < b_reach * parts
  claim c < c_reach * parts

  prove (a_weight * a_reach + b_weight * b_reach) * parts <= (c_weight * c_reach) * parts
}
