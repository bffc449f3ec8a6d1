// Shows which points a circle's or a rectangle's shape holds, by geometry that the code doesn't
// use.
part of shape

// No part of a patch of ground is missing from its shape.
pub proof fn ground_is_held(ground: Ground, traced: Shape, x: Int, y: Int, parts: Int) {
  require ground.is_traced_by(traced) and parts > 0 and ground.holds(x, y, parts)
  claim traced.holds(x, y, parts)

  match ground {
    :circle(center, diameter) => circle_is_filled(traced, center, diameter, x, y, parts)
    :rectangle(outline) => rectangle_is_filled(traced, outline, x, y, parts)
  }
}

// A circle's shape holds every point that's less than its radius from its center.
pub proof fn circle_is_filled(
  ground: Shape,
  center: Point,
  diameter: Int,
  x: Int,
  y: Int,
  parts: Int,
) {
  spec dx = x - center.x * parts
  spec dy = y - center.y * parts

  require ground.is_circle(center, diameter) and diameter >= 0 and parts > 0
  require 4 * (dx * dx + dy * dy) < (diameter * parts) * (diameter * parts)

  claim ground.holds(x, y, parts)

  prove every at in 0..directions { is_behind(ground.wall(at), x, y, parts) } by {
    limit_product_strictly(2 * dx, 2 * dy, diameter * parts, arrow(at).x, arrow(at).y)
  }
}

// This is `limit_product`, for a step that's shorter than the limit.
proof fn limit_product_strictly(dx: Int, dy: Int, limit: Int, a: Int, b: Int) {
  require limit >= 0 and dx * dx + dy * dy < limit * limit and a * a + b * b <= scale * scale
  claim dx * a + dy * b < limit * scale

  spec along = dx * a + dy * b
  spec across = dx * b - dy * a

  // Lagrange's identity bounds each part, as it does there.
  prove along * along + across * across == (dx * dx + dy * dy) * (a * a + b * b)
  prove across * across >= 0
  root_keeps_order(along, limit * scale)
}

// A rectangle's shape holds nothing outside the rectangle.
pub proof fn rectangle_is_not_exceeded(
  ground: Shape,
  outline: Rectangle,
  x: Int,
  y: Int,
  parts: Int,
) {
  require ground.is_rectangle(outline) and outline.back <= outline.front and parts > 0
  require ground.holds(x, y, parts)
  claim outline.holds(x, y, parts, 0)

  side_is_exact(ground, outline, rightward, parts)
  side_is_exact(ground, outline, downward, parts)
  side_is_exact(ground, outline, leftward, parts)
  side_is_exact(ground, outline, upward, parts)
}

// A rectangle's shape holds all of the rectangle, but for the leeway.
pub proof fn rectangle_is_filled(ground: Shape, outline: Rectangle, x: Int, y: Int, parts: Int) {
  require ground.is_rectangle(outline) and parts > 0
  require outline.is_yard_sized()
  require outline.holds(x, y, parts, outline.leeway())
  claim ground.holds(x, y, parts)

  prove every at in 0..directions { is_behind(ground.wall(at), x, y, parts) } by {
    is_behind_one_wall(ground, outline, at, x, y, parts)
  }
}

// Moving a box along its own length gives a rectangle that starts and ends that much farther on.
pub proof fn moving_keeps_rectangle(
  before: Shape,
  after: Shape,
  outline: Rectangle,
  half_inches: Int,
) {
  require before.touches_corners(outline, 1)
  require after.is_moved_from(before, half_inches, turned(outline.turn, quarter_turn))
  claim after.is_rectangle(Rectangle {
    ..outline,
    back: outline.back + half_inches,
    front: outline.front + half_inches,
  })

  prove every at in 0..directions {
    arrow(turned(at, -turned(outline.turn, quarter_turn))).x == arrow(turned(at, -outline.turn)).y
  } by {
    turning_swaps_axes(turned(at, -turned(outline.turn, quarter_turn)))
    prove turned(turned(at, -turned(outline.turn, quarter_turn)), quarter_turn)
      == turned(at, -outline.turn)
  }
}

// The four walls that are square to a rectangle are its own sides.
proof fn side_is_exact(ground: Shape, outline: Rectangle, side: Direction, parts: Int) {
  require ground.is_rectangle(outline) and outline.back <= outline.front and is_square(side)

  spec at = turned(outline.turn, side)
  spec u = arrow(outline.turn)
  claim arrow(at).x
    == if side == rightward {
      u.x
    } else if side == downward {
      -u.y
    } else if side == leftward {
      -u.x
    } else {
      u.y
    }

  claim arrow(at).y
    == if side == rightward {
      u.y
    } else if side == downward {
      u.x
    } else if side == leftward {
      -u.y
    } else {
      -u.x
    }

  spec half_inches = if side == downward {
    outline.front
  } else if side == upward {
    -outline.back
  } else {
    outline.width
  }

  claim 2 * ground.reach_from(outline.center, at) * parts == half_inches * scale * parts

  prove turned(at, -outline.turn) == side
  prove 2 * ground.reach_from(outline.center, at) == half_inches * scale
}

// The point is measured in the rectangle's own frame, where it's plainly no farther than a corner.
proof fn is_behind_one_wall(
  ground: Shape,
  outline: Rectangle,
  at: Direction,
  x: Int,
  y: Int,
  parts: Int,
) {
  require ground.is_rectangle(outline) and parts > 0
  require outline.is_yard_sized()
  require outline.holds(x, y, parts, outline.leeway())
  claim is_behind(ground.wall(at), x, y, parts)

  spec right = x - outline.center.x * parts
  spec down = y - outline.center.y * parts
  spec u = arrow(outline.turn)
  spec a = arrow(at)
  spec local = arrow(turned(at, -outline.turn))
  spec across = right * u.x + down * u.y
  spec along = down * u.x - right * u.y
  spec error = turning_error(outline.turn)
  spec corner = outline.width * local.x.abs() + max(outline.back * local.y, outline.front * local.y)

  arrows_agree(outline.turn, at)
  measure_in_own_frame(right, down, u.x, u.y, a.x, a.y, local.x, local.y, error)
  arrow_is_long(turned(at, -outline.turn))
  corner_is_farthest(
    across,
    along,
    local.x,
    local.y,
    outline.width,
    outline.back,
    outline.front,
    outline.leeway(),
    error,
    parts,
  )
  prove corner <= 2 * ground.reach_from(outline.center, at)
}

proof fn arrow_is_long(at: Direction) { claim arrow(at).x.abs() + arrow(at).y.abs() >= scale }

spec fn turning_error(turn: Direction) -> Int {
  if is_square(turn) { 0 } else { 2 }
}

// Whether an arrow, measured against a turned one, is nearly the arrow for the angle between them.
spec fn turning_agrees(turn: Direction, at: Direction) -> Bool {
  (u, a, local) = (arrow(turn), arrow(at), arrow(turned(at, -turn)))
  norm = u.x * u.x + u.y * u.y
  norm > 0
    and ((u.x * a.x + u.y * a.y) * scale - norm * local.x).abs() <= turning_error(turn) * norm
    and ((u.x * a.y - u.y * a.x) * scale - norm * local.y).abs() <= turning_error(turn) * norm
}

// Each pair in the first quarter is worked out, and the rest follow by turning.
proof fn arrows_agree(turn: Direction, at: Direction) {
  claim turning_agrees(turn, at)
  decreases (turn, at)

  if turn >= quarter_turn {
    arrows_agree(turn - quarter_turn, turned(at, -quarter_turn))
    turning_swaps_axes(turn - quarter_turn)
    turning_swaps_axes(turned(at, -quarter_turn))
    prove turned(turned(at, -quarter_turn), quarter_turn) == at
      and turned(turn - quarter_turn, quarter_turn) == turn
    prove turned(turned(at, -quarter_turn), quarter_turn - turn) == turned(at, -turn)
  } else if at >= quarter_turn {
    arrows_agree(turn, at - quarter_turn)
    turning_swaps_axes(at - quarter_turn)
    turning_swaps_axes(turned(at - quarter_turn, -turn))
  } else {
    // These are tried one by one.
    prove turning_agrees(turn, at) by {
      cases turn
      cases at
    }
  }
}

proof fn turning_swaps_axes(at: Direction) {
  claim arrow(turned(at, quarter_turn)).x == -arrow(at).y
    and arrow(turned(at, quarter_turn)).y == arrow(at).x
}

// In a frame that's turned toward (u, v), the arrow (a, b) is nearly (p, q). So either frame gives
// nearly the same answer for how far (x, y) lies toward it.
proof fn measure_in_own_frame(
  x: Int,
  y: Int,
  u: Int,
  v: Int,
  a: Int,
  b: Int,
  p: Int,
  q: Int,
  error: Int,
) {
  spec norm = u * u + v * v
  spec across = x * u + y * v
  spec along = y * u - x * v
  spec off_across = (u * a + v * b) * scale - norm * p
  spec off_along = (u * b - v * a) * scale - norm * q

  require norm > 0 and off_across.abs() <= error * norm and off_along.abs() <= error * norm

  claim (x * a + y * b) * scale <= across * p + along * q + error * (across.abs() + along.abs())

  spec excess = (x * a + y * b) * scale - across * p - along * q
  prove excess * norm == across * off_across + along * off_along
  limit_by_size(off_across, error * norm, across)
  limit_by_size(off_along, error * norm, along)
}

proof fn limit_by_size(value: Int, limit: Int, factor: Int) {
  require value.abs() <= limit
  claim value * factor <= limit * factor.abs()
}

// The margin makes up for the error, so no point inside it is as far toward (p, q) as a corner is.
proof fn corner_is_farthest(
  across: Int,
  along: Int,
  p: Int,
  q: Int,
  width: Int,
  back: Int,
  front: Int,
  margin: Int,
  error: Int,
  parts: Int,
) {
  require parts > 0 and p.abs() + q.abs() >= scale
  require (margin == 0 and error == 0) or (margin == scale / 5 and error == 2)
  require width <= max_span and -max_span <= back and front <= max_span

  spec side = (width * scale - 2 * margin) * parts
  spec low = (back * scale + 2 * margin) * parts
  spec high = (front * scale - 2 * margin) * parts

  require 2 * across.abs() < side and low < 2 * along < high

  claim 2 * (across * p + along * q + error * (across.abs() + along.abs()))
    < (width * p.abs() + max(back * q, front * q)) * parts * scale

  limit_by_size(2 * across, side - 1, p)

  // The farthest corner is at the front or the back, by which way the arrow leans.
  if q >= 0 { mul_monotonic(2 * along, high - 1, q) } else { mul_monotonic(low + 1, 2 * along, -q) }

  mul_monotonic(scale, p.abs() + q.abs(), parts)
}
