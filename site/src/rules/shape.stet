// Convex shapes on the ground, in whole numbers.
//
// A shape is stored as how far it reaches in each of 72 directions, five degrees apart. Growing it
// by a clearance is then an addition, and two shapes are apart if some direction has a gap between
// them. A box is exact, but for the rounding of slanted arrows. A curve becomes straight sides that
// lie just outside it.

part proofs/shape

pub const directions = 72
pub const degrees_per_turn = 5

// Directions go clockwise on the plan, starting from the right.
pub type Direction = Int where 0 <= it < directions

pub const quarter_turn = directions / 4
pub const half_turn = directions / 2

pub const rightward = 0
pub const downward = quarter_turn
pub const leftward = half_turn
pub const upward = half_turn + quarter_turn

// The length of a direction's arrow. A reach is in inches times this.
pub const scale = 100_000

// The cosines of 0°, 5° and so on to 90°, rounded down so that no arrow is longer than `scale`.
const cosines = [
  100_000, 99_619, 98_480, 96_592, 93_969, 90_630, 86_602, 81_915, 76_604, 70_710, 64_278, 57_357,
  50_000, 42_261, 34_202, 25_881, 17_364, 8715, 0,
]

pub data Point { x: Int, y: Int }

pub fn turned(direction: Int, by: Int) -> Direction { (direction + by).floor_mod(directions) }

pub fn opposite(direction: Direction) -> Direction {
  if direction < half_turn { direction + half_turn } else { direction - half_turn }
}

// Whether a direction or a turn is square to the yard.
pub fn is_square(direction: Direction) -> Bool {
  claim result == (arrow(direction).x == 0 or arrow(direction).y == 0)

  direction % quarter_turn == 0
}

pub fn arrow(direction: Direction) -> Point {
  claim result.x * result.x + result.y * result.y <= scale * scale

  step = direction % quarter_turn
  (along, across) = (cosines[step], cosines[quarter_turn - step])
  match direction / quarter_turn {
    0 => Point { x: along, y: across }
    1 => Point { x: -across, y: along }
    2 => Point { x: -along, y: -across }
    else => Point { x: across, y: -along }
  }
}

// The code and its claims share these names, so this holds each to what it says.
pub proof fn named_directions_are_true() {
  claim arrow(rightward) == Point { x: scale, y: 0 }
    and arrow(leftward) == Point { x: -scale, y: 0 }
  claim arrow(downward) == Point { x: 0, y: scale } and arrow(upward) == Point { x: 0, y: -scale }
}

// How far a point lies in a direction, in inches times `scale`.
pub fn Point.toward(self, direction: Direction) -> Int {
  @x * arrow(direction).x + @y * arrow(direction).y
}

// One straight side of a shape, which faces outward in `direction`.
pub data Wall { direction: Direction, reach: Int }

// The claims speak of points between whole inches too. This one is at (x / parts, y / parts).
pub spec fn is_behind(wall: Wall, x: Int, y: Int, parts: Int) -> Bool {
  x * arrow(wall.direction).x + y * arrow(wall.direction).y < wall.reach * parts
}

pub spec fn is_behind_by(wall: Wall, inches: Int, x: Int, y: Int, parts: Int) -> Bool {
  x * arrow(wall.direction).x + y * arrow(wall.direction).y <= (wall.reach - inches * scale) * parts
}

// The same wall, with the ground on its other side behind it.
pub fn Wall.reversed(self) -> Wall {
  claim every x: Int, y: Int, parts: Int {
    not (is_behind(self, x, y, parts) and is_behind(result, x, y, parts))
  }

  Wall { direction: opposite(@direction), reach: -@reach }
}

pub data Shape { reaches: List<Int> } where reaches.size == directions

pub fn Shape.wall(self, direction: Direction) -> Wall {
  Wall { direction, reach: @reaches[direction] }
}

pub fn Shape.walls(self) -> List<Wall> { List.filled_by(directions, at => @wall(at)) }

pub spec fn Shape.reach_from(self, center: Point, direction: Direction) -> Int {
  @reaches[direction] - center.x * arrow(direction).x - center.y * arrow(direction).y
}

// A shape's edge isn't part of it, so two shapes may touch without overlapping.
pub spec fn Shape.holds(self, x: Int, y: Int, parts: Int) -> Bool {
  every direction in 0..directions { is_behind(@wall(direction), x, y, parts) }
}

pub spec fn Shape.is_circle(self, center: Point, diameter: Int) -> Bool {
  every at in 0..directions { 2 * @reach_from(center, at) == diameter * scale }
}

pub fn circle(center: Point, diameter: Int) -> Shape {
  claim result.is_circle(center, diameter)

  Shape { reaches: List.filled_by(directions, at => center.toward(at) + diameter * scale / 2) }
}

// A rectangle that's turned about `center`. Before it's turned, its width runs across the plan, and
// it runs from `back` to `front` half inches down the plan from there.
pub spec data Rectangle { center: Point, turn: Direction, width: Int, back: Int, front: Int }

// Whether a point is inside by more than `margin`, which is in inches times `scale`.
pub spec fn Rectangle.holds(self, x: Int, y: Int, parts: Int, margin: Int) -> Bool {
  (right, down, heading) = (x - @center.x * parts, y - @center.y * parts, arrow(@turn))
  (across, along) = (right * heading.x + down * heading.y, down * heading.x - right * heading.y)
  2 * across.abs() < (@width * scale - 2 * margin) * parts
    and (@back * scale + 2 * margin) * parts < 2 * along < (@front * scale - 2 * margin) * parts
}

// A run-out can be as wide as the largest slide with the largest clearance on each side.
const max_span = 3 * 200 * 12

pub spec fn Rectangle.is_yard_sized(self) -> Bool {
  @width <= max_span and -max_span <= @back and @front <= max_span
}

// The arrows are rounded, so a slanted rectangle's shape may miss this much of its corners.
pub spec fn Rectangle.leeway(self) -> Int {
  if is_square(@turn) { 0 } else { scale / 5 }
}

// Making a box rounds once, and moving it rounds again.
pub spec fn Shape.is_rectangle(self, outline: Rectangle) -> Bool { @touches_corners(outline, 2) }

// Whether each wall is at the rectangle's farthest corner, after rounding outward this many times.
pub spec fn Shape.touches_corners(self, outline: Rectangle, rounding: Int) -> Bool {
  every at in 0..directions {
    local = arrow(turned(at, -outline.turn))
    corner = outline.width * local.x.abs() + max(outline.back * local.y, outline.front * local.y)
    is_square_on = local.x == 0 or local.y == 0
    corner
      <= 2 * @reach_from(outline.center, at)
      <= corner + if is_square_on { 0 } else { rounding }
  }
}

// Before it's turned, a box's width runs across the plan and its length runs down it.
pub fn box(center: Point, turn: Direction, width: Int, length: Int) -> Shape {
  claim if length >= 0 {
    result.touches_corners(Rectangle { center, turn, width, back: -length, front: length }, 1)
  }

  reaches = List.filled_by(directions, at => {
    local = arrow(turned(at, -turn))
    center.toward(at) + (width * local.x.abs() + length * local.y.abs()).ceil_div(2)
  })

  Shape { reaches }
}

// A patch of ground as a person would measure it out, with no walls.
pub spec type Ground = circle(center: Point, diameter: Int) | rectangle(Rectangle)

pub spec fn Ground.is_traced_by(self, traced: Shape) -> Bool {
  match self {
    :circle(center, diameter) => diameter >= 0 and traced.is_circle(center, diameter)
    :rectangle(outline) => outline.is_yard_sized() and traced.is_rectangle(outline)
  }
}

// How far a patch's shape reaches from its center, with the very rounding that it's given.
pub spec fn Ground.reach(self, at: Direction) -> Int {
  match self {
    :circle(_, diameter) => diameter * scale / 2
    :rectangle(outline) => {
      local = arrow(turned(at, -outline.turn))
      (length, middle) = ((outline.front - outline.back) / 2, (outline.front + outline.back) / 2)
      (outline.width * local.x.abs() + length * local.y.abs()).ceil_div(2)
        + (middle * local.y).ceil_div(2)
    }
  }
}

// Unlike `is_traced_by`, this is true of just one shape, so two footprints can be compared by it.
pub spec fn Shape.is_exactly(self, ground: Ground, center: Point) -> Bool {
  opaque
  every at in 0..directions { @reach_from(center, at) == ground.reach(at) }
}

pub spec fn Ground.holds(self, x: Int, y: Int, parts: Int) -> Bool {
  match self {
    :circle(center, diameter) => {
      (dx, dy) = (x - center.x * parts, y - center.y * parts)
      4 * (dx * dx + dy * dy) < (diameter * parts) * (diameter * parts)
    }
    :rectangle(outline) => outline.holds(x, y, parts, outline.leeway())
  }
}

pub spec fn Shape.is_moved_from(
  self,
  before: Shape,
  half_inches: Int,
  direction: Direction,
) -> Bool {
  every at in 0..directions {
    @reaches[at] == before.reaches[at] + (half_inches * arrow(turned(at, -direction)).x).ceil_div(2)
  }
}

// Moves a shape by half of `inches`, since the middle of a box may fall between two inches.
pub fn Shape.moved_by_half(self, inches: Int, direction: Direction) -> Shape {
  claim result.is_moved_from(self, inches, direction)

  reaches = List.filled_by(directions, at => {
    @reaches[at] + (inches * arrow(turned(at, -direction)).x).ceil_div(2)
  })

  Shape { reaches }
}

pub spec fn Shape.is_grown_from(self, body: Shape, inches: Int) -> Bool {
  every at in 0..directions { @reaches[at] == body.reaches[at] + inches * scale }
}

pub fn Shape.grown(self, inches: Int) -> Shape {
  claim result.is_grown_from(self, inches)

  Shape { reaches: @reaches.map(reach => reach + inches * scale) }
}

// Two shapes meet if there's no direction with a gap between them.
pub spec fn Shape.meets(self, other: Shape) -> Bool {
  every at in 0..directions { @reaches[at] + other.reaches[opposite(at)] > 0 }
}

pub fn Shape.overlaps(self, other: Shape) -> Bool {
  claim result == @meets(other)

  for at in 0..directions {
    if @reaches[at] + other.reaches[opposite(at)] <= 0 { return false }
  }

  true
}

// Whether the gap between two shapes is this many inches or less.
pub fn Shape.is_near(self, other: Shape, inches: Int) -> Bool {
  claim result == every at in 0..directions {
    @reaches[at] + other.reaches[opposite(at)] >= -inches * scale
  }

  for at in 0..directions {
    if @reaches[at] + other.reaches[opposite(at)] < -inches * scale { return false }
  }

  true
}

// A yard has its top left corner at (0, 0).
pub fn yard_walls(width: Int, length: Int) -> List<Wall> {
  [
    Wall { direction: rightward, reach: width * scale },
    Wall { direction: downward, reach: length * scale },
    Wall { direction: leftward, reach: 0 },
    Wall { direction: upward, reach: 0 },
  ]
}

pub spec fn Shape.sticks_out_of(self, width: Int, length: Int) -> Bool {
  @reaches[rightward] > width * scale
    or @reaches[downward] > length * scale
    or @reaches[leftward] > 0
    or @reaches[upward] > 0
}

pub fn Shape.is_within(self, width: Int, length: Int) -> Bool {
  claim result == not @sticks_out_of(width, length)
  claim every x: Int, y: Int {
    if result and @holds(x, y, 1) { 0 < x < width and 0 < y < length }
  }

  @reaches[rightward] <= width * scale
    and @reaches[downward] <= length * scale
    and @reaches[leftward] <= 0
    and @reaches[upward] <= 0
}

// No overlap is ever missed: if any point at all is in two shapes, they meet.
pub proof fn shared_point_is_found(a: Shape, b: Shape, x: Int, y: Int, parts: Int) {
  require parts > 0 and a.holds(x, y, parts) and b.holds(x, y, parts)
  claim a.meets(b)
}

// A grown shape holds every point that's within that distance of the original, in a straight line.
pub proof fn growing_covers(
  body: Shape,
  zone: Shape,
  inches: Int,
  x: Int,
  y: Int,
  dx: Int,
  dy: Int,
  parts: Int,
) {
  require inches >= 0 and parts > 0 and zone.is_grown_from(body, inches)
  require body.holds(x, y, parts) and dx * dx + dy * dy <= (inches * parts) * (inches * parts)
  claim zone.holds(x + dx, y + dy, parts)

  prove every at in 0..directions { is_behind(zone.wall(at), x + dx, y + dy, parts) } by {
    limit_product(dx, dy, inches * parts, arrow(at).x, arrow(at).y)
  }
}

// A shape that doesn't stick out has no point outside the yard.
pub proof fn stays_in_the_yard(ground: Shape, width: Int, length: Int, x: Int, y: Int, parts: Int) {
  require parts > 0 and not ground.sticks_out_of(width, length) and ground.holds(x, y, parts)
  claim 0 < x < width * parts and 0 < y < length * parts
}

// This is the Cauchy-Schwarz inequality, for a step of at most `inches` and an arrow (a, b).
proof fn limit_product(dx: Int, dy: Int, inches: Int, a: Int, b: Int) {
  require inches >= 0 and dx * dx + dy * dy <= inches * inches and a * a + b * b <= scale * scale
  claim dx * a + dy * b <= inches * scale

  spec along = dx * a + dy * b
  spec across = dx * b - dy * a

  // Lagrange's identity splits the product of the squared lengths in two, so it bounds each part.
  prove along * along + across * across == (dx * dx + dy * dy) * (a * a + b * b)
  prove across * across >= 0
  root_keeps_order(along, inches * scale)
}

proof fn root_keeps_order(low: Int, high: Int) {
  require high >= 0 and low * low <= high * high
  claim low <= high
}

// The whole numbers from `from` up to, but not including, `to`.
pub data Span { from: Int, to: Int }

// Keeps just the steps at which `start + step * slope` is below zero.
pub fn Span.keep_below_zero(edit self, start: Int, slope: Int) {
  claim every step: Int {
    (@from <= step < @to) == (old @from <= step < old @to and start + step * slope < 0)
  }

  if slope > 0 {
    @to = min(@to, (-start).ceil_div(slope))
  } else if slope < 0 {
    @from = max(@from, start.floor_div(-slope) + 1)
  } else if start >= 0 {
    @to = @from
  }
}

// A run is followed in this many steps, which are under half an inch each in the largest yard.
pub const run_steps = 10_000

spec fn is_step_behind(wall: Wall, from: Point, to: Point, step: Int) -> Bool {
  x = from.x * run_steps + (to.x - from.x) * step
  y = from.y * run_steps + (to.y - from.y) * step
  is_behind(wall, x, y, run_steps)
}

pub spec fn Shape.holds_step(self, from: Point, to: Point, step: Int) -> Bool {
  every at in 0..directions { is_step_behind(@wall(at), from, to, step) }
}

fn Span.keep_steps_behind(edit self, wall: Wall, from: Point, to: Point) {
  claim every step: Int {
    (@from <= step < @to) == (old @from <= step < old @to and is_step_behind(wall, from, to, step))
  }

  start = from.toward(wall.direction)
  @keep_below_zero((start - wall.reach) * run_steps, to.toward(wall.direction) - start)
}

// Whether the straight run from one point to another passes through the shape.
pub fn Shape.is_crossed(self, from: Point, to: Point) -> Bool {
  claim result == any step in 0..=run_steps { @holds_step(from, to, step) }

  var inside = Span { from: 0, to: run_steps + 1 }
  for at in 0..directions {
    invariant every step: Int {
      (inside.from <= step < inside.to)
        == (0 <= step <= run_steps
          and every done in 0..at { is_step_behind(@wall(done), from, to, step) })
    }

    inside.keep_steps_behind(@wall(at), from, to)
    if inside.from >= inside.to { return false }
  }

  prove @holds_step(from, to, inside.from)
  true
}
