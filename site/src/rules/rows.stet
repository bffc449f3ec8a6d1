// Finds how much of a row of specks each bed has. A slanted wall is taken for a flight of steps,
// each up to an inch tall. So that the order is never short, the steps lie just outside the wall
// for mulch that's wanted, and just inside it for mulch that's already down.
part of surfacing

// A row, and which side of a slanted wall to measure it on. All the rows of a step are measured
// alike on the inside, so that case holds just the step.
type Row = outside(y: Place) | inside(step: Span)

// A ledge is a height at which a wall runs from left to right.
fn ledges_of(beds: [Bed]) -> List<Int> {
  claim every bed in beds {
    every wall in bed.walls {
      (wall.direction != shape.downward or result.has(wall.reach))
        and (wall.direction != shape.upward or result.has(-wall.reach))
    }
  }

  var ledges = List<Int>()
  for bed in beds {
    for wall in bed.walls {
      if wall.direction == shape.downward { ledges.push(wall.reach) }
      if wall.direction == shape.upward { ledges.push(-wall.reach) }
    }
  }

  ledges
}

// The step that a row is in. It ends at a ledge as well as at a whole inch, so it's never partly
// above or below a bed.
fn step_at(ledges: [Int], y: Place) -> Span {
  spec top = y - y % inch
  claim top <= result.from <= y < result.to <= top + inch
  claim every ledge in ledges { ledge <= result.from or ledge >= result.to }
  claim (result.from == top or ledges.has(result.from))
    and (result.to == top + inch or ledges.has(result.to))

  var from: Int = y - y % inch, to = from + inch
  for ledge in ledges {
    if from < ledge <= y { from = ledge }
    if y < ledge < to { to = ledge }
  }

  Span { from, to }
}

// The height at which a wall is tried from outside: the top or the bottom of the row's inch,
// whichever lets more in. A wall that runs from left to right needs no steps, so it's tried at the
// row itself.
fn outside_height(arrow: shape.Point, y: Place) -> Int {
  if arrow.x == 0 {
    return if arrow.y < 0 { y + 1 } else { y }
  }

  top = y - y % inch
  if arrow.y < 0 { top + inch } else { top }
}

// From inside, it's tried at the top or the bottom of the step, whichever lets less in.
fn inside_height(arrow: shape.Point, step: Span) -> Int {
  if arrow.y > 0 { step.to } else { step.from }
}

spec fn is_behind_outside_step(wall: Wall, x: Int, y: Place) -> Bool {
  arrow = shape.arrow(wall.direction)
  shape.is_behind(wall, if arrow.x < 0 { x + 1 } else { x }, outside_height(arrow, y), inch)
}

spec fn is_behind_inside_step(wall: Wall, x: Int, step: Span) -> Bool {
  arrow = shape.arrow(wall.direction)
  across = if arrow.x > 0 { x + 1 } else { x }
  shape.is_behind_by(wall, 0, across, inside_height(arrow, step), inch)
}

// This is true of every speck that the bed holds any of.
spec fn outside_steps_hold(bed: Bed, x: Int, y: Place) -> Bool {
  every wall in bed.walls { is_behind_outside_step(wall, x, y) }
}

// This is true only if the bed holds all of the step's specks at `x`.
spec fn inside_steps_hold(bed: Bed, x: Int, step: Span) -> Bool {
  every wall in bed.walls { is_behind_inside_step(wall, x, step) }
}

spec fn are_alike(beds: [Bed], y: Place, other: Place) -> Bool {
  every bed in beds {
    every wall in bed.walls {
      every x: Int {
        is_behind_outside_step(wall, x, y) == is_behind_outside_step(wall, x, other)
      }
    }
  }
}

// `span_of` needs millions of these for a large yard. Making each afresh is slower, and now and
// then many times slower in Chromium.
const arrows = List.filled_by(shape.directions, direction => shape.arrow(direction))

fn arrow_of(wall: Wall) -> shape.Point {
  claim result == shape.arrow(wall.direction) by { cases wall.direction }

  arrows[wall.direction]
}

fn span_of(bed: Bed, row: Row, width: Place) -> Span {
  claim every x: Int {
    (result.from <= x < result.to)
      == (0 <= x < width and match row {
        :outside(y) => outside_steps_hold(bed, x, y)
        :inside(step) => inside_steps_hold(bed, x, step)
      })
  }

  var span = Span { from: 0, to: width }
  for wall in bed.walls {
    arrow = arrow_of(wall)
    corner = match row {
      :outside(y) => min(arrow.x, 0) + outside_height(arrow, y) * arrow.y
      // Taking off 1 lets a speck touch the wall.
      :inside(step) => max(arrow.x, 0) + inside_height(arrow, step) * arrow.y - 1
    }

    span.keep_below_zero(corner - wall.reach * inch, arrow.x)
    if span.from >= span.to { break }
  }

  span
}

// Part of a row, and its depth.
data Stretch { span: Span, depth: Int }

fn stretches_along(beds: [Bed], row: Row, width: Place) -> List<Stretch> {
  beds
    .map(bed => Stretch { span: span_of(bed, row, width), depth: bed.depth })
    .filter(one => one.span.from < one.span.to)
}

// The greatest depth at `x`, and a place up to which it stays the same.
fn depth_from(stretches: [Stretch], x: Place, width: Place) -> (Int, Place) {
  require x < width
  claim x < result.1 <= width
  claim every at in x..result.1 {
    every one in stretches {
      if one.span.from <= at < one.span.to { one.depth <= result.0 }
    }
  }

  claim result.0 == 0 or any one in stretches {
    one.depth == result.0 and one.span.from <= x and result.1 <= one.span.to
  }

  var depth = 0, until = width
  for one in stretches {
    if one.depth <= depth or one.span.to <= x { continue }
    if one.span.from > x {
      until = min(until, one.span.from)
    } else {
      depth = one.depth
      until = min(until, one.span.to)
    }
  }

  (depth, until)
}
