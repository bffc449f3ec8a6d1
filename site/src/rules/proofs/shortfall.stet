// What must hold of the shortfall.
part of surfacing

// A point that's `right` and `down` parts of the way across a speck.
pub spec data Within { right: Int, down: Int, parts: Int }
  where 0 < right < parts and 0 < down < parts

// The depth at a point of a speck, going by the beds' own walls, with no steps.
spec fn true_depth(beds: [Bed], x: Int, y: Int, point: Within) -> Int {
  (across, along) = (x * point.parts + point.right, y * point.parts + point.down)
  beds.filter(bed => bed.holds(across, along, inch * point.parts)).map(bed => bed.depth).max()
    else 0
}

// What the beds really lack, judged at the same point of every speck. The volume that's wanted is
// the average of this over all such points, so whatever is enough at each of them is enough.
pub spec fn true_lack(beds: [Bed], full: [Bed], width: Place, length: Place, point: Within) -> Int {
  opaque
  range_list(0, length).sum(y => true_lack_in_row(beds, full, y, width, point))
}

spec fn true_lack_in_row(beds: [Bed], full: [Bed], y: Int, width: Int, point: Within) -> Int {
  range_list(0, width)
    .sum(x => max(0, true_depth(beds, x, y, point) - true_depth(full, x, y, point)))
}

// Nothing that the beds really lack is left out of it.
pub proof fn the_shortfall_is_enough(
  beds: [Bed],
  full: [Bed],
  width: Inches,
  length: Inches,
  point: Within,
) {
  claim true_lack(beds, full, width * inch, length * inch, point)
    <= shortfall(beds, full, width, length)

  rows_have_enough(beds, full, ledges_of(beds), width * inch, length * inch, point)
}

proof fn rows_have_enough(
  beds: [Bed],
  full: [Bed],
  ledges: [Int],
  width: Place,
  length: Place,
  point: Within,
) {
  claim true_lack(beds, full, width, length, point)
    <= lack_in_rows(not_full(beds, full), full, ledges, width, length)
  decreases length

  if length > 0 {
    rows_have_enough(beds, full, ledges, width, length - 1, point)
    row_has_enough(beds, full, length - 1, step_at(ledges, length - 1), width, point)
  }
}

proof fn row_has_enough(
  beds: [Bed],
  full: [Bed],
  y: Place,
  step: Span,
  width: Place,
  point: Within,
) {
  require step.from <= y < step.to
  claim true_lack_in_row(beds, full, y, width, point)
    <= lack_in_row(not_full(beds, full), full, y, step, width)

  spec wanting = not_full(beds, full)
  prove every x in 0..width {
    max(0, true_depth(beds, x, y, point) - true_depth(full, x, y, point))
      <= max(0, depth_at(wanting, x, y) - depth_down(full, x, step))
  } by {
    no_bed_is_short(wanting, x, y, depth_at(wanting, x, y), point.right, point.down, point.parts)
    what_is_down_is_there(full, x, y, step, point)
  }
}

// A speck is only taken to be full if all of it is.
proof fn what_is_down_is_there(full: [Bed], x: Int, y: Place, step: Span, point: Within) {
  require step.from <= y < step.to
  claim depth_down(full, x, step) <= true_depth(full, x, y, point)

  spec across = x * point.parts + point.right
  spec along = y * point.parts + point.down
  prove every bed in full {
    every wall in bed.walls {
      if is_behind_inside_step(wall, x, step) {
        shape.is_behind(wall, across, along, inch * point.parts)
      }
    }
  } by {
    inside_step_is_behind_wall(wall, x, y, step, point)
  }
}

proof fn inside_step_is_behind_wall(wall: Wall, x: Int, y: Place, step: Span, point: Within) {
  require step.from <= y < step.to

  spec across = x * point.parts + point.right
  spec along = y * point.parts + point.down
  claim if is_behind_inside_step(wall, x, step) {
    shape.is_behind(wall, across, along, inch * point.parts)
  }

  // The corner that was tried is further out than the point, both across and along.
  spec arrow = shape.arrow(wall.direction)
  prove arrow.x != 0 or arrow.y != 0
  end_is_further(arrow.x, x, x + 1, x, point.right, point.parts)
  end_is_further(arrow.y, step.from, step.to, y, point.down, point.parts)
}

proof fn end_is_further(slope: Int, from: Int, to: Int, at: Int, part: Int, parts: Int) {
  require from <= at < to and 0 < part < parts

  spec end = if slope > 0 { to } else { from }
  claim slope == 0 or (at * parts + part) * slope < end * slope * parts
}

// Little is bought twice. A speck is taken to be full if a full bed would hold its middle, once the
// bed's slanted walls were moved in by an inch and its other walls stayed where they are.
pub proof fn only_slants_are_doubted(beds: [Bed], full: [Bed], bed: Bed, x: Int, y: Place) {
  require beds.has(bed) and full.has(bed)
  require every wall in bed.walls {
    arrow = shape.arrow(wall.direction)
    leeway = if shape.is_square(wall.direction) { 0 } else { shape.scale }
    (2 * x + 1) * arrow.x + (2 * y + 1) * arrow.y < (wall.reach - leeway) * 2 * inch
  }

  claim depth_down(full, x, step_at(ledges_of(beds), y)) >= bed.depth

  spec step = step_at(ledges_of(beds), y)
  prove every wall in bed.walls { is_behind_inside_step(wall, x, step) } by {
    middle_is_near_the_corner(wall, x, y, step)
  }
}

proof fn middle_is_near_the_corner(wall: Wall, x: Int, y: Place, step: Span) {
  spec arrow = shape.arrow(wall.direction)
  spec leeway = if shape.is_square(wall.direction) { 0 } else { shape.scale }

  require step.from <= y < step.to <= step.from + inch
  require wall.direction != shape.downward or wall.reach <= step.from or wall.reach >= step.to
  require wall.direction != shape.upward or -wall.reach <= step.from or -wall.reach >= step.to
  require (2 * x + 1) * arrow.x + (2 * y + 1) * arrow.y < (wall.reach - leeway) * 2 * inch

  claim is_behind_inside_step(wall, x, step) by { cases wall.direction }
}

pub proof fn fuller_beds_lack_no_more(
  beds: [Bed],
  was: [Bed],
  now: [Bed],
  width: Inches,
  length: Inches,
) {
  require every bed in was { now.has(bed) }
  claim 0 <= shortfall(beds, now, width, length) <= shortfall(beds, was, width, length)
}

pub proof fn full_beds_lack_nothing(beds: [Bed], full: [Bed], width: Inches, length: Inches) {
  require every bed in beds { full.has(bed) }
  claim shortfall(beds, full, width, length) == 0

  prove every y in 0..length * inch {
    lack_in_row(not_full(beds, full), full, y, step_at(ledges_of(beds), y), width * inch) == 0
  }
}

proof fn add_stretch(
  wanting: [Bed],
  full: [Bed],
  y: Place,
  step: Span,
  from: Int,
  to: Int,
  lack: Int,
) {
  require 0 <= from <= to
  require every x in from..to {
    max(0, depth_at(wanting, x, y) - depth_down(full, x, step)) == lack
  }

  claim lack_in_row(wanting, full, y, step, to)
    == lack_in_row(wanting, full, y, step, from) + lack * (to - from)
  decreases to - from

  if from < to { add_stretch(wanting, full, y, step, from, to - 1, lack) }
}

// The rows of a step can be counted by multiplying the first.
proof fn add_step(wanting: [Bed], full: [Bed], ledges: [Int], width: Int, from: Place, to: Place) {
  spec step = step_at(ledges, from)

  require from <= to
  require every y in from..to { are_alike(wanting, from, y) and step_at(ledges, y) == step }

  claim lack_in_rows(wanting, full, ledges, width, to)
    == lack_in_rows(wanting, full, ledges, width, from)
      + lack_in_row(wanting, full, from, step, width) * (to - from)

  decreases to - from

  if from < to {
    add_step(wanting, full, ledges, width, from, to - 1)
    sum_same(
      range_list(0, width),
      x => max(0, depth_at(wanting, x, from) - depth_down(full, x, step)),
      x => max(0, depth_at(wanting, x, to - 1) - depth_down(full, x, step)),
    )
  }
}
