// Measures the surfacing in specks, which are squares so small that a wall along or across the yard
// always runs between two of them. This file measures what the beds hold, outside their slanted
// walls, and shortfall.stet takes off what's already down.
import ./beds { Bed, Outline, lay }
import ./depth { Chart }
import ./item { Inches }
import ./shape { Span, Wall }
import ./zones { Footprint }

part rows
part shortfall
part proofs/shortfall
part proofs/surfacing

// Positions and areas here are in specks.
pub const inch = shape.scale
pub const square_inch = inch * inch

// A distance from the left or the top of the yard.
pub type Place = Int where 0 <= it <= item.max_inches * inch

// Whether `depth` is the greatest that any bed asks for at a speck, or zero if it's bare.
pub spec fn is_deepest(beds: [Bed], x: Int, y: Place, depth: Int) -> Bool {
  (every bed in beds {
    if outside_steps_hold(bed, x, y) { bed.depth <= depth }
  }) and (depth == 0 or any bed in beds { outside_steps_hold(bed, x, y) and bed.depth == depth })
}

// No ground is left out. If a bed holds any point of a speck, however near its edge, the speck is
// counted at that bed's depth or more. The point is `right` and `down` parts of the way across it.
pub proof fn no_bed_is_short(
  beds: [Bed],
  x: Int,
  y: Place,
  counted: Int,
  right: Int,
  down: Int,
  parts: Int,
) {
  require is_deepest(beds, x, y, counted) and 0 <= right < parts and 0 <= down < parts
  claim every bed in beds {
    if bed.holds(x * parts + right, y * parts + down, inch * parts) { counted >= bed.depth }
  }
}

// Little is added. A speck is only counted at the depth of a bed that would hold its middle, if the
// bed's slanted walls were moved out by an inch and its other walls stayed where they are.
pub proof fn only_slants_are_generous(beds: [Bed], x: Int, y: Place, counted: Int) {
  require is_deepest(beds, x, y, counted) and counted > 0
  claim any bed in beds {
    bed.depth == counted and every wall in bed.walls {
      arrow = shape.arrow(wall.direction)
      leeway = if shape.is_square(wall.direction) { 0 } else { shape.scale }
      (2 * x + 1) * arrow.x + (2 * y + 1) * arrow.y < (wall.reach + leeway) * 2 * inch
    }
  }
}

// The harm to rule out is thin mulch where a child may land. Whatever else is nearby, a speck in a
// piece's zone is counted at that piece's depth or more.
pub proof fn no_zone_is_too_shallow(
  footprints: [Footprint],
  chart: Chart,
  outline: Outline,
  x: Int,
  y: Place,
  counted: Int,
) {
  require is_deepest(lay(footprints, chart, outline), x, y, counted)
  claim every piece in footprints {
    every zone in piece.zones {
      if zone.shape.holds(2 * x + 1, 2 * y + 1, 2 * inch) {
        counted >= chart.depth_under(piece.item)
      }
    }
  }
}

spec fn specks_in_row(beds: [Bed], y: Place, width: Int, depth: Int) -> Int {
  range_list(0, width).count(x => is_deepest(beds, x, y, depth))
}

// The specks of a row that get each depth.
fn tally_row(beds: [Bed], y: Place, width: Place) -> List<Int> {
  claim result.size == item.max_depth + 1
  claim every depth, count in result { count == specks_in_row(beds, y, width, depth) }

  stretches = stretches_along(beds, :outside(y), width)
  var counts = List.filled(item.max_depth + 1, 0), x: Place = 0
  while x < width {
    invariant counts.size == item.max_depth + 1 and x <= width

    (found, until) = depth_from(stretches, x, width)
    prove every at in x..until { is_deepest(beds, at, y, found) }
    prove every depth in 0..=item.max_depth {
      specks_in_row(beds, y, until, depth)
        == specks_in_row(beds, y, x, depth) + if depth == found { until - x } else { 0 }
    } by {
      count_stretch(beds, y, x, until, found, depth)
    }

    counts[found] += until - x
    x = until
  }

  counts
}

// A stretch of one depth adds its length to the count of that depth, and of no other.
proof fn count_stretch(beds: [Bed], y: Place, from: Int, to: Int, found: Int, depth: Int) {
  require 0 <= from <= to and every x in from..to { is_deepest(beds, x, y, found) }
  claim specks_in_row(beds, y, to, depth)
    == specks_in_row(beds, y, from, depth) + if depth == found { to - from } else { 0 }
  decreases to - from

  if from < to { count_stretch(beds, y, from, to - 1, found, depth) }
}

// Rows that are alike can be counted by multiplying the first.
proof fn count_rows(beds: [Bed], width: Int, from: Place, to: Place, depth: Int) {
  require from <= to and every y in from..to { are_alike(beds, from, y) }
  claim specks_at(beds, width, to, depth)
    == specks_at(beds, width, from, depth) + specks_in_row(beds, from, width, depth) * (to - from)
  decreases to - from

  if from < to {
    count_rows(beds, width, from, to - 1, depth)
    count_same(
      range_list(0, width),
      x => is_deepest(beds, x, from, depth),
      x => is_deepest(beds, x, to - 1, depth),
    )
  }
}

pub spec fn specks_at(beds: [Bed], width: Int, length: Place, depth: Int) -> Int {
  range_list(0, length).sum(y => specks_in_row(beds, y, width, depth))
}

// Even a single speck puts its depth among those that are in use.
pub proof fn no_speck_is_left_out(
  beds: [Bed],
  width: Place,
  length: Place,
  x: Int,
  y: Place,
  depth: Int,
) {
  require 0 <= x < width and y < length and is_deepest(beds, x, y, depth)
  claim specks_at(beds, width, length, depth) > 0

  // The speck is among those that its row counts, and its row is among those that are added up.
  prove range_list(0, width)[x] == x and range_list(0, length)[y] == y

  count_range(range_list(0, width), at => is_deepest(beds, at, y, depth))
}

// The specks of a yard that get each depth. Position 0 has the bare ground.
fn areas_by_depth(beds: [Bed], width: Place, length: Place) -> List<Int> {
  proved require length % inch == 0
  claim result.size == item.max_depth + 1
  claim every depth, area in result { 0 <= area == specks_at(beds, width, length, depth) }

  ledges = ledges_of(beds)
  var areas = List.filled(item.max_depth + 1, 0), y: Place = 0
  while y < length {
    until = step_at(ledges, y).to
    prove every row in y..until { are_alike(beds, y, row) }
    prove every depth in 0..=item.max_depth {
      specks_at(beds, width, until, depth)
        == specks_at(beds, width, y, depth) + specks_in_row(beds, y, width, depth) * (until - y)
    } by {
      count_rows(beds, width, y, until, depth)
    }

    for depth, count in tally_row(beds, y, width) { areas[depth] += count * (until - y) }
    y = until
  }

  areas
}

pub data Layer { key depth: Int, specks: Int }

// The mulch that a yard's beds are counted to hold, in specks times inches of depth.
pub spec fn volume(beds: [Bed], width: Inches, length: Inches) -> Int {
  range_list(1, item.max_depth + 1)
    .sum(depth => depth * specks_at(beds, width * inch, length * inch, depth))
}

spec fn depth_at(beds: [Bed], x: Int, y: Place) -> Int {
  claim is_deepest(beds, x, y, result) and 0 <= result <= item.max_depth

  beds.filter(bed => outside_steps_hold(bed, x, y)).map(bed => bed.depth).max() else 0
}

// The depths that are in use, shallowest first.
pub fn layers(beds: [Bed], width: Inches, length: Inches) -> List<Layer> {
  claim every layer in result {
    layer.specks == specks_at(beds, width * inch, length * inch, layer.depth)
  }

  claim every depth in 1..=item.max_depth {
    specks_at(beds, width * inch, length * inch, depth) <= 0
      or result.any(layer => layer.depth == depth)
  }

  claim every at in 1..result.size { result[at - 1].depth < result[at].depth }
  claim result.sum(layer => layer.depth * layer.specks) == volume(beds, width, length)

  areas = areas_by_depth(beds, width * inch, length * inch)
  var found = List<Layer>()
  for depth in 1..=item.max_depth {
    invariant found.sum(layer => layer.depth * layer.specks)
      == range_list(1, depth).sum(done => done * specks_at(beds, width * inch, length * inch, done))

    if areas[depth] > 0 { found.push(Layer { depth, specks: areas[depth] }) }
  }

  found
}
