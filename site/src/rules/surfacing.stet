// Measures the surfacing one square inch at a time, a row after another. A square belongs to a bed
// if its middle does.
import ./beds { Bed, Outline, lay }
import ./depth { Chart }
import ./item
import ./shape { Span }
import ./zones { Footprint }

spec fn covers(bed: Bed, x: Int, y: Int) -> Bool { bed.holds(2 * x + 1, 2 * y + 1, 2) }

// Whether `depth` is the greatest that any bed asks for at a square, or zero if it's bare.
pub spec fn is_deepest(beds: [Bed], x: Int, y: Int, depth: Int) -> Bool {
  (every bed in beds {
    if covers(bed, x, y) { bed.depth <= depth }
  }) and (depth == 0 or any bed in beds { covers(bed, x, y) and bed.depth == depth })
}

// No ground is left out. If a bed holds any point of a square, however near its edge, the square is
// counted at that bed's depth or more. The point is `right` and `down` parts of the way across it.
pub proof fn no_bed_is_short(
  beds: [Bed],
  x: Int,
  y: Int,
  counted: Int,
  right: Int,
  down: Int,
  parts: Int,
) {
  require is_deepest(beds, x, y, counted) and 0 <= right < parts and 0 <= down < parts
  claim every bed in beds {
    if bed.holds(x * parts + right, y * parts + down, parts) { counted >= bed.depth }
  }
}

// The harm to rule out is thin mulch where a child may land. Whatever else is nearby, a square in a
// piece's zone is counted at that piece's depth or more.
pub proof fn no_zone_is_too_shallow(
  footprints: [Footprint],
  chart: Chart,
  outline: Outline,
  x: Int,
  y: Int,
  counted: Int,
) {
  require is_deepest(lay(footprints, chart, outline), x, y, counted)
  claim every piece in footprints {
    every zone in piece.zones {
      if zone.shape.holds(2 * x + 1, 2 * y + 1, 2) { counted >= chart.depth_under(piece.item) }
    }
  }
}

fn span_of(bed: Bed, y: Int, width: Size) -> Span {
  claim every x: Int {
    (result.from <= x < result.to) == (0 <= x < width and covers(bed, x, y))
  }

  var span = Span { from: 0, to: width }
  for wall in bed.walls {
    arrow = shape.arrow(wall.direction)
    span.keep_below_zero(arrow.x + (2 * y + 1) * arrow.y - 2 * wall.reach, 2 * arrow.x)
  }

  span
}

// Where beds meet, a square takes the greater depth.
fn depths_along(beds: [Bed], y: Int, width: Size) -> List<u8> {
  claim result.size == width
  claim every x, depth in result { depth <= item.max_depth and is_deepest(beds, x, y, depth) }

  var depths = List.filled(width, u8(0))
  for bed in beds {
    span = span_of(bed, y, width)
    for x in span.from..span.to { depths[x] = max(depths[x], u8(bed.depth)) }
  }

  depths
}

spec fn squares_in_row(beds: [Bed], y: Int, width: Size, depth: Int) -> Int {
  range_list(0, width).count(x => is_deepest(beds, x, y, depth))
}

pub spec fn squares_at(beds: [Bed], width: Size, length: Size, depth: Int) -> Int {
  range_list(0, length).sum(y => squares_in_row(beds, y, width, depth))
}

fn tally_row(edit areas: List<Int>, beds: [Bed], y: Int, width: Size) {
  require areas.size == item.max_depth + 1
  claim areas.size == old areas.size
  claim every depth, area in areas {
    area == (old areas)[depth] + squares_in_row(beds, y, width, depth)
  }

  for x, found in depths_along(beds, y, width) {
    invariant every depth, area in areas {
      area == (old areas)[depth] + squares_in_row(beds, y, x, depth)
    }

    areas[found] += 1
  }
}

// The square inches of a yard that get each depth. Position 0 has the bare ground.
fn areas_by_depth(beds: [Bed], width: Size, length: Size) -> List<Int> {
  claim result.size == item.max_depth + 1
  claim every depth, area in result { area == squares_at(beds, width, length, depth) }

  var areas = List.filled(item.max_depth + 1, 0)
  for y in 0..length { tally_row(edit areas, beds, y, width) }

  areas
}

pub data Layer { key depth: Int, square_inches: Int }

// The depths that are in use, shallowest first.
pub fn layers(beds: [Bed], width: Size, length: Size) -> List<Layer> {
  claim every layer in result {
    layer.square_inches == squares_at(beds, width, length, layer.depth)
  }

  claim every depth in 1..=item.max_depth {
    squares_at(beds, width, length, depth) <= 0 or result.any(layer => layer.depth == depth)
  }

  claim every at in 1..result.size { result[at - 1].depth < result[at].depth }

  areas = areas_by_depth(beds, width, length)
  var found = List<Layer>()
  for depth in 1..=item.max_depth {
    if areas[depth] > 0 { found.push(Layer { depth, square_inches: areas[depth] }) }
  }

  found
}
