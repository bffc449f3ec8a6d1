// Traces the outline of the surfaced area, which is where the edging boards go.
import ./beds { Bed }
import ./polygon { Side, sliver }
import ./shape { Wall }

// A side needs boards wherever no other bed covers it. That includes the sides of any lawn that the
// beds enclose.
pub fn outline(laid: [Bed], width: Int, length: Int) -> List<Side> {
  regions = laid
    .map(bed => polygon.sides(bed.walls_within(width, length)))
    .filter(sides => not sides.is_empty())
  walls = regions.map(sides => sides.map(side => side.wall))

  var exposed = List<Side>()
  for sides in regions {
    for side in sides { exposed.append(uncovered(side, walls)) }
  }

  joined(exposed)
}

fn uncovered(side: Side, regions: [List<Wall>]) -> List<Side> {
  var left: List<Side> = [side]
  for walls in regions {
    // A region that ends at the same wall has nothing beyond it either.
    if walls.has(side.wall) { continue }
    covered = side.behind(walls) else continue
    left = left.flat_map(part => without(part, covered))
    if left.is_empty() { break }
  }

  left
}

fn without(side: Side, covered: Side) -> List<Side> {
  before = Side { ..side, to: min(side.to, covered.from) }
  after = Side { ..side, from: max(side.from, covered.to) }
  [before, after].filter(part => part.length() > sliver)
}

// Two beds may end at the same wall, as they do along a fence, and one row of boards serves both.
fn joined(sides: [Side]) -> List<Side> {
  var runs = List<Side>()
  for side in sides.sorted_by(side => (side.wall.direction, side.wall.reach, side.from)) {
    if runs.last() is some(last) and last.wall == side.wall and side.from <= last.to + sliver {
      runs[runs.size - 1].to = max(last.to, side.to)
    } else {
      runs.push(side)
    }
  }

  runs
}

// Rounds up to a whole inch, except that a twentieth of an inch is taken for a rounding error.
pub fn total_inches(sides: [Side]) -> Size {
  spec measured = sides.sum(side => side.length())
  claim if 0.0 <= measured <= 1e9 { measured - 0.051 <= F64(result) <= measured + 0.951 }

  (sides.sum(side => side.length()) - 0.05).ceil().to_int_clamped(0, 1 << 40)
}
