// Finds the sides and corners of the convex region behind some walls. Positions here are fractions
// of an inch, but parallel walls are compared in whole numbers, so that ties are exact.
import ./shape { Wall }

pub data Spot { x: F64, y: F64 }
pub Spot is vector

// Anything shorter than this many inches is a rounding error.
pub const sliver = 0.001

// A stretch of a wall. `from` and `to` are inches along it, going clockwise around its region.
pub data Side { wall: Wall, from: F64, to: F64 }

pub fn heading(direction: shape.Direction) -> Spot {
  arrow = shape.arrow(direction)
  Spot { x: F64(arrow.x), y: F64(arrow.y) } / F64(shape.scale)
}

fn Spot.dot(self, other: Spot) -> F64 { @x * other.x + @y * other.y }

fn spot_on(wall: Wall, along: F64) -> Spot {
  outward = heading(wall.direction)
  clockwise = Spot { x: -outward.y, y: outward.x }
  outward * (F64(wall.reach) / F64(shape.scale) / outward.dot(outward)) + clockwise * along
}

pub fn Side.start(self) -> Spot { spot_on(@wall, @from) }

pub fn Side.end(self) -> Spot { spot_on(@wall, @to) }

pub fn Side.length(self) -> F64 { @to - @from }

pub fn Side.distance_to(self, spot: Spot) -> F64 {
  (offset, stretch) = (spot - @start(), @end() - @start())
  gap = offset - stretch * (offset.dot(stretch) / stretch.dot(stretch)).clamp(0.0, 1.0)
  gap.x.hypot(gap.y)
}

// Returns the part of this side that's behind all of the walls, or lies exactly on one.
pub fn Side.behind(self, walls: [Wall]) -> Side? {
  origin = spot_on(@wall, 0.0)
  clockwise = spot_on(@wall, 1.0) - origin
  var from = @from, to = @to
  for wall in walls {
    if wall.direction == @wall.direction {
      if wall.reach < @wall.reach { return none }
    } else if wall.direction == shape.opposite(@wall.direction) {
      if wall.reach + @wall.reach < 0 { return none }
    } else {
      outward = heading(wall.direction)
      slope = clockwise.dot(outward)
      crossing = (F64(wall.reach) / F64(shape.scale) - origin.dot(outward)) / slope
      if slope > 0.0 { to = min(to, crossing) } else { from = max(from, crossing) }
      if to - from < sliver { return none }
    }
  }

  Side { wall: @wall, from, to }
}

// The region's sides in clockwise order, or none at all if it has no area.
pub fn sides(walls: [Wall]) -> List<Side> {
  var found = List<Side>()
  for wall in walls.sorted_by(wall => wall.direction) {
    side = Side { wall, from: -1e6, to: 1e6 }.behind(walls) else continue
    if found.last()?.wall != wall { found.push(side) }
  }

  if found.size < 3 { [] } else { found }
}

pub fn corners(walls: [Wall]) -> List<Spot> { sides(walls).map(side => side.start()) }
