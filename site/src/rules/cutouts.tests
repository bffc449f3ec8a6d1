// Convex polygons, cut out of the yard as if from paper. The models of the mulch and of the edge
// are built on these, and use none of the code that they check.
import ./polygon { Spot }
import ./shape { Wall }

pub fn yard(width: Int, length: Int) -> List<Spot> {
  [(0, 0), (width, 0), (width, length), (0, length)].map(((x, y)) => Spot { x: F64(x), y: F64(y) })
}

// How many inches a spot is beyond a wall.
pub fn beyond(spot: Spot, wall: Wall) -> F64 {
  arrow = shape.arrow(wall.direction)
  (spot.x * F64(arrow.x) + spot.y * F64(arrow.y) - F64(wall.reach)) / F64(shape.scale)
}

// What's left of a polygon behind some walls, once each has been moved out by `margin` inches.
pub fn within(corners: [Spot], walls: [Wall], margin: F64 = 0.0) -> List<Spot> {
  var left: List<Spot> = corners
  for wall in walls { left = clipped(left, wall, margin) }
  left
}

fn clipped(corners: [Spot], wall: Wall, margin: F64) -> List<Spot> {
  past = corners.map(spot => beyond(spot, wall) - margin)
  var kept = List<Spot>()
  for at, spot in corners {
    next = (at + 1) % corners.size
    if past[at] < 0.0 { kept.push(spot) }
    if (past[at] < 0.0) != (past[next] < 0.0) {
      kept.push(spot + (corners[next] - spot) * (past[at] / (past[at] - past[next])))
    }
  }

  kept
}

pub fn area(corners: [Spot]) -> F64 {
  var doubled = 0.0
  for at, spot in corners {
    next = corners[(at + 1) % corners.size]
    doubled += spot.x * next.y - spot.y * next.x
  }

  doubled / 2.0
}

pub fn perimeter(corners: [Spot]) -> F64 {
  var total = 0.0
  for at, spot in corners {
    step = corners[(at + 1) % corners.size] - spot
    total += step.x.hypot(step.y)
  }

  total
}
