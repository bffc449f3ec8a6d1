// Lays a bed of surfacing under each zone. Boards are straight, so a bed keeps only a few of its
// zone's walls, and taking walls away can only make a shape larger.
import ./depth { Chart }
import ./item { Depth }
import ./shape { Direction, Shape, Wall }
import ./zones { Footprint }

// `stride` is how many directions apart a bed's walls are. Inside one big bed, the zones need no
// boards of their own, so they keep their curves.
pub table Outline | label: Str       | stride: Int {
  snug            | "Cut corners"    | 9
  square          | "Square corners" | 18
  single          | "One big bed"    | 1
}

pub data Bed { walls: List<Wall>, depth: Depth }

pub spec fn Bed.holds(self, x: Int, y: Int, parts: Int) -> Bool {
  every wall in @walls { shape.is_behind(wall, x, y, parts) }
}

// Whether every wall of the bed is one of the zone's.
spec fn Bed.surrounds(self, zone: Shape) -> Bool {
  every wall in @walls { wall.reach == zone.reaches[wall.direction] }
}

fn bed_under(zone: Shape, turn: Direction, outline: Outline, depth: Depth) -> Bed {
  claim result.surrounds(zone) and result.depth == depth

  walls = List.filled_by(shape.directions / outline.stride, side => {
    zone.wall(shape.turned(turn, side * outline.stride))
  })

  Bed { walls, depth }
}

// An octagon around all of the beds, which is as deep as the shallowest of them.
fn bed_around(beds: [Bed]) -> Bed? {
  depth = try beds.map(bed => bed.depth).min()
  var walls = List<Wall>()
  for direction in 0..shape.directions by Outline.snug.stride {
    facing = beds.flat_map(bed => bed.walls.filter(wall => wall.direction == direction))
    walls.push(try facing.max_by(wall => wall.reach))
  }

  Bed { walls, depth }
}

pub fn lay(footprints: [Footprint], chart: Chart, outline: Outline) -> List<Bed> {
  // Every zone lies in a bed that has its piece's depth.
  claim every piece in footprints {
    every zone in piece.zones {
      any bed in result {
        bed.surrounds(zone.shape) and bed.depth == chart.depth_under(piece.item)
      }
    }
  }

  var beds = List<Bed>()
  for piece in footprints {
    for zone in piece.zones {
      beds.push(bed_under(zone.shape, piece.item.turn, outline, chart.depth_under(piece.item)))
    }
  }

  if outline == :single and bed_around(beds) is some(whole) { beds.push(whole) }
  beds
}

// Cuts a bed off at the edges of the yard, where the boards have to run along the fence.
pub fn Bed.walls_within(self, width: Int, length: Int) -> List<Wall> {
  @walls + shape.yard_walls(width, length)
}
