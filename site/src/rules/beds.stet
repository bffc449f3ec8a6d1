// Lays a bed of surfacing under each zone. Boards are straight, so a bed keeps only a few of its
// zone's walls, and taking walls away can only make a shape larger.
import ./depth { Chart }
import ./item { Depth }
import ./shape { Direction, Shape, Wall }
import ./zones { Footprint }

// `stride` is how many directions apart a bed's walls are. Inside one big bed, the zones need no
// boards of their own, so they keep their curves.
pub table Outline | label: Str       | stride: Int {
  snug            | "Cut corners"    | 9
  square          | "Square corners" | 18
  single          | "One big bed"    | 1
}

pub data Bed { walls: List<Wall>, depth: Depth }

pub spec fn Bed.holds(self, x: Int, y: Int, parts: Int) -> Bool {
  every wall in @walls { shape.is_behind(wall, x, y, parts) }
}

// Whether every wall of the bed is one of the zone's.
spec fn Bed.surrounds(self, zone: Shape) -> Bool {
  every wall in @walls { wall.reach == zone.reaches[wall.direction] }
}

// Whether it has all of the walls that its outline calls for, evenly spaced and square to its
// piece.
spec fn Bed.has_sides(self, turn: Direction, outline: Outline) -> Bool {
  (count, apart) = match outline {
    :square => (4, 18)
    :snug => (8, 9)
    :single => (72, 1)
  }

  @walls.size == count
    and every side, wall in @walls { wall.direction == (turn + side * apart) % 72 }
}

pub spec fn Bed.is_under(
  self,
  piece: Footprint,
  zone: Shape,
  chart: Chart,
  outline: Outline,
) -> Bool {
  @surrounds(zone)
    and @has_sides(piece.item.turn, outline)
    and @depth == chart.depth_under(piece.item)
}

spec fn is_outermost(wall: Wall, beds: [Bed]) -> Bool {
  (any bed in beds { bed.walls.has(wall) }) and every bed in beds {
    every inner in bed.walls {
      inner.direction != wall.direction or inner.reach <= wall.reach
    }
  }
}

// Whether it's the smallest octagon around some beds, and as deep as the shallowest.
pub spec fn Bed.is_around(self, beds: [Bed]) -> Bool {
  @has_sides(0, :snug)
    and (every wall in @walls { is_outermost(wall, beds) })
    and (every bed in beds { @depth <= bed.depth })
    and any bed in beds { @depth == bed.depth }
}

spec fn Bed.faces_every_way(self) -> Bool {
  opaque
  every direction in 0..72 {
    any wall in @walls { wall.direction == direction }
  }
}

fn bed_under(zone: Shape, turn: Direction, outline: Outline, depth: Depth) -> Bed {
  claim result.surrounds(zone) and result.has_sides(turn, outline) and result.depth == depth
  claim if outline == :single { result.faces_every_way() }

  walls = List.filled_by(shape.directions / outline.stride, side => {
    zone.wall(shape.turned(turn, side * outline.stride))
  })

  prove if outline == :single {
    every direction in 0..72 { walls[shape.turned(direction, -turn)].direction == direction }
  }

  Bed { walls, depth }
}

fn outermost(beds: [Bed], direction: Direction) -> Wall? {
  claim if result is some(wall) { wall.direction == direction and is_outermost(wall, beds) }
  claim (result is none) == every bed in beds {
    every wall in bed.walls { wall.direction != direction }
  }

  facing = beds.flat_map(bed => bed.walls.filter(wall => wall.direction == direction))
  facing.max_by(wall => wall.reach)
}

// An octagon around all of the beds, which is as deep as the shallowest of them.
fn bed_around(beds: [Bed]) -> Bed? {
  claim if result is some(whole) { whole.is_around(beds) }
  claim if beds.size > 0 and beds[0].faces_every_way() { result is not none }

  depth = try beds.map(bed => bed.depth).min()
  var walls = List<Wall>()
  for direction in 0..shape.directions by Outline.snug.stride {
    walls.push(try outermost(beds, direction))
  }

  Bed { walls, depth }
}

// A piece's own beds, which are one under each of its zones.
pub fn under(piece: Footprint, chart: Chart, outline: Outline) -> List<Bed> {
  claim result.size == piece.zones.size
  claim every at, zone in piece.zones { result[at].is_under(piece, zone.shape, chart, outline) }
  claim every bed in result { outline != :single or bed.faces_every_way() }

  piece.zones.map(zone => {
    bed_under(zone.shape, piece.item.turn, outline, chart.depth_under(piece.item))
  })
}

// The beds whose mulch is already down. The one big bed is no piece's own, so it's never among
// them.
pub fn already_full(footprints: [Footprint], chart: Chart, outline: Outline) -> List<Bed> {
  claim every bed: Bed {
    result.has(bed) == any piece in footprints {
      piece.item.is_mulched and under(piece, chart, outline).has(bed)
    }
  }

  footprints.filter(piece => piece.item.is_mulched).flat_map(piece => under(piece, chart, outline))
}

pub fn lay(footprints: [Footprint], chart: Chart, outline: Outline) -> List<Bed> {
  // Every zone lies in a bed that has its piece's depth.
  claim every piece in footprints {
    every zone in piece.zones {
      any bed in result { bed.is_under(piece, zone.shape, chart, outline) }
    }
  }

  claim every piece in footprints {
    every bed in under(piece, chart, outline) { result.has(bed) }
  }

  claim if outline == :single and result.last() is some(whole) {
    whole.is_around(result[..result.size - 1])
  }

  // There are no other beds, but for one big bed at the end.
  claim every at, bed in result {
    (any piece in footprints {
      any zone in piece.zones { bed.is_under(piece, zone.shape, chart, outline) }
    }) or (outline == :single and at == result.size - 1 and bed.is_around(result[..at]))
  }

  claim every bed in result {
    outline == :single or any piece in footprints { under(piece, chart, outline).has(bed) }
  }

  var beds = footprints.flat_map(piece => under(piece, chart, outline))

  // So there's a wall for each side of the one big bed.
  prove if outline == :single and beds.size > 0 { beds[0].faces_every_way() }
  if outline == :single and bed_around(beds) is some(whole) { beds.push(whole) }
  beds
}

// Ticking more pieces changes no bed, and leaves full every bed that was.
pub proof fn ticks_only_fill(was: [Footprint], now: [Footprint], chart: Chart, outline: Outline) {
  require now.size == was.size and every at, one in was {
    now[at].item
      == item.Item { ..one.item, is_mulched: one.item.is_mulched or now[at].item.is_mulched }
  }

  claim lay(now, chart, outline) == lay(was, chart, outline)
  claim every bed in already_full(was, chart, outline) {
    already_full(now, chart, outline).has(bed)
  }

  prove every at in 0..was.size {
    identical(under(was[at], chart, outline), under(now[at], chart, outline))
  } by {
    zones.ticking_keeps_ground(was[at], now[at])
  }

  flat_map_same(
    was,
    piece => under(piece, chart, outline),
    now,
    piece => under(piece, chart, outline),
  )
}

// Cuts a bed off at the edges of the yard, where the boards have to run along the fence.
pub fn Bed.walls_within(self, width: Int, length: Int) -> List<Wall> {
  @walls + shape.yard_walls(width, length)
}
