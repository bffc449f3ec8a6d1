// Finds the things that the mulch is counted under, though nobody will spread it there.
import ./beds { Bed }
import ./checks { Layout }
import ./item { Item }
import ./polygon { Spot, sliver }
import ./shape { Point, Wall }
import ./zones { Footprint }

// The trees, sheds and off-limits ground that some bed covers part of, in the plan's order.
pub fn covered_items(layout: Layout, laid: [Bed]) -> List<Item> {
  regions = laid.map(bed => bed.walls_within(layout.width, layout.length))
  layout.footprints
    .filter(one => one.item.kind is :tree | :shed | :off_limits)
    .filter(one => regions.any(walls => covers(walls, one)))
    .map(one => one.item)
}

// Whether the region behind some walls shares any ground with an item. Touching isn't enough.
fn covers(walls: [Wall], one: Footprint) -> Bool {
  // Nearly every pair has one of those walls between them, which is far quicker to find.
  if walls.any(wall => wall.reach + one.body.reaches[shape.opposite(wall.direction)] <= 0) {
    return false
  }

  if one.item.kind.is_round {
    return covers_circle(walls, one.item.center(), one.item.width)
  }

  not polygon.sides(walls + one.body.walls()).is_empty()
}

// A round body's straight sides lie just outside it, so they'd meet a corner that only touches it.
fn covers_circle(walls: [Wall], center: Point, diameter: Int) -> Bool {
  spot = Spot { x: F64(center.x), y: F64(center.y) }
  walls.all(wall => center.toward(wall.direction) < wall.reach)
    or polygon.sides(walls).any(side => side.distance_to(spot) < F64(diameter) / 2.0 - sliver)
}
