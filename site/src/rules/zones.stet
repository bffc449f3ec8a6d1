// Grows the clear space around each piece of equipment.
import ./item { Item }
import ./shape { Shape }

pub type Purpose = around | arc | run_out

pub data Zone { purpose: Purpose, shape: Shape, is_shareable: Bool }

// An item, with the ground that it stands on and the ground that it needs kept clear.
pub type Footprint {
  pub readonly item: Item,
  pub readonly body: Shape,
  pub readonly zones: List<Zone>,
}
  // Every piece of equipment has a zone that's its body grown by its clearance.
  claim @zones.is_empty() == not @item.is_equipment()
  claim if @item.is_equipment() and @item.figures.around is some(inches) {
    @zones[0].shape.is_grown_from(@body, inches)
  }
  // A zone is shareable only if someone has marked it so, and an arc or a run-out never is.
  claim every zone in @zones {
    zone.is_shareable == (zone.purpose == :around and @item.is_shareable)
  }
  claim @zones.any(zone => zone.purpose == :arc) == (@item.kind is :swing | :tire_swing)

// A missing figure is drawn as zero. That's safe, since such a piece never passes.
pub fn Footprint.new(item: Item) -> Footprint {
  claim result.item == item

  body = body_of(item)
  if not item.is_equipment() { return Footprint { item, body, zones: [] } }

  around = body.grown(item.figures.around else 0)
  var zones: List<Zone> = [
    Zone { purpose: :around, shape: around, is_shareable: item.is_shareable },
  ]
  if moving_zone(item) is some((purpose, ground)) {
    zones.push(Zone { purpose, shape: ground, is_shareable: false })
  }

  Footprint { item, body, zones }
}

fn body_of(item: Item) -> Shape {
  if item.kind.is_round {
    shape.circle(item.center(), item.width)
  } else {
    shape.box(item.center(), item.turn, item.width, item.length)
  }
}

fn moving_zone(item: Item) -> (Purpose, Shape)? {
  reach: Int = item.figures.reach else 0
  match item.kind.motion {
    :still => none
    :to_and_fro => (:arc, shape.box(item.center(), item.turn, item.width, 2 * reach))
    :any_way => (:arc, shape.circle(item.center(), 2 * reach))
    :down_and_out => (:run_out, run_out_of(item, reach))
  }
}

// A run-out starts at the foot of the slide, and is as wide as the slide with its side clearance.
fn run_out_of(slide: Item, reach: Int) -> Shape {
  width = Int(slide.width) + 2 * (slide.figures.around else 0)
  downhill = shape.turned(slide.turn, shape.directions / 4)
  shape.box(slide.center(), slide.turn, width, reach).moved_by_half(slide.length + reach, downhill)
}
