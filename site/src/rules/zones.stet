// Grows the clear space around each piece of equipment.
import ./item { Figures, Item }
import ./rigid
import ./shape { Ground, Rectangle, Shape }

part proofs/zones

pub type Purpose = around | arc | run_out

pub data Zone { purpose: Purpose, shape: Shape, is_shareable: Bool }

// Where an item stands, by its size, place and turn. These two name the kinds themselves, so that a
// slip in the table of kinds can't change them too.
pub spec fn ground_under(item: Item) -> Ground {
  if item.kind is :dome | :tree { return :circle(center_of(item), item.width) }
  :rectangle(Rectangle {
    center: center_of(item),
    turn: item.turn,
    width: item.width,
    back: -item.length,
    front: item.length,
  })
}

// A swing's arc or a slide's run-out. A rectangle's back and front are in half inches.
pub spec fn ground_swept_by(item: Item) -> Ground? {
  (center, turn) = (center_of(item), item.turn)
  (around, reach) = (item.figures.around else 0, item.figures.reach else 0)
  match item.kind {
    :swing =>
      :rectangle(Rectangle { center, turn, width: item.width, back: -2 * reach, front: 2 * reach })
    :tire_swing => :circle(center, 2 * reach)
    :slide => :rectangle(Rectangle {
      center,
      turn,
      width: item.width + 2 * around,
      back: item.length,
      front: item.length + 2 * reach,
    })
    else => none
  }
}

// A part's path, which the rest of its playset keeps out of. That's a swing's arc, or a slide's
// lane, which is its run-out at just its own width.
pub spec fn ground_of_path(item: Item) -> Ground? {
  if item.playset is none { return none }
  if item.kind != :slide { return ground_swept_by(item) }
  :rectangle(Rectangle {
    center: center_of(item),
    turn: item.turn,
    width: item.width,
    back: item.length,
    front: item.length + 2 * (item.figures.reach else 0),
  })
}

pub spec fn center_of(item: Item) -> shape.Point { shape.Point { x: item.x, y: item.y } }

// An item, with the ground that it stands on and the ground that it needs kept clear.
pub type Footprint {
  pub readonly item: Item,
  pub readonly body: Shape,
  pub readonly zones: List<Zone>,
  pub readonly path: Shape?,
}
  claim ground_under(@item).is_traced_by(@body)
  claim match ground_of_path(@item) {
    some(ground) => @path is some(traced) and ground.is_traced_by(traced)
    none => @path is none
  }
  claim @body.is_exactly(ground_under(@item), center_of(@item))
  claim if ground_of_path(@item) is some(ground) and @path is some(traced) {
    traced.is_exactly(ground, center_of(@item))
  }
  claim if ground_swept_by(@item) is some(swept) and @zones.size == 2 {
    @zones[1].shape.is_exactly(swept, center_of(@item))
  }
  // A piece has its all-round space, and then the one arc or run-out that its kind needs.
  claim match ground_swept_by(@item) {
    some(swept) => @zones.size == 2
      and swept.is_traced_by(@zones[1].shape)
      and @zones[1].purpose == if @item.kind == :slide { :run_out } else { :arc }
    none => @zones.size <= 1
  }
  claim if @item.is_equipment() { @zones[0].purpose == :around }
  // Every piece of equipment has a zone that's its body grown by its clearance.
  claim @zones.is_empty() == not @item.is_equipment()
  claim if @item.is_equipment() {
    @zones[0].shape.is_grown_from(@body, @item.figures.around else 0)
  }
  // A zone is shareable only if someone has marked it so, and an arc or a run-out never is.
  claim every zone in @zones {
    zone.is_shareable == (zone.purpose == :around and @item.is_shareable)
  }
  claim @zones.any(zone => zone.purpose == :arc) == (@item.kind is :swing | :tire_swing)

// A missing figure is drawn as zero. That's safe, since such a piece never passes.
pub fn Footprint.new(item: Item) -> Footprint {
  claim result.item == item

  body = body_of(item)
  if not item.is_equipment() { return Footprint { item, body, zones: [], path: none } }

  around = body.grown(item.figures.around else 0)
  var zones: List<Zone> = [
    Zone { purpose: :around, shape: around, is_shareable: item.is_shareable },
  ]
  if moving_zone(item) is some((purpose, ground)) {
    zones.push(Zone { purpose, shape: ground, is_shareable: false })
  }

  Footprint { item, body, zones, path: path_of(item) }
}

fn path_of(item: Item) -> Shape? {
  if item.playset is none { return none }
  (_, path) = try moving_zone(Item { ..item, figures: Figures { ..item.figures, around: none } })
  path
}

fn body_of(item: Item) -> Shape {
  claim ground_under(item).is_traced_by(result)
  claim result.is_exactly(ground_under(item), center_of(item))

  if item.kind.is_round {
    shape.circle(item.center(), item.width)
  } else {
    shape.box(item.center(), item.turn, item.width, item.length)
  }
}

fn moving_zone(item: Item) -> (Purpose, Shape)? {
  claim match ground_swept_by(item) {
    some(swept) => result is some((purpose, traced))
      and purpose == (if item.kind == :slide { :run_out } else { :arc })
      and swept.is_traced_by(traced)
      and traced.is_exactly(swept, center_of(item))
    none => result is none
  }

  reach: Int = item.figures.reach else 0
  match item.kind.motion {
    :still => none
    :to_and_fro => (:arc, shape.box(item.center(), item.turn, item.width, 2 * reach))
    :any_way => (:arc, shape.circle(item.center(), 2 * reach))
    :down_and_out => (:run_out, run_out_of(item, reach))
  }
}

// A run-out starts at the foot of the slide, and is as wide as the slide with its side clearance.
fn run_out_of(slide: Item, reach: Int) -> Shape {
  proved require slide.kind == :slide and reach == (slide.figures.reach else 0)
  claim ground_swept_by(slide) is some(swept) and swept.is_traced_by(result)
  claim ground_swept_by(slide) is some(swept) and result.is_exactly(swept, center_of(slide))

  width = Int(slide.width) + 2 * (slide.figures.around else 0)
  downhill = shape.turned(slide.turn, shape.quarter_turn)
  centered = shape.box(slide.center(), slide.turn, width, reach)
  run_out = centered.moved_by_half(slide.length + reach, downhill)
  spec outline = Rectangle {
    center: slide.center(),
    turn: slide.turn,
    width,
    back: -reach,
    front: reach,
  }

  proof shape.moving_keeps_rectangle(centered, run_out, outline, slide.length + reach)
  run_out
}
