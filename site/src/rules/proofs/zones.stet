// Compares an item's footprints, before and after it's joined, ticked or carried along.
part of zones

pub proof fn joining_keeps_ground(before: Footprint, after: Footprint) {
  require after.item == Item { ..before.item, playset: after.item.playset }
  claim after.body == before.body and after.zones == before.zones

  is_only_one(before.body, after.body, ground_under(before.item), center_of(before.item))

  // The all-round space follows from the body, and the arc or the run-out from its own ground.
  if ground_swept_by(before.item) is some(swept) {
    is_only_one(before.zones[1].shape, after.zones[1].shape, swept, center_of(before.item))
  }
}

pub proof fn ticking_keeps_ground(before: Footprint, after: Footprint) {
  require after.item == Item { ..before.item, is_mulched: after.item.is_mulched }
  claim after.body == before.body and after.zones == before.zones and after.path == before.path

  is_only_one(before.body, after.body, ground_under(before.item), center_of(before.item))
}

proof fn is_only_one(a: Shape, b: Shape, ground: Ground, center: shape.Point) {
  require a.is_exactly(ground, center) and b.is_exactly(ground, center)
  claim a == b
}

// Whether a shape has been turned about its item's center, wherever that has gone.
pub spec fn is_turned(
  before: Shape,
  item: Item,
  after: Shape,
  moved: Item,
  steps: shape.Direction,
) -> Bool {
  every at in 0..shape.directions {
    after.reach_from(center_of(moved), shape.turned(at, steps))
      == before.reach_from(center_of(item), at)
  }
}

pub proof fn carrying_turns_ground(before: Footprint, after: Footprint, steps: shape.Direction) {
  require rigid.is_only_carried(before.item, after.item, steps)
  claim is_turned(before.body, before.item, after.body, after.item, steps)
  claim (after.path is none) == (before.path is none)
  claim if before.path is some(path) and after.path is some(moved) {
    is_turned(path, before.item, moved, after.item, steps)
  }

  prove every at in 0..shape.directions {
    ground_under(after.item).reach(shape.turned(at, steps)) == ground_under(before.item).reach(at)
  }

  if ground_of_path(before.item) is some(path) and ground_of_path(after.item) is some(moved) {
    prove every at in 0..shape.directions {
      moved.reach(shape.turned(at, steps)) == path.reach(at)
    } by {
      turns_cancel(before.item.turn, steps, at)
    }
  }
}

proof fn turns_cancel(turn: shape.Direction, steps: shape.Direction, at: shape.Direction) {
  claim shape.turned(shape.turned(at, steps), -shape.turned(turn, steps)) == shape.turned(at, -turn)
}
