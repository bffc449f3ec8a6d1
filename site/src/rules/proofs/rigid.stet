// Shows that parts which are each carried by one pivot lie exactly as they did from it.
part of rigid

pub proof fn carrying_keeps_shape(
  pivot: Item,
  part: Item,
  new_pivot: Item,
  new_part: Item,
  center: Point,
  steps: Direction,
) {
  require is_carried(pivot, pivot, new_pivot, center, steps)
  require is_carried(pivot, part, new_part, center, steps)
  claim keep_shape(pivot, part, new_pivot, new_part, steps)

  prove every at in 0..shape.directions {
    new_part.exactly_toward(shape.turned(at, steps))
        - new_pivot.exactly_toward(shape.turned(at, steps))
      == part.exactly_toward(at) - pivot.exactly_toward(at)
  } by {
    if steps != 0 {
      lies_as_far(pivot, part, new_part, center, steps, shape.turned(at, steps))
      lies_as_far(pivot, pivot, new_pivot, center, steps, shape.turned(at, steps))
      prove shape.turned(shape.turned(at, steps), -steps) == at
    }
  }
}

// Only half of the directions are stored, and the others are their opposites.
proof fn lies_as_far(
  pivot: Item,
  part: Item,
  moved: Item,
  center: Point,
  steps: Direction,
  at: Direction,
) {
  require steps != 0 and is_carried(pivot, part, moved, center, steps)
  claim moved.exactly_toward(at)
    == center.x * shape.arrow(at).x
      + center.y * shape.arrow(at).y
      + offset_toward(pivot, part, steps, at)

  if at >= shape.half_turn {
    spec back = shape.turned(at - shape.half_turn, -steps)
    prove shape.turned(at, -steps) == shape.opposite(back)
    is_as_far_back(pivot, back)
    is_as_far_back(part, back)
    is_as_far_back(moved, at - shape.half_turn)
  }
}

pub proof fn is_as_far_back(one: Item, at: Direction) {
  claim one.exactly_toward(shape.opposite(at)) == -one.exactly_toward(at)
  claim shape.arrow(shape.opposite(at)).x == -shape.arrow(at).x
  claim shape.arrow(shape.opposite(at)).y == -shape.arrow(at).y
}

// Two parts that have each kept their shape with the pivot have kept it with each other.
pub proof fn shape_is_kept_between(
  pivot: Item,
  a: Item,
  b: Item,
  new_pivot: Item,
  new_a: Item,
  new_b: Item,
  steps: Direction,
) {
  require keep_shape(pivot, a, new_pivot, new_a, steps)
    and keep_shape(pivot, b, new_pivot, new_b, steps)
  claim keep_shape(a, b, new_a, new_b, steps)
}

pub proof fn stillness_keeps_shape(a: Item, b: Item) { claim keep_shape(a, b, a, b, 0) }

// A smaller yard moves all of a playset's parts by the same amount.
pub proof fn bringing_in_keeps_shape(
  before: [Item],
  after: [Item],
  width: Int,
  length: Int,
  a: Size,
  b: Size,
) {
  require are_brought_in(before, after, width, length) and a < before.size and b < before.size
  require before[a].is_joined_to(before[b])
  claim keep_shape(before[a], before[b], after[a], after[b], 0)

  prove after[a].x - before[a].x == after[b].x - before[b].x
  prove after[a].y - before[a].y == after[b].y - before[b].y
}
