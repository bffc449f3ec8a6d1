// Mulch stays where it was put, so a piece's tick lasts only as long as its beds and its depth do.
import ./beds { Bed }
import ./item { Item }
import ./plan { Plan }
import ./region
import ./shape
import ./zones { Footprint }

fn own_beds(yard: Plan, at: Size) -> List<Bed> {
  require at < yard.items.size

  beds.under(Footprint(yard.items[at]), yard.chart, yard.outline)
}

// Whether each of a piece's beds covers the same ground in two plans, to the same depth.
spec fn has_same_beds(before: Plan, after: Plan, at: Size) -> Bool {
  require at < before.items.size and at < after.items.size

  (was, now) = (own_beds(before, at), own_beds(after, at))
  was.size == now.size and every rank, bed in was {
    bed.depth == now[rank].depth
      and region.hold_same_points(
        bed.walls + shape.yard_walls(before.width, before.length),
        now[rank].walls + shape.yard_walls(after.width, after.length),
      )
  }
}

// Whether a piece has the very same beds, in a yard of the same size.
spec fn is_untouched(before: Plan, after: Plan, at: Size) -> Bool {
  require at < before.items.size and at < after.items.size

  (before.width, before.length) == (after.width, after.length)
    and own_beds(before, at) == own_beds(after, at)
}

fn keeps_beds(before: Plan, after: Plan, at: Size) -> Bool {
  require at < before.items.size and at < after.items.size
  claim if result { has_same_beds(before, after, at) }
  claim if is_untouched(before, after, at) { result }

  (was, now) = (own_beds(before, at), own_beds(after, at))
  if was.size != now.size { return false }
  for rank, bed in was {
    if bed.depth != now[rank].depth { return false }
    walls = bed.walls_within(before.width, before.length)
    if not region.are_same(walls, now[rank].walls_within(after.width, after.length)) {
      return false
    }
  }

  true
}

// Clears each tick that a change to `before` has made untrue, and returns the pieces that lost one.
// Items are matched by position, and any that are new start with no tick.
pub fn clear_stale(edit yard: Plan, before: Plan) -> List<Item> {
  require yard.items.size >= before.items.size
  claim yard.is_but_for_ticks(old yard)

  // No tick outlasts a change to its piece's beds or depth, and no new item has one.
  claim every at, one in yard.items {
    if one.is_mulched {
      (old yard).items[at].is_mulched
        and at < before.items.size
        and has_same_beds(before, old yard, at)
    }
  }

  claim every at in 0..before.items.size {
    one = (old yard).items[at]
    if one.is_mulched and not yard.items[at].is_mulched {
      result.has(one) and not is_untouched(before, old yard, at)
    }
  }

  changed = copy yard
  var cleared = List<Item>()
  for at, one in changed.items {
    is_new = at >= before.items.size
    if not one.is_mulched or (not is_new and keeps_beds(before, changed, at)) { continue }
    yard.replace(at, Item { ..one, is_mulched: false })
    if not is_new { cleared.push(one) }
  }

  cleared
}
