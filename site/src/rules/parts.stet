// The rules between a playset's own parts, which go by their exact places.
import ./item { Item }
import ./rigid
import ./shape { Direction, Shape }
import ./zones { Footprint }

part proofs/parts

// The widest gap between two parts that are bolted together, in inches.
pub const max_gap = 6

// One of a part's shapes, moved from its rounded place to its exact one.
pub fn exactly(ground: Shape, part: Item) -> Shape {
  claim every at in 0..shape.directions {
    result.reaches[at] == ground.reaches[at] + part.rounded_off(at)
  }

  Shape {
    reaches: List.filled_by(shape.directions, at => ground.reaches[at] + part.rounded_off(at)),
  }
}

// The gap that a direction has between two parts' shapes, which is less than 0 if it has none.
spec fn gap_toward(mine: Shape, a: Item, theirs: Shape, b: Item, at: Direction) -> Int {
  back = shape.opposite(at)
  -(mine.reaches[at] + a.rounded_off(at) + theirs.reaches[back] + b.rounded_off(back))
}

spec fn meet_exactly(mine: Shape, a: Item, theirs: Shape, b: Item) -> Bool {
  every at in 0..shape.directions { gap_toward(mine, a, theirs, b, at) < 0 }
}

pub spec fn is_path_blocked(owner: Footprint, other: Footprint) -> Bool {
  owner.path is some(path) and meet_exactly(path, owner.item, other.body, other.item)
}

pub fn stands_in_path(owner: Footprint, other: Footprint) -> Bool {
  claim result == is_path_blocked(owner, other)

  owner.path is some(path) and exactly(path, owner.item).overlaps(exactly(other.body, other.item))
}

pub spec fn paths_meet(a: Footprint, b: Footprint) -> Bool {
  a.path is some(mine) and b.path is some(theirs) and meet_exactly(mine, a.item, theirs, b.item)
}

pub fn do_paths_overlap(a: Footprint, b: Footprint) -> Bool {
  claim result == paths_meet(a, b)

  a.path is some(mine)
    and b.path is some(theirs)
    and exactly(mine, a.item).overlaps(exactly(theirs, b.item))
}

spec fn are_within_gap(mine: Shape, a: Item, theirs: Shape, b: Item) -> Bool {
  every at in 0..shape.directions { gap_toward(mine, a, theirs, b, at) <= 6 * shape.scale }
}

spec fn are_close(a: Footprint, b: Footprint) -> Bool {
  are_within_gap(a.body, a.item, b.body, b.item)
}

fn is_bolted(a: Footprint, b: Footprint) -> Bool {
  claim result == (a.item.is_joined_to(b.item) and are_close(a, b))

  a.item.is_joined_to(b.item) and exactly(a.body, a.item).is_near(exactly(b.body, b.item), max_gap)
}

// Whether a group that has the part at `at` leaves out another part, and is close to none of those.
pub spec fn is_cut_off(footprints: [Footprint], at: Size, group: List<Size>) -> Bool {
  require at < footprints.size

  group.has(at)
    and (any index, one in footprints {
      footprints[at].item.is_joined_to(one.item) and not group.has(Size(index))
    })
    and is_closed(footprints, group)
}

spec fn is_closed(footprints: [Footprint], group: List<Size>) -> Bool {
  every inside, a in footprints {
    every outside, b in footprints {
      if group.has(Size(inside)) and a.item.is_joined_to(b.item) and are_close(a, b) {
        group.has(Size(outside))
      }
    }
  }
}

// Whether the parts that have been reached are all in any closed group that has the first.
spec fn are_all_tied(footprints: [Footprint], at: Size, reached: List<Size>) -> Bool {
  reached.has(at)
    and (every part in reached { part < footprints.size })
    and every group: List<Size> {
      if group.has(at) and is_closed(footprints, group) {
        every part in reached { group.has(part) }
      }
    }
}

// Whether every part before `limit` that's bolted to one part has been reached.
spec fn has_neighbors(
  footprints: [Footprint],
  reached: List<Size>,
  part: Size,
  limit: Int,
) -> Bool {
  part < footprints.size and every index, other in footprints {
    if index < limit
        and footprints[part].item.is_joined_to(other.item)
        and are_close(footprints[part], other) {
      reached.has(Size(index))
    }
  }
}

// Whether some part of its playset can't be reached from the one at `at`.
pub fn has_come_apart(footprints: [Footprint], at: Size) -> Bool {
  require at < footprints.size
  claim result == any group: List<Size> { is_cut_off(footprints, at, group) }

  var reached: List<Size> = [at], next = 0
  while next < reached.size {
    invariant are_all_tied(footprints, at, reached)
    invariant every done in 0..next {
      has_neighbors(footprints, reached, reached[done], footprints.size)
    }

    for index, other in footprints {
      invariant has_neighbors(footprints, reached, reached[next], index)

      if not reached.has(index) and is_bolted(footprints[reached[next]], other) {
        reached.push(index)
      }
    }

    next += 1
  }

  // So if any part is left over, the ones that were reached are a group that's cut off from it.
  prove is_closed(footprints, reached)
  for index, other in footprints {
    invariant every done in 0..index {
      if footprints[at].item.is_joined_to(footprints[done].item) { reached.has(Size(done)) }
    }

    if footprints[at].item.is_joined_to(other.item) and not reached.has(index) { return true }
  }

  false
}
