// The rules between a playset's own parts.
import ./shape
import ./zones { Footprint }

// The widest gap between two parts that are bolted together, in inches.
pub const max_gap = 6

pub fn stands_in_path(owner: Footprint, other: Footprint) -> Bool {
  claim result == (owner.path is some(path) and path.meets(other.body))

  owner.path is some(path) and path.overlaps(other.body)
}

pub fn do_paths_overlap(a: Footprint, b: Footprint) -> Bool {
  claim result == (a.path is some(mine) and b.path is some(theirs) and mine.meets(theirs))

  a.path is some(mine) and b.path is some(theirs) and mine.overlaps(theirs)
}

// No direction has a gap of more than 6 inches between them.
spec fn are_close(a: Footprint, b: Footprint) -> Bool {
  every at in 0..shape.directions {
    a.body.reaches[at] + b.body.reaches[shape.opposite(at)] >= -6 * shape.scale
  }
}

fn is_bolted(a: Footprint, b: Footprint) -> Bool {
  claim result == (a.item.is_joined_to(b.item) and are_close(a, b))

  a.item.is_joined_to(b.item) and a.body.is_near(b.body, max_gap)
}

// Whether a group that has the part at `at` leaves out another part, and is close to none of those.
pub spec fn is_cut_off(footprints: [Footprint], at: Size, group: List<Size>) -> Bool {
  require at < footprints.size

  group.has(at)
    and (any index, one in footprints {
      footprints[at].item.is_joined_to(one.item) and not group.has(Size(index))
    })
    and is_closed(footprints, group)
}

spec fn is_closed(footprints: [Footprint], group: List<Size>) -> Bool {
  every inside, a in footprints {
    every outside, b in footprints {
      if group.has(Size(inside)) and a.item.is_joined_to(b.item) and are_close(a, b) {
        group.has(Size(outside))
      }
    }
  }
}

// Whether some part of its playset can't be reached from the one at `at`.
pub fn has_come_apart(footprints: [Footprint], at: Size) -> Bool {
  require at < footprints.size
  claim result == any group: List<Size> { is_cut_off(footprints, at, group) }

  var reached: List<Size> = [at], next = 0
  while next < reached.size {
    for index, other in footprints {
      if not reached.has(index) and is_bolted(footprints[reached[next]], other) {
        reached.push(index)
      }
    }

    next += 1
  }

  for index, other in footprints {
    if footprints[at].item.is_joined_to(other.item) and not reached.has(index) { return true }
  }

  false
}
