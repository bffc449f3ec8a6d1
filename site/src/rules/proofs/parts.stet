// Shows that the rules between two parts go by nothing but their shape.
part of parts

pub spec fn are_judged_alike(
  a: Footprint,
  b: Footprint,
  new_a: Footprint,
  new_b: Footprint,
) -> Bool {
  is_path_blocked(new_a, new_b) == is_path_blocked(a, b)
    and paths_meet(new_a, new_b) == paths_meet(a, b)
    and are_close(new_a, new_b) == are_close(a, b)
}

pub proof fn shape_decides(
  a: Footprint,
  b: Footprint,
  new_a: Footprint,
  new_b: Footprint,
  steps: Direction,
) {
  require rigid.keep_shape(a.item, b.item, new_a.item, new_b.item, steps)
  claim are_judged_alike(a, b, new_a, new_b)

  zones.carrying_turns_ground(a, new_a, steps)
  zones.carrying_turns_ground(b, new_b, steps)
  gaps_are_kept(
    a.body, a.item, b.body, b.item, new_a.body, new_a.item, new_b.body, new_b.item, steps,
  )
  if a.path is some(mine) and new_a.path is some(new_mine) {
    gaps_are_kept(mine, a.item, b.body, b.item, new_mine, new_a.item, new_b.body, new_b.item, steps)
    if b.path is some(theirs) and new_b.path is some(new_theirs) {
      gaps_are_kept(
        mine, a.item, theirs, b.item, new_mine, new_a.item, new_theirs, new_b.item, steps,
      )
    }
  }
}

// Each gap is still there, in a direction that has turned with the parts.
proof fn gaps_are_kept(
  mine: Shape,
  a: Item,
  theirs: Shape,
  b: Item,
  new_mine: Shape,
  new_a: Item,
  new_theirs: Shape,
  new_b: Item,
  steps: Direction,
) {
  require rigid.keep_shape(a, b, new_a, new_b, steps)
  require zones.is_turned(mine, a, new_mine, new_a, steps)
    and zones.is_turned(theirs, b, new_theirs, new_b, steps)
  claim meet_exactly(new_mine, new_a, new_theirs, new_b) == meet_exactly(mine, a, theirs, b)
  claim are_within_gap(new_mine, new_a, new_theirs, new_b) == are_within_gap(mine, a, theirs, b)

  prove every at in 0..shape.directions {
    gap_toward(mine, a, theirs, b, at)
      == gap_toward(new_mine, new_a, new_theirs, new_b, shape.turned(at, steps))
  } by {
    gap_is_kept(mine, a, theirs, b, new_mine, new_a, new_theirs, new_b, steps, at)
  }

  prove every at in 0..shape.directions {
    gap_toward(new_mine, new_a, new_theirs, new_b, at)
      == gap_toward(mine, a, theirs, b, shape.turned(at, -steps))
  }
}

proof fn gap_is_kept(
  mine: Shape,
  a: Item,
  theirs: Shape,
  b: Item,
  new_mine: Shape,
  new_a: Item,
  new_theirs: Shape,
  new_b: Item,
  steps: Direction,
  at: Direction,
) {
  require rigid.keep_shape(a, b, new_a, new_b, steps)
  require zones.is_turned(mine, a, new_mine, new_a, steps)
    and zones.is_turned(theirs, b, new_theirs, new_b, steps)
  claim gap_toward(mine, a, theirs, b, at)
    == gap_toward(new_mine, new_a, new_theirs, new_b, shape.turned(at, steps))

  rigid.is_as_far_back(b, at)
  rigid.is_as_far_back(new_b, shape.turned(at, steps))
}
