// The three rules that must hold of a playset. Like the other harms, they speak of plans, and of
// the answers that the page shows.
part of survey

// The warnings that are no business of a playset's own, given who's in it.
spec fn is_beyond_the_playset(yard: Plan, at: Size, warning: Warning) -> Bool {
  require at < yard.items.size

  match warning {
    :missing(_) | :off_the_chart | :past_the_fence => true
    :obstructed(other) | :overlap(other) =>
      0 <= other < yard.items.size and not yard.is_one_piece(at, Size(other))
    :crossed(from, to) => 0 <= from < to < yard.items.size
      and not checks.belongs_to_playset(yard.items[at], yard.items[from], yard.items[to])
    else => false
  }
}

// Joining never hides a missing figure, or a zone's conflict with the yard's edge or with anything
// outside the playset.
pub proof fn joining_hides_nothing(
  before: Plan,
  after: Plan,
  old_survey: Survey,
  survey: Survey,
  joined: Size,
  other: Size,
  at: Size,
  warning: Warning,
) {
  require joined < before.items.size and other < before.items.size and at < before.items.size
  require after.is_joined_from(before, joined, other)
  require old_survey.is_of(before) and survey.is_of(after)
  require old_survey.warnings[at].has(warning) and is_beyond_the_playset(after, at, warning)
  claim survey.warnings[at].has(warning) and not survey.passes(at)

  spec was = old_survey.layout.footprints
  spec now = survey.layout.footprints
  zones.joining_keeps_ground(was[at], now[at])
  prove old_survey.layout.deserves(at, warning)
  if warning is :obstructed(index) | :overlap(index) {
    zones.joining_keeps_ground(was[index], now[index])
  }

  prove survey.layout.deserves(at, warning)
}

// Whether a point is in a part's arc or lane.
pub spec fn is_in_path(one: item.Item, spot: Position) -> Bool {
  zones.ground_of_path(one) is some(path) and path.holds(spot.x, spot.y, spot.parts)
}

// In a playset that passes, no part stands in another's arc or lane, and no two of those overlap.
// This is of parts that haven't been rounded, and the next one is of any.
pub proof fn no_part_stands_in_a_path(
  yard: Plan,
  survey: Survey,
  at: Size,
  other: Size,
  spot: Position,
) {
  require survey.is_of(yard) and at < yard.items.size and other < yard.items.size and at != other
  require yard.items[at].is_joined_to(yard.items[other]) and survey.passes(at)
  require yard.items[at].rounding.is_empty() and yard.items[other].rounding.is_empty()
  require is_in_path(yard.items[at], spot)
  claim not stands_on(yard.items[other], spot) and not is_in_path(yard.items[other], spot)

  spec mine = survey.layout.footprints[at]
  spec theirs = survey.layout.footprints[other]
  prove not survey.layout.deserves(at, :path_blocked(other))
  prove not survey.layout.deserves(at, :paths_overlap(other))
  prove not survey.layout.deserves(other, :paths_overlap(at))
  if zones.ground_of_path(mine.item) is some(ground) and mine.path is some(path) {
    shape.ground_is_held(ground, path, spot.x, spot.y, spot.parts)
    if stands_on(theirs.item, spot) {
      shape.ground_is_held(zones.ground_under(theirs.item), theirs.body, spot.x, spot.y, spot.parts)
      shape.shared_point_is_found(path, theirs.body, spot.x, spot.y, spot.parts)
    }

    // Either part may be the earlier one, which gets the warning.
    if zones.ground_of_path(theirs.item) is some(second)
        and theirs.path is some(traced)
        and is_in_path(theirs.item, spot) {
      shape.ground_is_held(second, traced, spot.x, spot.y, spot.parts)
      shape.shared_point_is_found(path, traced, spot.x, spot.y, spot.parts)
      shape.shared_point_is_found(traced, path, spot.x, spot.y, spot.parts)
    }
  }
}

// At their exact places, no part meets another's arc or lane. Each is rounded by under an inch, so
// as they're drawn, no point of a part is as much as 2 inches inside one.
pub proof fn rounding_hides_no_part_in_a_path(
  yard: Plan,
  survey: Survey,
  at: Size,
  other: Size,
  spot: Position,
) {
  require survey.is_of(yard) and at < yard.items.size and other < yard.items.size and at != other
  require yard.items[at].is_joined_to(yard.items[other]) and survey.passes(at)
  require stands_on(yard.items[other], spot)

  spec mine = survey.layout.footprints[at]
  spec theirs = survey.layout.footprints[other]
  claim not parts.is_path_blocked(mine, theirs)
  claim if mine.path is some(path) {
    any direction in 0..shape.directions {
      wall = shape.Wall { direction, reach: path.reaches[direction] }
      not shape.is_behind_by(wall, 2, spot.x, spot.y, spot.parts)
    }
  }

  prove not survey.layout.deserves(at, :path_blocked(other))
  shape.ground_is_held(zones.ground_under(theirs.item), theirs.body, spot.x, spot.y, spot.parts)
  if mine.path is some(path) {
    prove every direction in 0..shape.directions {
      if shape.is_behind_by(path.wall(direction), 2, spot.x, spot.y, spot.parts) {
        path.reaches[direction] + theirs.body.reaches[shape.opposite(direction)] > 2 * shape.scale
      }
    } by {
      rigid.is_as_far_back(mine.item, direction)
    }
  }
}

// Moving or turning a whole playset changes no warning between the parts of any playset. That it
// keeps its shape is `is_carried_from`, which `Plan.move` claims.
pub proof fn moving_keeps_own_warnings(
  before: Plan,
  after: Plan,
  old_survey: Survey,
  survey: Survey,
  moved: Size,
  steps: shape.Direction,
  at: Size,
  warning: Warning,
) {
  require moved < before.items.size and at < before.items.size
  require after.is_carried_from(before, moved, steps)
  require old_survey.is_of(before) and survey.is_of(after) and warning.is_between_parts()
  claim survey.warnings[at].has(warning) == old_survey.warnings[at].has(warning)

  spec was = old_survey.layout.footprints
  spec now = survey.layout.footprints
  prove every index, one in was { now[index].item.playset == one.item.playset }
  prove every a in 0..was.size {
    every b in 0..was.size {
      if was[a].item.is_joined_to(was[b].item) {
        parts.are_judged_alike(was[a], was[b], now[a], now[b])
      }
    }
  } by {
    if before.is_one_piece(moved, a) {
      // The move's own claim only compares each part with the one that was selected.
      rigid.shape_is_kept_between(
        was[moved].item,
        was[a].item,
        was[b].item,
        now[moved].item,
        now[a].item,
        now[b].item,
        steps,
      )
      parts.shape_decides(was[a], was[b], now[a], now[b], steps)
    } else {
      rigid.stillness_keeps_shape(was[a].item, was[b].item)
      parts.shape_decides(was[a], was[b], now[a], now[b], 0)
    }
  }

  prove every group: List<Size> {
    parts.is_cut_off(now, at, group) == parts.is_cut_off(was, at, group)
  }

  prove survey.layout.deserves(at, warning) == old_survey.layout.deserves(at, warning)
}
