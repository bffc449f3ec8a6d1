// The harms that a plan must never lead to. They speak of the plan's own sizes, places and turns,
// and of the answers that the page shows, and not of the shapes in between.
part of survey

// A point at (x / parts, y / parts) inches, which can be as fine as you like.
pub spec data Position { x: Int, y: Int, parts: Int } where parts > 0

pub spec fn stands_on(one: item.Item, spot: Position) -> Bool {
  zones.ground_under(one).holds(spot.x, spot.y, spot.parts)
}

// Whether a point is in a swing's arc or a slide's run-out.
pub spec fn sweeps(one: item.Item, spot: Position) -> Bool {
  zones.ground_swept_by(one) is some(swept) and swept.holds(spot.x, spot.y, spot.parts)
}

spec fn is_within_clearance(one: item.Item, from: Position, landing: Position) -> Bool {
  (dx, dy) = (landing.x - from.x, landing.y - from.y)
  clearance = (one.figures.around else 0) * from.parts
  one.is_equipment() and landing.parts == from.parts and dx * dx + dy * dy <= clearance * clearance
}

// Whether a child who falls from `from`, on a piece, lands within its clearance.
pub spec fn is_fall(one: item.Item, from: Position, landing: Position) -> Bool {
  stands_on(one, from) and is_within_clearance(one, from, landing)
}

// Whether a piece can put a child on `landing`, by a fall from `from` or by its own motion.
pub spec fn can_land(one: item.Item, from: Position, landing: Position) -> Bool {
  is_fall(one, from, landing) or sweeps(one, landing)
}

// Worked by hand, so that the rules below can't come to be about no points at all.
pub proof fn a_turned_slide_has_its_ground(slide: item.Item) {
  require slide.kind == :slide and slide.x == 300 and slide.y == 240 and slide.turn == 6
  require slide.width == 24 and slide.length == 100
  require slide.figures.around == 10 and slide.figures.reach == 100

  // At 30°, its foot is at (275, 283.3), and its run-out ends at (225, 369.9).
  spec near_foot = Position { x: 276, y: 282, parts: 1 }
  claim stands_on(slide, near_foot) and not sweeps(slide, near_foot)
  claim is_fall(slide, near_foot, Position { x: 282, y: 290, parts: 1 })
  claim sweeps(slide, Position { x: 226, y: 369, parts: 1 })
    and not sweeps(slide, Position { x: 224, y: 371, parts: 1 })
}

// The harm that matters most. A child who comes off a piece that passes lands inside the yard, and
// on no other item, but for the parts of its own playset.
pub proof fn a_child_hits_nothing(
  yard: Plan,
  survey: Survey,
  at: Size,
  from: Position,
  landing: Position,
) {
  require survey.is_of(yard) and at < yard.items.size and survey.passes(at)
  require can_land(yard.items[at], from, landing)
  claim 0 < landing.x < yard.width * landing.parts and 0 < landing.y < yard.length * landing.parts
  claim every index, other in yard.items {
    yard.is_one_piece(at, index) or not stands_on(other, landing)
  }

  a_child_hits_no_shape(survey.layout, at, from, landing)
  prove every index, other in yard.items {
    if stands_on(other, landing) {
      survey.layout.footprints[index].body.holds(landing.x, landing.y, landing.parts)
    }
  } by {
    spec body = survey.layout.footprints[index].body
    shape.ground_is_held(zones.ground_under(other), body, landing.x, landing.y, landing.parts)
  }
}

// Nor do they land on off-limits ground, which is the whole rectangle that was measured out for it.
pub proof fn a_child_never_lands_off_limits(
  yard: Plan,
  survey: Survey,
  at: Size,
  from: Position,
  landing: Position,
) {
  require survey.is_of(yard) and at < yard.items.size and survey.passes(at)
  require can_land(yard.items[at], from, landing)
  claim every ground in yard.items {
    plot = shape.Rectangle {
      center: zones.center_of(ground),
      turn: ground.turn,
      width: ground.width,
      back: -ground.length,
      front: ground.length,
    }

    if ground.kind == :off_limits {
      not plot.holds(landing.x, landing.y, landing.parts, plot.leeway())
    }
  }

  a_child_hits_nothing(yard, survey, at, from, landing)
}

// If one of two pieces passes, their children can only land on the same ground when both pieces are
// marked as shareable, and never in an arc or a run-out.
pub proof fn children_collide_only_where_shared(
  yard: Plan,
  survey: Survey,
  at: Size,
  other: Size,
  from: Position,
  other_from: Position,
  landing: Position,
) {
  require survey.is_of(yard) and at < yard.items.size and other < yard.items.size
  require not yard.is_one_piece(at, other)
  require can_land(yard.items[at], from, landing)
    and can_land(yard.items[other], other_from, landing)
  require survey.passes(at)
  claim yard.items[at].is_shareable and yard.items[other].is_shareable
  claim not sweeps(yard.items[at], landing) and not sweeps(yard.items[other], landing)

  spec mine = survey.layout.footprints[at]
  spec theirs = survey.layout.footprints[other]
  zone_holds_landing(mine, from, landing)
  zone_holds_landing(theirs, other_from, landing)
  shape.shared_point_is_found(
    zone_for(mine, landing).shape,
    zone_for(theirs, landing).shape,
    landing.x,
    landing.y,
    landing.parts,
  )
  prove not survey.layout.deserves(at, :overlap(other))
}

// No step of the run between two other attractions is in the arc of a swing that passes, unless
// the run is within its playset or to one of that playset's swings.
pub proof fn a_runner_meets_no_swing(
  yard: Plan,
  survey: Survey,
  at: Size,
  from: Size,
  to: Size,
  step: Int,
) {
  require survey.is_of(yard) and at < yard.items.size and from < to < yard.items.size
  require from != at and to != at and 0 <= step <= shape.run_steps

  spec start = yard.items[from]
  spec end = yard.items[to]
  spec runner = Position {
    x: start.x * shape.run_steps + (end.x - start.x) * step,
    y: start.y * shape.run_steps + (end.y - start.y) * step,
    parts: shape.run_steps,
  }

  require yard.items[at].kind is :swing | :tire_swing and survey.passes(at)
  require start.kind is not :tree | :fence | :shed | :off_limits
  require end.kind is not :tree | :fence | :shed | :off_limits
  require not checks.belongs_to_playset(yard.items[at], start, end)

  claim not sweeps(yard.items[at], runner)

  spec swing = survey.layout.footprints[at]
  prove not survey.layout.deserves(at, :crossed(from, to))
  if sweeps(yard.items[at], runner) {
    zone_holds_landing(swing, runner, runner)
    prove swing.zones[1].shape.holds_step(start.center(), end.center(), step)
  }
}

// Those steps are under half an inch long, so no more of a run than that can be in the arc.
pub proof fn a_runner_takes_short_steps(start: item.Item, end: item.Item) {
  spec dx = end.x - start.x
  spec dy = end.y - start.y
  claim 4 * (dx * dx + dy * dy) < shape.run_steps * shape.run_steps
}

// Wherever a child can land, the mulch is counted at that piece's depth or more, whether or not the
// piece passes. The child lands in the middle of the speck at (x, y).
pub proof fn a_child_lands_on_mulch(
  yard: Plan,
  survey: Survey,
  at: Size,
  from: Position,
  x: Int,
  y: surfacing.Place,
  counted: Int,
) {
  require survey.is_of(yard) and at < yard.items.size

  spec landing = Position { x: 2 * x + 1, y: 2 * y + 1, parts: 2 * surfacing.inch }

  require can_land(yard.items[at], from, landing)
  require survey.beds == beds.lay(survey.layout.footprints, yard.chart, yard.outline)
  require surfacing.is_deepest(survey.beds, x, y, counted)

  claim counted >= yard.chart.depth_under(yard.items[at])

  zone_holds_landing(survey.layout.footprints[at], from, landing)
  surfacing.no_zone_is_too_shallow(
    survey.layout.footprints, yard.chart, yard.outline, x, y, counted,
  )
}

// On the day that it's poured, the mulch is nowhere higher than the boards on the list. The speck
// at (x, y) is any in the yard that gets mulch, and is to be `counted` inches deep once it has
// settled.
pub proof fn mulch_never_spills(yard: Plan, x: Int, y: surfacing.Place, counted: Int) {
  spec survey = Survey(yard)

  require 0 <= x < yard.width * surfacing.inch and y < yard.length * surfacing.inch
  require surfacing.is_deepest(survey.beds, x, y, counted) and counted > 0

  claim counted * (100 + yard.supplies.settling)
    <= 100 * survey.order.rows * yard.supplies.board_height

  surfacing.no_speck_is_left_out(
    survey.beds,
    yard.width * surfacing.inch,
    yard.length * surfacing.inch,
    x,
    y,
    counted,
  )

  prove survey.layers.any(layer => layer.depth == counted)
}

// A piece that fails is equipment, and has a first part that fails with it.
proof fn failing_piece_is_counted(survey: Survey, at: Size) {
  require at < survey.warnings.size
  claim if not survey.passes(at) {
    any first in survey.pieces() { not survey.passes(first) }
  }

  decreases at

  spec all = survey.layout.footprints
  if all[..at].find_where(one => all[at].item.is_joined_to(one.item)) is some(earlier) {
    failing_piece_is_counted(survey, earlier)
  }
}

// As `can_land`, but the child may also fall from anywhere on the piece's shape.
pub spec fn can_land_from_shape(piece: Footprint, from: Position, landing: Position) -> Bool {
  can_land(piece.item, from, landing)
    or (piece.body.holds(from.x, from.y, from.parts)
      and is_within_clearance(piece.item, from, landing))
}

// `a_child_hits_nothing` rests on this, which says more in two ways. It goes by the shapes that are
// checked, with no leeway at a slant, and it holds of a part even if the rest of its playset fails.
pub proof fn a_child_hits_no_shape(layout: Layout, at: Size, from: Position, landing: Position) {
  require at < layout.footprints.size
    and every warning: Warning { not layout.deserves(at, warning) }
  require can_land_from_shape(layout.footprints[at], from, landing)
  claim 0 < landing.x < layout.width * landing.parts
    and 0 < landing.y < layout.length * landing.parts
  claim every index, other in layout.footprints {
    layout.is_one_piece(at, index) or not other.body.holds(landing.x, landing.y, landing.parts)
  }

  spec zone = zone_for(layout.footprints[at], landing).shape
  zone_holds_landing(layout.footprints[at], from, landing)
  prove not layout.deserves(at, :past_the_fence)
  shape.stays_in_the_yard(zone, layout.width, layout.length, landing.x, landing.y, landing.parts)
  prove every index, other in layout.footprints {
    if not layout.is_one_piece(at, index)
        and other.body.holds(landing.x, landing.y, landing.parts) {
      layout.deserves(at, :obstructed(index))
    }
  } by {
    shape.shared_point_is_found(zone, other.body, landing.x, landing.y, landing.parts)
  }
}

spec fn zone_for(piece: Footprint, landing: Position) -> zones.Zone {
  require piece.item.is_equipment()

  piece.zones[if sweeps(piece.item, landing) { 1 } else { 0 }]
}

proof fn zone_holds_landing(piece: Footprint, from: Position, landing: Position) {
  require can_land_from_shape(piece, from, landing)
  claim piece.item.is_equipment()
  claim zone_for(piece, landing).shape.holds(landing.x, landing.y, landing.parts)

  if zones.ground_swept_by(piece.item) is some(swept) and sweeps(piece.item, landing) {
    shape.ground_is_held(swept, piece.zones[1].shape, landing.x, landing.y, landing.parts)
  } else {
    // The body holds the point that the child falls from, and the zone is the body grown.
    if stands_on(piece.item, from) {
      shape.ground_is_held(zones.ground_under(piece.item), piece.body, from.x, from.y, from.parts)
    }

    shape.growing_covers(
      piece.body,
      piece.zones[0].shape,
      piece.item.figures.around else 0,
      from.x,
      from.y,
      landing.x - from.x,
      landing.y - from.y,
      from.parts,
    )
  }
}
