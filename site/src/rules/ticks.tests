import ./beds { Outline }
import ./cutouts
import ./item { Figure, Figures, Pose }
import ./samples { Yard, blue, piece, playset, red, slide, swing, ticked, yard_with }
import ./shape

// The names of the pieces that a change takes the tick from.
fn lost_by(before: Plan, change: fn(edit Plan)) -> List<Text> {
  var yard = copy before
  change(edit yard)
  cleared = clear_stale(edit yard, before)
  expect yard.items.count(one => one.is_mulched)
    == before.items.count(one => one.is_mulched) - cleared.size
  cleared.map(one => one.title())
}

fn turn_by(edit yard: Plan, steps: Int) {
  one = yard.items[0]
  expect yard.move(0, Pose { ..one.pose(), turn: shape.turned(one.turn, steps) })
}

fn set_figure(edit yard: Plan, figure: Figure, inches: item.Inches) {
  var one = copy yard.items[0]
  one.figures.set(figure, inches)
  yard.replace(0, one)
}

fn alone(one: Item, outline: Outline) -> Plan { yard_with([ticked(one)], outline: outline) }

test "a turn keeps a tick only if it leaves the beds on the same ground" {
  (outline, turn) = (each(Outline.all), each(0, 7))
  (one, kept, lost) = each(
    (red, shape.quarter_turn, 1),
    (swing, shape.half_turn, shape.quarter_turn),
    (slide, 0, shape.half_turn),
  )
  yard = alone(Item { ..one, turn }, outline)
  expect lost_by(yard, it => turn_by(edit it, kept)).is_empty()
  expect lost_by(yard, it => turn_by(edit it, lost)) == [one.title()]
}

test "a playset that turns about its square tower keeps just the tower's tick" {
  yard = yard_with(playset.map(ticked))
  expect lost_by(yard, it => turn_by(edit it, shape.quarter_turn)) == ["Slide", "Swing"]
}

test "a run-out that's missing has no bed to move" {
  yard = alone(piece(:slide, 300, 300, reach: 0), each(Outline.all))
  expect lost_by(yard, it => turn_by(edit it, shape.half_turn)).is_empty()
}

test "a smaller yard clears a tick once its edge cuts the bed" {
  // Blue's bed ends 576 inches from the left, and both end 276 from the top.
  yard = yard_with([ticked(red), ticked(blue)], outline: each(Outline.all))
  expect lost_by(yard, it => _ = it.resize(576, 276)).is_empty()
  expect lost_by(yard, it => _ = it.resize(575, 600)) == ["Blue"]
  expect lost_by(yard, it => _ = it.resize(720, 275)) == ["Red", "Blue"]
}

test "a larger yard clears a tick only if its edge had cut the bed" {
  yard = yard_with([Item { ..red, y: 504 }, Item { ..blue, y: 505 }].map(ticked))
  expect lost_by(yard, it => _ = it.resize(2400, 600)).is_empty()
  expect lost_by(yard, it => _ = it.resize(720, 601)) == ["Blue"]
}

test "the yard's edge can come right up to the corner of a slanted bed" {
  // That corner is 96 × √2 inches from the center, or 315.8 from the left.
  yard = alone(Item { ..red, turn: 9 }, :square)
  expect lost_by(yard, it => _ = it.resize(316, 600)).is_empty()
  expect lost_by(yard, it => _ = it.resize(315, 600)) == ["Red"]
}

test "a run-out's length counts, unless all that changes is beyond the yard's edge" {
  outline = each(Outline.square, Outline.snug)
  (y, lost) = each((312, true), (479, true), (480, false))
  yard = alone(Item { ..slide, y }, outline)
  expect lost_by(yard, it => set_figure(edit it, :reach, 96)).is_empty() == not lost
}

test "a bed counts even if it lies inside another" {
  expect lost_by(alone(slide, :square), it => set_figure(edit it, :reach, 60)) == ["Slide"]
}

test "another shape of edging keeps a tick if there are no corners to cut" {
  yard = alone(Item { ..red, figures: Figures { height: 60 } }, :square)
  outline = each(Outline.all)
  expect lost_by(yard, it => it.outline = outline).is_empty()
}

test "a depth that's less clears a tick too, but not one that the piece doesn't get" {
  yard = alone(red, :square)
  expect lost_by(yard, it => it.chart.middle = 8) == ["Red"]
  expect lost_by(yard, it => it.chart.low = 10) == ["Red"]
  expect lost_by(yard, it => (it.chart.low, it.chart.high) = (9, 20)).is_empty()
}

test "a new item has no tick, and isn't said to have lost one" {
  expect lost_by(alone(red, :square), it => it.add(ticked(red))).is_empty()
}

// The model cuts each bed out of the yard as a polygon, and asks whether any corner of it is beyond
// that bed's walls in the other plan. It goes by distance, as a sliver's area is too small to see.
fn sticks_out(one: Plan, other: Plan, at: Size) -> Bool {
  for rank, bed in own_beds(one, at) {
    corners = cutouts.within(cutouts.yard(one.width, one.length), bed.walls, margin: -1e-10)
    walls = own_beds(other, at)[rank].walls + shape.yard_walls(other.width, other.length)
    if corners.any(spot => walls.any(wall => cutouts.beyond(spot, wall) > 1e-9)) { return true }
  }

  false
}

type Change =
  | resize(u8, u8)
  | nudge(i8, i8)
  | quarter_turns(u8)
  | figure(Figure, u8)
  | outline(Outline)
  | join

fn apply(edit yard: Plan, change: Change) {
  first = copy yard.items[0]
  match change {
    :resize(width, length) => _ = yard.resize(60 + 2 * Int(width), 60 + 2 * Int(length))
    :nudge(dx, dy) => _ = yard.move(0, Pose { x: first.x + dx, y: first.y + dy, turn: first.turn })
    :quarter_turns(count) => _ = yard.move(0, Pose {
      ..first.pose(),
      turn: shape.turned(first.turn, shape.quarter_turn * Int(count)),
    })
    :figure(figure, inches) => set_figure(edit yard, figure, inches)
    :outline(outline) => yard.outline = outline
    :join => if first.is_equipment() and yard.items[1].is_equipment() { yard.join(0, 1) }
  }
}

test "a tick is cleared just when a bed's ground or its depth changes" (
  drawn: Yard,
  outline: Outline,
  is_square: Bool,
  change: Change,
) {
  var before = drawn.plan(outline, turns_apart: if is_square { shape.quarter_turn } else { 1 })
  for at, one in copy before.items {
    before.replace(at, Item { ..one, is_mulched: one.is_equipment() })
  }

  var after = copy before
  apply(edit after, change)
  _ = clear_stale(edit after, before)
  for at, one in before.items {
    if not one.is_equipment() { continue }
    is_same = not (sticks_out(before, after, at) or sticks_out(after, before, at))
      and before.chart.depth_under(one) == after.chart.depth_under(after.items[at])
    expect after.items[at].is_mulched == is_same
  }
}

test "a piece can move and keep its tick, if its beds fill the yard or lie beyond it" {
  var yard = Plan("Tiny", 60, 60)
  yard.add(ticked(Item { ..slide, x: 30, y: 30, turn: each(0, 7, 9, 40) }))
  expect lost_by(yard, it => _ = it.move(0, Pose { ..it.items[0].pose(), x: 31 })).is_empty()
}
