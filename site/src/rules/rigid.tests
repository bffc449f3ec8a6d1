import json
import random
import ./checks
import ./item { Pose }
import ./plan { Plan }
import ./samples { Drawn, complaints, joined, playset, swing, tower, warnings_in, yard_with }

fn poses(yard: Plan) -> List<(Int, Int, Int)> {
  yard.items.map(one => (Int(one.x), Int(one.y), one.turn * 5))
}

fn turn(edit yard: Plan, at: Size, steps: Int) {
  pose = yard.items[at].pose()
  expect yard.move(at, Pose { ..pose, turn: shape.turned(pose.turn, steps) })
}

fn turned_playset(steps: Int) -> Plan {
  var yard = yard_with(playset)
  turn(edit yard, 0, steps)
  yard
}

test "a playset turns about the selected part's center" {
  expect poses(turned_playset(shape.quarter_turn))
    == [(240, 240, 90), (168, 240, 90), (240, 318, 90)]

  var yard = turned_playset(0)
  turn(edit yard, 2, shape.quarter_turn)
  expect poses(yard) == [(318, 162, 90), (246, 162, 90), (318, 240, 90)]
}

test "a playset passes through a full turn, at the nearest inch, and ends where it began" {
  var yard = turned_playset(0)
  for step in 1..=72 {
    turn(edit yard, 0, 1)
    yard = json.decode<Plan>(json.encode(yard))
    expect complaints(yard).is_empty()

    angle = F64(step * 5).to_radians()
    expect F64(yard.items[2].x).is_near(240.0 + 78.0 * angle.cos(), 0.501)
    expect F64(yard.items[2].y).is_near(240.0 + 78.0 * angle.sin(), 0.501)
  }

  expect yard == turned_playset(0)
}

test "the yard's edge stops the whole playset, and a turn beside it moves the whole in" {
  var yard = turned_playset(0)
  expect yard.move(0, Pose { x: 5000, y: -40, turn: 0 })
  expect poses(yard) == [(642, 0, 0), (642, 72, 0), (720, 0, 0)]
  turn(edit yard, 0, -shape.quarter_turn)
  expect poses(yard) == [(642, 78, 270), (714, 78, 270), (642, 0, 270)]
}

test "a turn that the yard can't hold is refused" {
  var yard = yard_with(joined([tower, Item { ..tower, y: 316 }]), width: 75)
  before = copy yard
  expect not yard.move(0, Pose { x: 0, y: 240, turn: shape.quarter_turn }) and yard == before
}

test "a smaller yard brings each playset in whole, or else is refused" {
  var yard = yard_with(playset + [Item(:tree, 250, 100)])
  expect yard.resize(78, 300)
  expect poses(yard) == [(0, 228, 0), (0, 300, 0), (78, 228, 0), (78, 100, 0)]

  before = copy yard
  expect not yard.resize(77, 300) and not yard.resize(720, 71) and yard == before
}

test "at a slant, moving one part leaves the others' shape alone, and can be taken back" {
  var yard = turned_playset(each(1..shape.quarter_turn))
  pose = yard.items[1].pose()
  (away_x, away_y) = ((pose.x - 240) / 4, (pose.y - 240) / 4)
  yard.move_alone(1, Pose { ..pose, x: pose.x + away_x, y: pose.y + away_y })
  expect complaints(yard).size == 1 and complaints(yard)[0].contains("has come apart")
  yard.move_alone(1, pose)
  turn(edit yard, 0, -pose.turn)
  expect yard == turned_playset(0)
}

test "two playsets that are merged at different slants each keep their shape" {
  var yard = turned_playset(7)
  for one in [tower, swing] { yard.add(Item { ..one, x: one.x + 200 }) }
  yard.join(3, 4)
  turn(edit yard, 3, 11)
  before = poses(yard)
  yard.join(0, 3)
  expect poses(yard) == before
  expect not complaints(yard).any(text => text.contains("Tower stands in"))

  turn(edit yard, 3, -11)
  expect poses(yard)[3..] == [(440, 240, 0), (518, 240, 0)]
  turn(edit yard, 0, 4)
  (x, y, _) = poses(yard)[0]
  expect poses(yard)[..3] == [(x, y, 0), (x, y + 72, 0), (x + 78, y, 0)]
}

test "a part that was joined at a slant can be made to touch, once they're all square" {
  var yard = turned_playset(each(1..shape.quarter_turn))
  yard.detach(2)
  yard.join(2, 0)
  turn(edit yard, 0, -yard.items[0].turn)
  yard.move_alone(2, swing.pose())
  expect yard == turned_playset(0)
}

test "a file can't round a part by an inch or more" {
  saved = json.encode(turned_playset(6))
  first = "{turned_playset(6).items[2].rounding[0]}"
  expect json.try_decode<Plan>(saved.replace("[{first},", "[99999,")) is not none
  expect json.try_decode<Plan>(saved.replace("[{first},", "[100000,")) is none
}

data Push { part: u8, x: u8, y: u8, turn: Direction }

fn own_warnings(yard: Plan) -> List<List<checks.Warning>> {
  warnings_in(yard).map(found => found.filter(one => one.is_between_parts()))
}

test "no moves or turns, about any parts, change a playset's shape or its own warnings" (
  drawn: [Drawn; 3],
  pushes: [Push; 5],
) {
  var yard = yard_with(joined(drawn.map(one => one.part())))
  before = copy yard
  for push in pushes {
    expect yard.move(push.part % 3, Pose {
      x: 3 * Int(push.x),
      y: 3 * Int(push.y),
      turn: push.turn,
    })

    expect own_warnings(yard) == own_warnings(before)
  }

  expect yard.move(0, before.items[0].pose())
  expect yard == before
}

// A turn would be refused if what's rounded off ever came to an inch.
test "rounding doesn't build up, though parts are moved alone between turns" {
  var yard = turned_playset(0), rng = random.new(1)
  for _ in 0..1000 {
    at = Size(rng.below(3))

    // It stays near another part, so that the yard has room for every turn.
    near = yard.items[(at + 1) % 3]
    (x, y) = (near.x + rng.below(201) - 100, near.y + rng.below(201) - 100)
    yard.move_alone(at, Pose { x, y, turn: yard.items[at].turn })
    turn(edit yard, Size(rng.below(3)), 1 + rng.below(71))
    expect yard.items.all(part => part.rounding.all(over => over.abs() < 80_000))
  }
}
