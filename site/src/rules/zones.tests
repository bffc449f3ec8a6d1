import ./item { Extent, Figures, Inches, Kind }
import ./samples { piece }

// The left, top, right and bottom of a shape, in inches.
fn bounds(ground: Shape) -> List<Int> {
  edges = [
    -ground.reaches[shape.leftward],
    -ground.reaches[shape.upward],
    ground.reaches[shape.rightward],
    ground.reaches[shape.downward],
  ]
  edges.map(edge => edge / shape.scale)
}

fn zone_bounds(item: Item) -> List<List<Int>> {
  Footprint(item).zones.map(zone => bounds(zone.shape))
}

test "a climber has the same clear space on every side" {
  expect zone_bounds(piece(:climber, 300, 300)) == [[192, 204, 408, 396]]
  expect zone_bounds(piece(:dome, 300, 300, around: 10)) == [[248, 248, 352, 352]]
}

test "a swing's arc is as wide as its frame, and reaches both ways from the beam" {
  swing = piece(:swing, 300, 300)
  expect zone_bounds(swing) == [[174, 198, 426, 402], [246, 180, 354, 420]]
  expect zone_bounds(Item { ..swing, turn: shape.quarter_turn })
    == [[198, 174, 402, 426], [180, 246, 420, 354]]
}

test "a tire swing's arc is a circle" {
  arc = Footprint(piece(:tire_swing, 300, 300)).zones[1].shape
  expect arc == shape.circle(shape.Point { x: 300, y: 300 }, 240)
}

test "a slide's run-out starts at its foot, and turns with it" {
  slide = piece(:slide, 300, 300, around: 36, reach: 84)
  expect zone_bounds(slide)[1] == [252, 348, 348, 432]
  expect zone_bounds(Item { ..slide, turn: shape.quarter_turn })[1] == [168, 252, 252, 348]
  expect zone_bounds(Item { ..slide, turn: shape.half_turn })[1] == [252, 168, 348, 252]
}

test "a fixture has no zones" {
  expect zone_bounds(Item(:tree, 300, 300)).is_empty()
  expect bounds(Footprint(Item(:shed, 300, 300)).body) == [252, 264, 348, 336]
}

// The model below places things by plain trigonometry, and uses none of the arrows.

// The ground within `radius` of some corners, which are given as they lie before the item is
// turned.
data Patch { corners: List<(F64, F64)>, radius: F64 = 0.0 }

fn oblong(width: F64, back: F64, front: F64) -> Patch {
  half = width / 2.0
  Patch { corners: [(-half, back), (half, back), (half, front), (-half, front)] }
}

fn disk(radius: F64) -> Patch { Patch { corners: [(0.0, 0.0)], radius } }

// An item's body, followed by its zones.
fn patches_of(one: Item) -> List<Patch> {
  (width, half_length) = (F64(one.width), F64(one.length) / 2.0)
  (around, reach) = (F64(one.figures.around else 0), F64(one.figures.reach else 0))
  body = if one.kind is :dome | :tree {
    disk(width / 2.0)
  } else {
    oblong(width, -half_length, half_length)
  }

  clear = Patch { ..body, radius: body.radius + around }
  match one.kind {
    :swing => [body, clear, oblong(width, -reach, reach)]
    :tire_swing => [body, clear, disk(reach)]
    :slide => [body, clear, oblong(width + 2.0 * around, half_length, half_length + reach)]
    :climber | :dome | :seesaw => [body, clear]
    :tree | :fence | :shed | :off_limits | :sandbox | :table | :gate => [body]
  }
}

// How many inches a patch reaches in a direction, once it has been turned and placed with its item.
fn Patch.reach(self, one: Item, direction: Int) -> F64 {
  (turn, angle) = (F64(one.turn * 5).to_radians(), F64(direction * 5).to_radians())
  reaches = @corners.map(((across, down)) => {
    x = F64(one.x) + across * turn.cos() - down * turn.sin()
    y = F64(one.y) + across * turn.sin() + down * turn.cos()
    x * angle.cos() + y * angle.sin()
  })

  (reaches.max() else panic("a patch has a corner")) + @radius
}

// An arrow's parts are rounded by up to 1 in 100,000, so `error` grows with the distances.
fn expect_in_place(one: Item, error: F64) {
  footprint = Footprint(one)
  shapes = [footprint.body] + footprint.zones.map(zone => zone.shape)
  patches = patches_of(one)
  expect shapes.size == patches.size
  for at, patch in patches {
    for direction, reach in shapes[at].reaches {
      expect (F64(reach) / F64(shape.scale)).is_near(patch.reach(one, direction), error)
    }
  }
}

test "every kind is the right shape in the right place, at every turn" {
  one = Item { ..piece(each(Kind.all), 301, 177, around: 35, reach: 83), width: 25, length: 97 }
  for turn in 0..shape.directions {
    expect_in_place(Item { ..one, turn: shape.Direction(turn) }, 0.01)
  }
}

test "an item of any size is the right shape in the right place, anywhere" (
  kind: Kind,
  x: Inches,
  y: Inches,
  turn: shape.Direction,
  width: Extent,
  length: Extent,
  figures: Figures,
) {
  expect_in_place(Item { ..Item(kind, x, y), turn, width, length, figures }, 0.125)
}
