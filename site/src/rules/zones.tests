import ./samples { piece }

// The left, top, right and bottom of a shape, in inches.
fn bounds(ground: Shape) -> List<Int> {
  edges = [-ground.reaches[36], -ground.reaches[54], ground.reaches[0], ground.reaches[18]]
  edges.map(edge => edge / shape.scale)
}

fn zone_bounds(item: Item) -> List<List<Int>> {
  Footprint(item).zones.map(zone => bounds(zone.shape))
}

test "a climber has the same clear space on every side" {
  expect zone_bounds(piece(:climber, 300, 300)) == [[192, 204, 408, 396]]
  expect zone_bounds(piece(:dome, 300, 300, around: 10)) == [[248, 248, 352, 352]]
}

test "a swing's arc is as wide as its frame, and reaches both ways from the beam" {
  swing = piece(:swing, 300, 300)
  expect zone_bounds(swing) == [[174, 198, 426, 402], [246, 180, 354, 420]]
  expect zone_bounds(Item { ..swing, turn: 18 }) == [[198, 174, 402, 426], [180, 246, 420, 354]]
}

test "a tire swing's arc is a circle" {
  arc = Footprint(piece(:tire_swing, 300, 300)).zones[1].shape
  expect arc == shape.circle(shape.Point { x: 300, y: 300 }, 240)
}

test "a slide's run-out starts at its foot, and turns with it" {
  slide = piece(:slide, 300, 300, around: 36, reach: 84)
  expect zone_bounds(slide)[1] == [252, 348, 348, 432]
  expect zone_bounds(Item { ..slide, turn: 18 })[1] == [168, 252, 252, 348]
  expect zone_bounds(Item { ..slide, turn: 36 })[1] == [252, 168, 348, 252]
}

test "a fixture has no zones" {
  expect zone_bounds(Item(:tree, 300, 300)).is_empty()
  expect bounds(Footprint(Item(:shed, 300, 300)).body) == [252, 264, 348, 336]
}
