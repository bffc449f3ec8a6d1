fn at(x: Int, y: Int) -> Point { Point { x, y } }

test "each arrow points the way that its direction says" {
  direction = each(0..directions)
  angle = F64(direction * degrees_per_turn).to_radians()
  expect F64(arrow(direction).x).is_near(angle.cos() * F64(scale), 1.0)
  expect F64(arrow(direction).y).is_near(angle.sin() * F64(scale), 1.0)
}

test "boxes that only touch don't overlap" {
  left = box(at(50, 50), 0, 20, 40)
  expect not left.overlaps(box(at(70, 50), 0, 20, 40))
  expect left.overlaps(box(at(69, 50), 0, 20, 40))
}

test "a quarter turn swaps a box's width and length" {
  expect box(at(5, 9), quarter_turn, 20, 41) == box(at(5, 9), 0, 41, 20)
}

test "a grown box has round corners" {
  zone = box(at(0, 0), 0, 20, 20).grown(50)

  // The corner is at (10, 10), and (40, 50) is 50 inches from it.
  expect zone.overlaps(circle(at(40, 50), 2))
  expect not zone.overlaps(circle(at(42, 52), 2))
}

test "a shape is within a yard up to its very edge" {
  expect circle(at(10, 15), 20).is_within(20, 25)
  for center in [at(9, 15), at(11, 15), at(10, 9), at(10, 16)] {
    expect not circle(center, 20).is_within(20, 25)
  }
}

test "a run crosses what lies between its ends, and nothing beyond them" {
  arc = box(at(100, 0), 0, 20, 40)
  expect arc.is_crossed(at(0, 0), at(200, 0)) and arc.is_crossed(at(0, 0), at(91, 0))
  expect not arc.is_crossed(at(0, 0), at(89, 0))
  expect arc.is_crossed(at(0, 19), at(200, 19)) and not arc.is_crossed(at(0, 21), at(200, 21))
}

// The model measures from a circle's center to the nearest point of a box, by plain trigonometry.
test "overlaps agree with measured distances" (
  x: i8,
  y: i8,
  turn: Direction,
  width: u8,
  length: u8,
  clearance: u8,
) {
  angle = F64(turn * degrees_per_turn).to_radians()
  across = (F64(x) * angle.cos() + F64(y) * angle.sin()).abs() - F64(width) / 2.0
  along = (F64(y) * angle.cos() - F64(x) * angle.sin()).abs() - F64(length) / 2.0
  gap = max(across, 0.0).hypot(max(along, 0.0)) - F64(clearance) - 5.0

  overlaps = box(at(0, 0), turn, width, length).grown(clearance).overlaps(circle(at(x, y), 10))
  if gap < -0.01 { expect overlaps }
  if gap > 0.3 { expect not overlaps }
}
