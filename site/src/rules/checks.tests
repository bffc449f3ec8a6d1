import ./item { Kind }
import ./plan { Plan }
import ./samples { next_door, piece, warnings_in, yard_with }

// This is 100 feet square, so that its edges are out of the way.
fn large_yard(items: [Item]) -> Plan { yard_with(items, width: 1200, length: 1200) }

test "two zones may overlap only if both are shareable" {
  (first, second) = (each(false, true), each(false, true))
  found = warnings_in(large_yard([
    piece(:climber, 300, 300, is_shareable: first),
    piece(:climber, 480, 300, is_shareable: second),
  ]))
  if first and second {
    expect found == [[], []]
  } else {
    expect found == [[:overlap(1)], [:overlap(0)]]
  }
}

test "zones that only touch are fine, and an inch closer isn't" {
  expect warnings_in(large_yard([piece(:climber, 300, 300), piece(:climber, 516, 300)])) == [[], []]
  expect warnings_in(large_yard([piece(:climber, 300, 300), piece(:climber, 515, 300)]))[0]
    == [:overlap(1)]
}

test "a shared zone still can't have the other piece standing in it" {
  found = warnings_in(large_yard([
    piece(:climber, 300, 300, is_shareable: true),
    piece(:climber, 430, 300, around: 36, is_shareable: true),
  ]))
  expect found == [[:obstructed(1)], []]
}

test "an arc or a run-out is never shared, though the space beside it may be" {
  mover = piece(each(Kind.swing, Kind.slide), 300, 300, reach: 180, is_shareable: true)
  expect warnings_in(large_yard([
    mover,
    piece(:climber, 300, 560, around: 72, is_shareable: true),
  ]))[1] == [:overlap(0)]
  expect warnings_in(large_yard([mover, piece(:climber, 470, 200, is_shareable: true)])) == [[], []]
}

test "a zone has to clear trees and the yard's edge" {
  expect warnings_in(large_yard([piece(:climber, 300, 300), Item(:tree, 443, 300)]))
    == [[:obstructed(1)], []]
  expect warnings_in(large_yard([piece(:climber, 300, 300), Item(:tree, 444, 300)])) == [[], []]
  expect warnings_in(large_yard([piece(:climber, 107, 300)])) == [[:past_the_fence]]
  expect warnings_in(large_yard([piece(:climber, 108, 300)])) == [[]]
}

test "a zone may touch off-limits ground, but not reach into it or lie in it" {
  for x in [360, 133] {
    expect warnings_in(large_yard([
      piece(:climber, x, 180, is_shareable: each(false, true)),
      next_door,
    ])) == [[:obstructed(1)], []]
  }

  expect warnings_in(large_yard([piece(:climber, 132, 180), next_door])) == [[], []]
}

test "an arc or a run-out has to clear off-limits ground too, however that's turned" {
  // Each of these ends at y = 480, well beyond its piece's all-round space.
  mover = each(
    piece(:swing, 600, 300, reach: 180),
    piece(:tire_swing, 600, 300, reach: 180),
    piece(:slide, 600, 300, reach: 132),
  )
  ground = Item { ..Item(:off_limits, 600, 500), width: 40, length: 300, turn: shape.quarter_turn }
  expect warnings_in(large_yard([mover, ground])) == [[], []]
  expect warnings_in(large_yard([mover, Item { ..ground, y: 499 }])) == [[:obstructed(1)], []]
  expect warnings_in(large_yard([mover, Item { ..ground, turn: 19 }])) == [[:obstructed(1)], []]
}

test "nobody runs to off-limits ground, and it doesn't stop a run" {
  (swing, gate) = (piece(:swing, 600, 600), Item(:gate, 100, 600))
  expect warnings_in(large_yard([swing, gate, Item(:off_limits, 1000, 600)])) == [[], [], []]
  expect warnings_in(large_yard([
    swing,
    gate,
    Item(:sandbox, 1000, 600),
    Item(:off_limits, 300, 600),
  ])) == [[:crossed(1, 2)], [], [], []]
}

test "a new piece is missing every figure that its kind needs" {
  expect warnings_in(large_yard([Item(:slide, 300, 300)]))
    == [[:missing(:height), :missing(:around), :missing(:reach)]]
  expect warnings_in(large_yard([Item(:dome, 300, 300)]))
    == [[:missing(:height), :missing(:around)]]
  expect warnings_in(large_yard([Item(:shed, 300, 300)])) == [[]]
}

test "a piece that's taller than the chart needs a depth of its own" {
  var tower = piece(:climber, 300, 300, height: 121)
  expect warnings_in(large_yard([tower])) == [[:off_the_chart]]
  tower.figures.depth = 15
  expect warnings_in(large_yard([tower])) == [[]]
}

test "a run between two attractions mustn't cross an arc" {
  swing = piece(:swing, 600, 600)
  gate = Item(:gate, 100, 710)
  expect warnings_in(large_yard([swing, gate, piece(:dome, 1000, 710)]))
    == [[:crossed(1, 2)], [], []]

  // This run passes just beyond the arc's end, and nobody runs to a tree.
  expect warnings_in(large_yard([swing, gate, piece(:dome, 1000, 740)])) == [[], [], []]
  expect warnings_in(large_yard([swing, gate, Item(:tree, 1000, 710)])) == [[], [], []]
}

test "a run to one swing counts if it crosses another" {
  found = warnings_in(large_yard([
    Item(:gate, 50, 600), piece(:swing, 400, 600), piece(:swing, 800, 600),
  ]))
  expect found == [[], [:crossed(0, 2)], []]
}
