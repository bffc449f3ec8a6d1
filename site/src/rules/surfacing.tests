import ./beds { Outline }
import ./depth { Chart }
import ./item { Item }
import ./samples { piece }
import ./zones { Footprint }

// Each depth and its area in square feet, in a yard that's 50 feet square.
fn square_feet(items: [Item], outline: Outline) -> List<(Int, Int)> {
  laid = beds.lay(items.map(one => Footprint(one)), Chart {}, outline)
  layers(laid, 600, 600).map(layer => (layer.depth, (layer.specks / square_inch + 72) / 144))
}

test "a 6 by 4 foot climber with 6 feet around it needs 18 by 16 feet" {
  expect square_feet([piece(:climber, 300, 300)], :square) == [(9, 288)]
}

test "cutting the corners saves four triangles" {
  // Each has legs of 6 × (2 - √2) feet, which makes 24.7 square feet in all.
  // That leaves 263.3, and an inch along the four cuts would add 1.7.
  expect square_feet([piece(:climber, 300, 300)], :snug) is [(9, 263..=265)]
}

test "a quarter turn doesn't change a piece's area" {
  turned = Item { ..piece(:climber, 300, 300), turn: each(1, 2, 3) * shape.quarter_turn }
  expect square_feet([turned], :square) == [(9, 288)]
}

test "turning a piece to a slant adds at most an inch along its 68 feet of edge" {
  turned = Item { ..piece(:climber, 300, 300), turn: each(1, 7, 40) }
  expect square_feet([turned], :square) is [(9, 288..=294)]
}

test "where two beds meet, the deeper one wins, whichever comes first" {
  (low, high) = (piece(:climber, 200, 300, height: 36), piece(:climber, 380, 300, height: 96))

  // They share a strip that's 3 by 16 feet.
  expect square_feet([low, high], :square) == [(6, 240), (12, 288)]
  expect square_feet([high, low], :square) == [(6, 240), (12, 288)]
}

test "one big bed fills the gap between pieces with the shallowest depth" {
  low = piece(:climber, 100, 300, around: 0, height: 36)
  high = piece(:climber, 340, 300, around: 0, height: 96)
  expect square_feet([low, high], :single) == [(6, 80), (12, 24)]
}

test "nothing is laid beyond the fence, or in a yard with no equipment" {
  expect square_feet([piece(:climber, 0, 0)], :square) == [(9, 72)]
  expect square_feet([Item(:tree, 300, 300)], each(Outline.snug, Outline.single)).is_empty()
}
