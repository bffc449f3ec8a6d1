import ./item { Figures, Item }
import ./samples { complaints, joined, piece, playset, slide, swing, tower, yard_with }

const come_apart: List<Text> = [
  "Playset has come apart. Its parts have to connect, with gaps of 6 in or less.",
]

test "three pieces have 12 warnings, and none once they're joined" {
  expect complaints(yard_with([tower, slide, swing])).size == 12
  expect complaints(yard_with(playset)).is_empty()
}

test "a swing may be from touching the tower to 6 inches off it" {
  found = [317, 318, 324, 325].map(x => complaints(yard_with(joined([
    tower,
    slide,
    Item { ..swing, x },
  ]))))
  expect found == [["Tower stands in Swing's arc."], [], [], come_apart]
}

test "a slide and its lane may touch an arc, but not reach into it" {
  expect complaints(yard_with(joined([tower, Item { ..slide, x: 252 }, swing]))).is_empty()
  expect complaints(yard_with(joined([tower, Item { ..slide, x: 253 }, swing])))
    == ["Slide's lane overlaps Swing's arc.", "Slide stands in Swing's arc."]
  expect complaints(yard_with(joined([
    tower,
    Item { ..slide, x: 216, y: 282, turn: 3 * shape.quarter_turn },
    swing,
  ]))) == ["Slide's lane overlaps Swing's arc."]
}

test "a part may stand in a run-out, but not in its lane" {
  beside = Item { ..piece(:climber, 204, 380), width: 48 }
  expect complaints(yard_with(joined([tower, slide, beside]))).is_empty()
  expect complaints(yard_with(joined([tower, slide, Item { ..beside, x: 205 }])))
    == ["Climber stands in Slide's lane."]
}

test "two arcs of a playset may not overlap, even if both parts are shareable" {
  shared = Item { ..swing, is_shareable: true }
  tire = piece(:tire_swing, 432, 240, reach: 60, is_shareable: true)
  expect complaints(yard_with(joined([shared, tire]))).is_empty()
  expect complaints(yard_with(joined([
    shared,
    piece(:tire_swing, 432, 240, reach: 61, is_shareable: true),
  ]))) == ["Swing's arc overlaps Tire swing's arc.", "Swing stands in Tire swing's arc."]
}

test "every part has to be reached, in any order, and not just be next to another" {
  row = [100, 262, 208, 154].map(x => Item { ..tower, x })
  expect complaints(yard_with(joined(row))).is_empty()
  expect complaints(yard_with(joined([100, 263, 209, 154].map(x => Item { ..tower, x }))))
    == come_apart

  // A piece that isn't joined is no bridge.
  expect complaints(yard_with(joined(row[..3]) + row[3..])).has(come_apart[0])
}

test "a gap between two corners is measured straight across" {
  expect complaints(yard_with(joined([tower, Item { ..tower, x: 292, y: 292 }]))).is_empty()
  expect complaints(yard_with(joined([tower, Item { ..tower, x: 293, y: 292 }]))) == come_apart
}

test "each part is checked against everything else, with its full run-out" {
  tree = Item { ..Item(:tree, 162, 432), width: 24 }
  expect complaints(yard_with(playset + [tree])) == ["Tree stands in its clear space."]
  expect complaints(yard_with(joined([
    tower,
    Item { ..swing, figures: Figures { height: 84, reach: 241 } },
  ]))) == ["Clear space all round is missing.", "Its clear space goes past the edge of the yard."]
}

test "a run to a playset's tower or slide counts against its arcs, and one to its swings doesn't" {
  expect complaints(yard_with(playset + [Item(:gate, 600, 240)])) == [
    "The run between Tower and Gate crosses its arc.",
    "The run between Slide and Gate crosses its arc.",
  ]

  gate = Item(:gate, 60, 240)
  expect complaints(yard_with(playset + [gate])).is_empty()
  for second in [Item { ..swing, x: 426 }, piece(:tire_swing, 432, 240, reach: 60)] {
    expect complaints(yard_with(joined([tower, slide, swing, second]) + [gate])).is_empty()
  }
}

test "a run between two parts doesn't count against their own arcs, but does against another's" {
  beyond = Item { ..tower, name: "Deck", x: 396 }
  expect complaints(yard_with(joined([tower, swing, beyond]))).is_empty()
  expect complaints(yard_with(joined([tower, beyond]) + [swing]))
    .has("The run between Tower and Deck crosses its arc.")
}
