import ./beds { Outline }
import ./cutouts
import ./item { Kind }
import ./plan { Plan }
import ./samples { Drawn, Yard, piece, yard_with }
import ./survey { Survey }

// Its bed runs from 192 to 408 across, and from 144 to 336 down.
const climber = piece(:climber, 300, 240)

fn covered_among(items: [Item], outline: Outline = :square) -> List<Text> {
  Survey(yard_with(items, outline: outline, width: 600, length: 480)).covered
    .map(one => one.title())
}

test "a tree, a shed or off-limits ground is named once, however many beds cover it" {
  kind = each(Kind.all)
  expect covered_among([climber, piece(:swing, 300, 240), Item(kind, 300, 240)], each(Outline.all))
    == if kind is :tree | :shed | :off_limits { [Text(kind.label)] } else { [] }
}

test "a bed's side doesn't cover what it only touches" {
  (kind, outline) = (each(Kind.tree, Kind.shed, Kind.off_limits), each(Outline.all))
  touching = Item(kind, 408 + kind.width / 2, 240)
  expect covered_among([climber, touching], outline).is_empty()
  expect covered_among([climber, Item { ..touching, x: touching.x - 1 }], outline).size == 1
}

test "a bed's slanted side doesn't cover what it only touches" {
  // At 30°, 248 inches down the plan are 124 inches out from the side, which is 108 from the
  // center.
  slanted = Item { ..piece(:climber, 300, 100), length: 600, turn: 6 }
  touching = Item { ..Item(each(Kind.tree, Kind.shed), 300, 348), width: 32, turn: 6 }
  expect covered_among([slanted, touching]).is_empty()
  expect covered_among([slanted, Item { ..touching, width: 33 }]).size == 1
}

test "a bed's corner doesn't cover what it only touches" {
  // The corner at (408, 336) is 100 inches from the tree's center.
  tree = Item { ..Item(:tree, 488, 396), width: 200 }
  expect covered_among([climber, tree]).is_empty()
  expect covered_among([climber, Item { ..tree, width: 201 }]) == ["Tree"]
  expect covered_among([climber, Item(:shed, 456, 372)]).is_empty()
  expect covered_among([climber, Item(:shed, 455, 371)]) == ["Shed"]
}

test "a square corner covers what's beyond the zone, and a cut one may not" {
  shed = Item(:shed, 446, 362)
  expect covered_among([climber, shed], :square) == ["Shed"]
  expect covered_among([climber, shed], :snug).is_empty()
}

test "nothing is covered beyond the fence, where no mulch is counted" {
  // The shed's upper end slants over the bed, but only once both have left the yard.
  shed = Item { ..Item(:shed, 150, 0), width: 200, length: 4, turn: 63 }
  expect covered_among([piece(:climber, 300, 0), shed]).is_empty()
  expect covered_among([piece(:climber, 300, 100), Item { ..shed, y: 100 }]) == ["Shed"]
}

// The model cuts each item out of each bed, and places the item by plain trigonometry.

// An item's corners, once it has been grown by `margin` inches. A tree has 360 of them.
fn corners_of(one: Item, margin: F64) -> List<Spot> {
  center = Spot { x: F64(one.x), y: F64(one.y) }
  (across, along) = (F64(one.width) / 2.0 + margin, F64(one.length) / 2.0 + margin)
  if one.kind == :tree {
    return List.filled_by(360, degrees => center + toward(degrees) * across)
  }

  (right, down) = (toward(one.turn * 5) * across, toward(one.turn * 5 + 90) * along)
  [center - right - down, center + right - down, center + right + down, center - right + down]
}

fn toward(degrees: Int) -> Spot {
  Spot { x: F64(degrees).to_radians().cos(), y: F64(degrees).to_radians().sin() }
}

fn is_cut_into(corners: [Spot], laid: [Bed], yard: Plan) -> Bool {
  in_yard = cutouts.within(corners, shape.yard_walls(yard.width, yard.length))
  laid.any(bed => cutouts.area(cutouts.within(in_yard, bed.walls)) > 0.000_001)
}

type Fixture = Int where 0 <= it < 3

test "the items that a bed covers are those that the model finds, to a fiftieth of an inch" (
  drawn: Yard,
  outline: Outline,
  fixtures: [(Fixture, Drawn); 6],
) {
  kinds: List<Kind> = [:tree, :shed, :off_limits]
  var yard = drawn.plan(outline)
  for at, (fixture, one) in fixtures {
    yard.add(Item {
      ..Item(kinds[fixture], 2 * Int(one.x), 2 * Int(one.y)),
      name: "{at}",
      turn: one.turn,
      width: 1 + Int(one.width),
      length: 1 + Int(one.length),
    })
  }

  survey = Survey(yard)
  laid = survey.beds.filter(bed => {
    cutouts.area(cutouts.within(cutouts.yard(yard.width, yard.length), bed.walls)) > 0.01
  })

  for one in yard.items[drawn.pieces.size..] {
    count = survey.covered.count(other => other == one)
    if is_cut_into(corners_of(one, -0.02), laid, yard) { expect count == 1 }
    if not is_cut_into(corners_of(one, 0.02), laid, yard) { expect count == 0 }
  }
}
