import ./beds
import ./samples { joined, piece, playset, slide, swing, tower, yard_with }
import ./survey { Survey }

fn playsets_in(yard: Plan) -> List<Text> { yard.items.map(one => one.playset?.title() else "") }

const dome = piece(:dome, 560, 200)
const seesaw = piece(:seesaw, 560, 260)

test "joined playsets merge, under the name of the one that was picked" {
  var yard = yard_with(joined([tower, slide]) + [dome, Item(:tree, 50, 50), seesaw, swing])
  yard.join(2, 4)
  expect playsets_in(yard) == ["Playset", "Playset", "Playset 2", "", "Playset 2", ""]
  yard.rename_playset(4, "Fort")
  yard.join(0, 5)
  expect playsets_in(yard) == ["Playset", "Playset", "Fort", "", "Fort", "Playset"]
  yard.join(1, 2)
  expect playsets_in(yard) == ["Fort", "Fort", "Fort", "", "Fort", "Fort"]
  expect yard.parts_of(4) == [0, 1, 2, 4, 5] and yard.parts_of(3) == [3]
}

test "two playsets with the same name stay separate" {
  var yard = yard_with(joined([tower, slide]) + [dome, seesaw])
  yard.join(2, 3)
  yard.rename_playset(2, "Playset")
  expect yard.parts_of(0) == [0, 1] and yard.parts_of(3) == [2, 3]
}

test "a last part becomes an ordinary piece" {
  var yard = yard_with(playset)
  yard.detach(2)
  expect playsets_in(yard) == ["Playset", "Playset", ""]
  if each(false, true) {
    yard.detach(1)
    expect yard.items == [tower, slide, swing]
  } else {
    yard.remove(0)
    expect yard.items == [slide, swing]
  }
}

test "joining changes no bed, bag or board" {
  var loose = yard_with([tower, slide, swing]), joined = yard_with(playset)
  loose.outline = each(beds.Outline.all)
  joined.outline = loose.outline
  (before, after) = (Survey(loose), Survey(joined))
  expect (after.beds, after.order) == (before.beds, before.order)
}

// Nothing is checked against the all-round space of its own playset.
test "a playset reads back, but not one that has a tree for a part" {
  yard = yard_with(joined([tower, slide]))
  expect json.try_decode<Plan>(json.encode(yard)) == yard
  expect json.try_decode<Plan>(json.encode(yard).replace("climber", "tree")) is none
}
