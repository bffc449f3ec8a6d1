// Adding, copying, moving and removing pieces.
import test_tabs { css, open_tab }
import ../rules/item { Item, Kind }
import ../rules/samples { joined, next_door, piece, playset, red, slide, ticked, tower, yard_with }
import ../steps {
  drag, enter, mulch_box, notices, on_map, open_plan, open_yard, place_of, places_of_parts, point,
  totals, verdict, warnings,
}

with test_tabs

test "a new playset has eight missing figures, and no other warning" {
  tab = open_yard([])
  tab.click("Add playset")
  expect places_of_parts(tab) == ["(360 300) (0)", "(360 372) (0)", "(438 300) (0)"]
  expect tab.value("Name of the playset") == "Playset" and tab.value("Width") == "4 ft"
  expect warnings(tab).size == 8 and warnings(tab).all(text => text.ends_with(" is missing."))
  expect verdict(tab) == "1 of 1 piece needs attention"
  tab.click("Undo")
  expect verdict(tab) == "No equipment yet"
}

test "a playset is added or copied to a plan of 37 items, but not to one of 38" {
  (trees, control) = (each(34, 35), each("Add playset", "Duplicate"))
  tab = open_yard(playset + List.filled(trees, Item(:tree, 40, 560)))
  tab.click("Edit Playset")
  tab.click(control)
  notice =
    "A plan can hold 40 items, and each of a playset's parts is one. Make room for 3 to add it."
  expect (tab.count(css(".movable")), tab.is_visible(notice))
    == if trees == 34 { (40, false) } else { (38, true) }
}

test "a playset is added whole to a yard that only just holds its centers, or not at all" {
  width = each(77, 78)
  tab = open_yard([], width: width, length: 72)
  tab.click("Add playset")
  if width == 78 {
    expect places_of_parts(tab) == ["(0 0) (0)", "(0 72) (0)", "(78 0) (0)"]
  } else {
    expect tab.is_visible("The yard is too small for a playset.") and tab.is_disabled("Undo")
  }
}

test "copies are numbered, and the keys then act on the copy" {
  tab = open_tab("/")
  tab.click(on_map("Seesaw"))
  tab.press("d")
  tab.press("d")
  tab.press("delete")
  expect tab.is_visible("Removed Seesaw 3. Undo brings it back.")
  expect tab.is_visible("Edit Seesaw") and tab.is_visible("Edit Seesaw 2")
}

test "a copy is a separate playset, in the same shape, and one undo takes it away" {
  set_time_limit(2m)
  tab = open_yard(playset)
  tab.focus(on_map("Swing"))
  tab.press("r")
  tab.click("Duplicate")
  expect tab.count(css(".movable")) == 6 and verdict(tab).contains(" 2 pieces ")

  // Squared up, its parts touch as the first one's did.
  places = places_of_parts(tab)
  while not place_of(tab, "Tower 2").ends_with("rotate(0)") { tab.press("r") }
  enter(tab, "From the left", "40")
  enter(tab, "From the top", "30")
  expect ["Slide 2", "Swing 2"].map(name => place_of(tab, name))
    == ["translate(480 432) rotate(0)", "translate(558 360) rotate(0)"]
  expect places_of_parts(tab) == places
  tab.click("All pieces")
  expect tab.texts(css(".playset > .item-row strong")) == ["Playset", "Playset 2"]

  tab.click("Edit Playset 2")
  tab.click("Duplicate")
  expect tab.count(css(".movable")) == 9
  tab.click("Undo")
  expect tab.count(css(".movable")) == 6
}

test "a duplicate that has no clear spot is added unticked, with a notice, as one step to undo" {
  original = ticked(Item { ..red, x: 120, y: 120 })
  tab = open_yard([original], outline: :square, width: 240, length: 240)
  tab.click("Edit Red")
  tab.click("Duplicate")
  expect place_of(tab, "Red 2") == place_of(tab, "Red")
  expect notices(tab) == ["No clear spot was found for Red 2, so it's on top of Red."]
  expect tab.value("Name") == "Red 2" and not tab.is_checked(mulch_box)
  expect verdict(tab) == "2 of 2 pieces need attention"
  expect totals(tab)[1..3] == ["0 bags", "16 boards"]

  tab.click("Undo")
  tab.click("Edit Red")
  expect verdict(tab) == "The piece passes" and tab.is_checked(mulch_box)
}

test "a duplicate in a full plan changes nothing, and has just the notice that it's full" {
  tab = open_yard([red] + List.filled(39, Item(:tree, 660, 540)), outline: :square)
  tab.click("Edit Red")
  tab.click("Duplicate")
  expect notices(tab) == ["A plan can hold 40 items. Remove one to add another."]
  expect tab.count(css(".movable")) == 40 and tab.is_disabled("Undo")
}

// The small yard can't hold two of anything, and the large one has room to spare.
test "a copy of anything is either drawn elsewhere, or has a notice that names it" {
  set_time_limit(3m)
  is_cramped = each(true, false)
  side = if is_cramped { 60 } else { 1200 }
  original = Item {
    ..piece(each(Kind.all), side / 2, side / 2),
    name: "Old",
    width: 48,
    length: 48,
  }

  tab = open_yard([original], width: side, length: side)
  tab.click("Edit Old")
  tab.click("Duplicate")
  expect tab.count(css(".movable")) == 2
  expect (place_of(tab, "Old 2") == place_of(tab, "Old")) == is_cramped
  expect tab.screen().contains("No clear spot was found for Old 2,") == is_cramped
}

test "a playset's copy with no clear spot has a notice, whichever part is selected" {
  is_cramped = each(true, false)
  var saved = yard_with(joined([tower, slide]))
  if is_cramped { expect saved.resize(360, 480) }
  tab = open_plan(saved)
  tab.click(each("Edit Tower", "Edit Slide"))
  tab.click("Duplicate")
  expect (place_of(tab, "Slide 2") == place_of(tab, "Slide")) == is_cramped
  expect tab.is_visible("No clear spot was found for Playset 2, so it's on top of Playset.")
    == is_cramped
}

const parts_at_first: List<Text> = ["(240 240) (0)", "(240 312) (0)", "(318 240) (0)"]

test "a playset stops whole at the yard's edge, and comes in whole with a smaller yard" {
  tab = open_yard(playset)
  drag(tab, (240, 240), (740, 240))
  expect places_of_parts(tab) == ["(642 240) (0)", "(642 312) (0)", "(720 240) (0)"]

  tab.click("Yard")
  enter(tab, "Yard, left to right", "25")
  narrowed: List<Text> = ["(222 240) (0)", "(222 312) (0)", "(300 240) (0)"]
  expect places_of_parts(tab) == narrowed

  enter(tab, "Yard, left to right", "6")
  expect tab.is_visible("Not changed. A yard of that size is too small for a playset that's in it.")
  expect places_of_parts(tab) == narrowed and tab.value("Yard, left to right") == "25 ft"
  for _ in 0..2 { tab.click("Undo") }
  expect places_of_parts(tab) == parts_at_first and tab.is_disabled("Undo")
}

test "the handle, the keys and the place fields act on a whole playset" {
  tab = open_yard(playset)
  tab.click(on_map("Tower"))
  expect tab.count(css(".carried")) == 2
  tab.hover(css(".handle"))
  tab.pointer_down()
  for y in [100, 170, 240] { point(tab, 400, y) }
  tab.pointer_up()
  expect places_of_parts(tab) == ["(240 240) (90)", "(168 240) (90)", "(240 318) (90)"]

  tab.press("right")
  enter(tab, "From the top", "50")
  expect places_of_parts(tab) == ["(246 522) (90)", "(174 522) (90)", "(246 600) (90)"]
  expect tab.value("From the top") == "43 ft 6 in"
  for _ in 0..3 { tab.click("Undo") }
  expect places_of_parts(tab) == parts_at_first and tab.is_disabled("Undo")
}

test "a playset turns about a round part too, unless the yard has no room for it" {
  tab = open_yard(joined([piece(:dome, 30, 240), Item { ..tower, x: 30, y: 306 }]), width: 60)
  tab.click("Edit Dome")
  for _ in 0..5 { tab.click("Turn left") }
  expect place_of(tab, "Dome") == "translate(3 240) rotate(300)"
  expect place_of(tab, "Tower") == "translate(60 273) rotate(300)"
  expect tab.is_visible("Playset doesn't fit in the yard at that turn.")
}

test "a piece on off-limits ground passes once it's been moved to just touch it" {
  tab = open_yard([piece(:climber, 360, 180, height: 48), next_door], width: 480, length: 360)
  tab.click("Edit Climber")
  tab.click("Find a clear spot")
  expect verdict(tab) == "The piece passes" and tab.value("From the left") == "12 ft"

  tab.click("Undo")
  enter(tab, "From the left", "11 ft 1 in")
  expect warnings(tab) == ["Its clear space reaches into off-limits ground: Next door."]
  expect tab.count(css(".clash")) == 1
  enter(tab, "From the left", "11 ft")
  expect verdict(tab) == "The piece passes" and tab.count(css(".clash")) == 0
}

test "a piece that fits nowhere stays put, and the page says so" {
  tab = open_tab("/")
  tab.click("Edit Seesaw")
  enter(tab, "Clear space all round", "30")
  tab.click("Find a clear spot")
  expect tab.is_visible("No clear spot was found. Try moving something else first.")
  expect place_of(tab, "Seesaw") == "translate(264 288) rotate(0)"
}

test "a playset is moved clear of a tree in its slide's run-out, and fails on a run-out of 0" {
  tree = Item { ..Item(:tree, 162, 432), name: "Birch", width: 24 }
  tab = open_yard(playset + [tree])
  tab.click("Edit Tower")
  expect tab.texts(css(".to-mend :is(b, li)")) == ["Slide", "Birch stands in its clear space."]
  tab.click("Find a clear spot")
  expect verdict(tab) == "The piece passes"

  // A half turn is enough, so the selected part stays where it is.
  expect places_of_parts(tab) == ["(240 240) (180)", "(240 168) (180)", "(162 240) (180)"]

  tab.click(on_map("Slide"))
  enter(tab, "Run-out", "0")
  expect verdict(tab) == "1 of 1 piece needs attention" and tab.is_visible("Each family, so far")
}

test "a removed piece comes back with an undo, and a second Delete removes nothing" {
  tab = open_tab("/")
  tab.click(on_map("Seesaw"))
  tab.press("delete")
  tab.press("delete")
  expect verdict(tab) == "2 of 4 pieces need attention" and tab.count(css(".movable")) == 8
  tab.press("ctrl+z")
  expect verdict(tab) == "4 of 5 pieces need attention"
}

test "removing all but one part leaves an ordinary piece" {
  tab = open_yard(playset)
  for name in ["Tower", "Swing"] {
    expect tab.count(css(".playset")) == 1
    tab.click("Edit {name}")
    tab.click("Remove part")
  }

  expect tab.count(css(".playset")) == 0 and tab.texts(css(".checklist strong")) == ["Slide"]
  expect verdict(tab) == "The piece passes"
}

test "a playset that comes apart when its first part is removed has the warning under its name" {
  tab = open_yard(playset, outline: :square)
  tab.click("Edit Tower")
  tab.click("Remove part")
  warning = "Playset has come apart. Its parts have to connect, with gaps of 6 in or less."
  expect tab.texts(css(".playset > .item-row :is(strong, small)")) == ["Playset", "2 parts"]
  expect warnings(tab) == [warning] and tab.texts(css(".playset > .warnings li")) == [warning]

  tab.click("Build sheet")
  expect tab.texts(css(".outstanding :is(strong, b, li)")) == ["Playset", warning]
  tab.click("Close")
  tab.click("Undo")
  expect verdict(tab) == "The piece passes"
}
