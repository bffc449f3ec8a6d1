import test_tabs { css, open_tab, role }
import ../rules/samples { joined, next_door, piece, red, slide, tower, yard_with }
import ../steps { drag, enter, on_map, open_plan, open_yard, place_of, verdict, warnings }

with test_tabs

test "a new piece passes only once every figure is in, and stops when one is cleared" {
  tab = open_tab("/")
  tab.click("Add slide")
  enter(tab, "From the left", "28")
  enter(tab, "From the top", "36")
  enter(tab, "Ladder to foot", "5")
  expect warnings(tab).size == 3 and tab.value("Fall height") == ""
  enter(tab, "Fall height", "1.2 m")
  enter(tab, "Clear space all round", "2")
  expect warnings(tab) == ["Run-out is missing."]
  enter(tab, "Run-out", `3' 6"`)
  expect tab.texts(css(".inspector .badge")) == ["Passes"]
  expect (tab.value("Fall height"), tab.value("Run-out")) == ("4 ft", "3 ft 6 in")

  enter(tab, "Clear space all round", " ")
  expect tab.texts(css(".inspector .badge")) == ["Not yet"]
}

test "a swing doesn't pass with 0 typed for its clear space and its arc" {
  tab = open_yard([])
  tab.click("Add swing")
  expect place_of(tab, "Swing") == "translate(360 300) rotate(0)"
  enter(tab, "Fall height", "8")
  enter(tab, "Clear space all round", "0")
  enter(tab, "Swing arc", "0")
  expect tab.texts(css(".inspector .badge")) == ["Not yet"]
  expect warnings(tab) == ["Clear space all round is missing.", "Swing arc is missing."]
  expect not tab.screen().contains("than the usual") and tab.is_visible("Each family, so far")
}

test "a length that can't be used changes nothing, and says why" {
  tab = open_tab("/")
  tab.click("Edit Swings")
  enter(tab, "Swing arc", "twelve")
  expect tab.texts(css("aside [role=alert]"))
    == ["Not changed. Write a length such as 6 ft 3 in, 75 in or 1.9 m."]
  enter(tab, "Swing arc", "500")
  expect tab.texts(css("aside [role=alert]")) == ["Not changed. It has to be from 0 ft to 200 ft."]
  enter(tab, "Along the beam", each("", "0"))
  expect (tab.value("Swing arc"), tab.value("Along the beam")) == ("12 ft", "9 ft")
  expect tab.is_disabled("Undo")
}

test "a refused figure is reported, though the click that leaves it closes its panel" {
  tab = open_tab("/")
  tab.click("Edit Climbing dome")
  tab.type("Clear space all round", "8 ft (2.4 m)")
  tab.click("All pieces")
  expect tab.is_visible(
    "Clear space all round: Not changed. Write a length such as 6 ft 3 in, 75 in or 1.9 m."
  )
}

test "a length can be copied as the instructions print it" {
  tab = open_tab("/")
  tab.click("Edit Toddler cube")
  for (typed, shown) in [
    ("72 in.", "6 ft"),
    ("6 ft. 3 in.", "6 ft 3 in"),
    (`6'-3"`, "6 ft 3 in"),
    (`74-1/2"`, "6 ft 3 in"),
    (`6'-2-1/2"`, "6 ft 3 in"),
  ] {
    enter(tab, "Clear space all round", "1")
    enter(tab, "Clear space all round", typed)
    expect tab.value("Clear space all round") == shown
  }

  tab.click("Yard")
  enter(tab, "Yard, left to right", `40'-6-1/2"`)
  expect tab.value("Yard, left to right") == "40 ft 6 in"
}

test "a range or a minus sign is refused, and the figure stays as it was" {
  tab = open_tab("/")
  tab.click("Edit Swings")
  enter(tab, "Clear space all round", each("6-3", "6-8 ft", "6 ft - 8 ft", "6'-8'", "6'-", "-6"))
  expect tab.texts(css("aside [role=alert]"))
    == ["Not changed. Write a length such as 6 ft 3 in, 75 in or 1.9 m."]
  expect tab.value("Clear space all round") == "6 ft" and tab.is_disabled("Undo")
}

test "a length that's copied in two units isn't doubled" {
  tab = open_tab("/")
  tab.click("Yard")
  enter(tab, "Yard, left to right", each("40 ft 12.2 m", `40'-480"`, "40'6'"))
  expect tab.value("Yard, left to right") == "60 ft"
  expect tab.count(css("aside [role=alert]")) == 1
}

test "a stray full stop doesn't stand in for a missing figure" {
  tab = open_tab("/")
  tab.click("Edit Toddler cube")
  enter(tab, "Clear space all round", each(".", ". ft"))
  expect tab.texts(css(".inspector .badge")) == ["Not yet"]
  expect warnings(tab) == ["Clear space all round is missing."]
}

test "taking the tick off either piece brings the overlap's warning back" {
  tab = open_tab("/")
  tab.click("Edit Climbing dome")
  tab.click("Its clear space is shareable")
  expect warnings(tab) == [
    "Its clear space overlaps the clear space of Wavy slide, and this one isn't marked as shareable.",
    "Its clear space overlaps the clear space of Seesaw, and this one isn't marked as shareable.",
  ]
  tab.click(on_map("Seesaw"))
  expect warnings(tab)[1]
    == "Its clear space overlaps the clear space of Climbing dome, which isn't marked as shareable."
}

test "a tall piece asks for its own depth" {
  tab = open_tab("/")
  tab.click("Edit Climbing dome")
  enter(tab, "Fall height", "11")
  expect warnings(tab)
    == ["The depth chart stops at 10 ft. Enter the mulch depth from the instructions."]
  enter(tab, "Mulch depth", "15")
  expect warnings(tab).is_empty() and tab.is_visible("It gets 15 in.")
  enter(tab, "Mulch depth", "")
  expect warnings(tab).size == 1 and tab.is_visible("It gets 12 in.")
}

test "a tree in a zone and a zone past the fence are both named and drawn" {
  tab = open_tab("/")
  drag(tab, (72, 342), (390, 90))
  drag(tab, (294, 126), (294, 96))
  expect warnings(tab)
    == ["Its clear space goes past the edge of the yard.", "Old maple stands in its clear space."]
  expect tab.count(css(".clash")) == 3
}

test "a half-typed figure goes to its own piece when another is pressed" {
  tab = open_tab("/")
  tab.click("Edit Toddler cube")
  tab.type("Clear space all round", "3")
  if each(false, true) { tab.tap(on_map("Seesaw")) } else { tab.click(on_map("Seesaw")) }
  expect tab.value("Clear space all round") == "6 ft"
  tab.click(on_map("Toddler cube"))
  expect tab.value("Clear space all round") == "3 ft"
}

test "typing in a field doesn't move, turn or remove the piece" {
  tab = open_tab("/")
  tab.click("Edit Seesaw")
  for key in ["backspace", "r", "left"] { tab.press_in("Name", key) }
  expect tab.count(css(".movable")) == 9
  expect tab.attribute(css(".selection"), "transform") == "translate(264 288) rotate(0)"
}

test "copies are numbered, and the keys then act on the copy" {
  tab = open_tab("/")
  tab.click(on_map("Seesaw"))
  tab.press("d")
  tab.press("d")
  tab.press("delete")
  expect tab.is_visible("Removed Seesaw 3. Undo brings it back.")
  expect tab.is_visible("Edit Seesaw") and tab.is_visible("Edit Seesaw 2")
}

test "a removed piece comes back with an undo, and a second Delete removes nothing" {
  tab = open_tab("/")
  tab.click(on_map("Seesaw"))
  tab.press("delete")
  tab.press("delete")
  expect verdict(tab) == "2 of 4 pieces need attention" and tab.count(css(".movable")) == 8
  tab.press("ctrl+z")
  expect verdict(tab) == "4 of 5 pieces need attention"
}

test "the example can be mended from end to end" {
  tab = open_tab("/")
  tab.click("Edit Seesaw")
  tab.click("Find a clear spot")
  drag(tab, (666, 390), (666, 468))
  tab.click(on_map("Toddler cube"))
  enter(tab, "Clear space all round", "3")
  expect verdict(tab) == "All 5 pieces pass"
  expect tab.count(css(".clash, .run")) == 0 and tab.count(css(".mark.passes")) == 5
}

test "a piece on off-limits ground passes once it's been moved to just touch it" {
  tab = open_yard([piece(:climber, 360, 180, height: 48), next_door], width: 480, length: 360)
  tab.click("Edit Climber")
  tab.click("Find a clear spot")
  expect verdict(tab) == "The piece passes" and tab.value("From the left") == "12 ft"

  tab.click("Undo")
  enter(tab, "From the left", "11 ft 1 in")
  expect warnings(tab) == ["Its clear space reaches into off-limits ground: Next door."]
  expect tab.count(css(".clash")) == 1
  enter(tab, "From the left", "11 ft")
  expect verdict(tab) == "The piece passes" and tab.count(css(".clash")) == 0
}

test "a piece that fits nowhere stays put, and the page says so" {
  tab = open_tab("/")
  tab.click("Edit Seesaw")
  enter(tab, "Clear space all round", "30")
  tab.click("Find a clear spot")
  expect tab.is_visible("No clear spot was found. Try moving something else first.")
  expect place_of(tab, "Seesaw") == "translate(264 288) rotate(0)"
}

test "a figure that looks too small is questioned" {
  tab = open_tab("/")
  tab.click("Edit Swings")
  expect tab.count(css(".doubtful")) == 0
  enter(tab, "Swing arc", "11 ft 11 in")
  enter(tab, "Clear space all round", "6 in")
  expect tab.is_visible("Less than the usual twice its height.")
    and tab.is_visible("Less than the usual 6 ft.")
}

test "a field's complaint goes when its value changes" {
  tab = open_tab("/")
  tab.click("Edit Swings")
  enter(tab, "From the left", "far")
  expect tab.count(css("aside [role=alert]")) == 1
  drag(tab, (576, 156), (570, 156))
  expect tab.count(css("aside [role=alert]")) == 0 and tab.value("From the left") == "47 ft 6 in"
}

test "a new name, size and turn show on the drawing and in the warnings" {
  tab = open_tab("/")
  tab.click("Edit Sandbox")
  enter(tab, "Name", " Sand pit ")
  enter(tab, "Width", "4")
  enter(tab, "Length", "7")
  for control in ["Turn left", "Turn left", "Turn right"] { tab.click(control) }
  expect place_of(tab, "Sand pit") == "translate(666 390) rotate(345)"
  expect tab.count(css("[aria-label='Sand pit'] .timber[width='48'][height='84']")) == 1
  tab.click("All pieces")
  expect warnings(tab)[0] == "The run between Climbing dome and Sand pit crosses its arc."
}

test "a duplicate that has no clear spot is added, with a notice" {
  tab = open_yard([Item { ..red, x: 120, y: 120 }], width: 240, length: 240)
  tab.click("Edit Red")
  tab.click("Duplicate")
  expect place_of(tab, "Red 2") == place_of(tab, "Red")
  expect tab.is_visible("No clear spot was found for Red 2, so it's on top of Red.")
}

// The small yard can't hold two of anything, and the large one has room to spare.
test "a copy of anything is either drawn elsewhere, or has a notice that names it" {
  set_time_limit(3m)
  is_cramped = each(true, false)
  side = if is_cramped { 60 } else { 1200 }
  original = Item {
    ..piece(each(Kind.all), side / 2, side / 2),
    name: "Old",
    width: 48,
    length: 48,
  }

  tab = open_yard([original], width: side, length: side)
  tab.click("Edit Old")
  tab.click("Duplicate")
  expect tab.count(css(".movable")) == 2
  expect (place_of(tab, "Old 2") == place_of(tab, "Old")) == is_cramped
  expect tab.screen().contains("No clear spot was found for Old 2,") == is_cramped
}

test "a playset's copy gets that notice too, whichever part is selected" {
  is_cramped = each(true, false)
  var saved = yard_with(joined([tower, slide]))
  if is_cramped { expect saved.resize(360, 480) }
  tab = open_plan(saved)
  tab.click(each("Edit Tower", "Edit Slide"))
  tab.click("Duplicate")
  expect (place_of(tab, "Slide 2") == place_of(tab, "Slide")) == is_cramped
  expect tab.is_visible("No clear spot was found for Playset 2, so it's on top of Playset.")
    == is_cramped
}
