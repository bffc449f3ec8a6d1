import test_tabs { css, open_tab, role }
import ../steps { drag, enter, on_map, open_yard, place_of, warnings }

with test_tabs

test "a new piece passes only once every figure is in, and stops when one is cleared" {
  tab = open_tab("/")
  tab.click("Add slide")
  enter(tab, "From the left", "28")
  enter(tab, "From the top", "36")
  enter(tab, "Ladder to foot", "5")
  expect warnings(tab).size == 3 and tab.value("Fall height") == ""
  enter(tab, "Fall height", "1.2 m")
  enter(tab, "Clear space all round", "2")
  expect warnings(tab) == ["Run-out is missing."]
  enter(tab, "Run-out", `3' 6"`)
  expect tab.texts(css(".inspector .badge")) == ["Passes"]
  expect (tab.value("Fall height"), tab.value("Run-out")) == ("4 ft", "3 ft 6 in")

  enter(tab, "Clear space all round", " ")
  expect tab.texts(css(".inspector .badge")) == ["Not yet"]
}

test "a swing doesn't pass with 0 typed for its clear space and its arc" {
  tab = open_yard([])
  tab.click("Add swing")
  expect place_of(tab, "Swing") == "translate(360 300) rotate(0)"
  enter(tab, "Fall height", "8")
  enter(tab, "Clear space all round", "0")
  enter(tab, "Swing arc", "0")
  expect tab.texts(css(".inspector .badge")) == ["Not yet"]
  expect warnings(tab) == ["Clear space all round is missing.", "Swing arc is missing."]
  expect not tab.screen().contains("than the usual") and tab.is_visible("Each family, so far")
}

test "an overlap gets its warning once either piece isn't marked as shareable" {
  tab = open_tab("/")
  tab.click("Edit Climbing dome")
  tab.click("Its clear space is shareable")
  expect warnings(tab) == [
    "Its clear space overlaps the clear space of Wavy slide, and this one isn't marked as shareable.",
    "Its clear space overlaps the clear space of Seesaw, and this one isn't marked as shareable.",
  ]
  tab.click(on_map("Seesaw"))
  expect warnings(tab)[1]
    == "Its clear space overlaps the clear space of Climbing dome, which isn't marked as shareable."
}

test "a tall piece asks for its own depth" {
  tab = open_tab("/")
  tab.click("Edit Climbing dome")
  enter(tab, "Fall height", "11")
  expect warnings(tab)
    == ["The depth chart stops at 10 ft. Enter the mulch depth from the instructions."]
  enter(tab, "Mulch depth", "15")
  expect warnings(tab).is_empty() and tab.is_visible("It gets 15 in.")
  enter(tab, "Mulch depth", "")
  expect warnings(tab).size == 1 and tab.is_visible("It gets 12 in.")
}

test "a tree in a zone and a zone past the fence are both named and drawn" {
  tab = open_tab("/")
  drag(tab, (72, 342), (390, 90))
  drag(tab, (294, 126), (294, 96))
  expect warnings(tab)
    == ["Its clear space goes past the edge of the yard.", "Old maple stands in its clear space."]
  expect tab.count(css(".clash")) == 3
}

test "a half-typed figure goes to its own piece when another is pressed" {
  tab = open_tab("/")
  tab.click("Edit Toddler cube")
  tab.type("Clear space all round", "3")
  if each(false, true) { tab.tap(on_map("Seesaw")) } else { tab.click(on_map("Seesaw")) }
  expect tab.value("Clear space all round") == "6 ft"
  tab.click(on_map("Toddler cube"))
  expect tab.value("Clear space all round") == "3 ft"
}

test "a figure that looks too small is questioned" {
  tab = open_tab("/")
  tab.click("Edit Swings")
  expect tab.count(css(".doubtful")) == 0
  enter(tab, "Swing arc", "11 ft 11 in")
  enter(tab, "Clear space all round", "6 in")
  expect tab.is_visible("Less than the usual twice its height.")
    and tab.is_visible("Less than the usual 6 ft.")
}

test "a new name, size and turn show on the drawing and in the warnings" {
  tab = open_tab("/")
  tab.click("Edit Sandbox")
  enter(tab, "Name", " Sand pit ")
  enter(tab, "Width", "4")
  enter(tab, "Length", "7")
  for control in ["Turn left", "Turn left", "Turn right"] { tab.click(control) }
  expect place_of(tab, "Sand pit") == "translate(666 390) rotate(345)"
  expect tab.count(css("[aria-label='Sand pit'] .timber[width='48'][height='84']")) == 1
  tab.click("All pieces")
  expect warnings(tab)[0] == "The run between Climbing dome and Sand pit crosses its arc."
}
