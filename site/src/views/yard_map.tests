import test_tabs { css, open_tab }
import ../rules/item { Item }
import ../rules/samples { joined, piece, playset, tower }
import ../steps { drag, enter, on_map, open_yard, place_of, places_of_parts, point, verdict }

with test_tabs

const seesaw_at_first = "translate(264 288) rotate(0)"

test "a piece is checked while it's dragged, and is still there after a reload" {
  tab = open_tab("/")
  point(tab, 280, 288)
  tab.pointer_down()
  point(tab, 328, 294)
  expect verdict(tab) == "2 of 5 pieces need attention" and tab.count(css(".clash")) == 0
  tab.pointer_up()
  tab.reload()
  expect place_of(tab, "Seesaw") == "translate(312 294) rotate(0)"
}

test "a drag is one step to undo, and a click is none" {
  tab = open_tab("/")
  tab.click(on_map("Seesaw"))
  expect tab.is_disabled("Undo")
  point(tab, 264, 288)
  tab.pointer_down()
  for x in [280, 300, 324] { point(tab, x, 288) }
  tab.pointer_up()
  tab.click("Undo")
  expect place_of(tab, "Seesaw") == seesaw_at_first and tab.is_disabled("Undo")
  tab.click("Redo")
  expect place_of(tab, "Seesaw") == "translate(324 288) rotate(0)"
}

test "Escape or an undo puts back a piece that's being dragged" {
  tab = open_tab("/")
  point(tab, 264, 288)
  tab.pointer_down()
  point(tab, 400, 300)
  tab.press(each("escape", "ctrl+z"))
  point(tab, 420, 320)
  tab.pointer_up()
  expect place_of(tab, "Seesaw") == seesaw_at_first and tab.is_disabled("Undo")
}

test "a piece can't be dragged out of the yard" {
  tab = open_tab("/")
  drag(tab, (264, 288), (-25, 300))
  expect place_of(tab, "Seesaw") == "translate(0 300) rotate(0)"
}

test "the handle turns a piece, and so do the keys" {
  tab = open_tab("/")
  tab.click(on_map("Seesaw"))
  tab.hover(css(".handle"))
  tab.pointer_down()
  point(tab, 364, 288)
  tab.pointer_up()
  expect place_of(tab, "Seesaw") == "translate(264 288) rotate(90)"
  for key in ["r", "r", "shift+r", "right", "up", "up"] { tab.press(key) }
  expect place_of(tab, "Seesaw") == "translate(270 276) rotate(105)"
}

test "the keyboard can square up a piece that the handle left at a slant" {
  tab = open_yard([Item { ..Item(:slide, 300, 240), turn: 1 }])
  tab.focus(on_map("Slide"))
  tab.press("shift+t")
  expect place_of(tab, "Slide") == "translate(300 240) rotate(0)"
}

test "the keyboard can select a piece, and a click on the lawn lets go of it" {
  tab = open_tab("/")
  tab.focus(on_map("Sandbox"))
  tab.press("down")
  expect place_of(tab, "Sandbox") == "translate(666 396) rotate(0)"
  drag(tab, (580, 470), (580, 470))
  expect tab.count(css(".selection")) == 0
}

test "a finger drags a piece, and a second finger doesn't take it over" {
  tab = open_tab("/")
  tab.finger_down(css("svg.map"), 264.0, 288.0)
  tab.finger_down(css("svg.map"), 666.0, 390.0, finger: 2)
  tab.finger_move(css("svg.map"), 324.0, 300.0)
  tab.finger_move(css("svg.map"), 600.0, 450.0, finger: 2)
  tab.finger_up(finger: 2)
  tab.finger_up()
  expect place_of(tab, "Seesaw") == "translate(324 300) rotate(0)"
  expect place_of(tab, "Sandbox") == "translate(666 390) rotate(0)"
}

test "a piece follows the pointer when the plan is zoomed in, and the arrows move only the piece" {
  tab = open_tab("/")
  tab.click("Zoom in")
  test_tabs.wait(1s)
  lawn = tab.bounding_box(css(".lawn"))
  drag(tab, (264, 288), (324, 300))
  tab.press("right")
  expect place_of(tab, "Seesaw") == "translate(330 300) rotate(0)"
  expect tab.bounding_box(css(".lawn")) == lawn
}

test "another tab's change arrives, and can't be undone from here" {
  (first, second) = (open_tab("/"), open_tab("/"))
  drag(first, (264, 288), (324, 288))
  drag(second, (666, 390), (666, 450))
  expect place_of(first, "Sandbox") == "translate(666 450) rotate(0)" and first.is_disabled("Undo")
  expect place_of(second, "Seesaw") == "translate(324 288) rotate(0)"
}

const parts_at_first: List<Text> = ["(240 240) (0)", "(240 312) (0)", "(318 240) (0)"]

test "a playset stops whole at the yard's edge, and comes in whole with a smaller yard" {
  tab = open_yard(playset)
  drag(tab, (240, 240), (740, 240))
  expect places_of_parts(tab) == ["(642 240) (0)", "(642 312) (0)", "(720 240) (0)"]

  tab.click("Yard")
  enter(tab, "Yard, left to right", "25")
  narrowed: List<Text> = ["(222 240) (0)", "(222 312) (0)", "(300 240) (0)"]
  expect places_of_parts(tab) == narrowed

  enter(tab, "Yard, left to right", "6")
  expect tab.is_visible("Not changed. A yard of that size is too small for a playset that's in it.")
  expect places_of_parts(tab) == narrowed and tab.value("Yard, left to right") == "25 ft"
  for _ in 0..2 { tab.click("Undo") }
  expect places_of_parts(tab) == parts_at_first and tab.is_disabled("Undo")
}

test "the handle, the keys and the place fields act on a whole playset" {
  tab = open_yard(playset)
  tab.click(on_map("Tower"))
  expect tab.count(css(".carried")) == 2
  tab.hover(css(".handle"))
  tab.pointer_down()
  for y in [100, 170, 240] { point(tab, 400, y) }
  tab.pointer_up()
  expect places_of_parts(tab) == ["(240 240) (90)", "(168 240) (90)", "(240 318) (90)"]

  tab.press("right")
  enter(tab, "From the top", "50")
  expect places_of_parts(tab) == ["(246 522) (90)", "(174 522) (90)", "(246 600) (90)"]
  expect tab.value("From the top") == "43 ft 6 in"
  for _ in 0..3 { tab.click("Undo") }
  expect places_of_parts(tab) == parts_at_first and tab.is_disabled("Undo")
}

test "a playset turns about a round part too, unless the yard has no room for it" {
  tab = open_yard(joined([piece(:dome, 30, 240), Item { ..tower, x: 30, y: 306 }]), width: 60)
  tab.click("Edit Dome")
  for _ in 0..5 { tab.click("Turn left") }
  expect place_of(tab, "Dome") == "translate(3 240) rotate(300)"
  expect place_of(tab, "Tower") == "translate(60 273) rotate(300)"
  expect tab.is_visible("Playset doesn't fit in the yard at that turn.")
}
