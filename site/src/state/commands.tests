import test_tabs { css, open_tab }
import ../rules/item { Item }
import ../steps { drag, on_map, open_yard, place_of }

with test_tabs

// A drag can leave a piece at any of these turns, and someone with no mouse has to be able to too.
test "the keys reach every turn" {
  steps = all.filter_map(command => if command.id is :turn(by) { by } else { none })
  var reached: List<shape.Direction> = [0]
  for _ in 0..shape.directions {
    for turn in copy reached {
      for by in steps {
        if not reached.has(shape.turned(turn, by)) { reached.push(shape.turned(turn, by)) }
      }
    }
  }

  expect reached.size == shape.directions
}

test "the keyboard can square up a piece that the handle left at a slant" {
  tab = open_yard([Item { ..Item(:slide, 300, 240), turn: 1 }])
  tab.focus(on_map("Slide"))
  tab.press("shift+t")
  expect place_of(tab, "Slide") == "translate(300 240) rotate(0)"
}

test "the keyboard can select a piece, and a click on the lawn lets go of it" {
  tab = open_tab("/")
  tab.focus(on_map("Sandbox"))
  tab.press("down")
  expect place_of(tab, "Sandbox") == "translate(666 396) rotate(0)"
  drag(tab, (580, 470), (580, 470))
  expect tab.count(css(".selection")) == 0
}

test "typing in a field doesn't move, turn or remove the piece" {
  tab = open_tab("/")
  tab.click("Edit Seesaw")
  for key in ["backspace", "r", "left"] { tab.press_in("Name", key) }
  expect tab.count(css(".movable")) == 9
  expect tab.attribute(css(".selection"), "transform") == "translate(264 288) rotate(0)"
}
