import test_tabs { css, open_tab }
import ../rules/item { Item }
import ../steps { open_with, warnings }

with test_tabs

test "the example's problems are listed under their pieces" {
  tab = open_tab("/")
  expect tab.texts(css(".verdict")) == ["4 of 5 pieces need attention"]
  expect tab.texts(css(".checklist .badge"))
    == ["Not yet", "Not yet", "Passes", "Not yet", "Not yet"]
  expect tab.texts(css(".warnings li")) == [
    "The run between Climbing dome and Sandbox crosses its arc.",
    "Its run-out overlaps the clear space of Seesaw. Arcs and run-outs are never shared.",
    "Its clear space overlaps the run-out of Wavy slide. Arcs and run-outs are never shared.",
    "Clear space all round is missing.",
  ]
}

test "the drawing shows where they are, and leaves shared space alone" {
  tab = open_tab("/")
  expect tab.attribute(css(".run"), "d") == "M294 126L666 390"
  expect tab.count(css(".clash")) == 1

  // The run-out ends at (186, 270). The seesaw's zone curves 72 inches around (222, 279).
  expect (tab.attribute(css(".clash"), "points") else "").starts_with("186,216.6 186,270 150.5,270")
  expect tab.count(css(".mark")) == 5 and tab.count(css(".mark.passes")) == 1
}

test "a piece with many warnings has them all listed" {
  tab = open_with([Item(:slide, 5, 240), Item(:tree, 30, 240)])
  expect warnings(tab) == [
    "Fall height is missing.",
    "Clear space all round is missing.",
    "Run-out is missing.",
    "Its clear space goes past the edge of the yard.",
    "Tree stands in its clear space.",
  ]
}
