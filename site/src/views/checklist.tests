import test_tabs { css, open_tab }
import ../rules/item { Item }
import ../rules/samples { joined, piece, playset, slide, swing, tower }
import ../steps { enter, open_yard, verdict, warnings }

with test_tabs

test "the example's problems are listed under their pieces" {
  tab = open_tab("/")
  expect tab.texts(css(".verdict")) == ["4 of 5 pieces need attention"]
  expect tab.texts(css(".checklist .badge"))
    == ["Not yet", "Not yet", "Passes", "Not yet", "Not yet"]
  expect tab.texts(css(".warnings li")) == [
    "The run between Climbing dome and Sandbox crosses its arc.",
    "Its run-out overlaps the clear space of Seesaw. Arcs and run-outs are never shared.",
    "Its clear space overlaps the run-out of Wavy slide. Arcs and run-outs are never shared.",
    "Clear space all round is missing.",
  ]
}

test "the drawing shows the example's problems, and leaves shared space alone" {
  tab = open_tab("/")
  expect tab.attribute(css(".run"), "d") == "M294 126L666 390"
  expect tab.count(css(".clash")) == 1

  // The run-out ends at (186, 270). The seesaw's zone curves 72 inches around (222, 279).
  expect (tab.attribute(css(".clash"), "points") else "").starts_with("186,216.6 186,270 150.5,270")
  expect tab.count(css(".mark")) == 5 and tab.count(css(".mark.passes")) == 1
}

test "a piece with many warnings has them all listed" {
  tab = open_yard([Item(:slide, 5, 240), Item(:tree, 30, 240)])
  expect warnings(tab) == [
    "Fall height is missing.",
    "Clear space all round is missing.",
    "Run-out is missing.",
    "Its clear space goes past the edge of the yard.",
    "Tree stands in its clear space.",
  ]
}

const small_swing = piece(:swing, 300, 240, around: 60, reach: 120, height: 96)

const small_swing_hints: List<Text> = [
  "Clear space all round is less than the usual 6 ft.",
  "Swing arc is less than the usual twice its height.",
]

test "a small figure passes, with a hint in the list and on the build sheet" {
  tab = open_yard([small_swing])
  expect verdict(tab) == "The piece passes" and warnings(tab).is_empty()
  expect tab.texts(css(".checklist .hints li")) == small_swing_hints
  expect tab.is_visible("Each family")

  tab.click("Build sheet")
  expect tab.texts(css("dialog .hints li")) == small_swing_hints
  expect tab.count(css(".outstanding")) == 0
}

test "the usual figures get no hint" {
  tab = open_yard([small_swing])
  tab.click("Edit Swing")
  enter(tab, "Clear space all round", "6")
  enter(tab, "Swing arc", "16")
  tab.click("All pieces")
  tab.click("Build sheet")
  expect verdict(tab) == "The piece passes" and tab.count(css(".hints, .doubted")) == 0
}

// Only a hand-made file can give a shed figures.
test "a hint goes under its own piece, whether or not that passes" {
  tab = open_yard([
    piece(:shed, 540, 420, around: 6),
    piece(:dome, 460, 130),
    piece(:slide, 20, 240, reach: 71),
  ])
  hint = "Run-out is less than the usual 6 ft."
  expect tab.texts(css(".hints li")) == [hint]
  expect tab.texts(css("[aria-label='Edit Slide'] ~ .hints li")) == [hint]
  expect warnings(tab) == ["Its clear space goes past the edge of the yard."]

  tab.click("Build sheet")
  expect tab.texts(css(".doubted strong")) == ["Slide"] and tab.texts(css(".doubted li")) == [hint]
}

test "a playset is one piece, with one badge and its parts under its name" {
  tab = open_yard(playset + [Item(:tree, 660, 540)])
  expect verdict(tab) == "The piece passes" and tab.count(css(".clash, .run")) == 0
  expect tab.texts(css(".playset > .item-row strong")) == ["Playset"]
  expect tab.texts(css(".playset .parts strong")) == ["Tower", "Slide", "Swing"]
  expect tab.texts(css(".checklist .badge")) == ["Passes"]
  expect tab.count(css(".mark")) == 1 and tab.count(css(".mark.passes")) == 1
}

test "a warning between two parts is listed under one of them, and drawn" {
  tab = open_yard(joined([tower, slide, Item { ..swing, x: 317 }]))
  expect tab.texts(css("[aria-label='Edit Swing'] ~ .warnings li"))
    == ["Tower stands in Swing's arc."]
  expect tab.attribute(css(".clash"), "points") == "264,216 264,264 263,264 263,216"
}

test "coming apart is listed under the playset, and a hint under its part" {
  tab = open_yard(joined([Item { ..small_swing, x: 420 }, tower]))
  expect warnings(tab).size == 1 and tab.count(css(".playset > .warnings li")) == 1
  expect tab.texts(css("[aria-label='Edit Swing'] ~ .hints li")) == small_swing_hints
}
