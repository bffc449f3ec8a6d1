import test_tabs { css, open_tab }
import ./rules/item { Figures, Item }
import ./rules/samples { blue, joined, piece, red, slide, tower }
import ./steps { drag, enter, on_map, open_yard, verdict, warnings }
import ./rules/shape

with test_tabs

const swing = piece(:swing, 300, 240)

// Each yard gives the swing just one warning, and there's one of every kind.
const faults: List<(List<Item>, Text)> = [
  ([Item { ..swing, figures: Figures { around: 72, reach: 120 } }], "Fall height is missing."),
  (
    [Item { ..swing, figures: Figures { height: 60, reach: 120 } }],
    "Clear space all round is missing.",
  ),
  ([Item { ..swing, figures: Figures { height: 60, around: 72 } }], "Swing arc is missing."),
  (
    [piece(:swing, 300, 240, height: 121)],
    "The depth chart stops at 10 ft. Enter the mulch depth from the instructions.",
  ),
  ([Item { ..swing, y: 119 }], "Its clear space goes past the edge of the yard."),
  ([swing, Item(:tree, 450, 240)], "Tree stands in its clear space."),
  (
    [swing, Item { ..Item(:off_limits, 480, 240), name: "Lane" }],
    "Its clear space reaches into off-limits ground: Lane.",
  ),
  (
    [swing, piece(:dome, 490, 240, around: 30)],
    "Its clear space overlaps the clear space of Dome, and this one isn't marked as shareable.",
  ),
  (
    [swing, Item(:gate, 30, 240), Item(:sandbox, 550, 240)],
    "The run between Gate and Sandbox crosses its arc.",
  ),
]

const pass_mark = "M-3.5 0l2.5 3l4.5 -6"

test "one warning of any kind stops a piece from passing, wherever the page shows it" {
  (items, warning) = each(faults)
  tab = open_yard(items)
  expect verdict(tab).ends_with("attention")
    and tab.count(css(".verdict.failing:not(.passing)")) == 1
  expect tab.texts(css(".checklist .badge"))[0] == "Not yet" and warnings(tab)[0] == warning
  expect tab.count(css(".mark.passes")) == 0 and tab.count(css(".mark path[d='{pass_mark}']")) == 0

  tab.click("Edit Swing")
  expect tab.texts(css(".inspector .badge")) == ["Not yet"] and warnings(tab) == [warning]

  tab.click("Build sheet")
  expect tab.texts(css(".outstanding strong"))[0] == "Swing"
  expect tab.texts(css(".outstanding li"))[0] == warning
}

// Each is a last part that gives its playset just one warning.
const faulty_parts: List<(Item, Text)> = [
  (Item { ..slide, figures: Figures { height: 60, around: 72 } }, "Run-out is missing."),
  (Item { ..slide, turn: shape.half_turn }, "Tower stands in Slide's lane."),
  (
    Item { ..slide, y: 319 },
    "Playset has come apart. Its parts have to connect, with gaps of 6 in or less.",
  ),
]

test "one warning on any part stops a playset from passing, wherever the page shows it" {
  (part, warning) = each(faulty_parts)
  tab = open_yard(joined([tower, part]))
  expect verdict(tab) == "1 of 1 piece needs attention" and warnings(tab) == [warning]
  expect tab.texts(css(".checklist .badge")) == ["Not yet"]
  expect tab.count(css(".mark")) == 1 and tab.count(css(".mark.passes")) == 0

  tab.click("Edit Tower")
  expect warnings(tab) == [warning]

  tab.click("Build sheet")
  expect tab.texts(css(".outstanding :is(strong, li)")) == ["Playset", warning]
}

test "a piece with no warning passes, wherever the page shows it" {
  tab = open_yard([swing])
  expect tab.texts(css(".verdict.passing:not(.failing)")) == ["The piece passes"]
  expect tab.texts(css(".checklist .badge")) == ["Passes"]
  expect tab.count(css(".mark.passes path[d='{pass_mark}']")) == 1

  tab.click("Edit Swing")
  expect tab.texts(css(".inspector .badge")) == ["Passes"] and warnings(tab).is_empty()

  tab.click("Build sheet")
  expect tab.count(css(".outstanding")) == 0
}

test "every panel fits a phone" {
  tab = open_tab("/")
  tab.resize(360, 740)
  for control in ["Materials", "Yard", "Pieces", "Edit Swings", "Build sheet"] {
    tab.click(control)
    expect not tab.overflows_horizontally(css("html"))
  }
}

test "nothing that's clicked or typed at random breaks the page" {
  set_time_limit(3m)
  open_tab("/").run_random_steps(150)
}

test "the verdict is worded for however many pieces pass" {
  (count, words) = each((1, "The piece passes"), (2, "Both pieces pass"), (3, "All 3 pieces pass"))
  climbers = [red, blue, Item { ..red, name: "Third", y: 480 }]
  expect verdict(open_yard(climbers[..count])) == words
}

test "the steps in README.md lead from an empty yard to its verdict, bags and boards" {
  tab = open_tab("/")
  tab.click("Start your own yard")
  enter(tab, "Yard, left to right", "30")
  enter(tab, "Yard, top to bottom", "25")
  tab.click("Add climber")
  expect verdict(tab) == "1 of 1 piece needs attention"

  enter(tab, "Width", "4")
  enter(tab, "Length", "4")
  enter(tab, "Fall height", "5")
  enter(tab, "Clear space all round", "6")
  expect verdict(tab) == "The piece passes"

  tab.click("Materials")
  tab.click("Square corners")
  expect tab.texts(css(".receipt strong"))
    == ["120 bags of mulch", "$510.00", "16 boards of 8 ft", "$200.00", "Total", "$710.00"]
}

test "the example can be mended from end to end" {
  tab = open_tab("/")
  tab.click("Edit Seesaw")
  tab.click("Find a clear spot")
  drag(tab, (666, 390), (666, 468))
  tab.click(on_map("Toddler cube"))
  enter(tab, "Clear space all round", "3")
  expect verdict(tab) == "All 5 pieces pass"
  expect tab.count(css(".clash, .run")) == 0 and tab.count(css(".mark.passes")) == 5
}
