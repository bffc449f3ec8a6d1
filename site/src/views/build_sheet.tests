import test_tabs { css, open_tab }
import ../rules/item { Figures, Item }
import ../rules/samples { piece, playset, slide, swing, tower, yard_with }
import ../steps { open_plan, open_yard }

with test_tabs

test "the sheet says where each piece goes, and what's still wrong" {
  tab = open_tab("/")
  tab.click("Build sheet")
  expect tab.texts(css("dialog hgroup p")) == ["60 ft × 42 ft. 4 of 5 pieces need attention."]
  expect tab.texts(css(".outstanding strong")) == ["Swings", "Wavy slide", "Seesaw", "Toddler cube"]
  cells = tab.texts(css("dialog td"))
  expect cells[..6] == ["Swings", "48 ft", "13 ft", "0°", "6 ft all round, 12 ft swing arc", "9 in"]
  expect cells[24..] == ["Toddler cube", "38 ft 6 in", "33 ft 6 in", "0°", "Missing", "6 in"]
}

test "the sheet has the depth that a piece asks for, and doesn't guess at a missing run-out" {
  figures = Figures { height: 40, around: 72, depth: 14 }
  tab = open_yard([Item { ..Item(:slide, 300, 240), figures }])
  tab.click("Build sheet")
  expect tab.texts(css("dialog td")) == ["Slide", "25 ft", "20 ft", "0°", "Missing", "14 in"]
}

// A larger yard has larger lettering, which would leave one side no room beside the name.
test "each side of the edging has its length" {
  tab = open_yard([Item { ..piece(:climber, 300, 240), turn: 6 }], width: 600, length: 480)
  tab.click("Materials")
  tab.click("Square corners")
  tab.click("Build sheet")
  expect tab.texts(css(".edge-length")) == ["16 ft", "18 ft", "16 ft", "18 ft"]
  expect tab.texts(css("dialog td"))[3] == "30°" and tab.count(css(".outstanding")) == 0
}

test "a full plan takes nothing more, and its sheet lists every piece" {
  tab = open_yard(
    List.filled_by(40, at => piece(:seesaw, 50 + at % 5 * 110, 30 + at / 5 * 55, around: 6))
  )
  tab.click("Add tree")
  expect tab.is_visible("A plan can hold 40 items. Remove one to add another.")
  tab.click("Build sheet")
  expect tab.count(css("dialog td")) == 40 * 6
}

test "only the sheet is printed" {
  tab = open_tab("/")
  tab.click("Build sheet")
  expect tab.is_visible(css(".totals")) and tab.is_visible("Print")
  tab.set_printing(true)
  expect not tab.is_visible(css(".totals"))
    and tab.is_visible("What to buy")
    and not tab.is_visible("Print")
}

test "a playset's places, warnings and hints are grouped under its name" {
  var yard = yard_with(
    [tower] + [
      piece(:dome, 590, 470),
      swing,
      Item { ..slide, figures: Figures { around: 72, reach: 60 } },
    ]
  )
  for at in [2, 3] { yard.join(at, 0) }
  yard.rename_playset(0, "Fort")
  tab = open_plan(yard)
  tab.click("Build sheet")
  expect tab.texts(css("dialog .playset h4")) == ["Fort"]
  expect tab.texts(css("dialog td:first-child")) == ["Dome", "Tower", "Swing", "Slide"]
  expect tab.texts(css("dialog .playset td"))[6..12]
    == ["Swing", "26 ft 6 in", "20 ft", "0°", "6 ft all round, 14 ft swing arc", "9 in"]
  expect tab.texts(css(".outstanding :is(strong, b, li)")) == [
    "Fort",
    "Swing",
    "The run between Tower and Dome crosses its arc.",
    "The run between Dome and Slide crosses its arc.",
    "Slide",
    "Fall height is missing.",
  ]
  expect tab.texts(css(".doubted :is(strong, b, li)"))
    == ["Fort", "Slide", "Run-out is less than the usual 6 ft."]
}

// Worked out by hand from the zones' corners. They come to 110 feet, as the shopping list says.
test "a side that's too short to hold its length has a letter, and is listed" {
  tab = open_yard(playset, outline: :square)
  tab.click("Build sheet")
  expect tab.texts(css(".edge-length")).sorted() == [
    "14 ft", "16 ft", "17 ft", "5 ft 6 in", "5 ft 6 in", "5 ft 6 in", "6 ft", "6 ft", "6 ft",
    "8 ft", "9 ft",
  ]
  expect tab.texts(css(".edge-tag")) == ["A", "B", "C", "D", "E"]
  expect tab.texts(css(".cuts dt")) == tab.texts(css(".edge-tag"))
  expect tab.texts(css(".cuts dd")) == ["6 in", "4 ft", "1 ft", "4 ft", "2 ft"]
  expect tab.is_visible("110 ft of edge, 2 boards high, using the offcuts")
}
