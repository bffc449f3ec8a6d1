import test_tabs { css, open_tab }
import ../rules/item { Figures, Item }
import ../rules/samples { piece }
import ../steps { open_with }

with test_tabs

test "the sheet says where each piece goes, and what's still wrong" {
  tab = open_tab("/")
  tab.click("Build sheet")
  expect tab.texts(css("dialog hgroup p")) == ["60 ft × 42 ft. 4 of 5 pieces need attention."]
  expect tab.texts(css(".outstanding strong")) == ["Swings", "Wavy slide", "Seesaw", "Toddler cube"]
  cells = tab.texts(css("dialog td"))
  expect cells[..6] == ["Swings", "48 ft", "13 ft", "0°", "6 ft all round, 12 ft swing arc", "9 in"]
  expect cells[24..] == ["Toddler cube", "38 ft 6 in", "33 ft 6 in", "0°", "Missing", "6 in"]
}

test "the sheet has the depth that a piece asks for, and doesn't guess at a missing run-out" {
  figures = Figures { height: 40, around: 72, depth: 14 }
  tab = open_with([Item { ..Item(:slide, 300, 240), figures }])
  tab.click("Build sheet")
  expect tab.texts(css("dialog td")) == ["Slide", "25 ft", "20 ft", "0°", "Missing", "14 in"]
}

test "each side of the edging has its length" {
  tab = open_with([Item { ..piece(:climber, 300, 240), turn: 6 }])
  tab.click("Materials")
  tab.click("Square corners")
  tab.click("Build sheet")
  expect tab.texts(css(".edge-length")) == ["16 ft", "18 ft", "16 ft", "18 ft"]
  expect tab.texts(css("dialog td"))[3] == "30°" and tab.count(css(".outstanding")) == 0
}

test "a full plan takes nothing more, and its sheet lists every piece" {
  tab = open_with(
    List.filled_by(40, at => piece(:seesaw, 50 + at % 5 * 110, 30 + at / 5 * 55, around: 6))
  )
  tab.click("Add tree")
  expect tab.is_visible("A plan can hold 40 items. Remove one to add another.")
  tab.click("Build sheet")
  expect tab.count(css("dialog td")) == 40 * 6
}

test "only the sheet is printed" {
  tab = open_tab("/")
  tab.click("Build sheet")
  expect tab.is_visible(css(".totals")) and tab.is_visible("Print")
  tab.set_printing(true)
  expect not tab.is_visible(css(".totals"))
    and tab.is_visible("What to buy")
    and not tab.is_visible("Print")
}
