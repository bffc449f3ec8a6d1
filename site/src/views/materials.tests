import test_tabs { BrowserTab, css, open_tab }
import ../rules/item { Item }
import ../rules/samples { piece }
import ../steps { bags, enter, open_yard, totals, verdict, warnings }

with test_tabs

fn open_materials(items: [Item], outline: Str = "Square corners") -> BrowserTab {
  tab = open_yard(items)
  tab.click("Materials")
  tab.click(outline)
  tab
}

// Two beds of 18 by 16 feet, at 6 and 12 inches, which share a strip that's 3 feet wide.
const two_beds = [
  piece(:climber, 200, 240, height: 36, is_shareable: true),
  piece(:climber, 380, 240, height: 96, is_shareable: true),
]

test "the shopping list matches one worked out by hand" {
  tab = open_materials(two_beds)
  expect totals(tab) == ["528 sq ft", "255 bags", "37 boards", "$257.71"]
  expect tab.texts(css(".receipt strong"))
    == ["255 bags of mulch", "$1,083.75", "37 boards of 8 ft", "$462.50", "Total", "$1,546.25"]
  expect tab.texts(css(".receipt small")) == [
    "240 sq ft at 6 in deep",
    "288 sq ft at 12 in deep",
    "510 cu ft (18.9 cu yd), with 25% for settling",
    "98 ft of edge, 3 boards high, using the offcuts",
    "They hold a pour up to 18 in deep.",
    "The deepest pour here is 15 in.",
    "$257.71 each for 6 families",
  ]
  expect not tab.is_visible(css(".alert")) and tab.is_visible("Each family")
}

fn layers_shown(tab: BrowserTab) -> List<Text> { tab.texts(css(".receipt .layer")) }

// Its sizes are odd, so the sides of its bed fall halfway between two inches.
const odd_climber = Item { ..piece(:climber, 360, 252), width: 73, length: 49 }

test "a bed that ends between two inches is filled to its edge" {
  // 217 by 193 inches, at 9 deep and a quarter more, are 272.7 cubic feet or 136.3 bags.
  tab = open_materials([odd_climber])
  expect totals(tab) == ["291 sq ft", "137 bags", "18 boards", "$134.55"]
  expect tab.is_visible("273 cu ft (10.1 cu yd), with 25% for settling")
  expect tab.is_visible("$807.25")
}

test "a bed that takes a whole number of bags gets none to spare" {
  tab = open_materials([piece(:climber, 360, 252)])
  expect totals(tab)[..3] == ["288 sq ft", "135 bags", "17 boards"]
}

test "a bed with slanted sides gets enough, and little more" {
  // It needs 124.75 bags.
  tab = open_materials([odd_climber], outline: "Cut corners")
  expect bags(tab) is "125 bags" | "126 bags"
  expect totals(tab)[2] == "16 boards"
}

test "a turned bed gets enough, and little more" {
  tab = open_materials([Item { ..odd_climber, turn: 9 }])
  expect bags(tab) is "137 bags" | "138 bags" | "139 bags" | "140 bags"
  expect totals(tab)[2] == "18 boards"
}

test "a swing's bed is filled to the ends of its arc" {
  swing = Item { ..piece(:swing, 360, 252, reach: 192, height: 96), width: 109, length: 61 }
  tab = open_materials([swing])
  expect layers_shown(tab) == ["496 sq ft at 12 in deep"]
  expect totals(tab)[1..3] == ["310 bags", "40 boards"]
}

test "two depths can meet between two inches" {
  low = piece(:climber, 204, 252, height: 36, is_shareable: true)
  high = piece(:climber, 384, 252, height: 96, is_shareable: true)
  tab = open_materials([low, high].map(one => Item { ..one, width: 73, length: 49 }))
  expect layers_shown(tab) == ["241 sq ft at 6 in deep", "291 sq ft at 12 in deep"]
  expect totals(tab)[1..3] == ["258 bags", "37 boards"]
}

// Its bed is 18 by 16 feet, with 68 feet of edge.
fn climber(height: item.Inches) -> Item { piece(:climber, 300, 240, height: height) }

fn has_rows(tab: BrowserTab, rows: Str) -> Bool {
  tab.is_visible("68 ft of edge, {rows} high, using the offcuts")
}

test "a 6 inch bed is poured 7½ inches deep, and takes two rows of 6 inch boards" {
  tab = open_materials([climber(48)])
  expect totals(tab)[1..3] == ["90 bags", "17 boards"] and has_rows(tab, "2 boards")
  expect tab.is_visible("$595.00")
  tab.click("Build sheet")
  expect tab.texts(css("dialog .pour"))
    == ["They hold a pour up to 12 in deep.", "The deepest pour here is 7.5 in."]
}

test "one row of boards is enough if it's taller than the pour, or just level with it" {
  tab = open_materials([climber(48)])
  (field, entry) = each(("Board height", "8"), ("Extra for settling, %", "0"))
  enter(tab, field, entry)
  expect totals(tab)[2] == "9 boards" and has_rows(tab, "1 board")
}

test "a pour that's over the top by a fraction of an inch takes another row" {
  // 9 inches are poured 11.97 deep with 33% more, and 12.06 with 34%.
  tab = open_materials([climber(60)])
  enter(tab, "Extra for settling, %", "33")
  expect totals(tab)[2] == "17 boards" and has_rows(tab, "2 boards")
  enter(tab, "Extra for settling, %", "34")
  expect totals(tab)[2] == "26 boards" and has_rows(tab, "3 boards")
  expect tab.texts(css(".pour"))
    == ["They hold a pour up to 18 in deep.", "The deepest pour here is 12.06 in."]
}

test "a fall height of 0 gets the deepest mulch, and boards to hold it" {
  tab = open_materials([climber(0)])
  expect layers_shown(tab) == ["288 sq ft at 12 in deep"]
  expect totals(tab)[1..3] == ["180 bags", "26 boards"] and has_rows(tab, "3 boards")
  tab.click("Pieces")
  expect warnings(tab) == ["Fall height is missing."]
}

test "the ground under a shed is counted in one big bed, and the list and the sheet say so" {
  (left, right) = (piece(:climber, 144, 180, height: 48), piece(:climber, 576, 180, height: 48))
  tab = open_yard([left, right, Item(:shed, 360, 180)], length: 360)
  tab.click("Materials")
  expect bags(tab) == "165 bags" and tab.count(css(".covered")) == 0

  tab.click("One big bed")
  expect bags(tab) == "263 bags" and verdict(tab) == "Both pieces pass"
  expect tab.texts(css("aside .covered")) == ["The ground under Shed is counted."]
  tab.click("Build sheet")
  expect tab.texts(css("dialog .covered")) == ["The ground under Shed is counted."]
}

test "each item that a bed covers has a line of its own on the shopping list" {
  lane = Item { ..Item(:off_limits, 520, 400), name: "Lane" }
  items = [piece(:climber, 360, 252), lane, Item(:tree, 240, 140), Item(:shed, 600, 100)]
  tab = open_materials(items)
  expect verdict(tab) == "The piece passes"
  expect tab.texts(css(".covered"))
    == ["The ground under Lane is counted.", "The ground under Tree is counted."]
}

test "the largest yard can be filled to the greatest depth" {
  whole_yard = piece(:climber, 1200, 1200, around: 2400)
  tab = open_yard([whole_yard], width: 2400, length: 2400)
  tab.click("Yard")
  enter(tab, "Falls up to 4 ft", "36")
  tab.click("Materials")
  enter(tab, "Extra for settling, %", "100")
  enter(tab, "Bag, in cubic feet", "0.1")

  // 200 by 200 by 3 feet, twice over, are 240,000 cubic feet.
  expect totals(tab)[..2] == ["40,000 sq ft", "2,400,000 bags"]
}

test "two beds that meet are drawn in one outline, with the deeper bed on top" {
  tab = open_materials(two_beds)
  expect tab.count(css(".board")) == 4
  expect tab.count(css(".board[d='M92,144L488,144']")) == 1
  expect tab.count(css(".bed[data-depth='6'] ~ .bed[data-depth='12']")) == 1
  expect tab.attribute(css(".bed[data-depth='12']"), "points") == "488,144 488,336 272,336 272,144"
}

test "every supply changes the totals" {
  tab = open_materials(two_beds)
  enter(tab, "Bag, in cubic feet", "1.5")
  enter(tab, "Price of a bag, $", "3")
  enter(tab, "Extra for settling, %", "10")
  enter(tab, "Board length", "12")
  enter(tab, "Board height", "5.5")
  enter(tab, "Price of a board, $", "20")
  enter(tab, "Families chipping in", "7")

  // 448.8 cubic feet are 299.2 bags, and three rows of 98 feet are 24.5 boards.
  expect totals(tab) == ["528 sq ft", "300 bags", "25 boards", "$200.00"]
}

test "a board's length is rounded down, so that the order isn't short" {
  tab = open_materials(two_beds)
  enter(tab, "Board length", `97 1/2"`)

  // Three rows of 98 feet would be just 36 boards of 98 inches.
  expect tab.value("Board length") == "8 ft 1 in" and totals(tab)[2] == "37 boards"
}

test "a bag of no size, or no families, is refused" {
  tab = open_materials(two_beds)
  enter(tab, "Bag, in cubic feet", each("0", "", "big"))
  enter(tab, "Families chipping in", "0")
  expect totals(tab) == ["528 sq ft", "255 bags", "37 boards", "$257.71"]
}

test "the depth chart can be changed, but a higher fall never gets less" {
  tab = open_materials(two_beds)
  tab.click("Yard")
  enter(tab, "Falls up to 4 ft", "18")
  expect tab.is_visible("It gets 18 in, as a lower fall does.")

  // 528 square feet at 18 inches and a quarter more are 990 cubic feet, behind four rows.
  expect totals(tab)[1..3] == ["495 bags", "49 boards"]
}

test "a smaller yard cuts off the beds, and brings in what would be lost" {
  tab = open_materials(two_beds)
  tab.click("Yard")
  enter(tab, "Yard, left to right", "30")
  expect tab.count(css(".movable .art[transform='translate(360 240) rotate(0)']")) == 1

  // The beds now run from 92 inches to the fence, at 360.
  expect totals(tab)[0] == "357 sq ft" and verdict(tab) == "1 of 2 pieces needs attention"
}

test "totals are marked as unfinished while a figure is missing" {
  tab = open_tab("/")
  tab.click("Materials")
  expect tab.is_visible("Some figures are missing, so these totals may change.")
  expect tab.is_visible("Each family, so far")
}

test "an empty yard has nothing to buy, and doesn't claim to pass" {
  tab = open_yard([])
  expect totals(tab) == ["0 sq ft", "0 bags", "0 boards", "$0.00"]
    and verdict(tab) == "No equipment yet"
  tab.click("Materials")
  expect tab.count(css(".pour")) == 0
}
