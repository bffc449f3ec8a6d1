// The tick for mulch that's already down, as people use it.
import test_tabs { BrowserTab, css, role }
import ../rules/item { Figures, Item }
import ../rules/samples { blue, playset, red, ticked }
import ../steps { bags, enter, mulch_box, on_map, open_yard, point, totals, verdict, warnings }

with test_tabs

fn tick(tab: BrowserTab, name: Str) {
  tab.click(on_map(name))
  tab.click(mulch_box)
}

fn is_ticked(tab: BrowserTab, name: Str) -> Bool {
  tab.click(on_map(name))
  tab.is_checked(mulch_box)
}

fn has_notice(tab: BrowserTab) -> Bool { tab.screen().contains("The mulch tick is cleared") }

const red_is_cleared =
  "The mulch tick is cleared for Red, as its beds or depth changed. Undo brings it back."

test "a ticked piece's mulch is left out of the totals, the list and the sheet" {
  tab = open_yard([red, blue], outline: :square)
  expect totals(tab)[..3] == ["512 sq ft", "240 bags", "32 boards"]
  tab.click("Materials")
  expect tab.count(css(".already-down")) == 0

  tick(tab, "Red")
  expect totals(tab) == ["512 sq ft", "120 bags", "32 boards", "$151.67"]
  expect verdict(tab) == "Both pieces pass" and not has_notice(tab)
  lines: List<Text> = [
    "512 sq ft at 9 in deep",
    "The mulch is already down under Red. That makes 120 fewer bags.",
    "240 cu ft (8.9 cu yd), with 25% for settling",
  ]
  costs: List<Text> = [
    "120 bags of mulch", "$510.00", "32 boards of 8 ft", "$400.00", "Total", "$910.00",
  ]
  tab.click("Materials")
  expect tab.texts(css("aside .receipt small"))[..3] == lines
  expect tab.texts(css("aside .receipt strong")) == costs
  tab.click("Build sheet")
  expect tab.texts(css("dialog .receipt small"))[..3] == lines
  expect tab.texts(css("dialog .receipt strong")) == costs
  tab.click("Close")

  tick(tab, "Blue")
  tab.click("Materials")
  expect bags(tab) == "0 bags" and tab.texts(css(".receipt strong")).last() == "$400.00"
  expect tab.is_visible("The mulch is already down under Red and Blue. That makes 240 fewer bags.")
}

test "ticking and unticking are each one step to undo" {
  tab = open_yard([red, blue], outline: :square)
  for _ in 0..2 { tick(tab, "Red") }
  expect bags(tab) == "240 bags" and not has_notice(tab)
  tab.click("Undo")
  expect bags(tab) == "120 bags" and tab.is_checked(mulch_box)
  tab.click("Undo")
  expect bags(tab) == "240 bags" and not tab.is_checked(mulch_box) and tab.is_disabled("Undo")
}

test "ground that's shared with a ticked piece isn't bought again" {
  tab = open_yard([red, Item { ..blue, x: 324 }], outline: :square)
  expect totals(tab)[..3] == ["448 sq ft", "210 bags", "22 boards"]
  tick(tab, "Red")
  tab.click("Materials")
  expect bags(tab) == "90 bags" and tab.is_visible("$657.50")
  tab.click(on_map("Blue"))
  enter(tab, "From the left", "27 ft 1 in")
  expect is_ticked(tab, "Red") and bags(tab) == "91 bags"
}

test "a name, a price or a fall in the same band keeps a tick, and a greater depth clears it" {
  tab = open_yard([red, blue], outline: :square)
  tick(tab, "Red")
  enter(tab, "Name", "Rosy")
  enter(tab, "Fall height", "6 ft")
  tab.click("Its clear space is shareable")
  tab.click("Materials")
  enter(tab, "Price of a bag, $", "5")
  expect is_ticked(tab, "Rosy") and bags(tab) == "120 bags" and not has_notice(tab)

  enter(tab, "Name", "Red")
  enter(tab, "Fall height", "8 ft")
  expect not tab.is_checked(mulch_box)
    and tab.is_visible(red_is_cleared)
    and bags(tab) == "280 bags"
  tab.click(mulch_box)
  expect totals(tab)[1..3] == ["120 bags", "48 boards"]
}

type Upset = nudge | turn | width | clear_space | own_depth | chart | edging | yard_size

test "a change to a ticked piece's beds or depth clears its tick, and one undo restores both" {
  set_time_limit(3m)
  tab = open_yard([ticked(red), blue], outline: :square)
  before = totals(tab)
  tab.click(on_map("Red"))
  match each(Upset.all) {
    :nudge => {
      tab.press("right")
      expect bags(tab) == "240 bags"
    }
    :turn => tab.click("Turn right")
    :width => enter(tab, "Width", "5 ft")
    :clear_space => enter(tab, "Clear space all round", "7 ft")
    :own_depth => enter(tab, "Mulch depth", "10")
    :chart => {
      tab.click("Yard")
      enter(tab, "Falls up to 7 ft", "10")
    }
    :edging => {
      tab.click("Materials")
      tab.click("Cut corners")
    }
    :yard_size => {
      tab.click("Yard")
      enter(tab, "Yard, top to bottom", "22 ft")
    }
  }

  expect tab.is_visible(red_is_cleared) and not is_ticked(tab, "Red")
  tab.click("Undo")
  expect is_ticked(tab, "Red") and totals(tab) == before and tab.is_disabled("Undo")
  expect bags(tab) == "120 bags"
  tab.click("Redo")
  expect not is_ticked(tab, "Red")
}

test "finding a clear spot clears the tick of the piece that it moves" {
  tab = open_yard([ticked(red), ticked(blue), Item(:tree, 180, 290)], outline: :square)
  tab.click(on_map("Red"))
  tab.click("Find a clear spot")
  expect tab.is_visible(red_is_cleared) and bags(tab) == "120 bags"
}

test "a drag shows the bags that it would take, and clears a tick only if it ends elsewhere" {
  tab = open_yard([ticked(red), blue], outline: :square)
  point(tab, 180, 180)
  tab.pointer_down()
  point(tab, 210, 180)
  expect bags(tab) == "240 bags" and not has_notice(tab)
  ending = each("escape", "back", "drop")
  if ending == "escape" { tab.press("escape") }
  if ending == "back" { point(tab, 180, 180) }
  tab.pointer_up()
  expect (bags(tab), tab.is_visible(red_is_cleared), tab.is_disabled("Undo"))
    == if ending == "drop" { ("240 bags", true, false) } else { ("120 bags", false, true) }
}

test "a duplicate or a new piece isn't ticked" {
  tab = open_yard([ticked(red), blue], outline: :square)
  tab.click(on_map("Red"))
  tab.click("Duplicate")
  expect tab.value("Name") == "Red 2" and not tab.is_checked(mulch_box)
  tab.click("Add dome")
  expect not tab.is_checked(mulch_box) and is_ticked(tab, "Red") and not has_notice(tab)
}

test "removing a piece forgets its mulch, and leaves the other ticks" {
  tab = open_yard(
    [ticked(red), Item { ..blue, x: 324 }, ticked(Item { ..red, name: "Far", y: 480 })],
    outline: :square,
  )
  expect bags(tab) == "90 bags"
  tab.click(on_map("Red"))
  tab.click("Remove")
  expect bags(tab) == "120 bags" and is_ticked(tab, "Far") and not has_notice(tab)
  tab.click("Undo")
  expect bags(tab) == "90 bags"
}

test "cut corners leave nothing to buy, and one big bed leaves the mulch between the zones" {
  tab = open_yard([red, blue], outline: :square)
  tab.click("Materials")
  tab.click("Cut corners")
  for name in ["Red", "Blue"] { tick(tab, name) }
  expect totals(tab)[1..3] == ["0 bags", "28 boards"]
  tab.click("Materials")
  tab.click("One big bed")
  expect tab.is_visible(
    "The mulch tick is cleared for Red and Blue, as their beds or depth changed. Undo brings it back."
  )
  for name in ["Red", "Blue"] { tick(tab, name) }
  expect bags(tab) is "85 bags" | "86 bags" | "87 bags" | "88 bags" | "89 bags"
  expect totals(tab)[2] == "27 boards"

  // The big bed grows, but it's no piece's own.
  tab.press_in(on_map("Blue"), "right")
  expect is_ticked(tab, "Red") and not is_ticked(tab, "Blue")
}

test "where cut corners meet at two depths, either tick leaves just over what the beds lack" {
  tab = open_yard([red, Item { ..blue, x: 324, figures: Figures { height: 96, around: 72 } }])
  tab.click("Materials")
  expect tab.texts(css(".receipt .layer")) == ["188 sq ft at 9 in deep", "232 sq ft at 12 in deep"]
  expect totals(tab)[1..3] == ["233 bags", "31 boards"]

  // The beds really lack 123.99 bags with Red ticked, and 87.85 with Blue.
  (name, left, cubic_feet, fewer) = each(("Red", 125, 249, 108), ("Blue", 89, 177, 144))
  tick(tab, name)
  tab.click("Materials")
  expect totals(tab)[1..3] == ["{left} bags", "31 boards"]
  expect tab.texts(css(".receipt small")).any(line => line.starts_with("{cubic_feet} cu ft "))
  expect tab.is_visible("The mulch is already down under {name}. That makes {fewer} fewer bags.")
}

test "the list has enough for the ground round two ticked pieces in one big bed" {
  tab = open_yard([red, Item { ..blue, x: 300 }], outline: :square)
  tab.click("Materials")
  tab.click("One big bed")
  for name in ["Red", "Blue"] { tick(tab, name) }
  tab.click("Materials")

  // They need 8.65 cubic feet.
  volume = tab.texts(css(".receipt small")).first_where(line => line.contains(" cu ft ")) else ""
  expect volume.cut(' ').0.to_int() is some(9..=16)
  expect bags(tab) is "5 bags" | "6 bags" | "7 bags" | "8 bags"
}

test "a tick doesn't make up for a missing figure" {
  tab = open_yard([red, blue], outline: :square)
  tab.click(on_map("Red"))
  enter(tab, "Clear space all round", "")
  tab.click(mulch_box)
  expect tab.is_checked(mulch_box) and warnings(tab) == ["Clear space all round is missing."]
  expect verdict(tab) == "1 of 2 pieces needs attention" and tab.is_visible("Each family, so far")
}

test "each part of a playset has its own tick" {
  tab = open_yard(playset, outline: :square)
  names = ["Tower", "Slide", "Swing"]
  expect totals(tab)[1..3] == ["281 bags", "28 boards"]
  tick(tab, "Swing")
  expect bags(tab) == "68 bags"
  for name in ["Tower", "Slide"] { tick(tab, name) }
  expect totals(tab)[1..3] == ["0 bags", "28 boards"]

  tab.click("Detach this part")
  tab.click("Join to…")
  tab.click(role(:menuitem, "Playset"))
  expect names.all(name => is_ticked(tab, name)) and verdict(tab) == "The piece passes"
  tab.click("Materials")
  expect tab.is_visible(
    "The mulch is already down under Tower, Slide and Swing. That makes 281 fewer bags."
  )

  tab.click(on_map("Slide"))
  tab.click("Move this part alone")
  tab.press("left")
  expect names.map(name => is_ticked(tab, name)) == [true, false, true]
  tab.press_in(on_map("Swing"), "right")
  expect not names.any(name => is_ticked(tab, name))
  expect tab.screen().contains("The mulch tick is cleared for Tower and Swing,")
}

test "no part of a playset's duplicate is ticked" {
  tab = open_yard(playset.map(ticked), outline: :square)
  tab.click(on_map("Tower"))
  tab.click("Duplicate")
  expect tab.count(css(".movable")) == 6 and not has_notice(tab)
  tab.click("Materials")
  expect tab.screen().contains("The mulch is already down under Tower, Slide and Swing. ")
}

test "only equipment has a tick, even in a file that's made by hand" {
  tab = open_yard([red, ticked(Item(:sandbox, 480, 180))], outline: :square)
  tab.click(on_map("Sandbox"))
  expect not tab.is_visible(mulch_box)
  tab.click("Materials")
  expect bags(tab) == "120 bags" and tab.count(css(".already-down")) == 0
}
