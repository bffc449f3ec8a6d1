import codec
import json
import test_tabs { BrowserTab, css, open_tab }
import ../rules/item { Item, Playset }
import ../rules/samples { blue, playset, red, slide, swing, ticked, tower, yard_with }
import ../steps {
  bags, drag, enter, mulch_box, notices, on_map, open_yard, place_of, places_of_parts, totals,
  verdict, warnings,
}

with test_tabs

const moved = "translate(324 288) rotate(0)"

fn open_changed() -> BrowserTab {
  tab = open_tab("/")
  drag(tab, (264, 288), (324, 288))
  tab
}

fn choose(tab: BrowserTab, entry: Str) {
  tab.click("More")
  tab.click(entry)
}

fn link_from(tab: BrowserTab) -> Text {
  tab.click("Copy link")
  "/#{(tab.copied() else "").cut('#').1 else ""}"
}

test "a link opens the same plan in another browser, and only once" {
  mine = open_changed()
  theirs = open_tab(link_from(mine), browser: "neighbor")
  expect place_of(theirs, "Seesaw") == moved and totals(theirs) == totals(mine)
  drag(theirs, (324, 288), (324, 318))
  theirs.reload()
  expect place_of(theirs, "Seesaw") == "translate(324 318) rotate(0)"
  expect not theirs.is_visible("Open the shared plan?")
}

test "off-limits ground goes in a link, with its name, size and turn" {
  mine = open_tab("/")
  mine.click("Add off limits")
  enter(mine, "Name", "Lane")
  enter(mine, "Width", "4")
  mine.click("Turn right")
  theirs = open_tab(link_from(mine), browser: "neighbor")
  expect place_of(theirs, "Lane") == place_of(mine, "Lane")
    and place_of(theirs, "Lane").ends_with("rotate(15)")
  expect theirs.count(css("[aria-label='Lane'] .barred[width='48'][height='120']")) == 1
}

test "a link asks before it replaces someone's work" {
  link = link_from(open_changed())
  theirs = open_tab("/", browser: "neighbor")
  drag(theirs, (264, 288), (264, 318))
  theirs.visit(link)
  expect theirs.is_visible("Open the shared plan?")
  theirs.click("Keep mine")
  expect place_of(theirs, "Seesaw") == "translate(264 318) rotate(0)"
  theirs.visit(link)
  theirs.click("Replace it")
  expect place_of(theirs, "Seesaw") == moved
}

test "a link that was cut short changes nothing" {
  tab = open_changed()
  tab.visit(link_from(tab)[..200])
  expect tab.is_visible("That link is damaged or cut short.") and place_of(tab, "Seesaw") == moved
}

test "a saved file opens again, and any other file is refused" {
  tab = open_changed()
  choose(tab, "Save to a file")
  tab.add_file("plan.json", "application/json", tab.downloads()[0].body)
  tab.add_file("notes.json", "application/json", `{"name": "Notes"}`.bytes)
  tab.click("Undo")

  choose(tab, "Open a file…")
  tab.drop_files(css(".drop-zone"), ["notes.json"])
  expect tab.is_visible("That file isn't a plan from this page.")
  choose(tab, "Open a file…")
  tab.drop_files(css(".drop-zone"), ["plan.json"])
  expect place_of(tab, "Seesaw") == moved
}

// The ways in which a plan reaches the page.
type Source = browser | link | file

// The text of a tab's plan, as it's stored, put in a link or saved to a file.
fn Source.text_from(self, tab: BrowserTab) -> Text {
  match self {
    :browser => tab.stored(:local, "plan") else ""
    :link => {
      encoded = link_from(tab).strip_prefix("/#plan=") else panic("the link has no plan")
      codec.from_base64_exact(encoded, codec.base64_url_safe)?.utf8_lossy() else ""
    }
    :file => {
      choose(tab, "Save to a file")
      tab.downloads()[0].body.utf8_lossy()
    }
  }
}

fn Source.bring(self, tab: BrowserTab, text: Str) {
  match self {
    :browser => tab.store(:local, "plan", text)
    :link => tab.visit("/#plan={codec.base64_url(text)}")
    :file => {
      tab.add_file("plan.json", "application/json", text.bytes)
      choose(tab, "Open a file…")
      tab.drop_files(css(".drop-zone"), ["plan.json"])
    }
  }
}

// Opens a plan in another family's browser.
fn Source.open(self, text: Str) -> BrowserTab {
  tab = open_tab("/", browser: "neighbor")
  @bring(tab, text)
  tab
}

// This is what the page saved when a figure of 0 could still pass.
const swing_with_zeros = """
  \{"name":"Yard","width":600,"length":480,"items":[\{"name":"Swing","kind":"swing","x":300,"y":240,
  "turn":0,"width":108,"length":60,"figures":\{"height":96,"around":0,"reach":0},
  "is_shareable":false}],"chart":\{"low":6,"middle":9,"high":12},"outline":"snug",
  "supplies":\{"bag_size":2.00,"bag_price":4.25,"settling":25,"board_length":96,"board_height":6,
  "board_price":12.50,"families":6}}
  """

test "a 0 is missing in a plan that was saved, linked or sent as a file" {
  tab = each(Source.all).open(swing_with_zeros)
  expect verdict(tab) == "1 of 1 piece needs attention"
  expect warnings(tab) == ["Clear space all round is missing.", "Swing arc is missing."]
  expect not tab.screen().contains("than the usual") and tab.is_visible("Each family, so far")
  tab.click("Edit Swing")
  expect not tab.is_checked(mulch_box)
}

test "starting your own yard goes straight to its size" {
  tab = open_tab("/")
  tab.click("Start your own yard")
  enter(tab, "Yard, left to right", "12 m")
  expect verdict(tab) == "No equipment yet" and tab.value("Yard, left to right") == "39 ft 4 in"
}

test "emptying a yard asks first, and can be undone" {
  tab = open_changed()
  choose(tab, "Start with an empty yard")
  tab.click("Replace it")
  expect tab.count(css(".movable")) == 0
  tab.click("Undo")
  expect place_of(tab, "Seesaw") == moved
}

test "an emptied yard keeps its depths and its prices" {
  tab = open_tab("/")
  tab.click("Materials")
  enter(tab, "Price of a bag, $", "3.10")
  tab.click("Yard")
  enter(tab, "Falls up to 7 ft", "10")
  choose(tab, "Start with an empty yard")
  tab.click("Replace it")
  expect tab.value("Falls up to 7 ft") == "10 in"
  tab.click("Materials")
  expect tab.value("Price of a bag, $") == "3.10"
}

// The plan that it replaces has other beds, which mustn't be taken for a change to these.
test "a tick is kept when a plan is saved, linked or sent as a file" {
  set_time_limit(2m)
  mine = open_yard([red, blue])
  mine.click("Materials")
  mine.click("Square corners")
  mine.click(on_map("Red"))
  mine.click(mulch_box)

  source = each(Source.all)
  tab = source.open(source.text_from(mine))
  expect totals(tab) == ["512 sq ft", "120 bags", "32 boards", "$151.67"]
  tab.click("Materials")
  expect tab.is_visible("The mulch is already down under Red. That makes 120 fewer bags.")
}

test "a playset at a slant keeps its exact shape when it's saved, linked or sent as a file" {
  mine = open_yard(playset)
  mine.focus(on_map("Tower"))
  for key in ["r", "r", "t"] { mine.press(key) }

  source = each(Source.all)
  tab = source.open(source.text_from(mine))
  expect verdict(tab) == "The piece passes"
  expect places_of_parts(tab) == ["(240 240) (35)", "(199 299) (35)", "(304 285) (35)"]
  tab.focus(on_map("Tower"))
  for key in ["shift+t", "shift+r", "shift+r"] { tab.press(key) }
  expect places_of_parts(tab) == ["(240 240) (0)", "(240 312) (0)", "(318 240) (0)"]
}

test "a part that's left alone in a file opens as an ordinary piece" {
  cut = yard_with([playset[1]])
  tab = Source.file.open(json.encode(cut))
  expect place_of(tab, "Slide") == "translate(240 312) rotate(0)"
  expect tab.count(css(".playset")) == 0 and verdict(tab) == "The piece passes"
  expect json.try_decode<Plan>(tab.stored(:local, "plan") else "") == yard_with([slide])
}

test "a file that differs only by a lone part opens with no question, and no step to undo" {
  tab = open_yard([red, blue], outline: :square)
  var edited = json.decode<Plan>(Source.file.text_from(tab))
  edited.replace(0, Item { ..red, playset: Playset { number: 1, name: "Fort" } })
  Source.file.bring(tab, json.encode(edited))
  expect not tab.is_visible("Open this file?") and notices(tab).is_empty()
  expect tab.count(css(".playset")) == 0 and verdict(tab) == "Both pieces pass"
  expect tab.is_disabled("Undo")
}

// Parts are joined only if both the number and the name agree.
test "however a plan comes in, its playsets are just those that have two parts or more" {
  set_time_limit(2m)
  (labels, playsets) = each(
    ([(1, "Fort"), (2, "Fort"), (3, "Fort")], 0),
    ([(1, "Fort"), (1, "Den"), (1, "Fort")], 1),
    ([(1, "Fort"), (1, "Fort"), (1, "Fort")], 1),
  )

  parts = List.filled_by(3, at => Item {
    ..ticked([tower, slide, swing][at]),
    playset: Playset { number: labels[at].0, name: labels[at].1 },
  })

  tab = each(Source.all).open(json.encode(yard_with(parts)))
  expect tab.count(css(".checklist .playset")) == playsets and not tab.screen().contains("1 part")
  expect places_of_parts(tab) == ["(240 240) (0)", "(240 312) (0)", "(318 240) (0)"]
  expect bags(tab) == "0 bags"
}
