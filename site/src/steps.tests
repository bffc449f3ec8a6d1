// Steps and questions that the page tests share.
import json
import test_tabs { BrowserTab, css }
import ./rules/beds { Outline }
import ./rules/item { Item }
import ./rules/plan { Plan, YardSide }
import ./rules/samples { yard_with }

pub const mulch_box = "Its mulch is already down"

// Opens the page with this plan already saved.
pub fn open_plan(saved: Plan) -> BrowserTab {
  tab = test_tabs.open_tab("/")
  tab.store(:local, "plan", json.encode(saved))
  tab
}

// Opens the page with a yard of these items, which is 60 by 50 feet unless a test says otherwise.
pub fn open_yard(
  items: [Item],
  outline: Outline = :snug,
  width: YardSide = 720,
  length: YardSide = 600,
) -> BrowserTab {
  open_plan(yard_with(items, outline: outline, width: width, length: length))
}

pub fn point(tab: BrowserTab, x: Int, y: Int) { tab.point_at(css("svg.map"), F64(x), F64(y)) }

// Drags from one point of the yard to another, in inches.
pub fn drag(tab: BrowserTab, from: (Int, Int), to: (Int, Int)) {
  point(tab, from.0, from.1)
  tab.pointer_down()
  point(tab, to.0, to.1)
  tab.pointer_up()
}

pub fn on_map(name: Str) -> Text { css(".movable[aria-label='{name}']") }

pub fn place_of(tab: BrowserTab, name: Str) -> Text {
  tab.attribute(css(".movable[aria-label='{name}'] .art"), "transform") else "nowhere"
}

// The places of the three parts that the playset's tests start from.
pub fn places_of_parts(tab: BrowserTab) -> List<Text> {
  ["Tower", "Slide", "Swing"].map(
    name => place_of(tab, name).replace("translate", "").replace("rotate", "")
  )
}

pub fn verdict(tab: BrowserTab) -> Text { tab.texts(css(".verdict")).join("") }

pub fn warnings(tab: BrowserTab) -> List<Text> { tab.texts(css("aside .warnings li")) }

pub fn totals(tab: BrowserTab) -> List<Text> { tab.texts(css(".workspace .totals dd")) }

pub fn bags(tab: BrowserTab) -> Text { totals(tab)[1] }

// The notices that are showing, without their close buttons.
pub fn notices(tab: BrowserTab) -> List<Text> {
  tab.texts(css(".toast")).map(text => Text(text.trim_suffix(" ×")))
}

pub fn enter(tab: BrowserTab, field: Str, text: Str) {
  tab.type(field, text)
  tab.press("enter")
}
