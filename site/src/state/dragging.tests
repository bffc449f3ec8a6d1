// Pressing and dragging, with a mouse and with a finger. Positions here are pixels of the window.
import test_tabs { BrowserTab, css }
import ../rules/beds { Outline }
import ../rules/item { Item }
import ../rules/samples { blue, red, yard_with }
import ../steps { on_map, open_plan, place_of }

with test_tabs

const phone = (390, 844)
const desktop = (1440, 900)
const red_at_first = "translate(180 180) rotate(0)"

fn open_yard(size: (Int, Int), items: [Item] = [red, blue]) -> BrowserTab {
  var saved = yard_with([], items)
  saved.outline = Outline.square
  tab = open_plan(saved)
  tab.resize(size.0, size.1)
  tab
}

type Hand = mouse | finger

// The steps measure from the top of the page, which may have scrolled.
fn on_page(tab: BrowserTab, pixel: Spot) -> Spot {
  whole = tab.bounding_box(css("html"))
  pixel - Spot { x: whole.x, y: whole.y }
}

fn Hand.down(self, tab: BrowserTab, pixel: Spot) {
  Spot { x, y } = on_page(tab, pixel)
  if self == :finger { return tab.finger_down(css("html"), x, y) }
  tab.point_at(css("html"), x, y)
  tab.pointer_down()
}

fn Hand.move(self, tab: BrowserTab, pixel: Spot) {
  Spot { x, y } = on_page(tab, pixel)
  if self == :finger { tab.finger_move(css("html"), x, y) } else { tab.point_at(css("html"), x, y) }
}

fn Hand.up(self, tab: BrowserTab) {
  if self == :finger { tab.finger_up() } else { tab.pointer_up() }
}

fn Hand.drag(self, tab: BrowserTab, from: Spot, to: Spot) {
  @down(tab, from)
  @move(tab, to)
  @up(tab)
}

// Where a point of the yard, in inches, is drawn now.
fn pixel_at(tab: BrowserTab, x: Int, y: Int) -> Spot {
  lawn = tab.bounding_box(css(".lawn"))
  Spot { x: lawn.x, y: lawn.y } + Spot { x: F64(x), y: F64(y) } * (lawn.width / 720.0)
}

fn middle_of(tab: BrowserTab, target: Str) -> Spot {
  box = tab.bounding_box(target)
  Spot { x: box.x + box.width / 2.0, y: box.y + box.height / 2.0 }
}

fn scrolled(tab: BrowserTab) -> F64 { -tab.bounding_box(css("html")).y }

test "one finger drags a piece and turns it, and doesn't scroll the page" {
  tab = open_yard(each(phone, desktop))
  Hand.finger.drag(tab, pixel_at(tab, 180, 180), pixel_at(tab, 288, 180))
  expect place_of(tab, "Red") == "translate(288 180) rotate(0)"
  tab.click("Undo")
  expect place_of(tab, "Red") == red_at_first and tab.is_disabled("Undo")

  Hand.finger.drag(tab, pixel_at(tab, 180, 180), pixel_at(tab, 180, 108))
  expect place_of(tab, "Red") == "translate(180 108) rotate(0)" and scrolled(tab) == 0.0

  Hand.finger.drag(tab, middle_of(tab, css(".handle")), pixel_at(tab, 280, 108))
  expect place_of(tab, "Red") == "translate(180 108) rotate(90)" and scrolled(tab) == 0.0
}

test "a swipe up from the lawn or the mulch scrolls a phone's page" {
  tab = open_yard(phone)
  tab.tap(on_map("Red"))
  (x, y) = each((360, 500), (480, 260))
  Hand.finger.drag(tab, pixel_at(tab, x, y), pixel_at(tab, x, y - 200))
  expect scrolled(tab) > 50.0 and tab.is_disabled("Undo")
}
