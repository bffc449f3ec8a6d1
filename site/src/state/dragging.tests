// Pressing and dragging, with a mouse and with a finger.
import json
import random
import test_tabs { BrowserTab, css, open_tab }
import ../rules/item { Item, Kind, Pose }
import ../rules/plan { Plan }
import ../rules/samples { blue, red, ticked, yard_with }
import ../steps {
  bags, drag, mulch_box, on_map, open_yard, place_of, point, totals, verdict, warnings,
}

with test_tabs

const seesaw_at_first = "translate(264 288) rotate(0)"

test "a piece is checked while it's dragged, and is still there after a reload" {
  tab = open_tab("/")
  point(tab, 280, 288)
  tab.pointer_down()
  point(tab, 328, 294)
  expect verdict(tab) == "2 of 5 pieces need attention" and tab.count(css(".clash")) == 0
  tab.pointer_up()
  tab.reload()
  expect place_of(tab, "Seesaw") == "translate(312 294) rotate(0)"
}

test "a drag is one step to undo, and a click is none" {
  tab = open_tab("/")
  tab.click(on_map("Seesaw"))
  expect tab.is_disabled("Undo")
  point(tab, 264, 288)
  tab.pointer_down()
  for x in [280, 300, 324] { point(tab, x, 288) }
  tab.pointer_up()
  tab.click("Undo")
  expect place_of(tab, "Seesaw") == seesaw_at_first and tab.is_disabled("Undo")
  tab.click("Redo")
  expect place_of(tab, "Seesaw") == "translate(324 288) rotate(0)"
}

test "Escape or an undo puts back a piece that's being dragged" {
  tab = open_tab("/")
  point(tab, 264, 288)
  tab.pointer_down()
  point(tab, 400, 300)
  tab.press(each("escape", "ctrl+z"))
  point(tab, 420, 320)
  tab.pointer_up()
  expect place_of(tab, "Seesaw") == seesaw_at_first and tab.is_disabled("Undo")
}

test "a piece can't be dragged out of the yard" {
  tab = open_tab("/")
  drag(tab, (264, 288), (-25, 300))
  expect place_of(tab, "Seesaw") == "translate(0 300) rotate(0)"
}

test "the handle turns a piece, and so do the keys" {
  tab = open_tab("/")
  tab.click(on_map("Seesaw"))
  tab.hover(css(".handle"))
  tab.pointer_down()
  point(tab, 364, 288)
  tab.pointer_up()
  expect place_of(tab, "Seesaw") == "translate(264 288) rotate(90)"
  for key in ["r", "r", "shift+r", "right", "up", "up"] { tab.press(key) }
  expect place_of(tab, "Seesaw") == "translate(270 276) rotate(105)"
}

test "a finger drags a piece, and a second finger doesn't take it over" {
  tab = open_tab("/")
  tab.finger_down(css("svg.map"), 264.0, 288.0)
  tab.finger_down(css("svg.map"), 666.0, 390.0, finger: 2)
  tab.finger_move(css("svg.map"), 324.0, 300.0)
  tab.finger_move(css("svg.map"), 600.0, 450.0, finger: 2)
  tab.finger_up(finger: 2)
  tab.finger_up()
  expect place_of(tab, "Seesaw") == "translate(324 300) rotate(0)"
  expect place_of(tab, "Sandbox") == "translate(666 390) rotate(0)"
}

test "a piece follows the pointer when the plan is zoomed in, and the arrows move only the piece" {
  tab = open_tab("/")
  tab.click("Zoom in")
  test_tabs.wait(1s)
  lawn = tab.bounding_box(css(".lawn"))
  drag(tab, (264, 288), (324, 300))
  tab.press("right")
  expect place_of(tab, "Seesaw") == "translate(330 300) rotate(0)"
  expect tab.bounding_box(css(".lawn")) == lawn
}

const red_at_first = "translate(180 180) rotate(0)"

table Screen   | width: Int | height: Int {
  phone        | 390        | 844
  tablet       | 820        | 1180
  small_window | 900        | 700
  desktop      | 1440       | 900
}

fn Screen.show(self, tab: BrowserTab) { tab.resize(@width, @height) }

// `slack` is how far a click or a tap may slip. A hand's positions are pixels of the window.
table Hand | slack: F64 {
  mouse    | 4.0
  finger   | 15.0
}

// The steps measure from the top of the page, which may have scrolled.
fn on_page(tab: BrowserTab, pixel: Spot) -> Spot {
  whole = tab.bounding_box(css("html"))
  pixel - Spot { x: whole.x, y: whole.y }
}

fn Hand.down(self, tab: BrowserTab, pixel: Spot) {
  Spot { x, y } = on_page(tab, pixel)
  if self == :finger { return tab.finger_down(css("html"), x, y) }
  tab.point_at(css("html"), x, y)
  tab.pointer_down()
}

fn Hand.move(self, tab: BrowserTab, pixel: Spot) {
  Spot { x, y } = on_page(tab, pixel)
  if self == :finger { tab.finger_move(css("html"), x, y) } else { tab.point_at(css("html"), x, y) }
}

fn Hand.up(self, tab: BrowserTab) {
  if self == :finger { tab.finger_up() } else { tab.pointer_up() }
}

fn Hand.drag(self, tab: BrowserTab, from: Spot, to: Spot) {
  @down(tab, from)
  @move(tab, to)
  @up(tab)
}

// Where a point of the yard, in inches, is drawn now.
fn pixel_at(tab: BrowserTab, x: Int, y: Int) -> Spot {
  lawn = tab.bounding_box(css(".lawn"))
  Spot { x: lawn.x, y: lawn.y } + Spot { x: F64(x), y: F64(y) } * (lawn.width / 720.0)
}

fn middle_of(tab: BrowserTab, target: Str) -> Spot {
  box = tab.bounding_box(target)
  Spot { x: box.x + box.width / 2.0, y: box.y + box.height / 2.0 }
}

fn scrolled(tab: BrowserTab) -> F64 { -tab.bounding_box(css("html")).y }

test "one finger drags a piece and turns it, and doesn't scroll the page" {
  tab = open_yard([red, blue], outline: :square)
  each(Screen.phone, Screen.desktop).show(tab)
  Hand.finger.drag(tab, pixel_at(tab, 180, 180), pixel_at(tab, 288, 180))
  expect place_of(tab, "Red") == "translate(288 180) rotate(0)"
  tab.click("Undo")
  expect place_of(tab, "Red") == red_at_first and tab.is_disabled("Undo")

  Hand.finger.drag(tab, pixel_at(tab, 180, 180), pixel_at(tab, 180, 108))
  expect place_of(tab, "Red") == "translate(180 108) rotate(0)" and scrolled(tab) == 0.0

  Hand.finger.drag(tab, middle_of(tab, css(".handle")), pixel_at(tab, 280, 108))
  expect place_of(tab, "Red") == "translate(180 108) rotate(90)" and scrolled(tab) == 0.0
}

test "a swipe up from the lawn or the mulch scrolls a phone's page" {
  tab = open_yard([red, blue], outline: :square)
  Screen.phone.show(tab)
  tab.tap(on_map("Red"))
  (x, y) = each((360, 500), (480, 260))
  Hand.finger.drag(tab, pixel_at(tab, x, y), pixel_at(tab, x, y - 200))
  expect scrolled(tab) > 50.0 and tab.is_disabled("Undo")
}

test "a swipe from the lawn pans a plan that's zoomed in, and moves nothing else" {
  tab = open_yard([red, blue], outline: :square)
  Screen.phone.show(tab)
  tab.click("Zoom in")
  test_tabs.wait(1s)
  (from, saved) = (pixel_at(tab, 360, 360), tab.stored(:local, "plan"))
  to = from - Spot { x: 40.0, y: 0.0 }
  Hand.finger.drag(tab, from, to)
  expect pixel_at(tab, 360, 360).x.is_near(to.x, 0.01) and pixel_at(tab, 360, 360).y == to.y
  expect scrolled(tab) == 0.0 and tab.stored(:local, "plan") == saved and tab.is_disabled("Undo")
}

test "a drag goes on off the drawing, and ends when the mouse is let go over the side panel" {
  tab = open_yard([red, blue], outline: :square)
  Screen.desktop.show(tab)
  from = pixel_at(tab, 480, 180)
  Hand.mouse.drag(tab, from, Spot { x: middle_of(tab, css("aside")).x, y: from.y })
  at_the_edge = "translate(720 180) rotate(0)"
  expect place_of(tab, "Blue") == at_the_edge and totals(tab)[..2] == ["384 sq ft", "180 bags"]
  expect warnings(tab) == ["Its clear space goes past the edge of the yard."]

  Hand.mouse.move(tab, pixel_at(tab, 360, 400))
  expect place_of(tab, "Blue") == at_the_edge
  tab.click("Undo")
  expect place_of(tab, "Blue") == "translate(480 180) rotate(0)" and tab.is_disabled("Undo")
}

test "a piece that's half scrolled out of sight goes only where the pointer does" {
  hand = each(Hand.all)
  tab = open_yard([ticked(red), blue], outline: :square)
  Screen.small_window.show(tab)
  tab.click("Edit Blue")
  tab.scroll_by(css("aside"), 0.0, pixel_at(tab, 180, 180).y)
  expect pixel_at(tab, 180, 180).y.abs() < 1.0

  from = pixel_at(tab, 180, 192)
  if each(false, true) {
    hand.drag(tab, from, from + Spot { x: 1.0, y: 0.0 })
    expect place_of(tab, "Red") == red_at_first and bags(tab) == "120 bags"
    expect tab.value("Name") == "Red" and tab.is_checked(mulch_box)
  } else {
    hand.drag(tab, from, pixel_at(tab, 240, 192))
    expect place_of(tab, "Red") == "translate(240 180) rotate(0)"
  }
}

test "a tap that slips only selects, and a drag can come back to within a slip" {
  tab = open_yard([Item { ..red, x: 96 }, ticked(blue)], outline: :square)
  Screen.phone.show(tab)
  for (name, x, slip) in [("Red", 96, -1.0), ("Blue", 480, 14.0)] {
    from = pixel_at(tab, x, 180)
    Hand.finger.drag(tab, from, from + Spot { x: slip, y: 0.0 })
    expect tab.value("Name") == name and place_of(tab, name) == "translate({x} 180) rotate(0)"
  }

  expect tab.count(css(".verdict.passing")) == 1
  expect bags(tab) == "120 bags" and tab.is_disabled("Undo")

  Hand.finger.down(tab, pixel_at(tab, 96, 180))
  for x in [204, 102] { Hand.finger.move(tab, pixel_at(tab, x, 180)) }
  Hand.finger.up(tab)
  expect place_of(tab, "Red") == "translate(102 180) rotate(0)"
}

test "a tap selects a piece that has the focus already" {
  tab = open_yard([red, blue], outline: :square)
  Screen.phone.show(tab)
  tab.press_in(on_map("Red"), "escape")
  expect tab.count(css(".selection")) == 0
  tab.tap(on_map("Red"))
  expect tab.value("Name") == "Red"
}

fn pose_saved(tab: BrowserTab) -> Pose {
  json.decode<Plan>(tab.stored(:local, "plan") else "").items[0].pose()
}

// Presses on an item in the middle of the yard, and takes the pointer to each of `path` in turn,
// which are measured from the press.
fn expect_to_follow(tab: BrowserTab, hand: Hand, kind: Kind, grip: Grip, path: [Spot; 2]) {
  held = Item { ..Item(kind, 360, 300), name: "Held" }
  tab.store(:local, "plan", json.encode(yard_with([held])))
  is_by_handle = grip == :handle and held.can_turn()
  if is_by_handle { tab.click(on_map("Held")) }
  center = pixel_at(tab, 360, 300)
  inch = pixel_at(tab, 361, 300).x - center.x
  from = if is_by_handle { middle_of(tab, css(".handle")) } else { center }
  lawn = tab.bounding_box(css(".lawn"))

  hand.down(tab, from)
  for step in path { hand.move(tab, from + step) }
  expect tab.bounding_box(css(".lawn")) == lawn
  hand.up(tab)

  pose = pose_saved(tab)
  if path.all(step => step.x.hypot(step.y) <= hand.slack) {
    expect pose == held.pose()
  } else if is_by_handle {
    // It faces the pointer, to the nearest five degrees.
    aim = from + path[1] - center
    heading = (F64(pose.turn) * 5.0).to_radians()
    along = aim.x * heading.sin() - aim.y * heading.cos()
    expect (pose.x, pose.y) == (360, 300)
    expect along >= aim.x.hypot(aim.y) * (2.5).to_radians().cos() - 0.01
  } else {
    // It has gone as far as the pointer did, to the nearest three inches.
    miss = Spot { x: F64(pose.x - 360), y: F64(pose.y - 300) } - path[1] / inch
    expect max(miss.x.abs(), miss.y.abs()) <= 1.51
    expect (pose.x % 3, pose.y % 3, pose.turn) == (0, 0, 0)
  }
}

// Each press takes Chromium about a second, so a few are drawn for each screen, from a seed.
test "an item follows a mouse or a finger in any direction, and the drawing stays still" {
  set_time_limit(5m)
  (hand, screen, is_zoomed) = (each(Hand.all), each(Screen.all), each(false, true))
  tab = open_yard([red, blue], outline: :square)
  screen.show(tab)
  if is_zoomed {
    tab.click("Zoom in")
    test_tabs.wait(1s)
  }

  var rng = random.new(u64(Int(screen) * 2 + if is_zoomed { 1 } else { 0 }))
  for grip in [Grip.body, :body, :handle] {
    path = [some_step(edit rng, 70), some_step(edit rng, 70)]
    expect_to_follow(tab, hand, Kind.all[rng.below(Kind.all.size)], grip, path)
  }
}

fn some_step(edit rng: random.Rng, most: Int) -> Spot {
  Spot { x: F64(rng.below(2 * most + 1) - most), y: F64(rng.below(2 * most + 1) - most) }
}

// The ways in which the drawing could move under a pointer that has just been pressed. The browser
// scrolls to whatever gets the focus, and has to scroll back if the page gets shorter.
type Upset = cut_by_top | cut_by_bottom | cut_by_frame | shorter_panel | wheel

test "wherever the drawing goes, an item moves just as far as the pointer does" {
  set_time_limit(5m)
  (hand, upset, inches) = (each(Hand.all), each(Upset.all), each(0, 60))
  (x, y) = if upset == :cut_by_frame { (360, 144) } else { (360, 480) }
  tab = open_yard([Item(:shed, x, y), red], outline: :square)
  tab.resize(900, if upset == :cut_by_bottom { 500 } else { 1000 })
  tab.focus(on_map("Red"))
  match upset {
    :cut_by_top => {
      tab.resize(900, 600)
      tab.scroll_by(css(".map"), 0.0, pixel_at(tab, x, y - 12).y)
    }
    :cut_by_bottom => tab.scroll_by(css(".top"), 0.0, pixel_at(tab, x, y + 12).y - 500.0)
    :cut_by_frame => {
      tab.click("Zoom in")
      test_tabs.wait(1s)
    }
    :shorter_panel => tab.scroll_by(css(".top"), 0.0, pixel_at(tab, x, y - 60).y)
    :wheel => {}
  }

  (from, to) = (pixel_at(tab, x, y), pixel_at(tab, x + inches, y))
  hand.down(tab, from)
  if upset == :wheel { tab.scroll_by(on_map("Shed"), 0.0, 40.0) }
  is_still = pixel_at(tab, x, y) == from
  hand.move(tab, to + Spot { x: 0.5, y: 0.0 })
  hand.up(tab)
  expect place_of(tab, "Shed") == "translate({x + inches} {y}) rotate(0)"
  expect tab.value("Name") == "Shed" and tab.is_disabled("Undo") == (inches == 0)
  expect is_still == (upset is not :shorter_panel | :wheel)
}

// On a phone even the mouse's 4 px are 8 in, so every slip here would show if it were a drag.
test "a press changes nothing until it has gone past its slack, and is a drag from then on" {
  set_time_limit(5m)
  (hand, grip) = (each(Hand.all), each(Grip.all))
  tab = open_yard([ticked(red), blue], outline: :square)
  Screen.phone.show(tab)
  saved = tab.stored(:local, "plan")
  if grip == :handle { tab.click(on_map("Red")) }
  from = if grip == :handle { middle_of(tab, css(".handle")) } else { pixel_at(tab, 180, 180) }

  // It wanders all round the edge of its slack, which is a long way in all.
  hand.down(tab, from)
  for eighth in 0..8 {
    angle = (F64(eighth) * 45.0).to_radians()
    hand.move(tab, from + Spot { x: angle.cos(), y: angle.sin() } * hand.slack)
    expect place_of(tab, "Red") == red_at_first
  }

  hand.up(tab)
  expect tab.stored(:local, "plan") == saved and tab.is_disabled("Undo")
  expect tab.value("Name") == "Red"

  // This is only just past it, and by neither its x nor its y alone.
  hand.down(tab, from)
  hand.move(tab, from + Spot { x: 0.72, y: 0.72 } * hand.slack)
  expect place_of(tab, "Red") != red_at_first
  hand.move(tab, from + Spot { x: 3.0, y: 0.0 })
  hand.up(tab)
  expect place_of(tab, "Red")
    == if grip == :body { "translate(186 180) rotate(0)" } else { "translate(180 180) rotate(5)" }
}

// A test's tab has no pen to press with.
test "a pen has the slack of a finger" {
  origin = Spot { x: 100.0, y: 100.0 }
  expect not is_past_slack(PointerEvent { pen: true, client_x: 109.0, client_y: 88.0 }, origin)
  expect is_past_slack(PointerEvent { pen: true, client_x: 109.0, client_y: 87.9 }, origin)
}
