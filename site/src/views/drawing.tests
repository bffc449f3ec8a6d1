import test_tabs { css, open_tab }
import ../rules/item { Item }
import ../rules/samples { joined, next_door, piece, tower }
import ../steps { drag, enter, open_yard, place_of, point }

with test_tabs

test "the example's zones are drawn to its figures" {
  tab = open_tab("/")
  expect tab.count(css(".zone.around")) == 5 and tab.count(css(".zone.shareable")) == 3

  // The swings are 9 ft wide at (48 ft, 13 ft), and reach 12 ft each way.
  expect tab.attribute(css(".zone.arc"), "points") == "630,12 630,300 522,300 522,12"

  // The slide's foot is at 15 ft 6 in, and its run-out is 7 ft long and 14 ft wide.
  expect tab.attribute(css(".zone.run_out"), "points") == "186,186 186,270 18,270 18,186"
}

test "an arc and a run-out turn the same way as their piece's picture" {
  swing = Item { ..piece(:swing, 300, 240, reach: 100), width: 100, turn: 6 }
  slide = Item { ..piece(:slide, 300, 240, around: 8, reach: 100), length: 100, turn: 6 }
  tab = open_yard([swing, slide])
  expect place_of(tab, "Swing") == "translate(300 240) rotate(30)"

  // At 30°, 100 inches across go to (86.6, 50), and 100 inches down to (-50, 86.6).
  expect corners_of(tab, ".zone.arc")
    == ["206.7,301.6", "293.3,351.6", "306.7,128.4", "393.3,178.4"]

  // The run-out is 40 inches wide, and lies from 50 to 150 inches down from the center.
  expect corners_of(tab, ".zone.run_out")
    == ["207.7,359.9", "242.3,379.9", "257.7,273.3", "292.3,293.3"]
}

// Rounding can leave a tiny side at a corner, which is drawn as the same point twice.
fn corners_of(tab: test_tabs.BrowserTab, zone: Str) -> List<Text> {
  points = tab.attribute(css(zone), "points") else ""
  Set.of(points.words().list().map(point => Text(point))).keys().sorted()
}

test "the lawn and its rulers follow the yard's size" {
  tab = open_tab("/")
  tab.click("Yard")
  enter(tab, "Yard, left to right", "16")
  enter(tab, "Yard, top to bottom", "10")
  expect tab.count(css(".lawn[width='192'][height='120']")) == 1
  expect tab.texts(css(".ruler")) == ["0′", "5′", "10′", "15′", "0′", "5′", "10′"]
  expect tab.texts(css(".ruler[x='180']")) == ["15′"]
}

test "off-limits ground is hatched from side to side" {
  tab = open_yard([Item { ..next_door, width: 48, length: 24 }])
  expect tab.attribute(css(".map .hatch"), "d")
    == "M-15 -12L-24 -3M3 -12L-21 12M21 -12L-3 12M24 3L15 12"
}

test "off-limits ground lies beneath the other items, even those that were there first" {
  tab = open_yard([piece(:climber, 360, 180), next_door, Item(:shed, 400, 300)])
  drag(tab, (360, 180), (330, 180))
  expect place_of(tab, "Climber") == "translate(330 180) rotate(0)"
  drag(tab, (450, 30), (456, 36))
  expect place_of(tab, "Next door") == "translate(366 186) rotate(0)"

  tab.click("Build sheet")
  expect tab.count(css("dialog .art:has(.hatch) ~ .art")) == 2
}

fn name_at(tab: test_tabs.BrowserTab, name: Str) -> List<Int> {
  ["x", "y"].map(axis => {
    (tab.attribute(css(".map .name", text: name), axis)?.to_float() else -1.0).round()
      .to_int_clamped(-99, 9999)
  })
}

test "in the example, the shed's name is on the shed, and the tree's is under the tree" {
  tab = open_tab("/")
  expect name_at(tab, "Shed") == [60, 462] and name_at(tab, "Old maple") == [72, 402]
  expect name_at(tab, "Gate") == [258, 486] and tab.count(css(".leader")) == 0
}

test "a name that would read as another item's has a line to its own" {
  tab = open_yard([Item(:gate, 300, 477), Item(:tree, 300, 410)], width: 600, length: 480)
  expect tab.attribute(css(".leader.end"), "d") == "M300,477h0"
}

// These are measured in a real browser, since the page only estimates how wide its lettering is.
test "a playset's names don't cover one another, at any turn, on a desktop or a phone" {
  set_time_limit(2m)
  parts = [
    Item { ..tower, name: "Tall wooden tower" },
    Item { ..samples.slide, name: "WAVY MAMMOTH SLIDE" },
    Item { ..samples.swing, name: "Two swings and a trapeze" },
    Item { ..tower, name: "Lower deck" },
    Item { ..tower, name: "Crow's nest", x: 230 },
  ]

  tab = open_yard(joined(parts))
  tab.resize(each(1280, 360), 800)
  tab.focus(steps.on_map("Lower deck"))
  for _ in 0..8 {
    boxes = parts.map(part => tab.bounding_box(css(".map .name", text: part.name)))
    for at, a in boxes {
      for b in boxes[..at] {
        expect a.x + a.width <= b.x
          or b.x + b.width <= a.x
          or a.y + a.height <= b.y
          or b.y + b.height <= a.y
      }
    }

    for _ in 0..3 { tab.press("r") }
  }
}

test "a slide's lane is drawn only while it's part of a playset" {
  tab = open_yard(joined([tower, samples.slide]))
  expect corners_of(tab, ".map .lane") == ["228,360", "228,432", "252,360", "252,432"]
  expect tab.is_visible("Slide lane")

  tab.click("Edit Slide")
  tab.click("Detach this part")
  expect tab.count(css(".lane")) == 0 and not tab.is_visible("Slide lane")
}
