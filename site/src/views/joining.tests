import test_tabs { BrowserTab, css, role }
import ../rules/item { Item }
import ../rules/samples { joined, piece, playset, slide, swing, tower }
import ../steps { drag, enter, on_map, open_yard, places_of_parts, totals, verdict, warnings }

with test_tabs

fn join(tab: BrowserTab, name: Str, other: Str) {
  tab.focus(on_map(name))
  tab.click("Join to…")
  tab.click(role(:menuitem, other))
}

fn all_warnings(tab: BrowserTab) -> List<Text> {
  tab.click("All pieces")
  warnings(tab)
}

test "three pieces pass once they're joined, and cost the same" {
  tab = open_yard([tower, slide, swing])
  tab.click("Materials")
  tab.click("Square corners")
  tab.click("Pieces")
  (places, figures) = (places_of_parts(tab), totals(tab))
  expect verdict(tab) == "3 of 3 pieces need attention" and warnings(tab).size == 12
  expect figures[..3] == ["599 sq ft", "281 bags", "28 boards"]

  join(tab, "Slide", "Tower")
  expect tab.screen().contains("Join only what's bolted together.")
  join(tab, "Swing", "Playset")
  expect verdict(tab) == "The piece passes" and tab.count(css(".clash, .run")) == 0
  expect tab.texts(css(".inspector .badge")) == ["Passes"] and tab.is_disabled("Join to…")
  expect (places_of_parts(tab), totals(tab)) == (places, figures)
  tab.click("Materials")
  expect tab.is_visible("$1,544.25")

  tab.focus(on_map("Swing"))
  tab.click("Detach this part")
  expect verdict(tab) == "2 of 2 pieces need attention"
  tab.focus(on_map("Slide"))
  tab.click("Detach this part")
  expect all_warnings(tab).size == 12 and tab.count(css(".playset")) == 0
  expect (places_of_parts(tab), totals(tab)) == (places, figures)

  for _ in 0..2 { tab.click("Undo") }
  expect verdict(tab) == "The piece passes"
  tab.click("Undo")
  expect verdict(tab) == "2 of 2 pieces need attention"
}

test "only other equipment can be joined, and a playset goes by its own name" {
  tab = open_yard(joined([tower, slide]) + [Item(:sandbox, 60, 540), swing, piece(:dome, 600, 480)])
  tab.click("Edit Sandbox")
  expect not tab.is_visible("Join to…")
  tab.focus(on_map("Slide"))
  enter(tab, "Name of the playset", " Fort ")
  tab.focus(on_map("Swing"))
  tab.click("Join to…")
  expect tab.texts(role(:menuitem)) == ["Fort", "Dome"]
}

test "a swing that's moved alone passes from touching the tower to 6 inches off it" {
  tab = open_yard(playset)
  tab.click("Edit Swing")
  tab.click("Move this part alone")
  enter(tab, "From the left", "26 ft 5 in")
  expect warnings(tab) == ["Tower stands in Swing's arc."]
    and not tab.is_visible("Find a clear spot")
  enter(tab, "From the left", "27 ft")
  expect verdict(tab) == "The piece passes"
  enter(tab, "From the left", "27 ft 1 in")
  expect warnings(tab).size == 1 and warnings(tab)[0].starts_with("Playset has come apart.")
}

test "a slide can be moved and turned alone, until its lane overlaps an arc" {
  tab = open_yard(playset)
  tab.click("Edit Slide")
  tab.click("Move this part alone")
  enter(tab, "From the left", "21 ft")
  expect verdict(tab) == "The piece passes"
  enter(tab, "From the left", "21 ft 1 in")
  expect verdict(tab) == "1 of 1 piece needs attention"

  enter(tab, "From the left", "18 ft")
  enter(tab, "From the top", "23 ft 6 in")
  for _ in 0..6 { tab.click("Turn left") }
  expect places_of_parts(tab) == ["(240 240) (0)", "(216 282) (270)", "(318 240) (0)"]
  expect warnings(tab) == ["Slide's lane overlaps Swing's arc."]
  expect tab.attribute(css(".clash"), "points") == "336,270 336,294 264,294 264,270"
}

test "a part is dragged and nudged alone only until another is selected" {
  tab = open_yard(playset)
  tab.click(on_map("Swing"))
  tab.click("Move this part alone")
  tab.press("right")
  drag(tab, (324, 240), (324, 228))
  expect places_of_parts(tab) == ["(240 240) (0)", "(240 312) (0)", "(324 228) (0)"]
  expect tab.count(css(".carried")) == 0

  drag(tab, (240, 240), (252, 240))
  expect places_of_parts(tab) == ["(252 240) (0)", "(252 312) (0)", "(336 228) (0)"]
}
