import test_tabs { BrowserTab, css, role }
import ../rules/item { Item }
import ../rules/samples { joined, piece, playset, slide, swing, tower }
import ../steps {
  drag, enter, on_map, open_yard, place_of, places_of_parts, totals, verdict, warnings,
}

with test_tabs

fn join(tab: BrowserTab, name: Str, other: Str) {
  tab.focus(on_map(name))
  tab.click("Join to…")
  tab.click(role(:menuitem, other))
}

fn all_warnings(tab: BrowserTab) -> List<Text> {
  tab.click("All pieces")
  warnings(tab)
}

test "three pieces pass once they're joined, and cost the same" {
  tab = open_yard([tower, slide, swing])
  tab.click("Materials")
  tab.click("Square corners")
  tab.click("Pieces")
  (places, figures) = (places_of_parts(tab), totals(tab))
  expect verdict(tab) == "3 of 3 pieces need attention" and warnings(tab).size == 12
  expect figures[..3] == ["599 sq ft", "281 bags", "28 boards"]

  join(tab, "Slide", "Tower")
  expect tab.screen().contains("Join only what's bolted together.")
  join(tab, "Swing", "Playset")
  expect verdict(tab) == "The piece passes" and tab.count(css(".clash, .run")) == 0
  expect tab.texts(css(".inspector .badge")) == ["Passes"] and tab.is_disabled("Join to…")
  expect (places_of_parts(tab), totals(tab)) == (places, figures)
  tab.click("Materials")
  expect tab.is_visible("$1,544.25")

  tab.focus(on_map("Swing"))
  tab.click("Detach this part")
  expect verdict(tab) == "2 of 2 pieces need attention"
  tab.focus(on_map("Slide"))
  tab.click("Detach this part")
  expect all_warnings(tab).size == 12 and tab.count(css(".playset")) == 0
  expect (places_of_parts(tab), totals(tab)) == (places, figures)

  for _ in 0..2 { tab.click("Undo") }
  expect verdict(tab) == "The piece passes"
  tab.click("Undo")
  expect verdict(tab) == "2 of 2 pieces need attention"
}

test "only other equipment can be joined, and a playset goes by its own name" {
  tab = open_yard(joined([tower, slide]) + [Item(:sandbox, 60, 540), swing, piece(:dome, 600, 480)])
  tab.click("Edit Sandbox")
  expect not tab.is_visible("Join to…")
  tab.focus(on_map("Slide"))
  enter(tab, "Name of the playset", " Fort ")
  tab.focus(on_map("Swing"))
  tab.click("Join to…")
  expect tab.texts(role(:menuitem)) == ["Fort", "Dome"]
}

test "removing all but one part leaves an ordinary piece" {
  tab = open_yard(playset)
  for name in ["Tower", "Swing"] {
    expect tab.count(css(".playset")) == 1
    tab.click("Edit {name}")
    tab.click("Remove part")
  }

  expect tab.count(css(".playset")) == 0 and tab.texts(css(".checklist strong")) == ["Slide"]
  expect verdict(tab) == "The piece passes"
}

test "a swing that's moved alone passes from touching the tower to 6 inches off it" {
  tab = open_yard(playset)
  tab.click("Edit Swing")
  tab.click("Move this part alone")
  enter(tab, "From the left", "26 ft 5 in")
  expect warnings(tab) == ["Tower stands in Swing's arc."]
    and not tab.is_visible("Find a clear spot")
  enter(tab, "From the left", "27 ft")
  expect verdict(tab) == "The piece passes"
  enter(tab, "From the left", "27 ft 1 in")
  expect warnings(tab).size == 1 and warnings(tab)[0].starts_with("Playset has come apart.")
}

test "a slide can be moved and turned alone, until its lane overlaps an arc" {
  tab = open_yard(playset)
  tab.click("Edit Slide")
  tab.click("Move this part alone")
  enter(tab, "From the left", "21 ft")
  expect verdict(tab) == "The piece passes"
  enter(tab, "From the left", "21 ft 1 in")
  expect verdict(tab) == "1 of 1 piece needs attention"

  enter(tab, "From the left", "18 ft")
  enter(tab, "From the top", "23 ft 6 in")
  for _ in 0..6 { tab.click("Turn left") }
  expect places_of_parts(tab) == ["(240 240) (0)", "(216 282) (270)", "(318 240) (0)"]
  expect warnings(tab) == ["Slide's lane overlaps Swing's arc."]
  expect tab.attribute(css(".clash"), "points") == "336,270 336,294 264,294 264,270"
}

test "a part is dragged and nudged alone only until another is selected" {
  tab = open_yard(playset)
  tab.click(on_map("Swing"))
  tab.click("Move this part alone")
  tab.press("right")
  drag(tab, (324, 240), (324, 228))
  expect places_of_parts(tab) == ["(240 240) (0)", "(240 312) (0)", "(324 228) (0)"]
  expect tab.count(css(".carried")) == 0

  drag(tab, (240, 240), (252, 240))
  expect places_of_parts(tab) == ["(252 240) (0)", "(252 312) (0)", "(336 228) (0)"]
}

test "a playset is moved clear of a tree in its slide's run-out, and fails on a run-out of 0" {
  tree = Item { ..Item(:tree, 162, 432), name: "Birch", width: 24 }
  tab = open_yard(playset + [tree])
  tab.click("Edit Tower")
  expect tab.texts(css(".to-mend :is(b, li)")) == ["Slide", "Birch stands in its clear space."]
  tab.click("Find a clear spot")
  expect verdict(tab) == "The piece passes"

  // A half turn is enough, so the selected part stays where it is.
  expect places_of_parts(tab) == ["(240 240) (180)", "(240 168) (180)", "(162 240) (180)"]

  tab.click(on_map("Slide"))
  enter(tab, "Run-out", "0")
  expect verdict(tab) == "1 of 1 piece needs attention" and tab.is_visible("Each family, so far")
}

test "a new playset has eight missing figures, and no other warning" {
  tab = open_yard([])
  tab.click("Add playset")
  expect places_of_parts(tab) == ["(360 300) (0)", "(360 372) (0)", "(438 300) (0)"]
  expect tab.value("Name of the playset") == "Playset" and tab.value("Width") == "4 ft"
  expect warnings(tab).size == 8 and warnings(tab).all(text => text.ends_with(" is missing."))
  expect verdict(tab) == "1 of 1 piece needs attention"
  tab.click("Undo")
  expect verdict(tab) == "No equipment yet"
}

test "a copy is a separate playset, in the same shape, and one undo takes it away" {
  set_time_limit(2m)
  tab = open_yard(playset)
  tab.focus(on_map("Swing"))
  tab.press("r")
  tab.click("Duplicate")
  expect tab.count(css(".movable")) == 6 and verdict(tab).contains(" 2 pieces ")

  // Squared up, its parts touch as the first one's did.
  places = places_of_parts(tab)
  while not place_of(tab, "Tower 2").ends_with("rotate(0)") { tab.press("r") }
  enter(tab, "From the left", "40")
  enter(tab, "From the top", "30")
  expect ["Slide 2", "Swing 2"].map(name => place_of(tab, name))
    == ["translate(480 432) rotate(0)", "translate(558 360) rotate(0)"]
  expect places_of_parts(tab) == places
  tab.click("All pieces")
  expect tab.texts(css(".playset > .item-row strong")) == ["Playset", "Playset 2"]

  tab.click("Edit Playset 2")
  tab.click("Duplicate")
  expect tab.count(css(".movable")) == 9
  tab.click("Undo")
  expect tab.count(css(".movable")) == 6
}

test "a playset is added or copied to a plan of 37 items, but not to one of 38" {
  (trees, control) = (each(34, 35), each("Add playset", "Duplicate"))
  tab = open_yard(playset + List.filled(trees, Item(:tree, 40, 560)))
  tab.click("Edit Playset")
  tab.click(control)
  notice =
    "A plan can hold 40 items, and each of a playset's parts is one. Make room for 3 to add it."
  expect (tab.count(css(".movable")), tab.is_visible(notice))
    == if trees == 34 { (40, false) } else { (38, true) }
}

test "a playset is added whole to a yard that only just holds its centers, or not at all" {
  width = each(77, 78)
  tab = open_yard([], width: width, length: 72)
  tab.click("Add playset")
  if width == 78 {
    expect places_of_parts(tab) == ["(0 0) (0)", "(0 72) (0)", "(78 0) (0)"]
  } else {
    expect tab.is_visible("The yard is too small for a playset.") and tab.is_disabled("Undo")
  }
}
