import test_tabs { BrowserTab, css, open_tab }
import ../rules/samples { blue, red }
import ../steps { drag, enter, on_map, open_yard, warnings }

with test_tabs

// Whether a complaint about the field is showing somewhere outside the panel that held it.
fn is_reported(tab: BrowserTab, field: Str) -> Bool {
  tab.screen().contains("{field}: Not changed.")
}

type Exit = next_field | other_piece | finger_on_piece | lawn | other_tab | new_piece | build_sheet

fn leave(tab: BrowserTab, exit: Exit) {
  match exit {
    :next_field => tab.press("tab")
    :other_piece => tab.click(on_map("Seesaw"))
    :finger_on_piece => tab.tap(on_map("Seesaw"))
    :lawn => drag(tab, (580, 470), (580, 470))
    :other_tab => tab.click("Materials")
    :new_piece => tab.click("Add tree")
    :build_sheet => tab.click("Build sheet")
  }
}

test "however a field is left, its entry is stored or reported" {
  set_time_limit(3m)
  exit = each(Exit.all)
  tab = open_tab("/")
  tab.click("Edit Swings")
  tab.type("Swing arc", "13")
  leave(tab, exit)
  expect not is_reported(tab, "Swing arc")

  tab.reload()
  tab.click("Edit Swings")
  expect tab.value("Swing arc") == "13 ft"
  tab.type("Swing arc", "fourteen")
  leave(tab, exit)
  expect is_reported(tab, "Swing arc")
}

test "every length field reports an entry that's out of its range" {
  set_time_limit(3m)
  panel = each("Edit Swings", "Materials", "Yard")
  tab = open_tab("/")
  tab.click(panel)
  fields = tab.texts(css("aside .field label"))
  expect fields.size >= 2
  for field in fields {
    tab.type(field, "999 ft")
    tab.click(if panel == "Yard" { "Materials" } else { "Yard" })
    expect is_reported(tab, field)
    tab.reload()
    tab.click(panel)
  }
}

test "a height that's given twice is refused, with the usual notice" {
  tab = open_yard([red])
  tab.click("Edit Red")
  tab.type("Fall height", "4.9 ft 59 in")
  tab.click("All pieces")
  expect is_reported(tab, "Fall height")
  tab.click("Edit Red")
  expect tab.value("Fall height") == "5 ft" and tab.is_disabled("Undo")
}

test "a length that can't be used changes nothing, and says why" {
  tab = open_tab("/")
  tab.click("Edit Swings")
  enter(tab, "Swing arc", "twelve")
  expect tab.texts(css("aside [role=alert]"))
    == ["Not changed. Write a length such as 6 ft 3 in, 75 in or 1.9 m."]
  enter(tab, "Swing arc", "500")
  expect tab.texts(css("aside [role=alert]")) == ["Not changed. It has to be from 0 ft to 200 ft."]
  enter(tab, "Along the beam", each("", "0"))
  expect (tab.value("Swing arc"), tab.value("Along the beam")) == ("12 ft", "9 ft")
  expect tab.is_disabled("Undo")
}

test "a refused figure is reported, though the click that leaves it closes its panel" {
  tab = open_tab("/")
  tab.click("Edit Climbing dome")
  tab.type("Clear space all round", "8 ft (2.4 m)")
  tab.click("All pieces")
  expect tab.is_visible(
    "Clear space all round: Not changed. Write a length such as 6 ft 3 in, 75 in or 1.9 m."
  )
}

test "a length can be copied as the instructions print it" {
  tab = open_tab("/")
  tab.click("Edit Toddler cube")
  for (typed, shown) in [
    ("72 in.", "6 ft"),
    ("6 ft. 3 in.", "6 ft 3 in"),
    (`6'-3"`, "6 ft 3 in"),
    (`74-1/2"`, "6 ft 3 in"),
    (`6'-2-1/2"`, "6 ft 3 in"),
  ] {
    enter(tab, "Clear space all round", "1")
    enter(tab, "Clear space all round", typed)
    expect tab.value("Clear space all round") == shown
  }

  tab.click("Yard")
  enter(tab, "Yard, left to right", `40'-6-1/2"`)
  expect tab.value("Yard, left to right") == "40 ft 6 in"
}

test "a range or a minus sign is refused, and the figure stays as it was" {
  tab = open_tab("/")
  tab.click("Edit Swings")
  enter(tab, "Clear space all round", each("6-3", "6-8 ft", "6 ft - 8 ft", "6'-8'", "6'-", "-6"))
  expect tab.texts(css("aside [role=alert]"))
    == ["Not changed. Write a length such as 6 ft 3 in, 75 in or 1.9 m."]
  expect tab.value("Clear space all round") == "6 ft" and tab.is_disabled("Undo")
}

test "a length that's copied in two units isn't doubled" {
  tab = open_tab("/")
  tab.click("Yard")
  enter(tab, "Yard, left to right", each("40 ft 12.2 m", `40'-480"`, "40'6'"))
  expect tab.value("Yard, left to right") == "60 ft"
  expect tab.count(css("aside [role=alert]")) == 1
}

test "a stray full stop doesn't stand in for a missing figure" {
  tab = open_tab("/")
  tab.click("Edit Toddler cube")
  enter(tab, "Clear space all round", each(".", ". ft"))
  expect tab.texts(css(".inspector .badge")) == ["Not yet"]
  expect warnings(tab) == ["Clear space all round is missing."]
}

test "a field's complaint goes when its value changes" {
  tab = open_tab("/")
  tab.click("Edit Swings")
  enter(tab, "From the left", "far")
  expect tab.count(css("aside [role=alert]")) == 1
  drag(tab, (576, 156), (570, 156))
  expect tab.count(css("aside [role=alert]")) == 0 and tab.value("From the left") == "47 ft 6 in"
}

test "a figure is rounded up and the yard is rounded down, however they're written" {
  (field, shown) = each(
    ("Fall height", ["6 ft 3 in", "6 ft 3 in", "7 ft", "6 ft 1 in"]),
    ("Yard, left to right", ["6 ft 2 in", "6 ft 3 in", "6 ft 11 in", "6 ft"]),
  )

  is_figure = field == "Fall height"
  tab = open_yard(if is_figure { [red, blue].list() } else { [] }, outline: :square)
  tab.click(if is_figure { "Edit Red" } else { "Yard" })
  for at, typed in ["190 cm", "6.0 ft 3 in", "6 ft 11.99 in", "6'. 1/2 in"] {
    enter(tab, field, "9")
    enter(tab, field, typed)
    expect tab.value(field) == shown[at]
  }

  for typed in ["1 1/2 ft 3 in", "6 feet. 3 in"] {
    enter(tab, field, "9")
    enter(tab, field, typed)
    expect tab.value(field) == "9 ft" and tab.count(css("aside [role=alert]")) == 1
  }
}
