import test_tabs { BrowserTab, css, open_tab }
import ../rules/samples { red }
import ../steps { drag, on_map, open_yard }

with test_tabs

// Whether a complaint about the field is showing somewhere outside the panel that held it.
fn is_reported(tab: BrowserTab, field: Str) -> Bool {
  tab.screen().contains("{field}: Not changed.")
}

type Exit = next_field | other_piece | finger_on_piece | lawn | other_tab | new_piece | build_sheet

fn leave(tab: BrowserTab, exit: Exit) {
  match exit {
    :next_field => tab.press("tab")
    :other_piece => tab.click(on_map("Seesaw"))
    :finger_on_piece => tab.tap(on_map("Seesaw"))
    :lawn => drag(tab, (580, 470), (580, 470))
    :other_tab => tab.click("Materials")
    :new_piece => tab.click("Add tree")
    :build_sheet => tab.click("Build sheet")
  }
}

test "however a field is left, its entry is stored or reported" {
  set_time_limit(3m)
  exit = each(Exit.all)
  tab = open_tab("/")
  tab.click("Edit Swings")
  tab.type("Swing arc", "13")
  leave(tab, exit)
  expect not is_reported(tab, "Swing arc")

  tab.reload()
  tab.click("Edit Swings")
  expect tab.value("Swing arc") == "13 ft"
  tab.type("Swing arc", "fourteen")
  leave(tab, exit)
  expect is_reported(tab, "Swing arc")
}

test "every length field reports an entry that's out of its range" {
  set_time_limit(3m)
  panel = each("Edit Swings", "Materials", "Yard")
  tab = open_tab("/")
  tab.click(panel)
  fields = tab.texts(css("aside .field label"))
  expect fields.size >= 2
  for field in fields {
    tab.type(field, "999 ft")
    tab.click(if panel == "Yard" { "Materials" } else { "Yard" })
    expect is_reported(tab, field)
    tab.reload()
    tab.click(panel)
  }
}

test "a height that's given twice is refused, with the usual notice" {
  tab = open_yard([red])
  tab.click("Edit Red")
  tab.type("Fall height", "4.9 ft 59 in")
  tab.click("All pieces")
  expect is_reported(tab, "Fall height")
  tab.click("Edit Red")
  expect tab.value("Fall height") == "5 ft" and tab.is_disabled("Undo")
}
