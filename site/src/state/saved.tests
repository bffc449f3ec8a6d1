import test_tabs { open_tab }
import ../steps { drag, place_of }

with test_tabs

test "another tab's change arrives, and can't be undone from here" {
  (first, second) = (open_tab("/"), open_tab("/"))
  drag(first, (264, 288), (324, 288))
  drag(second, (666, 390), (666, 450))
  expect place_of(first, "Sandbox") == "translate(666 450) rotate(0)" and first.is_disabled("Undo")
  expect place_of(second, "Seesaw") == "translate(324 288) rotate(0)"
}

test "a saved plan that can't be read is reported" {
  tab = open_tab("/")
  tab.store(:local, "plan", "scribble")
  expect tab.is_visible(
    "The plan that was saved in this browser couldn't be read, so this is the example."
  )
}

test "work goes on when the browser can't save, and the page says so" {
  tab = open_tab("/")
  tab.set_storage_full(true)
  drag(tab, (264, 288), (324, 288))
  expect place_of(tab, "Seesaw") == "translate(324 288) rotate(0)" and tab.screen().contains("sav")
}
