// Gives the keyboard to an item on the drawing, or to its fields.
import browser

pub fn on_item(at: Size) { Window.focus("item-{at}") }

// This doesn't scroll to the item, which would take it from under a pointer.
pub fn on_item_in_place(at: Size) {
  if document.get_element_by_id("item-{at}") is some(element) {
    element.focus(prevent_scroll: true)
  }
}

pub fn on_inspector() { Window.focus("inspector") }
