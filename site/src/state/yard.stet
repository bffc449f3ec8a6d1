// The plan that's being worked on, which is kept in the browser, with its history and selection.
import storage
import extra/undo
import widgets/toasts
import ../rules/example
import ../rules/item { Item }
import ../rules/plan { Plan }
import ../rules/search
import ../rules/survey { Survey }

live store = storage.slot("plan", example.yard(), on.outside_change: forget_history())

var history = undo.History<Plan>.new(max_steps: 200)

// The position of the selected item. Anything that may shift the items clears it.
pub var selected: Size? = none

// The selected item as it would be if the drag ended now. It's shown and checked, but not saved.
var preview: Item? = none

pub live current = with_preview(@store.value, @selected, @preview)
pub live survey = Survey(@current)
pub live is_unreadable = @store.is_unreadable
pub live is_example = @store.value == example.yard()
pub live can_undo = @history.can_undo()
pub live can_redo = @history.can_redo()

fn with_preview(take saved: Plan, at: Size?, moved: Item?) -> Plan {
  if at is some(position) and moved is some(one) { saved.replace(position, one) }
  saved
}

// Another tab has changed the plan, and an undo here would erase its work.
fn forget_history() {
  @history.clear()
  select(none)
}

pub fn select(at: Size?) {
  @preview = none
  @selected = at
}

// Gives the keyboard to an item on the drawing.
pub fn focus(at: Size) { Window.focus("item-{at}") }

// Selects an item, and gives the keyboard to its fields.
pub fn inspect(at: Size) {
  select(at)
  Window.focus("inspector")
}

// Makes one change that can be undone.
pub fn change(make_change: fn(edit Plan)) {
  @preview = none
  var changed = copy @store.value
  @history.change(edit changed, make_change)
  save(changed)
}

fn save(changed: Plan) {
  if changed.items.size != @store.value.items.size { select(none) }
  if changed != @store.value { @store.set(changed) }
}

pub fn selected_item() -> Item? { @current.items.get(try @selected) }

pub fn change_selected(make_change: fn(edit Item)) {
  at = @selected else return
  var changed = copy @store.value.items[at]
  make_change(edit changed)
  change(it => it.replace(at, changed))
}

pub fn add(one: Item) {
  if @current.is_full() {
    return toasts.show(
      "A plan can hold {plan.max_items} items. Remove one to add another.",
      kind: :warning,
    )
  }

  change(it => it.add(Item { ..search.first_spot(it, one), name: it.unused_name(one.title()) }))
  select(@current.items.size - 1)
  focus(@current.items.size - 1)
}

pub fn move_selected_clear() {
  at = @selected else return
  if search.clear_spot(@current, at) is some(moved) {
    change(it => it.replace(at, moved))
    focus(at)
  } else {
    toasts.show("No clear spot was found. Try moving something else first.", kind: :warning)
  }
}

pub fn remove_selected() {
  at = @selected else return
  toasts.show("Removed {@current.items[at].title()}. Undo brings it back.")
  change(it => it.remove(at))
}

pub fn show_preview(moved: Item?) { @preview = moved }

pub fn keep_preview() {
  moved = @preview else return
  change_selected(it => it = copy moved)
}

pub fn go_back() {
  @preview = none
  var earlier = copy @store.value
  if @history.undo(edit earlier) { save(earlier) }
}

pub fn go_forward() {
  @preview = none
  var later = copy @store.value
  if @history.redo(edit later) { save(later) }
}
