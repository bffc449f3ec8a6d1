// The plan that's being worked on, which is kept in the browser, with its history and selection.
import browser
import storage
import extra/undo
import widgets/toasts
import ../rules/example
import ../rules/item { Item, Kind, Pose }
import ../rules/plan { Plan, YardSide }
import ../rules/search { Addition }
import ../rules/survey { Survey }
import ../rules/ticks
import ../rules/wording

live store = storage.slot("plan", example.yard(), on.outside_change: forget_history())
live stored = @store.value.without_lone_parts()

var history = undo.History<Plan>.new(max_steps: 200)

// The position of the selected item. Anything that may shift the items clears it.
pub var selected: Size? = none

// Whether the selected part moves without the rest of its playset.
pub var is_alone = false

// Where the selected item would go if the drag ended now. It's shown and checked, but not saved.
var preview: Pose? = none

pub live current = with_preview(@stored, @selected, @preview, @is_alone)
pub live survey = Survey(@current)
pub live is_unreadable = @store.is_unreadable
pub live is_example = @stored == example.yard()
pub live can_undo = @history.can_undo()
pub live can_redo = @history.can_redo()

fn with_preview(saved: Plan, at: Size?, moved: Pose?, alone: Bool) -> Plan {
  (some(position), some(to)) = (at, moved) else return saved
  var shown = copy saved

  // A turn that would be refused isn't shown. That and a lost tick get a notice when the drag ends.
  _ = move(edit shown, position, to, alone)
  _ = ticks.clear_stale(edit shown, saved)
  shown
}

fn move(edit changed: Plan, at: Size, to: Pose, alone: Bool) -> Bool {
  if alone { changed.move_alone(at, to) }
  alone or changed.move(at, to)
}

// Another tab has changed the plan, and an undo here would erase its work.
fn forget_history() {
  @history.clear()
  select(none)
}

pub fn select(at: Size?) {
  @preview = none
  if at != @selected { @is_alone = false }
  @selected = at
}

// The keyboard goes back to the drawing, where the arrows move the part.
pub fn set_alone(alone: Bool) {
  @is_alone = alone
  focus(@selected else return)
}

// Gives the keyboard to an item on the drawing.
pub fn focus(at: Size) { Window.focus("item-{at}") }

// The same, but without scrolling to it, which would take it from under a pointer.
pub fn focus_in_place(at: Size) {
  if document.get_element_by_id("item-{at}") is some(element) {
    element.focus(prevent_scroll: true)
  }
}

// Selects an item, and gives the keyboard to its fields.
pub fn inspect(at: Size) {
  select(at)
  Window.focus("inspector")
}

fn warn(notice: Str) { toasts.show(notice, kind: :warning) }

// Makes one change that can be undone, along with the loss of any tick that it makes untrue. It has
// to leave each item at its position in the list.
pub fn change(make_change: fn(edit Plan)) {
  var changed = copy @stored
  make_change(edit changed)
  cleared = ticks.clear_stale(edit changed, @stored)
  replace_plan(changed)
  if not cleared.is_empty() { warn(wording.ticks_cleared(cleared)) }
}

// Puts another plan in this one's place, with the ticks that it has, as one step to undo.
pub fn replace_plan(next: Plan) {
  @preview = none
  var changed = copy @stored
  @history.change(edit changed, it => it = copy next)
  save(changed)
}

// Makes a change that the plan may refuse, and says why if it does.
fn attempt(make_change: fn(edit Plan) -> Bool, refusal: Str) {
  var is_made = true
  change(it => is_made = make_change(edit it))
  if not is_made { warn(refusal) }
}

fn save(changed: Plan) {
  if changed.items.size != @stored.items.size { select(none) }
  if @selected is some(at) and changed.items[at].playset is none { @is_alone = false }
  if changed != @stored { @store.set(changed) }
}

// Where an item is, leaving aside any drag.
pub fn saved_pose(at: Size) -> Pose? { @stored.items.get(at)?.pose() }

pub fn change_selected(make_change: fn(edit Item)) {
  at = @selected else return
  var changed = copy @stored.items[at]
  make_change(edit changed)
  change(it => it.replace(at, changed))
}

// Moves or turns the selected item, with the rest of its playset unless it's to move alone.
pub fn move_selected(change_pose: fn(edit Pose)) {
  at = @selected else return
  one = copy @stored.items[at]
  var to = one.pose()
  change_pose(edit to)
  alone = @is_alone
  attempt(
    it => move(edit it, at, to, alone),
    "{one.piece_title()} doesn't fit in the yard at that turn.",
  )
}

pub fn join_selected(other: Size) {
  at = @selected else return
  change(it => it.join(at, other))
  inspect(at)
}

pub fn detach_selected() {
  at = @selected else return
  change(it => it.detach(at))
  inspect(at)
}

pub fn resize(width: YardSide, length: YardSide) {
  attempt(
    it => it.resize(width, length),
    "Not changed. A yard of that size is too small for a playset that's in it.",
  )
}

// Adds an item or a playset, and selects it, or else says why not.
fn add_piece(name: Str, parts: [Item]) -> Addition {
  if not @stored.has_room_for(parts.size) {
    warn(wording.no_room_for(parts.size))
    return :refused
  }

  first = @stored.items.size
  var addition = Addition.refused
  change(it => addition = search.add_piece(edit it, name, parts))
  if addition == :refused {
    warn("The yard is too small for a playset.")
  } else {
    select(first)
    focus(first)
  }

  addition
}

pub fn add(kind: Kind) {
  _ = add_piece(kind.label, [Item(kind, @stored.width / 2, @stored.length / 2)])
}

pub fn add_playset() {
  _ = add_piece("Playset", item.new_playset(@stored.width / 2, @stored.length / 2))
}

pub fn duplicate_selected() {
  at = @selected else return
  (name, first) = (@stored.items[at].piece_title(), @stored.items.size)
  if add_piece(name, @stored.items_of(at)) == :where_it_was {
    warn("No clear spot was found for {@stored.items[first].piece_title()}, so it's on top of {name}.")
  }
}

pub fn move_selected_clear() {
  at = @selected else return
  if search.clear_spot(@current, at) is some(moved) {
    change(it => _ = it.move(at, moved.pose()))
    focus(at)
  } else {
    warn("No clear spot was found. Try moving something else first.")
  }
}

pub fn remove_selected() {
  at = @selected else return
  toasts.show("Removed {@current.items[at].title()}. Undo brings it back.")

  // The other items shift along the list, but their beds stay as they are.
  var rest = copy @stored
  rest.remove(at)
  replace_plan(rest)
}

pub fn show_preview(moved: Pose?) { @preview = moved }

pub fn keep_preview() {
  moved = @preview else return
  move_selected(it => it = moved)
}

pub fn go_back() {
  @preview = none
  var earlier = copy @stored
  if @history.undo(edit earlier) { save(earlier) }
}

pub fn go_forward() {
  @preview = none
  var later = copy @stored
  if @history.redo(edit later) { save(later) }
}
