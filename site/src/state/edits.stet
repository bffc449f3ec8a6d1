// The changes that people make to the plan, with the notices that go with them.
import widgets/toasts
import ../rules/item { Item, Kind, Pose }
import ../rules/plan { Plan, YardSide }
import ../rules/search { Addition }
import ../rules/ticks
import ../rules/wording
import ./focus
import ./saved
import ./selection

fn warn(notice: Str) { toasts.show(notice, kind: :warning) }

// Makes one change that can be undone, along with the loss of any tick that it makes untrue. It has
// to leave each item at its position in the list.
pub fn change(make_change: fn(edit Plan)) {
  var changed = copy saved.latest
  make_change(edit changed)
  cleared = ticks.clear_stale(edit changed, saved.latest)
  saved.replace(changed)
  if not cleared.is_empty() { warn(wording.ticks_cleared(cleared)) }
}

// Makes a change that the plan may refuse, and says why if it does.
fn attempt(make_change: fn(edit Plan) -> Bool, refusal: Str) {
  var is_made = true
  change(it => is_made = make_change(edit it))
  if not is_made { warn(refusal) }
}

pub fn change_selected(make_change: fn(edit Item)) {
  at = selection.at else return
  var changed = copy saved.latest.items[at]
  make_change(edit changed)
  change(it => it.replace(at, changed))
}

// Moves or turns the selected item, with the rest of its playset unless it's to move alone.
pub fn move_selected(change_pose: fn(edit Pose)) {
  at = selection.at else return
  one = copy saved.latest.items[at]
  var to = one.pose()
  change_pose(edit to)
  attempt(
    it => it.move_part(at, to, selection.is_alone),
    "{one.piece_title()} doesn't fit in the yard at that turn.",
  )
}

pub fn join_selected(other: Size) {
  at = selection.at else return
  change(it => it.join(at, other))
  selection.inspect(at)
}

pub fn detach_selected() {
  at = selection.at else return
  change(it => it.detach(at))
  selection.inspect(at)
}

pub fn resize(width: YardSide, length: YardSide) {
  attempt(
    it => it.resize(width, length),
    "Not changed. A yard of that size is too small for a playset that's in it.",
  )
}

// Adds an item or a playset, and selects it, or else says why not.
fn add_piece(name: Str, parts: [Item]) -> Addition {
  if not saved.latest.has_room_for(parts.size) {
    warn(wording.no_room_for(parts.size))
    return :refused
  }

  first = saved.latest.items.size
  var addition = Addition.refused
  change(it => addition = search.add_piece(edit it, name, parts))
  if addition == :refused {
    warn("The yard is too small for a playset.")
  } else {
    selection.select(first)
    focus.on_item(first)
  }

  addition
}

pub fn add(kind: Kind) {
  _ = add_piece(kind.label, [Item(kind, saved.latest.width / 2, saved.latest.length / 2)])
}

pub fn add_playset() {
  _ = add_piece("Playset", item.new_playset(saved.latest.width / 2, saved.latest.length / 2))
}

pub fn duplicate_selected() {
  at = selection.at else return
  (name, first) = (saved.latest.items[at].piece_title(), saved.latest.items.size)
  if add_piece(name, saved.latest.items_of(at)) == :where_it_was {
    warn(
      "No clear spot was found for {saved.latest.items[first].piece_title()}, so it's on top of {name}."
    )
  }
}

pub fn move_selected_clear() {
  at = selection.at else return
  if search.clear_spot(saved.latest, at) is some(moved) {
    change(it => _ = it.move(at, moved.pose()))
    focus.on_item(at)
  } else {
    warn("No clear spot was found. Try moving something else first.")
  }
}

pub fn remove_selected() {
  at = selection.at else return
  toasts.show("Removed {saved.latest.items[at].title()}. Undo brings it back.")

  // The other items shift along the list, but their beds stay as they are.
  var rest = copy saved.latest
  rest.remove(at)
  saved.replace(rest)
}

pub fn keep_preview() {
  moved = selection.preview else return
  move_selected(it => it = moved)
}
