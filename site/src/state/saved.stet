// The plan that's kept in the browser, and the steps that can be undone.
import storage
import extra/undo
import ../rules/example
import ../rules/plan { Plan }
import ./selection

live store = storage.slot("plan", example.yard(), on.outside_change: forget_history())

// The store may hold a part that's alone in its playset, from a file that an older version of the
// page opened. Such a plan comes in here, and not through sharing.stet.
pub live latest = @store.value.without_lone_parts()
pub live is_unreadable = @store.is_unreadable
pub live is_example = @latest == example.yard()

var history = undo.History<Plan>.new(max_steps: 200)

pub live can_undo = @history.can_undo()
pub live can_redo = @history.can_redo()

// Another tab has changed the plan, and an undo here would erase its work.
fn forget_history() {
  @history.clear()
  selection.select(none)
}

// Puts another plan in this one's place, with the ticks that it has, as one step to undo.
pub fn replace(next: Plan) {
  var changed = copy @latest
  @history.change(edit changed, it => it = copy next)
  save(changed)
}

pub fn go_back() {
  var earlier = copy @latest
  if @history.undo(edit earlier) { save(earlier) }
}

pub fn go_forward() {
  var later = copy @latest
  if @history.redo(edit later) { save(later) }
}

fn save(changed: Plan) {
  selection.follow_change(@latest, changed)
  if changed != @latest { @store.set(changed) }
}
