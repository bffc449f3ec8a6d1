// Which item is selected, and how it's being moved.
import ../rules/item { Pose }
import ../rules/plan { Plan }
import ./focus

// The position of the selected item in the plan's list.
pub var at: Size? = none

// Whether the selected part moves without the rest of its playset.
pub var is_alone = false

// Where the selected item would go if the drag ended now. It's shown and checked, but not saved.
pub var preview: Pose? = none

pub fn select(chosen: Size?) {
  @preview = none
  if chosen != @at { @is_alone = false }
  @at = chosen
}

// Selects an item, and gives the keyboard to its fields.
pub fn inspect(chosen: Size) {
  select(chosen)
  focus.on_inspector()
}

// The keyboard goes back to the drawing, where the arrows move the part.
pub fn set_alone(alone: Bool) {
  @is_alone = alone
  focus.on_item(@at else return)
}

pub fn show_preview(moved: Pose?) { @preview = moved }

// Lets go of whatever a change to the plan has made stale. Adding or removing an item may shift the
// others along the list.
pub fn follow_change(before: Plan, after: Plan) {
  @preview = none
  if after.items.size != before.items.size { select(none) }
  if @at is some(chosen) and after.items[chosen].playset is none { @is_alone = false }
}
