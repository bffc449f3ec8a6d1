// The yard as the page shows it, which is the saved plan with any drag that's under way.
import ../rules/item { Pose }
import ../rules/plan { Plan }
import ../rules/survey { Survey }
import ../rules/ticks
import ./saved
import ./selection

pub live current = with_preview(saved.latest, selection.at, selection.preview, selection.is_alone)
pub live survey = Survey(@current)

fn with_preview(before: Plan, at: Size?, moved: Pose?, is_alone: Bool) -> Plan {
  (some(position), some(to)) = (at, moved) else return before
  var shown = copy before

  // A turn that would be refused isn't shown. That and a lost tick get a notice when the drag ends.
  _ = shown.move_part(position, to, is_alone)
  _ = ticks.clear_stale(edit shown, before)
  shown
}
