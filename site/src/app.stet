// A planner for a play yard. The rules are in rules/, what the page remembers is in state/, and
// what it shows is in views/.
import icons { Icon }
import widgets/dialog
import widgets/toasts
import widgets/tooltips
import ./rules/wording
import ./state/commands
import ./state/saved
import ./state/yard
import ./views/materials { Totals }
import ./views/side_panel { SidePanel }
import ./views/toolbar { Toolbar }
import ./views/toy_box { ToyBox }
import ./views/yard_map { Legend, YardMap }

view Page() {
  <div class="planner" on.keydown={commands.press(event)}>
    <header class="top">
      <h1><Icon name={icons.land_plot}/>"Fall Zone Planner"</h1>
      <Verdict/>
      <Toolbar/>
    </header>
    <main>
      <ToyBox/>
      <div class="workspace">
        if saved.is_unreadable {
          <p class="alert warning" role="alert">
            "The plan that was saved in this browser couldn't be read, so this is the example."
          </p>
        }
        <YardMap/>
        <Legend/>
        <Totals survey={yard.survey}/>
      </div>
      <SidePanel/>
    </main>
    <dialog.ConfirmDialog/>
    <toasts.ToastList/>
    <tooltips.Tooltips/>
  </div>
}

view Verdict() {
  is_failing = yard.survey.failing_count() > 0

  <p
    class="verdict"
    class.failing={is_failing}
    class.passing={not is_failing and yard.survey.piece_count() > 0}
    role="status"
  >
    {wording.verdict(yard.survey)}
  </p>
}
