// A planner for a play yard. The rules are in rules/, what the page remembers is in state/, and
// what it shows is in views/.
import icons { Icon }
import ./rules/wording
import ./state/yard
import ./views/checklist { Checklist }
import ./views/yard_map { Legend, YardMap }

view Page() {
  <div class="planner">
    <header class="top">
      <h1><Icon name={icons.land_plot}/>"Fall Zone Planner"</h1>
      <Verdict/>
    </header>
    <main>
      <div class="workspace">
        <div class="stage"><YardMap/></div>
        <Legend/>
      </div>
      <aside><Checklist/></aside>
    </main>
  </div>
}

view Verdict() {
  is_failing = yard.survey.failing_count() > 0

  <p
    class="verdict"
    class.failing={is_failing}
    class.passing={not is_failing and yard.survey.piece_count() > 0}
    role="status"
  >
    {wording.verdict(yard.survey)}
  </p>
}
