// The tabs beside the drawing.
import widgets/tabs
import ../state/saved
import ../state/selection
import ../state/sharing
import ../state/yard
import ./checklist { Checklist }
import ./inspector { Inspector }
import ./materials { Materials }
import ./settings { Settings }

table Tab   | label: Str {
  pieces    | "Pieces"
  materials | "Materials"
  yard      | "Yard"
}

var chosen = Tab.pieces

// A selected item is shown over whichever tab was open.
live shown = if selection.at is none { @chosen } else { Tab.pieces }

fn open(tab: Tab) {
  @chosen = tab
  selection.select(none)
}

pub view SidePanel() {
  <aside>
    <tabs.Tabs
      id="side"
      aria-label="Details"
      items={Tab.all}
      selected={@shown}
      on.select={open(value)}
    >
      view label(tab) { {tab.label} }
    </tabs.Tabs>
    <tabs.Panel id="side">
      match @shown {
        :pieces => if selection.at is some(at) {
          <Inspector key={at} one={yard.current.items[at]} at={at} on.back={open(:pieces)}/>
        } else {
          <div class="panel">
            if saved.is_example { <Welcome/> }
            <Checklist/>
          </div>
        }
        :materials => <Materials/>
        :yard => <Settings/>
      }
    </tabs.Panel>
  </aside>
}

view Welcome() {
  <div class="welcome">
    <p>
      <strong>"This is an example yard. "</strong>
      "Drag things around until every piece passes, or pick one to enter its figures."
    </p>
    <button
      class="small"
      on.click={
        sharing.start_empty()
        open(:yard)
      }
    >
      "Start your own yard"
    </button>
  </div>
}
