// The tabs beside the drawing.
import widgets/tabs
import ../state/yard
import ./checklist { Checklist }
import ./inspector { Inspector }
import ./materials { Materials }
import ./settings { Settings }

pub table Tab | label: Str {
  pieces      | "Pieces"
  materials   | "Materials"
  yard        | "Yard"
}

var chosen = Tab.pieces

// A selected item is shown over whichever tab was open.
live shown = if yard.selected is none { @chosen } else { Tab.pieces }

pub fn open(tab: Tab) {
  @chosen = tab
  yard.select(none)
}

pub view SidePanel() {
  <aside>
    <tabs.Tabs
      id="side"
      aria-label="Details"
      items={Tab.all}
      selected={@shown}
      on.select={open(value)}
    >
      view label(tab) { {tab.label} }
    </tabs.Tabs>
    <tabs.Panel id="side">
      match @shown {
        :pieces => if yard.selected is some(at) {
          <Inspector key={at} one={yard.current.items[at]} at={at} on.back={open(:pieces)}/>
        } else {
          <div class="panel"><Checklist/></div>
        }
        :materials => <Materials/>
        :yard => <Settings/>
      }
    </tabs.Panel>
  </aside>
}
