// The buttons that act on the whole plan.
import icons { Icon }
import uploads
import widgets/dialog
import widgets/menus
import widgets/shortcuts
import ../state/commands
import ../state/saved
import ../state/sharing
import ../state/yard
import ./build_sheet { BuildSheet }

type Popup = build_sheet | open_file | help

pub view Toolbar() {
  var popup: Popup? = none

  <div class="toolbar">
    <button
      class="ghost icon"
      aria-label="Undo"
      data-tip="Undo"
      disabled={not saved.can_undo}
      on.click={commands.run(:undo)}
    >
      <Icon name={icons.undo_2}/>
    </button>
    <button
      class="ghost icon"
      aria-label="Redo"
      data-tip="Redo"
      disabled={not saved.can_redo}
      on.click={commands.run(:redo)}
    >
      <Icon name={icons.redo_2}/>
    </button>
    <button class="ghost" aria-label="Copy link" on.click={sharing.copy_link()}>
      <Icon name={icons.link}/><span class="wide-only">"Copy link"</span>
    </button>
    <button aria-label="Build sheet" on.click={@popup = :build_sheet}>
      <Icon name={icons.clipboard_list}/><span class="wide-only">"Build sheet"</span>
    </button>
    <menus.Menu class="ghost icon" aria-label="More">
      view label() { <Icon name={icons.ellipsis}/> }
      <menus.MenuItem on.click={sharing.start_empty()}>"Start with an empty yard"</menus.MenuItem>
      <menus.MenuItem on.click={sharing.start_example()}>"Go back to the example"</menus.MenuItem>
      <menus.MenuItem on.click={sharing.save_file()}>"Save to a file"</menus.MenuItem>
      <menus.MenuItem on.click={@popup = :open_file}>"Open a file…"</menus.MenuItem>
      <menus.MenuItem on.click={@popup = :help}>"Keyboard shortcuts"</menus.MenuItem>
    </menus.Menu>
  </div>
  match @popup {
    some(:build_sheet) => <BuildSheet
      yard={yard.current}
      survey={yard.survey}
      on.close={@popup = none}
    />
    some(:open_file) => <OpenFile on.close={@popup = none}/>
    some(:help) => <Help on.close={@popup = none}/>
    none => {}
  }
}

view OpenFile(on.close) {
  fn open(files: [File]) {
    on.close()
    if files.first() is some(file) { sharing.open_file(file) }
  }

  <dialog.Dialog aria-label="Open a file" on.close={on.close()}>
    <h2>"Open a file"</h2>
    <uploads.DropZone class="empty" on.files={open(value)}>
      <p>"Drop a saved plan here."</p>
      <uploads.FileButton accept=".json" multiple={false} on.files={open(value)}>
        "Choose a file"
      </uploads.FileButton>
    </uploads.DropZone>
    <footer><button on.click={on.close()}>"Cancel"</button></footer>
  </dialog.Dialog>
}

view Help(on.close) {
  <dialog.Dialog aria-label="Keyboard shortcuts" on.close={on.close()}>
    <h2>"Keyboard shortcuts"</h2>
    <p class="muted">
      "Click an item on the drawing, or reach it with Tab. Enter goes to its figures."
    </p>
    <shortcuts.Sheet commands={commands.all}/>
    <footer><button on.click={on.close()}>"Close"</button></footer>
  </dialog.Dialog>
}
