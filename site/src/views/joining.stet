// The parts of an item's panel that are about its playset.
import icons { Icon }
import widgets/menus
import ../rules/item { Item, Playset }
import ../state/edits
import ../state/selection
import ../state/yard
import ./checklist
import ../rules/pieces { Pieces }

pub view PlaysetFields(playset: Playset, at: Size) {
  <div class="playset-fields">
    <div class="item-row"><checklist.PlaysetSummary survey={yard.survey} at={at}/></div>
    <label>
      "Name of the playset"
      <input
        maxlength="40"
        autocomplete="off"
        value={playset.name}
        on.change={edits.change(it => it.rename_playset(at, value.trim()))}
      />
    </label>
    <div class="segmented" role="group" aria-label="What to move and turn">
      <button aria-pressed={not selection.is_alone} on.click={selection.set_alone(false)}>
        "Move it whole"
      </button>
      <button aria-pressed={selection.is_alone} on.click={selection.set_alone(true)}>
        "Move this part alone"
      </button>
    </div>
  </div>
}

pub view Joining(one: Item, at: Size) {
  others = yard.survey.pieces().filter(other => not yard.current.is_one_piece(at, other))

  <h2>"What it's bolted to"</h2>
  <small class="muted">
    "Join only what's bolted together. Joined parts may stand in each other's all-round space, shareable or not."
  </small>
  <div class="row">
    <menus.Menu class="small" disabled={others.is_empty()} popup_label="Pieces to join">
      view label() { <Icon name={icons.link_2}/>"Join to…" }
      for other in others key other {
        <menus.MenuItem on.click={edits.join_selected(other)}>
          {yard.current.items[other].piece_title()}
        </menus.MenuItem>
      }
    </menus.Menu>
    if one.playset is not none {
      <button class="small" on.click={edits.detach_selected()}>
        <Icon name={icons.unlink_2}/>"Detach this part"
      </button>
    }
  </div>
}
