// Each piece of equipment, with whatever stops it from passing and any figure that looks small.
import icons { Icon }
import ../rules/checks { Warning }
import ../rules/item { Item }
import ../rules/survey { Survey }
import ../rules/wording
import ../state/selection
import ../state/yard
import ./art { PlaysetThumbnail, Thumbnail }
import ../rules/pieces { Pieces }

pub view Checklist() {
  if yard.survey.piece_count() == 0 {
    <p class="empty">
      "Add a swing, a slide or a climber, and its clear space will grow around it."
    </p>
  }
  <ul class="checklist">
    for at in yard.survey.pieces() key at {
      one = yard.current.items[at]
      if one.playset is none { <Row item={one} at={at}/> } else { <PlaysetRow at={at}/> }
    }
  </ul>
  if yard.survey.piece_count() > 0 { <small class="caveat muted">{wording.caveat}</small> }
  if yard.current.items.any(one => not one.is_equipment()) {
    <h2>"Already in the yard"</h2>
    <ul class="checklist">
      for at, one in yard.current.items key at {
        if not one.is_equipment() { <Row item={one} at={at}/> }
      }
    </ul>
  }
}

view Row(item: Item, at: Size) {
  <li>
    <button
      class="plain item-row"
      aria-label="Edit {item.title()}"
      on.click={selection.inspect(at)}
    >
      <Summary item={item} passes={yard.survey.passes(at)}/>
    </button>
    <Warnings survey={yard.survey} at={at}/>
    <Hints item={item}/>
  </li>
}

view PlaysetRow(at: Size) {
  <li class="playset">
    <button
      class="plain item-row"
      aria-label="Edit {yard.current.items[at].piece_title()}"
      on.click={selection.inspect(at)}
    >
      <PlaysetSummary survey={yard.survey} at={at}/>
    </button>
    <PlaysetWarnings survey={yard.survey} at={at}/>
    <ul class="checklist parts">
      for part in yard.current.parts_of(at) key part {
        <Row item={yard.current.items[part]} at={part}/>
      }
    </ul>
  </li>
}

// A part has no badge, since its playset has the one for all of them.
pub view Summary(item: Item, passes: Bool) {
  <Thumbnail kind={item.kind}/>
  <span><strong>{item.title()}</strong><small class="muted">{wording.size(item)}</small></span>
  if item.is_equipment() and item.playset is none { <Badge passes={passes}/> }
}

pub view PlaysetSummary(survey: Survey, at: Size) {
  <PlaysetThumbnail/>
  <span>
    <strong>{survey.layout.footprints[at].item.piece_title()}</strong>
    <small class="muted">{wording.count(survey.layout.parts_of(at).size, "part")}</small>
  </span>
  <Badge passes={survey.passes(at)}/>
}

view Badge(passes: Bool) {
  if passes {
    <span class="badge success">"Passes"</span>
  } else {
    <span class="badge danger">"Not yet"</span>
  }
}

// All of a piece's warnings. A part's go under its name.
pub view PieceWarnings(survey: Survey, at: Size) {
  parts = survey.layout.parts_of(at)

  <PlaysetWarnings survey={survey} at={parts[0]}/>
  for part in parts key part {
    one = survey.layout.footprints[part].item
    if own_warnings(survey, part).is_empty() { continue }
    if one.playset is not none { <b class="part-name">{one.title()}</b> }
    <Warnings survey={survey} at={part}/>
  }
}

// A playset's first part holds the warning that's about the whole of it.
view PlaysetWarnings(survey: Survey, at: Size) {
  <WarningList
    survey={survey}
    at={at}
    warnings={survey.warnings[at].filter(warning => warning == :come_apart)}
  />
}

fn own_warnings(survey: Survey, at: Size) -> List<Warning> {
  survey.warnings[at].filter(warning => warning != :come_apart)
}

view Warnings(survey: Survey, at: Size) {
  <WarningList survey={survey} at={at} warnings={own_warnings(survey, at)}/>
}

view WarningList(survey: Survey, at: Size, warnings: List<Warning>) {
  if warnings.is_empty() { return }
  <ul class="warnings">
    for place, warning in warnings key place {
      <li>
        <Icon
          name={if warning is :crossed(_, _) { icons.footprints } else { icons.triangle_alert }}
        />
        {wording.explain(survey.layout, at, warning)}
      </li>
    }
  </ul>
}

pub view Hints(item: Item) {
  doubts = wording.doubts(item)

  if doubts.is_empty() { return }
  <ul class="hints muted">
    for doubt in doubts { <li><Icon name={icons.info}/>{doubt}</li> }
  </ul>
}
