// Each piece of equipment, with whatever stops it from passing and any figure that looks small.
import icons { Icon }
import ../rules/item { Item }
import ../rules/survey { Survey }
import ../rules/wording
import ../state/yard
import ./art { Thumbnail }

pub view Checklist() {
  if yard.survey.piece_count() == 0 {
    <p class="empty">
      "Add a swing, a slide or a climber, and its clear space will grow around it."
    </p>
  }
  <ul class="checklist">
    for at, one in yard.current.items key at {
      if one.is_equipment() { <Row item={one} at={at}/> }
    }
  </ul>
  if yard.survey.piece_count() > 0 { <small class="caveat muted">{wording.caveat}</small> }
  if yard.current.items.any(one => not one.is_equipment()) {
    <h2>"Already in the yard"</h2>
    <ul class="checklist">
      for at, one in yard.current.items key at {
        if not one.is_equipment() { <Row item={one} at={at}/> }
      }
    </ul>
  }
}

view Row(item: Item, at: Size) {
  <li>
    <button class="plain item-row" aria-label="Edit {item.title()}" on.click={yard.inspect(at)}>
      <Summary item={item} passes={yard.survey.passes(at)}/>
    </button>
    <Warnings survey={yard.survey} at={at}/>
    <Hints item={item}/>
  </li>
}

pub view Summary(item: Item, passes: Bool) {
  <Thumbnail kind={item.kind}/>
  <span><strong>{item.title()}</strong><small class="muted">{wording.size(item)}</small></span>
  if not item.is_equipment() { return }
  if passes {
    <span class="badge success">"Passes"</span>
  } else {
    <span class="badge danger">"Not yet"</span>
  }
}

pub view Warnings(survey: Survey, at: Size) {
  if survey.passes(at) { return }
  <ul class="warnings">
    for place, warning in survey.warnings[at] key place {
      <li>
        <Icon
          name={if warning is :crossed(_, _) { icons.footprints } else { icons.triangle_alert }}
        />
        {wording.explain(survey.layout, at, warning)}
      </li>
    }
  </ul>
}

pub view Hints(item: Item) {
  doubts = wording.doubts(item)

  if doubts.is_empty() { return }
  <ul class="hints muted">
    for doubt in doubts { <li><Icon name={icons.info}/>{doubt}</li> }
  </ul>
}
