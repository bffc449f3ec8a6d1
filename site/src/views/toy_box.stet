// A button to add each kind of item.
import ../rules/item { Kind }
import ../state/edits
import ./art { PlaysetThumbnail, Thumbnail }

pub view ToyBox() {
  <div class="toy-box">
    <Shelf
      has_playset={true}
      label="Add equipment"
      kinds={Kind.all.filter(kind => kind.role == :equipment)}
    />
    <Shelf label="Add to the yard" kinds={Kind.all.filter(kind => kind.role != :equipment)}/>
  </div>
}

view Shelf(label: Str, kinds: List<Kind>, has_playset: Bool = false) {
  count = kinds.size + if has_playset { 1 } else { 0 }

  <div class="shelf" role="group" aria-label={label} style.--count={count}>
    <small class="muted">{label}</small>
    for kind in kinds {
      <button class="plain" aria-label="Add {kind.label.lower_ascii()}" on.click={edits.add(kind)}>
        <Thumbnail kind={kind}/>
        {kind.label}
      </button>
    }
    if has_playset {
      <button class="plain" aria-label="Add playset" on.click={edits.add_playset()}>
        <PlaysetThumbnail/>
        "Playset"
      </button>
    }
  </div>
}
