// A button to add each kind of item.
import ../rules/item { Item, Kind }
import ../state/yard
import ./art { Thumbnail }

pub view ToyBox() {
  <div class="toy-box">
    <Shelf label="Add equipment" kinds={Kind.all.filter(kind => kind.role == :equipment)}/>
    <Shelf label="Add to the yard" kinds={Kind.all.filter(kind => kind.role != :equipment)}/>
  </div>
}

view Shelf(label: Str, kinds: List<Kind>) {
  <div class="shelf" role="group" aria-label={label} style.--count={kinds.size}>
    <small class="muted">{label}</small>
    for kind in kinds {
      <button class="plain" aria-label="Add {kind.label.lower_ascii()}" on.click={add(kind)}>
        <Thumbnail kind={kind}/>
        {kind.label}
      </button>
    }
  </div>
}

fn add(kind: Kind) {
  yard.add(Item(kind, yard.current.width / 2, yard.current.length / 2))
}
