// Each kind of item as it looks from above, drawn in inches around its own center. It fills the
// item's size, so what's seen is what's checked.
import ../rules/item { Item, Kind }

pub view Art(item: Item) {
  (w, l) = (F64(item.width), F64(item.length))

  match item.kind {
    :swing => {
      <Seats w={w} l={l}/>
      <Frame w={w} l={l}/>
    }
    :tire_swing => {
      <circle class="tire" r={min(w, l) * 0.27} stroke-width={min(w, l) * 0.2}/>
      <Frame w={w} l={l}/>
    }
    :slide => <Slide w={w} l={l}/>
    :climber => <Climber w={w} l={l}/>
    :dome => <Dome radius={w / 2.0}/>
    :seesaw => <Seesaw w={w} l={l}/>
    :tree => <Tree radius={w / 2.0}/>
    :fence => <Fence w={w} l={l}/>
    :shed => <Shed w={w} l={l}/>
    :off_limits => <Hatching w={w} l={l}/>
    :sandbox => <Sandbox w={w} l={l}/>
    :table => <PicnicTable w={w} l={l}/>
    :gate => <Block w={w} l={l} class="gate"/>
  }
}

// A small picture of an item's kind, for a button or a list.
pub view Thumbnail(kind: Kind) {
  side = F64(max(kind.width, kind.length)) * 1.2

  <svg class="thumbnail" viewBox="{-side / 2.0} {-side / 2.0} {side} {side}" aria-hidden="true">
    <g class="art"><Art item={Item(kind, 0, 0)}/></g>
  </svg>
}

pub view PlaysetThumbnail() {
  <svg class="thumbnail" viewBox="-36 -63 180 210" aria-hidden="true">
    for at, one in item.new_playset(0, 0) key at {
      <g class="art" transform="translate({one.x} {one.y})"><Art item={one}/></g>
    }
  </svg>
}

view Block(w: F64, l: F64, x: F64 = 0.0, y: F64 = 0.0, ...rect) {
  <rect x={x - w / 2.0} y={y - l / 2.0} width={w} height={l} rx={min(2.0, min(w, l) / 4.0)} .../>
}

view Frame(w: F64, l: F64) {
  (x, y) = (w / 2.0, l / 2.0)

  <Block w={w} l={l} class="underneath"/>
  <path
    class="tube red"
    d="M{-x} {-y}L{-x * 0.88} 0L{-x} {y}M{x} {-y}L{x * 0.88} 0L{x} {y}M{-x * 0.88} 0H{x * 0.88}"
  />
}

view Seats(w: F64, l: F64) {
  count = (w / 48.0).to_int_clamped(1, 6)
  gap = w * 0.8 / F64(count)

  for seat in 0..count {
    x = (F64(seat) + 0.5) * gap - w * 0.4
    y = l * if seat % 2 == 0 { 0.27 } else { -0.2 }
    <path class="chain" d="M{x - gap * 0.22} 0V{y}M{x + gap * 0.22} 0V{y}"/>
    <Block x={x} y={y} w={gap * 0.55} l={min(9.0, l / 4.0)} class="yellow"/>
  }
}

view Slide(w: F64, l: F64) {
  <Block y={l * 0.17} w={w} l={l * 0.66} class="yellow"/>
  <Block y={l * 0.17} w={w * 0.6} l={l * 0.62} class="shine"/>
  <path
    class="tube thin white"
    d="M{-w / 2.0} {-l / 2.0}v{l * 0.2}M{w / 2.0} {-l / 2.0}v{l * 0.2}"
  />
  for rung in 0..3 {
    <path class="tube thin white" d="M{-w / 2.0} {l * (F64(rung) * 0.06 - 0.47)}h{w}"/>
  }
  <Block y={-l * 0.21} w={w} l={l * 0.2} class="blue"/>
}

view Climber(w: F64, l: F64) {
  <Block w={w} l={l} class="underneath"/>
  for bar in 1..5 {
    <path class="tube thin yellow" d="M{w * (F64(bar) / 5.0 - 0.5)} {-l / 2.0}v{l}"/>
  }
  <Block w={w} l={l} class="tube blue"/>
}

view Dome(radius: F64) {
  <circle class="underneath" r={radius}/>
  for spoke in 0..6 {
    <path
      class="tube thin yellow"
      transform="rotate({spoke * 60})"
      d="M0 0H{radius * 0.55}L{radius * 0.866} {radius * 0.5}L{radius * 0.275} {radius * 0.476}L{radius * 0.55} 0H{radius}"
    />
  }
  <circle class="tube blue" r={radius}/>
}

view Seesaw(w: F64, l: F64) {
  <Block w={w * 0.12} l={l} class="blue"/>
  <Block w={w} l={l * 0.4} class="red"/>
  for end in [-1, 1] {
    <Block x={F64(end) * w * 0.42} w={w * 0.16} l={l * 0.8} class="yellow"/>
  }
}

view Tree(radius: F64) {
  <circle class="leaves" r={radius}/>
  for clump in 0..7 {
    <circle class="clump" transform="rotate({clump * 51})" cx={radius * 0.58} r={radius * 0.34}/>
  }
  <circle class="clump" r={radius * 0.4}/>
}

view Fence(w: F64, l: F64) {
  bays = (w / 36.0).to_int_clamped(1, 70)

  <Block w={w} l={l} class="rail"/>
  for post in 1..bays {
    <path class="joint" d="M{w * (F64(post) / F64(bays) - 0.5)} {-l / 2.0}v{l}"/>
  }
}

view Shed(w: F64, l: F64) {
  <Block w={w} l={l} class="roof"/>
  <Block y={-l / 4.0} w={w} l={l / 2.0} class="shine"/>
}

// The stripes are lines, since a pattern from the map would be missing from the printed sheet.
view Hatching(w: F64, l: F64) {
  count = ((w + l) / 18.0).to_int_clamped(4, 300)
  stripes = List.filled_by(count, stripe => {
    along = (F64(stripe) + 0.5) / F64(count) * (w + l)
    (x, y) = (min(along, w), min(along, l))
    "M{x - w / 2.0} {along - x - l / 2.0}L{along - y - w / 2.0} {y - l / 2.0}"
  })

  <Block w={w} l={l} class="barred"/>
  <path class="hatch" d={stripes.join("")}/>
}

view Sandbox(w: F64, l: F64) {
  <Block w={w} l={l} class="timber"/>
  <Block w={w * 0.84} l={l * 0.84} class="sand"/>
  <circle class="red" cx={w * 0.15} cy={-l * 0.12} r={min(w, l) * 0.08}/>
}

view PicnicTable(w: F64, l: F64) {
  for end in [-1, 1] {
    <Block x={F64(end) * w * 0.33} w={w * 0.06} l={l} class="roof"/>
  }
  <Block w={w} l={l * 0.5} class="timber"/>
  for end in [-1, 1] {
    <Block y={F64(end) * l * 0.42} w={w} l={l * 0.16} class="timber"/>
  }
}
