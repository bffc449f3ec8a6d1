// The layers of the plan's drawing, in inches. They're drawn from the same shapes that were checked
// and measured.
import ../rules/checks
import ../rules/item { Item }
import ../rules/polygon { Spot }
import ../rules/shape { Wall }
import ../rules/survey { Survey }
import ../rules/zones { Footprint }
import ./art { Art }
import ./labels { Cut, Label }

// The drawing's sizes. Lettering and margins grow with the yard, so they look the same in any yard.
pub data Metrics { letter: F64, margin: F64, width: F64, height: F64 }

pub fn Metrics.new(layout: checks.Layout) -> Metrics {
  letter = max(F64(layout.width) / 64.0, F64(layout.length) / 46.0)
  margin = letter * 3.0
  Metrics {
    letter,
    margin,
    width: F64(layout.width) + 2.0 * margin,
    height: F64(layout.length) + 2.0 * margin,
  }
}

pub fn Metrics.view_box(self) -> Text { "{-@margin} {-@margin} {@width} {@height}" }

fn pair(spot: Spot) -> Text { "{spot.x.round_to(1) + 0.0},{spot.y.round_to(1) + 0.0}" }

pub fn points(walls: [Wall]) -> Text { polygon.corners(walls).map(pair).join(" ") }

pub view Ground(survey: Survey) {
  <Lawn layout={survey.layout}/>
  <Mulch survey={survey}/>
  <Zones layout={survey.layout}/>
}

view Lawn(layout: checks.Layout) {
  letter = Metrics(layout).letter
  step = if max(layout.width, layout.length) > 1200 { 120 } else { 60 }

  <rect class="lawn" width={layout.width} height={layout.length}/>
  for x in 0..=layout.width by step {
    <path class="grid" d="M{x} 0V{layout.length}"/>
    <text class="ruler" x={x} y={-letter * 1.1} text-anchor="middle">"{x / 12}′"</text>
  }
  for y in 0..=layout.length by step {
    <path class="grid" d="M0 {y}H{layout.width}"/>
    <text class="ruler" x={-letter * 0.8} y={F64(y) + letter * 0.3} text-anchor="end">
      "{y / 12}′"
    </text>
  }
  <rect class="boundary" width={layout.width} height={layout.length}/>
}

// The mulch hides the inner half of each board. Deeper mulch is darker, and is painted last, as it
// wins where beds meet.
view Mulch(survey: Survey) {
  for at, side in survey.outline key at {
    <path class="board" d="M{pair(side.start())}L{pair(side.end())}"/>
  }
  for at, bed in survey.beds.sorted_by(bed => bed.depth) key at {
    corners = points(bed.walls_within(survey.layout.width, survey.layout.length))
    <polygon class="bed" data-depth={bed.depth} style.--depth={bed.depth} points={corners}/>
    <polygon class="chips" points={corners}/>
  }
}

view Zones(layout: checks.Layout) {
  for at, piece in layout.footprints key at {
    for place, zone in piece.zones key place {
      <polygon
        class="zone {zone.purpose.name}"
        class.shareable={zone.is_shareable}
        class.unknown={piece.item.lacks(if zone.purpose == :around { :around } else { :reach })}
        points={points(zone.shape.walls())}
      />
    }
    if piece.item.kind == :slide and piece.path is some(lane) {
      <polygon class="lane" points={points(lane.walls())}/>
    }
  }
}

pub fn placement(item: Item) -> Text {
  "translate({item.x} {item.y}) rotate({item.turn * shape.degrees_per_turn})"
}

// The positions of the items in the order that they're drawn, with off-limits ground beneath the
// rest.
pub fn stacking_order(items: [Item]) -> List<Size> {
  List.filled_by(items.size, at => Size(at)).sorted_by(at => items[at].kind != :off_limits)
}

pub view Standing(item: Item) {
  <g class="art" transform={placement(item)}><Art item={item}/></g>
}

// `scale` makes the names larger than the rest of the lettering.
pub view Names(survey: Survey, scale: F64 = 1.0) {
  metrics = Metrics(survey.layout)
  names = labels.names(survey, metrics.letter, metrics.margin, metrics.letter * scale)

  <g font-size={metrics.letter * scale}>
    for at, label in names key at { <Leader label={label}/> }
    for at, label in names key at {
      <text class="name" x={label.frame.center.x} y={label.frame.center.y}>{label.text}</text>
    }
  </g>
}

// The line from a label to what it names.
view Leader(label: Label) {
  spot = label.points_to else return

  <path class="leader" d="M{pair(label.frame.nearest_to(spot))}L{pair(spot)}"/>
  <path class="leader end" d="M{pair(spot)}h0"/>
}

// Each side of the edging has its length just inside the bed, or else a letter that points to it.
pub view EdgeLengths(cuts: List<Cut>) {
  for at, tag in cuts.filter_map(cut => cut.tag) key at { <Leader label={tag}/> }
  for at, cut in cuts key at {
    if cut.tag is some(tag) {
      <text class="edge-tag" x={cut.center.x} y={cut.center.y}>{tag.text}</text>
    } else {
      upright = cut.side.wall.direction * shape.degrees_per_turn % 180 - 90
      <text class="edge-length" transform="translate({pair(cut.center)}) rotate({upright})">
        {cut.length}
      </text>
    }
  }
}

pub view Textures() {
  <defs>
    <pattern id="chips" width="34" height="30" patternUnits="userSpaceOnUse">
      <path class="chip dark" d="M2 4l4 2M19 3l-2 4M27 13l4 1M10 16l3-3M4 25l4-1M21 23l3 3"/>
      <path class="chip light" d="M11 5l3 1M28 4l2 3M3 13l1 3M18 14l4 1M13 24l2 3M29 25l2-3"/>
    </pattern>
  </defs>
}
