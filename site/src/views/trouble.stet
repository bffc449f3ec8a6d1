// Shows on the drawing where each warning comes from.
import ../rules/checks { Layout, Warning }
import ../rules/item { Item }
import ../rules/parts
import ../rules/shape { Wall }
import ../rules/survey { Survey }
import ../rules/zones { Footprint }
import ./drawing
import ./labels

pub view Trouble(survey: Survey) {
  for at, warnings in survey.warnings key at {
    for place, warning in warnings key place {
      <Cause layout={survey.layout} at={at} warning={warning}/>
    }
  }
}

view Cause(layout: Layout, at: Int, warning: Warning) {
  piece = layout.footprints[at]

  match warning {
    // Both pieces have the warning, so only the first draws it.
    :overlap(other) => if at < other {
      for place, (mine, theirs) in checks.clashes(piece, layout.footprints[other]) key place {
        <Patch walls={mine.shape.walls() + theirs.shape.walls()}/>
      }
    }
    :obstructed(by) => for place, zone in piece.zones key place {
      <Patch walls={zone.shape.walls() + layout.footprints[by].body.walls()}/>
    }
    :past_the_fence => for place, zone in piece.zones key place {
      for edge, wall in outside_of(layout) key edge { <Patch walls={zone.shape.walls() + [wall]}/> }
    }
    :crossed(from, to) => <Run from={layout.footprints[from].item} to={layout.footprints[to].item}/>
    :path_blocked(by) => {
      other = layout.footprints[by]
      <Patch walls={path_walls(piece) + parts.exactly(other.body, other.item).walls()}/>
    }
    :paths_overlap(other) => <Patch
      walls={path_walls(piece) + path_walls(layout.footprints[other])}
    />
    :missing(_) | :off_the_chart | :come_apart => {}
  }
}

fn path_walls(part: Footprint) -> List<Wall> {
  parts.exactly(part.path else panic("it has no arc or lane"), part.item).walls()
}

// The ground beyond each of the yard's four edges.
fn outside_of(layout: Layout) -> List<Wall> {
  shape.yard_walls(layout.width, layout.length).map(wall => wall.reversed())
}

view Patch(walls: List<Wall>) {
  corners = drawing.points(walls)

  if not corners.is_empty() { <polygon class="clash" points={corners}/> }
}

view Run(from: Item, to: Item) {
  line = "M{from.x} {from.y}L{to.x} {to.y}"

  <path class="run-edge" d={line}/>
  <path class="run" d={line}/>
}

// A pass mark or an exclamation mark, at the corner of each piece.
pub view Marks(survey: Survey) {
  letter = drawing.Metrics(survey.layout).letter

  for at in survey.pieces() key at {
    spot = labels.mark_for(survey.layout, at, letter)
    <g
      class="mark"
      class.passes={survey.passes(at)}
      transform="translate({spot.x} {spot.y}) scale({letter / 10.0})"
    >
      <circle r="8.5"/>
      <path d={if survey.passes(at) { "M-3.5 0l2.5 3l4.5 -6" } else { "M0 -4v4.5M0 4v0.1" }}/>
    </g>
  }
}
