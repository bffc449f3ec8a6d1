// Finds room on the drawing for its lettering, so that no label covers another. Sizes are in
// inches.
import ../rules/checks { Layout }
import ../rules/length
import ../rules/polygon { Side, Spot }
import ../rules/shape { Shape }
import ../rules/survey { Survey }
import ../rules/pieces { Pieces }

// The ground that a label takes up. `half` is half of its width and of its height.
pub data Frame { center: Spot, half: Spot }

// A label that's away from what it names has a line to there.
pub data Label { text: Text, frame: Frame, points_to: Spot? = none }

pub fn Frame.overlaps(self, other: Frame) -> Bool {
  (@center.x - other.center.x).abs() < @half.x + other.half.x
    and (@center.y - other.center.y).abs() < @half.y + other.half.y
}

pub fn Frame.nearest_to(self, spot: Spot) -> Spot {
  (low, high) = (@center - @half * 0.8, @center + @half * 0.8)
  Spot { x: spot.x.clamp(low.x, high.x), y: spot.y.clamp(low.y, high.y) }
}

fn Frame.grown(self, inches: F64) -> Frame {
  Frame { center: @center, half: @half + Spot { x: inches, y: inches } }
}

fn reach(body: Shape, direction: shape.Direction) -> F64 {
  F64(body.reaches[direction]) / F64(shape.scale)
}

// Every third direction is plenty for this, and the yard's own four rule out most pairs.
fn Frame.meets(self, body: Shape) -> Bool {
  for stride in [shape.quarter_turn, 3] {
    for direction in 0..shape.directions by stride {
      way = polygon.heading(direction)
      nearest =
        @center.x * way.x + @center.y * way.y - @half.x * way.x.abs() - @half.y * way.y.abs()
      if nearest >= reach(body, direction) { return false }
    }
  }

  true
}

// A generous width for bold lettering, since the font is whichever the device has.
table ems_for(letter: Char) -> F64 {
  ' ' or 'i' or 'j' or 'l' or '.' or ',' or '\'' => 0.38
  'f' or 'r' or 't' or 'I'               => 0.5
  'm' or 'w' or 'M' or 'W' or '@' or '%' => 1.1
  'a'..='z' or '0'..='9'                 => 0.72
  '!'..='~' or 'À'..='ÿ'                 => 0.87
  else                                   => 1.3
}

// `em` is the size of the lettering.
fn half_of(text: Str, em: F64) -> Spot {
  var ems = 0.0
  for letter in text.chars { ems += ems_for(letter) }
  Spot { x: ems / 2.0 + 0.15, y: 0.7 } * em
}

// Places labels one by one in the yard and its margin. `taken` is the ground that has lettering.
data Placer { layout: read Layout, margin: F64, em: F64, taken: List<Frame> }

// Slides a frame sideways, if it would be cut off at the side of the drawing.
fn Placer.frame_at(self, center: Spot, half: Spot) -> Frame {
  middle = F64(@layout.width) / 2.0
  play = max(0.0, middle + @margin - half.x)
  Frame { center: Spot { x: center.x.clamp(middle - play, middle + play), y: center.y }, half }
}

fn Placer.is_free(self, frame: Frame) -> Bool {
  frame.half.y - @margin <= frame.center.y <= F64(@layout.length) + @margin - frame.half.y
    and not @taken.any(other => other.overlaps(frame))
}

// Whether it's on any item but `own`. Off-limits ground is only ground.
fn Placer.is_on_an_item(self, frame: Frame, own: Size?) -> Bool {
  for at, one in @layout.footprints {
    if own != at and one.item.kind != :off_limits and frame.meets(one.body) { return true }
  }

  false
}

// A line that leaves a side squarely is the easiest to follow, so those come first.
const turns_to_try = [0, shape.half_turn].list()
  + [4, 9, 13].flat_map(slant => [slant, -slant, shape.half_turn - slant, slant - shape.half_turn])
  + [shape.quarter_turn, -shape.quarter_turn]

// The nearest free frame around a spot, starting from one direction. It keeps off the items if it
// can do that nearby, and only covers another label if the drawing has no room left.
fn Placer.frame_near(self, spot: Spot, half: Spot, first: shape.Direction) -> Frame {
  for (rings, may_cover) in [(6, false), (70, true)] {
    for ring in 1..=rings {
      for turn in turns_to_try {
        way = polygon.heading(shape.turned(first, turn))
        gap = F64(ring) * @em * 0.8
        frame =
          @frame_at(spot + Spot { x: way.x * (half.x + gap), y: way.y * (half.y + gap) }, half)
        if @is_free(frame) and (may_cover or not @is_on_an_item(frame, none)) { return frame }
      }
    }
  }

  @frame_at(spot, half)
}

// A name goes under its item, or else on it or over it. Off-limits ground often runs to the yard's
// edges, so its name goes on it.
fn Placer.name_for(self, at: Size) -> Label {
  one = @layout.footprints[at]
  (text, center) = (one.item.title(), Spot { x: F64(one.item.x), y: F64(one.item.y) })
  half = half_of(text, @em)
  (top, bottom) = (-reach(one.body, shape.upward), reach(one.body, shape.downward))
  below = @frame_at(Spot { x: center.x, y: bottom + @em * 1.05 }, half)
  upon = @frame_at(center, half)
  above = @frame_at(Spot { x: center.x, y: top - @em * 1.05 }, half)
  is_ground = one.item.kind == :off_limits

  is_inside = below.center.y + @em * 0.35 < F64(@layout.length)
  if not is_ground
      and is_inside
      and @is_free(below)
      and not @is_on_an_item(below.grown(@em * 0.3), at) {
    return Label { text, frame: below }
  }

  if (is_ground or bottom - top > 2.0 * half.y) and @is_free(upon) {
    return Label { text, frame: upon }
  }

  // A name that's at all close under another item would be read as that one's.
  headroom = Frame { ..above, center: above.center - Spot { x: 0.0, y: @em * 2.0 } }
  if @is_free(above)
      and not [above, headroom].any(frame => @is_on_an_item(frame.grown(@em * 0.3), at)) {
    return Label { text, frame: above }
  }

  Label { text, frame: @frame_near(center, half, shape.downward), points_to: center }
}

// Where a piece's pass mark or exclamation mark goes, which is off its top right corner.
pub fn mark_for(layout: Layout, at: Size, letter: F64) -> Spot {
  corners = layout.parts_of(at).map(part => {
    body = layout.footprints[part].body
    Spot {
      x: reach(body, shape.rightward) + letter * 0.7,
      y: -reach(body, shape.upward) - letter * 0.7,
    }
  })

  corners.max_by(corner => corner.x - corner.y) else panic("a piece has at least one part")
}

// Each item's name, in the plan's order. `letter` is the drawing's usual size of lettering.
pub fn names(survey: Survey, letter: F64, margin: F64, em: F64) -> List<Label> {
  marks = survey.pieces().map(at => {
    Frame { center: mark_for(survey.layout, at, letter), half: Spot { x: 0.8, y: 0.8 } * em }
  })

  var placer = Placer { layout: survey.layout, margin, em, taken: marks }, placed = List<Label>()
  for at in 0..survey.layout.footprints.size {
    label = placer.name_for(at)
    placer.taken.push(label.frame)
    placed.push(label)
  }

  placed
}

// A side of the edging. Its length is written along it at `center`, unless there's no room for
// that, and then it has a letter for a `tag`.
pub data Cut { side: Side, length: Text, center: Spot, tag: Label? }

// The lengths are this much smaller than the names.
const cut_scale = 0.75

// Goes on from Z to AA.
fn letters_for(number: Size) -> Text {
  last = "{Char(u8('A') + u8(number % 26))}"
  if number < 26 { last } else { letters_for(number / 26 - 1) + last }
}

expect [0, 25, 26, 701, 702].map(number => letters_for(number)) == ["A", "Z", "AA", "ZZ", "AAA"]

fn middle_of(side: Side) -> Spot { (side.start() + side.end()) / 2.0 }

fn length_of(side: Side) -> Text {
  if side.length() < 0.5 { return "Under 1 in" }
  length.show(side.length().round().to_int_clamped(0, 100_000))
}

// Every side of the edging, with the letters going down the drawing. As in the total, a twentieth
// of an inch is taken for a rounding error.
pub fn cuts(survey: Survey, letter: F64, margin: F64) -> List<Cut> {
  em = letter * cut_scale
  taken = names(survey, letter, margin, letter).map(name => name.frame)
  var placer = Placer { layout: survey.layout, margin, em, taken }
  var found = List<Cut>()
  var short = List<Side>()
  for side in survey.outline.filter(side => side.length() > 0.05) {
    (text, outward) = (length_of(side), polygon.heading(side.wall.direction))
    (upright, across, down) = (half_of(text, em), outward.x.abs(), outward.y.abs())
    frame = Frame {
      center: middle_of(side) - outward * letter * 0.8,
      half: Spot {
        x: upright.x * down + upright.y * across,
        y: upright.x * across + upright.y * down,
      },
    }

    if side.length() >= letter * 4.0 and placer.is_free(frame) {
      placer.taken.push(frame)
      found.push(Cut { side, length: text, center: frame.center, tag: none })
    } else {
      short.push(side)
    }
  }

  short.sort_with((a, b) => middle_of(a).y < middle_of(b).y - polygon.sliver)

  // A letter mustn't hide the spot that another one points to.
  for side in short {
    placer.taken.push(Frame { center: middle_of(side), half: Spot { x: 0.6, y: 0.6 } * em })
  }

  for number, side in short {
    text = letters_for(number)
    frame = placer.frame_near(middle_of(side), half_of(text, em), side.wall.direction)
    placer.taken.push(frame)
    tag = Label { text, frame, points_to: middle_of(side) }
    found.push(Cut { side, length: length_of(side), center: frame.center, tag })
  }

  found
}
