// Measures what the beds still lack when some of them are full. Mulch that's down has to be
// measured short for the order to be enough, so a full bed's steps lie just inside its slanted
// walls.
part of surfacing

// The step that a row is in. It ends at a ledge as well as at a whole inch, so it's never partly
// above or below a bed.
fn step_at(ledges: [Int], y: Place) -> Span {
  spec top = y - y % inch
  claim top <= result.from <= y < result.to <= top + inch
  claim every ledge in ledges { ledge <= result.from or ledge >= result.to }
  claim (result.from == top or ledges.has(result.from))
    and (result.to == top + inch or ledges.has(result.to))

  var from: Int = y - y % inch, to = from + inch
  for ledge in ledges {
    if from < ledge <= y { from = ledge }
    if y < ledge < to { to = ledge }
  }

  Span { from, to }
}

// The top or the bottom of a step, whichever lets less in.
fn strictest_height(arrow: shape.Point, step: Span) -> Int {
  if arrow.y > 0 { step.to } else { step.from }
}

spec fn takes_in(wall: Wall, x: Int, step: Span) -> Bool {
  arrow = shape.arrow(wall.direction)
  across = if arrow.x > 0 { x + 1 } else { x }
  shape.is_behind_by(wall, 0, across, strictest_height(arrow, step), inch)
}

// Whether a bed holds all of a step's specks at `x`.
spec fn fills(bed: Bed, x: Int, step: Span) -> Bool {
  every wall in bed.walls { takes_in(wall, x, step) }
}

fn span_filled(bed: Bed, step: Span, width: Place) -> Span {
  claim every x: Int {
    (result.from <= x < result.to) == (0 <= x < width and fills(bed, x, step))
  }

  var span = Span { from: 0, to: width }
  for wall in bed.walls {
    arrow = shape.arrow(wall.direction)
    start = max(arrow.x, 0) + strictest_height(arrow, step) * arrow.y - wall.reach * inch

    // A speck may touch the wall.
    span.keep_below_zero(start - 1, arrow.x)
    if span.from >= span.to { break }
  }

  span
}

fn stretches_filled(full: [Bed], step: Span, width: Place) -> List<Stretch> {
  full
    .map(bed => Stretch { span: span_filled(bed, step, width), depth: bed.depth })
    .filter(one => one.span.from < one.span.to)
}

spec fn depth_down(full: [Bed], x: Int, step: Span) -> Int {
  claim 0 <= result and every bed in full { not fills(bed, x, step) or bed.depth <= result }
  claim result == 0 or any bed in full { fills(bed, x, step) and bed.depth == result }

  full.filter(bed => fills(bed, x, step)).map(bed => bed.depth).max() else 0
}

// Mulch that's deeper than it has to be in one place makes up for none elsewhere.
spec fn lack_in_row(wanting: [Bed], full: [Bed], y: Place, step: Span, width: Int) -> Int {
  range_list(0, width).sum(x => max(0, depth_at(wanting, x, y) - depth_down(full, x, step)))
}

spec fn lack_in_rows(wanting: [Bed], full: [Bed], ledges: [Int], width: Int, length: Place) -> Int {
  range_list(0, length).sum(y => lack_in_row(wanting, full, y, step_at(ledges, y), width))
}

// A full bed asks for nothing, not even for the specks that its walls pass through.
fn not_full(beds: [Bed], full: [Bed]) -> List<Bed> {
  claim every bed: Bed { result.has(bed) == (beds.has(bed) and not full.has(bed)) }

  beds.filter(bed => not full.has(bed))
}

// What it takes to bring every speck up to its depth, in specks times inches of depth.
pub spec fn shortfall(beds: [Bed], full: [Bed], width: Inches, length: Inches) -> Int {
  opaque
  lack_in_rows(not_full(beds, full), full, ledges_of(beds), width * inch, length * inch)
}

fn measure_row(wanting: [Bed], full: [Bed], y: Place, step: Span, width: Place) -> Int {
  claim result == lack_in_row(wanting, full, y, step, width)

  (wanted, down) = (stretches_along(wanting, y, width), stretches_filled(full, step, width))
  var lack = 0, x: Place = 0
  while x < width {
    (depth, depth_ends) = depth_from(wanted, x, width)
    (filled, filled_ends) = depth_from(down, x, width)
    until = min(depth_ends, filled_ends)

    // Both depths hold along the whole stretch.
    prove every at in x..until { depth_at(wanting, at, y) == depth }
    prove every at in x..until { depth_down(full, at, step) == filled }
    proof add_stretch(wanting, full, y, step, x, until, max(0, depth - filled))
    lack += max(0, depth - filled) * (until - x)
    x = until
  }

  lack
}

// `whole` is the beds' volume, which saves measuring them again if none is full.
pub fn measure_shortfall(
  beds: [Bed],
  full: [Bed],
  width: Inches,
  length: Inches,
  whole: Int,
) -> Int {
  proved require whole == volume(beds, width, length)
  claim result == shortfall(beds, full, width, length)

  (wanting, ledges) = (not_full(beds, full), ledges_of(beds))
  if full.is_empty() {
    proof empty_beds_lack_it_all(beds, full, width, length)
    return whole
  }

  var lack = 0, y: Place = 0
  while y < length * inch {
    step = step_at(ledges, y)
    prove every row in y..step.to { step_at(ledges, row) == step }
    prove every row in y..step.to { are_alike(wanting, y, row) }
    proof add_step(wanting, full, ledges, width * inch, y, step.to)
    lack += measure_row(wanting, full, y, step, width * inch) * (step.to - y)
    y = step.to
  }

  lack
}
