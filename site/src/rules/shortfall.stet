// Measures what the beds still lack when some of them are full. What's wanted is measured outside
// the slanted walls, and what's down is measured inside them.
part of surfacing

spec fn depth_down(full: [Bed], x: Int, step: Span) -> Int {
  claim 0 <= result
    and every bed in full { not inside_steps_hold(bed, x, step) or bed.depth <= result }
  claim result == 0 or any bed in full { inside_steps_hold(bed, x, step) and bed.depth == result }

  full.filter(bed => inside_steps_hold(bed, x, step)).map(bed => bed.depth).max() else 0
}

// Mulch that's deeper than it has to be in one place makes up for none elsewhere.
spec fn lack_in_row(wanting: [Bed], full: [Bed], y: Place, step: Span, width: Int) -> Int {
  range_list(0, width).sum(x => max(0, depth_at(wanting, x, y) - depth_down(full, x, step)))
}

spec fn lack_in_rows(wanting: [Bed], full: [Bed], ledges: [Int], width: Int, length: Place) -> Int {
  range_list(0, length).sum(y => lack_in_row(wanting, full, y, step_at(ledges, y), width))
}

// A full bed asks for nothing, not even for the specks that its walls pass through.
fn not_full(beds: [Bed], full: [Bed]) -> List<Bed> {
  claim every bed: Bed { result.has(bed) == (beds.has(bed) and not full.has(bed)) }

  beds.filter(bed => not full.has(bed))
}

// What it takes to bring every speck up to its depth, in specks times inches of depth.
pub spec fn shortfall(beds: [Bed], full: [Bed], width: Inches, length: Inches) -> Int {
  opaque
  lack_in_rows(not_full(beds, full), full, ledges_of(beds), width * inch, length * inch)
}

fn measure_row(wanting: [Bed], full: [Bed], y: Place, step: Span, width: Place) -> Int {
  claim result == lack_in_row(wanting, full, y, step, width)

  wanted = stretches_along(wanting, :outside(y), width)
  down = stretches_along(full, :inside(step), width)
  var lack = 0, x: Place = 0
  while x < width {
    (depth, depth_ends) = depth_from(wanted, x, width)
    (filled, filled_ends) = depth_from(down, x, width)
    until = min(depth_ends, filled_ends)

    // Both depths hold along the whole stretch.
    prove every at in x..until { depth_at(wanting, at, y) == depth }
    prove every at in x..until { depth_down(full, at, step) == filled }
    proof add_stretch(wanting, full, y, step, x, until, max(0, depth - filled))
    lack += max(0, depth - filled) * (until - x)
    x = until
  }

  lack
}

// `whole` is the beds' volume, which saves measuring them again if none is full.
pub fn measure_shortfall(
  beds: [Bed],
  full: [Bed],
  width: Inches,
  length: Inches,
  whole: Int,
) -> Int {
  proved require whole == volume(beds, width, length)
  claim 0 <= result == shortfall(beds, full, width, length)

  (wanting, ledges) = (not_full(beds, full), ledges_of(beds))
  if full.is_empty() {
    proof empty_beds_lack_it_all(beds, full, width, length)
    return whole
  }

  var lack = 0, y: Place = 0
  while y < length * inch {
    step = step_at(ledges, y)
    prove every row in y..step.to { step_at(ledges, row) == step }
    prove every row in y..step.to { are_alike(wanting, y, row) }
    proof add_step(wanting, full, ledges, width * inch, y, step.to)
    lack += measure_row(wanting, full, y, step, width * inch) * (step.to - y)
    y = step.to
  }

  lack
}
