// The code adds up a volume depth by depth. These add it up speck by speck, to compare two of them.
part of surfacing

// If the full beds are among the rest, taking off their volume leaves just what each speck lacks.
pub proof fn the_rest_is_the_shortfall(beds: [Bed], full: [Bed], width: Inches, length: Inches) {
  require every bed in full { beds.has(bed) }
  claim volume(beds, width, length) - volume(full, width, length)
    == shortfall(beds, full, width, length)
  claim shortfall(beds, full, width, length) >= 0

  volume_by_rows(beds, width * inch, length * inch)
  volume_by_rows(full, width * inch, length * inch)
  rows_fall_short(beds, full, width * inch, length * inch)
}

pub proof fn no_beds_hold_nothing(beds: [Bed], width: Inches, length: Inches) {
  require beds.is_empty()
  claim volume(beds, width, length) == 0

  volume_by_rows(beds, width * inch, length * inch)
  prove every y in 0..length * inch { volume_in_row(beds, y, width * inch) == 0 }
}

spec fn volume_in_row(beds: [Bed], y: Place, width: Int) -> Int {
  range_list(0, width).sum(x => depth_at(beds, x, y))
}

proof fn rows_fall_short(beds: [Bed], full: [Bed], width: Place, length: Place) {
  require every bed in full { beds.has(bed) }

  spec rows = range_list(0, length)
  claim rows.sum(y => volume_in_row(beds, y, width)) - rows.sum(y => volume_in_row(full, y, width))
    == rows.sum(y => shortfall_in_row(beds, full, y, width))
  claim rows.sum(y => shortfall_in_row(beds, full, y, width)) >= 0

  decreases length

  if length > 0 {
    rows_fall_short(beds, full, width, length - 1)
    row_falls_short(beds, full, length - 1, width)
  }
}

proof fn row_falls_short(beds: [Bed], full: [Bed], y: Place, width: Place) {
  require every bed in full { beds.has(bed) }
  claim volume_in_row(beds, y, width) - volume_in_row(full, y, width)
    == shortfall_in_row(beds, full, y, width)
  claim shortfall_in_row(beds, full, y, width) >= 0
  decreases width

  if width > 0 {
    row_falls_short(beds, full, y, width - 1)
    prove depth_at(full, width - 1, y) <= depth_at(beds, width - 1, y)
  }
}

proof fn volume_by_rows(beds: [Bed], width: Place, length: Place) {
  spec depths = range_list(1, item.max_depth + 1)
  claim depths.sum(depth => depth * specks_at(beds, width, length, depth))
    == range_list(0, length).sum(y => volume_in_row(beds, y, width))

  decreases length

  if length > 0 {
    volume_by_rows(beds, width, length - 1)
    add_row(beds, width, length, item.max_depth + 1)
    row_by_specks(beds, length - 1, width)
  }
}

// The last row adds its own volume, over the depths that are less than `limit`.
proof fn add_row(beds: [Bed], width: Place, length: Place, limit: Int) {
  require length > 0 and limit >= 1

  spec depths = range_list(1, limit)
  claim depths.sum(depth => depth * specks_at(beds, width, length, depth))
    == depths.sum(depth => depth * specks_at(beds, width, length - 1, depth))
      + depths.sum(depth => depth * specks_in_row(beds, length - 1, width, depth))

  decreases limit

  if limit > 1 {
    add_row(beds, width, length, limit - 1)
    prove specks_at(beds, width, length, limit - 1)
      == specks_at(beds, width, length - 1, limit - 1)
        + specks_in_row(beds, length - 1, width, limit - 1)
  }
}

// Each speck adds one to the count of its own depth, and of no other.
proof fn row_by_specks(beds: [Bed], y: Place, width: Place) {
  spec depths = range_list(1, item.max_depth + 1)
  claim volume_in_row(beds, y, width)
    == depths.sum(depth => depth * specks_in_row(beds, y, width, depth))

  decreases width

  if width > 0 {
    spec found = depth_at(beds, width - 1, y)
    row_by_specks(beds, y, width - 1)

    sum_differs_at(
      depths,
      max(found - 1, 0),
      depth => depth * specks_in_row(beds, y, width, depth),
      depth => depth * specks_in_row(beds, y, width - 1, depth),
    )
  }
}
