// Shows that with no bed full, the shortfall is the whole volume, so it needn't be measured. The
// volume is added up depth by depth, and the shortfall speck by speck.
part of surfacing

pub proof fn empty_beds_lack_it_all(beds: [Bed], full: [Bed], width: Inches, length: Inches) {
  require full.is_empty()
  claim shortfall(beds, full, width, length) == volume(beds, width, length)

  spec wanting = not_full(beds, full)
  volume_by_rows(beds, width * inch, length * inch)
  prove every y in 0..length * inch {
    lack_in_row(wanting, full, y, step_at(ledges_of(beds), y), width * inch)
      == volume_in_row(beds, y, width * inch)
  }
}

spec fn volume_in_row(beds: [Bed], y: Place, width: Int) -> Int {
  range_list(0, width).sum(x => depth_at(beds, x, y))
}

proof fn volume_by_rows(beds: [Bed], width: Place, length: Place) {
  spec depths = range_list(1, item.max_depth + 1)
  claim depths.sum(depth => depth * specks_at(beds, width, length, depth))
    == range_list(0, length).sum(y => volume_in_row(beds, y, width))

  decreases length

  if length > 0 {
    volume_by_rows(beds, width, length - 1)
    add_row(beds, width, length, item.max_depth + 1)
    row_by_specks(beds, length - 1, width)
  }
}

// The last row adds its own volume, over the depths that are less than `limit`.
proof fn add_row(beds: [Bed], width: Place, length: Place, limit: Int) {
  require length > 0 and limit >= 1

  spec depths = range_list(1, limit)
  claim depths.sum(depth => depth * specks_at(beds, width, length, depth))
    == depths.sum(depth => depth * specks_at(beds, width, length - 1, depth))
      + depths.sum(depth => depth * specks_in_row(beds, length - 1, width, depth))

  decreases limit

  if limit > 1 {
    add_row(beds, width, length, limit - 1)
    prove specks_at(beds, width, length, limit - 1)
      == specks_at(beds, width, length - 1, limit - 1)
        + specks_in_row(beds, length - 1, width, limit - 1)
  }
}

// Each speck adds one to the count of its own depth, and of no other.
proof fn row_by_specks(beds: [Bed], y: Place, width: Place) {
  spec depths = range_list(1, item.max_depth + 1)
  claim volume_in_row(beds, y, width)
    == depths.sum(depth => depth * specks_in_row(beds, y, width, depth))

  decreases width

  if width > 0 {
    spec found = depth_at(beds, width - 1, y)
    row_by_specks(beds, y, width - 1)

    sum_differs_at(
      depths,
      max(found - 1, 0),
      depth => depth * specks_in_row(beds, y, width, depth),
      depth => depth * specks_in_row(beds, y, width - 1, depth),
    )
  }
}
