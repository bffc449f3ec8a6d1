// How deep the surfacing has to be beneath a piece.
import ./item { Depth, Inches, Item }

pub table Band | top: Inches {
  low          | 48
  middle       | 84
  high         | 120
}

// The settled depth for falls in each band of height. Suppliers differ, so people can change these.
pub data Chart { low: Depth = 6, middle: Depth = 9, high: Depth = 12 }

pub fn Chart.depth(self, band: Band) -> Depth {
  match band {
    :low => @low
    :middle => @middle
    :high => @high
  }
}

pub fn Chart.set(edit self, band: Band, depth: Depth) {
  claim every other: Band {
    @depth(other) == if other == band { depth } else { (old self).depth(other) }
  }

  match band {
    :low => @low = depth
    :middle => @middle = depth
    :high => @high = depth
  }
}

// A higher fall never gets less than a lower one, even if the chart was typed out of order.
pub fn Chart.depth_for_fall(self, height: Inches) -> Depth {
  claim every band: Band {
    if Band.all.all(lower => lower.top >= band.top or height > lower.top) { result >= @depth(band) }
  }

  // These heights are written out, so that a slip in the table of bands can't change them too.
  claim result >= @low
    and (height <= 4 * 12 or result >= @middle)
    and (height <= 7 * 12 or result >= @high)

  // It's the depth of a band that the fall reaches into, so it's no deeper than it needs to be.
  claim result == @low
    or (height > 4 * 12 and result == @middle)
    or (height > 7 * 12 and result == @high)

  if height <= Band.low.top { return @low }
  if height <= Band.middle.top { return max(@low, @middle) }
  max(@low, max(@middle, @high))
}

pub proof fn taller_is_never_shallower(chart: Chart, lower: Inches, higher: Inches) {
  require lower <= higher
  claim chart.depth_for_fall(lower) <= chart.depth_for_fall(higher)
}

// A piece of unknown height is given the deepest figure, so that the order isn't short.
pub fn Chart.depth_under(self, piece: Item) -> Depth {
  spec entered = piece.figures.height else 0

  claim if piece.figures.depth is some(asked_for) { result >= asked_for }
  claim if piece.figures.height is some(height) { result >= @depth_for_fall(height) }
  claim if entered == 0 {
    every band: Band { result >= @depth(band) }
  }

  claim result == piece.figures.depth
    or result == @depth_for_fall(if entered == 0 { item.max_inches } else { entered })

  max(@depth_for_fall(piece.figures.known(:height) else Band.high.top), piece.figures.depth else 1)
}

// The chart says nothing about a fall from above its top, so such a piece needs a depth of its own.
pub fn is_off_the_chart(piece: Item) -> Bool {
  piece.figures.depth is none and (piece.figures.height else 0) > Band.high.top
}

test "each band includes its top height" {
  heights: List<Inches> = [0, 48, 49, 84, 85, 120, 121]
  expect heights.map(height => Chart {}.depth_for_fall(height)) == [6, 6, 9, 9, 12, 12, 12]
}

test "instructions can ask for more depth than the chart, but not less" {
  var piece = Item(:climber, 0, 0)
  piece.figures.height = 60
  piece.figures.depth = 11
  expect Chart {}.depth_under(piece) == 11
  piece.figures.depth = 3
  expect Chart {}.depth_under(piece) == 9
}
