// Decides which pieces pass. Items are named by their positions in the plan's list.
import ./depth
import ./item { Figure, Item }
import ./parts
import ./pieces { Pieces }
import ./shape
import ./zones { Footprint, Zone }

pub type Warning =
  | missing(Figure)
  | off_the_chart
  | past_the_fence
  | obstructed(by: Int)
  | overlap(other: Int)
  | crossed(from: Int, to: Int)
  // These three are between a playset's own parts. A path is an arc or a lane.
  | path_blocked(by: Int)
  | paths_overlap(other: Int)
  | come_apart

// Everything in a yard, with its zones grown.
pub data Layout { width: Int, length: Int, footprints: List<Footprint> }

pub Layout is Pieces {
  fn item_count(self) -> Size { @footprints.size }
  fn item_at(self, at: Int) -> read Item { @footprints[at].item }
}

fn clash(a: Zone, b: Zone) -> Bool {
  not (a.is_shareable and b.is_shareable) and a.shape.overlaps(b.shape)
}

fn any_clash(a: Footprint, b: Footprint) -> Bool {
  a.zones.any(mine => b.zones.any(theirs => clash(mine, theirs)))
}

// The pairs of zones that are behind an overlap warning, for showing it.
pub fn clashes(a: Footprint, b: Footprint) -> List<(Zone, Zone)> {
  a.zones.flat_map(
    mine => b.zones.filter(theirs => clash(mine, theirs)).map(theirs => (mine, theirs))
  )
}

// Sharing a zone doesn't let anything solid stand in it, or let it take in off-limits ground.
fn is_obstructed(piece: Footprint, other: Footprint) -> Bool {
  piece.zones.any(zone => zone.shape.overlaps(other.body))
}

pub fn Layout.is_past_the_fence(self, piece: Footprint) -> Bool {
  piece.zones.any(zone => not zone.shape.is_within(@width, @length))
}

spec fn run_crosses_arc(swing: Footprint, from: Item, to: Item) -> Bool {
  is_run = from.kind is not :tree | :fence | :shed | :off_limits
    and to.kind is not :tree | :fence | :shed | :off_limits
  is_run and any zone in swing.zones {
    zone.purpose == :arc and any step in 0..=shape.run_steps {
      zone.shape.holds_step(from.center(), to.center(), step)
    }
  }
}

pub fn is_arc_crossed(swing: Footprint, from: Item, to: Item) -> Bool {
  claim result == run_crosses_arc(swing, from, to)

  from.is_attraction()
    and to.is_attraction()
    and swing.zones.any(
      zone => zone.purpose == :arc and zone.shape.is_crossed(from.center(), to.center())
    )
}

// A run within a playset, or to one of its swings, doesn't count against its own arcs.
fn is_own_run(swing: Item, from: Item, to: Item) -> Bool {
  claim result == belongs_to_playset(swing, from, to)

  (is_from_part, is_to_part) = (swing.is_joined_to(from), swing.is_joined_to(to))
  (is_from_part and is_to_part)
    or (is_from_part and from.has_arc())
    or (is_to_part and to.has_arc())
}

pub spec fn belongs_to_playset(swing: Item, from: Item, to: Item) -> Bool {
  swing.playset is some(own)
    and ((from.playset == own and to.playset == own)
      or (from.playset == own and from.kind is :swing | :tire_swing)
      or (to.playset == own and to.kind is :swing | :tire_swing))
}

// A playset's first part stands for it, so that it's counted, listed and warned just once.
pub fn Layout.is_first_part(self, at: Size) -> Bool {
  require at < @footprints.size
  claim result == every earlier in 0..at { not @is_one_piece(at, earlier) }

  not @footprints[..at].any(earlier => @footprints[at].item.is_joined_to(earlier.item))
}

// Whether a warning is due for the item at `at`.
pub fn Layout.is_due(self, at: Int, warning: Warning) -> Bool {
  claim if 0 <= at < @footprints.size and is_possible(warning, @footprints.size) {
    result == @deserves(at, warning)
  }

  piece = @footprints[at]
  match warning {
    :missing(figure) => piece.item.lacks(figure)
    :off_the_chart => piece.item.is_equipment() and depth.is_off_the_chart(piece.item)
    :past_the_fence => @is_past_the_fence(piece)
    :obstructed(by) => not @is_one_piece(at, by) and is_obstructed(piece, @footprints[by])
    :overlap(other) => not @is_one_piece(at, other) and any_clash(piece, @footprints[other])
    // A run to the swing itself has to end in its arc, so that one doesn't count.
    :crossed(from, to) => from != at
      and to != at
      and is_arc_crossed(piece, @footprints[from].item, @footprints[to].item)
      and not is_own_run(piece.item, @footprints[from].item, @footprints[to].item)
    :path_blocked(by) =>
      by != at and @is_one_piece(at, by) and parts.stands_in_path(piece, @footprints[by])
    :paths_overlap(other) =>
      at < other and @is_one_piece(at, other) and parts.do_paths_overlap(piece, @footprints[other])
    :come_apart => @is_first_part(at) and parts.has_come_apart(@footprints, at)
  }
}

spec fn is_possible(warning: Warning, count: Int) -> Bool {
  match warning {
    :obstructed(other) | :overlap(other) => 0 <= other < count
    :path_blocked(other) | :paths_overlap(other) => 0 <= other < count
    :crossed(from, to) => 0 <= from < to < count
    else => true
  }
}

// Every warning that an item could get in a yard of `count` items.
fn possible_warnings(count: Size) -> List<Warning> {
  claim every warning: Warning { result.has(warning) == is_possible(warning, count) }

  var all: List<Warning> = [
    :missing(:height), :missing(:around), :missing(:reach), :off_the_chart, :past_the_fence,
    :come_apart,
  ]
  for other in 0..count {
    all.push(:obstructed(other))
    all.push(:overlap(other))
    all.push(:path_blocked(other))
    all.push(:paths_overlap(other))
  }

  for to in 0..count {
    for from in 0..to {
      invariant every warning: Warning {
        all.has(warning)
          == (is_possible(warning, count)
            and if warning is :crossed(a, b) { b < to or (b == to and a < from) })
      }

      all.push(:crossed(from, to))
    }
  }

  all
}

// The rules for warnings, as the brief gives them. `is_due` is the code that's held to these.
pub spec fn Layout.deserves(self, at: Size, warning: Warning) -> Bool {
  require at < @footprints.size

  piece = @footprints[at]
  figures = piece.item.figures
  is_equipment = piece.item.kind is :swing | :tire_swing | :slide | :climber | :dome | :seesaw
  match warning {
    :missing(:height) => is_equipment and (figures.height else 0) == 0
    :missing(:around) => is_equipment and (figures.around else 0) == 0
    :missing(:reach) =>
      piece.item.kind is :swing | :tire_swing | :slide and (figures.reach else 0) == 0
    :off_the_chart => is_equipment and figures.depth is none and (figures.height else 0) > 10 * 12
    :past_the_fence => any zone in piece.zones { zone.shape.sticks_out_of(@width, @length) }
    :obstructed(by) => @is_outside(at, by)
      and any zone in piece.zones { zone.shape.meets(@footprints[by].body) }
    // Zones overlap without a warning only when both are shareable.
    :overlap(other) => @is_outside(at, other) and any mine in piece.zones {
      any theirs in @footprints[other].zones {
        mine.shape.meets(theirs.shape) and not (mine.is_shareable and theirs.is_shareable)
      }
    }
    // Each run between two other items is named once.
    :crossed(from, to) => from < to and @run_crosses(at, from, to)
    :path_blocked(by) => @is_fellow(at, by) and parts.is_path_blocked(piece, @footprints[by])
    // The warning names both parts, so only the earlier one gets it.
    :paths_overlap(other) =>
      at < other and @is_fellow(at, other) and parts.paths_meet(piece, @footprints[other])
    :come_apart => (every earlier in 0..at { not @is_fellow(at, earlier) })
      and any group: List<Size> { parts.is_cut_off(@footprints, at, group) }
  }
}

spec fn Layout.run_crosses(self, at: Size, from: Int, to: Int) -> Bool {
  require at < @footprints.size

  from != to
    and @is_another(at, from)
    and @is_another(at, to)
    and run_crosses_arc(@footprints[at], @footprints[from].item, @footprints[to].item)
    and not belongs_to_playset(@footprints[at].item, @footprints[from].item, @footprints[to].item)
}

// Whether `other` is another part of the same playset.
spec fn Layout.is_fellow(self, at: Size, other: Int) -> Bool {
  require at < @footprints.size

  @is_another(at, other)
    and @footprints[at].item.playset is some(own)
    and @footprints[other].item.playset == own
}

spec fn Layout.is_outside(self, at: Size, other: Int) -> Bool {
  require at < @footprints.size

  @is_another(at, other) and not @is_fellow(at, other)
}

spec fn Layout.is_another(self, at: Int, other: Int) -> Bool {
  0 <= other < @footprints.size and other != at
}

// A piece passes if it has no warnings.
pub fn Layout.warnings(self, at: Size) -> List<Warning> {
  require at < @footprints.size
  spec piece = @footprints[at]

  claim every warning: Warning { result.has(warning) == @deserves(at, warning) }

  // A piece with a figure that's blank or 0 never passes.
  claim if piece.item.is_equipment() and result.is_empty() {
    (piece.item.figures.height else 0) > 0
      and (piece.item.figures.around else 0) > 0
      and (piece.item.kind is not :swing | :tire_swing | :slide
        or (piece.item.figures.reach else 0) > 0)
  }

  possible_warnings(@footprints.size).filter(warning => @is_due(at, warning))
}

pub fn Warning.is_between_parts(self) -> Bool {
  self is :path_blocked(_) | :paths_overlap(_) | :come_apart
}

// Whether moving a whole piece could mend this.
pub fn Warning.is_about_place(self) -> Bool {
  self is not :missing(_) | :off_the_chart and not @is_between_parts()
}

spec fn Warning.blames(self, at: Int) -> Bool {
  match self {
    :obstructed(other) | :overlap(other) => other == at
    :crossed(from, to) => from == at or to == at
    else => false
  }
}

// Whether no warning in the yard is due to where one item is.
pub spec fn Layout.is_well_placed(self, at: Size) -> Bool {
  require at < @footprints.size

  every index in 0..@footprints.size {
    every warning: Warning {
      if @deserves(index, warning) {
        not warning.blames(at)
          and (index != at or warning is :missing(_) | :off_the_chart or warning.is_between_parts())
      }
    }
  }
}

// Whether an item is in nothing's way, and nothing is in its way, apart from its own playset.
pub fn Layout.is_clear(self, at: Size) -> Bool {
  require at < @footprints.size
  claim if result {
    every warning in @warnings(at) { not warning.is_about_place() }
  }

  claim if result { @is_well_placed(at) }

  if not @has_room(at) or not @has_safe_runs(at) { return false }
  proof blame_goes_both_ways(self, at)
  not possible_warnings(@footprints.size)
    .any(warning => warning.is_about_place() and @is_due(at, warning))
}

// A search asks this thousands of times, so the cheapest questions come first. The answer doesn't
// depend on where the rest of its playset is.
pub fn Layout.has_room(self, at: Size) -> Bool {
  require at < @footprints.size
  claim if result {
    every index in 0..@footprints.size {
      not @deserves(index, :obstructed(at)) and not @deserves(at, :overlap(index))
    }
  }

  piece = @footprints[at]
  if not piece.body.is_within(@width, @length) or @is_past_the_fence(piece) { return false }
  for index, other in @footprints {
    invariant every done in 0..index {
      not @deserves(done, :obstructed(at)) and not @deserves(at, :overlap(done))
    }

    if @is_one_piece(at, index) { continue }
    if piece.body.overlaps(other.body) or is_obstructed(other, piece) or any_clash(piece, other) {
      return false
    }
  }

  true
}

// Whether no run to an item crosses an arc that it counts against.
fn Layout.has_safe_runs(self, at: Size) -> Bool {
  require at < @footprints.size
  claim if result {
    every swing in 0..@footprints.size {
      every other in 0..@footprints.size { not @run_crosses(swing, at, other) }
    }
  }

  for swing in 0..@footprints.size {
    invariant every done in 0..swing {
      every other in 0..@footprints.size { not @run_crosses(done, at, other) }
    }

    for other in 0..@footprints.size {
      invariant every done in 0..other { not @run_crosses(swing, at, done) }

      if other != at and @is_due(swing, :crossed(at, other)) { return false }
    }
  }

  true
}

// `is_clear` tries each overlap and each run in one order only, which is enough.
proof fn blame_goes_both_ways(layout: Layout, at: Size) {
  spec count = layout.footprints.size

  require at < count
  require every index in 0..count {
    not layout.deserves(index, :obstructed(at)) and not layout.deserves(at, :overlap(index))
  }

  require every index in 0..count {
    every other in 0..count { not layout.run_crosses(index, at, other) }
  }

  claim every index in 0..count {
    every warning: Warning { not (layout.deserves(index, warning) and warning.blames(at)) }
  }

  prove every index in 0..count { not layout.deserves(index, :overlap(at)) }

  prove every index in 0..count {
    every other in 0..count { not layout.run_crosses(index, other, at) }
  } by {
    run_goes_both_ways(
      layout.footprints[index],
      layout.footprints[other].item,
      layout.footprints[at].item,
    )
  }
}

// A run is the same from either end, so the order of the list makes no difference.
proof fn run_goes_both_ways(swing: Footprint, from: Item, to: Item) {
  claim if run_crosses_arc(swing, from, to) { run_crosses_arc(swing, to, from) }

  prove every zone in swing.zones {
    every step in 0..=shape.run_steps {
      if zone.shape.holds_step(from.center(), to.center(), step) {
        zone.shape.holds_step(to.center(), from.center(), shape.run_steps - step)
      }
    }
  }
}
