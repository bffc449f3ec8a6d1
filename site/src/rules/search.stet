// Looks for somewhere to put an item. The search only proposes, and the checks decide.
import ./checks
import ./item { Figures, Inches, Item, Pose }
import ./plan { Plan }
import ./shape { Point }
import ./survey
import ./zones { Footprint }
import ./pieces { Pieces }

// The search tries about this many places along the yard's longer side.
const places_per_side = 80

// A grid of places that includes the item's own, nearest first.
fn places_near(center: Point, yard: Plan) -> List<Point> {
  stride = max(yard.width, yard.length).ceil_div(places_per_side * 3) * 3
  var places = List<Point>()
  for down in 0..=yard.length / stride {
    for across in 0..=yard.width / stride {
      places.push(Point {
        x: center.x % stride + across * stride,
        y: center.y % stride + down * stride,
      })
    }
  }

  places.sorted_by(place => (place.x - center.x).pow(2) + (place.y - center.y).pow(2))
}

// The item's own turn comes first, and then those that are square with the yard. A playset is
// squared by one of its parts that has sides, if the item has none.
fn turns_for(yard: Plan, at: Size) -> List<shape.Direction> {
  one = yard.items[at]
  sided = ([one] + yard.items_of(at)).first_where(part => not part.kind.is_round) else one
  quarters: List<Int> = if one.can_turn() { [0, 1, 2, 3] } else { [] }
  square = quarters.map(count => shape.turned(count * shape.quarter_turn, one.turn - sided.turn))
  [one.turn] + square.filter(turn => turn != one.turn)
}

// The plan once a piece has been moved to where `moved` is, if there's room for that.
fn plan_with(yard: Plan, at: Size, moved: Item) -> Plan? {
  require at < yard.items.size

  var after = copy yard
  if after.move(at, moved.pose()) { after } else { none }
}

data Crossing { swing: Size, from: Size, to: Size }

// A run that's to a part or across its arc, and that gets a warning.
fn crossing_at(layout: checks.Layout, part: Size) -> Crossing? {
  for swing, one in layout.footprints {
    if not one.item.has_arc() { continue }
    for from in 0..layout.footprints.size {
      if swing != part and from != part { continue }
      for to in 0..layout.footprints.size {
        if from != to and layout.is_due(swing, :crossed(from, to)) {
          return Crossing { swing, from, to }
        }
      }
    }
  }

  none
}

// A layout in which one piece is tried at place after place. Whatever ruled out one place is likely
// to rule out the next, so it's asked about first: that's the first of `parts`, and `crossing`.
data Trial { layout: checks.Layout, parts: List<Size>, crossing: Crossing? = none }

fn Trial.put(edit self, part: Size, one: Item, shift: Point) -> Bool {
  (some(x), some(y)) = (Inches.of(one.x + shift.x), Inches.of(one.y + shift.y)) else return false
  @layout.footprints[part] = Footprint(Item { ..one, x, y })
  true
}

// Whether the piece is clear when its parts are `shift` away from where `items` has them.
fn Trial.fits(edit self, items: [Item], shift: Point) -> Bool {
  for rank in 0..@parts.size {
    part = @parts[rank]
    if not @put(part, items[part], shift) or not @layout.has_room(part) {
      @parts.swap(0, rank)
      return false
    }

    if rank == 0 and @crossing is some(Crossing { swing, from, to }) {
      for other in [swing, from, to] {
        if other != part and @parts.has(other) and not @put(other, items[other], shift) {
          return false
        }
      }

      if @layout.is_due(swing, :crossed(from, to)) { return false }
    }
  }

  for rank in 0..@parts.size {
    @crossing = crossing_at(@layout, @parts[rank])
    if @crossing is not none { return false }
  }

  true
}

spec fn is_piece_well_placed(yard: Plan, at: Size) -> Bool {
  require at < yard.items.size

  every part in 0..yard.items.size {
    if yard.is_one_piece(at, part) { survey.layout_of(yard).is_well_placed(part) }
  }
}

// This asks of the very layout that the page will survey.
fn is_piece_clear(yard: Plan, at: Size) -> Bool {
  require at < yard.items.size
  claim if result { is_piece_well_placed(yard, at) }

  layout = survey.layout_of(yard)
  yard.parts_of(at).all(part => layout.is_clear(part))
}

// Returns the item at `at`, moved to the nearest place that was tried where all of its piece is
// clear.
pub fn clear_spot(yard: Plan, at: Size) -> Item? {
  require at < yard.items.size
  spec before = yard.items[at]

  // It never gets an item to fit by changing its size or its figures.
  claim if result is some(moved) {
    moved == Item { ..before, x: moved.x, y: moved.y, turn: moved.turn }
  }

  // Once it's there, no warning in the yard is due to the place of any of its parts.
  claim if result is some(moved) {
    plan_with(yard, at, moved) is some(after) and is_piece_well_placed(after, at)
  }

  one = yard.items[at]
  turned_plans = turns_for(yard, at).filter_map(turn => plan_with(yard, at, Item { ..one, turn }))
  var trial = Trial { layout: survey.layout_of(yard), parts: yard.parts_of(at) }
  for place in places_near(one.center(), yard) {
    for turned in turned_plans {
      pivot = turned.items[at]
      shift = Point { x: place.x - pivot.x, y: place.y - pivot.y }
      if not trial.fits(turned.items, shift) { continue }
      moved = Item { ..yard.placed(one, place.x, place.y), turn: pivot.turn }
      if plan_with(yard, at, moved) is some(after) and is_piece_clear(after, at) { return moved }
    }
  }

  none
}

// A spot for a piece that has just been added. A blank part is given room to grow if there is any.
fn roomy_spot(yard: Plan, at: Size) -> Pose? {
  require at < yard.items.size

  var roomy = copy yard
  for part in yard.parts_of(at) {
    one = yard.items[part]
    figures = Figures {
      ..one.figures,
      around: one.figures.known(:around) else 72,
      reach: one.figures.known(:reach) else 96,
    }

    roomy.replace(part, Item { ..one, figures })
  }

  if roomy != yard and clear_spot(roomy, at) is some(found) { return found.pose() }
  clear_spot(yard, at)?.pose()
}

// Where a new piece has gone. A playset isn't added if its parts are too far apart for the yard.
pub type Addition = in_the_clear | where_it_was | refused

// Adds an item, or several as a playset, and moves it to a clear spot if one is found.
pub fn add_piece(edit yard: Plan, name: Str, parts: [Item]) -> Addition {
  require yard.has_room_for(parts.size)
  require parts.size == 1 or (parts.size > 1 and parts.all(part => part.is_equipment()))
  spec count = (old yard).items.size

  claim if result == :refused {
    identical(yard, old yard) and parts.size > 1
  } else {
    yard.items.size == count + parts.size
  }

  claim every at, before in old yard.items { yard.items[at] == before }

  // The search changes nothing about an item but its place and its turn.
  claim if parts.size == 1 {
    added = yard.items[count]
    added == Item {
      ..parts[0],
      name: (old yard).unused_name(name),
      x: added.x,
      y: added.y,
      turn: added.turn,
    }
  }

  first = yard.items.size
  if parts is [one] {
    yard.add(Item { ..one, name: yard.unused_name(name) })
  } else if not yard.add_playset(name, parts) {
    return :refused
  }

  spot = roomy_spot(yard, first) else return :where_it_was
  if parts.size == 1 {
    yard.replace(first, Item { ..yard.placed(yard.items[first], spot.x, spot.y), turn: spot.turn })
  } else if not yard.move(first, spot) {
    panic("the search has made this move already")
  }

  :in_the_clear
}
