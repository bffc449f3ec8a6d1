// Looks for somewhere to put an item. The search only proposes, and the checks decide.
import ./checks
import ./item { Figures, Item }
import ./plan { Plan }
import ./shape { Point }
import ./survey
import ./zones { Footprint }

// The search tries about this many places along the yard's longer side.
const places_per_side = 80

// A grid of places that includes the item's own, nearest first.
fn places_near(center: Point, yard: Plan) -> List<Point> {
  stride = max(yard.width, yard.length).ceil_div(places_per_side * 3) * 3
  var places = List<Point>()
  for down in 0..=yard.length / stride {
    for across in 0..=yard.width / stride {
      places.push(Point {
        x: center.x % stride + across * stride,
        y: center.y % stride + down * stride,
      })
    }
  }

  places.sorted_by(place => (place.x - center.x).pow(2) + (place.y - center.y).pow(2))
}

// The item's own turn comes first, and then those that are square with the yard.
fn turns_for(one: Item) -> List<shape.Direction> {
  square: List<shape.Direction> = if one.kind.is_round { [] } else { [0, 18, 36, 54] }
  [one.turn] + square.filter(turn => turn != one.turn)
}

// The layout that the page will survey, once an item has been replaced.
fn layout_with(take yard: Plan, at: Size, moved: Item) -> checks.Layout {
  yard.replace(at, moved)
  survey.layout_of(yard)
}

// Returns the item at `at`, moved to the nearest clear place that was tried.
pub fn clear_spot(yard: Plan, at: Size) -> Item? {
  require at < yard.items.size
  spec before = yard.items[at]

  // It never gets an item to fit by changing its size or its figures.
  claim if result is some(moved) {
    moved == Item { ..before, x: moved.x, y: moved.y, turn: moved.turn }
  }

  // Once it's there, no warning in the yard is due to its place.
  claim if result is some(moved) { layout_with(yard, at, moved).is_well_placed(at) }

  one = yard.items[at]
  turns = turns_for(one)
  var layout = survey.layout_of(yard)
  for place in places_near(one.center(), yard) {
    invariant every index, other in yard.items {
      index == at or layout.footprints[index] == Footprint(other)
    }

    for turn in turns {
      invariant every index, other in yard.items {
        index == at or layout.footprints[index] == Footprint(other)
      }

      moved = Item { ..yard.placed(one, place.x, place.y), turn }
      layout.footprints[at] = Footprint(moved)
      if layout.is_clear(at) { return moved }
    }
  }

  none
}

// Places an item that's about to be added. A blank piece is given room to grow if there is any.
pub fn first_spot(yard: Plan, one: Item) -> Item {
  claim result == Item { ..one, x: result.x, y: result.y, turn: result.turn }

  if yard.is_full() { return one }
  roomy = Figures {
    around: one.figures.known(:around) else 72,
    reach: one.figures.known(:reach) else 96,
  }

  for figures in [roomy, one.figures] {
    var trial = copy yard
    trial.add(Item { ..one, figures })
    if clear_spot(trial, yard.items.size) is some(found) {
      return Item { ..found, figures: one.figures }
    }
  }

  one
}
