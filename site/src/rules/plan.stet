// A plan is everything that people enter. All that the page shows is worked out from it.
import json { Json }
import ./beds { Outline }
import ./depth { Chart }
import ./item { Inches, Item }
import ./shopping { Supplies }

// Every run is tried against every swing at each move, which limits how much a yard can hold.
pub const max_items = 40

pub const min_side = 60

pub type YardSide = Int where min_side <= it <= item.max_inches

pub type Plan {
  pub name: Text,
  pub readonly width: YardSide,
  pub readonly length: YardSide,
  pub readonly items: List<Item>,
  pub chart: Chart = Chart {},
  pub outline: Outline = :snug,
  pub supplies: Supplies = Supplies {},
}
  claim @items.size <= max_items
  // Nothing can be lost off the edge of the drawing.
  claim every one in @items { one.x <= @width and one.y <= @length }

pub Plan is Json

pub fn Plan.new(name: Str, width: YardSide, length: YardSide) -> Plan {
  Plan { name, width, length, items: [] }
}

pub fn Plan.is_full(self) -> Bool { @items.size >= max_items }

// The item with its center at (x, y), or as near to there as the yard allows.
pub fn Plan.placed(self, one: Item, x: Int, y: Int) -> Item {
  Item { ..one, x: x.clamp(0, @width), y: y.clamp(0, @length) }
}

// Warnings call items by name, so a second "Swing" becomes "Swing 2".
pub fn Plan.unused_name(self, wanted: Str) -> Text {
  (before, last) = wanted.cut_last(' ')
  stem = if last?.to_int() is not none { before } else { wanted }
  var name = Text(wanted), number = 1
  while @items.any(one => one.title() == name) {
    number += 1
    name = "{stem} {number}"
  }

  name
}

// Does nothing if the plan is full.
pub fn Plan.add(edit self, one: Item) {
  if not @is_full() { @items.push(@placed(one, one.x, one.y)) }
}

pub fn Plan.replace(edit self, at: Size, one: Item) {
  require at < @items.size

  @items[at] = @placed(one, one.x, one.y)
}

pub fn Plan.remove(edit self, at: Size) {
  require at < @items.size

  @items.remove(at)
}

// Items that a smaller yard would leave outside are brought in to its edge.
pub fn Plan.resize(edit self, width: YardSide, length: YardSide) {
  @items = @items.map(one => Item { ..one, x: min(one.x, width), y: min(one.y, length) })
  (@width, @length) = (width, length)
}

test "a smaller yard brings its items in with it" {
  var plan = Plan("Yard", 600, 600)
  plan.add(Item(:tree, 500, 100))
  plan.resize(300, 400)
  expect (plan.items[0].x, plan.items[0].y) == (300, 100)
}

test "a saved plan reads back, unless it has an item outside the yard" {
  var plan = Plan("Yard", 600, 600)
  plan.add(Item(:swing, 500, 100))
  saved = json.encode(plan)
  expect json.try_decode<Plan>(saved) == plan
  expect json.try_decode<Plan>(saved.replace("500", "601")) is none
}
