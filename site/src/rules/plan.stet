// A plan is everything that people enter. All that the page shows is worked out from it.
import json { Json }
import ./beds { Outline }
import ./depth { Chart }
import ./item { Inches, Item, Playset, Pose }
import ./pieces { Pieces }
import ./rigid
import ./shape { Direction, Point }
import ./shopping { Supplies }

// Every run is tried against every swing at each move, which limits how much a yard can hold.
pub const max_items = 40

pub const min_side = 60

pub type YardSide = Int where min_side <= it <= item.max_inches

pub type Plan {
  pub name: Text,
  pub readonly width: YardSide,
  pub readonly length: YardSide,
  pub readonly items: List<Item>,
  pub chart: Chart = Chart {},
  pub outline: Outline = :snug,
  pub supplies: Supplies = Supplies {},
}
  claim @items.size <= max_items
  // Nothing can be lost off the edge of the drawing.
  claim every one in @items { one.x <= @width and one.y <= @length }

pub Plan is Json

pub Plan is Pieces {
  fn item_count(self) -> Size { @items.size }
  fn item_at(self, at: Int) -> read Item { @items[at] }
}

pub fn Plan.new(name: Str, width: YardSide, length: YardSide) -> Plan {
  Plan { name, width, length, items: [] }
}

pub fn Plan.is_full(self) -> Bool { @items.size >= max_items }

// Whether `after` is `before` with nothing changed but its place, which is (x, y) if that's in the
// yard, and otherwise on the nearest edge.
spec fn is_only_moved(before: Item, after: Item, x: Int, y: Int, width: Int, length: Int) -> Bool {
  after == Item { ..before, x: after.x, y: after.y }
    and after.x == max(0, min(x, width))
    and after.y == max(0, min(y, length))
}

// An edit that put the chart back to its starting depths would thin the mulch with no warning.
spec fn Plan.keeps_settings_of(self, before: Plan) -> Bool {
  (@name, @chart, @outline, @supplies)
    == (before.name, before.chart, before.outline, before.supplies)
}

spec fn Plan.keeps_yard_of(self, before: Plan) -> Bool {
  @width == before.width and @length == before.length
}

// Whether nothing differs but which pieces have their mulch down.
pub spec fn Plan.is_but_for_ticks(self, other: Plan) -> Bool {
  @keeps_settings_of(other)
    and @keeps_yard_of(other)
    and @items.size == other.items.size
    and every at, one in other.items {
      @items[at] == Item { ..one, is_mulched: @items[at].is_mulched }
    }
}

// The item with its center at (x, y), or as near to there as the yard allows.
pub fn Plan.placed(self, one: Item, x: Int, y: Int) -> Item {
  claim is_only_moved(one, result, x, y, @width, @length)

  Item { ..one, x: x.clamp(0, @width), y: y.clamp(0, @length) }
}

// Warnings call items by name, so a second "Swing" becomes "Swing 2".
pub fn Plan.unused_name(self, wanted: Str) -> Text {
  (before, last) = wanted.cut_last(' ')
  stem = if last?.to_int() is not none { before } else { wanted }
  var name = Text(wanted), number = 1
  while @items.any(one => one.title() == name or one.piece_title() == name) {
    number += 1
    name = "{stem} {number}"
  }

  name
}

// Does nothing if the plan is full.
pub fn Plan.add(edit self, one: Item) {
  claim @items.size == min((old @items).size + 1, max_items)
  claim every at, before in old @items { @items[at] == before }
  claim if not old @is_full() { @items.last() == @placed(one, one.x, one.y) }
  claim @keeps_settings_of(old self) and @keeps_yard_of(old self)

  if not @is_full() { @items.push(@placed(one, one.x, one.y)) }
}

pub fn Plan.has_room_for(self, count: Size) -> Bool { @items.size + count <= max_items }

// Adds some equipment as a separate playset. It returns false, and adds none of it, if that's too
// many items or the parts are too far apart for the yard.
pub fn Plan.add_playset(edit self, name: Str, parts: [Item]) -> Bool {
  require parts.all(part => part.is_equipment())
  spec count = (old @items).size
  claim if result { @items.size == count + parts.size } else { identical(self, old self) }
  claim every at, before in old @items { @items[at] == before }
  claim every at, part in parts {
    if result {
      added = @items[count + at]
      added == Item { ..part, name: added.name, x: added.x, y: added.y, playset: added.playset }
        and added.x - part.x == @items[count].x - parts[0].x
        and added.y - part.y == @items[count].y - parts[0].y
        and added.is_joined_to(@items[count])
        and every before in old @items { not added.is_joined_to(before) }
    }
  }

  claim @keeps_settings_of(old self) and @keeps_yard_of(old self)

  if not @has_room_for(parts.size) { return false }
  playset = @new_playset(name)
  joined = parts.map(part => Item { ..part, playset })
  inside = rigid.brought_in(joined, @width, @length) else return false
  for rank, part in inside {
    invariant @items.size == count + rank
    invariant every done in 0..rank {
      @items[count + done] == Item { ..inside[done], name: @items[count + done].name }
    }

    @items.push(Item { ..part, name: @unused_name(part.title()) })
  }

  true
}

pub fn Plan.replace(edit self, at: Size, one: Item) {
  require at < @items.size
  claim @items.size == (old @items).size and @items[at] == @placed(one, one.x, one.y)
  claim every other, before in old @items { other == at or @items[other] == before }
  claim @keeps_settings_of(old self) and @keeps_yard_of(old self)

  @items[at] = @placed(one, one.x, one.y)
}

pub fn Plan.remove(edit self, at: Size) {
  require at < @items.size
  claim @items.size == (old @items).size - 1
  claim every index, before in old @items {
    index == at
      or @items[if index < at { index } else { index - 1 }]
        == if (old self).is_freed_with(at, index) { before.detached() } else { before }
  }

  claim @keeps_settings_of(old self) and @keeps_yard_of(old self)

  @detach(at)
  @items.remove(at)
}

pub fn Plan.items_of(self, at: Size) -> List<Item> { @parts_of(at).map(part => @items[part]) }

fn Plan.new_playset(self, wanted: Str) -> Playset {
  claim every one in @items { one.playset != result }

  var number = 1
  while @items.any(one => one.playset?.number == number) { number += 1 }
  Playset { number, name: @unused_name(wanted) }
}

// Whether two pieces have become one playset, and nothing else about any item has changed.
pub spec fn Plan.is_joined_from(self, before: Plan, at: Size, other: Size) -> Bool {
  require at < before.items.size and other < before.items.size

  @keeps_yard_of(before)
    and @items.size == before.items.size
    and @items[at].is_joined_to(@items[other])
    and every index, one in before.items {
      if before.is_one_piece(at, index) or before.is_one_piece(other, index) {
        @items[index] == Item { ..one, playset: @items[at].playset }
      } else {
        @items[index] == one and not @is_one_piece(at, index)
      }
    }
}

// Makes one playset of two pieces. It keeps the name of `other`'s playset, or else of `at`'s.
pub fn Plan.join(edit self, at: Size, other: Size) {
  require at < @items.size and other < @items.size and at != other
  require @items[at].is_equipment() and @items[other].is_equipment()
  claim @is_joined_from(old self, at, other)
  claim @keeps_settings_of(old self) and @keeps_yard_of(old self)

  playset = @items[other].playset else @items[at].playset else @new_playset("Playset")
  @items = List.filled_by(@items.size, index => {
    is_part = @is_one_piece(at, index) or @is_one_piece(other, index)
    if is_part { Item { ..@items[index], playset } } else { @items[index] }
  })
}

// Whether an item is no part of a playset once the one at `at` has left. A last part isn't.
fn Plan.is_freed_with(self, at: Size, index: Size) -> Bool {
  require at < @items.size and index < @items.size
  claim result
    == (index == at
      or (@is_one_piece(at, index) and every third in 0..@items.size {
        third == at or third == index or not @is_one_piece(at, third)
      }))

  index == at
    or (@is_one_piece(at, index) and @parts_of(at).all(part => part == at or part == index))
}

pub fn Plan.detach(edit self, at: Size) {
  require at < @items.size
  claim @items.size == (old @items).size
  claim every index, before in old @items {
    @items[index] == if (old self).is_freed_with(at, index) { before.detached() } else { before }
  }

  claim @keeps_settings_of(old self) and @keeps_yard_of(old self)

  @items = List.filled_by(@items.size, index => {
    if @is_freed_with(at, index) { @items[index].detached() } else { @items[index] }
  })
}

// A plan that was edited by hand may have a part with nothing joined to it. That's an ordinary
// piece.
pub fn Plan.without_lone_parts(self) -> Plan {
  claim result.items.size == @items.size
  claim every at, one in @items {
    is_joined = any other in 0..@items.size { other != at and @is_one_piece(at, other) }
    result.items[at] == if one.playset is none or is_joined { one } else { one.detached() }
  }

  claim result.keeps_settings_of(self) and result.keeps_yard_of(self)

  items = List.filled_by(@items.size, at => {
    is_lone = @items[at].playset is not none and @parts_of(at).all(part => part == at)
    if is_lone { @items[at].detached() } else { @items[at] }
  })

  Plan { ..self, items }
}

pub fn Plan.rename_playset(edit self, at: Size, name: Str) {
  require at < @items.size

  named = copy @items[at].playset else return
  @items = @items.map(one => {
    if one.playset == named { Item { ..one, playset: Playset { ..named, name } } } else { one }
  })
}

spec type Axis = across | down

// Whether some part lies this far from the one at `at`, once they've been turned.
spec fn Plan.has_offset(self, at: Size, steps: Direction, axis: Axis, inches: Int) -> Bool {
  require at < @items.size

  any index, part in @items {
    offset = rigid.offset(@items[at], part, steps)
    @is_one_piece(at, index) and inches == if axis == :across { offset.x } else { offset.y }
  }
}

// Where the center of the item at `at` can go, as near to `wanted` as keeps all of its piece in the
// yard once that's been turned. It's none if the parts are then too far apart for the yard.
fn Plan.center_near(self, at: Size, wanted: Point, steps: Direction) -> Point? {
  require at < @items.size
  claim if steps == 0 { result is not none }
  claim if result is some(center) {
    every index, part in @items {
      offset = rigid.offset(@items[at], part, steps)
      if @is_one_piece(at, index) {
        0 <= center.x + offset.x <= @width and 0 <= center.y + offset.y <= @length
      }
    }
  }

  claim if result is some(center) {
    (center.x <= wanted.x or @has_offset(at, steps, :across, -center.x))
      and (center.x >= wanted.x or @has_offset(at, steps, :across, @width - center.x))
      and (center.y <= wanted.y or @has_offset(at, steps, :down, -center.y))
      and (center.y >= wanted.y or @has_offset(at, steps, :down, @length - center.y))
  }

  var left = 0, right = 0, up = 0, down = 0
  for index, part in @items {
    invariant every done in 0..index {
      seen = rigid.offset(@items[at], @items[done], steps)
      if @is_one_piece(at, done) { -left <= seen.x <= right and -up <= seen.y <= down }
    }

    invariant @has_offset(at, steps, :across, -left) and @has_offset(at, steps, :across, right)
    invariant @has_offset(at, steps, :down, -up) and @has_offset(at, steps, :down, down)

    if not @is_one_piece(at, index) { continue }
    offset = rigid.offset(@items[at], part, steps)
    (left, right) = (max(left, -offset.x), max(right, offset.x))
    (up, down) = (max(up, -offset.y), max(down, offset.y))
  }

  if left + right > @width or up + down > @length { return none }
  Point { x: wanted.x.clamp(left, @width - right), y: wanted.y.clamp(up, @length - down) }
}

// Moves and turns an item, with the rest of its playset. It returns false, and does nothing, if the
// yard can't hold all of their centers at that turn.
pub fn Plan.move(edit self, at: Size, to: Pose) -> Bool {
  require at < @items.size
  spec steps = shape.turned(to.turn, -(old @items)[at].turn)
  claim if not result { identical(self, old self) and steps != 0 }
  claim if result { @is_carried_from(old self, at, steps) }

  // It goes where it's wanted, unless that would take some part past an edge.
  claim if result { @is_nearest(at, to) }
  claim @keeps_settings_of(old self) and @keeps_yard_of(old self)

  turn = shape.turned(to.turn, -@items[at].turn)
  center = @center_near(at, Point { x: to.x, y: to.y }, turn) else return false
  var moved = List<Item>()
  for index, one in @items {
    invariant moved.size == index and every done in 0..index {
      if @is_one_piece(at, done) {
        rigid.is_carried(@items[at], @items[done], moved[done], center, turn)
      } else {
        moved[done] == @items[done]
      }
    }

    if @is_one_piece(at, index) {
      moved.push(rigid.carried(@items[at], one, center, turn) else return false)
    } else {
      moved.push(one)
    }
  }

  prove every index, one in @items {
    if @is_one_piece(at, index) {
      rigid.keep_shape(@items[at], one, moved[at], moved[index], turn)
    }
  } by {
    rigid.carrying_keeps_shape(@items[at], one, moved[at], moved[index], center, turn)
  }

  @items = moved
  true
}

// Whether one piece has been moved and turned in the same shape, and nothing else has changed.
pub spec fn Plan.is_carried_from(self, before: Plan, at: Size, steps: Direction) -> Bool {
  require at < before.items.size

  @items.size == before.items.size and every index, one in before.items {
    if before.is_one_piece(at, index) {
      rigid.keep_shape(before.items[at], one, @items[at], @items[index], steps)
    } else {
      @items[index] == one
    }
  }
}

spec fn Plan.is_nearest(self, at: Size, to: Pose) -> Bool {
  require at < @items.size

  (x, y) = (@items[at].x, @items[at].y)
  (x <= to.x or any index, part in @items { @is_one_piece(at, index) and part.x == 0 })
    and (x >= to.x or any index, part in @items { @is_one_piece(at, index) and part.x == @width })
    and (y <= to.y or any index, part in @items { @is_one_piece(at, index) and part.y == 0 })
    and (y >= to.y or any index, part in @items { @is_one_piece(at, index) and part.y == @length })
}

// Moves and turns one part. If that leaves them all square to the yard, the places that are shown
// become the exact ones, so that two parts which look as if they touch do.
pub fn Plan.move_alone(edit self, at: Size, to: Pose) {
  require at < @items.size
  claim @items.size == (old @items).size
  claim every index, before in old @items {
    @items[index] == Item {
      ..if index == at { Item { ..@placed(before, to.x, to.y), turn: to.turn } } else { before },
      rounding: @items[index].rounding,
    }
  }

  claim @keeps_settings_of(old self) and @keeps_yard_of(old self)

  @replace(at, Item { ..@placed(@items[at], to.x, to.y), turn: to.turn })
  if @items_of(at).all(part => part.kind.is_round or shape.is_square(part.turn)) {
    @items = List.filled_by(@items.size, index => {
      if @is_one_piece(at, index) { Item { ..@items[index], rounding: [] } } else { @items[index] }
    })
  }
}

// Moves an item alone or with its playset, and returns false if that's refused.
pub fn Plan.move_part(edit self, at: Size, to: Pose, is_alone: Bool) -> Bool {
  if is_alone { @move_alone(at, to) }
  is_alone or @move(at, to)
}

// Pieces that a smaller yard would leave outside are brought in to its edge. It returns false, and
// does nothing, if a playset's parts are too far apart for it.
pub fn Plan.resize(edit self, width: YardSide, length: YardSide) -> Bool {
  claim result == rigid.can_fit(old @items, width, length)
  claim if not result { identical(self, old self) }
  claim if result { @width == width and @length == length }
  claim if result { rigid.are_brought_in(old @items, @items, width, length) }
  claim every at, before in old @items {
    if result and before.playset is none {
      is_only_moved(before, @items[at], before.x, before.y, width, length)
    }
  }

  claim @keeps_settings_of(old self)

  @items = rigid.brought_in(@items, width, length) else return false
  (@width, @length) = (width, length)
  true
}

test "a smaller yard brings its items in with it" {
  var plan = Plan("Yard", 600, 600)
  plan.add(Item(:tree, 500, 100))
  expect plan.resize(300, 400)
  expect (plan.items[0].x, plan.items[0].y) == (300, 100)
}

test "a saved plan reads back, unless it has an item outside the yard" {
  var plan = Plan("Yard", 600, 600)
  plan.add(Item(:swing, 500, 100))
  saved = json.encode(plan)
  expect json.try_decode<Plan>(saved) == plan
  expect json.try_decode<Plan>(saved.replace("500", "601")) is none
}

// An older or a hand-made file may leave things out, and nothing that's left out may help it pass.
test "a piece lacks a figure, and isn't shareable, if a saved plan leaves those out" {
  piece =
    `{"name":"","kind":"slide","x":300,"y":300,"width":24,"length":96,"figures":{"height":60}}`
  [slide] = json.decode<Plan>(`{"name":"","width":600,"length":600,"items":[` + piece + "]\}").items
    else panic("one item")
  expect slide.lacks(:around) and slide.lacks(:reach) and not slide.is_shareable
}
