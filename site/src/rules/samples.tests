// Equipment and yards for the tests. Positions are in inches.
import ./beds { Outline }
import ./checks { Warning }
import ./item { Figures, Inches, Item, Kind }
import ./plan { Plan, YardSide }
import ./shape { Direction }
import ./shopping { Percent, Supplies }
import ./survey { Survey }
import ./wording

pub fn piece(
  kind: Kind,
  x: Inches,
  y: Inches,
  around: Inches = 72,
  reach: Inches = 120,
  height: Inches = 60,
  is_shareable: Bool = false,
) -> Item {
  Item { ..Item(kind, x, y), figures: Figures { height, around, reach }, is_shareable }
}

// The right half of a yard that's 40 by 30 feet.
pub const next_door = Item {
  ..Item(:off_limits, 360, 180),
  name: "Next door",
  width: 240,
  length: 360,
}

// The three parts that the playset's tests start from. The slide and the swing touch the tower.
pub const tower = Item { ..piece(:climber, 240, 240), name: "Tower", width: 48, length: 48 }
pub const slide = piece(:slide, 240, 312, reach: 72)
pub const swing = piece(:swing, 318, 240, reach: 168, height: 84)
pub const playset = joined([tower, slide, swing])

// Two climbers that pass, with 9 feet of lawn between their zones.
pub const red = Item { ..tower, name: "Red", x: 180, y: 180, is_shareable: true }
pub const blue = Item { ..red, name: "Blue", x: 480 }

pub fn ticked(one: Item) -> Item { Item { ..one, is_mulched: true } }

// Some equipment, as the parts of one playset.
pub fn joined(parts: [Item]) -> List<Item> {
  var yard = yard_with(parts)
  for at in 1..parts.size { yard.join(at, 0) }
  yard.items
}

// The yard is 60 by 50 feet, unless a test says otherwise.
pub fn yard_with(
  items: [Item],
  outline: Outline = :snug,
  width: YardSide = 720,
  length: YardSide = 600,
) -> Plan {
  var yard = Plan("Yard", width, length)
  yard.outline = outline
  for one in items { yard.add(one) }
  yard
}

// Each item's warnings.
pub fn warnings_in(yard: Plan) -> List<List<Warning>> {
  layout = survey.layout_of(yard)
  List.filled_by(yard.items.size, at => layout.warnings(at))
}

// Every warning in a yard, as it's worded.
pub fn complaints(yard: Plan) -> List<Text> {
  found = Survey(yard)
  var worded = List<Text>()
  for at, warnings in found.warnings {
    for warning in warnings { worded.push(wording.explain(found.layout, at, warning)) }
  }

  worded
}

pub data Drawn {
  kind: Kind,
  x: u8,
  y: u8,
  turn: Direction,
  width: u8,
  length: u8,
  figures: [u8; 3],
}

// A piece of equipment that's near enough to others like it to be in their way, now and then.
pub fn Drawn.part(self) -> Item {
  [height, around, reach] = @figures
  Item {
    ..Item(Kind.all[Int(@kind) % 6], 200 + Int(@x) / 2, 200 + Int(@y) / 2),
    turn: @turn,
    width: 1 + Int(@width) / 2,
    length: 1 + Int(@length) / 2,
    figures: Figures { height: height / 2, around: around / 3, reach: reach / 2 },
  }
}

// The yard is small, so that its beds often meet each other and the fence.
pub data Yard { pieces: [Drawn; 3], width: u8, length: u8, settling: Percent }

pub fn Yard.plan(self, outline: Outline, turns_apart: Int = 1) -> Plan {
  var yard = Plan("Yard", 60 + 2 * Int(@width), 60 + 2 * Int(@length))
  yard.outline = outline
  yard.supplies = Supplies { settling: @settling }
  for one in @pieces {
    [height, around, reach] = one.figures
    yard.add(Item {
      ..Item(one.kind, one.x, one.y),
      turn: shape.turned(0, one.turn * turns_apart),
      width: 1 + Int(one.width),
      length: 1 + Int(one.length),
      figures: Figures { height: height / 2, around: around / 3, reach },
    })
  }

  yard
}
