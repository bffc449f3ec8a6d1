// The things that stand in a yard: play equipment, and the fixtures that it has to fit around.
import json { Json }
import ./shape { Direction, Point }

pub const max_inches = 200 * 12

pub type Inches = Int where 0 <= it <= max_inches
pub type Extent = Int where 1 <= it <= max_inches

pub const max_depth = 36

// A depth of surfacing in inches, once it has settled.
pub type Depth = Int where 1 <= it <= max_depth

// Children play on equipment, which needs clear space. They also run to a landmark, such as the
// gate. An obstacle is only in the way.
pub type Role = equipment | landmark | obstacle

// Where a piece sends a child, beyond the clear space that it has all round.
pub type Motion = still | to_and_fro | any_way | down_and_out

// The sizes are only a starting point. Heights and clearances have none, since a guess could pass.
pub table Kind | label: Str | role: Role | motion: Motion | is_round: Bool | width: Extent
    | length: Extent {
  swing      | "Swing"        | :equipment | :to_and_fro   | false | 108 | 60
  tire_swing | "Tire swing"   | :equipment | :any_way      | false | 120 | 48
  slide      | "Slide"        | :equipment | :down_and_out | false | 24  | 96
  climber    | "Climber"      | :equipment | :still        | false | 72  | 48
  dome       | "Dome"         | :equipment | :still        | true  | 84  | 84
  seesaw     | "Seesaw"       | :equipment | :still        | false | 84  | 18
  tree       | "Tree"         | :obstacle  | :still        | true  | 72  | 72
  fence      | "Fence"        | :obstacle  | :still        | false | 144 | 4
  shed       | "Shed"         | :obstacle  | :still        | false | 96  | 72
  off_limits | "Off limits"   | :obstacle  | :still        | false | 120 | 120
  sandbox    | "Sandbox"      | :landmark  | :still        | false | 60  | 60
  table      | "Picnic table" | :landmark  | :still        | false | 72  | 54
  gate       | "Gate"         | :landmark  | :still        | false | 42  | 6
}

// What a piece's instructions say. A figure is none until someone has entered it.
pub data Figures {
  height: Inches? = none,
  around: Inches? = none,
  // A swing's arc is measured from its beam, and a slide's run-out from its foot.
  reach: Inches? = none,
  // Few instructions ask for a depth, so this one may be left out.
  depth: Depth? = none,
}

// The number tells apart two playsets that have the same name.
pub data Playset { number: Int, name: Text }

pub fn Playset.title(self) -> Text {
  if @name.is_blank() { "Playset" } else { @name }
}

// Less than an inch, in inches times the scale of a reach.
pub type Leftover = Int where -shape.scale < it < shape.scale

// How far a part's exact place lies from its rounded one, in each direction for half a turn. It's
// empty if nothing was rounded off. Its size is written out, since saved plans depend on it.
pub type Rounding = List<Leftover> where it.size == 0 or it.size == 36

pub data Item {
  name: Text,
  kind: Kind,
  x: Inches,
  y: Inches,
  turn: Direction = 0,
  // A round item is `width` across, and its length isn't used.
  width: Extent,
  length: Extent,
  figures: Figures = Figures {},
  is_shareable: Bool = false,
  // The playset that it's a part of.
  playset: Playset? = none,
  rounding: Rounding = [],
  // Whether its own beds are already full to its depth.
  is_mulched: Bool = false,
} where playset is none or kind.role == :equipment

pub Item is Json

pub fn Item.new(kind: Kind, x: Inches, y: Inches) -> Item {
  claim result.figures == Figures {} and not result.is_shareable and result.playset is none
  claim not result.is_mulched

  Item { name: kind.label, kind, x, y, width: kind.width, length: kind.length }
}

// The parts of a new playset, with its tower at (x, y). They've yet to be joined.
pub fn new_playset(x: Inches, y: Inches) -> List<Item> {
  require x <= max_inches - 78 and y <= max_inches - 72
  claim every part in result { part.figures == Figures {} and not part.is_shareable }

  [
    Item { ..Item(:climber, x, y), name: "Tower", width: 48, length: 48 },
    Item(:slide, x, y + 72),
    Item(:swing, x + 78, y),
  ]
}

pub fn Item.center(self) -> Point { Point { x: @x, y: @y } }

pub fn Item.rounded_off(self, direction: Direction) -> Int {
  if @rounding.is_empty() { return 0 }
  if direction < shape.half_turn {
    @rounding[direction]
  } else {
    -@rounding[direction - shape.half_turn]
  }
}

// How far its exact center lies in a direction, in inches times the scale.
pub fn Item.exactly_toward(self, direction: Direction) -> Int {
  @center().toward(direction) + @rounded_off(direction)
}

// Where an item is wanted, which may be outside the yard.
pub data Pose { x: Int, y: Int, turn: Direction }

pub fn Item.pose(self) -> Pose { Pose { x: @x, y: @y, turn: @turn } }

pub fn Item.is_equipment(self) -> Bool {
  claim result == (@kind is :swing | :tire_swing | :slide | :climber | :dome | :seesaw)

  @kind.role == :equipment
}

pub fn Item.is_attraction(self) -> Bool { @kind.role != :obstacle }

pub fn Item.has_arc(self) -> Bool { @kind.motion is :to_and_fro | :any_way }

pub fn Item.title(self) -> Text {
  if @name.is_blank() { @kind.label } else { @name }
}

pub fn Item.is_joined_to(self, other: Item) -> Bool {
  @playset is not none and @playset == other.playset
}

// The name of the playset that it's a part of, or else its own.
pub fn Item.piece_title(self) -> Text { @playset?.title() else @title() }

// A round part is still something to turn its playset about.
pub fn Item.can_turn(self) -> Bool { not @kind.is_round or @playset is not none }

pub fn Item.detached(self) -> Item { Item { ..self, playset: none, rounding: [] } }

pub type Figure = height | around | reach

pub fn Figures.get(self, figure: Figure) -> Inches? {
  match figure {
    :height => @height
    :around => @around
    :reach => @reach
  }
}

// Someone who has lost the instructions will type 0, so that says no more than a blank does.
pub fn Figures.known(self, figure: Figure) -> Inches? {
  if @get(figure) == 0 { none } else { @get(figure) }
}

pub fn Figures.set(edit self, figure: Figure, inches: Inches?) {
  claim every other: Figure {
    @get(other) == if other == figure { inches } else { (old self).get(other) }
  }

  claim @depth == old @depth

  match figure {
    :height => @height = inches
    :around => @around = inches
    :reach => @reach = inches
  }
}

pub fn Item.lacks(self, figure: Figure) -> Bool {
  is_needed = @is_equipment() and (figure != :reach or @kind.motion != :still)
  is_needed and @figures.known(figure) is none
}

pub fn Item.is_complete(self) -> Bool { not (@lacks(:height) or @lacks(:around) or @lacks(:reach)) }
