// Puts warnings and quantities into a parent's words.
import ./checks { Layout, Warning }
import ./depth { Band }
import ./item { Figure, Item, Kind }
import ./length
import ./parts
import ./plan
import ./shopping { Dollars }
import ./surfacing { square_inch }
import ./survey { Survey }
import ./zones { Footprint, Purpose }

pub const caveat = "A pass means that the figures you entered fit. It isn't a safety inspection."

pub table figure_name(figure: Figure, kind: Kind) -> Str {
  :height | _      => "Fall height"
  :around | _      => "Clear space all round"
  :reach  | :slide => "Run-out"
  :reach  | _      => "Swing arc"
}

table zone_name(purpose: Purpose) -> Str {
  :around  => "clear space"
  :arc     => "arc"
  :run_out => "run-out"
}

pub fn explain(layout: Layout, at: Int, warning: Warning) -> Text {
  piece = layout.footprints[at]
  match warning {
    :missing(figure) => "{figure_name(figure, piece.item.kind)} is missing."
    :off_the_chart => "The depth chart stops at {length.show(Band.high.top)}. Enter the mulch depth from the instructions."
    :past_the_fence => "Its clear space goes past the edge of the yard."
    :obstructed(by) if layout.footprints[by].item.kind == :off_limits =>
      "Its clear space reaches into off-limits ground: {title(layout, by)}."
    :obstructed(by) => "{title(layout, by)} stands in its clear space."
    :overlap(other) => explain_overlap(piece, layout.footprints[other])
    :crossed(from, to) =>
      "The run between {title(layout, from)} and {title(layout, to)} crosses its arc."
    :path_blocked(by) => "{title(layout, by)} stands in {path_name(piece.item)}."
    :paths_overlap(other) =>
      "{path_name(piece.item)} overlaps {path_name(layout.footprints[other].item)}."
    :come_apart => "{piece.item.piece_title()} has come apart. Its parts have to connect, with gaps of {parts.max_gap} in or less."
  }
}

fn path_name(one: Item) -> Text {
  "{one.title()}'s {if one.has_arc() { "arc" } else { "lane" }}"
}

fn title(layout: Layout, at: Int) -> Text { layout.footprints[at].item.title() }

// An arc or a run-out is named first, since marking a piece as shareable wouldn't mend that.
fn explain_overlap(piece: Footprint, other: Footprint) -> Text {
  (mine, theirs) = checks.clashes(piece, other)
      .max_by(((a, b)) => (a.purpose != :around, b.purpose != :around))
    else panic("these zones don't clash")
  overlap =
    "Its {zone_name(mine.purpose)} overlaps the {zone_name(theirs.purpose)} of {other.item.title()}"
  if mine.purpose != :around or theirs.purpose != :around {
    "{overlap}. Arcs and run-outs are never shared."
  } else if mine.is_shareable {
    "{overlap}, which isn't marked as shareable."
  } else {
    "{overlap}, and this one isn't marked as shareable."
  }
}

// The instructions have the last word, but a figure this small may be a slip.
pub fn doubt(one: Item, figure: Figure) -> Str? {
  if not one.is_equipment() { return none }
  inches = try one.figures.known(figure)
  if figure == :around and inches < 72 { return "Less than the usual 6 ft." }
  if figure != :reach { return none }
  match one.kind.motion {
    :to_and_fro if inches < 2 * (one.figures.height else 0) =>
      "Less than the usual twice its height."
    :any_way | :down_and_out if inches < 72 => "Less than the usual 6 ft."
    else => none
  }
}

// Each doubt about a piece with its figure's name, for showing away from the field.
pub fn doubts(one: Item) -> List<Text> {
  Figure.all.filter_map(figure => {
    "{figure_name(figure, one.kind)} is {(try doubt(one, figure)).lower_ascii()}"
  })
}

pub fn verdict(survey: Survey) -> Text {
  // It never says that all is well while any piece has a warning.
  claim result.ends_with(" attention") == (survey.failing_count() > 0)

  (failing, pieces) = (survey.failing_count(), survey.piece_count())
  if pieces == 0 { return "No equipment yet" }
  if failing == 0 {
    return match pieces {
      1 => "The piece passes"
      2 => "Both pieces pass"
      else => "All {pieces} pieces pass"
    }
  }

  "{failing} of {count(pieces, "piece")} {if failing == 1 { "needs" } else { "need" }} attention"
}

fn names(items: [Item]) -> Text {
  titles = items.map(one => one.title())
  if titles.size < 2 { return titles.join("") }
  "{titles[..titles.size - 1].join(", ")} and {titles[titles.size - 1]}"
}

pub fn mulch_down(pieces: [Item], bags_saved: Int) -> Text {
  "The mulch is already down under {names(pieces)}. That makes {count(bags_saved, "fewer bag")}."
}

pub fn ticks_cleared(pieces: [Item]) -> Text {
  whose = if pieces.size == 1 { "its" } else { "their" }
  "The mulch tick is cleared for {names(pieces)}, as {whose} beds or depth changed. Undo brings it back."
}

pub fn no_room_for(items: Size) -> Text {
  if items == 1 {
    return "A plan can hold {plan.max_items} items. Remove one to add another."
  }

  "A plan can hold {plan.max_items} items, and each of a playset's parts is one. Make room for {items} to add it."
}

pub fn size(one: Item) -> Text {
  if one.kind.is_round { return "{length.show(one.width)} across" }
  "{length.show(one.width)} × {length.show(one.length)}"
}

pub fn square_feet(specks: Int) -> Text {
  "{((specks / square_inch + 72) / 144).with_commas()} sq ft"
}

pub fn count(number: Int, noun: Str) -> Text {
  "{number.with_commas()} {noun}{if number == 1 { "" } else { "s" }}"
}

// Loose mulch is sold by the cubic yard. Both figures are rounded up, as they may be ordered.
pub fn volume(cubic_inches: Int) -> Text {
  feet = cubic_inches.ceil_div(shopping.cubic_inches_per_foot)
  tenths = (cubic_inches * 10).ceil_div(27 * shopping.cubic_inches_per_foot)
  "{feet.with_commas()} cu ft ({tenths / 10}.{tenths % 10} cu yd)"
}

pub fn exact_inches(hundredths: Int) -> Text {
  (whole, part) = (hundredths / 100, hundredths % 100)
  if part == 0 { return "{whole} in" }
  if part % 10 == 0 { "{whole}.{part / 10} in" } else { "{whole}.{part.zero_pad(2)} in" }
}

pub fn money(amount: Dollars) -> Text {
  "${(amount.units / 100).with_commas()}.{(amount.units % 100).zero_pad(2)}"
}

expect [1500, 750, 1206].map(exact_inches) == ["15 in", "7.5 in", "12.06 in"]
expect money(1083.05) == "$1,083.05"
expect square_feet((144 * 1200 + 72) * square_inch) == "1,201 sq ft"
expect square_feet(72 * square_inch - 1) == "0 sq ft"
expect volume(27 * 1728 + 1) == "28 cu ft (1.1 cu yd)"
