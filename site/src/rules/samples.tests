// Equipment for the tests to place. Positions are in inches.
import ./item { Figures, Inches, Item, Kind }

pub fn piece(
  kind: Kind,
  x: Inches,
  y: Inches,
  around: Inches = 72,
  reach: Inches = 120,
  height: Inches = 60,
  is_shareable: Bool = false,
) -> Item {
  Item { ..Item(kind, x, y), figures: Figures { height, around, reach }, is_shareable }
}
