// Which items make up one piece. A plan and its layout list the same items in the same order, so
// they share these answers.
import ./item { Item }

pub trait Pieces {
  item_count(self) -> Size
  item_at(self, at: Int) -> read Item
}

// Whether two items are the same one, or are parts of one playset.
pub fn Pieces.is_one_piece(self, at: Int, other: Int) -> Bool {
  at == other or @item_at(at).is_joined_to(@item_at(other))
}

// The positions of all the parts of an item's playset, or else just its own.
pub fn Pieces.parts_of(self, at: Size) -> List<Size> {
  require at < @item_count()
  claim every other: Size {
    result.has(other) == (other < @item_count() and @is_one_piece(at, other))
  }

  List.filled_by(@item_count(), other => Size(other)).filter(other => @is_one_piece(at, other))
}
