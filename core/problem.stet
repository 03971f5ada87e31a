// Why a layout was refused. An item is identified by its index.
pub type Problem = outside_columns(item: Size) | no_room(item: Size) | too_large

Problem is Shown {
  fn text(self) -> Text {
    match self {
      :outside_columns(item) => "item {item} reaches past the last column"
      :no_room(item) => "no row has enough free columns for item {item}"
      :too_large => "the grid's width or height doesn't fit in an Int"
    }
  }
}
