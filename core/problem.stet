// Why a layout was refused. An item is identified by its index.
pub type Problem =
  | wrong_name_count(row: Size)
  | not_a_rectangle(name: Text)
  | unknown_gallery(name: Text)
  | gallery_not_one_cell(name: Text)
  | gallery_not_in_fraction(name: Text, column: Size)
  | unknown_area(item: Size, name: Text)
  | outside_columns(item: Size)
  | covers_gallery(item: Size)
  | no_room(item: Size)
  | too_many_rows(item: Size)
  | too_large

Problem is Shown {
  fn text(self) -> Text {
    match self {
      :wrong_name_count(row) => "row {row} of the areas needs one name or dot for each column"
      :not_a_rectangle(name) => "the area '{name}' isn't a rectangle"
      :unknown_gallery(name) => "the gallery asks for the area '{name}', which the grid lacks"
      :gallery_not_one_cell(name) => "the gallery '{name}' covers more than one cell"
      :gallery_not_in_fraction(name, column) =>
        "the gallery '{name}' is in column {column}, which isn't a fraction"
      :unknown_area(item, name) => "item {item} asks for the area '{name}', which the grid lacks"
      :outside_columns(item) => "item {item} reaches past the last column"
      :covers_gallery(item) => "item {item} would cover the gallery's cell"
      :no_room(item) => "no row has enough free columns for item {item}"
      :too_many_rows(item) => "item {item} needs more rows than max_rows allows"
      :too_large => "the grid's width or height doesn't fit in an Int"
    }
  }
}
