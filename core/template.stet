// Reads named areas from a picture of the grid.

import ./cells { Area }
import ./problem { Problem }

const unnamed = "."

// Each line is a row, with a word for each column. The cells with one name must form a rectangle.
pub fn read_areas(lines: [Text], column_count: Size) -> Map<Text, Area> {
  picture = lines.map(line => line.words().list())
  if picture.find_where(words => words.size != column_count) is some(row) {
    fail Problem.wrong_name_count(row)
  }

  var areas = Map<Text, Area>()
  for row, words in picture {
    for column, name in words {
      if name == unnamed { continue }
      if areas.get(name) is some(area) {
        if not area.overlaps(Area { row, column }) { fail Problem.not_a_rectangle(name) }
      } else {
        areas[name] = block_from(picture, row, column) else fail Problem.not_a_rectangle(name)
      }
    }
  }

  areas
}

// Follows a cell's name right and down. Returns none if that block has another name in it.
fn block_from(picture: [List<Str>], row: Size, column: Size) -> Area? {
  name = picture[row][column]
  right = picture[row][column..]
  below = picture[row..]
  columns = right.find_where(word => word != name) else right.size
  rows = below.find_where(words => words[column] != name) else below.size
  is_solid = below[..rows].all(words => words[column..column + columns].all(word => word == name))
  if is_solid { Area { row, column, rows, columns } } else { none }
}
