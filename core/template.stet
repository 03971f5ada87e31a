// Reads named areas from a picture of the grid.

import ./cells { Area }
import ./problem { Problem }

const unnamed = "."

// Each line is a row, with a word for each column. The cells with one name must form a rectangle.
pub fn read_areas(lines: [Text], column_count: Size) -> Map<Text, Area> {
  spec drawn = picture_of(lines)

  claim if succeeds {
    is_well_formed(drawn, column_count) and has_names_of(result, drawn)
  }

  claim if succeeds {
    every name: Text {
      if result.get(name) is some(area) {
        area.end_row() <= lines.size and area.end_column() <= column_count
      }
    }
  }

  claim if fails problem { has_problem(drawn, column_count, problem) }

  picture = lines.map(line => line.words().list())
  prove picture == drawn
  if picture.find_where(words => words.size != column_count) is some(row) {
    fail Problem.wrong_name_count(row)
  }

  var areas = Map<Text, Area>()
  for row, words in picture {
    invariant are_blocks(areas, drawn) and covers_up_to(areas, drawn, row, 0)
    invariant every name: Text {
      if areas.get(name) is some(area) {
        area.end_row() <= lines.size and area.end_column() <= column_count
      }
    }

    for column, name in words {
      invariant are_blocks(areas, drawn) and covers_up_to(areas, drawn, row, column)
      invariant every known: Text {
        if areas.get(known) is some(area) {
          area.end_row() <= lines.size and area.end_column() <= column_count
        }
      }

      prove has_word(drawn, row, column, name)
      if name == unnamed { continue }
      if areas.get(name) is some(area) {
        if not area.overlaps(Area { row, column }) { fail Problem.not_a_rectangle(name) }
      } else {
        // This is the first cell with the name, so it's the top left of any area that's drawn.
        prove every area: Area {
          if draws(drawn, name, area) { area.row == row and area.column == column }
        } by {
          prove area.has(row, column) and area.has(area.row, area.column)
          prove has_word(drawn, area.row, area.column, name)
        }

        areas[name] = block_from(picture, row, column) else fail Problem.not_a_rectangle(name)
      }
    }
  }

  areas
}

// Follows a cell's name right and down. Returns none if that block has another name in it.
fn block_from(picture: [List<Str>], row: Size, column: Size) -> Area? {
  require row < picture.size and column < picture[row].size
  require picture.all(words => words.size == picture[row].size)
  claim if result is some(area) {
    area.has(row, column) and is_filled(picture, picture[row][column], area)
  }

  claim if result is some(area) {
    area.end_row() <= picture.size and area.end_column() <= picture[row].size
  }

  claim every area: Area {
    if area.row == row and area.column == column and draws(picture, picture[row][column], area) {
      result == area
    }
  }

  name = picture[row][column]
  right = picture[row][column..]
  below = picture[row..]
  columns = right.find_where(word => word != name) else right.size
  rows = below.find_where(words => words[column] != name) else below.size
  prove every area: Area {
    if area.row == row and area.column == column and draws(picture, name, area) {
      area.columns == columns and area.rows == rows
    }
  } by {
    prove has_word(picture, row, column + area.columns - 1, name)
      and not has_word(picture, row, column + area.columns, name)
    prove has_word(picture, row + area.rows - 1, column, name)
      and not has_word(picture, row + area.rows, column, name)
  }

  is_solid = below[..rows].all(words => words[column..column + columns].all(word => word == name))
  if is_solid { Area { row, column, rows, columns } } else { none }
}

// The words of each line.
pub spec fn picture_of(lines: [Text]) -> [List<List<u8>>] { lines.map(line => line.word_list()) }

spec fn has_word(picture: [List<List<u8>>], row: Int, column: Int, word: [u8]) -> Bool {
  0 <= row < picture.size and 0 <= column < picture[row].size and picture[row][column] == word
}

// Some cell has this name. A dot isn't a name.
pub spec fn has_name(picture: [List<List<u8>>], name: [u8]) -> Bool {
  name != "." and any row, words in picture {
    any column in 0..words.size { has_word(picture, row, column, name) }
  }
}

// The area's cells have this name, and no other cell does.
pub spec fn draws(picture: [List<List<u8>>], name: [u8], area: Area) -> Bool {
  name != "." and every row: Int {
    every column: Int {
      has_word(picture, row, column, name) == area.has(row, column)
    }
  }
}

pub spec fn is_well_formed(picture: [List<List<u8>>], column_count: Int) -> Bool {
  every words in picture { words.size == column_count }
}

pub spec fn has_names_of(areas: Map<Text, Area>, picture: [List<List<u8>>]) -> Bool {
  every name: Text {
    if areas.get(name) is some(area) {
      draws(picture, name, area)
    } else {
      not has_name(picture, name)
    }
  }
}

// The picture really has this fault.
pub spec fn has_problem(picture: [List<List<u8>>], column_count: Int, problem: Problem) -> Bool {
  match problem {
    :wrong_name_count(row) => row < picture.size and picture[row].size != column_count
    :not_a_rectangle(name) => has_name(picture, name)
      and every area: Area { not draws(picture, name, area) }
    else => false
  }
}

spec fn is_filled(picture: [List<List<u8>>], name: [u8], area: Area) -> Bool {
  every row: Int {
    every column: Int {
      if area.has(row, column) { has_word(picture, row, column, name) }
    }
  }
}

// Each area is filled with its name, and is the only one that the name could draw.
spec fn are_blocks(areas: Map<Text, Area>, picture: [List<List<u8>>]) -> Bool {
  every name: Text {
    if areas.get(name) is some(area) {
      name != "." and is_filled(picture, name, area) and every other: Area {
        if draws(picture, name, other) { other == area }
      }
    }
  }
}

// Each named cell that's read before this one is in its name's area.
spec fn covers_up_to(
  areas: Map<Text, Area>,
  picture: [List<List<u8>>],
  end_row: Int,
  end_column: Int,
) -> Bool {
  every name: Text {
    every row: Int {
      every column: Int {
        if name != "."
            and has_word(picture, row, column, name)
            and (row < end_row or (row == end_row and column < end_column)) {
          areas.get(name) is some(area) and area.has(row, column)
        }
      }
    }
  }
}

// A name draws no more than one area.
pub proof fn draws_one_area(picture: [List<List<u8>>], name: [u8], area: Area, other: Area) {
  about draws(picture, name, area), draws(picture, name, other)
  claim if draws(picture, name, area) and draws(picture, name, other) { area == other }

  if draws(picture, name, area) and draws(picture, name, other) {
    prove has_word(picture, area.end_row() - 1, area.end_column() - 1, name)
      and has_word(picture, other.end_row() - 1, other.end_column() - 1, name)
  }
}

pub proof fn drawn_has_name(picture: [List<List<u8>>], name: [u8], area: Area) {
  about draws(picture, name, area)
  claim if draws(picture, name, area) { has_name(picture, name) }

  if draws(picture, name, area) { prove has_word(picture, area.row, area.column, name) }
}
