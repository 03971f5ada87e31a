test "names become areas, however they're spaced" {
  areas = read_areas(["head head head", " side  .\tmenü ", "side . menü"], 3)
  expect areas.keys() == ["head", "side", "menü"]
  expect areas.get("head") == Area { row: 0, column: 0, columns: 3 }
  expect areas.get("menü") == Area { row: 1, column: 2, rows: 2 }
}

test "each row needs a name for each column" {
  expect read_areas(["a b", "a"], 2) fails :wrong_name_count(1)
  expect read_areas(["a b c"], 2) fails :wrong_name_count(0)
  expect read_areas([""], 1) fails :wrong_name_count(0)
}

test "a bent, split or hollow area is refused" {
  expect read_areas(["a a", "a ."], 2) fails :not_a_rectangle("a")
  expect read_areas(["a b a"], 3) fails :not_a_rectangle("a")
  expect read_areas(["a a a", "a b a", "a a a"], 3) fails :not_a_rectangle("a")
}

test "every shape in three rows of three is accepted just if it fills its bounding box" {
  for shape in 1..512 {
    named = List.filled_by(9, i => i).filter(i => ((shape >> i) & 1) == 1)
    words: List<Text> = List.filled_by(9, i => if named.has(i) { "a" } else { "." })
    lines = List.filled_by(3, row => words[row * 3..row * 3 + 3].join(" "))
    rows = named.map(i => i / 3)
    columns = named.map(i => i % 3).sorted()
    last = named.size - 1
    box = Area {
      row: rows[0],
      column: columns[0],
      rows: rows[last] - rows[0] + 1,
      columns: columns[last] - columns[0] + 1,
    }

    if box.rows * box.columns == named.size {
      expect read_areas(lines, 3).get("a") == box
    } else {
      expect read_areas(lines, 3) fails :not_a_rectangle("a")
    }
  }
}
