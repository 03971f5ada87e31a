test "names become areas, however they're spaced" {
  areas = read_areas(["head head head", " side  .\tmenü ", "side . menü"], 3)
  expect areas.keys() == ["head", "side", "menü"]
  expect areas.get("head") == Area { row: 0, column: 0, columns: 3 }
  expect areas.get("menü") == Area { row: 1, column: 2, rows: 2 }
}

test "each row needs a name for each column" {
  expect read_areas(["a b", "a"], 2) fails :wrong_name_count(1)
  expect read_areas(["a b c"], 2) fails :wrong_name_count(0)
  expect read_areas([""], 1) fails :wrong_name_count(0)
}

test "a bent, split or hollow area is refused" {
  expect read_areas(["a a", "a ."], 2) fails :not_a_rectangle("a")
  expect read_areas(["a b a"], 3) fails :not_a_rectangle("a")
  expect read_areas(["a a a", "a b a", "a a a"], 3) fails :not_a_rectangle("a")
}

test "every shape in three rows of three is accepted just if it fills its bounding box" {
  for shape in 1..512 {
    named = List.filled_by(9, i => i).filter(i => ((shape >> i) & 1) == 1)
    words: List<Text> = List.filled_by(9, i => if named.has(i) { "a" } else { "." })
    lines = List.filled_by(3, row => words[row * 3..row * 3 + 3].join(" "))
    rows = named.map(i => i / 3)
    columns = named.map(i => i % 3).sorted()
    last = named.size - 1
    box = Area {
      row: rows[0],
      column: columns[0],
      rows: rows[last] - rows[0] + 1,
      columns: columns[last] - columns[0] + 1,
    }

    if box.rows * box.columns == named.size {
      expect read_areas(lines, 3).get("a") == box
    } else {
      expect read_areas(lines, 3) fails :not_a_rectangle("a")
    }
  }
}

// The smallest area around the cells that have this name, in rows of three words.
fn box_around(words: [Text], name: Str) -> Area? {
  named = List.filled_by(words.size, i => i).filter(i => words[i] == name)
  rows = named.map(i => i / 3)
  columns = named.map(i => i % 3)
  (row, column) = (try rows.min(), try columns.min())
  Area { row, column, rows: (try rows.max()) - row + 1, columns: (try columns.max()) - column + 1 }
}

fn refusal(lines: [Text]) -> Problem? {
  _ = read_areas(lines, 3) catch problem { return problem }
  none
}

test "every picture of two names in three rows of three is read as its bounding boxes" {
  // One name begins the other, and one begins with a dot.
  choices: List<Text> = [".", ".a", ".ab"]
  for number in 0..3.pow(9) {
    words = List.filled_by(9, i => choices[number / 3.pow(i) % 3])
    lines = List.filled_by(3, row => words[row * 3..row * 3 + 3].join(" "))
    var boxes = Map<Text, Area>(), bent = List<Text>()
    for name in choices[1..] {
      box = box_around(words, name) else continue
      boxes[name] = box
      if box.rows * box.columns != words.count(word => word == name) { bent.push(name) }
    }

    if bent.is_empty() {
      expect read_areas(lines, 3) == boxes
    } else {
      expect refusal(lines) is some(:not_a_rectangle(name)) and bent.has(name)
    }
  }
}
