test "a span starts from the furthest that it or a narrower one has got" {
  var bookmarks = Bookmarks()
  bookmarks.record(Span { columns: 4 }, Cell { row: 9, column: 4 })
  bookmarks.record(Span { columns: 2 }, Cell { row: 5, column: 2 })
  expect bookmarks.start_for(Span {}) == Cell { row: 0, column: 0 }
  expect bookmarks.start_for(Span { columns: each(2, 3) }) == Cell { row: 5, column: 2 }
  expect bookmarks.start_for(Span { columns: each(4, 5) }) == Cell { row: 9, column: 4 }

  bookmarks.record(Span { columns: 2 }, Cell { row: 9, column: 6 })
  expect bookmarks.start_for(Span { columns: 4 }) == Cell { row: 9, column: 6 }
}

test "a span with other rows, or in another column, starts from the origin" {
  var bookmarks = Bookmarks()
  bookmarks.record(Span { rows: 2, column: 1 }, Cell { row: 9, column: 2 })
  span = each(Span { column: 1 }, Span { rows: 2, column: 0 }, Span { rows: 2 })
  expect bookmarks.start_for(span) == Cell { row: 0, column: 0 }
}
