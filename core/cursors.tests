test "only a dense cursor leaves a hole for a later item" {
  is_dense = each(false, true)
  var cursor = Cursor(is_dense), taken = Occupancy(2)
  cursor.advance(edit taken, Span { column: 1 }, Area { row: 0, column: 1 })
  expect taken.first_free(cursor.start_for(Span {}), Span {})
    == Area { row: if is_dense { 0 } else { 1 }, column: 0 }
}
