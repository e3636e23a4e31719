test "most lines are of the same kind above the header and below it" {
  is_below_header = each(true, false)
  expect of(" \t", is_below_header) == :blank
  expect of(" # 1, 2, 3, 4, 5", is_below_header) == :note
  expect of("roof #1,9", is_below_header) == :header_or_row
  expect of(each("", "#,1,2,3,4,5", "sun,9") + "\r", is_below_header) == :stray_break('\r')
}

test "a # line can only be mistaken for a row below the header" {
  expect of("#,1,2,3,4,5", is_below_header: true) == :row_or_note
  expect of("#,1,2,3,4,5", is_below_header: false) == :note
}
