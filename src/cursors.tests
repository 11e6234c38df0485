test "a cursor gives each row once and in order, and then closes" (
  rows: List<Text>,
  size: PageSize,
) {
  var cursors = Cursors(), fetched = List<Text>()
  id = cursors.open(rows)
  loop {
    page = cursors.fetch(id, size)
    expect page.rows.size == min(size, rows.size - fetched.size)
    fetched.extend(page.rows)
    expect page.rows_left == rows.size - fetched.size
    if page.rows_left == 0 { break }
  }

  expect fetched == rows
  expect cursors.fetch(id, size) fails Rejection { code: :missing, .. }
}

test "closing a cursor makes room for another" {
  var cursors = Cursors()
  for _ in 0..16 { _ = cursors.open([]) }
  expect cursors.open([]) fails Rejection { code: :full, .. }
  cursors.close(3)
  expect cursors.open([]) == 17
}

test "fetching rows makes room for others" {
  var cursors = Cursors()
  id = cursors.open(List.filled(250_000, Text("")))
  expect cursors.open(["a"]) fails Rejection { code: :full, .. }
  _ = cursors.fetch(id, 1)
  _ = cursors.open(["a"])
}
