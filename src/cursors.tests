import ./holdings { Holdings, Ledger }
import ./state { Specialist }

with Holdings = Ledger()

fn new_session(specialist: Str) -> Cursors { Cursors(Seat(Specialist(specialist))) }

test "a cursor gives each row once and in order, and then closes" (
  rows: List<Text>,
  size: PageSize,
) {
  var cursors = new_session("ann"), fetched = List<Text>()
  id = cursors.open(rows)
  loop {
    page = cursors.fetch(id, size)
    expect page.rows.size == min(size, rows.size - fetched.size)
    fetched.extend(page.rows)
    expect page.rows_left == rows.size - fetched.size
    if page.rows_left == 0 { break }
  }

  expect fetched == rows
  expect cursors.fetch(id, size) fails Rejection { code: :missing, .. }
}

test "closing a cursor makes room for another" {
  var cursors = new_session("ann")
  for _ in 0..16 { _ = cursors.open([]) }
  expect cursors.open([]) fails Rejection { code: :full, .. }
  cursors.close(3)
  expect cursors.open([]) == 17
}

test "fetching rows makes room for others" {
  var cursors = new_session("ann")
  id = cursors.open(List.filled(250_000, Text("")))
  expect cursors.open(["a"]) fails Rejection { code: :full, .. }
  _ = cursors.fetch(id, 1)
  _ = cursors.open(["a"])
}

test "a specialist can reach the limit on rows exactly, and use each row that's fetched again" {
  var a = new_session("ann"), b = new_session("ann"), c = new_session("ann")
  half = List.filled(250_000, Text(""))
  expect a.open(half) == 1 and b.open(half) == 1 and c.open([]) == 1
  expect c.open(["x"]) fails Rejection { code: :full, .. }

  _ = a.fetch(1, 1)
  expect c.open(["x", "y"]) fails Rejection { code: :full, .. }
  expect c.open(["x"]) == 2
}

test "a specialist can reach the limit on bytes exactly, and use each byte that's fetched again" {
  var a = new_session("ann"), b = new_session("ann"), bob = new_session("bob")
  expect a.open(["123", "12", "x".repeat(49_999_994)]) == 1
  expect b.open(["12"]) fails Rejection { code: :full, .. }
  expect b.open(["1"]) == 1 and bob.open(["1"]) == 1

  _ = a.fetch(1, 1)
  expect b.open(["12", "34"]) fails Rejection { code: :full, .. }
  expect b.open(["12", "3"]) == 2
}
