// A session's open cursors. Each holds its rows as they were when it was opened.
import ./holdings { Seat, Unread }
import ./rejection { Rejection }

const max_open = 16
pub const max_unread_rows = 250_000  // This is more than any query on a single well can return.

pub type CursorId = distinct Int
pub type PageSize = Int where 1 <= it <= 10_000
pub data Page { rows: List<Text>, rows_left: Size }

// A cursor's rows are kept in reverse, so that the next one is at the end.
type Cursor { rows: List<Text>, bytes: Size, capacity: Size }
  claim @bytes == @rows.sum(row => row.size)

fn Cursor.take_rows(edit self, size: PageSize) -> List<Text> {
  var rows = @rows.split_off(max(@rows.size - size, 0))
  rows.reverse()
  @bytes -= rows.sum(row => row.size)

  // Fetched rows count toward no limit, so the list mustn't keep their room.
  if @rows.size <= @capacity / 2 {
    @rows.shrink_to_fit()
    @capacity = @rows.size
  }

  rows
}

pub type Cursors { seat: Seat, by_id: Map<CursorId, Cursor> = Map(), last_id: CursorId = 0 }
  claim every id, _ in @by_id { id <= @last_id }

pub fn Cursors.new(take seat: Seat) -> Cursors { Cursors { seat } }

pub fn Cursors.is_empty(self) -> Bool { @by_id.is_empty() }

spec fn Cursors.hold_exactly(self, unread: Unread) -> Bool {
  unread.rows == @by_id.values().sum(cursor => cursor.rows.size)
    and unread.bytes == @by_id.values().sum(cursor => cursor.bytes)
}

fn Cursors.unread(self) -> Unread {
  claim @hold_exactly(result)

  Unread {
    rows: @by_id.map((_, cursor) => cursor.rows.size).sum(),
    bytes: @by_id.map((_, cursor) => cursor.bytes).sum(),
  }
}

pub fn Cursors.open(edit self, take rows: List<Text>) -> CursorId {
  // The ledger has agreed to all that the cursors now hold. The same goes for `fetch` and `close`.
  claim if succeeds {
    last Seat.hold(_, unread) returned _ and @hold_exactly(unread)
  }

  // A refusal costs no cursor, and uses no number.
  claim if fails { identical(@by_id, old @by_id) and @last_id == old @last_id }

  if @by_id.size >= max_open {
    fail Rejection(:full, "a session can have {max_open} cursors")
  }

  held = @unread()
  bytes = rows.sum(row => row.size)
  check_row_count(held.rows + rows.size)
  @seat.hold(Unread { rows: held.rows + rows.size, bytes: held.bytes + bytes })

  rows.reverse()
  @last_id += 1
  @by_id[@last_id] = Cursor { capacity: rows.size, rows, bytes }
  @last_id
}

pub fn check_row_count(count: Int) {
  if count > max_unread_rows { fail too_many_rows() }
}

pub fn too_many_rows() -> Rejection {
  Rejection(:full, "a session's cursors can hold {max_unread_rows} rows")
}

// The cursor closes once it has no rows left.
pub fn Cursors.fetch(edit self, id: CursorId, size: PageSize) -> Page {
  claim if succeeds {
    last Seat.hold(_, unread) returned _ and @hold_exactly(unread)
  }

  edit cursor = @by_id.get(id) else fail no_cursor(id)
  rows = cursor.take_rows(size)
  rows_left = cursor.rows.size
  if rows_left == 0 { @close(id) } else { @seat.hold(@unread()) }
  Page { rows, rows_left }
}

pub fn Cursors.close(edit self, id: CursorId) {
  claim if succeeds {
    last Seat.hold(_, unread) returned _ and @hold_exactly(unread)
  }

  if @by_id.swap_remove(id) is none { fail no_cursor(id) }
  @seat.hold(@unread())
}

fn no_cursor(id: CursorId) -> Rejection { Rejection(:missing, "no cursor {id}") }
