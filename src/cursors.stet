// A session's open cursors. Each holds its rows as they were when it was opened.
import ./rejection { Rejection }

const max_open = 16
pub const max_unread_rows = 250_000  // This is more than any query on a single well can return.

pub type CursorId = distinct Int
pub type PageSize = Int where 1 <= it <= 10_000
pub data Page { rows: List<Text>, rows_left: Size }

// A cursor's rows are kept in reverse, so that the next one is at the end.
pub type Cursors { unread: Map<CursorId, List<Text>> = Map(), last_id: CursorId = 0 }

pub fn Cursors.new() -> Cursors { Cursors {} }

pub fn Cursors.open(edit self, take rows: List<Text>) -> CursorId {
  if @unread.size >= max_open {
    fail Rejection(:full, "a session can have {max_open} cursors")
  }

  check_row_count(rows.size + @unread.map((_, held) => held.size).sum())
  rows.reverse()
  @last_id += 1
  @unread[@last_id] = rows
  @last_id
}

pub fn check_row_count(count: Int) {
  if count > max_unread_rows { fail too_many_rows() }
}

pub fn too_many_rows() -> Rejection {
  Rejection(:full, "a session's cursors can hold {max_unread_rows} rows")
}

// The cursor closes once it has no rows left.
pub fn Cursors.fetch(edit self, id: CursorId, size: PageSize) -> Page {
  edit unread = @unread.get(id) else fail no_cursor(id)
  var rows = unread.split_off(max(unread.size - size, 0))
  rows.reverse()
  rows_left = unread.size
  if rows_left == 0 { @close(id) }
  Page { rows, rows_left }
}

pub fn Cursors.close(edit self, id: CursorId) {
  if @unread.swap_remove(id) is none { fail no_cursor(id) }
}

fn no_cursor(id: CursorId) -> Rejection { Rejection(:missing, "no cursor {id}") }
