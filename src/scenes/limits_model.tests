// A plain model of the limits on sessions and cursors, written from README.md. It shares no code
// with the real server, and keeps no totals: it counts what's held afresh for each request.

// All of a cursor's rows have the same size.
pub data Rows { count: Int, size: Int }

data Session { specialist: Text, cursors: Map<Int, Rows> = Map(), last_id: Int = 0 }

// The sessions are by their connections' names, such as "ann-1".
pub type LimitsModel { sessions: Map<Text, Session> = Map() }

pub fn LimitsModel.new() -> LimitsModel { LimitsModel {} }

pub fn LimitsModel.is_signed_in(self, connection: Str) -> Bool { @sessions.has(connection) }

pub fn LimitsModel.cursor_ids(self, connection: Str) -> List<Int> {
  @sessions.get(connection)?.cursors.keys() else []
}

fn LimitsModel.sessions_of(self, specialist: Str) -> List<Session> {
  @sessions.values().filter(session => session.specialist == specialist)
}

pub fn LimitsModel.disconnect(edit self, connection: Str) { @sessions.swap_remove(connection) }

// Each of these returns the first line of the reply.

pub fn LimitsModel.sign_in(edit self, connection: Str, specialist: Str) -> Text {
  if @sessions_of(specialist).size == 32 { return "ERR full a specialist can have 32 sessions" }
  @sessions[connection] = Session { specialist }
  "OK {specialist}"
}

pub fn LimitsModel.open(edit self, connection: Str, rows: Rows) -> Text {
  var session = @sessions.get(connection) else panic("it's signed in")
  if session.cursors.size == 16 { return "ERR full a session can have 16 cursors" }
  if session.cursors.values().sum(it => it.count) + rows.count > 250_000 {
    return "ERR full a session's cursors can hold 250000 rows"
  }

  held = @sessions_of(session.specialist).flat_map(it => it.cursors.values()) + [rows]
  if held.sum(it => it.count) > 500_000 {
    return "ERR full a specialist's cursors can hold 500000 rows"
  }

  if held.sum(it => it.count * it.size) > 50_000_000 {
    return "ERR full a specialist's cursors can hold 50000000 bytes"
  }

  id = session.last_id + 1
  session.last_id = id
  session.cursors[id] = rows
  @sessions[connection] = session
  "OK {id} {rows.count}"
}

pub fn LimitsModel.fetch(edit self, connection: Str, id: Int, size: Int) -> Text {
  edit session = @sessions.get(connection) else panic("it's signed in")
  rows = session.cursors.swap_remove(id) else panic("it's open")
  if size >= rows.count { return "OK {rows.count} 0" }
  session.cursors[id] = Rows { ..rows, count: rows.count - size }
  "OK {size} {rows.count - size}"
}

pub fn LimitsModel.close(edit self, connection: Str, id: Int) -> Text {
  edit session = @sessions.get(connection) else panic("it's signed in")
  session.cursors.swap_remove(id)
  "OK"
}
