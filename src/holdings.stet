// Counts what each specialist's sessions hold together, so that one can't crowd out the others.
// Every connection shares the ledger, so a panic here would end the server.
must only panic explicitly

import ./rejection { Rejection }
import ./state { Specialist }

// The claims below spell out README.md's numbers instead of using these constants, so that a slip
// in one fails a proof.
const max_sessions = 32
const max_rows = 500_000
const max_bytes = 50_000_000

// An amount of unread rows. Their bytes are counted as they'd be sent, without line ends.
pub data Unread { rows: Size = 0, bytes: Size = 0 }

type SeatId = Size
data Holding { owner: Specialist, unread: Unread = Unread {} }

// What each session holds. No specialist is ever over a limit.
pub type Ledger { seats: Map<SeatId, Holding> = Map(), last_id: SeatId = 0 }
  claim every owner: Specialist { @sessions_of(owner) <= 32 }
  claim every owner: Specialist { @rows_of(owner) <= 500_000 }
  claim every owner: Specialist { @bytes_of(owner) <= 50_000_000 }
  claim every id, _ in @seats { id <= @last_id }

pub fn Ledger.new() -> Ledger { Ledger {} }

spec fn Ledger.sessions_of(self, owner: Specialist) -> Int {
  @seats.values().count(it => it.owner == owner)
}

spec fn Ledger.rows_of(self, owner: Specialist) -> Int {
  @seats.values().sum(it => if it.owner == owner { it.unread.rows } else { 0 })
}

spec fn Ledger.bytes_of(self, owner: Specialist) -> Int {
  @seats.values().sum(it => if it.owner == owner { it.unread.bytes } else { 0 })
}

spec fn Ledger.differs_only_at(self, id: SeatId, was: Ledger) -> Bool {
  every other: SeatId { other == id or @seats.get(other) == was.seats.get(other) }
}

fn Ledger.join(edit self, owner: Specialist) -> SeatId fails Rejection {
  claim succeeds == ((old self).sessions_of(owner) < 32)
  claim if fails { identical(self, old self) }
  claim if succeeds {
    not (old @seats).has(result)
      and @seats.get(result) == Holding { owner }
      and @differs_only_at(result, old self)
  }

  if @seats.count((_, it) => it.owner == owner) >= max_sessions {
    fail Rejection(:full, "a specialist can have {max_sessions} sessions")
  }

  @last_id += 1
  @seats[@last_id] = Holding { owner }
  @last_id
}

fn Ledger.hold(edit self, id: SeatId, unread: Unread) fails Rejection {
  claim if fails { identical(self, old self) }
  claim if (old @seats).get(id) is some(was) {
    if (old self).rows_of(was.owner) - was.unread.rows + unread.rows <= 500_000
        and (old self).bytes_of(was.owner) - was.unread.bytes + unread.bytes <= 50_000_000 {
      succeeds and @seats.get(id) == Holding { ..was, unread } and @differs_only_at(id, old self)
    } else {
      fails
    }
  }

  // Giving rows back is never refused.
  claim if (old @seats).get(id) is some(was) {
    if unread.rows <= was.unread.rows and unread.bytes <= was.unread.bytes { succeeds }
  }

  now = @seats.get(id) else panic("a seat is in the ledger until it's dropped")
  total = @unread_by(now.owner)
  if total.rows - now.unread.rows + unread.rows > max_rows {
    fail Rejection(:full, "a specialist's cursors can hold {max_rows} rows")
  }

  if total.bytes - now.unread.bytes + unread.bytes > max_bytes {
    fail Rejection(:full, "a specialist's cursors can hold {max_bytes} bytes")
  }

  @seats[id] = Holding { ..now, unread }
}

fn Ledger.unread_by(self, owner: Specialist) -> Unread {
  claim result.rows == @rows_of(owner) and result.bytes == @bytes_of(owner)

  held = @seats.map((_, it) => if it.owner == owner { it.unread } else { Unread {} })
  prove held.sum(it => it.rows) == @rows_of(owner) and held.sum(it => it.bytes) == @bytes_of(owner)
  prove 0 <= held.sum(it => it.rows) <= max_rows and 0 <= held.sum(it => it.bytes) <= max_bytes
  Unread { rows: held.sum(it => it.rows), bytes: held.sum(it => it.bytes) }
}

fn Ledger.leave(edit self, id: SeatId) {
  claim not @seats.has(id) and @differs_only_at(id, old self)

  @seats.swap_remove(id)
}

// Each operation checks and counts in one step, which no other session can interrupt.
//
// Keep the arguments of `hold` and `leave` plain. To pass even a short Text, a session needs as
// much memory to spare as it's already using, and it's stopped if the server hasn't got that.
pub shared port Holdings = Ledger { join, hold, leave }

// A session's place in the ledger. It's given back when the session ends, however that happens.
pub unique type Seat { id: SeatId } cleanup Holdings.leave(id)

pub fn Seat.new(owner: Specialist) -> Seat { Seat { id: Holdings.join(owner) } }

// Records all that the session is to hold, or fails if the specialist has no room for that.
pub fn Seat.hold(self, unread: Unread) { Holdings.hold(@id, unread) }
