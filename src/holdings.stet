// Counts what each specialist's sessions hold together, so that one can't crowd out the others.
// Every connection shares the ledger, so a panic here would end the server.
must only panic explicitly

import ./rejection { Rejection }
import ./state { Specialist }

const max_sessions = 32
const max_rows = 500_000
const max_bytes = 50_000_000

// An amount of unread rows. Their bytes are counted as they'd be sent, without line ends.
pub data Unread { rows: Size = 0, bytes: Size = 0 }

type SeatId = Size

// ## One specialist

// What each of a specialist's sessions holds.
type Account { seats: Map<SeatId, Unread> = Map(), last_id: SeatId = 0 }
  claim @seats.size <= 32
  claim @seats.values().sum(held => held.rows) <= 500_000
  claim @seats.values().sum(held => held.bytes) <= 50_000_000
  claim every id, _ in @seats { id <= @last_id }

// Whether the account is within its limits if this seat holds `unread` in place of what it does.
spec fn Account.has_room(self, id: SeatId, unread: Unread) -> Bool {
  @seats.get(id) is some(now)
    and @seats.values().sum(held => held.rows) - now.rows + unread.rows <= 500_000
    and @seats.values().sum(held => held.bytes) - now.bytes + unread.bytes <= 50_000_000
}

spec fn Account.differs_only_at(self, id: SeatId, was: Account) -> Bool {
  every other: SeatId { other == id or @seats.get(other) == was.seats.get(other) }
}

fn Account.join(edit self) -> SeatId {
  claim fails == (old @seats.size == 32)
  claim if fails { identical(self, old self) }
  claim if succeeds {
    not (old @seats).has(result)
      and @seats.get(result) == Unread {}
      and @differs_only_at(result, old self)
  }

  if @seats.size >= max_sessions {
    fail Rejection(:full, "a specialist can have {max_sessions} sessions")
  }

  @last_id += 1
  @seats[@last_id] = Unread {}
  @last_id
}

fn Account.hold(edit self, id: SeatId, unread: Unread) {
  claim succeeds == (old self).has_room(id, unread)
  claim if fails { identical(self, old self) }
  claim if succeeds { @seats.get(id) == unread and @differs_only_at(id, old self) }

  // Giving rows back is never refused.
  claim if (old @seats).get(id) is some(was) {
    if unread.rows <= was.rows and unread.bytes <= was.bytes { succeeds }
  }

  now = @seats.get(id) else panic("a seat is in the ledger until it's dropped")
  if unread.rows - now.rows > max_rows - @seats.values().sum(held => held.rows) {
    fail Rejection(:full, "a specialist's cursors can hold {max_rows} rows")
  }

  if unread.bytes - now.bytes > max_bytes - @seats.values().sum(held => held.bytes) {
    fail Rejection(:full, "a specialist's cursors can hold {max_bytes} bytes")
  }

  @seats[id] = unread
}

fn Account.leave(edit self, id: SeatId) {
  claim not @seats.has(id) and @differs_only_at(id, old self)

  @seats.swap_remove(id)
}

// ## Everyone

pub type Ledger { accounts: Map<Specialist, Account> = Map() }

// Each operation checks and counts in one step, which no other session can interrupt.
pub shared port Holdings = Ledger { join, hold, leave }

pub fn Ledger.new() -> Ledger { Ledger {} }

fn Ledger.account(edit self, owner: Specialist) -> edit Account {
  @accounts.get_or_insert(owner, Account {})
}

fn Ledger.join(edit self, owner: Specialist) -> SeatId fails Rejection { @account(owner).join() }

fn Ledger.hold(edit self, owner: Specialist, id: SeatId, unread: Unread) fails Rejection {
  @account(owner).hold(id, unread)
}

fn Ledger.leave(edit self, owner: Specialist, id: SeatId) { @account(owner).leave(id) }

// ## One session

// A session's place in the ledger. It's given back when the session ends, however that happens.
pub unique type Seat { owner: Specialist, id: SeatId } cleanup Holdings.leave(owner, id)

pub fn Seat.new(take owner: Specialist) -> Seat {
  id = Holdings.join(owner)
  Seat { owner, id }
}

// Records all that the session is to hold, or fails if the specialist has no room for that.
pub fn Seat.hold(self, unread: Unread) { Holdings.hold(@owner, @id, unread) }
