// Counts what each specialist's sessions hold together, so that one can't crowd out the others.
// Every connection shares the ledger, so a panic here would end the server.
must only panic explicitly

import ./rejection { Rejection }
import ./state { Specialist }

const max_sessions = 32

type SeatId = Size

// One specialist's sessions.
type Account { seats: Set<SeatId> = Set(), last_id: SeatId = 0 }
  claim @seats.size <= 32
  claim every id in @seats { id <= @last_id }

fn Account.join(edit self) -> SeatId {
  claim fails == (old @seats.size == 32)
  claim if fails { identical(self, old self) }
  claim if succeeds { not (old @seats).has(result) and @seats.has(result) }

  if @seats.size >= max_sessions {
    fail Rejection(:full, "a specialist can have {max_sessions} sessions")
  }

  @last_id += 1
  @seats.add(@last_id)
  @last_id
}

pub type Ledger { accounts: Map<Specialist, Account> = Map() }

pub shared port Holdings = Ledger { join, leave }

pub fn Ledger.new() -> Ledger { Ledger {} }

fn Ledger.join(edit self, owner: Specialist) -> SeatId fails Rejection {
  @accounts.get_or_insert(owner, Account {}).join()
}

fn Ledger.leave(edit self, owner: Specialist, id: SeatId) {
  if edit @accounts.get(owner) is some(account) { account.seats.swap_remove(id) }
}

// A session's place in the ledger. It's given back when the session ends, however that happens.
pub unique type Seat { owner: Specialist, id: SeatId } cleanup Holdings.leave(owner, id)

pub fn Seat.new(take owner: Specialist) -> Seat {
  id = Holdings.join(owner)
  Seat { owner, id }
}
