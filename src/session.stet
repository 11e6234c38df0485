// Carries out one signed-in client's requests. A write gets its reply only once it's on disk, and a
// read sees only what's on disk.
import error
import server/rules
import ./protocol { Request }
import ./rejection { Rejection }
import ./state { database, Specialist, State }

pub type Session { owner: Specialist }

pub fn Session.new(take owner: Specialist) -> Session { Session { owner } }

// Returns the reply, without its last newline.
pub fn Session.respond(self, line: [u8]) -> Text {
  @run(protocol.parse(line)) catch rejection { rejection.reply() }
}

fn Session.run(self, request: Request) -> Text {
  match request {
    :species(name, range) => save(state => state.put_species(@owner, name, range))
    :well(name, total_depth) => save(state => state.put_well(@owner, name, total_depth))
    :sample(well, name, sample) => save(state => state.add_sample(@owner, well, name, sample))
  }

  "OK"
}

// Runs `apply` on a draft of the State, and waits until its edits are on disk. If it fails, they're
// discarded.
fn save<T: Copy + Owned>(apply: pure fn(edit State) -> T fails Rejection uses nothing) -> T {
  database.change(rules.no_caller(), (state, _) => apply(edit state)) catch error.Error(failure) {
    Log.line("can't save a change: {failure}")
    if failure.had_no_effect() { fail Rejection(:down, "nothing was saved") }
    fail Rejection(:down, "it may or may not have been saved")
  }
}
