// The stored data. Every key begins with the specialist who owns the row.
import server/saved_state
import server/store
import ./fossils { Name, Range }
import ./rejection { Rejection }

// Each specialist's quota.
const max_species = 100_000

// The name that a token belongs to.
pub type Specialist = distinct Text

pub type State { species: store.Table<(Specialist, Name), Range> = store.Table() }

pub State is store.Tables

pub const database = saved_state.Database<State>.new()

pub State is saved_state.Stored {
  fn rules(_before: State, _after: State, edit _tx: saved_state.Tx) {}
}

// ## Species

// Adds a species, or revises its range.
pub fn State.put_species(edit self, owner: Specialist, name: Name, range: Range) {
  if not @species.has((owner, name)) and @species.count_under(owner) >= max_species {
    fail Rejection(:full, "a specialist can have {max_species} species")
  }

  @species.put((owner, name), range)
}
