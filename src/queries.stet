// The requests that only read, and the wording of their answers. Nothing here waits.
import ./fossils { Age }
import ./protocol { Listing }
import ./state { Specialist, State }

// All that one session can see.
pub data Reader { state: Frozen<State>, owner: Specialist }

// Returns the rows of a new cursor.
pub fn Reader.rows(self, listing: Listing) -> List<Text> {
  match listing {
    :species => @state.all_species(@owner)
      .map(((name, range)) => "{name} {age_text(range.youngest)} {age_text(range.oldest)}")
    :wells =>
      @state.all_wells(@owner).map(((name, well)) => "{name} {well.total_depth} {well.find_count}")
    :samples(well) => @state.samples_in(@owner, well).map(((name, sample)) => {
      var row = "{name} {sample.depth} {sample.kind.name}"
      for species in sample.species { row.add(" {species}") }
      row
    })
  }
}

fn age_text(age: Age) -> Text { age.text().without_trailing_zeros() }
