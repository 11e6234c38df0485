// How the stored data may change, and what is therefore always true of it.
part of state

pub State is saved_state.Stored {
  // This runs after every change, and nothing is saved if a rule is broken.
  fn rules(before: State, after: State, edit tx: saved_state.Tx) {
    samples_are_fixed = after.samples.all_old_rows(before.samples, _ => false)
    kept_samples_fixed = tx.keeps_rule("a sample is never changed or removed", samples_are_fixed)
    proved require kept_samples_fixed

    species_stay = after.species.all_changes(before.species, (_, _, now) => now is not none)
    kept_species = tx.keeps_rule("a species is never removed", species_stay)
    proved require kept_species

    wells_only_deepen = after.wells.all_changes(before.wells, (_, was, now) => {
      now is some(well) and well.total_depth >= (was?.total_depth else 0)
    })

    kept_wells = tx.keeps_rule("a well is never shortened or removed", wells_only_deepen)
    proved require kept_wells

    samples_are_in_wells = after.samples.all_changes(before.samples, ((owner, well, _), _, now) => {
      if now is some(sample) { after.reaches(owner, well, sample.depth) } else { true }
    })

    kept_samples_in_wells = tx.keeps_rule("a sample lies within its well", samples_are_in_wells)
    proved require kept_samples_in_wells

    revisions_follow = after.interpretations.all_changes(before.interpretations, (_, was, now) => {
      now is some(commit) and commit.revision == (was?.revision else 0) + 1
    })

    kept_revisions = tx.keeps_rule("only the next revision replaces a commit", revisions_follow)
    proved require kept_revisions

    if not tx.skips_proof {
      proved require if before.is_valid() { after.is_valid() }
    }
  }
}

fn State.reaches(self, owner: Specialist, well: Name, depth: Depth) -> Bool {
  @wells.get((owner, well)) is some(it) and depth <= it.total_depth
}

// A new server starts out valid, and `rules` proves that every change keeps it so.
pub spec fn State.is_valid(self) -> Bool { @samples_are_valid() and @commits_are_whole() }

spec fn State.commits_are_whole(self) -> Bool {
  every key: (Specialist, Name) {
    if @interpretations.row(key) is some(commit) { commit.chart.is_whole() }
  }
}

// Every sample lies within its well, and its species have been loaded.
spec fn State.samples_are_valid(self) -> Bool {
  every key: (Specialist, Name, Name) {
    if @samples.row(key) is some(sample) {
      @wells.row((key.0, key.1)) is some(well)
        and sample.depth <= well.total_depth
        and every species in sample.species { @species.row((key.0, species)) is not none }
    }
  }
}

pub proof fn new_state_is_valid() { claim State {}.is_valid() }
