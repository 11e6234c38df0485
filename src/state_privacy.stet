// Proves that what the State tells a specialist depends only on their own rows. Nothing here runs.
part of state

// Whether the two States have the same rows for this specialist.
pub spec fn State.has_same_work(self, other: State, owner: Specialist) -> Bool {
  every name: Name {
    identical(@species.row((owner, name)), other.species.row((owner, name)))
      and identical(@wells.row((owner, name)), other.wells.row((owner, name)))
      and identical(@last_commit(owner, name), other.last_commit(owner, name))
      and every sample: Name {
        identical(@samples.row((owner, name, sample)), other.samples.row((owner, name, sample)))
      }
  }
}

pub proof fn species_are_private(a: State, b: State, owner: Specialist) {
  require a.has_same_work(b, owner)

  claim identical(a.all_species(owner), b.all_species(owner))

  same_members_sorted(a.all_species(owner), b.all_species(owner), (x, y) => x.0 < y.0)
}

pub proof fn wells_are_private(a: State, b: State, owner: Specialist) {
  require a.has_same_work(b, owner)

  claim identical(a.all_wells(owner), b.all_wells(owner))

  same_members_sorted(a.all_wells(owner), b.all_wells(owner), (x, y) => x.0 < y.0)
}

pub proof fn samples_are_private(a: State, b: State, owner: Specialist, well: Name) {
  require a.has_same_work(b, owner)

  claim identical(a.samples_in(owner, well), b.samples_in(owner, well))

  same_members_sorted(
    a.samples_by_name(owner, well),
    b.samples_by_name(owner, well),
    (x, y) => x.0 < y.0,
  )
}

// What `finds_in` makes of the samples, in a form that can't panic.
spec fn State.finds_among(self, owner: Specialist, samples: [(Name, Sample)]) -> [Find] {
  samples.flat_map(((name, sample)) => sample.species.map(species => {
    range = @species.row((owner, species)) else Range { youngest: 0, oldest: 1 }
    Find { sample: name, species, depth: sample.depth, kind: sample.kind, range }
  }))
}

pub proof fn finds_are_private(a: State, b: State, owner: Specialist, well: Name) {
  require a.has_same_work(b, owner)

  claim if a.finds_in(owner, well) returns x and b.finds_in(owner, well) returns y {
    identical(x, y)
  }

  samples_are_private(a, b, owner, well)
}

// This is a lemma, but it's written as code so that its lists of keys are known to exist.
fn counts_agree(a: State, b: State, owner: Specialist) {
  proved require a.has_same_work(b, owner)
  claim a.species.count_in(:under(owner)) == b.species.count_in(:under(owner))
  claim a.wells.count_in(:under(owner)) == b.wells.count_in(:under(owner))
  claim a.samples.count_in(:under(owner)) == b.samples.count_in(:under(owner))

  species = (a.species.keys_in(:under(owner)), b.species.keys_in(:under(owner)))
  prove every key in species.0 {
    key.0 == owner and b.species.row((owner, key.1)) is not none and species.1.has(key)
  }

  prove every key in species.1 {
    key.0 == owner and a.species.row((owner, key.1)) is not none and species.0.has(key)
  }

  proof same_members_sorted(species.0, species.1, (x, y) => x < y)

  wells = (a.wells.keys_in(:under(owner)), b.wells.keys_in(:under(owner)))
  prove every key in wells.0 {
    key.0 == owner and b.wells.row((owner, key.1)) is not none and wells.1.has(key)
  }

  prove every key in wells.1 {
    key.0 == owner and a.wells.row((owner, key.1)) is not none and wells.0.has(key)
  }

  proof same_members_sorted(wells.0, wells.1, (x, y) => x < y)

  samples = (a.samples.keys_in(:under(owner)), b.samples.keys_in(:under(owner)))
  prove every key in samples.0 {
    key.0 == owner and b.samples.row((owner, key.1, key.2)) is not none and samples.1.has(key)
  }

  prove every key in samples.1 {
    key.0 == owner and a.samples.row((owner, key.1, key.2)) is not none and samples.0.has(key)
  }

  proof same_members_sorted(samples.0, samples.1, (x, y) => x < y)
}

// Whatever others have loaded, a change gets the same reply and leaves its owner the same rows.
pub fn changes_are_private(
  edit a: State,
  edit b: State,
  owner: Specialist,
  change: Change,
) -> ProofOnly<Bool> fails nothing {
  proved require a.has_same_work(b, owner)
  claim result

  counts_agree(a, b, owner)
  _ = (a.all_wells(owner), b.all_wells(owner))
  proof wells_are_private(a, b, owner)
  if change is :commit(well, _) {
    proof finds_are_private(a, b, owner, well)
  }

  in_a = a.outcome_of(owner, change)
  in_b = b.outcome_of(owner, change)
  prove if change is :species(_, _) { in_a == in_b }
  prove if change is :well(_, _) { in_a == in_b }
  prove if change is :sample(_, _, _) { in_a == in_b }
  prove if change is :commit(_, _) { in_a == in_b }
  proof_only(in_a == in_b and a.has_same_work(b, owner))
}

fn State.outcome_of(edit self, owner: Specialist, change: Change) -> Outcome<Size?> {
  :answered(@apply(owner, change) catch refusal { return :refused(refusal) })
}
