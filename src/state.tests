const ann = Specialist("ann")

fn barren_sample(depth: Depth) -> Sample { Sample { depth, kind: :core, species: [] } }

// Returns whether the rules allow this edit of a State that has one species, well, sample and
// commit.
fn is_allowed(make_edit: fn(edit State) fails Rejection) -> Bool {
  var before = State {}
  before.put_species(ann, "a", Range { youngest: 1, oldest: 2 })
  before.put_well(ann, "w", 100)
  before.add_sample(ann, "w", "s", barren_sample(5))
  _ = before.apply(ann, :commit("w", none))

  var after = copy before, tx = saved_state.fake_tx("", Moment.epoch())
  make_edit(edit after)
  saved_state.run_rules(before, after, edit tx)
  tx.broken_rule is none
}

test "the store refuses to change or remove a sample" {
  expect is_allowed(state => state.add_sample(ann, "w", "t", barren_sample(6)))
  expect not is_allowed(state => state.samples.put((ann, "w", "s"), barren_sample(6)))
  expect not is_allowed(state => state.samples.remove((ann, "w", "s")))
}

test "the store lets a species be revised, but not removed" {
  expect is_allowed(state => state.put_species(ann, "a", Range { youngest: 1, oldest: 3 }))
  expect not is_allowed(state => state.species.remove((ann, "a")))
}

test "the store lets a well be deepened, but not shortened or removed" {
  expect is_allowed(state => state.put_well(ann, "w", 100.01))
  expect not is_allowed(state => state.wells.put((ann, "w"), Well { total_depth: 99.99 }))
  expect not is_allowed(state => state.wells.remove((ann, "w")))
}

test "the store refuses a sample that isn't in a well" {
  expect is_allowed(state => state.add_sample(ann, "w", "t", barren_sample(100)))
  expect not is_allowed(state => state.samples.put((ann, "w", "t"), barren_sample(100.01)))
  expect not is_allowed(state => state.samples.put((ann, "other", "t"), barren_sample(5)))
}

test "the store lets only the next revision replace a commit" {
  for revision in 0..=3 {
    replacement = Interpretation(revision, [], Marks(), 50)
    expect is_allowed(state => state.interpretations.put((ann, "w"), replacement))
      == (revision == 2)
  }

  expect not is_allowed(state => state.interpretations.remove((ann, "w")))
}

test "one specialist's wells don't use up another's quota" {
  var state = State {}
  for i in 0..1_000 { state.put_well(ann, "w{i}", 100) }
  expect state.put_well(ann, "more", 100) fails Rejection { code: :full, .. }
  state.put_well(ann, "w0", 200)
  state.put_well(Specialist("anna"), "more", 100)
}

test "a specialist with all the species allowed can still revise one" {
  var state = State {}
  for i in 0..100_000 {
    state.put_species(ann, "x{i}", Range { youngest: 1, oldest: 2 })
  }

  expect state.put_species(ann, "more", Range { youngest: 1, oldest: 2 }) fails Rejection {
    code: :full,
    ..,
  }

  state.put_species(ann, "x0", Range { youngest: 1, oldest: 3 })
}

test "barren samples count toward the quota" {
  var state = State {}
  state.put_well(ann, "w", 100)
  for i in 0..200_000 { state.samples.insert((ann, "w", "s{i}"), barren_sample(5)) }
  expect state.add_sample(ann, "w", "more", barren_sample(5)) fails Rejection { code: :full, .. }
}
