// What it means for a commit to be contradicted, or its bounds upheld. Nothing here runs.
part of outdated

// Whether the last commit's marks leave a contradiction among the well's finds as they are now.
pub spec fn is_contradicted(state: State, owner: Specialist, well: Name) -> Bool {
  state.last_commit(owner, well) is some(commit)
    and state.loaded_well(owner, well) is some(it)
    and state.finds_in(owner, well) returns _
    and is_contradictory(state.finds_in(owner, well), commit.marks, it.total_depth)
}

// Whether the species' ranges, as they are now, still exclude every age that the window does.
pub spec fn is_upheld(state: State, owner: Specialist, window: Window) -> Bool {
  (if window.min is some(min) {
    state.loaded_range(owner, min.species) is some(now) and now.youngest >= min.range.youngest
  })
    and if window.max is some(max) {
      state.loaded_range(owner, max.species) is some(now) and now.oldest <= max.range.oldest
    }
}

pub spec fn is_stretch_upheld(state: State, owner: Specialist, stretch: Stretch) -> Bool {
  every depth: Depth {
    if stretch.span.has(depth) { is_upheld(state, owner, stretch.window_at(depth)) }
  }
}

// A chart that's made from all that's loaded now has no loosened bound.
pub proof fn new_chart_is_upheld(
  state: State,
  owner: Specialist,
  well: Name,
  marks: Marks,
  chart: Chart,
) {
  require state.is_chart_of(owner, well, marks, chart)

  claim every stretch in chart.stretches { is_stretch_upheld(state, owner, stretch) } by {
    prove every depth: Depth { is_upheld(state, owner, stretch.window_at(depth)) } by {
      stretch.gives_tightest_bounds(marks.evidence(state.finds_in(owner, well)), depth)
    }
  }
}

pub proof fn outdating_is_private(a: State, b: State, owner: Specialist, well: Name) {
  require a.has_same_work(b, owner)

  claim if why_outdated(a, owner, well) returns x and why_outdated(b, owner, well) returns y {
    x == y
  }

  state.finds_are_private(a, b, owner, well)
}
