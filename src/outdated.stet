// Whether a search can still rely on a well's last commit, given the finds and ranges as they are
// now. outdated_promises.stet has the rules that this code is proved to follow.
part outdated_promises

import ./charts { Chart }
import ./fossils { Depth, Name }
import ./marks { Marks }
import ./promises { is_contradictory }
import ./state { Specialist, State }
import ./stretches { Stretch, Window }

// Returns none if the well's last commit isn't outdated, or if there's no such commit.
pub fn why_outdated(state: State, owner: Specialist, well: Name) -> Text? {
  claim if result is none and state.last_commit(owner, well) is some(commit) {
    every stretch in commit.chart.stretches { is_stretch_upheld(state, owner, stretch) }
  }

  claim if result is none and state.is_valid() { not is_contradicted(state, owner, well) }

  is_loosened = state.read_commit(owner, well, commit => {
    commit.chart.stretches.any(stretch => detect_loosened_bound(state, owner, stretch))
  }) else return none

  if is_loosened { return "a range has been revised since {well} was committed" }
  if detect_contradiction(state, owner, well) {
    return "the finds and ranges now contradict the last commit of {well}"
  }

  none
}

// Whether a species that sets one of the bounds has been revised, and would now set a looser one.
fn detect_loosened_bound(state: State, owner: Specialist, stretch: Stretch) -> Bool {
  claim result or is_stretch_upheld(state, owner, stretch)

  parts = stretch.intervals()
  prove every part in parts {
    every depth: Depth {
      if part.has(depth) { stretch.window_at(depth) == stretch.window_at(part.top) }
    }
  } by {
    if part.has(depth) { stretch.intervals_have_one_window(part, depth) }
  }

  parts.any(part => {
    Window { min, max } = stretch.window_at(part.top)
    (min is some(it) and state.range_of(owner, it.species).youngest < it.range.youngest)
      or (max is some(it) and state.range_of(owner, it.species).oldest > it.range.oldest)
  })
}

// Any find may be involved, even one that set no bound, so this dates the whole well again.
fn detect_contradiction(state: State, owner: Specialist, well: Name) -> Bool {
  claim if state.is_valid() { result == is_contradicted(state, owner, well) }

  total_depth = state.find_well(owner, well)?.total_depth else return false
  marks = state.read_commit(owner, well, commit => commit.marks) else return false
  finds = state.finds_in(owner, well)
  chart = Chart(finds, marks, total_depth)
  proof if state.is_valid() { promises.any_contradiction_is_noticed(chart, finds, marks) }
  not chart.is_consistent()
}
