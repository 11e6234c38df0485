// The rules in NOTES.md, stated of a whole well in terms of its finds and marks. Nothing here runs.
import ./charts { Chart }
import ./fossils { Age, Depth, Find, Name, Span }
import ./interpretations { Interpretation }
import ./marks { FindId, Marks }
import ./searches { rules_out }
import ./state { Specialist, State }
import ./stretches {
  has_contradiction, is_below, is_tightest_max, is_tightest_min, Stretch, Window,
}

pub spec fn is_unfaulted(marks: Marks, a: Depth, b: Depth) -> Bool {
  every fault in marks.faults { (fault <= a) == (fault <= b) }
}

pub spec fn is_displaced(marks: Marks, find: Find) -> Bool {
  marks.displaced.has(FindId { sample: find.sample, species: find.species })
}

pub spec fn is_picked(marks: Marks, find: Find) -> Bool {
  marks.picked.has(FindId { sample: find.sample, species: find.species })
}

// The finds that may constrain the age at a depth. A picked one counts as a core's.
pub spec fn evidence_at(depth: Depth, finds: [Find], marks: Marks) -> [Find] {
  finds
    .filter(find => not is_displaced(marks, find) and is_unfaulted(marks, find.depth, depth))
    .map(find => if is_picked(marks, find) { Find { ..find, kind: :core } } else { find })
}

proof fn evidence_is_in_span(
  total_depth: Depth,
  span: Span,
  finds: [Find],
  marks: Marks,
  depth: Depth,
) {
  require Span { top: 0, base: total_depth }.is_part(span, marks.faults), span.has(depth)
  require every find in finds { find.depth <= total_depth }

  claim identical(
    evidence_at(depth, finds, marks),
    marks.evidence(finds).filter(find => span.has(find.depth)),
  )
}

// Every depth has bounds. Each is a find that isn't displaced or beyond a fault, and no other such
// find gives a tighter one.
pub proof fn bounds_are_tightest(chart: Chart, finds: [Find], marks: Marks, depth: Depth) {
  require chart.is_made_from(finds, marks), depth <= chart.total_depth
  require every find in finds { find.depth <= chart.total_depth }

  claim chart.stretch_at(depth) is some(stretch)
    and is_tightest_min(stretch.window_at(depth).min, evidence_at(depth, finds, marks), depth)
    and is_tightest_max(stretch.window_at(depth).max, evidence_at(depth, finds, marks), depth)

  prove chart.reaches(depth)

  if chart.stretch_at(depth) is some(stretch) {
    evidence_is_in_span(chart.total_depth, stretch.span, finds, marks, depth)
    stretch.gives_tightest_bounds(marks.evidence(finds), depth)
  }
}

// Cuttings set a maximum only through a find that's picked.
pub proof fn maximum_is_cored_or_picked(chart: Chart, finds: [Find], marks: Marks, depth: Depth) {
  require chart.is_made_from(finds, marks)

  claim if chart.stretch_at(depth) is some(stretch) and stretch.window_at(depth).max is some(max) {
    any find in finds {
      Find { ..find, kind: max.kind } == max and (find.kind is :core or is_picked(marks, find))
    }
  }

  if chart.stretch_at(depth) is some(stretch) {
    stretch.gives_tightest_bounds(marks.evidence(finds), depth)
  }
}

// A stretch is contradictory exactly when two of its finds that aren't displaced contradict.
pub proof fn contradictions_are_noticed(chart: Chart, finds: [Find], marks: Marks) {
  require chart.is_made_from(finds, marks), every find in finds { find.depth <= chart.total_depth }

  claim every stretch in chart.stretches {
    every depth: Depth {
      if stretch.span.has(depth) {
        stretch.is_consistent() == not has_contradiction(evidence_at(depth, finds, marks))
      }
    }
  } by {
    if stretch.span.has(depth) {
      evidence_is_in_span(chart.total_depth, stretch.span, finds, marks, depth)
      stretch.is_consistent_unless_contradicted(marks.evidence(finds))
    }
  }
}

pub spec fn is_contradictory(finds: [Find], marks: Marks, total_depth: Depth) -> Bool {
  any depth: Depth {
    depth <= total_depth and has_contradiction(evidence_at(depth, finds, marks))
  }
}

// The same, of the well as a whole.
pub proof fn any_contradiction_is_noticed(chart: Chart, finds: [Find], marks: Marks) {
  require chart.is_made_from(finds, marks), every find in finds { find.depth <= chart.total_depth }

  claim chart.is_consistent() == not is_contradictory(finds, marks, chart.total_depth)

  contradictions_are_noticed(chart, finds, marks)
  prove every stretch in chart.stretches {
    stretch.is_consistent() or has_contradiction(evidence_at(stretch.span.top, finds, marks))
  }
}

// Those hold of the stored data. `Reader.chart` and `State.commit` claim `is_chart_of` of
// the charts that they make, and `State.finds_in` claims to give just the well's finds.
pub proof fn charts_follow_what_is_loaded(
  state: State,
  owner: Specialist,
  well: Name,
  marks: Marks,
  chart: Chart,
  depth: Depth,
) {
  require state.is_valid(), state.is_chart_of(owner, well, marks, chart), depth <= chart.total_depth

  claim if state.finds_in(owner, well) returns finds {
    chart.stretch_at(depth) is some(stretch)
      and is_tightest_min(stretch.window_at(depth).min, evidence_at(depth, finds, marks), depth)
      and is_tightest_max(stretch.window_at(depth).max, evidence_at(depth, finds, marks), depth)
      and stretch.is_consistent() == not has_contradiction(evidence_at(depth, finds, marks))
  }

  if state.finds_in(owner, well) returns finds {
    bounds_are_tightest(chart, finds, marks, depth)
    contradictions_are_noticed(chart, finds, marks)
  }
}

// ## Ages

// Here an age is a count of ticks. A year has more ticks than the deepest well has centimetres.
const ticks_per_year = 2_000_001

spec fn ticks(age: Age) -> Int { age.units * ticks_per_year }

spec fn allows(window: Window, age: Int) -> Bool {
  age >= youngest_in(window) and if window.max is some(max) { age < ticks(max.range.oldest) }
}

spec fn youngest_in(window: Window) -> Int {
  if window.min is some(min) { ticks(min.range.youngest) } else { 0 }
}

// One way to give an age to every depth.
spec fn example_age(stretch: Stretch, depth: Depth) -> Int {
  youngest_in(stretch.window_at(depth)) + depth.units
}

// In any committed stretch, the example is within the bounds, and strictly increases with depth.
pub proof fn committed_ages_can_increase(
  committed: Interpretation,
  stretch: Stretch,
  a: Depth,
  b: Depth,
) {
  require committed.chart.stretches.has(stretch)

  claim allows(stretch.window_at(a), example_age(stretch, a))
  claim if a < b { example_age(stretch, a) < example_age(stretch, b) }

  // The maximum is at least a year above the minimum, so there's room to add the depth.
  stretch.bounds_never_cross(a)
}

// ## Searches

// If a depth in the searched span and a depth in some stretch could have the same age, the search
// finds the second. `Reader.search_other_wells` claims to list all that isn't ruled out.
pub proof fn no_match_is_missed(
  source: Stretch,
  searched: Span,
  from: Depth,
  target: Stretch,
  to: Depth,
  age: Int,
) {
  require searched.has(from), allows(source.window_at(from), age)
  require target.span.has(to), allows(target.window_at(to), age)

  claim target.matching_span(source.window_over(searched)) is some(found) and found.has(to)
  claim not rules_out(target, source.window_over(searched), to)
}

// Each depth that's found could have one of the wanted ages.
pub proof fn each_match_is_possible(wanted: Window, target: Stretch, depth: Depth) {
  require is_below(wanted.min, wanted.max), target.is_consistent()
  require target.matching_span(wanted) is some(found) and found.has(depth)

  spec age = max(youngest_in(wanted), youngest_in(target.window_at(depth)))
  claim allows(wanted, age) and allows(target.window_at(depth), age)

  target.matches_overlapping_windows(wanted, depth)
}
