// The rules in NOTES.md, stated of a whole well in terms of its finds and marks. Nothing here runs.
import ./charts { Chart }
import ./fossils { Depth, Find }
import ./marks { FindId, Marks }
import ./stretches { is_tightest_max, is_tightest_min }

spec fn is_unfaulted(marks: Marks, a: Depth, b: Depth) -> Bool {
  every fault in marks.faults { (fault <= a) == (fault <= b) }
}

spec fn is_displaced(marks: Marks, find: Find) -> Bool {
  marks.displaced.has(FindId { sample: find.sample, species: find.species })
}

// The finds that may constrain the age at a depth.
spec fn evidence_at(depth: Depth, finds: [Find], marks: Marks) -> [Find] {
  finds.filter(find => not is_displaced(marks, find) and is_unfaulted(marks, find.depth, depth))
}

// Every depth has bounds. Each is a find that isn't displaced or beyond a fault, and no other such
// find gives a tighter one.
pub proof fn bounds_are_tightest(chart: Chart, finds: [Find], marks: Marks, depth: Depth) {
  require chart.is_made_from(finds, marks), depth <= chart.total_depth
  require every find in finds { find.depth <= chart.total_depth }

  claim chart.stretch_at(depth) is some(stretch)
    and is_tightest_min(stretch.window_at(depth).min, evidence_at(depth, finds, marks), depth)
    and is_tightest_max(stretch.window_at(depth).max, evidence_at(depth, finds, marks), depth)

  prove chart.reaches(depth)

  if chart.stretch_at(depth) is some(stretch) {
    stretch.gives_tightest_bounds(marks.in_place(finds), depth)
  }
}
