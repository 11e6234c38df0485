// The possible ages in a whole well, given its finds and a specialist's marks.
import bytes { Bytes }
import ./fossils { Depth, Find, Span }
import ./marks { Marks }
import ./stretches { Contradiction, Stretch }

// The stretches go from the top down, and cover the well.
pub type Chart { pub readonly total_depth: Depth, pub readonly stretches: List<Stretch> }

pub Chart is Bytes
pub Chart is Equal

pub fn Chart.new(finds: [Find], marks: Marks, total_depth: Depth) -> Chart {
  claim result.total_depth == total_depth and result.is_made_from(finds, marks)

  evidence = marks.evidence(finds)
  Chart { total_depth, stretches: marks.spans(total_depth).map(span => Stretch(evidence, span)) }
}

// promises.stet says what follows from this.
pub spec fn Chart.is_made_from(self, finds: [Find], marks: Marks) -> Bool {
  whole_well = Span { top: 0, base: @total_depth }
  @is_whole() and every stretch in @stretches {
    whole_well.is_part(stretch.span, marks.faults) and stretch.is_made_from(marks.evidence(finds))
  }
}

// Whether the stretches leave no depth out.
pub spec fn Chart.is_whole(self) -> Bool {
  every depth: Depth {
    if depth <= @total_depth { @reaches(depth) }
  }
}

pub spec fn Chart.reaches(self, depth: Depth) -> Bool {
  any stretch in @stretches { stretch.span.has(depth) }
}

pub fn Chart.is_consistent(self) -> Bool { @stretches.all(stretch => stretch.is_consistent()) }

// Returns none below the end of the well.
pub fn Chart.stretch_at(self, depth: Depth) -> read Stretch? {
  @stretches.first_where(stretch => stretch.span.has(depth))
}

// They're in order of the upper find's depth, and then of the lower one's.
pub fn contradictions(finds: [Find], marks: Marks, total_depth: Depth) -> List<Contradiction> {
  // Each is a real one, of two finds that aren't displaced and have no fault between them.
  claim every pair in result {
    pair.is_among(marks.evidence(finds))
      and every fault in marks.faults { not (pair.upper.depth < fault <= pair.lower.depth) }
  }

  evidence = marks.evidence(finds)
  var found = List<Contradiction>()
  for span in marks.spans(total_depth) {
    found.append(Stretch(evidence, span).contradictions(evidence))
  }

  found.sorted_by(each => (each.upper.depth, each.lower.depth))
}
