// The possible ages in a whole well, given its finds and a specialist's marks.
import ./fossils { Depth, Find }
import ./marks { Marks }
import ./stretches { Stretch }

// The stretches go from the top down, and cover the well.
pub type Chart { pub readonly total_depth: Depth, pub readonly stretches: List<Stretch> }

pub fn Chart.new(finds: [Find], marks: Marks, total_depth: Depth) -> Chart {
  in_place = finds.filter(find => not marks.is_displaced(find))
  Chart { total_depth, stretches: marks.spans(total_depth).map(span => Stretch(in_place, span)) }
}

// Returns none below the end of the well.
pub fn Chart.stretch_at(self, depth: Depth) -> read Stretch? {
  @stretches.first_where(stretch => stretch.span.has(depth))
}
