// The possible ages in one unfaulted stretch of a well, where deeper rock is older.
//
// A fossil was buried at its sample's depth, or in cuttings perhaps higher up. Either way, the rock
// from that sample down is at least as old as the species' youngest age. Only a core also shows
// that the rock from that sample up is younger than the species' oldest age.
import ./fossils { Depth, Find, Span }

// The ages that are possible at some depth. Each bound is the find that sets it: the rock is at
// least `min.range.youngest` and less than `max.range.oldest`. None means that there's no bound.
pub data Window { min: Find?, max: Find? }

// It keeps only the finds that tighten a bound.
pub type Stretch {
  pub readonly span: Span,
  minimums: List<Find>,  // From the top down, each is older than the last.
  maximums: List<Find>,  // From the base up, each is younger than the last.
}

// The finds may be in any order, and those outside the span are ignored.
pub fn Stretch.new(finds: [Find], span: Span) -> Stretch {
  inside = finds.filter(find => span.has(find.depth)).sorted_by(find => find.depth)
  Stretch { span, minimums: minimums_of(inside), maximums: maximums_of(inside) }
}

fn minimums_of(by_depth: [Find]) -> List<Find> {
  var steps = List<Find>()
  for find in by_depth {
    if steps.last() is some(last) and last.range.youngest >= find.range.youngest { continue }
    steps.push(find)
  }

  steps
}

fn maximums_of(by_depth: [Find]) -> List<Find> {
  var steps = List<Find>()
  for find in reverse by_depth {
    if find.kind is :cuttings { continue }
    if steps.last() is some(last) and last.range.oldest <= find.range.oldest { continue }
    steps.push(find)
  }

  steps
}

pub fn Stretch.window_at(self, depth: Depth) -> Window {
  Window { min: @min_at(depth), max: @max_at(depth) }
}

fn Stretch.min_at(self, depth: Depth) -> read Find? {
  @minimums.get(@minimums.partition_point(step => step.depth <= depth) - 1)
}

fn Stretch.max_at(self, depth: Depth) -> read Find? {
  @maximums.get(@maximums.partition_point(step => step.depth >= depth) - 1)
}
