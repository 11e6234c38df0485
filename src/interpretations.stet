// A well's committed interpretation. It holds the chart that was checked, so that samples and
// ranges that are loaded later can't make it contradictory.
import bytes { Bytes }
import ./charts { Chart }
import ./fossils { Depth, Find }
import ./marks { Marks }

pub type Interpretation {
  pub readonly revision: Size,        // It counts the well's commits.
  pub readonly find_count: Size,      // How many finds the well had at this one.
  pub readonly marks: Frozen<Marks>,  // The drafts that start from this commit share them.
  pub readonly chart: Chart,
}
  claim @chart.is_consistent()

pub Interpretation is Bytes
pub Interpretation is Equal

pub fn Interpretation.new(
  revision: Size,
  finds: [Find],
  marks: Marks,
  total_depth: Depth,
) -> Interpretation {
  claim succeeds == Chart(finds, marks, total_depth).is_consistent()
  claim if succeeds {
    result.chart.is_made_from(finds, marks) and identical(result.marks, marks)
  }

  claim if succeeds {
    result.revision == revision and result.chart.total_depth == total_depth
  }

  chart = Chart(finds, marks, total_depth)
  for stretch in chart.stretches { stretch.check_consistent() }
  Interpretation { revision, find_count: finds.size, marks: Frozen.of(marks), chart }
}
