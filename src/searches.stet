// What a search reports of one well. Rock that can't be dated gets a row too, so that it isn't
// taken to have been ruled out.
import ./charts { Chart }
import ./fossils { Depth, Span }
import ./stretches { is_below, Stretch, Window }

pub type Hit =
  | matching(span: Span, window: Window)
  | contradictory(span: Span)
  | drilled_since(span: Span)  // The well was deepened after its last commit.
  | never_committed
  | outdated  // What's loaded now contradicts the commit, or loosens one of its bounds.

pub spec fn Hit.covers(self, depth: Depth) -> Bool {
  match self {
    :matching(span, _) | :contradictory(span) | :drilled_since(span) => span.has(depth)
    :never_committed | :outdated => true
  }
}

// Whether the stretch shows that the rock at this depth is too young or too old.
pub spec fn rules_out(stretch: Stretch, wanted: Window, depth: Depth) -> Bool {
  window = stretch.window_at(depth)
  stretch.span.has(depth)
    and stretch.is_consistent()
    and not (is_below(wanted.min, window.max) and is_below(window.min, wanted.max))
}

pub spec fn nothing_rules_out(chart: Chart, wanted: Window, depth: Depth) -> Bool {
  every stretch in chart.stretches { not rules_out(stretch, wanted, depth) }
}

// `total_depth` is the well's as that is now, which may be below the end of a committed chart.
pub fn search_chart(chart: Chart, total_depth: Depth, wanted: Window) -> List<Hit> {
  claim every depth: Depth {
    if chart.is_whole() and depth <= total_depth and nothing_rules_out(chart, wanted, depth) {
      any hit in result { hit.covers(depth) }
    }
  }

  claim every hit in result {
    if hit is :drilled_since(span) {
      chart.total_depth < span.top and span.base <= total_depth
    } else {
      any stretch in chart.stretches { search_stretch(stretch, wanted) == hit }
    }
  }

  var hits = chart.stretches.filter_map(stretch => search_stretch(stretch, wanted))
  if chart.total_depth < total_depth {
    hits.push(:drilled_since(Span {
      top: chart.total_depth + fossils.depth_step,
      base: total_depth,
    }))
  }

  hits
}

pub fn search_stretch(stretch: Stretch, wanted: Window) -> Hit? {
  claim every depth: Depth {
    (result is some(hit) and hit.covers(depth))
      == (stretch.span.has(depth) and not rules_out(stretch, wanted, depth))
  } by {
    if stretch.span.has(depth) { stretch.matches_overlapping_windows(wanted, depth) }
  }

  if not stretch.is_consistent() { return :contradictory(stretch.span) }
  span = try stretch.matching_span(wanted)
  :matching(span, stretch.window_over(span))
}
