// The requests that only read, and the wording of their answers. Nothing here waits.
import ./charts { Chart }
import ./cursors
import ./fossils { Age, Depth, Find, Name, Span }
import ./marks { Marks }
import ./protocol { Listing, View }
import ./rejection { Rejection }
import ./state { Draft, Specialist, State }
import ./stretches { Contradiction, Stretch, Window }

// All that one session can see.
pub data Reader { state: Frozen<State>, owner: Specialist, drafts: read Map<Name, Draft> }

fn Reader.marks(self, well: Name, view: View) -> Marks {
  claim if @state.has_well(@owner, well) { succeeds }
  claim if succeeds {
    match (view, @drafts.get(well), @state.last_commit(@owner, well)) {
      (:draft, some(draft), _) => identical(result, draft.marks)
      (_, _, some(committed)) => identical(result, committed.marks)
      else => result.displaced.is_empty() and result.faults.is_empty()
    }
  }

  if view is :draft and @drafts.get(well) is some(draft) { return draft.marks }
  @state.new_draft(@owner, well).marks
}

fn Reader.chart(self, well: Name, view: View) -> Chart {
  spec committed = @state.last_commit(@owner, well)
  claim succeeds == (@state.has_well(@owner, well) and (view is :draft or committed is not none))
  claim if succeeds {
    match view {
      :committed => identical(committed?.chart, some(result))
      :draft => @state.is_chart_of(@owner, well, @marks(well, :draft), result)
    }
  }

  match view {
    :committed => @state.committed_chart(@owner, well)
    :draft => {
      total_depth = @state.well(@owner, well).total_depth
      Chart(@state.finds_in(@owner, well), @marks(well, :draft), total_depth)
    }
  }
}

fn stretch_at(chart: Chart, depth: Depth) -> read Stretch {
  chart.stretch_at(depth) else fail Rejection(:bad, "the well ends at {chart.total_depth}")
}

pub fn Reader.age(self, well: Name, depth: Depth, view: View) -> Text {
  chart = @chart(well, view)
  stretch = stretch_at(chart, depth)
  "{window_text(stretch.window_at(depth))} {status_text(stretch)}"
}

// Returns the rows of a new cursor.
pub fn Reader.rows(self, listing: Listing) -> List<Text> {
  match listing {
    :species => @state.all_species(@owner)
      .map(((name, range)) => "{name} {age_text(range.youngest)} {age_text(range.oldest)}")
    :wells => @state.all_wells(@owner).map(((name, well)) => {
      committed = "{@state.revision(@owner, name)} {@state.committed_find_count(@owner, name)}"
      "{name} {well.total_depth} {well.find_count} {committed}"
    })
    :samples(well) => @state.samples_in(@owner, well).map(((name, sample)) => {
      var row = "{name} {sample.depth} {sample.kind.name}"
      for species in sample.species { row.add(" {species}") }
      row
    })
    :marks(well, view) => mark_rows(@marks(well, view))
    :profile(well, view) => @chart(well, view).stretches.flat_map(stretch => profile_rows(stretch))
    :contradictions(some(well)) => @contradiction_rows(well)
    :contradictions(none) => @rows_from_each_well(well => @contradiction_rows(well))
  }
}

fn Reader.rows_from_each_well(self, rows_in: fn(Name) -> List<Text> fails Rejection) -> List<Text> {
  var rows = List<Text>()
  for (well, _) in @state.all_wells(@owner) {
    rows.append(rows_in(well))
    cursors.check_row_count(rows.size)
  }

  rows
}

fn Reader.contradiction_rows(self, well: Name) -> List<Text> {
  total_depth = @state.well(@owner, well).total_depth
  charts.contradictions(@state.finds_in(@owner, well), @marks(well, :draft), total_depth)
    .map(each => "{well} {contradiction_text(each)}")
}

// Returns the ages that a span could have, and the rows for the intervals in the other wells that
// could share one of them.
pub fn Reader.search(self, well: Name, span: Span, view: View) -> (Text, List<Text>) {
  chart = @chart(well, view)
  stretch = stretch_at(chart, span.base)
  if span.top < stretch.span.top {
    fail Rejection(:bad, "that crosses the fault at {stretch.span.top}")
  }

  stretch.check_consistent()

  wanted = stretch.window_over(span)
  rows =
    @rows_from_each_well(other => if other == well { [] } else { @match_rows(other, wanted, view) })
  (window_text(wanted), rows)
}

// Rock that can't be dated gets a row too, so that it isn't taken to have been ruled out.
fn Reader.match_rows(self, well: Name, wanted: Window, view: View) -> List<Text> {
  if view is :committed and @state.revision(@owner, well) == 0 { return ["uncommitted {well}"] }

  chart = @chart(well, view)
  var rows = List<Text>()
  for stretch in chart.stretches {
    if not stretch.is_consistent() {
      rows.push("contradictory {well} {span_text(stretch.span)}")
    } else if stretch.matching_span(wanted) is some(span) {
      rows.push("match {well} {span_text(span)} {window_text(stretch.window_over(span))}")
    }
  }

  // The well may have been deepened since it was committed.
  total_depth = @state.well(@owner, well).total_depth
  if chart.total_depth < total_depth {
    rows.push("uncommitted {well} {chart.total_depth + fossils.depth_step} {total_depth}")
  }

  rows
}

// ## Wording

fn mark_rows(marks: Marks) -> List<Text> {
  marks.faults.keys().sorted().map(depth => "fault {depth}")
    + marks.displaced.keys().sorted().map(find => "displaced {find.sample} {find.species}")
}

fn profile_rows(stretch: Stretch) -> List<Text> {
  var rows: List<Text> = ["stretch {span_text(stretch.span)} {status_text(stretch)}"]
  for span in stretch.intervals() {
    rows.push("interval {span_text(span)} {window_text(stretch.window_at(span.top))}")
  }

  rows
}

fn span_text(span: Span) -> Text { "{span.top} {span.base}" }

fn contradiction_text(contradiction: Contradiction) -> Text {
  Contradiction { upper, lower } = contradiction
  "{upper.depth} {min_text(upper)} {lower.depth} {max_text(lower)}"
}

fn status_text(stretch: Stretch) -> Str {
  if stretch.is_consistent() { "consistent" } else { "contradictory" }
}

fn window_text(window: Window) -> Text {
  min = window.min.map(find => min_text(find)) else "-"
  max = window.max.map(find => max_text(find)) else "-"
  "{min} {max}"
}

fn min_text(find: Find) -> Text {
  "{age_text(find.range.youngest)}:{find.sample}:{find.species}"
}

fn max_text(find: Find) -> Text { "{age_text(find.range.oldest)}:{find.sample}:{find.species}" }

fn age_text(age: Age) -> Text { age.text().without_trailing_zeros() }
