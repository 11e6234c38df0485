// The requests that only read, and the wording of their answers. Nothing here waits.
part queries_privacy

import ./charts { Chart }
import ./cursors { max_unread_rows, too_many_rows }
import ./drafts { Draft }
import ./fossils { Age, Depth, Find, Name, Sample, Span }
import ./marks { Marks }
import ./outdated { is_contradicted, is_upheld, why_outdated }
import ./protocol { Listing, View }
import ./rejection { outcome, Rejection }
import ./searches { Hit, rules_out }
import ./state { Specialist, State, Well }
import ./stretches { Contradiction, Stretch, Window }
import ./tops { Top, tops_of }

// All that one session can see.
pub data Reader { state: Frozen<State>, owner: Specialist, drafts: read Map<Name, Frozen<Draft>> }

pub fn Reader.marks(self, well: Name) -> Marks {
  claim match (@drafts.get(well), @state.last_commit(@owner, well)) {
    (some(draft), _) => identical(result, draft.marks())
    (_, some(committed)) => identical(result, committed.marks)
    else => result.is_empty()
  }

  @draft(well).marks()
}

// Returns a new draft if the session isn't marking the well.
pub fn Reader.draft(self, well: Name) -> Draft {
  @drafts.get(well)?.value else @state.new_draft(@owner, well)
}

// Returns none for a commit that was never made.
fn Reader.chart_of(self, name: Name, well: Well, view: View) -> Chart? {
  claim match view {
    :committed => identical(result, @state.last_commit(@owner, name)?.chart)
    :draft => if @state.loaded_well(@owner, name) == well {
      result is some(chart) and @state.is_chart_of(@owner, name, @marks(name), chart)
    }
  }

  match view {
    :committed => @state.committed_chart(@owner, name)
    :draft => Chart(@state.finds_in(@owner, name), @marks(name), well.total_depth)
  }
}

fn Reader.chart(self, well: Name, view: View) -> Chart {
  claim if @state.loaded_well(@owner, well) is some(it)
      and @chart_of(well, it, view) is some(chart) {
    succeeds and identical(result, chart)
  } else {
    fails
  }

  @chart_of(well, @state.well(@owner, well), view) else fail never_committed(well)
}

fn never_committed(well: Name) -> Rejection {
  Rejection(:missing, "{well} has never been committed")
}

fn stretch_at(chart: Chart, depth: Depth, view: View) -> read Stretch {
  chart.stretch_at(depth) else fail Rejection(:bad, match view {
    :draft => "the well ends at {chart.total_depth}"
    :committed => "the last commit ends at {chart.total_depth}"
  })
}

pub fn Reader.age(self, well: Name, depth: Depth, view: View) -> Text {
  chart = @chart(well, view)
  stretch = stretch_at(chart, depth, view)
  "{window_text(stretch.window_at(depth))} {status_text(stretch)}"
}

// ## Listings

// Returns the rows of a new cursor.
pub fn Reader.rows(self, listing: Listing) -> List<Text> {
  claim if succeeds and listing is :tops(well) { result == @tops(well).map(top => top_text(top)) }
  claim if succeeds and listing is :marks(well, view) { result == @list_marks(well, view) }

  match listing {
    :species => @state.all_species(@owner)
      .map(((name, range)) => "{name} {age_text(range.youngest)} {age_text(range.oldest)}")
    :wells => @state.all_wells(@owner).map(((name, well)) => {
      committed = "{@state.revision(@owner, name)} {@state.committed_find_count(@owner, name)}"
      "{name} {well.total_depth} {well.find_count} {committed}"
    })
    :samples(well) => {
      _ = @state.well(@owner, well)
      @state.samples_in(@owner, well).map(((name, sample)) => sample_text(name, sample))
    }
    :marks(well, view) => @list_marks(well, view)
    :tops(well) => @tops(well).map(top => top_text(top))
    :profile(well, view) => @chart(well, view).stretches.flat_map(stretch => profile_rows(stretch))
    :contradictions(some(well)) => @contradiction_rows(well, @state.well(@owner, well))
    :contradictions(none) => @all_contradiction_rows(@state.all_wells(@owner))
  }
}

fn Reader.list_marks(self, well: Name, view: View) -> List<Text> {
  // The committed view has the last commit's marks, whatever the session's draft.
  claim match (@state.loaded_well(@owner, well), view, @state.last_commit(@owner, well)) {
    (some(_), :committed, some(commit)) => succeeds and result == mark_rows(commit.marks)
    (some(_), :draft, _) => succeeds and result == mark_rows(@marks(well))
    else => fails Rejection { code: :missing, .. }
  }

  _ = @state.well(@owner, well)
  if view is :draft { return mark_rows(@marks(well)) }
  mark_rows(@state.read_commit(@owner, well, it => it.marks) else fail never_committed(well))
}

pub fn Reader.tops(self, well: Name) -> List<Top> {
  claim succeeds == (@state.loaded_well(@owner, well) is not none)
  claim if succeeds {
    @state.loaded_well(@owner, well) is some(it)
      and identical(result, tops_of(@state.finds_in(@owner, well), @marks(well), it.total_depth))
  }

  total_depth = @state.well(@owner, well).total_depth
  tops_of(@state.finds_in(@owner, well), @marks(well), total_depth)
}

fn Reader.all_contradiction_rows(self, wells: [(Name, Well)]) -> List<Text> {
  claim if succeeds {
    identical(@unlimited_contradictions(wells), some(result)) and result.size <= max_unread_rows
  }

  claim if fails refusal {
    refusal == too_many_rows() and any n in 0..=wells.size {
      @unlimited_contradictions(wells[..n]) is some(first) and first.size > max_unread_rows
    }
  }

  var rows = List<Text>()
  for at, (name, well) in wells {
    rows.append(@contradiction_rows(name, well))
    prove identical(@unlimited_contradictions(wells[..at + 1]), some(rows))
    cursors.check_row_count(rows.size)
  }

  rows
}

// Each well's rows in turn, however many there are, or none if working them out would panic.
spec fn Reader.unlimited_contradictions(self, wells: [(Name, Well)]) -> List<Text>? {
  if not every (name, well) in wells { @contradiction_rows(name, well) returns _ } { return none }
  wells.flat_map(((name, well)) => @contradiction_rows(name, well))
}

fn Reader.contradiction_rows(self, name: Name, well: Well) -> List<Text> {
  charts.contradictions(@state.finds_in(@owner, name), @marks(name), well.total_depth)
    .map(each => "{name} {contradiction_text(each)}")
}

// ## Searches

// Returns the ages that a span could have, and the rows for the intervals in the other wells that
// could share one of them.
pub fn Reader.search(self, well: Name, span: Span, view: View) -> (Text, List<Text>) {
  claim if succeeds {
    @window_over(well, span, view) returns ages
      and @search_other_wells(well, ages, view) returns hits
      and result.1 == hits.map(((other, hit)) => hit_text(other, hit))
  }

  wanted = @window_over(well, span, view)
  (
    window_text(wanted),
    @search_other_wells(well, wanted, view).map(((other, hit)) => hit_text(other, hit)),
  )
}

fn Reader.window_over(self, well: Name, span: Span, view: View) -> Window {
  claim if succeeds { is_upheld(@state, @owner, result) }
  claim if succeeds and view is :committed and @state.is_valid() {
    not is_contradicted(@state, @owner, well)
  }

  claim if succeeds {
    any stretch in @chart(well, view).stretches {
      stretch.span.has(span.top)
        and stretch.span.has(span.base)
        and stretch.is_consistent()
        and result == stretch.window_over(span)
    }
  }

  chart = @chart(well, view)
  stretch = stretch_at(chart, span.base, view)
  if span.top < stretch.span.top {
    fail Rejection(:bad, "that crosses the fault at {stretch.span.top}")
  }

  proof if view is :draft {
    outdated.new_chart_is_upheld(@state, @owner, well, @marks(well), chart)
  }

  if view is :committed and why_outdated(@state, @owner, well) is some(reason) {
    fail Rejection(:outdated, reason)
  }

  stretch.check_consistent()
  stretch.window_over(span)
}

fn Reader.search_other_wells(self, source: Name, wanted: Window, view: View) -> List<(Name, Hit)> {
  // No depth that could match is left out.
  claim if succeeds and @state.is_valid() {
    every name: Name {
      every depth: Depth {
        if name != source and @must_list(name, depth, wanted, view) { lists(result, name, depth) }
      }
    }
  }

  // Each hit is one of another well's.
  claim if succeeds {
    every (name, hit) in result {
      name != source
        and @state.loaded_well(@owner, name) is some(it)
        and @search_well(name, it, wanted, view).has((name, hit))
    }
  }

  @search_wells(@state.all_wells(@owner).filter(((name, _)) => name != source), wanted, view)
}

// Fails as soon as there are more hits than a session's cursors can hold.
fn Reader.search_wells(
  self,
  wells: [(Name, Well)],
  wanted: Window,
  view: View,
) -> List<(Name, Hit)> {
  claim if succeeds {
    identical(@unlimited_hits(wells, wanted, view), some(result)) and result.size <= max_unread_rows
  }

  claim if fails refusal {
    refusal == too_many_rows() and any n in 0..=wells.size {
      @unlimited_hits(wells[..n], wanted, view) is some(first) and first.size > max_unread_rows
    }
  }

  var hits = List<(Name, Hit)>()
  for at, (name, well) in wells {
    // The hits so far are those of the wells that have been searched, and they fit in a cursor.
    invariant identical(@unlimited_hits(wells[..at], wanted, view), some(hits))
      and hits.size <= max_unread_rows

    hits.append(@search_well(name, well, wanted, view))
    prove identical(@unlimited_hits(wells[..at + 1], wanted, view), some(hits))
    cursors.check_row_count(hits.size)
  }

  hits
}

// Each well's hits in turn, however many there are, or none if working them out would panic.
spec fn Reader.unlimited_hits(
  self,
  wells: [(Name, Well)],
  wanted: Window,
  view: View,
) -> List<(Name, Hit)>? {
  if not every (name, well) in wells { @search_well(name, well, wanted, view) returns _ } {
    return none
  }

  wells.flat_map(((name, well)) => @search_well(name, well, wanted, view))
}

spec fn lists(hits: [(Name, Hit)], well: Name, depth: Depth) -> Bool {
  any (name, hit) in hits { name == well and hit.covers(depth) }
}

// Whether the well has rock at that depth, and nothing shows it to be too young or too old. A bound
// shows nothing unless its species' range still upholds it, and nor does a contradicted commit.
spec fn Reader.must_list(self, name: Name, depth: Depth, wanted: Window, view: View) -> Bool {
  is_contradicted_commit = view is :committed and is_contradicted(@state, @owner, name)
  @state.loaded_well(@owner, name) is some(well)
    and depth <= well.total_depth
    and if not is_contradicted_commit and @chart_of(name, well, view) is some(chart) {
      every stretch in chart.stretches {
        not (rules_out(stretch, wanted, depth)
          and is_upheld(@state, @owner, stretch.window_at(depth)))
      }
    }
}

fn Reader.search_well(
  self,
  name: Name,
  well: Well,
  wanted: Window,
  view: View,
) -> List<(Name, Hit)> {
  claim every depth: Depth {
    if @state.is_valid()
        and @state.loaded_well(@owner, name) == well
        and @must_list(name, depth, wanted, view) {
      lists(result, name, depth)
    }
  }

  chart = @chart_of(name, well, view) else return [(name, :never_committed)]
  proof if view is :draft and @state.loaded_well(@owner, name) == well {
    outdated.new_chart_is_upheld(@state, @owner, name, @marks(name), chart)
  }

  if view is :committed and why_outdated(@state, @owner, name) is not none {
    return [(name, :outdated)]
  }

  searches.search_chart(chart, well.total_depth, wanted).map(hit => (name, hit))
}

// ## Wording

fn sample_text(name: Name, sample: Sample) -> Text {
  var row = "{name} {sample.depth} {sample.kind.name}"
  for species in sample.species { row.add(" {species}") }
  row
}

fn mark_rows(marks: Marks) -> List<Text> {
  marks.faults.keys().sorted().map(depth => "fault {depth}")
    + marks.displaced.keys().sorted().map(find => "displaced {find.sample} {find.species}")
    + marks.picked.keys().sorted().map(find => "picked {find.sample} {find.species}")
}

fn top_text(top: Top) -> Text {
  "{top.find.depth} {top.find.sample} {top.find.species} {top.state.name}"
}

fn profile_rows(stretch: Stretch) -> List<Text> {
  var rows: List<Text> = ["stretch {span_text(stretch.span)} {status_text(stretch)}"]
  for span in stretch.intervals() {
    rows.push("interval {span_text(span)} {window_text(stretch.window_at(span.top))}")
  }

  rows
}

fn hit_text(well: Name, hit: Hit) -> Text {
  match hit {
    :matching(span, window) => "match {well} {span_text(span)} {window_text(window)}"
    :contradictory(span) => "contradictory {well} {span_text(span)}"
    :drilled_since(span) => "uncommitted {well} {span_text(span)}"
    :never_committed => "uncommitted {well}"
    :outdated => "outdated {well}"
  }
}

fn span_text(span: Span) -> Text { "{span.top} {span.base}" }

fn contradiction_text(contradiction: Contradiction) -> Text {
  Contradiction { upper, lower } = contradiction
  "{upper.depth} {min_text(upper)} {lower.depth} {max_text(lower)}"
}

fn status_text(stretch: Stretch) -> Str {
  if stretch.is_consistent() { "consistent" } else { "contradictory" }
}

fn window_text(window: Window) -> Text {
  min = window.min.map(find => min_text(find)) else "-"
  max = window.max.map(find => max_text(find)) else "-"
  "{min} {max}"
}

fn min_text(find: Find) -> Text {
  "{age_text(find.range.youngest)}:{find.sample}:{find.species}"
}

fn max_text(find: Find) -> Text { "{age_text(find.range.oldest)}:{find.sample}:{find.species}" }

fn age_text(age: Age) -> Text { age.text().without_trailing_zeros() }
