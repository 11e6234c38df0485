// The requests that change a draft: the marks, PICKTOPS and MERGE. Each returns a new draft for the
// session to keep, so one that's refused or stopped changes nothing. Nothing here waits.
part marking_privacy

import ./drafts { Draft }
import ./fossils { Name, Span }
import ./marks { Mark, prevents_merge }
import ./queries { Reader }
import ./rejection { outcome, Rejection }
import ./state
import ./tops { adds_open_tops, pick_open, stays_consistent, Tally }

// Returns the session's draft of the well as it would be after the mark.
pub fn with_mark(reader: Reader, well: Name, mark: Mark) -> Frozen<Draft> {
  claim if succeeds { result.marks().follows(reader.marks(well), mark) }

  reader.state.check_mark(reader.owner, well, mark)
  var draft = reader.draft(well)
  draft.apply(mark)
  Frozen.of(draft)
}

// Returns the session's draft of the well as it would be with the span's open tops picked. A new
// draft starts from the commit whose marks gave those tops, even if there's a later one by now.
pub fn with_tops_picked(reader: Reader, well: Name, span: Span) -> (Frozen<Draft>, Tally) {
  claim succeeds
    == (reader.state.loaded_well(reader.owner, well) is some(it) and span.base <= it.total_depth)
  claim if succeeds {
    adds_open_tops(reader.marks(well), result.0.marks(), reader.tops(well), span)
  }

  claim if succeeds {
    stays_consistent(
      reader.state.finds_in(reader.owner, well),
      reader.marks(well),
      result.0.marks(),
    )
  }

  claim if succeeds {
    result.0.base_revision
      == (reader.drafts.get(well)?.base_revision
        else reader.state.last_revision(reader.owner, well))
  }

  claim if succeeds {
    match reader.drafts.get(well) {
      some(was) => identical(result.0.base_marks, was.base_marks)
      none => reader.state.is_up_to_date(reader.owner, well, result.0)
    }
  }

  reader.state.well(reader.owner, well).check_reaches(span.base)
  listed = reader.tops(well)
  var marks = reader.marks(well)
  tally = pick_open(edit marks, listed, span)
  proof tops.open_tops_contradict_nothing(
    reader.state.finds_in(reader.owner, well),
    reader.marks(well),
    marks,
    listed,
    span,
  )
  (Frozen.of(reader.draft(well).with_marks(marks)), tally)
}

// Returns the well's latest revision, and the session's draft as it would be if it were carried
// over to that commit. There's no draft if the session has none, or already starts from there.
pub fn merged(reader: Reader, well: Name) -> (Size, Frozen<Draft>?) {
  claim if succeeds { result.0 == reader.state.last_revision(reader.owner, well) }

  claim if succeeds {
    if reader.drafts.get(well) is some(was) and was.base_revision != result.0 {
      result.1 is some(now)
        and reader.state.is_up_to_date(reader.owner, well, now)
        and now.marks().is_merge_of(was.base_marks, was.marks(), now.base_marks)
    } else {
      result.1 is none
    }
  }

  claim if reader.state.loaded_well(reader.owner, well) is none {
    fails Rejection { code: :missing, .. }
  } else if fails refusal {
    reader.drafts.get(well) is some(was)
      and prevents_merge(
        refusal.code,
        was.base_marks,
        was.marks(),
        reader.state.committed_marks(reader.owner, well),
      )
  }

  _ = reader.state.well(reader.owner, well)
  revision = reader.state.revision(reader.owner, well)
  draft = reader.drafts.get(well) else return (revision, none)
  if draft.base_revision == revision { return (revision, none) }

  (
    revision,
    Frozen.of(draft.merged_onto(revision, reader.state.committed_marks(reader.owner, well))),
  )
}
