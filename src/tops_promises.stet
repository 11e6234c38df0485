// What a top is, and what picking the open ones does, in terms of a well's finds and marks. Nothing
// here runs.
part of tops

// Whether it's a find of the species that isn't displaced.
spec fn is_of_species(find: Find, species: Name, marks: Marks) -> Bool {
  find.species == species and not is_displaced(marks, find)
}

spec fn is_as_high(a: Find, b: Find) -> Bool {
  if a.depth != b.depth { return a.depth < b.depth }
  if a.kind != b.kind { return a.kind is :core }
  a.sample <= b.sample
}

// Whether the find isn't displaced, and is its species' highest such find between two faults.
spec fn is_top(find: Find, finds: [Find], marks: Marks) -> Bool {
  finds.has(find) and not is_displaced(marks, find) and every other in finds {
    if is_of_species(other, find.species, marks) and is_unfaulted(marks, other.depth, find.depth) {
      is_as_high(find, other)
    }
  }
}

spec fn clashes(top: Find, finds: [Find], marks: Marks) -> Bool {
  any find in finds {
    not is_displaced(marks, find)
      and is_unfaulted(marks, find.depth, top.depth)
      and find.depth <= top.depth
      and find.range.youngest >= top.range.oldest
  }
}

spec fn is_in_higher_stretch(top: Find, finds: [Find], marks: Marks) -> Bool {
  any find in finds {
    is_of_species(find, top.species, marks)
      and find.depth < top.depth
      and not is_unfaulted(marks, find.depth, top.depth)
  }
}

spec fn right_state(top: Find, finds: [Find], marks: Marks) -> TopState {
  if top.kind is :core { return :core }
  if is_picked(marks, top) { return :picked }
  if clashes(top, finds, marks) { return :clash }
  if is_in_higher_stretch(top, finds, marks) { :above } else { :open }
}

pub spec fn is_right(top: Top, finds: [Find], marks: Marks) -> Bool {
  is_top(top.find, finds, marks) and top.state == right_state(top.find, finds, marks)
}

// Whether there's a top of the find's species in its stretch.
pub spec fn has_top_for(tops: [Top], find: Find, marks: Marks) -> Bool {
  any top in tops {
    top.find.species == find.species and is_unfaulted(marks, top.find.depth, find.depth)
  }
}

proof fn state_is_right(top: Find, stretch: Stretch, chart: Chart, finds: [Find], marks: Marks) {
  require chart.is_made_from(finds, marks), chart.stretches.has(stretch)
  require stretch.span.has(top.depth)

  spec in_place = finds.filter(find => not marks.displaced.has(FindId.of(find)))
  claim if highest_by_species(in_place) returns highest {
    state_of(top, stretch, marks, highest) == right_state(top, finds, marks)
  }

  stretch.gives_tightest_bounds(marks.evidence(finds), top.depth)
  prove (stretch.window_at(top.depth).min is some(min) and min.range.youngest >= top.range.oldest)
    == clashes(top, finds, marks)
}

// ## Picking them all

// Whether the only change is that each open top in the span is picked.
pub spec fn adds_open_tops(before: Marks, after: Marks, tops: [Top], span: Span) -> Bool {
  identical(after.displaced, before.displaced)
    and identical(after.faults, before.faults)
    and every id: FindId {
      after.picked.has(id)
        == (before.picked.has(id) or any top in tops {
          top.state is :open and span.has(top.find.depth) and FindId.of(top.find) == id
        })
    }
}

// Whether each stretch that's consistent under the first marks still is under the second.
pub spec fn stays_consistent(finds: [Find], before: Marks, after: Marks) -> Bool {
  every depth: Depth {
    if has_contradiction(evidence_at(depth, finds, after)) {
      has_contradiction(evidence_at(depth, finds, before))
    }
  }
}

// A pick moves no minimum, and an open top's oldest age is beyond the minimum at its depth.
pub proof fn open_tops_contradict_nothing(
  finds: [Find],
  before: Marks,
  after: Marks,
  tops: [Top],
  span: Span,
) {
  require adds_open_tops(before, after, tops, span)
  require every top in tops { is_right(top, finds, before) }
  require every a in finds {
    every b in finds {
      if a.sample == b.sample and a.species == b.species { a == b }
    }
  }

  claim stays_consistent(finds, before, after)

  prove every find in finds {
    if is_picked(after, find) and not is_picked(before, find) { not clashes(find, finds, before) }
  }
}
