// Proves that no query's answer or refusal depends on another specialist's rows. Nothing here runs.
part of queries

// Whether they're the same session, on States that differ only in other specialists' rows.
pub spec fn Reader.is_twin_of(self, other: Reader) -> Bool {
  @owner == other.owner
    and identical(@drafts, other.drafts)
    and @state.has_same_work(other.state, @owner)
}

pub fn ages_are_private(a: Reader, b: Reader, well: Name, depth: Depth, view: View) -> Bool
    fails nothing {
  proved require a.is_twin_of(b)
  claim result

  proof charts_agree(a, b, well, view)
  outcome(() => a.age(well, depth, view)) == outcome(() => b.age(well, depth, view))
}

pub fn listings_are_private(a: Reader, b: Reader, listing: Listing) -> Bool fails nothing {
  proved require a.is_twin_of(b)
  claim result

  match listing {
    :species => {
      proof state.species_are_private(a.state, b.state, a.owner)
    }
    :wells => {
      proof state.wells_are_private(a.state, b.state, a.owner)
    }
    :samples(well) => {
      proof state.samples_are_private(a.state, b.state, a.owner, well)
    }
    :marks(_, _) => {}
    :tops(well) => {
      proof state.finds_are_private(a.state, b.state, a.owner, well)
    }
    :profile(well, view) => {
      proof charts_agree(a, b, well, view)
    }
    :contradictions(some(name)) => if outcome(() => a.state.well(a.owner, name))
        is :answered(well) {
      proof contradictions_agree(a, b, name, well)
    }
    :contradictions(none) => {
      proof state.wells_are_private(a.state, b.state, a.owner)
      wells = a.state.all_wells(a.owner)
      proof all_contradictions_agree(a, b, wells)
      proof all_contradictions_agree(b, a, wells)
      rows = (
        outcome(() => a.all_contradiction_rows(wells)),
        outcome(() => b.all_contradiction_rows(wells)),
      )
      prove identical(rows.0, rows.1)
    }
  }

  (in_a, in_b) = (outcome(() => a.rows(listing)), outcome(() => b.rows(listing)))
  prove if listing is :species { in_a == in_b }
  prove if listing is :samples(_) { in_a == in_b }
  prove if listing is :marks(_, _) { in_a == in_b }
  prove if listing is :tops(_) { in_a == in_b }
  prove if listing is :profile(_, _) { in_a == in_b }
  prove if listing is :contradictions(some(_)) { in_a == in_b }
  prove if listing is :contradictions(none) { in_a == in_b }
  prove if listing is :wells { in_a == in_b }
  in_a == in_b
}

pub fn searches_are_private(a: Reader, b: Reader, well: Name, span: Span, view: View) -> Bool
    fails nothing {
  proved require a.is_twin_of(b)
  claim result

  proof charts_agree(a, b, well, view)
  proof outdated.outdating_is_private(a.state, b.state, a.owner, well)
  windows =
    (outcome(() => a.window_over(well, span, view)), outcome(() => b.window_over(well, span, view)))
  prove identical(windows.0, windows.1)
  if windows.0 is :answered(wanted) {
    wells = a.state.all_wells(a.owner).filter(((name, _)) => name != well)
    proof state.wells_are_private(a.state, b.state, a.owner)
    proof hit_lists_agree(a, b, wells, wanted, view)
    proof all_hits_agree(a, b, wells, wanted, view)
    proof all_hits_agree(b, a, wells, wanted, view)
    (in_a, in_b) = (
      outcome(() => a.search_wells(wells, wanted, view)),
      outcome(() => b.search_wells(wells, wanted, view)),
    )
    prove identical(in_a, in_b)
    (of_a, of_b) = (
      outcome(() => a.search_other_wells(well, wanted, view)),
      outcome(() => b.search_other_wells(well, wanted, view)),
    )
    prove identical(of_a, of_b)
  }

  outcome(() => a.search(well, span, view)) == outcome(() => b.search(well, span, view))
}

// ## Lemmas

proof fn charts_agree(a: Reader, b: Reader, name: Name, view: View) {
  require a.is_twin_of(b)

  claim every well: Well {
    if a.chart_of(name, well, view) returns x and b.chart_of(name, well, view) returns y {
      identical(x, y)
    }
  }

  state.finds_are_private(a.state, b.state, a.owner, name)
}

proof fn hits_agree(a: Reader, b: Reader, name: Name, well: Well, wanted: Window, view: View) {
  require a.is_twin_of(b)

  claim if a.search_well(name, well, wanted, view) returns x
      and b.search_well(name, well, wanted, view) returns y {
    identical(x, y)
  }

  outdated.outdating_is_private(a.state, b.state, a.owner, name)
}

proof fn contradictions_agree(a: Reader, b: Reader, name: Name, well: Well) {
  require a.is_twin_of(b)

  claim if a.contradiction_rows(name, well) returns x
      and b.contradiction_rows(name, well) returns y {
    identical(x, y)
  }

  state.finds_are_private(a.state, b.state, a.owner, name)
}

// One run may stop early for having too many rows. Then the other has at least as many.
proof fn all_contradictions_agree(a: Reader, b: Reader, wells: [(Name, Well)]) {
  require a.is_twin_of(b)

  claim every n in 0..=wells.size {
    if a.unlimited_contradictions(wells[..n]) is some(first)
        and b.unlimited_contradictions(wells) is some(all) {
      first.is_prefix_of(all)
    }
  } by {
    prove every (name, well) in wells[..n] {
      identical(a.contradiction_rows(name, well), b.contradiction_rows(name, well))
    } by {
      contradictions_agree(a, b, name, well)
    }

    flat_map_same(
      wells[..n],
      ((name, well)) => a.contradiction_rows(name, well),
      wells[..n],
      ((name, well)) => b.contradiction_rows(name, well),
    )
  }
}

proof fn hit_lists_agree(a: Reader, b: Reader, wells: [(Name, Well)], wanted: Window, view: View) {
  require a.is_twin_of(b)

  claim if a.unlimited_hits(wells, wanted, view) is some(x)
      and b.unlimited_hits(wells, wanted, view) is some(y) {
    identical(x, y)
  } by {
    prove every (name, well) in wells {
      identical(a.search_well(name, well, wanted, view), b.search_well(name, well, wanted, view))
    } by {
      hits_agree(a, b, name, well, wanted, view)
    }
  }
}

proof fn all_hits_agree(a: Reader, b: Reader, wells: [(Name, Well)], wanted: Window, view: View) {
  require a.is_twin_of(b)

  claim every n in 0..=wells.size {
    if a.unlimited_hits(wells[..n], wanted, view) is some(first)
        and b.unlimited_hits(wells, wanted, view) is some(all) {
      first.is_prefix_of(all)
    }
  } by {
    hit_lists_agree(a, b, wells[..n], wanted, view)
  }
}
