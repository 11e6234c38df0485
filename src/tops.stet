// A species' top is its highest find in a stretch. That's seldom one that fell down the hole, so
// it's the find to pick.
part tops_promises

import ./charts { Chart }
import ./fossils { Depth, Find, Name, Span }
import ./marks { FindId, Marks }
import ./promises { evidence_at, is_displaced, is_picked, is_unfaulted }
import ./stretches { has_contradiction, Stretch }

// A top has the first of these that fits.
pub type TopState =
  | core    // It's in a core.
  | picked  // It has been picked.
  | clash   // The rock at its depth is too old for it.
  | above   // Its species is in a higher stretch too, so it may have fallen across a fault.
  | open

pub data Top { find: Find, state: TopState }

// Returns the tops of every stretch, by depth and then by species.
pub fn tops_of(finds: [Find], marks: Marks, total_depth: Depth) -> List<Top> {
  claim every top in result { is_right(top, finds, marks) }
  claim every find in finds {
    if find.depth <= total_depth and not is_displaced(marks, find) {
      has_top_for(result, find, marks)
    }
  }

  chart = Chart(finds, marks, total_depth)
  in_place = finds.filter(find => not marks.displaced.has(FindId.of(find)))
  highest_in_well = highest_by_species(in_place)
  tops = chart.stretches.flat_map(stretch => tops_in(stretch, in_place, marks, highest_in_well))
  prove every stretch in chart.stretches {
    every top in tops_in(stretch, in_place, marks, highest_in_well) { is_right(top, finds, marks) }
  } by {
    state_is_right(top.find, stretch, chart, finds, marks)
  }

  prove every find in in_place {
    if find.depth <= total_depth { has_top_for(tops, find, marks) }
  } by {
    prove if find.depth <= total_depth { chart.reaches(find.depth) }
    if chart.stretch_at(find.depth) is some(stretch) {
      spec found = tops_in(stretch, in_place, marks, highest_in_well)
      prove has_top_for(found, find, marks)
      prove every top in found { tops.has(top) }
    }
  }

  tops.sorted_by(top => (top.find.depth, top.find.species[..]))
}

fn tops_in(
  stretch: Stretch,
  in_place: [Find],
  marks: Marks,
  highest_in_well: Map<Name, Find>,
) -> List<Top> {
  claim every find in in_place {
    if stretch.span.has(find.depth) {
      any top in result {
        top.find.species == find.species and stretch.span.has(top.find.depth)
      }
    }
  }

  highest_by_species(in_place.filter(find => stretch.span.has(find.depth)))
    .values()
    .map(find => Top { find, state: state_of(find, stretch, marks, highest_in_well) })
}

fn highest_by_species(finds: [Find]) -> Map<Name, Find> {
  claim every species, find in result { finds.has(find) and find.species == species }
  claim every find in finds {
    result.get(find.species) is some(it) and is_as_high(it, find)
  }

  var highest = Map<Name, Find>()
  for find in finds {
    if highest.get(find.species) is some(so_far) and not comes_before(find, so_far) { continue }
    highest[find.species] = find
  }

  highest
}

// At one depth a core comes first, and then the first sample by name.
fn comes_before(a: Find, b: Find) -> Bool {
  claim result == not is_as_high(b, a)

  (a.depth, a.kind is :cuttings, a.sample[..]) < (b.depth, b.kind is :cuttings, b.sample[..])
}

fn state_of(
  top: Find,
  stretch: Stretch,
  marks: Marks,
  highest_in_well: Map<Name, Find>,
) -> TopState {
  if top.kind is :core { return :core }
  if marks.picked.has(FindId.of(top)) { return :picked }
  if stretch.window_at(top.depth).min is some(min) and min.range.youngest >= top.range.oldest {
    return :clash
  }

  if highest_in_well.get(top.species) is some(it) and it.depth < stretch.span.top { return :above }
  :open
}

// ## Picking them all

// How many tops were picked, and how many were left for being `clash` or `above`.
pub data Tally { picked: Size = 0, passed_over: Size = 0 }

// Picks the open tops in the span.
pub fn pick_open(edit marks: Marks, tops: [Top], span: Span) -> Tally {
  claim if succeeds { adds_open_tops(old marks, marks, tops, span) }
  claim if succeeds {
    result.picked == tops.count(top => span.has(top.find.depth) and top.state is :open)
      and result.passed_over
        == tops.count(top => span.has(top.find.depth) and top.state is :clash | :above)
  }

  claim if fails {
    any top in tops { is_displaced(old marks, top.find) }
  }

  var tally = Tally {}
  for at, top in tops {
    invariant adds_open_tops(old marks, marks, tops[..at], span)

    if not span.has(top.find.depth) { continue }
    match top.state {
      :open => {
        marks.apply(:pick(FindId.of(top.find)))
        tally.picked += 1
      }
      :clash | :above => tally.passed_over += 1
      :core | :picked => {}
    }
  }

  tally
}
