// A species' top is its highest find in a stretch. That's seldom one that fell down the hole, so
// it's the find to pick.
import ./charts { Chart }
import ./fossils { Depth, Find, Name, Span }
import ./marks { FindId, Marks }
import ./stretches { Stretch }

// A top has the first of these that fits.
pub type TopState =
  | core    // It's in a core.
  | picked  // It has been picked.
  | clash   // The rock at its depth is too old for it.
  | above   // Its species is in a higher stretch too, so it may have fallen across a fault.
  | open

pub data Top { find: Find, state: TopState }

// Returns the tops of every stretch, by depth and then by species.
pub fn tops_of(finds: [Find], marks: Marks, total_depth: Depth) -> List<Top> {
  in_place = finds.filter(find => not marks.displaced.has(FindId.of(find)))
  highest_in_well = highest_by_species(in_place)
  Chart(finds, marks, total_depth).stretches
    .flat_map(stretch => {
      highest_by_species(in_place.filter(find => stretch.span.has(find.depth)))
        .map((_, find) => Top { find, state: state_of(find, stretch, marks, highest_in_well) })
    })
    .sorted_by(top => (top.find.depth, top.find.species[..]))
}

fn highest_by_species(finds: [Find]) -> Map<Name, Find> {
  var highest = Map<Name, Find>()
  for find in finds {
    if highest.get(find.species) is some(so_far) and not comes_before(find, so_far) { continue }
    highest[find.species] = find
  }

  highest
}

// At one depth a core comes first, and then the first sample by name.
fn comes_before(a: Find, b: Find) -> Bool {
  (a.depth, a.kind is :cuttings, a.sample[..]) < (b.depth, b.kind is :cuttings, b.sample[..])
}

fn state_of(
  top: Find,
  stretch: Stretch,
  marks: Marks,
  highest_in_well: Map<Name, Find>,
) -> TopState {
  if top.kind is :core { return :core }
  if marks.picked.has(FindId.of(top)) { return :picked }
  if stretch.window_at(top.depth).min is some(min) and min.range.youngest >= top.range.oldest {
    return :clash
  }

  if highest_in_well.get(top.species) is some(it) and it.depth < stretch.span.top { return :above }
  :open
}

// ## Picking them all

// How many tops were picked, and how many were left for being `clash` or `above`.
pub data Tally { picked: Size = 0, passed_over: Size = 0 }

// Picks the open tops in the span.
pub fn pick_open(edit marks: Marks, tops: [Top], span: Span) -> Tally {
  var tally = Tally {}
  for top in tops {
    if not span.has(top.find.depth) { continue }
    match top.state {
      :open => {
        marks.apply(:pick(FindId.of(top.find)))
        tally.picked += 1
      }
      :clash | :above => tally.passed_over += 1
      :core | :picked => {}
    }
  }

  tally
}
