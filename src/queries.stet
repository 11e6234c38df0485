// The requests that only read, and the wording of their answers. Nothing here waits.
import ./fossils { Age, Depth, Find, Name, Span }
import ./protocol { Listing }
import ./state { Specialist, State }
import ./stretches { Stretch, Window }

// All that one session can see.
pub data Reader { state: Frozen<State>, owner: Specialist }

pub fn Reader.age(self, name: Name, depth: Depth) -> Text {
  well = @state.well(@owner, name)
  well.check_reaches(depth)
  stretch = Stretch(@state.finds_in(@owner, name), Span { top: 0, base: well.total_depth })
  window_text(stretch.window_at(depth))
}

// Returns the rows of a new cursor.
pub fn Reader.rows(self, listing: Listing) -> List<Text> {
  match listing {
    :species => @state.all_species(@owner)
      .map(((name, range)) => "{name} {age_text(range.youngest)} {age_text(range.oldest)}")
    :wells =>
      @state.all_wells(@owner).map(((name, well)) => "{name} {well.total_depth} {well.find_count}")
    :samples(well) => @state.samples_in(@owner, well).map(((name, sample)) => {
      var row = "{name} {sample.depth} {sample.kind.name}"
      for species in sample.species { row.add(" {species}") }
      row
    })
  }
}

// ## Wording

fn window_text(window: Window) -> Text {
  min = window.min.map(find => min_text(find)) else "-"
  max = window.max.map(find => max_text(find)) else "-"
  "{min} {max}"
}

fn min_text(find: Find) -> Text {
  "{age_text(find.range.youngest)}:{find.sample}:{find.species}"
}

fn max_text(find: Find) -> Text { "{age_text(find.range.oldest)}:{find.sample}:{find.species}" }

fn age_text(age: Age) -> Text { age.text().without_trailing_zeros() }
