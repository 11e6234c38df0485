// The stored data. Every key begins with the specialist who owns the row.
part state_rules

import server/saved_state
import server/store
import ./charts { Chart }
import ./fossils { Depth, Find, Name, Range, Sample }
import ./interpretations { Interpretation }
import ./marks { Mark, Marks }
import ./rejection { Rejection }

// Each specialist's quotas.
const max_species = 100_000
const max_wells = 1_000
const max_samples = 200_000
const max_finds = 1_000_000
const max_finds_in_well = 50_000

// The name that a token belongs to.
pub type Specialist = distinct Text

pub data Well { total_depth: Depth, find_count: Size = 0 }

// A well's marks as a session is editing them, and the revision that it started from.
pub data Draft { base_revision: Size, marks: Marks }

pub type State {
  species: store.Table<(Specialist, Name), Range> = store.Table(),
  wells: store.Table<(Specialist, Name), Well> = store.Table(),
  samples: store.Table<(Specialist, Name, Name), Sample> = store.Table(),  // by well, then by name
  interpretations: store.Table<(Specialist, Name), Interpretation> = store.Table(),
}

pub State is store.Tables

pub fn State.new() -> State { State {} }

pub const database = saved_state.Database<State>.new()

// ## Species

pub fn State.all_species(self, owner: Specialist) -> List<(Name, Range)> {
  @species.all().under(owner).map(row => (row.key().1, row.value()))
}

// Adds a species, or revises its range.
pub fn State.put_species(edit self, owner: Specialist, name: Name, range: Range) {
  if not @species.has((owner, name)) and @species.count_under(owner) >= max_species {
    fail Rejection(:full, "a specialist can have {max_species} species")
  }

  @species.put((owner, name), range)
}

// ## Wells

pub spec fn State.has_well(self, owner: Specialist, name: Name) -> Bool {
  @wells.row((owner, name)) is not none
}

pub fn State.well(self, owner: Specialist, name: Name) -> Well {
  @wells.get((owner, name)) else fail Rejection(:missing, "no well {name}")
}

pub fn State.all_wells(self, owner: Specialist) -> List<(Name, Well)> {
  @wells.all().under(owner).map(row => (row.key().1, row.value()))
}

pub fn Well.check_reaches(self, depth: Depth) {
  if depth > @total_depth { fail Rejection(:bad, "the well ends at {@total_depth}") }
}

// Adds a well, or records that it has been drilled deeper.
pub fn State.put_well(edit self, owner: Specialist, name: Name, total_depth: Depth) {
  if @wells.get((owner, name)) is some(well) {
    if total_depth < well.total_depth {
      fail Rejection(:exists, "{name} already reaches {well.total_depth}")
    }

    return @wells.put((owner, name), Well { ..well, total_depth })
  }

  if @wells.count_under(owner) >= max_wells {
    fail Rejection(:full, "a specialist can have {max_wells} wells")
  }

  @wells.insert((owner, name), Well { total_depth })
}

// ## Samples

// They're in order of depth, and then of name.
pub fn State.samples_in(self, owner: Specialist, well: Name) -> List<(Name, Sample)> {
  claim succeeds == @has_well(owner, well)
  claim if succeeds {
    every (name, sample) in result { @samples.row((owner, well, name)) == sample }
  }

  claim if succeeds {
    every name: Name {
      if @samples.row((owner, well, name)) is some(sample) { result.has((name, sample)) }
    }
  }

  _ = @well(owner, well)
  var samples =
    @samples.all().under((owner, well)).to_list().map(((key, sample)) => (key.2, sample))
  samples.sort_by(((_, sample)) => sample.depth)
  samples
}

// Whether one of the well's samples has the find, whose range is its species' as that is now.
pub spec fn State.has_find(self, owner: Specialist, well: Name, find: Find) -> Bool {
  @samples.row((owner, well, find.sample)) is some(sample)
    and sample.species.has(find.species)
    and sample.depth == find.depth
    and sample.kind == find.kind
    and @species.row((owner, find.species)) == find.range
}

// Each find has its species' range as that is now.
pub fn State.finds_in(self, owner: Specialist, well: Name) -> List<Find> {
  claim succeeds == @has_well(owner, well)
  claim if succeeds {
    every find in result { @has_find(owner, well, find) }
  }

  claim if succeeds {
    every find: Find {
      if @has_find(owner, well, find) { result.has(find) }
    }
  }

  @samples_in(owner, well).flat_map(((name, sample)) => @finds_of(owner, name, sample))
}

fn State.finds_of(self, owner: Specialist, name: Name, sample: Sample) -> List<Find> {
  sample.species.map(species => {
    range = @species.get((owner, species)) else panic("a species is never removed")
    Find { sample: name, species, depth: sample.depth, kind: sample.kind, range }
  })
}

// Loading the same sample again does nothing, so it's safe to repeat a load that was cut off.
pub fn State.add_sample(edit self, owner: Specialist, well_name: Name, name: Name, sample: Sample) {
  well = @well(owner, well_name)
  if @samples.get((owner, well_name, name)) is some(loaded) {
    if loaded == sample { return }
    fail Rejection(:exists, "{name} is already loaded, and can't be changed")
  }

  well.check_reaches(sample.depth)
  for species in sample.species {
    if not @species.has((owner, species)) { fail Rejection(:missing, "no species {species}") }
  }

  @check_room(owner, well, sample.species.size)
  @samples.insert((owner, well_name, name), sample)
  @wells.put((owner, well_name), Well { ..well, find_count: well.find_count + sample.species.size })
}

fn State.check_room(self, owner: Specialist, well: Well, new_finds: Size) {
  if well.find_count + new_finds > max_finds_in_well {
    fail Rejection(:full, "a well can have {max_finds_in_well} finds")
  }

  if @wells.all().under(owner).values().sum(each => each.find_count) + new_finds > max_finds {
    fail Rejection(:full, "a specialist can have {max_finds} finds")
  }

  if @samples.count_under(owner) >= max_samples {
    fail Rejection(:full, "a specialist can have {max_samples} samples")
  }
}

// ## Marks

// Checks that a mark refers to something in the well. That stays true, since samples are never
// removed and wells only get deeper.
pub fn State.check_mark(self, owner: Specialist, well_name: Name, mark: Mark) {
  well = @well(owner, well_name)
  match mark {
    :displace(find) | :restore(find) => {
      sample = @samples.get((owner, well_name, find.sample))
        else fail Rejection(:missing, "no sample {find.sample}")
      if not sample.species.has(find.species) {
        fail Rejection(:missing, "no {find.species} in {find.sample}")
      }
    }
    :fault(depth) | :unfault(depth) => well.check_reaches(depth)
  }
}

// ## Interpretations

// Whether the chart is of the whole well, and is made from these marks and all that's loaded now.
pub spec fn State.is_chart_of(
  self,
  owner: Specialist,
  well: Name,
  marks: Marks,
  chart: Chart,
) -> Bool {
  @wells.row((owner, well))?.total_depth == chart.total_depth
    and @finds_in(owner, well) returns finds
    and chart.is_made_from(finds, marks)
}

pub spec fn State.last_commit(self, owner: Specialist, well: Name) -> Interpretation? {
  @interpretations.row((owner, well))
}

// Before a well's first commit, that's revision 0, with no marks.
pub fn State.new_draft(self, owner: Specialist, well: Name) -> Draft {
  _ = @well(owner, well)
  @interpretations.read((owner, well), it => Draft { base_revision: it.revision, marks: it.marks })
    else Draft { base_revision: 0, marks: Marks() }
}

pub fn State.revision(self, owner: Specialist, well: Name) -> Size {
  @interpretations.read((owner, well), it => it.revision) else 0
}

pub fn State.committed_find_count(self, owner: Specialist, well: Name) -> Size {
  @interpretations.read((owner, well), it => it.find_count) else 0
}

pub fn State.committed_chart(self, owner: Specialist, well: Name) -> Chart {
  _ = @well(owner, well)
  @interpretations.read((owner, well), it => it.chart)
    else fail Rejection(:missing, "{well} has never been committed")
}

// Dates the well by all that's loaded now, and returns the new revision.
pub fn State.commit(edit self, owner: Specialist, well: Name, draft: Draft) -> Size {
  claim if succeeds {
    @last_commit(owner, well) is some(saved)
      and identical(saved.marks, draft.marks)
      and (old self).is_chart_of(owner, well, draft.marks, saved.chart)
  }

  total_depth = @well(owner, well).total_depth
  latest = @revision(owner, well)
  if draft.base_revision != latest {
    fail Rejection(:conflict, "another session has committed revision {latest}")
  }

  interpretation = Interpretation(latest + 1, @finds_in(owner, well), draft.marks, total_depth)
  @interpretations.put((owner, well), interpretation)
  latest + 1
}
