// The stored data. Every key begins with the specialist who owns the row.
part state_privacy, state_rules

import server/saved_state
import server/store
import ./charts { Chart }
import ./drafts { Draft }
import ./fossils { Depth, Find, Name, Range, Sample }
import ./interpretations { Interpretation }
import ./marks { Mark, Marks }
import ./rejection { outcome, Outcome, Rejection }

// Each specialist's quotas.
const max_species = 100_000
const max_wells = 1_000
const max_samples = 200_000
const max_finds = 1_000_000
const max_finds_in_well = 50_000

// The name that a token belongs to.
pub type Specialist = distinct Text

pub data Well { total_depth: Depth, find_count: Size = 0 }

pub type State {
  species: store.Table<(Specialist, Name), Range> = store.Table(),
  wells: store.Table<(Specialist, Name), Well> = store.Table(),
  samples: store.Table<(Specialist, Name, Name), Sample> = store.Table(),  // by well, then by name
  interpretations: store.Table<(Specialist, Name), Interpretation> = store.Table(),
}

pub State is store.Tables

pub fn State.new() -> State { State {} }

pub const database = saved_state.Database<State>.new()

// ## Changes

// Every write that the server makes. A commit with no draft keeps the last commit's marks.
pub type Change =
  | species(name: Name, range: Range)
  | well(name: Name, total_depth: Depth)
  | sample(well: Name, name: Name, sample: Sample)
  | commit(well: Name, draft: Frozen<Draft>?)

// This is the only way for another module to edit the State. A commit returns its revision.
pub fn State.apply(edit self, owner: Specialist, change: Change) -> Size? {
  claim every other: Specialist {
    if other != owner { @has_same_work(old self, other) }
  }

  // Only a commit of a well changes its interpretation.
  claim every well: Name {
    identical(@last_commit(owner, well), (old self).last_commit(owner, well))
      or (succeeds and change is :commit(committed, _) and committed == well)
  }

  // A commit saves the draft that it's given, and only if that's of the latest revision. With no
  // draft, it keeps the last commit's marks.
  claim if succeeds and change is :commit(well, draft) {
    @last_commit(owner, well) is some(saved)
      and (old self).is_chart_of(owner, well, saved.marks, saved.chart)
      and match (draft, (old self).last_commit(owner, well)) {
        (some(given), _) => identical(saved.marks, given.marks())
          and given.base_revision == (old self).last_revision(owner, well)
        (none, some(last)) => identical(saved.marks, last.marks)
        (none, none) => saved.marks.is_empty()
      }
  }

  // What's loaded is saved as it was sent.
  claim if succeeds {
    match change {
      :species(name, range) => @species.row((owner, name)) == range
      :well(name, total_depth) => @wells.row((owner, name))?.total_depth == total_depth
      :sample(well, name, sample) => @samples.row((owner, well, name)) == sample
      :commit(well, _) =>
        result is some(revision) and @last_commit(owner, well)?.revision == revision
    }
  }

  match change {
    :species(name, range) => @put_species(owner, name, range)
    :well(name, total_depth) => @put_well(owner, name, total_depth)
    :sample(well, name, sample) => @add_sample(owner, well, name, sample)
    :commit(well, draft) => return @commit(owner, well, draft?.value else @new_draft(owner, well))
  }

  none
}

// ## Species

pub fn State.all_species(self, owner: Specialist) -> List<(Name, Range)> {
  claim every name: Name {
    if @species.row((owner, name)) is some(range) { result.has((name, range)) }
  }

  claim every (name, range) in result { @species.row((owner, name)) == range }
  claim result.strictly_sorted((a, b) => a.0 < b.0)

  @species.all().under(owner).to_list().map(((key, range)) => (key.1, range))
}

pub spec fn State.loaded_range(self, owner: Specialist, species: Name) -> Range? {
  @species.row((owner, species))
}

// The species has to have been loaded.
pub fn State.range_of(self, owner: Specialist, species: Name) -> Range {
  @species.get((owner, species)) else panic("a species is never removed")
}

// Adds a species, or revises its range.
fn State.put_species(edit self, owner: Specialist, name: Name, range: Range) {
  if not @species.has((owner, name)) and @species.count_under(owner) >= max_species {
    fail Rejection(:full, "a specialist can have {max_species} species")
  }

  @species.put((owner, name), range)
}

// ## Wells

pub spec fn State.loaded_well(self, owner: Specialist, name: Name) -> Well? {
  @wells.row((owner, name))
}

pub fn State.find_well(self, owner: Specialist, name: Name) -> Well? { @wells.get((owner, name)) }

pub fn State.well(self, owner: Specialist, name: Name) -> Well {
  @find_well(owner, name) else fail Rejection(:missing, "no well {name}")
}

pub fn State.all_wells(self, owner: Specialist) -> List<(Name, Well)> {
  claim every name: Name {
    if @loaded_well(owner, name) is some(well) { result.has((name, well)) }
  }

  claim every (name, well) in result { @loaded_well(owner, name) == well }
  claim result.strictly_sorted((a, b) => a.0 < b.0)
  claim identical(result.map(row => row.1), @wells.all().under(owner).values())

  @wells.all().under(owner).to_list().map(((key, well)) => (key.1, well))
}

pub fn Well.check_reaches(self, depth: Depth) {
  if depth > @total_depth { fail Rejection(:bad, "the well ends at {@total_depth}") }
}

// Adds a well, or records that it has been drilled deeper.
fn State.put_well(edit self, owner: Specialist, name: Name, total_depth: Depth) {
  if @wells.get((owner, name)) is some(well) {
    if total_depth < well.total_depth {
      fail Rejection(:exists, "{name} already reaches {well.total_depth}")
    }

    return @wells.put((owner, name), Well { ..well, total_depth })
  }

  if @wells.count_under(owner) >= max_wells {
    fail Rejection(:full, "a specialist can have {max_wells} wells")
  }

  @wells.insert((owner, name), Well { total_depth })
}

// ## Samples

// They're in order of depth, and then of name.
pub fn State.samples_in(self, owner: Specialist, well: Name) -> List<(Name, Sample)> {
  claim every (name, sample) in result { @samples.row((owner, well, name)) == sample }
  claim every name: Name {
    if @samples.row((owner, well, name)) is some(sample) { result.has((name, sample)) }
  }

  var samples = @samples_by_name(owner, well)
  samples.sort_by(((_, sample)) => sample.depth)
  samples
}

fn State.samples_by_name(self, owner: Specialist, well: Name) -> List<(Name, Sample)> {
  claim every (name, sample) in result { @samples.row((owner, well, name)) == sample }
  claim every name: Name {
    if @samples.row((owner, well, name)) is some(sample) { result.has((name, sample)) }
  }

  claim result.strictly_sorted((a, b) => a.0 < b.0)

  rows = @samples.all().under((owner, well)).to_list()
  prove every (key, _) in rows { key.0 == owner and key.1 == well }
  prove every i in 1..rows.size { rows[i - 1].0 < rows[i].0 }
  rows.map(((key, sample)) => (key.2, sample))
}

// Whether one of the well's samples has the find, whose range is its species' as that is now.
pub spec fn State.has_find(self, owner: Specialist, well: Name, find: Find) -> Bool {
  @samples.row((owner, well, find.sample)) is some(sample)
    and sample.species.has(find.species)
    and sample.depth == find.depth
    and sample.kind == find.kind
    and @species.row((owner, find.species)) == find.range
}

// Each find has its species' range as that is now.
pub fn State.finds_in(self, owner: Specialist, well: Name) -> List<Find> {
  claim every find in result { @has_find(owner, well, find) }
  claim every find: Find {
    if @has_find(owner, well, find) { result.has(find) }
  }

  claim identical(result, @finds_among(owner, @samples_in(owner, well)))

  @samples_in(owner, well).flat_map(((name, sample)) => @finds_of(owner, name, sample))
}

fn State.finds_of(self, owner: Specialist, name: Name, sample: Sample) -> List<Find> {
  sample.species.map(species => {
    range = @range_of(owner, species)
    Find { sample: name, species, depth: sample.depth, kind: sample.kind, range }
  })
}

// Loading the same sample again does nothing, so it's safe to repeat a load that was cut off.
fn State.add_sample(edit self, owner: Specialist, well_name: Name, name: Name, sample: Sample) {
  well = @well(owner, well_name)
  if @samples.get((owner, well_name, name)) is some(loaded) {
    if loaded == sample { return }
    fail Rejection(:exists, "{name} is already loaded, and can't be changed")
  }

  well.check_reaches(sample.depth)
  if sample.species.first_where(it => not @species.has((owner, it))) is some(unknown) {
    fail Rejection(:missing, "no species {unknown}")
  }

  @check_room(owner, well, sample.species.size)
  @samples.insert((owner, well_name, name), sample)
  @wells.put((owner, well_name), Well { ..well, find_count: well.find_count + sample.species.size })
}

fn State.check_room(self, owner: Specialist, well: Well, new_finds: Size) {
  if well.find_count + new_finds > max_finds_in_well {
    fail Rejection(:full, "a well can have {max_finds_in_well} finds")
  }

  if @wells.all().under(owner).values().sum(each => each.find_count) + new_finds > max_finds {
    fail Rejection(:full, "a specialist can have {max_finds} finds")
  }

  if @samples.count_under(owner) >= max_samples {
    fail Rejection(:full, "a specialist can have {max_samples} samples")
  }
}

// ## Marks

// Checks that a mark refers to something in the well, and a pick to cuttings. That stays true,
// since samples are never changed or removed, and wells only get deeper.
pub fn State.check_mark(self, owner: Specialist, well_name: Name, mark: Mark) {
  claim if succeeds and mark is :pick(find) {
    @samples.row((owner, well_name, find.sample)) is some(it)
      and it.kind is :cuttings
      and it.species.has(find.species)
  }

  well = @well(owner, well_name)
  match mark {
    :displace(find) | :restore(find) | :pick(find) | :unpick(find) => {
      sample = @samples.get((owner, well_name, find.sample))
        else fail Rejection(:missing, "no sample {find.sample}")
      if not sample.species.has(find.species) {
        fail Rejection(:missing, "no {find.species} in {find.sample}")
      }

      if mark is :pick(_) and sample.kind is :core {
        fail Rejection(:bad, "{find.sample} is a core, so its finds need no pick")
      }
    }
    :fault(depth) | :unfault(depth) => well.check_reaches(depth)
  }
}

// ## Interpretations

// Whether the chart is of the whole well, and is made from these marks and all that's loaded now.
pub spec fn State.is_chart_of(
  self,
  owner: Specialist,
  well: Name,
  marks: Marks,
  chart: Chart,
) -> Bool {
  @wells.row((owner, well))?.total_depth == chart.total_depth
    and @finds_in(owner, well) returns _
    and chart.is_made_from(@finds_in(owner, well), marks)
}

pub spec fn State.last_commit(self, owner: Specialist, well: Name) -> Interpretation? {
  @interpretations.row((owner, well))
}

// It's 0 before the well's first commit.
pub spec fn State.last_revision(self, owner: Specialist, well: Name) -> Size {
  @last_commit(owner, well)?.revision else 0
}

// Whether the draft starts from the well's latest commit, with both its revision and its marks.
pub spec fn State.is_up_to_date(self, owner: Specialist, well: Name, draft: Draft) -> Bool {
  draft.base_revision == @last_revision(owner, well) and match @last_commit(owner, well) {
    some(last) => identical(draft.base_marks, last.marks)
    none => draft.base_marks.is_empty()
  }
}

// Before a well's first commit, that's revision 0, with no marks.
pub fn State.new_draft(self, owner: Specialist, well: Name) -> Draft {
  claim @is_up_to_date(owner, well, result) and identical(result.marks(), result.base_marks.value)

  committed = @committed_marks(owner, well)
  Draft(@revision(owner, well), base_marks: committed, marks: committed)
}

// Looks at the well's last commit without copying it. Returns none if there isn't one.
pub fn State.read_commit<T: Owned>(
  self,
  owner: Specialist,
  well: Name,
  look: fn(Interpretation) -> T,
) -> T? {
  @interpretations.read((owner, well), look)
}

pub fn State.revision(self, owner: Specialist, well: Name) -> Size {
  @read_commit(owner, well, it => it.revision) else 0
}

pub fn State.committed_marks(self, owner: Specialist, well: Name) -> Frozen<Marks> {
  @read_commit(owner, well, it => it.marks) else Frozen.of(Marks())
}

pub fn State.committed_find_count(self, owner: Specialist, well: Name) -> Size {
  @read_commit(owner, well, it => it.find_count) else 0
}

pub fn State.committed_chart(self, owner: Specialist, well: Name) -> Chart? {
  @read_commit(owner, well, it => it.chart)
}

// Dates the well by all that's loaded now, and returns the new revision.
fn State.commit(edit self, owner: Specialist, well: Name, draft: Draft) -> Size {
  // A draft of an earlier revision is refused, and so is a second commit from the same one.
  spec has_last_revision = draft.base_revision == (old self).last_revision(owner, well)
  claim if succeeds {
    has_last_revision
      and result == draft.base_revision + 1
      and @last_commit(owner, well)?.revision == result
  }

  // There's no other reason to refuse one but a contradiction.
  claim if fails and has_last_revision and old @wells.row((owner, well)) is some(it) {
    not Chart((old self).finds_in(owner, well), draft.marks(), it.total_depth).is_consistent()
  }

  claim if succeeds {
    @last_commit(owner, well) is some(saved)
      and identical(saved.marks, draft.marks())
      and (old self).is_chart_of(owner, well, draft.marks(), saved.chart)
  }

  total_depth = @well(owner, well).total_depth
  latest = @revision(owner, well)
  if draft.base_revision != latest {
    fail Rejection(:conflict, "another session has committed revision {latest}")
  }

  interpretation = Interpretation(latest + 1, @finds_in(owner, well), draft.marks(), total_depth)
  @interpretations.put((owner, well), interpretation)
  latest + 1
}
