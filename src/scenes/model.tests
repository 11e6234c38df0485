// A plain model of the whole server, written from README.md and NOTES.md. It shares no code with
// the real one. Everyone uses the same few names, so that a mix-up would show.

// One of the three connections. Two are Ann's.
pub table Caller | connection: Str | specialist: Int {
  desk           | "ann"           | 0
  laptop         | "ann-laptop"    | 0
  bob            | "bob"           | 1
}

pub type Word = a | b
pub type Level = Int where 1 <= it <= 3  // a depth in metres, or an age in Ma
pub type Kind = core | cuttings

pub type Action =
  | species(name: Word, youngest: Level, length: Level)
  | well(name: Word, total_depth: Level)
  | sample(well: Word, name: Word, depth: Level, kind: Kind, species: (Word, Word))
  | mark(well: Word, mark: Mark)
  | unmark(well: Word, mark: Mark)
  | pick_tops(well: Word, top: Level, base: Level)
  | commit(well: Word)
  | merge(well: Word)
  | rollback(well: Word)

pub type Mark =
  | fault(depth: Level)
  | displaced(sample: Word, species: Word)
  | picked(sample: Word, species: Word)

pub fn Action.request(self) -> Text {
  match self {
    :species(name, youngest, length) => "SPECIES {name.name} {youngest} {youngest + length}"
    :well(name, total_depth) => "WELL {name.name} {total_depth}"
    :sample(well, name, depth, kind, (x, y)) =>
      "SAMPLE {well.name} {name.name} {depth} {kind.name} {x.name} {y.name}"
    :mark(well, :fault(depth)) => "FAULT {well.name} {depth}"
    :unmark(well, :fault(depth)) => "UNFAULT {well.name} {depth}"
    :mark(well, :displaced(sample, x)) => "DISPLACE {well.name} {sample.name} {x.name}"
    :unmark(well, :displaced(sample, x)) => "RESTORE {well.name} {sample.name} {x.name}"
    :mark(well, :picked(sample, x)) => "PICK {well.name} {sample.name} {x.name}"
    :unmark(well, :picked(sample, x)) => "UNPICK {well.name} {sample.name} {x.name}"
    :pick_tops(well, top, base) => "PICKTOPS {well.name} {top} {base}"
    :commit(well) => "COMMIT {well.name}"
    :merge(well) => "MERGE {well.name}"
    :rollback(well) => "ROLLBACK {well.name}"
  }
}

// ## Ages

data Find { sample: Word, species: Word, depth: Int, kind: Kind }

// All that a well's ages depend on. A range is its youngest age and its oldest.
data Picture {
  total_depth: Int,
  finds: List<Find>,
  ranges: Map<Word, (Int, Int)>,
  marks: List<Mark>,
}

fn Picture.range(self, find: Find) -> (Int, Int) {
  @ranges.get(find.species) else panic("it's loaded")
}

fn Picture.evidence_at(self, depth: Int) -> List<Find> {
  @finds.filter(find => @marks.all(mark => match mark {
    :fault(fault) => (fault <= depth) == (fault <= find.depth)
    :displaced(sample, species) => (sample, species) != (find.sample, find.species)
    :picked(_, _) => true
  }))
}

fn Picture.sets_maximum(self, find: Find) -> Bool {
  find.kind is :core or @marks.has(:picked(find.sample, find.species))
}

fn Picture.is_consistent_at(self, depth: Int) -> Bool {
  finds = @evidence_at(depth)
  finds.all(upper => finds.all(lower => {
    not @sets_maximum(lower) or upper.depth > lower.depth or @range(upper).0 < @range(lower).1
  }))
}

fn Picture.age(self, depth: Int) -> Text {
  finds = @evidence_at(depth)
  above = finds.filter(it => it.depth <= depth)
  below = finds.filter(it => it.depth >= depth and @sets_maximum(it))
  min = above
    .min_by(it => (-@range(it).0, it.depth, Int(it.sample), Int(it.species)))
    .map(it => "{@range(it).0}:{it.sample.name}:{it.species.name}")
  max = below
    .max_by(it => (-@range(it).1, it.depth, Int(it.sample), Int(it.species)))
    .map(it => "{@range(it).1}:{it.sample.name}:{it.species.name}")
  status = if @is_consistent_at(depth) { "consistent" } else { "contradictory" }
  "OK {min else "-"} {max else "-"} {status}"
}

// Returns the find's state as a top, or none if it isn't one.
fn Picture.top_state(self, find: Find) -> Str? {
  finds = @evidence_at(find.depth)
  top = finds
    .filter(it => it.species == find.species)
    .min_by(it => (it.depth, it.kind is :cuttings, Int(it.sample)))
  if top != find { return none }
  if find.kind is :core { return "core" }
  if @marks.has(:picked(find.sample, find.species)) { return "picked" }
  if finds.any(it => it.depth <= find.depth and @range(it).0 >= @range(find).1) { return "clash" }

  // No find in its own stretch is above a top.
  higher = @finds.filter(it => it.species == find.species and it.depth < find.depth)
  if higher.any(it => not @marks.has(:displaced(it.sample, it.species))) { "above" } else { "open" }
}

// ## The server

data Well { total_depth: Int, finds: List<Find> = [], commits: List<Picture> = [] }
data Work { ranges: Map<Word, (Int, Int)> = Map(), wells: Map<Word, Well> = Map() }
data Draft { commits_seen: Int, marks: List<Mark> }

pub type Model { work: List<Work> = [Work {}, Work {}], drafts: Map<(Caller, Word), Draft> = Map() }

pub fn Model.new() -> Model { Model {} }

pub fn Model.disconnect(edit self, caller: Caller) { @drafts.retain((key, _) => key.0 != caller) }

fn Model.draft(self, caller: Caller, name: Word) -> Draft? {
  well = try @work[caller.specialist].wells.get(name)
  @drafts.get((caller, name))
    else Draft { commits_seen: well.commits.size, marks: well.commits.last()?.marks else [] }
}

fn Model.picture(self, caller: Caller, name: Word, is_committed: Bool) -> Picture? {
  work = @work[caller.specialist]
  well = try work.wells.get(name)
  if is_committed { return well.commits.last() }
  draft = try @draft(caller, name)
  Picture {
    total_depth: well.total_depth,
    finds: well.finds,
    ranges: work.ranges,
    marks: draft.marks,
  }
}

fn below_well(well: Well) -> Text { "ERR bad the well ends at {well.total_depth}.00" }

// Returns the refusal that any query gets if there's no such well or commit, or none if there is.
pub fn Model.missing(self, caller: Caller, name: Word, is_committed: Bool) -> Text? {
  well = @work[caller.specialist].wells.get(name) else return "ERR missing no well {name.name}"
  if is_committed and well.commits.is_empty() {
    return "ERR missing {name.name} has never been committed"
  }

  none
}

// Returns the refusal that any query gets for a depth that's too deep, or none if it isn't.
pub fn Model.too_deep(self, caller: Caller, name: Word, depth: Int, is_committed: Bool) -> Text? {
  well = try @work[caller.specialist].wells.get(name)
  if not is_committed {
    return if depth > well.total_depth { below_well(well) } else { none }
  }

  end = (try well.commits.last()).total_depth
  if depth > end { "ERR bad the last commit ends at {end}.00" } else { none }
}

// Returns the reply, or just its code if it's an error other than `bad`.
pub fn Model.respond(edit self, caller: Caller, action: Action) -> Text {
  match action {
    :species(name, youngest, length) =>
      @work[caller.specialist].ranges[name] = (youngest, youngest + length)
    :well(name, total_depth) => {
      edit well = @work[caller.specialist].wells.get_or_insert(name, Well { total_depth })
      if total_depth < well.total_depth { return "exists" }
      well.total_depth = total_depth
    }
    :sample(name, sample, depth, kind, (x, y)) => {
      finds = Word.all
        .filter(it => it == x or it == y)
        .map(species => Find { sample, species, depth, kind })
      edit work = @work[caller.specialist]
      edit well = work.wells.get(name) else return "missing"
      loaded = well.finds.filter(find => find.sample == sample)
      if not loaded.is_empty() {
        return if loaded == finds { "OK" } else { "exists" }
      }

      if depth > well.total_depth { return below_well(well) }
      if not (work.ranges.has(x) and work.ranges.has(y)) { return "missing" }
      well.finds.append(finds)
    }
    :mark(name, mark) | :unmark(name, mark) => {
      well = @work[caller.specialist].wells.get(name) else return "missing"
      if mark is :fault(depth) and depth > well.total_depth { return below_well(well) }
      var draft = @draft(caller, name) else return "missing"
      if mark is :displaced(sample, species) | :picked(sample, species) {
        find = well.finds.first_where(it => it.sample == sample and it.species == species)
          else return "missing"
        if action is :mark(_, :picked(_, _)) {
          if find.kind is :core {
            return "ERR bad {sample.name} is a core, so its finds need no pick"
          }

          if draft.marks.has(:displaced(sample, species)) {
            return "ERR bad that find is displaced"
          }
        }
      }

      if action is :mark(_, _) {
        if mark is :displaced(sample, x) { draft.marks.retain(it => it != :picked(sample, x)) }
        draft.marks.push_unique(mark)
      } else {
        draft.marks.remove(draft.marks.find(mark) else return "missing")
      }

      @drafts[(caller, name)] = draft
    }
    :pick_tops(name, top, base) => {
      if top > base { return "ERR bad the top can't be deeper than the base" }
      if @too_deep(caller, name, base, false) is some(refusal) { return refusal }
      picture = @picture(caller, name, false) else return "missing"
      between = picture.finds.filter(find => top <= find.depth <= base)
      open = between.filter(find => picture.top_state(find) is some("open"))
      for find in open {
        _ = @respond(caller, :mark(name, :picked(find.sample, find.species)))
      }

      passed_over = between.count(find => picture.top_state(find) is some("clash" | "above"))
      return "OK {open.size} {passed_over}"
    }
    :commit(name) => {
      picture = @picture(caller, name, false) else return "missing"
      edit well = @work[caller.specialist].wells.get(name) else return "missing"
      if @drafts.get((caller, name)) is some(draft) and draft.commits_seen < well.commits.size {
        return "conflict"
      }

      if not well.finds.all(find => picture.is_consistent_at(find.depth)) { return "contradiction" }
      well.commits.push(picture)
      @drafts.swap_remove((caller, name))
      return "OK {well.commits.size}"
    }
    :merge(name) => return @merge(caller, name)
    :rollback(name) => {
      if not @work[caller.specialist].wells.has(name) { return "missing" }
      @drafts.swap_remove((caller, name))
    }
  }

  "OK"
}

fn Model.merge(edit self, caller: Caller, name: Word) -> Text {
  well = @work[caller.specialist].wells.get(name) else return "missing"
  if @drafts.get((caller, name)) is some(draft) {
    start = well.commits[..draft.commits_seen].last()?.marks else []
    var marks: List<Mark> = well.commits.last()?.marks else []
    for mark in draft.marks {
      if not start.has(mark) { marks.push_unique(mark) }
    }

    for mark in start {
      if not draft.marks.has(mark) { marks.retain(it => it != mark) }
    }

    if marks.any(mark => mark is :picked(sample, x) and marks.has(:displaced(sample, x))) {
      return "conflict"
    }

    @drafts[(caller, name)] = Draft { commits_seen: well.commits.size, marks }
  }

  "OK {well.commits.size}"
}

// Returns the reply to AGE, or just its code if it's an error other than `bad`.
pub fn Model.age(self, caller: Caller, well: Word, depth: Int, is_committed: Bool) -> Text {
  if @too_deep(caller, well, depth, is_committed) is some(refusal) { return refusal }
  @picture(caller, well, is_committed)?.age(depth) else "missing"
}

// Returns the rows of LIST MARKS, or none if there's no such well or commit.
pub fn Model.mark_rows(
  self,
  caller: Caller,
  well: Word,
  is_committed: Bool = false,
) -> List<Text>? {
  (try @picture(caller, well, is_committed)).marks
    .map(mark => match mark {
      :fault(depth) => (0, "fault {depth}.00")
      :displaced(sample, species) => (1, "displaced {sample.name} {species.name}")
      :picked(sample, species) => (2, "picked {sample.name} {species.name}")
    })
    .sorted()
    .map(((_, row)) => row)
}

// Returns the rows of LIST WELLS.
pub fn Model.well_rows(self, caller: Caller) -> List<Text> {
  @work[caller.specialist].wells
    .map((name, well) => {
      committed = "{well.commits.size} {well.commits.last()?.finds.size else 0}"
      "{name.name} {well.total_depth}.00 {well.finds.size} {committed}"
    })
    .sorted()
}
