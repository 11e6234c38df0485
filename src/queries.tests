// Compares the answers with a model that tries every way of giving ages to a tiny well. It knows
// nothing of bounds. A level is a depth in centimetres, and the age 3 stands for "3 up to 4 Ma",
// within which there's always room to increase.
import ./fossils { Kind, Metres, MillionYears, Range, Sample }
import ./marking
import ./marks { FindId }
import ./rejection { Code }
import ./tops { Tally }

const levels = 5
const ages = 6  // No species lives at 0 or 5, so those are possible only where there's no bound.

type Level = Int where 0 <= it < levels
type LivedAge = Int where 1 <= it <= 4

// A fossil that's picked and displaced is marked in that order. One in a core is never picked.
data Fossil {
  level: Level,
  is_core: Bool,
  lived: (LivedAge, LivedAge),
  is_picked: Bool,
  is_displaced: Bool,
}

data TinyWell { fossils: List<Fossil>, faults: List<Level> }
  where fossils.size <= 7 and faults.size <= 2

fn Fossil.youngest(self) -> Int { min(@lived.0, @lived.1) }
fn Fossil.oldest(self) -> Int { max(@lived.0, @lived.1) + 1 }

fn Fossil.could_have_fallen(self) -> Bool { not @is_core and not @is_picked }

fn Fossil.allows(self, age: Int) -> Bool {
  @is_displaced or (age >= @youngest() and (age < @oldest() or @could_have_fallen()))
}

fn Fossil.species(self) -> Name { "{@youngest()}-{@oldest()}" }

fn Fossil.range(self) -> Range {
  Range { youngest: MillionYears(@youngest()), oldest: MillionYears(@oldest()) }
}

fn TinyWell.is_unfaulted(self, a: Int, b: Int) -> Bool {
  not @faults.any(fault => min(a, b) < fault <= max(a, b))
}

// Returns each age that a level has in some history of its stretch. It's empty if there's none.
fn TinyWell.possible_ages(self, level: Int) -> List<Int> {
  var histories: List<List<Int>> = [[]], position = 0
  for each_level in 0..levels {
    if not @is_unfaulted(level, each_level) { continue }
    if each_level < level { position += 1 }
    var longer = List<List<Int>>()
    for history in histories {
      for age in (history.last() else 0)..ages {
        if @fossils.all(it => it.level != each_level or it.allows(age)) {
          longer.push(history + [age])
        }
      }
    }

    histories = longer
  }

  Set.of(histories.map(history => history[position])).keys().sorted()
}

fn TinyWell.has_history(self) -> Bool {
  List.filled_by(levels, level => @possible_ages(level)).all(it => not it.is_empty())
}

// Whether the stretch would be contradictory with just these two fossils in it.
fn TinyWell.is_contradiction(self, a: Fossil, b: Fossil) -> Bool {
  TinyWell { fossils: [a, b], faults: @faults }.possible_ages(a.level).is_empty()
    and @is_unfaulted(a.level, b.level)
}

fn TinyWell.is_contradicted_by(self, late: Fossil) -> Bool {
  @fossils.any(fossil => @is_contradiction(fossil, late))
}

// Returns the positions of the fossils that may bound a level's age, by depth and then by position.
fn TinyWell.evidence_at(self, level: Int) -> List<Int> {
  List
    .filled_by(@fossils.size, i => i)
    .filter(i => not @fossils[i].is_displaced and @is_unfaulted(@fossils[i].level, level))
    .sorted_by(i => (@fossils[i].level, i))
}

// Returns the state of the fossil at this position, or none if it isn't a top.
fn TinyWell.top_state(self, i: Int) -> Str? {
  fossil = @fossils[i]
  evidence = @evidence_at(fossil.level)
  top = evidence
    .filter(each => @fossils[each].species() == fossil.species())
    .min_by(each => (@fossils[each].level, not @fossils[each].is_core, each))
  if top != i { return none }
  if fossil.is_core { return "core" }
  if fossil.is_picked { return "picked" }

  overlying = evidence.map(each => @fossils[each]).filter(it => it.level <= fossil.level)
  if overlying.any(it => it.youngest() >= fossil.oldest()) { return "clash" }

  kin = @fossils.filter(it => it.species() == fossil.species() and not it.is_displaced)
  if kin.any(it => it.level < fossil.level and not @is_unfaulted(it.level, fossil.level)) {
    return "above"
  }

  "open"
}

// ## The real thing

const ann = Specialist("ann")

type World { state: State = State.new(), drafts: Map<Name, Frozen<Draft>> = Map() }

fn depth_of(level: Int) -> Depth { Metres.units(level) }

fn World.load_fossil(edit self, well: Name, name: Name, fossil: Fossil) {
  _ = @state.apply(ann, :species(fossil.species(), fossil.range()))
  kind: Kind = if fossil.is_core { :core } else { :cuttings }
  sample = Sample { depth: depth_of(fossil.level), kind, species: [fossil.species()] }
  _ = @state.apply(ann, :sample(well, name, sample))
}

// A fossil's sample is named by its position in the list.
fn World.load(edit self, name: Name, well: TinyWell) {
  _ = @state.apply(ann, :well(name, depth_of(levels - 1)))
  var draft = @state.new_draft(ann, name)
  for i, fossil in well.fossils {
    @load_fossil(name, "{i}", fossil)
    find = FindId { sample: "{i}", species: fossil.species() }
    if fossil.is_picked and not fossil.is_core { draft.apply(:pick(find)) }
    if fossil.is_displaced { draft.apply(:displace(find)) }
  }

  for fault in well.faults {
    if fault > 0 { draft.apply(:fault(depth_of(fault))) }
  }

  @drafts[name] = Frozen.of(draft)
}

fn World.commit_if_consistent(edit self, name: Name) {
  _ = @state.apply(
    ann,
    :commit(name, @drafts.get(name)),
  ) catch Rejection { code: :contradiction, .. } {
    none
  }
}

// Commits the well if it can be. Then it's deepened by a level, and gets a sample and a draft that
// could each change its ages.
fn World.commit_and_carry_on(edit self, name: Name, late: Fossil) {
  @commit_if_consistent(name)
  _ = @state.apply(ann, :well(name, depth_of(levels)))
  @load_fossil(name, "late", late)
  no_marks = Frozen.of(Marks())
  @drafts[name] = Frozen.of(Draft(1, base_marks: no_marks, marks: no_marks))
}

fn World.reader(self) -> Reader {
  Reader { state: Frozen.of(copy @state), owner: ann, drafts: @drafts }
}

fn number(word: Str) -> Int { word.to_int() else panic("{word} isn't a number") }

fn covers(top: Str, base: Str, level: Int) -> Bool {
  number(top.replace(".", "")) <= level <= number(base.replace(".", ""))
}

// Returns a bound's age, and the position of the fossil that it names.
fn read_bound(word: Str) -> (Int, Int)? {
  [age, sample, _] = word.split(':').list() else return none
  (number(age), number(sample))
}

fn ages_between(min: Str, max: Str) -> List<Int> {
  (youngest, oldest) = (read_bound(min)?.0 else 0, read_bound(max)?.0 else ages)
  List.filled_by(ages, age => age).filter(age => youngest <= age < oldest)
}

// Returns the first word of each of a search's rows that covers a level of the well.
fn kinds_at(rows: [Text], well: Str, level: Int) -> List<Text> {
  rows.filter_map(row => match row.words().list()[..] {
    [kind, name] => if name == well { Text(kind) } else { none }
    [kind, name, top, base, ..] => if name == well and covers(top, base, level) {
      Text(kind)
    } else {
      none
    }
    else => panic("{row}")
  })
}

// ## Tests

test "the bounds allow just the possible ages, and name the fossils that set them" (
  well: TinyWell,
) {
  var world = World {}
  world.load("w", well)
  profile = world.reader().rows(:profile("w", :draft))
  for level in 0..levels {
    answer = world.reader().age("w", depth_of(level), :draft)
    [min, max, status] = answer.words().list() else panic("{answer}")
    possible = well.possible_ages(level)
    expect status == if possible.is_empty() { "contradictory" } else { "consistent" }
    if not possible.is_empty() { expect ages_between(min, max) == possible }

    if read_bound(min) is some((age, i)) {
      fossil = well.fossils[i]
      expect age == fossil.youngest() and fossil.level <= level
      expect not fossil.is_displaced and well.is_unfaulted(fossil.level, level)
      expect well.evidence_at(level).first_where(tied => well.fossils[tied].youngest() == age) == i
    }

    if read_bound(max) is some((age, i)) {
      fossil = well.fossils[i]
      expect age == fossil.oldest() and fossil.level >= level and not fossil.could_have_fallen()
      expect not fossil.is_displaced and well.is_unfaulted(fossil.level, level)
      trusted = well.evidence_at(level).filter(each => not well.fossils[each].could_have_fallen())
      expect trusted.last_where(tied => well.fossils[tied].oldest() == age) == i
    }

    covering =
      profile.filter(row => row.words().list() is [_, top, base, ..] and covers(top, base, level))
    expect covering.size == 2
      and covering[0].ends_with(" {status}")
      and covering[1].ends_with(" {min} {max}")
  }
}

test "each contradiction is real and comes once, and each fossil in one is named" (well: TinyWell) {
  var world = World {}, named = Set<Int>()
  world.load("w", well)
  rows = world.reader().rows(:contradictions(none))
  expect Set.of(rows).size == rows.size
  for row in rows {
    ["w", _, min, _, max] = row.words().list() else panic("{row}")
    (some((_, upper)), some((_, lower))) = (read_bound(min), read_bound(max)) else panic("{row}")
    expect well.is_contradiction(well.fossils[upper], well.fossils[lower])
    named.extend([upper, lower])
  }

  for i, fossil in well.fossils {
    expect named.has(i) == well.fossils.any(other => well.is_contradiction(fossil, other))
  }
}

test "a well can be committed exactly when it has a possible history" (well: TinyWell) {
  var world = World {}
  world.load("w", well)
  draft = world.drafts.get("w") else panic("it was just loaded")
  if not well.has_history() {
    expect world.state.apply(ann, :commit("w", draft)) fails Rejection { code: :contradiction, .. }
    return
  }

  expect world.state.apply(ann, :commit("w", draft)) == 1
  expect world.reader().rows(:profile("w", :committed))
    == world.reader().rows(:profile("w", :draft))
}

const others: List<Name> = ["a", "from2", "to"]  // They sort on both sides of "from".

test "a search finds just the depths that could share an age, in every other well" (
  from: TinyWell,
  targets: [TinyWell; 3],
  a: Level,
  b: Level,
  view: View,
  drawn: Fossil,
) {
  late = Fossil { ..drawn, is_picked: false, is_displaced: false }
  var world = World {}
  world.load("from", from)
  for i, name in others { world.load(name, targets[i]) }
  if view is :committed {
    for name in others + ["from"] { world.commit_and_carry_on(name, late) }
  }

  (top, base) = (min(a, b), max(a, b))
  span = Span { top: depth_of(top), base: depth_of(base) }
  refusal: Code? = if view is :committed and not from.has_history() {
    :missing
  } else if not from.is_unfaulted(top, base) {
    :bad
  } else if view is :committed and from.is_contradicted_by(late) {
    :outdated
  } else if from.possible_ages(top).is_empty() {
    :contradiction
  } else {
    none
  }

  (_, rows) = world.reader().search("from", span, view) catch rejection {
    expect refusal == rejection.code
    return
  }

  expect refusal is none

  // The rock between the top and the base may have any age between theirs.
  (youngest, oldest) = (from.possible_ages(top).min() else 0, from.possible_ages(base).max() else 0)
  expect rows.all(row => others.any(name => row.words().get(1) == name[..]))
  for i, to in targets {
    if view is :committed and to.has_history() and to.is_contradicted_by(late) {
      for level in 0..=levels { expect kinds_at(rows, others[i], level) == ["outdated"] }
      continue
    }

    for level in 0..levels {
      kinds = kinds_at(rows, others[i], level)
      possible = to.possible_ages(level)
      if view is :committed and not to.has_history() {
        expect kinds == ["uncommitted"]
      } else if possible.is_empty() {
        expect kinds == ["contradictory"]
      } else if possible.any(age => youngest <= age <= oldest) {
        expect kinds == ["match"]
      } else {
        expect kinds == []
      }
    }

    below = kinds_at(rows, others[i], levels)
    if view is :committed { expect below == ["uncommitted"] } else { expect below == [] }
  }
}

// ## Tops

// Each fossil may be of one of the first two fossils' species, so that species often recur.
fn TinyWell.with_repeats(self, repeats: [Bool; 7]) -> TinyWell {
  fossils = List.filled_by(@fossils.size, i => {
    Fossil { ..@fossils[i], lived: @fossils[if repeats[i] { i % 2 } else { i }].lived }
  })

  TinyWell { fossils, faults: @faults }
}

test "the tops are each species' highest fossil between two faults" (
  drawn: TinyWell,
  repeats: [Bool; 7],
) {
  well = drawn.with_repeats(repeats)
  var world = World {}, expected = List<(Int, Name, Text)>()
  world.load("w", well)
  for i, fossil in well.fossils {
    state = well.top_state(i) else continue
    row = "{depth_of(fossil.level)} {i} {fossil.species()} {state}"
    expected.push((fossil.level, fossil.species(), row))
  }

  expect world.reader().rows(:tops("w")) == expected.sorted().map(each => each.2)
}

test "picking tops adds just the open ones between the depths, and leaves each stretch a history" (
  drawn: TinyWell,
  repeats: [Bool; 7],
  a: Level,
  b: Level,
) {
  well = drawn.with_repeats(repeats)
  (top, base) = (min(a, b), max(a, b))
  var fossils = copy well.fossils, expected = Tally {}
  for i, fossil in well.fossils {
    if not (top <= fossil.level <= base) { continue }
    if well.top_state(i) is some("clash" | "above") { expected.passed_over += 1 }
    if well.top_state(i) is some("open") {
      fossils[i].is_picked = true
      expected.picked += 1
    }
  }

  picked = TinyWell { fossils, faults: well.faults }
  var world = World {}
  world.load("w", well)
  world.load("singly", picked)
  span = Span { top: depth_of(top), base: depth_of(base) }
  (draft, tally) = marking.with_tops_picked(world.reader(), "w", span)
  singly = world.drafts.get("singly") else panic("it was just loaded")
  expect tally == expected and draft.marks() == singly.marks()
  expect draft.base_revision == singly.base_revision and draft.base_marks == singly.base_marks
  for level in 0..levels {
    expect picked.possible_ages(level).is_empty() == well.possible_ages(level).is_empty()
  }
}

// ## Revised ranges

// A new range for every species, by the youngest and the oldest age that it first lived at.
data Revision { lived: [[(LivedAge, LivedAge); 4]; 4] }

fn Fossil.revised(self, revision: Revision) -> Fossil {
  Fossil { ..self, lived: revision.lived[@youngest() - 1][@oldest() - 2] }
}

fn TinyWell.revised(self, revision: Revision) -> TinyWell {
  TinyWell { fossils: @fossils.map(fossil => fossil.revised(revision)), faults: @faults }
}

// Whether a fossil that's in place now allows an age that it didn't before.
fn TinyWell.is_loosened_by(self, revision: Revision) -> Bool {
  @fossils.any(fossil => List.filled_by(ages, age => age).any(age => {
    fossil.revised(revision).allows(age) and not fossil.allows(age)
  }))
}

fn TinyWell.is_contradicted_after(self, revision: Revision) -> Bool {
  @has_history() and not @revised(revision).has_history()
}

test "whenever each well was committed, a search leaves out nothing that today's ranges allow" (
  from: TinyWell,
  to: TinyWell,
  revision: Revision,
  level: Level,
) {
  var world = World {}
  world.load("from", from)
  world.load("to", to)
  (is_from_early, is_to_early) = (each(true, false), each(true, false))
  if is_from_early { world.commit_if_consistent("from") }
  if is_to_early { world.commit_if_consistent("to") }
  for fossil in from.fossils + to.fossils {
    _ = world.state.apply(ann, :species(fossil.species(), fossil.revised(revision).range()))
  }

  if not is_from_early { world.commit_if_consistent("from") }
  if not is_to_early { world.commit_if_consistent("to") }

  span = Span { top: depth_of(level), base: depth_of(level) }
  (_, rows) = world.reader().search("from", span, :committed) catch rejection {
    if world.state.revision(ann, "from") == 0 { return }
    expect rejection.code.name == "outdated" and is_from_early
    expect from.is_loosened_by(revision) or from.is_contradicted_after(revision)
    return
  }

  expect not from.is_contradicted_after(revision)
  if is_to_early and to.is_contradicted_after(revision) {
    expect rows == ["outdated to"]
  } else if rows.has("outdated to") {
    expect is_to_early and to.is_loosened_by(revision)
  }

  wanted = from.revised(revision).possible_ages(level)
  for other in 0..levels {
    if to.revised(revision).possible_ages(other).any(age => wanted.has(age)) {
      expect kinds_at(rows, "to", other).size == 1
    }
  }
}
