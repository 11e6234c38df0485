// A specialist's judgments about one well. They're kept apart from the finds, which never change.
part marks_layered

import bytes { Bytes }
import ./fossils { Depth, Find, Name, Span }
import ./rejection { Code, Rejection }

// The claims on a merge spell out README.md's number instead of using this constant, so that a slip
// in it fails a proof.
const max_faults = 100

pub data FindId is Ordered { sample: Name, species: Name }

pub fn FindId.of(find: Find) -> FindId { FindId { sample: find.sample, species: find.species } }

// The rock at a fault's own depth is below the fault, so none can be at the surface.
pub type Fault = Depth where it > 0

pub type Marks {
  pub readonly displaced: Set<FindId> = Set(),
  pub readonly faults: Set<Depth> = Set(),
  pub readonly picked: Set<FindId> = Set(),  // Finds in cuttings that are vouched to be in place.
}
  claim every depth in @faults { depth > 0 }
  claim every find in @picked { not @displaced.has(find) }

pub Marks is Bytes
pub Marks is Equal

pub type Mark =
  | displace(FindId)
  | restore(FindId)
  | pick(FindId)
  | unpick(FindId)
  | fault(Fault)
  | unfault(Fault)

pub fn Marks.new() -> Marks { Marks {} }

pub spec fn Marks.is_empty(self) -> Bool {
  @displaced.is_empty() and @faults.is_empty() and @picked.is_empty()
}

// Whether these are the earlier marks, with just that one made or taken back.
pub spec fn Marks.follows(self, was: Marks, mark: Mark) -> Bool {
  (every find: FindId {
    @displaced.has(find)
      == (mark == :displace(find) or (was.displaced.has(find) and mark != :restore(find)))
  })
    and (every find: FindId {
      @picked.has(find)
        == (mark == :pick(find)
          or (was.picked.has(find) and mark != :unpick(find) and mark != :displace(find)))
    })
    and every depth: Fault {
      @faults.has(depth)
        == (mark == :fault(depth) or (was.faults.has(depth) and mark != :unfault(depth)))
    }
}

pub fn Marks.apply(edit self, mark: Mark) {
  claim if fails { identical(self, old self) }
  claim if succeeds { @follows(old self, mark) }

  match mark {
    :displace(find) => {
      @picked.swap_remove(find)
      @displaced.add(find)
    }
    :restore(find) => {
      if not @displaced.has(find) { fail Rejection(:missing, "that find isn't displaced") }
      @displaced.swap_remove(find)
    }
    :pick(find) => {
      if @displaced.has(find) { fail Rejection(:bad, "that find is displaced") }
      @picked.add(find)
    }
    :unpick(find) => {
      if not @picked.has(find) { fail Rejection(:missing, "that find isn't picked") }
      @picked.swap_remove(find)
    }
    :fault(depth) => {
      if @faults.size >= max_faults and not @faults.has(depth) { fail too_many_faults() }
      @faults.add(depth)
    }
    :unfault(depth) => {
      if not @faults.has(depth) { fail Rejection(:missing, "no fault at {depth}") }
      @faults.swap_remove(depth)
    }
  }
}

fn too_many_faults() -> Rejection { Rejection(:full, "a well can have {max_faults} faults") }

// Returns `latest` with the changes that lead from `base` to `mine`.
pub fn Marks.merge(base: Marks, mine: Marks, latest: Marks) -> Marks {
  claim if succeeds {
    result.is_merge_of(base, mine, latest) and result.faults.size <= 100
  }

  claim if fails refusal { prevents_merge(refusal.code, base, mine, latest) }

  faults = carry_over(base.faults, mine.faults, latest.faults)
  if faults.size > max_faults { fail too_many_faults() }

  // If one side picked a find and the other displaced it, only the specialist can say who's right.
  displaced = carry_over(base.displaced, mine.displaced, latest.displaced)
  picked = carry_over(base.picked, mine.picked, latest.picked)
  if picked.intersection(displaced).keys().min() is some(find) {
    fail Rejection(:conflict, "{find.sample} {find.species} would be both picked and displaced")
  }

  Marks { displaced, faults, picked }
}

fn carry_over<T: Key + Copy>(base: Set<T>, mine: Set<T>, latest: Set<T>) -> Set<T> {
  claim is_carried_over(base, mine, latest, result)

  (added, taken_back) = (mine.difference(base), base.difference(mine))
  latest.difference(taken_back).union(added)
}

pub spec fn Marks.is_merge_of(self, base: Marks, mine: Marks, latest: Marks) -> Bool {
  is_carried_over(base.faults, mine.faults, latest.faults, @faults)
    and is_carried_over(base.displaced, mine.displaced, latest.displaced, @displaced)
    and is_carried_over(base.picked, mine.picked, latest.picked, @picked)
}

// Whether `merged` has each of my changes, and is otherwise the latest commit's.
spec fn is_carried_over<T: Key>(
  base: Set<T>,
  mine: Set<T>,
  latest: Set<T>,
  merged: Set<T>,
) -> Bool {
  every mark: T {
    merged.has(mark)
      == if mine.has(mark) != base.has(mark) { mine.has(mark) } else { latest.has(mark) }
  }
}

// Whether there's cause to refuse a merge with that code.
pub spec fn prevents_merge(code: Code, base: Marks, mine: Marks, latest: Marks) -> Bool {
  match code {
    :full => any faults: Set<Depth> {
      is_carried_over(base.faults, mine.faults, latest.faults, faults) and faults.size > 100
    }
    :conflict => any find: FindId {
      not (base.picked.has(find) or base.displaced.has(find))
        and ((mine.picked.has(find) and latest.displaced.has(find))
          or (mine.displaced.has(find) and latest.picked.has(find)))
    }
    else => false
  }
}

// Returns the finds as they count toward ages. One that's displaced is left out, and one that's
// picked counts as a core's.
pub fn Marks.evidence(self, finds: [Find]) -> List<Find> {
  finds.filter_map(find => {
    id = FindId.of(find)
    if @displaced.has(id) { return none }
    Find { ..find, kind: if @picked.has(id) { :core } else { find.kind } }
  })
}

// Divides a well at its faults, and returns the parts from the top down.
pub fn Marks.spans(self, total_depth: Depth) -> List<Span> {
  Span { top: 0, base: total_depth }.split_at(@faults)
}
