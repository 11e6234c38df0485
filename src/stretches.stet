// The possible ages in one unfaulted stretch of a well, where deeper rock is older.
//
// A fossil was buried at its sample's depth, or in cuttings perhaps higher up. Either way, the rock
// from that sample down is at least as old as the species' youngest age. Only a core also shows
// that the rock from that sample up is younger than the species' oldest age. A picked find comes
// here as a core's.
import bytes { Bytes }
import ./fossils { Depth, Find, Metres, Span }
import ./rejection { Rejection }

// The ages that are possible at some depth. Each bound is the find that sets it: the rock is at
// least `min.range.youngest` and less than `max.range.oldest`. None means that there's no bound.
pub data Window { min: Find?, max: Find? }

// Two finds that can't both be in place. `upper` makes the rock at least as old as the rock at or
// below it is allowed to be by `lower`.
pub data Contradiction { upper: Find, lower: Find }

// It keeps only the finds that tighten a bound.
pub type Stretch {
  pub readonly span: Span,
  minimums: List<Find>,  // From the top down, each is older than the last.
  maximums: List<Find>,  // From the base up, each is younger than the last.
}
  claim every step in @minimums { @span.has(step.depth) }
  claim every step in @maximums { @span.has(step.depth) and step.kind is :core }
  claim every i in 1..@minimums.size { is_next_minimum(@minimums[i - 1], @minimums[i]) }
  claim every i in 1..@maximums.size { is_next_maximum(@maximums[i - 1], @maximums[i]) }

pub Stretch is Bytes
pub Stretch is Equal

fn is_next_minimum(step: Find, next: Find) -> Bool {
  next.depth >= step.depth and next.range.youngest > step.range.youngest
}

fn is_next_maximum(step: Find, next: Find) -> Bool {
  next.depth <= step.depth and next.range.oldest < step.range.oldest
}

// Whether `a` sets at least as tight a minimum as `b`. A tie goes to the shallower.
spec fn is_as_good_a_min(a: Find, b: Find) -> Bool {
  a.range.youngest > b.range.youngest
    or (a.range.youngest == b.range.youngest and a.depth <= b.depth)
}

// Whether `a` sets at least as tight a maximum as `b`. A tie goes to the deeper.
spec fn is_as_good_a_max(a: Find, b: Find) -> Bool {
  a.range.oldest < b.range.oldest or (a.range.oldest == b.range.oldest and a.depth >= b.depth)
}

// Whether the bound is the tightest that the finds at or above the depth give.
pub spec fn is_tightest_min(bound: Find?, finds: [Find], depth: Depth) -> Bool {
  (if bound is some(it) { finds.has(it) and it.depth <= depth }) and every find in finds {
    if find.depth <= depth { bound is some(it) and is_as_good_a_min(it, find) }
  }
}

// Whether the bound is the tightest that the finds in cores at or below the depth give.
pub spec fn is_tightest_max(bound: Find?, finds: [Find], depth: Depth) -> Bool {
  (if bound is some(it) { finds.has(it) and it.depth >= depth and it.kind is :core })
    and every find in finds {
      if find.depth >= depth and find.kind is :core {
        bound is some(it) and is_as_good_a_max(it, find)
      }
    }
}

// Whether the steps are some of the finds, and make each of the others redundant.
spec fn are_minimums_of(steps: [Find], finds: [Find]) -> Bool {
  (every step in steps { finds.has(step) }) and every find in finds {
    any step in steps { step.depth <= find.depth and is_as_good_a_min(step, find) }
  }
}

spec fn are_maximums_of(steps: [Find], finds: [Find]) -> Bool {
  (every step in steps { finds.has(step) and step.kind is :core }) and every find in finds {
    if find.kind is :core {
      any step in steps { step.depth >= find.depth and is_as_good_a_max(step, find) }
    }
  }
}

pub spec fn Stretch.is_made_from(self, finds: [Find]) -> Bool {
  inside = finds.filter(find => @span.has(find.depth))
  are_minimums_of(@minimums, inside) and are_maximums_of(@maximums, inside)
}

// The finds may be in any order, and those outside the span are ignored.
pub fn Stretch.new(finds: [Find], span: Span) -> Stretch {
  claim result.span == span and result.is_made_from(finds)

  inside = finds.filter(find => span.has(find.depth)).sorted_by(find => find.depth)
  Stretch { span, minimums: minimums_of(inside), maximums: maximums_of(inside) }
}

fn minimums_of(by_depth: [Find]) -> List<Find> {
  proved require by_depth.sorted((a, b) => a.depth < b.depth)
  claim are_minimums_of(result, by_depth)
  claim every i in 1..result.size { is_next_minimum(result[i - 1], result[i]) }

  var steps = List<Find>()
  for find in by_depth {
    if steps.last() is some(last) and last.range.youngest >= find.range.youngest { continue }
    steps.push(find)
  }

  steps
}

fn maximums_of(by_depth: [Find]) -> List<Find> {
  proved require by_depth.sorted((a, b) => a.depth < b.depth)
  claim are_maximums_of(result, by_depth)
  claim every i in 1..result.size { is_next_maximum(result[i - 1], result[i]) }

  var steps = List<Find>()
  for find in reverse by_depth {
    if find.kind is :cuttings { continue }
    if steps.last() is some(last) and last.range.oldest <= find.range.oldest { continue }
    steps.push(find)
  }

  steps
}

pub fn Stretch.window_at(self, depth: Depth) -> Window {
  Window { min: @min_at(depth), max: @max_at(depth) }
}

pub proof fn Stretch.gives_tightest_bounds(self, finds: [Find], depth: Depth) {
  require @is_made_from(finds)

  spec inside = finds.filter(find => @span.has(find.depth))
  claim is_tightest_min(@window_at(depth).min, inside, depth)
  claim is_tightest_max(@window_at(depth).max, inside, depth)
}

fn Stretch.min_at(self, depth: Depth) -> read Find? {
  claim is_tightest_min(result, @minimums, depth)

  @minimums.get(@minimums.partition_point(step => step.depth <= depth) - 1)
}

fn Stretch.max_at(self, depth: Depth) -> read Find? {
  claim is_tightest_max(result, @maximums, depth)

  @maximums.get(@maximums.partition_point(step => step.depth >= depth) - 1)
}

// Divides the stretch wherever a bound changes, and returns the parts from the top down.
pub fn Stretch.intervals(self) -> List<Span> {
  claim every depth: Depth {
    if @span.has(depth) {
      any part in result { part.has(depth) }
    }
  }

  claim every part in result {
    @span.has(part.top) and @span.has(part.base) and @has_no_step_in(part)
  }

  // A minimum starts at its find's depth, and a maximum ends at its find's.
  var tops = @minimums.map(step => step.depth).filter(depth => depth > @span.top)
  for at, step in @maximums {
    invariant every done in @maximums[..at] {
      done.depth == @span.base or any top in tops { top == done.depth + fossils.depth_step }
    }

    if step.depth < @span.base { tops.push(step.depth + fossils.depth_step) }
  }

  @span.split_at(Set.of(tops))
}

pub spec fn Stretch.has_no_step_in(self, part: Span) -> Bool {
  (every step in @minimums { not (part.top < step.depth <= part.base) })
    and every step in @maximums { not (part.top <= step.depth < part.base) }
}

// A profile shows the bounds at each interval's top, which are those of all its depths.
pub proof fn Stretch.intervals_have_one_window(self, part: Span, depth: Depth) {
  require @has_no_step_in(part), part.has(depth)

  claim @window_at(depth) == @window_at(part.top)
}

// ## Contradictions

pub fn Stretch.is_consistent(self) -> Bool { @maximums.all(find => @too_old_for(find) is none) }

pub spec fn contradicts(upper: Find, lower: Find) -> Bool {
  upper.depth <= lower.depth and lower.kind is :core and upper.range.youngest >= lower.range.oldest
}

pub spec fn Contradiction.is_among(self, finds: [Find]) -> Bool {
  finds.has(@upper) and finds.has(@lower) and contradicts(@upper, @lower)
}

pub spec fn has_contradiction(finds: [Find]) -> Bool {
  any upper in finds {
    any lower in finds { contradicts(upper, lower) }
  }
}

pub proof fn Stretch.is_consistent_unless_contradicted(self, finds: [Find]) {
  require @is_made_from(finds)

  claim @is_consistent() == not has_contradiction(finds.filter(find => @span.has(find.depth)))
}

pub proof fn Stretch.bounds_never_cross(self, depth: Depth) {
  require @is_consistent()

  claim is_below(@window_at(depth).min, @window_at(depth).max)
}

pub fn Stretch.check_consistent(self) {
  if not @is_consistent() {
    fail Rejection(:contradiction, "between {@span.top} and {@span.base}")
  }
}

// Takes the finds that the stretch was made from. There can be a contradiction for every pair of
// them, so each find is paired only with the one that contradicts it most from above, and from
// below. That still names every find that's involved.
pub fn Stretch.contradictions(self, finds: [Find]) -> List<Contradiction> {
  claim if @is_made_from(finds) {
    every pair in result {
      pair.is_among(finds) and @span.has(pair.upper.depth) and @span.has(pair.lower.depth)
    }
  }

  var found = List<Contradiction>()
  for find in finds {
    if not @span.has(find.depth) { continue }
    if @too_old_for(find) is some(upper) { found.push(Contradiction { upper, lower: find }) }

    // If `lower` is contradicted most by this find, the line above reports that pair.
    if @too_young_for(find) is some(lower) and @too_old_for(lower) != find {
      found.push(Contradiction { upper: find, lower })
    }
  }

  found
}

// Returns the find that sets the minimum age at `lower`, if it contradicts `lower`.
fn Stretch.too_old_for(self, lower: Find) -> read Find? {
  upper = try @min_at(lower.depth)
  if lower.kind is :core and upper.range.youngest >= lower.range.oldest { upper } else { none }
}

// Returns the find that sets the maximum age at `upper`, if it contradicts `upper`.
fn Stretch.too_young_for(self, upper: Find) -> read Find? {
  lower = try @max_at(upper.depth)
  if upper.range.youngest >= lower.range.oldest { lower } else { none }
}

// ## Matches

// The ages that are possible somewhere in a span, if the stretch is consistent.
pub fn Stretch.window_over(self, span: Span) -> Window {
  Window { min: @min_at(span.top), max: @max_at(span.base) }
}

// Returns the depths that could have one of the wanted ages, if the stretch is consistent. They're
// all together, since both bounds only get older with depth.
pub fn Stretch.matching_span(self, wanted: Window) -> Span? {
  claim if result is some(found) { @span.has(found.top) and @span.has(found.base) }

  var top: Metres = @span.top, base: Metres = @span.base
  if wanted.min is some(min)
      and @maximums.first_where(step => step.range.oldest <= min.range.youngest)
        is some(too_young) {
    top = too_young.depth + fossils.depth_step
  }

  if wanted.max is some(max)
      and @minimums.first_where(step => step.range.youngest >= max.range.oldest) is some(too_old) {
    base = too_old.depth - fossils.depth_step
  }

  if top <= base { Span { top, base } } else { none }
}

pub spec fn is_below(min: Find?, max: Find?) -> Bool {
  if min is some(a) and max is some(b) { a.range.youngest < b.range.oldest }
}

pub proof fn Stretch.matches_overlapping_windows(self, wanted: Window, depth: Depth) {
  require @span.has(depth)

  claim (@matching_span(wanted) is some(found) and found.has(depth))
    == (is_below(wanted.min, @window_at(depth).max) and is_below(@window_at(depth).min, wanted.max))
}
