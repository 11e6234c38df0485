// What a specialist loads. Each value's limits are part of its type, so they're checked once, where
// it's read from a request or from the disk.

pub type MillionYears = Decimal(6)
pub type Age = MillionYears where 0 <= it <= 4_600

pub type Metres = Decimal(2)
pub type Depth = Metres where 0 <= it <= 20_000

pub const depth_step: Metres = 0.01  // from one depth to the next

// The name of a species, a well or a sample. It has no colon, since replies join names with one.
pub type Name = Text where is_name(it)

fn is_name(text: Str) -> Bool {
  1 <= text.size <= 64 and text.bytes.all(c => c is '!'..='~' and c != ':')
}

// When a species lived. That includes its youngest age, and leaves out its oldest.
pub data Range { youngest: Age, oldest: Age } where youngest < oldest

// A core's fossils lie where they were buried. Those in cuttings may have fallen down the hole.
pub type Kind = core | cuttings

// The species are sorted, and each comes once.
pub data Sample { depth: Depth, kind: Kind, species: List<Name> }

// One species in one sample, with all that's needed to date the rock by it. It has its sample's
// kind, except that `Marks.evidence`, and so a chart, gives a picked one the kind `core`.
pub data Find { sample: Name, species: Name, depth: Depth, kind: Kind, range: Range }

// The depths from `top` to `base`, including both.
pub data Span { top: Depth, base: Depth } where top <= base

pub fn Span.has(self, depth: Depth) -> Bool { @top <= depth <= @base }

// Starts a new part at each of the depths, and returns the parts from the top down.
pub fn Span.split_at(self, tops: Set<Depth>) -> List<Span> {
  require tops.all(depth => @top < depth <= @base)
  claim every part in result { @is_part(part, tops) }
  claim every depth: Depth {
    if @has(depth) {
      any part in result { part.has(depth) }
    }
  }

  var parts = List<Span>(), top = @top
  sorted_tops = tops.keys().sorted()
  for at, next_top in sorted_tops {
    invariant top == if at == 0 { @top } else { sorted_tops[at - 1] }

    parts.push(Span { top, base: next_top - depth_step })
    top = next_top
  }

  parts.push(Span { top, base: @base })
  parts
}

// Whether the part runs from one of the tops to just above the next.
pub spec fn Span.is_part(self, part: Span, tops: Set<Depth>) -> Bool {
  @has(part.top)
    and @has(part.base)
    and (part.top == @top or tops.has(part.top))
    and (part.base == @base or any top in tops { top == part.base + depth_step })
    and every top in tops { top <= part.top or top > part.base }
}
