// Parses a line into a request. README.md lists the commands.
import ./cursors { CursorId, PageSize }
import ./fossils { Age, Depth, Kind, Metres, MillionYears, Name, Range, Sample, Span }
import ./marks { Fault, FindId, Mark }
import ./rejection { Rejection }

pub type Request =
  | species(name: Name, range: Range)
  | well(name: Name, total_depth: Depth)
  | sample(well: Name, name: Name, sample: Sample)
  | mark(well: Name, mark: Mark)
  | pick_tops(well: Name, span: Span)
  | commit(well: Name)
  | merge(well: Name)
  | rollback(well: Name)
  | age(well: Name, depth: Depth, view: View)
  | search(well: Name, span: Span, view: View)
  | open(Listing)
  | fetch(id: CursorId, size: PageSize)
  | close(id: CursorId)

// A query whose answer is just a cursor.
pub type Listing =
  | species
  | wells
  | samples(well: Name)
  | marks(well: Name, view: View)
  | tops(well: Name)
  | profile(well: Name, view: View)
  | contradictions(well: Name?)

// Whether a query reads the session's marks with all that's loaded now, or the last commit.
pub type View = draft | committed

// Returns the token from a connection's first line.
pub fn parse_sign_in(line: [u8]) -> Text? {
  ["AUTH", token] = (try line.utf8()).words().list() else return none
  token
}

pub fn parse(line: [u8]) -> Request {
  text = line.utf8() else fail Rejection(:bad, "that isn't UTF-8")
  words = text.words().list()
  match words[..] {
    ["SPECIES", name, youngest, oldest] => :species(parse_name(name), parse_range(youngest, oldest))
    ["WELL", name, depth] => :well(parse_name(name), parse_depth(depth))
    ["SAMPLE", well, name, depth, kind, ..] =>
      :sample(parse_name(well), parse_name(name), parse_sample(depth, kind, words[5..]))
    ["DISPLACE", well, sample, species] =>
      :mark(parse_name(well), :displace(parse_find(sample, species)))
    ["RESTORE", well, sample, species] =>
      :mark(parse_name(well), :restore(parse_find(sample, species)))
    ["PICK", well, sample, species] => :mark(parse_name(well), :pick(parse_find(sample, species)))
    ["UNPICK", well, sample, species] =>
      :mark(parse_name(well), :unpick(parse_find(sample, species)))
    ["PICKTOPS", well, top, base] => :pick_tops(parse_name(well), parse_span(top, base))
    ["FAULT", well, depth] => :mark(parse_name(well), :fault(parse_fault(depth)))
    ["UNFAULT", well, depth] => :mark(parse_name(well), :unfault(parse_fault(depth)))
    ["COMMIT", well] => :commit(parse_name(well))
    ["MERGE", well] => :merge(parse_name(well))
    ["ROLLBACK", well] => :rollback(parse_name(well))
    ["AGE", well, depth, ..] => :age(parse_name(well), parse_depth(depth), parse_view(words[3..]))
    ["MATCH", well, top, base, ..] =>
      :search(parse_name(well), parse_span(top, base), parse_view(words[4..]))
    ["PROFILE", well, ..] => :open(:profile(parse_name(well), parse_view(words[2..])))
    ["CONTRADICTIONS"] => :open(:contradictions(none))
    ["CONTRADICTIONS", well] => :open(:contradictions(parse_name(well)))
    ["LIST", "SPECIES"] => :open(:species)
    ["LIST", "WELLS"] => :open(:wells)
    ["LIST", "SAMPLES", well] => :open(:samples(parse_name(well)))
    ["LIST", "MARKS", well, ..] => :open(:marks(parse_name(well), parse_view(words[3..])))
    ["LIST", "TOPS", well] => :open(:tops(parse_name(well)))
    ["FETCH", id, size] => :fetch(parse_cursor_id(id), parse_page_size(size))
    ["CLOSE", id] => :close(parse_cursor_id(id))
    else => fail Rejection(:bad, "no such command, or the wrong arguments for it")
  }
}

fn parse_name(word: Str) -> Name {
  Name.of(word) else fail Rejection(:bad, "a name is 1 to 64 ASCII characters, with no colon")
}

fn parse_age(word: Str) -> Age {
  if MillionYears.read(word) is some(number) and Age.of(number) is some(age) { return age }
  fail Rejection(:bad, "an age is 0 to 4600 Ma, with up to 6 decimal places")
}

fn parse_range(first: Str, second: Str) -> Range {
  (youngest, oldest) = (parse_age(first), parse_age(second))
  if youngest >= oldest {
    fail Rejection(:bad, "a range goes from a younger age to an older one")
  }

  Range { youngest, oldest }
}

fn parse_depth(word: Str) -> Depth {
  if Metres.read(word) is some(number) and Depth.of(number) is some(depth) { return depth }
  fail Rejection(:bad, "a depth is 0 to 20000 m, with up to 2 decimal places")
}

fn parse_span(first: Str, second: Str) -> Span {
  (top, base) = (parse_depth(first), parse_depth(second))
  if top > base {
    fail Rejection(:bad, "the top can't be deeper than the base")
  }

  Span { top, base }
}

fn parse_sample(depth: Str, kind_name: Str, species_names: [Str]) -> Sample {
  kind = Kind.from_name(kind_name) else fail Rejection(:bad, "a sample is core or cuttings")
  var species = species_names.map(name => parse_name(name)).sorted()
  species.dedup()
  Sample { depth: parse_depth(depth), kind, species }
}

fn parse_find(sample: Str, species: Str) -> FindId {
  FindId { sample: parse_name(sample), species: parse_name(species) }
}

fn parse_fault(word: Str) -> Fault {
  Fault.of(parse_depth(word)) else fail Rejection(:bad, "a fault has to be below the surface")
}

fn parse_view(last_words: [Str]) -> View {
  match last_words {
    [] => :draft
    ["COMMITTED"] => :committed
    else => fail Rejection(:bad, "only COMMITTED can follow the arguments")
  }
}

fn parse_cursor_id(word: Str) -> CursorId {
  CursorId(word.parse_digits(10) else fail Rejection(:bad, "a cursor is a number"))
}

fn parse_page_size(word: Str) -> PageSize {
  if word.parse_digits(10) is some(number) and PageSize.of(number) is some(size) { return size }
  fail Rejection(:bad, "a fetch is for 1 to 10000 rows")
}
