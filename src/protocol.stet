// Parses a line into a request. README.md lists the commands.
import ./fossils { Age, MillionYears, Name, Range }
import ./rejection { Rejection }

pub type Request = species(name: Name, range: Range)

// Returns the token from a connection's first line.
pub fn parse_sign_in(line: [u8]) -> Text? {
  ["AUTH", token] = (try line.utf8()).words().list() else return none
  token
}

pub fn parse(line: [u8]) -> Request {
  text = line.utf8() else fail Rejection(:bad, "that isn't UTF-8")
  match text.words().list()[..] {
    ["SPECIES", name, youngest, oldest] => :species(parse_name(name), parse_range(youngest, oldest))
    else => fail Rejection(:bad, "no such command, or the wrong arguments for it")
  }
}

fn parse_name(word: Str) -> Name {
  Name.of(word) else fail Rejection(:bad, "a name is 1 to 64 ASCII characters, with no colon")
}

fn parse_age(word: Str) -> Age {
  if MillionYears.read(word) is some(number) and Age.of(number) is some(age) { return age }
  fail Rejection(:bad, "an age is 0 to 4600 Ma, with up to 6 decimal places")
}

fn parse_range(first: Str, second: Str) -> Range {
  (youngest, oldest) = (parse_age(first), parse_age(second))
  if youngest >= oldest {
    fail Rejection(:bad, "a range goes from a younger age to an older one")
  }

  Range { youngest, oldest }
}
