type Verb = species | well | sample | fault | age | search | fetch

// A request may be refused, but no argument can make the parser panic.
test "any arguments can be parsed or refused" (verb: Verb, arguments: List<Text>, junk: List<u8>) {
  command = if verb is :search { Text("MATCH") } else { verb.name.upper_ascii() }
  _ = parse("{command} {arguments.join(" ")}") catch _ {}
  _ = parse(junk) catch _ {}
  _ = parse_sign_in(junk)
}
