// Takes generated steps on the real server. Its replies are compared with those of model.tests, and
// then Bob's with those that he gets if Ann does nothing.
import random
import server/scenarios
import ./client { reconnect, restart_after_power_loss, rows, send, sign_in, with_server }
import ./model { Action, Caller, Model, Word }

with scenarios

type Step = act(Caller, Action) | reconnect(Caller) | lose_power
type Steps = List<Step> where it.size <= 24

// Ann's two sessions start with rival drafts of one well, and Bob has a well of that name too.
const opening: List<(Caller, Action)> = [
  (:desk, :species(:a, 1, 1)),
  (:desk, :species(:b, 1, 2)),
  (:desk, :well(:a, 2)),
  (:desk, :sample(:a, :b, 2, :core, (:a, :b))),
  (:desk, :mark(:a, :fault(2))),
  (:laptop, :mark(:a, :displaced(:b, :a))),
  (:bob, :species(:a, 3, 1)),
  (:bob, :well(:a, 3)),
]

// These give each specialist some finds to pick.
const cuttings: List<(Caller, Action)> = [
  (:desk, :well(:b, 3)),
  (:desk, :sample(:b, :b, 2, :cuttings, (:a, :b))),
  (:bob, :sample(:a, :b, 2, :cuttings, (:a, :a))),
]

// Returns the reply as the model gives it, which has the words of an error only if that's `bad`.
fn ask(caller: Caller, request: Str) -> Text {
  reply = send(caller.connection, request)
  if reply.words().list() is ["ERR", code, _, ..] and code != "bad" { code } else { reply }
}

fn take_step(edit expected: Model, step: Step) {
  match step {
    :act(caller, action) => expect ask(caller, action.request()) == expected.respond(caller, action)
    :reconnect(caller) => {
      reconnect(caller.connection)
      expected.disconnect(caller)
    }
    :lose_power => {
      restart_after_power_loss(Caller.all.map(caller => caller.connection))
      for caller in Caller.all { expected.disconnect(caller) }
    }
  }
}

fn expect_same_view(expected: Model, caller: Caller) {
  expect rows(caller.connection, "LIST WELLS") == expected.well_rows(caller)
  for well in Word.all {
    for (view, is_committed) in [("", false), (" COMMITTED", true)] {
      if expected.missing(caller, well, is_committed) is some(refusal) {
        name = well.name
        for query in ["AGE {name} 0", "MATCH {name} 0 0", "PROFILE {name}", "LIST MARKS {name}"] {
          expect (query, send(caller.connection, "{query}{view}")) == (query, refusal)
        }
      }

      if expected.mark_rows(caller, well, is_committed) is some(marks) {
        expect rows(caller.connection, "LIST MARKS {well.name}{view}") == marks
      }

      for depth in 0..=3 {
        expect ask(caller, "AGE {well.name} {depth}{view}")
          == expected.age(caller, well, depth, is_committed)
        if expected.too_deep(caller, well, depth, is_committed) is some(refusal) {
          expect ask(caller, "MATCH {well.name} 0 {depth}{view}") == refusal
        }
      }
    }
  }
}

test "three sessions of two specialists get the model's replies, through power failures" (
  steps: Steps,
  has_cuttings: Bool,
) {
  with_server(() => {
    for connection in ["ann-laptop", "bob"] { sign_in(connection) }
    var expected = Model()
    for (caller, action) in opening { take_step(edit expected, :act(caller, action)) }
    if has_cuttings {
      for (caller, action) in cuttings { take_step(edit expected, :act(caller, action)) }
    }

    for step in steps { take_step(edit expected, step) }
    for caller in Caller.all { expect_same_view(expected, caller) }

    // This shows whose drafts are out of date.
    for caller in Caller.all {
      for well in Word.all { take_step(edit expected, :act(caller, :commit(well))) }
    }

    for caller in Caller.all { expect_same_view(expected, caller) }
  })
}

// Generated steps are too few and too scattered to give a merge much to do.
test "two sessions that keep marking, committing and merging one well get the model's replies" {
  marks: List<model.Mark> = [
    :fault(1),
    :fault(2),
    :displaced(:b, :a),
    :displaced(:b, :b),
    :picked(:b, :a),
    :picked(:b, :b),
  ]
  with_server(() => {
    for connection in ["ann-laptop", "bob"] { sign_in(connection) }
    var expected = Model(), rng = random.new(1), refused_merges = 0, useful_merges = 0
    for (caller, action) in opening + cuttings { take_step(edit expected, :act(caller, action)) }
    for _ in 0..2_000 {
      (caller, mark) = ([Caller.desk, Caller.laptop][rng.below(2)], marks[rng.below(marks.size)])
      action: Action = match rng.below(20) {
        0 => :rollback(:b)
        1 => :pick_tops(:b, 1, 3)
        2..=4 => :commit(:b)
        5..=7 => :merge(:b)
        8..=11 => :mark(:b, mark)
        else => :unmark(:b, mark)
      }

      before = expected.mark_rows(caller, :b)
      reply = ask(caller, action.request())
      after = rows(caller.connection, "LIST MARKS b")
      expect reply == expected.respond(caller, action)
      expect expected.mark_rows(caller, :b) == after
      if action is :merge(_) and reply == "conflict" { refused_merges += 1 }
      if action is :merge(_) and before != after { useful_merges += 1 }
    }

    expect refused_merges >= 5 and useful_merges >= 20
  })
}

// ## Two worlds

// Runs the steps on a new server, and then every kind of query. Returns all that Bob was sent.
fn replies_to_bob(steps: [(Caller, Action)]) -> List<Text> {
  var replies = List<Text>()
  with_server(() => {
    for connection in ["ann-laptop", "bob"] { sign_in(connection) }
    for (caller, action) in steps {
      reply = send(caller.connection, action.request())
      if caller is :bob { replies.push(reply) } else { _ = send(caller.connection, "LIST WELLS") }
    }

    var queries: List<Text> = ["LIST SPECIES", "LIST WELLS", "CONTRADICTIONS"]
    for well in ["a", "b"] {
      queries.extend(["LIST SAMPLES {well}", "LIST TOPS {well}", "CONTRADICTIONS {well}"])
      for query in ["AGE {well} 2", "PROFILE {well}", "MATCH {well} 1 1", "LIST MARKS {well}"] {
        queries.extend([query, "{query} COMMITTED"])
      }
    }

    for query in queries {
      reply = send("bob", query)
      replies.push(reply)
      if reply.words().list() is ["OK", cursor, ..] {
        replies.push(send("bob", "FETCH {cursor} 99"))
      }
    }
  })

  replies
}

type Actions = List<(Caller, Action)> where it.size <= 24

test "Bob is sent the same, word for word, whether or not Ann does anything" (
  actions: Actions,
  has_cuttings: Bool,
) {
  var steps = opening + [(:desk, :commit(:a))]
  if has_cuttings { steps.extend(cuttings) }
  steps.extend(actions)
  expect replies_to_bob(steps) == replies_to_bob(steps.filter(((caller, _)) => caller is :bob))
}
