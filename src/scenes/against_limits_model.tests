// Takes random steps on forty connections to the real server, and compares its replies with those
// of limits_model.tests.
import random
import server/scenarios { close }
import ./client { run_all, send, sign_in, with_server }
import ./limits_model { LimitsModel, Rows }
import ./sample_wells { load_long_rows }

with scenarios

// Returns the first line of the reply to a step that's drawn at random. Most steps open a cursor,
// so that a long run reaches the limits.
fn take_random_step(edit expected: LimitsModel, edit rng: random.Rng, large: (Str, Rows)) -> Text {
  number = rng.below(40)
  specialist = if number < 36 { "ann" } else { "bob" }
  connection = "{specialist}-{number}"
  if not expected.is_signed_in(connection) {
    reply = send(connection, "AUTH {specialist}-0123456789abcdef")
    expect reply == expected.sign_in(connection, specialist)
    if reply.starts_with("OK ") { run_all(connection, ["FAULT w 50"]) } else { close(connection) }
    return reply
  }

  (request, wanted) = match (rng.below(100), rng.choice(expected.cursor_ids(connection))) {
    (0, _) => {
      close(connection)
      expected.disconnect(connection)
      return ""
    }
    (1..=5, some(id)) => ("CLOSE {id}", expected.close(connection, id))
    (6..=20, some(id)) => {
      size = [1, 60, 1_000, 10_000][rng.below(4)]
      ("FETCH {id} {size}", expected.fetch(connection, id, size))
    }
    // This shows that the session still has its mark.
    (21..=25, _) => ("LIST MARKS w", expected.open(connection, Rows { count: 1, size: 11 }))
    else => (Text(large.0), expected.open(connection, large.1))
  }

  expect (connection, request, send(connection, request).lines()[0])
    == (connection, request, wanted[..])
  wanted
}

test "whatever their sessions do, specialists are refused just when they'd hold too much" {
  set_time_limit(120s)
  (large, limit) = each(
    (("LIST SPECIES", Rows { count: 2_000, size: 68 }), "500000 rows"),
    (("LIST SAMPLES w", Rows { count: 100, size: 32_515 }), "50000000 bytes"),
  )
  with_server(() => {
    sign_in("bob")
    for connection in ["ann", "bob"] {
      load_long_rows(connection, 2_000)
      close(connection)
    }

    var expected = LimitsModel(), rng = random.new(1), replies = List<Text>()
    for _ in 0..1_000 {
      replies.push(take_random_step(edit expected, edit rng, large))
    }

    for met in ["32 sessions", limit] { expect replies.count(reply => reply.ends_with(met)) >= 20 }
  })
}
