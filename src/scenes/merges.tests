// Carrying a session's changes over to another session's commit.
import tasks
import server/scenarios
import ./client {
  mark_and_commit, ok_or_code, restart_after_power_loss, rows, run_all, run_batch, send, sign_in,
  with_server,
}
import ./sample_wells { load_cuttings, load_empty_wells }

with scenarios

// Starts the server, with Ann signed in on the connections "ann" and "ann-2".
fn with_two_sessions(scenario: fn()) {
  with_server(() => {
    sign_in("ann-2")
    scenario()
  })
}

test "a merge keeps both sessions' marks, and saves nothing until it's committed" {
  with_two_sessions(() => {
    load_cuttings()
    expect send("ann", "PICKTOPS w 0 1000") == "OK 3 1"
    mark_and_commit("ann-2", ["FAULT w 900", "DISPLACE w w2 Y", "PICK w w1 A"], revision: 1)
    expect ok_or_code("ann", "COMMIT w") == "conflict"
    expect send("ann", "MERGE w") == "OK 1"

    committed: List<Text> = ["fault 900.00", "displaced w2 Y", "picked w1 A"]
    expect rows("ann", "LIST MARKS w") == committed + ["picked w2 B", "picked w3 C"]
    expect rows("ann-2", "LIST MARKS w") == committed
    expect rows("ann", "LIST MARKS w COMMITTED") == committed
    expect send("ann", "COMMIT w") == "OK 2"

    restart_after_power_loss(["ann"])
    expect send("ann", "AGE w 300 COMMITTED") == "OK 10:w1:A 30:w2:B consistent"
  })
}

test "repeating a committed mark is no change, and nor is making one and taking it back" {
  with_two_sessions(() => {
    load_cuttings()
    mark_and_commit("ann", ["FAULT w 900", "DISPLACE w w2 Y", "PICK w w1 A"], revision: 1)
    run_all("ann", ["FAULT w 900", "RESTORE w w2 Y", "FAULT w 700", "UNFAULT w 700"])
    mark_and_commit("ann-2", ["UNFAULT w 900", "UNPICK w w1 A", "FAULT w 700"], revision: 2)
    expect send("ann", "MERGE w") == "OK 2"
    expect rows("ann", "LIST MARKS w") == ["fault 700.00"]
  })
}

test "after a merge, the session starts from the commit that it merged" {
  with_two_sessions(() => {
    load_cuttings()
    run_all("ann", ["PICK w w2 B"])
    mark_and_commit("ann-2", ["FAULT w 900"], revision: 1)
    expect send("ann", "MERGE w") == "OK 1"

    mark_and_commit("ann-2", ["UNFAULT w 900"], revision: 2)
    mark_and_commit("ann-2", ["FAULT w 800"], revision: 3)
    expect ok_or_code("ann", "COMMIT w") == "conflict"
    for _ in 0..2 { expect send("ann", "MERGE w") == "OK 3" }
    expect rows("ann", "LIST MARKS w") == ["fault 800.00", "picked w2 B"]
    expect send("ann", "COMMIT w") == "OK 4"
  })
}

test "if two sessions move one fault, a merge keeps both" {
  with_two_sessions(() => {
    load_empty_wells()
    mark_and_commit("ann", ["FAULT w 500"], revision: 1)
    run_all("ann", ["UNFAULT w 500", "FAULT w 510"])
    mark_and_commit("ann-2", ["UNFAULT w 500", "FAULT w 520"], revision: 2)
    expect send("ann", "MERGE w") == "OK 2"
    expect rows("ann", "LIST MARKS w") == ["fault 510.00", "fault 520.00"]
    expect rows("ann", "LIST MARKS w COMMITTED") == ["fault 520.00"]
  })
}

test "a merge can leave a stretch contradictory" {
  with_two_sessions(() => {
    load_cuttings()
    mark_and_commit("ann", ["FAULT w 500", "DISPLACE w w3 C"], revision: 1)
    run_all("ann", ["PICK w w3 A"])
    mark_and_commit("ann-2", ["RESTORE w w3 C"], revision: 2)
    expect send("ann", "MERGE w") == "OK 2"
    expect rows("ann", "CONTRADICTIONS w") == ["w 600.00 28:w3:C 600.00 20:w3:A"]
    expect ok_or_code("ann", "COMMIT w") == "contradiction"

    run_all("ann", ["ROLLBACK w"])
    expect rows("ann", "LIST MARKS w") == ["fault 500.00"]
  })
}

test "a merge needs a well, and doesn't begin to mark it" {
  with_two_sessions(() => {
    load_cuttings()
    expect send("ann", "MERGE w") == "OK 0"
    expect ok_or_code("ann", "MERGE x") == "missing"
    for request in ["MERGE", "MERGE w COMMITTED"] { expect ok_or_code("ann", request) == "bad" }

    mark_and_commit("ann-2", ["FAULT w 900"], revision: 1)
    expect rows("ann", "LIST MARKS w") == ["fault 900.00"]
    expect send("ann", "COMMIT w") == "OK 2"
  })
}

test "a session is still marking a well after a merge that leaves it no changes" {
  with_two_sessions(() => {
    load_cuttings()
    run_all("ann", ["FAULT w 900"])
    mark_and_commit("ann-2", ["FAULT w 900"], revision: 1)
    expect send("ann", "MERGE w") == "OK 1"

    mark_and_commit("ann-2", ["UNFAULT w 900"], revision: 2)
    expect rows("ann", "LIST MARKS w") == ["fault 900.00"]
    expect ok_or_code("ann", "COMMIT w") == "conflict"
    expect send("ann", "MERGE w") == "OK 2"
    expect rows("ann", "LIST MARKS w") == []
  })
}

test "a merge that would leave over 100 faults is refused, and changes nothing" {
  with_two_sessions(() => {
    load_cuttings()
    run_all("ann", ["FAULT w 900", "PICK w w2 B"])
    run_batch("ann-2", List.filled_by(100, n => "FAULT w {n + 1}"))
    expect send("ann-2", "COMMIT w") == "OK 1"
    expect ok_or_code("ann", "MERGE w") == "full"
    expect rows("ann", "LIST MARKS w") == ["fault 900.00", "picked w2 B"]
    expect ok_or_code("ann", "COMMIT w") == "conflict"

    run_all("ann", ["UNFAULT w 900"])
    expect send("ann", "MERGE w") == "OK 1"
    expect rows("ann", "LIST MARKS w").size == 101
  })
}

test "a merge is refused while one session has picked a find that the other displaced" {
  (mine, undo, my_row, theirs, their_row) = each(
    ("PICK", "UNPICK", "picked", "DISPLACE", "displaced"),
    ("DISPLACE", "RESTORE", "displaced", "PICK", "picked"),
  )
  with_two_sessions(() => {
    load_cuttings()
    run_batch("ann", ["{mine} w w3 C", "{mine} w w2 B", "FAULT w 900"])
    run_batch("ann-2", ["{theirs} w w3 C", "{theirs} w w2 B"])
    mark_and_commit("ann-2", ["FAULT w 800"], revision: 1)
    expect ok_or_code("ann", "MERGE w") == "conflict"
    expect rows("ann", "LIST MARKS w") == ["fault 900.00", "{my_row} w2 B", "{my_row} w3 C"]
    expect ok_or_code("ann", "COMMIT w") == "conflict"

    for find in ["w2 B", "w3 C"] {
      expect send("ann", "MERGE w") == "ERR conflict {find} would be both picked and displaced"
      expect send("ann", "{undo} w {find}") == "OK"
    }

    expect send("ann", "MERGE w") == "OK 1"
    expect rows("ann", "LIST MARKS w")
      == ["fault 800.00", "fault 900.00", "{their_row} w2 B", "{their_row} w3 C"]
  })
}

test "either session can displace a find whose pick they both started from" {
  with_two_sessions(() => {
    load_cuttings()
    mark_and_commit("ann", ["PICK w w1 A", "PICK w w2 B"], revision: 1)
    run_all("ann", ["DISPLACE w w1 A"])
    mark_and_commit("ann-2", ["DISPLACE w w2 B"], revision: 2)
    expect send("ann", "MERGE w") == "OK 2"
    expect rows("ann", "LIST MARKS w") == ["displaced w1 A", "displaced w2 B"]
  })
}

test "a merge that races a commit takes in all of it, or none of it and then conflicts" {
  with_two_sessions(() => {
    load_cuttings()
    run_all("ann", ["PICK w w2 B"])
    mark_and_commit("ann-2", ["FAULT w 900"], revision: 1)
    run_all("ann-2", ["UNFAULT w 900", "FAULT w 800"])
    (merge, commit) = simulate(
      only: [],
      () => tasks.all(() => send("ann", "MERGE w"), () => send("ann-2", "COMMIT w")),
    )
    expect commit == "OK 2"

    marks = rows("ann", "LIST MARKS w").join(", ")
    ending = "{merge}; {marks}; {ok_or_code("ann", "COMMIT w")}"
    expect ending == "OK 1; fault 900.00, picked w2 B; conflict"
      or ending == "OK 2; fault 800.00, picked w2 B; OK 3"
  })
}

test "when three sessions merge and commit at once, none loses a change" {
  with_two_sessions(() => {
    load_cuttings()
    sign_in("ann-3")
    mark_and_commit("ann", ["FAULT w 900"], revision: 1)
    changes = [("ann", "UNFAULT w 900"), ("ann-2", "DISPLACE w w2 Y"), ("ann-3", "PICK w w1 A")]
    for (connection, change) in changes { run_all(connection, [change]) }

    replies = simulate(only: [], () => tasks.map(changes, ((connection, _)) => {
      // Each of the other two can get in first once.
      var reply = ok_or_code(connection, "COMMIT w")
      for _ in 0..2 {
        if reply != "conflict" { break }
        expect send(connection, "MERGE w").starts_with("OK ")
        reply = ok_or_code(connection, "COMMIT w")
      }

      reply
    }))

    expect replies.sorted() == ["OK 2", "OK 3", "OK 4"]
    expect rows("ann", "LIST MARKS w COMMITTED") == ["displaced w2 Y", "picked w1 A"]
  })
}
