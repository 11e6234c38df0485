// These tests run the real main on a simulated network, disk and clock.
import tasks
import server/scenarios { checkpoint, send_sigterm, set_disk_fault, wait, write_bytes }
import ./scenes/client {
  mark_and_commit, ok_or_code, restart_after_power_loss, rows, run_all, run_batch, send, sign_in,
  with_server,
}
import ./scenes/sample_wells { load_cuttings, load_cuttings_and_cores, load_north_well }

with scenarios

// ## Connections

test "a client that doesn't begin with a good token is cut off" {
  with_server(() => {
    first_line = each("AUTH wrong", "AUTH", "SPECIES a 1 2", "")
    reply = write_bytes("stranger", "{first_line}\nSPECIES a 1 2\n", 1s)
    expect reply.bytes().starts_with("ERR auth ") and reply.bytes().count(c => c == '\n') == 1
    expect reply.is_closed()
  })
}

test "a mistake doesn't end a session, and nor does an hour's thought" {
  with_server(() => {
    for mistake in ["SPEICES a 1 2", "SPECIES a 1", "", "x".repeat(70_000)[..]] {
      expect ok_or_code("ann", mistake) == "bad"
    }

    wait(1h)
    expect send("ann", "SPECIES a 1 2") == "OK"
  })
}

test "a client can't hold a connection by trickling its first line" {
  with_server(() => {
    for _ in 0..3 {
      expect not write_bytes("stranger", "A", 1s).is_closed()
      wait(20s)
    }

    expect write_bytes("stranger", "A", 1s).is_closed()
  })
}

test "a shutdown doesn't wait for an idle client" {
  with_server(() => {
    since = checkpoint()
    send_sigterm()
    expect since.exit_codes() == [0]
    expect checkpoint().at - since.at < 1000
  })
}

test "no kind of reply waits for a slow request that follows it" {
  (connection, request, reply) = each(
    ("new", "AUTH ann-0123456789abcdef", "OK ann"),
    ("ann", "FAULT w 5", "OK"),
    ("ann", "AGE w 5", "OK - - consistent"),
    ("ann", "FETCH 1 1", "ERR missing no cursor 1"),
    ("ann", "COMMIT v", "ERR missing no well v"),
  )
  with_server(() => {
    run_all("ann", ["WELL w 100"])
    set_disk_fault(:slow(3s))
    expect write_bytes(connection, "{request}\nSPECIES a 1 2\n", 1s).bytes() == "{reply}\n".bytes
    expect write_bytes(connection, "", 1m).bytes() == "OK\n".bytes
  })
}

// ## Picks

test "a picked find sets a maximum, in its own session, until it's unpicked" {
  with_server(() => {
    load_cuttings_and_cores()
    unpicked = "OK 10:w1:A 50:w5:D consistent"
    expect send("ann", "AGE w 300") == unpicked
    run_all("ann", ["PICK w w2 B", "PICK w w2 B"])
    expect send("ann", "AGE w 300") == "OK 10:w1:A 30:w2:B consistent"
    expect send("ann", "AGE w 400.01") == "OK 18:w2:B 50:w5:D consistent"
    expect rows("ann", "LIST SAMPLES w")[1] == "w2 400.00 cuttings A B Y"

    sign_in("ann-laptop")
    expect send("ann-laptop", "AGE w 300") == unpicked

    run_all("ann", ["UNPICK w w2 B"])
    expect ok_or_code("ann", "UNPICK w w2 B") == "missing"
    expect send("ann", "AGE w 300") == unpicked
  })
}

test "a pick has to be of a find in cuttings" {
  with_server(() => {
    load_cuttings_and_cores()
    expect ok_or_code("ann", "PICK w w5 D") == "bad"
    for request in ["PICK w w1 B", "PICK w w5 A", "PICK w w6 A", "PICK x w1 A", "UNPICK w w5 D"] {
      expect ok_or_code("ann", request) == "missing"
    }

    expect rows("ann", "LIST MARKS w") == []
  })
}

test "a pick can make a contradiction, and displacing its find removes it for good" {
  with_server(() => {
    load_cuttings_and_cores()
    run_all("ann", ["PICK w w3 A"])
    expect rows("ann", "CONTRADICTIONS w") == ["w 600.00 28:w3:C 600.00 20:w3:A"]
    expect ok_or_code("ann", "COMMIT w") == "contradiction"

    run_all("ann", ["DISPLACE w w3 A"])
    expect rows("ann", "LIST MARKS w") == ["displaced w3 A"]
    expect ok_or_code("ann", "PICK w w3 A") == "bad"

    run_all("ann", ["RESTORE w w3 A"])
    expect rows("ann", "LIST MARKS w") == []
    expect send("ann", "COMMIT w") == "OK 1"
  })
}

test "picks are listed after the other marks, by sample and then species" {
  with_server(() => {
    load_cuttings_and_cores()
    run_all("ann", ["PICK w w3 A", "PICK w w2 Y", "PICK w w2 B", "DISPLACE w w4 C", "FAULT w 500"])
    expect rows("ann", "LIST MARKS w")
      == ["fault 500.00", "displaced w4 C", "picked w2 B", "picked w2 Y", "picked w3 A"]
  })
}

// ## Tops

test "each species' top is listed with its state" {
  with_server(() => {
    load_cuttings_and_cores()
    expect rows("ann", "LIST TOPS w") == [
      "200.00 w1 A open",
      "400.00 w2 B open",
      "400.00 w2 Y clash",
      "600.00 w3 C open",
      "800.00 w5 D core",
    ]
    expect ok_or_code("ann", "LIST TOPS w COMMITTED") == "bad"
    expect ok_or_code("ann", "LIST TOPS x") == "missing"
  })
}

test "each stretch has its own tops, and one under a fault may have fallen across it" {
  with_server(() => {
    load_cuttings_and_cores()
    run_all("ann", ["FAULT w 500"])
    expect rows("ann", "LIST TOPS w") == [
      "200.00 w1 A open",
      "400.00 w2 B open",
      "400.00 w2 Y clash",
      "600.00 w3 A clash",
      "600.00 w3 B above",
      "600.00 w3 C open",
      "800.00 w5 D core",
    ]
    expect send("ann", "PICKTOPS w 0 1000") == "OK 3 3"
    expect send("ann", "AGE w 450") == "OK 18:w2:B - consistent"
    expect send("ann", "AGE w 500") == "OK - 40:w3:C consistent"

    run_all("ann", ["DISPLACE w w2 B"])
    expect rows("ann", "LIST TOPS w") == [
      "200.00 w1 A picked",
      "400.00 w2 Y open",
      "600.00 w3 A clash",
      "600.00 w3 B open",
      "600.00 w3 C picked",
      "800.00 w5 D core",
    ]
  })
}

test "tops at one depth go by the ASCII order of names, and a pick doesn't make a find the top" {
  with_server(() => {
    run_all("ann", ["SPECIES a 1 2", "SPECIES B 1 2", "WELL w 100"])
    run_all("ann", ["SAMPLE w s9 10 cuttings a B", "SAMPLE w s10 10 cuttings a", "PICK w s9 a"])
    expect rows("ann", "LIST TOPS w") == ["10.00 s9 B open", "10.00 s10 a open"]
  })
}

test "the open tops between two depths are picked, and those passed over are counted" {
  with_server(() => {
    load_cuttings_and_cores()
    expect send("ann", "PICKTOPS w 400 600") == "OK 2 1"
    expect rows("ann", "LIST MARKS w") == ["picked w2 B", "picked w3 C"]
    expect send("ann", "PICKTOPS w 0 1000") == "OK 1 1"
    expect send("ann", "PICKTOPS w 0 1000") == "OK 0 1"
    for depths in ["600 400", "0 1000.01", "1000.01 1000.01", "0", "0 1000 COMMITTED"] {
      expect ok_or_code("ann", "PICKTOPS w {depths}") == "bad"
    }

    expect ok_or_code("ann", "PICKTOPS x 0 1000") == "missing"
  })
}

test "a well with no core is dated by its tops, and then merged, as README.md shows" {
  with_server(() => {
    run_all("ann", ["SPECIES A 10 20", "SPECIES B 18 30", "SPECIES Y 2 18", "WELL east 1000"])
    run_all("ann", ["SAMPLE east e1 200 cuttings A", "SAMPLE east e2 400 cuttings A B Y"])
    expect send("ann", "AGE east 300") == "OK 10:e1:A - consistent"
    expect rows("ann", "LIST TOPS east")
      == ["200.00 e1 A open", "400.00 e2 B open", "400.00 e2 Y clash"]
    expect send("ann", "PICKTOPS east 0 1000") == "OK 2 1"
    expect send("ann", "AGE east 300") == "OK 10:e1:A 30:e2:B consistent"
    expect send("ann", "COMMIT east") == "OK 1"

    run_all("ann", ["DISPLACE east e2 Y"])
    sign_in("ann-laptop")
    run_all("ann-laptop", ["FAULT east 900"])
    expect send("ann-laptop", "COMMIT east") == "OK 2"
    expect send("ann", "COMMIT east") == "ERR conflict another session has committed revision 2"
    expect send("ann", "MERGE east") == "OK 2"
    expect rows("ann", "LIST MARKS east")
      == ["fault 900.00", "displaced e2 Y", "picked e1 A", "picked e2 B"]
    expect send("ann", "COMMIT east") == "OK 3"
  })
}

test "picked tops narrow a search, until they're rolled back" {
  with_server(() => {
    load_cuttings_and_cores()
    expect rows("ann", "MATCH v 100 100") == ["match w 0.00 599.99 - 50:w5:D"]
    expect send("ann", "PICKTOPS w 0 1000") == "OK 3 1"
    expect rows("ann", "MATCH v 100 100") == ["match w 200.01 599.99 10:w1:A 40:w3:C"]
    run_all("ann", ["ROLLBACK w"])
    expect rows("ann", "MATCH v 100 100") == ["match w 0.00 599.99 - 50:w5:D"]
  })
}

test "committed picks survive a restart, stay on their finds, and can outdate their commit" {
  with_server(() => {
    load_cuttings_and_cores()
    expect send("ann", "PICKTOPS w 0 1000") == "OK 3 1"
    expect send("ann", "COMMIT w") == "OK 1"

    restart_after_power_loss(["ann"])
    expect send("ann", "AGE w 300 COMMITTED") == "OK 10:w1:A 30:w2:B consistent"

    run_all("ann", ["SAMPLE w w0 350 cuttings B"])
    expect rows("ann", "LIST TOPS w").filter(row => row.contains(" B ")) == ["350.00 w0 B open"]
    expect rows("ann", "LIST MARKS w") == ["picked w1 A", "picked w2 B", "picked w3 C"]

    expect send("ann", "COMMIT v") == "OK 1"
    run_all("ann", ["SPECIES B 18 31"])
    expect rows("ann", "MATCH v 100 100 COMMITTED") == ["outdated w"]
  })
}

test "picking tops can lead to a conflict only if it picked some" {
  with_server(() => {
    load_cuttings_and_cores()
    for i in 1..=3 { sign_in("ann-{i}") }
    (request, reply) =
      each(("PICKTOPS w 0 100", "OK 0 0"), ("PICKTOPS w 0 1000.01", "bad"), ("PICK w w5 D", "bad"))
    expect ok_or_code("ann-1", request) == reply
    expect send("ann-2", "PICKTOPS w 200 200") == "OK 1 0"
    run_all("ann-3", ["PICK w w3 C"])
    expect send("ann-3", "COMMIT w") == "OK 1"

    expect ok_or_code("ann-2", "COMMIT w") == "conflict"
    expect send("ann-1", "COMMIT w") == "OK 2"
    expect rows("ann-1", "LIST MARKS w COMMITTED") == ["picked w3 C"]
  })
}

test "picking tops while another session commits either builds on that commit or conflicts" {
  with_server(() => {
    load_cuttings_and_cores()
    sign_in("ann-laptop")
    run_all("ann-laptop", ["DISPLACE w w2 B"])
    (picking, commit) = simulate(
      only: [],
      () => tasks.all(() => send("ann", "PICKTOPS w 0 1000"), () => send("ann-laptop", "COMMIT w")),
    )
    expect commit == "OK 1"

    marks = rows("ann", "LIST MARKS w").join(", ")
    expect (picking[..], marks[..], ok_or_code("ann", "COMMIT w")[..]) is (
      "OK 3 1",
      "picked w1 A, picked w2 B, picked w3 C",
      "conflict",
    ) | ("OK 4 0", "displaced w2 B, picked w1 A, picked w2 Y, picked w3 B, picked w3 C", "OK 2")
  })
}

// ## Merging

// Starts the server, with Ann signed in on the connections "ann" and "ann-2".
fn with_two_sessions(scenario: fn()) {
  with_server(() => {
    sign_in("ann-2")
    scenario()
  })
}

test "a merge keeps both sessions' marks, and saves nothing until it's committed" {
  with_two_sessions(() => {
    load_cuttings()
    expect send("ann", "PICKTOPS w 0 1000") == "OK 3 1"
    mark_and_commit("ann-2", ["FAULT w 900", "DISPLACE w w2 Y", "PICK w w1 A"], revision: 1)
    expect ok_or_code("ann", "COMMIT w") == "conflict"
    expect send("ann", "MERGE w") == "OK 1"

    committed: List<Text> = ["fault 900.00", "displaced w2 Y", "picked w1 A"]
    expect rows("ann", "LIST MARKS w") == committed + ["picked w2 B", "picked w3 C"]
    expect rows("ann-2", "LIST MARKS w") == committed
    expect rows("ann", "LIST MARKS w COMMITTED") == committed
    expect send("ann", "COMMIT w") == "OK 2"

    restart_after_power_loss(["ann"])
    expect send("ann", "AGE w 300 COMMITTED") == "OK 10:w1:A 30:w2:B consistent"
  })
}

test "repeating a committed mark is no change, and nor is making one and taking it back" {
  with_two_sessions(() => {
    load_cuttings()
    mark_and_commit("ann", ["FAULT w 900", "DISPLACE w w2 Y", "PICK w w1 A"], revision: 1)
    run_all("ann", ["FAULT w 900", "RESTORE w w2 Y", "FAULT w 700", "UNFAULT w 700"])
    mark_and_commit("ann-2", ["UNFAULT w 900", "UNPICK w w1 A", "FAULT w 700"], revision: 2)
    expect send("ann", "MERGE w") == "OK 2"
    expect rows("ann", "LIST MARKS w") == ["fault 700.00"]
  })
}

test "after a merge, the session starts from the commit that it merged" {
  with_two_sessions(() => {
    load_cuttings()
    run_all("ann", ["PICK w w2 B"])
    mark_and_commit("ann-2", ["FAULT w 900"], revision: 1)
    expect send("ann", "MERGE w") == "OK 1"

    mark_and_commit("ann-2", ["UNFAULT w 900"], revision: 2)
    mark_and_commit("ann-2", ["FAULT w 800"], revision: 3)
    expect ok_or_code("ann", "COMMIT w") == "conflict"
    for _ in 0..2 { expect send("ann", "MERGE w") == "OK 3" }
    expect rows("ann", "LIST MARKS w") == ["fault 800.00", "picked w2 B"]
    expect send("ann", "COMMIT w") == "OK 4"
  })
}

test "a merge can leave a stretch contradictory" {
  with_two_sessions(() => {
    load_cuttings()
    mark_and_commit("ann", ["FAULT w 500", "DISPLACE w w3 C"], revision: 1)
    run_all("ann", ["PICK w w3 A"])
    mark_and_commit("ann-2", ["RESTORE w w3 C"], revision: 2)
    expect send("ann", "MERGE w") == "OK 2"
    expect rows("ann", "CONTRADICTIONS w") == ["w 600.00 28:w3:C 600.00 20:w3:A"]
    expect ok_or_code("ann", "COMMIT w") == "contradiction"

    run_all("ann", ["ROLLBACK w"])
    expect rows("ann", "LIST MARKS w") == ["fault 500.00"]
  })
}

test "a merge needs a well, and doesn't begin to mark it" {
  with_two_sessions(() => {
    load_cuttings()
    expect send("ann", "MERGE w") == "OK 0"
    expect ok_or_code("ann", "MERGE x") == "missing"
    for request in ["MERGE", "MERGE w COMMITTED"] { expect ok_or_code("ann", request) == "bad" }

    mark_and_commit("ann-2", ["FAULT w 900"], revision: 1)
    expect rows("ann", "LIST MARKS w") == ["fault 900.00"]
    expect send("ann", "COMMIT w") == "OK 2"
  })
}

test "a session is still marking a well after a merge that leaves it no changes" {
  with_two_sessions(() => {
    load_cuttings()
    run_all("ann", ["FAULT w 900"])
    mark_and_commit("ann-2", ["FAULT w 900"], revision: 1)
    expect send("ann", "MERGE w") == "OK 1"

    mark_and_commit("ann-2", ["UNFAULT w 900"], revision: 2)
    expect rows("ann", "LIST MARKS w") == ["fault 900.00"]
    expect ok_or_code("ann", "COMMIT w") == "conflict"
    expect send("ann", "MERGE w") == "OK 2"
    expect rows("ann", "LIST MARKS w") == []
  })
}

test "a merge that would leave over 100 faults is refused, and changes nothing" {
  with_two_sessions(() => {
    load_cuttings()
    run_all("ann", ["FAULT w 900", "PICK w w2 B"])
    run_batch("ann-2", List.filled_by(100, n => "FAULT w {n + 1}"))
    expect send("ann-2", "COMMIT w") == "OK 1"
    expect ok_or_code("ann", "MERGE w") == "full"
    expect rows("ann", "LIST MARKS w") == ["fault 900.00", "picked w2 B"]
    expect ok_or_code("ann", "COMMIT w") == "conflict"

    run_all("ann", ["UNFAULT w 900"])
    expect send("ann", "MERGE w") == "OK 1"
    expect rows("ann", "LIST MARKS w").size == 101
  })
}

test "a merge is refused while one session has picked a find that the other displaced" {
  (mine, undo, my_row, theirs, their_row) = each(
    ("PICK", "UNPICK", "picked", "DISPLACE", "displaced"),
    ("DISPLACE", "RESTORE", "displaced", "PICK", "picked"),
  )
  with_two_sessions(() => {
    load_cuttings()
    run_batch("ann", ["{mine} w w3 C", "{mine} w w2 B", "FAULT w 900"])
    run_batch("ann-2", ["{theirs} w w3 C", "{theirs} w w2 B"])
    mark_and_commit("ann-2", ["FAULT w 800"], revision: 1)
    expect ok_or_code("ann", "MERGE w") == "conflict"
    expect rows("ann", "LIST MARKS w") == ["fault 900.00", "{my_row} w2 B", "{my_row} w3 C"]
    expect ok_or_code("ann", "COMMIT w") == "conflict"

    for find in ["w2 B", "w3 C"] {
      expect send("ann", "MERGE w") == "ERR conflict {find} would be both picked and displaced"
      expect send("ann", "{undo} w {find}") == "OK"
    }

    expect send("ann", "MERGE w") == "OK 1"
    expect rows("ann", "LIST MARKS w")
      == ["fault 800.00", "fault 900.00", "{their_row} w2 B", "{their_row} w3 C"]
  })
}

test "either session can displace a find whose pick they both started from" {
  with_two_sessions(() => {
    load_cuttings()
    mark_and_commit("ann", ["PICK w w1 A", "PICK w w2 B"], revision: 1)
    run_all("ann", ["DISPLACE w w1 A"])
    mark_and_commit("ann-2", ["DISPLACE w w2 B"], revision: 2)
    expect send("ann", "MERGE w") == "OK 2"
    expect rows("ann", "LIST MARKS w") == ["displaced w1 A", "displaced w2 B"]
  })
}

test "a merge that races a commit takes in all of it, or none of it and then conflicts" {
  with_two_sessions(() => {
    load_cuttings()
    run_all("ann", ["PICK w w2 B"])
    mark_and_commit("ann-2", ["FAULT w 900"], revision: 1)
    run_all("ann-2", ["UNFAULT w 900", "FAULT w 800"])
    (merge, commit) = simulate(
      only: [],
      () => tasks.all(() => send("ann", "MERGE w"), () => send("ann-2", "COMMIT w")),
    )
    expect commit == "OK 2"

    marks = rows("ann", "LIST MARKS w").join(", ")
    ending = "{merge}; {marks}; {ok_or_code("ann", "COMMIT w")}"
    expect ending == "OK 1; fault 900.00, picked w2 B; conflict"
      or ending == "OK 2; fault 800.00, picked w2 B; OK 3"
  })
}

test "when three sessions merge and commit at once, none loses a change" {
  with_two_sessions(() => {
    load_cuttings()
    sign_in("ann-3")
    mark_and_commit("ann", ["FAULT w 900"], revision: 1)
    changes = [("ann", "UNFAULT w 900"), ("ann-2", "DISPLACE w w2 Y"), ("ann-3", "PICK w w1 A")]
    for (connection, change) in changes { run_all(connection, [change]) }

    replies = simulate(only: [], () => tasks.map(changes, ((connection, _)) => {
      // Each of the other two can get in first once.
      var reply = ok_or_code(connection, "COMMIT w")
      for _ in 0..2 {
        if reply != "conflict" { break }
        expect send(connection, "MERGE w").starts_with("OK ")
        reply = ok_or_code(connection, "COMMIT w")
      }

      reply
    }))

    expect replies.sorted() == ["OK 2", "OK 3", "OK 4"]
    expect rows("ann", "LIST MARKS w COMMITTED") == ["displaced w2 Y", "picked w1 A"]
  })
}

// ## Crashes

test "what was confirmed survives a power failure" {
  with_server(() => {
    load_north_well()
    run_all("ann", ["FAULT north 50", "DISPLACE north n1 young"])
    expect send("ann", "COMMIT north") == "OK 1"

    restart_after_power_loss(["ann"])
    expect rows("ann", "LIST MARKS north") == ["fault 50.00", "displaced n1 young"]
    for request in ["AGE north 100", "AGE north 100 COMMITTED"] {
      expect send("ann", request) == "OK 5:n1:long 55:n3:long consistent"
    }
  })
}

// This runs many times, with a crash, a power loss, a full disk or a failed sync at each step.
test "whatever fails, a commit is saved whole or not at all, and a confirmed one is kept" {
  with_server(() => {
    run_all("ann", ["SPECIES a 1 2", "WELL w 100", "SAMPLE w s 5 core a", "FAULT w 50"])
    reply = simulate(() => send("ann", "COMMIT w"))

    // If the connection was cut, the commit may still be on its way to a slow disk.
    if reply == "" { wait(1m) }
    sign_in("ann-later")
    (marks, age) = (rows("ann-later", "LIST MARKS w"), send("ann-later", "AGE w 50 COMMITTED"))
    was_saved = marks == ["fault 50.00"] and age == "OK - - consistent"
    was_dropped = marks == [] and age.starts_with("ERR missing ")
    expect was_saved or (was_dropped and reply != "OK 1")
    if reply == "ERR down nothing was saved" { expect was_dropped }
  })
}

// ## Privacy

test "a specialist can't see or change what another loaded" {
  with_server(() => {
    run_all("ann", ["SPECIES a 1 2", "WELL w 100", "SAMPLE w s 5 core a"])
    expect send("ann", "COMMIT w") == "OK 1"
    expect send("ann", "LIST SAMPLES w") == "OK 1 1"

    sign_in("bob")
    for request in [
      "FETCH 1 1", "LIST SAMPLES w", "AGE w 5 COMMITTED", "LIST MARKS w", "PROFILE w",
      "MATCH w 5 5", "COMMIT w", "AGE w 5", "CONTRADICTIONS w", "FAULT w 5", "SAMPLE w t 5 core",
      "PICK w s a", "PICKTOPS w 0 5", "LIST TOPS w", "MERGE w",
    ] {
      expect ok_or_code("bob", request) == "missing"
    }

    expect rows("bob", "LIST SPECIES") == [] and rows("bob", "LIST WELLS") == []
    run_all("bob", ["SPECIES a 3 4", "WELL w 50", "SAMPLE w s 7 cuttings a"])
    run_all("ann", ["WELL secret 100"])
    expect rows("bob", "MATCH w 7 7") == []
    expect send("bob", "COMMIT w") == "OK 1"
    expect send("ann", "AGE w 5 COMMITTED") == "OK 1:s:a 2:s:a consistent"
    expect rows("ann", "LIST SPECIES") == ["a 1 2"]
    expect rows("ann", "LIST SAMPLES w") == ["s 5.00 core a"]
  })
}
