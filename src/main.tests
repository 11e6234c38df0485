// The server as a whole. Like the tests in scenes/, these run the real main on a simulated network,
// disk and clock.
import server/scenarios { checkpoint, send_sigterm, set_disk_fault, start, wait, write_bytes }
import ./scenes/client {
  mark_and_commit, ok_or_code, restart_after_power_loss, rows, run_all, send, sign_in, with_server,
}
import ./scenes/sample_wells { load_empty_wells, load_north_well }

with scenarios

// ## Connections

test "a client that doesn't begin with a good token is cut off" {
  with_server(() => {
    first_line = each("AUTH wrong", "AUTH", "SPECIES a 1 2", "")
    reply = write_bytes("stranger", "{first_line}\nSPECIES a 1 2\n", 1s)
    expect reply.bytes().starts_with("ERR auth ") and reply.bytes().count(c => c == '\n') == 1
    expect reply.is_closed()
  })
}

test "a mistake doesn't end a session, and nor does an hour's thought" {
  with_server(() => {
    for mistake in ["SPEICES a 1 2", "SPECIES a 1", "", "x".repeat(70_000)[..]] {
      expect ok_or_code("ann", mistake) == "bad"
    }

    wait(1h)
    expect send("ann", "SPECIES a 1 2") == "OK"
  })
}

test "a line can have 65,536 bytes, and can end in CR LF" {
  with_server(() => {
    load_empty_wells()
    expect send("ann", "WELL w 1000".pad_end(65_536)) == "OK"
    expect send("ann", "WELL w 1000".pad_end(65_537)) == "ERR bad a line can have 65536 bytes"
    expect send("ann", "AGE w 5\r") == "OK - - consistent"
  })
}

test "a first line can have 1,024 bytes, and a longer one gets no reply" {
  with_server(() => {
    request = "AUTH ann-0123456789abcdef"
    expect send("longest", request.pad_end(1_024)) == "OK ann"
    reply = write_bytes("too-long", "{request.pad_end(1_025)}\n", 1s)
    expect reply.bytes().is_empty() and reply.is_closed()
  })
}

test "after a restart with a new token, a specialist has their commits but not their drafts" {
  with_server(() => {
    load_empty_wells()
    mark_and_commit("ann", ["FAULT w 500"], revision: 1)
    run_all("ann", ["FAULT w 600"])

    start(["TOKENS=ann:new-0123456789abcdef"])
    expect send("old", "AUTH ann-0123456789abcdef") == "ERR auth wrong token"
    expect send("new", "AUTH new-0123456789abcdef") == "OK ann"
    expect send("new", "COMMIT w") == "OK 2"
    expect rows("new", "LIST MARKS w COMMITTED") == ["fault 500.00"]
  })
}

test "a client can't hold a connection by trickling its first line" {
  with_server(() => {
    for _ in 0..3 {
      expect not write_bytes("stranger", "A", 1s).is_closed()
      wait(20s)
    }

    expect write_bytes("stranger", "A", 1s).is_closed()
  })
}

test "a shutdown doesn't wait for an idle client" {
  with_server(() => {
    since = checkpoint()
    send_sigterm()
    expect since.exit_codes() == [0]
    expect checkpoint().at - since.at < 1000
  })
}

test "no kind of reply waits for a slow request that follows it" {
  (connection, request, reply) = each(
    ("new", "AUTH ann-0123456789abcdef", "OK ann"),
    ("ann", "FAULT w 5", "OK"),
    ("ann", "AGE w 5", "OK - - consistent"),
    ("ann", "FETCH 1 1", "ERR missing no cursor 1"),
    ("ann", "COMMIT v", "ERR missing no well v"),
  )
  with_server(() => {
    run_all("ann", ["WELL w 100"])
    set_disk_fault(:slow(3s))
    expect write_bytes(connection, "{request}\nSPECIES a 1 2\n", 1s).bytes() == "{reply}\n".bytes
    expect write_bytes(connection, "", 1m).bytes() == "OK\n".bytes
  })
}

// ## Crashes

test "what was confirmed survives a power failure" {
  with_server(() => {
    load_north_well()
    run_all("ann", ["FAULT north 50", "DISPLACE north n1 young"])
    expect send("ann", "COMMIT north") == "OK 1"

    restart_after_power_loss(["ann"])
    expect rows("ann", "LIST MARKS north") == ["fault 50.00", "displaced n1 young"]
    for request in ["AGE north 100", "AGE north 100 COMMITTED"] {
      expect send("ann", request) == "OK 5:n1:long 55:n3:long consistent"
    }
  })
}

// This runs many times, with a crash, a power loss, a full disk or a failed sync at each step.
test "whatever fails, a commit is saved whole or not at all, and a confirmed one is kept" {
  with_server(() => {
    run_all("ann", ["SPECIES a 1 2", "WELL w 100", "SAMPLE w s 5 core a", "FAULT w 50"])
    reply = simulate(() => send("ann", "COMMIT w"))

    // If the connection was cut, the commit may still be on its way to a slow disk.
    if reply == "" { wait(1m) }
    sign_in("ann-later")
    (marks, age) = (rows("ann-later", "LIST MARKS w"), send("ann-later", "AGE w 50 COMMITTED"))
    was_saved = marks == ["fault 50.00"] and age == "OK - - consistent"
    was_dropped = marks == [] and age.starts_with("ERR missing ")
    expect was_saved or (was_dropped and reply != "OK 1")
    if reply == "ERR down nothing was saved" { expect was_dropped }
  })
}

// ## Privacy

test "a specialist can't see or change what another loaded" {
  with_server(() => {
    run_all("ann", ["SPECIES a 1 2", "WELL w 100", "SAMPLE w s 5 core a"])
    expect send("ann", "COMMIT w") == "OK 1"
    expect send("ann", "LIST SAMPLES w") == "OK 1 1"

    sign_in("bob")
    for request in [
      "FETCH 1 1", "LIST SAMPLES w", "AGE w 5 COMMITTED", "LIST MARKS w", "PROFILE w",
      "MATCH w 5 5", "COMMIT w", "AGE w 5", "CONTRADICTIONS w", "FAULT w 5", "SAMPLE w t 5 core",
      "PICK w s a", "PICKTOPS w 0 5", "LIST TOPS w", "MERGE w",
    ] {
      expect ok_or_code("bob", request) == "missing"
    }

    expect rows("bob", "LIST SPECIES") == [] and rows("bob", "LIST WELLS") == []
    run_all("bob", ["SPECIES a 3 4", "WELL w 50", "SAMPLE w s 7 cuttings a"])
    run_all("ann", ["WELL secret 100"])
    expect rows("bob", "MATCH w 7 7") == []
    expect send("bob", "COMMIT w") == "OK 1"
    expect send("ann", "AGE w 5 COMMITTED") == "OK 1:s:a 2:s:a consistent"
    expect rows("ann", "LIST SPECIES") == ["a 1 2"]
    expect rows("ann", "LIST SAMPLES w") == ["s 5.00 core a"]
  })
}
