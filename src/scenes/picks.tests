// Picking finds in cuttings, singly or by their tops.
import tasks
import server/scenarios
import ./client { ok_or_code, restart_after_power_loss, rows, run_all, send, sign_in, with_server }
import ./sample_wells { load_cuttings_and_cores, load_empty_wells }

with scenarios

// ## Picks

test "a picked find sets a maximum, in its own session, until it's unpicked" {
  with_server(() => {
    load_cuttings_and_cores()
    unpicked = "OK 10:w1:A 50:w5:D consistent"
    expect send("ann", "AGE w 300") == unpicked
    run_all("ann", ["PICK w w2 B", "PICK w w2 B"])
    expect send("ann", "AGE w 300") == "OK 10:w1:A 30:w2:B consistent"
    expect send("ann", "AGE w 400.01") == "OK 18:w2:B 50:w5:D consistent"
    expect rows("ann", "LIST SAMPLES w")[1] == "w2 400.00 cuttings A B Y"

    sign_in("ann-laptop")
    expect send("ann-laptop", "AGE w 300") == unpicked

    run_all("ann", ["UNPICK w w2 B"])
    expect ok_or_code("ann", "UNPICK w w2 B") == "missing"
    expect send("ann", "AGE w 300") == unpicked
  })
}

test "a pick has to be of a find in cuttings" {
  with_server(() => {
    load_cuttings_and_cores()
    expect ok_or_code("ann", "PICK w w5 D") == "bad"
    for request in ["PICK w w1 B", "PICK w w5 A", "PICK w w6 A", "PICK x w1 A", "UNPICK w w5 D"] {
      expect ok_or_code("ann", request) == "missing"
    }

    expect rows("ann", "LIST MARKS w") == []
  })
}

test "a pick can make a contradiction, and displacing its find removes it for good" {
  with_server(() => {
    load_cuttings_and_cores()
    run_all("ann", ["PICK w w3 A"])
    expect rows("ann", "CONTRADICTIONS w") == ["w 600.00 28:w3:C 600.00 20:w3:A"]
    expect ok_or_code("ann", "COMMIT w") == "contradiction"

    run_all("ann", ["DISPLACE w w3 A"])
    expect rows("ann", "LIST MARKS w") == ["displaced w3 A"]
    expect ok_or_code("ann", "PICK w w3 A") == "bad"

    run_all("ann", ["RESTORE w w3 A"])
    expect rows("ann", "LIST MARKS w") == []
    expect send("ann", "COMMIT w") == "OK 1"
  })
}

test "picks are listed after the other marks, by sample and then species" {
  with_server(() => {
    load_cuttings_and_cores()
    run_all("ann", ["PICK w w3 A", "PICK w w2 Y", "PICK w w2 B", "DISPLACE w w4 C", "FAULT w 500"])
    expect rows("ann", "LIST MARKS w")
      == ["fault 500.00", "displaced w4 C", "picked w2 B", "picked w2 Y", "picked w3 A"]
  })
}

// ## Tops

test "each species' top is listed with its state" {
  with_server(() => {
    load_cuttings_and_cores()
    expect rows("ann", "LIST TOPS w") == [
      "200.00 w1 A open",
      "400.00 w2 B open",
      "400.00 w2 Y clash",
      "600.00 w3 C open",
      "800.00 w5 D core",
    ]
    expect ok_or_code("ann", "LIST TOPS w COMMITTED") == "bad"
    expect ok_or_code("ann", "LIST TOPS x") == "missing"
  })
}

test "each stretch has its own tops, and one under a fault may have fallen across it" {
  with_server(() => {
    load_cuttings_and_cores()
    run_all("ann", ["FAULT w 500"])
    expect rows("ann", "LIST TOPS w") == [
      "200.00 w1 A open",
      "400.00 w2 B open",
      "400.00 w2 Y clash",
      "600.00 w3 A clash",
      "600.00 w3 B above",
      "600.00 w3 C open",
      "800.00 w5 D core",
    ]
    expect send("ann", "PICKTOPS w 0 1000") == "OK 3 3"
    expect send("ann", "AGE w 450") == "OK 18:w2:B - consistent"
    expect send("ann", "AGE w 500") == "OK - 40:w3:C consistent"

    run_all("ann", ["DISPLACE w w2 B"])
    expect rows("ann", "LIST TOPS w") == [
      "200.00 w1 A picked",
      "400.00 w2 Y open",
      "600.00 w3 A clash",
      "600.00 w3 B open",
      "600.00 w3 C picked",
      "800.00 w5 D core",
    ]
  })
}

test "tops at one depth go by the ASCII order of names, and a pick doesn't make a find the top" {
  with_server(() => {
    run_all("ann", ["SPECIES a 1 2", "SPECIES B 1 2", "WELL w 100"])
    run_all("ann", ["SAMPLE w s9 10 cuttings a B", "SAMPLE w s10 10 cuttings a", "PICK w s9 a"])
    expect rows("ann", "LIST TOPS w") == ["10.00 s9 B open", "10.00 s10 a open"]
  })
}

test "the open tops between two depths are picked, and those passed over are counted" {
  with_server(() => {
    load_cuttings_and_cores()
    expect send("ann", "PICKTOPS w 400 600") == "OK 2 1"
    expect rows("ann", "LIST MARKS w") == ["picked w2 B", "picked w3 C"]
    expect send("ann", "PICKTOPS w 0 1000") == "OK 1 1"
    expect send("ann", "PICKTOPS w 0 1000") == "OK 0 1"
    for depths in ["600 400", "0 1000.01", "1000.01 1000.01", "0", "0 1000 COMMITTED"] {
      expect ok_or_code("ann", "PICKTOPS w {depths}") == "bad"
    }

    expect ok_or_code("ann", "PICKTOPS x 0 1000") == "missing"
  })
}

test "displacing a top makes the next find the top, whose pick stays when the first is restored" {
  with_server(() => {
    load_empty_wells()
    run_all("ann", ["SAMPLE w w1 200 cuttings Young", "SAMPLE w w2 600 cuttings Young"])
    run_all("ann", ["DISPLACE w w1 Young"])
    expect rows("ann", "LIST TOPS w") == ["600.00 w2 Young open"]
    expect send("ann", "PICKTOPS w 0 1000") == "OK 1 0"

    run_all("ann", ["RESTORE w w1 Young"])
    expect rows("ann", "LIST TOPS w") == ["200.00 w1 Young open"]
    expect rows("ann", "LIST MARKS w") == ["picked w2 Young"]
    expect send("ann", "AGE w 400") == "OK 10:w1:Young 20:w2:Young consistent"
  })
}

test "a well with no core is dated by its tops, and then merged, as README.md shows" {
  with_server(() => {
    run_all("ann", ["SPECIES A 10 20", "SPECIES B 18 30", "SPECIES Y 2 18", "WELL east 1000"])
    run_all("ann", ["SAMPLE east e1 200 cuttings A", "SAMPLE east e2 400 cuttings A B Y"])
    expect send("ann", "AGE east 300") == "OK 10:e1:A - consistent"
    expect rows("ann", "LIST TOPS east")
      == ["200.00 e1 A open", "400.00 e2 B open", "400.00 e2 Y clash"]
    expect send("ann", "PICKTOPS east 0 1000") == "OK 2 1"
    expect send("ann", "AGE east 300") == "OK 10:e1:A 30:e2:B consistent"
    expect send("ann", "COMMIT east") == "OK 1"

    run_all("ann", ["DISPLACE east e2 Y"])
    sign_in("ann-laptop")
    run_all("ann-laptop", ["FAULT east 900"])
    expect send("ann-laptop", "COMMIT east") == "OK 2"
    expect send("ann", "COMMIT east") == "ERR conflict another session has committed revision 2"
    expect send("ann", "MERGE east") == "OK 2"
    expect rows("ann", "LIST MARKS east")
      == ["fault 900.00", "displaced e2 Y", "picked e1 A", "picked e2 B"]
    expect send("ann", "COMMIT east") == "OK 3"
  })
}

test "picked tops narrow a search, until they're rolled back" {
  with_server(() => {
    load_cuttings_and_cores()
    expect rows("ann", "MATCH v 100 100") == ["match w 0.00 599.99 - 50:w5:D"]
    expect send("ann", "PICKTOPS w 0 1000") == "OK 3 1"
    expect rows("ann", "MATCH v 100 100") == ["match w 200.01 599.99 10:w1:A 40:w3:C"]
    run_all("ann", ["ROLLBACK w"])
    expect rows("ann", "MATCH v 100 100") == ["match w 0.00 599.99 - 50:w5:D"]
  })
}

test "committed picks survive a restart, stay on their finds, and can outdate their commit" {
  with_server(() => {
    load_cuttings_and_cores()
    expect send("ann", "PICKTOPS w 0 1000") == "OK 3 1"
    expect send("ann", "COMMIT w") == "OK 1"

    restart_after_power_loss(["ann"])
    expect send("ann", "AGE w 300 COMMITTED") == "OK 10:w1:A 30:w2:B consistent"

    run_all("ann", ["SAMPLE w w0 350 cuttings B"])
    expect rows("ann", "LIST TOPS w").filter(row => row.contains(" B ")) == ["350.00 w0 B open"]
    expect rows("ann", "LIST MARKS w") == ["picked w1 A", "picked w2 B", "picked w3 C"]

    expect send("ann", "COMMIT v") == "OK 1"
    run_all("ann", ["SPECIES B 18 31"])
    expect rows("ann", "MATCH v 100 100 COMMITTED") == ["outdated w"]
  })
}

test "picking tops can lead to a conflict only if it picked some" {
  with_server(() => {
    load_cuttings_and_cores()
    for i in 1..=3 { sign_in("ann-{i}") }
    (request, reply) =
      each(("PICKTOPS w 0 100", "OK 0 0"), ("PICKTOPS w 0 1000.01", "bad"), ("PICK w w5 D", "bad"))
    expect ok_or_code("ann-1", request) == reply
    expect send("ann-2", "PICKTOPS w 200 200") == "OK 1 0"
    run_all("ann-3", ["PICK w w3 C"])
    expect send("ann-3", "COMMIT w") == "OK 1"

    expect ok_or_code("ann-2", "COMMIT w") == "conflict"
    expect send("ann-1", "COMMIT w") == "OK 2"
    expect rows("ann-1", "LIST MARKS w COMMITTED") == ["picked w3 C"]
  })
}

test "picking tops while another session commits either builds on that commit or conflicts" {
  with_server(() => {
    load_cuttings_and_cores()
    sign_in("ann-laptop")
    run_all("ann-laptop", ["DISPLACE w w2 B"])
    (picking, commit) = simulate(
      only: [],
      () => tasks.all(() => send("ann", "PICKTOPS w 0 1000"), () => send("ann-laptop", "COMMIT w")),
    )
    expect commit == "OK 1"

    marks = rows("ann", "LIST MARKS w").join(", ")
    expect (picking[..], marks[..], ok_or_code("ann", "COMMIT w")[..]) is (
      "OK 3 1",
      "picked w1 A, picked w2 B, picked w3 C",
      "conflict",
    ) | ("OK 4 0", "displaced w2 B, picked w1 A, picked w2 Y, picked w3 B, picked w3 C", "OK 2")
  })
}
