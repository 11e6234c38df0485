// Searches of the other wells, by a session's marks and by commits.
import server/scenarios
import ./client {
  mark_and_commit, ok_or_code, restart_after_power_loss, rows, run_all, send, with_server,
}
import ./sample_wells { load_empty_wells, load_north_well, load_south_well, load_young_core }

with scenarios

// ## Matches

test "a search follows the session's marks, and finds rock that a fault repeats" {
  with_server(() => {
    load_north_well()
    load_south_well()
    expect send("ann", "MATCH north 100 100") == "OK 1 1 10:n1:young 20:n1:young"
    expect send("ann", "FETCH 1 9") == "OK 1 0\ncontradictory south 0.00 400.00"
    expect ok_or_code("ann", "MATCH south 100 100") == "contradiction"

    run_all("ann", ["FAULT south 250"])
    expect rows("ann", "MATCH north 100 100")
      == ["match south 0.00 99.99 - 40:s1:middle", "match south 250.00 400.00 - -"]
    expect rows("ann", "MATCH north 300 300")
      == ["match south 100.01 249.99 30:s1:middle -", "match south 300.01 400.00 10:s3:young -"]
    expect rows("ann", "MATCH south 100 200") == ["match north 100.01 500.00 10:n1:young -"]
    for span in ["200 250", "200 100", "300 400.01"] {
      expect ok_or_code("ann", "MATCH south {span}") == "bad"
    }
  })
}

test "ages that only touch don't match" {
  with_server(() => {
    run_all("ann", ["SPECIES before 66 70", "SPECIES after 60 66", "WELL a 10", "WELL b 10"])
    run_all("ann", ["SAMPLE a s 10 core after", "SAMPLE b s 0 core before"])
    expect rows("ann", "MATCH a 0 10") == [] and rows("ann", "MATCH b 0 10") == []
    run_all("ann", ["SPECIES after 60 66.000001"])
    expect rows("ann", "MATCH a 0 10") == ["match b 0.00 10.00 66:s:before -"]
  })
}

test "a search of what's committed ignores the session's marks, and names the wells it can't use" {
  with_server(() => {
    load_north_well()
    load_south_well()
    expect ok_or_code("ann", "MATCH north 100 100 COMMITTED") == "missing"
    expect send("ann", "COMMIT north") == "OK 1"
    expect rows("ann", "MATCH north 100 100 COMMITTED") == ["uncommitted south"]

    run_all("ann", ["DISPLACE south s3 young"])
    expect send("ann", "COMMIT south") == "OK 1"
    run_all("ann", ["RESTORE south s3 young", "DISPLACE north n1 young"])
    expect rows("ann", "MATCH north 100 100 COMMITTED") == ["match south 0.00 99.99 - 40:s1:middle"]
  })
}

test "a search of what's committed names the rock that has been drilled since" {
  with_server(() => {
    run_all("ann", ["WELL a 10", "WELL b 10"])
    expect send("ann", "COMMIT a") == "OK 1" and send("ann", "COMMIT b") == "OK 1"
    run_all("ann", ["WELL b 20"])
    expect rows("ann", "MATCH a 0 10 COMMITTED")
      == ["match b 0.00 10.00 - -", "uncommitted b 10.01 20.00"]

    expect send("ann", "COMMIT b") == "OK 2"
    expect rows("ann", "MATCH a 0 10 COMMITTED") == ["match b 0.00 20.00 - -"]
  })
}

test "a search of what's committed doesn't rule rock out by a range that has been revised" {
  with_server(() => {
    run_all("ann", ["SPECIES x 10 20", "WELL a 10", "WELL b 10"])
    run_all("ann", ["SAMPLE a s 10 core x", "SAMPLE b s 0 core x"])
    expect send("ann", "COMMIT a") == "OK 1"
    run_all("ann", ["SPECIES x 30 40"])
    expect send("ann", "COMMIT b") == "OK 1"

    // The two cores have the same species, so they could be the same age.
    expect rows("ann", "MATCH b 0 0 COMMITTED") == ["outdated a"]
    expect ok_or_code("ann", "MATCH a 10 10 COMMITTED") == "outdated"
    expect send("ann", "AGE a 10 COMMITTED") == "OK 10:s:x 20:s:x consistent"

    expect send("ann", "COMMIT a") == "OK 2"
    expect rows("ann", "MATCH b 0 0 COMMITTED") == ["match a 0.00 10.00 - 40:s:x"]
    expect rows("ann", "MATCH a 10 10 COMMITTED") == ["match b 0.00 10.00 30:s:x -"]
  })
}

test "a commit is outdated only while a revised range loosens one of its bounds" {
  with_server(() => {
    run_all("ann", ["SPECIES x 10 20", "SPECIES long 5 50", "WELL a 10", "WELL b 10"])
    run_all("ann", ["SAMPLE b s 5 core x long"])
    expect send("ann", "COMMIT a") == "OK 1" and send("ann", "COMMIT b") == "OK 1"
    for (revision, row) in [
      ("long 0 99", "match b 0.00 10.00 - -"),
      ("x 11 19", "match b 0.00 10.00 - -"),
      ("x 9.999999 20", "outdated b"),
      ("x 10 20.000001", "outdated b"),
      ("x 10 20", "match b 0.00 10.00 - -"),
    ] {
      expect send("ann", "SPECIES {revision}") == "OK"
      expect rows("ann", "MATCH a 0 10 COMMITTED") == [row]
    }
  })
}

// ## Commits that later data contradicts

fn search_commits() -> List<Text> { rows("ann", "MATCH v 100 100 COMMITTED") }

test "a commit that a later sample contradicts is outdated until the well is committed again" {
  with_server(() => {
    load_young_core()
    mark_and_commit("ann", ["SAMPLE w w1 200 cuttings Old"], revision: 1)
    run_all("ann", ["SAMPLE w w2 400 cuttings Young"])
    expect search_commits() == ["match w 0.00 199.99 - -"]
    run_all("ann", ["SAMPLE w w3 600 core Young"])
    expect search_commits() == ["outdated w"]

    restart_after_power_loss(["ann"])
    expect search_commits() == ["outdated w"]
    expect send("ann", "MATCH w 600 600 COMMITTED")
      == "ERR outdated the finds and ranges now contradict the last commit of w"
    expect send("ann", "AGE w 600 COMMITTED") == "OK 60:w1:Old - consistent"
    expect rows("ann", "PROFILE w COMMITTED")[0] == "stretch 0.00 1000.00 consistent"

    run_all("ann", ["FAULT w 500"])
    expect search_commits() == ["outdated w"]
    expect send("ann", "COMMIT w") == "OK 2"
    expect search_commits() == ["match w 0.00 199.99 - -", "match w 500.00 1000.00 - -"]
  })
}

test "a commit is outdated while a revised range contradicts it, though that set no bound" {
  with_server(() => {
    load_young_core()
    mark_and_commit("ann", ["SPECIES X 50 80", "SAMPLE w w1 600 core Old X"], revision: 1)
    run_all("ann", ["SPECIES X 10 20"])
    expect search_commits() == ["outdated w"]
    run_all("ann", ["SPECIES X 10 80"])
    expect search_commits() == ["match w 0.00 599.99 - 70:w1:Old"]
  })
}

test "a commit is outdated while a narrowed range makes one of its picks a contradiction" {
  with_server(() => {
    load_young_core()
    run_all("ann", ["SPECIES X 5 80", "SAMPLE w w1 600 cuttings Old X"])
    mark_and_commit("ann", ["PICK w w1 X"], revision: 1)
    run_all("ann", ["SPECIES X 5 60"])
    expect search_commits() == ["outdated w"]
    run_all("ann", ["SPECIES X 5 60.000001"])
    expect search_commits() == ["match w 0.00 599.99 - 80:w1:X"]
  })
}

test "new finds outdate a commit only by a contradiction, even if they're below its end" {
  with_server(() => {
    load_young_core()
    mark_and_commit("ann", ["SAMPLE w w1 200 cuttings Old", "FAULT w 500"], revision: 1)
    run_all("ann", ["SAMPLE w w2 500 core Young", "WELL w 2000", "SAMPLE w w3 1200 cuttings Old"])
    expect search_commits()
      == ["match w 0.00 199.99 - -", "match w 500.00 1000.00 - -", "uncommitted w 1000.01 2000.00"]
    run_all("ann", ["SAMPLE w w4 1500 core Young"])
    expect search_commits() == ["outdated w"]
  })
}

test "a commit that's both loosened and contradicted is refused for its revised range" {
  with_server(() => {
    load_empty_wells()
    mark_and_commit("ann", ["SAMPLE w w1 200 cuttings Old"], revision: 1)
    run_all("ann", ["SAMPLE w w2 600 core Young", "SPECIES Old 50 70"])
    expect send("ann", "MATCH w 600 600 COMMITTED")
      == "ERR outdated a range has been revised since w was committed"
    run_all("ann", ["SPECIES Old 60 70"])
    expect send("ann", "MATCH w 600 600 COMMITTED")
      == "ERR outdated the finds and ranges now contradict the last commit of w"
  })
}

test "a contradiction in one stretch stops a search from another only with COMMITTED" {
  with_server(() => {
    load_empty_wells()
    mark_and_commit("ann", ["FAULT w 500"], revision: 1)
    run_all("ann", ["SAMPLE w w1 600 core Old Young"])
    expect ok_or_code("ann", "MATCH w 100 100 COMMITTED") == "outdated"
    expect send("ann", "MATCH w 400 600 COMMITTED") == "ERR bad that crosses the fault at 500.00"
    expect rows("ann", "MATCH w 100 100") == ["match v 0.00 1000.00 - -"]
    expect send("ann", "MATCH w 600 600") == "ERR contradiction between 500.00 and 1000.00"
  })
}
