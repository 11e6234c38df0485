// Loading species, wells and samples, and reading them back through cursors.
import tasks
import server/scenarios { set_disk_fault }
import ./client { ok_or_code, rows, run_all, send, sign_in, with_server }

with scenarios

// ## Loading

test "a species needs a name and a range that make sense" {
  with_server(() => {
    expect send("ann", "SPECIES G._menardii 0 0.000001") == "OK"
    expect send("ann", "SPECIES {"a".repeat(64)} 0 4600") == "OK"
    for arguments in [
      "a 2 1", "a 1 1", "a -1 1", "a 0 4600.1", "a 0 1.0000001", "a:b 1 2", "é 1 2",
    ] {
      expect ok_or_code("ann", "SPECIES {arguments}") == "bad"
    }

    expect ok_or_code("ann", "SPECIES {"a".repeat(65)} 1 2") == "bad"
  })
}

test "a sample needs a well that reaches it, and known species" {
  with_server(() => {
    run_all("ann", ["SPECIES a 1 2", "WELL 15/9-F 100", "SAMPLE 15/9-F barren 100 cuttings"])
    expect send("ann", "SAMPLE other s 5 core a") == "ERR missing no well other"
    expect send("ann", "SAMPLE 15/9-F s 5 core a b") == "ERR missing no species b"
    for arguments in ["100.01 core a", "-1 core a", "1.001 core a", "5 outcrop a", "5"] {
      expect ok_or_code("ann", "SAMPLE 15/9-F s {arguments}") == "bad"
    }

    expect ok_or_code("ann", "WELL 15/9-F 99") == "exists"
    expect ok_or_code("ann", "WELL 15/9-F 20000.01") == "bad"
    run_all("ann", ["WELL 15/9-F 200", "SAMPLE 15/9-F s 100.01 core a"])
  })
}

test "a sample can be loaded again, but not changed" {
  with_server(() => {
    run_all("ann", ["SPECIES a 1 2", "SPECIES b 1 2", "WELL w 100", "SAMPLE w s 5 core a b"])
    expect send("ann", "SAMPLE w s 5.00 core b a b") == "OK"
    for changed in ["6 core a b", "5 cuttings a b", "5 core a"] {
      expect ok_or_code("ann", "SAMPLE w s {changed}") == "exists"
    }

    expect rows("ann", "LIST SAMPLES w") == ["s 5.00 core a b"]
    expect rows("ann", "LIST WELLS") == ["w 100.00 2 0 0"]
  })
}

test "when two sessions load different samples by one name, only one is kept" {
  with_server(() => {
    run_all("ann", ["WELL w 100"])
    for i in 0..2 { sign_in("ann-{i}") }
    codes = simulate(only: [], () => {
      tasks.map_index(2, i => ok_or_code("ann-{i}", "SAMPLE w s {i} core"))
    })

    expect codes.sorted() == ["OK", "exists"]
  })
}

test "a write that can't be saved says so, and the session goes on" {
  with_server(() => {
    set_disk_fault(:full)
    expect ok_or_code("ann", "SPECIES a 1 2") == "down"
    set_disk_fault(:ok)
    expect send("ann", "SPECIES a 1 2") == "OK"
  })
}

// ## Cursors

test "a cursor keeps its rows as they were when it was opened" {
  with_server(() => {
    run_all("ann", ["SPECIES c 0 0.0117", "SPECIES a 66 70.5", "SPECIES b 100 110"])
    expect send("ann", "LIST SPECIES") == "OK 1 3"
    expect send("ann", "FETCH 1 2") == "OK 2 1\na 66 70.5\nb 100 110"
    run_all("ann", ["SPECIES c 1 2", "SPECIES d 1 2"])
    expect send("ann", "FETCH 1 2") == "OK 1 0\nc 0 0.0117"
    expect ok_or_code("ann", "FETCH 1 2") == "missing"

    expect send("ann", "LIST SPECIES") == "OK 2 4"
    for arguments in ["2 0", "2 10001", "x 1", "99999999999999999999 1"] {
      expect ok_or_code("ann", "FETCH {arguments}") == "bad"
    }

    expect send("ann", "CLOSE 2") == "OK"
    expect ok_or_code("ann", "CLOSE 2") == "missing"
  })
}

test "samples are listed by depth" {
  with_server(() => {
    run_all("ann", ["WELL w 100", "WELL w2 100", "SAMPLE w2 other 1 core"])
    run_all("ann", ["SAMPLE w a 90 core", "SAMPLE w c 9 cuttings", "SAMPLE w b 9 core"])
    expect rows("ann", "LIST SAMPLES w") == ["b 9.00 core", "c 9.00 cuttings", "a 90.00 core"]
  })
}
