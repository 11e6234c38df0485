// What a commit saves, and when it's refused.
import tasks
import server/scenarios
import ./client { ok_or_code, reconnect, rows, run_all, send, sign_in, with_server }
import ./sample_wells { load_north_well, load_south_well, load_young_core }

with scenarios

test "a well can't be committed until its contradictions are resolved" {
  with_server(() => {
    load_north_well()
    load_south_well()
    run_all("ann", ["FAULT south 150"])
    expect send("ann", "COMMIT south") == "ERR contradiction between 150.00 and 400.00"
    expect ok_or_code("ann", "AGE south 300 COMMITTED") == "missing"
    expect send("ann", "COMMIT north") == "OK 1"

    run_all("ann", ["DISPLACE south s3 young"])
    expect ok_or_code("ann", "LIST MARKS south COMMITTED") == "missing"
    expect send("ann", "COMMIT south") == "OK 1"

    sign_in("ann-laptop")
    expect rows("ann-laptop", "LIST MARKS south") == ["fault 150.00", "displaced s3 young"]
    run_all("ann-laptop", ["RESTORE south s3 young"])
    expect ok_or_code("ann-laptop", "COMMIT south") == "contradiction"
    expect send("ann-laptop", "AGE south 300 COMMITTED") == "OK 50:s2:old - consistent"
  })
}

test "what's loaded after a commit can't make it contradictory" {
  with_server(() => {
    load_north_well()
    expect send("ann", "COMMIT north") == "OK 1"
    run_all("ann", [each("SAMPLE north n4 400 core young", "SPECIES long 5 45")])
    expect send("ann", "AGE north 300").ends_with(" contradictory")
    expect ok_or_code("ann", "COMMIT north") == "contradiction"
    expect send("ann", "AGE north 300 COMMITTED") == "OK 50:n3:old 55:n3:long consistent"
  })
}

test "a commit takes in what's been loaded since the last one" {
  with_server(() => {
    load_north_well()
    expect send("ann", "COMMIT north") == "OK 1"
    run_all("ann", ["WELL north 600", "SAMPLE north n4 600 core old"])
    expect rows("ann", "LIST WELLS") == ["north 600.00 7 1 6"]
    expect ok_or_code("ann", "AGE north 600 COMMITTED") == "bad"
    expect send("ann", "COMMIT north") == "OK 2"
    expect send("ann", "AGE north 600 COMMITTED") == "OK 50:n3:old 60:n4:old consistent"
  })
}

test "a query below a commit says where the commit ends, and not that the well does" {
  with_server(() => {
    run_all("ann", ["WELL c 100"])
    expect send("ann", "COMMIT c") == "OK 1"
    run_all("ann", ["WELL c 200"])
    for query in ["AGE c 150", "AGE c 250", "MATCH c 50 150"] {
      expect send("ann", "{query} COMMITTED") == "ERR bad the last commit ends at 100.00"
    }

    expect send("ann", "AGE c 100 COMMITTED") == "OK - - consistent"
    expect send("ann", "AGE c 250") == "ERR bad the well ends at 200.00"
  })
}

test "a well that was never committed isn't taken for a commit with no marks" {
  with_server(() => {
    load_young_core()
    run_all("ann", ["FAULT w 50"])
    expect send("ann", "LIST MARKS w COMMITTED") == "ERR missing w has never been committed"
    expect send("ann", "LIST MARKS x COMMITTED") == "ERR missing no well x"
    expect send("ann", "LIST MARKS w") == "OK 1 1"
    expect send("ann", "LIST MARKS v COMMITTED") == "OK 2 0"
  })
}

test "marks are lost with their connection, and a refused one starts no draft" {
  with_server(() => {
    load_north_well()
    sign_in("ann-laptop")
    expect ok_or_code("ann-laptop", "UNFAULT north 1") == "missing"
    run_all("ann", ["FAULT north 50"])
    expect send("ann", "COMMIT north") == "OK 1"
    expect rows("ann-laptop", "LIST MARKS north") == ["fault 50.00"]

    run_all("ann", ["FAULT north 60"])
    reconnect("ann")
    expect rows("ann", "LIST MARKS north") == ["fault 50.00"]
  })
}

test "when two sessions commit a well at once, the second is refused, and can start again" {
  with_server(() => {
    load_north_well()
    for i in 1..=2 {
      sign_in("ann-{i}")
      run_all("ann-{i}", ["FAULT north {i}"])
    }

    codes = simulate(only: [], () => tasks.map([1, 2], i => ok_or_code("ann-{i}", "COMMIT north")))
    expect codes.sorted() == ["OK 1", "conflict"]
    (winner, loser) = if codes[0] == "OK 1" { (1, 2) } else { (2, 1) }
    expect rows("ann", "LIST MARKS north") == ["fault {winner}.00"]

    run_all("ann-{loser}", ["ROLLBACK north", "FAULT north {loser}"])
    expect send("ann-{loser}", "COMMIT north") == "OK 2"
    expect rows("ann", "LIST MARKS north") == ["fault 1.00", "fault 2.00"]
  })
}

test "a commit that races a contradictory sample either leaves it out or is refused" {
  with_server(() => {
    load_north_well()
    sign_in("ann-laptop")
    (code, _) = simulate(
      only: [],
      () => tasks.all(
        () => ok_or_code("ann", "COMMIT north"),
        () => run_all("ann-laptop", ["SAMPLE north n4 400 core young"]),
      ),
    )
    expect (code[..], rows("ann", "LIST WELLS")[0][..]) is ("OK 1", "north 500.00 7 1 6")
      | ("contradiction", "north 500.00 7 0 0")
  })
}
