// The limits on a specialist's sessions and unread rows, and when those stop counting.
import tasks
import server/scenarios { close, set_disk_fault, wait, write_bytes }
import ./client { ok_or_code, run_all, send, sign_in, with_server }
import ./sample_wells { load_long_rows }

with scenarios

fn expect_no_more_sessions() {
  reply = write_bytes("extra", "AUTH ann-0123456789abcdef\nLIST WELLS\n", 1s)
  expect reply.bytes() == "ERR full a specialist can have 32 sessions\n".bytes and reply.is_closed()
  close("extra")
}

test "a specialist can have 32 sessions" {
  with_server(() => {
    for i in 2..=32 { sign_in("ann-{i}") }
    expect_no_more_sessions()
    expect ok_or_code("stranger", "AUTH wrong") == "auth"
    sign_in("bob")

    close("ann")
    sign_in("ann-33")
    expect_no_more_sessions()
    for i in 2..=33 { expect send("ann-{i}", "LIST WELLS") == "OK 1 0" }
  })
}

test "a specialist's cursors can hold 50,000,000 bytes, and a closed one's stop counting" {
  with_server(() => {
    load_long_rows("ann", 500)
    sign_in("ann-laptop")
    for (connection, count) in [("ann", 8), ("ann-laptop", 7)] {
      for id in 1..=count { expect send(connection, "LIST SAMPLES w") == "OK {id} 100" }
    }

    expect send("ann-laptop", "LIST SAMPLES w")
      == "ERR full a specialist's cursors can hold 50000000 bytes"
    run_all("ann", ["CLOSE 1"])
    expect send("ann-laptop", "LIST SAMPLES w") == "OK 8 100"
  })
}

test "fetched rows stop counting, even while their reply is unread" {
  with_server(() => {
    load_long_rows("ann", 500)
    for id in 1..=15 { expect send("ann", "LIST SAMPLES w") == "OK {id} 100" }
    sign_in("ann-laptop")
    expect ok_or_code("ann-laptop", "LIST SAMPLES w") == "full"

    _ = write_bytes("ann", "FETCH 1 99\n", 0s)
    wait(1s)
    expect send("ann-laptop", "LIST SAMPLES w") == "OK 1 100"
  })
}

test "a session that the server cuts off stops counting, and so do its rows" {
  // It falls silent, leaves a request unfinished, or stops reading its replies.
  (last_words, patience) = each(("", 4h), ("LIST", 2m), ("FETCH 1 50\n", 2m))
  with_server(() => {
    load_long_rows("ann", 500)
    for id in 1..=15 { expect send("ann", "LIST SAMPLES w") == "OK {id} 100" }
    wait(5h)
    for i in 2..=32 { sign_in("ann-{i}") }
    expect_no_more_sessions()
    expect ok_or_code("ann-2", "LIST SAMPLES w") == "full"

    _ = write_bytes("ann", last_words, 0s)
    wait(patience)
    sign_in("ann-33")
    expect_no_more_sessions()
    for id in 1..=15 { expect send("ann-2", "LIST SAMPLES w") == "OK {id} 100" }
  })
}

// Closing a connection that has a reply unread resets it.
test "a dropped session stops counting within seconds, whatever it had sent ahead" {
  (is_reset, disk_time) = each((false, 1s), (true, 1s), (true, 20s))
  count = each(1, 50, 3_000)
  with_server(() => {
    run_all("ann", ["WELL w 100"])
    for i in 2..=32 { sign_in("ann-{i}") }
    set_disk_fault(:slow(disk_time))
    unread = if is_reset { "LIST WELLS\n" } else { "" }
    _ = write_bytes("ann", unread + "COMMIT w\n".repeat(count), 0s)
    wait(500ms)
    expect_no_more_sessions()

    close("ann")
    wait(10s)
    sign_in("ann-33")
    set_disk_fault(:ok)
    wait(1m)
    run_all("ann-33", ["WELL v 100"])
  })
}

test "when several connections ask for the last session at once, one gets it" {
  with_server(() => {
    for i in 2..=31 { sign_in("ann-{i}") }
    codes = simulate(only: [], () => {
      tasks.map_index(3, i => ok_or_code("rival-{i}", "AUTH ann-0123456789abcdef"))
    })

    expect codes.sorted() == ["OK ann", "full", "full"]
  })
}
