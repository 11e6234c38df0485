// Helpers for the tests that run the real main on a simulated network, disk and clock.
import server/scenarios { close, power_loss, start, write_bytes, write_bytes_until }
import ../main

const server_settings: List<Text> = [
  "--listen",
  "127.0.0.1:8090",
  "TOKENS=ann:ann-0123456789abcdef,bob:bob-0123456789abcdef",
]

// Starts the server, with Ann signed in on the connection "ann".
pub fn with_server(scenario: fn()) {
  scenarios.run(main.main, settings: server_settings.map(text => text[..]), () => {
    sign_in("ann")
    scenario()
  })
}

// Sends a request on the named connection, which stays open. Returns the reply, which is empty if
// there wasn't one.
pub fn send(connection: Str, request: Str) -> Text {
  write_bytes(connection, "{request}\n", 10s).bytes().utf8_lossy().trim_end()
}

// A connection such as "ann" or "ann-laptop" signs in as Ann.
pub fn sign_in(connection: Str) {
  (specialist, _) = connection.cut('-')
  expect send(connection, "AUTH {specialist}-0123456789abcdef") == "OK {specialist}"
}

pub fn reconnect(connection: Str) {
  close(connection)
  sign_in(connection)
}

// Cuts the power, starts the server again, and reconnects these clients.
pub fn restart_after_power_loss(connections: [Str]) {
  power_loss()
  start([])
  for connection in connections { reconnect(connection) }
}

// Returns the whole reply if it's OK, and just the code if it's an error.
pub fn ok_or_code(connection: Str, request: Str) -> Text {
  reply = send(connection, request)
  if reply.words().list() is ["ERR", code, _, ..] { code } else { reply }
}

// Sends requests that must each get a plain OK.
pub fn run_all(connection: Str, requests: [Str]) {
  for request in requests {
    expect (request, send(connection, request)[..]) == (request, "OK")
  }
}

// Does the same as `run_all`, but sends them without waiting for each reply.
pub fn run_batch(connection: Str, requests: [Text]) {
  for batch in requests.chunks(500) {
    expected = "OK\n".repeat(batch.size)
    reply = write_bytes_until(connection, "{batch.join("\n")}\n", 1m, so_far => {
      so_far.bytes().size >= expected.size
    })

    expect reply.bytes() == expected.bytes
  }
}

// Sends the requests, and commits the well w, which must then have that revision.
pub fn mark_and_commit(connection: Str, requests: [Str], revision: Int) {
  run_all(connection, requests)
  expect send(connection, "COMMIT w") == "OK {revision}"
}

// Opens a cursor, and returns all of its rows.
pub fn rows(connection: Str, request: Str) -> List<Text> {
  reply = send(connection, request)
  ["OK", id, count, ..] = reply.words().list() else panic("{request} got {reply}")
  page = send(connection, "FETCH {id} 10000")
  lines = page.lines()
  expect lines[0] == "OK {count} 0"
  lines[1..].map(line => Text(line))
}
