// These tests run the real main on a simulated network, disk and clock.
import server/scenarios { checkpoint, send_sigterm, set_disk_fault, wait, write_bytes }
import ./client { error_code, send, sign_in }

with scenarios

// Starts the server, with Ann signed in on the connection "ann".
fn with_server(scenario: fn()) {
  scenarios.run(main, settings: client.server_settings.map(text => text[..]), () => {
    sign_in("ann")
    scenario()
  })
}

// ## Connections

test "a client that doesn't begin with a good token is cut off" {
  with_server(() => {
    first_line = each("AUTH wrong", "AUTH", "SPECIES a 1 2", "")
    reply = write_bytes("stranger", "{first_line}\nSPECIES a 1 2\n", 1s)
    expect reply.bytes().starts_with("ERR auth ") and reply.bytes().count(c => c == '\n') == 1
    expect reply.is_closed()
  })
}

test "a mistake doesn't end a session, and nor does an hour's thought" {
  with_server(() => {
    for mistake in ["SPEICES a 1 2", "SPECIES a 1", "", "x".repeat(70_000)[..]] {
      expect error_code("ann", mistake) == "bad"
    }

    wait(1h)
    expect send("ann", "SPECIES a 1 2") == "OK"
  })
}

test "a shutdown doesn't wait for an idle client" {
  with_server(() => {
    since = checkpoint()
    send_sigterm()
    expect since.exit_codes() == [0]
    expect checkpoint().at - since.at < 1000
  })
}

// ## Loading

test "a species needs a name and a range that make sense" {
  with_server(() => {
    expect send("ann", "SPECIES G._menardii 0 0.000001") == "OK"
    expect send("ann", "SPECIES {"a".repeat(64)} 0 4600") == "OK"
    for arguments in [
      "a 2 1", "a 1 1", "a -1 1", "a 0 4600.1", "a 0 1.0000001", "a:b 1 2", "é 1 2",
    ] {
      expect error_code("ann", "SPECIES {arguments}") == "bad"
    }

    expect error_code("ann", "SPECIES {"a".repeat(65)} 1 2") == "bad"
  })
}

test "a write that can't be saved says so, and the session goes on" {
  with_server(() => {
    set_disk_fault(:full)
    expect error_code("ann", "SPECIES a 1 2") == "down"
    set_disk_fault(:ok)
    expect send("ann", "SPECIES a 1 2") == "OK"
  })
}
