// Handles one connection: it signs the client in, and then answers each line.
import net
import tasks
import server/auth_throttle
import server/config
import server/listener
import ./protocol
import ./rejection { Rejection }
import ./session { Session }
import ./state { Specialist }

const max_sign_in_size = 1_024
const max_line_size = 65_536

// A specialist may think for a long time between two requests.
const signed_in_idle_timeout = 8h

const reset_check_interval = 250ms

pub const options: listener.Options = listener.Options {
  idle_timeout: 30s,
  read_timeout: 60s,
  request_read_timeout: 60s,
  shutdown_timeout: 4s,
}

pub fn handle_connection(edit connection: listener.Connection, tokens: config.Tokens) {
  // Anything but a good token closes the connection, as the client may speak some other protocol.
  // So does asking for one session too many.
  var session = Session(sign_in(edit connection, tokens)) catch Rejection(rejection) {
    return connection.send("{rejection.reply()}\n")
  }

  connection.idle_timeout = signed_in_idle_timeout
  connection.send("OK {session.owner}\n")
  loop {
    // `send` holds a reply back if more requests have arrived, and they may be slow. Also, only a
    // write can show whether a client that has stopped sending is still there.
    connection.flush()
    connection.mark_idle()  // A shutdown doesn't wait for a connection that is between requests.
    line = connection.read_line(max_line_size) catch :too_long {
      connection.skip_line()
      connection.send("{Rejection(:bad, "a line can have {max_line_size} bytes").reply()}\n")
      continue
    }

    reply = tasks.cancel_when(() => session.respond(line), () => wait_for_reset(connection.socket))
    connection.send("{reply}\n")
  }
}

// `Net.wait_for_close` would also return for a client that has only closed its sending side.
fn wait_for_reset(socket: net.Conn) {
  while tasks.sleep(reset_check_interval) is :woke {
    if Net.peek(socket) is :broken { return }
  }
}

fn sign_in(edit connection: listener.Connection, tokens: config.Tokens) -> Specialist {
  connection.mark_idle()
  token = protocol.parse_sign_in(connection.read_line(max_sign_in_size))
    else fail Rejection(:auth, "begin with AUTH and your token")
  match auth_throttle.verify_token_text(connection.socket, token, tokens) {
    :valid(name) => Specialist(name)
    :invalid => fail Rejection(:auth, "wrong token")
    :try_later => fail Rejection(:auth, "too many wrong tokens, so try later")
  }
}

// The listener calls this whenever a connection ends, unless handle_connection returned normally.
pub fn send_goodbye(socket: net.Conn, reason: listener.EndReason) {
  match reason {
    :full => _ = Net.write(socket, "{Rejection(:full, "too many connections").reply()}\n")
    :draining | :idle | :too_long | :stopped(_) | :closed | :aborted => {}
  }
}
