// fossil-ages --listen HOST:PORT [--data DIR]
//
// Dates well samples by their microfossils. README.md describes the protocol. The variable TOKENS
// says who may sign in.

import cli
import net
import system
import tasks
import server/config
import server/listener
import server/saved_state
import ./holdings { Holdings, Ledger }
import ./promises
import ./session
import ./state { database }
import ./talk

// Every write is made by `session.save`, which hands it to `State.apply`.
claim never uses saved_state.Database.change except [session.save]

data Options is cli.Cli {
  listen: net.Address,  // where clients connect
  data: cli.File?,      // the folder that holds what's saved (data by default)
}

fn run_listener(address: net.Address, tokens: config.Tokens) {
  has_listened = listener.serve(
    address.host,
    address.port,
    talk.options,
    port => Console.line("listening on {address.line_with_port(port)}"),
    connection => talk.handle_connection(edit connection, tokens),
    talk.send_goodbye,
  )
  if not has_listened { tasks.quit(1) }
}

// The exit code is 2 for a bad setting, 3 if the data is in use, 4 if it's damaged, and 1 for any
// other failure.
pub fn main() {
  system.private_file_modes()  // so that this machine's other users can't read what it saves
  options = cli.read<Options>("fossil-ages")
  tokens = config.tokens_from_env("TOKENS")
  folder: Path = options.data?.path() else "data"
  with saved_state.Store = database.open_in(folder), Holdings = Ledger() {
    database.upkeep().run(() => run_listener(options.listen, tokens))
  }
}
