// negotiator --listen HOST:PORT [--data DIR]
//
// Agrees on transmit slots with the radios that share a channel. TOKENS holds a `station:token`
// pair for each caller. README.md describes the protocol.
import cli
import net
import system
import tasks
import server/config
import server/listener
import server/saved_state
import ./protocol
import ./state { database }
import ./talk

data Options is cli.Cli {
  listen: net.Address,  // where stations connect
  data: cli.File?,      // the folder for the saved state (data by default)
}

fn read_tokens() -> config.Tokens {
  tokens = config.tokens_from_env("TOKENS")
  for name in tokens.names() {
    _ = protocol.parse_station(name) catch _ {
      fail config.invalid("TOKENS", "each name has to be a station's number, from 0 to 255")
    }
  }

  tokens
}

fn serve(address: net.Address, tokens: config.Tokens) {
  has_listened = listener.serve(
    address.host,
    address.port,
    talk.options,
    port => Console.line("listening on {address.line_with_port(port)}"),
    connection => talk.handle_connection(edit connection, tokens),
    talk.send_goodbye,
  )
  if not has_listened { tasks.quit(1) }
}

// The exit code is 2 for a bad setting, 3 if the data is in use, 4 if it's damaged, and 1 for any
// other failure.
fn main() {
  system.private_file_modes()
  options = cli.read<Options>("negotiator")
  tokens = read_tokens()
  folder: Path = options.data?.path() else "data"
  with saved_state.Store = database.open_in(folder, saved_state.Options {}) {
    database.upkeep().run(() => serve(options.listen, tokens))
  }
}
