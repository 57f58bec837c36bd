// negotiator --listen HOST:PORT [--data DIR] [--slots N] [--slot-ms N]
//
// Agrees on transmit slots with the radios that share a channel. TOKENS holds a `station:token`
// pair for each caller. README.md describes the protocol.
import cli
import net
import system
import tasks
import server/config
import server/listener
import server/saved_state
import ./frame { Frame, SlotMs }
import ./negotiation { Negotiation }
import ./network { post }
import ./news
import ./protocol
import ./schedule { SlotCount }
import ./state { database }
import ./talk
import ./timer
import ./unsaved { Unsaved }

// Nothing is reported, acknowledged or said to be back in a station's name, except on a connection
// that signed in as that station. Only the post retires a station, says which come first, or begins
// or ends a hold.
claim before Negotiation.report(_, station, _, _) inside talk.handle_connection {
  talk.sign_in returned some(station)
}

claim before Negotiation.acknowledge(_, station, _, _) inside talk.handle_connection {
  talk.sign_in returned some(station)
}

claim before Negotiation.come_back(_, station, _) inside talk.handle_connection {
  talk.sign_in returned some(station)
}

claim before Negotiation.retire(_, _, _) inside talk.handle_connection {
  talk.sign_in returned some(post)
}

claim before Negotiation.prioritize(_, _, _) inside talk.handle_connection {
  talk.sign_in returned some(post)
}

claim before Negotiation.hold(_) inside talk.handle_connection { talk.sign_in returned some(post) }

claim before Negotiation.resume(_, _) inside talk.handle_connection {
  talk.sign_in returned some(post)
}

data Options is cli.Cli {
  listen: net.Address,    // where stations connect
  data: cli.File?,        // the folder for the saved state (data by default)
  slots: SlotCount = 64,  // how many slots a frame has
  slot_ms: SlotMs = 250,  // how long a slot lasts, in milliseconds
}

fn read_tokens() -> config.Tokens {
  tokens = config.tokens_from_env("TOKENS")
  for name in tokens.names() {
    _ = protocol.parse_station(name) catch _ {
      fail config.invalid("TOKENS", "each name has to be a station's number, from 0 to 255")
    }
  }

  tokens
}

fn set_frame(frame: Frame) {
  saved = database.state().negotiation.frame
  if saved == frame { return }
  state.change((talks, _) => talks.set_frame(frame) catch _ {
    fail config.exit_error(
      2,
      "this data is for --slots {saved.slot_count} --slot-ms {saved.slot_ms}",
    )
  })
}

fn serve(address: net.Address, tokens: config.Tokens) {
  has_listened = listener.serve(
    address.host,
    address.port,
    talk.options,
    port => Console.line("listening on {address.line_with_port(port)}"),
    connection => talk.handle_connection(edit connection, tokens),
    talk.send_goodbye,
    background: () => _ = tasks.all(timer.run, unsaved.watch_switches, news.announce_saves),
  )
  if not has_listened { tasks.quit(1) }
}

// README.md lists the exit codes.
fn main() {
  system.private_file_modes()
  options = cli.read<Options>("negotiator")
  tokens = read_tokens()
  folder: Path = options.data?.path() else "data"
  with saved_state.Store = database.open_in(folder, saved_state.Options {}),
      Unsaved = unsaved.new(started_at: Clock.now()) {
    set_frame(Frame { slot_count: options.slots, slot_ms: options.slot_ms })
    news.prepare_statuses()
    database.upkeep().run(() => serve(options.listen, tokens))
  }
}
