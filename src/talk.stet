// Handles one connection. A write gets its reply only once it's on disk.
import error
import net
import server/auth_throttle
import server/config
import server/listener
import ./negotiation { Negotiation, Stale }
import ./network { post, Report, Station }
import ./news
import ./protocol { Refusal, Request }
import ./state { database }
import ./unsaved

const max_line_size = 2_048  // A report that names every station takes under half of this.

pub const options: listener.Options = listener.Options {
  idle_timeout: 30s,
  request_read_timeout: 1m,
  shutdown_timeout: 4s,
  files_per_connection: 0,
}

pub fn handle_connection(edit connection: listener.Connection, tokens: config.Tokens) {
  claim before reply_to(_, _, _) { last carry_out returned _ }

  caller = sign_in(edit connection, tokens) else return
  connection.send(greeting())
  connection.idle_timeout = forever  // A station may only listen. TCP keepalive drops a dead one.
  var told = ""                      // The caller's status, as it was last sent.
  loop {
    line = read_request(edit connection, caller, edit told)
    request = carry_out(caller, line) catch e {
      match e {
        // The caller may be speaking another protocol, so its later lines mustn't run as commands.
        Refusal(:unknown) => return connection.send("ERR unknown\n")
        Refusal(reason) => connection.send("ERR {reason.name}\n")
        error.Error(failure) => {
          Log.line("can't save a change: {failure}")
          return connection.send("ERR down\n")
        }
      }

      continue
    }

    connection.send(reply_to(request, caller, edit told))
  }
}

// Waits for a line, and meanwhile sends the caller's status whenever it changes. Each status is
// complete, so a caller that falls behind just skips to the latest.
fn read_request(
  edit connection: listener.Connection,
  caller: Station,
  edit told: Text,
) -> List<u8> {
  loop {
    status = news.status_of(caller)
    if status != told { connection.send("NEWS {status}\n") }
    told = status

    connection.mark_idle()
    return connection.read_line_or(
      max_line_size,
      news.signal,
      () => news.status_of(caller) != status,
    ) else continue
  }
}

// Returns the station whose token is in the first line, or tells the caller why there's none.
fn sign_in(edit connection: listener.Connection, tokens: config.Tokens) -> Station? {
  claim if succeeds and result is some(station) {
    any auth_throttle.verify_token_text returned :valid(name) { name.parse_digits(10) == station }
  }

  connection.mark_idle()
  line = connection.read_line(max_line_size)
  token = protocol.parse_hello(line) else {
    connection.send("ERR hello\n")
    return none
  }

  match auth_throttle.verify_token_text(connection.socket, token, tokens) {
    :valid(name) => return protocol.parse_station(name) catch _ { panic("main checked the names") }
    :invalid => connection.send("ERR token\n")
    :try_later => connection.send("ERR busy\n")
  }

  none
}

fn greeting() -> Text {
  frame = database.state().negotiation.frame
  now = frame.number_at(Clock.now())
  "OK frame={now} frame_slots={frame.slot_count} slot_ms={frame.slot_ms}\n"
}

// Returns the request, once any change that it makes is on disk.
fn carry_out(caller: Station, line: [u8]) -> Request {
  claim if succeeds and result is not (:status | :list) { state.change returned _ }

  // Whatever is done to the negotiation is what the line says.
  claim before Negotiation.acknowledge(_, _, version, _) {
    protocol.parse returned :acknowledge(version)
  }

  claim before Negotiation.come_back(_, _, _) { protocol.parse returned :come_back }
  claim before Negotiation.retire(_, station, _) { protocol.parse returned :retire(station) }
  claim before Negotiation.prioritize(_, stations, _) {
    protocol.parse returned :prioritize(stations)
  }

  claim before Negotiation.hold(_) { protocol.parse returned :hold }
  claim before Negotiation.resume(_, _) { protocol.parse returned :resume }
  claim before Negotiation.report(_, _, report, _) {
    protocol.parse returned :report(report)
      or (report.demand == 0 and protocol.parse returned :post_hears(report.hears))
  }

  request = protocol.parse(line)
  request.check(caller)
  match request {
    :report(report) => state.change((talks, now) => talks.report(caller, report, now))
    :post_hears(hears) =>
      state.change((talks, now) => talks.report(post, Report.of_post(hears), now))
    :acknowledge(version) => acknowledge(caller, version) catch Stale(_) { fail Refusal.stale }
    :come_back => state.change((talks, now) => talks.come_back(caller, now))
    :prioritize(stations) => state.change((talks, now) => talks.prioritize(stations, now))
    :retire(station) => state.change((talks, now) => talks.retire(station, now))
    :hold => state.change((talks, _) => talks.hold())
    :resume => state.change((talks, now) => talks.resume(now))
    :status | :list => {}
  }

  request
}

fn acknowledge(caller: Station, version: Int) {
  unsaved.refuse_if_replaced(version)
  state.change((talks, now) => talks.acknowledge(caller, version, now))
}

// Returns the reply, which ends with the caller's status.
fn reply_to(request: Request, caller: Station, edit told: Text) -> Text {
  var reply = ""
  if request is :list {
    for station in database.state().negotiation.network.known_stations() {
      reply.add("ROW {news.status_of(station)}\n")
    }
  }

  told = news.status_of(caller)
  reply + "OK {told}\n"
}

pub fn send_goodbye(socket: net.Conn, reason: listener.EndReason) {
  match reason {
    :full => _ = Net.write(socket, "ERR busy\n")
    :too_long => _ = Net.write(socket, "ERR long\n")
    :draining | :idle | :stopped(_) | :closed | :aborted => {}
  }
}
