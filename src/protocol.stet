// The lines that clients and the server exchange, apart from the status, which status.stet words.
// README.md describes the protocol.
import ./barrier { Barrier, Message, Reply, Restart, Station, Timeouts }
import ./changeover { Label, Name, Round }
import ./ledger { Answer, Order, Outcome }
import ./plan { Heat, Setup }

pub const max_line_size = 256

// ## What clients send

// What a connection may ask before it has joined a changeover.
pub type Request = join(Name, Station) | status | status_of(Name) | order(Name, Order)

pub fn parse_request(line: [u8]) -> Request? {
  match (try line.utf8()).words().list() {
    ["JOIN", name, station] => :join(try Name.of(name), try Station.from_name(station))
    ["STATUS"] => :status
    ["STATUS", name] => :status_of(try Name.of(name))
    ["PLAN", name, machine, mold, resin, heat] => {
      setup = Setup {
        machine: try Label.of(machine),
        mold: try Label.of(mold),
        resin: try Label.of(resin),
        heat: try Heat.from_range(heat),
      }

      :order(try Name.of(name), :plan(setup))
    }
    ["CANCEL", name] => :order(try Name.of(name), :cancel)
    else => none
  }
}

// Parses a line from a station that has joined.
pub fn parse_message(line: [u8]) -> Message? {
  match (try line.utf8()).words().list() {
    ["READY", round] => :ready(try Round.from_id(round), none)
    ["READY", round, reading] => :ready(try Round.from_id(round), try Label.of(reading))
    ["CONFIRM", round] => :confirm(try Round.from_id(round), none)
    ["CONFIRM", round, reading] => :confirm(try Round.from_id(round), try Label.of(reading))
    ["WITHDRAW"] => :withdraw
    ["PING"] => :ping
    else => none
  }
}

// ## What the server sends

// The reply to a JOIN, from which a station can tell how often to ping.
pub fn welcome(timeouts: Timeouts) -> Text {
  "OK silence_ms={timeouts.silence.ms()} verify_ms={timeouts.verify.ms()}\n"
}

// A connection that has lost its seat gets no reply, but a goodbye.
pub table reply_to_station(reply: Reply) -> Str? {
  :ok        => "OK\n"
  :stale     => "ERR stale\n"
  :early     => "ERR early\n"
  :mismatch  => "ERR mismatch\n"
  :unplanned => "ERR unplanned\n"
  :too_late  => "ERR too_late\n"
  :unseated  => none
}

pub fn reply_to_order(answer: Answer) -> Text {
  match answer {
    :ok => "OK\n"
    :committed => "ERR committed\n"
    :cancelled => "ERR cancelled\n"
    :busy(other) => "ERR busy {other}\n"
    :full => "ERR full\n"
    :unplanned => "ERR unplanned\n"
    :not_saved => "ERR not_saved\n"
  }
}

// Returns the notice that asks the station for its next answer, or "" if none is wanted now.
pub fn prompt(barrier: Barrier, station: Station) -> Text {
  round = barrier.round.id()
  match barrier.phase {
    :gathering => {
      want = if barrier.plan is some(plan) { "WANT {wanted(plan.setup, station)}\n" } else { "" }
      restart = barrier.last_restart else return "{want}ROUND {round}\n"
      "{want}ROUND {round} {restart.cause.name} {culprits(restart)}\n"
    }
    :verifying if barrier.is_asked(station) => "VERIFY {round}\n"
    :verifying | :catching_up | :decided => ""
  }
}

fn wanted(setup: Setup, station: Station) -> Text {
  match station {
    :tool => setup.mold
    :material => setup.resin
    :temperature => setup.heat.range()
  }
}

pub fn announcement(outcome: Outcome) -> Text {
  match outcome {
    :committed(commit) => "COMMITTED {commit.round.id()} {commit.at}\n"
    :cancelled(cancellation) => "CANCELLED {cancellation.at}\n"
  }
}

// Why the server is closing a connection that it hasn't told of an outcome.
pub type Goodbye = silent | replaced | bad_line | unplanned | full | shutdown

pub table goodbye(reason: Goodbye) -> Str {
  :silent    => "BYE silent\n"
  :replaced  => "BYE replaced\n"
  :bad_line  => "BYE bad_line\n"
  :unplanned => "BYE unplanned\n"
  :full      => "BYE full\n"
  :shutdown  => "BYE shutdown\n"
}

pub fn culprits(restart: Restart) -> Text {
  if restart.stations.is_empty() { "operator" } else { station_list(restart.stations) }
}

pub fn station_list(stations: [Station]) -> Text { stations.map(station => station.name).join(",") }
