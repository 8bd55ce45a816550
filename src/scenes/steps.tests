// The steps that the scenes share. A scene runs the real main on a simulated network, disk and
// clock.
import net
import server/scenarios {
  close, kill, power_loss, run_command, send_sigterm, start, wait, write_bytes,
}
import ../main

// ## The server

const host = "127.0.0.1"
pub const listen = "--listen={host}:{scenarios.port}"

fn settings(options: [Text]) -> List<Text> { [listen] + options }

pub const welcome = "OK silence_ms=15000 verify_ms=30000\n"

// A simulation delays each line of a backlog by a few milliseconds, which mustn't add up to a
// timeout.
pub const patient: List<Text> = ["--silence-timeout", "5m", "--verify-timeout", "5m"]
pub const patient_welcome = "OK silence_ms=300000 verify_ms=300000\n"

pub const planned_only: List<Text> = ["--planned-only"]

pub fn with_server(options: [Text] = [], scene: fn()) {
  arguments = settings(options)
  scenarios.run(main.main, settings: arguments.map(argument => argument[..]), scene)
}

// Starts the server again with these options in place of the last, after stopping it if need be.
pub fn start_with(options: [Text]) { start(settings(options)) }

// Runs another server beside the first, by default on another port, and returns its exit code.
pub fn run_second_server(options: Str, port: net.Port = 8091) -> Int {
  run_command("--listen={host}:{port} {options}").exit_code
}

pub type Ending = kill | power_loss | shutdown

pub fn end_server(ending: Ending) {
  match ending {
    :kill => kill()
    :power_loss => power_loss()
    :shutdown => send_sigterm()
  }
}

pub fn restart(ending: Ending) {
  end_server(ending)
  close("operator")
  start([])
}

// ## Connections
// Each has a name, opens when it's first used, and stays open.

// Sends a line, and returns what arrives in reply.
pub fn send(connection: Str, line: Str) -> Text {
  write_bytes(connection, "{line}\n", 200ms).bytes().utf8_lossy()
}

pub fn operator(line: Str) -> Text { send("operator", line) }

// Sends text as it is, without waiting for a reply.
pub fn send_only(connection: Str, text: Str) {
  expect write_bytes(connection, text, 1ms).bytes().is_empty()
}

// Sends a line after a delay, and returns all that arrives in the next four seconds.
pub fn send_later(delay: Duration, connection: Str, line: Str) -> Text {
  wait(delay)
  first = write_bytes(connection, "{line}\n", 200ms)
  wait(4s)
  first.bytes().utf8_lossy() + if first.is_closed() { "" } else { receive(connection) }
}

pub fn receive(connection: Str, timeout: Duration = 200ms) -> Text {
  write_bytes(connection, "", timeout).bytes().utf8_lossy()
}

pub fn expect_goodbye(connection: Str, goodbye: Str) {
  reply = write_bytes(connection, "", 200ms)
  expect reply.bytes().utf8_lossy() == goodbye and reply.is_closed()
}

// A connection with no name, whose replies aren't read unless the scene reads them.
pub fn bare_socket() -> net.Conn { net.connect(host, scenarios.port) }

// ## Reading replies

// Returns the id in the last ROUND notice of this text.
pub fn round_in(text: Str) -> Text {
  notice =
    text.lines().last_where(line => line.starts_with("ROUND ")) else panic("no ROUND: {text}")
  notice.words().get(1) else panic("no id: {notice}")
}

// Returns the id of the round that follows this one.
pub fn after(round: Str) -> Text {
  (series, number) = round.cut('-')
  "{series}-{(number?.to_int() else panic("not a round: {round}")) + 1}"
}

// One of a simulation's faults is a shutdown, whose goodbye is no part of a reply.
pub fn without_shutdown(reply: Str) -> Text { reply.trim_suffix("BYE shutdown\n") }

// ## Rounds
// Each of a changeover's stations has a connection named like "m1 tool". With a plan, `wants` and
// `readings` have a value for each station, and with none they're left out.

pub const stations: List<Text> = ["tool", "material", "temperature"]
pub const all_missing = "waiting_for=tool,material,temperature"

pub fn join(name: Str, station: Str) -> Text { send("{name} {station}", "JOIN {name} {station}") }

// Joins all three stations, and returns their round.
pub fn join_all(name: Str, wants: [Text] = [], greeting: Str = welcome) -> Text {
  replies = stations.map(station => join(name, station))
  round = round_in(replies[0])
  for place, reply in replies {
    want = if wants.is_empty() { "" } else { "WANT {wants[place]}\n" }
    expect reply == "{greeting}{want}ROUND {round}\n"
  }

  round
}

fn answer_line(word: Str, round: Str, readings: [Text], place: Int) -> Text {
  if readings.is_empty() { "{word} {round}" } else { "{word} {round} {readings[place]}" }
}

// Has each station say READY, and checks that only then are they asked to verify.
pub fn all_ready(name: Str, round: Str, readings: [Text] = []) {
  for place, station in stations {
    reply = send("{name} {station}", answer_line("READY", round, readings, place))
    expect reply == if station == "temperature" { "OK\nVERIFY {round}\n" } else { "OK\n" }
  }

  for station in stations[..2] { expect receive("{name} {station}") == "VERIFY {round}\n" }
}

// Takes a round to where it lacks only the temperature station's confirmation.
pub fn all_but_one_confirm(name: Str, round: Str, readings: [Text] = []) {
  all_ready(name, round, readings)
  for place, station in stations[..2] {
    expect send("{name} {station}", answer_line("CONFIRM", round, readings, place)) == "OK\n"
  }
}

// Has the temperature station give the last confirmation, and returns the announcement that all
// three get.
pub fn last_confirm(name: Str, round: Str, readings: [Text] = []) -> Text {
  reply = write_bytes("{name} temperature", "{answer_line("CONFIRM", round, readings, 2)}\n", 1s)
  announcement = reply.bytes().utf8_lossy().trim_prefix("OK\n")
  expect announcement.starts_with("COMMITTED {round} ") and reply.is_closed()
  for station in stations[..2] { expect receive("{name} {station}") == announcement }
  announcement
}

pub fn ping(name: Str, pingers: [Text]) {
  for station in pingers { expect send("{name} {station}", "PING") == "OK\n" }
}

// The station withdraws this often, and gets OK and a new ROUND each time. Returns the last round.
pub fn withdraw_often(name: Str, station: Str, first: Str, count: Int) -> Text {
  var round = copy first, owed = List<Text>()
  for _ in 0..count {
    round = after(round)
    owed += ["OK", "ROUND {round} withdrew {station}"]
  }

  reply = send("{name} {station}", "WITHDRAW\n".repeat(count).trim())
  expect reply.lines().filter(line => not line.starts_with("WANT ")).join("\n") == owed.join("\n")
  round
}

// The first stations, one for each of `wants`, each get their WANT and then the notice.
pub fn expect_round(name: Str, wants: [Text], notice: Str) {
  for place, want in wants {
    expect receive("{name} {stations[place]}") == "WANT {want}\nROUND {notice}\n"
  }
}

// ## The log

// What has been logged since the checkpoint, apart from the store's own lines.
pub fn changeover_lines(since: scenarios.Checkpoint) -> List<Text> {
  since.log_lines().filter(line => not line.starts_with("journal: "))
}

// The log's lines for this many withdrawals, the first of which ends that round.
pub fn withdrawal_lines(name: Str, station: Str, first: Str, count: Int) -> List<Text> {
  var lines = List<Text>(), round = copy first
  for _ in 0..count {
    lines.push("restarted {name} {round}: withdrew {station}")
    round = after(round)
  }

  lines
}

// ## A planned job

pub const job = "p7/1042"
pub const job_plan = "PLAN p7/1042 p7 M-88 PP-H350 225-235"
pub const job_setup = "machine=p7 mold=M-88 resin=PP-H350 heat=225-235"
pub const job_wants: List<Text> = ["M-88", "PP-H350", "225-235"]
pub const job_readings: List<Text> = ["M-88", "PP-H350", "230"]

// The same job with another mold.
pub const new_plan = "PLAN p7/1042 p7 M-90 PP-H350 225-235"
pub const new_setup = "machine=p7 mold=M-90 resin=PP-H350 heat=225-235"
pub const new_wants: List<Text> = ["M-90", "PP-H350", "225-235"]

// Plans the job, and takes it to where it lacks only the temperature station's confirmation.
pub fn nearly_confirm_job() -> Text {
  expect operator(job_plan) == "OK\n"
  round = join_all(job, job_wants)
  all_but_one_confirm(job, round, job_readings)
  round
}
