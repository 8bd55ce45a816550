// What the scripts share: starting the built server, and talking to it.
import exec
import net
import settings
import tasks
import server/listener

pub const stations: List<Text> = ["tool", "material", "temperature"]

// ## The server

fn port() -> net.Port { settings.port("PORT") else panic("PORT isn't set") }

// Starts the server, by default with timeouts that a slow machine won't reach.
pub fn start_server(
  is_planned_only: Bool = false,
  memory: Literal? = none,
  silence: Duration = 5m,
) -> exec.Child {
  program = Env.get("PROGRAM") else panic("PROGRAM isn't set")
  var arguments: List<Text> = [
    "--listen=127.0.0.1:{port()}",
    "--silence-timeout={silence.seconds()}s",
    "--verify-timeout=5m",
  ]
  if is_planned_only { arguments.push("--planned-only") }
  command = exec.any_program(program, arguments)
  var start = exec.Start { output: :pipe }
  if memory is some(limit) {
    start.settings.push(exec.EnvVar { name: "STET_MEMORY", value: "{limit}" })
  }

  :started(server) = exec.start(command, start) else panic("the server didn't start")
  if Exec.stream(server, :output)?.next() is none { panic("the server didn't start") }
  server
}

pub fn stop_server(server: exec.Child) {
  if exec.stop(server, :term, 10s) is not :exited(0) { panic("the server didn't stop cleanly") }
}

// Stops the server while `send` runs, so that it finds all that was sent waiting at once.
pub fn while_paused(server: exec.Child, send: fn() fails listener.EndReason) {
  if Exec.signal(server, :stop, false) is not :done { panic("the server couldn't be stopped") }
  _ = tasks.sleep(10ms)
  send()
  if Exec.signal(server, :cont, false) is not :done { panic("the server couldn't be continued") }
}

// Has strace delay these system calls of the server, for as long as the result lives. Returns none
// if this machine doesn't have it, or doesn't let it attach.
pub fn slow_down(server: exec.Child, calls: Str, delay: Duration) -> exec.Child? {
  arguments: List<Text> = [
    "--follow-forks",
    "--output=/dev/null",
    "--attach={Exec.pid(server)}",
    "--trace={calls}",
    "--inject={calls}:delay_exit={delay.ms()}ms",
  ]
  command = exec.any_program("strace", arguments)
  :started(tracer) = exec.start(command, exec.Start { error: :pipe }) else return none
  report = try Exec.stream(tracer, :error)?.next()
  if report.contains(" attached") { tracer } else { none }
}

// ## Names and plans

const max_name_size = 128
const max_label_size = 32

pub fn longest_name(start: Str) -> Text { "{start}/".pad_end(max_name_size, 'x') }

pub fn longest_label(start: Str) -> Text { "{start}/".pad_end(max_label_size, 'x') }

// A plan, and a temperature that fits it.
pub data Setup {
  machine: Text,
  mold: Text = "M",
  resin: Text = "R",
  heat: Text = "1-2",
  degrees: Text = "1",
}

pub fn Setup.plan_line(self, name: Str) -> Text {
  "PLAN {name} {@machine} {@mold} {@resin} {@heat}"
}

fn Setup.want(self, station: Str) -> Str {
  if station == "temperature" { @heat } else { @reading(station) }
}

pub fn Setup.reading(self, station: Str) -> Str {
  match station {
    "tool" => @mold
    "material" => @resin
    else => @degrees
  }
}

// ## Connections

// The socket stays open for as long as this lives.
pub type Client {
  pub readonly socket: net.Conn,
  lines: listener.Connection,
  pub readonly round: Text = "",  // What followed ROUND when it joined: an id, and any cause.
  reading: Text? = none,
}

pub fn Client.new() -> Client {
  socket = net.connect("127.0.0.1", port())
  lines = listener.wrap_outgoing(socket.id(), 60s)
  Client { socket, lines }
}

pub fn Client.send(edit self, line: Str) {
  @lines.send("{line}\n")
  @lines.flush()
}

pub fn Client.ask(edit self, line: Str) -> Text {
  @send(line)
  @receive("")
}

// Reads a line that has to start with `prefix`, and returns the rest of it.
pub fn Client.receive(edit self, prefix: Str) -> Text {
  line = @lines.read_line(1024).utf8_lossy()
  line.strip_prefix(prefix) else panic("expected {prefix}, but got {line}")
}

pub fn Client.receive_ok(edit self) {
  line = @receive("")
  if line != "OK" { panic("expected OK, but got {line}") }
}

pub fn connect_many(count: Int) -> List<Client> {
  var clients = List<Client>()
  for _ in 0..count { clients.push(Client()) }
  clients
}

// ## Stations

// Joins a changeover, which has a plan if there's a setup.
pub fn Client.join(edit self, name: Str, station: Str, setup: Setup? = none) {
  @send("JOIN {name} {station}")
  _ = @receive("OK ")
  if setup is some(planned) {
    _ = @receive("WANT {planned.want(station)}")
    @reading = planned.reading(station)
  }

  @round = @receive("ROUND ")
}

fn Client.send_answer(edit self, word: Str) {
  @send("{word} {@round}{@reading.map(reading => " {reading}") else ""}")
}

pub fn Client.send_confirm(edit self) { @send_answer("CONFIRM") }

pub fn Client.receive_verify(edit self) { _ = @receive("VERIFY {@round}") }

// Returns the time of the commit.
pub fn Client.receive_commit(edit self) -> Text { @receive("COMMITTED {@round} ") }

// Waits to be asked, and then confirms.
pub fn Client.confirm(edit self) {
  @receive_verify()
  @send_confirm()
  @receive_ok()
}

// Returns a station that has joined and said READY.
pub fn ready_station(name: Str, station: Str, setup: Setup? = none) -> Client {
  var client = Client()
  client.join(name, station, setup)
  client.send_answer("READY")
  client.receive_ok()
  client
}

// Returns all three, each of which is then sent VERIFY.
pub fn ready_stations(name: Str, setup: Setup? = none) -> List<Client> {
  stations.map(station => ready_station(name, station, setup))
}

// ## Operators

// Sends the orders over as many as 100 new connections at once. Each has to get OK.
pub fn give_orders(lines: [Text]) {
  var operators = connect_many(min(lines.size, 100))
  for index, line in lines { operators[index % operators.size].send(line) }
  for index in 0..lines.size { operators[index % operators.size].receive_ok() }
}

// The PLAN and the CANCEL of an old name, whose words are as long as they may be. These differ only
// at the end, and take about half the memory of a `longest_name`. slow/burst.stet counts on that.
pub fn old_name_orders(number: Int) -> Text {
  (name, label) = (number.zero_pad(max_name_size), number.zero_pad(max_label_size))
  "{Setup { machine: label, mold: label, resin: label }.plan_line(name)}\nCANCEL {name}"
}

// Plans and cancels these old names on 100 connections. Returns false if a PLAN found memory full.
pub fn add_old_names(first: Int, count: Int) -> Bool {
  var operators = connect_many(100), has_room = true
  for start in first..first + count by operators.size {
    for index, edit operator in operators { operator.send(old_name_orders(start + index)) }

    for edit operator in operators {
      match (operator.receive("")[..], operator.receive("")[..]) {
        ("OK", "OK") => {}
        ("ERR full", "ERR unplanned") => has_room = false
        (plan, cancel) => panic("an old name got {plan} and {cancel}")
      }
    }
  }

  has_room
}
