// What the scripts share: starting the built server, and talking to it.
import exec
import net
import settings
import server/listener

pub const stations: List<Text> = ["tool", "material", "temperature"]

fn port() -> net.Port { settings.port("PORT") else panic("PORT isn't set") }

// Starts the server, by default with timeouts that a slow machine won't reach.
pub fn start_server(
  is_planned_only: Bool = false,
  memory: Literal? = none,
  silence: Duration = 5m,
) -> exec.Child {
  program = Env.get("PROGRAM") else panic("PROGRAM isn't set")
  var arguments: List<Text> = [
    "--listen=127.0.0.1:{port()}",
    "--silence-timeout={silence.seconds()}s",
    "--verify-timeout=5m",
  ]
  if is_planned_only { arguments.push("--planned-only") }
  command = exec.any_program(program, arguments)
  var start = exec.Start { output: :pipe }
  if memory is some(limit) {
    start.settings.push(exec.EnvVar { name: "STET_MEMORY", value: "{limit}" })
  }

  :started(server) = exec.start(command, start) else panic("the server didn't start")
  if Exec.stream(server, :output)?.next() is none { panic("the server didn't start") }
  server
}

pub fn stop_server(server: exec.Child) {
  if exec.stop(server, :term, 10s) is not :exited(0) { panic("the server didn't stop cleanly") }
}

// Has strace delay these system calls of the server, for as long as the result lives. Returns none
// if this machine doesn't have it, or doesn't let it attach.
pub fn slow_down(server: exec.Child, calls: Str, delay: Duration) -> exec.Child? {
  arguments: List<Text> = [
    "--follow-forks",
    "--output=/dev/null",
    "--attach={Exec.pid(server)}",
    "--trace={calls}",
    "--inject={calls}:delay_exit={delay.ms()}ms",
  ]
  command = exec.any_program("strace", arguments)
  :started(tracer) = exec.start(command, exec.Start { error: :pipe }) else return none
  report = try Exec.stream(tracer, :error)?.next()
  if report.contains(" attached") { tracer } else { none }
}

// The socket stays open for as long as this lives.
pub type Client { pub readonly socket: net.Conn, lines: listener.Connection }

pub fn Client.new() -> Client {
  socket = net.connect("127.0.0.1", port())
  lines = listener.wrap_outgoing(socket.id(), 60s)
  Client { socket, lines }
}

pub fn Client.send(edit self, line: Str) {
  @lines.send("{line}\n")
  @lines.flush()
}

pub fn Client.ask(edit self, line: Str) -> Text {
  @send(line)
  @receive("")
}

// Reads a line that has to start with `prefix`, and returns the rest of it.
pub fn Client.receive(edit self, prefix: Str) -> Text {
  line = @lines.read_line(1024).utf8_lossy()
  line.strip_prefix(prefix) else panic("expected {prefix}, but got {line}")
}

// Joins a changeover and says READY. Returns the round.
pub fn Client.get_ready(edit self, name: Str, station: Str) -> Text {
  @send("JOIN {name} {station}")
  _ = @receive("OK ")
  round = @receive("ROUND ")
  @send("READY {round}")
  _ = @receive("OK")
  round
}

// The PLAN and the CANCEL of an old name, whose words are as long as they may be.
pub fn old_name_orders(number: Int) -> Text {
  name = number.zero_pad(128)
  label = name.last_bytes(32)
  "PLAN {name} {label} {label} {label} 1-2\nCANCEL {name}"
}

// Plans and cancels these old names on 100 connections. Returns false if a PLAN found memory full.
pub fn add_old_names(first: Int, count: Int) -> Bool {
  var operators = List<Client>(), has_room = true
  for _ in 0..100 { operators.push(Client()) }
  for start in first..first + count by operators.size {
    for index, edit operator in operators { operator.send(old_name_orders(start + index)) }

    for edit operator in operators {
      match (operator.receive("")[..], operator.receive("")[..]) {
        ("OK", "OK") => {}
        ("ERR full", "ERR unplanned") => has_room = false
        (plan, cancel) => panic("an old name got {plan} and {cancel}")
      }
    }
  }

  has_room
}
