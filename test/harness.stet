// What the scripts share: starting the built server, and talking to it.
import exec
import net
import settings
import server/listener

pub const stations: List<Text> = ["tool", "material", "temperature"]

fn port() -> net.Port { settings.port("PORT") else panic("PORT isn't set") }

// Starts the server with timeouts that a slow machine won't reach.
pub fn start_server(is_planned_only: Bool = false, has_64_mb: Bool = false) -> exec.Child {
  program = Env.get("PROGRAM") else panic("PROGRAM isn't set")
  var arguments: List<Text> = [
    "--listen=127.0.0.1:{port()}",
    "--silence-timeout=5m",
    "--verify-timeout=5m",
  ]
  if is_planned_only { arguments.push("--planned-only") }
  command = exec.any_program(program, arguments)
  var start = exec.Start { output: :pipe }
  if has_64_mb {
    start.settings.push(exec.EnvVar { name: "STET_MEMORY", value: "64M" })
  }

  :started(server) = exec.start(command, start) else panic("the server didn't start")
  if Exec.stream(server, :output)?.next() is none { panic("the server didn't start") }
  server
}

pub fn stop_server(server: exec.Child) {
  if exec.stop(server, :term, 10s) is not :exited(0) { panic("the server didn't stop cleanly") }
}

// The socket stays open for as long as this lives.
pub type Client { pub readonly socket: net.Conn, lines: listener.Connection }

pub fn Client.new() -> Client {
  socket = net.connect("127.0.0.1", port())
  lines = listener.wrap_outgoing(socket.id(), 60s)
  Client { socket, lines }
}

pub fn Client.send(edit self, line: Str) {
  @lines.send("{line}\n")
  @lines.flush()
}

pub fn Client.ask(edit self, line: Str) -> Text {
  @send(line)
  @receive("")
}

// Reads a line that has to start with `prefix`, and returns the rest of it.
pub fn Client.receive(edit self, prefix: Str) -> Text {
  line = @lines.read_line(1024).utf8_lossy()
  line.strip_prefix(prefix) else panic("expected {prefix}, but got {line}")
}

// Joins a changeover and says READY. Returns the round.
pub fn Client.get_ready(edit self, name: Str, station: Str) -> Text {
  @send("JOIN {name} {station}")
  _ = @receive("OK ")
  round = @receive("ROUND ")
  @send("READY {round}")
  _ = @receive("OK")
  round
}

// Plans and cancels these old names, each as long as it may be, on 100 connections. Returns false
// if a PLAN found memory full.
pub fn add_old_names(first: Int, count: Int) -> Bool {
  var operators = List<Client>(), has_room = true
  for _ in 0..100 { operators.push(Client()) }
  for start in first..first + count by operators.size {
    for index, edit operator in operators {
      name = (start + index).zero_pad(128)
      label = name.last_bytes(32)
      operator.send("PLAN {name} {label} {label} {label} 1-2\nCANCEL {name}")
    }

    for edit operator in operators {
      match (operator.receive("")[..], operator.receive("")[..]) {
        ("OK", "OK") => {}
        ("ERR full", "ERR unplanned") => has_room = false
        (plan, cancel) => panic("an old name got {plan} and {cancel}")
      }
    }
  }

  has_room
}
