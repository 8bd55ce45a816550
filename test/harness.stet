// What the scripts share: starting the built server, and talking to it.
import exec
import net
import settings
import server/listener

pub const stations: List<Text> = ["tool", "material", "temperature"]

fn port() -> net.Port { settings.port("PORT") else panic("PORT isn't set") }

// Starts the server with timeouts that a slow machine won't reach.
pub fn start_server(is_planned_only: Bool = false) -> exec.Child {
  program = Env.get("PROGRAM") else panic("PROGRAM isn't set")
  var arguments: List<Text> = [
    "--listen=127.0.0.1:{port()}",
    "--silence-timeout=5m",
    "--verify-timeout=5m",
  ]
  if is_planned_only { arguments.push("--planned-only") }
  command = exec.any_program(program, arguments)
  :started(server) =
    exec.start(command, exec.Start { output: :pipe }) else panic("the server didn't start")
  if Exec.stream(server, :output)?.next() is none { panic("the server didn't start") }
  server
}

pub fn stop_server(server: exec.Child) {
  if exec.stop(server, :term, 10s) is not :exited(0) { panic("the server didn't stop cleanly") }
}

// The socket stays open for as long as this lives.
pub type Client { pub readonly socket: net.Conn, lines: listener.Connection }

pub fn Client.new() -> Client {
  socket = net.connect("127.0.0.1", port())
  lines = listener.wrap_outgoing(socket.id(), 60s)
  Client { socket, lines }
}

pub fn Client.send(edit self, line: Str) {
  @lines.send("{line}\n")
  @lines.flush()
}

// Reads a line that has to start with `prefix`, and returns the rest of it.
pub fn Client.receive(edit self, prefix: Str) -> Text {
  line = @lines.read_line(1024).utf8_lossy()
  line.strip_prefix(prefix) else panic("expected {prefix}, but got {line}")
}

// Joins a changeover and says READY. Returns the round.
pub fn Client.get_ready(edit self, name: Str, station: Str) -> Text {
  @send("JOIN {name} {station}")
  _ = @receive("OK ")
  round = @receive("ROUND ")
  @send("READY {round}")
  _ = @receive("OK")
  round
}
