// Checks the built server for what a simulation can't show: real sockets, a real disk and a real
// kill, with nearly as many connections as it allows. That takes a limit of 14,000 open files.
import exec
import net
import settings
import server/listener

const machine_count = 3_300
const stations: List<Text> = ["tool", "material", "temperature"]

// The socket stays open for as long as this lives.
type Client { socket: net.Conn, lines: listener.Connection }

fn Client.new(port: net.Port) -> Client {
  socket = net.connect("127.0.0.1", port)
  lines = listener.wrap_outgoing(socket.id(), 60s)
  Client { socket, lines }
}

fn Client.send(edit self, line: Str) { @lines.send("{line}\n") }

// Reads a line that has to start with `prefix`, and returns the rest of it.
fn Client.receive(edit self, prefix: Str) -> Text {
  line = @lines.read_line(1024).utf8_lossy()
  line.strip_prefix(prefix) else panic("expected {prefix}, but got {line}")
}

// Names are as long as they may be.
fn name_of(machine: Int) -> Text { "press-{machine.zero_pad(4)}/".pad_end(128, 'x') }

fn start_server(port: net.Port) -> exec.Child {
  program = Env.get("PROGRAM") else panic("PROGRAM isn't set")
  command = exec.any_program(program, [
    "--listen=127.0.0.1:{port}",
    "--silence-timeout=5m",
    "--verify-timeout=5m",
  ])
  :started(server) =
    exec.start(command, exec.Start { output: :pipe }) else panic("the server didn't start")
  if Exec.stream(server, :output)?.next() is none { panic("the server didn't start") }
  server
}

// Takes every machine through a changeover at once, and returns what each was told of its commit.
fn change_molds(port: net.Port) -> List<Text> {
  var clients = List<Client>(), rounds = List<Text>()
  for machine in 0..machine_count {
    for station in stations {
      var client = Client(port)
      client.send("JOIN {name_of(machine)} {station}")
      _ = client.receive("OK ")
      round = client.receive("ROUND ")
      client.send("READY {round}")
      _ = client.receive("OK")
      clients.push(client)
      rounds.push(round)
    }
  }

  var operator = Client(port)
  operator.send("STATUS")
  _ = operator.receive("OK {machine_count}")
  for machine in 0..machine_count {
    _ = operator.receive("{name_of(machine)} verifying waiting_for=tool,material,temperature ")
  }

  for index, round in rounds {
    _ = clients[index].receive("VERIFY {round}")
    clients[index].send("CONFIRM {round}")
  }

  var outcomes = List<Text>()
  for index, round in rounds {
    _ = clients[index].receive("OK")
    outcome = "COMMITTED {round} {clients[index].receive("COMMITTED {round} ")}"
    if index % 3 == 0 { outcomes.push(outcome) }
    if outcome != outcomes[index / 3] { panic("a machine's stations were told different things") }
  }

  outcomes
}

fn main() {
  port = settings.port("PORT") else panic("PORT isn't set")
  first_run = start_server(port)
  outcomes = change_molds(port)
  _ = exec.stop(first_run, :kill, 10s)

  second_run = start_server(port)
  for machine, outcome in outcomes {
    var client = Client(port)
    client.send("JOIN {name_of(machine)} tool")
    _ = client.receive("OK ")
    _ = client.receive(outcome)
  }

  if exec.stop(second_run, :term, 10s) is not :exited(0) { panic("the server didn't stop cleanly") }
}
