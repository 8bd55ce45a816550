// Checks the built server for what a simulation can't show: real sockets, a real disk and a real
// kill, with as many connections as it allows. That takes a limit of 14,000 open files.
import exec
import ./helpers/harness { Client }

const machine_count = 3_300
const max_connections = 10_000

fn name_of(machine: Int) -> Text { harness.longest_name("press-{machine.zero_pad(4)}") }

// Takes the remaining connections, checks that one more is refused, and lets them go again.
fn fill_up(remaining: Int) {
  var operators = List<Client>()
  for _ in 0..remaining {
    var operator = Client()
    operator.send("STATUS unused")
    _ = operator.receive("OK 1")
    operators.push(operator)
  }

  var extra = Client()
  extra.send("STATUS unused")
  _ = extra.receive("BYE full")
}

// Takes every machine through a changeover at once, and returns what each was told of its commit.
fn change_molds() -> List<Text> {
  var clients = List<Client>()
  for machine in 0..machine_count { clients.append(harness.ready_stations(name_of(machine))) }

  var operator = Client()
  operator.send("STATUS")
  _ = operator.receive("OK {machine_count}")
  for machine in 0..machine_count {
    _ = operator.receive("{name_of(machine)} verifying waiting_for=tool,material,temperature ")
  }

  // No station loses its place or its round to the client that's refused.
  fill_up(max_connections - clients.size - 1)

  for edit client in clients {
    client.receive_verify()
    client.send_confirm()
  }

  var outcomes = List<Text>()
  for index, edit client in clients {
    client.receive_ok()
    time = client.receive_commit()
    outcome = "COMMITTED {client.round} {time}"
    if index % 3 == 0 { outcomes.push(outcome) }
    if outcome != outcomes[index / 3] { panic("a machine's stations were told different things") }
  }

  outcomes
}

fn main() {
  first_run = harness.start_server()
  outcomes = change_molds()
  _ = exec.stop(first_run, :kill, 10s)

  second_run = harness.start_server()
  for machine, outcome in outcomes {
    var client = Client()
    client.send("JOIN {name_of(machine)} tool")
    _ = client.receive("OK ")
    _ = client.receive(outcome)
  }

  harness.stop_server(second_run)
}
