// Stops the built server while trouble and then the last CONFIRM arrive, and lets it go on. Only
// real sockets can show that it sees all that the system is holding for it.
import exec
import net
import tasks
import ./harness { Client }

const tries = 10

table Trouble          | outcome: Str {
  nothing              | "COMMITTED "
  withdrawal           | "ROUND "
  withdrawal_in_a_heap | "ROUND "
  close                | "ROUND "
  reset                | "ROUND "
}

fn try_commit(server: exec.Child, name: Str, trouble: Trouble) {
  var tool = Client(), material = Client(), temperature = Client()
  round = tool.get_ready(name, "tool")
  _ = material.get_ready(name, "material")
  _ = temperature.get_ready(name, "temperature")
  confirm(edit tool, round)
  confirm(edit material, round)

  if Exec.signal(server, :stop, false) is not :done { panic("the server couldn't be stopped") }
  _ = tasks.sleep(10ms)
  temperature.send("PING")  // This puts its connection first in line.
  match trouble {
    :nothing => {}
    :withdrawal => tool.send("WITHDRAW")
    :withdrawal_in_a_heap => tool.send("PING\n".repeat(2000) + "WITHDRAW")
    :close => Net.close(tool.socket)
    :reset => {
      Net.reset_on_close(tool.socket)
      Net.close(tool.socket)
    }
  }

  _ = tasks.sleep(50ms)
  temperature.send("CONFIRM {round}")
  if Exec.signal(server, :cont, false) is not :done { panic("the server couldn't be continued") }
  _ = material.receive(trouble.outcome)
}

fn confirm(edit client: Client, round: Str) {
  _ = client.receive("VERIFY {round}")
  client.send("CONFIRM {round}")
  _ = client.receive("OK")
}

fn main() {
  server = harness.start_server()
  for trouble in Trouble.all {
    for count in 0..tries { try_commit(server, "{trouble.name}/{count}", trouble) }
  }

  harness.stop_server(server)
}
