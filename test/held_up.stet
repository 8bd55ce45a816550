// Stops the built server while trouble and then the last CONFIRM arrive, and lets it go on. Only
// real sockets can show that it sees all that the system is holding for it.
import exec
import net
import tasks
import ./helpers/harness { ready_station }

const tries = 10

table Trouble          | outcome: Str {
  nothing              | "COMMITTED "
  withdrawal           | "ROUND "
  withdrawal_in_a_heap | "ROUND "
  close                | "ROUND "
  reset                | "ROUND "
}

fn try_commit(server: exec.Child, name: Str, trouble: Trouble) {
  var tool = ready_station(name, "tool")
  var material = ready_station(name, "material")
  var temperature = ready_station(name, "temperature")
  tool.confirm()
  material.confirm()

  harness.while_paused(server, () => {
    temperature.send("PING")  // This puts its connection first in line.
    match trouble {
      :nothing => {}
      :withdrawal => tool.send("WITHDRAW")
      :withdrawal_in_a_heap => tool.send("PING\n".repeat(2000) + "WITHDRAW")
      :close => Net.close(tool.socket)
      :reset => {
        Net.reset_on_close(tool.socket)
        Net.close(tool.socket)
      }
    }

    _ = tasks.sleep(50ms)
    temperature.send_confirm()
  })

  _ = material.receive(trouble.outcome)
}

fn main() {
  server = harness.start_server()
  for trouble in Trouble.all {
    for count in 0..tries { try_commit(server, "{trouble.name}/{count}", trouble) }
  }

  harness.stop_server(server)
}
