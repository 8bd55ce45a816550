// Has 300 machines confirm at once on a slow disk, when old names have left just enough memory to
// let them in. They all have to commit.
import exec
import tasks
import ../test/helpers/harness { Client, Setup, give_orders, ready_station, ready_stations }

const machine_count = 300
const old_name_count = 230_000
const bursts: List<(Duration, Duration)> = [(1s, 2ms), (100ms, 1ms), (100ms, 0ms)]  // sync, gap

fn burst(prefix: Str, sync_time: Duration, gap: Duration) {
  server = harness.start_server(memory: "64M")
  setups = List.filled_by(machine_count, machine => Setup { machine: "pm{machine}" })

  // These go one at a time, since memory is nearly full.
  for machine, setup in setups { give_orders([setup.plan_line("{prefix}{machine}")]) }

  var others = List<Client>(), clients = List<Client>()
  for machine in 0..10 { others.append(ready_stations("other{machine}")) }
  for machine, setup in setups { clients.append(ready_stations("{prefix}{machine}", setup)) }
  for edit client in clients { client.receive_verify() }
  latecomer = ready_station("late", "tool")
  give_orders([Setup { machine: "{prefix}late" }.plan_line("{prefix}late")])

  tracer = harness.slow_down(server, "fdatasync", sync_time) else panic("strace can't be used here")
  for index, edit client in clients {
    client.send_confirm()
    if index % 3 == 2 and gap > 0s { _ = tasks.sleep(gap) }
  }

  for edit client in clients {
    client.receive_ok()
    _ = client.receive_commit()
  }

  _ = exec.stop(tracer, :term, 30s)
  for index, edit client in others {
    client.receive_verify()
    if client.ask("PING") != "OK" { panic("other{index / 3} was disturbed") }
  }

  Net.close(latecomer.socket)
  harness.stop_server(server)
}

fn main() {
  server = harness.start_server(memory: "64M")
  if not harness.add_old_names(0, old_name_count) { panic("the old names didn't fit") }
  harness.stop_server(server)
  for index, (sync_time, gap) in bursts { burst("p{index}/", sync_time, gap) }
}
