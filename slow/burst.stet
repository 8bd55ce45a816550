// Has 300 machines confirm at once on a slow disk, when old names have left just enough memory to
// let them in. They all have to commit.
import exec
import tasks
import ../test/harness { Client, stations }

const machine_count = 300
const old_name_count = 230_000
const bursts: List<(Duration, Duration)> = [(1s, 2ms), (100ms, 1ms), (100ms, 0ms)]  // sync, gap
const readings: List<Text> = ["M", "R", "1"]

fn give_order(line: Str) {
  var operator = Client()
  if operator.ask(line) != "OK" { panic("{line} was refused") }
}

fn burst(prefix: Str, sync_time: Duration, gap: Duration) {
  server = harness.start_server(memory: "64M")
  for machine in 0..machine_count { give_order("PLAN {prefix}{machine} pm{machine} M R 1-2") }

  var others = List<Client>(), clients = List<Client>(), rounds = List<Text>()
  for index in 0..30 {
    var client = Client()
    _ = client.get_ready("other{index / 3}", stations[index % 3])
    others.push(client)
  }

  for index in 0..machine_count * 3 {
    var client = Client()
    client.send("JOIN {prefix}{index / 3} {stations[index % 3]}")
    _ = client.receive("OK ")
    _ = client.receive("WANT ")
    round = client.receive("ROUND ")
    client.send("READY {round} {readings[index % 3]}")
    _ = client.receive("OK")
    clients.push(client)
    rounds.push(round)
  }

  for index, edit client in clients { _ = client.receive("VERIFY {rounds[index]}") }
  var latecomer = Client()
  _ = latecomer.get_ready("late", "tool")
  give_order("PLAN {prefix}late {prefix}late M R 1-2")

  tracer = harness.slow_down(server, "fdatasync", sync_time) else panic("strace can't be used here")
  for index, edit client in clients {
    client.send("CONFIRM {rounds[index]} {readings[index % 3]}")
    if index % 3 == 2 and gap > 0s { _ = tasks.sleep(gap) }
  }

  for index, edit client in clients {
    _ = client.receive("OK")
    _ = client.receive("COMMITTED {rounds[index]} ")
  }

  _ = exec.stop(tracer, :term, 30s)
  for index, edit client in others {
    _ = client.receive("VERIFY ")
    if client.ask("PING") != "OK" { panic("other{index / 3} was disturbed") }
  }

  harness.stop_server(server)
}

fn main() {
  server = harness.start_server(memory: "64M")
  if not harness.add_old_names(0, old_name_count) { panic("the old names didn't fit") }
  harness.stop_server(server)
  for index, (sync_time, gap) in bursts { burst("p{index}/", sync_time, gap) }
}
