// Floods the built server with orders on a slow disk, while another machine's round goes on. A
// simulation can't show this, since there a wait for the disk holds up all of a program's threads.
import exec
import tasks
import ./harness { Client, stations }

fn ask(edit client: Client, line: Str, max_wait: Duration) {
  start = Clock.monotonic()
  client.send(line)
  _ = client.receive("OK")
  waited = Clock.monotonic() - start
  if waited > max_wait { panic("{line} was answered after {waited}") }
}

// For `time`, each PING and STATUS has to be answered within `max_wait`. Returns false if the disk
// couldn't be slowed.
pub fn watch_bystander(calls: Str, delay: Duration, time: Duration, max_wait: Duration) -> Bool {
  server = harness.start_server(silence: 15s)
  var clients = List<Client>(), operator = Client()
  for station in stations {
    var client = Client()
    client.join("by", station)
    if station != "temperature" { ask(edit client, "READY {client.round}", max_wait) }
    clients.push(client)
  }

  round = copy clients[2].round
  var quiet = harness.ready_station("quiet", "tool"), flood = harness.connect_many(1000)
  tracer = harness.slow_down(server, calls, delay) else return false
  for index, edit client in flood {
    client.send(List.filled_by(15, n => harness.old_name_orders(index * 15 + n)).join("\n"))
  }

  end = Clock.monotonic() + time
  while Clock.monotonic() < end {
    for edit client in clients { ask(edit client, "PING", max_wait) }
    ask(edit operator, "STATUS by", max_wait)
    status = operator.receive("by gathering waiting_for=temperature ")
    if not status.contains(" round={round} ") { panic("the round restarted: {status}") }
    _ = tasks.sleep(200ms)
  }

  _ = quiet.receive("BYE silent")
  _ = exec.stop(tracer, :term, 30s)
  _ = exec.stop(server, :kill, 30s)
  true
}
