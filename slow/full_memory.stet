// Really fills the built server's memory, which a simulation only pretends to do, and then has a
// station that had confirmed join again.
import ../test/harness { Client, stations }

fn fill_memory(edit spare: Client) -> List<Client> {
  var count = 0
  while harness.add_old_names(count, 2_000) {
    count += 2_000
    _ = spare.ask("STATUS a")  // This keeps it open.
    _ = spare.receive("a verifying ")
  }

  var newcomers = List<Client>()
  loop {
    var newcomer = Client()
    if newcomer.ask("JOIN new{newcomers.size} tool") == "BYE full" { return newcomers }
    newcomers.push(newcomer)
  }
}

fn main() {
  server = harness.start_server(memory: "64M")
  var clients = List<Client>(), round = "", rebooted = Client()
  for station in stations {
    var client = Client()
    round = client.get_ready("a", station)
    clients.push(client)
  }

  for place, edit client in clients {
    _ = client.receive("VERIFY {round}")
    if place < 2 and client.ask("CONFIRM {round}") != "OK" { panic("a CONFIRM didn't count") }
  }

  newcomers = fill_memory(edit rebooted)
  rebooted.send("JOIN a tool")
  _ = rebooted.receive("OK ")
  notice = rebooted.receive("ROUND ")
  if not notice.ends_with(" replaced tool") { panic("the wrong notice: {notice}") }
  _ = clients[0].receive("BYE replaced")
  for place in 1..3 { _ = clients[place].receive("ROUND {notice}") }
  if clients[2].ask("CONFIRM {round}") != "ERR stale" { panic("the old round went on") }
  for newcomer in newcomers { Net.close(newcomer.socket) }
  harness.stop_server(server)
}
