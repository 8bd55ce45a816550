// Really fills the built server's memory, which a simulation only pretends to do, and then has a
// station that had confirmed join again.
import ../test/helpers/harness { Client }

fn fill_memory(edit spare: Client) -> List<Client> {
  var count = 0
  while harness.add_old_names(count, 2_000) {
    count += 2_000
    _ = spare.ask("STATUS a")  // This keeps it open.
    _ = spare.receive("a verifying ")
  }

  var newcomers = List<Client>()
  loop {
    var newcomer = Client()
    if newcomer.ask("JOIN new{newcomers.size} tool") == "BYE full" { return newcomers }
    newcomers.push(newcomer)
  }
}

fn main() {
  server = harness.start_server(memory: "64M")
  var rebooted = Client(), clients = harness.ready_stations("a")
  for place, edit client in clients {
    if place < 2 { client.confirm() } else { client.receive_verify() }
  }

  newcomers = fill_memory(edit rebooted)
  rebooted.join("a", "tool")
  notice = rebooted.round
  if not notice.ends_with(" replaced tool") { panic("the wrong notice: {notice}") }
  _ = clients[0].receive("BYE replaced")
  for place in 1..3 { _ = clients[place].receive("ROUND {notice}") }
  clients[2].send_confirm()
  if clients[2].receive("") != "ERR stale" { panic("the old round went on") }
  for newcomer in newcomers { Net.close(newcomer.socket) }
  harness.stop_server(server)
}
