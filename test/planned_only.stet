// Has the built server refuse a crowd of mistyped orders in the middle of a planned round. Each
// client sends more after its JOIN, and a real socket that's closed with that unread could be reset
// and lose the refusal.
import ./harness { Client, stations }

const crowd_size = 5_000
const readings: List<Text> = ["M-88", "PP-H350", "230"]

// Names are as long as they may be.
fn mistyped(index: Int) -> Text { "p7/{index}/".pad_end(128, 'x') }

fn refuse_crowd() {
  var clients = List<Client>()
  for index in 0..crowd_size {
    name = mistyped(index)
    orders = "\nPLAN {name} p{index} M R 1-2".repeat(if index == 0 { 10_000 } else { 1 })
    var client = Client()
    client.send("JOIN {name} {stations[index % 3]}{orders}")
    clients.push(client)
  }

  for edit client in clients { _ = client.receive("BYE unplanned") }
}

fn main() {
  server = harness.start_server(is_planned_only: true)
  var operator = Client()
  operator.send("PLAN p7/1044 press-7 M-88 PP-H350 225-235")
  _ = operator.receive("OK")

  var clients = List<Client>(), round = ""
  for place, station in stations {
    var client = Client()
    client.send("JOIN p7/1044 {station}")
    _ = client.receive("OK ")
    _ = client.receive("WANT ")
    round = client.receive("ROUND ")
    client.send("READY {round} {readings[place]}")
    _ = client.receive("OK")
    clients.push(client)
  }

  refuse_crowd()
  operator = Client()  // On a slow machine, the first has been silent for too long by now.
  operator.send("STATUS")
  if operator.receive("OK ") != "1" { panic("a refused name is in the listing") }
  _ = operator.receive("p7/1044 verifying ")

  for place, reading in readings {
    _ = clients[place].receive("VERIFY {round}")
    clients[place].send("CONFIRM {round} {reading}")
    _ = clients[place].receive("OK")
  }

  for edit client in clients { _ = client.receive("COMMITTED {round} ") }
  harness.stop_server(server)
}
