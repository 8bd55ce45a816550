// Has the built server refuse a crowd of mistyped orders in the middle of a planned round. Each
// client sends more after its JOIN, and a real socket that's closed with that unread could be reset
// and lose the refusal.
import ./helpers/harness { Client, Setup, stations }

const crowd_size = 5_000

const setup = Setup {
  machine: "press-7",
  mold: "M-88",
  resin: "PP-H350",
  heat: "225-235",
  degrees: "230",
}

fn refuse_crowd() {
  var clients = List<Client>()
  for index in 0..crowd_size {
    name = harness.longest_name("p7/{index}")
    orders = "\nPLAN {name} p{index} M R 1-2".repeat(if index == 0 { 10_000 } else { 1 })
    var client = Client()
    client.send("JOIN {name} {stations[index % 3]}{orders}")
    clients.push(client)
  }

  for edit client in clients { _ = client.receive("BYE unplanned") }
}

fn main() {
  server = harness.start_server(is_planned_only: true)
  harness.give_orders([setup.plan_line("p7/1044")])
  var clients = harness.ready_stations("p7/1044", setup)

  refuse_crowd()
  var operator = Client()
  operator.send("STATUS")
  if operator.receive("OK ") != "1" { panic("a refused name is in the listing") }
  _ = operator.receive("p7/1044 verifying ")

  for edit client in clients { client.confirm() }
  for edit client in clients { _ = client.receive_commit() }
  harness.stop_server(server)
}
