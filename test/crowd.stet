// Stops the built server while operators ask for listings and then a station withdraws, and lets it
// go on. A listing takes time for every changeover, so if a station had to wait for all of them, it
// could be taken for silent. Each listing shows whether it was made before the withdrawal was read.
import exec
import tasks
import ./helpers/harness { Client }

const max_listings_ahead = 50

// Returns how many listings were made while the station's line was waiting. Every request has to be
// answered.
fn listings_ahead(server: exec.Child, operator_count: Int, requests_each: Int) -> Int {
  var station = Client(), operators = List<Client>()
  station.join("m1", "tool")
  round = copy station.round.cut(' ').0
  for _ in 0..operator_count {
    var operator = Client()
    operator.send("STATUS")
    _ = read_listing(edit operator)
    operators.push(operator)
  }

  harness.while_paused(server, () => {
    for edit operator in operators { operator.send("STATUS\n".repeat(requests_each).trim()) }
    station.send("WITHDRAW")
    _ = tasks.sleep(50ms)
  })

  var count = 0
  for edit operator in operators {
    for _ in 0..requests_each {
      if read_listing(edit operator).contains(" round={round} ") { count += 1 }
    }
  }

  count
}

fn read_listing(edit operator: Client) -> Text {
  _ = operator.receive("OK 1")
  operator.receive("m1 gathering ")
}

fn main() {
  server = harness.start_server()
  for operator_count in [1, 20, 1000] {
    for total in [1000, 2000] {
      count = listings_ahead(server, operator_count, total / operator_count)
      if count > max_listings_ahead { panic("a station had to wait for {count} listings") }
    }
  }

  harness.stop_server(server)
}
