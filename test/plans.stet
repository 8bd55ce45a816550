// Fills the built server with the longest plans, commits or cancels many of them at once, and then
// kills it. That takes a limit of 14,000 open files.
import exec
import ./harness { Client, stations }

const max_open_plans = 10_000
const joined_count = 3_000  // The even ones among these commit, and the odd ones are cancelled.
const operator_count = 100

fn name_of(plan: Int) -> Text { "job-{plan.zero_pad(5)}/".pad_end(128, 'x') }

fn label(kind: Str, plan: Int) -> Text { "{kind}-{plan}-".pad_end(32, 'x') }

fn plan_line(plan: Int) -> Text {
  labels = ["press", "mold", "resin"].map(kind => label(kind, plan))
  "PLAN {name_of(plan)} {labels.join(" ")} 100-999"
}

fn readings_of(plan: Int) -> List<Text> {
  [label("mold", plan), label("resin", plan), "999".pad_start(32, '0')]
}

// Sends the orders over many connections at once. Each has to get OK.
fn give_orders(lines: [Text]) {
  var operators = List<Client>()
  for _ in 0..operator_count { operators.push(Client()) }
  for index, line in lines { operators[index % operator_count].send(line) }
  for index in 0..lines.size { _ = operators[index % operator_count].receive("OK") }
}

fn expect_line(edit operator: Client, plan: Int, phase: Str, readings: Str) {
  line = operator.receive("{name_of(plan)} {phase} ")
  ending = " machine={label("press", plan)} mold={label("mold", plan)} "
    + "resin={label("resin", plan)} heat=100-999 readings={readings}"
  if not line.ends_with(ending) { panic("the wrong status: {line}") }
}

fn use_plans() {
  give_orders(List.filled_by(max_open_plans, plan => plan_line(plan)))
  var operator = Client()
  operator.send(plan_line(max_open_plans))
  _ = operator.receive("ERR full")

  var clients = List<Client>(), rounds = List<Text>()
  for plan in 0..joined_count {
    for place, reading in readings_of(plan) {
      var client = Client()
      client.send("JOIN {name_of(plan)} {stations[place]}")
      _ = client.receive("OK ")
      _ = client.receive("WANT {if place == 2 { "100-999" } else { reading[..] }}")
      round = client.receive("ROUND ")
      client.send("READY {round} {reading}")
      _ = client.receive("OK")
      clients.push(client)
      rounds.push(round)
    }
  }

  operator = Client()  // On a slow machine, the first has been silent for too long by now.
  operator.send("STATUS")
  _ = operator.receive("OK {max_open_plans}")
  for plan in 0..joined_count {
    expect_line(edit operator, plan, "verifying", readings_of(plan).join(","))
  }

  for plan in joined_count..max_open_plans { expect_line(edit operator, plan, "idle", "?,?,?") }

  for index, round in rounds {
    _ = clients[index].receive("VERIFY {round}")
    if index / 3 % 2 == 1 { continue }
    clients[index].send("CONFIRM {round} {readings_of(index / 3)[index % 3]}")
    _ = clients[index].receive("OK")
  }

  give_orders(List.filled_by(joined_count / 2, half => "CANCEL {name_of(half * 2 + 1)}"))
  for index, round in rounds {
    _ = clients[index].receive(if index / 3 % 2 == 1 { "CANCELLED " } else { "COMMITTED {round} " })
  }

  give_orders([plan_line(max_open_plans)])
}

fn main() {
  first_run = harness.start_server()
  use_plans()
  _ = exec.stop(first_run, :kill, 10s)

  second_run = harness.start_server()
  var operator = Client()
  for plan in 0..=max_open_plans {
    operator.send("STATUS {name_of(plan)}")
    _ = operator.receive("OK 1")
    if plan >= joined_count {
      expect_line(edit operator, plan, "idle", "?,?,?")
    } else if plan % 2 == 1 {
      expect_line(edit operator, plan, "cancelled", "?,?,?")
    } else {
      expect_line(edit operator, plan, "committed", readings_of(plan).join(","))
    }
  }

  harness.stop_server(second_run)
}
