// Fills the built server with the longest plans, commits or cancels many of them at once, and then
// kills it. That takes a limit of 14,000 open files.
import exec
import ./helpers/harness { Client, Setup, give_orders, longest_label, stations }

const max_open_plans = 10_000
const joined_count = 3_000  // The even ones among these commit, and the odd ones are cancelled.

fn name_of(plan: Int) -> Text { harness.longest_name("job-{plan.zero_pad(5)}") }

fn setup_of(plan: Int) -> Setup {
  Setup {
    machine: longest_label("press-{plan}"),
    mold: longest_label("mold-{plan}"),
    resin: longest_label("resin-{plan}"),
    heat: "100-999",
    degrees: "999".pad_start(32, '0'),
  }
}

fn plan_line(plan: Int) -> Text { setup_of(plan).plan_line(name_of(plan)) }

fn readings_of(plan: Int) -> Text {
  setup = setup_of(plan)
  stations.map(station => setup.reading(station)).join(",")
}

fn expect_line(edit operator: Client, plan: Int, phase: Str, readings: Str) {
  line = operator.receive("{name_of(plan)} {phase} ")
  setup = setup_of(plan)
  ending = " machine={setup.machine} mold={setup.mold} resin={setup.resin} heat=100-999 "
    + "readings={readings}"
  if not line.ends_with(ending) { panic("the wrong status: {line}") }
}

fn use_plans() {
  give_orders(List.filled_by(max_open_plans, plan => plan_line(plan)))
  var operator = Client()
  operator.send(plan_line(max_open_plans))
  _ = operator.receive("ERR full")

  var clients = List<Client>()
  for plan in 0..joined_count {
    clients.append(harness.ready_stations(name_of(plan), setup_of(plan)))
  }

  operator = Client()  // On a slow machine, the first has been silent for too long by now.
  operator.send("STATUS")
  _ = operator.receive("OK {max_open_plans}")
  for plan in 0..joined_count {
    expect_line(edit operator, plan, "verifying", readings_of(plan))
  }

  for plan in joined_count..max_open_plans { expect_line(edit operator, plan, "idle", "?,?,?") }

  for index, edit client in clients {
    if index / 3 % 2 == 1 { client.receive_verify() } else { client.confirm() }
  }

  give_orders(List.filled_by(joined_count / 2, half => "CANCEL {name_of(half * 2 + 1)}"))
  for index, edit client in clients {
    _ = if index / 3 % 2 == 1 { client.receive("CANCELLED ") } else { client.receive_commit() }
  }

  give_orders([plan_line(max_open_plans)])
}

fn main() {
  first_run = harness.start_server()
  use_plans()
  _ = exec.stop(first_run, :kill, 10s)

  second_run = harness.start_server()
  var operator = Client()
  for plan in 0..=max_open_plans {
    operator.send("STATUS {name_of(plan)}")
    _ = operator.receive("OK 1")
    if plan >= joined_count {
      expect_line(edit operator, plan, "idle", "?,?,?")
    } else if plan % 2 == 1 {
      expect_line(edit operator, plan, "cancelled", "?,?,?")
    } else {
      expect_line(edit operator, plan, "committed", readings_of(plan))
    }
  }

  harness.stop_server(second_run)
}
