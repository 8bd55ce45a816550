// Fills the built server with plans, and checks its listings. test/listing.stet and
// slow/long_history.stet choose how many, and how full its memory gets.
import io
import tasks
import ./harness { Client, Setup, longest_label, longest_name }

const operator_count = 4

// Open plans, of which the first `joined_count` have a station.
pub data Plant { memory: Literal, plan_count: Int, joined_count: Int = 0, is_longest: Bool = false }

fn Plant.name(self, plan: Int) -> Text {
  if @is_longest { longest_name("open{plan}") } else { "open{plan}" }
}

fn Plant.setup(self, plan: Int) -> Setup {
  labels =
    ["openm{plan}", "M", "R"].map(label => if @is_longest { longest_label(label) } else { label })
  Setup { machine: labels[0], mold: labels[1], resin: labels[2] }
}

// Returns whether the whole listing came, and not BYE full.
fn read_listing(edit operator: Client, names: [Text]) -> Bool {
  header = operator.receive("")
  if header == "BYE full" { return false }
  if header != "OK {names.size}" { panic("the listing began with {header}") }
  for name in names { _ = operator.receive("{name} ") }
  true
}

// The station takes its leave, so that it isn't in the next listing.
fn lets_station_in() -> Bool {
  var station = Client()
  if station.ask("JOIN newcomer tool") == "BYE full" { return false }
  _ = station.receive("ROUND ")
  station.send("OOPS")
  _ = station.receive("BYE bad_line")
  _ = tasks.sleep(10ms)
  true
}

// Several operators ask at once. Each is answered in time, and refused only if a JOIN is too.
fn check_listings(names: [Text], max_wait: Duration) {
  var operators = harness.connect_many(operator_count)
  had_room = lets_station_in()
  start = Clock.monotonic()
  for edit operator in operators { operator.send("STATUS") }
  tasks.each(edit operators, (_, operator) => {
    if not read_listing(edit operator, names) and had_room and lets_station_in() {
      panic("the listing was refused, though a station is let in")
    }
  })

  waited = Clock.monotonic() - start
  if waited > max_wait { panic("the operators waited {waited}") }
}

// With `fills_memory`, it adds old names until a PLAN is refused, and lists after each 2,000.
pub fn check_plant(plant: Plant, max_wait: Duration, fills_memory: Bool) {
  server = harness.start_server(memory: plant.memory)
  var operator = Client(), clients = List<Client>()
  for plan in 0..plant.plan_count {
    operator.send(plant.setup(plan).plan_line(plant.name(plan)))
    operator.receive_ok()
  }

  for plan in 0..plant.joined_count {
    var client = Client()
    client.join(plant.name(plan), "tool", plant.setup(plan))
    clients.push(client)
  }

  names = List.filled_by(plant.plan_count, plan => plant.name(plan)).sorted()
  check_listings(names, max_wait)
  var count = 0, has_room = fills_memory
  while has_room {
    has_room = harness.add_old_names(count, 2_000)
    count += 2_000
    check_listings(names, max_wait)
  }

  for client in clients { Net.close(client.socket) }
  harness.stop_server(server)
  io.remove_tree("data")
}
