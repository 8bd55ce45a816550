// The runtime may stop any task when memory runs out, which a scene can't simulate. So these tests
// stop a task that's recording a commit with a panic, which ends it in the same way.
import sim
import system { FakeDisk }
import server/saved_state
import ./barrier { Message, Station, Timeouts }
import ./changeover { Name, Round }
import ./commits { database }
import ./floor { Floor, Member }

with Fs, Disk, FileInfo, FileControl = FakeDisk.new()
with saved_state.Store = database.open_in("data")
with Floor = floor.new(Timeouts { silence: 1h, verify: 1h })

fn join_all(name: Name) -> List<Member> {
  Station.all.map(station => floor.join(name, station, Clock.monotonic()))
}

// Takes the members' current round as far as its decision, and returns it.
fn decide(members: [Member]) -> Round {
  now = Clock.monotonic()
  round = members[0].barrier()?.round else panic("they have no barrier")
  for member in members { expect member.say(:ready(round), now) == :ok }
  for member in members { member.ask(now) }
  for member in members { expect member.say(:confirm(round), now) == :ok }
  for member in members { member.catch_up(now) }
  round
}

fn run_for_a_while() { _ = tasks.within(5s, run) }

test "a changeover is verified again if the task that was to save it is stopped" {
  sim.allow_panics(1)
  members = join_all("m1")
  _ = decide(members)
  tasks.isolated(() => {
    if floor.next_decision() is :ok(_) { panic("out of memory") }
  }) catch tasks.StopReport(_) {}

  run_for_a_while()
  expect floor.find("m1")?.phase == :gathering
}
