// The runtime may stop any task when memory runs out, which a scene can't simulate. So these tests
// stop a task that's recording a commit with a panic, which ends it in the same way.
import runtime
import sim
import system { FakeDisk }
import server/mailbox
import server/saved_state
import ./barrier { Station, Timeouts }
import ./changeover { Name, Round }
import ./ledger { Commit, Order, database }
import ./floor { Floor, Member }
import ./plan { Heat, Readings, Setup }

with Fs, Disk, FileInfo, FileControl = FakeDisk.new()
with saved_state.Store = database.open_in("data")
with ledger.Saved = ledger.snapshot()
with saver.Jobs = mailbox.new()
with Floor = floor.new(Timeouts { silence: 1h, verify: 1h })

fn join_all(name: Name) -> List<Member> {
  Station.all.map(station => floor.join(name, station, ledger.find_plan(name), Clock.monotonic()))
}

// Takes the members' current round as far as its decision, and returns it.
fn decide(members: [Member]) -> Round {
  now = Clock.monotonic()
  round = members[0].barrier()?.round else panic("they have no barrier")
  readings: Readings = if members[0].barrier()?.plan is none {
    [none, none, none]
  } else {
    ["M-88", "PP", "230"]
  }

  for i, member in members { expect member.say(:ready(round, readings[i]), now) == :ok }
  for member in members { member.ask(now) }
  for i, member in members { expect member.say(:confirm(round, readings[i]), now) == :ok }
  for member in members { member.catch_up(now) }
  round
}

fn find_commit(name: Name) -> Commit? {
  if ledger.find(name) is some(:committed(commit)) { commit } else { none }
}

fn lose_decision() {
  tasks.isolated(() => {
    if decisions.next() is :ok(_) { panic("out of memory") }
  }) catch tasks.StopReport(_) {}
}

fn run_with_saver() { _ = tasks.all(run, saver.run) }

fn run_for_a_while() { _ = tasks.within(5s, run_with_saver) }

test "a changeover is verified again if the task that was to save it is stopped" {
  sim.allow_panics(1)
  members = join_all("m1")
  _ = decide(members)
  lose_decision()
  run_for_a_while()
  expect floor.find("m1")?.phase == :gathering
}

// Runs the work for this long, and then stops it and all its tasks.
fn run_until_stopped(time: Duration, work: concurrent fn()) {
  _ = tasks.isolated(() => tasks.all(work, () => {
    _ = tasks.sleep(time)
    panic("out of memory")
  })) catch tasks.StopReport(_) {}
}

// Each call of the disk takes 2 ms, and the recorder pauses for a second after trouble.
test "wherever the recorder is stopped, a decided round is either committed or verified again" {
  sim.allow_panics(2)
  members = join_all("m1")
  var round = decide(members)
  Disk.failing_syncs = each(0, 1)
  run_until_stopped(1ms * each(0..12), run_with_saver)
  run_until_stopped(each(0s, 1s, 2s) + each(1ms, 3ms, 5ms), run_with_saver)
  run_for_a_while()
  if ledger.find("m1") is none {
    expect floor.find("m1")?.phase == :gathering
    round = decide(members)
    run_for_a_while()
  }

  // Either way there's one outcome, and no save that was cut short changes it later.
  expect find_commit("m1")?.round == round and floor.find("m1") is none
}

test "a save that outlives the task that asked for it is over before the round is given up" {
  sim.allow_panics(1)
  members = join_all("m1")
  round = decide(members)
  Disk.failing_syncs = each(0, 1)
  (stop_time, store_delay) = (1ms * each(0..12), each(0s, 3s))
  tasks.cancel_when(
    () => {
      run_until_stopped(stop_time, run)
      _ = tasks.within(10s, run)
    },
    () => {
      _ = tasks.sleep(store_delay)
      saver.run()
    },
  )
  match floor.find("m1") {
    some(barrier) => expect barrier.phase is :gathering and ledger.find("m1") is none
    none => expect find_commit("m1")?.round == round
  }
}

test "a decision isn't left waiting for memory, whether or not it was lost" {
  sim.allow_panics(1)
  members = join_all("m1")
  _ = decide(members)
  if each(true, false) { lose_decision() }
  runtime.simulate_memory_shortage(true)
  run_for_a_while()
  expect floor.find("m1")?.phase != :decided
}

const setup = Setup { machine: "p7", mold: "M-88", resin: "PP", heat: Heat { low: 225, high: 235 } }

fn save_order(order: Order) {
  ruling = tasks.cancel_when(() => saver.save_order("m1", order, :has_room), saver.run)
  expect ruling.answer is :ok and ruling.made_change
}

fn save_plan(planned: Setup) { save_order(:plan(planned)) }

test "a commit keeps its plan and readings, and closes the plan" {
  save_plan(setup)
  members = join_all("m1")
  _ = decide(members)
  run_for_a_while()
  check = find_commit("m1")?.check else panic("it didn't commit with a plan")
  expected: Readings = ["M-88", "PP", "230"]
  expect check.setup == setup and check.readings == expected and ledger.find_plan("m1") is none
}

test "a decided round doesn't commit if a plan has overtaken it, even one that its readings fit" {
  if each(true, false) { save_plan(setup) }
  members = join_all("m1")
  _ = decide(members)
  save_plan(Setup { ..setup, mold: "M-90" })
  save_plan(setup)
  run_for_a_while()
  expect ledger.find("m1") is none
  expect floor.find("m1")?.last_restart?.cause == :replanned
  expect floor.find("m1")?.plan == ledger.find_plan("m1")
}

test "a decided round doesn't commit if a cancellation has overtaken it, even one from a later plan" {
  is_planned = each(true, false)
  if is_planned { save_plan(setup) }
  members = join_all("m1")
  _ = decide(members)
  if not is_planned { save_plan(setup) }
  save_order(:cancel)
  floor.cancel("m1")
  run_for_a_while()
  expect ledger.find("m1") is some(:cancelled(_)) and floor.find("m1") is none
}
