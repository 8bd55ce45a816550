// What an operator sees: a line for each changeover, saying who's holding it up.
import ./barrier { Barrier, Station }
import ./changeover { Label, Name }
import ./commits { Outcome }
import ./floor
import ./plan { Plan, Setup }
import ./protocol { station_list }

// Enough memory to list one barrier or one plan, including the copy of it.
const memory_per_item = 2048

pub fn memory_for_all() -> Int {
  (floor.barrier_count() + commits.plan_count()) * memory_per_item
}

// Lists every changeover that's under way or has an open plan, in order of name.
pub fn of_all() -> Text {
  now = Clock.monotonic()
  var lines = floor.all_barriers().map(((name, barrier)) => "{name} {describe(barrier, now)}\n")
  for (name, plan) in commits.all_plans() {
    if not floor.has_barrier(name) { lines.push("{name} {describe_idle(plan)}\n") }
  }

  lines.sort()  // A space sorts before all of a name's characters.
  "OK {lines.size}\n{lines.join("")}"
}

pub fn of_one(name: Name) -> Text {
  plan = commits.find_plan(name)
  description = if commits.find(name) is some(outcome) {
    describe_outcome(outcome)
  } else if floor.find(name) is some(barrier) {
    describe(barrier, Clock.monotonic())
  } else {
    describe_idle(plan)
  }

  "OK 1\n{name} {description}\n"
}

fn describe_outcome(outcome: Outcome) -> Text {
  match outcome {
    :committed(commit) => {
      tail = commit.check.map(check => describe_setup(check.setup, check.readings)) else ""
      "committed round={commit.round.id()} at={commit.at}{tail}"
    }
    :cancelled(cancellation) => "cancelled at={cancellation.at}{describe_setup(cancellation.setup)}"
  }
}

fn describe(barrier: Barrier, now: MonotonicTime) -> Text {
  var line = match barrier.phase {
    :gathering | :verifying | :catching_up =>
      "{barrier.phase.name} waiting_for={station_list(barrier.waiting_for())}"
    :decided => "saving waiting_for=disk"
  }

  line.add(" waited={(now - barrier.phase_began).seconds()}s round={barrier.round.id()}")
  for station in Station.all {
    line.add(match barrier.seat(station) {
      some(seat) => " {station.name}={seat.progress.name}:{(now - seat.heard_at).seconds()}s"
      none => " {station.name}=absent"
    })
  }

  if barrier.last_restart is some(restart) {
    line.add(" last_restart={restart.cause.name}:{protocol.culprits(restart)}")
  }

  if barrier.plan is some(plan) {
    readings = Station.all.map(station => barrier.seat(station)?.reading)
    line.add(describe_setup(plan.setup, readings))
  }

  line
}

fn describe_idle(plan: Plan?) -> Text {
  tail = plan.map(open => describe_setup(open.setup)) else ""
  "idle waiting_for={station_list(Station.all)}{tail}"
}

// The end of a planned changeover's line.
fn describe_setup(setup: Setup, readings: [Label?] = [none, none, none]) -> Text {
  " machine={setup.machine} mold={setup.mold} resin={setup.resin} heat={setup.heat.range()}"
    + " readings={readings.map(reading => "{reading else "?"}").join(",")}"
}
