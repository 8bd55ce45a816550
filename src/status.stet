// What an operator sees: a line for each changeover, saying who's holding it up.
import ./barrier { Barrier, Station }
import ./changeover { Label, Name }
import ./ledger { Outcome }
import ./floor
import ./listing_room
import ./plan { Plan, Setup }
import ./protocol { station_list }

// A listing is made and sent in parts of about this size, so that it needn't fit in memory.
const part_size = 32 << 10

// Enough memory for one line, or for a barrier that a listing keeps after it has changed.
const memory_per_item = 1024

// Every changeover that was under way or had an open plan at one moment, in order of name.
pub unique type Listing {
  room: listing_room.Room,
  began: MonotonicTime,
  header: Text,
  barriers: List<Frozen<floor.Entry>>,  // Those that are left, with the next one last.
  plans: ledger.OpenPlans,
  last_name: Name? = none,
  pub readonly is_done: Bool = false,
}

// Returns none if there's no memory for it now.
pub fn of_all() -> Listing? {
  part_memory = min(ledger.plan_count() * memory_per_item, part_size * 2)
  room = try listing_room.find(floor.barrier_count() * memory_per_item + part_memory)

  var barriers = floor.all_barriers()
  barriers.sort_with((first, second) => first.name > second.name)
  plans = ledger.all_plans()
  header = "OK {plans.size() + barriers.count(entry => not plans.has(entry.name))}\n"
  Listing { room, began: Clock.monotonic(), header, barriers, plans }
}

pub fn Listing.next_part(edit self) -> Text {
  var part = replace(edit @header, "")
  while part.size < part_size and not @is_done {
    if @next_changeover() is some((name, description)) {
      part.add("{name} {description}\n")
      @last_name = name
    } else {
      @is_done = true
    }
  }

  part
}

// One that has both a barrier and a plan is described by its barrier.
fn Listing.next_changeover(edit self) -> (Name, Text)? {
  if @plans.after(@last_name) is some((name, plan))
      and (@barriers.last() is not some(entry) or name < entry.name) {
    return (name, describe_idle(plan))
  }

  entry = try @barriers.pop()
  (entry.name, describe(entry.barrier, @began))
}

pub fn of_one(name: Name) -> Text {
  plan = ledger.find_plan(name)
  description = if ledger.find(name) is some(outcome) {
    describe_outcome(outcome)
  } else if floor.find(name) is some(barrier) {
    describe(barrier, Clock.monotonic())
  } else {
    describe_idle(plan)
  }

  "OK 1\n{name} {description}\n"
}

fn describe_outcome(outcome: Outcome) -> Text {
  match outcome {
    :committed(commit) => {
      tail = commit.check.map(check => describe_setup(check.setup, check.readings)) else ""
      "committed round={commit.round.id()} at={commit.at}{tail}"
    }
    :cancelled(cancellation) => "cancelled at={cancellation.at}{describe_setup(cancellation.setup)}"
  }
}

fn describe(barrier: Barrier, now: MonotonicTime) -> Text {
  var line = match barrier.phase {
    :gathering | :verifying | :catching_up =>
      "{barrier.phase.name} waiting_for={station_list(barrier.waiting_for())}"
    :decided => "saving waiting_for=disk"
  }

  line.add(" waited={(now - barrier.phase_began).seconds()}s round={barrier.round.id()}")
  for station in Station.all {
    line.add(match barrier.seat(station) {
      some(seat) => " {station.name}={seat.progress.name}:{(now - seat.heard_at).seconds()}s"
      none => " {station.name}=absent"
    })
  }

  if barrier.last_restart is some(restart) {
    line.add(" last_restart={restart.cause.name}:{protocol.culprits(restart)}")
  }

  if barrier.plan is some(plan) {
    readings = Station.all.map(station => barrier.seat(station)?.reading)
    line.add(describe_setup(plan.setup, readings))
  }

  line
}

fn describe_idle(plan: Plan?) -> Text {
  tail = plan.map(open => describe_setup(open.setup)) else ""
  "idle waiting_for={station_list(Station.all)}{tail}"
}

// The end of a planned changeover's line.
fn describe_setup(setup: Setup, readings: [Label?] = [none, none, none]) -> Text {
  " machine={setup.machine} mold={setup.mold} resin={setup.resin} heat={setup.heat.range()}"
    + " readings={readings.map(reading => "{reading else "?"}").join(",")}"
}
