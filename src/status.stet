// What an operator sees: a line for each changeover, saying who's holding it up.
import ./barrier { Barrier, Station }
import ./changeover { Name }
import ./commits
import ./floor
import ./protocol { station_list }

// Enough memory to list one changeover, including the copy of its barrier.
pub const memory_per_line = 2048

// Lists every changeover that's under way, in order of name.
pub fn of_all() -> Text {
  barriers = floor.all_barriers()
  now = Clock.monotonic()
  var reply = "OK {barriers.size}\n"
  for (name, barrier) in barriers { reply.add("{name} {describe(barrier, now)}\n") }
  reply
}

pub fn of_one(name: Name) -> Text {
  description = if commits.find(name) is some(commit) {
    "committed round={commit.round.id()} at={commit.at}"
  } else if floor.find(name) is some(barrier) {
    describe(barrier, Clock.monotonic())
  } else {
    "idle waiting_for={station_list(Station.all)}"
  }

  "OK 1\n{name} {description}\n"
}

fn describe(barrier: Barrier, now: MonotonicTime) -> Text {
  var line = match barrier.phase {
    :gathering | :verifying | :catching_up =>
      "{barrier.phase.name} waiting_for={station_list(barrier.waiting_for())}"
    :decided => "saving waiting_for=disk"
  }

  line.add(" waited={(now - barrier.phase_began).seconds()}s round={barrier.round.id()}")
  for station in Station.all {
    line.add(match barrier.seat(station) {
      some(seat) => " {station.name}={seat.progress.name}:{(now - seat.heard_at).seconds()}s"
      none => " {station.name}=absent"
    })
  }

  if barrier.last_restart is some(restart) {
    line.add(" last_restart={restart.cause.name}:{protocol.culprits(restart)}")
  }

  line
}
