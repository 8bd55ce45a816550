import ./plan { Heat, Setup }

const timeouts = Timeouts { silence: 15s, verify: 30s }

const setup = Setup { machine: "p7", mold: "M-88", resin: "PP", heat: Heat { low: 225, high: 235 } }
const first_plan = Plan { setup }
const second_plan = Plan { setup, revision: 2 }
const fitting: Readings = ["M-88", "PP", "230"]

fn at(time: Duration) -> MonotonicTime { MonotonicTime.distant_past() + time }

fn round(number: Int) -> Round { Round { series: 7, number } }

fn first_session(station: Station) -> SessionId { SessionId(Int(station)) }

fn Barrier.say(edit self, station: Station, message: Message, time: Duration = 0s) -> Reply {
  @hear(station, first_session(station), message, at(time))
}

// Returns a barrier with every station seated, after this many of a round's nine steps: three
// READYs, three CONFIRMs, and catching up on each connection. All are asked once they're ready.
fn after_steps(count: Int, plan: Plan? = none) -> Barrier {
  var barrier = Barrier(7, timeouts, plan, at(0s))
  for station in Station.all { barrier.join(station, first_session(station), at(0s)) }
  for index in 0..count {
    station = Station.all[index % 3]
    reading = if plan is none { none } else { fitting[index % 3] }
    match index / 3 {
      0 => expect barrier.say(station, :ready(round(1), reading)) == :ok
      1 => expect barrier.say(station, :confirm(round(1), reading)) == :ok
      else => barrier.catch_up(station, first_session(station), at(0s))
    }

    if index == 2 {
      for asked in Station.all { barrier.ask(asked, first_session(asked), at(0s)) }
    }
  }

  barrier
}

fn Barrier.has_no_answers(self) -> Bool {
  @phase is :gathering and @seats.all(place => (place?.progress else :joined) is :joined)
}

test "a round is verified after three READYs, and decided after three CONFIRMs and catching up" {
  phases: List<Phase> = [
    :gathering,
    :gathering,
    :gathering,
    :verifying,
    :verifying,
    :verifying,
    :catching_up,
    :catching_up,
    :catching_up,
    :decided,
  ]
  expect List.filled_by(10, count => after_steps(count).phase) == phases
}

test "a withdrawal, a disconnection or a second connection throws out every answer" {
  var barrier = after_steps(each(0..9))
  station = each(Station.all)
  cause = each(Cause.withdrew, Cause.disconnected, Cause.replaced)
  match cause {
    :withdrew => expect barrier.say(station, :withdraw) == :ok
    :disconnected => barrier.leave(station, first_session(station), at(0s))
    else => barrier.join(station, SessionId(9), at(0s))
  }

  expect barrier.round == round(2) and barrier.has_no_answers()
  expect barrier.last_restart == Restart { cause, stations: [station] }
}

test "an answer for another round changes nothing" {
  before = after_steps(each(0..=9))
  other = each(round(0), round(2), Round { series: 8, number: 1 })
  var barrier = copy before
  expect barrier.say(each(Station.all), each(Message.ready(other, none), :confirm(other, none)))
    == :stale
  expect barrier == before
}

test "a repeated answer counts once" {
  var barrier = after_steps(5)
  expect barrier.say(:tool, each(Message.ready(round(1), none), :confirm(round(1), none))) == :ok
  expect barrier == after_steps(5)
}

test "a station can't confirm before everyone is ready" {
  var barrier = after_steps(2)
  expect barrier.say(each(Station.all), :confirm(round(1), none)) == :early
  expect barrier == after_steps(2)
}

test "a station can't confirm until it has been asked itself, in that round" {
  var barrier = after_steps(5)
  expect barrier.say(:tool, :withdraw) == :ok
  barrier.ask(:tool, first_session(:tool), at(0s))
  for station in Station.all { expect barrier.say(station, :ready(round(2), none)) == :ok }
  barrier.ask(:tool, SessionId(9), at(0s))
  barrier.ask(:material, first_session(:material), at(0s))
  expect barrier.say(:tool, :confirm(round(2), none)) == :early
  expect barrier.say(:material, :confirm(round(2), none)) == :ok
}

test "a replaced connection can neither answer nor disconnect the station" {
  var barrier = after_steps(0)
  barrier.join(:tool, SessionId(9), at(0s))
  before = copy barrier
  expect barrier.say(:tool, :ready(round(2), none)) == :unseated
  barrier.leave(:tool, first_session(:tool), at(0s))
  expect barrier == before
}

test "no station can undo a decision" {
  var barrier = after_steps(9)
  expect barrier.say(:tool, :withdraw) == :too_late
  barrier.leave(:material, first_session(:material), at(0s))
  barrier.join(:temperature, SessionId(9), at(0s))
  expect barrier.phase is :decided and barrier.round == round(1)
}

test "a decision that wasn't saved is verified again" {
  var barrier = after_steps(9)
  expect barrier.phase is :decided and barrier.round == round(1)
  barrier.reopen(none, at(0s))
  expect barrier.round == round(2) and barrier.has_no_answers()
}

test "a silent station's confirmation stops counting on time, with no timer" {
  var barrier = after_steps(5)
  for station in [Station.material, :temperature] { expect barrier.say(station, :ping, 10s) == :ok }
  expect barrier.next_deadline() == at(15s)

  var in_time = copy barrier
  expect in_time.say(:temperature, :confirm(round(1), none), 15s - 1us) == :ok
  for station in Station.all {
    in_time.catch_up(station, first_session(station), at(15s - 1us))
  }

  expect in_time.phase is :decided

  expect barrier.say(:temperature, :confirm(round(1), none), 15s) == :stale
  expect barrier.last_restart == Restart { cause: :silent, stations: [:tool] }
  expect barrier.has_no_answers() and barrier.say(:tool, :ping, 15s) == :unseated
}

fn Barrier.all_ping(edit self, time: Duration) {
  for station in Station.all { expect @say(station, :ping, time) == :ok }
}

test "a station may take any time to get ready, as long as it pings" {
  var barrier = after_steps(2)
  for count in 1..=1000 { barrier.all_ping(10s * count) }
  expect barrier.round == round(1) and barrier.waiting_for() == [:temperature]
}

test "stations that ping but don't confirm in time restart the round, and keep their seats" {
  var barrier = after_steps(4)
  for time in [10s, 20s, 30s - 1us] { barrier.all_ping(time) }
  expect barrier.phase is :verifying and barrier.next_deadline() == at(30s)

  expect barrier.say(:material, :confirm(round(1), none), 30s) == :stale
  expect barrier.last_restart == Restart { cause: :no_answer, stations: [:material, :temperature] }
  expect barrier.has_no_answers()
  barrier.all_ping(30s)
}

test "catching up counts only after the last CONFIRM, and only for the station's own connection" {
  (count, session) = each((5, first_session(:tool)), (6, SessionId(9)))
  var barrier = after_steps(count)
  barrier.catch_up(:tool, session, at(0s))
  expect barrier == after_steps(count)
}

test "a connection that's never caught up on restarts the round" {
  var barrier = after_steps(8)
  for time in [10s, 20s, 30s - 1us] { barrier.all_ping(time) }
  expect barrier.waiting_for() == [:temperature] and barrier.next_deadline() == at(30s)

  barrier.catch_up(:temperature, first_session(:temperature), at(30s))
  expect barrier.last_restart == Restart { cause: :no_answer, stations: [:temperature] }
  expect barrier.has_no_answers()
}

test "a barrier is abandoned once everyone has gone silent, unless it has a decision to save" {
  count = each(0..=9)
  var barrier = after_steps(count)
  barrier.apply_timeouts(at(1h))
  expect barrier.is_abandoned() == (count < 9)
}

// ## Plans

fn either_answer(number: Int, reading: Label?) -> Message {
  each(Message.ready(round(number), reading), :confirm(round(number), reading))
}

test "a mismatch doesn't count, and from a station that was ready it's a withdrawal" {
  count = each(0..=9)
  station = each(Station.all)
  reading: Label? = each(none, Label.of("236"))
  before = after_steps(count, first_plan)
  var barrier = copy before
  expect barrier.say(station, either_answer(1, reading))
    == if count == 9 { :too_late } else { :mismatch }

  if Int(station) < count < 9 {
    expect barrier.round == round(2) and barrier.has_no_answers()
    expect barrier.last_restart == Restart { cause: :mismatch, stations: [station] }
  } else {
    expect barrier.round == round(1) and barrier.waiting_for() == before.waiting_for()
  }

  expect barrier.seat(station)?.reading == (reading else before.seat(station)?.reading)
}

test "an answer for another round is stale whatever its reading, which isn't kept" {
  before = after_steps(each(0..=9), each(none, some(first_plan)))
  var barrier = copy before
  expect barrier.say(:temperature, either_answer(2, Label.of(each("231", "236")))) == :stale
  expect barrier == before
}

test "with no plan, an answer with a reading neither counts nor restarts the round" {
  before = after_steps(each(0..=9))
  var barrier = copy before
  expect barrier.say(each(Station.all), either_answer(1, "M-88")) == :unplanned
  expect barrier.round == round(1) and barrier.phase == before.phase
  expect barrier.waiting_for() == before.waiting_for()
}

test "what's kept is the last CONFIRM before the decision, even once its station has left" {
  var barrier = after_steps(8, first_plan)
  expect barrier.say(:temperature, :confirm(round(1), "231")) == :ok
  expect barrier.say(:temperature, :ready(round(1), "232")) == :ok
  barrier.catch_up(:temperature, first_session(:temperature), at(0s))
  expect barrier.say(:temperature, :confirm(round(1), "233")) == :ok
  expect barrier.seat(:temperature)?.reading == Label.of("233")

  barrier.leave(:temperature, first_session(:temperature), at(0s))
  expected: Readings = ["M-88", "PP", "231"]
  expect barrier.phase is :decided and barrier.confirmed == expected
}

test "a new plan throws out every answer, and the same plan changes nothing" {
  var barrier = after_steps(each(0..9), each(none, some(first_plan)))
  barrier.replan(second_plan, at(0s))
  expect barrier.round == round(2) and barrier.has_no_answers() and barrier.plan == second_plan
  expect barrier.last_restart == Restart { cause: :replanned, stations: [] }

  before = copy barrier
  barrier.replan(second_plan, at(0s))
  expect barrier == before
}

test "a decided round gets a new plan only when it's reopened" {
  var barrier = after_steps(9, first_plan)
  barrier.replan(second_plan, at(0s))
  expect barrier == after_steps(9, first_plan)

  (in_force, cause) = each((first_plan, Cause.not_saved), (second_plan, Cause.replanned))
  barrier.reopen(in_force, at(0s))
  expect barrier.round == round(2) and barrier.has_no_answers() and barrier.plan == in_force
  expect barrier.last_restart?.cause == cause
}
