fn round(number: Int) -> Round { Round { series: 7, number } }

fn first_session(station: Station) -> SessionId { SessionId(Int(station)) }

fn Barrier.say(edit self, station: Station, message: Message) -> Reply {
  @hear(station, first_session(station), message)
}

// Returns a barrier with every station seated, after this many of a round's six answers.
fn after_answers(count: Int) -> Barrier {
  var barrier = Barrier(7)
  for station in Station.all { barrier.join(station, first_session(station)) }
  for index in 0..count {
    answer: Message = if index < 3 { :ready(round(1)) } else { :confirm(round(1)) }
    expect barrier.say(Station.all[index % 3], answer) == :ok
  }

  barrier
}

fn Barrier.has_no_answers(self) -> Bool {
  @phase is :gathering and @seats.all(place => (place?.progress else :joined) is :joined)
}

test "a round is verified after three READYs, and decided after three CONFIRMs" {
  phases: List<Phase> = [
    :gathering,
    :gathering,
    :gathering,
    :verifying,
    :verifying,
    :verifying,
    :decided,
  ]
  expect List.filled_by(7, count => after_answers(count).phase) == phases
}

test "a withdrawal, a disconnection or a second connection throws out every answer" {
  var barrier = after_answers(each(0..6))
  station = each(Station.all)
  cause = each(Cause.withdrew, Cause.disconnected, Cause.replaced)
  match cause {
    :withdrew => expect barrier.say(station, :withdraw) == :ok
    :disconnected => barrier.leave(station, first_session(station))
    else => barrier.join(station, SessionId(9))
  }

  expect barrier.round == round(2) and barrier.has_no_answers()
  expect barrier.last_restart == Restart { cause, stations: [station] }
}

test "an answer for another round changes nothing" {
  before = after_answers(each(0..=6))
  other = each(round(0), round(2), Round { series: 8, number: 1 })
  var barrier = copy before
  expect barrier.say(each(Station.all), each(Message.ready(other), :confirm(other))) == :stale
  expect barrier == before
}

test "a repeated answer counts once" {
  var barrier = after_answers(5)
  expect barrier.say(:tool, each(Message.ready(round(1)), :confirm(round(1)))) == :ok
  expect barrier == after_answers(5)
}

test "a station can't confirm before everyone is ready" {
  var barrier = after_answers(2)
  expect barrier.say(each(Station.all), :confirm(round(1))) == :early
  expect barrier == after_answers(2)
}

test "a replaced connection can neither answer nor disconnect the station" {
  var barrier = after_answers(0)
  barrier.join(:tool, SessionId(9))
  before = copy barrier
  expect barrier.say(:tool, :ready(round(2))) == :unseated
  barrier.leave(:tool, first_session(:tool))
  expect barrier == before
}

test "no station can undo a decision" {
  var barrier = after_answers(6)
  expect barrier.say(:tool, :withdraw) == :too_late
  barrier.leave(:material, first_session(:material))
  barrier.join(:temperature, SessionId(9))
  expect barrier.phase is :decided and barrier.round == round(1)
}

test "a decision that wasn't saved is verified again" {
  expect after_answers(5).decision() is none
  var barrier = after_answers(6)
  expect barrier.decision()?.round == round(1)
  barrier.reopen()
  expect barrier.round == round(2) and barrier.has_no_answers() and barrier.decision() is none
}
