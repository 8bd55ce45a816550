// The barrier of one changeover. Its rules never wait and use no ports, and other modules can
// change it only through its methods.
//
// A round first gathers a READY from every station, and then asks each for a CONFIRM. Lines on
// different connections are read in no set order, so a line that came before the last READY or
// CONFIRM may still be unread. So a station is asked only once its connection has nothing unread,
// and the round is decided only once the server has caught up on all three again. Any trouble
// before that starts a new round from nothing.
//
// If the changeover has a plan, an answer counts only with a reading that fits it. A round has one
// plan from start to end.
//
// Each method applies the timeouts before anything else, so a timer that fires late can't let a
// silent station's confirmation count.
import ./changeover { Label, Round, Series }
import ./plan { Plan, Readings }

pub type Station = tool | material | temperature

// Tells one connection from another, so that a station's old connection can't speak for it.
pub type SessionId = distinct Int

pub data Timeouts {
  silence: Duration,  // A station that sends nothing for this long loses its seat.
  verify: Duration,   // The stations have this long to confirm, and then the server to catch up.
}

// What a station has said in the current round.
pub type Progress = joined | ready | confirmed

// The place of a station that's connected.
pub data Seat {
  session: SessionId,
  heard_at: MonotonicTime,
  progress: Progress = :joined,
  is_asked: Bool = false,      // It has been told to verify this round.
  is_caught_up: Bool = false,  // Its connection has had nothing unread since the last CONFIRM.
  reading: Label? = none,      // Its latest, in any round, whether or not that fitted.
}

// Once a round is decided, its commit is being saved, and no station can undo it.
pub type Phase = gathering | verifying | catching_up | decided

pub type Cause =
  | withdrew
  | disconnected
  | replaced
  | silent
  | no_answer
  | not_saved
  | mismatch
  | replanned

// If it names no station, an operator caused it.
pub data Restart { cause: Cause, stations: List<Station> }

// A withdrawal has no round, since it has to be heeded however late it comes.
pub type Message = ready(Round, Label?) | confirm(Round, Label?) | withdraw | ping

pub type Reply =
  | ok
  | stale      // The answer is for some other round.
  | early      // The station confirmed before it was asked to verify.
  | mismatch   // The reading is missing, or doesn't fit the plan.
  | unplanned  // There's a reading, and no plan to check it against.
  | too_late   // The station withdrew, or had a mismatch, after the round was decided.
  | unseated   // This connection no longer speaks for the station.

pub type Barrier {
  pub readonly timeouts: Timeouts,
  pub readonly round: Round,
  pub readonly phase: Phase = :gathering,
  pub readonly phase_began: MonotonicTime,
  pub readonly last_restart: Restart? = none,
  pub readonly plan: Plan?,
  // The reading in each station's last CONFIRM that counted, which a decision's commit keeps.
  pub readonly confirmed: Readings = [none, none, none],
  seats: [Seat?; 3] = [none, none, none],
}
  // No confirmation stands, and no round is decided, on a reading that doesn't fit the plan.
  claim every station: Station {
    if @has(station, :confirmed) or @phase is :decided {
      @allows(station, @confirmed[Int(station)])
    }
  }

  // A round keeps its plan, and only an operator's plan takes its place.
  claim every method { @plan == old @plan or @round != old @round }
  claim every method except [replan, reopen] { @plan == old @plan }

  // Only a station's own message can change a reading.
  claim every method except [hear] { @confirmed == old @confirmed }
  claim every method except [join, hear] {
    every station: Station { @keeps_reading(old self, station) }
  }

  // Nobody has confirmed before being asked, and nobody is asked until all three are ready.
  claim every station: Station {
    if @has(station, :confirmed) { @was_asked(station) }
  }
  claim if @phase is :gathering {
    every station: Station { not @was_asked(station) }
  }
  claim if @phase is :verifying {
    every station: Station { @has_answered(station) }
  }

  // Catching up only counts once all three have confirmed.
  claim if @phase is :gathering | :verifying {
    every station: Station { not @has_caught_up(station) }
  }
  claim if @phase is :catching_up {
    every station: Station { @has(station, :confirmed) }
  }

  // A round never comes back.
  claim every method {
    @round.series == old @round.series and @round.number >= old @round.number
  }

  // Within a round, nothing that has been reached is lost again.
  claim every method {
    if @round == old @round { Int(@phase) >= Int(old @phase) and @keeps_steps(old self) }
  }

  // Only a station's own message can give an answer.
  claim every method except [hear, accept] {
    every station: Station { @keeps_answer(old self, station) }
  }

  // Nothing else can pass for asking a station.
  claim every method except [ask] {
    every station: Station {
      if @was_asked(station) { old @was_asked(station) }
    }
  }

  // Only catching up can decide a round.
  claim every method except [catch_up] {
    (every station: Station {
      if @has_caught_up(station) { old @has_caught_up(station) }
    }) and (if @phase is :decided { old @phase is :decided })
  }

  // Nothing extends a deadline, apart from a station's own message or a new phase.
  claim every method {
    @timeouts == old @timeouts
      and (if @round == old @round and @phase == old @phase { @phase_began == old @phase_began })
  }
  claim every method except [join, hear] {
    every station: Station { @keeps_clock(old self, station) }
  }

  // A decision stands, unless it couldn't be saved.
  claim every method except [reopen, restart, accept] {
    if old @phase is :decided { @phase is :decided and @round == old @round }
  }

pub fn Barrier.new(series: Series, timeouts: Timeouts, plan: Plan?, now: MonotonicTime) -> Barrier {
  claim result.is_blank() and result.is_empty() and result.timeouts == timeouts
  claim result.plan == plan

  Barrier { timeouts, plan, round: Round { series, number: 1 }, phase_began: now }
}

pub fn Barrier.seat(self, station: Station) -> Seat? { @seats[Int(station)] }

pub fn Barrier.is_seated(self, station: Station, session: SessionId) -> Bool {
  @seat(station)?.session == session
}

pub fn Barrier.is_asked(self, station: Station) -> Bool { @seat(station)?.is_asked == true }

// Whether nobody is connected and there's nothing to save, so that the barrier can be forgotten.
pub fn Barrier.is_abandoned(self) -> Bool {
  claim result == (@is_empty() and @phase is not :decided)

  @phase is not :decided and @seats.all(place => place is none)
}

// Returns the stations that the round can't go on without.
pub fn Barrier.waiting_for(self) -> List<Station> {
  claim every station: Station {
    result.has(station) == match @phase {
      :gathering => not @has_answered(station)
      :verifying => not @has(station, :confirmed)
      :catching_up => not @has_caught_up(station)
      :decided => false
    }
  }

  match @phase {
    :gathering => Station.all.filter(station => @seat(station)?.progress != :ready)
    :verifying => Station.all.filter(station => @seat(station)?.progress != :confirmed)
    :catching_up => Station.all.filter(station => @seat(station)?.is_caught_up != true)
    :decided => []
  }
}

// Returns the first time at which `apply_timeouts` would do something.
pub fn Barrier.next_deadline(self) -> MonotonicTime {
  // A session that sleeps until then misses no timeout, and doesn't wake for nothing. The clock's
  // last instant is left out, since it stands for "never".
  claim every now: MonotonicTime {
    if now < MonotonicTime.distant_future() { (now >= result) == @has_timeout(now) }
  }

  var deadline = MonotonicTime.distant_future()
  if @is_timed() { deadline = @phase_began + @timeouts.verify }
  for place in @seats {
    if place is some(seat) { deadline = min(deadline, seat.heard_at + @timeouts.silence) }
  }

  deadline
}

fn Barrier.is_timed(self) -> Bool { @phase is :verifying | :catching_up }

fn Barrier.is_silent(self, place: Seat?, now: MonotonicTime) -> Bool {
  place is some(seat) and now - seat.heard_at >= @timeouts.silence
}

fn Barrier.unless_silent(self, place: Seat?, now: MonotonicTime) -> Seat? {
  if @is_silent(place, now) { none } else { place }
}

// ## Events

pub fn Barrier.apply_timeouts(edit self, now: MonotonicTime) {
  claim if old @is_overdue(now) { @started_over(old self) } else { @round == old @round }
  claim every station: Station { @stays_unless_silent(old self, station, now) }

  // It does nothing early, and leaves nothing for a second call, so a session can't spin on it.
  claim if not old @has_timeout(now) { self == old self }
  claim not @has_timeout(now)

  silent = Station.all.filter(station => @is_silent(@seat(station), now))
  if not silent.is_empty() {
    @interrupt(:silent, silent, now)
    [first, second, third] = @seats
    @seats = [@unless_silent(first, now), @unless_silent(second, now), @unless_silent(third, now)]
  } else if @is_timed() and now - @phase_began >= @timeouts.verify {
    @restart(:no_answer, @waiting_for(), now)
  }
}

// Seats a station. If it's seated already, its old connection has probably died unnoticed, so this
// counts as a disconnection too.
pub fn Barrier.join(edit self, station: Station, session: SessionId, now: MonotonicTime) {
  spec reconnects = old @phase is not :decided and old @seats[Int(station)] is not none

  claim if reconnects or old @is_overdue(now) {
    @started_over(old self)
  } else {
    @round == old @round
  }

  claim @seats[Int(station)] == Seat { session, heard_at: now, progress: :joined }
  claim every other: Station { other == station or @keeps_clock(old self, other) }
  claim every other: Station {
    other == station or @stays_unless_silent(old self, other, now)
  }

  @apply_timeouts(now)
  if @seat(station) is not none { @interrupt(:replaced, [station], now) }
  @seats[Int(station)] = Seat { session, heard_at: now }
}

pub fn Barrier.leave(edit self, station: Station, session: SessionId, now: MonotonicTime) {
  spec disconnects = old @phase is not :decided and old @holds(station, session)

  claim if disconnects or old @is_overdue(now) {
    @started_over(old self)
  } else {
    @round == old @round
  }

  claim not @holds(station, session)
  claim every other: Station {
    (other == station and old @holds(station, session))
      or @stays_unless_silent(old self, other, now)
  }

  @apply_timeouts(now)
  if not @is_seated(station, session) { return }
  @interrupt(:disconnected, [station], now)
  @seats[Int(station)] = none
}

pub fn Barrier.hear(
  edit self,
  station: Station,
  session: SessionId,
  message: Message,
  now: MonotonicTime,
) -> Reply {
  spec is_heeded = old @holds(station, session) and not old @is_overdue(now)
  spec is_speaker = old @holds(station, session) and not old @has_gone_silent(station, now)
  spec withdraws =
    message is :withdraw and old @phase is not :decided and old @holds(station, session)
  spec given = message.given_reading()
  spec is_allowed = old @allows(station, given)
  spec is_mismatch = old @plan is not none and not is_allowed
  spec backs_out = is_heeded
    and old @phase is not :decided
    and old @has_answered(station)
    and message.answers(old @round)
    and is_mismatch
  spec readies =
    is_heeded and old @phase is :gathering and message == :ready(old @round, given) and is_allowed
  spec confirms = is_heeded
    and old @phase is :verifying
    and old @was_asked(station)
    and message == :confirm(old @round, given)
    and is_allowed

  // **Confirming.** Catching up begins exactly when the last of the three confirmations comes in
  // time.
  claim (@phase is :catching_up and old @phase is not :catching_up)
    == (confirms and every other: Station { other == station or old @has(other, :confirmed) })

  // **Answers.** The only new answer is the speaker's own, and it names the current round and
  // has a reading that's allowed.
  claim every other: Station {
    @keeps_answer(old self, other)
      or (other == station and confirms and @has(station, :confirmed))
      or (other == station
        and old @holds(station, session)
        and message == :ready(@round, given)
        and is_allowed
        and @has(station, :ready))
  }

  // **Progress.** A timely answer is recorded, and the last READY starts the verification.
  claim if confirms { @has(station, :confirmed) }
  claim if readies {
    @has(station, :ready)
      and (@phase is :verifying)
        == every other: Station { other == station or old @has(other, :ready) }
  }

  // **Trouble.** A withdrawal, a ready station's mismatch or a timeout ends the round, and nothing
  // else does.
  claim (@round != old @round) == (withdraws or backs_out or old @is_overdue(now))
  claim if withdraws or backs_out { @started_over(old self) }

  // **Readings.** What's kept for the commit is each station's last CONFIRM before the decision.
  claim every other: Station {
    is_new = other == station
      and message is :confirm(_, _)
      and result is :ok
      and old @phase is not :decided
    @confirmed[Int(other)] == if is_new { given } else { (old @confirmed)[Int(other)] }
  }

  claim every other: Station {
    if other == station and result is not :unseated | :stale and given is not none {
      @seats[Int(other)]?.reading == given
    } else {
      @keeps_reading(old self, other)
    }
  }

  // **Replies.** Each refusal is given exactly when README.md says, and all else gets OK.
  claim (result is :unseated) == not is_speaker
  claim (result is :stale)
    == (is_speaker
      and message is :ready(named, _) | :confirm(named, _)
      and named != @round
      and not backs_out)
  claim (result is :mismatch)
    == (backs_out
      or (is_speaker and message.answers(@round) and is_mismatch and @phase is not :decided))
  claim (result is :unplanned)
    == (is_speaker and message.answers(@round) and @plan is none and given is not none)
  claim (result is :early)
    == (is_speaker
      and message == :confirm(@round, given)
      and is_allowed
      and @phase is not :decided
      and not @was_asked(station))
  claim (result is :too_late)
    == (is_speaker
      and old @phase is :decided
      and (message is :withdraw or (message.answers(@round) and is_mismatch)))

  // A station can rely on OK: its withdrawal has ended the round, or its answer stands.
  claim if result is :ok {
    match message {
      :withdraw => @started_over(old self)
      :ready(_, _) => @has_answered(station) or old @phase is :decided
      :confirm(_, _) => @has(station, :confirmed) or old @phase is :decided
      :ping => true
    }
  }

  // **Seats.** No message costs anyone a seat, or saves one that has gone silent.
  claim every other: Station { @stays_unless_silent(old self, other, now) }

  // **Clocks.** A message is a sign of life from its speaker alone, and a phase is timed from its
  // start.
  claim if result is not :unseated { @seats[Int(station)]?.heard_at == now }
  claim every other: Station { other == station or @keeps_clock(old self, other) }
  claim is_speaker or @keeps_clock(old self, station)
  claim if @phase != old @phase { @phase_began == now }

  @apply_timeouts(now)
  if not @is_seated(station, session) { return :unseated }
  if edit @seats[Int(station)] is some(seat) { seat.heard_at = now }

  if message is :ready(round, reading) | :confirm(round, reading) {
    if round != @round { return :stale }
    if reading is not none and edit @seats[Int(station)] is some(seat) { seat.reading = reading }
    match @plan {
      some(plan) => if not plan.setup.fits(station, reading) { return @refuse(station, now) }
      none => if reading is not none { return :unplanned }
    }
  }

  match message {
    :ready(_, _) => if @phase is :gathering { @accept(station, :ready, :verifying, now) }
    :confirm(_, reading) => match @phase {
      :gathering => return :early
      :verifying if not @is_asked(station) => return :early
      :verifying | :catching_up => {
        @confirmed[Int(station)] = reading
        if @phase is :verifying { @accept(station, :confirmed, :catching_up, now) }
      }
      :decided => {}
    }
    :withdraw if @phase is :decided => return :too_late
    :withdraw => @restart(:withdrew, [station], now)
    :ping => {}
  }

  :ok
}

// Records that the station is being told to verify, so that its CONFIRM counts from now on.
pub fn Barrier.ask(edit self, station: Station, session: SessionId, now: MonotonicTime) {
  spec counts =
    old @phase is :verifying and old @holds(station, session) and not old @is_overdue(now)

  claim if counts { @was_asked(station) }
  claim every other: Station {
    if @was_asked(other) { old @was_asked(other) or (other == station and counts) }
  }

  claim if old @is_overdue(now) {
    @started_over(old self)
  } else {
    @round == old @round and @phase == old @phase
  }

  claim every other: Station { @stays_unless_silent(old self, other, now) }

  @apply_timeouts(now)
  if @phase is not :verifying or not @is_seated(station, session) { return }
  if edit @seats[Int(station)] is some(seat) { seat.is_asked = true }
}

// Records that everything that has arrived on the station's connection has been heard. This isn't a
// message from the station, so it's no sign of life.
pub fn Barrier.catch_up(edit self, station: Station, session: SessionId, now: MonotonicTime) {
  spec counts =
    old @phase is :catching_up and old @holds(station, session) and not old @is_overdue(now)

  // A round is decided exactly when the last of its three connections is caught up on in time.
  claim (@phase is :decided and old @phase is not :decided)
    == (counts and every other: Station { other == station or old @has_caught_up(other) })

  // Production never resumes on the word of a station that's gone, or hasn't been heard lately.
  claim if @phase is :decided and old @phase is not :decided {
    every place in @seats {
      place is some(seat)
        and seat.progress is :confirmed
        and now - seat.heard_at < @timeouts.silence
    }
  }

  claim if counts { @has_caught_up(station) }
  claim every other: Station {
    if @has_caught_up(other) { old @has_caught_up(other) or (other == station and counts) }
  }

  claim if old @is_overdue(now) { @started_over(old self) } else { @round == old @round }
  claim every other: Station { @stays_unless_silent(old self, other, now) }

  @apply_timeouts(now)
  if @phase is not :catching_up or not @is_seated(station, session) { return }
  if edit @seats[Int(station)] is some(seat) { seat.is_caught_up = true }
  if @seats.all(place => place?.is_caught_up == true) {
    @phase = :decided
    @phase_began = now
  }
}

// Starts over under a new plan. A round that's decided keeps its plan until it's reopened.
pub fn Barrier.replan(edit self, plan: Plan, now: MonotonicTime) {
  spec is_new = old @phase is not :decided and old @plan != some(plan)

  claim @plan == if is_new { some(plan) } else { old @plan }
  claim if is_new or old @is_overdue(now) { @started_over(old self) } else { @round == old @round }
  claim every station: Station { @stays_unless_silent(old self, station, now) }

  @apply_timeouts(now)
  if @phase is :decided or @plan == some(plan) { return }
  @restart(:replanned, [], now)
  @plan = plan
}

// Gives up a decision whose commit certainly wasn't saved. Saving it later would resume production
// on confirmations that have gone stale, so the stations verify again, under the plan that's in
// force now.
pub fn Barrier.reopen(edit self, plan: Plan?, now: MonotonicTime) {
  claim @started_over(old self) and @plan == plan
  claim every station: Station { @stays_unless_silent(old self, station, now) }

  @apply_timeouts(now)
  if plan == @plan { @restart(:not_saved, Station.all, now) } else { @restart(:replanned, [], now) }
  @plan = plan
}

// Answers a mismatch. A station that had said it was ready has now shown that it isn't.
fn Barrier.refuse(edit self, station: Station, now: MonotonicTime) -> Reply {
  if @phase is :decided { return :too_late }
  if @seat(station)?.progress is some(:ready | :confirmed) { @restart(:mismatch, [station], now) }
  :mismatch
}

// Records a station's answer, and moves on to the next phase if it was the last one missing.
fn Barrier.accept(edit self, station: Station, answer: Progress, next: Phase, now: MonotonicTime) {
  proved require (@phase, answer, next) is (:gathering, :ready, :verifying)
    | (:verifying, :confirmed, :catching_up)
  proved require answer is :ready
    or (@was_asked(station) and @allows(station, @confirmed[Int(station)]))

  if edit @seats[Int(station)] is some(seat) { seat.progress = answer }
  if @seats.all(place => place?.progress == answer) {
    @phase = next
    @phase_began = now
  }
}

// Restarts the round, unless it's too late for that.
fn Barrier.interrupt(edit self, cause: Cause, take stations: List<Station>, now: MonotonicTime) {
  if @phase is not :decided { @restart(cause, stations, now) }
}

fn Barrier.restart(edit self, cause: Cause, take stations: List<Station>, now: MonotonicTime) {
  @round.number += 1
  @phase = :gathering
  @phase_began = now
  @last_restart = Restart { cause, stations }
  for edit place in @seats {
    if edit place is some(seat) {
      seat.progress = :joined
      seat.is_asked = false
      seat.is_caught_up = false
    }
  }
}

// ## Terms for the claims
// These share no code with the rules above, so that one slip can't change both.

spec fn Message.answers(self, round: Round) -> Bool {
  self is :ready(named, _) | :confirm(named, _) and named == round
}

spec fn Message.given_reading(self) -> Label? {
  if self is :ready(_, reading) | :confirm(_, reading) { reading } else { none }
}

// With a plan, the reading has to fit it. Without one, there mustn't be a reading.
spec fn Barrier.allows(self, station: Station, reading: Label?) -> Bool {
  plan = @plan else return reading is none
  plan.setup.is_met_by(station, reading)
}

spec fn Barrier.holds(self, station: Station, session: SessionId) -> Bool {
  @seats[Int(station)] is some(seat) and seat.session == session
}

spec fn Barrier.has(self, station: Station, progress: Progress) -> Bool {
  @seats[Int(station)] is some(seat) and seat.progress == progress
}

spec fn Barrier.has_answered(self, station: Station) -> Bool {
  @has(station, :ready) or @has(station, :confirmed)
}

spec fn Barrier.was_asked(self, station: Station) -> Bool {
  @seats[Int(station)] is some(seat) and seat.is_asked
}

spec fn Barrier.has_caught_up(self, station: Station) -> Bool {
  @seats[Int(station)] is some(seat) and seat.is_caught_up
}

spec fn Barrier.is_empty(self) -> Bool {
  every station: Station { @seats[Int(station)] is none }
}

spec fn Barrier.is_blank(self) -> Bool {
  @phase is :gathering and every station: Station { not @has_answered(station) }
}

spec fn Barrier.started_over(self, before: Barrier) -> Bool {
  @round.number > before.round.number and @is_blank()
}

// Within a round, the station's answer is as it was. In a new round, it has none.
spec fn Barrier.keeps_answer(self, before: Barrier, station: Station) -> Bool {
  if @round != before.round { return not @has_answered(station) }
  if @phase is :decided and not @has_answered(station) { return true }  // It may have left since.
  @has(station, :ready) == before.has(station, :ready)
    and @has(station, :confirmed) == before.has(station, :confirmed)
}

// Whoever had been asked or caught up on still is, unless the round is decided and it has left.
spec fn Barrier.keeps_steps(self, before: Barrier) -> Bool {
  if @phase is :decided { return true }
  every station: Station {
    (@was_asked(station) or not before.was_asked(station))
      and (@has_caught_up(station) or not before.has_caught_up(station))
  }
}

// If the station is still seated, it's the same connection, last heard at the same time.
spec fn Barrier.keeps_clock(self, before: Barrier, station: Station) -> Bool {
  seat = @seats[Int(station)] else return true
  before.seats[Int(station)] is some(was)
    and was.session == seat.session
    and was.heard_at == seat.heard_at
}

spec fn Barrier.keeps_reading(self, before: Barrier, station: Station) -> Bool {
  seat = @seats[Int(station)] else return true
  before.seats[Int(station)] is some(was) and was.reading == seat.reading
}

spec fn Barrier.has_gone_silent(self, station: Station, now: MonotonicTime) -> Bool {
  @seats[Int(station)] is some(seat) and now - seat.heard_at >= @timeouts.silence
}

// The station has lost its seat if it had gone silent, and otherwise the same connection has it.
spec fn Barrier.stays_unless_silent(
  self,
  before: Barrier,
  station: Station,
  now: MonotonicTime,
) -> Bool {
  if before.has_gone_silent(station, now) { return @seats[Int(station)] is none }
  @seats[Int(station)]?.session == before.seats[Int(station)]?.session
}

// There's a round to restart, or a silent station to unseat, which goes for a decided round too.
spec fn Barrier.has_timeout(self, now: MonotonicTime) -> Bool {
  @is_overdue(now) or any station: Station { @has_gone_silent(station, now) }
}

// An undecided round has a silent station, or its verifying or catching up has run out of time.
spec fn Barrier.is_overdue(self, now: MonotonicTime) -> Bool {
  has_silence = any station: Station { @has_gone_silent(station, now) }

  match @phase {
    :gathering => has_silence
    :verifying | :catching_up => has_silence or now - @phase_began >= @timeouts.verify
    :decided => false
  }
}
