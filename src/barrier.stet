// The barrier of one changeover. Its rules never wait and use no ports, and other modules can
// change it only through its methods.
//
// A round first gathers a READY from every station, and then a CONFIRM from every station, which
// decides it. Any trouble before that starts a new round from nothing.
//
// Each method applies the timeouts before anything else, so a timer that fires late can't let a
// silent station's confirmation count.
import ./changeover { Round, Series }

pub type Station = tool | material | temperature

// Tells one connection from another, so that a station's old connection can't speak for it.
pub type SessionId = distinct Int

pub data Timeouts {
  silence: Duration,  // A station that sends nothing for this long loses its seat.
  verify: Duration,   // The stations have this long to confirm, once they've been asked.
}

// What a station has said in the current round.
pub type Progress = joined | ready | confirmed

// The place of a station that's connected.
pub data Seat { session: SessionId, heard_at: MonotonicTime, progress: Progress = :joined }

// Once a round is decided, its commit is being saved, and no station can undo it.
pub type Phase = gathering | verifying | decided

pub type Cause = withdrew | disconnected | replaced | silent | no_answer | not_saved
pub data Restart { cause: Cause, stations: List<Station> }

// A withdrawal has no round, since it has to be heeded however late it comes.
pub type Message = ready(Round) | confirm(Round) | withdraw | ping

pub type Reply =
  | ok
  | stale     // The answer is for some other round.
  | early     // The station confirmed before it was asked to verify.
  | too_late  // The station withdrew after the round was decided.
  | unseated  // This connection no longer speaks for the station.

// Shows that a round was decided. Only this module can make one, and a commit can't be saved
// without it.
pub type Decision { pub readonly round: Round }

pub type Barrier {
  pub readonly timeouts: Timeouts,
  pub readonly round: Round,
  pub readonly phase: Phase = :gathering,
  pub readonly phase_began: MonotonicTime,
  pub readonly last_restart: Restart? = none,
  seats: [Seat?; 3] = [none, none, none],
}

pub fn Barrier.new(series: Series, timeouts: Timeouts, now: MonotonicTime) -> Barrier {
  Barrier { timeouts, round: Round { series, number: 1 }, phase_began: now }
}

pub fn Barrier.seat(self, station: Station) -> Seat? { @seats[Int(station)] }

pub fn Barrier.is_seated(self, station: Station, session: SessionId) -> Bool {
  @seat(station)?.session == session
}

pub fn Barrier.decision(self) -> Decision? {
  if @phase is :decided { Decision { round: @round } } else { none }
}

// Whether nobody is connected and there's nothing to save, so that the barrier can be forgotten.
pub fn Barrier.is_abandoned(self) -> Bool {
  @phase is not :decided and @seats.all(place => place is none)
}

// Returns the stations that the round can't go on without.
pub fn Barrier.waiting_for(self) -> List<Station> {
  match @phase {
    :gathering => Station.all.filter(station => @seat(station)?.progress != :ready)
    :verifying => Station.all.filter(station => @seat(station)?.progress != :confirmed)
    :decided => []
  }
}

// Returns the first time at which `apply_timeouts` would do something.
pub fn Barrier.next_deadline(self) -> MonotonicTime {
  var deadline = MonotonicTime.distant_future()
  if @phase is :verifying { deadline = @phase_began + @timeouts.verify }
  for place in @seats {
    if place is some(seat) { deadline = min(deadline, seat.heard_at + @timeouts.silence) }
  }

  deadline
}

fn Barrier.is_silent(self, station: Station, now: MonotonicTime) -> Bool {
  @seat(station) is some(seat) and now >= seat.heard_at + @timeouts.silence
}

// ## Events

pub fn Barrier.apply_timeouts(edit self, now: MonotonicTime) {
  silent = Station.all.filter(station => @is_silent(station, now))
  if not silent.is_empty() {
    @interrupt(:silent, silent, now)
    for station in silent { @seats[Int(station)] = none }
  } else if @phase is :verifying and now >= @phase_began + @timeouts.verify {
    @restart(:no_answer, @waiting_for(), now)
  }
}

// Seats a station. If it's seated already, its old connection has probably died unnoticed, so this
// counts as a disconnection too.
pub fn Barrier.join(edit self, station: Station, session: SessionId, now: MonotonicTime) {
  @apply_timeouts(now)
  if @seat(station) is not none { @interrupt(:replaced, [station], now) }
  @seats[Int(station)] = Seat { session, heard_at: now }
}

pub fn Barrier.leave(edit self, station: Station, session: SessionId, now: MonotonicTime) {
  @apply_timeouts(now)
  if not @is_seated(station, session) { return }
  @interrupt(:disconnected, [station], now)
  @seats[Int(station)] = none
}

pub fn Barrier.hear(
  edit self,
  station: Station,
  session: SessionId,
  message: Message,
  now: MonotonicTime,
) -> Reply {
  @apply_timeouts(now)
  if not @is_seated(station, session) { return :unseated }
  if edit @seats[Int(station)] is some(seat) { seat.heard_at = now }

  match message {
    :ready(round) | :confirm(round) if round != @round => return :stale
    :ready(_) => if @phase is :gathering { @accept(station, :ready, :verifying, now) }
    :confirm(_) => match @phase {
      :gathering => return :early
      :verifying => @accept(station, :confirmed, :decided, now)
      :decided => {}
    }
    :withdraw if @phase is :decided => return :too_late
    :withdraw => @restart(:withdrew, [station], now)
    :ping => {}
  }

  :ok
}

// Gives up a decision whose commit certainly wasn't saved. Saving it later would resume production
// on confirmations that have gone stale, so the stations verify again.
pub fn Barrier.reopen(edit self, now: MonotonicTime) {
  @apply_timeouts(now)
  @restart(:not_saved, Station.all, now)
}

// Records a station's answer, and moves on to the next phase if it was the last one missing.
fn Barrier.accept(edit self, station: Station, answer: Progress, next: Phase, now: MonotonicTime) {
  if edit @seats[Int(station)] is some(seat) { seat.progress = answer }
  if @seats.all(place => place?.progress == answer) {
    @phase = next
    @phase_began = now
  }
}

// Restarts the round, unless it's too late for that.
fn Barrier.interrupt(edit self, cause: Cause, take stations: List<Station>, now: MonotonicTime) {
  if @phase is not :decided { @restart(cause, stations, now) }
}

fn Barrier.restart(edit self, cause: Cause, take stations: List<Station>, now: MonotonicTime) {
  @round.number += 1
  @phase = :gathering
  @phase_began = now
  @last_restart = Restart { cause, stations }
  for edit place in @seats {
    if edit place is some(seat) { seat.progress = :joined }
  }
}
