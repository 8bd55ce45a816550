// The barrier of one changeover. Its rules never wait and use no ports, and other modules can
// change it only through its methods.
//
// A round first gathers a READY from every station, and then a CONFIRM from every station, which
// decides it. Any trouble before that starts a new round from nothing.
import ./changeover { Round, Series }

pub type Station = tool | material | temperature

// Tells one connection from another, so that a station's old connection can't speak for it.
pub type SessionId = distinct Int

// What a station has said in the current round.
pub type Progress = joined | ready | confirmed

// The place of a station that's connected.
pub data Seat { session: SessionId, progress: Progress = :joined }

// Once a round is decided, its commit is being saved, and no station can undo it.
pub type Phase = gathering | verifying | decided

pub type Cause = withdrew | disconnected | replaced | not_saved
pub data Restart { cause: Cause, stations: List<Station> }

// A withdrawal has no round, since it has to be heeded however late it comes.
pub type Message = ready(Round) | confirm(Round) | withdraw | ping

pub type Reply =
  | ok
  | stale     // The answer is for some other round.
  | early     // The station confirmed before it was asked to verify.
  | too_late  // The station withdrew after the round was decided.
  | unseated  // This connection no longer speaks for the station.

// Shows that a round was decided. Only this module can make one, and a commit can't be saved
// without it.
pub type Decision { pub readonly round: Round }

pub type Barrier {
  pub readonly round: Round,
  pub readonly phase: Phase = :gathering,
  pub readonly last_restart: Restart? = none,
  seats: [Seat?; 3] = [none, none, none],
}

pub fn Barrier.new(series: Series) -> Barrier { Barrier { round: Round { series, number: 1 } } }

pub fn Barrier.seat(self, station: Station) -> Seat? { @seats[Int(station)] }

pub fn Barrier.is_seated(self, station: Station, session: SessionId) -> Bool {
  @seat(station)?.session == session
}

pub fn Barrier.decision(self) -> Decision? {
  if @phase is :decided { Decision { round: @round } } else { none }
}

// Whether nobody is connected and there's nothing to save, so that the barrier can be forgotten.
pub fn Barrier.is_abandoned(self) -> Bool {
  @phase is not :decided and @seats.all(place => place is none)
}

// Seats a station. If it's seated already, its old connection has probably died unnoticed, so this
// counts as a disconnection too.
pub fn Barrier.join(edit self, station: Station, session: SessionId) {
  if @seat(station) is not none { @interrupt(:replaced, [station]) }
  @seats[Int(station)] = Seat { session }
}

pub fn Barrier.leave(edit self, station: Station, session: SessionId) {
  if not @is_seated(station, session) { return }
  @interrupt(:disconnected, [station])
  @seats[Int(station)] = none
}

pub fn Barrier.hear(edit self, station: Station, session: SessionId, message: Message) -> Reply {
  if not @is_seated(station, session) { return :unseated }
  match message {
    :ready(round) | :confirm(round) if round != @round => return :stale
    :ready(_) => if @phase is :gathering { @accept_ready(station) }
    :confirm(_) => match @phase {
      :gathering => return :early
      :verifying => @accept_confirmation(station)
      :decided => {}
    }
    :withdraw if @phase is :decided => return :too_late
    :withdraw => @restart(:withdrew, [station])
    :ping => {}
  }

  :ok
}

// Gives up a decision whose commit certainly wasn't saved. Saving it later would resume production
// on confirmations that have gone stale, so the stations verify again.
pub fn Barrier.reopen(edit self) { @restart(:not_saved, Station.all) }

fn Barrier.accept_ready(edit self, station: Station) {
  if edit @seats[Int(station)] is some(seat) { seat.progress = :ready }
  if @seats.all(seat => seat?.progress == :ready) { @phase = :verifying }
}

fn Barrier.accept_confirmation(edit self, station: Station) {
  if edit @seats[Int(station)] is some(seat) { seat.progress = :confirmed }
  if @seats.all(seat => seat?.progress == :confirmed) { @phase = :decided }
}

// Restarts the round, unless it's too late for that.
fn Barrier.interrupt(edit self, cause: Cause, take stations: List<Station>) {
  if @phase is not :decided { @restart(cause, stations) }
}

fn Barrier.restart(edit self, cause: Cause, take stations: List<Station>) {
  @round.number += 1
  @phase = :gathering
  @last_restart = Restart { cause, stations }
  for edit place in @seats {
    if edit place is some(seat) { seat.progress = :joined }
  }
}
