// The factory floor: the barrier of every changeover that's under way. None of it is saved, since
// a restart of the server disconnects every station, which throws out their answers anyway.
//
// It isn't a `shared_state`, which refuses changes once memory is short, and a barrier has to hear
// of every event. A panic in one of State's methods would end the process, so they only keep what
// has been worked out on a copy.
import tasks
import ./barrier { Barrier, Message, Reply, SessionId, Station, Timeouts }
import ./changeover { Name, Series }
import ./changeover_log
import ./decisions
import ./plan { Plan }

const barrier_changed = tasks.Notify.new()

pub shared port Floor = State { get_timeouts, get, entries, size, next_session, put, remove }

// Each is replaced whole, so a listing can keep the one that it found without a copy.
pub data Entry { name: Name, barrier: Barrier }

pub type State {
  timeouts: Timeouts,
  barriers: Map<Name, Frozen<Entry>> = Map(),
  session_count: Int = 0,
}

pub fn new(timeouts: Timeouts) -> State { State { timeouts } }

fn State.get_timeouts(self) -> Timeouts { @timeouts }

fn State.get(self, name: Name) -> Barrier? { copy @barriers.get(name)?.barrier }

fn State.entries(self) -> List<Frozen<Entry>> { @barriers.values() }

fn State.size(self) -> Size { @barriers.size }

fn State.next_session(edit self) -> SessionId {
  claim identical(@barriers, old @barriers)

  @session_count += 1
  SessionId(@session_count)
}

// Every change to a barrier ends here or in `remove`. The log and the queue of decisions are told
// in the same call, so that a task that's stopped can't leave them behind.
fn State.put(edit self, name: Name, take barrier: Barrier) {
  claim @leaves_others_alone(old self, name)

  if @barriers.get(name)?.barrier is some(before) {
    changeover_log.barrier_changed(name, before, barrier)
    decisions.barrier_changed(name, before, barrier)
  }

  if barrier.is_abandoned() {
    @barriers.swap_remove(name)
  } else {
    @barriers[name] = Frozen.of(Entry { name, barrier })
  }

  changes_to(name).wake_all()
}

fn State.remove(edit self, name: Name) {
  claim @leaves_others_alone(old self, name)

  changeover_log.forget(name)
  decisions.forget(name)
  @barriers.swap_remove(name)
  changes_to(name).wake_all()
}

// Every changeover but this one has the barrier that it had before.
spec fn State.leaves_others_alone(self, before: State, name: Name) -> Bool {
  every other: Name {
    other == name or identical(@barriers.get(other), before.barriers.get(other))
  }
}

// Returns none if the changeover has no barrier.
fn update<R: Owned>(name: Name, change: pure fn(edit Barrier) -> R) -> R? {
  claim before Floor.put(changed, _) { changed == name and last Floor.get(name) returned some(_) }

  var barrier = try find(name)
  outcome = change(edit barrier)
  Floor.put(name, barrier)
  outcome
}

pub fn timeouts() -> Timeouts { Floor.get_timeouts() }

// This is woken whenever the changeover's barrier may have changed.
pub fn changes_to(name: Name) -> tasks.Notify { barrier_changed.derive_from_text(name) }

pub fn find(name: Name) -> Barrier? { Floor.get(name) }

pub fn barrier_count() -> Size { Floor.size() }

pub fn all_barriers() -> List<Frozen<Entry>> { Floor.entries() }

pub fn apply_timeouts(name: Name, now: MonotonicTime) {
  _ = update(name, barrier => barrier.apply_timeouts(now))
}

pub fn replan(name: Name, plan: Plan) {
  now = Clock.monotonic()
  _ = update(name, barrier => barrier.replan(plan, now))
}

pub fn reopen(name: Name, plan: Plan?) {
  now = Clock.monotonic()
  _ = update(name, barrier => barrier.reopen(plan, now))
}

// Forgets a barrier whose cancellation is on disk, which is where its stations will then find it.
// One that's decided is left for `decisions.finish`.
pub fn cancel(name: Name) {
  claim before Floor.remove(removed) { removed == name }

  if find(name)?.phase != :decided { Floor.remove(name) }
  changes_to(name).wake_all()
}

// ## Stations

// A connection's place in a changeover. However the connection ends, even in a panic, this is
// dropped, and the barrier hears of it.
pub unique type Member {
  pub readonly name: Name,
  pub readonly station: Station,
  session: SessionId,
} cleanup leave(name, station, session)

// The plan is for a new barrier. One that exists gets its plans from `replan` and `reopen`.
pub fn join(name: Name, station: Station, plan: Plan?, now: MonotonicTime) -> Member {
  claim result.name == name and result.station == station

  // The barrier that's kept has the station in a new seat, with no answer.
  claim if succeeds {
    Floor.put called
      and every Floor.put(changed, kept) returned _ {
        changed == name and kept.seat(station)?.progress == :joined
      }
  }

  var barrier = find(name) else Barrier(random_series(), timeouts(), plan, now)
  session = Floor.next_session()
  barrier.join(station, session, now)
  Floor.put(name, barrier)
  Member { name, station, session }
}

fn random_series() -> Series {
  bits = Random.bytes(8).be64(0) else panic("there are eight bytes")
  Int(bits >> 1)
}

fn leave(name: Name, station: Station, session: SessionId) {
  now = Clock.monotonic()
  _ = update(name, barrier => barrier.leave(station, session, now))
}

pub fn Member.say(self, message: Message, now: MonotonicTime) -> Reply {
  update(@name, barrier => barrier.hear(@station, @session, message, now)) else :unseated
}

// Whether the station is due to be told to verify, once its unread input has been heard.
pub fn Member.must_be_asked(self, barrier: Barrier) -> Bool {
  barrier.phase is :verifying and not barrier.is_asked(@station)
}

pub fn Member.ask(self, now: MonotonicTime) {
  _ = update(@name, barrier => barrier.ask(@station, @session, now))
}

// Whether the round can't be decided until this connection's unread input has been heard.
pub fn Member.must_catch_up(self, barrier: Barrier) -> Bool {
  barrier.phase is :catching_up and barrier.waiting_for().has(@station)
}

pub fn Member.catch_up(self, now: MonotonicTime) {
  _ = update(@name, barrier => barrier.catch_up(@station, @session, now))
}

// Returns the changeover's barrier, unless this connection has lost its seat there.
pub fn Member.barrier(self) -> Barrier? {
  barrier = try find(@name)
  if barrier.is_seated(@station, @session) { barrier } else { none }
}
