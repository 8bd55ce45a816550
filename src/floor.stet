// The factory floor: the barrier of every changeover that's under way. None of it is saved, since
// a restart of the server disconnects every station, which throws out their answers anyway.
//
// It isn't a `shared_state`, which refuses changes once memory is short, and a barrier has to hear
// of every event. A panic in one of State's methods would end the process, so they only keep what
// has been worked out on a copy.
import tasks
import ./barrier { Barrier, Message, Reply, SessionId, Station, Timeouts }
import ./changeover { Name, Round, Series }
import ./changeover_log
import ./plan { Plan, Readings }

const barrier_changed = tasks.Notify.new()
const round_decided = tasks.Notify.new()
const lost_decision_interval = 1s  // How often to look for one.

pub shared port Floor = State {
  get_timeouts,
  get,
  entries,
  size,
  next_session,
  put,
  remove,
  take_decided,
  take_lost,
}

// Each is replaced whole, so a listing can keep the one that it found without a copy.
pub data Entry { name: Name, barrier: Barrier }

pub type State {
  timeouts: Timeouts,
  barriers: Map<Name, Frozen<Entry>> = Map(),
  to_save: Deque<Name> = Deque(),  // The barriers that are decided, until the recorder takes them.
  holders: Map<Name, tasks.UnitId> = Map(),  // The task that has each of the others' Decision.
  put_count: Int = 0,
}

pub fn new(timeouts: Timeouts) -> State { State { timeouts } }

fn State.get_timeouts(self) -> Timeouts { @timeouts }

fn State.get(self, name: Name) -> Barrier? { copy @barriers.get(name)?.barrier }

fn State.entries(self) -> List<Frozen<Entry>> { @barriers.values() }

fn State.size(self) -> Size { @barriers.size }

// Each JOIN ends in a `put`, so no two get the same id.
fn State.next_session(self) -> SessionId { SessionId(@put_count) }

// Every change to a barrier ends here.
fn State.put(edit self, name: Name, take barrier: Barrier) {
  claim @leaves_others_alone(old self, name)

  @put_count += 1
  if @barriers.get(name)?.barrier is some(before) {
    changeover_log.barrier_changed(name, before, barrier)
    if before.phase is not :decided and barrier.phase is :decided {
      @to_save.push_back(name)
      round_decided.wake_all()
    }
  }

  if barrier.phase is not :decided { @holders.swap_remove(name) }
  if barrier.is_abandoned() {
    @barriers.swap_remove(name)
  } else {
    @barriers[name] = Frozen.of(Entry { name, barrier })
  }

  changes_to(name).wake_all()
}

fn State.remove(edit self, name: Name) {
  claim @leaves_others_alone(old self, name)

  @holders.swap_remove(name)
  @barriers.swap_remove(name)
  changeover_log.forget(name)
  changes_to(name).wake_all()
}

// Every changeover but this one has the barrier that it had before.
spec fn State.leaves_others_alone(self, before: State, name: Name) -> Bool {
  every other: Name {
    other == name or identical(@barriers.get(other), before.barriers.get(other))
  }
}

// Returns none if the changeover has no barrier.
fn update<R: Owned>(name: Name, change: pure fn(edit Barrier) -> R) -> R? {
  claim before Floor.put(changed, _) { changed == name and last Floor.get(name) returned some(_) }

  var barrier = try find(name)
  outcome = change(edit barrier)
  Floor.put(name, barrier)
  outcome
}

pub fn timeouts() -> Timeouts { Floor.get_timeouts() }

// This is woken whenever the changeover's barrier may have changed.
pub fn changes_to(name: Name) -> tasks.Notify { barrier_changed.derive_from_text(name) }

pub fn find(name: Name) -> Barrier? { Floor.get(name) }

pub fn barrier_count() -> Size { Floor.size() }

pub fn all_barriers() -> List<Frozen<Entry>> { Floor.entries() }

pub fn apply_timeouts(name: Name, now: MonotonicTime) {
  _ = update(name, barrier => barrier.apply_timeouts(now))
}

pub fn replan(name: Name, plan: Plan) {
  now = Clock.monotonic()
  _ = update(name, barrier => barrier.replan(plan, now))
}

// Forgets a barrier whose cancellation is on disk, which is where its stations will then find it.
// One that's decided is left for `finish`.
pub fn cancel(name: Name) {
  claim before Floor.remove(removed) { removed == name }

  if find(name)?.phase != :decided { Floor.remove(name) }
  changes_to(name).wake_all()
}

// ## Stations

// A connection's place in a changeover. However the connection ends, even in a panic, this is
// dropped, and the barrier hears of it.
pub unique type Member {
  pub readonly name: Name,
  pub readonly station: Station,
  session: SessionId,
} cleanup leave(name, station, session)

// The plan is for a new barrier. One that exists gets its plans from `replan` and `reopen`.
pub fn join(name: Name, station: Station, plan: Plan?, now: MonotonicTime) -> Member {
  // The barrier that's kept has the station in a new seat, with no answer.
  claim if succeeds {
    Floor.put called
      and every Floor.put(changed, kept) returned _ {
        changed == name and kept.seat(station)?.progress == :joined
      }
  }

  var barrier = find(name) else Barrier(random_series(), timeouts(), plan, now)
  session = Floor.next_session()
  barrier.join(station, session, now)
  Floor.put(name, barrier)
  Member { name, station, session }
}

fn random_series() -> Series {
  bits = Random.bytes(8).be64(0) else panic("there are eight bytes")
  Int(bits >> 1)
}

fn leave(name: Name, station: Station, session: SessionId) {
  now = Clock.monotonic()
  _ = update(name, barrier => barrier.leave(station, session, now))
}

pub fn Member.say(self, message: Message, now: MonotonicTime) -> Reply {
  update(@name, barrier => barrier.hear(@station, @session, message, now)) else :unseated
}

// Whether the station is due to be told to verify, once its unread input has been heard.
pub fn Member.must_be_asked(self, barrier: Barrier) -> Bool {
  barrier.phase is :verifying and not barrier.is_asked(@station)
}

pub fn Member.ask(self, now: MonotonicTime) {
  _ = update(@name, barrier => barrier.ask(@station, @session, now))
}

// Whether the round can't be decided until this connection's unread input has been heard.
pub fn Member.must_catch_up(self, barrier: Barrier) -> Bool {
  barrier.phase is :catching_up and barrier.waiting_for().has(@station)
}

pub fn Member.catch_up(self, now: MonotonicTime) {
  _ = update(@name, barrier => barrier.catch_up(@station, @session, now))
}

// Returns the changeover's barrier, unless this connection has lost its seat there.
pub fn Member.barrier(self) -> Barrier? {
  barrier = try find(@name)
  if barrier.is_seated(@station, @session) { barrier } else { none }
}

// ## Decisions

// The right to commit one round of one changeover. Only this module can make one, it can't be
// copied, and `finish` and `reopen` use it up. Until then, its barrier stays decided.
pub unique type Decision {
  pub readonly verdict: Verdict,
  pub readonly was_lost: Bool,  // An earlier task had it, and may or may not have saved the commit.
}

// What was decided, which is copied to the store's thread.
pub type Verdict {
  pub readonly name: Name,
  pub readonly round: Round,
  pub readonly plan: Plan?,
  pub readonly readings: Readings,
}
  claim if @plan is some(plan) {
    every station: Station { plan.setup.is_met_by(station, @readings[Int(station)]) }
  }

fn State.take_decided(edit self, holder: tasks.UnitId) -> Name? {
  claim identical(@barriers, old @barriers)

  name = try @to_save.pop_front()
  @holders[name] = holder
  name
}

// When memory is short, the runtime may stop a task at any point, and its cleanups too, so this
// looks for what it leaves behind.
fn State.take_lost(edit self, holder: tasks.UnitId) -> Name? {
  claim identical(@barriers, old @barriers)

  for name, edit task in @holders {
    if task.has_ended() {
      task = holder
      return name
    }
  }

  none
}

fn decision_of(name: Name, was_lost: Bool) -> Decision {
  claim last find(result.verdict.name) returned some(decided)
    and decided.phase is :decided
    and decided.round == result.verdict.round
    and decided.plan == result.verdict.plan
    and decided.confirmed == result.verdict.readings

  barrier = find(name) else panic("a barrier stays until its decision is used up")
  if barrier.phase is not :decided { panic("only a decided barrier has a decision") }
  verdict = Verdict { name, round: barrier.round, plan: barrier.plan, readings: barrier.confirmed }
  Decision { verdict, was_lost }
}

pub fn next_decision() -> tasks.Next<Decision> {
  holder = tasks.current_unit()
  round_decided.wait_for_item(
    () => Floor.take_decided(holder).map(name => decision_of(name, was_lost: false))
  )
}

// Waits for a decision whose task has ended without using it up.
pub fn next_lost_decision() -> tasks.Next<Decision> {
  holder = tasks.current_unit()
  loop {
    if Floor.take_lost(holder) is some(name) { return :ok(decision_of(name, was_lost: true)) }
    if tasks.sleep(lost_decision_interval) is not :woke { return :done }
  }
}

// Forgets a barrier whose outcome is on disk, which is where its stations will then find it.
pub fn finish(take decision: Decision) {
  claim before Floor.remove(removed) { removed == (old decision).verdict.name }

  Floor.remove(decision.verdict.name)
}

pub fn reopen(take decision: Decision, plan: Plan?) {
  now = Clock.monotonic()
  _ = update(decision.verdict.name, barrier => barrier.reopen(plan, now))
}
