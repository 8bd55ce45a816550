// The factory floor: the barrier of every changeover that's under way. None of it is saved, since
// a restart of the server disconnects every station, which throws out their answers anyway.
import shared_state { Queue, SharedState, Table, Tx, Visitor }
import tasks
import ./barrier { Barrier, Message, Reply, SessionId, Station, Timeouts }
import ./changeover { Name, Round, Series }
import ./plan { Plan, Readings }
import ./protocol

const barrier_changed = tasks.Notify.new()
const round_decided = tasks.Notify.new()
const lost_decision_interval = 1s  // How often to look for one.

pub shared port Floor = SharedState<State>

pub type State {
  timeouts: Timeouts,
  barriers: Table<Name, Barrier> = Table(),
  to_save: Queue<Name> = Queue(),  // The barriers that are decided, until the recorder takes them.
  // For each decided barrier, the task that took its Decision, if one has.
  holders: Table<Name, tasks.UnitId?> = Table(),
  session_count: Int = 0,
}

fn State.visit_tables(edit self, edit visitor: Visitor) {
  @barriers.visit(edit visitor)
  @to_save.visit(edit visitor)
  @holders.visit(edit visitor)
}

pub fn new(timeouts: Timeouts) -> SharedState<State> {
  shared_state.new(State { timeouts }, State.visit_tables)
}

pub fn timeouts() -> Timeouts { shared_state.read(Floor, state => state.timeouts) }

// Every change to a barrier goes through here. Returns none if the changeover has no barrier.
fn State.update<R: Owned>(edit self, edit tx: Tx, name: Name, change: fn(edit Barrier) -> R) -> R? {
  claim @leaves_others_alone(old self, name)

  edit barrier = @barriers.get_to_edit(name) else return none
  before = copy barrier
  outcome = change(edit barrier)

  if barrier.round != before.round and barrier.last_restart is some(restart) {
    culprits = protocol.culprits(restart)
    tx.log_after_commit("restarted {name} {before.round.id()}: {restart.cause.name} {culprits}")
  }

  if before.phase is not :decided and barrier.phase is :decided {
    @to_save.push_back(name)
    @holders.put(name, none)
    tx.wake_all(round_decided)
  }

  if barrier.is_abandoned() { @barriers.remove(name) }
  tx.wake_all(changes_to(name))
  outcome
}

// Every changeover but this one has the barrier that it had before.
spec fn State.leaves_others_alone(self, before: State, name: Name) -> Bool {
  every other: Name {
    other == name or identical(@barriers.get(other), before.barriers.get(other))
  }
}

// This is woken whenever the changeover's barrier may have changed.
pub fn changes_to(name: Name) -> tasks.Notify { barrier_changed.derive_from_text(name) }

pub fn find(name: Name) -> Barrier? {
  shared_state.read(Floor, state => copy state.barriers.get(name))
}

pub fn has_barrier(name: Name) -> Bool {
  shared_state.read(Floor, state => state.barriers.has(name))
}

pub fn barrier_count() -> Size { shared_state.read(Floor, state => state.barriers.size()) }

pub fn all_barriers() -> List<(Name, Barrier)> {
  shared_state.read(
    Floor,
    state => state.barriers.keys().map(name => (copy name, copy state.barriers.at(name))),
  )
}

pub fn apply_timeouts(name: Name, now: MonotonicTime) {
  _ = shared_state.change(
    Floor,
    (state, tx) => state.update(edit tx, name, barrier => barrier.apply_timeouts(now)),
  )
}

pub fn replan(name: Name, plan: Plan) {
  now = Clock.monotonic()
  _ = shared_state.change(
    Floor,
    (state, tx) => state.update(edit tx, name, barrier => barrier.replan(plan, now)),
  )
}

// Forgets a barrier whose cancellation is on disk, which is where its stations will then find it.
// One that's decided is left for `finish`.
pub fn cancel(name: Name) {
  shared_state.change(Floor, (state, tx) => {
    claim state.leaves_others_alone(old state, name)

    if state.barriers.get(name)?.phase != :decided { state.barriers.remove(name) }
    tx.wake_all(changes_to(name))
  })
}

// ## Stations

// A connection's place in a changeover. However the connection ends, even in a panic, this is
// dropped, and the barrier hears of it.
pub unique type Member {
  pub readonly name: Name,
  pub readonly station: Station,
  session: SessionId,
} cleanup leave(name, station, session)

// The plan is for a new barrier. One that exists gets its plans from `replan` and `reopen`.
pub fn join(name: Name, station: Station, plan: Plan?, now: MonotonicTime) -> Member {
  session = shared_state.change(Floor, (state, tx) => {
    claim state.leaves_others_alone(old state, name)

    if not state.barriers.has(name) {
      state.barriers.put(name, Barrier(random_series(), state.timeouts, plan, now))
    }

    state.session_count += 1
    id = SessionId(state.session_count)
    _ = state.update(edit tx, name, barrier => barrier.join(station, id, now))
    id
  })

  Member { name, station, session }
}

fn random_series() -> Series {
  bits = Random.bytes(8).be64(0) else panic("there are eight bytes")
  Int(bits >> 1)
}

fn leave(name: Name, station: Station, session: SessionId) {
  now = Clock.monotonic()
  _ = shared_state.change(
    Floor,
    (state, tx) => state.update(edit tx, name, barrier => barrier.leave(station, session, now)),
  )
}

pub fn Member.say(self, message: Message, now: MonotonicTime) -> Reply {
  reply = shared_state.change(
    Floor,
    (state, tx) => state.update(
      edit tx,
      @name,
      barrier => barrier.hear(@station, @session, message, now),
    ),
  )
  reply else :unseated
}

// Whether the station is due to be told to verify, once its unread input has been heard.
pub fn Member.must_be_asked(self, barrier: Barrier) -> Bool {
  barrier.phase is :verifying and not barrier.is_asked(@station)
}

pub fn Member.ask(self, now: MonotonicTime) {
  _ = shared_state.change(
    Floor,
    (state, tx) => state.update(edit tx, @name, barrier => barrier.ask(@station, @session, now)),
  )
}

// Whether the round can't be decided until this connection's unread input has been heard.
pub fn Member.must_catch_up(self, barrier: Barrier) -> Bool {
  barrier.phase is :catching_up and barrier.waiting_for().has(@station)
}

pub fn Member.catch_up(self, now: MonotonicTime) {
  _ = shared_state.change(
    Floor,
    (state, tx) => state.update(
      edit tx,
      @name,
      barrier => barrier.catch_up(@station, @session, now),
    ),
  )
}

// Returns the changeover's barrier, unless this connection has lost its seat there.
pub fn Member.barrier(self) -> Barrier? {
  barrier = try find(@name)
  if barrier.is_seated(@station, @session) { barrier } else { none }
}

// ## Decisions

// The right to commit one round of one changeover. Only this module can make one, it can't be
// copied, and `finish` and `reopen` use it up. Until then, its barrier stays decided.
pub unique type Decision {
  pub readonly verdict: Verdict,
  pub readonly was_lost: Bool,  // An earlier task had it, and may or may not have saved the commit.
}

// What was decided, which is copied to the store's thread.
pub type Verdict {
  pub readonly name: Name,
  pub readonly round: Round,
  pub readonly plan: Plan?,
  pub readonly readings: Readings,
}
  claim if @plan is some(plan) {
    every station: Station { plan.setup.is_met_by(station, @readings[Int(station)]) }
  }

fn State.take_decision(edit self, holder: tasks.UnitId) -> Decision? {
  @hand_decision(try @to_save.pop_front(), holder)
}

// This adds no row, so it works even when memory is too short for that.
fn State.hand_decision(edit self, name: Name, holder: tasks.UnitId) -> Decision {
  claim @barriers.get(result.verdict.name) is some(decided)
    and decided.phase is :decided
    and decided.round == result.verdict.round
    and decided.plan == result.verdict.plan
    and decided.confirmed == result.verdict.readings

  barrier = @barriers.at(name)
  if barrier.phase is not :decided { panic("only a decided barrier has a decision") }
  previous = replace(edit @holders.at_to_edit(name), holder)
  verdict = Verdict { name, round: barrier.round, plan: barrier.plan, readings: barrier.confirmed }
  Decision { verdict, was_lost: previous is not none }
}

pub fn next_decision() -> tasks.Next<Decision> {
  holder = tasks.current_unit()
  round_decided.wait_for_item(
    () => shared_state.change(Floor, (state, _) => state.take_decision(holder))
  )
}

// Waits for a decision whose task has ended without using it up. When memory is short, the runtime
// may stop a task at any point, and its cleanups too, so this looks for what it leaves behind.
pub fn next_lost_decision() -> tasks.Next<Decision> {
  holder = tasks.current_unit()
  loop {
    if find_lost_decision() is some(name) {
      return :ok(shared_state.change(Floor, (state, _) => state.hand_decision(name, holder)))
    }

    if tasks.sleep(lost_decision_interval) is not :woke { return :done }
  }
}

fn find_lost_decision() -> Name? {
  holders = shared_state.read(
    Floor,
    state => state.holders.keys().map(name => (copy name, copy state.holders.at(name))),
  )

  for (name, holder) in holders {
    if holder is some(task) and task.has_ended() { return name }
  }

  none
}

// Forgets a barrier whose outcome is on disk, which is where its stations will then find it.
pub fn finish(take decision: Decision) {
  name = decision.verdict.name
  shared_state.change(Floor, (state, tx) => {
    claim state.leaves_others_alone(old state, name)

    state.holders.remove(name)
    state.barriers.remove(name)
    tx.wake_all(changes_to(name))
  })
}

pub fn reopen(take decision: Decision, plan: Plan?) {
  name = decision.verdict.name
  now = Clock.monotonic()
  shared_state.change(Floor, (state, tx) => {
    state.holders.remove(name)
    _ = state.update(edit tx, name, barrier => barrier.reopen(plan, now))
  })
}
