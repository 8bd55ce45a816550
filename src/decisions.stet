// Hands each decided round to one of the recorder's tasks, and to another if that one is stopped.
import tasks
import ./barrier { Barrier, Station }
import ./changeover { Name, Round }
import ./floor { Floor }
import ./plan { Plan, Readings }

const round_decided = tasks.Notify.new()
const lost_decision_interval = 1s  // How often to look for one.

// The right to commit one round of one changeover. Only this module can make one, it can't be
// copied, and `finish` and `give_up` use it up. Until then, its barrier stays decided.
pub unique type Decision {
  pub readonly verdict: Verdict,
  pub readonly was_lost: Bool,  // An earlier task had it, and may or may not have saved the commit.
}

// What was decided, which is copied to the store's thread.
pub type Verdict {
  pub readonly name: Name,
  pub readonly round: Round,
  pub readonly plan: Plan?,
  pub readonly readings: Readings,
}
  claim if @plan is some(plan) {
    every station: Station { plan.setup.is_met_by(station, @readings[Int(station)]) }
  }

fn decision_of(name: Name, was_lost: Bool) -> Decision {
  claim last floor.find(result.verdict.name) returned some(decided)
    and decided.phase is :decided
    and decided.round == result.verdict.round
    and decided.plan == result.verdict.plan
    and decided.confirmed == result.verdict.readings

  barrier = floor.find(name) else panic("a barrier stays until its decision is used up")
  if barrier.phase is not :decided { panic("only a decided barrier has a decision") }
  verdict = Verdict { name, round: barrier.round, plan: barrier.plan, readings: barrier.confirmed }
  Decision { verdict, was_lost }
}

pub fn next() -> tasks.Next<Decision> {
  holder = tasks.current_unit()
  round_decided.wait_for_item(
    () => Pending.take_decided(holder).map(name => decision_of(name, was_lost: false))
  )
}

// Waits for a decision whose task has ended without using it up.
pub fn next_lost() -> tasks.Next<Decision> {
  holder = tasks.current_unit()
  loop {
    if Pending.take_lost(holder) is some(name) { return :ok(decision_of(name, was_lost: true)) }
    if tasks.sleep(lost_decision_interval) is not :woke { return :done }
  }
}

// Forgets a barrier whose outcome is on disk, which is where its stations will then find it.
pub fn finish(take decision: Decision) {
  claim before Floor.remove(removed) { removed == (old decision).verdict.name }

  Floor.remove(decision.verdict.name)
}

// Has the stations verify again, under the plan that's in force now.
pub fn give_up(take decision: Decision, plan: Plan?) {
  claim before floor.reopen(reopened, _) { reopened == (old decision).verdict.name }

  floor.reopen(decision.verdict.name, plan)
}

// ## The queue

// The floor calls this for every change to a barrier.
pub fn barrier_changed(name: Name, before: Barrier, after: Barrier) {
  if before.phase is not :decided and after.phase is :decided { Pending.add(name) }
  if before.phase is :decided and after.phase is not :decided { forget(name) }
}

// Records that the changeover's decision, if it had one, has been used up.
pub fn forget(name: Name) { Pending.release(name) }

shared port Pending = Queue { add, release, take_decided, take_lost }
default Pending = Queue {}

type Queue {
  waiting: Deque<Name> = Deque(),  // The barriers that are decided, until a task takes them.
  holders: Map<Name, tasks.UnitId> = Map(),  // The task that has each of the others' Decision.
}

fn Queue.add(edit self, name: Name) {
  @waiting.push_back(name)
  round_decided.wake_all()
}

fn Queue.release(edit self, name: Name) { @holders.swap_remove(name) }

fn Queue.take_decided(edit self, holder: tasks.UnitId) -> Name? {
  claim never uses Floor

  name = try @waiting.pop_front()
  @holders[name] = holder
  name
}

// When memory is short, the runtime may stop a task at any point, and its cleanups too, so this
// looks for what it leaves behind.
fn Queue.take_lost(edit self, holder: tasks.UnitId) -> Name? {
  claim never uses Floor

  for name, edit task in @holders {
    if task.has_ended() {
      task = holder
      return name
    }
  }

  none
}
