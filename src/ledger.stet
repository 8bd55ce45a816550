// All that the server saves: the open plans, and the changeovers that have committed or been
// cancelled. It's the only source of the outcome that a client is told.
//
// Changes take effect one after another, so this is also where races are settled. A decided round
// commits only if its plan is still the one in force.
import server/rules
import server/saved_state
import server/store
import ./barrier { Station }
import ./changeover { Label, Name, Round }
import ./changeover_log
import ./decisions { Verdict }
import ./plan { Plan, Readings, Setup }

const max_open_plans = 10_000

// The box keeps a commit that had no plan small.
pub data Commit { round: Round, at: Moment, check: Box<Check>? = none }
pub data Check { setup: Setup, readings: Readings }
pub data Cancellation { setup: Setup, at: Moment }
pub type Outcome = committed(Commit) | cancelled(Cancellation)

// What an operator may ask for, and what it's told.
pub type Order = plan(Setup) | cancel
pub type Answer = ok | committed | cancelled | busy(Name) | full | unplanned | not_saved

// What came of an order. A repeat gets OK too, but only the first makes a change.
pub data Ruling { answer: Answer, made_change: Bool }

// How memory stood when an order was given. If it's full, no plan is made or changed.
pub type Memory = has_room | full

data PlanIndexes { machine: store.Index<Label> }

PlanIndexes is store.Indexes<Name, Plan> {
  fn add_keys(edit self, _name: Name, plan: Plan) { @machine.add_unique(plan.setup.machine) }
}

pub type State {
  commits: store.Table<Name, Commit> = store.Table(),
  cancellations: store.Table<Name, Cancellation> = store.Table(),
  plans: store.Table<Name, Plan, store.InMemory, PlanIndexes> = store.Table(),  // The open ones.
  settle_count: Int = 0,  // This only gives `write_marker` something to write.
}

pub State is store.Tables

pub const database = saved_state.Database<State>.new()

pub State is saved_state.Stored {
  fn rules(before: State, after: State, edit tx: saved_state.Tx) {
    commits_are_final = after.commits.all_old_rows(before.commits, _ => false)
    kept_commits_are_final =
      tx.keeps_rule("a commit is never changed or removed", commits_are_final)
    proved require kept_commits_are_final

    cancellations_are_final = after.cancellations.all_old_rows(before.cancellations, _ => false)
    kept_cancellations_are_final =
      tx.keeps_rule("a cancellation is never changed or removed", cancellations_are_final)
    proved require kept_cancellations_are_final

    has_one_outcome = after.commits.all_changes(
      before.commits,
      (name, _, _) => not after.cancellations.has(name),
    )
      and after.cancellations.all_changes(
        before.cancellations,
        (name, _, _) => not after.commits.has(name),
      )
    kept_one_outcome = tx.keeps_rule("nothing is both committed and cancelled", has_one_outcome)
    proved require kept_one_outcome

    commits_fit = after.commits.all_changes(
      before.commits,
      (name, _, row) => row is some(commit) and commit.fits(before.plans.get(name)),
    )
    kept_commits_fit = tx.keeps_rule("a commit's readings fit the plan in force", commits_fit)
    proved require kept_commits_fit

    plans_are_open = after.plans.all_changes(
      before.plans,
      (name, _, plan) => (plan is none) == after.has_outcome(name),
    )
    kept_plans_are_open = tx.keeps_rule("a plan is open until it has an outcome", plans_are_open)
    proved require kept_plans_are_open

    machines_have_one_plan = after.plans.all_new_values(
      before.plans,
      plan => plan.setup.machine,
      machine => after.plans.count_by(it => it.machine, machine) == 1,
    )
    kept_machines_have_one_plan =
      tx.keeps_rule("a machine has one open plan at most", machines_have_one_plan)
    proved require kept_machines_have_one_plan
  }
}

fn Commit.fits(self, in_force: Plan?) -> Bool {
  plan = in_force else return @check is none
  @check is some(check)
    and check.setup == plan.setup
    and Station.all.all(station => plan.setup.fits(station, check.readings[Int(station)]))
}

fn State.has_outcome(self, name: Name) -> Bool { @commits.has(name) or @cancellations.has(name) }

// What's on disk, for the listener's thread. Reading it from the store would wait for the store's
// lock, which is held through some syncs. It can move on between any two lookups.
pub locked port Saved = Snapshot { state, replace }

pub type Snapshot { latest: Frozen<State> }

pub fn snapshot() -> Snapshot { Snapshot { latest: database.state() } }

fn Snapshot.state(self) -> Frozen<State> { @latest }

fn Snapshot.replace(edit self, take latest: Frozen<State>) { @latest = latest }

// The store's thread calls this after each change, before it says how that ended.
pub fn publish() { Saved.replace(database.state()) }

// Returns the changeover's outcome, if it has one that's safely on disk.
pub fn find(name: Name) -> Outcome? {
  state = Saved.state()
  if state.commits.get(name) is some(commit) { return :committed(commit) }
  :cancelled(try state.cancellations.get(name))
}

// Returns the changeover's open plan, if it has one that's safely on disk. An outcome closes the
// plan, so to be sure that a changeover has neither, look for the plan first.
pub fn find_plan(name: Name) -> Plan? { Saved.state().plans.get(name) }

pub fn plan_count() -> Size { Saved.state().plans.size() }

// The plans that were open at one moment. It shares their rows with the store.
pub type OpenPlans { rows: Frozen<store.Table<Name, Plan, store.InMemory, PlanIndexes>> }

pub fn all_plans() -> OpenPlans { OpenPlans { rows: Frozen.of(copy Saved.state().plans) } }

pub fn OpenPlans.size(self) -> Size { @rows.size() }

pub fn OpenPlans.has(self, name: Name) -> Bool { @rows.has(name) }

// Returns the next in order of name, or the first if there's no name.
pub fn OpenPlans.after(self, name: Name?) -> (Name, Plan)? {
  @rows.all().after(name).limit(1).to_list().pop()
}

// Writes the commit of a decided round, unless an operator's order has overtaken it, and returns
// once it's on disk. If this fails, the commit may still have been saved, unless the failure says
// that it had no effect.
pub fn write_commit(verdict: Verdict, may_use_reserve: Bool) {
  database.change(rules.no_caller(), (state, tx) => {
    // All that's added is the decided round, under its own changeover's name.
    claim identical(state.cancellations, old state.cancellations)
    claim state.commits.differs_only_at(old state.commits, verdict.name)
    claim if (old state.commits).row(verdict.name) is none {
      is_in_force = (old state.plans).row(verdict.name) == verdict.plan
        and (old state.cancellations).row(verdict.name) is none
      match state.commits.row(verdict.name) {
        some(commit) => is_in_force
          and commit.round == verdict.round
          and (commit.check is none or commit.check?.readings == verdict.readings)
        none => not is_in_force
      }
    }

    if state.has_outcome(verdict.name) or state.plans.get(verdict.name) != verdict.plan { return }

    if may_use_reserve { tx.allow_when_full() }
    state.commits.insert(verdict.name, commit_of(verdict, tx.now))
    state.plans.remove(verdict.name)
  })
}

fn commit_of(verdict: Verdict, at: Moment) -> Commit {
  claim result.fits(verdict.plan)

  check = verdict.plan.map(plan => Box.of(Check { setup: plan.setup, readings: verdict.readings }))
  Commit { round: verdict.round, at, check }
}

// Returns the answer to an order that changes nothing, or none if it has to be carried out.
fn State.answer_to(self, name: Name, order: Order, memory: Memory) -> Answer? {
  if @commits.has(name) { return :committed }
  if @cancellations.has(name) {
    return if order is :cancel { :ok } else { :cancelled }
  }

  current = @plans.get(name)
  :plan(setup) = order else return if current is none { :unplanned } else { none }
  if current?.setup == setup { return :ok }
  if @plans.find(it => it.machine, setup.machine) is some((other, _)) and other != name {
    return :busy(other)
  }

  if memory is :full or (current is none and @plans.size() >= max_open_plans) { return :full }
  none
}

fn State.apply_order(
  edit self,
  edit tx: saved_state.Tx,
  name: Name,
  order: Order,
  memory: Memory,
) -> Ruling {
  // An operator can rely on its answer: after OK the order is in force, and a refusal changes
  // nothing.
  claim if result.answer is :ok { @has_in_force(name, order) } else { not result.made_change }
  claim result.made_change or identical(self, old self)

  // Just one CANCEL makes the cancellation.
  claim (order is :cancel and result.made_change)
    == ((old @cancellations).row(name) is none and @cancellations.row(name) is not none)

  // No order reaches another changeover, and a PLAN cancels nothing.
  claim @plans.differs_only_at(old @plans, name)
  claim @cancellations.differs_only_at(old @cancellations, name)
  claim order is :cancel or identical(@cancellations, old @cancellations)

  if @answer_to(name, order, memory) is some(answer) {
    return Ruling { answer, made_change: false }
  }

  match order {
    :plan(setup) => {
      @plans.put(name, Plan { setup, revision: (@plans.get(name)?.revision else 0) + 1 })
      tx.log_after_commit(changeover_log.planned_line(name, setup))
    }
    :cancel => {
      tx.allow_when_full()  // It only trades a plan for a cancellation.
      plan = @plans.get(name) else panic("only an open plan is cancelled")
      @cancellations.insert(name, Cancellation { setup: plan.setup, at: tx.now })
      @plans.remove(name)
    }
  }

  Ruling { answer: :ok, made_change: true }
}

spec fn State.has_in_force(self, name: Name, order: Order) -> Bool {
  match order {
    :plan(setup) => @plans.row(name)?.setup == setup
    :cancel => @cancellations.row(name) is not none
  }
}

// Writes an order, and returns once all that the answer rests on is on disk. If this fails,
// the order may still have been saved, unless the failure says that it had no effect.
pub fn write_order(name: Name, order: Order, memory: Memory) -> Ruling {
  database.change(rules.no_caller(), (state, tx) => {
    claim identical(state.commits, old state.commits)

    state.apply_order(edit tx, name, order, memory)
  })
}

// Answers an order by what's on disk, once its save has failed and can no longer take effect.
pub fn answer_from_disk(name: Name, order: Order, memory: Memory) -> Answer {
  Saved.state().answer_to(name, order, memory) else :not_saved
}

// Writes a change that means nothing, to settle the earlier ones that ended in doubt. Changes reach
// the disk in order, so once this has, each of those is either there for `find` to see, or gone.
pub fn write_marker() {
  database.change(rules.no_caller(), (state, tx) => {
    claim identical(state.commits, old state.commits) and identical(state.plans, old state.plans)
    claim identical(state.cancellations, old state.cancellations)

    tx.allow_when_full()
    state.settle_count += 1
  })
}
