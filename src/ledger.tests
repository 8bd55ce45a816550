import ./plan { Heat }

const first = Commit { round: Round { series: 7, number: 1 }, at: Moment.epoch() }
const second = Commit { ..first, round: Round { series: 7, number: 2 } }
const setup = Setup { machine: "p7", mold: "M-88", resin: "PP", heat: Heat { low: 225, high: 235 } }
const cancellation = Cancellation { setup, at: Moment.epoch() }

// Here "press-1" has committed, "dropped" was cancelled, and "planned" has an open plan.
fn sample() -> State {
  var state = State {}
  state.commits.insert("press-1", first)
  state.cancellations.insert("dropped", cancellation)
  state.plans.insert("planned", Plan { setup })
  state
}

// Returns whether the store's rules allow this edit of the sample.
fn is_allowed(make_edit: fn(edit State)) -> Bool {
  before = sample()
  var after = copy before, tx = saved_state.fake_tx("", Moment.epoch())
  make_edit(edit after)
  saved_state.run_rules(before, after, edit tx)
  tx.broken_rule is none
}

test "the store takes a new commit, and refuses to replace or remove one" {
  expect is_allowed(state => state.commits.put("press-2", second))
  expect not is_allowed(state => state.commits.put("press-1", second))
  expect not is_allowed(state => state.commits.remove("press-1"))
}

test "the store refuses to undo a cancellation, or to give a changeover both outcomes" {
  expect is_allowed(state => {
    state.cancellations.put("planned", cancellation)
    state.plans.remove("planned")
  })

  expect not is_allowed(state => state.cancellations.remove("dropped"))
  expect not is_allowed(state => state.cancellations.put("press-1", cancellation))
  expect not is_allowed(state => state.commits.put("dropped", second))
}

fn allows_commit(name: Name, check: Check?) -> Bool {
  is_allowed(state => {
    state.commits.put(name, Commit { ..second, check: check.map(made => Box.of(made)) })
    state.plans.remove(name)
  })
}

test "the store refuses a commit whose readings don't fit the plan in force" {
  check = Check { setup, readings: ["M-88", "PP", "230"] }
  expect allows_commit("planned", check)
  expect not allows_commit("unplanned", check)
  expect not allows_commit("planned", none)
  expect not allows_commit("planned", Check { ..check, setup: Setup { ..setup, machine: "p8" } })

  var wrong = copy check
  wrong.readings[each(0..3)] = each(none, Label.of("236"))
  expect not allows_commit("planned", wrong)
}

test "the store refuses to lose a plan, or to open one that's over or on a busy machine" {
  elsewhere = Plan { setup: Setup { ..setup, machine: "p8" } }
  expect is_allowed(state => state.plans.put("other", elsewhere))
  expect not is_allowed(state => state.plans.remove("planned"))
  expect not is_allowed(state => state.plans.put(each("press-1", "dropped"), elsewhere))
  expect not is_allowed(state => state.plans.put("other", Plan { setup }))
}

fn State.plan_on(edit self, name: Name, machine: Label, memory: Memory = :has_room) -> Answer {
  var tx = saved_state.fake_tx("", Moment.epoch())
  @apply_order(edit tx, name, :plan(Setup { ..setup, machine }), memory).answer
}

test "a plan gets the first refusal that applies, and a repeat changes nothing" {
  var state = sample()
  memory = each(Memory.all)
  expect state.plan_on("press-1", "p7", memory) == :committed
  expect state.plan_on("dropped", "p7", memory) == :cancelled
  expect state.plan_on("other", "p7", memory) == :busy("planned")
  expect state.plan_on("planned", "p7", memory) == :ok
  expect state.plan_on(each("planned", "other"), "p8", :full) == :full
  expect state.plans.all().to_list() == sample().plans.all().to_list()
}

test "a plan that moves to another machine frees the first" {
  var state = sample()
  expect state.plan_on("planned", "P7") == :ok
  expect state.plan_on("other", "p7") == :ok
  expect state.plan_on("planned", "p7") == :busy("other")
}

test "there may be 10,000 open plans, and those can still be replaced" {
  var state = State {}
  for count in 0..10_000 { expect state.plan_on("n{count}", "p{count}") == :ok }
  expect state.plan_on("extra", "free") == :full
  expect state.plan_on("extra", "p1") == :busy("n1")
  expect state.plan_on("n1", "free") == :ok
}
