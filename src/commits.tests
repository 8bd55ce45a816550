const first = Commit { round: Round { series: 7, number: 1 }, at: Moment.epoch() }
const second = Commit { ..first, round: Round { series: 7, number: 2 } }

// Returns whether the store's rules allow this edit, once "press-1" has committed.
fn is_allowed(make_edit: fn(edit State)) -> Bool {
  var before = State {}
  before.commits.insert("press-1", first)

  var after = copy before, tx = saved_state.fake_tx("", Moment.epoch())
  make_edit(edit after)
  saved_state.run_rules(before, after, edit tx)
  tx.broken_rule is none
}

test "the store takes a new commit, and refuses to replace or remove one" {
  expect is_allowed(state => state.commits.put("press-2", second))
  expect not is_allowed(state => state.commits.put("press-1", second))
  expect not is_allowed(state => state.commits.remove("press-1"))
}
