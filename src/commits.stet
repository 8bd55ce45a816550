// The changeovers that have committed. This is all that the server saves, and it's the only source
// of the outcome that a client is told.
import server/rules
import server/saved_state
import server/store
import ./changeover { Name, Round }
import ./floor { Decision }

pub data Commit { round: Round, at: Moment }

pub type State {
  commits: store.Table<Name, Commit> = store.Table(),
  settle_count: Int = 0,  // This only gives `settle` something to write.
}

pub State is store.Tables

pub const database = saved_state.Database<State>.new()

pub State is saved_state.Stored {
  fn rules(before: State, after: State, edit tx: saved_state.Tx) {
    commits_are_final = after.commits.all_old_rows(before.commits, _ => false)
    kept_commits_are_final =
      tx.keeps_rule("a commit is never changed or removed", commits_are_final)
    proved require kept_commits_are_final
  }
}

// Returns the changeover's commit, if it has one that's safely on disk.
pub fn find(name: Name) -> Commit? { database.state().commits.get(name) }

// Saves the commit of a decided round, and returns once it's on disk. If this fails, the commit may
// still have been saved, unless the failure says that it had no effect.
pub fn save(decision: Decision) {
  database.change(rules.no_caller(), (state, tx) => {
    // All that's added is the decided round, under its own changeover's name.
    claim state.commits.differs_only_at(old state.commits, decision.name)
    claim if (old state.commits).row(decision.name) is none {
      state.commits.row(decision.name)?.round == decision.round
    }

    if state.commits.has(decision.name) { return }
    state.commits.insert(decision.name, Commit { round: decision.round, at: tx.now })
    tx.log_after_commit("committed {decision.name} {decision.round.id()}")
  })
}

// Settles the earlier saves that ended in doubt. Changes reach the disk in order, so once this one
// has, each of those is either there for `find` to see, or gone for good.
pub fn settle() {
  database.change(rules.no_caller(), (state, tx) => {
    claim identical(state.commits, old state.commits)

    tx.allow_when_full()
    state.settle_count += 1
  })
}
