// The changeovers that have committed. This is all that the server saves, and it's the only source
// of the outcome that a client is told.
import server/saved_state
import server/store
import ./changeover { Name, Round }

pub data Commit { round: Round, at: Moment }

pub type State { commits: store.Table<Name, Commit> = store.Table() }
pub State is store.Tables

pub const database = saved_state.Database<State>.new()

pub State is saved_state.Stored {
  fn rules(before: State, after: State, edit tx: saved_state.Tx) {
    commits_are_final = after.commits.all_old_rows(before.commits, _ => false)
    tx.guard_rule("a commit is never changed or removed", commits_are_final)
  }
}

// Returns the changeover's commit, if it has one that's safely on disk.
pub fn find(name: Name) -> Commit? { database.state().commits.get(name) }
