// Saves each decided round as a commit. It runs in the background, so that the outcome doesn't
// depend on any station staying connected.
import tasks
import ./barrier { Decision }
import ./changeover { Name }
import ./commits
import ./floor

// Without this pause, stations that answer at once would spin through rounds on a full disk.
const pause_after_failure = 1s

pub fn run() {
  tasks.workers(floor.next_decision, ((name, decision)) => record(name, decision))
}

fn record(name: Name, decision: Decision) {
  commits.save(name, decision) catch e {
    Log.line("can't save the commit of {name}: {e}")
    if tasks.sleep(pause_after_failure) is not :woke { return }

    // While the commit may be on disk, the stations can be told neither to resume nor to start
    // over.
    if not e.had_no_effect() and not wait_until_settled() { return }
  }

  if commits.find(name) is none { floor.reopen(name) } else { floor.finish(name) }
}

// Returns false if the server is stopping. Its next run then goes by what it finds on disk.
fn wait_until_settled() -> Bool {
  loop {
    commits.settle() catch _ {
      if tasks.sleep(pause_after_failure) is not :woke { return false }
      continue
    }

    return true
  }
}
