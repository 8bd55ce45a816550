// Saves each decided round as a commit. It runs in the background, so that the outcome doesn't
// depend on any station staying connected.
import error
import tasks
import ./changeover_log
import ./decisions { Decision }
import ./ledger
import ./saver

// Without this pause, stations that answer at once would spin through rounds on a full disk.
const pause_after_failure = 1s

pub fn run() {
  _ = tasks.all(
    () => tasks.workers(max_tasks: saver.max_saves(), decisions.next, decision => record(decision)),
    () => tasks.workers(
      max_tasks: saver.max_saves(),
      decisions.next_lost,
      decision => record(decision),
    ),
  )
}

fn record(take decision: Decision) {
  spec own_name = (old decision).verdict.name

  // The stations start over only if the commit isn't on disk, and no save can still put it there.
  claim before decisions.give_up(_, _) {
    (last ledger.find(own_name) returned none)
      and (saver.save_commit returned _
        or saver.settle returned _
        or any saver.save_commit(_) failed error.Error(e) { e.had_no_effect() })
  }

  // That goes by the latest facts: it saves once, then settles, and only then looks.
  claim before saver.save_commit(_) {
    saver.save_commit never called and saver.settle never called and ledger.find never called
  }

  // A lost decision isn't saved again. If that failed, it would say nothing of the first try.
  claim before saver.save_commit(_) { not (old decision).was_lost }

  claim before saver.settle() { ledger.find never called }

  // A barrier is forgotten only once its outcome is on disk.
  claim before decisions.finish(_) { last ledger.find(own_name) returned some(_) }

  name = copy decision.verdict.name
  var is_in_doubt = decision.was_lost
  if decision.was_lost {
    // Whatever stopped the last task would probably stop this one too.
    if tasks.sleep(pause_after_failure) is not :woke { return }
  } else {
    saver.save_commit(decision) catch e {
      changeover_log.commit_failed(name, e)
      if tasks.sleep(pause_after_failure) is not :woke { return }
      is_in_doubt = not e.had_no_effect()
    }
  }

  // While the commit may be on disk, the stations can be told neither to resume nor to start over.
  if is_in_doubt and not saver.wait_until_settled() { return }

  plan = ledger.find_plan(name)
  outcome = ledger.find(name) else return decisions.give_up(decision, plan)
  if outcome is :committed(commit) { changeover_log.committed(name, commit.round) }
  decisions.finish(decision)
}
