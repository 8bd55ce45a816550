// Makes every change to the ledger, on a thread of its own. The store sometimes waits for the disk
// on its caller's thread, as when it rewrites its files, so the listener's thread never calls it.
//
// The recorder and the planner call the functions on the left, which hand a job to the store's
// thread. That calls the one on the right, and reports how it ended.
//
//     save_commit   :commit   ledger.write_commit
//     save_order    :order    ledger.write_order
//     settle        :settle   ledger.write_marker
import cores
import error
import runtime
import tasks
import server/config
import server/mailbox
import ./changeover { Name }
import ./decisions { Decision, Verdict }
import ./ledger { Memory, Order, Ruling, database }

const listener_ended = tasks.Notify.new()
const save_ended = tasks.Notify.new()

// Saves that are under way together share a sync, but each holds some 50 KB until it ends. So there
// may be one for each of these in the memory limit, and the rest wait in line, which costs little.
const memory_per_save = 2 << 20

const settle_interval = 1s  // How often to try, while the disk fails.

type Job = commit(Verdict) | order(Name, Order, Memory) | settle
type Receipt = done | ruled(Ruling) | failed(error.Error)

pub locked port Jobs = mailbox.Mailbox<Job, Receipt>

pub fn max_saves() -> Int {
  runtime.read(:memory_limit).map(limit => limit.ceil_div(memory_per_save))
    else tasks.as_many_as_fit
}

// ## The listener's thread
// If a save fails, it may still have taken effect, unless the failure says that it had none.

pub fn save_commit(decision: Decision) {
  claim hands_over_only(:commit(decision.verdict))
  claim if succeeds { hand_over returned _ }
  claim if fails e { hand_over failed e }

  _ = hand_over(:commit(decision.verdict))
}

pub fn save_order(name: Name, order: Order, memory: Memory) -> Ruling {
  claim hands_over_only(:order(name, order, memory))
  claim if succeeds { hand_over returned :ruled(result) }
  claim if fails e { hand_over failed e }

  :ruled(ruling) = hand_over(:order(name, order, memory)) else panic("an order is ruled on")
  ruling
}

fn settle() {
  claim hands_over_only(:settle)
  claim if succeeds { hand_over returned _ }
  claim if fails e { hand_over failed e }

  _ = hand_over(:settle)
}

spec fn hands_over_only(job: Job) -> Bool { hand_over(job) called and hand_over.calls.size == 1 }

fn hand_over(take job: Job) -> Receipt {
  // It sends this job, once.
  claim before mailbox.call<Job, Receipt>(_, sent, _) { sent == old job }
  claim mailbox.call.calls.size == 1

  // It ends as the receipt says, or else as the mailbox did.
  claim if fails e {
    (mailbox.call<Job, Receipt> returned :failed(e)) or mailbox.call<Job, Receipt> failed e
  }

  claim if succeeds {
    result is not :failed(_) and mailbox.call<Job, Receipt> returned result
  }

  receipt = mailbox.call(Jobs, job)
  if receipt is :failed(e) { fail e }
  receipt
}

// Waits until each save that ended in doubt is either on disk or gone for good. Returns false if
// the server is stopping. Its next run then goes by what it finds on disk.
pub fn wait_until_settled() -> Bool {
  loop {
    settle() catch _ {
      if tasks.sleep(settle_interval) is not :woke { return false }
      continue
    }

    return true
  }
}

// ## The store's thread

// Runs `serve` on this thread, and the store on another until `serve` has returned.
pub fn run_beside(serve: concurrent fn()) {
  _ = tasks.all(
    () => cores.each(2, core => if core == 1 {
      database.upkeep().run(() => tasks.cancel_on_wake(listener_ended, run))
    }),
    () => {
      serve()
      Jobs.close()
      listener_ended.wake_all()  // Nobody is waiting for the saves that are still under way.
    },
  )
}

// Starts the jobs in the order that they came.
pub fn run() {
  with Saves = SaveCount {} {
    tasks.workers(max_tasks: max_saves(), next_job, work => do_and_report(work))
  }
}

type Work { ticket: mailbox.Ticket, job: Job, save: SaveUnderWay? }

fn next_job() -> tasks.Next<Work> {
  // The job is the one that came with the ticket.
  claim if result is :ok(work) {
    last mailbox.receive<Job, Receipt> returned some((work.ticket, work.job))
  }

  (ticket, job) = mailbox.receive(Jobs) else return :done
  if job is not :settle { return :ok(Work { ticket, job, save: Saves.begin() }) }

  // A save goes on if the task that asked for it is stopped, and a settle mustn't overtake it.
  if not save_ended.wait_until(() => Saves.is_zero()) { return :done }
  :ok(Work { ticket, job, save: none })
}

fn do_and_report(work: Work) {
  claim do_job(work.job) called and do_job.calls.size == 1

  // The job's own caller is told how it ended, once the listener's thread can see what it wrote.
  claim Jobs.reply called
  claim before Jobs.reply(ticket, receipt) {
    ticket == work.ticket
      and (if receipt is :failed(e) { do_job failed e } else { do_job returned receipt })
  }

  claim before ledger.publish() { do_job returned _ or do_job failed _ }
  claim before Jobs.reply(_, _) { ledger.publish returned _ }

  receipt = do_job(work.job) catch e { :failed(e) }
  ledger.publish()
  Jobs.reply(work.ticket, receipt)
}

fn do_job(job: Job) -> Receipt {
  // Each job makes its own write and no other.
  claim before commit_with_reserve(verdict) { job == :commit(verdict) }
  claim before ledger.write_order(name, order, memory) { job == :order(name, order, memory) }
  claim before ledger.write_marker() { job is :settle }
  claim commit_with_reserve.calls.size
      + ledger.write_order.calls.size
      + ledger.write_marker.calls.size
    == 1

  // It ends as that write did.
  claim if fails e {
    (commit_with_reserve failed e) or (ledger.write_order failed e) or ledger.write_marker failed e
  }

  claim if succeeds {
    match result {
      :done => (commit_with_reserve returned _) or ledger.write_marker returned _
      :ruled(ruling) => ledger.write_order returned ruling
      :failed(_) => false
    }
  }

  match job {
    :commit(verdict) => commit_with_reserve(verdict)
    :order(name, order, memory) => return :ruled(ledger.write_order(name, order, memory))
    :settle => ledger.write_marker()
  }

  :done
}

// A commit may use the store's reserve of memory, since it frees more than it takes: a barrier and
// three connections. Its reserve of disk is left for cancelling and settling.
fn commit_with_reserve(verdict: Verdict) {
  // It writes just this commit, and tries once more only if the first try had no effect.
  claim before ledger.write_commit(written, _) {
    written == verdict
      and (ledger.write_commit never called
        or any ledger.write_commit(_, _) failed error.Error(e) { e.had_no_effect() })
  }

  claim ledger.write_commit.calls.size <= 2

  // It succeeds exactly if a try did, and never passes off a try that's in doubt as one that
  // failed.
  claim succeeds == (ledger.write_commit returned _)
  claim if fails e {
    (ledger.write_commit failed e)
      and every ledger.write_commit(_, _) failed other { other == e or other.had_no_effect() }
  }

  ledger.write_commit(verdict, may_use_reserve: false) catch e {
    if not e.had_no_effect() or config.has_memory_for_growth() { fail e }
    ledger.write_commit(verdict, may_use_reserve: true)
  }
}

shared port Saves = SaveCount { begin, end, is_zero }

type SaveCount { count: Int = 0 }
unique type SaveUnderWay {} cleanup Saves.end()

fn SaveCount.begin(edit self) -> SaveUnderWay {
  @count += 1
  SaveUnderWay {}
}

fn SaveCount.end(edit self) {
  @count -= 1
  save_ended.wake_all()
}

fn SaveCount.is_zero(self) -> Bool { @count == 0 }
