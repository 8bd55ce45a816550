// Makes every change to the store, on a thread of its own. The store sometimes waits for the disk
// on its caller's thread, as when it rewrites its files, so the listener's thread never calls it.
import cores
import error
import runtime
import tasks
import server/config
import server/mailbox
import ./changeover { Name }
import ./ledger { Answer, Order, Saved, database }
import ./floor { Decision, Verdict }

const listener_ended = tasks.Notify.new()
const save_ended = tasks.Notify.new()

// Saves that are under way together share a sync, but each holds some 50 KB until it ends. So there
// may be one for each of these in the memory limit, and the rest wait in line, which costs little.
const memory_per_save = 2 << 20

type Job = commit(Verdict) | order(Name, Order, Bool) | settle
type Receipt = done | answered(Answer) | failed(error.Error)

pub locked port Jobs = mailbox.Mailbox<Job, Receipt>

pub fn max_saves() -> Int {
  runtime.read(:memory_limit).map(limit => limit.ceil_div(memory_per_save))
    else tasks.as_many_as_fit
}

// ## The listener's thread
// Each of these has the store's thread call its namesake in ledger.stet, and ends as that does.

pub fn save(decision: Decision) { _ = hand_over(:commit(decision.verdict)) }

pub fn save_order(name: Name, order: Order, has_memory: Bool) -> Answer {
  :answered(answer) = hand_over(:order(name, order, has_memory)) else panic("an order is answered")
  answer
}

pub fn settle() { _ = hand_over(:settle) }

fn hand_over(take job: Job) -> Receipt {
  receipt = mailbox.call(Jobs, job)
  if receipt is :failed(e) { fail e }
  receipt
}

// ## The store's thread

// Runs `serve` on this thread, and the store on another until `serve` has returned.
pub fn run_beside(serve: concurrent fn()) {
  _ = tasks.all(
    () => cores.each(2, core => if core == 1 {
      database.upkeep().run(() => tasks.cancel_on_wake(listener_ended, run))
    }),
    () => {
      serve()
      Jobs.close()
      listener_ended.wake_all()  // Nobody is waiting for the saves that are still under way.
    },
  )
}

// Starts the jobs in the order that they came.
pub fn run() {
  with Saves = SaveCount {} {
    tasks.workers(max_tasks: max_saves(), next_job, work => {
      receipt = carry_out(work.job) catch e { :failed(e) }
      ledger.publish()
      Jobs.reply(work.ticket, receipt)
    })
  }
}

type Work { ticket: mailbox.Ticket, job: Job, save: SaveUnderWay? }

fn next_job() -> tasks.Next<Work> {
  (ticket, job) = mailbox.receive(Jobs) else return :done
  if job is not :settle { return :ok(Work { ticket, job, save: Saves.begin() }) }

  // A save goes on if the task that asked for it is stopped, and a settle mustn't overtake it.
  if not save_ended.wait_until(() => Saves.is_zero()) { return :done }
  :ok(Work { ticket, job, save: none })
}

fn carry_out(job: Job) -> Receipt {
  match job {
    :commit(verdict) => save_commit(verdict)
    :order(name, order, has_memory) => return :answered(ledger.save_order(name, order, has_memory))
    :settle => ledger.settle()
  }

  :done
}

// A commit may use the store's reserve of memory, since it frees more than it takes: a barrier and
// three connections. Its reserve of disk is left for cancelling and settling.
fn save_commit(verdict: Verdict) {
  ledger.save(verdict, may_use_reserve: false) catch e {
    if not e.had_no_effect() or config.has_memory_for_growth() { fail e }
    ledger.save(verdict, may_use_reserve: true)
  }
}

shared port Saves = SaveCount { begin, end, is_zero }

type SaveCount { count: Int = 0 }
unique type SaveUnderWay {} cleanup Saves.end()

fn SaveCount.begin(edit self) -> SaveUnderWay {
  @count += 1
  SaveUnderWay {}
}

fn SaveCount.end(edit self) {
  @count -= 1
  save_ended.wake_all()
}

fn SaveCount.is_zero(self) -> Bool { @count == 0 }
