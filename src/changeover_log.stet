// Every line that the server logs about a changeover. Only so many of each one's restarts are
// logged, so that a faulty station can't fill the disk.
//
// The log puts a name of 64 characters or more in quotes, except where it goes through `unquoted`.
import error
import system
import ./barrier { Barrier, Station }
import ./changeover { Name, Round }
import ./floor { Floor }
import ./plan { Setup }
import ./protocol

// Logs the restart, if there was one. The floor calls this for every change to a barrier.
pub fn barrier_changed(name: Name, before: Barrier, after: Barrier) {
  if after.round != before.round and after.last_restart is some(restart) {
    culprits = protocol.culprits(restart)
    line: LogLine = "restarted {name} {before.round.id()}: {restart.cause.name} {culprits}"
    Restarts.add(name, after.phase_began, line)
  }

  // A planned changeover outlasts its barrier, and keeps its minute.
  if after.is_abandoned() and after.plan is none { forget(name) }
}

// Logs how many of the changeover's restarts were left out, and starts it afresh.
pub fn forget(name: Name) { Restarts.close(name) }

// The store logs this line once the plan is on disk, so that it comes before the restart.
pub fn planned_line(name: Name, setup: Setup) -> LogLine {
  "planned {name} {setup.machine} {setup.mold} {setup.resin} {setup.heat.range()}"
}

// The store doesn't log an outcome, since the count of skipped restarts has to come first.
pub fn committed(name: Name, round: Round) { Restarts.end(name, "committed {name} {round.id()}") }

pub fn cancelled(name: Name) { Restarts.end(name, "cancelled {name}") }

pub fn refused_as_unplanned(name: Name, station: Station) {
  Log.line("refused {unquoted(name)} {station.name}: unplanned")
}

pub fn commit_failed(name: Name, e: error.Error) {
  Log.line("can't save the commit of {name}: {e}")
}

pub fn order_failed(name: Name, e: error.Error) { Log.line("can't save an order for {name}: {e}") }

// Every name is one harmless word, however long it is.
fn unquoted(name: Name) -> LogLine { system.unquoted_line(name) }

// ## The limit on restarts

const max_logged = 60  // In one minute.

// A changeover's latest minute of restarts.
type Minute { began: MonotonicTime, logged: Int = 0, skipped: Int = 0 }
  claim 0 <= @logged <= 60

// Returns whether the restart is to be logged.
fn Minute.count(edit self) -> Bool {
  // Each restart is logged or counted, and none is left out until 60 have been logged.
  claim result == (old @logged < 60)
  claim @logged == old @logged + if result { 1 } else { 0 }
  claim @skipped == old @skipped + if result { 0 } else { 1 }

  is_logged = @logged < max_logged
  if is_logged { @logged += 1 } else { @skipped += 1 }
  is_logged
}

shared port Restarts = RestartLog { add, close, end }
default Restarts = RestartLog {}

type RestartLog { minutes: Map<Name, Minute> = Map() }

fn RestartLog.add(edit self, name: Name, now: MonotonicTime, line: LogLine) {
  if @minutes.get(name) is some(minute) and now - minute.began >= 1m { @close(name) }
  if @minutes.get_or_insert(name, Minute { began: now }).count() { Log.line(line) }
}

fn RestartLog.close(edit self, name: Name) {
  if @minutes.swap_remove(name) is some(minute) and minute.skipped > 0 {
    Log.line("skipped {unquoted(name)}: {minute.skipped} restarts")
  }
}

fn RestartLog.end(edit self, name: Name, outcome: LogLine) {
  claim never uses Floor  // Logging an outcome changes no barrier.

  @close(name)
  Log.line(outcome)
}
