// Logs restarts, but only so many for each changeover, so that a faulty station can't fill the
// disk.
import system
import ./changeover { Name }

const max_logged = 60  // In one minute.

// A changeover's latest minute of restarts.
type Minute { began: MonotonicTime, logged: Int = 0, skipped: Int = 0 }
  claim 0 <= @logged <= 60

// Returns whether the restart is to be logged.
fn Minute.count(edit self) -> Bool {
  // Each restart is logged or counted, and none is left out until 60 have been logged.
  claim result == (old @logged < 60)
  claim @logged == old @logged + if result { 1 } else { 0 }
  claim @skipped == old @skipped + if result { 0 } else { 1 }

  is_logged = @logged < max_logged
  if is_logged { @logged += 1 } else { @skipped += 1 }
  is_logged
}

// It outlasts the barriers, since a planned changeover isn't forgotten when its stations leave.
pub type RestartLog { minutes: Map<Name, Minute> = Map() }

pub fn RestartLog.new() -> RestartLog { RestartLog {} }

pub fn RestartLog.add(edit self, name: Name, now: MonotonicTime, line: LogLine) {
  if @minutes.get(name) is some(minute) and now - minute.began >= 1m { @close(name) }
  if @minutes.get_or_insert(name, Minute { began: now }).count() { Log.line(line) }
}

// Logs how many of the changeover's restarts were left out, and starts it afresh.
pub fn RestartLog.close(edit self, name: Name) {
  if @minutes.swap_remove(name) is some(minute) and minute.skipped > 0 {
    // The log would put a long name in quotes, though every name is one harmless word.
    Log.line("skipped {system.unquoted_line(name)}: {minute.skipped} restarts")
  }
}
