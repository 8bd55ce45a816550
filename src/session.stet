// Serves a station from its JOIN to the end of its connection.
//
// There's no queue of notices. The station is told what its barrier wants now, whenever that
// differs from what it was last told, so one that reads slowly skips the rounds that it missed.
//
// Each of a barrier's sessions wakes at its deadlines, so one that's stuck in a write can't keep
// the others waiting.
import net
import server/config
import server/listener
import ./barrier { Station }
import ./changeover { Name }
import ./changeover_log
import ./floor { Floor, Member }
import ./ledger
import ./protocol
import ./saver

pub fn serve_station(
  edit connection: listener.Connection,
  name: Name,
  station: Station,
  is_planned_only: Bool,
) {
  // A station joins only its own changeover, and only if that has no outcome.
  claim before floor.join(joined, seated, _, _) {
    joined == name and seated == station and last ledger.find(name) returned none
  }

  // However this ends, no old connection is left speaking for the station: the barrier hears of the
  // JOIN, unless the changeover is over, or can't have begun, or the station has no seat in it.
  claim floor.join called
    or (last ledger.find(name) returned some(_))
    or refuse_unplanned called
    or (last floor.find(name) returned found and found?.seat(station) is none)

  // The only outcome that it's told of is the one that's on disk for its changeover.
  claim before protocol.announcement(outcome) { last ledger.find(name) returned some(outcome) }

  // Its barrier is only given the plan that's on disk for its changeover.
  claim before floor.join(_, _, plan, _) { last ledger.find_plan(name) returned plan }
  claim before floor.replan(planned, plan) {
    planned == name and last ledger.find_plan(name) returned some(plan)
  }

  // With --planned-only, no station is seated without a plan, so no barrier starts without one.
  claim before floor.join(_, _, plan, _) { plan is not none or not is_planned_only }

  // Only that option refuses a station, and never one that has a plan or an outcome to learn of.
  claim before refuse_unplanned(_, _, _) {
    is_planned_only
      and (last ledger.find(name) returned none)
      and (last ledger.find_plan(name) returned none)
  }

  // An outcome that's saved between the two lookups can't hide behind the plan that it closed.
  claim before refuse_unplanned(_, _, _) {
    after ledger.find_plan(_) returned _ { ledger.find(name) returned none }
  }

  // A refused JOIN changes no barrier and saves nothing.
  claim refuse_unplanned never called
    or (floor.join never called and floor.replan never called and floor.apply_timeouts never called)
  claim if succeeds {
    refuse_unplanned never called or (Floor.put never called and Floor.remove never called)
  }

  claim never uses saver.Jobs

  // It's asked, or counts as caught up, only if the system has just said that nothing is waiting.
  claim before Member.ask(_, _) { last Net.peek returned :quiet }
  claim before Member.catch_up(_, _) { last Net.peek returned :quiet }

  timeouts = floor.timeouts()

  // Nothing waits between these and the join, so a barrier that was cleared away doesn't come back.
  open_plan = ledger.find_plan(name)
  if ledger.find(name) is some(outcome) {
    return connection.send(protocol.welcome(timeouts) + protocol.announcement(outcome))
  }

  // A plan stays open until its changeover has an outcome, so this needn't be checked again.
  if is_planned_only and open_plan is none {
    return refuse_unplanned(edit connection, name, station)
  }

  // Outcomes are kept forever. Once they fill the memory, the old ones can still be asked for, and
  // a station can still take its own place, which adds nothing.
  if floor.find(name)?.seat(station) is none and not config.has_memory_for_growth() {
    fail listener.EndReason.full
  }

  var heard_at = Clock.monotonic()
  member = floor.join(name, station, open_plan, heard_at)
  connection.idle_timeout = forever  // From here on, the barrier's timeouts apply.
  connection.send(protocol.welcome(timeouts))

  var last_prompt = ""
  loop {
    connection.mark_idle()
    if ledger.find(name) is some(outcome) { return connection.send(protocol.announcement(outcome)) }

    if listener.is_draining() { fail listener.EndReason.draining }
    barrier = member.barrier() else {
      was_silent = Clock.monotonic() - heard_at >= timeouts.silence
      return connection.send(protocol.goodbye(if was_silent { :silent } else { :replaced }))
    }

    // The task that saves a plan passes it on, but it may be stopped first if memory is short.
    if barrier.phase is not :decided
        and ledger.find_plan(name) is some(plan)
        and barrier.plan != plan {
      floor.replan(name, plan)
      continue
    }

    time_left = barrier.next_deadline() - Clock.monotonic()
    if time_left <= 0s {
      floor.apply_timeouts(name, Clock.monotonic())
      continue
    }

    prompt = protocol.prompt(barrier, station)
    if prompt != last_prompt {
      connection.send(prompt)
      last_prompt = prompt
      continue
    }

    // A CONFIRM that's here already can't be an answer to VERIFY. Nothing waits between this and
    // sending that, the next time around.
    if member.must_be_asked(barrier) and not has_unread_input(connection) {
      member.ask(Clock.monotonic())
      continue
    }

    // Nothing waits between looking at the barrier, at the connection and telling the barrier.
    if member.must_catch_up(barrier) and not has_unread_input(connection) {
      member.catch_up(Clock.monotonic())
      continue
    }

    line = next_line(edit connection, member, prompt, time_left) else continue
    message = protocol.parse_message(line) else return connection.send(protocol.goodbye(:bad_line))

    // If it has lost its seat, the top of the loop says why.
    now = Clock.monotonic()
    reply = protocol.reply_to_station(member.say(message, now)) else continue
    connection.send(reply)
    heard_at = now
  }
}

fn refuse_unplanned(edit connection: listener.Connection, name: Name, station: Station) {
  changeover_log.refused_as_unplanned(name, station)
  connection.send(protocol.goodbye(:unplanned))
}

// Returns the station's next line, or none if there may be something else to do first.
fn next_line(
  edit connection: listener.Connection,
  member: Member,
  prompt: Str,
  timeout: Duration,
) -> List<u8>? {
  event = connection.wait_for_more_input_or(
    floor.changes_to(member.name),
    timeout,
    () => member.barrier().map(barrier => protocol.prompt(barrier, member.station)) != prompt,
  )
  if event is not :input or not holds_line(connection.buffered()) { return none }
  connection.read_line(protocol.max_line_size)
}

// Whether a line can be read from this without waiting: it has a whole one, or more than the
// longest line and its CR.
fn holds_line(input: [u8]) -> Bool { input.has('\n') or input.size > protocol.max_line_size + 1 }

// Whether a line, or the end of the connection, may have reached this machine and not been heard.
fn has_unread_input(connection: listener.Connection) -> Bool {
  holds_line(connection.buffered()) or Net.peek(connection.socket) is not :quiet
}
