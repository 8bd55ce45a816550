// Serves a station from its JOIN to the end of its connection.
//
// There's no queue of notices. The station is told what its barrier wants now, whenever that
// differs from what it was last told, so one that reads slowly skips the rounds that it missed.
//
// Each of a barrier's sessions wakes at its deadlines, so one that's stuck in a write can't keep
// the others waiting.
import net
import server/listener
import ./admission
import ./barrier { Barrier, Station }
import ./changeover { Name }
import ./changeover_log
import ./floor { Floor, Member }
import ./ledger
import ./plan { Plan }
import ./protocol
import ./saver

pub fn serve_station(
  edit connection: listener.Connection,
  name: Name,
  station: Station,
  is_planned_only: Bool,
) {
  // The JOIN is decided once, and the station takes its own seat exactly if it was let in.
  claim admission.decide(name, station, is_planned_only) called and admission.decide.calls.size == 1
  claim take_seat called or admission.decide never returned :let_in(_)
  claim before take_seat(_, joined, seated, plan) {
    joined == name and seated == station and admission.decide returned :let_in(plan)
  }

  // The only outcome that it's told of, now or later, is the one that's on disk for its changeover.
  claim before protocol.announcement(outcome) { last ledger.find(name) returned some(outcome) }

  // It's refused as unplanned only if that was decided.
  claim before refuse_unplanned(_, _, _) { admission.decide returned :unplanned }

  // A JOIN that isn't let in changes no barrier, and no station removes one or saves anything.
  claim never uses Floor.put except [take_seat]
  claim never uses Floor.remove
  claim never uses saver.Jobs

  // Nothing waits between this and the join, so a barrier that was cleared away doesn't come back.
  match admission.decide(name, station, is_planned_only) {
    :let_in(plan) => take_seat(edit connection, name, station, plan)
    :over(outcome) => {
      connection.send(protocol.welcome(floor.timeouts()) + protocol.announcement(outcome))
    }
    :unplanned => refuse_unplanned(edit connection, name, station)
    :full => fail listener.EndReason.full
  }
}

fn refuse_unplanned(edit connection: listener.Connection, name: Name, station: Station) {
  changeover_log.refused_as_unplanned(name, station)
  connection.send(protocol.goodbye(:unplanned))
}

fn take_seat(edit connection: listener.Connection, name: Name, station: Station, plan: Plan?) {
  // However this ends, the barrier hears of the JOIN, so no old connection speaks for the station.
  claim floor.join called
  claim before floor.join(joined, seated, given, _) {
    joined == name and seated == station and given == plan
  }

  now = Clock.monotonic()
  member = floor.join(name, station, plan, now)
  connection.idle_timeout = forever  // From here on, the barrier's timeouts apply.
  connection.send(protocol.welcome(floor.timeouts()))
  serve_member(edit connection, member, now)
}

// Each time around, this does the first thing that's due, and then looks at the barrier afresh.
fn serve_member(edit connection: listener.Connection, member: Member, joined_at: MonotonicTime) {
  var heard_at = joined_at, last_prompt = ""
  loop {
    connection.mark_idle()
    if ledger.find(member.name) is some(outcome) {
      return connection.send(protocol.announcement(outcome))
    }

    if listener.is_draining() { fail listener.EndReason.draining }
    barrier = member.barrier() else return connection.send(goodbye_to_unseated(heard_at))
    if pass_on_plan(member, barrier) { continue }

    time_left = barrier.next_deadline() - Clock.monotonic()
    if time_left <= 0s {
      floor.apply_timeouts(member.name, Clock.monotonic())
      continue
    }

    prompt = protocol.prompt(barrier, member.station)
    if prompt != last_prompt {
      connection.send(prompt)
      last_prompt = prompt
      continue
    }

    if report_quiet(connection, member, barrier) { continue }

    line = next_line(edit connection, member, prompt, time_left) else continue
    message = protocol.parse_message(line) else return connection.send(protocol.goodbye(:bad_line))

    // If it has lost its seat, the top of the loop says why.
    now = Clock.monotonic()
    reply = protocol.reply_to_station(member.say(message, now)) else continue
    connection.send(reply)
    heard_at = now
  }
}

fn goodbye_to_unseated(heard_at: MonotonicTime) -> Str {
  was_silent = Clock.monotonic() - heard_at >= floor.timeouts().silence
  protocol.goodbye(if was_silent { :silent } else { :replaced })
}

// Gives the barrier a plan that it has missed, and returns whether there was one. The task that
// saves a plan passes it on, but it may be stopped first if memory is short.
fn pass_on_plan(member: Member, barrier: Barrier) -> Bool {
  // A barrier is only given the plan that's on disk for its changeover.
  claim before floor.replan(planned, plan) {
    planned == member.name and last ledger.find_plan(member.name) returned some(plan)
  }

  if barrier.phase is :decided { return false }
  plan = ledger.find_plan(member.name) else return false
  if barrier.plan == plan { return false }
  floor.replan(member.name, plan)
  true
}

// Tells the barrier that the connection has nothing unread, if it's waiting to hear that, and
// returns whether it did. Nothing waits between looking at the barrier and telling it.
fn report_quiet(connection: listener.Connection, member: Member, barrier: Barrier) -> Bool {
  // It's asked, or counts as caught up, only if the system has just said that nothing is waiting.
  claim before Member.ask(_, _) { last Net.peek returned :quiet }
  claim before Member.catch_up(_, _) { last Net.peek returned :quiet }

  // A CONFIRM that's here already can't be an answer to VERIFY. Nothing waits between this and
  // sending that, the next time around the caller's loop.
  if member.must_be_asked(barrier) and not has_unread_input(connection) {
    member.ask(Clock.monotonic())
    return true
  }

  if member.must_catch_up(barrier) and not has_unread_input(connection) {
    member.catch_up(Clock.monotonic())
    return true
  }

  false
}

// Returns the station's next line, or none if there may be something else to do first.
fn next_line(
  edit connection: listener.Connection,
  member: Member,
  prompt: Str,
  timeout: Duration,
) -> List<u8>? {
  event = connection.wait_for_more_input_or(
    floor.changes_to(member.name),
    timeout,
    () => member.barrier().map(barrier => protocol.prompt(barrier, member.station)) != prompt,
  )
  if event is not :input or not holds_line(connection.buffered()) { return none }
  connection.read_line(protocol.max_line_size)
}

// Whether a line can be read from this without waiting: it has a whole one, or more than the
// longest line and its CR.
fn holds_line(input: [u8]) -> Bool { input.has('\n') or input.size > protocol.max_line_size + 1 }

// Whether a line, or the end of the connection, may have reached this machine and not been heard.
fn has_unread_input(connection: listener.Connection) -> Bool {
  holds_line(connection.buffered()) or Net.peek(connection.socket) is not :quiet
}
