// Serves a station from its JOIN to the end of its connection.
//
// There's no queue of notices. The station is told what its barrier wants now, whenever that
// differs from what it was last told, so one that reads slowly skips the rounds that it missed.
import server/listener
import ./barrier { Station }
import ./changeover { Name }
import ./commits
import ./floor { Member }
import ./protocol

pub fn serve_station(edit connection: listener.Connection, name: Name, station: Station) {
  // Nothing waits between this and the join, so a committed changeover never gets a new barrier.
  if commits.find(name) is some(commit) {
    return connection.send("OK\n{protocol.announcement(commit)}")
  }

  member = floor.join(name, station)
  connection.idle_timeout = forever
  connection.send("OK\n")

  var last_prompt = ""
  loop {
    connection.mark_idle()
    if commits.find(name) is some(commit) { return connection.send(protocol.announcement(commit)) }
    if listener.is_draining() { fail listener.EndReason.draining }
    barrier = member.barrier() else return connection.send("BYE replaced\n")

    prompt = protocol.prompt(barrier)
    if prompt != last_prompt {
      connection.send(prompt)
      last_prompt = prompt
      continue
    }

    line = next_line(edit connection, member, prompt) else continue
    message = protocol.parse_message(line) else return connection.send(protocol.bad_line)
    match member.say(message) {
      :ok => connection.send("OK\n")
      :stale => connection.send("ERR stale\n")
      :early => connection.send("ERR early\n")
      :too_late => connection.send("ERR too_late\n")
      :unseated => {}  // The top of the loop says why.
    }
  }
}

// Returns the station's next line, or none if there may be something else to do first.
fn next_line(edit connection: listener.Connection, member: Member, prompt: Str) -> List<u8>? {
  has_news = connection.wait_for_more_input_or(
    floor.changes_to(member.name),
    forever,
    () => member.barrier().map(protocol.prompt) != prompt,
  ) is not :input
  if has_news { return none }

  // Only read what won't wait: a whole line, or more than the longest line and its CR.
  input = connection.buffered()
  if not input.has('\n') and input.size <= protocol.max_line_size + 1 { return none }
  connection.read_line(protocol.max_line_size)
}
