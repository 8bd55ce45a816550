// Handles a connection until it joins a changeover or ends.
import net
import server/listener
import ./commits
import ./protocol
import ./session

pub const options: listener.Options = listener.Options {
  files_per_connection: 0,
  request_read_timeout: 30s,
  shutdown_timeout: 4s,
}

pub fn handle_connection(edit connection: listener.Connection) {
  loop {
    connection.mark_idle()  // A shutdown doesn't wait for a connection that is between requests.
    line = connection.read_line(protocol.max_line_size)

    // The client may be speaking some other protocol, so its later lines mustn't run as requests.
    request = protocol.parse_request(line) else return connection.send(protocol.bad_line)
    match request {
      :join(name, station) => return session.serve_station(edit connection, name, station)
      :status_of(name) => {
        phase = if commits.find(name) is none { "idle" } else { "committed" }
        connection.send("OK 1\n{name} {phase}\n")
      }
    }
  }
}

// The listener calls this whenever a connection ends, unless handle_connection returned normally.
pub fn send_goodbye(socket: net.Conn, reason: listener.EndReason) {
  goodbye: Str = match reason {
    :full => "BYE full\n"
    :idle => protocol.silent
    :draining => "BYE shutdown\n"
    :too_long => protocol.bad_line
    :stopped(_) | :closed | :aborted => return
  }

  _ = Net.write(socket, goodbye)
}
