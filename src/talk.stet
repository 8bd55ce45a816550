// Handles a connection until it joins a changeover or ends.
import net
import server/listener
import ./floor
import ./protocol
import ./session
import ./status

pub const options: listener.Options = listener.Options {
  max_connections: 10_000,  // This also bounds the length of a listing.
  files_per_connection: 0,
  request_read_timeout: 30s,
  shutdown_timeout: 4s,
}

pub fn handle_connection(edit connection: listener.Connection) {
  loop {
    connection.mark_idle()  // A shutdown doesn't wait for a connection that is between requests.
    line = connection.read_line(protocol.max_line_size)

    // The client may be speaking some other protocol, so its later lines mustn't run as requests.
    request = protocol.parse_request(line) else return connection.send(protocol.bad_line)
    match request {
      :join(name, station) => return session.serve_station(edit connection, name, station)
      :status => {
        connection.reserve_memory(floor.barrier_count() * status.memory_per_line)
        connection.send(status.of_all())
      }
      :status_of(name) => connection.send(status.of_one(name))
    }
  }
}

// The listener calls this whenever a connection ends, unless handle_connection returned normally.
pub fn send_goodbye(socket: net.Conn, reason: listener.EndReason) {
  goodbye: Str = match reason {
    :full => "BYE full\n"
    :idle => protocol.silent
    :draining => "BYE shutdown\n"
    :too_long => protocol.bad_line
    :stopped(_) | :closed | :aborted => return
  }

  _ = Net.write(socket, goodbye)
}
