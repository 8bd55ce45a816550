// Handles a connection until it joins a changeover or ends.
import net
import semaphore { Semaphore }
import tasks
import server/config
import server/listener
import ./planner
import ./protocol
import ./session
import ./status

pub const options: listener.Options = listener.Options {
  max_connections: 10_000,  // With the limit on plans, this bounds the length of a listing.
  files_per_connection: 0,
  request_read_timeout: 30s,
  shutdown_timeout: 4s,
}

// The right to make a listing, which one connection has at a time.
pub shared port ListingTurn = Semaphore

pub fn handle_connection(edit connection: listener.Connection, is_planned_only: Bool) {
  loop {
    connection.mark_idle()  // A shutdown doesn't wait for a connection that is between requests.
    line = connection.read_line(protocol.max_line_size)

    // The client may be speaking some other protocol, so its later lines mustn't run as requests.
    request = protocol.parse_request(line) else return connection.send(protocol.goodbye(:bad_line))
    match request {
      :join(name, station) => {
        return session.serve_station(edit connection, name, station, is_planned_only)
      }
      :status => send_listing(edit connection)
      :status_of(name) => connection.send(status.of_one(name))
      :order(name, order) => {
        connection.flush()  // Earlier replies needn't wait for the disk.
        connection.send(protocol.reply_to_order(planner.carry_out(name, order)))
      }
    }
  }
}

// A listing takes time for every changeover. So operators take turns, and the stations are heard
// between turns, or a crowd of operators could make them look silent.
fn send_listing(edit connection: listener.Connection) {
  connection.flush()
  var listing = start_listing()
  while not listing.is_done {
    part = in_turn(0s, () => listing.next_part())

    // The turn is over, so an operator that reads slowly holds up nobody.
    connection.send(part)
  }
}

fn start_listing() -> status.Listing {
  loop {
    started = in_turn(1ms, () => {
      if listener.is_draining() { fail listener.EndReason.draining }
      status.of_all()
    })

    if take started is some(listing) { return listing }

    // With room for a JOIN, only other listings can be in the way, and those come to an end.
    if not config.has_memory_for_growth() { fail listener.EndReason.full }
    _ = tasks.sleep(50ms)
  }
}

fn in_turn<R: Owned>(pause: Duration, work: fn() -> R fails listener.EndReason) -> R {
  semaphore.with_permit(ListingTurn, () => {
    _ = tasks.sleep(pause)
    work()
  }) catch tasks.CancelReason(_) {
    fail listener.EndReason.draining
  }
}

// The listener calls this whenever a connection ends, unless handle_connection returned normally.
pub fn send_goodbye(socket: net.Conn, reason: listener.EndReason) {
  goodbye: protocol.Goodbye = match reason {
    :full => :full
    :idle => :silent
    :draining => :shutdown
    :too_long => :bad_line
    :stopped(_) | :closed | :aborted => return
  }

  _ = Net.write(socket, protocol.goodbye(goodbye))
}
