// A server that holds a molding machine's tool, material and temperature stations at a barrier
// until all three have verified a changeover. README.md describes the protocol.
import cli
import net
import semaphore { Semaphore }
import system
import tasks
import server/listener
import server/mailbox
import server/saved_state
import ./barrier { Timeouts }
import ./decisions
import ./floor { Floor }
import ./ledger { database }
import ./planner
import ./protocol
import ./recorder
import ./saver
import ./session
import ./talk

// Each function below is reached only through those listed for it, so that no new caller can
// bypass their claims.

// The ledger changes in just three ways, each of which is a job on the store's thread.
claim never uses saved_state.Database.change except [
  ledger.write_commit,
  ledger.write_order,
  ledger.write_marker,
]

claim never uses ledger.write_commit except [saver.commit_with_reserve]
claim never uses saver.commit_with_reserve except [saver.do_job]
claim never uses ledger.write_order except [saver.do_job]
claim never uses ledger.write_marker except [saver.do_job]
claim never uses saver.do_job except [saver.do_and_report]
claim never uses saver.do_and_report except [saver.run]
claim never uses saver.save_commit except [recorder.record]

// Only the recorder uses up a Decision, and only that can undo a decided round.
claim never uses decisions.finish except [recorder.record]
claim never uses decisions.give_up except [recorder.record]
claim never uses floor.reopen except [decisions.give_up]
claim never uses barrier.Barrier.reopen except [floor.reopen]

// A barrier is changed or cleared away only by these, and only that changes the queue of decisions.
claim never uses Floor.put except [floor.update, floor.join]
claim never uses Floor.remove except [decisions.finish, floor.cancel]
claim never uses floor.cancel except [planner.carry_out]
claim never uses floor.replan except [planner.carry_out, session.pass_on_plan]
claim never uses decisions.barrier_changed except [Floor.put]
claim never uses decisions.forget except [Floor.put, Floor.remove]

// Only a station's own session seats it, vouches for its connection or tells it of an outcome.
claim never uses floor.join except [session.serve_station]
claim never uses floor.Member.ask except [session.report_quiet]
claim never uses barrier.Barrier.ask except [floor.Member.ask]
claim never uses floor.Member.catch_up except [session.report_quiet]
claim never uses barrier.Barrier.catch_up except [floor.Member.catch_up]
claim never uses protocol.announcement except [session.serve_station]

// The option reaches every JOIN.
claim before run_listener(_, is_planned_only) {
  any cli.read<Options>(_, _, _, _, _) returned options { is_planned_only == options.planned_only }
}

// Only a listing looks at every barrier or plan, and it waits for its turn.
claim never uses floor.all_barriers except [talk.send_listing]
claim never uses ledger.all_plans except [talk.send_listing]

type Timeout = Duration where it >= 1ms, "must be at least 1ms"

// Coordinates the stations of molding machines through their mold changes.
data Options is cli.Cli {
  listen: net.Address,             // where stations and operators connect
  data: cli.File?,                 // the folder that holds what's saved (data by default)
  silence_timeout: Timeout = 15s,  // how long a station may send nothing
  verify_timeout: Timeout = 30s,   // how long the stations have to confirm, once asked
  planned_only: Bool,              // refuse a station whose changeover has no plan
}

fn run_listener(address: net.Address, is_planned_only: Bool) {
  claim before session.serve_station(_, _, _, is_passed) { is_passed == is_planned_only }

  // Any call of the store may wait for the disk, and hold up its whole thread meanwhile.
  claim never uses saved_state.Store

  has_listened = listener.serve(
    address.host,
    address.port,
    talk.options,
    port => Console.line("listening on {address.line_with_port(port)}"),
    connection => talk.handle_connection(edit connection, is_planned_only),
    talk.send_goodbye,
    background: recorder.run,
  )
  if not has_listened { tasks.quit(1) }
}

// README.md has the exit codes.
fn main() {
  system.private_file_modes()  // so that this machine's other users can't read what it saves
  options = cli.read<Options>("mold-barrier")
  data: Path = options.data?.path() else "data"
  timeouts = Timeouts { silence: options.silence_timeout, verify: options.verify_timeout }
  with saved_state.Store = database.open_in(data, saved_state.Options {}),
      ledger.Saved = ledger.snapshot(),
      saver.Jobs = mailbox.new(),
      Floor = floor.new(timeouts),
      talk.ListingTurn = Semaphore.new(1) {
    saver.run_beside(() => run_listener(options.listen, options.planned_only))
  }
}
