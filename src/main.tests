// The scene that needs main's private parts. The others are in scenes/.
import tasks
import server/scenarios { wait }
import ./scenes/steps {
  after, expect_goodbye, expect_round, job, listen, nearly_confirm_job, new_plan, new_wants,
  operator, send, stations,
}

with scenarios

// After five seconds, this saves an order and tells the barrier nothing, as if the operator's task
// had been stopped for lack of memory.
fn main_that_loses(order_line: Str) -> u8 {
  options = cli.read<Options>("mold-barrier")
  :order(name, order) = protocol.parse_request(order_line) else panic("not an order")
  with saved_state.Store = database.open_in("data"),
      ledger.Saved = ledger.snapshot(),
      saver.Jobs = mailbox.new(),
      Floor = floor.new(Timeouts { silence: 15s, verify: 30s }),
      talk.ListingTurn = Semaphore.new(1) {
    saver.run_beside(() => {
      _ = tasks.all(
        () => run_listener(options.listen, options.planned_only),
        () => {
          _ = tasks.sleep(5s)
          _ = saver.save_order(name, order, :has_room) catch _ { panic("it wasn't saved") }
        },
      )
    })
  }

  0
}

test "stations learn of a saved order by their next line, even if the operator's task was stopped" {
  order = each(new_plan, "CANCEL {job}")
  scenarios.run(() => main_that_loses(order), settings: [listen], () => {
    round = nearly_confirm_job()
    wait(5s)
    heard = send("{job} temperature", each("PING", "CONFIRM {round} 230"))
    if order == new_plan {
      expect heard == "OK\nWANT 225-235\nROUND {after(round)} replanned operator\n"
      expect_round(job, new_wants[..2], "{after(round)} replanned operator")
    } else {
      notice = heard.trim_prefix("OK\n")
      expect notice.starts_with("CANCELLED ")
      for station in stations[..2] { expect_goodbye("{job} {station}", notice) }
      expect operator("STATUS") == "OK 0\n"
    }
  })
}
