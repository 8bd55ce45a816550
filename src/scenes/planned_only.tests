// Insisting on plans, with --planned-only.
import runtime
import tasks
import server/scenarios { checkpoint, close, kill, set_disk_fault, start, wait, write_bytes }
import ./steps {
  after, all_but_one_confirm, all_missing, expect_round, job, job_plan, job_readings, job_setup,
  job_wants, join, join_all, last_confirm, nearly_confirm_job, operator, planned_only, receive,
  restart, round_in, run_second_server, send, send_later, start_with, stations, welcome,
  with_server, without_shutdown,
}

with scenarios

// The JOIN, and anything after it in the same write, gets just the refusal and one line of log.
fn expect_unplanned(name: Str, station: Str, more: Str = "") {
  since = checkpoint()
  reply = write_bytes("refused", "JOIN {name} {station}\n{more}", 200ms)
  expect reply.bytes().utf8_lossy() == "BYE unplanned\n" and reply.is_closed()
  expect since.log_lines() == ["refused {name} {station}: unplanned"]
  close("refused")
}

test "with --planned-only, a mistyped order is refused, and the planned one goes on to commit" {
  with_server(planned_only, () => {
    expect operator("PLAN p7/1044 p7 M-88 PP-H350 225-235") == "OK\n"
    expect_unplanned("p7/1404", "tool")
    expect operator("STATUS p7/1404") == "OK 1\np7/1404 idle {all_missing}\n"
    expect operator("STATUS") == "OK 1\np7/1044 idle {all_missing} {job_setup} readings=?,?,?\n"

    replies = stations[..2].map(station => join("p7/1044", station))
    round = round_in(replies[0])
    expect replies == job_wants[..2].map(want => "{welcome}WANT {want}\nROUND {round}\n")
    expect send("p7/1044 tool", "READY {round} M-88") == "OK\n"
    expect send("p7/1044 material", "READY {round} PP-H350") == "OK\n"
    expect_unplanned("P7/1044", "temperature")
    for station in stations[..2] { expect receive("p7/1044 {station}") == "" }
    status = operator("STATUS p7/1044")
    expect status.contains(" waiting_for=temperature ") and status.contains(" round={round} ")

    expect join("p7/1044", "temperature") == "{welcome}WANT 225-235\nROUND {round}\n"
    expect send("p7/1044 temperature", "READY {round} 230") == "OK\nVERIFY {round}\n"
    for station in stations[..2] { expect receive("p7/1044 {station}") == "VERIFY {round}\n" }
    expect send("p7/1044 tool", "CONFIRM {round} M-88") == "OK\n"
    expect send("p7/1044 material", "CONFIRM {round} PP-H350") == "OK\n"
    _ = last_confirm("p7/1044", round, job_readings)
  })
}

test "a refused name can be joined once it's planned, and after a restart too" {
  with_server(planned_only, () => {
    expect_unplanned("p10/7", "material")
    expect operator("PLAN p10/7 p10 M-1 ABS 240-250") == "OK\n"
    for connection in ["before", "after"] {
      reply = send(connection, "JOIN p10/7 material")
      expect reply == "{welcome}WANT ABS\nROUND {round_in(reply)}\n"
      kill()
      start([])
    }

    expect_unplanned("p10/8", "material")
  })
}

test "a malformed JOIN is still a bad line, and nothing after a refused one is run" {
  with_server(planned_only, () => {
    since = checkpoint()
    expect send("stranger", "JOIN p7/1404 oven") == "BYE bad_line\n"
    expect since.log_lines().is_empty()

    expect_unplanned("p11/1", "tool", "PLAN p11/1 p11 M-2 PA6 260-280\n")
    expect operator("CANCEL p11/1") == "ERR unplanned\n"
  })
}

test "a refusal is logged in the same form, however long the name" {
  with_server(
    planned_only,
    () => expect_unplanned("n".repeat(each(1, 63, 64, 128)), each(stations)),
  )
}

test "--planned-only takes no value, and isn't saved" {
  with_server(planned_only, () => {
    expect run_second_server("--planned-only={each("true", "false")}") == 2
    expect operator(job_plan) == "OK\n"
    expect_unplanned("p7/1404", "tool")

    start_with([])
    round = join_all("p7/1404")
    all_but_one_confirm("p7/1404", round)
    _ = last_confirm("p7/1404", round)
  })
}

test "with --planned-only, a station still learns an outcome, even of a changeover with no plan" {
  with_server(() => {
    unplanned_round = join_all("m1")
    all_but_one_confirm("m1", unplanned_round)
    unplanned_commit = last_confirm("m1", unplanned_round)
    _ = join_all("unfinished")

    start_with(planned_only)
    planned_commit = last_confirm(job, nearly_confirm_job(), job_readings)
    for line in ["PLAN dropped p8 M R 1-2", "CANCEL dropped"] { expect operator(line) == "OK\n" }

    since = checkpoint()
    expect send("first", "JOIN m1 tool") == "{welcome}{unplanned_commit}"
    expect send("second", "JOIN {job} tool") == "{welcome}{planned_commit}"
    expect send("third", "JOIN dropped tool").starts_with("{welcome}CANCELLED ")
    expect since.log_lines().is_empty()
    expect_unplanned("unfinished", "tool")
  })
}

test "once memory is full, a JOIN with no plan is still told that it's unplanned" {
  with_server(planned_only, () => {
    expect operator(job_plan) == "OK\n"
    runtime.simulate_memory_shortage(true)
    expect_unplanned("p7/1024", "tool")
    expect join(job, "tool") == "BYE full\n"
  })
}

test "a plan lets no station in until it's on disk, or if it can't be saved" {
  with_server(planned_only, () => {
    is_saved = each(true, false)
    set_disk_fault(if is_saved { :slow(2s) } else { :error })
    expect operator(job_plan) == ""
    expect send("early", "JOIN {job} tool") == "BYE unplanned\n"

    set_disk_fault(:ok)
    wait(5s)
    expect receive("operator") == if is_saved { "OK\n" } else { "ERR not_saved\n" }
    if is_saved { _ = join_all(job, job_wants) } else { expect_unplanned(job, "tool") }
  })
}

test "whatever fails as stations race their plan, each is refused or held to a plan that lasts" {
  set_time_limit(120s)
  with_server(planned_only, () => {
    delays = [0s, 5ms, 1s]
    (answer, replies) = simulate(
      () => tasks.all(
        () => without_shutdown(send_later(0s, "operator", job_plan)),
        () => tasks.map_index(
          3,
          i => without_shutdown(send_later(delays[i], stations[i], "JOIN {job} {stations[i]}")),
        ),
      )
    )
    restart(:power_loss)
    has_plan = operator("STATUS {job}").contains(job_setup)
    if answer == "OK\n" { expect has_plan }
    for i, reply in replies {
      // A fault may end the connection before the first reply, or just after it.
      if reply.strip_prefix(welcome) is some(notices) {
        expect has_plan and (notices == "" or notices.starts_with("WANT {job_wants[i]}\nROUND "))
      } else {
        expect ["BYE unplanned\n", ""].has(reply)
      }
    }
  })
}

test "a station that joins as its plan is closed learns the outcome, and is never refused" {
  with_server(planned_only, () => {
    round = nearly_confirm_job()
    (sender, line, outcome) = each(
      ("operator", "CANCEL {job}", "CANCELLED "),
      ("{job} temperature", "CONFIRM {round} 230", "COMMITTED {round} "),
    )
    set_disk_fault(:slow(300ms))
    delay = each(100ms, 300ms, 1s)
    (_, reply) = simulate(
      only: [],
      () => tasks.all(
        () => send_later(0s, sender, line),
        () => send_later(delay, "again", "JOIN {job} tool"),
      ),
    )
    expect reply.starts_with(welcome) and reply.lines().last()?.starts_with(outcome) == true
  })
}

test "with --planned-only, a round whose commit wasn't saved starts over with its plan" {
  with_server(planned_only, () => {
    first = nearly_confirm_job()
    set_disk_fault(each(scenarios.DiskFault.full, :error))
    expect send("{job} temperature", "CONFIRM {first} 230") == "OK\n"
    set_disk_fault(:ok)
    wait(3s)
    expect_round(job, job_wants, "{after(first)} not_saved tool,material,temperature")
    expect send("{job} tool", "READY {after(first)}") == "ERR mismatch\n"
  })
}
