// These tests run the real main on a simulated network, disk and clock.
import net
import runtime
import tasks
import server/scenarios {
  checkpoint, close, kill, send_sigterm, set_disk_fault, start, wait, write_bytes,
  write_bytes_until,
}
import ./scenes/steps {
  Ending, after, all_but_one_confirm, all_missing, bare_socket, expect_goodbye, expect_round, job,
  job_plan, job_readings, job_setup, job_wants, join, join_all, last_confirm, listen,
  nearly_confirm_job, new_plan, new_setup, new_wants, operator, patient, patient_welcome, ping,
  planned_only, receive, restart, round_in, run_second_server, send, send_later, start_with,
  stations, welcome, with_server, withdraw_often, without_shutdown,
}

with scenarios

// ## The operator's view

test "a changeover that nobody has joined, or that everyone has left, is idle" {
  with_server(() => {
    idle = "OK 1\nm1 idle waiting_for=tool,material,temperature\n"
    expect send("operator", "STATUS m1") == idle
    _ = join_all("m1")
    wait(16s)
    expect send("operator", "STATUS m1") == idle
    expect send("operator", "STATUS") == "OK 0\n"
  })
}

test "the listing says who is holding up each changeover, and for how long" {
  with_server(() => {
    verifying = join_all("m2")
    all_but_one_confirm("m2", verifying)
    gathering = after(round_in(join("m1", "tool")))
    _ = send("m1 material", "JOIN m1 material\nWITHDRAW\nREADY {gathering}")
    wait(5s)
    ping("m2", ["tool"])

    expect send("operator", "STATUS").lines() == [
      "OK 2",
      "m1 gathering waiting_for=tool,temperature waited=5s round={gathering} tool=joined:5s "
        + "material=ready:5s temperature=absent last_restart=withdrew:material",
      "m2 verifying waiting_for=temperature waited=5s round={verifying} tool=confirmed:0s "
        + "material=confirmed:5s temperature=ready:5s",
    ]
  })
}

test "an operator that stops reading doesn't hold up another's listing" {
  with_server(() => {
    _ = join("m1", "tool")
    stalled = bare_socket()
    stalled.add("STATUS\n".repeat(2000))
    wait(5s)
    expect send("operator", "STATUS").starts_with("OK 1\nm1 gathering ")
    _ = stalled.next()
  })
}

test "a changeover waits for the disk, and once committed it leaves the listing" {
  with_server(() => {
    round = join_all("m1")
    all_but_one_confirm("m1", round)
    set_disk_fault(:slow(1s))
    expect send("m1 temperature", "CONFIRM {round}") == "OK\n"
    expect send("operator", "STATUS m1").starts_with("OK 1\nm1 saving waiting_for=disk ")

    wait(2s)
    time = receive("m1 tool").trim_prefix("COMMITTED {round} ")
    expect send("operator", "STATUS m1") == "OK 1\nm1 committed round={round} at={time}"
    expect send("operator", "STATUS") == "OK 0\n"
  })
}

// ## Plans

test "a plan outlasts the server, is listed as idle, and keeps its machine busy" {
  with_server(() => {
    expect operator(job_plan) == "OK\n"
    restart(each(Ending.all))
    expect operator(each("STATUS", "STATUS {job}"))
      == "OK 1\n{job} idle {all_missing} {job_setup} readings=?,?,?\n"
    expect operator("PLAN p7/1043 p7 M-90 ABS 240-250") == "ERR busy {job}\n"
    expect operator("PLAN p8/1 p8 M-1 ABS 250-240") == "BYE bad_line\n"
  })
}

test "a planned changeover goes through mismatches and a new plan to its commit" {
  with_server(() => {
    expect operator(job_plan) == "OK\n"
    first = join_all(job, job_wants)
    expect send("{job} tool", "READY {first} M-88") == "OK\n"
    expect send("{job} material", "READY {first}") == "ERR mismatch\n"
    expect send("{job} material", "READY {first} ABS") == "ERR mismatch\n"
    expect send("{job} temperature", "READY {first} 224") == "ERR mismatch\n"
    expect operator("STATUS").contains(" waiting_for=material,temperature ")
    expect operator("STATUS").ends_with(" {job_setup} readings=M-88,ABS,224\n")

    all_but_one_confirm(job, first, ["M-88", "PP-H350", "225"])
    second = after(first)
    expect send("{job} temperature", "CONFIRM {first} 236")
      == "ERR mismatch\nWANT 225-235\nROUND {second} mismatch temperature\n"
    expect_round(job, job_wants[..2], "{second} mismatch temperature")
    expect send("{job} temperature", "CONFIRM {first} 230") == "ERR stale\n"
    expect operator("STATUS").ends_with(" readings=M-88,PP-H350,236\n")

    expect operator(job_plan) == "OK\n"
    for station in stations { expect receive("{job} {station}") == "" }
    expect operator("PLAN {job} p7 M-88 PP-H350 230-240") == "OK\n"
    third = after(second)
    expect_round(job, ["M-88", "PP-H350", "230-240"], "{third} replanned operator")
    expect operator("STATUS").contains(" last_restart=replanned:operator machine=p7 ")

    all_but_one_confirm(job, third, ["M-88", "PP-H350", "236"])
    announcement = last_confirm(job, third, ["M-88", "PP-H350", "240"])
    time = announcement.trim_prefix("COMMITTED {third} ").trim()
    for _ in 0..2 {
      expect operator("STATUS {job}")
        == "OK 1\n{job} committed round={third} at={time} machine=p7 "
          + "mold=M-88 resin=PP-H350 heat=230-240 readings=M-88,PP-H350,240\n"
      for line in [job_plan, "CANCEL {job}"] { expect operator(line) == "ERR committed\n" }
      restart(:power_loss)
    }

    expect operator("PLAN p7/1043 p7 M-90 ABS 240-250") == "OK\n"
  })
}

test "a first plan restarts a round that had none" {
  with_server(() => {
    round = join_all("p9/1")
    expect send("p9/1 tool", "READY {round} M-88") == "ERR unplanned\n"
    expect operator("CANCEL p9/1") == "ERR unplanned\n"
    all_but_one_confirm("p9/1", round)
    expect operator("PLAN p9/1 p9 M-5 PA6 260-280") == "OK\n"
    expect_round("p9/1", ["M-5", "PA6", "260-280"], "{after(round)} replanned operator")
    expect send("p9/1 temperature", "CONFIRM {round}") == "ERR stale\n"
    expect operator("STATUS").ends_with(" readings=M-88,?,?\n")
  })
}

test "the listing has each changeover once, in order of name, with or without a plan" {
  with_server(() => {
    for name in ["m", "m-2", "m2"] { expect operator("PLAN {name} {name} M R 0-999") == "OK\n" }
    for name in ["m2", "m-1"] { _ = join(name, "tool") }
    expect operator("STATUS").lines().map(line => line.words().list()[..2].join(" "))
      == ["OK 4", "m idle", "m-1 gathering", "m-2 idle", "m2 gathering"]
  })
}

type Presence = planned | joined | both

// Repeating the pattern makes the listing up to 100 KB long.
test "a listing is each changeover's own status, in order, even with memory short" (
  pattern: [Presence; 5],
) {
  set_time_limit(120s)
  with_server(patient, () => {
    names = List.filled_by(each(5, 400), i => "{i}/".pad_end(128, 'x'))
    var sockets = List<net.Conn>()
    for i, name in names {
      socket = bare_socket()
      if pattern[i % 5] is not :joined { socket.add("PLAN {name} m{i} M R 1-2\n") }
      if pattern[i % 5] is not :planned { socket.add("JOIN {name} tool\n") }
      sockets.push(socket)
    }

    wait(5s)
    runtime.simulate_memory_shortage(each(false, true))
    each_alone =
      ask_at_length(names.sorted().map(name => "STATUS {name}\n").join(""), names.size * 2)
    expect ask_at_length("STATUS\n", names.size + 1)
      == ["OK {names.size}"] + each_alone.filter(line => line != "OK 1")
    expect sockets.size == names.size
  })
}

// Returns the lines that come within two seconds, without the words that count seconds.
fn ask_at_length(requests: Str, line_count: Int) -> List<Text> {
  reply = write_bytes_until(
    "operator",
    requests,
    2s,
    so_far => so_far.bytes().count(byte => byte == '\n') >= line_count,
  )
  reply.bytes()
    .utf8_lossy()
    .lines()
    .map(line => line.words().filter(word => not word.ends_with("s")).join(" "))
}

test "a plan's words may be as long as their limits, and any other form closes the connection" {
  with_server(() => {
    label = "x".repeat(32)
    expect operator("PLAN {"n".repeat(128)} {label} {label} {label} 999-999") == "OK\n"
    words = each(
      "m1 p7 M R",
      "m1 p7 M R 1-2 more",
      "m1 p7 M R 1-1000",
      "m=1 p7 M R 1-2",
      "m1 {label}x M R 1-2",
      "m1 p7 {label}x R 1-2",
      "m1 p7 M {label}x 1-2",
      "m1 p7 M,N R 1-2",
    )
    expect operator("PLAN {words}") == "BYE bad_line\n"
    _ = join("m1", "tool")
    expect send("m1 tool", job_plan) == "BYE bad_line\n"
  })
}

test "a cancellation is told to every station, now and later, and frees the machine" {
  with_server(() => {
    _ = nearly_confirm_job()
    expect operator("CANCEL {job}") == "OK\n"
    time = operator("STATUS {job}").words().get(4)?.strip_prefix("at=") else panic("no time")
    for station in stations { expect_goodbye("{job} {station}", "CANCELLED {time}\n") }

    for _ in 0..2 {
      reply = write_bytes("again", "JOIN {job} tool\n", 200ms)
      expect reply.bytes().utf8_lossy() == "{welcome}CANCELLED {time}\n" and reply.is_closed()
      expect operator("CANCEL {job}") == "OK\n"
      expect operator(job_plan) == "ERR cancelled\n"
      expect operator("STATUS") == "OK 0\n"
      expect operator("STATUS {job}")
        == "OK 1\n{job} cancelled at={time} {job_setup} readings=?,?,?\n"
      restart(:power_loss)
    }

    expect operator("PLAN p7/1043 p7 M-90 ABS 240-250") == "OK\n"
    expect operator(each("CANCEL", "CANCEL a b", "CANCEL a=b")) == "BYE bad_line\n"
  })
}

test "once memory is full, a plan can be repeated or cancelled, but not made or changed" {
  with_server(() => {
    expect operator(job_plan) == "OK\n"
    runtime.simulate_memory_shortage(true)
    for name in [job, "other"] { expect operator("PLAN {name} p8 M R 1-2") == "ERR full\n" }
    expect operator(job_plan) == "OK\n"
    expect operator("CANCEL {job}") == "OK\n"
    expect join(job, "tool").starts_with("{welcome}CANCELLED ")
  })
}

// ## Orders that race, or meet a bad disk

// The order is sent `lead` before the last CONFIRM. Returns whether the order won.
fn race_last_confirm(round: Str, order: Str, lead: Duration) -> Bool {
  (answer, confirmer) = tasks.all(
    () => send_later(max(0s - lead, 0s), "operator", order),
    () => send_later(max(lead, 0s), "{job} temperature", "CONFIRM {round} 230"),
  )
  heard = [receive("{job} tool"), receive("{job} material"), confirmer.trim_prefix("OK\n")]
  status = operator("STATUS {job}")
  if answer == "ERR committed\n" {
    expect heard.all(text => text == heard[0]) and heard[0].starts_with("COMMITTED {round} ")
    expect status.ends_with(" {job_setup} readings=M-88,PP-H350,230\n")
    return false
  }

  expect answer == "OK\n"
  if order == new_plan {
    notices = new_wants.map(want => "WANT {want}\nROUND {after(round)} replanned operator\n")
    expect heard[..2] == notices[..2] and heard[2].replace("ERR stale\n", "") == notices[2]
    expect status.contains(" gathering ") and status.contains(new_setup)
  } else {
    expect heard.all(text => text == heard[0]) and heard[0].starts_with("CANCELLED ")
    expect status.contains(" cancelled ") and operator("STATUS") == "OK 0\n"
  }

  true
}

test "an order that races the last confirmation either stops the commit or is told of it" {
  with_server(() => {
    round = nearly_confirm_job()
    order = each("CANCEL {job}", new_plan)
    _ = simulate(only: [], () => race_last_confirm(round, order, 0s))
  })
}

test "on a slow disk, whichever of an order and the decision came first wins" {
  with_server(() => {
    round = nearly_confirm_job()
    set_disk_fault(:slow(1s))
    lead = each(-500ms, -20ms, 20ms, 500ms)
    expect race_last_confirm(round, each("CANCEL {job}", new_plan), lead) == (lead > 0s)
  })
}

test "an order that waits for a commit is carried out if the commit isn't saved" {
  with_server(() => {
    round = nearly_confirm_job()
    set_disk_fault(each(scenarios.DiskFault.full, :error))
    expect send("{job} temperature", "CONFIRM {round} 230") == "OK\n"
    expect send("{job} tool", "CONFIRM {round} M-1") == "ERR too_late\n"
    expect operator("CANCEL {job}") == ""
    set_disk_fault(:ok)
    wait(3s)
    expect receive("operator") == "OK\n"
    expect receive("{job} tool").lines().last()?.starts_with("CANCELLED ") == true
  })
}

test "an order that can't be saved leaves the plan and its round as they were" {
  with_server(() => {
    round = nearly_confirm_job()
    order = each("CANCEL {job}", new_plan, "PLAN other p8 M R 1-2")
    if each(true, false) {
      set_disk_fault(:full)
      expect operator(order) == "ERR not_saved\n"
      expect operator(job_plan) == "OK\n"
      set_disk_fault(:ok)
    } else {
      // It's told nothing while the order may or may not be on disk.
      set_disk_fault(:error)
      expect operator(order) == ""
      wait(3s)
      expect receive("operator") == ""
      set_disk_fault(:ok)
      wait(3s)
      expect receive("operator") == "ERR not_saved\n"
    }

    _ = last_confirm(job, round, job_readings)
    restart(:power_loss)
    expect operator("STATUS {job}").contains(job_setup) and operator("STATUS") == "OK 0\n"
  })
}

test "of two operators who plan one machine at once, one is told that it's busy with the other's" {
  with_server(() => {
    if each(true, false) { set_disk_fault(:slow(1s)) }
    answers = simulate(
      only: [],
      () => tasks.map(["a", "b"], name => send_later(0s, name, "PLAN {name} p7 M R 1-2")),
    )
    expect answers == ["OK\n", "ERR busy a\n"] or answers == ["ERR busy b\n", "OK\n"]
    expect operator("STATUS").starts_with("OK 1\n")
  })
}

test "no answer rests on another operator's order until that's on disk" {
  with_server(() => {
    expect operator(job_plan) == "OK\n"
    (first, second, answer) = each(
      (new_plan, new_plan, "OK\n"),
      ("CANCEL {job}", "CANCEL {job}", "OK\n"),
      ("CANCEL {job}", job_plan, "ERR cancelled\n"),
      ("PLAN a p8 M R 1-2", "PLAN b p8 M R 1-2", "ERR busy a\n"),
    )
    set_disk_fault(:slow(2s))
    expect send("first", first) == "" and send("second", second) == ""
    wait(5s)
    expect receive("first") == "OK\n" and receive("second") == answer
  })
}

test "a plan that's changed and changed back in one write to the disk still restarts the round" {
  with_server(() => {
    round = nearly_confirm_job()
    set_disk_fault(:slow(1s))
    for i, line in ["PLAN other p8 M R 1-2", new_plan, job_plan] { expect send("{i}", line) == "" }
    wait(4s)
    for i in 0..3 { expect receive("{i}") == "OK\n" }
    expect send("{job} temperature", "CONFIRM {round} 230").ends_with(" operator\nERR stale\n")
  })
}

// This runs many times, with a crash, a power loss, a full disk or a failed sync at each step.
test "whatever fails, an order that got OK lasts, and one that got not_saved is gone" {
  set_time_limit(120s)
  with_server(() => {
    expect operator(job_plan) == "OK\n"
    (order, sign) = each((new_plan, new_setup), ("CANCEL {job}", " cancelled "))
    answers =
      simulate(() => tasks.map(["a", "b"], name => without_shutdown(send_later(0s, name, order))))
    restart(:power_loss)
    status = operator("STATUS {job}")
    expect status.contains(sign) or status.contains(" idle {all_missing} {job_setup} ")
    for answer in answers { expect ["OK\n", "ERR not_saved\n", ""].has(answer) }
    if answers.has("OK\n") { expect status.contains(sign) }
    if answers.all(answer => answer == "ERR not_saved\n") { expect not status.contains(sign) }
  })
}

test "whatever fails as a cancellation races the commit, everyone learns one outcome, which lasts" {
  set_time_limit(120s)
  with_server(() => {
    round = nearly_confirm_job()
    lead = each(-5ms, 0s)
    (answer, confirmer) = simulate(
      () => tasks.all(
        () => without_shutdown(send_later(0s - lead, "operator", "CANCEL {job}")),
        () => send_later(0s, "{job} temperature", "CONFIRM {round} 230"),
      )
    )
    heard = confirmer + receive("{job} tool") + receive("{job} material")
    restart(:power_loss)
    outcome = send("later", "JOIN {job} tool").trim_prefix(welcome)
    for line in heard.lines() {
      if line.starts_with("COMMITTED") or line.starts_with("CANCELLED") {
        expect outcome == "{line}\n"
      }
    }

    if answer == "OK\n" { expect outcome.starts_with("CANCELLED ") }
    if answer == "ERR committed\n" { expect outcome.starts_with("COMMITTED {round} ") }
    if answer == "ERR not_saved\n" { expect not outcome.starts_with("CANCELLED ") }
  })
}

test "whatever fails as a new plan races the commit, the old mold never commits after its OK" {
  set_time_limit(120s)
  with_server(() => {
    round = nearly_confirm_job()
    (plan_delay, confirm_delay) = each((0s, 100ms), (100ms, 0s))
    set_disk_fault(:slow(300ms))
    (answer, confirmer) = simulate(
      () => tasks.all(
        () => without_shutdown(send_later(plan_delay, "operator", new_plan)),
        () => send_later(confirm_delay, "{job} temperature", "CONFIRM {round} 230"),
      )
    )
    set_disk_fault(:ok)
    restart(:power_loss)
    status = operator("STATUS {job}")
    has_committed = status.contains(" committed round={round} ")
    if has_committed {
      expect status.ends_with(" {job_setup} readings=M-88,PP-H350,230\n")
    }

    if confirmer.contains("COMMITTED") { expect has_committed }
    match answer {
      "OK\n" => expect status.contains(" idle {all_missing} {new_setup} ")
      "ERR committed\n" => expect has_committed
      "ERR not_saved\n" => expect status.contains(job_setup)
      else => expect answer == ""
    }
  })
}

test "a shutdown says goodbye to an operator whose order is waiting for the disk" {
  with_server(() => {
    round = nearly_confirm_job()
    set_disk_fault(:error)
    if each(true, false) {
      expect send("{job} temperature", "CONFIRM {round} 230") == "OK\n"
    }

    expect operator("CANCEL {job}") == ""
    send_sigterm()
    expect receive("operator") == "BYE shutdown\n"
  })
}

// After five seconds, this saves an order and tells the barrier nothing, as if the operator's task
// had been stopped for lack of memory.
fn main_that_loses(order_line: Str) -> u8 {
  options = cli.read<Options>("mold-barrier")
  :order(name, order) = protocol.parse_request(order_line) else panic("not an order")
  with saved_state.Store = database.open_in("data"),
      commits.Saved = commits.snapshot(),
      saver.Jobs = mailbox.new(),
      Floor = floor.new(Timeouts { silence: 15s, verify: 30s }),
      talk.ListingTurn = Semaphore.new(1) {
    saver.run_beside(() => {
      _ = tasks.all(
        () => run_listener(options.listen, options.planned_only),
        () => {
          _ = tasks.sleep(5s)
          _ = saver.save_order(name, order, true) catch _ { panic("it wasn't saved") }
        },
      )
    })
  }

  0
}

test "stations learn of a saved order by their next line, even if the operator's task was stopped" {
  order = each(new_plan, "CANCEL {job}")
  scenarios.run(() => main_that_loses(order), settings: [listen], () => {
    round = nearly_confirm_job()
    wait(5s)
    heard = send("{job} temperature", each("PING", "CONFIRM {round} 230"))
    if order == new_plan {
      expect heard == "OK\nWANT 225-235\nROUND {after(round)} replanned operator\n"
      expect_round(job, new_wants[..2], "{after(round)} replanned operator")
    } else {
      notice = heard.trim_prefix("OK\n")
      expect notice.starts_with("CANCELLED ")
      for station in stations[..2] { expect_goodbye("{job} {station}", notice) }
      expect operator("STATUS") == "OK 0\n"
    }
  })
}

// ## Insisting on plans

// The JOIN, and anything after it in the same write, gets just the refusal and one line of log.
fn expect_unplanned(name: Str, station: Str, more: Str = "") {
  since = checkpoint()
  reply = write_bytes("refused", "JOIN {name} {station}\n{more}", 200ms)
  expect reply.bytes().utf8_lossy() == "BYE unplanned\n" and reply.is_closed()
  expect since.log_lines() == ["refused {name} {station}: unplanned"]
  close("refused")
}

test "with --planned-only, a mistyped order is refused, and the planned one goes on to commit" {
  with_server(planned_only, () => {
    expect operator("PLAN p7/1044 p7 M-88 PP-H350 225-235") == "OK\n"
    expect_unplanned("p7/1404", "tool")
    expect operator("STATUS p7/1404") == "OK 1\np7/1404 idle {all_missing}\n"
    expect operator("STATUS") == "OK 1\np7/1044 idle {all_missing} {job_setup} readings=?,?,?\n"

    replies = stations[..2].map(station => join("p7/1044", station))
    round = round_in(replies[0])
    expect replies == job_wants[..2].map(want => "{welcome}WANT {want}\nROUND {round}\n")
    expect send("p7/1044 tool", "READY {round} M-88") == "OK\n"
    expect send("p7/1044 material", "READY {round} PP-H350") == "OK\n"
    expect_unplanned("P7/1044", "temperature")
    for station in stations[..2] { expect receive("p7/1044 {station}") == "" }
    status = operator("STATUS p7/1044")
    expect status.contains(" waiting_for=temperature ") and status.contains(" round={round} ")

    expect join("p7/1044", "temperature") == "{welcome}WANT 225-235\nROUND {round}\n"
    expect send("p7/1044 temperature", "READY {round} 230") == "OK\nVERIFY {round}\n"
    for station in stations[..2] { expect receive("p7/1044 {station}") == "VERIFY {round}\n" }
    expect send("p7/1044 tool", "CONFIRM {round} M-88") == "OK\n"
    expect send("p7/1044 material", "CONFIRM {round} PP-H350") == "OK\n"
    _ = last_confirm("p7/1044", round, job_readings)
  })
}

test "a refused name can be joined once it's planned, and after a restart too" {
  with_server(planned_only, () => {
    expect_unplanned("p10/7", "material")
    expect operator("PLAN p10/7 p10 M-1 ABS 240-250") == "OK\n"
    for connection in ["before", "after"] {
      reply = send(connection, "JOIN p10/7 material")
      expect reply == "{welcome}WANT ABS\nROUND {round_in(reply)}\n"
      kill()
      start([])
    }

    expect_unplanned("p10/8", "material")
  })
}

test "a malformed JOIN is still a bad line, and nothing after a refused one is run" {
  with_server(planned_only, () => {
    since = checkpoint()
    expect send("stranger", "JOIN p7/1404 oven") == "BYE bad_line\n"
    expect since.log_lines().is_empty()

    expect_unplanned("p11/1", "tool", "PLAN p11/1 p11 M-2 PA6 260-280\n")
    expect operator("CANCEL p11/1") == "ERR unplanned\n"
  })
}

test "a refusal is logged in the same form, however long the name" {
  with_server(
    planned_only,
    () => expect_unplanned("n".repeat(each(1, 63, 64, 128)), each(stations)),
  )
}

test "--planned-only takes no value, and isn't saved" {
  with_server(planned_only, () => {
    expect run_second_server("--planned-only={each("true", "false")}") == 2
    expect operator(job_plan) == "OK\n"
    expect_unplanned("p7/1404", "tool")

    start_with([])
    round = join_all("p7/1404")
    all_but_one_confirm("p7/1404", round)
    _ = last_confirm("p7/1404", round)
  })
}

test "with --planned-only, a station still learns an outcome, even of a changeover with no plan" {
  with_server(() => {
    unplanned_round = join_all("m1")
    all_but_one_confirm("m1", unplanned_round)
    unplanned_commit = last_confirm("m1", unplanned_round)
    _ = join_all("unfinished")

    start_with(planned_only)
    planned_commit = last_confirm(job, nearly_confirm_job(), job_readings)
    for line in ["PLAN dropped p8 M R 1-2", "CANCEL dropped"] { expect operator(line) == "OK\n" }

    since = checkpoint()
    expect send("first", "JOIN m1 tool") == "{welcome}{unplanned_commit}"
    expect send("second", "JOIN {job} tool") == "{welcome}{planned_commit}"
    expect send("third", "JOIN dropped tool").starts_with("{welcome}CANCELLED ")
    expect since.log_lines().is_empty()
    expect_unplanned("unfinished", "tool")
  })
}

test "once memory is full, a JOIN with no plan is still told that it's unplanned" {
  with_server(planned_only, () => {
    expect operator(job_plan) == "OK\n"
    runtime.simulate_memory_shortage(true)
    expect_unplanned("p7/1024", "tool")
    expect join(job, "tool") == "BYE full\n"
  })
}

test "a plan lets no station in until it's on disk, or if it can't be saved" {
  with_server(planned_only, () => {
    is_saved = each(true, false)
    set_disk_fault(if is_saved { :slow(2s) } else { :error })
    expect operator(job_plan) == ""
    expect send("early", "JOIN {job} tool") == "BYE unplanned\n"

    set_disk_fault(:ok)
    wait(5s)
    expect receive("operator") == if is_saved { "OK\n" } else { "ERR not_saved\n" }
    if is_saved { _ = join_all(job, job_wants) } else { expect_unplanned(job, "tool") }
  })
}

test "whatever fails as stations race their plan, each is refused or held to a plan that lasts" {
  set_time_limit(120s)
  with_server(planned_only, () => {
    delays = [0s, 5ms, 1s]
    (answer, replies) = simulate(
      () => tasks.all(
        () => without_shutdown(send_later(0s, "operator", job_plan)),
        () => tasks.map_index(
          3,
          i => without_shutdown(send_later(delays[i], stations[i], "JOIN {job} {stations[i]}")),
        ),
      )
    )
    restart(:power_loss)
    has_plan = operator("STATUS {job}").contains(job_setup)
    if answer == "OK\n" { expect has_plan }
    for i, reply in replies {
      // A fault may end the connection before the first reply, or just after it.
      if reply.strip_prefix(welcome) is some(notices) {
        expect has_plan and (notices == "" or notices.starts_with("WANT {job_wants[i]}\nROUND "))
      } else {
        expect ["BYE unplanned\n", ""].has(reply)
      }
    }
  })
}

test "a station that joins as its plan is closed learns the outcome, and is never refused" {
  with_server(planned_only, () => {
    round = nearly_confirm_job()
    (sender, line, outcome) = each(
      ("operator", "CANCEL {job}", "CANCELLED "),
      ("{job} temperature", "CONFIRM {round} 230", "COMMITTED {round} "),
    )
    set_disk_fault(:slow(300ms))
    delay = each(100ms, 300ms, 1s)
    (_, reply) = simulate(
      only: [],
      () => tasks.all(
        () => send_later(0s, sender, line),
        () => send_later(delay, "again", "JOIN {job} tool"),
      ),
    )
    expect reply.starts_with(welcome) and reply.lines().last()?.starts_with(outcome) == true
  })
}

test "with --planned-only, a round whose commit wasn't saved starts over with its plan" {
  with_server(planned_only, () => {
    first = nearly_confirm_job()
    set_disk_fault(each(scenarios.DiskFault.full, :error))
    expect send("{job} temperature", "CONFIRM {first} 230") == "OK\n"
    set_disk_fault(:ok)
    wait(3s)
    expect_round(job, job_wants, "{after(first)} not_saved tool,material,temperature")
    expect send("{job} tool", "READY {after(first)}") == "ERR mismatch\n"
  })
}

// ## The log

// The log's lines for this many withdrawals, the first of which ends that round.
fn withdrawal_lines(name: Str, station: Str, first: Str, count: Int) -> List<Text> {
  var lines = List<Text>(), round = copy first
  for _ in 0..count {
    lines.push("restarted {name} {round}: withdrew {station}")
    round = after(round)
  }

  lines
}

fn changeover_lines(since: scenarios.Checkpoint) -> List<Text> {
  since.log_lines().filter(line => not line.starts_with("journal: "))
}

test "only 60 of a changeover's restarts are logged in a minute, and the rest are counted" {
  with_server(patient, () => {
    (first, other) =
      (join_all("a", greeting: patient_welcome), join_all("b", greeting: patient_welcome))
    since = checkpoint()
    round = withdraw_often("a", "tool", first, 1000)
    _ = withdraw_often("b", "material", other, 1)
    for station in stations[1..] { expect round_in(receive("a {station}")) == round }
    status = operator("STATUS a")
    expect status.contains(" round={round} ") and status.ends_with(" last_restart=withdrew:tool\n")

    all_but_one_confirm("a", round)
    _ = last_confirm("a", round)
    expect changeover_lines(since)
      == withdrawal_lines("a", "tool", first, 60)
        + withdrawal_lines("b", "material", other, 1)
        + ["skipped a: 940 restarts", "committed a {round}"]
  })
}

test "the first restart after the minute is logged, after the count of those left out" {
  with_server(patient, () => {
    first = join_all("c", greeting: patient_welcome)
    since = checkpoint()
    count = each(60, 61)
    round = withdraw_often("c", "tool", first, count)
    wait(61s)
    _ = receive("c material")
    _ = withdraw_often("c", "material", round, 1)
    skipped: List<Text> = if count == 61 { ["skipped c: 1 restarts"] } else { [] }
    expect changeover_lines(since)
      == withdrawal_lines("c", "tool", first, 60)
        + skipped
        + withdrawal_lines("c", "material", round, 1)
  })
}

test "a count comes before the cancellation, even of restarts while that's being saved" {
  with_server(patient, () => {
    name = "n".repeat(128)
    expect operator("PLAN {name} p7 M R 1-2") == "OK\n"
    round = withdraw_often(name, "tool", round_in(join(name, "tool")), 70)
    since = checkpoint()
    set_disk_fault(:slow(2s))
    for connection in ["first", "second"] { expect send(connection, "CANCEL {name}") == "" }
    _ = withdraw_often(name, "tool", round, 5)
    wait(5s)
    expect changeover_lines(since) == ["skipped {name}: 15 restarts", "cancelled \"{name}\""]
  })
}
