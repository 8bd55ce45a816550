// Orders that race a commit or each other, or meet a bad disk.
import tasks
import server/scenarios { send_sigterm, set_disk_fault, wait }
import ./steps {
  after, all_missing, job, job_plan, job_readings, job_setup, last_confirm, nearly_confirm_job,
  new_plan, new_setup, new_wants, operator, receive, restart, send, send_later, welcome,
  with_server, without_shutdown,
}

with scenarios

// The order is sent `lead` before the last CONFIRM. Returns whether the order won.
fn race_last_confirm(round: Str, order: Str, lead: Duration) -> Bool {
  (answer, confirmer) = tasks.all(
    () => send_later(max(0s - lead, 0s), "operator", order),
    () => send_later(max(lead, 0s), "{job} temperature", "CONFIRM {round} 230"),
  )
  heard = [receive("{job} tool"), receive("{job} material"), confirmer.trim_prefix("OK\n")]
  status = operator("STATUS {job}")
  if answer == "ERR committed\n" {
    expect heard.all(text => text == heard[0]) and heard[0].starts_with("COMMITTED {round} ")
    expect status.ends_with(" {job_setup} readings=M-88,PP-H350,230\n")
    return false
  }

  expect answer == "OK\n"
  if order == new_plan {
    notices = new_wants.map(want => "WANT {want}\nROUND {after(round)} replanned operator\n")
    expect heard[..2] == notices[..2] and heard[2].replace("ERR stale\n", "") == notices[2]
    expect status.contains(" gathering ") and status.contains(new_setup)
  } else {
    expect heard.all(text => text == heard[0]) and heard[0].starts_with("CANCELLED ")
    expect status.contains(" cancelled ") and operator("STATUS") == "OK 0\n"
  }

  true
}

test "an order that races the last confirmation either stops the commit or is told of it" {
  with_server(() => {
    round = nearly_confirm_job()
    order = each("CANCEL {job}", new_plan)
    _ = simulate(only: [], () => race_last_confirm(round, order, 0s))
  })
}

test "on a slow disk, whichever of an order and the decision came first wins" {
  with_server(() => {
    round = nearly_confirm_job()
    set_disk_fault(:slow(1s))
    lead = each(-500ms, -20ms, 20ms, 500ms)
    expect race_last_confirm(round, each("CANCEL {job}", new_plan), lead) == (lead > 0s)
  })
}

test "an order that waits for a commit is carried out if the commit isn't saved" {
  with_server(() => {
    round = nearly_confirm_job()
    set_disk_fault(each(scenarios.DiskFault.full, :error))
    expect send("{job} temperature", "CONFIRM {round} 230") == "OK\n"
    expect send("{job} tool", "CONFIRM {round} M-1") == "ERR too_late\n"
    expect operator("CANCEL {job}") == ""
    set_disk_fault(:ok)
    wait(3s)
    expect receive("operator") == "OK\n"
    expect receive("{job} tool").lines().last()?.starts_with("CANCELLED ") == true
  })
}

test "an order that can't be saved leaves the plan and its round as they were" {
  with_server(() => {
    round = nearly_confirm_job()
    order = each("CANCEL {job}", new_plan, "PLAN other p8 M R 1-2")
    if each(true, false) {
      set_disk_fault(:full)
      expect operator(order) == "ERR not_saved\n"
      expect operator(job_plan) == "OK\n"
      set_disk_fault(:ok)
    } else {
      // It's told nothing while the order may or may not be on disk.
      set_disk_fault(:error)
      expect operator(order) == ""
      wait(3s)
      expect receive("operator") == ""
      set_disk_fault(:ok)
      wait(3s)
      expect receive("operator") == "ERR not_saved\n"
    }

    _ = last_confirm(job, round, job_readings)
    restart(:power_loss)
    expect operator("STATUS {job}").contains(job_setup) and operator("STATUS") == "OK 0\n"
  })
}

test "of two operators who plan one machine at once, one is told that it's busy with the other's" {
  with_server(() => {
    if each(true, false) { set_disk_fault(:slow(1s)) }
    answers = simulate(
      only: [],
      () => tasks.map(["a", "b"], name => send_later(0s, name, "PLAN {name} p7 M R 1-2")),
    )
    expect answers == ["OK\n", "ERR busy a\n"] or answers == ["ERR busy b\n", "OK\n"]
    expect operator("STATUS").starts_with("OK 1\n")
  })
}

test "no answer rests on another operator's order until that's on disk" {
  with_server(() => {
    expect operator(job_plan) == "OK\n"
    (first, second, answer) = each(
      (new_plan, new_plan, "OK\n"),
      ("CANCEL {job}", "CANCEL {job}", "OK\n"),
      ("CANCEL {job}", job_plan, "ERR cancelled\n"),
      ("PLAN a p8 M R 1-2", "PLAN b p8 M R 1-2", "ERR busy a\n"),
    )
    set_disk_fault(:slow(2s))
    expect send("first", first) == "" and send("second", second) == ""
    wait(5s)
    expect receive("first") == "OK\n" and receive("second") == answer
  })
}

test "a plan that's changed and changed back in one write to the disk still restarts the round" {
  with_server(() => {
    round = nearly_confirm_job()
    set_disk_fault(:slow(1s))
    for i, line in ["PLAN other p8 M R 1-2", new_plan, job_plan] { expect send("{i}", line) == "" }
    wait(4s)
    for i in 0..3 { expect receive("{i}") == "OK\n" }
    expect send("{job} temperature", "CONFIRM {round} 230").ends_with(" operator\nERR stale\n")
  })
}

// This runs many times, with a crash, a power loss, a full disk or a failed sync at each step.
test "whatever fails, an order that got OK lasts, and one that got not_saved is gone" {
  set_time_limit(120s)
  with_server(() => {
    expect operator(job_plan) == "OK\n"
    (order, sign) = each((new_plan, new_setup), ("CANCEL {job}", " cancelled "))
    answers =
      simulate(() => tasks.map(["a", "b"], name => without_shutdown(send_later(0s, name, order))))
    restart(:power_loss)
    status = operator("STATUS {job}")
    expect status.contains(sign) or status.contains(" idle {all_missing} {job_setup} ")
    for answer in answers { expect ["OK\n", "ERR not_saved\n", ""].has(answer) }
    if answers.has("OK\n") { expect status.contains(sign) }
    if answers.all(answer => answer == "ERR not_saved\n") { expect not status.contains(sign) }
  })
}

test "whatever fails as a cancellation races the commit, everyone learns one outcome, which lasts" {
  set_time_limit(120s)
  with_server(() => {
    round = nearly_confirm_job()
    lead = each(-5ms, 0s)
    (answer, confirmer) = simulate(
      () => tasks.all(
        () => without_shutdown(send_later(0s - lead, "operator", "CANCEL {job}")),
        () => send_later(0s, "{job} temperature", "CONFIRM {round} 230"),
      )
    )
    heard = confirmer + receive("{job} tool") + receive("{job} material")
    restart(:power_loss)
    outcome = send("later", "JOIN {job} tool").trim_prefix(welcome)
    for line in heard.lines() {
      if line.starts_with("COMMITTED") or line.starts_with("CANCELLED") {
        expect outcome == "{line}\n"
      }
    }

    if answer == "OK\n" { expect outcome.starts_with("CANCELLED ") }
    if answer == "ERR committed\n" { expect outcome.starts_with("COMMITTED {round} ") }
    if answer == "ERR not_saved\n" { expect not outcome.starts_with("CANCELLED ") }
  })
}

test "whatever fails as a new plan races the commit, the old mold never commits after its OK" {
  set_time_limit(120s)
  with_server(() => {
    round = nearly_confirm_job()
    (plan_delay, confirm_delay) = each((0s, 100ms), (100ms, 0s))
    set_disk_fault(:slow(300ms))
    (answer, confirmer) = simulate(
      () => tasks.all(
        () => without_shutdown(send_later(plan_delay, "operator", new_plan)),
        () => send_later(confirm_delay, "{job} temperature", "CONFIRM {round} 230"),
      )
    )
    set_disk_fault(:ok)
    restart(:power_loss)
    status = operator("STATUS {job}")
    has_committed = status.contains(" committed round={round} ")
    if has_committed {
      expect status.ends_with(" {job_setup} readings=M-88,PP-H350,230\n")
    }

    if confirmer.contains("COMMITTED") { expect has_committed }
    match answer {
      "OK\n" => expect status.contains(" idle {all_missing} {new_setup} ")
      "ERR committed\n" => expect has_committed
      "ERR not_saved\n" => expect status.contains(job_setup)
      else => expect answer == ""
    }
  })
}

test "a shutdown says goodbye to an operator whose order is waiting for the disk" {
  with_server(() => {
    round = nearly_confirm_job()
    set_disk_fault(:error)
    if each(true, false) {
      expect send("{job} temperature", "CONFIRM {round} 230") == "OK\n"
    }

    expect operator("CANCEL {job}") == ""
    send_sigterm()
    expect receive("operator") == "BYE shutdown\n"
  })
}
