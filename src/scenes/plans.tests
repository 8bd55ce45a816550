// Planning a changeover, checking readings against the plan, and cancelling it.
import runtime
import server/scenarios { write_bytes }
import ./steps {
  Ending, after, all_but_one_confirm, all_missing, expect_goodbye, expect_round, job, job_plan,
  job_setup, job_wants, join, join_all, last_confirm, nearly_confirm_job, operator, receive,
  restart, send, stations, welcome, with_server,
}

with scenarios

test "a plan outlasts the server, is listed as idle, and keeps its machine busy" {
  with_server(() => {
    expect operator(job_plan) == "OK\n"
    restart(each(Ending.all))
    expect operator(each("STATUS", "STATUS {job}"))
      == "OK 1\n{job} idle {all_missing} {job_setup} readings=?,?,?\n"
    expect operator("PLAN p7/1043 p7 M-90 ABS 240-250") == "ERR busy {job}\n"
    expect operator("PLAN p8/1 p8 M-1 ABS 250-240") == "BYE bad_line\n"
  })
}

test "a planned changeover goes through mismatches and a new plan to its commit" {
  with_server(() => {
    expect operator(job_plan) == "OK\n"
    first = join_all(job, job_wants)
    expect send("{job} tool", "READY {first} M-88") == "OK\n"
    expect send("{job} material", "READY {first}") == "ERR mismatch\n"
    expect send("{job} material", "READY {first} ABS") == "ERR mismatch\n"
    expect send("{job} temperature", "READY {first} 224") == "ERR mismatch\n"
    expect operator("STATUS").contains(" waiting_for=material,temperature ")
    expect operator("STATUS").ends_with(" {job_setup} readings=M-88,ABS,224\n")

    all_but_one_confirm(job, first, ["M-88", "PP-H350", "225"])
    second = after(first)
    expect send("{job} temperature", "CONFIRM {first} 236")
      == "ERR mismatch\nWANT 225-235\nROUND {second} mismatch temperature\n"
    expect_round(job, job_wants[..2], "{second} mismatch temperature")
    expect send("{job} temperature", "CONFIRM {first} 230") == "ERR stale\n"
    expect operator("STATUS").ends_with(" readings=M-88,PP-H350,236\n")

    expect operator(job_plan) == "OK\n"
    for station in stations { expect receive("{job} {station}") == "" }
    expect operator("PLAN {job} p7 M-88 PP-H350 230-240") == "OK\n"
    third = after(second)
    expect_round(job, ["M-88", "PP-H350", "230-240"], "{third} replanned operator")
    expect operator("STATUS").contains(" last_restart=replanned:operator machine=p7 ")

    all_but_one_confirm(job, third, ["M-88", "PP-H350", "236"])
    announcement = last_confirm(job, third, ["M-88", "PP-H350", "240"])
    time = announcement.trim_prefix("COMMITTED {third} ").trim()
    for _ in 0..2 {
      expect operator("STATUS {job}")
        == "OK 1\n{job} committed round={third} at={time} machine=p7 "
          + "mold=M-88 resin=PP-H350 heat=230-240 readings=M-88,PP-H350,240\n"
      for line in [job_plan, "CANCEL {job}"] { expect operator(line) == "ERR committed\n" }
      restart(:power_loss)
    }

    expect operator("PLAN p7/1043 p7 M-90 ABS 240-250") == "OK\n"
  })
}

test "a first plan restarts a round that had none" {
  with_server(() => {
    round = join_all("p9/1")
    expect send("p9/1 tool", "READY {round} M-88") == "ERR unplanned\n"
    expect operator("CANCEL p9/1") == "ERR unplanned\n"
    all_but_one_confirm("p9/1", round)
    expect operator("PLAN p9/1 p9 M-5 PA6 260-280") == "OK\n"
    expect_round("p9/1", ["M-5", "PA6", "260-280"], "{after(round)} replanned operator")
    expect send("p9/1 temperature", "CONFIRM {round}") == "ERR stale\n"
    expect operator("STATUS").ends_with(" readings=M-88,?,?\n")
  })
}

test "a plan's words may be as long as their limits, and any other form closes the connection" {
  with_server(() => {
    label = "x".repeat(32)
    expect operator("PLAN {"n".repeat(128)} {label} {label} {label} 999-999") == "OK\n"
    words = each(
      "m1 p7 M R",
      "m1 p7 M R 1-2 more",
      "m1 p7 M R 1-1000",
      "m=1 p7 M R 1-2",
      "m1 {label}x M R 1-2",
      "m1 p7 {label}x R 1-2",
      "m1 p7 M {label}x 1-2",
      "m1 p7 M,N R 1-2",
    )
    expect operator("PLAN {words}") == "BYE bad_line\n"
    _ = join("m1", "tool")
    expect send("m1 tool", job_plan) == "BYE bad_line\n"
  })
}

test "a cancellation is told to every station, now and later, and frees the machine" {
  with_server(() => {
    _ = nearly_confirm_job()
    expect operator("CANCEL {job}") == "OK\n"
    time = operator("STATUS {job}").words().get(4)?.strip_prefix("at=") else panic("no time")
    for station in stations { expect_goodbye("{job} {station}", "CANCELLED {time}\n") }

    for _ in 0..2 {
      reply = write_bytes("again", "JOIN {job} tool\n", 200ms)
      expect reply.bytes().utf8_lossy() == "{welcome}CANCELLED {time}\n" and reply.is_closed()
      expect operator("CANCEL {job}") == "OK\n"
      expect operator(job_plan) == "ERR cancelled\n"
      expect operator("STATUS") == "OK 0\n"
      expect operator("STATUS {job}")
        == "OK 1\n{job} cancelled at={time} {job_setup} readings=?,?,?\n"
      restart(:power_loss)
    }

    expect operator("PLAN p7/1043 p7 M-90 ABS 240-250") == "OK\n"
    expect operator(each("CANCEL", "CANCEL a b", "CANCEL a=b")) == "BYE bad_line\n"
  })
}

test "once memory is full, a plan can be repeated or cancelled, but not made or changed" {
  with_server(() => {
    expect operator(job_plan) == "OK\n"
    runtime.simulate_memory_shortage(true)
    for name in [job, "other"] { expect operator("PLAN {name} p8 M R 1-2") == "ERR full\n" }
    expect operator(job_plan) == "OK\n"
    expect operator("CANCEL {job}") == "OK\n"
    expect join(job, "tool").starts_with("{welcome}CANCELLED ")
  })
}
