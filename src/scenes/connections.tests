// How connections begin and end, and the limits on lines, time and memory.
import runtime
import server/scenarios { checkpoint, send_sigterm, wait, write_bytes }
import ./steps {
  after, all_but_one_confirm, expect_goodbye, job, job_readings, join, join_all, last_confirm,
  nearly_confirm_job, ping, receive, round_in, send, send_only, stations, welcome, with_server,
}

with scenarios

// ## Lines and shutdowns

test "lines may arrive together or in pieces, and half a line doesn't hold up a notice" {
  with_server(() => {
    reply = write_bytes("slow", "JOIN m1 tool\r\nPING\r\nPING\nPI", 1s).bytes().utf8_lossy()
    first = round_in(reply)
    expect reply == "{welcome}ROUND {first}\nOK\nOK\n"

    _ = send("m1 material", "JOIN m1 material\nWITHDRAW")
    expect receive("slow") == "ROUND {after(first)} withdrew material\n"
    expect send("slow", "NG") == "OK\n"
  })
}

test "a shutdown says goodbye to the stations, and doesn't wait for them" {
  with_server(() => {
    _ = join_all("m1")
    since = checkpoint()
    send_sigterm()
    expect since.exit_codes() == [0]
    expect checkpoint().at - since.at < 1000
    for station in stations { expect receive("m1 {station}") == "BYE shutdown\n" }
  })
}

test "a shutdown doesn't wait for the listings that have been asked for" {
  with_server(() => {
    _ = write_bytes("operator", "STATUS\n".repeat(3000), 1ms)
    since = checkpoint()
    send_sigterm()
    expect since.exit_codes() == [0]
    expect checkpoint().at - since.at < 1000
    expect receive("operator").ends_with("BYE shutdown\n")
  })
}

test "a line that isn't a request closes the connection, and the lines after it aren't run" {
  with_server(() => {
    line = each(
      "HELLO",
      "",
      "PING",
      "JOIN m1 oven",
      "STATUS a=b",
      "STATUS {"n".repeat(129)}",
      "x".repeat(257),
    )
    reply = write_bytes("stranger", "{line}\nSTATUS a\n", 1s)
    expect reply.bytes() == "BYE bad_line\n"
    expect reply.is_closed()
  })
}

// ## Limits

test "a connection that hasn't joined may be silent for 60 seconds" {
  with_server(() => {
    _ = write_bytes("operator", each("", "STATUS\n"), 200ms)
    wait(59s)
    expect receive("operator") == ""
    wait(1s)
    expect_goodbye("operator", "BYE silent\n")
  })
}

test "a line may take 30 seconds, however steadily it arrives, and whoever sends it" {
  with_server(["--silence-timeout", "5m"], () => {
    if each(true, false) { _ = join("m1", "tool") }
    for pause in [10s, 10s, 9s] {
      send_only("m1 tool", "P")
      wait(pause)
    }

    expect receive("m1 tool") == ""
    wait(1s)
    expect_goodbye("m1 tool", "BYE silent\n")
  })
}

test "a station's line may have 256 bytes and a CR, and no notice waits for its end" {
  with_server(() => {
    first = join_all("m1")
    send_only("m1 tool", "{"PING".pad_end(256, ' ')}\r")
    _ = send("m1 material", "WITHDRAW")
    expect receive("m1 tool") == "ROUND {after(first)} withdrew material\n"
    expect send("m1 tool", "") == "OK\n"
    expect send("m1 tool", "PING".pad_end(257, ' ')) == "BYE bad_line\n"
  })
}

test "once memory is full, a new station is refused unless its changeover has committed" {
  with_server(() => {
    round = join_all("m1")
    all_but_one_confirm("m1", round)
    announcement = last_confirm("m1", round)
    _ = join("m2", "tool")

    runtime.simulate_memory_shortage(true)
    for name in ["m2", "m3"] {
      refusal = write_bytes("{name} newcomer", "JOIN {name} material\n", 200ms)
      expect refusal.bytes() == "BYE full\n" and refusal.is_closed()
    }

    expect send("again", "JOIN m1 tool") == "{welcome}{announcement}"
    expect send("operator", "STATUS").starts_with("OK 1\nm2 gathering ")
    ping("m2", ["tool"])

    runtime.simulate_memory_shortage(false)
    expect join("m3", "tool").starts_with("{welcome}ROUND ")
  })
}

test "a station that reconnects is let in when memory is full, and its old CONFIRM is thrown out" {
  with_server(() => {
    first = join_all("m1")
    all_but_one_confirm("m1", first)
    runtime.simulate_memory_shortage(true)

    notice = "ROUND {after(first)} replaced tool\n"
    expect send("rebooted", "JOIN m1 tool") == "{welcome}{notice}"
    expect_goodbye("m1 tool", "BYE replaced\n")
    for station in stations[1..] { expect receive("m1 {station}") == notice }
    expect send("m1 temperature", "CONFIRM {first}") == "ERR stale\n"
    expect send("operator", "STATUS m1").starts_with("OK 1\nm1 gathering ")
  })
}

test "stations that confirm in time commit, though memory has run short since they joined" {
  with_server(() => {
    round = nearly_confirm_job()
    runtime.simulate_memory_shortage(true)
    _ = last_confirm(job, round, job_readings)
  })
}

// A simulated shortage is 79% of the limit, where the store takes a commit only in place of a plan.
test "stations keep their places even if memory is too short for the store to take their commit" {
  with_server(() => {
    first = join_all("m1")
    all_but_one_confirm("m1", first)
    runtime.simulate_memory_shortage(true)
    expect send("m1 temperature", "CONFIRM {first}") == "OK\n"
    wait(2s)
    for station in stations {
      expect receive("m1 {station}") == "ROUND {after(first)} not_saved tool,material,temperature\n"
    }

    runtime.simulate_memory_shortage(false)
    all_but_one_confirm("m1", after(first))
    _ = last_confirm("m1", after(first))
  })
}
