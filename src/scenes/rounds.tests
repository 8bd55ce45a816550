// How a round starts over, and what the stations are told of it.
import server/scenarios { close, wait, write_bytes }
import ./steps {
  after, all_but_one_confirm, all_ready, bare_socket, join, join_all, ping, receive, round_in,
  run_second_server, send, stations, welcome, with_server,
}

with scenarios

// ## Trouble

test "a withdrawal starts a new round, in which the old answers are stale" {
  with_server(() => {
    first = join_all("m1")
    all_but_one_confirm("m1", first)

    notice = "ROUND {after(first)} withdrew tool\n"
    expect send("m1 tool", "WITHDRAW") == "OK\n{notice}"
    expect receive("m1 material") == notice
    expect receive("m1 temperature") == notice

    expect send("m1 temperature", "CONFIRM {first}") == "ERR stale\n"
    expect send("m1 temperature", "READY {first}") == "ERR stale\n"
    expect send("m1 temperature", "CONFIRM {after(first)}") == "ERR early\n"
    all_ready("m1", after(first))
  })
}

test "a CONFIRM that comes with the last READY is early" {
  with_server(() => {
    round = join_all("m1")
    for station in ["tool", "material"] { expect send("m1 {station}", "READY {round}") == "OK\n" }
    expect send("m1 temperature", "READY {round}\nCONFIRM {round}")
      == "OK\nERR early\nVERIFY {round}\n"
  })
}

test "a reading is 1 to 32 of a name's characters, and is refused if there's no plan" {
  with_server(() => {
    round = round_in(join("m1", "tool"))
    word = each("READY", "CONFIRM")
    expect send("m1 tool", "{word} {round} {"x".repeat(32)}") == "ERR unplanned\n"
    expect send("m1 tool", "{word} 0-0 M-88") == "ERR stale\n"
    expect send("m1 tool", "{word} {round} {each("x".repeat(33), "?", "a,b", "a b")}")
      == "BYE bad_line\n"
  })
}

test "a connection that closes, or is closed for a bad line, starts a new round" {
  with_server(() => {
    first = join_all("m1")
    all_but_one_confirm("m1", first)
    match each(0..4) {
      0 => close("m1 tool")
      1 => expect send("m1 tool", "CONFIRM soon") == "BYE bad_line\n"
      2 => expect send("m1 tool", "JOIN m2 tool") == "BYE bad_line\n"
      else => expect write_bytes("m1 tool", "x".repeat(300), 1s).bytes() == "BYE bad_line\n"
    }

    expect receive("m1 temperature") == "ROUND {after(first)} disconnected tool\n"
  })
}

test "a station's new connection replaces its old one, and starts a new round" {
  with_server(() => {
    first = join_all("m1")
    all_but_one_confirm("m1", first)

    notice = "ROUND {after(first)} replaced tool\n"
    expect send("rebooted", "JOIN m1 tool") == "{welcome}{notice}"
    goodbye = write_bytes("m1 tool", "", 1s)
    expect goodbye.bytes() == "BYE replaced\n" and goodbye.is_closed()
    expect receive("m1 material") == notice
  })
}

test "a station that has kept talking is told that it was replaced, and not that it was silent" {
  with_server(() => {
    round = round_in(join("m1", "tool"))
    line = each("PING", "READY {round}", "READY 0-0", "CONFIRM {round}", "WITHDRAW")
    for _ in 0..2 {
      wait(10s)
      expect not send("m1 tool", line).contains("BYE")
    }

    _ = send("rebooted", "JOIN m1 tool")
    expect receive("m1 tool") == "BYE replaced\n"
  })
}

test "a round's id isn't used again after everyone has left" {
  with_server(() => {
    first = round_in(join("m1", "tool"))
    close("m1 tool")
    expect receive("m1 tool") == ""
    expect round_in(join("m1", "tool")) != first
    expect send("m1 tool", "READY {first}") == "ERR stale\n"
  })
}

test "one machine's trouble and answers don't reach another" {
  with_server(() => {
    first = join_all("m1")
    other = join_all("m2")
    expect send("m2 tool", "READY {first}") == "ERR stale\n"
    close("m1 tool")
    all_ready("m2", other)
  })
}

// ## Timeouts

test "a silent station is dropped, even if it sends part of a line, and the others start over" {
  with_server(() => {
    first = join_all("m1")
    all_but_one_confirm("m1", first)
    wait(13s)
    ping("m1", ["material", "temperature"])
    expect write_bytes("m1 tool", each("", "PIN"), 200ms).bytes() == ""

    wait(2s)
    expect receive("m1 material") == "ROUND {after(first)} silent tool\n"
    goodbye = write_bytes("m1 tool", "", 1s)
    expect goodbye.bytes() == "BYE silent\n" and goodbye.is_closed()
  })
}

test "a station that pings but doesn't confirm restarts the round" {
  with_server(() => {
    first = join_all("m1")
    all_but_one_confirm("m1", first)
    for _ in 0..2 {
      wait(13s)
      ping("m1", stations)
    }

    wait(4s)
    for station in stations {
      expect receive("m1 {station}") == "ROUND {after(first)} no_answer temperature\n"
    }
  })
}

test "a station that never reads its replies counts as silent" {
  with_server(() => {
    first = round_in(join("m1", "material"))
    _ = join("m1", "temperature")
    tool = bare_socket()
    tool.add("JOIN m1 tool\n" + "READY 0-0\n".repeat(10_000))
    wait(10s)
    ping("m1", ["material", "temperature"])

    // This doesn't count, since the server is stuck writing the earlier replies.
    tool.add("PING\n")
    wait(7s)
    expect receive("m1 material") == "ROUND {after(first)} silent tool\n"
  })
}

test "the timeouts can be set, but not to nothing" {
  with_server(["--silence-timeout", "5m", "--verify-timeout", "1.5s"], () => {
    expect join("m1", "tool").starts_with("OK silence_ms=300000 verify_ms=1500\n")
    wait(4m)
    expect receive("m1 tool") == ""
    wait(1m)
    expect receive("m1 tool") == "BYE silent\n"
    expect run_second_server("--silence-timeout 0s") == 2
  })
}
