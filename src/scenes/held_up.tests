// A server that's held up finds lines waiting on several connections at once, and may come to them
// in any order.
import server/scenarios { close, main_host, wait }
import ./steps {
  after, all_but_one_confirm, all_ready, bare_socket, expect_goodbye, join, join_all, last_confirm,
  patient, patient_welcome, receive, round_in, send, send_only, stations, with_server,
}

with scenarios

test "trouble that reached the server before the last confirmation stops the commit" {
  with_server(patient, () => {
    first = join_all("m1", greeting: patient_welcome)
    all_but_one_confirm("m1", first)
    backlog = "PING\n".repeat(each(0, 2000))
    (trouble, cause) =
      each(("WITHDRAW\n", "withdrew"), ("OOPS\n", "disconnected"), ("", "disconnected"))

    main_host().pause(1s)
    send_only("m1 temperature", "PING\n")  // This puts its connection first in line.
    send_only("m1 tool", backlog + trouble)
    if trouble == "" { close("m1 tool") }
    wait(50ms)
    send_only("m1 temperature", "CONFIRM {first}\n")

    heard = simulate(only: [], () => receive("m1 material", 1m))
    expect heard == "ROUND {after(first)} {cause} tool\n"
  })
}

test "a withdrawal stops the commit even if the CONFIRM ahead of it is the last to be read" {
  with_server(() => {
    first = join_all("m1")
    all_ready("m1", first)
    expect send("m1 material", "CONFIRM {first}") == "OK\n"

    main_host().pause(1s)
    send_only("m1 temperature", "PING\n")
    send_only("m1 tool", "CONFIRM {first}\nWITHDRAW\n")
    wait(50ms)
    send_only("m1 temperature", "CONFIRM {first}\n")

    heard = simulate(only: [], () => receive("m1 material", 1m))
    expect heard == "ROUND {after(first)} withdrew tool\n"
  })
}

test "no CONFIRM counts if it reached the server before its station was sent VERIFY" {
  with_server(patient, () => {
    round = join_all("m1", greeting: patient_welcome)
    last = each(stations)
    is_eager = [each(true, false), each(true, false), each(true, false)]
    backlog = each(0, 300)
    for station in stations.filter(station => station != last) {
      expect send("m1 {station}", "READY {round}") == "OK\n"
    }

    main_host().pause(1s)
    var owed = List<Text>()
    for place, station in stations {
      var lines = "", replies = ""
      if station == last {
        lines.add("READY {round}\n")
        replies.add("OK\n")
      }

      if is_eager[place] {
        lines.add("PING\n".repeat(backlog) + "CONFIRM {round}\n")
        replies.add("OK\n".repeat(backlog) + "ERR early\n")
      }

      send_only("m1 {station}", lines)
      owed.push("{replies}VERIFY {round}\n")
    }

    wait(5s)
    expect stations.map(station => receive("m1 {station}")) == owed
    expect send("operator", "STATUS m1").contains(" waiting_for=tool,material,temperature ")

    // Having been early costs a station nothing.
    for station in ["tool", "material"] { expect send("m1 {station}", "CONFIRM {round}") == "OK\n" }

    _ = last_confirm("m1", round)
  })
}

test "harmless lines, or part of one, don't stop the commit" {
  with_server(patient, () => {
    round = join_all("m1", greeting: patient_welcome)
    all_but_one_confirm("m1", round)

    main_host().pause(1s)
    send_only("m1 temperature", "PING\n")
    send_only("m1 tool", each("PING\n".repeat(2000), "READY 0-0\n", "PI", "PING\nPI"))
    send_only("m1 temperature", "CONFIRM {round}\n")

    heard = simulate(only: [], () => receive("m1 material", 1m))
    expect heard.starts_with("COMMITTED {round} ")
  })
}

test "a server that's held up for the silence timeout doesn't commit on what it finds waiting" {
  with_server(() => {
    first = join_all("m1")
    all_but_one_confirm("m1", first)

    main_host().pause(15s)
    wait(10s)
    for station in stations { send_only("m1 {station}", "PING\n") }
    send_only("m1 temperature", "CONFIRM {first}\n")
    wait(6s)
    for station in stations { expect_goodbye("m1 {station}", "BYE silent\n") }
    expect send("operator", "STATUS m1").starts_with("OK 1\nm1 idle ")
  })
}

test "a withdrawal that's stuck behind unread replies stops the commit" {
  with_server(() => {
    first = round_in(join("m1", "material"))
    _ = join("m1", "temperature")
    for station in ["material", "temperature"] { _ = send("m1 {station}", "READY {first}") }

    // The tool has a bare socket, since `send` would read its replies.
    tool = bare_socket()
    tool.add("JOIN m1 tool\nREADY {first}\n")
    wait(1s)
    tool.add("CONFIRM {first}\n" + "READY 0-0\n".repeat(10_000) + "WITHDRAW\n")
    wait(1s)
    for station in ["material", "temperature"] {
      expect send("m1 {station}", "CONFIRM {first}") == "VERIFY {first}\nOK\n"
    }

    expect send("operator", "STATUS m1").starts_with("OK 1\nm1 catching_up waiting_for=tool ")
    _ = tool.next()
    _ = tool.next()
    expect receive("m1 material") == "ROUND {after(first)} withdrew tool\n"
  })
}
