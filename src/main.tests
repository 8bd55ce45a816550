// These tests run the real main on a simulated network, disk and clock.
import server/scenarios { checkpoint, close, send_sigterm, write_bytes }

with scenarios

fn with_server(scenario: fn()) {
  scenarios.run(main, settings: ["--listen", "127.0.0.1:8090"], scenario)
}

// Sends a line on the named connection, which stays open, and returns what arrives in reply.
fn send(connection: Str, line: Str) -> Text {
  write_bytes(connection, "{line}\n", 200ms).bytes().utf8_lossy()
}

fn receive(connection: Str) -> Text { write_bytes(connection, "", 200ms).bytes().utf8_lossy() }

// Each of a changeover's stations has a connection named like "m1 tool".
const stations: List<Text> = ["tool", "material", "temperature"]

// Returns the id in the last ROUND notice of this text.
fn round_in(text: Str) -> Text {
  notice =
    text.lines().last_where(line => line.starts_with("ROUND ")) else panic("no ROUND: {text}")
  notice.words().get(1) else panic("no id: {notice}")
}

// Returns the id of the round that follows this one.
fn after(round: Str) -> Text {
  (series, number) = round.cut('-')
  "{series}-{(number?.to_int() else panic("not a round: {round}")) + 1}"
}

fn join(name: Str, station: Str) -> Text { send("{name} {station}", "JOIN {name} {station}") }

// Joins all three stations, and returns their round.
fn join_all(name: Str) -> Text {
  rounds = stations.map(station => round_in(join(name, station)))
  expect rounds.all(round => round == rounds[0])
  rounds[0]
}

// Has each station say READY, and checks that only then are they asked to verify.
fn all_ready(name: Str, round: Str) {
  expect send("{name} tool", "READY {round}") == "OK\n"
  expect send("{name} material", "READY {round}") == "OK\n"
  expect send("{name} temperature", "READY {round}") == "OK\nVERIFY {round}\n"
  expect receive("{name} tool") == "VERIFY {round}\n"
  expect receive("{name} material") == "VERIFY {round}\n"
}

// Takes a round to where it lacks only the temperature station's confirmation.
fn all_but_one_confirm(name: Str, round: Str) {
  all_ready(name, round)
  expect send("{name} tool", "CONFIRM {round}") == "OK\n"
  expect send("{name} material", "CONFIRM {round}") == "OK\n"
}

// ## Rounds

test "a withdrawal starts a new round, in which the old answers are stale" {
  with_server(() => {
    first = join_all("m1")
    all_but_one_confirm("m1", first)

    notice = "ROUND {after(first)} withdrew tool\n"
    expect send("m1 tool", "WITHDRAW") == "OK\n{notice}"
    expect receive("m1 material") == notice
    expect receive("m1 temperature") == notice

    expect send("m1 temperature", "CONFIRM {first}") == "ERR stale\n"
    expect send("m1 temperature", "READY {first}") == "ERR stale\n"
    expect send("m1 temperature", "CONFIRM {after(first)}") == "ERR early\n"
    all_ready("m1", after(first))
  })
}

test "a connection that closes, or is closed for a bad line, starts a new round" {
  with_server(() => {
    first = join_all("m1")
    all_but_one_confirm("m1", first)
    match each(0..4) {
      0 => close("m1 tool")
      1 => expect send("m1 tool", "CONFIRM soon") == "BYE bad_line\n"
      2 => expect send("m1 tool", "JOIN m2 tool") == "BYE bad_line\n"
      else => expect write_bytes("m1 tool", "x".repeat(300), 1s).bytes() == "BYE bad_line\n"
    }

    expect receive("m1 temperature") == "ROUND {after(first)} disconnected tool\n"
  })
}

test "a station's new connection replaces its old one, and starts a new round" {
  with_server(() => {
    first = join_all("m1")
    all_but_one_confirm("m1", first)

    notice = "ROUND {after(first)} replaced tool\n"
    expect send("rebooted", "JOIN m1 tool") == "OK\n{notice}"
    goodbye = write_bytes("m1 tool", "", 1s)
    expect goodbye.bytes() == "BYE replaced\n" and goodbye.is_closed()
    expect receive("m1 material") == notice
  })
}

test "a round's id isn't used again after everyone has left" {
  with_server(() => {
    first = round_in(join("m1", "tool"))
    close("m1 tool")
    expect receive("m1 tool") == ""
    expect round_in(join("m1", "tool")) != first
    expect send("m1 tool", "READY {first}") == "ERR stale\n"
  })
}

test "one machine's trouble and answers don't reach another" {
  with_server(() => {
    first = join_all("m1")
    other = join_all("m2")
    expect send("m2 tool", "READY {first}") == "ERR stale\n"
    close("m1 tool")
    all_ready("m2", other)
  })
}

// ## Connections

test "lines may arrive together or in pieces, and half a line doesn't hold up a notice" {
  with_server(() => {
    reply = write_bytes("slow", "JOIN m1 tool\r\nPING\r\nPING\nPI", 1s).bytes().utf8_lossy()
    first = round_in(reply)
    expect reply == "OK\nROUND {first}\nOK\nOK\n"

    _ = send("m1 material", "JOIN m1 material\nWITHDRAW")
    expect receive("slow") == "ROUND {after(first)} withdrew material\n"
    expect send("slow", "NG") == "OK\n"
  })
}

test "a shutdown says goodbye to the stations, and doesn't wait for them" {
  with_server(() => {
    _ = join_all("m1")
    since = checkpoint()
    send_sigterm()
    expect since.exit_codes() == [0]
    expect checkpoint().at - since.at < 1000
    for station in stations { expect receive("m1 {station}") == "BYE shutdown\n" }
  })
}

test "a changeover that nobody has joined is idle" {
  with_server(() => {
    expect send("operator", "STATUS press-1/order-1") == "OK 1\npress-1/order-1 idle\n"
  })
}

test "a line that isn't a request closes the connection, and the lines after it aren't run" {
  with_server(() => {
    line = each(
      "HELLO",
      "",
      "PING",
      "JOIN m1 oven",
      "STATUS a=b",
      "STATUS {"n".repeat(129)}",
      "x".repeat(257),
    )
    reply = write_bytes("stranger", "{line}\nSTATUS a\n", 1s)
    expect reply.bytes() == "BYE bad_line\n"
    expect reply.is_closed()
  })
}
