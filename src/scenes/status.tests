// What STATUS shows an operator.
import net
import runtime
import server/scenarios { set_disk_fault, wait, write_bytes_until }
import ./steps {
  after, all_but_one_confirm, bare_socket, join, join_all, operator, patient, ping, receive,
  round_in, send, with_server,
}

with scenarios

test "a changeover that nobody has joined, or that everyone has left, is idle" {
  with_server(() => {
    idle = "OK 1\nm1 idle waiting_for=tool,material,temperature\n"
    expect send("operator", "STATUS m1") == idle
    _ = join_all("m1")
    wait(16s)
    expect send("operator", "STATUS m1") == idle
    expect send("operator", "STATUS") == "OK 0\n"
  })
}

test "the listing says who is holding up each changeover, and for how long" {
  with_server(() => {
    verifying = join_all("m2")
    all_but_one_confirm("m2", verifying)
    gathering = after(round_in(join("m1", "tool")))
    _ = send("m1 material", "JOIN m1 material\nWITHDRAW\nREADY {gathering}")
    wait(5s)
    ping("m2", ["tool"])

    expect send("operator", "STATUS").lines() == [
      "OK 2",
      "m1 gathering waiting_for=tool,temperature waited=5s round={gathering} tool=joined:5s "
        + "material=ready:5s temperature=absent last_restart=withdrew:material",
      "m2 verifying waiting_for=temperature waited=5s round={verifying} tool=confirmed:0s "
        + "material=confirmed:5s temperature=ready:5s",
    ]
  })
}

test "an operator that stops reading doesn't hold up another's listing" {
  with_server(() => {
    _ = join("m1", "tool")
    stalled = bare_socket()
    stalled.add("STATUS\n".repeat(2000))
    wait(5s)
    expect send("operator", "STATUS").starts_with("OK 1\nm1 gathering ")
    _ = stalled.next()
  })
}

test "a changeover waits for the disk, and once committed it leaves the listing" {
  with_server(() => {
    round = join_all("m1")
    all_but_one_confirm("m1", round)
    set_disk_fault(:slow(1s))
    expect send("m1 temperature", "CONFIRM {round}") == "OK\n"
    expect send("operator", "STATUS m1").starts_with("OK 1\nm1 saving waiting_for=disk ")

    wait(2s)
    time = receive("m1 tool").trim_prefix("COMMITTED {round} ")
    expect send("operator", "STATUS m1") == "OK 1\nm1 committed round={round} at={time}"
    expect send("operator", "STATUS") == "OK 0\n"
  })
}

test "the listing has each changeover once, in order of name, with or without a plan" {
  with_server(() => {
    for name in ["m", "m-2", "m2"] { expect operator("PLAN {name} {name} M R 0-999") == "OK\n" }
    for name in ["m2", "m-1"] { _ = join(name, "tool") }
    expect operator("STATUS").lines().map(line => line.words().list()[..2].join(" "))
      == ["OK 4", "m idle", "m-1 gathering", "m-2 idle", "m2 gathering"]
  })
}

// Returns the lines that come within two seconds, without the words that count seconds.
fn ask_at_length(requests: Str, line_count: Int) -> List<Text> {
  reply = write_bytes_until(
    "operator",
    requests,
    2s,
    so_far => so_far.bytes().count(byte => byte == '\n') >= line_count,
  )
  reply.bytes()
    .utf8_lossy()
    .lines()
    .map(line => line.words().filter(word => not word.ends_with("s")).join(" "))
}

type Presence = planned | joined | both

// Repeating the pattern makes the listing up to 100 KB long.
test "a listing is each changeover's own status, in order, even with memory short" (
  pattern: [Presence; 5],
) {
  set_time_limit(120s)
  with_server(patient, () => {
    names = List.filled_by(each(5, 400), i => "{i}/".pad_end(128, 'x'))
    var sockets = List<net.Conn>()
    for i, name in names {
      socket = bare_socket()
      if pattern[i % 5] is not :joined { socket.add("PLAN {name} m{i} M R 1-2\n") }
      if pattern[i % 5] is not :planned { socket.add("JOIN {name} tool\n") }
      sockets.push(socket)
    }

    wait(5s)
    runtime.simulate_memory_shortage(each(false, true))
    each_alone =
      ask_at_length(names.sorted().map(name => "STATUS {name}\n").join(""), names.size * 2)
    expect ask_at_length("STATUS\n", names.size + 1)
      == ["OK {names.size}"] + each_alone.filter(line => line != "OK 1")
    expect sockets.size == names.size
  })
}
