// One run of one server, with the exact replies and log lines of cases that the other scenes don't
// spell out. Each part goes on from where the last left off.
import server/scenarios { checkpoint, close, write_bytes }
import ./steps {
  after, all_but_one_confirm, all_missing, changeover_lines, expect_goodbye, join, join_all,
  last_confirm, operator, patient, patient_welcome, ping, receive, round_in, run_second_server,
  send, with_server, withdraw_often, withdrawal_lines,
}

with scenarios

// Joins the tool station, which is the only one there, and returns its round.
fn join_tool(name: Str, want: Str = "") -> Text {
  reply = join(name, "tool")
  round = round_in(reply)
  expect reply == "{patient_welcome}{want}ROUND {round}\n" and round.ends_with("-1")
  round
}

fn heat_loses_its_zeros_and_a_reading_keeps_them() {
  since = checkpoint()
  for heat in ["007-0230", "7-230"] { expect operator("PLAN h/1 h MO RE {heat}") == "OK\n" }
  expect changeover_lines(since) == ["planned h/1 h MO RE 7-230"]

  readings: List<Text> = ["MO", "RE", "0230"]
  round = join_all("h/1", ["MO", "RE", "7-230"], patient_welcome)
  all_but_one_confirm("h/1", round, readings)
  _ = last_confirm("h/1", round, readings)
  expect operator("STATUS h/1")
    .ends_with(" machine=h mold=MO resin=RE heat=7-230 readings=MO,RE,0230\n")
}

fn one_write_goes_from_operator_to_station() {
  since = checkpoint()
  lines = "STATUS\nPLAN k/1 k MO RE 1-2\nSTATUS\nJOIN k/1 material\nSTATUS\n"
  reply = write_bytes("both", lines, 1s)
  text = reply.bytes().utf8_lossy()
  round = round_in(text)
  expect reply.is_closed() and round.ends_with("-1")
  expect text
    == "OK 0\nOK\nOK 1\nk/1 idle {all_missing} machine=k mold=MO resin=RE heat=1-2 readings=?,?,?\n"
      + "{patient_welcome}WANT RE\nROUND {round}\nBYE bad_line\n"
  expect changeover_lines(since)
    == ["planned k/1 k MO RE 1-2", "restarted k/1 {round}: disconnected material"]
}

fn reading_goes_with_its_connection() {
  round = join_tool("k/1", "WANT MO\n")
  expect send("k/1 tool", "READY {round} X") == "ERR mismatch\n"
  expect operator("STATUS k/1").ends_with(" readings=X,?,?\n")

  expect send("rebooted", "JOIN k/1 tool")
    == "{patient_welcome}WANT MO\nROUND {after(round)} replaced tool\n"
  expect_goodbye("k/1 tool", "BYE replaced\n")
  status = operator("STATUS k/1")
  expect status.contains(" last_restart=replaced:tool ") and status.ends_with(" readings=?,?,?\n")
  for connection in ["rebooted", "k/1 tool"] { close(connection) }
}

fn plan_moves_to_another_machine() {
  round = join_tool("k/1", "WANT MO\n")
  expect send("k/1 tool", "READY {round} MO") == "OK\n"
  expect operator("PLAN k/1 j MO RE 1-2") == "OK\n"
  expect receive("k/1 tool") == "WANT MO\nROUND {after(round)} replanned operator\n"

  expect operator("PLAN k/2 k MO RE 1-2") == "OK\n"
  expect operator("PLAN k/1 k MO RE 1-2") == "ERR busy k/2\n"
  expect receive("k/1 tool") == ""
  expect operator("CANCEL k/1") == "OK\n"
  expect receive("k/1 tool").starts_with("CANCELLED ")
  expect operator("CANCEL k/2") == "OK\n"
}

fn forgotten_changeover_is_logged_afresh() {
  since = checkpoint()
  first = join_tool("f")
  _ = withdraw_often("f", "tool", first, 70)
  close("f tool")
  second = join_tool("f")
  _ = withdraw_often("f", "tool", second, 1)
  expect second != first
  expect changeover_lines(since)
    == withdrawal_lines("f", "tool", first, 60)
      + ["skipped f: 11 restarts"]
      + withdrawal_lines("f", "tool", second, 1)
}

fn long_name_is_logged_in_quotes() {
  since = checkpoint()
  name = "n".repeat(128)
  expect operator("PLAN {name} m MO RE 1-2") == "OK\n"
  round = join_tool(name, "WANT MO\n")
  _ = withdraw_often(name, "tool", round, 1)
  expect operator("CANCEL {name}") == "OK\n"
  expect changeover_lines(since) == [
    "planned \"{name}\" m MO RE 1-2",
    "restarted \"{name}\" {round}: withdrew tool",
    "cancelled \"{name}\"",
  ]
}

fn second_server_gives_way() {
  _ = join_tool("last")
  expect run_second_server("") == 3
  ping("last", ["tool"])
  expect run_second_server("--data other", scenarios.port) == 1
  ping("last", ["tool"])
}

fn http_is_closed_on_and_not_run() {
  reply = write_bytes("browser", "GET / HTTP/1.1\r\n\r\nPLAN w w MO RE 1-2\n", 1s)
  expect reply.bytes().is_empty() and reply.is_closed()
  expect operator("CANCEL w") == "ERR unplanned\n"
}

test "one server goes through plans, mismatches, a flood of restarts and unwelcome callers" {
  with_server(patient, () => {
    heat_loses_its_zeros_and_a_reading_keeps_them()
    one_write_goes_from_operator_to_station()
    reading_goes_with_its_connection()
    plan_moves_to_another_machine()
    forgotten_changeover_is_logged_afresh()
    long_name_is_logged_in_quotes()
    second_server_gives_way()
    http_is_closed_on_and_not_run()
  })
}
