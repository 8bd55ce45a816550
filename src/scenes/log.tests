// The limit on logged restarts. log_model.tests checks it through any run of trouble.
import server/scenarios { checkpoint, set_disk_fault, wait }
import ./steps {
  all_but_one_confirm, changeover_lines, join, join_all, last_confirm, operator, patient,
  patient_welcome, receive, round_in, send, stations, with_server, withdraw_often, withdrawal_lines,
}

with scenarios

test "only 60 of a changeover's restarts are logged in a minute, and the rest are counted" {
  with_server(patient, () => {
    (first, other) =
      (join_all("a", greeting: patient_welcome), join_all("b", greeting: patient_welcome))
    since = checkpoint()
    round = withdraw_often("a", "tool", first, 1000)
    _ = withdraw_often("b", "material", other, 1)
    for station in stations[1..] { expect round_in(receive("a {station}")) == round }
    status = operator("STATUS a")
    expect status.contains(" round={round} ") and status.ends_with(" last_restart=withdrew:tool\n")

    all_but_one_confirm("a", round)
    _ = last_confirm("a", round)
    expect changeover_lines(since)
      == withdrawal_lines("a", "tool", first, 60)
        + withdrawal_lines("b", "material", other, 1)
        + ["skipped a: 940 restarts", "committed a {round}"]
  })
}

test "the first restart after the minute is logged, after the count of those left out" {
  with_server(patient, () => {
    first = join_all("c", greeting: patient_welcome)
    since = checkpoint()
    count = each(60, 61)
    round = withdraw_often("c", "tool", first, count)
    wait(61s)
    _ = receive("c material")
    _ = withdraw_often("c", "material", round, 1)
    skipped: List<Text> = if count == 61 { ["skipped c: 1 restarts"] } else { [] }
    expect changeover_lines(since)
      == withdrawal_lines("c", "tool", first, 60)
        + skipped
        + withdrawal_lines("c", "material", round, 1)
  })
}

test "a count comes before the cancellation, even of restarts while that's being saved" {
  with_server(patient, () => {
    name = "n".repeat(128)
    expect operator("PLAN {name} p7 M R 1-2") == "OK\n"
    round = withdraw_often(name, "tool", round_in(join(name, "tool")), 70)
    since = checkpoint()
    set_disk_fault(:slow(2s))
    for connection in ["first", "second"] { expect send(connection, "CANCEL {name}") == "" }
    _ = withdraw_often(name, "tool", round, 5)
    wait(5s)
    expect changeover_lines(since) == ["skipped {name}: 15 restarts", "cancelled \"{name}\""]
  })
}
