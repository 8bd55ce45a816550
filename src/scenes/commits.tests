// A changeover has one outcome, which every station learns, whatever the disk does.
import runtime
import tasks
import server/scenarios {
  close, kill, main_host, power_loss, send_sigterm, set_disk_fault, start, wait,
}
import ./steps {
  after, all_but_one_confirm, all_ready, join_all, last_confirm, receive, send, stations, welcome,
  with_server,
}

with scenarios

fn announcement_in(text: Str) -> Text? {
  copy text.lines().first_where(line => line.starts_with("COMMITTED"))
}

test "a station that reconnects learns the same outcome, even after a power failure" {
  with_server(() => {
    round = join_all("m1")
    all_but_one_confirm("m1", round)
    announcement = last_confirm("m1", round)
    expect send("again", "JOIN m1 tool\nWITHDRAW") == "{welcome}{announcement}"

    power_loss()
    start([])
    expect send("later", "JOIN m1 material") == "{welcome}{announcement}"
  })
}

test "answers from before a restart of the server don't count after it" {
  with_server(() => {
    first = join_all("m1")
    all_but_one_confirm("m1", first)
    kill()
    start([])
    for station in stations { close("m1 {station}") }

    second = join_all("m1")
    all_but_one_confirm("m1", second)
    expect send("m1 temperature", "CONFIRM {first}") == "ERR stale\n"
    _ = last_confirm("m1", second)
  })
}

test "nobody hears of a commit until it's on disk, and meanwhile nobody can undo it" {
  with_server(() => {
    round = join_all("m1")
    all_but_one_confirm("m1", round)
    set_disk_fault(:slow(3s))
    expect send("m1 temperature", "CONFIRM {round}") == "OK\n"
    expect send("m1 tool", "WITHDRAW") == "ERR too_late\n"
    for station in stations { close("m1 {station}") }
    expect send("again", "JOIN m1 material") == welcome

    // Another machine doesn't wait for the disk.
    all_ready("m2", join_all("m2"))

    wait(3s)
    expect receive("again").starts_with("COMMITTED {round} ")
  })
}

test "a commit that can't be saved is verified again" {
  with_server(() => {
    first = join_all("m1")
    all_but_one_confirm("m1", first)
    set_disk_fault(:full)
    expect send("m1 temperature", "CONFIRM {first}") == "OK\n"
    wait(2s)
    for station in stations {
      expect receive("m1 {station}") == "ROUND {after(first)} not_saved tool,material,temperature\n"
    }

    set_disk_fault(:ok)
    all_but_one_confirm("m1", after(first))
    _ = last_confirm("m1", after(first))
  })
}

test "while a commit may or may not be on disk, the stations are told nothing" {
  with_server(() => {
    first = join_all("m1")
    all_but_one_confirm("m1", first)
    set_disk_fault(:error)
    expect send("m1 temperature", "CONFIRM {first}") == "OK\n"
    wait(4s)
    expect receive("m1 tool") == ""

    set_disk_fault(:ok)
    wait(3s)
    expect receive("m1 tool") == "ROUND {after(first)} not_saved tool,material,temperature\n"

    power_loss()
    start([])
    expect send("again", "JOIN m1 tool").starts_with("{welcome}ROUND ")
  })
}

test "a doubtful commit is settled even if the disk or the memory has filled up since" {
  with_server(() => {
    first = join_all("m1")
    all_but_one_confirm("m1", first)
    set_disk_fault(:error)
    expect send("m1 temperature", "CONFIRM {first}") == "OK\n"
    wait(2s)
    expect receive("m1 tool") == ""

    // The fault `:full` would also refuse writes to the space that the store keeps in reserve.
    set_disk_fault(:ok)
    if each(true, false) {
      main_host().edit_disk(disk => disk.free_bytes = 0)
    } else {
      runtime.simulate_memory_shortage(true)
    }

    wait(3s)
    expect receive("m1 tool") == "ROUND {after(first)} not_saved tool,material,temperature\n"
  })
}

// This runs many times, with a crash, a power loss, a full disk or a failed sync at each step.
test "whatever fails during a commit, every station learns the same outcome, and it lasts" {
  with_server(() => {
    round = join_all("m1")
    all_but_one_confirm("m1", round)
    heard_first = simulate(() => send("m1 temperature", "CONFIRM {round}"))
    wait(3s)
    heard = heard_first + stations.map(station => receive("m1 {station}")).join("")

    outcome = announcement_in(send("again", "JOIN m1 tool"))
    for line in heard.lines() {
      if line.starts_with("COMMITTED") { expect outcome == line }
      if line.contains("not_saved") { expect outcome is none }
    }

    if outcome is some(line) { expect line.starts_with("COMMITTED {round} ") }
    power_loss()
    start([])
    expect announcement_in(send("later", "JOIN m1 material")) == outcome
  })
}

test "a shutdown during a save leaves one outcome, which lasts" {
  with_server(() => {
    round = join_all("m1")
    all_but_one_confirm("m1", round)
    set_disk_fault(:slow(each(1s, 3s, 10s)))
    expect send("m1 temperature", "CONFIRM {round}") == "OK\n"
    send_sigterm()
    expect receive("m1 tool") == "BYE shutdown\n"

    set_disk_fault(:ok)
    start([])
    outcome = announcement_in(send("again", "JOIN m1 tool"))
    power_loss()
    start([])
    expect announcement_in(send("later", "JOIN m1 material")) == outcome
  })
}

test "a withdrawal that races the last confirmation either stops the commit or is too late" {
  with_server(() => {
    round = join_all("m1")
    all_but_one_confirm("m1", round)
    (withdrawer, confirmer) = simulate(
      only: [],
      () => tasks.all(
        () => send("m1 tool", "WITHDRAW"),
        () => send("m1 temperature", "CONFIRM {round}"),
      ),
    )

    outcome = announcement_in(send("again", "JOIN m1 material"))
    expect (outcome is none) == withdrawer.starts_with("OK\n")
    expect announcement_in(withdrawer) == outcome and announcement_in(confirmer) == outcome
  })
}

test "two machines whose stations all confirm at once each commit their own round" {
  with_server(() => {
    names = ["m1", "m2"]
    rounds = names.map(name => join_all(name))
    for index, name in names { all_ready(name, rounds[index]) }

    replies = simulate(
      only: [],
      () => tasks.map_index(
        6,
        i => send("{names[i / 3]} {stations[i % 3]}", "CONFIRM {rounds[i / 3]}"),
      ),
    )
    for i, reply in replies {
      expect reply.starts_with("OK\nCOMMITTED {rounds[i / 3]} ") and reply == replies[i / 3 * 3]
    }
  })
}
