// A model of what two machines log, through any run of restarts and outcomes.
import server/scenarios { checkpoint, close, set_disk_fault, wait }
import ./steps {
  after, join, operator, receive, round_in, send, stations, with_server, withdraw_often,
}

with scenarios

type Machine = m1 | m2

table Burst  | count: Int {
  one        | 1
  fifty_nine | 59
  many       | 130
}

type Trouble =
  | withdraws(Burst)
  | leaves
  | is_planned
  | is_cancelled
  | commits
  | is_not_saved
  | waits

// What one machine's changeovers should have logged, by README.md's words. Its tool station stays
// connected until it leaves, and the others only come to confirm.
data Diary {
  machine: Text,
  number: Int = 0,
  round: Text? = none,
  plan_count: Int = 0,
  minute_began: MonotonicTime? = none,
  logged: Int = 0,
  skipped: Int = 0,
  lines: List<Text> = [],
}

fn Diary.name(self) -> Text { "{@machine}/{@number}" }

fn Diary.restart(edit self, count: Int = 1) {
  now = Clock.monotonic()
  if @minute_began is not some(began) or now - began >= 1m {
    @start_afresh()
    @minute_began = now
  }

  for _ in 0..count {
    if @logged < 60 { @lines.push("restarted {@name()}") } else { @skipped += 1 }
    @logged += 1
    @round = @round.map(round => after(round))
  }
}

fn Diary.start_afresh(edit self) {
  if @skipped > 0 { @lines.push("skipped {@name()}: {@skipped} restarts") }
  @minute_began = none
  @logged = 0
  @skipped = 0
}

fn Diary.end(edit self, outcome: Str) {
  @start_afresh()
  @lines.push("{outcome} {@name()}")
  self = Diary { machine: @machine, number: @number + 1, lines: @lines }
}

fn Diary.connect(edit self) -> Text {
  if @round is none { @round = round_in(join(@name(), "tool")) }
  _ = receive("{@name()} tool")
  @round else panic("it has just joined")
}

fn Diary.confirm(edit self) {
  round = @connect()
  for station in stations[1..] { _ = join(@name(), station) }
  readings: List<Text> = if @plan_count == 0 { ["", "", ""] } else { ["M", "R", "0"] }
  for word in ["READY", "CONFIRM"] {
    for place, station in stations {
      expect send("{@name()} {station}", "{word} {round} {readings[place]}").contains("OK\n")
    }
  }
}

fn Diary.suffer(edit self, trouble: Trouble) {
  name = @name()
  match trouble {
    :withdraws(burst) => {
      _ = withdraw_often(name, "tool", @connect(), burst.count)
      @restart(burst.count)
    }
    :leaves => if @round is not none {
      close("{name} tool")
      @restart()
      @round = none
      if @plan_count == 0 { @start_afresh() }
    }
    :is_planned => {
      @plan_count += 1
      expect operator("PLAN {name} {@machine} M R 0-{@plan_count}") == "OK\n"
      close("operator")  // It might count as silent before the next order.
      @lines.push("planned {name}")
      if @round is not none { @restart() }
    }
    :is_cancelled => {
      _ = operator("CANCEL {name}")
      close("operator")
      if @plan_count > 0 { @end("cancelled") }
    }
    :commits => {
      @confirm()
      @end("committed")
    }
    :is_not_saved => {
      set_disk_fault(:full)
      @confirm()
      wait(1100ms)
      set_disk_fault(:ok)
      for station in stations[1..] { close("{name} {station}") }
      @restart(3)
    }
    :waits => wait(28s)
  }
}

// Steps begin 7 seconds apart and take under 3, so the end of a minute is never a near thing.
test "whatever two machines go through, each logs what the limit allows and counts the rest" (
  steps: List<(Machine, Trouble)>,
) {
  set_time_limit(120s)
  with_server(["--silence-timeout", "24h"], () => {
    var diaries = Machine.all.map(machine => Diary { machine: machine.name })
    var next_step = Clock.monotonic()
    since = checkpoint()
    opening = Machine.all.map(machine => (machine, Trouble.withdraws(:many)))
    ending = Machine.all.map(machine => (machine, Trouble.commits))
    for (machine, trouble) in opening + steps + ending {
      diaries[Int(machine)].suffer(trouble)
      while next_step <= Clock.monotonic() { next_step += 7s }
      wait(next_step - Clock.monotonic())
    }

    lines = since.log_lines().map(line => {
      if line.starts_with("skipped ") { line } else { line.words().list().first_items(2).join(" ") }
    })

    for diary in diaries {
      expect lines.filter(line => line.contains(" {diary.machine}/")) == diary.lines
    }
  })
}
