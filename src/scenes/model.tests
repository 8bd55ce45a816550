// A model of two machines, which is written from the owner's words and README.md. After each of any
// run of steps, it checks every byte that each station was sent, which connections were closed, and
// what the operator sees.
import runtime
import server/scenarios { close, wait, write_bytes }
import ./steps {
  Ending, after, end_server, operator, planned_only, round_in, start_with, stations, with_server,
}

with scenarios

type Machine = m1 | m2
type Place = Int where 0 <= it < 3  // An index into `stations`.
type Answer = ready | confirm

// A plan, and a temperature that fits it. Either machine's changeover may ask for the spare press.
table Recipe | is_on_spare: Bool | mold: Str | resin: Str | heat: Str | degrees: Str {
  usual      | false             | "M-1"     | "PP"       | "225-235" | "225"
  hotter     | false             | "M-1"     | "PP"       | "230-240" | "240"
  moved      | true              | "M-2"     | "ABS"      | "0-0"     | "0"
}

type Action =
  | connect(Place)  // If it's connected already, this replaces that connection.
  | disconnect(Place)
  | withdraw(Place)
  | ready(Place)
  | confirm(Place)
  | ping(Place)
  | replay(Place)  // The station sends the answers of the last round that was thrown out.
  | misread(Place, Answer, Bool)  // Its reading is wrong, or if true and there's a plan, missing.
  | cancel
  | everyone_connects
  | everyone_is_ready
  | everyone_confirms
  | everyone_pings

type Step =
  | act(Machine, Action)
  | act_while_verifying(Machine, Action)  // Random actions seldom get this far by themselves.
  | plan(Machine, Recipe)
  | minute_passes
  | minute_passes_with_pings
  | server_restarts(Ending)
  | memory_changes          // It becomes full, or has room again.
  | option_changes(Ending)  // It restarts with --planned-only if that was off, or else without.

// Steps are taken in the first 15 seconds of a minute. So silences run out in the next 15 and
// verifications after that, and no deadline is a near thing.
const model_silence = 75s
const model_verify = 95s
const model_welcome = "OK silence_ms=75000 verify_ms=95000\n"
const model_timeouts: List<Text> = ["--silence-timeout", "75s", "--verify-timeout", "95s"]

fn ask_status(name: Str) -> List<Text> { operator("STATUS {name}").words().map(word => copy word) }

// ## One changeover

// One connection, with what it has had and should have had since it was last checked.
data Link { got: Text = "", owed: Text = "", is_closed: Bool = false, should_close: Bool = false }

data Holder { connection: Text, heard_at: MonotonicTime, reading: Text = "?" }

data Model {
  name: Text,
  links: Map<Text, Link> = Map(),
  link_count: Int = 0,
  holders: Map<Int, Holder> = Map(),
  ready: Set<Int> = Set(),
  confirmed: Set<Int> = Set(),
  asked_at: MonotonicTime? = none,
  round: Text = "",
  notice: Text = "",  // The latest ROUND.
  old_rounds: List<Text> = ["0-0"],
  announcement: Text? = none,
  recipe: Recipe? = none,
  is_cancelled: Bool = false,
  is_planned_only: Bool = false,
  is_memory_full: Bool = false,
}

fn Model.link(edit self, connection: Str) -> edit Link { @links.get_or_insert(connection, Link {}) }

fn Model.exchange(edit self, connection: Str, lines: Str) {
  reply = write_bytes(connection, lines, 20ms)
  edit link = @link(connection)
  link.got.add(reply.bytes().utf8_lossy())
  link.is_closed = reply.is_closed()
}

// The station sends a line, if it's connected, and is owed this reply.
fn Model.say(edit self, place: Place, line: Str, reply: Str) {
  edit holder = @holders.get(place) else return
  holder.heard_at = Clock.monotonic()
  connection = copy holder.connection
  @exchange(connection, "{line}\n")
  @link(connection).owed.add("{reply}\n")
}

fn Model.tell_all(edit self, notice: Str) {
  for holder in @holders.values() { @link(holder.connection).owed.add(notice) }
}

// The server owes the station this last line, and then closes its connection.
fn Model.dismiss(edit self, place: Int, last_line: Str) {
  holder = @holders.swap_remove(place) else return
  edit link = @link(holder.connection)
  link.owed.add(last_line)
  link.should_close = true
}

fn Model.forget_round(edit self) {
  @ready = Set()
  @confirmed = Set()
  @asked_at = none
  if @round != "" { @old_rounds.push(copy @round) }
  @round = ""
}

fn Model.start_over(edit self, cause: Str, culprits: Str) {
  next = after(@round)
  @forget_round()
  @round = next
  @notice = "ROUND {@round} {cause} {culprits}\n"
  for place in @holders.keys() { @tell_round(place) }
}

fn Model.tell_round(edit self, place: Int) {
  want = @recipe.map(recipe => "WANT {[recipe.mold, recipe.resin, recipe.heat][place]}\n") else ""
  notice = want + @notice
  connection = copy @holders[place].connection
  @link(connection).owed.add(notice)
}

fn Model.fitting(self, place: Int) -> Text {
  @recipe.map(recipe => "{[recipe.mold, recipe.resin, recipe.degrees][place]}") else ""
}

// The station answers the current round, with a reading unless that's "".
fn Model.answer(edit self, place: Place, answer: Answer, reading: Str, reply: Str) {
  @say(place, "{answer.name.upper_ascii()} {@round} {reading}".trim(), reply)
  if reading != "" { @holders[place].reading = reading }
}

fn Model.press(self, recipe: Recipe) -> Text {
  if recipe.is_on_spare { "spare" } else { @name }
}

fn Model.plan(edit self, recipe: Recipe, other: Model) {
  reply = operator("PLAN {@name} {@press(recipe)} {recipe.mold} {recipe.resin} {recipe.heat}")
  if @announcement is not none {
    expect reply == if @is_cancelled { "ERR cancelled\n" } else { "ERR committed\n" }
  } else if recipe.is_on_spare
      and other.recipe?.is_on_spare == true
      and other.announcement is none {
    expect reply == "ERR busy {other.name}\n"
  } else if @is_memory_full and @recipe != recipe {
    expect reply == "ERR full\n"
  } else {
    expect reply == "OK\n"
    if @recipe == recipe { return }
    @recipe = recipe
    if not @holders.is_empty() { @start_over("replanned", "operator") }
  }
}

fn Model.cancel(edit self) {
  reply = operator("CANCEL {@name}")
  if @announcement is not none {
    expect reply == if @is_cancelled { "OK\n" } else { "ERR committed\n" }
  } else if @recipe is none {
    expect reply == "ERR unplanned\n"
  } else {
    expect reply == "OK\n"
    @is_cancelled = true
    @finish("CANCELLED")
  }
}

fn Model.missing(self) -> Text {
  done = if @ready.size == 3 { @confirmed } else { @ready }
  [0, 1, 2].filter(place => not done.has(place)).map(place => stations[place]).join(",")
}

fn Model.needs_plan(self) -> Bool {
  @is_planned_only and @recipe is none and @announcement is none
}

fn Model.connect(edit self, place: Place) {
  @link_count += 1
  connection = "{@name} {stations[place]} {@link_count}"
  holder = Holder { connection, heard_at: Clock.monotonic() }
  @exchange(connection, "JOIN {@name} {stations[place]}\n")
  if @needs_plan() {
    @holders[place] = holder
    return @dismiss(place, "BYE unplanned\n")
  }

  if @is_memory_full and @announcement is none and not @holders.has(place) {
    @holders[place] = holder
    return @dismiss(place, "BYE full\n")
  }

  @link(connection).owed.add(model_welcome)
  if @announcement is some(announcement) {
    @holders[place] = holder
    return @dismiss(place, copy announcement)
  }

  if @holders.is_empty() {
    @forget_round()
    @round = round_in(@link(connection).got)
    @notice = "ROUND {@round}\n"
    expect not @old_rounds.has(@round)
  } else if @holders.has(place) {
    @dismiss(place, "BYE replaced\n")
    @start_over("replaced", stations[place])
  }

  @holders[place] = holder
  @tell_round(place)
}

// The model can't know the time of an outcome, so it takes that from the operator's view.
fn Model.finish(edit self, outcome: Str) {
  words = ask_status(@name)
  time = words.first_where(word => word.starts_with("at=")) else panic("{@name} has no outcome")
  announcement = "{outcome} {time.trim_prefix("at=")}\n"
  for place in 0..3 { @dismiss(place, announcement) }
  @announcement = announcement
}

// Takes an action against the server, and works out what should follow from it.
fn Model.act(edit self, action: Action) {
  match action {
    :connect(place) => @connect(place)
    :disconnect(place) => if @holders.swap_remove(place) is some(holder) {
      @check_link(holder.connection)
      close(holder.connection)
      @links.swap_remove(holder.connection)
      wait(10ms)
      @start_over("disconnected", stations[place])
    }
    :withdraw(place) => if @holders.has(place) {
      @say(place, "WITHDRAW", "OK")
      @start_over("withdrew", stations[place])
    }
    :ready(place) => if @holders.has(place) {
      now = Clock.monotonic()
      @answer(place, :ready, @fitting(place), "OK")
      if @ready.add(place) and @ready.size == 3 {
        @asked_at = now
        @tell_all("VERIFY {@round}\n")
      }
    }
    :confirm(place) => if @holders.has(place) {
      @answer(place, :confirm, @fitting(place), if @ready.size == 3 { "OK" } else { "ERR early" })
      if @ready.size == 3 { @confirmed.add(place) }
      if @confirmed.size < 3 { return }
      if not @is_memory_full or @recipe is not none { return @finish("COMMITTED {@round}") }
      wait(1100ms)  // Memory is so short that the store takes a commit only in place of a plan.
      @start_over("not_saved", stations.join(","))
    }
    :ping(place) => @say(place, "PING", "OK")
    :replay(place) => for word in ["READY", "CONFIRM"] {
      @say(place, "{word} {@old_rounds[@old_rounds.size - 1]}", "ERR stale")
    }
    :misread(place, answer, is_missing) => if @holders.has(place) {
      if @recipe is none { return @answer(place, answer, "241", "ERR unplanned") }
      @answer(place, answer, if is_missing { "" } else { "241" }, "ERR mismatch")
      if @ready.has(place) { @start_over("mismatch", stations[place]) }
    }
    :cancel => @cancel()
    :everyone_connects => for place in 0..3 {
      if not @holders.has(place) { @connect(place) }
    }
    :everyone_is_ready => for place in 0..3 { @act(:ready(place)) }
    :everyone_confirms => for place in 0..3 { @act(:confirm(place)) }
    :everyone_pings => for place in 0..3 { @act(:ping(place)) }
  }
}

// Works out what the time that has passed should have done, in the order that it happened.
fn Model.follow_clock(edit self) {
  now = Clock.monotonic()
  for entry in @holders.entry_list().sorted_by(entry => entry.value.heard_at) {
    if now - entry.value.heard_at < model_silence { break }
    @dismiss(entry.key, "BYE silent\n")
    @start_over("silent", stations[entry.key])
  }

  if @announcement is none and @asked_at is some(asked_at) and now - asked_at >= model_verify {
    @start_over("no_answer", @missing())
  }
}

fn Model.check_link(edit self, connection: Str) {
  if not @link(connection).is_closed { @exchange(connection, "") }
  edit link = @link(connection)
  expect (connection, link.got[..], link.is_closed)
    == (connection, link.owed[..], link.should_close)
  link.got = ""
  link.owed = ""
}

fn Model.check_links(edit self) {
  for connection in @links.keys() { @check_link(connection) }
  @links.retain((_, link) => not link.is_closed)
}

fn Model.check_status(self) {
  words = ask_status(@name)
  if @recipe is some(recipe) {
    has_committed = @announcement is not none and not @is_cancelled
    readings = [0, 1, 2].map(place => if has_committed {
      @fitting(place)
    } else {
      "{@holders.get(place)?.reading else "?"}"
    })

    expect words.last_items(5).join(" ")
      == "machine={@press(recipe)} mold={recipe.mold} "
        + "resin={recipe.resin} heat={recipe.heat} readings={readings.join(",")}"
  } else {
    expect not words.any(word => word.starts_with("machine="))
  }

  if @is_cancelled {
    expect words[3] == "cancelled" and @announcement == "CANCELLED {words[4].trim_prefix("at=")}\n"
  } else if @announcement is some(announcement) {
    expect words[3] == "committed" and words[4] == "round={@round}"
    expect announcement.ends_with(" {words[5].trim_prefix("at=")}\n")
  } else if @holders.is_empty() {
    expect words[3] == "idle" and words[4] == "waiting_for=tool,material,temperature"
  } else {
    expect words[3] == if @ready.size == 3 { "verifying" } else { "gathering" }
    expect words[4] == "waiting_for={@missing()}" and words[6] == "round={@round}"
  }
}

// ## Both machines

data Factory { models: List<Model>, minute_began: MonotonicTime }

fn Factory.pass_minute(edit self) {
  close("operator")  // It would count as silent by then.
  @minute_began += 1m
  wait(@minute_began - Clock.monotonic())
  for edit model in @models { model.follow_clock() }
}

fn Factory.restart_server(edit self, ending: Ending) {
  close("operator")
  end_server(ending)
  for edit model in @models {
    for place in 0..3 { model.dismiss(place, "BYE shutdown\n") }
    if ending is :shutdown { model.check_links() }
    for connection in model.links.keys() { close(connection) }
    model.links = Map()
  }

  start_with(
    if @models[0].is_planned_only { model_timeouts + planned_only } else { model_timeouts }
  )
}

fn Factory.take_step(edit self, step: Step) {
  if Clock.monotonic() - @minute_began > 10s { @take_step_now(:minute_passes_with_pings) }
  @take_step_now(step)
}

fn Factory.take_step_now(edit self, step: Step) {
  match step {
    :act(machine, action) => @models[Int(machine)].act(action)
    :act_while_verifying(machine, action) => {
      for next in [Action.everyone_connects, :everyone_is_ready, :confirm(0), action] {
        @models[Int(machine)].act(next)
      }
    }
    :plan(machine, recipe) => {
      other = copy @models[1 - Int(machine)]
      @models[Int(machine)].plan(recipe, other)
    }
    :minute_passes => @pass_minute()
    :minute_passes_with_pings => {
      for edit model in @models { model.act(:everyone_pings) }
      @pass_minute()
    }
    :server_restarts(ending) => @restart_server(ending)
    :memory_changes => {
      for edit model in @models { model.is_memory_full = not model.is_memory_full }
      runtime.simulate_memory_shortage(@models[0].is_memory_full)
    }
    :option_changes(ending) => {
      for edit model in @models { model.is_planned_only = not model.is_planned_only }
      @restart_server(ending)
    }
  }

  for edit model in @models {
    model.check_links()
    model.check_status()
  }
}

fn follow_model(steps: [Step]) {
  with_server(model_timeouts, () => {
    models = Machine.all.map(machine => Model { name: machine.name })
    var factory = Factory { models, minute_began: Clock.monotonic() }
    for machine in Machine.all { factory.take_step(:act(machine, :everyone_connects)) }
    for step in steps { factory.take_step(step) }

    // Stations that have been let in are heard to the end of a round, even with memory full.
    if factory.models[0].is_memory_full {
      for machine in Machine.all {
        factory.take_step(:act_while_verifying(machine, :everyone_confirms))
      }

      factory.take_step(:memory_changes)
    }

    // Whatever went before, each changeover that wasn't cancelled can still commit.
    for machine in Machine.all {
      if factory.models[Int(machine)].needs_plan() { factory.take_step(:plan(machine, :usual)) }
      factory.take_step(:act_while_verifying(machine, :everyone_confirms))
      expect factory.models[Int(machine)].announcement is not none
    }
  })
}

// ## Runs

test "two machines follow the model" (steps: List<Step>) {
  set_time_limit(120s)
  follow_model(steps)
}

test "two planned machines follow the model" (steps: List<Step>) {
  set_time_limit(120s)
  plans: List<Step> = [:plan(:m1, :usual), :plan(:m2, :moved)]
  follow_model(plans + steps)
}

test "two machines follow the model under --planned-only" (steps: List<Step>) {
  set_time_limit(120s)
  opening: List<Step> = [:option_changes(:kill), :plan(:m1, :usual)]
  follow_model(opening + steps)
}

test "two machines that were let in follow the model once memory is full" (steps: List<Step>) {
  set_time_limit(120s)
  opening: List<Step> = [:plan(:m1, :usual), :memory_changes]
  follow_model(opening + steps)
}

// Generated runs vary, so this one is sure to meet each cause of a restart.
test "two machines follow the model through every kind of trouble" {
  follow_model([
    :act_while_verifying(:m1, :withdraw(1)),
    :act_while_verifying(:m1, :disconnect(0)),
    :act_while_verifying(:m2, :ping(2)),
    :minute_passes_with_pings,
    :minute_passes_with_pings,
    :act_while_verifying(:m2, :connect(1)),
    :act(:m2, :replay(1)),
    :minute_passes,
    :act(:m2, :ping(0)),
    :minute_passes,
    :act_while_verifying(:m1, :everyone_confirms),
    :server_restarts(each(Ending.all)),
    :act(:m1, :connect(2)),
    :act_while_verifying(:m2, :replay(2)),
  ])
}

test "two machines follow the model through every turn of a plan" {
  follow_model([
    :act_while_verifying(:m1, :misread(2, :confirm, false)),
    :act(:m1, :cancel),
    :plan(:m1, :usual),
    :act(:m1, :misread(0, :confirm, true)),
    :act_while_verifying(:m1, :misread(0, :ready, false)),
    :act_while_verifying(:m1, :connect(1)),
    :plan(:m1, :usual),
    :plan(:m1, :hotter),
    :plan(:m1, :moved),
    :server_restarts(each(Ending.all)),
    :plan(:m2, :moved),
    :act_while_verifying(:m1, :cancel),
    :plan(:m1, :usual),
    :plan(:m2, :moved),
    :act_while_verifying(:m2, :everyone_confirms),
    :act(:m2, :cancel),
  ])
}

test "two machines follow the model as --planned-only is turned on and off" {
  ending = each(Ending.all)
  follow_model([
    :act_while_verifying(:m1, :confirm(1)),
    :option_changes(ending),
    :act_while_verifying(:m1, :everyone_confirms),
    :act(:m1, :cancel),
    :plan(:m2, :moved),
    :act_while_verifying(:m2, :connect(1)),
    :plan(:m1, :moved),
    :act(:m1, :connect(0)),
    :act_while_verifying(:m2, :cancel),
    :act(:m2, :connect(2)),
    :option_changes(ending),
    :act_while_verifying(:m1, :everyone_confirms),
    :option_changes(ending),
    :act(:m1, :connect(1)),
  ])
}
