# Mold change barrier

When a plastics factory changes the mold in a machine, three stations have to agree before
production resumes. The tool station has clamped the mold, the material station has loaded the right
plastic, and the temperature station has reached its heat. This TCP server holds all three until
each is ready, asks each to verify once more, and then announces a *commit*. If a station withdraws,
disconnects or goes silent before that, they all start over in a new *round*.

An operator can plan a changeover, so that each station is checked against the plan, and can cancel
it or see who's holding it up. Thousands of machines can be changing over at once, and plans,
commits and cancellations are kept on disk.

## Try a changeover
Build the server and start it. It's ready when it prints `listening on 127.0.0.1:7000`, and the
warnings about a new data folder and about backups are normal on a first run.

    stet build
    tmp/main --listen 127.0.0.1:7000

Then paste this into bash in another terminal. It plans a changeover, and plays its three stations.

    # Joins as the station $1, and answers with the reading $2 until the server closes.
    station() {
      exec 3<> /dev/tcp/127.0.0.1/7000
      echo "JOIN p7/1042 $1" >&3
      while read -r word rest <&3; do
        echo "$1: $word $rest"
        case $word in
          ROUND) echo "READY ${rest%% *} $2" >&3 ;;
          VERIFY) echo "CONFIRM $rest $2" >&3 ;;
        esac
      done
    }

    exec 4<> /dev/tcp/127.0.0.1/7000
    echo "PLAN p7/1042 p7 M-88 PP-H350 225-235" >&4
    head -n 1 <&4
    (station tool M-88 & station material PP-H350 & station temperature 230 & wait)

The plan gets `OK`, and then each station prints what it's sent. These are the tool station's lines,
though yours will have another round id and time, and be mixed with the other two stations' lines:

    tool: OK silence_ms=15000 verify_ms=30000
    tool: WANT M-88
    tool: ROUND 5e0d5da2b183e0b8-1
    tool: OK
    tool: VERIFY 5e0d5da2b183e0b8-1
    tool: OK
    tool: COMMITTED 5e0d5da2b183e0b8-1 2027-01-07T08:48:02.419Z

If you paste it again, the plan gets `ERR committed` and each station is told of the same commit,
since a changeover commits only once. Press Ctrl-C in the first terminal to stop the server.

## Running the server
| Option | Default | What it sets |
|-|-|-|
| `--listen` | It has to be given | The address where stations and operators connect |
| `--data` | `data` | The folder for what's saved |
| `--silence-timeout` | `15s` | How long a station may send nothing |
| `--verify-timeout` | `30s` | How long the stations have to confirm, once they're asked |
| `--planned-only` | Off | That a station is refused if its changeover has no plan (see Plans) |

There's no sign-in. Whoever can reach the port can act as any station, plan, cancel and read the
status, so listen only on a network that you trust.

After the first run, set `DATA_THERE=1` in the server's environment. Otherwise a wrong or missing
folder starts it with nothing saved, and a changeover could commit a second time. **Stop the server
before you move or replace its data,** or a commit could be lost with no warning, and made again.

| Exit code | Meaning |
|-|-|
| 0 | It was stopped by SIGTERM or Ctrl-C |
| 1 | It failed in some other way than those below, as when its port is taken |
| 2 | An option is wrong, or `DATA_THERE=1` is set and the data is missing |
| 3 | Another server is using the data |
| 4 | The data is damaged |

## The protocol
Each message is a line of words, which has at most 256 bytes and ends in LF or CR LF. A line that's
unknown, out of place or too long gets `BYE bad_line`, and for a station that's a disconnection.
A station uses one connection for one changeover.

**Give every changeover a name of its own,** such as the machine and the work order. Whoever joins a
name that has committed is told of that commit at once. A name is 1 to 128 letters, digits and
`- _ . : /`, and case matters.

| A station sends | Meaning |
|-|-|
| `JOIN name station` | Its first line. The station is `tool`, `material` or `temperature` |
| `READY round [reading]` | It's ready. It may take as long as it needs to get there |
| `CONFIRM round [reading]` | It was asked to verify, has checked once more, and is still ready |
| `WITHDRAW` | It isn't ready after all. It stays joined |
| `PING` | It's still there. Send one every third of `silence_ms`, even while verifying |

Each line gets one reply, in order, unless the connection ends first. That's `OK`, or `ERR stale`
for an answer to another round, `ERR early` for a CONFIRM before VERIFY, or `ERR too_late` for a
WITHDRAW after the round was decided, whose outcome is on its way. A reading can be refused too (see
Plans). Notices can come between replies:

| The server sends | Meaning |
|-|-|
| `WANT value` | What the plan asks of this station. With a plan, it comes just before each ROUND |
| `ROUND round [cause stations]` | Nothing said so far counts. Say READY with this id when you are |
| `VERIFY round` | All three are ready. Check again, and then CONFIRM or WITHDRAW |
| `COMMITTED round time` | Resume production. This is final, and the connection closes |
| `CANCELLED time` | An operator called it off. This is final, and the connection closes |
| `BYE reason` | The connection closes: `silent`, `replaced`, `bad_line`, `unplanned`, `full` or `shutdown` |

A round's cause is `withdrew`, `disconnected`, `silent`, `replaced` (the station joined again on
another connection), `no_answer` (it didn't confirm in time, or couldn't be caught up on),
`not_saved` (the server couldn't save the commit), `mismatch` or `replanned`, which has `operator`
in place of the stations. If a connection ends without COMMITTED or CANCELLED, join again to learn
the outcome. After `BYE unplanned`, check the name first.

**The order of lines.** One station's lines count in the order that it sent them, and different
stations' in the order that the server reads them, which may not be the order in which they arrived.
So a station is sent VERIFY only once its connection has nothing unread, and a CONFIRM that arrived
before then is early. And after the third CONFIRM the server catches up: it decides the round only
once it has found nothing unread on each of the three connections. A WITHDRAW or a close that
reached the server before that CONFIRM always stops the commit. A later one either stops it or is
too late.

**A JOIN counts only once it's read.** One that takes the place of a connected station is let in
even when memory is full. But a connection that's turned away before its JOIN is read can't count,
as when the server has all the connections that it can take. That gets `BYE full` or a reset, and
what the station said on its old connection stands until that closes or goes silent.

## Plans
An operator gives orders on a connection that hasn't joined, which stays open after `OK` or `ERR`.
Here `>` marks what the operator sends:

    > PLAN p7/1042 p7 M-88 PP-H350 225-235
    OK
    > PLAN p7/1043 p7 M-90 ABS 240-250
    ERR busy p7/1042
    > CANCEL p7/1042
    OK

**`PLAN name machine mold resin low-high`** opens a plan, which keeps its machine busy until the
changeover commits or is cancelled. Machine, mold and resin are each 1 to 32 of a name's characters,
and the heat is in whole degrees from 0 to 999, with low at most high. Repeating an open plan
changes nothing. A new or different one replaces any that the name had, and restarts any round. The
refusals, in order, are `ERR committed` or `ERR cancelled` if the name has that outcome,
`ERR busy other` if the machine has another open plan, and `ERR full` if it would make over 10,000
open plans or memory is full.

**`CANCEL name`** ends an open plan for good, and may be repeated. It gets `ERR committed` if the
name has committed, and `ERR unplanned` if it never had a plan.

Either gets `OK` once it's on disk, or `ERR not_saved` if it can't be saved, which leaves the plan
as it was. One that finds the round decided waits for the outcome.

Orders and commits wait for the disk, but a station's replies and `STATUS` on another connection
don't, however slow its syncs are and however much is being saved. If the log goes to a file,
though, the server waits for each write to that file.

**Readings.** With a plan, each READY and CONFIRM has to end with a reading that fits: the mold from
the tool station, the resin from material, and from temperature a whole number in the range, ends
included. A reading is 1 to 32 of a name's characters. Unless the answer is stale, a missing or
unfitting one gets `ERR mismatch` and doesn't count, and from a station that was ready it restarts
the round. Once the round is decided, it gets `ERR too_late` instead. With no plan, an answer with a
reading gets `ERR unplanned` and doesn't count.

**Insisting on plans.** With `--planned-only`, which takes no value, stations can't start a
changeover that has no open plan. So a mistyped order is caught at the station:

    > JOIN p7/1024 tool
    BYE unplanned

The connection closes, and anything sent after the JOIN is ignored. That's the reply even if memory
is full. The server logs `refused p7/1024 tool: unplanned`, and doesn't remember the name, which can
be joined once a PLAN for it has got `OK`. A station that joins a committed or cancelled changeover
is still told of that outcome, even if it never had a plan. The option isn't saved, so the server
may be started with it or without it on the same data.

## Who's holding things up
On a connection that hasn't joined, `STATUS` lists the changeovers that are under way or have an
open plan, and `STATUS name` shows one. The reply is `OK n` and then n lines. You can ask
from bash:

    exec 3<> /dev/tcp/127.0.0.1/7000
    echo STATUS >&3; timeout 1 cat <&3

If one changeover is waiting for its temperature station, the reply looks like this:

    OK 1
    press-7/order-1042 verifying waiting_for=temperature waited=12s round=5e0d5da2b183e0b8-2 tool=confirmed:1s material=confirmed:3s temperature=ready:9s last_restart=withdrew:material

The whole listing comes whenever there's memory for a new changeover's JOIN. If memory is fuller
than that and the listing doesn't fit, the reply is `BYE full`, within two seconds.

A changeover is `gathering`, `verifying`, `catching_up` or `saving`, and `waited` is how long it has
been so. Each station is `absent`, or else `joined`, `ready` or `confirmed`, with the time since its
last line. A changeover is `idle` if no station is connected, and `STATUS name` may also say
`committed` or `cancelled`. A planned changeover's line ends like this:

    machine=p7 mold=M-88 resin=PP-H350 heat=225-235 readings=M-88,ABS,?

The readings are the latest from the present connections of tool, material and temperature, fitting
or not, stale answers aside, or else `?`. A commit keeps those last confirmed before the decision.

## The log
Plans, restarts, commits, cancellations, failed saves and unplanned JOINs are logged to standard
error, in lines like these:

    planned p7/1042 p7 M-88 PP-H350 225-235
    restarted p7/1042 5e0d5da2b183e0b8-1: withdrew tool
    committed p7/1042 5e0d5da2b183e0b8-2
    cancelled p7/1043

A name of 64 characters or more is put in double quotes, except in the `refused` and `skipped`
lines. A restart that blames several stations has their list in quotes too.

At most 60 of a changeover's restarts are logged in a minute. The minute begins with a logged
restart, and the first restart after it begins the next. Those left out are counted in one line,
`skipped name: n restarts`, before the changeover's next logged restart or its outcome, or when it's
forgotten, which is when it has no station, plan or outcome. A count may be lost when the server
stops.

## What's proved, and what's only tested
The rules of a round, and of what may be saved, are proved:
- A round is decided only when all three stations have been asked to verify it, and have confirmed
  it in time. An answer that names another round doesn't count.
- When an undecided round is told of a withdrawal, a disconnection or a timeout, all of its answers
  are thrown out.
- A saved commit or cancellation is never replaced or removed, and no changeover gets both.
- A planned changeover commits only with three readings that fit the plan in force, and a machine
  never has two open plans.

What joins those rules to the outside world is only tested. That includes reading and sending lines,
telling each round of what happens on its connections, the status, the log, and that every station
learns the same outcome after a crash or a power failure. Nothing proves that a client is ever
answered. The two sections below draw the line exactly, and NOTES.md has the known limits.

### The proofs in detail
A changeover's *barrier* (src/barrier.stet) keeps its stations and their answers in memory. Once it
has *decided* a round, the commit is saved in the store, and then announced.

These hold for a barrier, going by the events and times that it's told of. That it's told of each
one is only tested, apart from a reconnection (below).
- A round is decided exactly when all three stations have confirmed in time, and the server has then
  caught up on each connection in time, with every station still joined and none silent.
- A station's confirmation counts only once it has been asked to verify that round, and nobody is
  asked until all three are ready.
- A station can answer only for itself, and only for the current round. A round's number never goes
  back, and nor does its phase.
- With a plan, an answer counts only if its reading fits, and with none, only if it has no reading.
  A round has one plan from start to end, and is decided only on three confirmed readings that fit
  it. Those are from each station's last CONFIRM that got `OK` before the decision.
- Before the decision, a withdrawal, a ready station's mismatch, a new plan, a disconnection, a
  reconnection, a silence or a missed verification deadline starts a new round, with none of the old
  answers. No other message does, and nor does the plan that it already has.
- A station's silence is timed from its own last message, and the verification from its start. The
  barrier's next deadline is exactly the first moment at which a timeout applies.
- A station is dropped exactly when it has been silent for the timeout, leaves or is replaced. The
  others stay joined.
- `OK` to a WITHDRAW means that the round is over, and `OK` to an answer in an undecided round means
  that it stands. Each `ERR` to a station is chosen exactly when the protocol says.
- No station can undo a decision.
- The barrier is waiting for exactly the stations whose answer is missing, or that the server hasn't
  caught up on.

These hold for each change that the store saves:
- A commit or a cancellation is never replaced or removed, and no changeover gets both.
- A commit has the name and round of the decision that was handed over to be saved. That the barrier
  did decide that round is checked at every handover. Once a decision has been given up, so that the
  stations can verify again, it can't be handed over.
- A decision becomes a commit exactly when the changeover has no outcome, and the round's plan, or
  its lack of one, is still in force. A planned commit has that plan and the decision's readings,
  which fit it.
- A machine never gets a second open plan. A plan stays open until its changeover has an outcome,
  and none is opened after that.
- When the store says `OK` to a PLAN or CANCEL, that plan or cancellation is in it, and when it
  refuses one, nothing changes. No order changes another changeover.

A save is handed from the thread that answers clients to the store's own thread. These hold on each
side, and the crossing between the two is only tested.
- To save a commit or an order, or to settle a save that's in doubt, the first thread hands over
  just that job, once. It then reports the result or the failure that comes back, unchanged.
- For each job, the store's thread makes just that job's write, and replies to that job's caller
  with how the write ended. A commit is tried once more only if the first try had no effect.

These hold for the code around them. Where it looks up a plan or an outcome in the store, they go by
what the latest lookup found. That a lookup finds just what's on disk is only tested.
- The thread that answers stations and operators never calls the store, even to read.
- An event on one changeover's barrier leaves every other barrier as it was.
- The only outcome that a station is told of is the one found for its changeover, and it joins a
  barrier only if none was found.
- A JOIN that has been read reaches its barrier, however full memory is, unless an outcome was
  found, it's refused as unplanned, or the station was found to have no connection there.
- With `--planned-only`, a station joins a barrier only if a plan was found for its changeover. It's
  refused as unplanned only with that option, and only if neither a plan nor an outcome was found.
  Such a refusal changes no barrier and saves nothing.
- A station counts as asked to verify, or as caught up on, only if its socket had nothing waiting at
  the latest look.
- A decided round starts over only if its save has ended for certain, and no outcome was found after
  that.
- A save clears a barrier away only if the changeover's outcome was found, and an order does so only
  if its cancellation was found.

The proofs stop there. They take the word of Stet's libraries for what the store and the sockets do,
and say nothing about a call that panics, or about what other tasks do between two calls. Nor do
they say that a station or an operator is ever answered.

### The tests in detail
The rest is tested, mostly by running the whole server on a simulated network, disk and clock. The
tests cover these things:
- Parsing and wording lines, noticing closed connections, and waking at the deadlines.
- That a barrier is told of each event, with the right changeover, station and time. A model of two
  machines checks every byte that their stations are sent, through timeouts, replaced connections,
  plans, cancellations, full memory and restarts of the server, with and without `--planned-only`.
- What STATUS shows, when a listing is refused, and that a good JOIN is let in.
- What's logged. It's proved only that one minute's restarts are each logged or counted, and that
  the first 60 are logged. A model checks the log through minutes, outcomes and forgotten names.
- Which refusal an order gets, what it's told after a failed save, that a good one is taken, that an
  outcome frees the machine, and that a saved plan reaches its barrier.
- That every new commit has a plan under `--planned-only`, from the JOIN to the save. The steps are
  proved above: a station joins only with an open plan, that stays open until there's an outcome,
  and a commit has the plan in force. Putting them together is only tested, and so are the refusal's
  reply and log line, and that other stations are sent nothing.
- That an order which got `OK` survives a power failure, that one which got `ERR not_saved` is gone,
  and what operators and stations are told when an order races the commit or another order.
- That catching up misses no line, even one that's already in the server's own buffer. So it's
  tested, and not proved, that trouble which arrived before the last CONFIRM stops the commit, and
  that a CONFIRM which arrived before VERIFY was sent is early.
- That each decided round is handed over once, and is then saved. If the task that has it is
  stopped, as it may be when memory runs short, another takes over and finds out if it was saved.
- That a job reaches the store's thread and is started there, and that its reply comes back. Also
  that every earlier save has ended before that thread says that one in doubt is settled.
- That all stations learn the same outcome, with a crash, a power failure or a disk fault at each
  step of the save.
- That round ids differ after a restart of the server, or after everyone has left. They begin with
  63 random bits, so a repeat is very unlikely and not impossible.
- The reason in each `BYE`, and the limits on lines and on time. Full memory is simulated, and is
  real only in the scripts below.

`stet prove` checks the proofs, and `stet test --scripts` runs the tests and the scripts in test/,
which use the built server.

test/run.stet takes 3,300 machines through the built server at once, fills its 10,000 connections,
and then kills it. test/held_up.stet pauses the built server while a withdrawal, a close or a reset
races the last CONFIRM. test/crowd.stet checks that a station doesn't wait behind a crowd of
operators. test/plans.stet opens 10,000 of the longest plans, lists them, commits or cancels 3,000
at once, and then kills the server. test/planned_only.stet has 5,000 mistyped orders refused in the
middle of a planned round. test/slow_disk.stet has a round go on through a flood of orders, while
strace delays the store's syncs. test/listing.stet asks for the longest listings with little memory.

The scripts in slow/ take minutes, so run them by hand. With 64 MB really filled, full_memory.stet
reconnects a station, burst.stet commits 300 machines at once on a slow disk, and long_history.stet
asks for listings. flood.stet slows every sync for 200 seconds. Build one as in
`stet build slow/burst.stet --dev -o tmp/burst`, and run it in an empty folder, with the built
server's path in `PROGRAM` and a free port in `PORT`.

## The source
| In src/ | What it does |
|-|-|
| main.stet | It starts the server, and claims who may call each function that a rule rests on |
| changeover.stet, plan.stet | They define names, rounds and plans, and which readings fit a plan |
| protocol.stet | It parses each line that a client sends, and words every reply but the status |
| talk.stet | It takes each connection, and answers it until it joins a changeover |
| admission.stet | It decides whether a JOIN is let in |
| session.stet | It serves a station from its JOIN to the end of its connection |
| status.stet, listing_room.stet | They word the status, and say whether a listing fits in memory |
| barrier.stet | It has the rules of one changeover's rounds |
| floor.stet | It keeps every barrier in memory |
| changeover_log.stet | It words every log line about a changeover, and limits those of restarts |
| decisions.stet | It hands each decided round to the recorder |
| recorder.stet | It has a decided round saved, and then finishes the round or gives it up |
| planner.stet | It has an operator's order saved, and then brings the barrier into line |
| saver.stet | It carries each save to the store's thread, and its result back |
| ledger.stet | It defines the plans, commits and cancellations on disk, and how they may change |

A commit goes from the floor through decisions.stet, recorder.stet and saver.stet to the ledger. An
order goes from talk.stet through planner.stet and saver.stet to the ledger.

A module's own tests are beside it, in a .tests file of the same name. The tests that run the whole
server in a simulation are called *scenes*, and are in src/scenes/, apart from one in main.tests.

| In src/scenes/ | What it tests |
|-|-|
| rounds.tests | Withdrawals, disconnections, stale answers and timeouts |
| commits.tests | Saving a commit and announcing it, whatever the disk does |
| held_up.tests | The order of lines on a server that's held up |
| connections.tests | Bad lines, shutdowns, and the limits on lines, time and memory |
| status.tests | What STATUS shows |
| plans.tests, planned_only.tests | Plans, readings, cancellations and `--planned-only` |
| order_races.tests | Orders that race a commit or each other, or meet a bad disk |
| log.tests, log_model.tests | The limit on logged restarts, by example and against a model |
| model.tests | Every byte that two machines' stations are sent, against a model |
| tour.tests | Exact replies, log lines and exit codes through one run of a server |

The scenes share the steps in src/scenes/steps.tests, and the scripts share those in test/helpers/.
