# Mold change barrier

A TCP server that lets a molding machine resume production only when its tool, material and
temperature stations have all verified the changeover in the same round. Thousands of machines can
be changing over at once, and commits are kept on disk.

    stet build
    tmp/main --listen 127.0.0.1:7000

`--data` names the folder for the commits (`data`). `--silence-timeout` is how long a station may
send nothing (`15s`), and `--verify-timeout` is how long the stations have to confirm (`30s`).
There's no sign-in, so listen only on a network that you trust.

After the first run, set `DATA_THERE=1` in its environment. Otherwise a wrong or missing folder
starts it with no commits, and a changeover could commit a second time.

## The protocol
Each message is a line of words. A station uses one connection for one changeover. Here `>` is what
the tool station sends:

    > JOIN press-7/order-1042 tool
    OK silence_ms=15000 verify_ms=30000
    ROUND 5e0d5da2b183e0b8-1
    > READY 5e0d5da2b183e0b8-1
    OK
    ROUND 5e0d5da2b183e0b8-2 withdrew material
    > READY 5e0d5da2b183e0b8-2
    OK
    VERIFY 5e0d5da2b183e0b8-2
    > CONFIRM 5e0d5da2b183e0b8-2
    OK
    COMMITTED 5e0d5da2b183e0b8-2 2027-01-06T05:48:02.419Z

**Give every changeover a name of its own,** such as the machine and the work order. Whoever joins a
name that has committed is told of that commit at once. A name is 1 to 128 letters, digits and
`- _ . : /`, and case matters.

| A station sends | Meaning |
|-|-|
| `JOIN name station` | Its first line. The station is `tool`, `material` or `temperature` |
| `READY round` | It's ready. It may take as long as it needs to get there |
| `CONFIRM round` | It was asked to verify, has checked once more, and is still ready |
| `WITHDRAW` | It isn't ready after all. It stays joined |
| `PING` | It's still there. Send one every third of `silence_ms`, even while verifying |

Each line gets one reply, in order, unless the connection ends first. That's `OK`, or `ERR stale`
for an answer to another round, `ERR early` for a CONFIRM before VERIFY, or `ERR too_late` for a
WITHDRAW after the round was decided, whose outcome is on its way. Notices can come between replies:

| The server sends | Meaning |
|-|-|
| `ROUND round [cause stations]` | Nothing said so far counts. Say READY with this id when you are |
| `VERIFY round` | All three are ready. Check again, and then CONFIRM or WITHDRAW |
| `COMMITTED round time` | Resume production. This is final, and the connection closes |
| `BYE reason` | The connection closes: `silent`, `replaced`, `bad_line`, `full` or `shutdown` |

A round's cause is `withdrew`, `disconnected`, `silent`, `replaced` (the station joined again on
another connection), `no_answer` (it didn't confirm in time, or couldn't be caught up on) or
`not_saved` (the server couldn't save the commit). If a connection ends without COMMITTED, join
again to learn the outcome.

**The order of lines.** One station's lines count in the order that it sent them, and different
stations' in the order that the server reads them, which may not be the order in which they arrived.
So a station is sent VERIFY only once its connection has nothing unread, and a CONFIRM that arrived
before then is early. And after the third CONFIRM the server catches up: it decides the round only
once it has found nothing unread on each of the three connections. A WITHDRAW or a close that
reached the server before that CONFIRM always stops the commit. A later one either stops it or is
too late. A JOIN on a new connection counts only once it's read.

## Who's holding things up
On a connection that hasn't joined, `STATUS` lists the changeovers under way, and `STATUS name`
shows one. The reply is `OK n` and then n lines. In bash:

    exec 3<> /dev/tcp/127.0.0.1/7000
    echo STATUS >&3; timeout 1 cat <&3

    OK 1
    press-7/order-1042 verifying waiting_for=temperature waited=12s round=5e0d5da2b183e0b8-2 tool=confirmed:1s material=confirmed:3s temperature=ready:9s last_restart=withdrew:material

A changeover is `gathering`, `verifying`, `catching_up` or `saving`, and `waited` is how long it has
been so. Each station is `absent`, or else `joined`, `ready` or `confirmed`, with the time since its
last line. `STATUS name` may also say `committed`, or `idle` if no station is connected. Restarts
and commits are logged to standard error.

## What's proved
These hold for one changeover's barrier (src/barrier.stet), whatever events it's given:
- A round is decided exactly when its three confirmations have come in time, and each connection has
  then been reported as caught up in time, with every station still joined and none silent.
- A station's confirmation counts only once it has been reported as asked in that round, and nobody
  is asked until all three are ready.
- The only answer that's ever recorded is the speaker's own, for the current round. A round's
  number never goes back, and nor does its phase.
- Before the decision, a withdrawal, a disconnection, a reconnection, a silence or a missed
  verification deadline starts a new round, with none of the old answers. No other message does.
- A station's silence is timed from its own last message, and the verification from its start. The
  barrier's next deadline is exactly the first moment at which a timeout applies.
- A station loses its seat exactly when it has been silent for the timeout, leaves or is replaced.
  The others keep theirs.
- `OK` to a WITHDRAW means that the round is over, and `OK` to an answer in an undecided round means
  that it stands. Each `ERR` is chosen exactly when the protocol says.
- No station can undo a decision.
- The stations that it's said to be waiting for are exactly those whose answer is missing, or that
  haven't been caught up on.

These hold for the store:
- No change replaces or removes a commit.
- The only commit that's ever added has the name and round of a `Decision`. That can't be copied,
  and reopening the round uses it up. That its changeover's barrier is decided in that round is
  checked each time one is made.

These hold for the code around them:
- An event on one changeover's barrier leaves every other barrier as it was.
- A station is only ever announced the commit that the latest lookup of its changeover found, and
  joins a barrier only if that found none.
- A station is reported as asked, or as caught up, only if its socket had nothing waiting at the
  latest look.
- A decided round is reopened only if its commit wasn't found after the save had ended for certain,
  and is cleared away only if it was found.

The proofs stop there. They take the word of Stet's libraries for what the store and the sockets do,
and say nothing about a call that panics, or about what other tasks do between two calls.

## What's only tested
The rest is tested, mostly by running the whole server on a simulated network, disk and clock:
- Parsing and wording lines, noticing closed connections, and waking at the deadlines.
- That a barrier is told of each event, with the right changeover, station and time. A model of two
  machines checks every byte that their stations are sent, through timeouts, replaced connections
  and restarts of the server.
- That catching up misses no line, even one that's already in the server's own buffer. So it's
  tested, and not proved, that trouble which arrived before the last CONFIRM stops the commit, and
  that a CONFIRM which arrived before VERIFY was sent is early.
- That each decided round gets one `Decision`, which is then saved. If the task that has it is
  stopped, as it may be when memory runs short, another takes over and finds out if it was saved.
- That a lookup finds only what's on disk, and that all stations learn the same outcome, with a
  crash, a power failure or a disk fault at each step of the save.
- That round ids differ after a restart of the server, or after everyone has left. They begin with
  63 random bits, so a repeat is very unlikely and not impossible.
- The reason in each `BYE`, and the limits on lines and on time. Full memory is only simulated.

test/run.stet takes 3,300 machines through the built server at once, fills its 10,000 connections,
and then kills it. test/held_up.stet pauses the built server while a withdrawal, a close or a reset
races the last CONFIRM. test/crowd.stet checks that a station doesn't wait behind a crowd of
operators.

## The source
main.stet starts the server. talk.stet takes each connection, and passes it to session.stet for a
station or status.stet for an operator, using protocol.stet's lines. floor.stet holds every
barrier in memory, and recorder.stet saves their decisions in commits.stet's store.
