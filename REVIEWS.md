# Reviews
The bugs below have since been fixed, and so have the first review's question 1 and the restarts in
its question 7. NOTES.md has the other questions as limits.

## 2027-01-06, at a59e66e
Tried on the built server:
- Odd and longest names, heats, readings, lines and timeouts, split lines and half-closed connections.
- 18,000 random changeovers, 30 at a time, with and without `--planned-only`, through withdrawals,
  mismatches, silences, new plans, cancellations and 41 kills or stops. The stations always agreed,
  no abandoned round committed, and every commit fitted its last plan.
- A withdrawal or a close behind up to 9,000 PINGs, racing the last CONFIRM on a paused server.
- 10,000 plans with 3,333 machines at once, floods from other stations, and really full memory.
- A disk that refuses writes, a second server on the same data, a linked, moved or removed data
  folder, and each data file cut short, damaged or missing. Damage that loses data stops the start,
  except in the last record after a kill, which is dropped with a line in the log.

### Bug: the listing stops working well before memory is full
**Input.** Start with `STET_MEMORY=128M`. Open 9,000 plans, `PLAN openN omN M R 1-2`. Build up some
history: PLAN and CANCEL 520,000 other names of 128 characters, with a machine, mold and resin of
32. That takes a minute or two on 50 connections. With nothing else going on, send `STATUS`.

**Right answer.** `OK n` and the listing, about 1 MB, which took 0.01 s after 480,000 names. SPEC.md
and rule 7 say that the operator can see who's holding things up, and no page says that a listing
may be refused. Nor is memory full: the server went on to take over 60,000 more plans.

**What it did.** It sent nothing for 30 s, then `BYE full`, and closed. It did so at every later try,
and after a restart, while JOIN, PLAN and `STATUS name` worked. Four operators who asked at once got
`BYE full` after 30, 60, 90 and 120 s. With `STET_MEMORY=64M` and 280,000 names, 1,500 open plans
fail in the same way, and 50 don't.

### For the owner to decide
Each of these was seen, and could hurt a user. The first three aren't in NOTES.md.
1. **A reconnection that gets `BYE full` leaves the station's old CONFIRM standing.** Tool and
   material confirmed, and memory was filled (under long timeouts). With its old connection still
   open, as after a reboot, tool joined again and got `BYE full`. Temperature then confirmed, and the
   round committed. With room in memory, that JOIN restarts the round. Rule 2 and "counts when its
   JOIN is read" suggest a restart, but the ticket's "a refused JOIN changes nothing" suggests none.
2. **A data folder that's swapped just after a save can lose a commit, with no warning.** The folder
   was renamed and a copy put in its place, and the next changeover committed, all within about
   10 ms of the save before. After a restart with `DATA_THERE=1`, that changeover was idle, and
   committed a second time (16 of 18 tries). With a pause of 10 ms or more, the server always noticed
   and answered `not_saved`. Should README.md say to stop the server before moving its data?
3. **No connection is kept for an operator.** With 9,999 stations and one operator connected, another
   operator's `STATUS` gets `BYE full`.
4. **`--planned-only` doesn't catch a mistyped order that's an old name** (NOTES.md's open question).
   With p7/1024 committed earlier and p7/1042 planned, `JOIN p7/1024 tool` gets the old COMMITTED,
   which means "resume production", and nothing is logged. Orders that are numbered in sequence make
   such a slip likely.
5. **Nor does it catch one that's another machine's open plan.** That JOIN takes the place of the
   other machine's station, which gets `BYE replaced`, and restarts its round. With no sign-in, any
   caller can also cancel a plan for good.
6. **Three limits in NOTES.md each let a round commit.** A reconnection behind 200 new connections
   lost to a later CONFIRM in 20 of 20 tries on a paused server. After a pause, a station that had
   been silent for 3.4 s counted, with a timeout of 2 s. And CONFIRMs that were sent 2 ms after the
   READYs, without reading VERIFY, counted.
7. **Stations can flood the log.** Three that withdrew without a pause wrote 60 MB a second, and one
   that retried a refused JOIN wrote 11,000 lines a second. During the withdrawals, another machine's
   replies still came within 4 ms.

## 2027-01-06, second review, at a1c49f0
The code is as it was above, so that bug and those questions stand. Tried on the built server, with
nothing lost and no wrong outcome:
- Data saved by the release before plans (d212ac1), after a stop and after a kill. Every commit was
  kept. That release refuses to start on data that has plans.
- Syncs, writes and truncations that fail during a commit, followed by a PLAN and a CANCEL, and then
  a recovery or a kill. Also 3,000 machines confirming at once on a slow disk and on a full one.
- 12 handovers by `STET_TAKE_OVER` during 11,500 changeovers, and 30 kills during 2 million changes
  of plan.
- 1.3 million lines cut at random, a station whose every write ends mid-line, TCP urgent data before
  a WITHDRAW, and an operator that resets its connection while its order is being saved.
- Names that look like paths or HTTP, odd options, a log that's blocked, closed or full, a limit of
  128 open files, and 300,000 names that were joined and left, which leaked no memory.

Both bugs need heavy load, and both restart rounds that should have gone on. To make the disk slow,
attach `strace -f -o /dev/null -p PID -e trace=CALLS -e inject=CALLS:delay_exit=TIME` to the server.

### Bug: a burst of commits panics, and resets stations that confirmed in time
**Input.** Start with `STET_MEMORY=64M`. Open 300 plans, `PLAN pN mN M R 1-2`. PLAN and CANCEL 230,000
other names of 128 characters, with a machine, mold and resin of 32, and restart. The log says that
34 MB are in use. Join ten other machines, and bring all 300 to VERIFY. One more JOIN and one more
PLAN still get `OK`. Delay `fdatasync` by 100 ms, and send all 900 CONFIRMs without a pause.

**Right answer.** All 300 commit, if need be slowly. Rule 1 says that production resumes if all
confirm in time and the disk works. NOTES.md lets a save that's short of memory end in `not_saved`,
but nothing lets a station that was let in be reset, or be blamed for it.

**What it did.** In 5 of 5 tries, 85 to 107 machines had a station's connection reset, with no `BYE`,
and their rounds restarted. The log has `task stopped: Panic … "the shared state can't grow, because
the process is near its memory limit"`, and blames the station, as in `disconnected material`. It
also happened once with no delay on the disk: with 250,000 old names, and as many machines as were
let in, 295 of 340 lost a station. With 150,000 old names, all 300 commit. With 240,000, over 100 got
`not_saved` in place of a reset, and those could commit when they tried again one at a time.

### Bug: a slow disk can freeze the whole server, which then drops healthy stations as silent
**Input.** Start with the defaults and no data. Join three stations to `by`, have two say READY, and
have all three PING every 5 s. Delay `fdatasync,fsync` by 2 s. On each of 1,000 other connections,
PLAN and CANCEL 15 names, as long as those above. Keep asking for `STATUS by`.

**Right answer.** The orders are slow, but PING and STATUS are answered, and `by` keeps its round,
since it has nothing to save (rules 6 and 7). That's what happens when one PLAN's sync takes 20 s.
NOTES.md says that a server that's held up counts its stations as silent, but not that other
machines' saves can hold it up.

**What it did.** It stopped answering for 8 s, and later for 16 s. After that, 89 s and 12,000 orders
in, all three stations got `BYE silent`, and the log blamed them. With a delay of 3 s, the longer
freeze was 21 to 24 s, with the same end in 3 of 3 tries. With 1 s, freezes of up to 8 s kept coming
back, and nobody was dropped. The log says `A task has held a core for over 250 ms`.

### For the owner to decide
1. **There's no limit on how stale a commit can be when it's announced.** The disk had already
   stalled, for 90 s in all, when a round was decided. Three seconds later tool withdrew, and
   temperature reported 500 against a plan of 1-2. Both got `ERR too_late`, and closed, and an
   operator sent CANCEL. Over 80 s later, material got COMMITTED and the operator `ERR committed`.
   That's as NOTES.md says, but neither the log nor the commit's status shows that anyone objected.
   Should a late withdrawal or mismatch at least be logged?
2. **Operators that don't read can keep the listing from one that does.** With `STET_MEMORY=128M` and
   9,000 plans, 500 connections each sent eight STATUS lines and read nothing. Another operator's
   listing took 51 s. With 64M and 400 of them, it hadn't come after 60 s. Stations were answered
   within 11 ms throughout, and no round restarted.
