# Reviews

## 2027-01-06, at a59e66e
Tried on the built server:
- Odd and longest names, heats, readings, lines and timeouts, split lines and half-closed connections.
- 18,000 random changeovers, 30 at a time, with and without `--planned-only`, through withdrawals,
  mismatches, silences, new plans, cancellations and 41 kills or stops. The stations always agreed,
  no abandoned round committed, and every commit fitted its last plan.
- A withdrawal or a close behind up to 9,000 PINGs, racing the last CONFIRM on a paused server.
- 10,000 plans with 3,333 machines at once, floods from other stations, and really full memory.
- A disk that refuses writes, a second server on the same data, a linked, moved or removed data
  folder, and each data file cut short, damaged or missing. Damage that loses data stops the start,
  except in the last record after a kill, which is dropped with a line in the log.

### Bug: the listing stops working well before memory is full
**Input.** Start with `STET_MEMORY=128M`. Open 9,000 plans, `PLAN openN omN M R 1-2`. Build up some
history: PLAN and CANCEL 520,000 other names of 128 characters, with a machine, mold and resin of
32. That takes a minute or two on 50 connections. With nothing else going on, send `STATUS`.

**Right answer.** `OK n` and the listing, about 1 MB, which took 0.01 s after 480,000 names. SPEC.md
and rule 7 say that the operator can see who's holding things up, and no page says that a listing
may be refused. Nor is memory full: the server went on to take over 60,000 more plans.

**What it did.** It sent nothing for 30 s, then `BYE full`, and closed. It did so at every later try,
and after a restart, while JOIN, PLAN and `STATUS name` worked. Four operators who asked at once got
`BYE full` after 30, 60, 90 and 120 s. With `STET_MEMORY=64M` and 280,000 names, 1,500 open plans
fail in the same way, and 50 don't.

### For the owner to decide
Each of these was seen, and could hurt a user. The first three aren't in NOTES.md.
1. **A reconnection that gets `BYE full` leaves the station's old CONFIRM standing.** Tool and
   material confirmed, and memory was filled (under long timeouts). With its old connection still
   open, as after a reboot, tool joined again and got `BYE full`. Temperature then confirmed, and the
   round committed. With room in memory, that JOIN restarts the round. Rule 2 and "counts when its
   JOIN is read" suggest a restart, but the ticket's "a refused JOIN changes nothing" suggests none.
2. **A data folder that's swapped just after a save can lose a commit, with no warning.** The folder
   was renamed and a copy put in its place, and the next changeover committed, all within about
   10 ms of the save before. After a restart with `DATA_THERE=1`, that changeover was idle, and
   committed a second time (16 of 18 tries). With a pause of 10 ms or more, the server always noticed
   and answered `not_saved`. Should README.md say to stop the server before moving its data?
3. **No connection is kept for an operator.** With 9,999 stations and one operator connected, another
   operator's `STATUS` gets `BYE full`.
4. **`--planned-only` doesn't catch a mistyped order that's an old name** (NOTES.md's open question).
   With p7/1024 committed earlier and p7/1042 planned, `JOIN p7/1024 tool` gets the old COMMITTED,
   which means "resume production", and nothing is logged. Orders that are numbered in sequence make
   such a slip likely.
5. **Nor does it catch one that's another machine's open plan.** That JOIN takes the place of the
   other machine's station, which gets `BYE replaced`, and restarts its round. With no sign-in, any
   caller can also cancel a plan for good.
6. **Three limits in NOTES.md each let a round commit.** A reconnection behind 200 new connections
   lost to a later CONFIRM in 20 of 20 tries on a paused server. After a pause, a station that had
   been silent for 3.4 s counted, with a timeout of 2 s. And CONFIRMs that were sent 2 ms after the
   READYs, without reading VERIFY, counted.
7. **Stations can flood the log.** Three that withdrew without a pause wrote 60 MB a second, and one
   that retried a refused JOIN wrote 11,000 lines a second. During the withdrawals, another machine's
   replies still came within 4 ms.
