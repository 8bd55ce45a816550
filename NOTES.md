# Notes

## Rules that must always hold
1. Production never resumes unless the tool, material and temperature stations each confirmed in the
   same round, after all three were ready and it had itself been sent VERIFY. If they all do so in
   time and the disk works, it resumes.
2. If a station withdraws, disconnects, goes silent or joins again before the commit, nothing that
   anyone said before then counts, not even a READY. A withdrawal or a close that reached the server
   before the last confirmation is before the commit, whichever the server reads first. A new JOIN
   counts once the server has read it, however full memory is. A mismatch from a station that was
   ready is a withdrawal.
3. A late or repeated answer never counts toward the current round, even after a reconnection or a
   restart of the server.
4. A changeover commits at most once, and is never both committed and cancelled.
5. Once any station has been told of a commit or a cancellation, every station that asks is told of
   the same one, even after a power failure, and with or without `--planned-only`.
6. One machine never disturbs another. Its trouble never restarts or commits another's changeover,
   and its commits never cut off a station that was let in and answers in time. No save holds up a
   station's replies, or the status on another connection.
7. The operator can see which stations a changeover is waiting for, and looking never restarts a
   round.
8. A planned changeover commits only if all three stations confirmed, in one round, readings that
   fit the plan then in force.
9. A plan or cancellation that got `OK` survives a power failure.
10. A machine never has two open plans.
11. While `--planned-only` is on, every new commit has a plan. A JOIN that gets `BYE unplanned`
    changes nothing, and no other station hears of it.
12. Leaving a restart out of the log changes nothing that a station or an operator is sent, and
    hides no line about another changeover.

## Other rules
**Rounds**
- If the server can't catch up on a station, because it stops reading or sends without any pause,
  rule 2 comes before rule 1's promise to resume. Its VERIFY or the commit waits, and the round
  restarts when a timeout runs out.
- After the last CONFIRM, catching up has a verification timeout of its own.
- An answer that's repeated in its own round gets `OK`, and counts once.
- Any well-formed line counts as a sign of life, even a stale answer. Part of a line doesn't.
- A line is timed from when the server reads it. So if the server is held up for the silence
  timeout, its stations count as silent, even though they were pinging.
- A station that reads slowly is sent only the latest ROUND, and one that stops reading goes silent.
- Once a changeover is forgotten, its limit on logged restarts starts afresh. One with a plan keeps
  its minute and its count, even while no station is connected.

**Plans and readings**
- A heat or a temperature reading is only digits, and may have leading zeros. So `0230` is 230, and
  `230.0` fits no plan. A reading is shown as it was sent, and a heat without its leading zeros.
- An answer with no reading leaves the station's last one in the status. A reading that got
  `ERR unplanned` shows there once the changeover has a plan.
- A cancelled changeover's readings are always `?,?,?`.

**Saving**
- A PLAN or CANCEL that's still being saved when the round is decided comes first. If it's saved,
  that round doesn't commit. If the disk fails it, the commit may fail too, and then the round
  restarts with `not_saved`.
- While a commit is being saved, a station that joins gets no notice until the outcome is known.
- While the disk can't say whether a commit or an order was saved, nobody is told how it ended.
- With `--planned-only`, a JOIN that comes while its first PLAN is still being saved doesn't wait,
  and gets `BYE unplanned`.
- Orders and commits are saved in the order that they come, and at most one for each 2 MB of the
  memory limit is under way. So with little memory and a slow disk, one may wait long for its turn.
- A save that's cut short for lack of memory isn't tried again. If it didn't reach the disk, the
  round restarts with `not_saved`.

**Connections and memory**
- A connection that hasn't joined gets `BYE silent` after 60 seconds of silence. So does any
  connection that takes over 30 seconds to send one line.
- Operators take turns at the full listing, under 1,000 a second in all, and the stations are heard
  between turns. `STATUS name` doesn't wait for a turn.
- There may be 10,000 connections, or as many as fit in memory and open files. More get `BYE full`.
- Commits and cancellations are kept forever, at about 250 bytes of memory each, and more with a
  plan. Once memory is 70% full, a JOIN gets `BYE full`, unless it takes the place of a connected
  station, its changeover has an outcome or it's due `BYE unplanned`. A CANCEL still works then, and
  repeating an open plan still gets `OK`.

**Known limits**
- Connections are taken even when memory is full, and a crowd of them can fill it further. From 77%
  a commit with no plan gets `not_saved`, and from 80% any does. At about 94% the runtime resets
  connections as it has to. That memory may not come back until the server restarts.
- VERIFY carries only the round's id. So a CONFIRM that a faulty station sends unasked counts if it
  crosses VERIFY on the wire.
- If a station dies just after a line that the server is slow to read, its CONFIRM may count for up
  to twice the silence timeout.
- If a station reconnects and its old connection never closed, a CONFIRM that's sent just after its
  JOIN may be read first and win. It does if a crowd of new connections is ahead of that JOIN.
- `--planned-only` doesn't catch a mistyped order that's another changeover's name. An old name gets
  that one's COMMITTED or CANCELLED, and nothing is logged. Another machine's open plan is joined,
  which replaces that machine's station and restarts its round.
- A commit is announced however long the disk took. A withdrawal or a mismatch that got
  `ERR too_late` meanwhile isn't recorded, in the log or in the status.
- No connection is kept for an operator, so `STATUS` gets `BYE full` when they're all taken.
- Listings that are being sent share a sixteenth of the memory limit. So with little memory,
  hundreds of operators that don't read can keep another's listing waiting for minutes.
- A connection whose first line looks like HTTP is closed with no `BYE`.
- Only restarts are left out of the log, and only within one changeover. So a client can still flood
  it by retrying a refused JOIN, by changing a plan, or by joining and leaving a changeover that's
  forgotten each time.
