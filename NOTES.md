# Notes

## Open questions
- **Is a station's first "ready" thrown out too?** SPEC.md throws out "all confirmations". We take
  the safer reading: a restart discards the READYs as well, so every station reports afresh.
- **Should VERIFY carry a code for CONFIRM to repeat?** It has only the round's id, which the
  station knows already. A CONFIRM that reaches the server before VERIFY is sent is refused, but one
  that a faulty station sends unasked counts if it crosses VERIFY on the wire. A code would stop
  that, and every station would have to change.
- **When exactly is "the commit"?** When the server has accepted the third confirmation, and then
  found nothing unread on each station's connection. It's announced only once it's on disk, normally
  milliseconds later. A withdrawal in between is told that it's too late, even if a slow disk makes
  that gap long.
- **What if the server can't catch up on a station?** One that stops reading its replies, or sends
  without any pause, may have a withdrawal waiting. So rule 2 comes before rule 1's promise to
  resume: its VERIFY or the commit waits, and the round restarts when a timeout runs out.
- **May a station be silent for longer than the timeout, if the server was held up?** A line is
  timed from when it's read. So if a station dies just after a line that the server is slow to read,
  its CONFIRM may count for up to twice the timeout. Timing lines from the server's previous look
  instead would drop healthy stations after a shorter hold-up.
- **When does a reconnection count, if the old connection never closed?** When the server reads the
  new JOIN. Until then nothing says whose connection it is, and waiting for every new connection
  would let one machine hold up all the others. So a CONFIRM that's sent just after it may win,
  and does if a crowd of other new connections is ahead of the JOIN, as after a network outage.
- **May a changeover's name be used again?** No. A second changeover of that name couldn't be told
  from a station that reconnects, so it would be told of the old commit, and nothing would be
  verified. Stations must put something unique in the name, such as the work order.
- **Who may connect?** SPEC.md has no sign-in, so there is none. Whoever can reach the port can act
  as any station, and can read the status. Nor is a station's pace limited, so one that withdraws
  without a pause can write 20 MB of log a second.

## Rules that must always hold
1. Production never resumes unless the tool, material and temperature stations each confirmed in the
   same round, after all three were ready and it had itself been sent VERIFY. If they all do so in
   time and the disk works, it resumes.
2. If a station withdraws, disconnects or goes silent before the commit, nothing that anyone said
   before then counts. A withdrawal or a close that reached the server before the last confirmation
   is before the commit, whichever the server reads first.
3. A late or repeated answer never counts toward the current round, even after a reconnection or a
   restart of the server.
4. A changeover commits at most once.
5. Once any station has been told of a commit, every station that asks is told of the same one, even
   after a power failure.
6. Trouble on one machine never restarts or commits another machine's changeover.
7. The operator can see which stations a changeover is waiting for, and looking never restarts a
   round.

## Other rules
- Any well-formed line counts as a sign of life, even a stale answer. Part of a line doesn't.
- A line is timed from when the server reads it. So if the server is held up for the silence
  timeout, its stations count as silent, even though they were pinging.
- After the last CONFIRM, catching up has a verification timeout of its own.
- An answer that's repeated in its own round gets `OK`, and counts once.
- A line that's unknown, out of place or over 256 bytes gets `BYE bad_line`. For a station, that's a
  disconnection. A line may end in LF or CR LF.
- A station that reads slowly is sent only the latest ROUND, and one that stops reading goes silent.
- While a commit is being saved, a station that joins gets no notice until the outcome is known. If
  the disk can't say whether it was saved, nobody is told anything until it can.
- A save that's cut short for lack of memory isn't tried again. If it didn't reach the disk, the
  round restarts with `not_saved`.
- A changeover that has no connected station and no commit is forgotten, and leaves the listing.
- A connection that hasn't joined gets `BYE silent` after 60 seconds of silence. So does any
  connection that takes over 30 seconds to send one line.
- Operators take turns at the full listing, under 1,000 a second in all, and the stations are heard
  between turns. `STATUS name` doesn't wait for a turn.
- There may be 10,000 connections, or as many as fit in memory and open files. More get `BYE full`.
- Commits are kept forever, at about 250 bytes of memory each. Once memory is 70% full, a JOIN gets
  `BYE full`, unless its changeover has committed.
