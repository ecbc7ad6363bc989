# Notes

## Open questions
None.

## Rules that must always hold
1. Within the fault limit, all nodes hold identical scores, and hold or remove a unit in the same round.
2. One false accuser can't penalize a healthy node. Within the fault limit, nor can several.
3. A node's opinion of itself never counts.
4. A removed node comes back only after its full probation of clean rounds in a row, with no undecided
   round among them.
5. One burst of interference doesn't retire a healthy computer, even beside a false accuser: however
   long, it costs one point at most, and a clean stretch clears that. Beside several accusers who are
   otherwise outvoted, it costs two at most.
6. A node that stays silent is removed, so long as enough nodes are left to witness it. With `--keep`,
   its removal waits for room, as any other does.
7. A member's penalty is cleared exactly when it has had `--clear-after` clean verdicts since its latest
   faulty one, whatever undecided rounds fall among them. So glitches with that many clean verdicts
   between them never add up to a removal.
8. No node ever counts fewer than `--keep` members, whatever the faults, even beyond the fault limit.
9. A member is due in a round if it's voted faulty in it, and its penalty is then its own threshold or more.
   Only a due member is removed. One is spared only in a round that ends with exactly `--keep` members,
   and never while one with a lower penalty is removed.
10. A node's threshold is `--remove-at`, or half of that, rounded up, if it's critical. It's the same at
    every node and for the whole run. No member is removed or held while its penalty is below it.
11. The order of the bursts and faults on the command line never changes the answer.
12. A burst or a fault doesn't slow the rounds before the first that it strikes in, or after the last.

## Other rules
- The fault limit is the one that README.md states. Scores that split beyond it aren't repaired.
- A threshold of 1 is refused: that's `--remove-at 1`, or `--remove-at 2` with `--critical`, which could
  only keep rule 5 by doing nothing. A threshold of 2 is allowed, though several accusers beside a burst
  can then remove a healthy node. A critical node has that threshold at `--remove-at` 3, the default, and 4.
- Removed nodes vote when fewer than three members' reports arrive, so that recovered nodes can take
  over from the last members.
- A tie is undecided, however often it happens, so a node that exactly half of the others miss gains no
  point. A heartbeat that only a minority missed is voted clean.
- A false accuser isn't punished. Three nodes can't outvote one, so there it can keep a penalty from
  clearing.
- A node reads its own messages back from the bus, so a report that's lost to everybody doesn't count
  for its sender either.
- Every node keeps listening and scoring, even while it's removed.
- A lost report costs its sender nothing.
- A node's `accuses` faults add up when they overlap, and a lost report carries no lie.
- A report is judged by what it says. So an `accuses` fault is no lie in a round where it happens to be
  true, and naming the same nodes in another order, or twice, isn't two-faced.
- A burst or a fault that begins after the last round is accepted, and has no effect.
- Each node applies `--keep` by itself, to its own scores. A round's readmissions make room in that same
  round. Due members then go by highest penalty, and among equals by highest node number,
  whether they're critical or not.
- A member whose penalty is its own threshold or more is held. It's a member in every way, its penalty
  rises and clears like any other, and if it's removed, it serves the usual probation.
- The lines that `--keep` adds count how things stand at the end of each round, in every node's view. So
  if scores differ, one round can count as both out and held for the same node.
