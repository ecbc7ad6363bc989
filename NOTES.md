# Notes

## Open questions
None.

## Rules that must always hold
1. Within the fault limit, all nodes hold identical scores, and hold or remove a unit in the same round.
2. One false accuser can't penalize a healthy node. Within the fault limit, nor can several.
3. A node's opinion of itself never counts.
4. A removed node comes back only after its full probation of clean rounds in a row, with no undecided
   round among them.
5. One burst of interference doesn't retire a healthy computer, even beside a false accuser: however
   long, it costs one point at most, and a clean stretch clears that. Beside several accusers who are
   otherwise outvoted, it costs two at most.
6. A node that stays silent is removed, so long as enough nodes are left to witness it, and `--keep`
   leaves room.
7. A member's penalty is cleared exactly when it has had `--clear-after` clean verdicts since its latest
   faulty one, whatever undecided rounds fall among them. So glitches with that many clean verdicts
   between them never add up to a removal.
8. No node ever counts fewer than `--keep` members, whatever the faults, even beyond the fault limit.
   A due member is spared only in a round that ends with exactly that many, and never while one with a
   lower penalty is removed.
9. No member is removed or held below its threshold, which is the same at every node and for the whole
   run: `--remove-at`, or half of that, rounded up, for a critical node. A member is removed only when
   it's due, which is in a round where it's voted faulty and its penalty is then at its threshold or above.
10. The order of the bursts and faults on the command line never changes the answer.
11. A burst or a fault doesn't slow the rounds before the first that it strikes in, or after the last.

## Other rules
- A node reads its own messages back from the bus, so a report that's lost to everybody doesn't count
  for its sender either.
- Every node keeps listening and scoring, even while it's removed.
- A lost report costs its sender nothing.
- A node's `accuses` faults add up when they overlap, and a lost report carries no lie.
- A report is judged by what it says. So an `accuses` fault is no lie in a round where it happens to be
  true, and naming the same nodes in another order, or twice, isn't two-faced.
- A burst or a fault that begins after the last round is accepted, and has no effect.
- Each node applies `--keep` by itself, to its own scores.
- The lines that `--keep` adds count how things stand at the end of each round, with a line for each node
  that was ever out or held. If scores differ, the fewest members is taken over every node's view, and a
  round counts as out, or as held, if any node sees it so. One round can then count as both.
- With `--keep`, the columns are wide enough for a penalty as high as `--rounds`.
