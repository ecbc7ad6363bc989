# Notes

## Open questions
- **What is "the stated fault limit"?** SPEC.md states none, so this program does. A node is
  *two-faced* in a round if its messages reach different nodes differently, and it *lies* if a
  report of its that arrives is untrue. A round in which nobody lies or is two-faced is within the
  limit, however much is lost. Any other round is within it if:
  - at most one node is two-faced, and
  - the *truthful* members are at least three, and at least two more than the members that lie or
    are two-faced. A truthful node does neither, and its report reaches everybody.
- **May one point remove a node?** No: `--remove-at 1` is refused. The nodes can't tell a burst from a
  first round of silence, so at that threshold one burst could remove them all, against rule 5.
- **Does rule 5 have to hold against several false accusers?** It doesn't beyond the fault limit, and a
  burst that destroys the truthful reports takes a round beyond it. The accusers then win a point of
  their own, on top of the burst's. So this removes node 3, and reports that the limit was exceeded:
  `--nodes 6 --remove-at 2 --fault '1 accuses 3' --fault '2 accuses 3' --burst 1.9-2.3`.
  Asking for more than two witnesses would stop that, but small clusters could no longer keep rule 6.
- **Should a node that was deaf, or has restarted, be sent the others' scores?** It isn't. Every
  fault is put down to a sender, and every node keeps listening and scoring, even while it's removed.
  So scores that have split beyond the fault limit are not repaired.
- **Should a false accuser be punished?** It isn't, since SPEC.md only votes on missed messages. It's
  outvoted, and stays a member.

## Rules that must always hold
1. Within the fault limit, healthy nodes hold identical scores, and remove a unit in the same round.
2. One false accuser can't penalize a healthy node. Within the fault limit, nor can several.
3. A node's opinion of itself never counts.
4. A removed node comes back only after its full probation of clean rounds in a row.
5. One burst of interference doesn't retire a healthy computer: however long, it costs one point at
   most, and a clean stretch clears that.
6. A node that stays silent is removed, so long as enough nodes are left to witness it.

## Other rules
- A removed node's report isn't counted, unless fewer than three members' reports arrive. Then every
  report is, so that recovered nodes can take over from the last members.
- A node reads its own messages back from the bus, so a report that's lost to everybody doesn't count
  for its sender either.
- A heartbeat that only a minority missed is voted clean, and one that exactly half missed is
  undecided, however often it happens.
- An undecided round isn't part of a clean stretch. So among three nodes, which is beyond the fault
  limit, one accuser can keep a penalty from ever being cleared, and bursts that are far apart add up.
- A lost report costs its sender nothing.
- A node's `accuses` faults add up when they overlap, and a lost report carries no lie.
- A report is judged by what it says. So an `accuses` fault is no lie in a round where it happens to be
  true, and naming the same nodes in another order, or twice, isn't two-faced.
- A burst or a fault that begins after the last round is accepted, and has no effect.
