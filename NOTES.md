# Notes

## Open questions
- **What is "the stated fault limit"?** SPEC.md states none, so this program does. A node is
  *two-faced* in a round if its messages reach different nodes differently, and it *lies* if a
  report of its that arrives is untrue. A round in which nobody lies or is two-faced is within the
  limit, however much is lost. Any other round is within it if:
  - at most one node is two-faced, and
  - the *truthful* members are at least three, and at least two more than the members that lie or
    are two-faced. A truthful node does neither, and its report reaches everybody.

  So a short burst beside one two-faced node can take a round beyond it. Here the healthy nodes remove
  node 5 in different rounds: `--fault '5 silent' --fault '1 silent to 2 until 1' --burst 1.8-1.9`.
- **May one point remove a node?** No: `--remove-at 1` is refused. The nodes can't tell a burst from a
  first round of silence, so at that threshold one burst could remove them all, against rule 5.
- **Does rule 5 have to hold against several false accusers?** It doesn't beyond the fault limit, and a
  burst that destroys the truthful reports takes a round beyond it. The accusers then win a point of
  their own, on top of the burst's. So this removes node 3, and reports that the limit was exceeded:
  `--nodes 6 --remove-at 2 --fault '1 accuses 3' --fault '2 accuses 3' --burst 1.9-2.3`.
  Two accusers can do that in any larger cluster too, but only at `--remove-at 2`. Refusing that threshold
  would stop it. So would asking for half of the members as witnesses, but then nobody would be removed
  once most of them had fallen silent together.
- **May removed nodes vote when fewer than three members' reports arrive?** They do, so that recovered
  nodes can take over from the last members. But two removed accusers can then remove a healthy node,
  beyond the limit: `--fault '1 silent until 3' --fault '2 silent until 3' --fault '1 accuses 3'
  --fault '2 accuses 3' --fault '5 silent from 4'`. Without their votes, a cluster that's down to one
  member could never readmit anybody.
- **Should a node that half of the others never hear be removed?** It isn't, since that fault is never
  agreed: `--fault '2 silent to 1,3'` costs nothing. Calling that tie a fault would remove it, but two
  false accusers among five nodes would then win as well.
- **Should a node that was deaf, or has restarted, be sent the others' scores?** It isn't. Every
  fault is put down to a sender, and every node keeps listening and scoring, even while it's removed.
  So scores that have split beyond the fault limit are not repaired.
- **Should a false accuser be punished?** It isn't, since SPEC.md only votes on missed messages. It's
  outvoted, and stays a member.

## Rules that must always hold
1. Within the fault limit, healthy nodes hold identical scores, and remove a unit in the same round.
2. One false accuser can't penalize a healthy node. Within the fault limit, nor can several.
3. A node's opinion of itself never counts.
4. A removed node comes back only after its full probation of clean rounds in a row, with no undecided
   round among them.
5. One burst of interference doesn't retire a healthy computer, even beside a false accuser: however
   long, it costs one point at most, and a clean stretch clears that. Beside several accusers who are
   otherwise outvoted, it costs two at most.
6. A node that stays silent is removed, so long as enough nodes are left to witness it.
7. A member's penalty is cleared exactly when it has had `--clear-after` clean verdicts since its latest
   faulty one, whatever undecided rounds fall among them. So glitches with that many clean verdicts
   between them never add up to a removal.

## Other rules
- A node reads its own messages back from the bus, so a report that's lost to everybody doesn't count
  for its sender either.
- A heartbeat that only a minority missed is voted clean, and one that exactly half missed is
  undecided, however often it happens.
- A lost report costs its sender nothing.
- A node's `accuses` faults add up when they overlap, and a lost report carries no lie.
- A report is judged by what it says. So an `accuses` fault is no lie in a round where it happens to be
  true, and naming the same nodes in another order, or twice, isn't two-faced.
- A burst or a fault that begins after the last round is accepted, and has no effect.
