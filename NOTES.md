# Notes

## Open questions
- **What is "the stated fault limit"?** SPEC.md states none, so this program does. In each round:
  - at most one node is *two-faced*, which means that its messages reach different nodes differently;
  - and if any voters lie or are two-faced, the voters whose true report reaches everybody outnumber
    them by two or more.

  Losses that every node sees alike are otherwise unlimited, up to a dead bus.
- **Should a node that was deaf, or has restarted, be sent the others' scores?** It isn't. Every
  fault is put down to a sender, and every node keeps listening and scoring, even while it's removed.
  So scores that have split beyond the fault limit are not repaired.
- **Should a false accuser be punished?** It isn't, since SPEC.md only votes on missed messages. It's
  outvoted, and stays a member.

## Rules that must always hold
1. Within the fault limit, healthy nodes hold identical scores, and remove a unit in the same round.
2. One false accuser can't penalize a healthy node. Within the fault limit, nor can several.
3. A node's opinion of itself never counts.
4. A removed node comes back only after its full probation of clean rounds in a row.
5. One burst of interference doesn't retire a healthy computer, and a clean stretch clears its penalty.
6. A node that stays silent is removed, so long as enough nodes are left to witness it.
