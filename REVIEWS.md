# Reviews

## 2027-01-08, at a8001a5 (after `--critical`)
No wrong answer and no panic was found. There are two small bugs, both in what a run costs.

Tried, on the built program:
- The 23 given cases, and 12,000 random command lines against a model written for this review. They had
  3 to 12 nodes, and a few had 63 to 129, with `--critical`, `--keep`, bursts and every kind of fault, in
  any order. A third went beyond the fault limit. Every output and exit code matched.
- Empty, malformed and repeated values, control characters, numbers of 2^63 - 1 and beyond, and an output
  that's full or closed.
- A thousand nodes that all accuse, or are all two-faced and critical, and a million rounds.
- The gaps that README.md and NOTES.md name.

### Bugs
1. **A long run with many bursts takes a minute or more.** This is a million rounds with a glitch in every
   twentieth, as from a recording of a noisy bus:

       tmp/main --rounds 1000000 $(seq -f '--burst=%.0f.2' 1 20 1000000)

   It should take seconds: README.md says about 3 for a million rounds, "whatever is lost". It took 69 s,
   where a quiet run, or one with `--fault '2 silent every 20'`, took 5 s. With the 50,000 bursts at random
   times and unsorted, it hadn't finished after 200 s. 10,000 bursts took 15 to 24 s, and 10,000 short
   `silent` faults 14 s. A thousand bursts cost nothing noticeable.
2. **Overlapping accusations take more memory than README.md allows** (minor). Run `--nodes 1000 --rounds 1`
   with `--fault 'N accuses 950' --fault 'N accuses 1000'` for each N from 1 to 1000. README.md says that
   an accuser adds up to a bit for each pair of nodes, or about 200 MB if all accuse. It took 313 MB. The
   same lies as `--fault 'N accuses 950,1000'` took 190 MB.

### For the owner to decide
These follow the written rules, but could hurt a user. Each was seen.
1. **At the default `--remove-at`, one burst beside two accusers removes a healthy critical node,** in
   round 2: `--nodes 6 --critical 3 --fault '1 accuses 3' --fault '2 accuses 3' --burst 1.9-2.3`. So do
   two lost heartbeats four rounds apart, with no liar: `--critical 2 --burst 1.2 --burst 5.2`. The
   ticket asks for that threshold of 2. Should the command warn of it?
2. **A dead critical node can stay a member for ever.** These runs all end with "Every round was within
   the fault limit", and exit with 0.
   - With `--keep`, an ordinary node that's due in the same round takes the last room, as the ticket
     says: `--remove-at 6 --keep 4 --critical 2 --fault '4 silent' --fault '2 silent from 4'`.
   - With one working node left, nobody gains a point:
     `--nodes 3 --critical 2 --fault '1 silent' --fault '2 silent'`.
   - Nor does a node that's dead to exactly half of the others: `--critical 2 --fault '2 silent to 1,3'`.
3. **One false accuser among three working nodes can get a healthy one removed, and keep it out.** README.md
   shows this for `--nodes 3`, but a larger cluster gets there as its nodes die. Here two glitches 890
   rounds apart remove node 1 for good: `--rounds 1000 --critical 1 --fault '4 silent' --fault '5 silent'
   --fault '3 accuses 1 from 5' --burst 10.1 --burst 900.1`.
4. **Removed accusers get their votes back** when few members are heard. Here they remove the healthy node 3,
   while the dead node 5 stays: `--fault '1 silent until 3' --fault '2 silent until 3'
   --fault '1 accuses 3' --fault '2 accuses 3' --fault '5 silent from 4'`. Accusers that `--keep` holds never
   lose their votes.
5. **A two-slot burst beside one two-faced node splits the scores.** Node 2 then removes node 5 a round
   after the others: `--fault '5 silent' --fault '1 silent to 2 until 1' --burst 1.8-1.9`. The command
   reports the split, and exits with 1.
6. **`--critical` is refused with `--remove-at 2`,** where the ticket's rule gives a threshold of 1. That's
   the open question in NOTES.md. Refusing is the safe choice, since one burst would remove the node.

## 2027-01-08, second review, at 8561c86 (the same code)
No wrong answer and no panic was found. There's one more minor bug in memory.

Tried, on the built program, where the review above didn't look:
- The ticket's third rule. 40,000 random runs without `--critical` print just what the build before the
  ticket (78230f3) prints. Long and wide runs take at most about 5% longer, and a quiet one runs 1% more
  instructions.
- Pairs of runs that have to agree, with no model, from 20,000 random setups of 3 to 8 nodes: renumbering
  the nodes, cutting bursts into single slots, doubling and shuffling the options, ending sooner, adding
  `--keep 0`, and making every node critical against halving `--remove-at`. All agreed.
- 20,000 runs with one node faulty in any way, most with one burst, and every node critical. No other node
  ever had more than the burst's one point, and with four nodes or more it was always cleared.
- A thousand nodes with a partition, a deaf node, a thousand bursts, 50,000 broken links, or a view for each
  node. None took over 4 s a round. Five million rounds take no more memory than one million.
- README.md's charts and example runs, near misses of the notation (`1, 3`, `1-3`, `+2`, invalid UTF-8),
  memory that's refused (exit code 102), and a run that's interrupted.

### Bugs
1. **Many different views take more memory than README.md allows** (minor). Run `--nodes 1000 --rounds 3`
   with `--fault "$N silent to $(seq -s, $N $((N+499)))"` for each N from 1 to 500. Nobody accuses, so
   README.md says about 65 MB, which is what a quiet run takes. It took 102 MB, and no more in six rounds.

### For the owner to decide
These follow the written rules, but could hurt a user. Each was seen, and none is in the list above.
1. **A deaf computer is never removed, even a critical one.** Node 1 hears no other node, yet has no penalty
   after 100 rounds, and the exit code is 0: `--rounds 100 --critical 1 --fault '2 silent to 1'
   --fault '3 silent to 1' --fault '4 silent to 1' --fault '5 silent to 1'`. That one broken receiver
   exceeds the fault limit, as it makes the four healthy senders two-faced. Add `--fault '5 silent from 2'`,
   and the scores split: node 1 keeps the dead node 5 as a member. "What it doesn't protect against" doesn't
   mention a deaf node.
2. **Accusers can readmit dead nodes,** since a report that accuses one node vouches for all the rest. Here
   nodes 4 and 5 never send anything, and both are back in round 8 with no penalty: `--critical 5
   --fault '5 silent' --fault '4 silent' --fault '1 accuses 3 from 4' --fault '2 accuses 3 from 4'`. That's
   beyond the limit, and the command says so, but README.md only warns that liars can harm a healthy node.
3. **Regular interference keeps a healthy node out for ever,** within the limit, since each undecided round
   restarts its probation. Two glitches remove node 2, and it's still out in round 1000:
   `--rounds 1000 --critical 2 --burst 1.2 --burst 2.2 $(seq -f '--burst=%.0f' 5 5 1000)`.
4. **Without `--keep`, short bursts can remove every node at once,** and the closing lines only say that the
   limit was kept and the scores were identical. It takes three, as in `--burst 1.1-1.5 --burst 2.1-2.5
   --burst 3.1-3.5`, or the first two if all five nodes are critical. Should the closing lines mention it?
5. **A held node recovers without probation.** This critical node is dead for four rounds, past its threshold
   of 3, and has a clean score four rounds later, where with `--keep 0` it would have to serve 50:
   `--keep 4 --remove-at 6 --critical 2 --probation 50 --fault '5 silent' --fault '2 silent from 7 until 10'`.
6. **`--burst 2.3-5` runs to the end of round 5,** though it reads like slots 3 to 5 of round 2, which is
   `2.3-2.5`. `--help` allows the mixed form, but README.md has no example of it.
