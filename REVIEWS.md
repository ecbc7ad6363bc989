# Reviews

## 2027-01-08, at a8001a5 (after `--critical`)
No wrong answer and no panic was found. There are two small bugs, both in what a run costs.

Tried, on the built program:
- The 23 given cases, and 12,000 random command lines against a model written for this review. They had
  3 to 12 nodes, and a few had 63 to 129, with `--critical`, `--keep`, bursts and every kind of fault, in
  any order. A third went beyond the fault limit. Every output and exit code matched.
- Empty, malformed and repeated values, control characters, numbers of 2^63 - 1 and beyond, and an output
  that's full or closed.
- A thousand nodes that all accuse, or are all two-faced and critical, and a million rounds.
- The gaps that README.md and NOTES.md name.

### Bugs
1. **A long run with many bursts takes a minute or more.** This is a million rounds with a glitch in every
   twentieth, as from a recording of a noisy bus:

       tmp/main --rounds 1000000 $(seq -f '--burst=%.0f.2' 1 20 1000000)

   It should take seconds: README.md says about 3 for a million rounds, "whatever is lost". It took 69 s,
   where a quiet run, or one with `--fault '2 silent every 20'`, took 5 s. With the 50,000 bursts at random
   times and unsorted, it hadn't finished after 200 s. 10,000 bursts took 15 to 24 s, and 10,000 short
   `silent` faults 14 s. A thousand bursts cost nothing noticeable.
2. **Overlapping accusations take more memory than README.md allows** (minor). Run `--nodes 1000 --rounds 1`
   with `--fault 'N accuses 950' --fault 'N accuses 1000'` for each N from 1 to 1000. README.md says that
   an accuser adds up to a bit for each pair of nodes, or about 200 MB if all accuse. It took 313 MB. The
   same lies as `--fault 'N accuses 950,1000'` took 190 MB.

### For the owner to decide
These follow the written rules, but could hurt a user. Each was seen.
1. **At the default `--remove-at`, one burst beside two accusers removes a healthy critical node,** in
   round 2: `--nodes 6 --critical 3 --fault '1 accuses 3' --fault '2 accuses 3' --burst 1.9-2.3`. So do
   two lost heartbeats four rounds apart, with no liar: `--critical 2 --burst 1.2 --burst 5.2`. The
   ticket asks for that threshold of 2. Should the command warn of it?
2. **A dead critical node can stay a member for ever.** These runs all end with "Every round was within
   the fault limit", and exit with 0.
   - With `--keep`, an ordinary node that's due in the same round takes the last room, as the ticket
     says: `--remove-at 6 --keep 4 --critical 2 --fault '4 silent' --fault '2 silent from 4'`.
   - With one working node left, nobody gains a point:
     `--nodes 3 --critical 2 --fault '1 silent' --fault '2 silent'`.
   - Nor does a node that's dead to exactly half of the others: `--critical 2 --fault '2 silent to 1,3'`.
3. **One false accuser among three working nodes can get a healthy one removed, and keep it out.** README.md
   shows this for `--nodes 3`, but a larger cluster gets there as its nodes die. Here two glitches 890
   rounds apart remove node 1 for good: `--rounds 1000 --critical 1 --fault '4 silent' --fault '5 silent'
   --fault '3 accuses 1 from 5' --burst 10.1 --burst 900.1`.
4. **Removed accusers get their votes back** when few members are heard. Here they remove the healthy node 3,
   while the dead node 5 stays: `--fault '1 silent until 3' --fault '2 silent until 3'
   --fault '1 accuses 3' --fault '2 accuses 3' --fault '5 silent from 4'`. Accusers that `--keep` holds never
   lose their votes.
5. **A two-slot burst beside one two-faced node splits the scores.** Node 2 then removes node 5 a round
   after the others: `--fault '5 silent' --fault '1 silent to 2 until 1' --burst 1.8-1.9`. The command
   reports the split, and exits with 1.
6. **`--critical` is refused with `--remove-at 2`,** where the ticket's rule gives a threshold of 1. That's
   the open question in NOTES.md. Refusing is the safe choice, since one burst would remove the node.
