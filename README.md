# voteout

Simulates redundant computers that agree on who is faulty, and tell a passing glitch from a unit that
has to go. You inject bursts and lasting faults into their bus, and it prints their scores and removals.

`stet build` writes the program to tmp/main. Here a burst hits nodes 2 and 3, node 5 is silent for four
rounds, and node 4 accuses node 1 throughout:

    $ tmp/main --rounds 13 --burst 2.2-2.3 --fault '5 silent from 5 until 8' --fault '4 accuses 1'
    round  node 1   node 2   node 3   node 4   node 5
        1  0        0        0        0        0
        2  0        1 x      1 x      0        0
        3  0        1 1/4    1 1/4    0        0
        4  0        1 2/4    1 2/4    0        0
        5  0        1 3/4    1 3/4    0        1 x
        6  0        0        0        0        2 x      node 2 cleared; node 3 cleared
        7  0        0        0        0        out x    node 5 removed
        8  0        0        0        0        out x
        9  0        0        0        0        out 1/5
       10  0        0        0        0        out 2/5
       11  0        0        0        0        out 3/5
       12  0        0        0        0        out 4/5
       13  0        0        0        0        0        node 5 readmitted

    Every round was within the fault limit.
    All nodes held identical scores throughout.

A cell has the node's penalty, or `out`. After that, `x` means that it was voted faulty, `?` that the
vote was undecided, and `2/4` that it has had two of the four clean rounds that it needs. If the nodes
see a round differently, each view gets a line. The exit code is 0, or 1 if their scores ever differed,
or 2 for a wrong command line. It's 101 if the output can't be written, 102 if memory is refused, and 141
for a closed pipe.

## A round
1. Every node broadcasts a heartbeat, and then a report of the heartbeats that it missed.
2. Each node puts the reports in a table and votes on each column, leaving out that node's own row.
   *Faulty* or *clean* needs a majority of the votes cast, and at least two. Otherwise it's *undecided*.
3. A faulty round adds a penalty point, and a node is removed at its *threshold*, unless `--keep` leaves
   no room. That's `--remove-at` points (3), or fewer for a critical node. A threshold has to be at
   least 2, since a burst can cost a healthy node one. Use 3 or more: at 2, several accusers beside a
   burst can remove a healthy node.
   `--clear-after` clean rounds (4) since the latest faulty one clear the whole penalty. An undecided
   round costs no point, and pauses that stretch: it neither counts toward it nor restarts it, however
   many such rounds there are.
4. A removed node goes on sending, but its report only counts in a round where fewer than three members'
   reports arrive. `--probation` clean rounds in a row (5) readmit it, with no penalty. An undecided
   round restarts a probation.

## Removing a critical computer sooner
`--critical NODES` names the nodes to be less patient with, as in `2` or `1,3`. It can be repeated, and
the lists add up. A critical node's threshold is half of `--remove-at`, rounded up: 3 for 6 or 5, and 2
for 4 or 3. Here nodes 2 and 4 die together:

    $ tmp/main --rounds 6 --remove-at 6 --critical 2 --fault '2 silent' --fault '4 silent'
    round  node 1   node 2   node 3   node 4   node 5
        1  0        1 x      0        1 x      0
        2  0        2 x      0        2 x      0
        3  0        out x    0        3 x      0        node 2 removed
        4  0        out x    0        4 x      0
        5  0        out x    0        5 x      0
        6  0        out x    0        out x    0        node 4 removed

    Every round was within the fault limit.
    All nodes held identical scores throughout.

- Every node knows which are critical, and they stay so for the whole run, also after a readmission.
- Nothing else sets a critical node apart. It votes, gains points, clears them and serves probation like
  any other, and when room is short, it doesn't go before a node with a higher penalty.
- `--critical` is refused with `--remove-at 2`. The threshold would be 1, so one burst would remove a
  healthy node.

**The price: glitches cost you a critical computer sooner, too.** At the default `--remove-at 3`, or at 4,
its threshold is 2. Two glitches close together then remove it, and so can several accusers beside one
burst: `--nodes 6 --critical 3 --fault '1 accuses 3' --fault '2 accuses 3' --burst 1.9-2.3`. A
`--remove-at` of 5 or more gives it a threshold of at least 3.

## Keeping a minimum of members
`--keep K` is the fewest members that the cluster may have, from 0 to the number of nodes. Each node
applies it by itself, to its own scores. Here node 2 dies, but has to stay until node 5 is back:

    $ tmp/main --rounds 8 --keep 4 --fault '5 silent until 3' --fault '2 silent from 2'
    round  node 1   node 2   node 3   node 4   node 5
        1  0        0        0        0        1 x
        2  0        1 x      0        0        2 x
        3  0        2 x      0        0        out x    node 5 removed
        4  0        3 x      0        0        out 1/5  node 2 held
        5  0        4 x      0        0        out 2/5
        6  0        5 x      0        0        out 3/5
        7  0        6 x      0        0        out 4/5
        8  0        out x    0        0        0        node 2 removed; node 5 readmitted

    Every round was within the fault limit.
    All nodes held identical scores throughout.
    Fewest members: 4, first in round 3.
    Node 2: rounds out 1, rounds held 4.
    Node 5: rounds out 5, rounds held 0.

- A member is *due* in a round if it's voted faulty, and its penalty is then its own threshold or more.
- A round's readmissions come first. Then due members are removed one by one, while more than K remain.
  The highest penalty goes first, and among equals the highest node number.
- A member whose penalty is its own threshold or more is *held*. Its report counts, it counts for the
  fault limit, and its penalty rises, pauses and clears like any other.
- Room alone doesn't remove a held node. It goes only in a round in which it's due, so one that has
  recovered can stay. Probation is the same for it, and is never shortened to make room.

The last lines count how things stand at the end of each round, with a line for each node that was ever
out or held. If scores differ, the fewest is taken over every node's view, and a round counts as out, or
as held, if any node sees it so. `--keep 0` holds nobody, but prints these lines, for comparison. With
`--keep`, columns are wide enough for a penalty as high as `--rounds`.

**The price: a held member may be dead, so K members needn't be K working computers.** In rounds 4 to 7
above, one of the four members is dead. A held liar also keeps its vote, so this run exceeds the fault
limit, which it keeps with `--keep 0`: `--rounds 8 --keep 5 --fault '1 silent until 3'
--fault '2 silent until 3' --fault '1 accuses 3' --fault '2 accuses 3'`.

## Faults
`--nodes` (5) and `--rounds` (20) size the run, which can have 3 to 1000 nodes. `--burst` and `--fault`
can be repeated. With N nodes, a round has the heartbeats in slots 1 to N, and the reports in slots N+1
to 2N.

| Option | Effect |
|-|-|
| `--burst 4` | Every message of round 4 is lost. |
| `--burst 4.7` | The message in slot 7 of round 4 is lost. |
| `--burst 4-6` | Every message of rounds 4 to 6 is lost. |
| `--burst 4-5.2` | The same, from the start of round 4 to slot 2 of round 5. |
| `--burst 4.7-5.2` | The same, from slot 7 of round 4 to slot 2 of round 5. |
| `--fault '2 silent from 3'` | Node 2's messages are lost, from round 3 on. |
| `--fault '2 silent until 9 every 3'` | They're lost in rounds 1, 4 and 7. |
| `--fault '2 silent to 1,3'` | Only nodes 1 and 3 miss them. |
| `--fault '4 accuses 1,2'` | Node 4 reports that it missed nodes 1 and 2, and no others. |
| `--fault '4 accuses nobody to 5'` | It tells node 5 that it missed nobody, and the others the truth. |

A burst that starts in a slot needs a round and a slot at its end too, so `2.3-5` is refused. Write
`2.3-2.5` for slots 3 to 5 of round 2, or `2.3-5.10` to go on to the end of round 5, with five nodes.

A million rounds of five nodes take about 3 seconds, as does one round of a thousand, whatever is lost.
Five nodes take two or three times as long if each has a view of its own to print. A burst or a fault
takes time only from the first round that it strikes in to the last. So tens of thousands of short ones
add little, in any order, but thousands that last the whole run do slow it.

Time grows as the cube of the number of nodes, and memory as its square: about 65 MB for a thousand,
however many views they have. Each accuser adds up to a bit for each pair of nodes, however its lies
overlap, which makes about 200 MB if all thousand accuse. The options take memory too: 5 MB for 500
faults that each name 500 nodes, and up to 30 MB for a command line of 2 MB.

## The fault limit
Any amount may be lost, so long as all nodes see the same losses. In a round where some node *lies* (a
report of its that arrives is untrue), or is *two-faced* (its messages reach different nodes
differently), there may be only one two-faced node. And the truthful members whose reports arrive have
to number three or more, and exceed the lying and two-faced members by two or more. So if no report is
lost, four members outvote one liar, and six outvote two. A *truthful* node neither lies nor is
two-faced, and its report reaches everybody.

## What it doesn't protect against
- Scores that split beyond the limit aren't repaired. A short burst beside one two-faced node can be
  enough. Here the healthy nodes remove node 5 in different rounds:
  `--fault '5 silent' --fault '1 silent to 2 until 1' --burst 1.8-1.9`.
- A burst can leave two accusers as the only voters, in a cluster of any size, and they then win a point
  on top of the burst's. At a threshold of 2, that removes a healthy node:
  `--nodes 6 --remove-at 2 --fault '1 accuses 3' --fault '2 accuses 3' --burst 1.9-2.3`.
- Removed nodes vote when fewer than three members' reports arrive, so two removed accusers can then
  remove a healthy node, beyond the limit: `--fault '1 silent until 3' --fault '2 silent until 3'
  --fault '1 accuses 3' --fault '2 accuses 3' --fault '5 silent from 4'`.
- A tie is undecided, so a node that exactly half of the others miss gains no point:
  `--fault '2 silent to 1,3'`.
- A false accuser isn't punished. Three nodes can't outvote one, so there it can keep a penalty from
  clearing, and distant glitches then add up: `--nodes 3 --fault '3 accuses 1' --burst 2.1 --burst 10.1
  --burst 18.1`.
- A deaf node is never removed, even a critical one, since the others still hear it. It can also keep a
  dead node as a member. Here node 1 hears no other node, which is beyond the limit. It never gains a
  point, and keeps node 5 after the others have removed it: `--critical 1 --fault '2 silent to 1'
  --fault '3 silent to 1' --fault '4 silent to 1' --fault '5 silent to 1' --fault '5 silent from 2'`.
- Beyond the limit, liars can readmit a dead node, since a report vouches for every node that it doesn't
  accuse. Here nodes 4 and 5 never send anything, and are back in round 8:
  `--fault '4 silent' --fault '5 silent' --fault '1 accuses 3 from 4' --fault '2 accuses 3 from 4'`.
- Within the limit, regular interference can keep a healthy node out for ever, since each undecided round
  restarts its probation. Here two glitches remove node 2, and then every fifth round is lost:
  `--rounds 1000 --critical 2 --burst 1.2 --burst 2.2 $(seq -f '--burst=%.0f' 5 5 1000)`.
- Without `--keep`, short bursts can remove every node, and the closing lines don't say so:
  `--burst 1.1-1.5 --burst 2.1-2.5 --burst 3.1-3.5`. `--keep 0` reports it, as
  `Fewest members: 0, first in round 3.`

## What's proved
These hold for any number of nodes, any thresholds, any critical nodes and any `--keep` that the command
accepts, and any mix of lost messages and forged reports. Two conditions recur, and each is about a
single round:
- *Liars are few* if at most one node lies, whatever is lost, or if the round keeps the fault limit. So
  they're always few if only one node has `accuses` faults.
- A node *has witnesses* if the round keeps the fault limit, and two other nodes are truthful.

| Rule in NOTES.md | What's proved | Claims in src/ |
|-|-|-|
| 1. Agreement | As long as every round so far has kept the fault limit, all nodes hold identical scores. So they hold, remove and readmit a node in the same round. | cluster.stet |
| 2. False accusers | If liars are few, a node whose heartbeat reached everybody is neither penalized nor removed in that round. | cluster.stet |
| 2. A lone accuser | In any round at all, a node that only one other reports missing is neither penalized nor removed, whether that one lies or has a broken receiver. | cluster.stet |
| 3. Own opinion | What a node's report says of itself never changes the verdict on it. | vote.stet |
| 4. Probation | A removed node is readmitted exactly when it has had `--probation` clean verdicts in a row, with no undecided one among them. If liars are few, a round in which its heartbeat reaches no other node restarts its probation. | score.stet, runs.stet |
| 5. One burst | While liars are few, a burst of any length costs a member at most one point, unless that member also has a `silent` fault in force. So one burst never removes a healthy node that had no penalty, critical or not. | runs.stet |
| 5. One burst among liars | However many nodes lie during a single burst, it costs a member with no `silent` fault at most two points, if liars are few before and after it. So it never removes a healthy node that had no penalty, if its threshold is 3 or more. For a critical node, that takes `--remove-at 5` or more. | runs.stet |
| 5. Recovery | A member has no penalty after `--clear-after` rounds in a row in which its heartbeat reaches everybody and it has witnesses. A removed node is back, with no penalty, after `--probation` such rounds. | runs.stet |
| 6. Silence | Suppose that a node's heartbeats reach no other node, and liars stay few. Then it's out by the time it has had witnesses in as many rounds as its threshold, in a row or not, and it stays out while it's silent. With `--keep` 1 or more it may be held instead, but only if that round and each later one with witnesses ended with exactly K members. | runs.stet |
| 7. Clearing | A member's penalty is cleared exactly when it has had `--clear-after` clean verdicts since its latest faulty one, whatever undecided rounds fall among them. A node that always has that many between one faulty verdict and the next is never removed, and never has more than one point. | score.stet |
| 7. Pauses | The `--clear-after` rounds that clear a member's penalty, as under Recovery, needn't be in a row. They can be interrupted by rounds in which every report is lost, or in which its heartbeat reaches everybody and liars are few. | runs.stet |
| 8. The floor | No node ever counts fewer than K members, within the fault limit or beyond it. | node.stet |
| 8. Sparing | Only a due member is removed. A due member stays only in a round that ends with exactly K members. It never stays while one with a lower penalty is removed, or one with the same penalty and a lower number. | removal.stet, cluster.stet |
| 9. Thresholds | A critical node's threshold is half of `--remove-at`, rounded up, which is always lower and never 1. The others' is `--remove-at`. All nodes use the same thresholds, in every round. | score.stet, cluster.stet |
| 9. Removal | No member is removed or held while its penalty is below its own threshold. One that's voted faulty, and is then at its threshold or above, is removed in that round if there's room. | score.stet, cluster.stet |

Also proved:
- Each faulty verdict costs a member one point, and it's removed exactly when that leaves it at its
  threshold or above, unless it's spared (score.stet).
- Once they're parsed, bursts and faults lose and forge just the messages that Faults describes, in each
  round and whatever their order (faults.stet, schedule.stet).
- A round is given only the bursts and faults that have begun and aren't over, and a fault is over after
  its last strike in the run (timeline.stet, schedule.stet). The time that this saves is only tested.
- A round is found to be within the fault limit exactly when it is, going by what its messages say when
  they arrive (limit.stet, conduct.stet).
- A run that's found to be within the limit throughout is never found to have split (simulation.stet).
- No command line makes it build a node or a bus for more than 1000 nodes (main.stet).

The argument for a round is in src/round.stet.

## Where the proofs stop
- Beyond the limit, nothing is promised about agreement, and several liars can cost a healthy node a
  point in each round.
- Without witnesses, a penalty may never be cleared, a removed node may never come back, and a silent node
  may never be removed, even a critical one. That can happen within the limit. Glitches add up, however
  far apart, if too few rounds between them are voted clean.
- One false accuser can't give a healthy node a point, but it can stop that node from recovering, when it's
  one of only three nodes that still send. A cluster of any size can shrink to that.
- A heartbeat that several of the others miss, but not all, gets the same verdict everywhere, within the
  limit. Which verdict isn't one of the rules above.
- The claims' own definitions have to be read, not proved: what a link delivers (bus.stet), lying,
  accusing, two-faced and truthful (conduct.stet), the limit (limit.stet), the messages that a fault
  hits (faults.stet), a score's penalty and membership (score.stet), and a round's removals (removal.stet).
  The code that matches them is tested against a separate model.
- The claims are about calls that return. Indexes and arithmetic that aren't proved safe are checked at
  run time.

## What's only tested
- Reading the command line, passing it to the cluster, printing the chart with its notes, the closing
  lines, the counts that `--keep` adds to them, and the exit code. Random runs of three to seven nodes,
  with and without `--keep` and `--critical`, within the limit and beyond it, go through the whole
  command, and have to match a plain model of this page and NOTES.md, character for character.
- Wider columns and the error messages, by a few examples, and runs of 200 nodes and of 100,000 rounds.
  With `--keep`, a run in which a thousand nodes are due at once. With `--critical`, a run of a thousand
  nodes of which half are critical, and that it's refused with `--remove-at 2`.
- That bursts, silence and lies don't make a round of a thousand nodes many times slower than a quiet one.
- That thousands of short bursts or faults, in any order, don't make a long run several times slower,
  even beside one that lasts throughout.
- Which bursts are refused, and which slots the others cover, for every range within three rounds of two
  nodes.
- Memory, with overlapping accusations and with a thousand views. The gate doesn't measure it: run
  slow/memory.sh by hand, after `stet build`.
