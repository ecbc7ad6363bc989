# voteout

Redundant computers have to tell a passing glitch from a unit that has failed. In the scheme that this
program simulates, the computers, or *nodes*, vote in every round on whose messages were missed. Faults
raise a node's penalty, clean rounds clear it, and a node whose penalty gets too high is removed until it
has served a probation.

You inject interference and lasting faults into the nodes' bus, and voteout prints their scores and
removals. So you can see what a choice of settings would do before you rely on it.

## Running it
`stet build` writes the program to tmp/main, and `tmp/main --help` lists its options. In this run, a burst
of interference hits nodes 2 and 3, node 5 is silent for four rounds, and node 4 falsely accuses node 1:

    $ tmp/main --rounds 13 --burst 2.2-2.3 --fault '5 silent from 5 until 8' --fault '4 accuses 1'
    round  node 1   node 2   node 3   node 4   node 5
        1  0        0        0        0        0
        2  0        1 x      1 x      0        0
        3  0        1 1/4    1 1/4    0        0
        4  0        1 2/4    1 2/4    0        0
        5  0        1 3/4    1 3/4    0        1 x
        6  0        0        0        0        2 x      node 2 cleared; node 3 cleared
        7  0        0        0        0        out x    node 5 removed
        8  0        0        0        0        out x
        9  0        0        0        0        out 1/5
       10  0        0        0        0        out 2/5
       11  0        0        0        0        out 3/5
       12  0        0        0        0        out 4/5
       13  0        0        0        0        0        node 5 readmitted

    Every round was within the fault limit.
    All nodes held identical scores throughout.

The burst is forgiven, the accuser is outvoted, and the silent node is removed and later comes back.

Each cell shows a node's penalty, or `out`. After that, `x` means that the node was voted faulty, `?` that
the vote was undecided, and `2/4` that it has had two of the four clean rounds that it needs. If the nodes
see a round differently, each view gets its own line.

The exit code is 0 if the nodes' scores always agreed, 1 if they ever differed, and 2 for a wrong command
line. It's 101 if the output can't be written, 102 if memory is refused, and 141 for a closed pipe.

## Injecting faults
A run has 5 nodes and 20 rounds, unless you set `--nodes`, from 3 to 1000, or `--rounds`. In a round, every
node broadcasts a heartbeat, and then a report of the heartbeats that it missed. With N nodes, the
heartbeats take slots 1 to N, and the reports take slots N+1 to 2N. You can repeat `--burst` and `--fault`.

| Option | Effect |
|-|-|
| `--burst 4` | Every message of round 4 is lost. |
| `--burst 4.7` | The message in slot 7 of round 4 is lost. |
| `--burst 4-6` | Every message of rounds 4 to 6 is lost. |
| `--burst 4-5.2` | Every message is lost from the start of round 4 to slot 2 of round 5. |
| `--burst 4.7-5.2` | Every message is lost from slot 7 of round 4 to slot 2 of round 5. |
| `--fault '2 silent from 3'` | Node 2's messages are lost from round 3 on. |
| `--fault '2 silent until 9 every 3'` | They're lost in rounds 1, 4 and 7. |
| `--fault '2 silent to 1,3'` | Only nodes 1 and 3 miss them. |
| `--fault '4 accuses 1,2'` | Node 4 reports that it missed nodes 1 and 2, and no others. |
| `--fault '4 accuses nobody to 5'` | It tells node 5 that it missed nobody, and tells the others the truth. |

A burst that starts in a slot has to end in one, so `2.3-5` is refused. For slots 3 to 5 of round 2, write
`2.3-2.5`.

## The rules that the nodes follow
1. Each node counts the reports on every node, leaving out what that node says of itself. A verdict of
   *faulty* or *clean* needs a majority of the votes cast, and at least two. Otherwise it's *undecided*.
2. A faulty verdict adds a penalty point. If that leaves the node at its *threshold* or above, the node is
   *due*, and is removed. The threshold is `--remove-at`, which is 3 by default and has to be at least 2.
3. The whole penalty is cleared after `--clear-after` clean rounds (4 by default) since the latest faulty
   one. An undecided round costs nothing, and only pauses that count.
4. A removed node is no longer a *member*. It goes on sending, but its report counts only in a round in
   which fewer than three members' reports arrive.
5. It's readmitted, with no penalty, after `--probation` clean rounds in a row (5 by default). An undecided
   round restarts that count.

### Removing a critical node sooner
`--critical 1,3` gives nodes 1 and 3 a threshold of half of `--remove-at`, rounded up. So with
`--remove-at 6`, a dead critical node goes after three rounds, and another after six. Nothing else sets a
critical node apart. You can repeat the option, and the lists add up. It needs a `--remove-at` of at least
3, since at a threshold of 1 a single burst would remove a healthy node.

### Keeping a minimum of members
`--keep K` stops the removals at K members, where K is from 0 to the number of nodes. A due node that has to
stay is *held* until it's removed or its penalty is cleared, and is a member in every way. Here node 2 dies,
but is held until node 5 is back:

    $ tmp/main --rounds 8 --keep 4 --fault '5 silent until 3' --fault '2 silent from 2'
    round  node 1   node 2   node 3   node 4   node 5
        1  0        0        0        0        1 x
        2  0        1 x      0        0        2 x
        3  0        2 x      0        0        out x    node 5 removed
        4  0        3 x      0        0        out 1/5  node 2 held
        5  0        4 x      0        0        out 2/5
        6  0        5 x      0        0        out 3/5
        7  0        6 x      0        0        out 4/5
        8  0        out x    0        0        0        node 2 removed; node 5 readmitted

    Every round was within the fault limit.
    All nodes held identical scores throughout.
    Fewest members: 4, first in round 3.
    Node 2: rounds out 1, rounds held 4.
    Node 5: rounds out 5, rounds held 0.

A round's readmissions come first, and make room at once. Then the due nodes go by highest penalty, and among
equals by highest number. A held node goes only when it's voted faulty again, so one that has recovered can
stay. `--keep 0` holds nobody, but still prints the extra closing lines.

### The fault limit
The nodes are sure to agree only within a limit. A node *lies* if an untrue report of its arrives, and is
*two-faced* if its messages reach different nodes differently. It's *truthful* if it's neither, and its
report reaches everybody.

A round with no lying or two-faced node is within the limit, however much is lost. Any other round has to
meet three conditions:
- At most one node is two-faced.
- At least three members are truthful.
- The truthful members outnumber the lying and two-faced members by two or more.

So if no report is lost, four members can outvote one liar, and six can outvote two.

## What the rules don't protect against
Put `tmp/main` before any of these options to see the harm.

### A healthy node can be removed
- **Two glitches close together are enough at a threshold of 2.** A critical node has that threshold unless
  `--remove-at` is 5 or more.
  `--critical 2 --burst 1.2 --burst 5.2`
- **So is one burst beside two accusers,** in a cluster of any size. The burst can leave them as the only
  voters, and they then win a point on top of its own. Give every node a threshold of 3 or more.
  `--nodes 6 --remove-at 2 --fault '1 accuses 3' --fault '2 accuses 3' --burst 1.9-2.3`, or with
  `--critical 3` in place of `--remove-at 2`
- **Three nodes can't outvote an accuser,** and any cluster can shrink to three that still send. The accuser
  isn't punished, and can stop a node from recovering, so that distant glitches add up.
  `--nodes 3 --fault '3 accuses 1' --burst 2.1 --burst 10.1 --burst 18.1`
- **Beyond the limit, several liars can cost it a point in every round.** Even removed ones can, since they
  vote again when few members are heard.
  `--fault '1 silent until 3' --fault '2 silent until 3' --fault '1 accuses 3' --fault '2 accuses 3' --fault '5 silent from 4'`
- **Regular interference can keep a removed node out for ever,** even within the limit, by restarting its
  probation.
  `--rounds 1000 --critical 2 --burst 1.2 --burst 2.2 $(seq -f '--burst=%.0f' 5 5 1000)`
- **Short bursts can remove every node,** and the closing lines say so only if you add `--keep 0`.
  `--burst 1.1-1.5 --burst 2.1-2.5 --burst 3.1-3.5`

### A broken node can be a member
- **A tie is undecided,** so a node that exactly half of the others miss gains no point.
  `--fault '2 silent to 1,3'`
- **Nothing is decided with too few voters,** even within the limit. A silent node then stays, even a critical
  one. Nor is a node readmitted or a penalty cleared, however long ago its glitches were.
  `--nodes 3 --critical 2 --fault '1 silent' --fault '2 silent'`
- **A deaf node is never removed,** even a critical one, since the others still hear it. Here node 1 hears no
  other node, which is beyond the limit, and it also keeps the dead node 5 as a member.
  `--critical 1 --fault '2 silent to 1' --fault '3 silent to 1' --fault '4 silent to 1' --fault '5 silent to 1' --fault '5 silent from 2'`
- **Liars can readmit a dead node** beyond the limit, since a report vouches for every node that it doesn't
  accuse. Here nodes 4 and 5 never send anything, and are back in round 8.
  `--fault '4 silent' --fault '5 silent' --fault '1 accuses 3 from 4' --fault '2 accuses 3 from 4'`
- **A held node may be dead,** so K members needn't be K working computers. In the example of `--keep`
  above, one of the four is dead in rounds 4 to 7.
- **A held liar keeps its vote.** This run exceeds the limit, which it keeps with `--keep 0`.
  `--rounds 8 --keep 5 --fault '1 silent until 3' --fault '2 silent until 3' --fault '1 accuses 3' --fault '2 accuses 3'`

### The nodes can disagree
- **Scores that split beyond the limit aren't repaired.** A short burst beside one two-faced node is enough.
  Here the healthy nodes remove node 5 in different rounds.
  `--fault '5 silent' --fault '1 silent to 2 until 1' --burst 1.8-1.9`

## Time and memory
A million rounds of five nodes take about 3 seconds, or two or three times that if each node has a view of
its own to print. Tens of thousands of short bursts or faults add little, but thousands that last the whole
run do slow it.

Time grows as the cube of the number of nodes, and memory as its square. A thousand nodes take about 3 seconds
a round, whatever is lost, and about 65 MB, or 200 MB if all of them accuse. The options themselves take up
to 30 MB more, for a command line of 2 MB.

## What's proved
These hold for all settings that the command accepts, and any mix of lost messages and forged reports. The
numbers are those of the rules in NOTES.md, and the files are in src/. Two conditions on a round recur:
- *Liars are few* if at most one node lies, or the round is within the limit. They're always few if only one
  node has `accuses` faults.
- A node *has witnesses* if the round is within the limit, and two other nodes are truthful.

| Rule | What's proved | Where |
|-|-|-|
| 1 | While every round has been within the limit, all nodes hold identical scores. So they hold, remove and readmit a node in the same round. | cluster.stet |
| 2 | A node isn't penalized or removed in a round in which at most one other reports it missing. Nor is it if everybody hears it and liars are few. | cluster.stet |
| 3 | What a node says of itself never changes the verdict on it. | vote.stet |
| 4 | A removed node is readmitted exactly when it has had `--probation` clean verdicts in a row. If liars are few, a round in which no other node hears it restarts that count. | history.stet, runs.stet |
| 5 | While liars are few, a burst of any length costs a member that isn't silent one point at most, so it never removes one that had no penalty. If liars are few only before and after the burst, it costs two points at most. | runs.stet |
| 5 | A node that everybody hears, and that has witnesses, is a member with no penalty after `--clear-after` such rounds in a row, or after `--probation` if it was out. | runs.stet |
| 6 | While liars are few, a node that no other hears is out once it has had witnesses in as many rounds as its threshold, and it stays out. It's held instead only if that round, and each later one with witnesses, ends with exactly `--keep` members. | runs.stet |
| 7 | A member's penalty is cleared exactly when it has had `--clear-after` clean verdicts since its latest faulty one. Glitches with that many between them never add up. | history.stet |
| 7 | The rounds that clear a member's penalty under rule 5 needn't be in a row. Between them, every report may be lost, or it may lack witnesses while everybody hears it and liars are few. | runs.stet |
| 8 | No node ever counts fewer than `--keep` members. A due member is spared only in a round that ends with exactly that many, and never while one that should go after it is removed. | node.stet, removal.stet |
| 9 | Each faulty verdict costs a member one point. Only a due member is removed, and none is held below its threshold. Every node uses the same thresholds, as given above, in every round. | score.stet, removal.stet, policy.stet, cluster.stet |
| 10 | Once they're parsed, bursts and faults lose and forge just the messages that they describe, in whatever order they're given. | faults.stet, schedule.stet |
| 11 | A round is given only the bursts and faults that have begun and haven't had their last strike. | timeline.stet, schedule.stet |

It's also proved that a round is found to be within the limit exactly when it is (limit.stet), that a run
that's found to be within it is never found to have split (simulation.stet), and that no command line builds
a node or a bus for more than 1000 nodes (main.stet). round.stet has the argument for a round's vote.

The proofs don't say which verdict a node gets if several others miss it, but not all. They cover calls that
return, and any index or sum that isn't proved safe is checked as the program runs. They also take their
definitions on trust: what a link delivers (bus.stet), who lies or is two-faced (conduct.stet), the limit
(limit.stet), what a fault hits (faults.stet), and scores and removals (score.stet, removal.stet).

## What's only tested
- **The output says what the nodes decided.** Reading the options, the chart, the closing lines and the exit
  code are compared with a separate model of these rules, on random runs of three to seven nodes. That checks
  the proofs' definitions too. Larger runs and wider columns are tested by a few examples.
- **A wrong command line is refused,** with a message that names the option.
- **Noise doesn't make a run many times slower,** whether it has a million rounds or a thousand nodes.
- **A thousand nodes take about the memory given above.** That is measured only by hand, with slow/memory.sh
  after `stet build`.

`stet prove` checks the proofs, and `stet test --scripts` runs the tests. Those of the whole command are in
src/command/, with a file for each subject.
