// The rules that each node follows. In a round, every node broadcasts a heartbeat and then a report
// of the heartbeats that it missed, and votes on the reports that reach it. A node knows nothing
// but what it receives, and that includes its own messages, which it reads back from the bus.
import bitset { BitSet }
import ./policy { Policy }
import ./removal { has_scored, member_count, scores_after }
import ./score { Score, Verdict }
import ./vote { NodeId, Report, Table, majority, min_witnesses, verdict_on }

// The fewest reports that give every node enough witnesses other than itself.
pub const quorum = min_witnesses + 1

pub type Node {
  pub readonly policy: Policy,
  pub readonly scores: List<Score>,  // for every node, itself included
}
  // No node ever counts fewer members than it has to keep, whatever it receives.
  claim member_count(@scores) >= @policy.keep

pub fn Node.new(node_count: Size, policy: Policy) -> Node {
  require policy.keep <= node_count

  Node { policy, scores: List.filled(node_count, Score.clear) }
}

// The report of a node that heard these heartbeats.
pub fn report_of(heard: [Bool]) -> Report {
  claim every sender in 0..heard.size { result.missed.has(sender) == not heard[sender] }

  var missed = BitSet()
  for sender, was_heard in heard {
    if not was_heard { missed.add(sender) }
  }

  Report { missed }
}

// The rows that count. Removed nodes have no vote, unless too few members were heard: otherwise the
// last members' failure would leave nobody to remove them, or to readmit those who have recovered.
pub spec fn counted(scores: [Score], received: Table) -> Table {
  claim result.size == received.size

  rows = members_rows(scores, received)
  if rows.count(row => row is not none) >= 3 { rows } else { received }
}

pub spec fn members_rows(scores: [Score], received: Table) -> Table {
  claim result.size == received.size

  range_list(0, received.size).map(id => if is_member(scores, id) { received[id] } else { none })
}

pub spec fn is_member(scores: [Score], id: NodeId) -> Bool {
  0 <= id < scores.size and scores[id] is not :removed(_)
}

fn Node.counted_rows(self, received: Table) -> Table {
  require received.size == @scores.size

  claim result == counted(@scores, received)

  from_members: Table = List.filled_by(received.size, sender => if @scores[sender].is_member() {
    received[sender]
  } else {
    none
  })

  if from_members.count(row => row is not none) >= quorum { from_members } else { received }
}

// Whether a node reached the majority's verdict in each column, and moved its scores by them.
pub spec fn has_voted(before: Node, now: Node, received: Table, verdicts: [Verdict]) -> Bool {
  identical(now.policy, before.policy)
    and has_scored(before.scores, now.scores, verdicts, before.policy)
    and every subject in 0..verdicts.size {
      verdicts[subject] == majority(counted(before.scores, received), subject)
    }
}

// Votes on every column, updates the scores, and returns the verdicts.
pub fn Node.finish_round(edit self, received: Table) -> List<Verdict> {
  require received.size == @scores.size

  claim has_voted(old self, self, received, result)

  rows = @counted_rows(received)
  verdicts = List.filled_by(rows.size, subject => verdict_on(rows, subject))
  @scores = scores_after(@scores, verdicts, @policy)
  verdicts
}
