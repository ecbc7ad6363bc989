// All the nodes, run a round at a time over the simulated bus.
import ./bus { Bus, Channel }
import ./node { Node, quorum, report_of }
import ./score { Policy, Score, Verdict }

pub type NodeCount = Size where it >= quorum, "has to be at least 3"

pub type Cluster {
  pub readonly nodes: List<Node>,
  pub readonly has_kept_limit: Bool,  // whether every round so far was within the fault limit
}
  claim @nodes.size > 0
  claim every node in @nodes { node.scores.size == @nodes.size }

pub fn Cluster.new(node_count: NodeCount, policy: Policy) -> Cluster {
  Cluster { nodes: List.filled(node_count, Node(node_count, policy)), has_kept_limit: true }
}

// The fault limit, for a round that begins with these scores. Only the simulator can tell whether
// it's kept, and the nodes never ask.
pub fn is_within_limit(bus: Bus, scores: [Score]) -> Bool {
  require bus.channels.size == scores.size

  if not bus.channels.any(channel => channel.misleads()) { return true }

  var truthful = 0, misleading = 0
  for sender, channel in bus.channels {
    if scores[sender].is_member() and channel.is_truthful() { truthful += 1 }
    if scores[sender].is_member() and channel.misleads() { misleading += 1 }
  }

  // The margin is two because a truthful node has no vote in its own column.
  bus.channels.count(channel => channel.is_two_faced()) <= 1
    and truthful >= max(quorum, misleading + 2)
}

// Runs one round, and returns the verdicts that each node reached.
pub fn Cluster.run_round(edit self, bus: Bus) -> List<List<Verdict>> {
  require bus.channels.size == @nodes.size

  @has_kept_limit = @has_kept_limit and is_within_limit(bus, @nodes[0].scores)
  sent = List.filled_by(@nodes.size, id => report_of(bus.heartbeats_at(id)))
  var verdicts = List<List<Verdict>>()
  for id in 0..@nodes.size {
    verdicts.push(@nodes[id].finish_round(bus.reports_at(id, sent)))
  }

  verdicts
}
