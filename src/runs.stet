// The rules that take several rounds to show. Each function here drives the real cluster, from any
// state, and is proved to return true. The command never calls them.
//
// They follow the score that one node, the voter, holds for another, the subject. So they hold at
// every node, even if the nodes' scores have split.
import ./bus { Bus }
import ./cluster { Cluster }
import ./limit { has_few_liars, is_witnessed }
import ./vote { NodeId }

// A silent node is out after `remove_at` rounds with witnesses, whether or not they're in a row.
// And it stays out for as long as it's silent.
pub fn a_silent_node_is_removed(
  edit cluster: Cluster,
  buses: [Bus],
  voter: NodeId,
  subject: NodeId,
) -> ProofOnly<Bool> {
  require 0 <= voter < cluster.nodes.size, 0 <= subject < cluster.nodes.size
  require every bus in buses { bus.channels.size == cluster.nodes.size }

  claim result

  spec start = cluster.nodes[voter]
  spec var is_covered = true
  spec var witnessed_rounds = 0
  for bus in buses {
    invariant cluster.nodes.size == start.scores.size, cluster.nodes[voter].policy == start.policy
    invariant if is_covered and cluster.nodes[voter].scores[subject].is_member() {
      start.scores[subject].is_member()
        and witnessed_rounds <= cluster.nodes[voter].scores[subject].penalty()
        and witnessed_rounds < start.policy.remove_at
    }

    spec scores = cluster.nodes[voter].scores
    spec is_covered =
      is_covered and bus.channels[subject].is_heard_by_none() and has_few_liars(bus, scores)
    spec witnessed_rounds += Int(is_witnessed(bus, scores, subject))
    _ = cluster.run_round(bus)
  }

  proof_only(
    if is_covered
        and (witnessed_rounds >= start.policy.remove_at or not start.scores[subject].is_member()) {
      not cluster.nodes[voter].scores[subject].is_member()
    }
  )
}
