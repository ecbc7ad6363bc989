// The settings that all nodes score by.
import bitset { BitSet }
import ./numbers { Positive }
import ./vote { NodeId }

// A burst can cost a healthy node a point, so one point must never remove it.
pub type RemovalThreshold = Int
  where it >= 2, "has to be at least 2, or one burst could remove a healthy node"

// The thresholds, which every node is given before the first round.
pub data Policy {
  remove_at: RemovalThreshold,  // the penalty that removes a member that isn't critical
  clear_after: Positive,        // how many clean rounds since the latest fault clear a penalty
  probation: Positive,          // how many clean rounds in a row readmit a removed node
  keep: Size = 0,               // the fewest members that the cluster may have
  critical: BitSet = BitSet(),  // the nodes that are removed sooner
} where remove_at >= 3 or critical.is_empty()  // Half of 2 would be a threshold of one point.

// The penalty that removes this node.
pub fn Policy.threshold(self, id: NodeId) -> RemovalThreshold {
  // A critical node's is half of `remove_at`, rounded up, and the others keep `remove_at`.
  claim if @critical.has(id) {
    2 * result == @remove_at or 2 * result == @remove_at + 1
  } else {
    result == @remove_at
  }

  // Marking a node always brings its removal forward, but never to the one point of a burst.
  claim if @critical.has(id) { 1 < result < @remove_at }
  claim never panics

  if @critical.has(id) { @remove_at.ceil_div(2) } else { @remove_at }
}
