// Which nodes see a round in the same way, and so share a line of the chart.
import ./vote { NodeId }

// Groups the nodes that agree about every subject, in order of their numbers.
// `agree(a, b, subject)` says whether a and b agree about that one. It starts with one group, and
// splits the groups by each subject in turn, so a thousand views needn't be stored, or compared in
// pairs.
pub fn group_by_view(
  node_count: Size,
  agree: fn(NodeId, NodeId, NodeId) -> Bool,
) -> List<List<NodeId>> {
  var groups: List<List<NodeId>> = [List.filled_by(node_count, viewer => viewer)]
  for subject in 0..node_count {
    // Those who disagree with the first of their group leave it together, though they may disagree
    // with each other too. So the loop has to go on into the groups that it adds, and split those
    // again by the same subject.
    var at = 0
    while at < groups.size {
      if groups[at].size > 1 {
        first = groups[at][0]
        others = groups[at][1..].filter(viewer => not agree(first, viewer, subject))
        if not others.is_empty() {
          groups[at].retain(viewer => agree(first, viewer, subject))
          groups.push(others)
        }
      }

      at += 1
    }
  }

  groups.sort_by_int(group => group[0])
  groups
}
