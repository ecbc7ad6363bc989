// What a run cost in members: the fewest that it had, and how long each node was out or held.
import ./node { Node }

data Tally { rounds_out: Int = 0, rounds_held: Int = 0 }

pub type Census { fewest_members: Size, fewest_in: Int, tallies: List<Tally> }

// If no round ends with fewer members than there are nodes, round 1 is the first with that many.
pub fn Census.new(node_count: Size) -> Census {
  Census { fewest_members: node_count, fewest_in: 1, tallies: List.filled(node_count, Tally {}) }
}

// Counts how things stand at the end of a round. If scores differ, any node's view counts.
pub fn Census.note(edit self, round: Int, nodes: [Node]) {
  for node in nodes {
    members = node.scores.count(score => score.is_member())
    if members < @fewest_members {
      @fewest_members = members
      @fewest_in = round
    }
  }

  for id, edit tally in @tallies {
    threshold = nodes[0].policy.threshold(id)  // It's the same at every node.
    if nodes.any(node => not node.scores[id].is_member()) { tally.rounds_out += 1 }
    if nodes.any(node => node.scores[id].is_held(threshold)) { tally.rounds_held += 1 }
  }
}

pub fn Census.summary(self) -> Text {
  var text = "Fewest members: {@fewest_members}, first in round {@fewest_in}."
  for id, tally in @tallies {
    if tally == Tally {} { continue }
    text += "\nNode {id + 1}: rounds out {tally.rounds_out}, rounds held {tally.rounds_held}."
  }

  text
}
