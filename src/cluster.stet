// All the nodes, run a round at a time over the simulated bus.
import ./bus { Bus, delivered }
import ./conduct { accuser_count }
import ./limit { has_few_liars, is_within_limit, keeps_limit }
import ./node { Node, has_voted, report_of }
import ./policy { Policy }
import ./removal { has_scored, member_count, outcome_is_unique }
import ./round { Round, health_is_never_faulty, is_fair }
import ./score { Score, Verdict }
import ./vote { NodeId, Report }

pub const min_nodes = 3  // With fewer, no node has two witnesses.
pub const max_nodes = 1000

// A condition's message can't use a constant, so these spell the limits out.
pub type NodeCount = Int
  where it >= min_nodes, "has to be at least 3", it <= max_nodes, "has to be at most 1000"

pub type Cluster {
  pub readonly nodes: List<Node>,
  pub readonly has_kept_limit: Bool,  // whether every round so far was within the fault limit
}
  claim @nodes.size > 0
  claim every node in @nodes {
    node.scores.size == @nodes.size and identical(node.policy, @nodes[0].policy)
  }

  // Within the fault limit, all nodes hold identical scores after every round.
  claim if @has_kept_limit {
    every node in @nodes { node.scores == @nodes[0].scores }
  }

pub fn Cluster.new(node_count: NodeCount, policy: Policy) -> Cluster {
  require policy.keep <= node_count

  claim result.has_kept_limit and result.nodes.size == node_count
  claim every node in result.nodes {
    identical(node.policy, policy) and node.scores.all(score => score is :clear)
  }

  Cluster { nodes: List.filled(node_count, Node(node_count, policy)), has_kept_limit: true }
}

// Runs one round, and returns the verdicts that each node reached.
pub fn Cluster.run_round(edit self, bus: Bus) -> List<List<Verdict>> {
  require bus.channels.size == @nodes.size

  claim @nodes.size == old @nodes.size
  claim @has_kept_limit == (old @has_kept_limit and keeps_limit(bus, (old @nodes)[0].scores))

  // Each node's verdicts are fair, and nothing else moves its scores.
  claim result.size == @nodes.size and every verdicts in result { verdicts.size == @nodes.size }
  claim every id, before in old @nodes {
    identical(@nodes[id].policy, before.policy)
      and has_scored(before.scores, @nodes[id].scores, result[id], before.policy)
      and every subject, verdict in result[id] { is_fair(verdict, bus, before.scores, subject) }
  }

  // So each score follows its verdict, unless its member is spared, and then the round ends at the
  // floor.
  claim every id, before in old @nodes {
    every subject, verdict in result[id] {
      now = @nodes[id].scores[subject]
      threshold = before.policy.threshold(subject)
      before.scores[subject].leads_to(now, verdict, before.policy, threshold)
        and if now.is_member() and before.scores[subject].is_due(verdict, threshold) {
          member_count(@nodes[id].scores) == before.policy.keep
        }
    }
  }

  // One false accuser can't hurt a node whose heartbeat reached everybody, whatever else is lost.
  // Within the fault limit, nor can several.
  claim every id, before in old @nodes {
    every subject, channel in bus.channels {
      if has_few_liars(bus, before.scores) and channel.is_heard_by_all() {
        is_unharmed(before.scores[subject], @nodes[id].scores[subject])
      }
    }
  }

  // Nor can a lone accuser that really did miss the heartbeat, as one with a broken receiver does.
  claim every id, before in old @nodes {
    every subject in 0..bus.size() {
      if accuser_count(bus, subject) <= 1 {
        is_unharmed(before.scores[subject], @nodes[id].scores[subject])
      }
    }
  }

  has_kept_limit = @has_kept_limit and is_within_limit(bus, @nodes[0].scores)
  sent = List.filled_by(@nodes.size, id => report_of(bus.heartbeats_at(id)))
  spec round = Round { bus, sent, scores: @nodes[0].scores }
  proof round.all_verdicts_agree()
  proof round.all_verdicts_are_fair(@nodes)
  verdicts = finish_round(edit @nodes, bus, sent)

  // Equal scores and equal verdicts give equal scores. Without these steps the search is slow.
  prove every id in 0..sent.size {
    every subject in 0..sent.size {
      if has_kept_limit { verdicts[id][subject] == round.verdict(0, subject) }
    }
  }

  prove every id in 0..sent.size {
    if has_kept_limit { @nodes[id].scores == @nodes[0].scores }
  } by {
    if has_kept_limit {
      prove verdicts[id] == verdicts[0]
      outcome_is_unique(
        round.scores,
        @nodes[id].scores,
        @nodes[0].scores,
        verdicts[0],
        @nodes[0].policy,
      )
    }
  }

  prove every id, before in old @nodes {
    every subject, verdict in verdicts[id] { is_fair(verdict, bus, before.scores, subject) }
  }

  // A healthy node is unharmed because it's never voted faulty, whatever its threshold.
  prove every id, before in old @nodes {
    every subject, channel in bus.channels {
      if has_few_liars(bus, before.scores) and channel.is_heard_by_all() {
        verdicts[id][subject] != :faulty
      }
    }
  } by {
    health_is_never_faulty(verdicts[id][subject], bus, before.scores, subject)
  }

  @has_kept_limit = has_kept_limit
  verdicts
}

spec fn is_unharmed(before: Score, now: Score) -> Bool {
  now.penalty() <= before.penalty() and (now.is_member() or not before.is_member())
}

// Hands each node the reports that reach it.
fn finish_round(edit nodes: List<Node>, bus: Bus, sent: [Report]) -> List<List<Verdict>> {
  proved require bus.channels.size == nodes.size, sent.size == nodes.size
  proved require every node in nodes { node.scores.size == nodes.size }

  claim nodes.size == sent.size and result.size == sent.size
  claim every id in 0..sent.size {
    has_voted((old nodes)[id], nodes[id], delivered(bus, id, sent), result[id])
  }

  var verdicts = List<List<Verdict>>()
  for id in 0..sent.size {
    // The search is slow and unsteady if it has to find these by itself.
    invariant nodes.size == sent.size, verdicts.size == id
    invariant every later in id..sent.size { identical(nodes[later], (old nodes)[later]) }
    invariant every done in 0..id {
      has_voted((old nodes)[done], nodes[done], delivered(bus, done, sent), verdicts[done])
    }

    verdicts.push(nodes[id].finish_round(bus.reports_at(id, sent)))
  }

  verdicts
}
