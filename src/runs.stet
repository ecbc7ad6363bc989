// The rules that take several rounds to show. Each function here drives the real cluster, from any
// state, and is proved to return true. The command never calls them.
//
// They follow the score that one node, the voter, holds for another, the subject. So they hold at
// every node, even if the nodes' scores have split. In each, `is_covered` says which runs the rule
// is about, and the last expression is the rule.
import ./bus { Bus }
import ./cluster { Cluster }
import ./conduct { liar_count, lies }
import ./faults { Burst, Fault, bus_in_round, has_injected }
import ./limit { has_few_liars, is_witnessed }
import ./numbers { Positive }
import ./removal { member_count }
import ./round { health_is_never_faulty, is_fair }
import ./score { Score, Verdict }
import ./vote { NodeId }

// A silent node is out after as many rounds with witnesses as its threshold, whether or not they're
// in a row, unless it's held for want of room: that round, and each later one with witnesses, ended
// with just `keep` members. Once out, it stays out for as long as it's silent. Liars have to be few
// in every round.
pub fn a_silent_node_is_removed(
  edit cluster: Cluster,
  buses: [Bus],
  voter: NodeId,
  subject: NodeId,
) -> ProofOnly<Bool> {
  require 0 <= voter < cluster.nodes.size, 0 <= subject < cluster.nodes.size
  require every bus in buses { bus.channels.size == cluster.nodes.size }

  claim result

  spec start = cluster.nodes[voter]
  spec threshold = start.policy.threshold(subject)
  spec var is_covered = true
  spec var witnessed_rounds = 0
  spec var has_lacked_room = true
  for bus in buses {
    invariant if is_covered and cluster.nodes[voter].scores[subject].is_member() {
      start.scores[subject].is_member()
        and witnessed_rounds <= cluster.nodes[voter].scores[subject].penalty()
        and has_lacked_room
        and (witnessed_rounds < threshold or start.policy.keep > 0)
    }

    spec scores = cluster.nodes[voter].scores
    spec is_covered = is_covered and bus.is_missed_by_others(subject) and has_few_liars(bus, scores)
    spec witnessed_rounds += Int(is_witnessed(bus, scores, subject))
    spec is_due = is_witnessed(bus, scores, subject) and witnessed_rounds >= threshold
    verdicts = cluster.run_round(bus)
    proof silence_is_never_clean(verdicts[voter][subject], bus, scores, subject)
    spec has_lacked_room = has_lacked_room
      and (not is_due or member_count(cluster.nodes[voter].scores) == start.policy.keep)
  }

  spec now = cluster.nodes[voter].scores[subject]
  proof_only(
    if is_covered and (witnessed_rounds >= threshold or not start.scores[subject].is_member()) {
      not now.is_member()
        or start.scores[subject].is_member()
          and start.policy.keep > 0
          and has_lacked_room
          and now.penalty() >= threshold
    }
  )
}

proof fn silence_is_never_clean(verdict: Verdict, bus: Bus, scores: [Score], subject: NodeId) {
  require bus.has(subject), is_fair(verdict, bus, scores, subject)

  claim if bus.is_missed_by_others(subject) and has_few_liars(bus, scores) {
    verdict != :clean and (verdict == :faulty or not is_witnessed(bus, scores, subject))
  }
}

// A removed node that's silent in the first of these rounds needs `probation` more to come back,
// however much of its probation it had served. Liars have to be few in that first round.
pub fn silence_restarts_probation(
  edit cluster: Cluster,
  buses: [Bus],
  voter: NodeId,
  subject: NodeId,
) -> ProofOnly<Bool> {
  require 0 <= voter < cluster.nodes.size, 0 <= subject < cluster.nodes.size
  require every bus in buses { bus.channels.size == cluster.nodes.size }

  claim result

  spec start = cluster.nodes[voter]
  spec is_covered = 1 <= buses.size <= start.policy.probation
    and not start.scores[subject].is_member()
    and buses[0].is_missed_by_others(subject)
    and has_few_liars(buses[0], start.scores)
  for at, bus in buses {
    invariant cluster.nodes.size == start.scores.size,
      identical(cluster.nodes[voter].policy, start.policy)
    invariant if at == 0 { cluster.nodes[voter] == start }
    invariant if is_covered and at > 0 {
      cluster.nodes[voter].scores[subject] is :removed(run) and run < at
    }

    _ = cluster.run_round(bus)
  }

  proof_only(if is_covered { not cluster.nodes[voter].scores[subject].is_member() })
}

// A node that everybody hears, before witnesses, is a member with no penalty after `clear_after`
// rounds, or after `probation` rounds if it was out.
pub fn a_healthy_node_recovers(
  edit cluster: Cluster,
  buses: [Bus],
  voter: NodeId,
  subject: NodeId,
) -> ProofOnly<Bool> {
  require 0 <= voter < cluster.nodes.size, 0 <= subject < cluster.nodes.size
  require every bus in buses { bus.channels.size == cluster.nodes.size }

  claim result

  spec start = cluster.nodes[voter]
  spec needed = if start.scores[subject].is_member() {
    start.policy.clear_after
  } else {
    start.policy.probation
  }

  spec var is_covered = true
  for at, bus in buses {
    invariant if is_covered {
      match cluster.nodes[voter].scores[subject] {
        :clear => true
        :penalized(_, run) => at <= run and at < needed and needed == start.policy.clear_after
        :removed(run) => at <= run and at < needed and needed == start.policy.probation
      }
    }

    spec scores = cluster.nodes[voter].scores
    spec is_covered =
      is_covered and bus.channels[subject].is_heard_by_all() and is_witnessed(bus, scores, subject)
    verdicts = cluster.run_round(bus)

    // Without this step the search is slow.
    proof health_is_never_faulty(verdicts[voter][subject], bus, scores, subject)
  }

  proof_only(
    if is_covered and buses.size >= needed { cluster.nodes[voter].scores[subject] is :clear }
  )
}

// A member has no penalty after `clear_after` rounds in which everybody hears it before witnesses,
// whether or not they're in a row. In the rounds among them, either everybody hears it and liars
// are few, or every report is lost.
pub fn rounds_without_witnesses_only_delay_clearing(
  edit cluster: Cluster,
  buses: [Bus],
  voter: NodeId,
  subject: NodeId,
) -> ProofOnly<Bool> {
  require 0 <= voter < cluster.nodes.size, 0 <= subject < cluster.nodes.size
  require every bus in buses { bus.channels.size == cluster.nodes.size }

  claim result

  spec start = cluster.nodes[voter]
  spec var is_covered = start.scores[subject].is_member()
  spec var witnessed_rounds = 0
  for bus in buses {
    invariant cluster.nodes.size == start.scores.size,
      identical(cluster.nodes[voter].policy, start.policy)
    invariant if is_covered {
      match cluster.nodes[voter].scores[subject] {
        :clear => true
        :penalized(_, run) =>
          witnessed_rounds <= run and witnessed_rounds < start.policy.clear_after
        :removed(_) => false
      }
    }

    spec scores = cluster.nodes[voter].scores
    spec is_heard = bus.channels[subject].is_heard_by_all()
    spec is_covered =
      is_covered and (is_heard and has_few_liars(bus, scores) or bus.loses_every_report())
    spec witnessed_rounds += Int(is_heard and is_witnessed(bus, scores, subject))
    verdicts = cluster.run_round(bus)

    // Without this step the search is slow.
    proof health_is_never_faulty(verdicts[voter][subject], bus, scores, subject)
  }

  proof_only(
    if is_covered and witnessed_rounds >= start.policy.clear_after {
      cluster.nodes[voter].scores[subject] is :clear
    }
  )
}

spec fn is_silent(faults: [Fault], round: Int, node: NodeId) -> Bool {
  any fault in faults {
    fault.node == node and fault.symptom is :silent and fault.is_active(round)
  }
}

spec fn bursts_ending_in(bursts: [Burst], first_round: Int, end: Int) -> Int {
  bursts.count(burst => first_round <= burst.last.round < end)
}

// In rounds `first_round..end`, a member that isn't silent gains at most a point for each burst
// that ends in them, however long the bursts are, and whatever faults the other nodes have, so
// long as liars are few in every round.
pub fn a_burst_costs_at_most_one_point(
  edit cluster: Cluster,
  first_round: Positive,
  end: Int,
  bursts: [Burst],
  faults: [Fault],
  voter: NodeId,
  subject: NodeId,
) -> ProofOnly<Bool> {
  require 0 <= voter < cluster.nodes.size, 0 <= subject < cluster.nodes.size, first_round <= end

  claim result

  spec start = cluster.nodes[voter]
  spec var is_covered = start.scores[subject].is_member()
  for round in first_round..end {
    invariant cluster.nodes.size == start.scores.size,
      identical(cluster.nodes[voter].policy, start.policy)
    invariant if is_covered {
      has_gained_at_most(
        start.scores[subject],
        cluster.nodes[voter].scores[subject],
        start.policy.threshold(subject),
        bursts_ending_in(bursts, first_round, round),
      )
    }

    bus = bus_in_round(round, cluster.nodes.size, bursts, faults)
    spec is_covered = is_covered
      and not is_silent(faults, round, subject)
      and has_few_liars(bus, cluster.nodes[voter].scores)
    proof a_burst_only_shows_as_it_ends(bus, round, bursts, faults, subject)
    proof count_one_more_round(bursts, first_round, round)
    _ = cluster.run_round(bus)
  }

  spec burst_count = bursts_ending_in(bursts, first_round, end)
  spec now = cluster.nodes[voter]
  proof_only(
    if is_covered {
      has_gained_at_most(
        start.scores[subject],
        now.scores[subject],
        start.policy.threshold(subject),
        burst_count,
      )
        // So at any threshold, one burst never removes a node that had no penalty.
        and if burst_count <= 1 and start.scores[subject] is :clear {
          now.scores[subject].is_member()
        }
    }
  )
}

// However many nodes lie while one burst lasts, a member that isn't silent gains at most two
// points: one as the burst begins, and one as it ends. Liars have to be few only in the other
// rounds.
pub fn a_burst_among_liars_costs_at_most_two_points(
  edit cluster: Cluster,
  first_round: Positive,
  end: Int,
  burst: Burst,
  faults: [Fault],
  voter: NodeId,
  subject: NodeId,
) -> ProofOnly<Bool> {
  require 0 <= voter < cluster.nodes.size, 0 <= subject < cluster.nodes.size, first_round <= end

  claim result

  spec start = cluster.nodes[voter]
  spec var is_covered = start.scores[subject].is_member()
  for round in first_round..end {
    invariant cluster.nodes.size == start.scores.size,
      identical(cluster.nodes[voter].policy, start.policy)
    invariant if is_covered {
      has_gained_at_most(
        start.scores[subject],
        cluster.nodes[voter].scores[subject],
        start.policy.threshold(subject),
        Int(burst.first.round < round) + Int(burst.last.round < round),
      )
    }

    bus = bus_in_round(round, cluster.nodes.size, [burst], faults)
    spec is_covered = is_covered
      and not is_silent(faults, round, subject)
      and (burst.first.round <= round <= burst.last.round
        or has_few_liars(bus, cluster.nodes[voter].scores))
    proof a_burst_only_shows_as_it_ends(bus, round, [burst], faults, subject)
    prove if burst.first.round < round < burst.last.round { bus.loses_every_report() }
    _ = cluster.run_round(bus)
  }

  proof_only(
    if is_covered {
      has_gained_at_most(
        start.scores[subject],
        cluster.nodes[voter].scores[subject],
        start.policy.threshold(subject),
        2,
      )
    }
  )
}

// A node's penalty has risen by this much at most, and it's a member unless that would be
// enough to remove it.
spec fn has_gained_at_most(start: Score, now: Score, threshold: Int, points: Int) -> Bool {
  most = start.penalty() + points
  if now.is_member() { now.penalty() <= most } else { most >= threshold }
}

// A burst that takes a heartbeat and runs on into the next round takes all the reports of it too.
proof fn a_burst_only_shows_as_it_ends(
  bus: Bus,
  round: Int,
  bursts: [Burst],
  faults: [Fault],
  subject: NodeId,
) {
  require bus.has(subject), has_injected(bus, round, bursts, faults)

  claim bus.channels[subject].is_heard_by_all()
    or bus.loses_every_report()
    or is_silent(faults, round, subject)
    or any burst in bursts { burst.last.round == round }
}

proof fn count_one_more_round(bursts: [Burst], first_round: Int, round: Int) {
  require first_round <= round

  claim bursts_ending_in(bursts, first_round, round + 1)
    == bursts_ending_in(bursts, first_round, round)
      + bursts.count(burst => burst.last.round == round)
}

// If the faults give only one node something to accuse, every round has few liars.
pub proof fn one_accuser_is_one_liar(
  bus: Bus,
  round: Int,
  bursts: [Burst],
  faults: [Fault],
  accuser: NodeId,
) {
  require has_injected(bus, round, bursts, faults)
  require every fault in faults { fault.symptom is :silent or fault.node == accuser }

  claim liar_count(bus) <= 1

  prove every id in 0..bus.size() { id == accuser or not lies(bus, id) }
}
