// A whole run: the cluster, under its bursts and faults, from the first round to the last.
import ./census { Census }
import ./cluster { Cluster, NodeCount }
import ./faults { Burst, Fault }
import ./node { Node }
import ./numbers { Positive }
import ./outcome { Outcome }
import ./policy { Policy }
import ./schedule { Schedule }
import ./score { Score, Verdict }
import ./vote { NodeId }

// A run, with all of its options parsed.
pub data Setup {
  node_count: NodeCount,
  rounds: Positive,
  policy: Policy,
  bursts: List<Burst>,
  faults: List<Fault>,
  has_floor: Bool = false,  // whether --keep was given, which shows in the output even if it's 0
}

// Every node as a round found it and left it, and the verdicts that each one reached.
pub data PlayedRound { number: Int, before: [Node], now: [Node], verdicts: [List<Verdict>] }

// What a round did to the score that one node holds for another.
pub data Step { before: Score, verdict: Verdict, now: Score }

pub fn PlayedRound.step(self, viewer: NodeId, subject: NodeId) -> Step {
  Step {
    before: @before[viewer].scores[subject],
    verdict: @verdicts[viewer][subject],
    now: @now[viewer].scores[subject],
  }
}

// Calls `on_round` after each round, so that a long run needn't be kept in memory.
pub fn Setup.run(take self, on_round: fn(PlayedRound)) -> Outcome {
  claim if result.limit_exceeded_in is none { result.scores_split_in is none }

  var cluster = Cluster(@node_count, @policy)
  var schedule = Schedule(@rounds, take @bursts, take @faults)
  var outcome = Outcome { census: if @has_floor { Census(@node_count) } else { none } }
  for round in 1..=@rounds {
    before = copy cluster.nodes
    verdicts = cluster.run_round(schedule.bus_in(round, @node_count))
    on_round(PlayedRound { number: round, before, now: cluster.nodes, verdicts })
    outcome.note(round, cluster)
  }

  outcome
}
