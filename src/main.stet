// The command: it runs a cluster under the faults that it's given, and prints what the nodes
// decide.
import cli
import io
import system
import ./bus { Bus }
import ./census { Census }
import ./chart { Chart }
import ./cluster { Cluster }
import ./node { Node }
import ./options { Options, Setup, reword_node_overflow }
import ./schedule { Schedule }

// Memory grows as the square of the nodes, so no run builds a node or a bus for more than a
// thousand.
claim before Node.new(node_count, _) { node_count <= 1000 }
claim before Bus.new(node_count) { node_count <= 1000 }

// The first round in which each thing went wrong, if it did, and with --keep, a census.
data Outcome { limit_exceeded_in: Int? = none, scores_split_in: Int? = none, census: Census? }

fn run(take setup: Setup) -> Outcome {
  claim if result.limit_exceeded_in is none { result.scores_split_in is none }

  Setup { node_count, rounds, policy, bursts, faults, has_floor } = take setup
  chart = Chart(node_count, rounds, policy, has_floor)
  var cluster = Cluster(node_count, policy)
  var schedule = Schedule(rounds, bursts, faults)
  var outcome = Outcome { census: if has_floor { Census(node_count) } else { none } }
  Console.print(chart.heading())
  for round in 1..=rounds {
    before = copy cluster.nodes
    verdicts = cluster.run_round(schedule.bus_in(round, node_count))
    chart.print_round(round, before, cluster.nodes, verdicts, line => Console.print(line))
    outcome.note(round, cluster)
  }

  outcome
}

fn Outcome.note(edit self, round: Int, cluster: Cluster) {
  // Each field takes the first round in which its thing goes wrong, and keeps it.
  spec agree = every a in cluster.nodes {
    every b in cluster.nodes { a.scores == b.scores }
  }

  claim @scores_split_in
    == if old @scores_split_in is none and not agree { some(round) } else { old @scores_split_in }
  claim @limit_exceeded_in
    == if old @limit_exceeded_in is none and not cluster.has_kept_limit {
      some(round)
    } else {
      old @limit_exceeded_in
    }

  is_split = cluster.nodes.any(node => node.scores != cluster.nodes[0].scores)
  if is_split and @scores_split_in is none { @scores_split_in = round }
  if not cluster.has_kept_limit and @limit_exceeded_in is none { @limit_exceeded_in = round }
  if edit @census is some(census) { census.note(round, cluster.nodes) }
}

fn Outcome.summary(self) -> Text {
  limit = match @limit_exceeded_in {
    some(round) => "The fault limit was first exceeded in round {round}."
    none => "Every round was within the fault limit."
  }

  scores = match @scores_split_in {
    some(round) => "The nodes' scores first differed in round {round}."
    none => "All nodes held identical scores throughout."
  }

  if @census is some(census) {
    "{limit}\n{scores}\n{census.summary()}"
  } else {
    "{limit}\n{scores}"
  }
}

fn main() -> u8 {
  options = cli.read<Options>("voteout") catch e { return cli.report(reword_node_overflow(e)) }
  setup = options.setup() catch e {
    return io.report(2, "voteout: {system.unquoted_line(e.message)}")
  }

  outcome = run(setup)
  Console.print("\n{outcome.summary()}")
  if outcome.scores_split_in is none { 0 } else { 1 }
}
