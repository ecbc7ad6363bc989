// The command: it runs a cluster under the faults that it's given, and prints what the nodes
// decide.
import bitset { BitSet }
import cli
import io
import system
import ./bus { Bus }
import ./census { Census }
import ./chart { Chart }
import ./cluster { Cluster, NodeCount }
import ./faults { Burst, Fault }
import ./node { Node }
import ./notation { Mistake, parse_burst, parse_fault, parse_nodes }
import ./numbers { Positive }
import ./policy { Policy, RemovalThreshold }
import ./schedule { Schedule }
import ./vote { NodeId }

// Memory grows as the square of the nodes, so no run builds a node or a bus for more than a
// thousand.
claim before Node.new(node_count, _) { node_count <= 1000 }
claim before Bus.new(node_count) { node_count <= 1000 }

// Simulates nodes that vote out a flaky one, and prints their scores.
data Options {
  nodes: NodeCount = 5,             // how many nodes share the bus
  rounds: Positive = 20,            // how many rounds to run
  remove_at: RemovalThreshold = 3,  // the penalty that removes a node, from 2 up
  // nodes, such as 2 or 1,3, that are removed sooner: at half of --remove-at, rounded up;
  // needs a --remove-at of 3 or more
  critical: List<Text>,
  // clean rounds since the latest fault that clear a penalty; an undecided round pauses the count
  clear_after: Positive = 4,
  // clean rounds in a row that readmit a node; an undecided round restarts the count
  probation: Positive = 5,
  // the fewest members to keep, from 0 to --nodes, whatever the faults; with no room to remove it,
  // a node is held as a member, even if it's dead
  keep: Int?,
  // interference: ROUND, ROUND.SLOT, ROUND-ROUND, ROUND-ROUND.SLOT or ROUND.SLOT-ROUND.SLOT
  bursts: List<Text>,
  // 'NODE silent' or 'NODE accuses NODES', then [from ROUND] [until ROUND] [every N] [to NODES]
  faults: List<Text>,
}
  where 0 <= (keep else 0) <= nodes, "--keep has to be from 0 to the number of nodes",
    remove_at >= 3 or critical.is_empty(),
    "--critical needs a --remove-at of at least 3, or one burst could remove a healthy node"

Options is cli.Cli {
  critical as "--critical NODES",
  keep as "--keep K",
  bursts as "--burst TIMES",
  faults as "--fault FAULT"
}

// The first round in which each thing went wrong, if it did, and with --keep, a census.
data Outcome { limit_exceeded_in: Int? = none, scores_split_in: Int? = none, census: Census? }

fn run(
  options: Options,
  critical: [NodeId],
  take bursts: List<Burst>,
  take faults: List<Fault>,
) -> Outcome {
  claim if result.limit_exceeded_in is none { result.scores_split_in is none }

  policy = Policy {
    remove_at: options.remove_at,
    clear_after: options.clear_after,
    probation: options.probation,
    keep: options.keep else 0,
    critical: BitSet.of(critical.map(id => Size(id))),
  }

  chart = Chart(options.nodes, options.rounds, policy, has_floor: options.keep is not none)
  var cluster = Cluster(options.nodes, policy)
  var schedule = Schedule(options.rounds, bursts, faults)
  var outcome = Outcome { census: options.keep.map(_ => Census(options.nodes)) }
  Console.print(chart.heading())
  for round in 1..=options.rounds {
    before = copy cluster.nodes
    verdicts = cluster.run_round(schedule.bus_in(round, options.nodes))
    chart.print_round(round, before, cluster.nodes, verdicts, line => Console.print(line))
    outcome.note(round, cluster)
  }

  outcome
}

fn Outcome.note(edit self, round: Int, cluster: Cluster) {
  // Each field takes the first round in which its thing goes wrong, and keeps it.
  spec agree = every a in cluster.nodes {
    every b in cluster.nodes { a.scores == b.scores }
  }

  claim @scores_split_in
    == if old @scores_split_in is none and not agree { some(round) } else { old @scores_split_in }
  claim @limit_exceeded_in
    == if old @limit_exceeded_in is none and not cluster.has_kept_limit {
      some(round)
    } else {
      old @limit_exceeded_in
    }

  is_split = cluster.nodes.any(node => node.scores != cluster.nodes[0].scores)
  if is_split and @scores_split_in is none { @scores_split_in = round }
  if not cluster.has_kept_limit and @limit_exceeded_in is none { @limit_exceeded_in = round }
  if edit @census is some(census) { census.note(round, cluster.nodes) }
}

fn Outcome.summary(self) -> Text {
  limit = match @limit_exceeded_in {
    some(round) => "The fault limit was first exceeded in round {round}."
    none => "Every round was within the fault limit."
  }

  scores = match @scores_split_in {
    some(round) => "The nodes' scores first differed in round {round}."
    none => "All nodes held identical scores throughout."
  }

  if @census is some(census) {
    "{limit}\n{scores}\n{census.summary()}"
  } else {
    "{limit}\n{scores}"
  }
}

// Parses each use of an option, and says which one a mistake is in.
fn parse_each<T>(option: Str, texts: [Text], parse: fn(Str) -> T fails Mistake) -> List<T> {
  texts.map(text => parse(text) catch e {
    fail Mistake { message: "{option} '{text}': {e.message}" }
  })
}

// A number that doesn't fit in an Int is refused before NodeCount can give its limits.
fn with_node_limit(take e: cli.Error) -> cli.Error {
  if "{e}" != "--nodes is out of range" { return e }
  cli.invalid("voteout", "--nodes is out of range: it has to be 3 to 1000")
}

fn main() -> u8 {
  options = cli.read<Options>("voteout") catch e { return cli.report(with_node_limit(e)) }
  (critical_lists, bursts, faults) = (
    parse_each("--critical", options.critical, text => parse_nodes(text, options.nodes)),
    parse_each("--burst", options.bursts, text => parse_burst(text, options.nodes)),
    parse_each("--fault", options.faults, text => parse_fault(text, options.nodes)),
  ) catch e {
    return io.report(2, "voteout: {system.unquoted_line(e.message)}")
  }

  outcome = run(options, critical_lists.flat_map(list => list), bursts, faults)
  Console.print("\n{outcome.summary()}")
  if outcome.scores_split_in is none { 0 } else { 1 }
}
