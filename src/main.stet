// The command: it runs a cluster under the faults that it's given, and prints what the nodes
// decide.
import cli
import io
import system
import ./bus { Bus }
import ./chart { Chart }
import ./node { Node }
import ./options { Options, reword_node_overflow }

// Memory grows as the square of the nodes, so no run builds a node or a bus for more than a
// thousand.
claim before Node.new(node_count, _) { node_count <= 1000 }
claim before Bus.new(node_count) { node_count <= 1000 }

fn main() -> u8 {
  options = cli.read<Options>("voteout") catch e { return cli.report(reword_node_overflow(e)) }
  setup = options.setup() catch e {
    return io.report(2, "voteout: {system.unquoted_line(e.message)}")
  }

  chart = Chart(setup.node_count, setup.rounds, setup.policy, setup.has_floor)
  Console.print(chart.heading())
  outcome = setup.run(round => chart.print_round(round, line => Console.print(line)))
  Console.print("\n{outcome.summary()}")
  if outcome.scores_split_in is none { 0 } else { 1 }
}
