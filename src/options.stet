// The command line, and the run that it asks for.
import bitset { BitSet }
import cli
import ./cluster { NodeCount, max_nodes, min_nodes }
import ./notation { Mistake, parse_burst, parse_fault, parse_nodes }
import ./numbers { Positive }
import ./policy { Policy, RemovalThreshold }
import ./simulation { Setup }

// Simulates nodes that vote out a flaky one, and prints their scores.
pub data Options {
  nodes: NodeCount = 5,             // how many nodes share the bus
  rounds: Positive = 20,            // how many rounds to run
  remove_at: RemovalThreshold = 3,  // the penalty that removes a node, from 2 up
  // nodes, such as 2 or 1,3, that are removed sooner: at half of --remove-at, rounded up;
  // needs a --remove-at of 3 or more
  critical: List<Text>,
  // clean rounds since the latest fault that clear a penalty; an undecided round pauses the count
  clear_after: Positive = 4,
  // clean rounds in a row that readmit a node; an undecided round restarts the count
  probation: Positive = 5,
  // the fewest members to keep, from 0 to --nodes, whatever the faults; with no room to remove it,
  // a node is held as a member, even if it's dead
  keep: Int?,
  // interference: ROUND, ROUND.SLOT, ROUND-ROUND, ROUND-ROUND.SLOT or ROUND.SLOT-ROUND.SLOT
  bursts: List<Text>,
  // 'NODE silent' or 'NODE accuses NODES', then [from ROUND] [until ROUND] [every N] [to NODES]
  faults: List<Text>,
}
  where 0 <= (keep else 0) <= nodes, "--keep has to be from 0 to the number of nodes",
    remove_at >= 3 or critical.is_empty(),
    "--critical needs a --remove-at of at least 3, or one burst could remove a healthy node"

pub Options is cli.Cli {
  critical as "--critical NODES",
  keep as "--keep K",
  bursts as "--burst TIMES",
  faults as "--fault FAULT"
}

pub fn Options.setup(self) -> Setup {
  critical = parse_each("--critical", @critical, text => parse_nodes(text, @nodes))
  var setup = Setup {
    node_count: @nodes,
    rounds: @rounds,
    policy: Policy {
      remove_at: @remove_at,
      clear_after: @clear_after,
      probation: @probation,
      critical: BitSet.of(critical.flat_map(list => list.map(id => Size(id)))),
    },
    bursts: parse_each("--burst", @bursts, text => parse_burst(text, @nodes)),
    faults: parse_each("--fault", @faults, text => parse_fault(text, @nodes)),
  }

  if @keep is some(keep) {
    setup.policy.keep = keep
    setup.has_floor = true
  }

  setup
}

// Parses each use of an option, and says which one a mistake is in.
fn parse_each<T>(option: Str, texts: [Text], parse: fn(Str) -> T fails Mistake) -> List<T> {
  texts.map(text => parse(text) catch e {
    fail Mistake { message: "{option} '{text}': {e.message}" }
  })
}

// cli refuses a number that doesn't fit in an Int before NodeCount can give its limits, so this
// adds them to the message. Any other error is left as it is.
pub fn reword_node_overflow(take e: cli.Error) -> cli.Error {
  if e.reason is not :invalid or e.name.unquoted() != "--nodes" { return e }

  // cli gives the same reason for a number that NodeCount refused, so only the argument tells.
  at = e.position else return e
  if Env.args()[at].trim_prefix("--nodes=").to_int() is not none { return e }
  cli.invalid("voteout", "--nodes is out of range: it has to be {min_nodes} to {max_nodes}")
}
