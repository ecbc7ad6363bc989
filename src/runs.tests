import ./faults { BusTime, slots_per_round }
import ./notation { parse_burst, parse_fault }
import ./policy { Policy }
import ./score { Score }

const lowest = Policy { remove_at: 2, clear_after: 2, probation: 2 }

fn Cluster.play(
  edit self,
  first_round: Positive,
  last_round: Int,
  bursts: [Burst],
  faults: [Fault],
) {
  for round in first_round..=last_round {
    _ = @run_round(bus_in_round(round, @nodes.size, bursts, faults))
  }
}

// The score that all nodes hold for node 3, after a run that's written as on the command line.
fn node_3_after(node_count: Size, rounds: Int, bursts: [Text], faults: [Text]) -> Score {
  var cluster = Cluster(node_count, lowest)
  cluster.play(
    1,
    rounds,
    bursts.map(text => parse_burst(text, node_count)),
    faults.map(text => parse_fault(text, node_count)),
  )
  expect cluster.nodes.all(node => node.scores == cluster.nodes[0].scores)
  cluster.nodes[0].scores[2]
}

// What else is wrong with five nodes, of which 2, 3 and 4 are healthy. A node that's silent from
// the start is out before the burst.
const bad_company: List<List<Text>> = [
  ["1 accuses 2,3,4,5"],
  ["5 accuses 1,2,3,4"],
  ["5 accuses nobody"],
  ["5 accuses 2,3 to 2,4", "5 silent to 3"],
  ["1 silent"],
  ["1 silent", "5 silent"],
  ["1 silent until 2"],
  ["1 silent until 2", "1 accuses 2,3,4"],
  ["1 silent", "5 accuses 2,3,4"],
]

test "beside a liar or a removed node, a burst costs a point at most, which is then cleared" {
  faults = bad_company[each(0..bad_company.size)].map(text => parse_fault(text, 5))
  slots = slots_per_round(5)
  for first in 0..slots {
    for last in first..3 * slots {
      burst = Burst {
        first: BusTime { round: 3, slot: first + 1 },
        last: BusTime { round: 3 + last / slots, slot: last % slots + 1 },
      }

      var cluster = Cluster(5, lowest)
      for round in 1..=burst.last.round + lowest.clear_after {
        cluster.play(round, round, [burst], faults)
        for node in cluster.nodes {
          expect node.scores[1..4].all(score => score.is_member() and score.penalty() <= 1)
        }
      }

      expect cluster.nodes.all(node => node.scores[1..4].all(score => score is :clear))
    }
  }
}

test "bursts add up only if there's no clean stretch between them" {
  expect node_3_after(5, 4, ["1.3", "4.3"], []) == :penalized(1, 0)
  expect node_3_after(5, 3, ["1.3", "3.3"], []) == :removed(0)
}

// This is where rule 5 stops, and why README.md advises a threshold of 3 or more.
test "two accusers gain a point of their own if a burst destroys every other report" {
  accusers: List<Text> = ["1 accuses 3", "2 accuses 3"]
  expect node_3_after(6, 2, [], accusers) == :clear
  expect node_3_after(6, 2, ["1.9-2.3"], accusers[..1]) == :penalized(1, 0)
  expect node_3_after(6, 2, ["1.9-2.3"], accusers) == :removed(0)
}

test "at the default threshold, no burst lets two accusers remove a node" {
  faults = ["1 accuses 3,4,5,6", "2 accuses 3,4,5,6"].map(text => parse_fault(text, 6))
  slots = slots_per_round(6)
  var highest_penalty = 0
  for first in 0..slots {
    for last in first..3 * slots {
      burst = parse_burst("1.{first + 1}-{last / slots + 1}.{last % slots + 1}", 6)
      var cluster = Cluster(6, Policy { ..lowest, remove_at: 3 })
      for round in 1..=burst.last.round + lowest.clear_after {
        cluster.play(round, round, [burst], faults)
        expect cluster.nodes.all(node => node.scores.all(score => score.is_member()))
        highest_penalty = max(highest_penalty, cluster.nodes[0].scores[2].penalty())
      }

      expect cluster.nodes.all(node => node.scores.all(score => score is :clear))
    }
  }

  expect highest_penalty == 2
}

test "a removed node that slips at any point of its probation serves all of it again" {
  slip = each(3..5)
  faults: List<Text> = ["3 silent until 2", "3 silent from {slip} until {slip}", "5 accuses nobody"]
  expect node_3_after(5, slip + 1, [], faults) == :removed(1)
  expect node_3_after(5, slip + 2, [], faults) == :clear
}

test "a node that is heard by nobody but itself is removed, and stays out" {
  (node_count, others) = each((3, "1,2"), (4, "1,2,4"), (5, "1,2,4,5"))
  expect node_3_after(node_count, 1, [], ["3 silent to {others}"]) == :penalized(1, 0)
  expect node_3_after(node_count, each(2, 9), [], ["3 silent to {others}"]) == :removed(0)
}

// Three nodes can't outvote a liar, and README.md says what follows.
test "among three nodes, an accuser keeps a penalty from being cleared" {
  expect node_3_after(3, 20, ["1.3"], ["1 accuses 3"]) == :penalized(1, 0)
  expect node_3_after(4, 3, ["1.3"], ["1 accuses 3"]) == :clear
}

test "distant bursts don't add up, even if a flaky node leaves every other round undecided" {
  expect node_3_after(3, 102, ["2.3", "102.3"], ["1 silent every 2"]) == :penalized(1, 0)
  expect node_3_after(4, 102, ["2.3", "102.3"], ["1 silent every 2"]) == :penalized(1, 0)
}

// This is the price of letting recovered nodes take over.
test "two removed accusers get their votes back when only two members are heard" {
  faults: List<Text> = ["1 silent until 2", "2 silent until 2", "1 accuses 3", "2 accuses 3"]
  expect node_3_after(5, 4, [], faults) == :clear
  expect node_3_after(5, 4, [], faults + ["5 silent from 3"]) == :removed(0)
}
