import ./bus { Link }
import ./cluster { Cluster }
import ./policy { Policy }

// What node 0 gets in each slot of the first three rounds, on a bus of three. x is a lost message.
fn losses(bursts: [Burst] = [], faults: [Fault] = []) -> Text {
  rounds = [1, 2, 3].map(round => {
    links = bus_in_round(round, 3, bursts, faults).channels.map(channel => channel.links[0])
    heartbeats = links.map(link => if link.carries_heartbeat { "." } else { "x" })
    reports = links.map(link => if link.report is :lost { "x" } else { "." })
    heartbeats.join("") + reports.join("")
  })

  rounds.join(" ")
}

fn at(round: Positive, slot: Positive? = none) -> BusTime { BusTime { round, slot } }

test "a burst destroys the slots from its first to its last" {
  expect losses([Burst { first: at(1, 2), last: at(1, 2) }]) == ".x.... ...... ......"
  expect losses([Burst { first: at(1, 5), last: at(3, 1) }]) == "....xx xxxxxx x....."
  expect losses([Burst { first: at(2), last: at(2) }]) == "...... xxxxxx ......"
}

test "a silent node loses both of its slots, in the rounds of its fault" {
  silent = Fault { node: 1, symptom: :silent }
  expect losses(faults: [Fault { ..silent, first_round: 2 }]) == "...... .x..x. .x..x."
  expect losses(faults: [Fault { ..silent, last_round: 2 }]) == ".x..x. .x..x. ......"
  expect losses(faults: [Fault { ..silent, period: 2 }]) == ".x..x. ...... .x..x."
  expect losses(faults: [Fault { ..silent, receivers: some([2]) }]) == "...... ...... ......"
}

test "a node's accusations add up, for the receivers that are told both" {
  bus = bus_in_round(
    1,
    3,
    [],
    [
      Fault { node: 2, symptom: :accuses([0]) },
      Fault { node: 2, symptom: :accuses([1]), receivers: some([0]) },
    ],
  )

  expect bus.channels[2].links[0] == Link { report: :forged(Report([0, 1])) }
  expect bus.channels[2].links[1] == Link { report: :forged(Report([0])) }
}

// A burst that runs on into the next round has destroyed the reports of what it did in this one.
test "one burst, wherever it begins and ends, costs a node at most one point" {
  node_count = each(3..7)
  slots = slots_per_round(node_count)
  for first in 0..slots {
    for last in first..5 * slots {
      burst = Burst { first: at(1, first + 1), last: at(last / slots + 1, last % slots + 1) }
      var cluster = Cluster(node_count, Policy { remove_at: 2, clear_after: 9, probation: 9 })
      for round in 1..=6 {
        _ = cluster.run_round(bus_in_round(round, node_count, [burst], []))
      }

      expect cluster.has_kept_limit
      expect cluster.nodes.all(node => node.scores.all(score => score.is_member()))
    }
  }
}
