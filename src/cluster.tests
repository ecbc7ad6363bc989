const usual = Policy { remove_at: 2, clear_after: 2, probation: 2 }

fn silence(edit bus: Bus, sender: NodeId, receivers: [NodeId]) {
  for receiver in receivers {
    bus.lose_heartbeat(sender, receiver)
    bus.lose_report(sender, receiver)
  }
}

// A bus on which these nodes tell everybody that they missed node 0.
fn with_accusers(node_count: Size, accusers: [NodeId]) -> Bus {
  var bus = Bus(node_count)
  for accuser in accusers {
    for receiver in 0..node_count { bus.forge_report(accuser, receiver, Report([0])) }
  }

  bus
}

fn Cluster.all_hold(self, scores: [Score]) -> Bool { @nodes.all(node => node.scores == scores) }

test "every node removes a silent one in the same round, and readmits it in the same round" {
  var cluster = Cluster(4, usual), broken = Bus(4)
  silence(edit broken, 3, [0, 1, 2, 3])
  rounds: List<(Bus, Score)> = [
    (broken, :penalized(1, 0)),
    (broken, :removed(0)),
    (Bus(4), :removed(1)),
    (Bus(4), :clear),
  ]

  for (bus, score) in rounds {
    _ = cluster.run_round(bus)
    expect cluster.has_kept_limit and cluster.all_hold([:clear, :clear, :clear, score])
  }
}

test "two witnesses remove a silent node at the threshold, and it stays out" {
  node_count = each(3..7)
  remove_at = each(2..6)
  var cluster = Cluster(node_count, Policy { ..usual, remove_at }), bus = Bus(node_count)
  everybody = List.filled_by(node_count, id => id)
  for sender in 2..node_count { silence(edit bus, sender, everybody) }
  for round in 1..=10 {
    _ = cluster.run_round(bus)
    expect cluster.nodes.all(node => node.scores[2].is_member() == (round < remove_at))
  }

  expect cluster.has_kept_limit
}

test "rounds without witnesses delay a silent node's removal, and don't undo its points" {
  var cluster = Cluster(3, usual), broken = Bus(3)
  silence(edit broken, 2, [0, 1, 2])
  var unwitnessed = copy broken
  silence(edit unwitnessed, 1, [0, 1, 2])
  _ = cluster.run_round(broken)
  for _ in 0..10 { _ = cluster.run_round(unwitnessed) }
  expect cluster.all_hold([:clear, :clear, :penalized(1, 0)])
  _ = cluster.run_round(broken)
  expect cluster.all_hold([:clear, :clear, :removed(0)])
}

test "four nodes agree, whomever a two-faced one reaches and lies to" {
  var cluster = Cluster(4, usual), bus = Bus(4), misses = 0
  for receiver in 0..3 {
    if each(false, true) {
      bus.lose_heartbeat(3, receiver)
      misses += 1
    }

    if each(false, true) { bus.forge_report(3, receiver, Report([0, 1, 2, 3])) }

    if each(false, true) { bus.lose_report(3, receiver) }
  }

  _ = cluster.run_round(bus)
  expect cluster.has_kept_limit
  expect cluster.all_hold([
    :clear,
    :clear,
    :clear,
    if misses >= 2 { :penalized(1, 0) } else { :clear },
  ])
}

test "six nodes outvote two accusers, who are too many for five" {
  var six = Cluster(6, usual), five = Cluster(5, usual)
  expect six.run_round(with_accusers(6, [1, 2]))[0][0] == :clean
  expect five.run_round(with_accusers(5, [1, 2]))[0][0] == :undecided
  expect six.has_kept_limit and not five.has_kept_limit
}

test "an accuser whose report is the only one to arrive penalizes nobody" {
  var cluster = Cluster(4, usual), bus = with_accusers(4, [3])
  for sender in 0..3 {
    for receiver in 0..4 { bus.lose_report(sender, receiver) }
  }

  _ = cluster.run_round(bus)
  expect cluster.all_hold([:clear, :clear, :clear, :clear])
}

test "a node that misses every heartbeat, and says so, penalizes nobody" {
  node_count = each(3..7)
  var cluster = Cluster(node_count, usual), bus = Bus(node_count)
  for sender in 0..node_count { bus.lose_heartbeat(sender, 1) }
  _ = cluster.run_round(bus)
  expect cluster.all_hold(List.filled(node_count, Score.clear))
}

test "a cluster that has removed every node recovers" {
  var cluster = Cluster(3, usual), bus = Bus(3)
  for sender in 0..3 {
    for receiver in 0..3 { bus.lose_heartbeat(sender, receiver) }
  }

  for _ in 0..2 { _ = cluster.run_round(bus) }
  expect cluster.all_hold([:removed(0), :removed(0), :removed(0)])
  for _ in 0..2 { _ = cluster.run_round(Bus(3)) }
  expect cluster.all_hold([:clear, :clear, :clear])
}

test "two two-faced nodes can split even a large cluster, so the limit allows one" {
  var cluster = Cluster(8, usual), bus = Bus(8)
  silence(edit bus, 7, [0, 1, 2, 6])
  silence(edit bus, 6, [0])
  _ = cluster.run_round(bus)
  expect cluster.nodes[0].scores != cluster.nodes[1].scores
  expect not cluster.has_kept_limit
}
