const strict = Policy { remove_at: 2, clear_after: 1, probation: 2 }

fn missing(missed: [NodeId]) -> Report? { Report(missed) }

// One of five nodes, after nodes 0 and 1 were voted out.
fn with_two_removed() -> Node {
  var node = Node(5, strict)
  for _ in 0..2 { _ = node.finish_round(List.filled(5, missing([0, 1]))) }
  node
}

expect report_of([true, false, true, false]) == Report([1, 3])

test "each column moves its own node's score" {
  expect with_two_removed().scores == [:removed(0), :removed(0), :clear, :clear, :clear]
}

test "removed nodes have no vote while three members are heard" {
  var node = with_two_removed()
  verdicts = node.finish_round([missing([4]), missing([4]), missing([]), missing([]), missing([])])
  expect verdicts[4] == :clean
}

test "recovered nodes take over when the last members fall silent" {
  var node = with_two_removed()
  report = missing([3, 4])
  for _ in 0..2 { _ = node.finish_round([report, report, report, none, none]) }
  expect node.scores == [:clear, :clear, :clear, :removed(0), :removed(0)]
}
