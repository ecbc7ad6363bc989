import ./node { Node }
import ./vote { Report }

const strict = Policy { remove_at: 2, clear_after: 4, probation: 5 }

test "a cell has the penalty, and then the verdict or the clean run" {
  chart = Chart(3, 20, strict)
  expect chart.cell(:clear, :clean).text() == "0"
  expect chart.cell(:clear, :undecided).text() == "0 ?"
  expect chart.cell(:penalized(2, 0), :faulty).text() == "2 x"
  expect chart.cell(:penalized(2, 3), :clean).text() == "2 3/4"
  expect chart.cell(:removed(1), :clean).text() == "out 1/5"
}

test "columns widen for long runs and large thresholds" {
  expect Chart(2, 20, strict).heading() == "round  node 1   node 2"
  expect Chart(2, 1_000_000, Policy { ..strict, probation: 100 }).heading()
    == "  round  node 1       node 2"
}

test "with a floor, columns fit a penalty of a point for each round, and never get narrower" {
  expect Chart(2, 10_000, strict).heading() == "round  node 1   node 2"
  expect Chart(2, 10_000, strict, has_floor: true).heading() == "round  node 1     node 2"
  expect Chart(2, 9, Policy { ..strict, remove_at: 10_000 }, has_floor: true).heading()
    == "round  node 1     node 2"
}

fn Chart.round_lines(
  self,
  round: Int,
  before: [Node],
  now: [Node],
  verdicts: [List<Verdict>],
) -> List<Text> {
  var lines = List<Text>()
  @print_round(PlayedRound { number: round, before, now, verdicts }, line => lines.push(line))
  lines
}

test "nodes that agree share a line" {
  chart = Chart(3, 20, strict)
  var remover = Node(3, strict), keeper = Node(3, strict)
  _ = remover.finish_round(List.filled(3, some(Report([1]))))
  before = [remover, keeper, remover]
  removed = remover.finish_round(List.filled(3, some(Report([1]))))
  kept = keeper.finish_round(List.filled(3, some(Report([]))))
  expect chart.round_lines(
    7,
    List.filled(3, before[0]),
    [remover, remover, remover],
    [removed, removed, removed],
  ) == ["    7  0        out x    0        node 2 removed"]
  expect chart.round_lines(7, before, [remover, keeper, remover], [removed, kept, removed]) == [
    "    7  0        out x    0        as seen by 1,3; node 2 removed",
    "    7  0        0        0        as seen by 2",
  ]
}

test "nodes share a line if their scores differ only in a clean run that isn't shown" {
  var ahead = Node(3, strict)
  _ = ahead.finish_round(List.filled(3, some(Report([1]))))
  behind = copy ahead
  _ = ahead.finish_round(List.filled(3, some(Report([]))))
  nodes = [ahead, behind, ahead]
  expect Chart(3, 20, strict)
      .round_lines(7, nodes, nodes, List.filled(3, List.filled(3, :undecided)))
    == ["    7  0 ?      1 ?      0 ?"]
}
