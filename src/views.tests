// Each node's view has a letter for each subject.
fn groups_of(views: [Str]) -> List<List<NodeId>> {
  group_by_view(views.size, (a, b, subject) => views[a][subject] == views[b][subject])
}

test "nodes that agree about every subject are one group" {
  expect groups_of(["abc", "abc", "abc"]) == [[0, 1, 2]]
}

test "the groups come in order of their first nodes, whichever subject splits them" {
  expect groups_of(["aaaa", "aaab", "baaa", "aaaa"]) == [[0, 3], [1], [2]]
}

test "one subject can split a group in more than two, even the last subject" {
  expect groups_of(["aaaaa", "aaaab", "aaaac", "aaaab", "aaaad"]) == [[0], [1, 3], [2], [4]]
}
