import bitset { BitSet }

const usual = Policy { remove_at: 3, clear_after: 2, probation: 2 }

fn keeping(keep: Size) -> Policy { Policy { ..usual, keep } }

// The nodes that are out after a round in which all of these members are voted faulty.
fn removed_among(penalties: [Int], keep: Size) -> List<NodeId> {
  scores: List<Score> = penalties.map(penalty => :penalized(penalty, 0))
  now = scores_after(scores, List.filled(scores.size, Verdict.faulty), keeping(keep))
  List.filled_by(now.size, id => id).filter(id => not now[id].is_member())
}

test "due members go by highest penalty, and then by highest number, down to the floor" {
  penalties = [5, 2, 1, 2, 5]
  expect removed_among(penalties, 5) == []
  expect removed_among(penalties, 4) == [4]
  expect removed_among(penalties, 3) == [0, 4]
  expect removed_among(penalties, 2) == [0, 3, 4]
  expect removed_among(penalties, each(0, 1)) == [0, 1, 3, 4]
}

test "a readmission makes room in the same round, whichever node comes first" {
  expect scores_after([:penalized(3, 0), :removed(1)], [:faulty, :clean], keeping(1))
    == [:removed(0), :clear]
  expect scores_after([:removed(1), :penalized(3, 0)], [:clean, :faulty], keeping(1))
    == [:clear, :removed(0)]
}

test "a probation isn't shortened to make room" {
  expect scores_after([:penalized(3, 0), :removed(0)], [:faulty, :clean], keeping(1))
    == [:penalized(4, 0), :removed(1)]
}

test "a held member that isn't due stays, even if its penalty is the highest" {
  verdict = each(Verdict.clean, Verdict.undecided)
  now = scores_after([:penalized(2, 0), :penalized(9, 0)], [:faulty, verdict], keeping(each(0, 1)))
  expect now[0] == :removed(0) and now[1].penalty() == 9
}

test "a critical member is due sooner, but still goes after one with a higher penalty" {
  policy = Policy { ..usual, remove_at: 6, critical: BitSet.of([2]) }
  scores: List<Score> = [:penalized(5, 0), :penalized(4, 0), :penalized(2, 0)]
  verdicts = List.filled(3, Verdict.faulty)
  expect scores_after(scores, verdicts, policy) == [:removed(0), :penalized(5, 0), :removed(0)]
  expect scores_after(scores, verdicts, Policy { ..policy, keep: 2 })
    == [:removed(0), :penalized(5, 0), :penalized(3, 0)]
}
