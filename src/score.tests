import bitset { BitSet }
import ./removal { scores_after }

const usual = Policy { remove_at: 3, clear_after: 2, probation: 4 }

// Plays a round of node 0 for each letter: x is faulty, s is faulty but spared, ? is undecided and
// . is clean.
fn play(rounds: Str, policy: Policy = usual) -> Score {
  var score = Score.clear
  for letter in rounds.bytes {
    verdict: Verdict = match letter {
      'x' | 's' => :faulty
      '?' => :undecided
      else => :clean
    }

    // A lone member is spared if one has to be kept.
    keep = if letter == 's' and score.is_member() { 1 } else { 0 }
    score = scores_after([score], [verdict], Policy { ..policy, keep })[0]
  }

  score
}

test "faults add up to a removal, even with short gaps between them" {
  expect play("xx") == :penalized(2, 0)
  expect play("xxx") == :removed(0)
  expect play("x.x.x") == :removed(0)
}

test "a clean stretch clears the whole penalty" {
  expect play("xx.") == :penalized(2, 1)
  expect play("xx..") == :clear
  expect play("xx..xx") == :penalized(2, 0)
}

test "an undecided round costs nothing, and pauses a clean stretch" {
  expect play("???") == :clear
  expect play("xx???") == :penalized(2, 0)
  expect play("xx.???") == :penalized(2, 1)
  expect play("xx.?.") == :clear
  expect play("x.?x.") == :penalized(2, 1)
}

test "probation starts again after any round that isn't clean" {
  slip = each("x", "?")
  expect play("xxx...{slip}...") == :removed(3)
  expect play("xxx...{slip}....") == :clear
}

test "a readmitted node starts with no penalty" { expect play("xxx....x") == :penalized(1, 0) }

test "the lowest thresholds forgive one fault, and act on one clean round" {
  strict = Policy { remove_at: 2, clear_after: 1, probation: 1 }
  expect play("x", strict) == :penalized(1, 0)
  expect play("x.", strict) == :clear
  expect play("xx", strict) == :removed(0)
  expect play("xx.", strict) == :clear
}

test "a spared member is held, and its penalty goes on rising" {
  expect not play("ss").is_held(usual.threshold(0))
  expect play("xxs").is_held(usual.threshold(0))
  expect play("xxsss") == :penalized(5, 0)
}

test "a held member's penalty pauses and clears like any other" {
  expect play("xxss.??") == :penalized(4, 1)
  expect play("xxss.??.") == :clear
}

test "a held member that's removed serves the whole probation, which sparing doesn't shorten" {
  expect play("xxss.x") == :removed(0)
  expect play("xxssx...s...") == :removed(3)
  expect play("xxssx....") == :clear
}

test "a critical node is removed or held at its own threshold, also after a readmission" {
  policy = Policy { ..usual, remove_at: 6, critical: BitSet.of([0]) }
  earlier = each("", "xx..", "xxx....")
  expect play("{earlier}xx", policy) == :penalized(2, 0)
  expect play("{earlier}xxx", policy) == :removed(0)
  expect not play("{earlier}ss", policy).is_held(policy.threshold(0))
  expect play("{earlier}xxs", policy).is_held(policy.threshold(0))
}
