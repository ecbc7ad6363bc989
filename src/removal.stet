// Which members a round removes: those that are due, down to the floor that `keep` sets. The rest
// of them are spared.
import ./policy { Policy }
import ./score { Score, Verdict }
import ./vote { NodeId }

pub spec fn member_count(scores: [Score]) -> Int { scores.count(score => score.is_member()) }

// Whether one due member has to go before another.
spec fn goes_before(scores: [Score], a: NodeId, b: NodeId) -> Bool {
  require 0 <= a < scores.size, 0 <= b < scores.size

  scores[a].penalty() > scores[b].penalty() or scores[a].penalty() == scores[b].penalty() and a > b
}

// Whether a round with these verdicts took the scores from `before` to `now` by the rules.
pub spec fn has_scored(before: [Score], now: [Score], verdicts: [Verdict], policy: Policy) -> Bool {
  opaque
  if now.size != before.size or verdicts.size != before.size { return false }

  // Each score follows its verdict, so only a due member is removed.
  follows = every id in 0..now.size {
    before[id].leads_to(now[id], verdicts[id], policy, policy.threshold(id))
  }

  // A due member is spared only if the round ends at the floor, and never while one that it should
  // go before is removed.
  spares_fairly = every id in 0..now.size {
    if before[id].is_due(verdicts[id], policy.threshold(id)) and now[id].is_member() {
      member_count(now) == policy.keep and every other in 0..now.size {
        if before[other].is_member() and not now[other].is_member() {
          goes_before(before, other, id)
        }
      }
    }
  }

  member_count(now) >= policy.keep and follows and spares_fairly
}

// Moves each score by its verdict, and then removes the due members that there's room to remove.
// This is the only place where a member is removed.
pub fn scores_after(scores: [Score], verdicts: [Verdict], policy: Policy) -> List<Score> {
  proved require verdicts.size == scores.size, member_count(scores) >= policy.keep

  claim has_scored(scores, result, verdicts, policy)

  // A member is removed only when a fault brings its penalty to its threshold, and then it is,
  // unless the round ends at the floor.
  claim every id, score in scores {
    is_due = verdicts[id] == :faulty and score.penalty() + 1 >= policy.threshold(id)
    if score.is_member() {
      if result[id].is_member() {
        not is_due or member_count(result) == policy.keep
      } else {
        is_due
      }
    }
  }

  // Nobody is removed yet, so that this round's readmissions make room.
  var now = List.filled_by(scores.size, id => scores[id].after(verdicts[id], policy))
  proof count_no_fewer(scores, now)
  var due = due_members(scores, verdicts, policy)
  if due.is_empty() { return now }  // Most rounds end here, which saves time.

  // The highest penalty goes first, and among equals the highest node number. This round's point
  // doesn't change the order, since every due member gets one.
  due.sort_by(id => (-scores[id].penalty(), -id))
  room = now.count(score => score.is_member()) - policy.keep

  // The sorted list has each due member once, in the order of their going.
  prove every id in due {
    0 <= id < scores.size and scores[id].is_due(verdicts[id], policy.threshold(id))
  }

  prove every id in 0..scores.size {
    if scores[id].is_due(verdicts[id], policy.threshold(id)) { due.has(id) }
  }

  prove due.all_distinct(id => id)
  prove every a in 0..due.size {
    every b in a + 1..due.size { goes_before(scores, due[a], due[b]) }
  }

  spec all_spared = now
  for at, id in due.first_items(room) {
    invariant now.size == scores.size, member_count(now) == member_count(all_spared) - at
    invariant every other in 0..now.size {
      now[other] == if due[..at].has(other) { Score.removed(0) } else { all_spared[other] }
    }

    now[id] = :removed(0)
  }

  now
}

fn due_members(scores: [Score], verdicts: [Verdict], policy: Policy) -> List<NodeId> {
  proved require verdicts.size == scores.size

  claim result.all_distinct(id => id)
  claim every id: NodeId {
    result.has(id)
      == (0 <= id < scores.size and scores[id].is_due(verdicts[id], policy.threshold(id)))
  }

  var due = List<NodeId>()
  for id, score in scores {
    if verdicts[id] is not :faulty { continue }  // This saves looking up most thresholds.
    if score.is_due(verdicts[id], policy.threshold(id)) { due.push(id) }
  }

  due
}

// The rules leave a round just one outcome, so nodes that agree on its verdicts remove the same
// members.
pub proof fn outcome_is_unique(
  before: [Score],
  a: [Score],
  b: [Score],
  verdicts: [Verdict],
  policy: Policy,
) {
  require has_scored(before, a, verdicts, policy), has_scored(before, b, verdicts, policy)

  claim a == b

  // The prover can do without the lemma, but it's the reason why this holds.
  prove every id in 0..before.size { a[id].is_member() == b[id].is_member() } by {
    spares_no_more(before, a, b, verdicts, policy, id)
    spares_no_more(before, b, a, verdicts, policy, id)
  }
}

// If only `a` spared this node, `b` would have removed all that `a` did and one more. But `a` is at
// the floor, so `b` would be below it.
proof fn spares_no_more(
  before: [Score],
  a: [Score],
  b: [Score],
  verdicts: [Verdict],
  policy: Policy,
  id: NodeId,
) {
  require has_scored(before, a, verdicts, policy), has_scored(before, b, verdicts, policy)
  require 0 <= id < before.size

  claim if a[id].is_member() { b[id].is_member() }

  if a[id].is_member() and not b[id].is_member() {
    prove before[id].is_due(verdicts[id], policy.threshold(id))
    prove every other in 0..before.size {
      if b[other].is_member() { a[other].is_member() }
    }

    count_no_fewer(b.with_item_at(id, a[id]), a)
  }
}

proof fn count_no_fewer(before: [Score], now: [Score]) {
  require now.size == before.size
  require every id, score in before {
    if score.is_member() { now[id].is_member() }
  }

  claim member_count(now) >= member_count(before)

  if now.size > 0 { count_no_fewer(before[..now.size - 1], now[..now.size - 1]) }
}
