// The floor under the membership: which due members a round removes, and which it spares.
import ./score { Policy, Score, Verdict }
import ./vote { NodeId }

pub spec fn member_count(scores: [Score]) -> Int { scores.count(score => score.is_member()) }

// Whether one due member has to go before another.
spec fn goes_before(scores: [Score], a: NodeId, b: NodeId) -> Bool {
  require 0 <= a < scores.size, 0 <= b < scores.size

  scores[a].penalty() > scores[b].penalty() or scores[a].penalty() == scores[b].penalty() and a > b
}

// Whether a round with these verdicts took the scores from `before` to `now` by the rules.
pub spec fn has_scored(before: [Score], now: [Score], verdicts: [Verdict], policy: Policy) -> Bool {
  if now.size != before.size or verdicts.size != before.size { return false }

  // Each score follows its verdict, so only a due member is removed.
  follows = every id in 0..now.size {
    now[id] == before[id].after(verdicts[id], policy, is_spared: now[id].is_member())
  }

  // A due member is spared only if the round ends at the floor, and never while one that it should
  // go before is removed.
  spares_fairly = every id in 0..now.size {
    if before[id].is_due(verdicts[id], policy) and now[id].is_member() {
      member_count(now) == policy.keep and every other in 0..now.size {
        if before[other].is_member() and not now[other].is_member() {
          goes_before(before, other, id)
        }
      }
    }
  }

  member_count(now) >= policy.keep and follows and spares_fairly
}

pub fn scores_after(scores: [Score], verdicts: [Verdict], policy: Policy) -> List<Score> {
  proved require verdicts.size == scores.size, member_count(scores) >= policy.keep

  claim has_scored(scores, result, verdicts, policy)

  // Nobody is removed yet, so that this round's readmissions make room.
  var now =
    List.filled_by(scores.size, id => scores[id].after(verdicts[id], policy, is_spared: true))
  var due = due_members(scores, verdicts, policy)
  if due.is_empty() { return now }  // Most rounds end here, which saves time.

  // The highest penalty goes first, and among equals the highest node number. This round's point
  // doesn't change the order, since every due member gets one.
  due.sort_by(id => (-scores[id].penalty(), -id))
  room = now.count(score => score.is_member()) - policy.keep
  for id in due.first_items(room) { now[id] = :removed(0) }
  now
}

fn due_members(scores: [Score], verdicts: [Verdict], policy: Policy) -> List<NodeId> {
  var due = List<NodeId>()
  for id, score in scores {
    if score.is_due(verdicts[id], policy) { due.push(id) }
  }

  due
}
