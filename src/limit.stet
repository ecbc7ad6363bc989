// The fault limit. Only the simulator can tell whether a round keeps it, and the nodes never ask.
import ./bus { Bus }
import ./conduct { conduct_of, is_truthful, is_two_faced, liar_count, misleads, two_faced_count }
import ./node { is_member, quorum }
import ./score { Score }
import ./vote { NodeId }

pub spec fn is_truthful_member(bus: Bus, scores: [Score], id: NodeId) -> Bool {
  is_member(scores, id) and is_truthful(bus, id)
}

pub spec fn is_misleading_member(bus: Bus, scores: [Score], id: NodeId) -> Bool {
  is_member(scores, id) and misleads(bus, id)
}

// The margin is two because a truthful node has no vote in its own column.
pub spec fn truth_prevails(bus: Bus, scores: [Score]) -> Bool {
  ids = range_list(0, bus.channels.size)
  truthful = ids.count(id => is_truthful_member(bus, scores, id))
  truthful >= 3 and truthful >= ids.count(id => is_misleading_member(bus, scores, id)) + 2
}

pub spec fn only_loses(bus: Bus) -> Bool {
  every id in 0..bus.size() { not misleads(bus, id) }
}

// The limit, for a round that begins with these scores.
pub spec fn keeps_limit(bus: Bus, scores: [Score]) -> Bool {
  only_loses(bus) or two_faced_count(bus) <= 1 and truth_prevails(bus, scores)
}

// Whether lies are too few to carry a vote. One liar never is enough, even beyond the limit.
pub spec fn has_few_liars(bus: Bus, scores: [Score]) -> Bool {
  liar_count(bus) <= 1 or keeps_limit(bus, scores)
}

pub spec fn is_witness(bus: Bus, id: NodeId, subject: NodeId) -> Bool {
  id != subject and is_truthful(bus, id)
}

// Whether enough nodes are left to witness what the subject does: two others that are truthful, in
// a round that keeps the limit.
pub spec fn is_witnessed(bus: Bus, scores: [Score], subject: NodeId) -> Bool {
  keeps_limit(bus, scores)
    and range_list(0, bus.size()).count(id => is_witness(bus, id, subject)) >= 2
}

pub fn is_within_limit(bus: Bus, scores: [Score]) -> Bool {
  require bus.channels.size == scores.size

  claim result == keeps_limit(bus, scores)

  var has_misled = false, two_faced = 0, truthful = 0, misleading = 0
  for sender, score in scores {
    invariant has_misled == any id in 0..sender { misleads(bus, id) }
    invariant two_faced == range_list(0, sender).count(id => is_two_faced(bus, id))
    invariant truthful == range_list(0, sender).count(id => is_truthful_member(bus, scores, id))
    invariant misleading == range_list(0, sender).count(id => is_misleading_member(bus, scores, id))

    conduct = conduct_of(bus, sender)
    if conduct is :lying | :two_faced { has_misled = true }
    if conduct is :two_faced { two_faced += 1 }
    if not score.is_member() { continue }
    match conduct {
      :truthful => truthful += 1
      :lying | :two_faced => misleading += 1
      :unheard => {}
    }
  }

  not has_misled or two_faced <= 1 and truthful >= max(quorum, misleading + 2)
}
