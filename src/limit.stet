// The fault limit. Only the simulator can tell whether a round keeps it, and the nodes never ask.
import ./bus { Bus }
import ./node { is_member, quorum }
import ./score { Score }
import ./vote { NodeId }

pub spec fn is_truthful_member(bus: Bus, scores: [Score], id: NodeId) -> Bool {
  is_member(scores, id) and id < bus.channels.size and bus.channels[id].is_truthful()
}

pub spec fn is_misleading_member(bus: Bus, scores: [Score], id: NodeId) -> Bool {
  is_member(scores, id) and id < bus.channels.size and bus.channels[id].misleads()
}

// The margin is two because a truthful node has no vote in its own column.
pub spec fn truth_prevails(bus: Bus, scores: [Score]) -> Bool {
  ids = range_list(0, bus.channels.size)
  truthful = ids.count(id => is_truthful_member(bus, scores, id))
  truthful >= 3 and truthful >= ids.count(id => is_misleading_member(bus, scores, id)) + 2
}

pub spec fn only_loses(bus: Bus) -> Bool {
  every channel in bus.channels { not channel.misleads() }
}

// The limit, for a round that begins with these scores.
pub spec fn keeps_limit(bus: Bus, scores: [Score]) -> Bool {
  only_loses(bus)
    or bus.channels.count(channel => channel.is_two_faced()) <= 1 and truth_prevails(bus, scores)
}

pub fn is_within_limit(bus: Bus, scores: [Score]) -> Bool {
  require bus.channels.size == scores.size

  claim result == keeps_limit(bus, scores)

  if not bus.channels.any(channel => channel.misleads()) { return true }
  if bus.channels.count(channel => channel.is_two_faced()) > 1 { return false }

  var truthful = 0, misleading = 0
  for sender, channel in bus.channels {
    invariant truthful == range_list(0, sender).count(id => is_truthful_member(bus, scores, id))
    invariant misleading == range_list(0, sender).count(id => is_misleading_member(bus, scores, id))

    if not scores[sender].is_member() { continue }
    if channel.is_truthful() { truthful += 1 }
    if channel.misleads() { misleading += 1 }
  }

  truthful >= max(quorum, misleading + 2)
}
