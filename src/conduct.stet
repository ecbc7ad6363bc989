// How a sender behaves in a round. It's judged by what its messages say when they arrive, so a
// forged report that happens to be true is no lie, and the order of its accusations doesn't matter.
import ./bus { Bus, Link }
import ./vote { NodeId }

// Somebody is told that it missed a heartbeat that it heard, or heard one that it missed.
pub spec fn lies(bus: Bus, sender: NodeId) -> Bool {
  any receiver in 0..bus.size() { lies_to(bus, sender, receiver) }
}

pub spec fn lies_to(bus: Bus, sender: NodeId, receiver: NodeId) -> Bool {
  bus.carries_report(sender, receiver) and any subject in 0..bus.size() {
    bus.says_missed(sender, receiver, subject) == bus.carries_heartbeat(subject, sender)
  }
}

// Its messages reach different nodes differently.
pub spec fn is_two_faced(bus: Bus, sender: NodeId) -> Bool {
  any receiver in 0..bus.size() { not get_the_same(bus, sender, receiver, 0) }
}

pub spec fn get_the_same(bus: Bus, sender: NodeId, a: NodeId, b: NodeId) -> Bool {
  bus.carries_heartbeat(sender, a) == bus.carries_heartbeat(sender, b)
    and bus.carries_report(sender, a) == bus.carries_report(sender, b)
    and every subject in 0..bus.size() {
      bus.says_missed(sender, a, subject) == bus.says_missed(sender, b, subject)
    }
}

pub spec fn misleads(bus: Bus, sender: NodeId) -> Bool {
  lies(bus, sender) or is_two_faced(bus, sender)
}

// It does neither, and its report reaches everybody.
pub spec fn is_truthful(bus: Bus, sender: NodeId) -> Bool {
  not misleads(bus, sender)
    and every receiver in 0..bus.size() { bus.carries_report(sender, receiver) }
}

pub spec fn liar_count(bus: Bus) -> Int { range_list(0, bus.size()).count(id => lies(bus, id)) }

// Whether it tells anybody that it missed another node, be that a lie or the fault of its receiver.
pub spec fn is_accuser(bus: Bus, sender: NodeId, subject: NodeId) -> Bool {
  sender != subject and any receiver in 0..bus.size() { bus.says_missed(sender, receiver, subject) }
}

pub spec fn accuser_count(bus: Bus, subject: NodeId) -> Int {
  range_list(0, bus.size()).count(id => is_accuser(bus, id, subject))
}

pub spec fn two_faced_count(bus: Bus) -> Int {
  range_list(0, bus.size()).count(id => is_two_faced(bus, id))
}

pub type Conduct =
  | truthful
  | unheard    // its report is lost to everybody
  | lying      // it tells everybody the same lie
  | two_faced  // whether or not it lies

pub fn conduct_of(bus: Bus, sender: NodeId) -> Conduct {
  require 0 <= sender < bus.channels.size

  claim (result == :truthful) == is_truthful(bus, sender)
  claim (result is :lying | :two_faced) == misleads(bus, sender)
  claim (result == :two_faced) == is_two_faced(bus, sender)

  links = bus.channels[sender].links
  for receiver in 1..links.size {
    if not matches_first_link(bus, sender, receiver) { return :two_faced }
  }

  match links[0].report {
    :intact => :truthful
    :lost => :unheard
    :forged(_) => if is_true_report(bus, sender) { :truthful } else { :lying }
  }
}

fn matches_first_link(bus: Bus, sender: NodeId, receiver: NodeId) -> Bool {
  require 0 <= sender < bus.channels.size, 0 <= receiver < bus.channels.size

  claim result == get_the_same(bus, sender, receiver, 0)

  link = bus.channels[sender].links[receiver]
  first = bus.channels[sender].links[0]
  if link == first { return true }

  link.carries_heartbeat == first.carries_heartbeat
    and (link.report is :lost) == (first.report is :lost)
    and every subject, channel in bus.channels {
      was_heard = channel.links[sender].carries_heartbeat
      accuses(link, subject, was_heard) == accuses(first, subject, was_heard)
    }
}

// Whether the report on the sender's first link lists just the heartbeats that it missed.
fn is_true_report(bus: Bus, sender: NodeId) -> Bool {
  require 0 <= sender < bus.channels.size

  claim if bus.carries_report(sender, 0) { result == not lies_to(bus, sender, 0) }

  link = bus.channels[sender].links[0]
  for subject, channel in bus.channels {
    invariant every id in 0..subject {
      bus.says_missed(sender, 0, id) != bus.carries_heartbeat(id, sender)
    }

    was_heard = channel.links[sender].carries_heartbeat
    if accuses(link, subject, was_heard) == was_heard { return false }
  }

  true
}

fn accuses(link: Link, subject: NodeId, was_heard: Bool) -> Bool {
  match link.report {
    :intact => not was_heard
    :lost => false
    :forged(report) => report.missed.has(subject)
  }
}
