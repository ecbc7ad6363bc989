// The faults that the user injects, and the bus that they make in each round.
import ./bus { Bus, Link }
import ./numbers { Positive }
import ./vote { NodeId, Report }

// A round has two slots for each node: all the heartbeats in order, and then all the reports. Both
// count from 1, and a time with no slot is the whole round.
pub data BusTime { round: Positive, slot: Positive? = none }

// Interference, which destroys every message from one time to another, whoever sends it.
pub data Burst { first: BusTime, last: BusTime }

pub type Symptom =
  | silent                 // neither of its messages arrives
  | accuses(List<NodeId>)  // its report says that it missed just these nodes

// A lasting fault in one node.
pub data Fault {
  node: NodeId,
  symptom: Symptom,
  first_round: Positive = 1,
  last_round: Positive? = none,
  period: Positive = 1,             // it strikes once in this many rounds
  receivers: List<NodeId>? = none,  // who sees it, if not everybody
}

pub fn slots_per_round(node_count: Size) -> Int { 2 * node_count }

pub spec fn Burst.destroys(self, round: Int, slot: Int) -> Bool {
  @first.round <= round <= @last.round
    and not (round == @first.round and @first.slot is some(first) and slot < first)
    and not (round == @last.round and @last.slot is some(last) and slot > last)
}

pub spec fn Fault.is_active(self, round: Int) -> Bool {
  round >= @first_round
    and not (@last_round is some(last) and round > last)
    and (round - @first_round) % @period == 0
}

pub spec fn Fault.is_on_link(self, sender: NodeId, receiver: NodeId) -> Bool {
  sender == @node and not (@receivers is some(chosen) and not chosen.has(receiver))
}

// A round's place for one sender's messages to one receiver.
pub spec data Route { round: Int, node_count: Int, sender: NodeId, receiver: NodeId }

pub spec fn Route.is_hit_by(self, fault: Fault) -> Bool {
  fault.is_active(@round) and fault.is_on_link(@sender, @receiver)
}

// A message is lost exactly if a burst covers its slot or its sender is silent. A report that isn't
// lost is forged exactly if its sender accuses, and then it names all whom it accuses, and no more.
pub spec fn is_injected(link: Link, route: Route, bursts: [Burst], faults: [Fault]) -> Bool {
  is_silent = any fault in faults { route.is_hit_by(fault) and fault.symptom is :silent }
  loses_heartbeat = any burst in bursts { burst.destroys(route.round, route.sender + 1) }
  loses_report = any burst in bursts {
    burst.destroys(route.round, route.node_count + route.sender + 1)
  }

  link.carries_heartbeat == not (is_silent or loses_heartbeat)
    and (link.report is :lost) == (is_silent or loses_report)
    and if link.report is not :lost {
      (link.report is :intact) == (every fault in faults { not route.is_hit_by(fault) })
        and every subject: NodeId {
          link.is_forged_to_name(subject) == any fault in faults {
            route.is_hit_by(fault) and fault.symptom is :accuses(victims) and victims.has(subject)
          }
        }
    }
}

pub spec fn has_injected(bus: Bus, round: Int, bursts: [Burst], faults: [Fault]) -> Bool {
  every sender in 0..bus.size() {
    every receiver in 0..bus.size() {
      is_injected(
        bus.link(sender, receiver),
        Route { round, node_count: bus.size(), sender, receiver },
        bursts,
        faults,
      )
    }
  }
}

fn Burst.covers(self, round: Int, slot: Int) -> Bool {
  claim result == @destroys(round, slot)

  has_begun = (round, slot) >= (@first.round, @first.slot else slot)
  has_ended = (round, slot) > (@last.round, @last.slot else slot)
  has_begun and not has_ended
}

spec fn is_jammed(before: Link, now: Link, loses_heartbeat: Bool, loses_report: Bool) -> Bool {
  now.carries_heartbeat == (before.carries_heartbeat and not loses_heartbeat)
    and if loses_report { now.report is :lost } else { identical(now.report, before.report) }
}

fn Burst.inject(self, edit bus: Bus, round: Positive) {
  claim bus.size() == (old bus).size()
  claim every from in 0..bus.size() {
    every to in 0..bus.size() {
      is_jammed(
        (old bus).link(from, to),
        bus.link(from, to),
        @destroys(round, from + 1),
        @destroys(round, bus.size() + from + 1),
      )
    }
  }

  node_count = bus.channels.size
  for sender in 0..node_count {
    for receiver in 0..node_count {
      invariant bus.size() == node_count
      invariant every from in 0..node_count {
        every to in 0..node_count {
          if from < sender or from == sender and to < receiver {
            is_jammed(
              (old bus).link(from, to),
              bus.link(from, to),
              @destroys(round, from + 1),
              @destroys(round, node_count + from + 1),
            )
          } else {
            identical(bus.link(from, to), (old bus).link(from, to))
          }
        }
      }

      if @covers(round, sender + 1) { bus.lose_heartbeat(sender, receiver) }
      if @covers(round, node_count + sender + 1) { bus.lose_report(sender, receiver) }
    }
  }
}

fn Fault.strikes(self, round: Positive) -> Bool {
  claim result == @is_active(round)

  @first_round <= round <= (@last_round else round) and (round - @first_round) % @period == 0
}

spec fn shows_symptom(before: Link, now: Link, symptom: Symptom) -> Bool {
  match symptom {
    :silent => not now.carries_heartbeat and now.report is :lost
    :accuses(victims) => now.carries_heartbeat == before.carries_heartbeat
      and if before.report is :lost {
        now.report is :lost
      } else {
        now.report is :forged(_) and every subject: NodeId {
          now.is_forged_to_name(subject)
            == (before.is_forged_to_name(subject) or victims.has(subject))
        }
      }
  }
}

fn Fault.inject(self, edit bus: Bus) {
  claim bus.size() == (old bus).size()
  claim every from in 0..bus.size() {
    every to in 0..bus.size() {
      if @is_on_link(from, to) {
        shows_symptom((old bus).link(from, to), bus.link(from, to), @symptom)
      } else {
        identical(bus.link(from, to), (old bus).link(from, to))
      }
    }
  }

  lie = Report(if @symptom is :accuses(victims) { victims } else { [] })
  for receiver in 0..bus.channels.size {
    invariant every from in 0..bus.size() {
      every to in 0..bus.size() {
        if to < receiver and @is_on_link(from, to) {
          shows_symptom((old bus).link(from, to), bus.link(from, to), @symptom)
        } else {
          identical(bus.link(from, to), (old bus).link(from, to))
        }
      }
    }

    if @receivers is some(chosen) and not chosen.has(receiver) { continue }
    match @symptom {
      :silent => {
        bus.lose_heartbeat(@node, receiver)
        bus.lose_report(@node, receiver)
      }
      :accuses(_) => bus.forge_report(@node, receiver, lie)
    }

    prove shows_symptom((old bus).link(@node, receiver), bus.link(@node, receiver), @symptom)
  }
}

pub fn bus_in_round(round: Positive, node_count: Size, bursts: [Burst], faults: [Fault]) -> Bus {
  claim result.size() == node_count and has_injected(result, round, bursts, faults)

  var bus = Bus(node_count)
  for at, burst in bursts {
    invariant bus.size() == node_count, has_injected(bus, round, bursts[..at], [])

    if burst.first.round <= round <= burst.last.round { burst.inject(edit bus, round) }
  }

  for at, fault in faults {
    invariant bus.size() == node_count, has_injected(bus, round, bursts, faults[..at])

    if fault.strikes(round) { fault.inject(edit bus) }
  }

  bus
}
