// The faults that the user injects, and the bus that they make in each round.
import ./bus { Bus }
import ./score { Positive }
import ./vote { NodeId, Report }

// A round has two slots for each node: all the heartbeats in order, and then all the reports. Both
// count from 1, and a time with no slot is the whole round.
pub data BusTime { round: Positive, slot: Positive? = none }

// Interference, which destroys every message from one time to another, whoever sends it.
pub data Burst { first: BusTime, last: BusTime }

pub type Symptom =
  | silent                 // neither of its messages arrives
  | accuses(List<NodeId>)  // its report says that it missed just these nodes

// A lasting fault in one node.
pub data Fault {
  node: NodeId,
  symptom: Symptom,
  first_round: Positive = 1,
  last_round: Positive? = none,
  period: Positive = 1,             // it strikes once in this many rounds
  receivers: List<NodeId>? = none,  // who sees it, if not everybody
}

pub fn slots_per_round(node_count: Size) -> Int { 2 * node_count }

fn Burst.covers(self, round: Int, slot: Int) -> Bool {
  has_begun = (round, slot) >= (@first.round, @first.slot else slot)
  has_ended = (round, slot) > (@last.round, @last.slot else slot)
  has_begun and not has_ended
}

fn Burst.inject(self, edit bus: Bus, round: Positive) {
  node_count = bus.channels.size
  for sender in 0..node_count {
    for receiver in 0..node_count {
      if @covers(round, sender + 1) { bus.lose_heartbeat(sender, receiver) }
      if @covers(round, node_count + sender + 1) { bus.lose_report(sender, receiver) }
    }
  }
}

fn Fault.strikes(self, round: Positive) -> Bool {
  @first_round <= round <= (@last_round else round) and (round - @first_round) % @period == 0
}

fn Fault.inject(self, edit bus: Bus) {
  for receiver in 0..bus.channels.size {
    if @receivers is some(chosen) and not chosen.has(receiver) { continue }
    match @symptom {
      :silent => {
        bus.lose_heartbeat(@node, receiver)
        bus.lose_report(@node, receiver)
      }
      :accuses(victims) => bus.forge_report(@node, receiver, Report { missed: copy victims })
    }
  }
}

pub fn bus_in_round(round: Positive, node_count: Size, bursts: [Burst], faults: [Fault]) -> Bus {
  var bus = Bus(node_count)
  for burst in bursts {
    if burst.first.round <= round <= burst.last.round { burst.inject(edit bus, round) }
  }

  for fault in faults {
    if fault.strikes(round) { fault.inject(edit bus) }
  }

  bus
}
