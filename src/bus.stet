// The simulated bus, for one round. Each link from a sender to a receiver has a fate of its own, so
// a Bus can stand for any mix of losses and lies.
import ./vote { NodeId, Report, Table }

pub type ReportFate = intact | lost | forged(Report)

// What becomes of one sender's two messages on their way to one receiver.
pub data Link { carries_heartbeat: Bool = true, report: ReportFate = :intact }

pub spec fn Link.is_forged_to_name(self, subject: NodeId) -> Bool {
  @report is :forged(lie) and lie.missed.has(subject)
}

// One sender's links, to every node including itself.
pub data Channel { links: List<Link> }

pub spec fn Channel.is_heard_by_all(self) -> Bool {
  every link in @links { link.carries_heartbeat }
}

pub type Bus { pub readonly channels: List<Channel> }
  claim every channel in @channels { channel.links.size == @channels.size }

pub spec fn Bus.size(self) -> Int { @channels.size }
pub spec fn Bus.has(self, id: NodeId) -> Bool { 0 <= id < @size() }

pub spec fn Bus.link(self, sender: NodeId, receiver: NodeId) -> Link {
  require @has(sender), @has(receiver)

  @channels[sender].links[receiver]
}

pub spec fn Bus.carries_heartbeat(self, sender: NodeId, receiver: NodeId) -> Bool {
  @has(sender) and @has(receiver) and @channels[sender].links[receiver].carries_heartbeat
}

// Its heartbeat reaches no other node, though it may still read it back itself.
pub spec fn Bus.is_missed_by_others(self, sender: NodeId) -> Bool {
  every receiver in 0..@size() {
    receiver == sender or not @carries_heartbeat(sender, receiver)
  }
}

pub spec fn Bus.carries_report(self, sender: NodeId, receiver: NodeId) -> Bool {
  @has(sender) and @has(receiver) and @channels[sender].links[receiver].report is not :lost
}

pub spec fn Bus.loses_every_report(self) -> Bool {
  every sender in 0..@size() {
    every receiver in 0..@size() { not @carries_report(sender, receiver) }
  }
}

// Whether the receiver is told that the sender missed the subject's heartbeat.
pub spec fn Bus.says_missed(self, sender: NodeId, receiver: NodeId, subject: NodeId) -> Bool {
  @has(sender) and @has(receiver) and match @channels[sender].links[receiver].report {
    :intact => not @carries_heartbeat(subject, sender)
    :lost => false
    :forged(report) => report.missed.has(subject)
  }
}

// A bus with no faults.
pub fn Bus.new(node_count: Size) -> Bus {
  Bus { channels: List.filled(node_count, Channel { links: List.filled(node_count, Link {}) }) }
}

pub fn Bus.lose_heartbeat(edit self, sender: NodeId, receiver: NodeId) {
  @channels[sender].links[receiver].carries_heartbeat = false
}

pub fn Bus.lose_report(edit self, sender: NodeId, receiver: NodeId) {
  @channels[sender].links[receiver].report = :lost
}

// A second lie adds to the first, and neither gets through where the report is lost.
pub fn Bus.forge_report(edit self, sender: NodeId, receiver: NodeId, lie: Report) {
  edit link = @channels[sender].links[receiver]
  match edit link.report {
    :intact => link.report = :forged(lie)
    :forged(earlier) => earlier.add_all(lie)
    :lost => {}
  }
}

// Whether each node's heartbeat reaches the receiver.
pub fn Bus.heartbeats_at(self, receiver: NodeId) -> List<Bool> {
  require 0 <= receiver < @channels.size

  @channels.map(channel => channel.links[receiver].carries_heartbeat)
}

// What the receiver gets when each node sends its report.
pub spec fn delivered(bus: Bus, receiver: NodeId, sent: [Report]) -> Table {
  require 0 <= receiver < bus.channels.size, sent.size == bus.channels.size

  claim result.size == sent.size

  range_list(0, sent.size).map(sender => bus.channels[sender].links[receiver].deliver(sent[sender]))
}

pub fn Bus.reports_at(self, receiver: NodeId, sent: [Report]) -> Table {
  require 0 <= receiver < @channels.size, sent.size == @channels.size

  claim result == delivered(self, receiver, sent)

  List.filled_by(sent.size, sender => @channels[sender].links[receiver].deliver(sent[sender]))
}

pub fn Link.deliver(self, sent: Report) -> Report? {
  match @report {
    :intact => sent
    :lost => none
    :forged(lie) => lie
  }
}
