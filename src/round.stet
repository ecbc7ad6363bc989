// Why a round's vote comes out right. This module is all proof, and none of it runs.
import ./bus { Bus, Link, delivered }
import ./limit { is_truthful_member, keeps_limit, only_loses, truth_prevails }
import ./node { counted, members_rows }
import ./score { Score, Verdict }
import ./vote { NodeId, Report, Table, Vote, casts, majority, votes }

// A round: its bus, the reports that the nodes meant to send, and the scores that it began with.
pub spec data Round { bus: Bus, sent: List<Report>, scores: List<Score> }

pub spec fn Round.size(self) -> Int { @bus.channels.size }
pub spec fn Round.has(self, id: NodeId) -> Bool { 0 <= id < @size() }

// Each report, as it's sent, lists just the heartbeats that didn't reach its sender.
pub spec fn Round.is_valid(self) -> Bool {
  @sent.size == @size() and every voter in 0..@size() {
    every subject in 0..@size() {
      @sent[voter].missed.has(subject) == not @bus.channels[subject].links[voter].carries_heartbeat
    }
  }
}

pub spec fn Round.received(self, receiver: NodeId) -> Table {
  require @is_valid(), @has(receiver)

  delivered(@bus, receiver, @sent)
}

pub spec fn Round.table(self, receiver: NodeId) -> Table {
  require @is_valid(), @has(receiver)

  counted(@scores, @received(receiver))
}

pub spec fn Round.verdict(self, receiver: NodeId, subject: NodeId) -> Verdict {
  require @is_valid(), @has(receiver)

  majority(@table(receiver), subject)
}

// Within the fault limit, all nodes reach the same verdicts.
pub proof fn Round.all_verdicts_agree(self) {
  require @is_valid()

  claim if keeps_limit(@bus, @scores) {
    every id in 0..@size() {
      every subject in 0..@size() { @verdict(id, subject) == @verdict(0, subject) }
    }
  }

  if keeps_limit(@bus, @scores) {
    prove every id in 0..@size() {
      every subject in 0..@size() { @verdict(id, subject) == @verdict(0, subject) }
    } by {
      @verdicts_agree(id, 0, subject)
    }
  }
}

proof fn Round.verdicts_agree(self, a: NodeId, b: NodeId, subject: NodeId) {
  require @is_valid(), @has(a), @has(b), @has(subject), keeps_limit(@bus, @scores)

  claim @verdict(a, subject) == @verdict(b, subject)

  if only_loses(@bus) {
    // Everybody has the same table.
    prove @received(a) == @received(b)
  } else if @bus.channels[subject].is_two_faced() {
    // The tables differ only in the subject's own row, which is left out.
    @only_members_count(a)
    @only_members_count(b)
    prove every id in 0..@size() { id == subject or not @bus.channels[id].is_two_faced() } by {
      one_is_two_faced(@bus, id, subject)
    }

    prove every id in 0..@size() { id == subject or @table(a)[id] == @table(b)[id] }
    same_rows_same_verdict(@table(a), @table(b), subject)
  } else {
    @truthful_members_decide(a, subject)
    @truthful_members_decide(b, subject)
  }
}

proof fn same_rows_same_verdict(a: Table, b: Table, subject: NodeId) {
  require a.size == b.size, every voter in 0..a.size { voter == subject or a[voter] == b[voter] }

  claim majority(a, subject) == majority(b, subject)
}

proof fn one_is_two_faced(bus: Bus, a: NodeId, b: NodeId) {
  require 0 <= a < bus.channels.size, 0 <= b < bus.channels.size
  require bus.channels.count(channel => channel.is_two_faced()) <= 1

  claim if bus.channels[a].is_two_faced() and bus.channels[b].is_two_faced() { a == b }

  count_join(
    bus.channels[..max(a, b)],
    bus.channels[max(a, b)..],
    channel => channel.is_two_faced(),
  )
}

// Three members' reports reach everybody, so nobody turns to the removed nodes.
proof fn Round.only_members_count(self, receiver: NodeId) {
  require @is_valid(), @has(receiver), truth_prevails(@bus, @scores)

  claim @table(receiver) == members_rows(@scores, @received(receiver))

  rows = members_rows(@scores, @received(receiver))
  prove every id in 0..@size() {
    if is_truthful_member(@bus, @scores, id) { has_row(rows, id) }
  }

  count_rows_by_id(rows)
  prove range_list(0, @size()).count(id => is_truthful_member(@bus, @scores, id))
    <= range_list(0, @size()).count(id => has_row(rows, id))
}

// All the truthful members say the same of a node that isn't two-faced, and they win its column.
proof fn Round.truthful_members_decide(self, receiver: NodeId, subject: NodeId) {
  require @is_valid(), @has(receiver), @has(subject), truth_prevails(@bus, @scores)
  require not @bus.channels[subject].is_two_faced()

  claim @verdict(receiver, subject)
    == if @bus.channels[subject].links[0].carries_heartbeat { :clean } else { :faulty }

  is_heard = @bus.channels[subject].links[0].carries_heartbeat
  right: Vote = if is_heard { :heard } else { :missed }
  wrong: Vote = if is_heard { :missed } else { :heard }
  table = @table(receiver)
  @only_members_count(receiver)
  count_all_but_one(
    @size(),
    subject,
    id => is_truthful_member(@bus, @scores, id),
    id => casts(table, id, subject, right),
  )
  count_all_but_one(
    @size(),
    -1,
    id => casts(table, id, subject, wrong),
    id => limit.is_misleading_member(@bus, @scores, id),
  )
  prove votes(table, subject, right) > max(votes(table, subject, wrong), 1)
}

spec fn has_row(table: Table, id: NodeId) -> Bool { 0 <= id < table.size and table[id] is not none }

proof fn count_rows_by_id(table: Table) {
  claim table.count(row => row is not none)
    == range_list(0, table.size).count(id => has_row(table, id))
}

// If every id that passes f passes g too, apart from one, then g's count is short by that one at
// most.
proof fn count_all_but_one(
  size: Int,
  except: NodeId,
  f: fn(NodeId) -> Bool,
  g: fn(NodeId) -> Bool,
) {
  require every id in 0..size { id == except or not f(id) or g(id) }

  claim range_list(0, size).count(f) <= range_list(0, size).count(g) + Int(0 <= except < size)

  if size > 0 { count_all_but_one(size - 1, except, f, g) }
}
