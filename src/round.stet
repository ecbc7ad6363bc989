// Why a round's vote comes out right. This module is all proof, and none of it runs.
import ./bus { Bus, delivered }
import ./conduct { accuser_count, is_accuser, is_two_faced, liar_count, lies, two_faced_count }
import ./limit {
  has_few_liars, is_witness, is_witnessed, is_misleading_member, is_truthful_member, keeps_limit,
  only_loses, truth_prevails,
}
import ./node { Node, counted, members_rows }
import ./score { Score, Verdict }
import ./vote { NodeId, Report, Table, Vote, casts, majority, votes }

// A round: its bus, the reports that the nodes meant to send, and the scores that it began with.
pub spec data Round { bus: Bus, sent: List<Report>, scores: List<Score> }

pub spec fn Round.size(self) -> Int { @bus.channels.size }
pub spec fn Round.has(self, id: NodeId) -> Bool { 0 <= id < @size() }

// Each report, as it's sent, lists just the heartbeats that didn't reach its sender.
pub spec fn Round.is_valid(self) -> Bool {
  @sent.size == @size() and every voter in 0..@size() {
    every subject in 0..@size() {
      @sent[voter].missed.has(subject) == not @bus.channels[subject].links[voter].carries_heartbeat
    }
  }
}

pub spec fn Round.received(self, receiver: NodeId) -> Table {
  require @is_valid(), @has(receiver)

  delivered(@bus, receiver, @sent)
}

pub spec fn Round.table(self, receiver: NodeId) -> Table {
  require @is_valid(), @has(receiver)

  counted(@scores, @received(receiver))
}

pub spec fn Round.verdict(self, receiver: NodeId, subject: NodeId) -> Verdict {
  require @is_valid(), @has(receiver)

  majority(@table(receiver), subject)
}

// Within the fault limit, all nodes reach the same verdicts.
pub proof fn Round.all_verdicts_agree(self) {
  require @is_valid()

  claim if keeps_limit(@bus, @scores) {
    every id in 0..@size() {
      every subject in 0..@size() { @verdict(id, subject) == @verdict(0, subject) }
    }
  }

  if keeps_limit(@bus, @scores) {
    prove every id in 0..@size() {
      every subject in 0..@size() { @verdict(id, subject) == @verdict(0, subject) }
    } by {
      @verdicts_agree(id, 0, subject)
    }
  }
}

proof fn Round.verdicts_agree(self, a: NodeId, b: NodeId, subject: NodeId) {
  require @is_valid(), @has(a), @has(b), @has(subject), keeps_limit(@bus, @scores)

  claim @verdict(a, subject) == @verdict(b, subject)

  if only_loses(@bus) {
    // The same reports reach everybody, so everybody counts the same rows.
    @same_rows_count(a, b)
    @same_rows_same_verdict(a, b, subject)
  } else if is_two_faced(@bus, subject) {
    // The tables differ only in the subject's own row, which is left out.
    @only_members_count(a)
    @only_members_count(b)
    prove every id in 0..@size() { id == subject or not is_two_faced(@bus, id) } by {
      one_is_two_faced(@bus, id, subject)
    }

    @same_rows_same_verdict(a, b, subject)
  } else {
    is_heard = @bus.channels[subject].links[0].carries_heartbeat
    @truthful_members_decide(a, subject, is_heard)
    @truthful_members_decide(b, subject, is_heard)
  }
}

proof fn Round.same_rows_count(self, a: NodeId, b: NodeId) {
  require @is_valid(), @has(a), @has(b), only_loses(@bus)

  claim every id in 0..@size() { has_row(@table(a), id) == has_row(@table(b), id) }

  prove every id in 0..@size() { @bus.carries_report(id, a) == @bus.carries_report(id, b) }

  rows = members_rows(@scores, @received(a))
  count_by_id(rows, row => row is not none, id => has_row(rows, id))
  count_by_id(members_rows(@scores, @received(b)), row => row is not none, id => has_row(rows, id))
}

proof fn Round.same_rows_same_verdict(self, a: NodeId, b: NodeId, subject: NodeId) {
  require @is_valid(), @has(a), @has(b), @has(subject)
  require every id in 0..@size() {
    id == subject or not is_two_faced(@bus, id) and has_row(@table(a), id) == has_row(@table(b), id)
  }

  claim @verdict(a, subject) == @verdict(b, subject)

  prove every id in 0..@size() {
    casts(@table(a), id, subject, :missed) == casts(@table(b), id, subject, :missed)
      and casts(@table(a), id, subject, :heard) == casts(@table(b), id, subject, :heard)
  } by {
    @row_says(a, id, subject)
    @row_says(b, id, subject)  // The bus carried the same to both.
  }
}

// A row that counts says what the bus carried.
proof fn Round.row_says(self, receiver: NodeId, voter: NodeId, subject: NodeId) {
  require @is_valid(), @has(receiver), @has(voter), @has(subject)

  claim if @table(receiver)[voter] is some(report) {
    @bus.carries_report(voter, receiver)
      and report.missed.has(subject) == @bus.says_missed(voter, receiver, subject)
  }
}

proof fn one_is_two_faced(bus: Bus, a: NodeId, b: NodeId) {
  require bus.has(a), bus.has(b), two_faced_count(bus) <= 1

  claim if is_two_faced(bus, a) and is_two_faced(bus, b) { a == b }

  count_differs_at(
    range_list(0, bus.size()),
    a,
    id => is_two_faced(bus, id),
    id => id != a and is_two_faced(bus, id),
  )
}

// Three members' reports reach everybody, so nobody turns to the removed nodes.
proof fn Round.only_members_count(self, receiver: NodeId) {
  require @is_valid(), @has(receiver), truth_prevails(@bus, @scores)

  claim @table(receiver) == members_rows(@scores, @received(receiver))

  rows = members_rows(@scores, @received(receiver))
  prove every id in 0..@size() {
    if is_truthful_member(@bus, @scores, id) { has_row(rows, id) }
  }

  prove range_list(0, @size()).count(id => is_truthful_member(@bus, @scores, id))
    <= range_list(0, @size()).count(id => has_row(rows, id))
}

// What a verdict has to be on a node whose heartbeat reached all the others, or none, for a voter
// that began the round with these scores. It's never wrong while liars are few, and witnesses
// decide it. With no reports there's no verdict on anybody, and one accuser makes nobody faulty.
pub spec fn is_fair(verdict: Verdict, bus: Bus, scores: [Score], subject: NodeId) -> Bool {
  if bus.loses_every_report() and verdict != :undecided { return false }
  if accuser_count(bus, subject) <= 1 and verdict == :faulty { return false }
  every is_heard: Bool {
    if is_unanimous(bus, subject, is_heard) {
      if is_witnessed(bus, scores, subject) {
        verdict == deserved(is_heard)
      } else if has_few_liars(bus, scores) {
        verdict != deserved(not is_heard)
      }
    }
  }
}

pub proof fn health_is_never_faulty(verdict: Verdict, bus: Bus, scores: [Score], subject: NodeId) {
  require bus.has(subject), is_fair(verdict, bus, scores, subject)

  claim if bus.channels[subject].is_heard_by_all() and has_few_liars(bus, scores) {
    verdict != :faulty and (verdict == :clean or not is_witnessed(bus, scores, subject))
  }
}

// Whether all the others heard the subject's heartbeat, or with `is_heard` false, all missed it.
spec fn is_unanimous(bus: Bus, subject: NodeId, is_heard: Bool) -> Bool {
  0 <= subject < bus.channels.size and every id, link in bus.channels[subject].links {
    id == subject or link.carries_heartbeat == is_heard
  }
}

spec fn deserved(is_heard: Bool) -> Verdict {
  if is_heard { :clean } else { :faulty }
}

spec fn true_vote(is_heard: Bool) -> Vote {
  if is_heard { :heard } else { :missed }
}

// Beyond the fault limit, each node may begin the round with scores of its own.
pub proof fn Round.all_verdicts_are_fair(self, nodes: [Node]) {
  require @is_valid(), nodes.size == @size()

  claim every id, node in nodes {
    every subject in 0..@size() {
      is_fair(@seen_by(node).verdict(id, subject), @bus, node.scores, subject)
    }
  } by {
    @seen_by(node).verdict_is_fair(id, subject)
  }
}

spec fn Round.seen_by(self, node: Node) -> Round { Round { ..self, scores: node.scores } }

proof fn Round.verdict_is_fair(self, receiver: NodeId, subject: NodeId) {
  require @is_valid(), @has(receiver), @has(subject)

  claim is_fair(@verdict(receiver, subject), @bus, @scores, subject)

  @only_accusers_vote_missed(receiver, subject)
  if @bus.loses_every_report() { @no_reports_decide_nothing(receiver, subject) }
  is_heard = is_unanimous(@bus, subject, true)
  if is_unanimous(@bus, subject, is_heard) {
    if truth_prevails(@bus, @scores) {
      @truthful_members_decide(receiver, subject, is_heard)
    } else if only_loses(@bus) {
      @losses_do_not_mislead(receiver, subject, is_heard)
    } else {
      @only_liars_vote_wrong(receiver, subject, is_heard)
    }
  }
}

proof fn Round.only_accusers_vote_missed(self, receiver: NodeId, subject: NodeId) {
  require @is_valid(), @has(receiver), @has(subject)

  claim votes(@table(receiver), subject, :missed) <= accuser_count(@bus, subject)

  prove every id in 0..@size() {
    if casts(@table(receiver), id, subject, :missed) { is_accuser(@bus, id, subject) }
  } by {
    @row_says(receiver, id, subject)
  }
}

proof fn Round.no_reports_decide_nothing(self, receiver: NodeId, subject: NodeId) {
  require @is_valid(), @has(receiver), @bus.loses_every_report()

  claim @verdict(receiver, subject) == :undecided

  prove every id in 0..@size() {
    not @bus.carries_report(id, receiver) and not has_row(@table(receiver), id)
  }
}

// The truthful members all say the same of the subject, and they win its column.
proof fn Round.truthful_members_decide(self, receiver: NodeId, subject: NodeId, is_heard: Bool) {
  require @is_valid(), @has(receiver), is_unanimous(@bus, subject, is_heard)
  require truth_prevails(@bus, @scores)

  claim @verdict(receiver, subject) == deserved(is_heard)

  table = @table(receiver)
  @only_members_count(receiver)
  count_all_but_one(
    @size(),
    subject,
    id => is_truthful_member(@bus, @scores, id),
    id => casts(table, id, subject, true_vote(is_heard)),
  )
  prove votes(table, subject, true_vote(not is_heard))
    <= range_list(0, @size()).count(id => is_misleading_member(@bus, @scores, id))
}

proof fn Round.only_liars_vote_wrong(self, receiver: NodeId, subject: NodeId, is_heard: Bool) {
  require @is_valid(), @has(receiver), is_unanimous(@bus, subject, is_heard)

  claim votes(@table(receiver), subject, true_vote(not is_heard)) <= liar_count(@bus)

  prove every id in 0..@size() {
    if casts(@table(receiver), id, subject, true_vote(not is_heard)) { lies(@bus, id) }
  }
}

// Every row that arrives is true. Either three members' rows count, or all the witnesses' do.
proof fn Round.losses_do_not_mislead(self, receiver: NodeId, subject: NodeId, is_heard: Bool) {
  require @is_valid(), @has(receiver), is_unanimous(@bus, subject, is_heard), only_loses(@bus)

  claim @verdict(receiver, subject) != deserved(not is_heard)
  claim if is_witnessed(@bus, @scores, subject) {
    @verdict(receiver, subject) == deserved(is_heard)
  }

  table = @table(receiver)
  prove every id in 0..@size() { not casts(table, id, subject, true_vote(not is_heard)) }

  prove votes(table, subject, true_vote(not is_heard)) == 0
  if table == @received(receiver) {
    prove every id in 0..@size() {
      if is_witness(@bus, id, subject) { casts(table, id, subject, true_vote(is_heard)) }
    }
  } else {
    count_by_id(table, row => row is not none, id => has_row(table, id))
    count_all_but_one(
      @size(),
      subject,
      id => has_row(table, id),
      id => casts(table, id, subject, true_vote(is_heard)),
    )
  }
}

spec fn has_row(table: Table, id: NodeId) -> Bool { 0 <= id < table.size and table[id] is not none }

// Counting items is the same as counting their positions.
proof fn count_by_id<T: Exact>(items: [T], by_item: fn(T) -> Bool, by_id: fn(NodeId) -> Bool) {
  require every id, item in items { by_item(item) == by_id(id) }

  claim items.count(by_item) == range_list(0, items.size).count(by_id)

  if items.size > 0 { count_by_id(items[..items.size - 1], by_item, by_id) }
}

// If every id that passes f passes g too, apart from one, then g's count is short by that one at
// most.
proof fn count_all_but_one(
  size: Int,
  except: NodeId,
  f: fn(NodeId) -> Bool,
  g: fn(NodeId) -> Bool,
) {
  require every id in 0..size { id == except or not f(id) or g(id) }

  claim range_list(0, size).count(f) <= range_list(0, size).count(g) + Int(0 <= except < size)

  if size > 0 { count_all_but_one(size - 1, except, f, g) }
}
