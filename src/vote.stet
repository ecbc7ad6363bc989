// The vote on one column of a round's table of reports.
import bitset { BitSet }
import ./score { Verdict }

// A node's position on the bus, from 0. The command shows it from 1.
pub type NodeId = Int

// What a node broadcasts in each round: whose heartbeats it missed. Every node looks up every node
// in every report, so a lookup mustn't be a search.
pub data Report { missed: BitSet }

pub fn Report.new(missed: [NodeId]) -> Report {
  claim every id: NodeId { result.missed.has(id) == missed.has(id) }

  var report = Report { missed: BitSet() }
  for id in missed { report.missed.add(id) }
  report
}

// A set that has to grow doubles its room, and a bus can hold a million reports. So the narrower
// set goes into the wider.
pub fn Report.add_all(edit self, other: Report) {
  if (other.missed.last() else 0) <= (@missed.last() else 0) {
    @missed.add_all(other.missed)
  } else {
    narrower = replace(edit @missed, copy other.missed)
    @missed.add_all(narrower)
  }
}

// A row for each node, which is none if its report didn't arrive or doesn't count.
pub type Table = List<Report?>

// A majority isn't enough: when the other reports are lost, one liar is a majority.
pub const min_witnesses = 2

pub type Vote = missed | heard

// Whether the voter's row casts this vote. A node's opinion of itself is left out.
pub spec fn casts(table: Table, voter: NodeId, subject: NodeId, vote: Vote) -> Bool {
  0 <= voter < table.size
    and voter != subject
    and table[voter] is some(report)
    and report.missed.has(subject) == (vote == :missed)
}

pub spec fn votes(table: Table, subject: NodeId, vote: Vote) -> Int {
  range_list(0, table.size).count(voter => casts(table, voter, subject, vote))
}

// Either verdict needs more votes than the other, and at least two.
pub spec fn majority(table: Table, subject: NodeId) -> Verdict {
  missed = votes(table, subject, :missed)
  heard = votes(table, subject, :heard)
  if missed > max(heard, 1) {
    :faulty
  } else if heard > max(missed, 1) {
    :clean
  } else {
    :undecided
  }
}

pub fn verdict_on(table: Table, subject: NodeId) -> Verdict {
  claim result == majority(table, subject)

  missed = count_votes(table, subject, :missed)
  heard = count_votes(table, subject, :heard)
  if missed == heard or max(missed, heard) < min_witnesses { return :undecided }
  if missed > heard { :faulty } else { :clean }
}

fn count_votes(table: Table, subject: NodeId, vote: Vote) -> Int {
  claim result == votes(table, subject, vote)

  var count = 0
  for voter, row in table {
    if voter != subject and row is some(report) and report.vote_on(subject) == vote { count += 1 }
  }

  count
}

fn Report.vote_on(self, subject: NodeId) -> Vote {
  if @missed.has(subject) { :missed } else { :heard }
}

// Two tables that differ only in a node's own row give the same verdict on that node.
pub proof fn own_row_is_ignored(a: Table, b: Table, subject: NodeId) {
  require a.size == b.size, every voter in 0..a.size { voter == subject or a[voter] == b[voter] }

  claim verdict_on(a, subject) == verdict_on(b, subject)

  prove every voter in 0..a.size {
    casts(a, voter, subject, :missed) == casts(b, voter, subject, :missed)
      and casts(a, voter, subject, :heard) == casts(b, voter, subject, :heard)
  }
}
