// The vote on one column of a round's table of reports.
import ./score { Verdict }

// A node's position on the bus, from 0. The command shows it from 1.
pub type NodeId = Int

// What a node broadcasts in each round: whose heartbeats it missed.
pub data Report { missed: List<NodeId> }

// A row for each node, which is none if its report didn't arrive or doesn't count.
pub type Table = List<Report?>

// A majority isn't enough: when the other reports are lost, one liar is a majority.
pub const min_witnesses = 2

pub type Vote = missed | heard | abstained

// One cell of the table. A node's opinion of itself is left out.
pub fn vote_of(table: Table, voter: NodeId, subject: NodeId) -> Vote {
  if voter == subject { return :abstained }
  report = table[voter] else return :abstained
  if report.missed.has(subject) { :missed } else { :heard }
}

pub spec fn votes(table: Table, subject: NodeId, vote: Vote) -> Int {
  range_list(0, table.size).count(voter => vote_of(table, voter, subject) == vote)
}

pub fn verdict_on(table: Table, subject: NodeId) -> Verdict {
  // Either verdict needs more votes than the other, and at least two.
  claim (result == :faulty)
    == (votes(table, subject, :missed) > max(votes(table, subject, :heard), 1))
  claim (result == :clean)
    == (votes(table, subject, :heard) > max(votes(table, subject, :missed), 1))

  missed = count_votes(table, subject, :missed)
  heard = count_votes(table, subject, :heard)
  if missed == heard or max(missed, heard) < min_witnesses { return :undecided }
  if missed > heard { :faulty } else { :clean }
}

fn count_votes(table: Table, subject: NodeId, vote: Vote) -> Int {
  claim result == votes(table, subject, vote)

  var count = 0
  for voter in 0..table.size {
    invariant count == range_list(0, voter).count(each => vote_of(table, each, subject) == vote)

    if vote_of(table, voter, subject) == vote { count += 1 }
  }

  count
}

// Two tables that differ only in a node's own row give the same verdict on that node.
pub proof fn own_row_is_ignored(a: Table, b: Table, subject: NodeId) {
  require a.size == b.size, every voter in 0..a.size { voter == subject or a[voter] == b[voter] }

  claim verdict_on(a, subject) == verdict_on(b, subject)
}
