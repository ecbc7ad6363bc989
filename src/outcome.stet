// How a run went as a whole, and the closing lines that say so.
import ./census { Census }
import ./cluster { Cluster }

// The first round in which each thing went wrong, if it did, and with --keep, a census.
pub data Outcome { limit_exceeded_in: Int? = none, scores_split_in: Int? = none, census: Census? }

pub fn Outcome.note(edit self, round: Int, cluster: Cluster) {
  // Each field takes the first round in which its thing goes wrong, and keeps it.
  spec agree = every a in cluster.nodes {
    every b in cluster.nodes { a.scores == b.scores }
  }

  claim @scores_split_in
    == if old @scores_split_in is none and not agree { some(round) } else { old @scores_split_in }
  claim @limit_exceeded_in
    == if old @limit_exceeded_in is none and not cluster.has_kept_limit {
      some(round)
    } else {
      old @limit_exceeded_in
    }

  is_split = cluster.nodes.any(node => node.scores != cluster.nodes[0].scores)
  if is_split and @scores_split_in is none { @scores_split_in = round }
  if not cluster.has_kept_limit and @limit_exceeded_in is none { @limit_exceeded_in = round }
  if edit @census is some(census) { census.note(round, cluster.nodes) }
}

pub fn Outcome.summary(self) -> Text {
  limit = match @limit_exceeded_in {
    some(round) => "The fault limit was first exceeded in round {round}."
    none => "Every round was within the fault limit."
  }

  scores = match @scores_split_in {
    some(round) => "The nodes' scores first differed in round {round}."
    none => "All nodes held identical scores throughout."
  }

  if @census is some(census) {
    "{limit}\n{scores}\n{census.summary()}"
  } else {
    "{limit}\n{scores}"
  }
}
