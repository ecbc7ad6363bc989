// Penalties, removal and probation: how one node's score follows the verdicts on it.
import bitset { BitSet }
import ./vote { NodeId }

pub type Positive = Int where it >= 1, "has to be at least 1"

// A burst can cost a healthy node a point, so one point must never remove it.
pub type RemovalThreshold = Int
  where it >= 2, "has to be at least 2, or one burst could remove a healthy node"

// The thresholds, which every node is given before the first round.
pub data Policy {
  remove_at: RemovalThreshold,  // the penalty that removes a member that isn't critical
  clear_after: Positive,        // how many clean rounds since the latest fault clear a penalty
  probation: Positive,          // how many clean rounds in a row readmit a removed node
  keep: Size = 0,               // the fewest members that the cluster may have
  critical: BitSet = BitSet(),  // the nodes that are removed sooner
} where remove_at >= 3 or critical.is_empty()  // Half of 2 would be a threshold of one point.

// The penalty that removes this node.
pub fn Policy.threshold(self, id: NodeId) -> RemovalThreshold {
  // A critical node's is half of `remove_at`, rounded up, and the others keep `remove_at`.
  claim if @critical.has(id) {
    2 * result == @remove_at or 2 * result == @remove_at + 1
  } else {
    result == @remove_at
  }

  // Marking a node always brings its removal forward, but never to the one point of a burst.
  claim if @critical.has(id) { 1 < result < @remove_at }
  claim never panics

  if @critical.has(id) { @remove_at.ceil_div(2) } else { @remove_at }
}

// What one round's vote found about one node.
pub type Verdict = clean | faulty | undecided

// `clean_run` counts a member's clean rounds since its latest fault, or a removed node's in a row.
pub type Score = clear | penalized(penalty: Positive, clean_run: Run) | removed(clean_run: Run)

pub type Run = Int where it >= 0

pub fn Score.is_member(self) -> Bool { self is not :removed(_) }

// The penalty that a member has. A removed node's is spent.
pub fn Score.penalty(self) -> Int {
  match self {
    :penalized(penalty, _) => penalty
    :clear | :removed(_) => 0
  }
}

// A member that has reached its threshold, and was spared. Here and below, `id` is the node whose
// score this is.
pub fn Score.is_held(self, policy: Policy, id: NodeId) -> Bool {
  claim result == (self is :penalized(penalty, _) and penalty >= policy.threshold(id))

  @penalty() >= policy.threshold(id)
}

// Whether this verdict is a fault that leaves a member's penalty at its threshold or above.
pub fn Score.is_due(self, verdict: Verdict, policy: Policy, id: NodeId) -> Bool {
  claim result == (@is_member() and verdict == :faulty and @penalty() + 1 >= policy.threshold(id))

  @is_member() and verdict == :faulty and @penalty() >= policy.threshold(id) - 1
}

// `is_spared` only matters to a member that's due.
pub fn Score.after(
  self,
  verdict: Verdict,
  policy: Policy,
  id: NodeId,
  is_spared: Bool = false,
) -> Score {
  // A member is removed exactly when a fault brings its penalty to its threshold, unless it's
  // spared.
  claim if @is_member() {
    result.is_member() == (verdict != :faulty or @penalty() + 1 < policy.threshold(id) or is_spared)
  }

  // Until then, each fault costs one point, and nothing else costs any.
  claim if verdict == :faulty and result.is_member() { result.penalty() == @penalty() + 1 }
  claim if verdict != :faulty { result.penalty() <= @penalty() }

  match verdict {
    :faulty if @is_due(verdict, policy, id) and not is_spared => :removed(0)
    :faulty => @after_fault()
    :clean => @after_clean_round(policy)
    :undecided => @after_undecided_round()
  }
}

fn Score.after_fault(self) -> Score {
  if @is_member() { :penalized(@penalty() + 1, 0) } else { :removed(0) }
}

fn Score.after_clean_round(self, policy: Policy) -> Score {
  match self {
    :penalized(penalty, run) if run < policy.clear_after - 1 => :penalized(penalty, run + 1)
    :removed(run) if run < policy.probation - 1 => :removed(run + 1)
    :clear | :penalized(_, _) | :removed(_) => :clear
  }
}

// A round that nobody can vouch for pauses a member's clean stretch, but restarts a probation.
fn Score.after_undecided_round(self) -> Score {
  if @is_member() { self } else { :removed(0) }
}

// Whether the verdict can take this score to `next`. It's `after`, spared or not, with a sum that
// can't overflow: a held member's penalty has no bound, so a proof can't tell that `after` returns.
pub spec fn Score.leads_to(
  self,
  next: Score,
  verdict: Verdict,
  policy: Policy,
  id: NodeId,
) -> Bool {
  match verdict {
    :faulty => match next {
      :clear => false
      :penalized(penalty, run) => @is_member() and penalty == @penalty() + 1 and run == 0
      :removed(run) => run == 0 and (@is_due(verdict, policy, id) or not @is_member())
    }
    :clean => next == @after_clean_round(policy)
    :undecided => next == @after_undecided_round()
  }
}

// So what's proved below of `after` holds for every score in a cluster.
pub proof fn leads_only_where_after_does(
  score: Score,
  next: Score,
  verdict: Verdict,
  policy: Policy,
  id: NodeId,
) {
  require score.leads_to(next, verdict, policy, id)

  claim next == score.after(verdict, policy, id, is_spared: next.is_member())
}

// The score of a node that has had these verdicts since the first round, and was spared if it was
// due in one of the rounds in `spared`.
pub spec fn score_of(history: [Verdict], spared: [Int], policy: Policy, id: NodeId) -> Score {
  latest = history.last() else return :clear
  before = score_of(history[..history.size - 1], spared, policy, id)
  before.after(latest, policy, id, is_spared: spared.has(history.size))
}

// Whether there have been this many rounds, and the latest of them were all clean.
pub spec fn ends_clean(history: [Verdict], rounds: Int) -> Bool {
  rounds <= history.size and every i in history.size - rounds..history.size { history[i] == :clean }
}

// A removed node is readmitted when it has had a full probation of clean rounds, and no sooner.
pub proof fn readmission_takes_a_full_run(
  history: [Verdict],
  spared: [Int],
  policy: Policy,
  id: NodeId,
) {
  require history.size > 0, score_of(history[..history.size - 1], spared, policy, id) is :removed(_)

  claim score_of(history, spared, policy, id).is_member() == ends_clean(history, policy.probation)

  clean_run_is_exact(history[..history.size - 1], spared, policy, id)
}

// The clean verdicts since the latest faulty one, whatever undecided rounds fall among them.
pub spec fn clean_since_fault(history: [Verdict]) -> Int {
  start = if history.find_last_where(verdict => verdict == :faulty) is some(at) {
    at + 1
  } else {
    0
  }

  history[start..].count(verdict => verdict == :clean)
}

// A penalty falls when there has been a full clean stretch, and no sooner. Then all of it goes.
pub proof fn clearing_takes_a_full_run(
  history: [Verdict],
  spared: [Int],
  policy: Policy,
  id: NodeId,
) {
  require history.size > 0

  spec before = score_of(history[..history.size - 1], spared, policy, id)
  spec now =
    before.after(history[history.size - 1], policy, id, is_spared: spared.has(history.size))

  require before is :penalized(_, _)

  claim if clean_since_fault(history) >= policy.clear_after {
    now == :clear
  } else {
    not now.is_member() or now.penalty() >= before.penalty()
  }

  clean_run_is_exact(history[..history.size - 1], spared, policy, id)
}

// Faults that each have a full clean stretch since the one before never remove a node.
pub proof fn distant_glitches_never_add_up(
  history: [Verdict],
  spared: [Int],
  policy: Policy,
  id: NodeId,
) {
  require every at, verdict in history {
    if verdict == :faulty and history[..at].has(:faulty) {
      clean_since_fault(history[..at]) >= policy.clear_after
    }
  }

  claim score_of(history, spared, policy, id).is_member()
    and score_of(history, spared, policy, id).penalty() <= 1

  if history.size > 0 {
    distant_glitches_never_add_up(history[..history.size - 1], spared, policy, id)
    clean_run_is_exact(history[..history.size - 1], spared, policy, id)
  }
}

spec fn is_clean_run(history: [Verdict], run: Int) -> Bool {
  0 <= run < history.size and ends_clean(history, run) and history[history.size - run - 1] != :clean
}

proof fn clean_run_is_exact(history: [Verdict], spared: [Int], policy: Policy, id: NodeId) {
  claim match score_of(history, spared, policy, id) {
    :clear => true
    :penalized(_, run) =>
      history.has(:faulty) and run == clean_since_fault(history) and run < policy.clear_after
    :removed(run) => is_clean_run(history, run) and run < policy.probation
  }

  if history.size > 0 {
    clean_run_is_exact(history[..history.size - 1], spared, policy, id)
  }
}
