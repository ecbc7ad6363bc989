// Penalties and probation: how one node's score follows the verdicts on it. Whether a member is
// removed depends on the other scores too, so removal.stet decides that.
import ./numbers { Positive }
import ./policy { Policy, RemovalThreshold }

// What one round's vote found about one node.
pub type Verdict = clean | faulty | undecided

// `clean_run` counts a member's clean rounds since its latest fault, or a removed node's in a row.
pub type Score = clear | penalized(penalty: Positive, clean_run: Run) | removed(clean_run: Run)

pub type Run = Int where it >= 0

pub fn Score.is_member(self) -> Bool { self is not :removed(_) }

// The penalty that a member has. A removed node's is spent.
pub fn Score.penalty(self) -> Int {
  match self {
    :penalized(penalty, _) => penalty
    :clear | :removed(_) => 0
  }
}

// A member that has reached its threshold, and was spared.
pub fn Score.is_held(self, threshold: RemovalThreshold) -> Bool {
  claim result == (self is :penalized(penalty, _) and penalty >= threshold)

  @penalty() >= threshold
}

// Whether this verdict is a fault that leaves a member's penalty at its threshold or above.
pub fn Score.is_due(self, verdict: Verdict, threshold: RemovalThreshold) -> Bool {
  claim result == (@is_member() and verdict == :faulty and @penalty() + 1 >= threshold)

  @is_member() and verdict == :faulty and @penalty() >= threshold - 1
}

// The score that a verdict leaves, before the round's removals.
pub fn Score.after(self, verdict: Verdict, policy: Policy) -> Score {
  // A member stays one, even if it's due.
  claim if @is_member() { result.is_member() }

  // Each fault costs a member one point, and nothing else costs any.
  claim if verdict == :faulty and result.is_member() { result.penalty() == @penalty() + 1 }
  claim if verdict != :faulty { result.penalty() <= @penalty() }

  match verdict {
    :faulty => @after_fault()
    :clean => @after_clean_round(policy)
    :undecided => @after_undecided_round()
  }
}

fn Score.after_fault(self) -> Score {
  if @is_member() { :penalized(@penalty() + 1, 0) } else { :removed(0) }
}

fn Score.after_clean_round(self, policy: Policy) -> Score {
  match self {
    :penalized(penalty, run) if run < policy.clear_after - 1 => :penalized(penalty, run + 1)
    :removed(run) if run < policy.probation - 1 => :removed(run + 1)
    :clear | :penalized(_, _) | :removed(_) => :clear
  }
}

// A round that nobody can vouch for pauses a member's clean stretch, but restarts a probation.
fn Score.after_undecided_round(self) -> Score {
  if @is_member() { self } else { :removed(0) }
}

// Whether a round with this verdict can take this score to `next`, removals included. It doesn't
// call `after`: a held member's penalty has no bound, so a proof can't tell that `after` returns.
pub spec fn Score.leads_to(
  self,
  next: Score,
  verdict: Verdict,
  policy: Policy,
  threshold: RemovalThreshold,
) -> Bool {
  match verdict {
    :faulty => match next {
      :clear => false
      :penalized(penalty, run) => @is_member() and penalty == @penalty() + 1 and run == 0
      :removed(run) => run == 0 and (@is_due(verdict, threshold) or not @is_member())
    }
    :clean => next == @after_clean_round(policy)
    :undecided => next == @after_undecided_round()
  }
}

// So every score in a cluster follows `after`, unless its member is due and is removed.
pub proof fn leads_only_where_after_does(
  score: Score,
  next: Score,
  verdict: Verdict,
  policy: Policy,
  threshold: RemovalThreshold,
) {
  require score.leads_to(next, verdict, policy, threshold)

  claim if score.is_member() and not next.is_member() {
    score.is_due(verdict, threshold) and next == :removed(0)
  } else {
    next == score.after(verdict, policy)
  }
}
