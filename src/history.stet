// What a score says of all the verdicts that led to it. This module is all proof, and none of it
// runs.
import ./policy { Policy }
import ./score { Score, Verdict }
import ./vote { NodeId }

// The score of a node that has had these verdicts since the first round, and was spared if it was
// due in one of the rounds in `spared`.
pub spec fn score_of(history: [Verdict], spared: [Int], policy: Policy, id: NodeId) -> Score {
  latest = history.last() else return :clear
  before = score_of(history[..history.size - 1], spared, policy, id)
  before.after(latest, policy, id, is_spared: spared.has(history.size))
}

// Whether there have been this many rounds, and the latest of them were all clean.
pub spec fn ends_clean(history: [Verdict], rounds: Int) -> Bool {
  rounds <= history.size and every i in history.size - rounds..history.size { history[i] == :clean }
}

// A removed node is readmitted when it has had a full probation of clean rounds, and no sooner.
pub proof fn readmission_takes_a_full_run(
  history: [Verdict],
  spared: [Int],
  policy: Policy,
  id: NodeId,
) {
  require history.size > 0, score_of(history[..history.size - 1], spared, policy, id) is :removed(_)

  claim score_of(history, spared, policy, id).is_member() == ends_clean(history, policy.probation)

  clean_run_is_exact(history[..history.size - 1], spared, policy, id)
}

// The clean verdicts since the latest faulty one, whatever undecided rounds fall among them.
pub spec fn clean_since_fault(history: [Verdict]) -> Int {
  start = if history.find_last_where(verdict => verdict == :faulty) is some(at) {
    at + 1
  } else {
    0
  }

  history[start..].count(verdict => verdict == :clean)
}

// A penalty falls when there has been a full clean stretch, and no sooner. Then all of it goes.
pub proof fn clearing_takes_a_full_run(
  history: [Verdict],
  spared: [Int],
  policy: Policy,
  id: NodeId,
) {
  require history.size > 0

  spec before = score_of(history[..history.size - 1], spared, policy, id)
  spec now =
    before.after(history[history.size - 1], policy, id, is_spared: spared.has(history.size))

  require before is :penalized(_, _)

  claim if clean_since_fault(history) >= policy.clear_after {
    now == :clear
  } else {
    not now.is_member() or now.penalty() >= before.penalty()
  }

  clean_run_is_exact(history[..history.size - 1], spared, policy, id)
}

// Faults that each have a full clean stretch since the one before never remove a node.
pub proof fn distant_glitches_never_add_up(
  history: [Verdict],
  spared: [Int],
  policy: Policy,
  id: NodeId,
) {
  require every at, verdict in history {
    if verdict == :faulty and history[..at].has(:faulty) {
      clean_since_fault(history[..at]) >= policy.clear_after
    }
  }

  claim score_of(history, spared, policy, id).is_member()
    and score_of(history, spared, policy, id).penalty() <= 1

  if history.size > 0 {
    distant_glitches_never_add_up(history[..history.size - 1], spared, policy, id)
    clean_run_is_exact(history[..history.size - 1], spared, policy, id)
  }
}

spec fn is_clean_run(history: [Verdict], run: Int) -> Bool {
  0 <= run < history.size and ends_clean(history, run) and history[history.size - run - 1] != :clean
}

proof fn clean_run_is_exact(history: [Verdict], spared: [Int], policy: Policy, id: NodeId) {
  claim match score_of(history, spared, policy, id) {
    :clear => true
    :penalized(_, run) =>
      history.has(:faulty) and run == clean_since_fault(history) and run < policy.clear_after
    :removed(run) => is_clean_run(history, run) and run < policy.probation
  }

  if history.size > 0 {
    clean_run_is_exact(history[..history.size - 1], spared, policy, id)
  }
}
