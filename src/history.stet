// What a score says of all the verdicts that led to it. This module is all proof, and none of it
// runs.
import ./policy { Policy, RemovalThreshold }
import ./score { Score, Verdict }

// The verdicts on one node, and the scores that it went through. `scores[round]` is its score at
// the end of that round, and `verdicts[..round]` are the verdicts up to then.
pub data History {
  policy: Policy,
  threshold: RemovalThreshold,
  verdicts: List<Verdict>,
  scores: List<Score>,
}

// It starts clear, and each score leads to the next. cluster.stet claims both of every score that a
// node holds, whoever is spared.
pub spec fn History.is_valid(self) -> Bool {
  @scores.size == @verdicts.size + 1 and @scores[0] == :clear and every at, verdict in @verdicts {
    @scores[at].leads_to(@scores[at + 1], verdict, @policy, @threshold)
  }
}

// Whether there have been this many rounds, and the latest of them were all clean.
pub spec fn ends_clean(verdicts: [Verdict], rounds: Int) -> Bool {
  rounds <= verdicts.size
    and every at in verdicts.size - rounds..verdicts.size { verdicts[at] == :clean }
}

// A removed node is readmitted when it has had a full probation of clean rounds, and no sooner.
pub proof fn History.readmission_takes_a_full_run(self, round: Int) {
  require @is_valid(), 1 <= round <= @verdicts.size, @scores[round - 1] is :removed(_)

  claim @scores[round].is_member() == ends_clean(@verdicts[..round], @policy.probation)

  @clean_run_is_exact(round - 1)
}

// The clean verdicts since the latest faulty one, whatever undecided rounds fall among them.
pub spec fn clean_since_fault(verdicts: [Verdict]) -> Int {
  start = if verdicts.find_last_where(verdict => verdict == :faulty) is some(at) {
    at + 1
  } else {
    0
  }

  verdicts[start..].count(verdict => verdict == :clean)
}

// A penalty falls when there has been a full clean stretch, and no sooner. Then all of it goes.
pub proof fn History.clearing_takes_a_full_run(self, round: Int) {
  require @is_valid(), 1 <= round <= @verdicts.size, @scores[round - 1] is :penalized(_, _)

  claim if clean_since_fault(@verdicts[..round]) >= @policy.clear_after {
    @scores[round] == :clear
  } else {
    not @scores[round].is_member() or @scores[round].penalty() >= @scores[round - 1].penalty()
  }

  @clean_run_is_exact(round - 1)
}

// Faults that each have a full clean stretch since the one before never remove a node.
pub proof fn History.distant_glitches_never_add_up(self, round: Int) {
  require @is_valid(), 0 <= round <= @verdicts.size
  require every at in 0..round {
    if @verdicts[at] == :faulty and @verdicts[..at].has(:faulty) {
      clean_since_fault(@verdicts[..at]) >= @policy.clear_after
    }
  }

  claim @scores[round].is_member() and @scores[round].penalty() <= 1

  if round > 0 {
    @distant_glitches_never_add_up(round - 1)
    @clean_run_is_exact(round - 1)
  }
}

spec fn is_clean_run(verdicts: [Verdict], run: Int) -> Bool {
  0 <= run < verdicts.size
    and ends_clean(verdicts, run)
    and verdicts[verdicts.size - run - 1] != :clean
}

proof fn History.clean_run_is_exact(self, round: Int) {
  require @is_valid(), 0 <= round <= @verdicts.size

  spec verdicts = @verdicts[..round]

  claim match @scores[round] {
    :clear => true
    :penalized(_, run) =>
      verdicts.has(:faulty) and run == clean_since_fault(verdicts) and run < @policy.clear_after
    :removed(run) => is_clean_run(verdicts, run) and run < @policy.probation
  }

  if round > 0 { @clean_run_is_exact(round - 1) }
}
