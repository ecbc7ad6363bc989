// Follows things that each last for a stretch of rounds, so that a round needn't look at those that
// are over or are still to come.

pub data Timed<T> { item: T, first_round: Int, last_round: Int }

pub type Timeline<T> {
  pub readonly given: ProofOnly<List<Timed<T>>>,
  pub readonly round: Int,
  waiting: List<Timed<T>>,        // those that haven't begun, with the next one last
  pub readonly current: List<T>,  // those that have begun and aren't over, in no order
  last_rounds: List<Int>,         // the last round of each of those
  earliest_end: Int,              // none of those ends before this round
}

// A timeline that stands before round 1.
pub fn Timeline.new<T>(take entries: List<Timed<T>>) -> Timeline<T> {
  spec given = entries
  entries.sort_by_int(entry => entry.first_round)
  entries.reverse()
  Timeline {
    given: proof_only(given),
    round: 0,
    waiting: entries,
    current: [],
    last_rounds: [],
    earliest_end: Int.max_value(),
  }
}

pub fn Timeline.advance_to(edit self, round: Int) {
  require round >= @round

  @round = round
  while @waiting.last() is some(next) and next.first_round <= round {
    Timed { item, last_round, .. } = @waiting.remove(@waiting.size - 1)
    @current.push(item)
    @last_rounds.push(last_round)
    @earliest_end = min(@earliest_end, last_round)
  }

  if round <= @earliest_end { return }
  @earliest_end = Int.max_value()
  for at in reverse 0..@current.size {
    if @last_rounds[at] < round {
      _ = @current.swap_remove(at)
      @last_rounds.swap_remove(at)
    } else {
      @earliest_end = min(@earliest_end, @last_rounds[at])
    }
  }
}
