// Follows things that each last for a stretch of rounds, so that a round needn't look at those that
// are over or are still to come.

pub data Timed<T> { item: T, first_round: Int, last_round: Int }

pub type Timeline<T> {
  pub readonly given: ProofOnly<List<Timed<T>>>,
  pub readonly round: Int,
  waiting: List<Timed<T>>,        // those that haven't begun, with the next one last
  pub readonly current: List<T>,  // those that have begun and aren't over, in no order
  last_rounds: List<Int>,         // the last round of each of those
  earliest_end: Int,              // none of those ends before this round
}
  claim @last_rounds.size == @current.size
  claim every at, later in @waiting {
    every sooner in at..@waiting.size { @waiting[sooner].first_round <= later.first_round }
  }
  claim every entry in @waiting { entry.first_round > @round and is_among(entry, @given) }
  claim every last_round in @last_rounds { last_round >= max(@round, @earliest_end) }

  // Whatever is current was given and has begun, and nothing is dropped before it's over.
  claim every at, item in @current {
    any entry in @given {
      identical(entry.item, item)
        and entry.last_round == @last_rounds[at]
        and entry.first_round <= @round
    }
  }
  claim every entry in @given {
    entry.last_round < @round or is_among(entry, @waiting) or any at, item in @current {
      identical(entry.item, item) and entry.last_round == @last_rounds[at]
    }
  }

spec fn is_among<T: Exact>(item: T, items: [T]) -> Bool {
  any other in items { identical(item, other) }
}

// A timeline that stands before round 1.
pub fn Timeline.new<T>(take entries: List<Timed<T>>) -> Timeline<T> {
  require every entry in entries { entry.first_round >= 1 }

  claim result.round == 0 and identical(result.given, entries)

  spec given = entries
  entries.sort_by_int(entry => entry.first_round)
  entries.reverse()
  Timeline {
    given: proof_only(given),
    round: 0,
    waiting: entries,
    current: [],
    last_rounds: [],
    earliest_end: Int.max_value(),
  }
}

pub fn Timeline.advance_to(edit self, round: Int) {
  require round >= @round

  claim @round == round and identical(@given, old @given)
  claim every entry in @given {
    if entry.first_round <= round <= entry.last_round { is_among(entry.item, @current) }
  }

  claim every item in @current {
    any entry in @given {
      identical(entry.item, item) and entry.first_round <= round <= entry.last_round
    }
  }

  @round = round
  while @waiting.last() is some(next) and next.first_round <= round {
    Timed { item, last_round, .. } = @waiting.remove(@waiting.size - 1)
    @current.push(item)
    @last_rounds.push(last_round)
    @earliest_end = min(@earliest_end, last_round)
  }

  if round <= @earliest_end { return }
  @earliest_end = Int.max_value()
  for at in reverse 0..@current.size {
    if @last_rounds[at] < round {
      _ = @current.swap_remove(at)
      @last_rounds.swap_remove(at)
    } else {
      @earliest_end = min(@earliest_end, @last_rounds[at])
    }
  }
}
