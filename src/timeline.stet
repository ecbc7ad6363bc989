// Follows things that each last for a stretch of rounds, so that a round needn't look at those that
// are over or are still to come.

pub data Timed<T> { item: T, first_round: Int, last_round: Int }

pub type Timeline<T> {
  pub readonly given: ProofOnly<List<Timed<T>>>,
  pub readonly round: Int,
  waiting: List<Timed<T>>,           // those that haven't begun, with the next one last
  pub readonly current: Current<T>,  // those that have begun and aren't over
}
  claim every at, later in @waiting {
    every sooner in at..@waiting.size { @waiting[sooner].first_round <= later.first_round }
  }
  claim every entry in @waiting { entry.first_round > @round and is_among(entry, @given) }

  // Whatever is current was given, has begun and isn't over, and nothing is dropped before it's
  // over.
  claim @current.comes_from(@given, begun_by: @round)
  claim every last_round in @current.last_rounds { last_round >= @round }
  claim every entry in @given {
    entry.last_round < @round
      or is_among(entry, @waiting)
      or @current.has(entry.item, entry.last_round)
  }

spec fn is_among<T: Exact>(item: T, items: [T]) -> Bool {
  any other in items { identical(item, other) }
}

// A timeline that stands before round 1.
pub fn Timeline.new<T>(take entries: List<Timed<T>>) -> Timeline<T> {
  require every entry in entries { entry.first_round >= 1 }

  claim result.round == 0 and identical(result.given, entries)

  spec given = entries
  entries.sort_by_int(entry => entry.first_round)
  entries.reverse()
  Timeline { given: proof_only(given), round: 0, waiting: entries, current: Current {} }
}

pub fn Timeline.advance_to(edit self, round: Int) {
  require round >= @round

  claim @round == round and identical(@given, old @given)
  claim every entry in @given {
    if entry.first_round <= round <= entry.last_round { is_among(entry.item, @current.items) }
  }

  claim every item in @current.items {
    any entry in @given {
      identical(entry.item, item) and entry.first_round <= round <= entry.last_round
    }
  }

  @round = round
  while @waiting.last() is some(next) and next.first_round <= round {
    invariant @current.comes_from(@given, begun_by: round)

    @current.add(@waiting.remove(@waiting.size - 1))
  }

  @current.drop_ended_before(round)
}

// Timed entries, in no order, stored in two lists for speed. Every round needs the items as a plain
// slice, and taking them out of a list of Timed would copy each fault's lists of nodes. The search
// for those that have ended is also quicker over a list of just their last rounds.
pub type Current<T> {
  pub readonly items: List<T> = [],
  last_rounds: List<Int> = [],          // the last round of the item at the same position
  earliest_end: Int = Int.max_value(),  // no item ends before this round
}
  claim @last_rounds.size == @items.size
  claim every last_round in @last_rounds { last_round >= @earliest_end }

spec fn Current.has(self, item: T, last_round: Int) -> Bool {
  any at, other in @items { identical(item, other) and last_round == @last_rounds[at] }
}

// Whether each item, with its last round, is one of the entries that have begun by that round.
spec fn Current.comes_from(self, entries: [Timed<T>], begun_by: Int) -> Bool {
  every at, item in @items {
    any entry in entries {
      identical(entry.item, item)
        and entry.last_round == @last_rounds[at]
        and entry.first_round <= begun_by
    }
  }
}

fn Current.add(edit self, take entry: Timed<T>) {
  Timed { item, last_round, .. } = take entry
  @items.push(item)
  @last_rounds.push(last_round)
  @earliest_end = min(@earliest_end, last_round)
}

fn Current.drop_ended_before(edit self, round: Int) {
  // What's left is just what hasn't ended.
  claim every at, item in @items {
    @last_rounds[at] >= round and (old self).has(item, @last_rounds[at])
  }

  claim every at, item in old @items {
    (old @last_rounds)[at] < round or @has(item, (old @last_rounds)[at])
  }

  // In most rounds nothing has ended. Without this, thousands of faults that recur through a whole
  // run would all be searched in every round.
  if round <= @earliest_end { return }

  @earliest_end = Int.max_value()
  for at in reverse 0..@items.size {
    if @last_rounds[at] < round {
      _ = @items.swap_remove(at)
      @last_rounds.swap_remove(at)
    } else {
      @earliest_end = min(@earliest_end, @last_rounds[at])
    }
  }
}
