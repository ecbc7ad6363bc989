// A run's bursts and faults, in order of time. Each is looked at only from the first round that it
// strikes in to the last, so a long recording of a noisy bus runs as fast as a quiet one.
import ./bus { Bus }
import ./faults { Burst, Fault, bus_in_round, has_injected }
import ./numbers { Positive }
import ./timeline { Timed, Timeline }

pub type Schedule {
  pub readonly rounds: Positive,
  pub readonly given_bursts: ProofOnly<List<Burst>>,
  pub readonly given_faults: ProofOnly<List<Fault>>,
  bursts: Timeline<Burst>,
  faults: Timeline<Fault>,
}
  claim are_timed_bursts(@bursts.given, @given_bursts)
  claim are_timed_faults(@faults.given, @given_faults, @rounds)

spec fn are_timed_bursts(entries: [Timed<Burst>], bursts: [Burst]) -> Bool {
  entries.size == bursts.size and every at, burst in bursts {
    identical(entries[at].item, burst)
      and entries[at].first_round == burst.first.round
      and entries[at].last_round == burst.last.round
  }
}

spec fn are_timed_faults(entries: [Timed<Fault>], faults: [Fault], rounds: Int) -> Bool {
  entries.size == faults.size and every at, fault in faults {
    identical(entries[at].item, fault)
      and entries[at].first_round == fault.first_round
      and is_over_after(fault, entries[at].last_round, rounds)
  }
}

// Whether `last_round` is the last in which the fault strikes, in a run of this many `rounds`. For
// a fault that only begins after the run, it's the round in which it would begin.
spec fn is_over_after(fault: Fault, last_round: Int, rounds: Int) -> Bool {
  (last_round <= rounds and fault.is_active(last_round) or last_round == fault.first_round)
    and every round in 1..=rounds { round <= last_round or not fault.is_active(round) }
}

pub fn Schedule.new(
  rounds: Positive,
  take bursts: List<Burst>,
  take faults: List<Fault>,
) -> Schedule {
  claim result.rounds == rounds
  claim identical(result.given_bursts, bursts) and identical(result.given_faults, faults)

  spec given_faults = faults
  timed_bursts = bursts.map(burst => {
    Timed { first_round: burst.first.round, last_round: burst.last.round, item: burst }
  })

  var timed_faults = List<Timed<Fault>>()
  for at, fault in take faults {
    invariant are_timed_faults(timed_faults, given_faults[..at], rounds)

    last_round = last_strike(fault, rounds)
    timed_faults.push(Timed { first_round: fault.first_round, last_round, item: fault })
  }

  Schedule {
    rounds,
    given_bursts: proof_only(bursts),
    given_faults: proof_only(given_faults),
    bursts: Timeline(timed_bursts),
    faults: Timeline(timed_faults),
  }
}

// The last of these rounds in which the fault strikes, or its first round if that's beyond them.
fn last_strike(fault: Fault, rounds: Positive) -> Int {
  claim is_over_after(fault, result, rounds)

  length = max(min(fault.last_round else rounds, rounds) - fault.first_round, 0)
  fault.first_round + length - length % fault.period
}

// The rounds have to be asked for in order.
pub fn Schedule.bus_in(edit self, round: Positive, node_count: Size) -> Bus {
  require round <= @rounds

  // The bus is the one that all the bursts and faults make, whatever their order.
  claim result.size() == node_count and has_injected(result, round, @given_bursts, @given_faults)
  claim @rounds == old @rounds
  claim identical(@given_bursts, old @given_bursts) and identical(@given_faults, old @given_faults)

  @bursts.advance_to(round)
  @faults.advance_to(round)
  bus_in_round(round, node_count, @bursts.current.items, @faults.current.items)
}
