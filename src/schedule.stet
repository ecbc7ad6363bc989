// A run's bursts and faults, in order of time. Each is looked at only from the first round that it
// strikes in to the last, so a long recording of a noisy bus runs as fast as a quiet one.
import ./bus { Bus }
import ./faults { Burst, Fault, bus_in_round }
import ./score { Positive }
import ./timeline { Timed, Timeline }

pub type Schedule { rounds: Positive, bursts: Timeline<Burst>, faults: Timeline<Fault> }

pub fn Schedule.new(
  rounds: Positive,
  take bursts: List<Burst>,
  take faults: List<Fault>,
) -> Schedule {
  var timed_bursts = List<Timed<Burst>>(), timed_faults = List<Timed<Fault>>()
  for burst in bursts {
    timed_bursts.push(Timed {
      first_round: burst.first.round,
      last_round: burst.last.round,
      item: burst,
    })
  }

  for fault in take faults {
    timed_faults.push(Timed {
      first_round: fault.first_round,
      last_round: last_strike(fault, rounds),
      item: fault,
    })
  }

  Schedule { rounds, bursts: Timeline(timed_bursts), faults: Timeline(timed_faults) }
}

// The last of these rounds in which the fault strikes, or its first round if that's beyond them.
fn last_strike(fault: Fault, rounds: Positive) -> Int {
  length = max(min(fault.last_round else rounds, rounds) - fault.first_round, 0)
  fault.first_round + length - length % fault.period
}

// The rounds have to be asked for in order.
pub fn Schedule.bus_in(edit self, round: Positive, node_count: Size) -> Bus {
  require round <= @rounds

  @bursts.advance_to(round)
  @faults.advance_to(round)
  bus_in_round(round, node_count, @bursts.current, @faults.current)
}
