// Draws the random runs that are compared with the model.
import bitset { BitSet }
import random
import ./faults { Burst, BusTime, Fault }
import ./model { Model }
import ./policy { Policy }

// Which of --keep and --critical a run has. A test tries every kind for each seed.
pub table RunKind    | has_floor: Bool | has_critical: Bool {
  plain              | false           | false
  floor              | true            | false
  critical           | false           | true
  floor_and_critical | true            | true
}

const rounds = 30

pub fn random_model(seed: Int, kind: RunKind) -> Model {
  var rng = random.new(seed)
  size = rng.between(3, 7)
  policy = random_policy(edit rng, size, kind)
  var bursts = List.filled_by(rng.below(4), _ => random_burst(edit rng, size))
  var faults = List.filled_by(rng.below(7), _ => random_fault(edit rng, size))

  // These make a run reach its floor often, and sometimes with scores that have split.
  if kind.has_floor {
    for _ in 0..rng.below(12) { bursts.push(burst_among_heartbeats(edit rng, size)) }
    for _ in 0..rng.below(4) { faults.push(early_two_faced_silence(edit rng, size)) }
  }

  Model { size, rounds, policy, bursts, faults, has_floor: kind.has_floor }
}

fn random_policy(edit rng: random.Rng, size: Size, kind: RunKind) -> Policy {
  var critical = BitSet()
  if kind.has_critical {
    critical.add(rng.below(size))
    for id in some_nodes(edit rng, size) { critical.add(id) }
  }

  Policy {
    remove_at: if kind.has_critical { rng.between(3, 7) } else { rng.between(2, 4) },
    clear_after: rng.between(1, 4),
    probation: rng.between(1, 5),
    keep: if kind.has_floor { rng.between(0, size) } else { 0 },
    critical,
  }
}

fn some_nodes(edit rng: random.Rng, size: Size) -> List<Int> {
  List.filled_by(rng.below(size), _ => rng.below(size))
}

// A burst that the command accepts: it ends with a whole round only if it starts with one.
fn random_burst(edit rng: random.Rng, size: Size) -> Burst {
  first_round = rng.between(1, rounds)
  last_round = first_round + rng.below(3)
  first_slot = rng.between(1, 2 * size)
  last_slot = rng.between(if last_round == first_round { first_slot } else { 1 }, 2 * size)
  starts_whole = rng.chance(0.2)
  ends_whole = starts_whole and rng.chance(0.5)
  Burst {
    first: BusTime { round: first_round, slot: if starts_whole { none } else { first_slot } },
    last: BusTime { round: last_round, slot: if ends_whole { none } else { last_slot } },
  }
}

fn burst_among_heartbeats(edit rng: random.Rng, size: Size) -> Burst {
  round = rng.between(1, rounds)
  first_slot = rng.between(1, size)
  Burst {
    first: BusTime { round, slot: first_slot },
    last: BusTime { round, slot: rng.between(first_slot, size) },
  }
}

fn random_fault(edit rng: random.Rng, size: Size) -> Fault {
  first_round = rng.between(1, rounds)
  Fault {
    node: rng.below(size),
    symptom: if rng.chance(0.6) { :silent } else { :accuses(some_nodes(edit rng, size)) },
    first_round,
    last_round: if rng.chance(0.1) { none } else { first_round + rng.below(15) },
    period: rng.between(1, 2),
    receivers: if rng.chance(0.5) { none } else { some_nodes(edit rng, size) },
  }
}

fn early_two_faced_silence(edit rng: random.Rng, size: Size) -> Fault {
  Fault {
    node: rng.below(size),
    symptom: :silent,
    last_round: rng.between(1, 5),
    receivers: some_nodes(edit rng, size),
  }
}
