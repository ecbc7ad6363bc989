import random
import ./draws { random_model }

test "each round's bus is the one that all bursts and faults make, in any order" (seed: Int) {
  model = random_model(seed, :floor)
  var rng = random.new(seed), bursts = copy model.bursts, faults = copy model.faults
  rng.shuffle(edit bursts)
  rng.shuffle(edit faults)
  rounds = rng.between(1, model.rounds)
  var schedule = Schedule(rounds, bursts, faults)
  for round in 1..=rounds {
    expect schedule.bus_in(round, model.size).channels
      == bus_in_round(round, model.size, model.bursts, model.faults).channels
  }
}

test "a fault is over after its last strike in the run" {
  fault = Fault { node: 0, symptom: :silent, first_round: 3, period: 5 }
  expect last_strike(fault, 20) == 18
  expect last_strike(Fault { ..fault, last_round: 12 }, 20) == 8
  expect last_strike(Fault { ..fault, last_round: 13 }, 20) == 13
  expect last_strike(Fault { ..fault, last_round: 99 }, 20) == 18
  expect last_strike(Fault { ..fault, period: Int.max_value() }, Int.max_value()) == 3
  expect last_strike(fault, 2) == 3
}
