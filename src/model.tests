// Compares long random runs, within the fault limit and beyond it, with a plain model of README.md.
// The model has no bus and no running scores, and shares only data types with the program.
import random
import ./cluster { Cluster }
import ./faults { Burst, BusTime, Fault, bus_in_round }
import ./limit { is_within_limit }
import ./policy { Policy }
import ./score { Verdict }

pub data Model {
  size: Size,
  rounds: Int,
  policy: Policy,
  bursts: List<Burst>,
  faults: List<Fault>,
  has_floor: Bool = false,
}

fn Model.faults_on(self, round: Int, sender: Int, receiver: Int) -> List<Fault> {
  @faults.filter(fault => {
    var next: Int = fault.first_round
    while next < round { next += fault.period }
    is_seen = if fault.receivers is some(chosen) { chosen.has(receiver) } else { true }
    fault.node == sender and next == round and round <= (fault.last_round else round) and is_seen
  })
}

fn Model.is_lost(self, round: Int, slot: Int, receiver: Int) -> Bool {
  is_jammed = @bursts.any(burst => {
    first = burst.first.round * 100 + (burst.first.slot else 0)
    last = burst.last.round * 100 + (burst.last.slot else 99)
    first <= round * 100 + slot <= last
  })

  is_jammed
    or @faults_on(round, (slot - 1) % @size, receiver).any(fault => fault.symptom is :silent)
}

fn Model.says_missed(self, round: Int, voter: Int, receiver: Int, subject: Int) -> Bool {
  lies = @faults_on(round, voter, receiver)
  if lies.is_empty() { return @is_lost(round, subject + 1, voter) }
  lies.any(lie => lie.symptom is :accuses(victims) and victims.has(subject))
}

// What one round brought a node.
pub data Entry { verdict: Verdict, was_removed: Bool = false }

pub data Status { penalty: Int = 0, is_out: Bool = false }

pub fn Model.status(self, history: [Entry]) -> Status {
  var status = Status {}
  for at, entry in history {
    if entry.verdict is :faulty { status.penalty += 1 }
    if entry.was_removed { status.is_out = true }
    needed = if status.is_out { @policy.probation } else { @policy.clear_after }
    if clean_rounds(history[..at + 1], status.is_out) == needed { status = Status {} }
  }

  status
}

// The clean verdicts that count: a member's since its latest faulty one, and a removed node's in a
// row.
pub fn clean_rounds(history: [Entry], is_out: Bool) -> Int {
  restart = history.find_last_where(past => {
    past.verdict is :faulty or is_out and past.verdict is :undecided
  })

  history[(restart else 0)..].count(past => past.verdict is :clean)
}

pub fn Model.has_reached_threshold(self, id: Int, penalty: Int) -> Bool {
  if @policy.critical.has(id) {
    2 * penalty >= @policy.remove_at
  } else {
    penalty >= @policy.remove_at
  }
}

// Adds a round to one node's histories, and then removes due members one by one.
pub fn Model.record(self, edit histories: List<List<Entry>>, verdicts: [Verdict]) {
  for id, verdict in verdicts { histories[id].push(Entry { verdict }) }
  loop {
    statuses = histories.map(history => @status(history))
    members = List.filled_by(@size, id => id).filter(id => not statuses[id].is_out)
    if members.size <= @policy.keep { return }
    due = members.filter(
      id => verdicts[id] is :faulty and @has_reached_threshold(id, statuses[id].penalty)
    )
    first = due.max_by(id => (statuses[id].penalty, id)) else return
    latest = histories[first].size - 1
    histories[first][latest].was_removed = true
  }
}

pub fn Model.verdicts(self, round: Int, receiver: Int, histories: [List<Entry>]) -> List<Verdict> {
  ids = List.filled_by(@size, id => id)
  arrived = ids.filter(id => not @is_lost(round, @size + id + 1, receiver))
  members = arrived.filter(id => not @status(histories[id]).is_out)
  voters = if members.size >= 3 { members } else { arrived }
  ids.map(subject => {
    others = voters.filter(voter => voter != subject)
    missed = others.count(voter => @says_missed(round, voter, receiver, subject))
    heard = others.size - missed
    if missed >= 2 and missed > heard { return Verdict.faulty }
    if heard >= 2 and heard > missed { Verdict.clean } else { Verdict.undecided }
  })
}

// What a receiver gets from a sender. The report, if it arrives, has an answer for every node.
data Messages { has_heartbeat: Bool, missed: List<Bool>? }

fn Model.messages(self, round: Int, sender: Int, receiver: Int) -> Messages {
  missed = List.filled_by(@size, subject => @says_missed(round, sender, receiver, subject))
  Messages {
    has_heartbeat: not @is_lost(round, sender + 1, receiver),
    missed: if @is_lost(round, @size + sender + 1, receiver) { none } else { missed },
  }
}

// The fault limit as README.md words it, for a round that begins with these histories.
pub fn Model.keeps_limit(self, round: Int, histories: [List<Entry>]) -> Bool {
  var two_faced = List<Int>(), misleading = List<Int>(), truthful = List<Int>()
  for sender in 0..@size {
    truth = List.filled_by(@size, subject => @is_lost(round, subject + 1, sender))
    faces = List.filled_by(@size, receiver => @messages(round, sender, receiver))
    is_two_faced = Set.of(faces).size > 1
    if is_two_faced { two_faced.push(sender) }
    if is_two_faced or faces.any(face => face.missed is some(told) and told != truth) {
      misleading.push(sender)
    } else if faces.all(face => face.missed is not none) {
      truthful.push(sender)
    }
  }

  if misleading.is_empty() { return true }
  truthful.retain(id => not @status(histories[id]).is_out)
  misleading.retain(id => not @status(histories[id]).is_out)
  two_faced.size <= 1 and truthful.size >= 3 and truthful.size - misleading.size >= 2
}

fn some_nodes(edit rng: random.Rng, size: Size) -> List<Int> {
  List.filled_by(rng.below(size), _ => rng.below(size))
}

// A burst that begins in this round. Either end may be any slot, or a whole round.
fn random_burst(edit rng: random.Rng, size: Size, round: Int) -> Burst {
  first_slot = rng.between(1, 2 * size)
  last_round = round + rng.below(3)
  last_slot = rng.between(if last_round == round { first_slot } else { 1 }, 2 * size)
  Burst {
    first: BusTime { round, slot: if rng.chance(0.1) { none } else { first_slot } },
    last: BusTime { round: last_round, slot: if rng.chance(0.1) { none } else { last_slot } },
  }
}

pub fn random_model(seed: Int) -> Model {
  var rng = random.new(seed)
  size = rng.between(3, 7)
  rounds = 30
  policy = Policy {
    remove_at: rng.between(2, 4),
    clear_after: rng.between(1, 4),
    probation: rng.between(1, 5),
  }

  bursts = List.filled_by(rng.below(4), _ => random_burst(edit rng, size, rng.between(1, rounds)))
  faults = List.filled_by(rng.below(7), _ => {
    first_round = rng.between(1, rounds)
    Fault {
      node: rng.below(size),
      symptom: if rng.chance(0.6) { :silent } else { :accuses(some_nodes(edit rng, size)) },
      first_round,
      last_round: if rng.chance(0.1) { none } else { first_round + rng.below(15) },
      period: rng.between(1, 2),
      receivers: if rng.chance(0.5) { none } else { some_nodes(edit rng, size) },
    }
  })

  Model { size, rounds, policy, bursts, faults }
}

// The same run with a floor, and with more bursts among the heartbeats, so that it's often reached.
pub fn random_model_with_floor(seed: Int) -> Model {
  var model = random_model(seed), rng = random.new(~seed)
  model.has_floor = true
  model.policy.keep = rng.between(0, model.size)
  for _ in 0..rng.below(12) {
    round = rng.between(1, model.rounds)
    first = rng.between(1, model.size)
    model.bursts.push(Burst {
      first: BusTime { round, slot: first },
      last: BusTime { round, slot: rng.between(first, model.size) },
    })
  }

  // A few two-faced nodes at the start split the scores in some runs.
  for _ in 0..rng.below(4) {
    model.faults.push(Fault {
      node: rng.below(model.size),
      symptom: :silent,
      first_round: 1,
      last_round: rng.between(1, 5),
      period: 1,
      receivers: some_nodes(edit rng, model.size),
    })
  }

  model
}

// Either kind of run, with some critical nodes.
pub fn random_model_with_critical(seed: Int) -> Model {
  var rng = random.new(seed ^ 1)
  var model = if rng.chance(0.7) { random_model_with_floor(seed) } else { random_model(seed) }
  model.policy.remove_at = rng.between(3, 7)
  model.policy.critical.add(rng.below(model.size))
  for id in some_nodes(edit rng, model.size) { model.policy.critical.add(id) }
  model
}

test "the fault limit, and every node's verdicts and scores, match the model's" (seed: Int) {
  expect_to_match(random_model(seed))
}

test "they match it with a floor too" (seed: Int) { expect_to_match(random_model_with_floor(seed)) }

test "they match it with critical nodes too" (seed: Int) {
  expect_to_match(random_model_with_critical(seed))
}

fn expect_to_match(model: Model) {
  var cluster = Cluster(model.size, model.policy)
  var histories = List.filled(model.size, List.filled(model.size, List<Entry>()))
  for round in 1..=model.rounds {
    bus = bus_in_round(round, model.size, model.bursts, model.faults)
    expect is_within_limit(bus, cluster.nodes[0].scores) == model.keeps_limit(round, histories[0])

    verdicts = cluster.run_round(bus)
    for id, node in cluster.nodes {
      expect verdicts[id] == model.verdicts(round, id, histories[id])
      model.record(edit histories[id], verdicts[id])
      for subject, score in node.scores {
        status = model.status(histories[id][subject])
        expect score.is_member() == not status.is_out
        if score.is_member() { expect score.penalty() == status.penalty }
      }
    }
  }
}
