// Compares long random runs, within the fault limit and beyond it, with a plain model of README.md.
// The model has no bus and no running scores, and shares only data types with the program.
import random
import ./cluster { Cluster }
import ./faults { Burst, BusTime, Fault, bus_in_round }
import ./limit { is_within_limit }
import ./score { Policy, Verdict }

pub data Model { size: Size, rounds: Int, policy: Policy, bursts: List<Burst>, faults: List<Fault> }

fn Model.faults_on(self, round: Int, sender: Int, receiver: Int) -> List<Fault> {
  @faults.filter(fault => {
    var next: Int = fault.first_round
    while next < round { next += fault.period }
    is_seen = if fault.receivers is some(chosen) { chosen.has(receiver) } else { true }
    fault.node == sender and next == round and round <= (fault.last_round else round) and is_seen
  })
}

fn Model.is_lost(self, round: Int, slot: Int, receiver: Int) -> Bool {
  is_jammed = @bursts.any(burst => {
    first = burst.first.round * 100 + (burst.first.slot else 0)
    last = burst.last.round * 100 + (burst.last.slot else 99)
    first <= round * 100 + slot <= last
  })

  is_jammed
    or @faults_on(round, (slot - 1) % @size, receiver).any(fault => fault.symptom is :silent)
}

fn Model.says_missed(self, round: Int, voter: Int, receiver: Int, subject: Int) -> Bool {
  lies = @faults_on(round, voter, receiver)
  if lies.is_empty() { return @is_lost(round, subject + 1, voter) }
  lies.any(lie => lie.symptom is :accuses(victims) and victims.has(subject))
}

// The penalty after these verdicts. From `remove_at` up, the node is out.
pub fn Model.penalty(self, history: [Verdict]) -> Int {
  var penalty = 0
  for at, verdict in history {
    if verdict is :faulty { penalty += 1 }
    needed = if penalty >= @policy.remove_at { @policy.probation } else { @policy.clear_after }
    if @clean_rounds(history[..at + 1], penalty) == needed { penalty = 0 }
  }

  penalty
}

// The clean verdicts that count for a node with this penalty: a member's since its latest faulty
// one, and a removed node's in a row.
pub fn Model.clean_rounds(self, history: [Verdict], penalty: Int) -> Int {
  is_out = penalty >= @policy.remove_at
  restart = history.find_last_where(past => past is :faulty or is_out and past is :undecided)
  history[(restart else 0)..].count(past => past is :clean)
}

pub fn Model.verdicts(
  self,
  round: Int,
  receiver: Int,
  histories: [List<Verdict>],
) -> List<Verdict> {
  ids = List.filled_by(@size, id => id)
  arrived = ids.filter(id => not @is_lost(round, @size + id + 1, receiver))
  members = arrived.filter(id => @penalty(histories[id]) < @policy.remove_at)
  voters = if members.size >= 3 { members } else { arrived }
  ids.map(subject => {
    others = voters.filter(voter => voter != subject)
    missed = others.count(voter => @says_missed(round, voter, receiver, subject))
    heard = others.size - missed
    if missed >= 2 and missed > heard { return Verdict.faulty }
    if heard >= 2 and heard > missed { Verdict.clean } else { Verdict.undecided }
  })
}

// What a receiver gets from a sender. The report, if it arrives, has an answer for every node.
data Messages { has_heartbeat: Bool, missed: List<Bool>? }

fn Model.messages(self, round: Int, sender: Int, receiver: Int) -> Messages {
  missed = List.filled_by(@size, subject => @says_missed(round, sender, receiver, subject))
  Messages {
    has_heartbeat: not @is_lost(round, sender + 1, receiver),
    missed: if @is_lost(round, @size + sender + 1, receiver) { none } else { missed },
  }
}

// The fault limit as README.md words it, for a round that begins with these histories.
pub fn Model.keeps_limit(self, round: Int, histories: [List<Verdict>]) -> Bool {
  var two_faced = List<Int>(), misleading = List<Int>(), truthful = List<Int>()
  for sender in 0..@size {
    truth = List.filled_by(@size, subject => @is_lost(round, subject + 1, sender))
    faces = List.filled_by(@size, receiver => @messages(round, sender, receiver))
    is_two_faced = Set.of(faces).size > 1
    if is_two_faced { two_faced.push(sender) }
    if is_two_faced or faces.any(face => face.missed is some(told) and told != truth) {
      misleading.push(sender)
    } else if faces.all(face => face.missed is not none) {
      truthful.push(sender)
    }
  }

  if misleading.is_empty() { return true }
  truthful.retain(id => @penalty(histories[id]) < @policy.remove_at)
  misleading.retain(id => @penalty(histories[id]) < @policy.remove_at)
  two_faced.size <= 1 and truthful.size >= 3 and truthful.size - misleading.size >= 2
}

fn some_nodes(edit rng: random.Rng, size: Size) -> List<Int> {
  List.filled_by(rng.below(size), _ => rng.below(size))
}

// A burst that begins in this round. Either end may be any slot, or a whole round.
fn random_burst(edit rng: random.Rng, size: Size, round: Int) -> Burst {
  first_slot = rng.between(1, 2 * size)
  last_round = round + rng.below(3)
  last_slot = rng.between(if last_round == round { first_slot } else { 1 }, 2 * size)
  Burst {
    first: BusTime { round, slot: if rng.chance(0.1) { none } else { first_slot } },
    last: BusTime { round: last_round, slot: if rng.chance(0.1) { none } else { last_slot } },
  }
}

pub fn random_model(seed: Int) -> Model {
  var rng = random.new(seed)
  size = rng.between(3, 7)
  rounds = 30
  policy = Policy {
    remove_at: rng.between(2, 4),
    clear_after: rng.between(1, 4),
    probation: rng.between(1, 5),
  }

  bursts = List.filled_by(rng.below(4), _ => random_burst(edit rng, size, rng.between(1, rounds)))
  faults = List.filled_by(rng.below(7), _ => {
    first_round = rng.between(1, rounds)
    Fault {
      node: rng.below(size),
      symptom: if rng.chance(0.6) { :silent } else { :accuses(some_nodes(edit rng, size)) },
      first_round,
      last_round: if rng.chance(0.1) { none } else { first_round + rng.below(15) },
      period: rng.between(1, 2),
      receivers: if rng.chance(0.5) { none } else { some_nodes(edit rng, size) },
    }
  })

  Model { size, rounds, policy, bursts, faults }
}

test "the fault limit, and every node's verdicts and scores, match the model's" (seed: Int) {
  model = random_model(seed)
  var cluster = Cluster(model.size, model.policy)
  var histories = List.filled(model.size, List.filled(model.size, List<Verdict>()))
  for round in 1..=model.rounds {
    bus = bus_in_round(round, model.size, model.bursts, model.faults)
    expect is_within_limit(bus, cluster.nodes[0].scores) == model.keeps_limit(round, histories[0])

    verdicts = cluster.run_round(bus)
    for id, node in cluster.nodes {
      expect verdicts[id] == model.verdicts(round, id, histories[id])
      for subject, score in node.scores {
        histories[id][subject].push(verdicts[id][subject])
        penalty = model.penalty(histories[id][subject])
        expect score.is_member() == (penalty < model.policy.remove_at)
        if score.is_member() { expect score.penalty() == penalty }
      }
    }
  }
}
