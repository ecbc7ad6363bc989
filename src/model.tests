// Compares long random runs, within the fault limit and beyond it, with a plain model of README.md
// and NOTES.md. It has no bus and no running scores, and shares only data types with the program.
import ./cluster { Cluster }
import ./faults { Burst, Fault, bus_in_round }
import ./draws { RunKind, random_model }
import ./limit { is_within_limit }
import ./policy { Policy }
import ./score { Verdict }

pub data Model {
  size: Size,
  rounds: Int,
  policy: Policy,
  bursts: List<Burst>,
  faults: List<Fault>,
  has_floor: Bool = false,
}

fn Model.faults_on(self, round: Int, sender: Int, receiver: Int) -> List<Fault> {
  @faults.filter(fault => {
    var next: Int = fault.first_round
    while next < round { next += fault.period }
    is_seen = if fault.receivers is some(chosen) { chosen.has(receiver) } else { true }
    fault.node == sender and next == round and round <= (fault.last_round else round) and is_seen
  })
}

fn Model.is_lost(self, round: Int, slot: Int, receiver: Int) -> Bool {
  is_jammed = @bursts.any(burst => {
    first = burst.first.round * 100 + (burst.first.slot else 0)
    last = burst.last.round * 100 + (burst.last.slot else 99)
    first <= round * 100 + slot <= last
  })

  is_jammed
    or @faults_on(round, (slot - 1) % @size, receiver).any(fault => fault.symptom is :silent)
}

fn Model.says_missed(self, round: Int, voter: Int, receiver: Int, subject: Int) -> Bool {
  lies = @faults_on(round, voter, receiver)
  if lies.is_empty() { return @is_lost(round, subject + 1, voter) }
  lies.any(lie => lie.symptom is :accuses(victims) and victims.has(subject))
}

// What one round brought a node.
pub data Entry { verdict: Verdict, was_removed: Bool = false }

pub data Status { penalty: Int = 0, is_out: Bool = false }

pub fn Model.status(self, history: [Entry]) -> Status {
  var status = Status {}
  for at, entry in history {
    if entry.verdict is :faulty { status.penalty += 1 }
    if entry.was_removed { status.is_out = true }
    needed = if status.is_out { @policy.probation } else { @policy.clear_after }
    if clean_rounds(history[..at + 1], status.is_out) == needed { status = Status {} }
  }

  status
}

// The clean verdicts that count: a member's since its latest faulty one, and a removed node's in a
// row.
pub fn clean_rounds(history: [Entry], is_out: Bool) -> Int {
  restart = history.find_last_where(past => {
    past.verdict is :faulty or is_out and past.verdict is :undecided
  })

  history[(restart else 0)..].count(past => past.verdict is :clean)
}

pub fn Model.has_reached_threshold(self, id: Int, penalty: Int) -> Bool {
  if @policy.critical.has(id) {
    2 * penalty >= @policy.remove_at
  } else {
    penalty >= @policy.remove_at
  }
}

// Adds a round to one node's histories, and then removes due members one by one.
pub fn Model.record(self, edit histories: List<List<Entry>>, verdicts: [Verdict]) {
  for id, verdict in verdicts { histories[id].push(Entry { verdict }) }
  loop {
    statuses = histories.map(history => @status(history))
    members = List.filled_by(@size, id => id).filter(id => not statuses[id].is_out)
    if members.size <= @policy.keep { return }
    due = members.filter(
      id => verdicts[id] is :faulty and @has_reached_threshold(id, statuses[id].penalty)
    )
    first = due.max_by(id => (statuses[id].penalty, id)) else return
    latest = histories[first].size - 1
    histories[first][latest].was_removed = true
  }
}

pub fn Model.verdicts(self, round: Int, receiver: Int, histories: [List<Entry>]) -> List<Verdict> {
  ids = List.filled_by(@size, id => id)
  arrived = ids.filter(id => not @is_lost(round, @size + id + 1, receiver))
  members = arrived.filter(id => not @status(histories[id]).is_out)
  voters = if members.size >= 3 { members } else { arrived }
  ids.map(subject => {
    others = voters.filter(voter => voter != subject)
    missed = others.count(voter => @says_missed(round, voter, receiver, subject))
    heard = others.size - missed
    if missed >= 2 and missed > heard { return Verdict.faulty }
    if heard >= 2 and heard > missed { Verdict.clean } else { Verdict.undecided }
  })
}

// What a receiver gets from a sender. The report, if it arrives, has an answer for every node.
data Messages { has_heartbeat: Bool, missed: List<Bool>? }

fn Model.messages(self, round: Int, sender: Int, receiver: Int) -> Messages {
  missed = List.filled_by(@size, subject => @says_missed(round, sender, receiver, subject))
  Messages {
    has_heartbeat: not @is_lost(round, sender + 1, receiver),
    missed: if @is_lost(round, @size + sender + 1, receiver) { none } else { missed },
  }
}

// The fault limit as README.md words it, for a round that begins with these histories.
pub fn Model.keeps_limit(self, round: Int, histories: [List<Entry>]) -> Bool {
  var two_faced = List<Int>(), misleading = List<Int>(), truthful = List<Int>()
  for sender in 0..@size {
    truth = List.filled_by(@size, subject => @is_lost(round, subject + 1, sender))
    faces = List.filled_by(@size, receiver => @messages(round, sender, receiver))
    is_two_faced = Set.of(faces).size > 1
    if is_two_faced { two_faced.push(sender) }
    if is_two_faced or faces.any(face => face.missed is some(told) and told != truth) {
      misleading.push(sender)
    } else if faces.all(face => face.missed is not none) {
      truthful.push(sender)
    }
  }

  if misleading.is_empty() { return true }
  truthful.retain(id => not @status(histories[id]).is_out)
  misleading.retain(id => not @status(histories[id]).is_out)
  two_faced.size <= 1 and truthful.size >= 3 and truthful.size - misleading.size >= 2
}

test "the fault limit, and every node's verdicts and scores, match the model's" (seed: Int) {
  model = random_model(seed, each(RunKind.all))
  var cluster = Cluster(model.size, model.policy)
  var histories = List.filled(model.size, List.filled(model.size, List<Entry>()))
  for round in 1..=model.rounds {
    bus = bus_in_round(round, model.size, model.bursts, model.faults)
    expect is_within_limit(bus, cluster.nodes[0].scores) == model.keeps_limit(round, histories[0])

    verdicts = cluster.run_round(bus)
    for id, node in cluster.nodes {
      expect verdicts[id] == model.verdicts(round, id, histories[id])
      model.record(edit histories[id], verdicts[id])
      for subject, score in node.scores {
        status = model.status(histories[id][subject])
        expect score.is_member() == not status.is_out
        if score.is_member() { expect score.penalty() == status.penalty }
      }
    }
  }
}
