// The command line for a model's run, and what README.md says that the command then prints.
import server/scenarios { CommandResult }
import ./faults { BusTime, Fault }
import ./model { Entry, Model, Status, clean_rounds }

fn numbers(ids: [Int]) -> Text { ids.map(id => "{id + 1}").join(",") }

fn time_text(time: BusTime) -> Text {
  if time.slot is some(slot) { "{time.round}.{slot}" } else { "{time.round}" }
}

fn fault_text(fault: Fault) -> Text {
  var text = match fault.symptom {
    :silent => "{fault.node + 1} silent"
    :accuses([]) => "{fault.node + 1} accuses nobody"
    :accuses(victims) => "{fault.node + 1} accuses {numbers(victims)}"
  }

  if fault.first_round > 1 { text += " from {fault.first_round}" }
  if fault.last_round is some(last) { text += " until {last}" }
  if fault.period > 1 { text += " every {fault.period}" }
  if fault.receivers is some(chosen) { text += " to {numbers(chosen)}" }
  text
}

pub fn command_line(model: Model) -> Text {
  var line = "--nodes {model.size} --rounds {model.rounds} --remove-at {model.policy.remove_at}"
  line += " --clear-after {model.policy.clear_after} --probation {model.policy.probation}"
  if model.has_floor { line += " --keep {model.policy.keep}" }
  if not model.policy.critical.is_empty() {
    line += " --critical {numbers(model.policy.critical.list().map(id => Int(id)))}"
  }

  for burst in model.bursts {
    line += " --burst {time_text(burst.first)}-{time_text(burst.last)}"
  }

  // A fault that nobody sees can't be written, and does nothing.
  for fault in model.faults {
    if fault.receivers is not some([]) { line += " --fault '{fault_text(fault)}'" }
  }

  line
}

// A node's score after these verdicts, as the chart has it. A clear node has no run to show.
data Standing { penalty: Text, run: Text? }

fn standing(model: Model, history: [Entry]) -> Standing {
  Status { penalty, is_out } = model.status(history)
  run = clean_rounds(history, is_out)
  if penalty == 0 { return Standing { penalty: "0", run: none } }
  if is_out {
    Standing { penalty: "out", run: "{run}/{model.policy.probation}" }
  } else {
    Standing { penalty: "{penalty}", run: "{run}/{model.policy.clear_after}" }
  }
}

fn is_held(model: Model, id: Int, history: [Entry]) -> Bool {
  status = model.status(history)
  not status.is_out and model.has_reached_threshold(id, status.penalty)
}

// One node's line for the latest round: its cells, and its events.
fn view(model: Model, histories: [List<Entry>]) -> (Text, List<Text>) {
  var cells = "", events = List<Text>()
  for id, history in histories {
    before = standing(model, history[..history.size - 1]).penalty
    now = standing(model, history)
    mark = match history[history.size - 1].verdict {
      :faulty => "x"
      :undecided => "?"
      :clean => now.run else ""
    }

    cells += "{now.penalty} {mark}".pad_end(9)
    if is_held(model, id, history) and not is_held(model, id, history[..history.size - 1]) {
      events.push("node {id + 1} held")
    }

    if now.penalty == before { continue }
    if now.penalty == "out" { events.push("node {id + 1} removed") }
    if before == "out" {
      events.push("node {id + 1} readmitted")
    } else if now.penalty == "0" {
      events.push("node {id + 1} cleared")
    }
  }

  (cells, events)
}

fn round_lines(model: Model, round: Int, histories: [List<List<Entry>>]) -> Text {
  views = histories.map(own => view(model, own))
  var lines = ""
  for id, (cells, events) in views {
    holders = List.filled_by(model.size, other => other).filter(other => views[other] == views[id])
    if holders[0] != id { continue }
    var notes = List<Text>()
    if holders.size < model.size { notes.push("as seen by {numbers(holders)}") }
    notes.extend(events)
    lines += "{"{round}".pad_start(5)}  {cells}{notes.join("; ")}".trim_end() + "\n"
  }

  lines
}

// The lines that --keep adds, from every node's histories at the end of the run.
fn census_lines(model: Model, histories: [List<List<Entry>>]) -> Text {
  rounds = List.filled_by(model.rounds, at => at + 1)
  counts = rounds.flat_map(round => histories.map(own => {
    (own.count(history => not model.status(history[..round]).is_out), round)
  }))

  (fewest, first_round) = counts.sorted()[0]
  var lines = "Fewest members: {fewest}, first in round {first_round}.\n"
  for id in 0..model.size {
    out = rounds.count(round => histories.any(own => model.status(own[id][..round]).is_out))
    held = rounds.count(round => histories.any(own => is_held(model, id, own[id][..round])))
    if out + held > 0 {
      lines += "Node {id + 1}: rounds out {out}, rounds held {held}.\n"
    }
  }

  lines
}

// The columns' width here holds for fewer than ten nodes, thresholds below ten and under 1000
// rounds.
pub fn expected_result(model: Model) -> CommandResult {
  var chart = "round  {List.filled_by(model.size, id => "node {id + 1}").join("   ")}\n"
  var histories = List.filled(model.size, List.filled(model.size, List<Entry>()))
  var beyond_limit = List<Int>(), split = List<Int>()
  for round in 1..=model.rounds {
    if not model.keeps_limit(round, histories[0]) { beyond_limit.push(round) }
    for id in 0..model.size {
      verdicts = model.verdicts(round, id, histories[id])
      model.record(edit histories[id], verdicts)
    }

    chart += round_lines(model, round, histories)
    scores = histories.map(own => own.map(history => standing(model, history)))
    if Set.of(scores).size > 1 { split.push(round) }
  }

  limit_line = match beyond_limit.first() {
    some(round) => "The fault limit was first exceeded in round {round}."
    none => "Every round was within the fault limit."
  }

  scores_line = match split.first() {
    some(round) => "The nodes' scores first differed in round {round}."
    none => "All nodes held identical scores throughout."
  }

  census = if model.has_floor { census_lines(model, histories) } else { "" }
  CommandResult {
    exit_code: if split.is_empty() { 0 } else { 1 },
    stdout: "{chart}\n{limit_line}\n{scores_line}\n{census}",
  }
}
