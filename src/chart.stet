// The chart that the command prints: a column for each node's score, and a line for each round.
import ./policy { Policy }
import ./score { Score, Verdict }
import ./simulation { PlayedRound }
import ./vote { NodeId }

pub type Chart { node_count: Size, policy: Policy, round_width: Size, cell_width: Size }

// The widths come from the largest values that can occur, so that lines can be printed as they
// come. With a floor, a held member can gain a point in every round.
pub fn Chart.new(node_count: Size, rounds: Int, policy: Policy, has_floor: Bool = false) -> Chart {
  highest_penalty = if has_floor { max(rounds, policy.remove_at) } else { policy.remove_at }
  widest_cells = [
    "node {node_count}",
    "{highest_penalty} {policy.clear_after}/{policy.clear_after}",
    "out {policy.probation}/{policy.probation}",
  ]

  var cell_width = 0
  for cell in widest_cells { cell_width = max(cell_width, cell.size) }
  Chart { node_count, policy, round_width: max("round".size, "{rounds}".size), cell_width }
}

pub fn Chart.heading(self) -> Text {
  @line("round", List.filled_by(@node_count, id => "node {id + 1}"), [])
}

type Event = removed | readmitted | cleared | held

// What a line says of one node. Two entries are equal just if they read the same.
data Entry { score: Score, verdict: Verdict, event: Event? }

// Prints one line if all nodes agree on the round, and otherwise a line for each view of it. A
// thousand views have a million cells, so only one line's text is held at a time.
pub fn Chart.print_round(self, round: PlayedRound, print: fn(Text)) {
  PlayedRound { number, before, now, verdicts } = round
  views = group_by_view(now.size, (viewer, id) => {
    @entry(id, before[viewer].scores[id], now[viewer].scores[id], verdicts[viewer][id])
  })

  for holders in views {
    viewer = holders[0]
    var cells = List<Text>(), notes = List<Text>()
    if views.size > 1 {
      notes.push("as seen by {holders.map(id => "{id + 1}").join(",")}")
    }

    for id, score in now[viewer].scores {
      entry = @entry(id, before[viewer].scores[id], score, verdicts[viewer][id])
      cells.push(@cell(entry.score, entry.verdict))
      if entry.event is some(event) { notes.push("node {id + 1} {event.name}") }
    }

    print(@line("{number}", cells, notes))
  }
}

// Groups the nodes that have the same entry for every node, in order of their numbers. It starts
// with one group. In each column, those who differ from the first of their group form a new one.
fn group_by_view(node_count: Size, entry: fn(NodeId, NodeId) -> Entry) -> List<List<NodeId>> {
  var groups: List<List<NodeId>> = [List.filled_by(node_count, viewer => viewer)]
  for id in 0..node_count {
    var at = 0
    while at < groups.size {
      if groups[at].size > 1 {
        first = entry(groups[at][0], id)
        others = groups[at][1..].filter(viewer => entry(viewer, id) != first)
        if not others.is_empty() {
          groups[at].retain(viewer => entry(viewer, id) == first)
          groups.push(others)
        }
      }

      at += 1
    }
  }

  groups.sort_by_int(group => group[0])
  groups
}

fn Chart.entry(self, id: NodeId, before: Score, now: Score, verdict: Verdict) -> Entry {
  threshold = @policy.threshold(id)
  is_newly_held = now.is_held(threshold) and not before.is_held(threshold)
  Entry {
    // Only a clean verdict shows the clean run.
    score: if verdict is :clean { now } else { without_run(now) },
    verdict,
    event: event(before, now, is_newly_held),
  }
}

fn without_run(score: Score) -> Score {
  match score {
    :clear => :clear
    :penalized(penalty, _) => :penalized(penalty, 0)
    :removed(_) => :removed(0)
  }
}

table event(before: Score, now: Score, is_newly_held: Bool) -> Event? {
  :clear or :penalized(_, _) | :removed(_) | _    => :removed
  :removed(_)                | :clear      | _    => :readmitted
  :penalized(_, _)           | :clear      | _    => :cleared
  _                          | _           | true => :held
  _                          | _           | _    => none
}

fn Chart.cell(self, score: Score, verdict: Verdict) -> Text {
  standing = if score.is_member() { "{score.penalty()}" } else { "out" }
  match (verdict, score) {
    (:faulty, _) => "{standing} x"
    (:undecided, _) => "{standing} ?"
    (:clean, :clear) => standing
    (:clean, :penalized(_, run)) => "{standing} {run}/{@policy.clear_after}"
    (:clean, :removed(run)) => "{standing} {run}/{@policy.probation}"
  }
}

fn Chart.line(self, round: Str, cells: [Text], notes: [Text]) -> Text {
  columns = cells.map(cell => cell.pad_end(@cell_width)).join("  ")
  "{round.pad_start(@round_width)}  {columns}  {notes.join("; ")}".trim_end()
}
