// The chart that the command prints: a column for each node's score, and a line for each round.
import ./node { Node }
import ./score { Policy, Score, Verdict }

pub type Chart { node_count: Size, policy: Policy, round_width: Size, cell_width: Size }

// The widths come from the largest values that can occur, so that lines can be printed as they
// come. With a floor, a held member can gain a point in every round.
pub fn Chart.new(node_count: Size, rounds: Int, policy: Policy, has_floor: Bool = false) -> Chart {
  highest_penalty = if has_floor { max(rounds, policy.remove_at) } else { policy.remove_at }
  widest_cells = [
    "node {node_count}",
    "{highest_penalty} {policy.clear_after}/{policy.clear_after}",
    "out {policy.probation}/{policy.probation}",
  ]

  var cell_width = 0
  for cell in widest_cells { cell_width = max(cell_width, cell.size) }
  Chart { node_count, policy, round_width: max("round".size, "{rounds}".size), cell_width }
}

pub fn Chart.heading(self) -> Text {
  @line("round", List.filled_by(@node_count, id => "node {id + 1}"), [])
}

// One node's account of a round.
data View { cells: List<Text>, events: List<Text> }

// One line if all nodes agree on the round, and otherwise a line for each view of it.
pub fn Chart.round_lines(
  self,
  round: Int,
  before: [Node],
  now: [Node],
  verdicts: [List<Verdict>],
) -> List<Text> {
  var holders = Map<View, List<Text>>()
  for id, node in now {
    view = @view(before[id].scores, node.scores, verdicts[id])
    holders.get_or_insert(view, []).push("{id + 1}")
  }

  var lines = List<Text>()
  for view, names in holders {
    var notes = copy view.events
    if holders.size > 1 { notes.insert(0, "as seen by {names.join(",")}") }
    lines.push(@line("{round}", view.cells, notes))
  }

  lines
}

fn Chart.view(self, before: [Score], now: [Score], verdicts: [Verdict]) -> View {
  var view = View { cells: [], events: [] }
  for id, score in now {
    view.cells.push(@cell(score, verdicts[id]))
    if event(before[id], score) is some(name) {
      view.events.push("node {id + 1} {name}")
    } else if score.is_held(@policy, id) and not before[id].is_held(@policy, id) {
      view.events.push("node {id + 1} held")
    }
  }

  view
}

table event(before: Score, now: Score) -> Str? {
  :clear or :penalized(_, _) | :removed(_) => "removed"
  :removed(_)                | :clear      => "readmitted"
  :penalized(_, _)           | :clear      => "cleared"
  _                          | _           => none
}

fn Chart.cell(self, score: Score, verdict: Verdict) -> Text {
  standing = if score.is_member() { "{score.penalty()}" } else { "out" }
  match (verdict, score) {
    (:faulty, _) => "{standing} x"
    (:undecided, _) => "{standing} ?"
    (:clean, :clear) => standing
    (:clean, :penalized(_, run)) => "{standing} {run}/{@policy.clear_after}"
    (:clean, :removed(run)) => "{standing} {run}/{@policy.probation}"
  }
}

fn Chart.line(self, round: Str, cells: [Text], notes: [Text]) -> Text {
  columns = cells.map(cell => cell.pad_end(@cell_width)).join("  ")
  "{round.pad_start(@round_width)}  {columns}  {notes.join("; ")}".trim_end()
}
