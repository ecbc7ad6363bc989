// The chart that the command prints: a column for each node's score, and a line for each round.
import ./policy { Policy, RemovalThreshold }
import ./score { Score, Verdict }
import ./simulation { PlayedRound, Step }
import ./views { group_by_view }
import ./vote { NodeId }

pub type Chart { node_count: Size, policy: Policy, round_width: Size, cell_width: Size }

// The widths come from the largest values that can occur, so that lines can be printed as they
// come. With a floor, a held member can gain a point in every round.
pub fn Chart.new(node_count: Size, rounds: Int, policy: Policy, has_floor: Bool = false) -> Chart {
  highest_penalty = if has_floor { max(rounds, policy.remove_at) } else { policy.remove_at }
  widest_cells = [
    "node {node_count}",
    "{highest_penalty} {policy.clear_after}/{policy.clear_after}",
    "out {policy.probation}/{policy.probation}",
  ]

  var cell_width = 0
  for cell in widest_cells { cell_width = max(cell_width, cell.size) }
  Chart { node_count, policy, round_width: max("round".size, "{rounds}".size), cell_width }
}

pub fn Chart.heading(self) -> Text {
  @line("round", List.filled_by(@node_count, id => "node {id + 1}"), [])
}

// What a line says of one node. It holds only what's shown, so two entries are equal just if they
// read the same.
data Entry { cell: Cell, event: Event? }

// A removed node has no penalty to show.
data Cell { penalty: Int?, mark: Mark }

type Mark = blank | faulty | undecided | progress(clean_run: Int, needed: Int)
type Event = removed | readmitted | cleared | held
type Standing = clear | penalized | held | out

// Prints one line if all nodes agree on the round, and otherwise a line for each view of it. A
// thousand views have a million cells, so only one line's text is held at a time.
pub fn Chart.print_round(self, round: PlayedRound, print: fn(Text)) {
  views = group_by_view(@node_count, (a, b, subject) => @read_the_same(round, a, b, subject))
  for viewers in views { print(@view_line(round, viewers)) }
}

// The line for these nodes, who share a view of the round.
fn Chart.view_line(self, round: PlayedRound, viewers: [NodeId]) -> Text {
  var cells = List<Text>(), notes = List<Text>()
  if viewers.size < @node_count {
    notes.push("as seen by {viewers.map(id => "{id + 1}").join(",")}")
  }

  cells.reserve(@node_count)
  for subject in 0..@node_count {
    entry = @entry(subject, round.step(viewers[0], subject))
    cells.push(entry.cell.text())
    if entry.event is some(event) { notes.push("node {subject + 1} {event.name}") }
  }

  @line("{round.number}", cells, notes)
}

// Whether two nodes' lines would say the same of the subject. Different steps can read the same,
// but most steps are equal, and then their entries needn't be worked out.
fn Chart.read_the_same(self, round: PlayedRound, a: NodeId, b: NodeId, subject: NodeId) -> Bool {
  (step_a, step_b) = (round.step(a, subject), round.step(b, subject))
  step_a == step_b or @entry(subject, step_a) == @entry(subject, step_b)
}

fn Chart.entry(self, subject: NodeId, step: Step) -> Entry {
  threshold = @policy.threshold(subject)
  Entry {
    cell: @cell(step.now, step.verdict),
    event: event(standing(step.before, threshold), standing(step.now, threshold)),
  }
}

fn standing(score: Score, threshold: RemovalThreshold) -> Standing {
  match score {
    :clear => :clear
    :penalized(_, _) => if score.is_held(threshold) { :held } else { :penalized }
    :removed(_) => :out
  }
}

table event(before: Standing, now: Standing) -> Event? {
  :clear or :penalized or :held | :out   => :removed
  :out                          | :clear => :readmitted
  :penalized or :held           | :clear => :cleared
  :clear or :penalized          | :held  => :held
  _                             | _      => none
}

fn Chart.cell(self, score: Score, verdict: Verdict) -> Cell {
  Cell {
    penalty: if score.is_member() { score.penalty() } else { none },
    mark: match (verdict, score) {
      (:faulty, _) => :faulty
      (:undecided, _) => :undecided
      (:clean, :clear) => :blank
      (:clean, :penalized(_, run)) => :progress(run, @policy.clear_after)
      (:clean, :removed(run)) => :progress(run, @policy.probation)
    },
  }
}

fn Cell.text(self) -> Text {
  var text = if @penalty is some(penalty) { "{penalty}" } else { "out" }
  match @mark {
    :blank => {}
    :faulty => text.add(" x")
    :undecided => text.add(" ?")
    :progress(clean_run, needed) => text.add(" {clean_run}/{needed}")
  }

  text
}

fn Chart.line(self, round: Str, cells: [Text], notes: [Text]) -> Text {
  var line = round.pad_start(@round_width)
  for cell in cells {
    line.add("  ")
    line.add(cell.pad_end(@cell_width))
  }

  if notes.is_empty() { line.trim_end() } else { "{line}  {notes.join("; ")}" }
}
