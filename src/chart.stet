// The chart that the command prints: a column for each node's score, and a line for each round.
import ./policy { Policy, RemovalThreshold }
import ./score { Score, Verdict }
import ./simulation { PlayedRound }
import ./vote { NodeId }

pub type Chart { node_count: Size, policy: Policy, round_width: Size, cell_width: Size }

// The widths come from the largest values that can occur, so that lines can be printed as they
// come. With a floor, a held member can gain a point in every round.
pub fn Chart.new(node_count: Size, rounds: Int, policy: Policy, has_floor: Bool = false) -> Chart {
  highest_penalty = if has_floor { max(rounds, policy.remove_at) } else { policy.remove_at }
  widest_cells = [
    "node {node_count}",
    "{highest_penalty} {policy.clear_after}/{policy.clear_after}",
    "out {policy.probation}/{policy.probation}",
  ]

  var cell_width = 0
  for cell in widest_cells { cell_width = max(cell_width, cell.size) }
  Chart { node_count, policy, round_width: max("round".size, "{rounds}".size), cell_width }
}

pub fn Chart.heading(self) -> Text {
  @line("round", List.filled_by(@node_count, id => "node {id + 1}"), [])
}

// What a line says of one node. It holds only what's shown, so two entries are equal just if they
// read the same.
data Entry { cell: Cell, event: Event? }

// A removed node has no penalty to show.
data Cell { penalty: Int?, mark: Mark }

type Mark = blank | faulty | undecided | progress(clean_run: Int, needed: Int)
type Event = removed | readmitted | cleared | held
type Standing = clear | penalized | held | out

// Prints one line if all nodes agree on the round, and otherwise a line for each view of it. A
// thousand views have a million cells, so only one line's text is held at a time.
pub fn Chart.print_round(self, round: PlayedRound, print: fn(Text)) {
  PlayedRound { number, before, now, verdicts } = round
  views = group_by_view(now.size, (viewer, id) => {
    @entry(id, before[viewer].scores[id], now[viewer].scores[id], verdicts[viewer][id])
  })

  for holders in views {
    viewer = holders[0]
    var cells = List<Text>(), notes = List<Text>()
    if views.size > 1 {
      notes.push("as seen by {holders.map(id => "{id + 1}").join(",")}")
    }

    for id, score in now[viewer].scores {
      entry = @entry(id, before[viewer].scores[id], score, verdicts[viewer][id])
      cells.push(entry.cell.text())
      if entry.event is some(event) { notes.push("node {id + 1} {event.name}") }
    }

    print(@line("{number}", cells, notes))
  }
}

// Groups the nodes that have the same entry for every node, in order of their numbers. It starts
// with one group. In each column, those who differ from the first of their group form a new one.
fn group_by_view(node_count: Size, entry: fn(NodeId, NodeId) -> Entry) -> List<List<NodeId>> {
  var groups: List<List<NodeId>> = [List.filled_by(node_count, viewer => viewer)]
  for id in 0..node_count {
    var at = 0
    while at < groups.size {
      if groups[at].size > 1 {
        first = entry(groups[at][0], id)
        others = groups[at][1..].filter(viewer => entry(viewer, id) != first)
        if not others.is_empty() {
          groups[at].retain(viewer => entry(viewer, id) == first)
          groups.push(others)
        }
      }

      at += 1
    }
  }

  groups.sort_by_int(group => group[0])
  groups
}

fn Chart.entry(self, id: NodeId, before: Score, now: Score, verdict: Verdict) -> Entry {
  threshold = @policy.threshold(id)
  Entry {
    cell: @cell(now, verdict),
    event: event(standing(before, threshold), standing(now, threshold)),
  }
}

fn standing(score: Score, threshold: RemovalThreshold) -> Standing {
  match score {
    :clear => :clear
    :penalized(_, _) => if score.is_held(threshold) { :held } else { :penalized }
    :removed(_) => :out
  }
}

table event(before: Standing, now: Standing) -> Event? {
  :clear or :penalized or :held | :out   => :removed
  :out                          | :clear => :readmitted
  :penalized or :held           | :clear => :cleared
  :clear or :penalized          | :held  => :held
  _                             | _      => none
}

fn Chart.cell(self, score: Score, verdict: Verdict) -> Cell {
  Cell {
    penalty: if score.is_member() { score.penalty() } else { none },
    mark: match (verdict, score) {
      (:faulty, _) => :faulty
      (:undecided, _) => :undecided
      (:clean, :clear) => :blank
      (:clean, :penalized(_, run)) => :progress(run, @policy.clear_after)
      (:clean, :removed(run)) => :progress(run, @policy.probation)
    },
  }
}

fn Cell.text(self) -> Text {
  start = if @penalty is some(penalty) { "{penalty}" } else { "out" }
  match @mark {
    :blank => start
    :faulty => "{start} x"
    :undecided => "{start} ?"
    :progress(clean_run, needed) => "{start} {clean_run}/{needed}"
  }
}

fn Chart.line(self, round: Str, cells: [Text], notes: [Text]) -> Text {
  columns = cells.map(cell => cell.pad_end(@cell_width)).join("  ")
  "{round.pad_start(@round_width)}  {columns}  {notes.join("; ")}".trim_end()
}
