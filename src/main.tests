// These tests run the real main on a simulated machine.
import server/scenarios { CommandResult, run_command }
import ./model { random_model, random_model_with_critical, random_model_with_floor }
import ./transcript { command_line, expected_result }

fn run_voteout(arguments: Str) -> CommandResult {
  var result = CommandResult {}
  scenarios.run(main, autostart: false, () => { result = run_command(arguments) })
  result
}

// What a run prints, without the last newline. It has to end with this code, and report no error.
fn output_of(arguments: Str, exit_code: Int = 0) -> Text {
  result = run_voteout(arguments)
  expect result.exit_code == exit_code and result.stderr == "" and result.stdout.ends_with("\n")
  result.stdout.trim_suffix("\n")
}

// The message for a command line that has to be refused, with exit code 2 and no chart.
fn refusal_of(arguments: Str) -> Text {
  result = run_voteout(arguments)
  expect result.exit_code == 2 and result.stdout == ""
  result.stderr
}

// What follows the chart of a run that keeps the fault limit.
const all_well =
  "\n\nEvery round was within the fault limit.\nAll nodes held identical scores throughout."

// The heading is line 0, so while the nodes agree, a round's line has its number.
fn rounds_with(chart: Str, event: Str) -> List<Int> {
  lines = chart.lines()
  List.filled_by(lines.size, round => round).filter(round => lines[round].contains(event))
}

test "a burst is forgiven, and a lasting fault leads to removal and probation" with scenarios {
  chart = """
    round  node 1   node 2   node 3   node 4
        1  0        1 x      0        0
        2  0        1 1/2    0        1 x
        3  0        0        0        out x    node 2 cleared; node 4 removed
        4  0        0        0        out 1/2
        5  0 ?      0 ?      0 ?      out ?
        6  0        0        0        out 1/2
        7  0        0        0        0        node 4 readmitted
    """
  settings = "--nodes 4 --rounds 7 --remove-at 2 --clear-after 2 --probation 2"
  expect output_of("{settings} --burst 1.2 --burst 5 --fault '4 silent from 2 until 3'")
    == chart + all_well
}

test "a healthy node is cleared after each of three glitches 100 rounds apart" with scenarios {
  company = each("--nodes 3", "--fault '4 silent' --fault '5 silent'")
  bursts = "--burst 2.1 --burst 102.1 --burst 202.1"
  output = output_of("{company} --rounds 300 --fault '3 silent every 4' {bursts}")
  expect output.ends_with(all_well)
  expect rounds_with(output, "node 1 removed") == []
  expect rounds_with(output, "node 1 cleared") == [7, 107, 207]
  expect rounds_with(output, "node 3 removed") == [9]
}

test "among three nodes, a flaky one doesn't make another's glitches add up" with scenarios {
  chart = """
    round  node 1   node 2   node 3
        1  0 ?      0 ?      1 x
        2  1 x      0        1 1/4
        3  1 1/4    0        1 2/4
        4  1 2/4    0        1 3/4
        5  1 ?      0 ?      2 x
        6  1 3/4    0        2 1/4
        7  0        0        2 2/4    node 1 cleared
        8  0        0        2 3/4
        9  0 ?      0 ?      out x    node 3 removed
       10  1 x      0        out 1/5
       11  1 1/4    0        out 2/5
       12  1 2/4    0        out 3/5
       13  1 ?      0 ?      out x
       14  1 3/4    0        out 1/5
       15  0        0        out 2/5  node 1 cleared
       16  0        0        out 3/5
       17  0 ?      0 ?      out x
       18  1 x      0        out 1/5
       19  1 1/4    0        out 2/5
       20  1 2/4    0        out 3/5
       21  1 ?      0 ?      out x
       22  1 3/4    0        out 1/5
       23  0        0        out 2/5  node 1 cleared
       24  0        0        out 3/5
    """
  arguments =
    "--nodes 3 --rounds 24 --fault '3 silent every 4' --burst 2.1 --burst 10.1 --burst 18.1"
  expect output_of(arguments) == chart + all_well
}

test "among five nodes of which two have died, a flaky one doesn't stop a clearing" with scenarios {
  chart = """
    round  node 1   node 2   node 3   node 4   node 5
        1  0 ?      0 ?      1 x      1 x      1 x
        2  1 x      0        1 1/4    2 x      2 x
        3  1 1/4    0        1 2/4    out x    out x    node 4 removed; node 5 removed
        4  1 2/4    0        1 3/4    out x    out x
        5  1 ?      0 ?      2 x      out x    out x
        6  1 3/4    0        2 1/4    out x    out x
        7  0        0        2 2/4    out x    out x    node 1 cleared
        8  0        0        2 3/4    out x    out x
        9  0 ?      0 ?      out x    out x    out x    node 3 removed
       10  0        0        out 1/5  out x    out x
    """
  arguments =
    "--rounds 10 --fault '4 silent' --fault '5 silent' --fault '3 silent every 4' --burst 2.1"
  expect output_of(arguments) == chart + all_well
}

test "a clean stretch outlasts any number of undecided rounds, and they don't count"
    with scenarios {
  chart = """
    round  node 1   node 2   node 3   node 4   node 5
        1  0        1 x      0        0        0
        2  0        1 1/4    0        0        0
        3  0        1 2/4    0        0        0
        4  0        1 3/4    0        0        0
        5  0 ?      1 ?      0 ?      0 ?      0 ?
        6  0 ?      1 ?      0 ?      0 ?      0 ?
        7  0 ?      1 ?      0 ?      0 ?      0 ?
        8  0 ?      1 ?      0 ?      0 ?      0 ?
        9  0 ?      1 ?      0 ?      0 ?      0 ?
       10  0        0        0        0        0        node 2 cleared
    """
  expect output_of("--rounds 10 --burst 1.2 --burst 5-9") == chart + all_well
}

test "a fault restarts a clean stretch that was paused" with scenarios {
  chart = """
    round  node 1   node 2   node 3   node 4   node 5
        1  0        1 x      0        0        0
        2  0        1 1/4    0        0        0
        3  0 ?      1 ?      0 ?      0 ?      0 ?
        4  0        1 2/4    0        0        0
        5  0        1 3/4    0        0        0
        6  0        2 x      0        0        0
        7  0 ?      2 ?      0 ?      0 ?      0 ?
        8  0        2 1/4    0        0        0
        9  0        2 2/4    0        0        0
       10  0        2 3/4    0        0        0
       11  0        0        0        0        0        node 2 cleared
    """
  expect output_of("--rounds 11 --burst 1.2 --burst 3 --burst 6.2 --burst 7") == chart + all_well
}

test "an undecided round pauses a member's stretch, but restarts a probation" with scenarios {
  chart = """
    round  node 1   node 2   node 3   node 4   node 5
        1  0        0        0        0        1 x
        2  0        0        0        0        2 x
        3  0        0        0        0        out x    node 5 removed
        4  0        1 x      0        0        out 1/5
        5  0        1 1/4    0        0        out 2/5
        6  0        1 2/4    0        0        out 3/5
        7  0 ?      1 ?      0 ?      0 ?      out ?
        8  0        1 3/4    0        0        out 1/5
        9  0        0        0        0        out 2/5  node 2 cleared
       10  0        0        0        0        out 3/5
       11  0        0        0        0        out 4/5
       12  0        0        0        0        0        node 5 readmitted
    """
  arguments = "--rounds 12 --fault '5 silent until 3' --burst 4.2 --burst 7"
  expect output_of(arguments) == chart + all_well
}

test "a tie pauses a clean stretch too" with scenarios {
  chart = """
    round  node 1   node 2   node 3   node 4   node 5
        1  0        1 x      0        0        0
        2  0        1 1/4    0        0        0
        3  0        1 ?      0        0        0
        4  0        1 ?      0        0        0
        5  0        1 2/4    0        0        0
        6  0        1 3/4    0        0        0
        7  0        0        0        0        0        node 2 cleared
    """
  arguments = "--rounds 7 --burst 1.2 --fault '2 silent from 3 until 4 to 1,3'"
  expect output_of(arguments) == chart + all_well
}

test "a false accuser changes nothing" with scenarios {
  expect output_of("--nodes 4 --fault '4 accuses 1,2,3'") == output_of("--nodes 4")
}

test "a split beyond the fault limit is shown, and exits with 1" with scenarios {
  output = """
    round  node 1   node 2   node 3   node 4
        1  0        0        0        0
        2  0        0        0        0 ?      as seen by 1
        2  0        0        0 ?      1 x      as seen by 2,3
        2  0        0        0        1 x      as seen by 4
        3  0        0        0        0 ?      as seen by 1
        3  0        0        0 ?      2 x      as seen by 2,3
        3  0        0        0        2 x      as seen by 4

    The fault limit was first exceeded in round 2.
    The nodes' scores first differed in round 2.
    """
  two_faced = "--fault '4 silent from 2 to 2,3' --fault '3 silent to 1'"
  expect output_of("--nodes 4 --rounds 3 {two_faced}", exit_code: 1) == output
}

test "a split is reported, whichever node's score it's about" with scenarios {
  (subject, witness, other, outsider) = each((1, 2, 3, 4), (2, 3, 4, 1), (3, 4, 1, 2), (4, 1, 2, 3))
  faults = "--fault '{subject} silent to {witness},{other}' --fault '{other} silent to {outsider}'"
  output = output_of("--nodes 4 --rounds 1 {faults}", exit_code: 1)
  expect output.ends_with("first differed in round 1.")
}

test "a wrong command line exits with 2, and prints no chart" with scenarios {
  expect refusal_of("--fault '6 silent'")
    == "voteout: --fault '6 silent': there's no node 6, as the last is 5\n"

  for arguments in [
    "--nodes 2",
    "--nodes 9223372036854775807",
    "--rounds 0",
    "--remove-at 0",
    "--clear-after 0",
    "--probation 0",
    "--burst 1.11",
  ] {
    expect refusal_of(arguments).contains(arguments.cut(' ').0)
  }
}

test "more than a thousand nodes are refused, with the limit" with scenarios {
  nodes = each("1001", "100000", "9223372036854775807", "99999999999999999999")
  refusal = refusal_of("--nodes {nodes} --rounds 1")
  expect refusal.contains("--nodes") and refusal.contains("1000")
}

test "--keep is refused unless it's from 0 to the number of nodes" with scenarios {
  keep = each("5", "1001", "-1", "99999999999999999999", "1.5", "all", "")
  expect refusal_of("--nodes 4 --keep {keep}").contains("--keep")
}

test "--keep may be every node, whichever option comes first" with scenarios {
  expect output_of("--keep 7 --nodes 7").contains("Fewest members: 7,")
}

test "a threshold that would let one burst remove every node is refused" with scenarios {
  expect refusal_of("--remove-at 1 --burst 2.1-2.5").contains("at least 2")

  lowest = output_of("--remove-at 2 --burst 2.1-2.5")
  expect lowest.contains("1 x      1 x      1 x      1 x      1 x\n")
  expect not lowest.contains("removed")
}

test "--critical is refused where it would let one burst remove a healthy node" with scenarios {
  expect refusal_of("--remove-at 2 --critical 2 --burst 2.2")
    .contains("--critical needs a --remove-at of at least 3")

  expect output_of("--remove-at 3 --critical 1,2,3,4,5 --burst 2.1-2.5")
    == output_of("--remove-at 3 --burst 2.1-2.5")
}

test "--critical is refused unless it's a list of nodes that exist" with scenarios {
  nodes =
    each("2,5", "''", "", "0", "-1", "1,", ",", "1,,2", "1-3", "nobody", "99999999999999999999")
  earlier = each("", "--critical 1")
  expect refusal_of("--nodes 4 {earlier} --critical {nodes}").contains("--critical")
}

test "a forged report that is true doesn't break the fault limit" with scenarios {
  expect output_of("--nodes 3 --fault '3 accuses nobody'") == output_of("--nodes 3")
  expect output_of("--nodes 4 --fault '4 silent' --fault '3 accuses 4'")
    == output_of("--nodes 4 --fault '4 silent'")
}

test "the whole output and the exit code match the model's" (seed: Int) with scenarios {
  model = random_model(seed)
  expect run_voteout(command_line(model)) == expected_result(model)
}

test "they match the model's with --keep too" (seed: Int) with scenarios {
  model = random_model_with_floor(seed)
  expect run_voteout(command_line(model)) == expected_result(model)
}

test "they match the model's with --critical too" (seed: Int) with scenarios {
  model = random_model_with_critical(seed)
  expect run_voteout(command_line(model)) == expected_result(model)
}

// Fixed seeds, so that a quick run of the tests reaches all that a user can be shown.
test "runs that match the model show every event and every ending" with scenarios {
  var output = ""
  for seed in 0..40 {
    model = random_model(seed)
    result = run_voteout(command_line(model))
    expect result == expected_result(model)
    output += result.stdout
  }

  for sign in ["removed", "readmitted", "cleared", "as seen by", "out ?", "out 1/", "2 1/"] {
    expect output.contains(sign)
  }

  expect output.contains("within the fault limit.\nAll nodes held identical")
  expect output.contains("first differed")
  expect output.count("first exceeded") > output.count("first differed")
}

test "runs with --keep that match the model show held nodes, even in split views" with scenarios {
  var output = ""
  for seed in 0..40 {
    model = random_model_with_floor(seed)
    result = run_voteout(command_line(model))
    expect result == expected_result(model)
    output += result.stdout
  }

  lines = output.lines()
  expect lines.any(line => line.contains("held") and line.contains("removed"))
  expect lines.any(line => line.contains("readmitted") and line.contains("removed"))
  expect lines.any(line => line.contains("held") and line.contains("as seen by"))
}

test "the help gives the most nodes, and says what an undecided round does" with scenarios {
  help = output_of("--help")
  expect help.contains("share the bus (3 to 1000)")
  expect help.contains("clear a penalty; an undecided round pauses the count")
  expect help.contains("readmit a node; an undecided round restarts the count")
}

test "the help gives the forms of a burst" with scenarios {
  forms = "ROUND, ROUND.SLOT, ROUND-ROUND, ROUND-ROUND.SLOT or ROUND.SLOT-ROUND.SLOT"
  expect output_of("--help").contains(forms)
}

test "the help explains --keep" with scenarios {
  help = output_of("--help")
  expect help.contains("--keep K") and help.contains("the fewest members to keep, from 0 to")
  expect help.contains("is held as a member, even if it's dead")
}

test "the help explains --critical" with scenarios {
  help = output_of("--help")
  expect help.contains("--critical NODES") and help.contains("half of --remove-at, rounded up")
}

test "the defaults are those in README.md" with scenarios {
  fault = "--fault '5 silent until 8'"
  defaults = "--nodes 5 --rounds 20 --remove-at 3 --clear-after 4 --probation 5"
  expect output_of("{fault} --burst 9.1") == output_of("{fault} --burst 9.1 {defaults}")
}

test "bursts that would remove every node leave three, who recover" with scenarios {
  output = """
    round  node 1   node 2   node 3   node 4   node 5
        1  0        0        0        0        0
        2  1 x      1 x      1 x      1 x      1 x
        3  1 1/4    1 1/4    1 1/4    1 1/4    1 1/4
        4  2 x      2 x      2 x      2 x      2 x
        5  2 1/4    2 1/4    2 1/4    2 1/4    2 1/4
        6  3 x      3 x      3 x      out x    out x    node 1 held; node 2 held; node 3 held; node 4 removed; node 5 removed
        7  3 1/4    3 1/4    3 1/4    out 1/5  out 1/5
        8  3 2/4    3 2/4    3 2/4    out 2/5  out 2/5
        9  3 3/4    3 3/4    3 3/4    out 3/5  out 3/5
       10  0        0        0        out 4/5  out 4/5  node 1 cleared; node 2 cleared; node 3 cleared
       11  0        0        0        0        0        node 4 readmitted; node 5 readmitted
       12  0        0        0        0        0

    Every round was within the fault limit.
    All nodes held identical scores throughout.
    Fewest members: 3, first in round 6.
    Node 1: rounds out 0, rounds held 4.
    Node 2: rounds out 0, rounds held 4.
    Node 3: rounds out 0, rounds held 4.
    Node 4: rounds out 5, rounds held 0.
    Node 5: rounds out 5, rounds held 0.
    """
  arguments = "--rounds 12 --keep 3 --burst 2.1-2.5 --burst 4.1-4.5 --burst 6.1-6.5"
  expect output_of(arguments) == output
}

test "--keep 0 holds nobody, but prints what the run cost" with scenarios {
  output = """
    round  node 1   node 2   node 3   node 4   node 5
        1  0        0        0        0        0
        2  1 x      1 x      1 x      1 x      1 x
        3  1 1/4    1 1/4    1 1/4    1 1/4    1 1/4
        4  2 x      2 x      2 x      2 x      2 x
        5  2 1/4    2 1/4    2 1/4    2 1/4    2 1/4
        6  out x    out x    out x    out x    out x    node 1 removed; node 2 removed; node 3 removed; node 4 removed; node 5 removed
        7  out 1/5  out 1/5  out 1/5  out 1/5  out 1/5
        8  out 2/5  out 2/5  out 2/5  out 2/5  out 2/5

    Every round was within the fault limit.
    All nodes held identical scores throughout.
    Fewest members: 0, first in round 6.
    Node 1: rounds out 3, rounds held 0.
    Node 2: rounds out 3, rounds held 0.
    Node 3: rounds out 3, rounds held 0.
    Node 4: rounds out 3, rounds held 0.
    Node 5: rounds out 3, rounds held 0.
    """
  arguments = "--rounds 8 --keep 0 --burst 2.1-2.5 --burst 4.1-4.5 --burst 6.1-6.5"
  expect output_of(arguments) == output
}

test "a readmission makes room in its own round, and the highest penalty goes first"
    with scenarios {
  output = """
    round  node 1   node 2   node 3   node 4   node 5   node 6
        1  0        0        0        0        0        1 x
        2  1 x      0        0        0        0        2 x
        3  2 x      0        0        0        0        out x    node 6 removed
        4  3 x      0        0        0        0        out 1/5  node 1 held
        5  4 x      0        0        1 x      0        out 2/5
        6  5 x      0        0        2 x      0        out 3/5
        7  6 x      0        0        3 x      0        out 4/5  node 4 held
        8  out x    0        0        4 x      0        0        node 1 removed; node 6 readmitted
        9  out x    0        0        5 x      0        0
       10  out x    0        0        6 x      0        0

    Every round was within the fault limit.
    All nodes held identical scores throughout.
    Fewest members: 5, first in round 3.
    Node 1: rounds out 3, rounds held 4.
    Node 4: rounds out 0, rounds held 4.
    Node 6: rounds out 5, rounds held 0.
    """
  arguments = "--nodes 6 --rounds 10 --keep 5 --fault '6 silent until 3'"
    + " --fault '1 silent from 2' --fault '4 silent from 5'"
  expect output_of(arguments) == output
}

test "room alone doesn't remove a held node, but its next fault does" with scenarios {
  output = """
    round  node 1   node 2   node 3   node 4   node 5
        1  0        0        0        0        1 x
        2  0        0        0        0        2 x
        3  0        0        0        0        out x    node 5 removed
        4  0        1 x      0        0        out 1/5
        5  0        2 x      0        0        out 2/5
        6  0        3 x      0        0        out 3/5  node 2 held
        7  0        3 1/4    0        0        out 4/5
        8  0        3 2/4    0        0        0        node 5 readmitted
        9  0        3 3/4    0        0        0
       10  0        out x    0        0        0        node 2 removed
       11  0        out 1/5  0        0        0

    Every round was within the fault limit.
    All nodes held identical scores throughout.
    Fewest members: 4, first in round 3.
    Node 2: rounds out 2, rounds held 4.
    Node 5: rounds out 5, rounds held 0.
    """
  arguments = "--rounds 11 --keep 4 --burst 10.2 --fault '5 silent until 3'"
    + " --fault '2 silent from 4 until 6'"
  expect output_of(arguments) == output
}

test "a held node's penalty rises, pauses and clears like any other" with scenarios {
  output = """
    round  node 1   node 2   node 3
        1  0 ?      0 ?      1 x
        2  0 ?      0 ?      2 x
        3  0 ?      0 ?      3 x      node 3 held
        4  0 ?      0 ?      4 x
        5  0 ?      0 ?      5 x
        6  0        0        5 1/4
        7  0 ?      0 ?      5 ?
        8  0        0        5 2/4
        9  0        0        5 3/4
       10  0        0        0        node 3 cleared

    Every round was within the fault limit.
    All nodes held identical scores throughout.
    Fewest members: 3, first in round 1.
    Node 3: rounds out 0, rounds held 7.
    """
  arguments = "--nodes 3 --rounds 10 --keep 3 --burst 7 --fault '3 silent until 5'"
  expect output_of(arguments) == output
}

test "--keep widens the columns for a penalty as high as --rounds" with scenarios {
  output = """
    round  node 1    node 2    node 3    node 4
        1  0         0         0         0
        2  1 x       0         0         0
        3  1 1/10    0         0         0
        4  1 2/10    0         0         0
        5  1 3/10    0         0         0
        6  1 4/10    0         0         0
        7  1 5/10    0         0         0
        8  1 6/10    0         0         0
        9  1 7/10    0         0         0
       10  1 8/10    0         0         0

    Every round was within the fault limit.
    All nodes held identical scores throughout.
    Fewest members: 4, first in round 1.
    """
  arguments = "--nodes 4 --rounds 10 --clear-after 10 --keep 3 --burst 2.1"
  expect output_of(arguments) == output
}

test "when scores split, each node keeps its own floor, and any view counts" with scenarios {
  output = """
    round  node 1   node 2   node 3   node 4   node 5
        1  0 ?      0 ?      0        0        1 x      as seen by 1,3,4,5
        1  0 ?      0 ?      0 ?      0 ?      0 ?      as seen by 2
        2  0        0        1 x      0        2 x      as seen by 1,3,4,5
        2  0        0        1 x      0        1 x      as seen by 2
        3  0        0        2 x      0        out x    as seen by 1,3,4,5; node 5 removed
        3  0        0        2 x      0        2 x      as seen by 2
        4  0        0        3 x      0        out x    as seen by 1,3,4,5; node 3 held
        4  0        0        3 x      0        out x    as seen by 2; node 3 held; node 5 removed
        5  0        0        4 x      0        out x

    The fault limit was first exceeded in round 1.
    The nodes' scores first differed in round 1.
    Fewest members: 4, first in round 3.
    Node 3: rounds out 0, rounds held 2.
    Node 5: rounds out 3, rounds held 0.
    """
  arguments = "--rounds 5 --keep 4 --burst 1.8-1.9 --fault '5 silent'"
    + " --fault '1 silent until 1 to 2' --fault '3 silent from 2'"
  expect output_of(arguments, exit_code: 1) == output
}

// This is the price that README.md gives.
test "held liars keep their votes, and count against the fault limit" with scenarios {
  liars = "--rounds 8 --fault '1 silent until 3' --fault '2 silent until 3'"
    + " --fault '1 accuses 3' --fault '2 accuses 3'"
  expect output_of("{liars} --keep 0").contains(all_well)

  held = output_of("{liars} --keep 5")
  expect held.contains("    4  3 1/4    3 1/4    0 ?      0        0\n")
  expect held.contains("The fault limit was first exceeded in round 4.")
}

test "a critical node is removed at half the penalty of another" with scenarios {
  output = """
    round  node 1   node 2   node 3   node 4   node 5
        1  0        1 x      0        1 x      0
        2  0        2 x      0        2 x      0
        3  0        out x    0        3 x      0        node 2 removed
        4  0        out x    0        4 x      0
        5  0        out x    0        5 x      0
        6  0        out x    0        out x    0        node 4 removed
        7  0        out x    0        out x    0

    Every round was within the fault limit.
    All nodes held identical scores throughout.
    """
  arguments = "--rounds 7 --remove-at 6 --critical 2 --fault '2 silent' --fault '4 silent'"
  expect output_of(arguments) == output
}

test "a critical node is still critical after its readmission" with scenarios {
  output = """
    round  node 1   node 2   node 3   node 4   node 5
        1  1 x      0        0        0        0
        2  out x    0        0        0        0        node 1 removed
        3  out 1/5  0        0        0        0
        4  out 2/5  0        0        0        0
        5  out 3/5  0        0        0        0
        6  out 4/5  0        0        0        0
        7  0        0        0        0        0        node 1 readmitted
        8  0        0        0        0        0
        9  1 x      0        0        0        0
       10  out x    0        0        0        0        node 1 removed

    Every round was within the fault limit.
    All nodes held identical scores throughout.
    """
  arguments = "--rounds 10 --critical 1 --fault '1 silent until 2' --fault '1 silent from 9'"
  expect output_of(arguments) == output
}

test "lists of critical nodes add up, and an odd --remove-at is rounded up" with scenarios {
  output = """
    round  node 1   node 2   node 3   node 4   node 5
        1  1 x      1 x      1 x      0 ?      0 ?
        2  1 1/4    2 x      2 x      0        0
        3  2 x      3 x      2 1/4    0        0
        4  2 1/4    3 1/4    2 2/4    0        0
        5  out x    3 2/4    2 3/4    0        0        node 1 removed
        6  out 1/5  3 3/4    0        1 x      0        node 3 cleared
        7  out 2/5  0        0        2 x      0        node 2 cleared
        8  out 3/5  0        0        out x    0        node 4 removed

    Every round was within the fault limit.
    All nodes held identical scores throughout.
    """
  arguments = "--rounds 8 --remove-at 5 --critical 1,3 --critical 4,3"
    + " --fault '1 silent until 5 every 2' --fault '2 silent until 3'"
    + " --fault '3 silent until 2' --fault '4 silent from 6'"
  expect output_of(arguments) == output
}

test "a critical node is held from its own threshold on" with scenarios {
  output = """
    round  node 1   node 2   node 3   node 4   node 5
        1  0        0        0        0        1 x
        2  0        0        0        0        2 x
        3  0        0        0        0        3 x
        4  0        0        0        0        4 x
        5  0        1 x      0        0        5 x
        6  0        2 x      0        0        out x    node 5 removed
        7  0        3 x      0        0        out 1/5  node 2 held
        8  0        4 x      0        0        out 2/5
        9  0        5 x      0        0        out 3/5
       10  0        6 x      0        0        out 4/5
       11  0        out x    0        0        0        node 2 removed; node 5 readmitted

    Every round was within the fault limit.
    All nodes held identical scores throughout.
    Fewest members: 4, first in round 6.
    Node 2: rounds out 1, rounds held 4.
    Node 5: rounds out 5, rounds held 0.
    """
  arguments = "--rounds 11 --remove-at 6 --keep 4 --critical 2 --fault '5 silent until 6'"
    + " --fault '2 silent from 5'"
  expect output_of(arguments) == output
}

test "a higher penalty goes before a critical node's, which is held and then cleared"
    with scenarios {
  output = """
    round  node 1   node 2   node 3   node 4   node 5
        1  1 x      0        0        0        0
        2  2 x      0        0        0        0
        3  3 x      0        0        0        1 x
        4  out x    0        0        0        2 x      node 1 removed; node 5 held
        5  out x    0        0        0        2 1/4
        6  out x    0        0        0        2 2/4
        7  out x    0        0        0        2 3/4
        8  out x    0        0        0        0        node 5 cleared

    Every round was within the fault limit.
    All nodes held identical scores throughout.
    Fewest members: 4, first in round 4.
    Node 1: rounds out 5, rounds held 0.
    Node 5: rounds out 0, rounds held 4.
    """
  arguments = "--rounds 8 --remove-at 4 --keep 4 --critical 5 --fault '1 silent'"
    + " --fault '5 silent from 3 until 4'"
  expect output_of(arguments) == output
}

// This is the price that README.md gives.
test "two accusers beside a burst can remove a critical node whose threshold is 2" with scenarios {
  attack = "--nodes 6 --critical 3 --fault '1 accuses 3' --fault '2 accuses 3' --burst 1.9-2.3"
  expect rounds_with(output_of(attack), "node 3 removed") == [2]
  expect rounds_with(output_of("{attack} --remove-at 5"), "node 3 cleared") == [6]
}

test "a burst that starts in a slot and ends without one is refused" with scenarios {
  (others, burst) = each(("", "2.3-5"), ("--rounds 4 --burst 1.2", "2.3-2"))
  expect refusal_of("{others} --burst {burst}")
    == "voteout: --burst '{burst}': the end needs a round and a slot, as the start has a slot\n"
}

test "a burst from slot 3 to slot 5 costs nodes 3, 4 and 5 a point each" with scenarios {
  chart = """
    round  node 1   node 2   node 3   node 4   node 5
        1  0        0        0        0        0
        2  0        0        1 x      1 x      1 x
        3  0        0        1 1/4    1 1/4    1 1/4
        4  0        0        1 2/4    1 2/4    1 2/4
        5  0        0        1 3/4    1 3/4    1 3/4
        6  0        0        0        0        0        node 3 cleared; node 4 cleared; node 5 cleared
    """
  expect output_of("--rounds 6 --burst 2.3-2.5") == chart + all_well
}

test "a burst may run on to a slot of a later round, from a slot or a whole round" with scenarios {
  chart = """
    round  node 1   node 2   node 3   node 4   node 5
        1  0        0        0        0        0
        2  0 ?      0 ?      0 ?      0 ?      0 ?
        3  0 ?      0 ?      0 ?      0 ?      0 ?
        4  0 ?      0 ?      0 ?      0 ?      0 ?
        5  0 ?      0 ?      0 ?      0 ?      0 ?
        6  0        0        0        0        0
        7  0 ?      0 ?      0 ?      0 ?      0 ?
        8  1 x      1 x      0        0        0
        9  1 1/4    1 1/4    0        0        0
    """
  expect output_of("--rounds 9 --burst 2.3-5.10 --burst 7-8.2") == chart + all_well
}

test "bursts may come in any order, overlap, repeat or begin after the run" with scenarios {
  chart = """
    round  node 1   node 2   node 3   node 4   node 5
        1  0        0        0        1 x      0
        2  0        0        0        1 1/4    0
        3  0        0        0        1 2/4    0
        4  0 ?      0 ?      0 ?      1 ?      0 ?
        5  0 ?      0 ?      0 ?      1 ?      0 ?
        6  0 ?      0 ?      0 ?      1 ?      0 ?
        7  1 x      1 x      1 x      1 3/4    0
        8  1 1/4    1 1/4    1 1/4    0        0        node 4 cleared
        9  1 2/4    1 2/4    1 2/4    0        0
       10  1 3/4    1 3/4    1 3/4    0        0
       11  0        0        0        0        0        node 1 cleared; node 2 cleared; node 3 cleared
       12  1 x      0        0        0        0
       13  1 1/4    0        0        0        0
       14  1 2/4    0        0        0        0
    """
  arguments = "--rounds 14 --burst 30 --burst 12.1 --burst 5.2 --burst 4-7.3 --burst 1.4 "
    + "--burst 5-6 --burst 12.1"
  expect output_of(arguments) == chart + all_well
}

test "faults may come in any order, strike now and then or begin after the run" with scenarios {
  chart = """
    round  node 1   node 2   node 3   node 4   node 5
        1  0        0        0        0        0
        2  0        1 x      0        0        0
        3  0        1 1/4    0        0        0
        4  1 x      1 2/4    0        0        0
        5  2 x      1 3/4    0        0        0
        6  2 1/4    0        0        0        0        node 2 cleared
        7  2 2/4    1 x      0        0        0
        8  2 3/4    1 1/4    0        0        0
        9  0        1 2/4    0        0        0        node 1 cleared
       10  0        1 3/4    0        0        0
       11  0        0        1 x      0        0        node 2 cleared
       12  0        1 x      1 1/4    0        0
       13  0        1 1/4    1 2/4    1 x      0
       14  0        1 2/4    1 3/4    2 x      0
    """
  arguments = "--rounds 14 --fault '3 silent from 11 until 11' "
    + "--fault '2 silent from 2 until 12 every 5' --fault '5 silent from 40' "
    + "--fault '1 silent from 4 until 5' --fault '4 silent from 13'"
  expect output_of(arguments) == chart + all_well
}

test "accusations that overlap in time add up" with scenarios {
  output = """
    round  node 1   node 2   node 3   node 4   node 5
        1  0        0        0        1 x      0
        2  0        0        0        2 x      1 x      as seen by 1,2
        2  0        0        0        2 x      0 ?      as seen by 3,4,5
        3  0        0        0        2 ?      2 x      as seen by 1,2
        3  0        0        0        2 ?      0 ?      as seen by 3,4,5
        4  0        0        0        2 1/4    2 1/4    as seen by 1,2
        4  0        0        0        2 1/4    0        as seen by 3,4,5
        5  0        0        0        2 2/4    2 2/4    as seen by 1,2
        5  0        0        0        2 2/4    0        as seen by 3,4,5

    The fault limit was first exceeded in round 1.
    The nodes' scores first differed in round 2.
    """
  arguments = "--rounds 5 --fault '1 accuses 5 from 2 until 3' --fault '1 accuses 4 until 2' "
    + "--fault '2 accuses 4,5 until 4' --fault '3 accuses 4 until 3' "
    + "--fault '3 accuses 5 from 2 until 3 to 1,2'"
  expect output_of(arguments, exit_code: 1) == output
}

test "a deaf node is never removed, and keeps a dead node as a member" with scenarios {
  deafness = [2, 3, 4, 5].map(node => "--fault '{node} silent to 1'").join(" ")
  ending = """
       20  0 ?      0 ?      0 ?      0 ?      0 ?      as seen by 1
       20  0        0        0        0        out x    as seen by 2,3,4,5

    The fault limit was first exceeded in round 1.
    The nodes' scores first differed in round 2.
    """
  output = output_of("--critical 1 {deafness} --fault '5 silent from 2'", exit_code: 1)
  expect output.ends_with(ending)
  expect not output.contains("node 1 removed")
}

test "beyond the limit, liars can readmit dead nodes" with scenarios {
  output = """
    round  node 1   node 2   node 3   node 4   node 5
        1  0        0        0        1 x      1 x
        2  0        0        0        2 x      2 x
        3  0        0        0        out x    out x    node 4 removed; node 5 removed
        4  0        0        1 x      out 1/5  out 1/5
        5  0        0        2 x      out 2/5  out 2/5
        6  0        0        out x    out 3/5  out 3/5  node 3 removed
        7  0        0        out x    out 4/5  out 4/5
        8  0        0        out x    0        0        node 4 readmitted; node 5 readmitted

    The fault limit was first exceeded in round 4.
    All nodes held identical scores throughout.
    """
  arguments = "--rounds 8 --fault '4 silent' --fault '5 silent' --fault '1 accuses 3 from 4' "
    + "--fault '2 accuses 3 from 4'"
  expect output_of(arguments) == output
}

test "interference in every fifth round keeps a healthy node out" with scenarios {
  interference = List.filled_by(20, at => "--burst {5 * (at + 1)}").join(" ")
  output = output_of("--rounds 100 --critical 2 --burst 1.2 --burst 2.2 {interference}")
  expect output.ends_with(all_well)
  expect rounds_with(output, "node 2 removed") == [2]
  expect rounds_with(output, "readmitted") == []
}

test "short bursts can remove every node, and only --keep's closing lines say so" with scenarios {
  bursts = "--burst 1.1-1.5 --burst 2.1-2.5 --burst 3.1-3.5"
  output = output_of(bursts)
  expect output.ends_with(all_well)
  expect rounds_with(output, "out x    out x    out x    out x    out x") == [3]
  expect output_of("{bursts} --keep 0").contains("Fewest members: 0, first in round 3.")
}
