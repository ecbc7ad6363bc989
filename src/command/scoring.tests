// Penalties, clean stretches, removal and probation.
import server/scenarios
import ../main { all_well, output_of, rounds_with }

test "a burst is forgiven, and a lasting fault leads to removal and probation" with scenarios {
  chart = """
    round  node 1   node 2   node 3   node 4
        1  0        1 x      0        0
        2  0        1 1/2    0        1 x
        3  0        0        0        out x    node 2 cleared; node 4 removed
        4  0        0        0        out 1/2
        5  0 ?      0 ?      0 ?      out ?
        6  0        0        0        out 1/2
        7  0        0        0        0        node 4 readmitted
    """
  settings = "--nodes 4 --rounds 7 --remove-at 2 --clear-after 2 --probation 2"
  expect output_of("{settings} --burst 1.2 --burst 5 --fault '4 silent from 2 until 3'")
    == chart + all_well
}

test "a clean stretch outlasts any number of undecided rounds, and they don't count"
    with scenarios {
  chart = """
    round  node 1   node 2   node 3   node 4   node 5
        1  0        1 x      0        0        0
        2  0        1 1/4    0        0        0
        3  0        1 2/4    0        0        0
        4  0        1 3/4    0        0        0
        5  0 ?      1 ?      0 ?      0 ?      0 ?
        6  0 ?      1 ?      0 ?      0 ?      0 ?
        7  0 ?      1 ?      0 ?      0 ?      0 ?
        8  0 ?      1 ?      0 ?      0 ?      0 ?
        9  0 ?      1 ?      0 ?      0 ?      0 ?
       10  0        0        0        0        0        node 2 cleared
    """
  expect output_of("--rounds 10 --burst 1.2 --burst 5-9") == chart + all_well
}

test "a tie pauses a clean stretch too" with scenarios {
  chart = """
    round  node 1   node 2   node 3   node 4   node 5
        1  0        1 x      0        0        0
        2  0        1 1/4    0        0        0
        3  0        1 ?      0        0        0
        4  0        1 ?      0        0        0
        5  0        1 2/4    0        0        0
        6  0        1 3/4    0        0        0
        7  0        0        0        0        0        node 2 cleared
    """
  arguments = "--rounds 7 --burst 1.2 --fault '2 silent from 3 until 4 to 1,3'"
  expect output_of(arguments) == chart + all_well
}

test "a fault restarts a clean stretch that was paused" with scenarios {
  chart = """
    round  node 1   node 2   node 3   node 4   node 5
        1  0        1 x      0        0        0
        2  0        1 1/4    0        0        0
        3  0 ?      1 ?      0 ?      0 ?      0 ?
        4  0        1 2/4    0        0        0
        5  0        1 3/4    0        0        0
        6  0        2 x      0        0        0
        7  0 ?      2 ?      0 ?      0 ?      0 ?
        8  0        2 1/4    0        0        0
        9  0        2 2/4    0        0        0
       10  0        2 3/4    0        0        0
       11  0        0        0        0        0        node 2 cleared
    """
  expect output_of("--rounds 11 --burst 1.2 --burst 3 --burst 6.2 --burst 7") == chart + all_well
}

test "an undecided round pauses a member's stretch, but restarts a probation" with scenarios {
  chart = """
    round  node 1   node 2   node 3   node 4   node 5
        1  0        0        0        0        1 x
        2  0        0        0        0        2 x
        3  0        0        0        0        out x    node 5 removed
        4  0        1 x      0        0        out 1/5
        5  0        1 1/4    0        0        out 2/5
        6  0        1 2/4    0        0        out 3/5
        7  0 ?      1 ?      0 ?      0 ?      out ?
        8  0        1 3/4    0        0        out 1/5
        9  0        0        0        0        out 2/5  node 2 cleared
       10  0        0        0        0        out 3/5
       11  0        0        0        0        out 4/5
       12  0        0        0        0        0        node 5 readmitted
    """
  arguments = "--rounds 12 --fault '5 silent until 3' --burst 4.2 --burst 7"
  expect output_of(arguments) == chart + all_well
}

test "a healthy node is cleared after each of three glitches 100 rounds apart" with scenarios {
  company = each("--nodes 3", "--fault '4 silent' --fault '5 silent'")
  bursts = "--burst 2.1 --burst 102.1 --burst 202.1"
  output = output_of("{company} --rounds 300 --fault '3 silent every 4' {bursts}")
  expect output.ends_with(all_well)
  expect rounds_with(output, "node 1 removed") == []
  expect rounds_with(output, "node 1 cleared") == [7, 107, 207]
  expect rounds_with(output, "node 3 removed") == [9]
}

test "among three nodes, a flaky one doesn't make another's glitches add up" with scenarios {
  chart = """
    round  node 1   node 2   node 3
        1  0 ?      0 ?      1 x
        2  1 x      0        1 1/4
        3  1 1/4    0        1 2/4
        4  1 2/4    0        1 3/4
        5  1 ?      0 ?      2 x
        6  1 3/4    0        2 1/4
        7  0        0        2 2/4    node 1 cleared
        8  0        0        2 3/4
        9  0 ?      0 ?      out x    node 3 removed
       10  1 x      0        out 1/5
       11  1 1/4    0        out 2/5
       12  1 2/4    0        out 3/5
       13  1 ?      0 ?      out x
       14  1 3/4    0        out 1/5
       15  0        0        out 2/5  node 1 cleared
       16  0        0        out 3/5
       17  0 ?      0 ?      out x
       18  1 x      0        out 1/5
       19  1 1/4    0        out 2/5
       20  1 2/4    0        out 3/5
       21  1 ?      0 ?      out x
       22  1 3/4    0        out 1/5
       23  0        0        out 2/5  node 1 cleared
       24  0        0        out 3/5
    """
  arguments =
    "--nodes 3 --rounds 24 --fault '3 silent every 4' --burst 2.1 --burst 10.1 --burst 18.1"
  expect output_of(arguments) == chart + all_well
}

test "among five nodes of which two have died, a flaky one doesn't stop a clearing" with scenarios {
  chart = """
    round  node 1   node 2   node 3   node 4   node 5
        1  0 ?      0 ?      1 x      1 x      1 x
        2  1 x      0        1 1/4    2 x      2 x
        3  1 1/4    0        1 2/4    out x    out x    node 4 removed; node 5 removed
        4  1 2/4    0        1 3/4    out x    out x
        5  1 ?      0 ?      2 x      out x    out x
        6  1 3/4    0        2 1/4    out x    out x
        7  0        0        2 2/4    out x    out x    node 1 cleared
        8  0        0        2 3/4    out x    out x
        9  0 ?      0 ?      out x    out x    out x    node 3 removed
       10  0        0        out 1/5  out x    out x
    """
  arguments =
    "--rounds 10 --fault '4 silent' --fault '5 silent' --fault '3 silent every 4' --burst 2.1"
  expect output_of(arguments) == chart + all_well
}

test "README.md's first example prints what it shows" with scenarios {
  chart = """
    round  node 1   node 2   node 3   node 4   node 5
        1  0        0        0        0        0
        2  0        1 x      1 x      0        0
        3  0        1 1/4    1 1/4    0        0
        4  0        1 2/4    1 2/4    0        0
        5  0        1 3/4    1 3/4    0        1 x
        6  0        0        0        0        2 x      node 2 cleared; node 3 cleared
        7  0        0        0        0        out x    node 5 removed
        8  0        0        0        0        out x
        9  0        0        0        0        out 1/5
       10  0        0        0        0        out 2/5
       11  0        0        0        0        out 3/5
       12  0        0        0        0        out 4/5
       13  0        0        0        0        0        node 5 readmitted
    """
  arguments = "--rounds 13 --burst 2.2-2.3 --fault '5 silent from 5 until 8' --fault '4 accuses 1'"
  expect output_of(arguments) == chart + all_well
}
