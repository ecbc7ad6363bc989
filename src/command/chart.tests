// The chart's columns, and its lines for nodes that see a round differently.
import server/scenarios
import ../main { all_well, output_of }

test "--keep widens the columns for a penalty as high as --rounds" with scenarios {
  output = """
    round  node 1    node 2    node 3    node 4
        1  0         0         0         0
        2  1 x       0         0         0
        3  1 1/10    0         0         0
        4  1 2/10    0         0         0
        5  1 3/10    0         0         0
        6  1 4/10    0         0         0
        7  1 5/10    0         0         0
        8  1 6/10    0         0         0
        9  1 7/10    0         0         0
       10  1 8/10    0         0         0

    Every round was within the fault limit.
    All nodes held identical scores throughout.
    Fewest members: 4, first in round 1.
    """
  arguments = "--nodes 4 --rounds 10 --clear-after 10 --keep 3 --burst 2.1"
  expect output_of(arguments) == output
}

test "a split beyond the fault limit is shown, and exits with 1" with scenarios {
  output = """
    round  node 1   node 2   node 3   node 4
        1  0        0        0        0
        2  0        0        0        0 ?      as seen by 1
        2  0        0        0 ?      1 x      as seen by 2,3
        2  0        0        0        1 x      as seen by 4
        3  0        0        0        0 ?      as seen by 1
        3  0        0        0 ?      2 x      as seen by 2,3
        3  0        0        0        2 x      as seen by 4

    The fault limit was first exceeded in round 2.
    The nodes' scores first differed in round 2.
    """
  two_faced = "--fault '4 silent from 2 to 2,3' --fault '3 silent to 1'"
  expect output_of("--nodes 4 --rounds 3 {two_faced}", exit_code: 1) == output
}

test "a split is reported, whichever node's score it's about" with scenarios {
  (subject, witness, other, outsider) = each((1, 2, 3, 4), (2, 3, 4, 1), (3, 4, 1, 2), (4, 1, 2, 3))
  faults = "--fault '{subject} silent to {witness},{other}' --fault '{other} silent to {outsider}'"
  output = output_of("--nodes 4 --rounds 1 {faults}", exit_code: 1)
  expect output.ends_with("first differed in round 1.")
}

test "nodes share a line in a round that hides the clean runs they differ in" with scenarios {
  output = """
    round  node 1   node 2   node 3   node 4   node 5
        1  0        1 x      0        0        0
        2  0        1 1/4    0        0        0        as seen by 1,2,4,5
        2  0        1 ?      0        0        0 ?      as seen by 3
        3  0 ?      1 ?      0 ?      0 ?      0 ?
        4  0        1 2/4    0        0        0        as seen by 1,2,4,5
        4  0        1 1/4    0        0        0        as seen by 3
        5  0        1 3/4    0        0        0        as seen by 1,2,4,5
        5  0        1 2/4    0        0        0        as seen by 3

    The fault limit was first exceeded in round 2.
    The nodes' scores first differed in round 2.
    """
  arguments =
    "--rounds 5 --burst 1.2 --burst 2.8-2.9 --burst 3 --fault '1 silent from 2 until 2 to 3'"
  expect output_of(arguments, exit_code: 1) == output
}

test "a long probation widens the columns" with scenarios {
  chart = """
    round  node 1     node 2     node 3     node 4
        1  0          0          0          1 x
        2  0          0          0          out x      node 4 removed
        3  0          0          0          out 1/10
        4  0          0          0          out 2/10
    """
  arguments = "--nodes 4 --rounds 4 --remove-at 2 --probation 10 --fault '4 silent until 2'"
    + " --fault '3 accuses 4 until 2' --fault '2 accuses nobody from 3'"
  expect output_of(arguments) == chart + all_well
}
