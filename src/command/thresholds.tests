// The lower threshold that --critical gives a node.
import server/scenarios
import ../main { output_of }

test "a critical node is removed at half the penalty of another" with scenarios {
  output = """
    round  node 1   node 2   node 3   node 4   node 5
        1  0        1 x      0        1 x      0
        2  0        2 x      0        2 x      0
        3  0        out x    0        3 x      0        node 2 removed
        4  0        out x    0        4 x      0
        5  0        out x    0        5 x      0
        6  0        out x    0        out x    0        node 4 removed
        7  0        out x    0        out x    0

    Every round was within the fault limit.
    All nodes held identical scores throughout.
    """
  arguments = "--rounds 7 --remove-at 6 --critical 2 --fault '2 silent' --fault '4 silent'"
  expect output_of(arguments) == output
}

test "lists of critical nodes add up, and an odd --remove-at is rounded up" with scenarios {
  output = """
    round  node 1   node 2   node 3   node 4   node 5
        1  1 x      1 x      1 x      0 ?      0 ?
        2  1 1/4    2 x      2 x      0        0
        3  2 x      3 x      2 1/4    0        0
        4  2 1/4    3 1/4    2 2/4    0        0
        5  out x    3 2/4    2 3/4    0        0        node 1 removed
        6  out 1/5  3 3/4    0        1 x      0        node 3 cleared
        7  out 2/5  0        0        2 x      0        node 2 cleared
        8  out 3/5  0        0        out x    0        node 4 removed

    Every round was within the fault limit.
    All nodes held identical scores throughout.
    """
  arguments = "--rounds 8 --remove-at 5 --critical 1,3 --critical 4,3"
    + " --fault '1 silent until 5 every 2' --fault '2 silent until 3'"
    + " --fault '3 silent until 2' --fault '4 silent from 6'"
  expect output_of(arguments) == output
}

test "a critical node is still critical after its readmission" with scenarios {
  output = """
    round  node 1   node 2   node 3   node 4   node 5
        1  1 x      0        0        0        0
        2  out x    0        0        0        0        node 1 removed
        3  out 1/5  0        0        0        0
        4  out 2/5  0        0        0        0
        5  out 3/5  0        0        0        0
        6  out 4/5  0        0        0        0
        7  0        0        0        0        0        node 1 readmitted
        8  0        0        0        0        0
        9  1 x      0        0        0        0
       10  out x    0        0        0        0        node 1 removed

    Every round was within the fault limit.
    All nodes held identical scores throughout.
    """
  arguments = "--rounds 10 --critical 1 --fault '1 silent until 2' --fault '1 silent from 9'"
  expect output_of(arguments) == output
}

test "a critical node is held from its own threshold on" with scenarios {
  output = """
    round  node 1   node 2   node 3   node 4   node 5
        1  0        0        0        0        1 x
        2  0        0        0        0        2 x
        3  0        0        0        0        3 x
        4  0        0        0        0        4 x
        5  0        1 x      0        0        5 x
        6  0        2 x      0        0        out x    node 5 removed
        7  0        3 x      0        0        out 1/5  node 2 held
        8  0        4 x      0        0        out 2/5
        9  0        5 x      0        0        out 3/5
       10  0        6 x      0        0        out 4/5
       11  0        out x    0        0        0        node 2 removed; node 5 readmitted

    Every round was within the fault limit.
    All nodes held identical scores throughout.
    Fewest members: 4, first in round 6.
    Node 2: rounds out 1, rounds held 4.
    Node 5: rounds out 5, rounds held 0.
    """
  arguments = "--rounds 11 --remove-at 6 --keep 4 --critical 2 --fault '5 silent until 6'"
    + " --fault '2 silent from 5'"
  expect output_of(arguments) == output
}
