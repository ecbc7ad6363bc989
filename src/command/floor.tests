// The floor that --keep puts under the membership: who is held, who goes first, and the closing
// counts.
import server/scenarios
import ../main { output_of }

test "bursts that would remove every node leave three, who recover" with scenarios {
  output = """
    round  node 1   node 2   node 3   node 4   node 5
        1  0        0        0        0        0
        2  1 x      1 x      1 x      1 x      1 x
        3  1 1/4    1 1/4    1 1/4    1 1/4    1 1/4
        4  2 x      2 x      2 x      2 x      2 x
        5  2 1/4    2 1/4    2 1/4    2 1/4    2 1/4
        6  3 x      3 x      3 x      out x    out x    node 1 held; node 2 held; node 3 held; node 4 removed; node 5 removed
        7  3 1/4    3 1/4    3 1/4    out 1/5  out 1/5
        8  3 2/4    3 2/4    3 2/4    out 2/5  out 2/5
        9  3 3/4    3 3/4    3 3/4    out 3/5  out 3/5
       10  0        0        0        out 4/5  out 4/5  node 1 cleared; node 2 cleared; node 3 cleared
       11  0        0        0        0        0        node 4 readmitted; node 5 readmitted
       12  0        0        0        0        0

    Every round was within the fault limit.
    All nodes held identical scores throughout.
    Fewest members: 3, first in round 6.
    Node 1: rounds out 0, rounds held 4.
    Node 2: rounds out 0, rounds held 4.
    Node 3: rounds out 0, rounds held 4.
    Node 4: rounds out 5, rounds held 0.
    Node 5: rounds out 5, rounds held 0.
    """
  arguments = "--rounds 12 --keep 3 --burst 2.1-2.5 --burst 4.1-4.5 --burst 6.1-6.5"
  expect output_of(arguments) == output
}

test "--keep 0 holds nobody, but prints what the run cost" with scenarios {
  output = """
    round  node 1   node 2   node 3   node 4   node 5
        1  0        0        0        0        0
        2  1 x      1 x      1 x      1 x      1 x
        3  1 1/4    1 1/4    1 1/4    1 1/4    1 1/4
        4  2 x      2 x      2 x      2 x      2 x
        5  2 1/4    2 1/4    2 1/4    2 1/4    2 1/4
        6  out x    out x    out x    out x    out x    node 1 removed; node 2 removed; node 3 removed; node 4 removed; node 5 removed
        7  out 1/5  out 1/5  out 1/5  out 1/5  out 1/5
        8  out 2/5  out 2/5  out 2/5  out 2/5  out 2/5

    Every round was within the fault limit.
    All nodes held identical scores throughout.
    Fewest members: 0, first in round 6.
    Node 1: rounds out 3, rounds held 0.
    Node 2: rounds out 3, rounds held 0.
    Node 3: rounds out 3, rounds held 0.
    Node 4: rounds out 3, rounds held 0.
    Node 5: rounds out 3, rounds held 0.
    """
  arguments = "--rounds 8 --keep 0 --burst 2.1-2.5 --burst 4.1-4.5 --burst 6.1-6.5"
  expect output_of(arguments) == output
}

test "a readmission makes room in its own round, and the highest penalty goes first"
    with scenarios {
  output = """
    round  node 1   node 2   node 3   node 4   node 5   node 6
        1  0        0        0        0        0        1 x
        2  1 x      0        0        0        0        2 x
        3  2 x      0        0        0        0        out x    node 6 removed
        4  3 x      0        0        0        0        out 1/5  node 1 held
        5  4 x      0        0        1 x      0        out 2/5
        6  5 x      0        0        2 x      0        out 3/5
        7  6 x      0        0        3 x      0        out 4/5  node 4 held
        8  out x    0        0        4 x      0        0        node 1 removed; node 6 readmitted
        9  out x    0        0        5 x      0        0
       10  out x    0        0        6 x      0        0

    Every round was within the fault limit.
    All nodes held identical scores throughout.
    Fewest members: 5, first in round 3.
    Node 1: rounds out 3, rounds held 4.
    Node 4: rounds out 0, rounds held 4.
    Node 6: rounds out 5, rounds held 0.
    """
  arguments = "--nodes 6 --rounds 10 --keep 5 --fault '6 silent until 3'"
    + " --fault '1 silent from 2' --fault '4 silent from 5'"
  expect output_of(arguments) == output
}

test "a higher penalty goes before a critical node's, which is held and then cleared"
    with scenarios {
  output = """
    round  node 1   node 2   node 3   node 4   node 5
        1  1 x      0        0        0        0
        2  2 x      0        0        0        0
        3  3 x      0        0        0        1 x
        4  out x    0        0        0        2 x      node 1 removed; node 5 held
        5  out x    0        0        0        2 1/4
        6  out x    0        0        0        2 2/4
        7  out x    0        0        0        2 3/4
        8  out x    0        0        0        0        node 5 cleared

    Every round was within the fault limit.
    All nodes held identical scores throughout.
    Fewest members: 4, first in round 4.
    Node 1: rounds out 5, rounds held 0.
    Node 5: rounds out 0, rounds held 4.
    """
  arguments = "--rounds 8 --remove-at 4 --keep 4 --critical 5 --fault '1 silent'"
    + " --fault '5 silent from 3 until 4'"
  expect output_of(arguments) == output
}

test "room alone doesn't remove a held node, but its next fault does" with scenarios {
  output = """
    round  node 1   node 2   node 3   node 4   node 5
        1  0        0        0        0        1 x
        2  0        0        0        0        2 x
        3  0        0        0        0        out x    node 5 removed
        4  0        1 x      0        0        out 1/5
        5  0        2 x      0        0        out 2/5
        6  0        3 x      0        0        out 3/5  node 2 held
        7  0        3 1/4    0        0        out 4/5
        8  0        3 2/4    0        0        0        node 5 readmitted
        9  0        3 3/4    0        0        0
       10  0        out x    0        0        0        node 2 removed
       11  0        out 1/5  0        0        0

    Every round was within the fault limit.
    All nodes held identical scores throughout.
    Fewest members: 4, first in round 3.
    Node 2: rounds out 2, rounds held 4.
    Node 5: rounds out 5, rounds held 0.
    """
  arguments = "--rounds 11 --keep 4 --burst 10.2 --fault '5 silent until 3'"
    + " --fault '2 silent from 4 until 6'"
  expect output_of(arguments) == output
}

test "a held node's penalty rises, pauses and clears like any other" with scenarios {
  output = """
    round  node 1   node 2   node 3
        1  0 ?      0 ?      1 x
        2  0 ?      0 ?      2 x
        3  0 ?      0 ?      3 x      node 3 held
        4  0 ?      0 ?      4 x
        5  0 ?      0 ?      5 x
        6  0        0        5 1/4
        7  0 ?      0 ?      5 ?
        8  0        0        5 2/4
        9  0        0        5 3/4
       10  0        0        0        node 3 cleared

    Every round was within the fault limit.
    All nodes held identical scores throughout.
    Fewest members: 3, first in round 1.
    Node 3: rounds out 0, rounds held 7.
    """
  arguments = "--nodes 3 --rounds 10 --keep 3 --burst 7 --fault '3 silent until 5'"
  expect output_of(arguments) == output
}

test "when scores split, each node keeps its own floor, and any view counts" with scenarios {
  output = """
    round  node 1   node 2   node 3   node 4   node 5
        1  0 ?      0 ?      0        0        1 x      as seen by 1,3,4,5
        1  0 ?      0 ?      0 ?      0 ?      0 ?      as seen by 2
        2  0        0        1 x      0        2 x      as seen by 1,3,4,5
        2  0        0        1 x      0        1 x      as seen by 2
        3  0        0        2 x      0        out x    as seen by 1,3,4,5; node 5 removed
        3  0        0        2 x      0        2 x      as seen by 2
        4  0        0        3 x      0        out x    as seen by 1,3,4,5; node 3 held
        4  0        0        3 x      0        out x    as seen by 2; node 3 held; node 5 removed
        5  0        0        4 x      0        out x

    The fault limit was first exceeded in round 1.
    The nodes' scores first differed in round 1.
    Fewest members: 4, first in round 3.
    Node 3: rounds out 0, rounds held 2.
    Node 5: rounds out 3, rounds held 0.
    """
  arguments = "--rounds 5 --keep 4 --burst 1.8-1.9 --fault '5 silent'"
    + " --fault '1 silent until 1 to 2' --fault '3 silent from 2'"
  expect output_of(arguments, exit_code: 1) == output
}
