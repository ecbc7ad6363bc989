// When a --fault strikes, and what its accusations do.
import server/scenarios
import ../main { all_well, output_of }

test "faults may come in any order, strike now and then or begin after the run" with scenarios {
  chart = """
    round  node 1   node 2   node 3   node 4   node 5
        1  0        0        0        0        0
        2  0        1 x      0        0        0
        3  0        1 1/4    0        0        0
        4  1 x      1 2/4    0        0        0
        5  2 x      1 3/4    0        0        0
        6  2 1/4    0        0        0        0        node 2 cleared
        7  2 2/4    1 x      0        0        0
        8  2 3/4    1 1/4    0        0        0
        9  0        1 2/4    0        0        0        node 1 cleared
       10  0        1 3/4    0        0        0
       11  0        0        1 x      0        0        node 2 cleared
       12  0        1 x      1 1/4    0        0
       13  0        1 1/4    1 2/4    1 x      0
       14  0        1 2/4    1 3/4    2 x      0
    """
  arguments = "--rounds 14 --fault '3 silent from 11 until 11' "
    + "--fault '2 silent from 2 until 12 every 5' --fault '5 silent from 40' "
    + "--fault '1 silent from 4 until 5' --fault '4 silent from 13'"
  expect output_of(arguments) == chart + all_well
}

test "a false accuser changes nothing" with scenarios {
  expect output_of("--nodes 4 --fault '4 accuses 1,2,3'") == output_of("--nodes 4")
}

test "a forged report that is true doesn't break the fault limit" with scenarios {
  expect output_of("--nodes 3 --fault '3 accuses nobody'") == output_of("--nodes 3")
  expect output_of("--nodes 4 --fault '4 silent' --fault '3 accuses 4'")
    == output_of("--nodes 4 --fault '4 silent'")
}

test "accusations that overlap in time add up" with scenarios {
  output = """
    round  node 1   node 2   node 3   node 4   node 5
        1  0        0        0        1 x      0
        2  0        0        0        2 x      1 x      as seen by 1,2
        2  0        0        0        2 x      0 ?      as seen by 3,4,5
        3  0        0        0        2 ?      2 x      as seen by 1,2
        3  0        0        0        2 ?      0 ?      as seen by 3,4,5
        4  0        0        0        2 1/4    2 1/4    as seen by 1,2
        4  0        0        0        2 1/4    0        as seen by 3,4,5
        5  0        0        0        2 2/4    2 2/4    as seen by 1,2
        5  0        0        0        2 2/4    0        as seen by 3,4,5

    The fault limit was first exceeded in round 1.
    The nodes' scores first differed in round 2.
    """
  arguments = "--rounds 5 --fault '1 accuses 5 from 2 until 3' --fault '1 accuses 4 until 2' "
    + "--fault '2 accuses 4,5 until 4' --fault '3 accuses 4 until 3' "
    + "--fault '3 accuses 5 from 2 until 3 to 1,2'"
  expect output_of(arguments, exit_code: 1) == output
}

test "a burst or a fault may last to the largest round that can be written" with scenarios {
  chart = """
    round  node 1   node 2   node 3   node 4   node 5
        1  0        0        0        1 x      0
        2  0        1 x      0        1 1/4    0
        3  0        1 1/4    0        1 2/4    0
        4  0        1 2/4    0        2 x      0
        5  0        1 3/4    0        2 1/4    0
        6  0        0        0        2 2/4    0        node 2 cleared
    """
  arguments = "--rounds 6 --burst 6.9-9223372036854775807.1"
    + " --fault '2 silent from 2 until 9223372036854775807 every 9223372036854775807'"
    + " --fault '4 silent until 5 every 3'"
  expect output_of(arguments) == chart + all_well
}
