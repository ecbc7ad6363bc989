// Which messages a --burst destroys.
import server/scenarios
import ../main { all_well, output_of }

test "a burst from slot 3 to slot 5 costs nodes 3, 4 and 5 a point each" with scenarios {
  chart = """
    round  node 1   node 2   node 3   node 4   node 5
        1  0        0        0        0        0
        2  0        0        1 x      1 x      1 x
        3  0        0        1 1/4    1 1/4    1 1/4
        4  0        0        1 2/4    1 2/4    1 2/4
        5  0        0        1 3/4    1 3/4    1 3/4
        6  0        0        0        0        0        node 3 cleared; node 4 cleared; node 5 cleared
    """
  expect output_of("--rounds 6 --burst 2.3-2.5") == chart + all_well
}

test "a burst may run on to a slot of a later round, from a slot or a whole round" with scenarios {
  chart = """
    round  node 1   node 2   node 3   node 4   node 5
        1  0        0        0        0        0
        2  0 ?      0 ?      0 ?      0 ?      0 ?
        3  0 ?      0 ?      0 ?      0 ?      0 ?
        4  0 ?      0 ?      0 ?      0 ?      0 ?
        5  0 ?      0 ?      0 ?      0 ?      0 ?
        6  0        0        0        0        0
        7  0 ?      0 ?      0 ?      0 ?      0 ?
        8  1 x      1 x      0        0        0
        9  1 1/4    1 1/4    0        0        0
    """
  expect output_of("--rounds 9 --burst 2.3-5.10 --burst 7-8.2") == chart + all_well
}

test "bursts may come in any order, overlap, repeat or begin after the run" with scenarios {
  chart = """
    round  node 1   node 2   node 3   node 4   node 5
        1  0        0        0        1 x      0
        2  0        0        0        1 1/4    0
        3  0        0        0        1 2/4    0
        4  0 ?      0 ?      0 ?      1 ?      0 ?
        5  0 ?      0 ?      0 ?      1 ?      0 ?
        6  0 ?      0 ?      0 ?      1 ?      0 ?
        7  1 x      1 x      1 x      1 3/4    0
        8  1 1/4    1 1/4    1 1/4    0        0        node 4 cleared
        9  1 2/4    1 2/4    1 2/4    0        0
       10  1 3/4    1 3/4    1 3/4    0        0
       11  0        0        0        0        0        node 1 cleared; node 2 cleared; node 3 cleared
       12  1 x      0        0        0        0
       13  1 1/4    0        0        0        0
       14  1 2/4    0        0        0        0
    """
  arguments = "--rounds 14 --burst 30 --burst 12.1 --burst 5.2 --burst 4-7.3 --burst 1.4 "
    + "--burst 5-6 --burst 12.1"
  expect output_of(arguments) == chart + all_well
}
