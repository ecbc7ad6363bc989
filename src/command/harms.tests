// The runs that README.md gives to show what the rules don't protect against.
import server/scenarios
import ../main { all_well, output_of, rounds_with }

test "two accusers beside a burst can remove a critical node whose threshold is 2" with scenarios {
  attack = "--nodes 6 --critical 3 --fault '1 accuses 3' --fault '2 accuses 3' --burst 1.9-2.3"
  expect rounds_with(output_of(attack), "node 3 removed") == [2]
  expect rounds_with(output_of("{attack} --remove-at 5"), "node 3 cleared") == [6]
}

test "two accusers beside a burst can remove any node at --remove-at 2" with scenarios {
  attack = "--nodes 6 --remove-at 2 --fault '1 accuses 3' --fault '2 accuses 3' --burst 1.9-2.3"
  expect rounds_with(output_of(attack), "node 3 removed") == [2]
}

test "interference in every fifth round keeps a healthy node out" with scenarios {
  interference = List.filled_by(20, at => "--burst {5 * (at + 1)}").join(" ")
  output = output_of("--rounds 100 --critical 2 --burst 1.2 --burst 2.2 {interference}")
  expect output.ends_with(all_well)
  expect rounds_with(output, "node 2 removed") == [2]
  expect rounds_with(output, "readmitted") == []
}

test "short bursts can remove every node, and only --keep's closing lines say so" with scenarios {
  bursts = "--burst 1.1-1.5 --burst 2.1-2.5 --burst 3.1-3.5"
  output = output_of(bursts)
  expect output.ends_with(all_well)
  expect rounds_with(output, "out x    out x    out x    out x    out x") == [3]
  expect output_of("{bursts} --keep 0").contains("Fewest members: 0, first in round 3.")
}

test "held liars keep their votes, and count against the fault limit" with scenarios {
  liars = "--rounds 8 --fault '1 silent until 3' --fault '2 silent until 3'"
    + " --fault '1 accuses 3' --fault '2 accuses 3'"
  expect output_of("{liars} --keep 0").contains(all_well)

  held = output_of("{liars} --keep 5")
  expect held.contains("    4  3 1/4    3 1/4    0 ?      0        0\n")
  expect held.contains("The fault limit was first exceeded in round 4.")
}

test "beyond the limit, liars can readmit dead nodes" with scenarios {
  output = """
    round  node 1   node 2   node 3   node 4   node 5
        1  0        0        0        1 x      1 x
        2  0        0        0        2 x      2 x
        3  0        0        0        out x    out x    node 4 removed; node 5 removed
        4  0        0        1 x      out 1/5  out 1/5
        5  0        0        2 x      out 2/5  out 2/5
        6  0        0        out x    out 3/5  out 3/5  node 3 removed
        7  0        0        out x    out 4/5  out 4/5
        8  0        0        out x    0        0        node 4 readmitted; node 5 readmitted

    The fault limit was first exceeded in round 4.
    All nodes held identical scores throughout.
    """
  arguments = "--rounds 8 --fault '4 silent' --fault '5 silent' --fault '1 accuses 3 from 4' "
    + "--fault '2 accuses 3 from 4'"
  expect output_of(arguments) == output
}

test "a deaf node is never removed, and keeps a dead node as a member" with scenarios {
  deafness = [2, 3, 4, 5].map(node => "--fault '{node} silent to 1'").join(" ")
  ending = """
       20  0 ?      0 ?      0 ?      0 ?      0 ?      as seen by 1
       20  0        0        0        0        out x    as seen by 2,3,4,5

    The fault limit was first exceeded in round 1.
    The nodes' scores first differed in round 2.
    """
  output = output_of("--critical 1 {deafness} --fault '5 silent from 2'", exit_code: 1)
  expect output.ends_with(ending)
  expect not output.contains("node 1 removed")
}

test "two removed accusers can remove a healthy node, while a dead one stays" with scenarios {
  output = """
    round  node 1   node 2   node 3   node 4   node 5
        1  1 x      1 x      0        0        0
        2  2 x      2 x      0        0        0
        3  out x    out x    0        0        0        node 1 removed; node 2 removed
        4  out 1/5  out 1/5  1 x      0        0 ?
        5  out 2/5  out 2/5  2 x      0        0 ?
        6  out 3/5  out 3/5  out x    0        0 ?      node 3 removed
        7  out 4/5  out 4/5  out x    0        0 ?

    The fault limit was first exceeded in round 4.
    All nodes held identical scores throughout.
    """
  arguments = "--rounds 7 --fault '1 silent until 3' --fault '2 silent until 3'"
    + " --fault '1 accuses 3' --fault '2 accuses 3' --fault '5 silent from 4'"
  expect output_of(arguments) == output
}

test "two glitches close together remove a critical node" with scenarios {
  expect rounds_with(output_of("--critical 2 --burst 1.2 --burst 5.2"), "node 2 removed") == [5]
}

test "among three nodes, an accuser makes distant glitches add up" with scenarios {
  output = output_of("--nodes 3 --fault '3 accuses 1' --burst 2.1 --burst 10.1 --burst 18.1")
  expect rounds_with(output, "node 1 removed") == [18]
}

test "a silent node gains no point from a tie, or without witnesses" with scenarios {
  output = output_of(
    each(
      "--fault '2 silent to 1,3'",
      "--nodes 3 --critical 2 --fault '1 silent' --fault '2 silent'",
    )
  )

  expect output.ends_with(all_well) and rounds_with(output, " x") == []
}

test "a short burst beside a two-faced node splits the round of a removal" with scenarios {
  arguments = "--fault '5 silent' --fault '1 silent to 2 until 1' --burst 1.8-1.9"
  output = output_of(arguments, exit_code: 1)
  expect output.contains("as seen by 1,3,4,5; node 5 removed")
  expect output.contains("as seen by 2; node 5 removed")
}
