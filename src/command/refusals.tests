// Command lines that are refused.
import server/scenarios
import ../main { output_of, refusal_of }

test "a wrong command line exits with 2, and prints no chart" with scenarios {
  expect refusal_of("--fault '6 silent'")
    == "voteout: --fault '6 silent': there's no node 6, as the last is 5\n"

  for arguments in [
    "--nodes 2",
    "--nodes 9223372036854775807",
    "--rounds 0",
    "--remove-at 0",
    "--clear-after 0",
    "--probation 0",
    "--burst 1.11",
  ] {
    expect refusal_of(arguments).contains(arguments.cut(' ').0)
  }
}

test "more than a thousand nodes are refused, with the limit" with scenarios {
  nodes = each("1001", "100000", "9223372036854775807", "99999999999999999999")
  refusal = refusal_of("--nodes {nodes} --rounds 1")
  expect refusal.contains("--nodes") and refusal.contains("1000")
}

test "a wrong --nodes is told what it has to be, even if it's too large to read" with scenarios {
  (nodes, message) = each(
    ("2", ": has to be at least 3"),
    ("1001", ": has to be at most 1000"),
    ("9223372036854775807", ": has to be at most 1000"),
    ("9223372036854775808", " is out of range: it has to be 3 to 1000"),
    ("99999999999999999999", " is out of range: it has to be 3 to 1000"),
    ("-99999999999999999999", " is out of range: it has to be 3 to 1000"),
    ("five", " has to be an integer"),
  )
  option = each("--nodes ", "--nodes=", "--nodes 4 --rounds 1 --nodes ")
  expect refusal_of("{option}{nodes}") == "voteout: --nodes{message} (see --help)\n"
}

test "another option that's too large to read isn't given the limits of --nodes" with scenarios {
  expect refusal_of("--nodes 4 --rounds 99999999999999999999")
    == "voteout: --rounds is out of range (see --help)\n"
}

test "a threshold that would let one burst remove every node is refused" with scenarios {
  expect refusal_of("--remove-at 1 --burst 2.1-2.5").contains("at least 2")

  lowest = output_of("--remove-at 2 --burst 2.1-2.5")
  expect lowest.contains("1 x      1 x      1 x      1 x      1 x\n")
  expect not lowest.contains("removed")
}

test "--critical is refused where it would let one burst remove a healthy node" with scenarios {
  burst = each("", "--burst 2.2")
  expect refusal_of("--remove-at 2 --critical 2 {burst}")
    .contains("--critical needs a --remove-at of at least 3")

  expect output_of("--remove-at 3 --critical 1,2,3,4,5 --burst 2.1-2.5")
    == output_of("--remove-at 3 --burst 2.1-2.5")
}

test "--critical is refused unless it's a list of nodes that exist" with scenarios {
  nodes =
    each("2,5", "''", "", "0", "-1", "1,", ",", "1,,2", "1-3", "nobody", "99999999999999999999")
  earlier = each("", "--critical 1")
  expect refusal_of("--nodes 4 {earlier} --critical {nodes}").contains("--critical")
}

test "--keep is refused unless it's from 0 to the number of nodes" with scenarios {
  keep = each("5", "1001", "-1", "99999999999999999999", "1.5", "all", "")
  expect refusal_of("--nodes 4 --keep {keep}").contains("--keep")
}

test "a burst that starts in a slot and ends without one is refused" with scenarios {
  (others, burst) = each(("", "2.3-5"), ("--rounds 4 --burst 1.2", "2.3-2"))
  expect refusal_of("{others} --burst {burst}")
    == "voteout: --burst '{burst}': the end needs a round and a slot, as the start has a slot\n"
}
