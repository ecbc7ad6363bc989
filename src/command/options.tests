// The help, and what the options mean when they're left out or come in another order.
import server/scenarios
import ../main { output_of }

test "the help gives the most nodes, and says what an undecided round does" with scenarios {
  help = output_of("--help")
  expect help.contains("share the bus (3 to 1000)")
  expect help.contains("clear a penalty; an undecided round pauses the count")
  expect help.contains("readmit a node; an undecided round restarts the count")
}

test "the help gives the forms of a burst" with scenarios {
  forms = "ROUND, ROUND.SLOT, ROUND-ROUND, ROUND-ROUND.SLOT or ROUND.SLOT-ROUND.SLOT"
  expect output_of("--help").contains(forms)
}

test "the help explains --keep" with scenarios {
  help = output_of("--help")
  expect help.contains("--keep K") and help.contains("the fewest members to keep, from 0 to")
  expect help.contains("is held as a member, even if it's dead")
}

test "the help explains --critical" with scenarios {
  help = output_of("--help")
  expect help.contains("--critical NODES") and help.contains("half of --remove-at, rounded up")
}

test "the defaults are those in README.md" with scenarios {
  fault = "--fault '5 silent until 8'"
  defaults = "--nodes 5 --rounds 20 --remove-at 3 --clear-after 4 --probation 5"
  expect output_of("{fault} --burst 9.1") == output_of("{fault} --burst 9.1 {defaults}")
}

test "--keep may be every node, whichever option comes first" with scenarios {
  expect output_of("--keep 7 --nodes 7").contains("Fewest members: 7,")
}
