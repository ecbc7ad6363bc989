// These tests run the real main on a simulated machine.
import server/scenarios { CommandResult, run_command }
import ./model { random_model }
import ./transcript { command_line, expected_result }

fn with_tool(scene: fn()) { scenarios.run(main, autostart: false, scene) }

const all_well =
  "\n\nEvery round was within the fault limit.\nAll nodes held identical scores throughout.\n"

test "a burst is forgiven, and a lasting fault leads to removal and probation" with scenarios {
  chart = """
    round  node 1   node 2   node 3   node 4
        1  0        1 x      0        0
        2  0        1 1/2    0        1 x
        3  0        0        0        out x    node 2 cleared; node 4 removed
        4  0        0        0        out 1/2
        5  0 ?      0 ?      0 ?      out ?
        6  0        0        0        out 1/2
        7  0        0        0        0        node 4 readmitted
    """
  settings = "--nodes 4 --rounds 7 --remove-at 2 --clear-after 2 --probation 2"
  with_tool(() => {
    expect run_command("{settings} --burst 1.2 --burst 5 --fault '4 silent from 2 until 3'")
      == CommandResult { stdout: chart + all_well }
  })
}

test "a false accuser changes nothing" with scenarios {
  with_tool(() => {
    expect run_command("--nodes 4 --fault '4 accuses 1,2,3'") == run_command("--nodes 4")
  })
}

test "a split beyond the fault limit is shown, and exits with 1" with scenarios {
  chart = """
    round  node 1   node 2   node 3   node 4
        1  0        0        0        0
        2  0        0        0        0 ?      as seen by 1
        2  0        0        0 ?      1 x      as seen by 2,3
        2  0        0        0        1 x      as seen by 4
        3  0        0        0        0 ?      as seen by 1
        3  0        0        0 ?      2 x      as seen by 2,3
        3  0        0        0        2 x      as seen by 4

    The fault limit was first exceeded in round 2.
    The nodes' scores first differed in round 2.
    """
  two_faced = "--fault '4 silent from 2 to 2,3' --fault '3 silent to 1'"
  with_tool(() => {
    expect run_command("--nodes 4 --rounds 3 {two_faced}")
      == CommandResult { exit_code: 1, stdout: "{chart}\n" }
  })
}

test "a split is reported, whichever node's score it's about" with scenarios {
  (subject, witness, other, outsider) = each((1, 2, 3, 4), (2, 3, 4, 1), (3, 4, 1, 2), (4, 1, 2, 3))
  faults = "--fault '{subject} silent to {witness},{other}' --fault '{other} silent to {outsider}'"
  with_tool(() => {
    result = run_command("--nodes 4 --rounds 1 {faults}")
    expect result.exit_code == 1 and result.stdout.ends_with("first differed in round 1.\n")
  })
}

test "a wrong command line exits with 2, and prints no chart" with scenarios {
  with_tool(() => {
    expect run_command("--fault '6 silent'") == CommandResult {
      exit_code: 2,
      stderr: "voteout: --fault '6 silent': there's no node 6, as the last is 5\n",
    }

    for arguments in [
      "--nodes 2",
      "--nodes 9223372036854775807",
      "--rounds 0",
      "--remove-at 0",
      "--clear-after 0",
      "--probation 0",
      "--burst 1.11",
    ] {
      refusal = run_command(arguments)
      expect refusal.exit_code == 2 and refusal.stdout == ""
      expect refusal.stderr.contains(arguments.cut(' ').0)
    }
  })
}

test "a threshold that would let one burst remove every node is refused" with scenarios {
  with_tool(() => {
    refusal = run_command("--remove-at 1 --burst 2.1-2.5")
    expect refusal.exit_code == 2 and refusal.stdout == ""
    expect refusal.stderr.contains("at least 2")

    lowest = run_command("--remove-at 2 --burst 2.1-2.5")
    expect lowest.stdout.contains("1 x      1 x      1 x      1 x      1 x\n")
    expect lowest.exit_code == 0 and not lowest.stdout.contains("removed")
  })
}

test "a forged report that is true doesn't break the fault limit" with scenarios {
  with_tool(() => {
    expect run_command("--nodes 3 --fault '3 accuses nobody'") == run_command("--nodes 3")
    expect run_command("--nodes 4 --fault '4 silent' --fault '3 accuses 4'")
      == run_command("--nodes 4 --fault '4 silent'")
  })
}

test "the whole output and the exit code match the model's" (seed: Int) with scenarios {
  model = random_model(seed)
  with_tool(() => {
    expect run_command(command_line(model)) == expected_result(model)
  })
}

// Fixed seeds, so that a quick run of the tests reaches all that a user can be shown.
test "runs that match the model show every event and every ending" with scenarios {
  var output = ""
  with_tool(
    () => for seed in 0..40 {
      model = random_model(seed)
      result = run_command(command_line(model))
      expect result == expected_result(model)
      output += result.stdout
    }
  )

  for sign in ["removed", "readmitted", "cleared", "as seen by", "out ?", "out 1/", "2 1/"] {
    expect output.contains(sign)
  }

  expect output.contains("within the fault limit.\nAll nodes held identical")
  expect output.contains("first differed")
  expect output.count("first exceeded") > output.count("first differed")
}

test "the defaults are those in README.md" with scenarios {
  fault = "--fault '5 silent until 8'"
  defaults = "--nodes 5 --rounds 20 --remove-at 3 --clear-after 4 --probation 5"
  with_tool(() => {
    expect run_command("{fault} --burst 9.1") == run_command("{fault} --burst 9.1 {defaults}")
  })
}
