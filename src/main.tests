// These tests run the real main on a simulated machine.
import server/scenarios { CommandResult, run_command }

fn with_tool(scene: fn()) { scenarios.run(main, autostart: false, scene) }

const all_well =
  "\n\nEvery round was within the fault limit.\nAll nodes held identical scores throughout.\n"

test "a burst is forgiven, and a lasting fault leads to removal and probation" with scenarios {
  chart = """
    round  node 1   node 2   node 3   node 4
        1  0        1 x      0        0
        2  0        1 1/2    0        1 x
        3  0        0        0        out x    node 2 cleared; node 4 removed
        4  0        0        0        out 1/2
        5  0 ?      0 ?      0 ?      out ?
        6  0        0        0        out 1/2
        7  0        0        0        0        node 4 readmitted
    """
  settings = "--nodes 4 --rounds 7 --remove-at 2 --clear-after 2 --probation 2"
  with_tool(() => {
    expect run_command("{settings} --burst 1.2 --burst 5 --fault '4 silent from 2 until 3'")
      == CommandResult { stdout: chart + all_well }
  })
}

test "a false accuser changes nothing" with scenarios {
  with_tool(() => {
    expect run_command("--nodes 4 --fault '4 accuses 1,2,3'") == run_command("--nodes 4")
  })
}

test "a split beyond the fault limit is shown, and exits with 1" with scenarios {
  chart = """
    round  node 1   node 2   node 3   node 4
        1  0        0        0        0
        2  0        0        0        0 ?      as seen by 1
        2  0        0        0 ?      1 x      as seen by 2,3
        2  0        0        0        1 x      as seen by 4
        3  0        0        0        0 ?      as seen by 1
        3  0        0        0 ?      2 x      as seen by 2,3
        3  0        0        0        2 x      as seen by 4

    The fault limit was first exceeded in round 2.
    The nodes' scores first differed in round 2.
    """
  two_faced = "--fault '4 silent from 2 to 2,3' --fault '3 silent to 1'"
  with_tool(() => {
    expect run_command("--nodes 4 --rounds 3 {two_faced}")
      == CommandResult { exit_code: 1, stdout: "{chart}\n" }
  })
}

test "a wrong command line exits with 2, and prints no chart" with scenarios {
  with_tool(() => {
    expect run_command("--fault '6 silent'") == CommandResult {
      exit_code: 2,
      stderr: "voteout: --fault '6 silent': there's no node 6, as the last is 5\n",
    }

    for arguments in [
      "--nodes 2",
      "--nodes 9223372036854775807",
      "--rounds 0",
      "--remove-at 0",
      "--clear-after 0",
      "--probation 0",
      "--burst 1.11",
    ] {
      refusal = run_command(arguments)
      expect refusal.exit_code == 2 and refusal.stdout == ""
      expect refusal.stderr.contains(arguments.cut(' ').0)
    }
  })
}

test "a threshold that would let one burst remove every node is refused" with scenarios {
  with_tool(() => {
    refusal = run_command("--remove-at 1 --burst 2.1-2.5")
    expect refusal.exit_code == 2 and refusal.stdout == ""
    expect refusal.stderr.contains("at least 2")

    lowest = run_command("--remove-at 2 --burst 2.1-2.5")
    expect lowest.stdout.contains("1 x      1 x      1 x      1 x      1 x\n")
    expect lowest.exit_code == 0 and not lowest.stdout.contains("removed")
  })
}

test "a forged report that is true doesn't break the fault limit" with scenarios {
  with_tool(() => {
    expect run_command("--nodes 3 --fault '3 accuses nobody'") == run_command("--nodes 3")
    expect run_command("--nodes 4 --fault '4 silent' --fault '3 accuses 4'")
      == run_command("--nodes 4 --fault '4 silent'")
  })
}
