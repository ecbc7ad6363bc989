// Random runs, whose whole output has to match the model's.
import server/scenarios
import ../draws { RunKind, random_model }
import ../main { run_voteout }
import ../transcript { command_line, expected_result }

// What a random run prints, which has to be what the model says, with the same exit code.
fn matching_output(seed: Int, kind: RunKind) -> Text {
  model = random_model(seed, kind)
  result = run_voteout(command_line(model))
  expect result == expected_result(model)
  result.stdout
}

test "the whole output and the exit code match the model's" (seed: Int) with scenarios {
  _ = matching_output(seed, each(RunKind.all))
}

// The seeds are fixed, so that a quick run of the tests reaches all that a user can be shown.
fn output_for_fixed_seeds(kind: RunKind) -> Text {
  List.filled_by(40, seed => matching_output(seed, kind)).join("")
}

test "runs that match the model show every event and every ending" with scenarios {
  output = output_for_fixed_seeds(:plain)
  for sign in ["removed", "readmitted", "cleared", "as seen by", "out ?", "out 1/", "2 1/"] {
    expect output.contains(sign)
  }

  expect output.contains("within the fault limit.\nAll nodes held identical")
  expect output.contains("first differed")
  expect output.count("first exceeded") > output.count("first differed")
}

test "runs with --keep that match the model show held nodes, even in split views" with scenarios {
  lines = output_for_fixed_seeds(:floor).lines()
  expect lines.any(line => line.contains("held") and line.contains("removed"))
  expect lines.any(line => line.contains("readmitted") and line.contains("removed"))
  expect lines.any(line => line.contains("held") and line.contains("as seen by"))
}
