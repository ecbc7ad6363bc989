// Random runs, whose whole output has to match the model's.
import server/scenarios
import ../main { run_voteout }
import ../model { random_model, random_model_with_critical, random_model_with_floor }
import ../transcript { command_line, expected_result }

test "the whole output and the exit code match the model's" (seed: Int) with scenarios {
  model = random_model(seed)
  expect run_voteout(command_line(model)) == expected_result(model)
}

test "they match the model's with --keep too" (seed: Int) with scenarios {
  model = random_model_with_floor(seed)
  expect run_voteout(command_line(model)) == expected_result(model)
}

test "they match the model's with --critical too" (seed: Int) with scenarios {
  model = random_model_with_critical(seed)
  expect run_voteout(command_line(model)) == expected_result(model)
}

// Fixed seeds, so that a quick run of the tests reaches all that a user can be shown.
test "runs that match the model show every event and every ending" with scenarios {
  var output = ""
  for seed in 0..40 {
    model = random_model(seed)
    result = run_voteout(command_line(model))
    expect result == expected_result(model)
    output += result.stdout
  }

  for sign in ["removed", "readmitted", "cleared", "as seen by", "out ?", "out 1/", "2 1/"] {
    expect output.contains(sign)
  }

  expect output.contains("within the fault limit.\nAll nodes held identical")
  expect output.contains("first differed")
  expect output.count("first exceeded") > output.count("first differed")
}

test "runs with --keep that match the model show held nodes, even in split views" with scenarios {
  var output = ""
  for seed in 0..40 {
    model = random_model_with_floor(seed)
    result = run_voteout(command_line(model))
    expect result == expected_result(model)
    output += result.stdout
  }

  lines = output.lines()
  expect lines.any(line => line.contains("held") and line.contains("removed"))
  expect lines.any(line => line.contains("readmitted") and line.contains("removed"))
  expect lines.any(line => line.contains("held") and line.contains("as seen by"))
}
