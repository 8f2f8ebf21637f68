// These tests run the real main on a simulated machine.
import server/scenarios { CommandResult, run_command }

const example: Str = embed "../examples/bungalow.json"

fn with_survey(survey: Str, scene: fn()) {
  scenarios.run(main, autostart: false, files: [("room.json", survey)], scene)
}

test "the best plan is described" with scenarios {
  set_time_limit(120s)
  with_survey(example, () => {
    result = run_command("room.json -n 1")
    expect (result.exit_code, result.stderr) == (0, "")
    expect result.stdout.starts_with("Plan 1: ") and not result.stdout.contains("Plan 2")
    expect result.stdout.contains("Clear for transfer, on the sitter's left")
  })
}

test "bad input is refused with exit code 2, and no plan" with scenarios {
  with_survey(example.replace(`"side": "left", `, ""), () => {
    expect run_command("room.json") == CommandResult {
      exit_code: 2,
      stderr: "bathfit: line 13: toilet.transfer.side: is needed\n",
    }

    expect run_command("x")
      == CommandResult { exit_code: 2, stderr: "bathfit: \"x\": no such file or folder\n" }
    expect run_command("room.json -n 0").exit_code == 2
    expect run_command("").exit_code == 2
    expect run_command("--help").stdout.contains("usage")
  })
}
