// These tests run the real main on a simulated machine.
import server/scenarios { CommandResult, read_file, run_command }
import ./samples { bungalow, cottage }

fn with_survey(survey: Str, scene: fn()) {
  scenarios.run(main, autostart: false, files: [("room.json", survey)], scene)
}

test "the best plan is described" with scenarios {
  set_time_limit(120s)
  with_survey(bungalow, () => {
    result = run_command("room.json -n 1")
    expect (result.exit_code, result.stderr) == (0, "")
    expect result.stdout.starts_with("Plan 1: ") and not result.stdout.contains("Plan 2")
    expect result.stdout.contains("Clear for transfer, on the sitter's left")
  })
}

// Surveys, and all that's printed for each. They show which way ties fall, so they fail if the
// search takes its steps in another order.
const cases = embed "../test/cases/"

fn case_file(name: Str) -> Text {
  (_, bytes) = cases.first_where(((other, _)) => other == name) else panic("there's no {name}")
  bytes.utf8_lossy()
}

test "the bungalow gets three plans, unless fewer are asked for" with scenarios {
  set_time_limit(120s)
  with_survey(bungalow, () => {
    expect run_command("room.json") == CommandResult { stdout: case_file("bungalow.txt") }
  })
}

const readme: Str = embed "../README.md"

fn indented(text: Str) -> Text {
  text.lines().map(line => if line.is_empty() { "" } else { "    {line}" }).join("\n")
}

test "README.md shows what its examples print" with scenarios {
  set_time_limit(120s)
  with_survey(bungalow, () => {
    expect readme.contains(indented(run_command("room.json -n 1").stdout))
  })

  with_survey(cottage, () => {
    (notes, _) = run_command("room.json").stdout.cut_text("\n\n")
    expect readme.contains(indented(notes))
  })
}

test "each saved case gets its saved answer" with scenarios {
  set_time_limit(120s)
  (name, exit_code) = each<(Str, u8)>(
    ("l_shaped", 0),
    ("odd_front", 0),
    ("three_cabinets", 0),
    ("circle_and_rails", 0),
    ("narrow_door", 1),
    ("blocked_door", 1),
    ("deep_shower", 1),
  )

  with_survey(case_file("{name}.json"), () => {
    expect run_command("room.json -n 1")
      == CommandResult { exit_code, stdout: case_file("{name}.txt") }
  })
}

test "bad input is refused with exit code 2, and no plan" with scenarios {
  with_survey(bungalow.replace(`"side": "left", `, ""), () => {
    expect run_command("room.json") == CommandResult {
      exit_code: 2,
      stderr: "bathfit: line 13: toilet.transfer.side: is needed\n",
    }

    expect run_command("x")
      == CommandResult { exit_code: 2, stderr: "bathfit: \"x\": no such file or folder\n" }
    expect run_command("room.json -n 0").exit_code == 2
    expect run_command("").exit_code == 2
    expect run_command("--help").stdout.contains("usage")
  })
}

// The sizes are a tenth of real ones, to keep the search short.
const toy = `{"walls": [[0, 0], [40, 0], [40, 40], [0, 40]],`
  + `"drains": [{"at": [0, 40], "serves": ["toilet", "basin", "shower"]}],`
  + `"door": {"from": [10, 0], "to": [18, 0]}, "chair": {"width": 6, "length": 10, "axle": 3},`
  + `"toilet": {"width": 4, "depth": 7, "front": {"width": 8, "depth": 8},`
  + `"transfer": {"side": "right", "width": 8, "depth": 12}},`
  + `"basin": {"width": 5, "depth": 4, "front": {"width": 8, "depth": 11}},`
  + `"shower": {"width": 9, "depth": 9, "front": {"width": 9, "depth": 9}}}`

test "if nothing fits, the attempt isn't offered as a plan, and the exit code is 1" with scenarios {
  with_survey(toy.replace(`"width": 6`, `"width": 11`), () => {
    result = run_command("room.json")
    expect (result.exit_code, result.stderr) == (1, "")
    expect result.stdout.starts_with("""
      No plan fits. The closest attempt lacks 3 cm.
        The chair's route lacks 3 cm: a chair 8 cm wide would pass, not 11.
      The doorway is only 8 cm wide.

      Closest attempt, drawn with those smaller sizes. DO NOT BUILD IT.
      """)
    expect not result.stdout.contains("Plan 1")
  })
}

test "the picture has each plan, with y running up the page" with scenarios {
  with_survey(toy, () => {
    result = run_command("room.json -n 2 --svg plans.svg")
    expect result == run_command("room.json -n 2")
    picture = read_file("plans.svg") else panic("there's no picture")
    expect picture.count(">toilet</text>") == 2 and picture.count("<path ") == 2

    // The drain is in the top left corner, and the door's hinge is 10 cm along the bottom wall.
    expect picture.contains("<circle cx='30' cy='80' r='7'")
    expect picture.contains("<path d='M 50 160 L 66 160 A 16 16 0 0 0 50 144 Z'")
  })
}

test "the picture can't replace the survey, and a failure to save it is reported" with scenarios {
  with_survey(toy, () => {
    for path in ["room.json", "./room.json"] {
      expect run_command("room.json --svg {path}")
        == CommandResult { exit_code: 2, stderr: "bathfit: --svg would overwrite the survey\n" }
    }

    expect read_file("room.json") == toy
    expect run_command("room.json -n 1 --svg missing/plans.svg").exit_code == 3
  })
}

test "if nothing fits, a slanted wall is pointed out" with scenarios {
  slanted = toy.replace("[40, 40]", "[41, 40]").replace(`"width": 6`, `"width": 11`)
  with_survey(slanted, () => {
    expect run_command("room.json").stdout.contains("Slanted walls take no fixtures.")
  })
}
