// These tests run the real main on a simulated machine.
import server/scenarios { CommandResult, run_command, start_command, write_file }

const fellowships: Str = embed "../examples/fellowships.json"
const researchers: Str = embed "../examples/researchers.json"
const expected_report: Str = embed "../examples/report.txt"

fn with_tool(scene: fn()) {
  scenarios.run(main, autostart: false, files: [("f", fellowships), ("r", researchers)], scene)
}

test "the example gives its report" with scenarios {
  with_tool(() => {
    expect run_command("f r") == CommandResult { stdout: expected_report }
  })
}

test "each researcher gets their own report" with scenarios {
  with_tool(() => {
    other = `{"name": "Omar", "doctorate": "2021-03-01"}`
    write_file("r", "[{other}]")
    alone = run_command("f r").stdout
    expect alone.contains("Last eligible round: 2025-10-15")

    write_file("r", "[{other},{researchers.trim_prefix("[")}")
    expect run_command("f r") == CommandResult { stdout: "{alone}\n{expected_report}" }
  })
}

test "a researcher with no eligible round is told so, and a name can't forge a line"
    with scenarios {
  with_tool(() => {
    write_file("r", `[{"name": "New\nLine", "doctorate": "2030-01-01"}]`)
    lines = run_command("f r").stdout.lines().map(line => "{line}")
    expect lines[0] == "== New\u{fffd}Line: Aurora Fellowship =="
    expect lines[4] == "  2025-10-15           -  -           no, before the doctorate"
    expect lines[9] == "No listed round is eligible."
  })
}

test "the workings say why a large extension stops at zero" with scenarios {
  with_tool(() => {
    child = `{"name": "Ada", "born": "2028-02-01", "role": "birth_parent"}`
    write_file("r", `[{"name": "Ines", "doctorate": "2028-01-01", "children": [` + child + "]}]")
    expect run_command("f r").stdout
      .contains("an age is never below zero\n   = 0  days of career age")
  })
}

test "a mistake in a file is named, and nothing is reported" with scenarios {
  with_tool(() => {
    write_file("typo", fellowships.replace("part_time", "parttime"))
    expect run_command("typo r") == CommandResult {
      exit_code: 1,
      stderr: "career-age: typo: \"[0].discounts\": line 11: parttime isn't allowed here. Did you mean part_time?\n",
    }

    write_file("backward", researchers.replace("2024-03-29", "2023-03-29"))
    expect run_command("f backward") == CommandResult {
      exit_code: 1,
      stderr: "career-age: backward: \"[0].leaves[1]\": ends before it starts\n",
    }
  })
}

test "a slip in a history is named, even under a policy that discounts nothing" with scenarios {
  (written, slip, message) = each(
    (
      `"Research associate", "from": "2023-09-05"`,
      `"postdoc ", "from": "2020-09-01"`,
      "a job entered twice, with the same title and start",
    ),
    ("illness", "unemployment", "unemployment during a job"),
    (
      "2022-03-01",
      "2021-03-01",
      "parental leave that starts more than 365 days before its child is born",
    ),
  )
  policy = `
    [{
      "name": "Plain", "limit": "5 years", "rounding": {"direction": "up", "unit": "days"},
      "rounds": ["2025-01-01"]
    }]
    `

  with_tool(() => {
    write_file("f", policy)
    write_file("r", researchers.replace(written, slip))
    expect run_command("f r")
      == CommandResult { exit_code: 1, stderr: "career-age: r: \"[0]\": has {message}\n" }
  })
}

test "a missing file or operand exits with 2" with scenarios {
  with_tool(() => {
    expect run_command("f x")
      == CommandResult { exit_code: 2, stderr: "career-age: \"x\": no such file or folder\n" }
    expect run_command("f").exit_code == 2
    expect run_command("--help").stdout.contains("usage")
  })
}

test "a reader that goes away ends the tool with 141" with scenarios {
  with_tool(() => {
    process = start_command("f r")
    process.close_output()
    expect process.wait_for_exit(1m) == 141
  })
}
