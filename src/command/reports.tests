// The command's reports.
import server/scenarios { CommandResult, run_command }
import ../example
import ../main { with_tool, write_researchers }
import ../samples { Draft, child, date }

test "the example gives its report" with scenarios {
  with_tool(() => {
    expect run_command("f r") == CommandResult { stdout: example.report }
  })
}

test "each researcher gets their own report" with scenarios {
  with_tool(() => {
    omar = Draft { name: "Omar", doctorate: date("2021-03-01") }
    write_researchers([omar])
    alone = run_command("f r").stdout
    expect alone.contains("Last eligible round: 2025-10-15")

    write_researchers([omar, example.ines()])
    expect run_command("f r") == CommandResult { stdout: "{alone}\n{example.report}" }
  })
}

test "a researcher with no eligible round is told so, and a name can't forge a line"
    with scenarios {
  with_tool(() => {
    write_researchers([Draft { name: "New\nLine", doctorate: date("2030-01-01") }])
    lines = run_command("f r").stdout.lines().map(line => "{line}")
    expect lines[0] == "== New\u{fffd}Line: Aurora Fellowship =="
    expect lines[4] == "  2025-10-15           -  -           no, before the doctorate"
    expect lines[9] == "No listed round is eligible."
  })
}

test "the workings say why a large extension stops at zero" with scenarios {
  with_tool(() => {
    children = [child("Ada", "2028-02-01")]
    write_researchers([Draft { doctorate: date("2028-01-01"), children }])
    expect run_command("f r").stdout
      .contains("an age is never below zero\n   = 0  days of career age")
  })
}
