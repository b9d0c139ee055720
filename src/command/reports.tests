// The command's reports.
import server/scenarios { CommandResult, run_command }
import ../example { illness }
import ../history { Child }
import ../main { figures, for_aurora, with_tool, write_fellowships, write_researchers }
import ../samples { Draft, child, date, parental }

test "the example gives its report" with scenarios {
  with_tool(() => {
    expect run_command("f r") == CommandResult { stdout: example.report }
  })
}

test "each researcher gets their own report" with scenarios {
  with_tool(() => {
    omar = Draft { name: "Omar", doctorate: date("2021-03-01") }
    write_researchers([omar])
    alone = run_command("f r").stdout
    expect alone.contains("Last eligible round: 2025-10-15")

    write_researchers([omar, example.ines()])
    expect run_command("f r") == CommandResult { stdout: "{alone}\n{example.report}" }
  })
}

test "a researcher with no eligible round is told so, and a name can't forge a line"
    with scenarios {
  with_tool(() => {
    write_researchers([Draft { name: "New\nLine", doctorate: date("2030-01-01") }])
    lines = run_command("f r").stdout.lines().map(line => "{line}")
    expect lines[0] == "== New\u{fffd}Line: Aurora Fellowship =="
    expect lines[4] == "  2025-10-15           -  -           no, before the doctorate"
    expect lines[9] == "No listed round is eligible."
  })
}

test "the workings say why a large extension stops at zero" with scenarios {
  with_tool(() => {
    children = [child("Ada", "2028-02-01")]
    write_researchers([Draft { doctorate: date("2028-01-01"), children }])
    expect run_command("f r").stdout
      .contains("an age is never below zero\n   = 0  days of career age")
  })
}

test "the workings name each copy of a leave" with scenarios {
  var history = example.ines()
  history.leaves.push(history.leaves[illness])

  with_tool(() => {
    write_researchers([history])
    expect run_command("f r")
      == CommandResult { stdout: example.report.replace(", illness", ", illness and illness") }
  })
}

test "the workings may give a shared leave to one twin, and the documents to the other"
    with scenarios {
  twins = ["Ada", "Ben"]
  history = Draft {
    ..example.ines(),
    jobs: [],
    leaves: twins.map(name => parental(name, "2022-01-01", "2022-12-31")),
    children: twins.map(name => Child { name, born: date("2022-01-01"), role: :other_parent }),
  }

  with_tool(() => {
    write_fellowships([example.aurora()])
    write_researchers([history])
    expect run_command("f r").stdout.lines()[9..] == [
      "Last eligible round: 2026-10-15",
      "    2313  days since the doctorate",
      "    -365  2022-01-01 to 2022-12-31, parental leave for Ben",
      "    -181  extension of 6 months for Ada",
      "  = 1767  days of career age",
      "",
      "Documents needed, for just the time that this round depends on:",
      "  - Doctoral diploma (every application)",
      "  - Employer's confirmation of leave (parental leave for Ada, 2022-01-01 to 2022-12-31)",
      "  - Birth or adoption certificate (extension of 6 months for Ben)",
    ]
    expect figures(run_command("{for_aurora} --statement 2026-10-15").stdout) == [
      "2313  days since the doctorate",
      "-365  2022-01-01 to 2022-12-31, parental leave for Ada",
      "-181  extension of 6 months for Ben",
      "= 1767  days of career age",
      "Days to spare: 88",
    ]
  })
}
