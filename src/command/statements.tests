// The command's statements, from histories with nothing marked.
import server/scenarios { CommandResult, run_command }
import ../example { adas_leave, illness }
import ../length { Rounding }
import ../main {
  figures, for_2027, for_aurora, refused, with_tool, write_fellowships, write_researchers,
}
import ../policy { Discount }
import ../samples { Draft, date, job, leave, length_of }

// The example's history, with no jobs, and with these illnesses in place of its own.
fn with_illnesses(illnesses: [(Str, Str)]) -> Draft {
  var history = Draft { ..example.ines(), jobs: [] }
  _ = history.leaves.remove(illness)
  history.leaves.append(illnesses.map(((from, to)) => leave(:illness, from, to)))
  history
}

test "the example gives its statement" with scenarios {
  with_tool(() => {
    expect run_command(for_2027) == CommandResult { stdout: example.statement }
  })
}

test "a statement with less room than was asked for is printed, with a warning" with scenarios {
  with_tool(() => {
    roomy = run_command("{for_aurora} --statement 2026-10-15 --spare 92").stdout
    expect roomy.contains("\nCareer age claimed: 46 months\nDays to spare: 455\n")
    expect run_command("{for_aurora} --statement 2026-10-15 --spare 455")
      == CommandResult { stdout: roomy }
    expect run_command("{for_aurora} --statement 2026-10-15 --spare 500") == CommandResult {
      stdout: roomy,
      stderr: "career-age: only 455 of the 500 days asked for are to spare\n",
    }
  })
}

test "a round that's missed or before the doctorate exits with 4" with scenarios {
  with_tool(() => {
    expect run_command("{for_aurora} --statement 2028-10-15")
      == refused(4, "--statement 2028-10-15: that round is missed by 221 days")

    write_researchers([Draft { name: "Omar", doctorate: date("2028-10-16") }])
    expect run_command("{for_aurora} --statement 2028-10-15")
      == refused(4, "--statement 2028-10-15: that round is before the doctorate")
  })
}

test "a limit acts as the whole number of the rounding's units below it" with scenarios {
  var aurora = example.aurora()
  aurora.rounding = Rounding { direction: :up, unit: :years }

  with_tool(() => {
    write_fellowships([aurora])
    expect run_command(for_2027).stdout
      .contains("= 1765  days of career age\n\nCareer age claimed: 5 years\nDays to spare: 61\n")

    aurora.limit = length_of("1825 days")
    write_fellowships([aurora])
    expect run_command(for_2027)
      == refused(4, "--statement 2027-10-15: that round is missed by 250 days")
  })
}

test "a job that starts in the midst of a whole leave doesn't end the leave" with scenarios {
  var history = example.ines()
  history.children[0].role = :other_parent
  history.leaves[adas_leave].to = date("2023-08-31")

  with_tool(() => {
    write_researchers([history])
    stated = run_command(for_2027).stdout
    expect figures(stated) == [
      "2678  days since the doctorate",
      "-549  2022-03-01 to 2023-08-31, parental leave for Ada",
      "-364  2023-09-05 to 2026-08-31, Research associate at 2/3 time",
      "= 1765  days of career age",
      "Days to spare: 90",
    ]

    history.jobs.push(job("2022-06-01", "2023-08-31", "1", "Lecturer"))
    write_researchers([history])
    expect run_command(for_2027) == CommandResult { stdout: stated }
  })
}

test "a claimed job that takes nothing off has a line of its own" with scenarios {
  var history = example.ines(), aurora = example.aurora()
  history.jobs.push(job("2025-01-01", "2025-04-30", "1/3", "Lecturer"))
  aurora.discounts.part_time = Discount {}

  with_tool(() => {
    write_fellowships([aurora, example.boreal()])
    write_researchers([history])
    ran = run_command(for_2027)
    expect ran == CommandResult { stdout: ran.stdout }
    expect ran.stdout.lines()[4..13] == [
      "      2678  days since the doctorate",
      "  -161 1/3  2023-09-05 to 2024-12-31, Research associate at 2/3 time",
      "  -162 2/3  2025-05-01 to 2026-08-31, Research associate at 2/3 time",
      "         0  2025-01-01 to 2025-04-30, Lecturer at 1/3 time, which takes nothing off",
      "      -549  extension of 18 months for Ada",
      "    = 1805  days of career age",
      "",
      "Career age claimed: 59 months",
      "Days to spare: 50",
    ]
    expect not run_command("f r").stdout.contains("Lecturer")
  })
}

test "one illness is named where one would do, by its days since the doctorate" with scenarios {
  in_2024 = ("2024-01-01", "2024-10-31")
  history = each(
    with_illnesses([("2019-01-01", "2020-12-31"), in_2024, ("2027-07-01", "2028-06-30")]),
    with_illnesses([("2019-01-01", "2021-03-31"), in_2024]),
  )

  with_tool(() => {
    write_researchers([history])
    ran = run_command(for_2027)
    expect ran == CommandResult { stdout: ran.stdout }
    expect figures(ran.stdout) == [
      "2678  days since the doctorate",
      "-305  2024-01-01 to 2024-10-31, illness",
      "-549  extension of 18 months for Ada",
      "= 1824  days of career age",
      "Days to spare: 31",
    ]
    expect run_command("{for_2027} --spare 100") == CommandResult {
      stdout: ran.stdout,
      stderr: "career-age: only 31 of the 100 days asked for are to spare\n",
    }
  })
}

test "a short illness that wins alone is named in place of two longer ones" with scenarios {
  var history = with_illnesses([
    ("2021-01-01", "2021-06-30"),
    ("2022-01-01", "2022-06-30"),
    ("2024-01-01", "2024-04-09"),
  ])
  history.jobs = [job("2021-01-01", "2022-12-31", "1/2")]
  _ = history.leaves.remove(adas_leave)
  history.children = []

  with_tool(() => {
    write_researchers([history])
    expect figures(run_command("{for_aurora} --statement 2026-10-15").stdout) == [
      "2313  days since the doctorate",
      "-365  2021-01-01 to 2022-12-31, Postdoc at 1/2 time",
      "-100  2024-01-01 to 2024-04-09, illness",
      "= 1848  days of career age",
      "Days to spare: 7",
    ]

    printed = run_command("f r").stdout
    expect printed.contains("Last eligible round: 2026-10-15\n")
    expect printed.contains("= 1667  days of career age\n")
    expect printed.count("Medical certificate") == 1
    expect printed.contains("Medical certificate (illness, 2024-01-01 to 2024-04-09)")
  })
}
