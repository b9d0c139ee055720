// What the command does with an entry that's marked as having no papers.
import server/scenarios { CommandResult, run_command }
import ../example { adas_leave, associate, illness, postdoc, scientist }
import ../main {
  figures, for_2027, for_aurora, for_boreal, refused, with_tool, write_fellowships,
  write_researchers,
}
import ../samples { Draft, child, date, exactly }

fn with_marked_job(at: Size, take history: Draft = example.ines()) -> Draft {
  history.jobs[at].papers = false
  history
}

fn with_marked_leave(at: Size, take history: Draft = example.ines()) -> Draft {
  history.leaves[at].papers = false
  history
}

// The Postdoc is marked, and ends on this day. The next job starts on 2023-09-05.
fn with_marked_postdoc(last_day: Str) -> Draft {
  var history = with_marked_job(postdoc)
  history.jobs[postdoc].to = date(last_day)
  history
}

fn with_long_illness(take history: Draft) -> Draft {
  history.leaves[illness].to = date("2024-12-31")
  history
}

const job_left_out = "career-age: Research associate at 2/3 time, from 2023-09-05, is left out, "
  + "as it was held with a job that can't be claimed\n"

fn refused_with_job_left_out(reason: Str) -> CommandResult {
  CommandResult {
    exit_code: 4,
    stderr: "{job_left_out}career-age: --statement 2027-10-15: {reason}\n",
  }
}

test "the report counts a marked entry, and lists its documents" with scenarios {
  with_tool(() => {
    marked =
      each(with_marked_job(associate), with_marked_leave(illness), with_marked_leave(adas_leave))
    write_researchers([marked])
    expect run_command("f r") == CommandResult { stdout: example.report }
  })
}

test "a marked job still can't share a day with unemployment" with scenarios {
  with_tool(() => {
    var history = with_marked_job(associate)
    history.leaves[illness].kind = :unemployment
    write_researchers([history])
    expect run_command("{for_aurora} --statement 2026-10-15")
      == refused(1, `r: "[0]": has unemployment during a job`)
  })
}

test "a marked job isn't claimed, even for room" with scenarios {
  with_tool(() => {
    write_researchers([with_marked_job(associate)])
    barest = run_command("{for_aurora} --statement 2026-10-15")
    expect barest == CommandResult { stdout: barest.stdout }
    expect barest.stdout.lines()[4..] == [
      "    2313  days since the doctorate",
      "    -549  extension of 18 months for Ada",
      "  = 1764  days of career age",
      "",
      "Career age claimed: 57 months",
      "Days to spare: 91",
      "",
      "Documents:",
      "  - Doctoral diploma (every application)",
      "  - Birth or adoption certificate (extension of 18 months for Ada)",
    ]
    expect run_command("{for_aurora} --statement 2026-10-15 --spare 92") == CommandResult {
      stdout: barest.stdout,
      stderr: "career-age: only 91 of the 92 days asked for are to spare\n",
    }
  })
}

test "a marked illness that isn't claimed only changes the days missed by" with scenarios {
  with_tool(() => {
    write_researchers([with_marked_leave(illness)])
    expect run_command(for_2027) == CommandResult { stdout: example.statement }
    expect run_command("{for_aurora} --statement 2028-10-15")
      == refused(4, "--statement 2028-10-15: that round is missed by 276 days")
  })
}

test "a mark on either copy of an illness keeps it out of a statement" with scenarios {
  var unmarked = with_long_illness(example.ines())
  unmarked.leaves.push(unmarked.leaves[illness])
  history = with_marked_leave(each(illness, illness + 1), with_marked_job(associate, unmarked))

  with_tool(() => {
    write_researchers([history])
    expect run_command(for_2027)
      == refused(4, "--statement 2027-10-15: that round is missed by 274 days, for want of papers")

    reported = run_command("f r")
    write_researchers([unmarked])
    expect reported == CommandResult { stdout: run_command("f r").stdout }
  })
}

test "a child whose leave is marked still earns the extension" with scenarios {
  with_tool(() => {
    command = "{for_boreal} --statement 2025-02-01 --spare 200"
    unmarked = run_command(command).stdout
    expect unmarked.contains("parental leave for Ada")
    expect unmarked.contains("\nCareer age claimed: 962 days\nDays to spare: 499\n")

    write_researchers([with_marked_leave(adas_leave)])
    ran = run_command(command)
    expect ran.exit_code == 0
    expect ran.stderr == "career-age: only 134 of the 200 days asked for are to spare\n"
    expect ran.stdout.lines()[4..] == [
      "    1692  days since the doctorate",
      "    -365  extension of 1 year for Ada",
      "  = 1327  days of career age",
      "",
      "Career age claimed: 1327 days",
      "Days to spare: 134",
      "",
      "Documents:",
      "  - Birth or adoption certificate (extension of 1 year for Ada)",
    ]
  })
}

test "a round is only missed for want of papers if the report finds it eligible" with scenarios {
  (history, command, round, reason) = each(
    (
      with_marked_job(associate),
      for_aurora,
      "2027-10-15",
      "missed by 192 days, for want of papers",
    ),
    (with_marked_job(associate), for_aurora, "2028-10-15", "missed by 558 days"),
    (
      with_marked_leave(adas_leave),
      for_boreal,
      "2026-02-01",
      "missed by 149 days, for want of papers",
    ),
  )

  with_tool(() => {
    write_researchers([history])
    expect run_command("{command} --statement {round}{each("", " --spare 30")}")
      == refused(4, "--statement {round}: that round is {reason}")
  })
}

test "the report needn't list the papers that an earlier round is missed for" with scenarios {
  var history = with_marked_job(associate), aurora = example.aurora()
  history.children.push(child("Ben", "2028-01-01"))
  aurora.rounds[3] = date("2028-04-15")

  with_tool(() => {
    write_fellowships([aurora])
    write_researchers([history])
    expect run_command(for_2027)
      == refused(4, "--statement 2027-10-15: that round is missed by 192 days, for want of papers")

    reported = run_command("f r").stdout
    expect reported.contains("\nLast eligible round: 2028-04-15 ")
    expect reported.lines().last_items(6) == [
      "  = 1346 1/3  days of career age",
      "",
      "Documents needed, for just the time that this round depends on:",
      "  - Doctoral diploma (every application)",
      "  - Birth or adoption certificate (extension of 18 months for Ada)",
      "  - Birth or adoption certificate (extension of 18 months for Ben)",
    ]
  })
}

test "an illness isn't named while a mark keeps out another job" with scenarios {
  with_tool(() => {
    overlapping = with_long_illness(with_marked_postdoc("2023-09-05"))
    write_researchers([overlapping])
    expect run_command("{for_2027}{each("", " --spare 30")}")
      == refused_with_job_left_out("an illness would be named while a job is left out")

    write_researchers([with_marked_job(associate, overlapping)])
    both_marked = run_command(for_2027)
    expect both_marked == CommandResult { stdout: both_marked.stdout }
    expect figures(both_marked.stdout) == [
      "2678  days since the doctorate",
      "-359  2024-01-08 to 2024-12-31, illness",
      "-549  extension of 18 months for Ada",
      "= 1770  days of career age",
      "Days to spare: 85",
    ]

    write_researchers([with_long_illness(with_marked_postdoc("2023-09-04"))])
    expect run_command(for_2027) == CommandResult { stdout: example.statement }
  })
}

test "a job that's left out is told of, with or without a statement" with scenarios {
  with_tool(() => {
    write_researchers([with_marked_postdoc("2023-09-05")])
    expect run_command(for_2027)
      == refused_with_job_left_out("that round is missed by 192 days, for want of papers")

    earlier = run_command("{for_aurora} --statement 2026-10-15")
    expect earlier == CommandResult { stdout: earlier.stdout, stderr: job_left_out }
    expect figures(earlier.stdout) == [
      "2313  days since the doctorate",
      "-549  extension of 18 months for Ada",
      "= 1764  days of career age",
      "Days to spare: 91",
    ]
  })
}

test "the jobs that are left out are told of in the history's order, before a warning"
    with scenarios {
  var history = with_marked_postdoc("2023-09-05")
  history.jobs[scientist].from = date("2026-08-31")
  history.jobs[scientist].fraction = exactly("1/4")
  history.jobs.reverse()

  with_tool(() => {
    write_researchers([history])
    ran = run_command("{for_aurora} --statement 2026-10-15 --spare 92")
    expect ran.exit_code == 0
    expect figures(ran.stdout) == [
      "2313  days since the doctorate",
      "-549  extension of 18 months for Ada",
      "= 1764  days of career age",
      "Days to spare: 91",
    ]
    expect ran.stderr
      == "career-age: Staff scientist at 1/4 time, from 2026-08-31, is left out, "
        + "as it was held with a job that can't be claimed\n"
        + job_left_out
        + "career-age: only 91 of the 92 days asked for are to spare\n"
  })
}

test "no job is left out of a report, an unlisted round or a policy that ignores jobs"
    with scenarios {
  with_tool(() => {
    write_researchers([with_marked_postdoc("2023-09-05")])
    expect run_command("f r").stderr == ""
    expect run_command("{for_boreal} --statement 2025-02-01").stderr == ""
    expect run_command("{for_aurora} --statement 2027-10-16")
      == refused(2, "--statement 2027-10-16: that date isn't one of the fellowship's listed rounds")
  })
}
