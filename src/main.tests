// These tests run the real main on a simulated machine.
import server/scenarios { CommandResult, run_command, start_command, write_file }
import ./example { adas_leave, associate, illness, postdoc }
import ./length { Rounding }
import ./policy { Discount, Fellowship }
import ./samples { Draft, child, date, job, leave, length_of }
import ./spellings

// The machine starts with the example's fellowships in the file f, and its researchers in r.
fn with_tool(scene: fn()) {
  scenarios.run(
    main,
    autostart: false,
    files: [("f", example.fellowships_file), ("r", example.researchers_file)],
    scene,
  )
}

fn write_fellowships(fellowships: List<Fellowship>) { write_file("f", json.encode(fellowships)) }
fn write_researchers(researchers: List<Draft>) { write_file("r", json.encode(researchers)) }

const for_aurora = `f r --fellowship "Aurora Fellowship"`
const for_boreal = `f r --fellowship "Boreal Award"`
const for_2027 = "{for_aurora} --statement 2027-10-15"

fn refused(exit_code: u8, message: Str) -> CommandResult {
  CommandResult { exit_code, stderr: "career-age: {message}\n" }
}

// A statement's workings and its days to spare, without their indents.
fn figures(statement_text: Str) -> List<Text> {
  paragraphs = statement_text.split_text("\n\n").map(paragraph => "{paragraph}")
  paragraphs[1].lines().map(line => "{line.trim()}") + ["{paragraphs[2].lines()[1]}"]
}

// Rewrites a word wherever the example's files have it. This is only for tests of how a file is
// typed, since no value can hold a misspelled field.
fn mistype(written: Str, typed: Str) {
  write_file("f", example.fellowships_file.replace(written, typed))
  write_file("r", example.researchers_file.replace(written, typed))
}

fn with_marked_job(at: Size, take history: Draft = example.ines()) -> Draft {
  history.jobs[at].papers = false
  history
}

fn with_marked_leave(at: Size, take history: Draft = example.ines()) -> Draft {
  history.leaves[at].papers = false
  history
}

// The Postdoc is marked, and ends on this day. The next job starts on 2023-09-05.
fn with_marked_postdoc(last_day: Str) -> Draft {
  var history = with_marked_job(postdoc)
  history.jobs[postdoc].to = date(last_day)
  history
}

fn with_long_illness(take history: Draft) -> Draft {
  history.leaves[illness].to = date("2024-12-31")
  history
}

const job_left_out = "career-age: Research associate at 2/3 time, from 2023-09-05, is left out, "
  + "as it was held with a job that can't be claimed\n"

fn refused_with_job_left_out(reason: Str) -> CommandResult {
  CommandResult {
    exit_code: 4,
    stderr: "{job_left_out}career-age: --statement 2027-10-15: {reason}\n",
  }
}

// The example's history, with no jobs, and with these illnesses in place of its own.
fn with_illnesses(illnesses: [(Str, Str)]) -> Draft {
  var history = Draft { ..example.ines(), jobs: [] }
  _ = history.leaves.remove(illness)
  history.leaves.append(illnesses.map(((from, to)) => leave(:illness, from, to)))
  history
}

// The example's history, with Ada renamed, and listed again under a second name.
fn with_ada_twice(name: Str, again: Str) -> Draft {
  var history = example.ines()
  history.leaves[adas_leave].child = name
  history.children = [child(name, "2022-03-10"), child(again, "2022-03-10")]
  history
}

test "the example gives its report" with scenarios {
  with_tool(() => {
    expect run_command("f r") == CommandResult { stdout: example.report }
  })
}

test "each researcher gets their own report" with scenarios {
  with_tool(() => {
    omar = Draft { name: "Omar", doctorate: date("2021-03-01") }
    write_researchers([omar])
    alone = run_command("f r").stdout
    expect alone.contains("Last eligible round: 2025-10-15")

    write_researchers([omar, example.ines()])
    expect run_command("f r") == CommandResult { stdout: "{alone}\n{example.report}" }
  })
}

test "a researcher with no eligible round is told so, and a name can't forge a line"
    with scenarios {
  with_tool(() => {
    write_researchers([Draft { name: "New\nLine", doctorate: date("2030-01-01") }])
    lines = run_command("f r").stdout.lines().map(line => "{line}")
    expect lines[0] == "== New\u{fffd}Line: Aurora Fellowship =="
    expect lines[4] == "  2025-10-15           -  -           no, before the doctorate"
    expect lines[9] == "No listed round is eligible."
  })
}

test "the workings say why a large extension stops at zero" with scenarios {
  with_tool(() => {
    children = [child("Ada", "2028-02-01")]
    write_researchers([Draft { doctorate: date("2028-01-01"), children }])
    expect run_command("f r").stdout
      .contains("an age is never below zero\n   = 0  days of career age")
  })
}

test "a mistake in a file is named, and nothing is reported" with scenarios {
  with_tool(() => {
    mistype("part_time", "parttime")
    expect run_command("f r") == CommandResult {
      exit_code: 1,
      stderr: "career-age: f: \"[0].discounts\": line 11: parttime isn't allowed here. Did you mean part_time?\n",
    }

    mistype("2024-03-29", "2023-03-29")
    expect run_command("f r") == CommandResult {
      exit_code: 1,
      stderr: "career-age: r: \"[0].leaves[1]\": ends before it starts\n",
    }
  })
}

test "a slip in a history is named, even under a policy that discounts nothing" with scenarios {
  var repeated = example.ines(), unemployed = example.ines(), early = example.ines()
  repeated.jobs[associate].title = "postdoc "
  repeated.jobs[associate].from = date("2020-09-01")
  unemployed.leaves[illness].kind = :unemployment
  early.leaves[adas_leave].from = date("2021-03-01")
  (history, slip) = each(
    (repeated, "a job entered twice, with the same title and start"),
    (unemployed, "unemployment during a job"),
    (early, "parental leave that starts more than 365 days before its child is born"),
  )
  plain = Fellowship {
    name: "Plain",
    limit: length_of("5 years"),
    rounding: Rounding { direction: :up, unit: :days },
    rounds: [date("2025-01-01")],
  }

  with_tool(() => {
    write_fellowships([plain])
    write_researchers([history])
    expect run_command("f r") == refused(1, "r: \"[0]\": has {slip}")
  })
}

test "a missing file or operand exits with 2" with scenarios {
  with_tool(() => {
    expect run_command("f x")
      == CommandResult { exit_code: 2, stderr: "career-age: \"x\": no such file or folder\n" }
    expect run_command("f").exit_code == 2
    expect run_command("--help").stdout.contains("usage")
  })
}

test "a reader that goes away ends the tool with 141" with scenarios {
  with_tool(() => {
    process = start_command("f r")
    process.close_output()
    expect process.wait_for_exit(1m) == 141
  })
}

test "the example gives its statement" with scenarios {
  with_tool(() => {
    expect run_command(for_2027) == CommandResult { stdout: example.statement }
  })
}

test "a statement with less room than was asked for is printed, with a warning" with scenarios {
  with_tool(() => {
    roomy = run_command("{for_aurora} --statement 2026-10-15 --spare 92").stdout
    expect roomy.contains("\nCareer age claimed: 46 months\nDays to spare: 455\n")
    expect run_command("{for_aurora} --statement 2026-10-15 --spare 455")
      == CommandResult { stdout: roomy }
    expect run_command("{for_aurora} --statement 2026-10-15 --spare 500") == CommandResult {
      stdout: roomy,
      stderr: "career-age: only 455 of the 500 days asked for are to spare\n",
    }
  })
}

test "a fellowship is named as its file names it" with scenarios {
  with_tool(() => {
    command = `f r --fellowship " boreal award" --statement 2024-02-01`
    barest = run_command(command).stdout
    expect barest.lines()[1] == "For Boreal Award, at the round of 2024-02-01."
    expect not barest.contains("Ada")

    roomy = run_command("{command} --spare 500")
    expect roomy.stdout.contains("\nCareer age claimed: 961 days\nDays to spare: 500\n")
    expect roomy == CommandResult { stdout: roomy.stdout }
  })
}

test "a researcher's name has to match just one, and can't forge a line" with scenarios {
  with_tool(() => {
    names = ["Omar", "Zo\u{eb}\nLi", "OMAR "]
    write_researchers(names.map(name => Draft { name, doctorate: date("2024-01-01") }))
    expect run_command("{for_2027} --researcher \"zoe\u{308}\nli \"").stdout
      .starts_with("== Statement of career age: Zo\u{eb}\u{fffd}Li ==\n")
    expect run_command("{for_2027} --researcher Omar")
      == refused(2, `--researcher "Omar" matches several researchers`)
    expect run_command(for_2027)
      == refused(2, "--researcher is needed, as 3 researchers are listed")

    write_researchers([])
    expect run_command(for_2027) == refused(2, "no researcher is listed")
  })
}

test "a round that's missed or before the doctorate exits with 4" with scenarios {
  with_tool(() => {
    expect run_command("{for_aurora} --statement 2028-10-15")
      == refused(4, "--statement 2028-10-15: that round is missed by 221 days")

    write_researchers([Draft { name: "Omar", doctorate: date("2028-10-16") }])
    expect run_command("{for_aurora} --statement 2028-10-15")
      == refused(4, "--statement 2028-10-15: that round is before the doctorate")
  })
}

test "a wrong request for a statement exits with 2, and says why" with scenarios {
  (command, reason) = each(
    ("{for_aurora} --statement 2027-10-16", "isn't one of the fellowship's listed rounds"),
    ("{for_aurora} --statement 2019-10-15", "isn't one of the fellowship's listed rounds"),
    ("{for_aurora} --statement soon", "--statement"),
    ("{for_2027} --statement 2026-10-15", "--statement"),
    ("{for_2027} --spare 3651", "3650"),
    ("{for_2027} --spare -1", "--spare"),
    ("{for_2027} --spare 1.5", "--spare"),
    ("{for_2027} --researcher Nobody", "matches no researcher"),
    ("f r --statement 2027-10-15 --fellowship Aurora", "matches no fellowship"),
    ("f r --statement 2027-10-15", "--fellowship is needed"),
    ("{for_aurora}", "--fellowship needs --statement"),
    ("f r --researcher Ines", "--researcher needs --statement"),
    ("f r --spare 30", "--spare needs --statement"),
    ("f r --spare 0", "--spare needs --statement"),
  )

  with_tool(() => {
    ran = run_command(command)
    expect ran.exit_code == 2 and ran.stdout.is_empty()
    expect ran.stderr.lines()[0].contains(reason)
  })
}

test "a mistake anywhere in a file stops a statement too" with scenarios {
  with_tool(() => {
    mistype("max_discount", "maximum")
    ran = run_command(for_2027)
    expect ran.exit_code == 1 and ran == run_command("f r")
  })
}

test "the report counts a marked entry, and lists its documents" with scenarios {
  with_tool(() => {
    marked =
      each(with_marked_job(associate), with_marked_leave(illness), with_marked_leave(adas_leave))
    write_researchers([marked])
    expect run_command("f r") == CommandResult { stdout: example.report }
  })
}

test "papers that aren't true or false, or are on a child, are a mistake" with scenarios {
  not_on_a_child = `children[0]": line 14: the name at column 80 isn't allowed here`
  (entry, papers, reason) = each(
    (`"Research associate"`, `"no"`, "jobs[1].papers"),
    (`"Research associate"`, `"false"`, "jobs[1].papers"),
    (`"Research associate"`, "null", "jobs[1].papers"),
    (`"kind": "illness"`, "0", "leaves[1].papers"),
    (`"kind": "illness"`, "null", "leaves[1].papers"),
    (`"role": "birth_parent"`, "false", not_on_a_child),
    (`"role": "birth_parent"`, "true", not_on_a_child),
  )

  with_tool(() => {
    mistype(entry, "{entry}, \"papers\": {papers}")
    ran = run_command(each("f r", for_2027))
    expect ran.exit_code == 1 and ran.stdout.is_empty()
    expect ran.stderr.contains(reason)
  })
}

test "a marked job still can't share a day with unemployment" with scenarios {
  with_tool(() => {
    var history = with_marked_job(associate)
    history.leaves[illness].kind = :unemployment
    write_researchers([history])
    expect run_command("{for_aurora} --statement 2026-10-15")
      == refused(1, `r: "[0]": has unemployment during a job`)
  })
}

test "a marked job isn't claimed, even for room" with scenarios {
  with_tool(() => {
    write_researchers([with_marked_job(associate)])
    barest = run_command("{for_aurora} --statement 2026-10-15")
    expect barest == CommandResult { stdout: barest.stdout }
    expect barest.stdout.lines()[4..] == [
      "    2313  days since the doctorate",
      "    -549  extension of 18 months for Ada",
      "  = 1764  days of career age",
      "",
      "Career age claimed: 57 months",
      "Days to spare: 91",
      "",
      "Documents:",
      "  - Doctoral diploma (every application)",
      "  - Birth or adoption certificate (extension of 18 months for Ada)",
    ]
    expect run_command("{for_aurora} --statement 2026-10-15 --spare 92") == CommandResult {
      stdout: barest.stdout,
      stderr: "career-age: only 91 of the 92 days asked for are to spare\n",
    }
  })
}

test "a marked illness that isn't claimed only changes the days missed by" with scenarios {
  with_tool(() => {
    write_researchers([with_marked_leave(illness)])
    expect run_command(for_2027) == CommandResult { stdout: example.statement }
    expect run_command("{for_aurora} --statement 2028-10-15")
      == refused(4, "--statement 2028-10-15: that round is missed by 276 days")
  })
}

test "a child whose leave is marked still earns the extension" with scenarios {
  with_tool(() => {
    command = "{for_boreal} --statement 2025-02-01 --spare 200"
    unmarked = run_command(command).stdout
    expect unmarked.contains("parental leave for Ada")
    expect unmarked.contains("\nCareer age claimed: 962 days\nDays to spare: 499\n")

    write_researchers([with_marked_leave(adas_leave)])
    ran = run_command(command)
    expect ran.exit_code == 0
    expect ran.stderr == "career-age: only 134 of the 200 days asked for are to spare\n"
    expect ran.stdout.lines()[4..] == [
      "    1692  days since the doctorate",
      "    -365  extension of 1 year for Ada",
      "  = 1327  days of career age",
      "",
      "Career age claimed: 1327 days",
      "Days to spare: 134",
      "",
      "Documents:",
      "  - Birth or adoption certificate (extension of 1 year for Ada)",
    ]
  })
}

test "a round is only missed for want of papers if the report finds it eligible" with scenarios {
  (history, command, round, reason) = each(
    (
      with_marked_job(associate),
      for_aurora,
      "2027-10-15",
      "missed by 192 days, for want of papers",
    ),
    (with_marked_job(associate), for_aurora, "2028-10-15", "missed by 558 days"),
    (
      with_marked_leave(adas_leave),
      for_boreal,
      "2026-02-01",
      "missed by 149 days, for want of papers",
    ),
  )

  with_tool(() => {
    write_researchers([history])
    expect run_command("{command} --statement {round}{each("", " --spare 30")}")
      == refused(4, "--statement {round}: that round is {reason}")
  })
}

test "an illness isn't named while a mark keeps out another job" with scenarios {
  with_tool(() => {
    overlapping = with_long_illness(with_marked_postdoc("2023-09-05"))
    write_researchers([overlapping])
    expect run_command("{for_2027}{each("", " --spare 30")}")
      == refused_with_job_left_out("an illness would be named while a job is left out")

    write_researchers([with_marked_job(associate, overlapping)])
    both_marked = run_command(for_2027)
    expect both_marked == CommandResult { stdout: both_marked.stdout }
    expect figures(both_marked.stdout) == [
      "2678  days since the doctorate",
      "-359  2024-01-08 to 2024-12-31, illness",
      "-549  extension of 18 months for Ada",
      "= 1770  days of career age",
      "Days to spare: 85",
    ]

    write_researchers([with_long_illness(with_marked_postdoc("2023-09-04"))])
    expect run_command(for_2027) == CommandResult { stdout: example.statement }
  })
}

test "a job that's left out is told of, with or without a statement" with scenarios {
  with_tool(() => {
    write_researchers([with_marked_postdoc("2023-09-05")])
    expect run_command(for_2027)
      == refused_with_job_left_out("that round is missed by 192 days, for want of papers")

    earlier = run_command("{for_aurora} --statement 2026-10-15")
    expect earlier == CommandResult { stdout: earlier.stdout, stderr: job_left_out }
    expect figures(earlier.stdout) == [
      "2313  days since the doctorate",
      "-549  extension of 18 months for Ada",
      "= 1764  days of career age",
      "Days to spare: 91",
    ]
  })
}

test "no job is left out of a report, an unlisted round or a policy that ignores jobs"
    with scenarios {
  with_tool(() => {
    write_researchers([with_marked_postdoc("2023-09-05")])
    expect run_command("f r").stderr == ""
    expect run_command("{for_boreal} --statement 2025-02-01").stderr == ""
    expect run_command("{for_aurora} --statement 2027-10-16")
      == refused(2, "--statement 2027-10-16: that date isn't one of the fellowship's listed rounds")
  })
}

test "one illness is named where one would do, by its days since the doctorate" with scenarios {
  in_2024 = ("2024-01-01", "2024-10-31")
  history = each(
    with_illnesses([("2019-01-01", "2020-12-31"), in_2024, ("2027-07-01", "2028-06-30")]),
    with_illnesses([("2019-01-01", "2021-03-31"), in_2024]),
  )

  with_tool(() => {
    write_researchers([history])
    ran = run_command(for_2027)
    expect ran == CommandResult { stdout: ran.stdout }
    expect figures(ran.stdout) == [
      "2678  days since the doctorate",
      "-305  2024-01-01 to 2024-10-31, illness",
      "-549  extension of 18 months for Ada",
      "= 1824  days of career age",
      "Days to spare: 31",
    ]
    expect run_command("{for_2027} --spare 100") == CommandResult {
      stdout: ran.stdout,
      stderr: "career-age: only 31 of the 100 days asked for are to spare\n",
    }
  })
}

test "a short illness that wins alone is named in place of two longer ones" with scenarios {
  var history = with_illnesses([
    ("2021-01-01", "2021-06-30"),
    ("2022-01-01", "2022-06-30"),
    ("2024-01-01", "2024-04-09"),
  ])
  history.jobs = [job("2021-01-01", "2022-12-31", "1/2")]
  _ = history.leaves.remove(adas_leave)
  history.children = []

  with_tool(() => {
    write_researchers([history])
    expect figures(run_command("{for_aurora} --statement 2026-10-15").stdout) == [
      "2313  days since the doctorate",
      "-365  2021-01-01 to 2022-12-31, Postdoc at 1/2 time",
      "-100  2024-01-01 to 2024-04-09, illness",
      "= 1848  days of career age",
      "Days to spare: 7",
    ]

    printed = run_command("f r").stdout
    expect printed.contains("Last eligible round: 2026-10-15\n")
    expect printed.contains("= 1667  days of career age\n")
    expect printed.count("Medical certificate") == 1
    expect printed.contains("Medical certificate (illness, 2024-01-01 to 2024-04-09)")
  })
}

test "a mark on either copy of an illness keeps it out of a statement" with scenarios {
  var unmarked = with_long_illness(example.ines())
  unmarked.leaves.push(unmarked.leaves[illness])
  history = with_marked_leave(each(illness, illness + 1), with_marked_job(associate, unmarked))

  with_tool(() => {
    write_researchers([history])
    expect run_command(for_2027)
      == refused(4, "--statement 2027-10-15: that round is missed by 274 days, for want of papers")

    reported = run_command("f r")
    write_researchers([unmarked])
    expect reported == CommandResult { stdout: run_command("f r").stdout }
  })
}

test "a child can't earn twice under two spellings" with scenarios {
  (name, again) = each(
    ("Işık", "IŞIK"),
    ("İpek", "ipek"),
    ("N'Dia", "N’Dia"),
    ("Ada Mae", "Ada  Mae"),
    ("Ada", "Ada\u{200b}"),
    ("Ada", "Ada\u{200e}"),
  )

  with_tool(() => {
    write_researchers([with_ada_twice(name, again)])
    expect run_command("{for_aurora} --statement 2028-10-15")
      == refused(1, `r: "[0]": has two children with the same name`)
  })
}

test "two children whose names differ by an accent both earn" with scenarios {
  with_tool(() => {
    write_researchers([with_ada_twice("Zoé", "Zoe")])
    expect figures(run_command("{for_aurora} --statement 2028-10-15").stdout)
        .count(line => line.contains("extension of 18 months"))
      == 2
  })
}

test "a Turkish name is found in capitals, and printed without its direction mark" with scenarios {
  with_tool(() => {
    write_researchers([Draft { ..example.ines(), name: "Ayşe Yılmaz\u{200e}" }])
    expect run_command(for_2027 + ` --researcher "AYŞE YILMAZ"`)
      == CommandResult { stdout: example.statement.replace("Ines Tremblay", "Ayşe Yılmaz") }
  })
}

test "an option finds a name just if it's a spelling of it" (seed: u64) {
  pair = spellings.drawn_pair(seed)
  listed: List<Text> = ["Omar", pair.second]
  if pair.is_same {
    expect position_of("researcher", pair.first, listed) == 1
  } else {
    expect position_of("researcher", pair.first, listed) fails Failure { exit_code: 2, .. }
  }
}

test "direction marks are left out of every name, title and document" with scenarios {
  mark = each("\u{200e}", "\u{200f}")
  word = each("Ines", "Ada", "associate", "Aurora", "diploma", "contract", "certificate")
  with_tool(() => {
    mistype(word, "{mark}{word}{mark}")
    expect run_command("f r") == CommandResult { stdout: example.report }
    expect run_command(for_2027) == CommandResult { stdout: example.statement }
  })
}

test "a claimed job that takes nothing off has a line of its own" with scenarios {
  var history = example.ines(), aurora = example.aurora()
  history.jobs.push(job("2025-01-01", "2025-04-30", "1/3", "Lecturer"))
  aurora.discounts.part_time = Discount {}

  with_tool(() => {
    write_fellowships([aurora, example.boreal()])
    write_researchers([history])
    ran = run_command(for_2027)
    expect ran == CommandResult { stdout: ran.stdout }
    expect ran.stdout.lines()[4..13] == [
      "      2678  days since the doctorate",
      "  -161 1/3  2023-09-05 to 2024-12-31, Research associate at 2/3 time",
      "  -162 2/3  2025-05-01 to 2026-08-31, Research associate at 2/3 time",
      "         0  2025-01-01 to 2025-04-30, Lecturer at 1/3 time, which takes nothing off",
      "      -549  extension of 18 months for Ada",
      "    = 1805  days of career age",
      "",
      "Career age claimed: 59 months",
      "Days to spare: 50",
    ]
    expect not run_command("f r").stdout.contains("Lecturer")
  })
}
