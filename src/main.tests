// These tests run the real main on a simulated machine, and try its command line. Those in command/
// use the same helpers, and try what it prints.
import json
import server/scenarios { CommandResult, run_command, start_command, write_file }
import ./example
import ./policy { Fellowship }
import ./samples { Draft, date }
import ./spellings

// The machine starts with the example's fellowships in the file f, and its researchers in r.
pub fn with_tool(scene: fn()) {
  scenarios.run(
    main,
    autostart: false,
    files: [("f", example.fellowships_file), ("r", example.researchers_file)],
    scene,
  )
}

pub fn write_fellowships(fellowships: List<Fellowship>) {
  write_file("f", json.encode(fellowships))
}

pub fn write_researchers(researchers: List<Draft>) { write_file("r", json.encode(researchers)) }

pub const for_aurora = `f r --fellowship "Aurora Fellowship"`
pub const for_boreal = `f r --fellowship "Boreal Award"`
pub const for_2027 = "{for_aurora} --statement 2027-10-15"

pub fn refused(exit_code: u8, message: Str) -> CommandResult {
  CommandResult { exit_code, stderr: "career-age: {message}\n" }
}

// A statement's workings and its days to spare, without their indents.
pub fn figures(statement_text: Str) -> List<Text> {
  paragraphs = statement_text.split_text("\n\n").map(paragraph => "{paragraph}")
  paragraphs[1].lines().map(line => "{line.trim()}") + ["{paragraphs[2].lines()[1]}"]
}

test "a missing file or operand exits with 2" with scenarios {
  with_tool(() => {
    expect run_command("f x")
      == CommandResult { exit_code: 2, stderr: "career-age: \"x\": no such file or folder\n" }
    expect run_command("f").exit_code == 2
    expect run_command("--help").stdout.contains("usage")
  })
}

test "a wrong request for a statement exits with 2, and says why" with scenarios {
  (command, reason) = each(
    ("{for_aurora} --statement 2027-10-16", "isn't one of the fellowship's listed rounds"),
    ("{for_aurora} --statement 2019-10-15", "isn't one of the fellowship's listed rounds"),
    ("{for_aurora} --statement soon", "--statement"),
    ("{for_2027} --statement 2026-10-15", "--statement"),
    ("{for_2027} --spare 3651", "3650"),
    ("{for_2027} --spare -1", "--spare"),
    ("{for_2027} --spare 1.5", "--spare"),
    ("{for_2027} --researcher Nobody", "matches no researcher"),
    ("f r --statement 2027-10-15 --fellowship Aurora", "matches no fellowship"),
    ("f r --statement 2027-10-15", "--fellowship is needed"),
    ("{for_aurora}", "--fellowship needs --statement"),
    ("f r --researcher Ines", "--researcher needs --statement"),
    ("f r --spare 30", "--spare needs --statement"),
    ("f r --spare 0", "--spare needs --statement"),
  )

  with_tool(() => {
    ran = run_command(command)
    expect ran.exit_code == 2 and ran.stdout.is_empty()
    expect ran.stderr.lines()[0].contains(reason)
  })
}

test "a reader that goes away ends the tool with 141" with scenarios {
  with_tool(() => {
    process = start_command("f r")
    process.close_output()
    expect process.wait_for_exit(1m) == 141
  })
}

test "a fellowship is named as its file names it" with scenarios {
  with_tool(() => {
    command = `f r --fellowship " boreal award" --statement 2024-02-01`
    barest = run_command(command).stdout
    expect barest.lines()[1] == "For Boreal Award, at the round of 2024-02-01."
    expect not barest.contains("Ada")

    roomy = run_command("{command} --spare 500")
    expect roomy.stdout.contains("\nCareer age claimed: 961 days\nDays to spare: 500\n")
    expect roomy == CommandResult { stdout: roomy.stdout }
  })
}

test "a researcher's name has to match just one, and can't forge a line" with scenarios {
  with_tool(() => {
    names = ["Omar", "Zo\u{eb}\nLi", "OMAR "]
    write_researchers(names.map(name => Draft { name, doctorate: date("2024-01-01") }))
    expect run_command("{for_2027} --researcher \"zoe\u{308}\nli \"").stdout
      .starts_with("== Statement of career age: Zo\u{eb}\u{fffd}Li ==\n")
    expect run_command("{for_2027} --researcher Omar")
      == refused(2, `--researcher "Omar" matches several researchers`)
    expect run_command(for_2027)
      == refused(2, "--researcher is needed, as 3 researchers are listed")

    write_researchers([])
    expect run_command(for_2027) == refused(2, "no researcher is listed")
  })
}

test "an exact match doesn't choose between two spellings of one name" with scenarios {
  with_tool(() => {
    write_researchers(["Sıla", "Sila"].map(name => Draft { ..example.ines(), name }))
    expect run_command("{for_2027} --researcher Sila")
      == refused(2, `--researcher "Sila" matches several researchers`)
  })
}

test "a Turkish name is found in capitals, and printed without its direction mark" with scenarios {
  with_tool(() => {
    write_researchers([Draft { ..example.ines(), name: "Ayşe Yılmaz\u{200e}" }])
    expect run_command(for_2027 + ` --researcher "AYŞE YILMAZ"`)
      == CommandResult { stdout: example.statement.replace("Ines Tremblay", "Ayşe Yılmaz") }
  })
}

test "an option finds a name just if it's a spelling of it" (seed: u64) {
  pair = spellings.drawn_pair(seed)
  listed: List<Text> = ["Omar", pair.second]
  if pair.is_same {
    expect position_of("researcher", pair.first, listed) == 1
  } else {
    expect position_of("researcher", pair.first, listed) fails Failure { exit_code: 2, .. }
  }
}
