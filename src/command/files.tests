// How the command takes what's typed in its files: mistakes, slips and spellings.
import server/scenarios { CommandResult, run_command, write_file }
import ../example { adas_leave, associate, illness }
import ../length { Rounding }
import ../main {
  figures, for_2027, for_aurora, refused, with_tool, write_fellowships, write_researchers,
}
import ../policy { Fellowship }
import ../samples { Draft, child, date, length_of }

// Rewrites a word wherever the example's files have it. This is only for tests of how a file is
// typed, since no value can hold a misspelled field.
fn mistype(written: Str, typed: Str) {
  write_file("f", example.fellowships_file.replace(written, typed))
  write_file("r", example.researchers_file.replace(written, typed))
}

// The example's history, with Ada renamed, and listed again under a second name.
fn with_ada_twice(name: Str, again: Str) -> Draft {
  var history = example.ines()
  history.leaves[adas_leave].child = name
  history.children = [child(name, "2022-03-10"), child(again, "2022-03-10")]
  history
}

test "a mistake in a file is named, and nothing is reported" with scenarios {
  with_tool(() => {
    mistype("part_time", "parttime")
    expect run_command("f r") == CommandResult {
      exit_code: 1,
      stderr: "career-age: f: \"[0].discounts\": line 11: parttime isn't allowed here. Did you mean part_time?\n",
    }

    mistype("2024-03-29", "2023-03-29")
    expect run_command("f r") == CommandResult {
      exit_code: 1,
      stderr: "career-age: r: \"[0].leaves[1]\": ends before it starts\n",
    }
  })
}

test "a mistake anywhere in a file stops a statement too" with scenarios {
  with_tool(() => {
    mistype("max_discount", "maximum")
    ran = run_command(for_2027)
    expect ran.exit_code == 1 and ran == run_command("f r")
  })
}

test "papers that aren't true or false, or are on a child, are a mistake" with scenarios {
  not_on_a_child = `children[0]": line 14: the name at column 80 isn't allowed here`
  (entry, papers, reason) = each(
    (`"Research associate"`, `"no"`, "jobs[1].papers"),
    (`"Research associate"`, `"false"`, "jobs[1].papers"),
    (`"Research associate"`, "null", "jobs[1].papers"),
    (`"kind": "illness"`, "0", "leaves[1].papers"),
    (`"kind": "illness"`, "null", "leaves[1].papers"),
    (`"role": "birth_parent"`, "false", not_on_a_child),
    (`"role": "birth_parent"`, "true", not_on_a_child),
  )

  with_tool(() => {
    mistype(entry, "{entry}, \"papers\": {papers}")
    ran = run_command(each("f r", for_2027))
    expect ran.exit_code == 1 and ran.stdout.is_empty()
    expect ran.stderr.contains(reason)
  })
}

test "a slip in a history is named, even under a policy that discounts nothing" with scenarios {
  var repeated = example.ines(), unemployed = example.ines(), early = example.ines()
  repeated.jobs[associate].title = "postdoc "
  repeated.jobs[associate].from = date("2020-09-01")
  unemployed.leaves[illness].kind = :unemployment
  early.leaves[adas_leave].from = date("2021-03-01")
  (history, slip) = each(
    (repeated, "a job entered twice, with the same title and start"),
    (unemployed, "unemployment during a job"),
    (early, "parental leave that starts more than 365 days before its child is born"),
  )
  plain = Fellowship {
    name: "Plain",
    limit: length_of("5 years"),
    rounding: Rounding { direction: :up, unit: :days },
    rounds: [date("2025-01-01")],
  }

  with_tool(() => {
    write_fellowships([plain])
    write_researchers([history])
    expect run_command("f r") == refused(1, "r: \"[0]\": has {slip}")
  })
}

test "a child can't earn twice under two spellings" with scenarios {
  (name, again) = each(
    ("Işık", "IŞIK"),
    ("İpek", "ipek"),
    ("N'Dia", "N’Dia"),
    ("Ada Mae", "Ada  Mae"),
    ("Ada", "Ada\u{200b}"),
    ("Ada", "Ada\u{200e}"),
  )

  with_tool(() => {
    write_researchers([with_ada_twice(name, again)])
    expect run_command("{for_aurora} --statement 2028-10-15")
      == refused(1, `r: "[0]": has two children with the same name`)
  })
}

test "two children whose names differ by an accent both earn" with scenarios {
  with_tool(() => {
    write_researchers([with_ada_twice("Zoé", "Zoe")])
    expect figures(run_command("{for_aurora} --statement 2028-10-15").stdout)
        .count(line => line.contains("extension of 18 months"))
      == 2
  })
}

test "direction marks are left out of every name, title and document" with scenarios {
  mark = each("\u{200e}", "\u{200f}")
  word = each("Ines", "Ada", "associate", "Aurora", "diploma", "contract", "certificate")
  with_tool(() => {
    mistype(word, "{mark}{word}{mark}")
    expect run_command("f r") == CommandResult { stdout: example.report }
    expect run_command(for_2027) == CommandResult { stdout: example.statement }
  })
}
