// career-age FELLOWSHIPS RESEARCHERS
//   [--statement DATE [--researcher NAME] [--fellowship NAME] [--spare DAYS]]
//
// Reads two JSON files, and reports on every researcher for every fellowship, or prints one
// researcher's statement for one round.
import cli
import io
import json { Json }
import system
import time { Date }
import ./career
import ./history { Researcher }
import ./names
import ./policy { Fellowship }
import ./report
import ./statement { Refusal, Spare }

// Finds each researcher's career age and last eligible round for each fellowship.
data Options {
  fellowships: cli.File,  // a JSON list of fellowships and their policies
  researchers: cli.File,  // a JSON list of researchers and their histories
  statement: Date?,       // print a statement for this round, to send to the funder
  researcher: Text?,      // whose statement it is, if the file lists several
  fellowship: Text?,      // which fellowship it's for, if the file lists several
  spare: Spare?,          // the days that it should have to spare, or 0 if this is left out
}
  where statement is not none or researcher is none, "--researcher needs --statement",
    statement is not none or fellowship is none, "--fellowship needs --statement",
    statement is not none or spare is none, "--spare needs --statement"

Options is cli.Cli {
  fellowships as "FELLOWSHIPS",
  researchers as "RESEARCHERS",
  statement as "--statement DATE",
  researcher as "--researcher NAME",
  fellowship as "--fellowship NAME",
  spare as "--spare DAYS"
}

type Failure { exit_code: u8, message: Text }

// An unknown field is refused, since a misspelled one would silently change someone's age.
fn read_list<T: Json + Owned>(file: cli.File) -> List<T> {
  contents = io.read(file.path()) catch e { fail Failure { exit_code: 2, message: "{e}" } }
  json.decode_strict<List<T>>(contents) catch e {
    fail Failure { exit_code: 1, message: "{file}: {e}" }
  }
}

fn run(options: Options) {
  fellowships = read_list<Fellowship>(options.fellowships)
  researchers = read_list<Researcher>(options.researchers)
  round = options.statement else return print_reports(researchers, fellowships)

  who = position_of("researcher", options.researcher, researchers.map(each => each.name))
  which = position_of("fellowship", options.fellowship, fellowships.map(each => each.name))
  print_statement(researchers[who], fellowships[which], round, options.spare else 0)
}

// Finds the one name that the option `--kind` means.
fn position_of(kind: Str, wanted: Text?, listed: [Text]) -> Size {
  if listed.is_empty() {
    fail Failure { exit_code: 2, message: "no {kind} is listed" }
  }

  name = wanted else {
    if listed.size == 1 { return 0 }
    fail Failure {
      exit_code: 2,
      message: "--{kind} is needed, as {listed.size} {kind}s are listed",
    }
  }

  key = names.key(name)
  keys = listed.map(each => names.key(each))
  if keys.count(each => each == key) > 1 {
    fail Failure { exit_code: 2, message: "--{kind} \"{name}\" matches several {kind}s" }
  }

  keys.find(key)
    else fail Failure { exit_code: 2, message: "--{kind} \"{name}\" matches no {kind}" }
}

fn print_statement(researcher: Researcher, fellowship: Fellowship, round: Date, spare: Spare) {
  for job in statement.jobs_left_out(researcher, fellowship, round) {
    Log.line("career-age: {system.unquoted_line("{job}")}")
  }

  found = statement.prepare(researcher, fellowship, round, spare) catch refusal {
    fail Failure { exit_code: exit_code_for(refusal), message: "--statement {round}: {refusal}" }
  }

  io.with_stdout(print => print(found.text)) catch e { fail lost_output(e) }
  if found.days_to_spare < spare {
    Log.line("career-age: only {found.days_to_spare} of the {spare} days asked for are to spare")
  }
}

table exit_code_for(refusal: Refusal) -> u8 {
  :spare_out_of_range or :unlisted_round                   => 2
  :before_doctorate or :missed_by(_) or :want_of_papers(_) => 4
  :illness_with_job_left_out                               => 4
}

fn print_reports(researchers: [Researcher], fellowships: [Fellowship]) {
  io.with_stdout(print => {
    var is_first = true
    for researcher in researchers {
      for fellowship in fellowships {
        if not is_first { print("\n") }
        is_first = false
        print(report.text(researcher, fellowship, career.assess(researcher, fellowship)))
      }
    }
  }) catch e {
    fail lost_output(e)
  }
}

fn lost_output(cause: io.Error) -> Failure {
  Failure { exit_code: 3, message: "the output is incomplete: {cause}" }
}

fn main() -> u8 {
  options = cli.read<Options>("career-age", reject_repeats: true) catch e { return cli.report(e) }
  run(options) catch failure {
    return io.report(failure.exit_code, "career-age: {system.unquoted_line(failure.message)}")
  }

  0
}
