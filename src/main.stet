// career-age FELLOWSHIPS RESEARCHERS
//
// Reads two JSON files, and reports on every researcher for every fellowship.
import cli
import io
import json { Json }
import system
import ./career
import ./history { Researcher }
import ./policy { Fellowship }
import ./report

// Finds each researcher's career age and last eligible round for each fellowship.
data Options {
  fellowships: cli.File,  // a JSON list of fellowships and their policies
  researchers: cli.File,  // a JSON list of researchers and their histories
}

Options is cli.Cli { fellowships as "FELLOWSHIPS", researchers as "RESEARCHERS" }

type Failure { exit_code: u8, message: Text }

// An unknown field is refused, since a misspelled one would silently change someone's age.
fn read_list<T: Json + Owned>(file: cli.File) -> List<T> {
  contents = io.read(file.path()) catch e { fail Failure { exit_code: 2, message: "{e}" } }
  json.decode_strict<List<T>>(contents) catch e {
    fail Failure { exit_code: 1, message: "{file}: {e}" }
  }
}

fn run(options: Options) {
  fellowships = read_list<Fellowship>(options.fellowships)
  researchers = read_list<Researcher>(options.researchers)

  io.with_stdout(print => {
    var is_first = true
    for researcher in researchers {
      for fellowship in fellowships {
        if not is_first { print("\n") }
        is_first = false
        print(report.text(researcher, fellowship, career.assess(researcher, fellowship)))
      }
    }
  }) catch e {
    fail Failure { exit_code: 3, message: "the output is incomplete: {e}" }
  }
}

fn main() -> u8 {
  options = cli.read<Options>("career-age") catch e { return cli.report(e) }
  run(options) catch failure {
    return io.report(failure.exit_code, "career-age: {system.unquoted_line(failure.message)}")
  }

  0
}
