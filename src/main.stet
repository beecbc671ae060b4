// rangecheck SCORE ROSTER --min-voices N
import cli
import io
import system
import ./coverage { Minimum, can_cover }
import ./ensemble { Ensemble }
import ./mistakes { Mistake }
import ./notation
import ./report { Report }
import ./roster
import ./singers { Choir, Singer }

// Lists the required notes of a choral score that too few available singers can cover.
// Exits with 0 if the piece passes, 1 if it fails, and 2 if it couldn't be checked.
data Options {
  score: cli.File,  // the piece, in the notation that README.md describes
  roster: cli.File,  // a CSV file of name, section, lowest, highest, available and maybe helps
  minimum: Minimum = 1,  // the number of voices that each note needs
  assign: Bool,  // also suggest who sings each note
  guests: List<cli.File>,  // another choir's roster, whose singers count as yours do
}

Options is cli.Cli {
  score as "SCORE", roster as "ROSTER", minimum as "-m --min-voices N", guests as "--guests FILE"
}

type Unchecked { message: Text }

fn refusal(file: cli.File, mistake: Mistake) -> Unchecked {
  Unchecked { message: "{file.text()}: {mistake}" }
}

fn load<T: Owned>(file: cli.File, parse: fn(Str) -> T fails Mistake) -> T {
  text = io.read_text(file.path()) catch e { fail Unchecked { message: "{e.unquoted()}" } }
  parse(text) catch e { fail refusal(file, e) }
}

// The singers of all the rosters that have been read.
spec fn singers_read() -> [Singer] {
  roster.parse.calls.flat_map(call => if call.result is some(listed) { listed.singers } else { [] })
}

fn enlist(edit everyone: Ensemble, file: cli.File) {
  listed = load(file, text => roster.parse(file.text(), text))
  everyone.add(listed) catch e { fail refusal(file, e) }
}

// Prints the report, and returns whether the piece passes.
fn run(options: Options) -> Bool {
  // The files that were named are the ones that are checked, with the minimum that was set.
  claim before notation.parse(text) {
    last io.read_text(path, _) returned contents
      and path == options.score.path()
      and text == contents
  }

  claim before roster.parse(_, text) {
    last io.read_text(path, _) returned contents
      and ([options.roster] + options.guests).get(roster.parse.calls.size) is some(file)
      and path == file.path()
      and text == contents
  }

  // The choir is everyone in those rosters, and nobody is in it twice.
  claim before coverage.assess(_, choir, _) {
    roster.parse.calls.size == 1 + options.guests.size
      and ensemble.are_people_of(choir.singers, singers_read())
  }

  // Guests never spoil a piece that the director's own singers can manage.
  claim if succeeds {
    last notation.parse returned piece
      and roster.parse.calls.first() is some(first)
      and first.result is some(own)
      and every hosts: Choir {
        if is_permutation(hosts.singers, own.singers) {
          result or not can_cover(piece, hosts, options.minimum)
        }
      }
  }

  // The verdict is exact, and is printed after the tables of short notes.
  claim if succeeds {
    last notation.parse returned piece
      and last coverage.assess(_, choir, _) returned _
      and result == can_cover(piece, choir, options.minimum)
      and io.printed() is some(output)
      and report.is_report(output, piece, choir, options.minimum)
  }

  piece = load(options.score, notation.parse)
  var everyone = Ensemble()
  enlist(edit everyone, options.roster)
  spec own = everyone.rosters[0]
  for file in options.guests {
    invariant ensemble.rows_of(everyone.rosters) == singers_read()
    invariant everyone.rosters.first() == own

    enlist(edit everyone, file)
  }

  choir = everyone.choir()
  proof coverage.guests_spoil_nothing(piece, own.singers, choir, options.minimum)
  findings = Report {
    coverage: coverage.assess(piece, choir, options.minimum),
    piece,
    choir,
    guests: everyone.rosters[1..],  // The first is the director's own.
  }

  io.with_stdout(print => print(findings.render(options.assign))) catch e {
    fail Unchecked { message: "the report is incomplete: {e}" }
  }

  findings.coverage.passes()
}

fn main() -> u8 {
  // The exit code is the verdict on what the command line names. Apart from help, only `run`
  // prints.
  claim before run(given) {
    last cli.read<Options>(_, _, _, _, _) returned typed and given == typed
  }

  claim after cli.read<Options>(_, _, _, _, _) returned _ { run.calls.size == 1 }
  claim if run returned true { result == 0 }
  claim if run returned false { result == 1 }
  claim if run failed _ { result == 2 }
  claim never uses Stdout except [run, cli.read, cli.report]

  options = cli.read<Options>("rangecheck") catch e { return cli.report(e) }
  passes = run(options) catch e {
    return io.report(2, "rangecheck: {system.unquoted_line(e.message)}")
  }

  if passes { 0 } else { 1 }
}
