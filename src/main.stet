// towcover CALLOUTS RATES
//
// Reads the two files, and prints a statement for each callout.
import cli
import io
import system
import ./callouts_file
import ./incidents { Ruling }
import ./input { BadFile }
import ./ledger { BadFiles, Refusal }
import ./pricing { Rates }
import ./rates_file { Club }
import ./report

// Splits each tow's cost between the club and the member, and says why.
data Options {
  callouts: cli.File,  // a CSV with the columns id, member, plan, vehicle, fault, time and miles
  rates: cli.File,  // lines such as "hookup fee = 65", "rate per mile = 4.50" and "plan Basic = 5"
}

Options is cli.Cli { callouts as "CALLOUTS", rates as "RATES" }

type Failure = refused(List<Refusal>) | unreadable(Text) | output_lost(Text)

fn read_input(file: cli.File) -> Text {
  io.read_text(file.path()) catch e { fail Failure.unreadable(e.unquoted()) }
}

fn read_callouts_file(file: cli.File, club: Club) -> ledger.File {
  ledger.File { name: file.text(), contents: callouts_file.read_callouts(read_input(file), club) }
}

// A blank line comes between statements.
fn spaced_statement(rulings: [Ruling], at: Size, rates: Rates) -> Text {
  statement = report.statement(rulings, at, rates)
  if at == 0 { statement } else { "\n{statement}" }
}

// Each ruling's statement, once and in order.
spec fn statements(rulings: [Ruling], rates: Rates) -> [u8] {
  range_list(0, rulings.size).flat_map(at => spaced_statement(rulings, at, rates).bytes)
}

fn print_statements(rulings: [Ruling], rates: Rates) fails io.Error {
  claim if succeeds { io.printed() == statements(rulings, rates) }

  io.with_stdout(add => for at in 0..rulings.size { add(spaced_statement(rulings, at, rates)) })
}

fn run(options: Options) {
  // Nothing is billed unless both files were accepted whole.
  claim before io.with_stdout(_) { rates_file.read_club returned _ and ledger.merge returned _ }

  claim never uses Stdout except [io.with_stdout]

  // Each reader is given the whole of a file, so nothing is filtered out before it's checked.
  claim before rates_file.read_club(text) {
    any io.read_text returned whole { text == whole }
  }

  claim before callouts_file.read_callouts(text, _) {
    any io.read_text returned whole { text == whole }
  }

  // What's printed is the statements for just the callouts that were read, at the club's rates.
  claim if succeeds {
    any callouts_file.read_callouts(_, used) returned accepted {
      rates_file.read_club returned used and any ledger.merge(file, _) returned merged {
        file.contents == accepted and any incidents.adjudicate(judged, rates) returned ruled {
          judged == merged.new and rates == used.rates and io.printed() == statements(ruled, rates)
        }
      }
    }
  }

  club = rates_file.read_club(read_input(options.rates)) catch BadFile(bad) {
    fail Failure.refused([Refusal { file: options.rates.text(), problems: bad.problems }])
  }

  callouts = read_callouts_file(options.callouts, club)
  tows = ledger.merge(callouts, []) catch BadFiles(bad) { fail Failure.refused(bad.refusals) }
  rulings = incidents.adjudicate(tows.new, club.rates)
  print_statements(rulings, club.rates) catch e {
    fail Failure.output_lost("the output is incomplete: {e.text()}")
  }
}

// Prints one line on standard error, with any control characters escaped, and returns the code.
fn report_error(exit_code: u8, message: Str) -> u8 {
  claim result == exit_code

  io.report(exit_code, "towcover: {system.unquoted_line(message)}")
}

fn report_refusals(refusals: [Refusal]) -> u8 {
  claim result == 1

  for refusal in refusals {
    for problem in refusal.problems {
      place = if problem.line is some(line) { "{refusal.file}:{line}" } else { refusal.file }
      _ = report_error(1, "{place}: {problem.message}")
    }
  }

  count = refusals.sum(refusal => refusal.problems.size)
  report_error(1, "nothing was billed: mend {count.with_noun("problem", "problems")} and run again")
}

fn main() -> u8 {
  claim never uses Stdout except [run, cli.read, cli.report]
  claim run.calls.size <= 1

  // Good arguments always lead to a run, and the exit code is 0 just when that run billed everyone.
  claim after cli.read<Options>(_, _, _, _, _) returned parsed { run(parsed) called }
  claim if run called { (result == 0) == (run returned _) }

  options = cli.read<Options>("towcover") catch e { return cli.report(e) }
  run(options) catch failure {
    return match failure {
      :refused(refusals) => report_refusals(refusals)
      :unreadable(message) => report_error(2, message)
      :output_lost(message) => report_error(3, message)
    }
  }

  0
}
