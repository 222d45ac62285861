// towcover CALLOUTS RATES
//
// Reads the two files, and prints a statement for each callout.
import cli
import io
import system
import ./callouts_file
import ./incidents
import ./input { BadFile }
import ./rates_file
import ./report

// Splits each tow's cost between the club and the member, and says why.
data Options {
  callouts: cli.File,  // a CSV with the columns id, member, plan, vehicle, fault, time and miles
  rates: cli.File,  // lines such as "hookup fee = 65", "rate per mile = 4.50" and "plan Basic = 5"
}

Options is cli.Cli { callouts as "CALLOUTS", rates as "RATES" }

type Failure = refused(file: Text, BadFile) | unreadable(Text) | output_lost(Text)

fn read_input(file: cli.File) -> Text {
  io.read_text(file.path()) catch e { fail Failure.unreadable(e.unquoted()) }
}

fn run(options: Options) {
  // Nothing is billed unless both files were accepted whole.
  claim before io.with_stdout(_) {
    rates_file.read_club returned _ and callouts_file.read_callouts returned _
  }

  club = rates_file.read_club(read_input(options.rates)) catch BadFile(bad) {
    fail Failure.refused(options.rates.text(), bad)
  }

  callouts = callouts_file.read_callouts(read_input(options.callouts), club) catch BadFile(bad) {
    fail Failure.refused(options.callouts.text(), bad)
  }

  rulings = incidents.adjudicate(callouts, club.rates)
  io.with_stdout(
    add => for at in 0..rulings.size {
      if at > 0 { add("\n") }
      add(report.statement(rulings, at, club.rates))
    }
  ) catch e {
    fail Failure.output_lost("the output is incomplete: {e.text()}")
  }
}

// Prints one line on standard error, with any control characters escaped, and returns the code.
fn report_error(exit_code: u8, message: Str) -> u8 {
  io.report(exit_code, "towcover: {system.unquoted_line(message)}")
}

fn report_refusal(file: Str, bad: BadFile) -> u8 {
  for problem in bad.problems {
    place = if problem.line is some(line) { "{file}:{line}" } else { "{file}" }
    _ = report_error(1, "{place}: {problem.message}")
  }

  report_error(
    1,
    "nothing was billed: mend {bad.problems.size.with_noun("problem", "problems")} and run again",
  )
}

fn main() -> u8 {
  options = cli.read<Options>("towcover") catch e { return cli.report(e) }
  run(options) catch failure {
    return match failure {
      :refused(file, bad) => report_refusal(file, bad)
      :unreadable(message) => report_error(2, message)
      :output_lost(message) => report_error(3, message)
    }
  }

  0
}
