// towcover CALLOUTS RATES [BILLED...] [--member NAME]
//
// Reads the files, and prints a statement for each callout that no earlier run has billed, and a
// correction for each billed tow whose shares have changed.
import cli
import io
import system
import ./billing { Bill, Total }
import ./callouts_file
import ./input { BadFile }
import ./ledger { BadFiles, Refusal }
import ./members { UnknownMember }
import ./pricing { Rates }
import ./rates_file { Club }
import ./report

// Splits each tow's cost between the club and the member, and says why.
data Options {
  callouts: cli.File,  // a CSV with the columns id, member, plan, vehicle, fault, time and miles
  rates: cli.File,  // lines such as "hookup fee = 65", "rate per mile = 4.50" and "plan Basic = 5"
  billed: List<cli.File>,  // every callouts file that earlier runs billed
  // show just this member's statements and corrections, and total just those
  member: members.Name?,
}

Options is cli.Cli {
  callouts as "CALLOUTS", rates as "RATES", billed as "BILLED", member as "--member NAME"
}

type Failure =
  | refused(List<Refusal>)
  | unknown_member(Text)
  | total_too_large
  | unreadable(Text)
  | output_lost(Text)

fn read_input(file: cli.File) -> Text {
  io.read_text(file.path()) catch e { fail Failure.unreadable(e.unquoted()) }
}

fn read_callouts_file(file: cli.File, club: Club) -> ledger.File {
  claim if succeeds {
    any callouts_file.read_callouts(_, used) returned contents {
      identical(used, club) and contents == result.contents
    }
  }

  claim if succeeds { ledger.callouts_in(result).all_distinct(tow => tow.id) }

  ledger.File { name: file.text(), contents: callouts_file.read_callouts(read_input(file), club) }
}

// A blank line comes between entries, and between the last one and the total.
fn spaced(at: Size, take text: Text) -> Text {
  if at == 0 { text } else { "\n{text}" }
}

fn spaced_entry(bill: Bill, at: Size, rates: Rates) -> Text {
  spaced(at, report.entry_text(bill.rulings, bill.entries[at], rates))
}

fn ending(bill: Bill, total: Total?) -> Text {
  if total is some(sums) { spaced(bill.entries.size, report.total_text(sums)) } else { "" }
}

// Each entry's text, once and in order, and then any total.
spec fn output(bill: Bill, total: Total?, rates: Rates) -> [u8] {
  range_list(0, bill.entries.size).flat_map(at => spaced_entry(bill, at, rates).bytes)
    + ending(bill, total).bytes
}

fn print_bill(bill: Bill, total: Total?, rates: Rates) fails io.Error {
  claim if succeeds { io.printed() == output(bill, total, rates) }

  io.with_stdout(add => {
    for at in 0..bill.entries.size { add(spaced_entry(bill, at, rates)) }
    add(ending(bill, total))
  })
}

fn run(options: Options) {
  // Nothing is billed unless all the files were accepted whole.
  claim before io.with_stdout(_) { rates_file.read_club returned _ and ledger.merge returned _ }

  // A name that has no tow gets no output, so it can't pass for a member who owes nothing.
  claim before io.with_stdout(_) { members.shown_part(_, options.member) returned _ }

  claim never uses Stdout except [io.with_stdout]

  // Each reader is given the whole of a file, so nothing is filtered out before it's checked.
  claim before rates_file.read_club(text) {
    any io.read_text returned whole { text == whole }
  }

  claim before callouts_file.read_callouts(text, _) {
    any io.read_text returned whole { text == whole }
  }

  // The files that are merged are those on the command line, read with the club's plans.
  claim before ledger.merge(file, files) {
    any rates_file.read_club returned used {
      read_callouts_file(options.callouts, used) returned file
        and files.size == options.billed.size
        and every at, each in files { read_callouts_file(options.billed[at], used) returned each }
    }
  }

  // What's printed is the bill for just the callouts that were read, at the club's rates, and
  // for just the member who was asked for. The total is of the entries that are printed.
  claim if succeeds {
    any callouts_file.read_callouts(_, used) returned accepted {
      rates_file.read_club returned used and any ledger.merge(file, _) returned merged {
        file.contents == accepted and any billing.bill(billed, new, rates) returned made {
          billed == merged.billed
            and new == merged.new
            and rates == used.rates
            and any members.shown_part(whole, name) returned shown {
              whole == made
                and name == options.member
                and io.printed() == output(
                  shown,
                  if options.billed.is_empty() {
                    none
                  } else {
                    shown.total(merged.copies.count(tow => members.is_shown(tow, name)))
                  },
                  rates,
                )
            }
        }
      }
    }
  }

  club = rates_file.read_club(read_input(options.rates)) catch BadFile(bad) {
    fail Failure.refused([Refusal { file: options.rates.text(), problems: bad.problems }])
  }

  callouts = read_callouts_file(options.callouts, club)
  billed_files = options.billed.map(file => read_callouts_file(file, club))
  tows = ledger.merge(callouts, billed_files) catch BadFiles(bad) {
    fail Failure.refused(bad.refusals)
  }

  already_billed = members.count_shown(take tows.copies, options.member)

  // Everyone's tows are ruled on first, since members who share a vehicle share its allowance.
  whole_bill = billing.bill(tows.billed, take tows.new, club.rates)
  bill = members.shown_part(whole_bill, options.member) catch UnknownMember(unknown) {
    fail Failure.unknown_member(unknown.name)
  }

  var total: Total? = none
  if not options.billed.is_empty() {
    total = bill.total(already_billed) else fail Failure.total_too_large
  }

  print_bill(bill, total, club.rates) catch e {
    fail Failure.output_lost("the output is incomplete: {e.text()}")
  }
}

// Prints one line on standard error, with any control characters escaped, and returns the code.
fn report_error(exit_code: u8, message: Str) -> u8 {
  claim result == exit_code

  io.report(exit_code, "towcover: {system.unquoted_line(message)}")
}

fn report_refusals(refusals: [Refusal]) -> u8 {
  claim result == 1

  for refusal in refusals {
    for problem in refusal.problems {
      place = if problem.line is some(line) { "{refusal.file}:{line}" } else { refusal.file }
      _ = report_error(1, "{place}: {problem.message}")
    }
  }

  count = refusals.sum(refusal => refusal.problems.size)
  report_error(1, "nothing was billed: mend {count.with_noun("problem", "problems")} and run again")
}

fn main() -> u8 {
  claim never uses Stdout except [run, cli.read, cli.report]
  claim run.calls.size <= 1

  // Good arguments always lead to a run, and the exit code is 0 just when that run billed everyone.
  claim after cli.read<Options>(_, _, _, _, _) returned parsed { run(parsed) called }
  claim if run called { (result == 0) == (run returned _) }

  options = cli.read<Options>("towcover", reject_repeats: true) catch e { return cli.report(e) }
  run(options) catch failure {
    return match failure {
      :refused(refusals) => report_refusals(refusals)
      :unknown_member(name) => report_error(2, "no callouts for member \"{name}\"")
      :total_too_large => report_error(1, "nothing was billed: the total is too large to count")
      :unreadable(message) => report_error(2, message)
      :output_lost(message) => report_error(3, message)
    }
  }

  0
}
