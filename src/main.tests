// Runs the real main on a simulated machine. This file has the helpers for that, and the tests of
// arguments, unreadable files and lost output. Each other subject has a file in runs/.
import server/scenarios { CommandResult, run_command, start_command, write_file }
import ./samples { columns, csv_of, rates_text }

// The clocks go back on 7 November, so C2 is exactly 48 hours after C1, and C3 a second more.
pub const rows: List<Text> = [
  "C1,Ann,Basic,ABC 123,Battery,2027-11-06T09:00:00-04:00,3",
  "C2,Ann,basic,abc-123,battery,2027-11-08T08:00:00-05:00,12",
  "C3,Ann,Basic,ABC123,battery,2027-11-08T13:00:01Z,6",
  "C4,Ann,Basic,ABC123,flat tire,2027-11-07T12:00:00Z,5",
  "C5,Bob,Plus,XYZ9,battery,2027-11-07T12:00:00Z,60.25",
  "C6,Cy,Plus,XYZ9,battery,2027-11-07T12:00:00Z,50",
]

pub const ann_first = "C1,Ann Lee,Basic,ABC 123,battery,2027-01-02T09:00:00-05:00,3"
pub const ann_repeat = "C2,Ann Lee,Basic,ABC 123,battery,2027-01-03T22:30:00Z,12"

// Runs the scene on a machine that has the files "rates" and "tows".
pub fn with_tool(scene: fn()) {
  scenarios.run(
    main,
    autostart: false,
    files: [("rates", rates_text), ("tows", csv_of(rows))],
    scene,
  )
}

pub fn first_lines(stdout: Str) -> List<Text> {
  stdout.split_text("\n\n").map(statement => Text(statement.cut('\n').0))
}

pub fn failed(exit_code: u8, message: Str) -> CommandResult {
  CommandResult { exit_code, stderr: "towcover: {message}\n" }
}

pub fn refused(problems: [Text]) -> CommandResult {
  ending = "nothing was billed: mend {problems.size.with_noun("problem", "problems")} and run again"
  lines = problems + [ending]
  CommandResult { exit_code: 1, stderr: lines.map(line => "towcover: {line}\n").join("") }
}

pub fn total_too_large() -> CommandResult {
  failed(1, "nothing was billed: the total is too large to count")
}

pub fn unknown_member(name: Str) -> CommandResult { failed(2, "no callouts for member \"{name}\"") }

// A run that has nothing to bill or correct, and this many copies.
pub fn nothing_new(copies: Int) -> CommandResult {
  sums = "club pays $0.00, members owe $0.00, of $0.00"
  CommandResult { stdout: "Total: 0 new, 0 corrected, {copies} already billed: {sums}\n" }
}

test "no callouts, a missing file and wrong arguments" with scenarios {
  with_tool(() => {
    write_file("empty", columns)
    expect run_command("empty rates") == CommandResult {}
    expect run_command("x rates") == failed(2, "x: no such file or folder")
    expect run_command("tows").exit_code == 2
    expect run_command("--help").stdout.contains("CALLOUTS RATES")
    expect run_command("--help").stdout.contains("--member NAME")
  })
}

test "a reader that goes away ends the tool with 141" with scenarios {
  with_tool(() => {
    process = start_command("tows rates")
    process.close_output()
    expect process.wait_for_exit(1m) == 141
  })
}

test "an unreadable billed file exits with 2, even after a bad record" with scenarios {
  with_tool(() => {
    write_file("bad", "")
    expect run_command(each("tows rates x", "tows rates tows x", "bad rates bad x"))
      == failed(2, "x: no such file or folder")
  })
}
