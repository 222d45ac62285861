// What stops a run: bad rates, bad rows, headers that run on and damaged files.
import csv
import unicode
import server/scenarios { CommandResult, run_command, write_file }
import ../callouts_file
import ../main { ann_first, ann_repeat, nothing_new, refused, rows, with_tool }
import ../messages { already_billed, header_runs_on, too_far, unknown_plan }
import ../rates_file
import ../samples { columns, csv_of, rates_text }

test "bad rates stop the run" with scenarios {
  with_tool(() => {
    write_file("bad", rates_text.replace("hookup fee", "hookup"))
    expect run_command("tows bad") == refused([
      `bad:1: "hookup" isn't hookup fee, rate per mile, longest tow or plan NAME`,
      "bad: hookup fee isn't set",
    ])
  })
}

test "a bad first tow stops its repeat from being billed" with scenarios {
  with_tool(() => {
    write_file("bad", csv_of(rows).replace("-04:00,3", "-04:00,3\u{1b}"))
    expect run_command("bad rates")
      == refused(["bad:2: miles has a line break or a control character: U+001B"])
  })
}

test "a refusal gives the code of a character that can't be seen" with scenarios {
  with_tool(() => {
    write_file("tows", csv_of(["C1,Ann Lee,Basic,ABC 123\u{200e},battery,2027-01-02T14:00:00Z,5"]))
    expect run_command("tows rates")
      == refused(["tows:2: vehicle has a line break or a control character: U+200E"])

    write_file("tows", csv_of(["C1,Ann Lee,Basic,ABC 123,battery,2027-01-02T14:00:00Z,1\u{200b}2"]))
    advice = "should be a number such as 12.50, with no sign"
    expect run_command("tows rates") == refused([
      "tows:2: miles \"1\u{200b}2\" {advice}, but it has the invisible character U+200B",
    ])
  })
}

test "a quoted cell can have no space outside its quotes" with scenarios {
  (member, problem) =
    each((` "Lee, Ann"`, csv.ErrorKind.bare_quote), (`"Lee, Ann" `, :text_after_quote))
  with_tool(() => {
    write_file("tows", csv_of(["C1,{member},Basic,ABC 123,battery,2027-01-02T14:00:00Z,5"]))
    expect run_command("tows rates")
      == refused(["tows:2: {problem.message()}, so the rest wasn't checked"])
  })
}

test "a tow that's longer than the longest stops the run" with scenarios {
  (setting, limit, miles) =
    each(("", "1000", "84211"), ("", "1000", "1000.01"), ("Longest Tow = 300", "300", "300.01"))
  tows = csv_of([
    "C1,Bob,Plus,XYZ 789,engine,2027-01-02T08:00:00Z,{limit}",
    "C2,Ann,Basic,ABC 123,battery,2027-01-02T09:00:00Z,{miles}",
  ])
  with_tool(() => {
    write_file("tows", tows)
    write_file("rates", rates_text + setting)
    expect run_command("tows rates") == refused([too_far("tows:3", miles, limit)])
  })
}

test "a bad record in a billed file stops the run, and every file's are listed" with scenarios {
  with_tool(() => {
    write_file("tows", csv_of([ann_repeat]))
    write_file("fri", csv_of([]))
    write_file("sat", csv_of([ann_first, "C7,Bo Diaz,Gold,XYZ 789,brakes,2027-01-02T15:00:00Z,2"]))
    no_plan = unknown_plan("sat:3", "Gold")
    expect run_command("tows rates fri sat") == refused([no_plan])

    write_file("tows", csv_of(["{ann_repeat}00"]))
    write_file("fri", "")
    expect run_command("tows rates fri sat")
      == refused([too_far("tows:2", "1200", "1000"), "fri:1: there's no header row", no_plan])
  })
}

test "a header that runs on into a callout is refused, in either form of time" with scenarios {
  last_heading = each("", ",note")
  row = "C1,Ann,Basic,V1,belt,2027-01-02T09:00{each(":00", "")}Z,5{last_heading}"
  below = each("", "\n{ann_repeat}{last_heading}")
  with_tool(() => {
    write_file("tows", "{columns}{last_heading}{row}{below}")
    expect run_command("tows rates") == refused([header_runs_on("tows:1")])
  })
}

test "the tows below a billed heading without seconds are ruled on" with scenarios {
  billed = """
    id,member,plan,vehicle,fault,time,miles,2027-01-02T23:59Z
    C1,Ann Lee,Basic,ABC 123,battery,2027-01-02T14:00:00Z,3,

    """
  stdout = """
    C2: club pays $74.00, Ann Lee owes $45.00, of $119.00
      ABC123 was towed 12 miles for battery at 2027-01-03T22:30:00Z.
      Repeat of C1: same vehicle and fault, within 48 hours of 2027-01-02T14:00:00Z.
      The Basic plan covers 5 miles per incident: 2 miles available, 0 miles left after this tow.
      The club pays the $65.00 hookup fee and for 2 miles, and the member for 10 miles, at $4.50 a mile.

    Total: 1 new, 0 corrected, 0 already billed: club pays $74.00, members owe $45.00, of $119.00

    """
  with_tool(() => {
    write_file("tows", csv_of(["C2,Ann Lee,Basic,ABC 123,battery,2027-01-03T22:30:00Z,12"]))
    write_file("billed", billed)
    expect run_command("tows rates billed") == CommandResult { stdout }
  })
}

test "a billed file may have a heading that's a time without seconds, and be sent again"
    with scenarios {
  first = each(ann_first, "C1,Ann Lee,Basic,ABC 123,battery,2027-01-02T14:00:00Z,3")
  billed = "{columns},2027-01-02T23:59Z\n{first},\n"
  with_tool(() => {
    write_file("sat", billed)
    expect run_command("sat rates sat") == nothing_new(copies: 1)

    write_file("tows", "{billed}{ann_repeat},\n")
    expect run_command("tows rates sat") == refused([header_runs_on("tows:1")])
  })
}

test "a billed file's heading can't be a time with seconds, and then its rows aren't read"
    with scenarios {
  with_tool(() => {
    write_file("sat", "{columns},2027-01-02T23:59:00Z\n{ann_first},\n")
    write_file("tows", csv_of(["{ann_first}0"]))
    expect run_command("tows rates sat") == refused([header_runs_on("sat:1")])
    expect run_command("sat rates sat")
      == refused([header_runs_on("sat:1"), header_runs_on("sat:1")])
  })
}

test "a header that runs on is its file's only problem, unless the file's ids are all billed"
    with scenarios {
  amended = "{columns},2027-01-02T23:59Z\n{ann_first}0,\nx\n"
  with_tool(() => {
    write_file("sat", csv_of([ann_first]))
    write_file("tows", "{amended}{ann_repeat},\n")
    expect run_command("tows rates sat") == refused([header_runs_on("tows:1")])

    write_file("tows", amended)
    expect run_command("tows rates sat")
      == refused([already_billed("tows:2", "C1", "sat:2"), "tows:3: expected 8 cells, but found 1"])
  })
}

fn damaged(text: Str, position: u16, new_byte: u8?) -> List<u8> {
  var bytes = copy text.bytes
  at = Int(position) % bytes.size
  if new_byte is some(byte) { bytes[at] = byte } else { bytes.truncate(at) }
  bytes
}

// The first cell of each row below the header. This is only right for a file with no quoted cell.
fn ids_in(file: Str) -> List<Text> {
  file.lines()[1..]
    .filter(line => not line.is_blank())
    .map(line => Text(unicode.trim(line.cut(',').0)))
    .sorted()
}

fn billed_ids(stdout: Str) -> List<Text> {
  stdout.lines()
    .filter(line => line.contains(": club pays "))
    .map(line => Text(line.cut_text(": club pays ").0))
    .sorted()
}

test "a damaged file is billed in full or refused, and never both" (
  in_rates: Bool,
  position: u16,
  new_byte: u8?,
) with scenarios {
  with_tool(() => {
    bytes = damaged(if in_rates { rates_text } else { csv_of(rows) }, position, new_byte)
    write_file(if in_rates { "rates" } else { "tows" }, bytes)
    result = run_command("tows rates")
    if result.exit_code == 0 {
      expect result.stderr == ""
      expect billed_ids(result.stdout)
        == ids_in(if in_rates { csv_of(rows) } else { bytes.utf8_lossy() })
    } else {
      expect result.exit_code == if bytes.utf8() is none { 2 } else { 1 }
      expect result.stdout == "" and result.stderr != ""
    }
  })
}

// A drawn byte is seldom one of those that could join, split or hide a row.
test "no damage to the file's structure loses a row" {
  club = rates_file.read_club(rates_text)
  new_byte = each(u8('\n'), '\r', ',', '"', ' ', '#')
  for position in 0..csv_of(rows).size {
    text = damaged(csv_of(rows), u16(position), new_byte).utf8_lossy()
    contents = callouts_file.read_callouts(text, club)
    if not contents.own_problems.is_empty() { continue }
    expect contents.records.map(record => record.callout.id).sorted() == ids_in(text)
  }
}
