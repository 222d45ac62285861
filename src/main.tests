// These tests run the real main on a simulated machine.
import random
import unicode
import server/scenarios { CommandResult, run_command, start_command, write_file }
import ./messages { already_billed, header_runs_on, placeholder, same_tow, too_far, unknown_plan }
import ./model { Plan, Prices, Tow, two_places }
import ./samples { columns, csv_of, rates_text }
import ./spellings { respell_fault, respell_member, respell_name, respell_plate }

// The clocks go back on 7 November, so C2 is exactly 48 hours after C1, and C3 a second more.
const rows: List<Text> = [
  "C1,Ann,Basic,ABC 123,Battery,2027-11-06T09:00:00-04:00,3",
  "C2,Ann,basic,abc-123,battery,2027-11-08T08:00:00-05:00,12",
  "C3,Ann,Basic,ABC123,battery,2027-11-08T13:00:01Z,6",
  "C4,Ann,Basic,ABC123,flat tire,2027-11-07T12:00:00Z,5",
  "C5,Bob,Plus,XYZ9,battery,2027-11-07T12:00:00Z,60.25",
  "C6,Cy,Plus,XYZ9,battery,2027-11-07T12:00:00Z,50",
]

fn with_tool(scene: fn()) {
  scenarios.run(
    main,
    autostart: false,
    files: [("rates", rates_text), ("tows", csv_of(rows))],
    scene,
  )
}

fn first_lines(stdout: Str) -> List<Text> {
  stdout.split_text("\n\n").map(statement => Text(statement.cut('\n').0))
}

fn failed(exit_code: u8, message: Str) -> CommandResult {
  CommandResult { exit_code, stderr: "towcover: {message}\n" }
}

fn refused(problems: [Text]) -> CommandResult {
  ending = "nothing was billed: mend {problems.size.with_noun("problem", "problems")} and run again"
  lines = problems + [ending]
  CommandResult { exit_code: 1, stderr: lines.map(line => "towcover: {line}\n").join("") }
}

fn total_too_large() -> CommandResult {
  failed(1, "nothing was billed: the total is too large to count")
}

fn unknown_member(name: Str) -> CommandResult { failed(2, "no callouts for member \"{name}\"") }

// A run that has nothing to bill or correct, and this many copies.
fn nothing_new(copies: Int) -> CommandResult {
  sums = "club pays $0.00, members owe $0.00, of $0.00"
  CommandResult { stdout: "Total: 0 new, 0 corrected, {copies} already billed: {sums}\n" }
}

test "each callout is billed, in time order" with scenarios {
  with_tool(() => {
    result = run_command("tows rates")
    expect result.exit_code == 0 and result.stderr == ""
    expect first_lines(result.stdout) == [
      "C1: club pays $78.50, Ann owes $0.00, of $78.50",
      "C4: club pays $87.50, Ann owes $0.00, of $87.50",
      "C5: club pays $336.13, Bob owes $0.00, of $336.13",
      "C6: club pays $243.87, Cy owes $46.13, of $290.00",
      "C2: club pays $74.00, Ann owes $45.00, of $119.00",
      "C3: club pays $87.50, Ann owes $4.50, of $92.00",
    ]
  })
}

test "shuffling the file changes no byte of the output" (seed: u16) with scenarios {
  var shuffled = copy rows, rng = random.new(seed)
  rng.shuffle(edit shuffled)
  with_tool(() => {
    write_file("shuffled", csv_of(shuffled))
    expect run_command("shuffled rates") == run_command("tows rates")
  })
}

// Half are whole numbers, so that a tow often uses up an allowance exactly.
fn random_amount(most: Int, edit rng: random.Rng) -> Int {
  if rng.below(2) == 0 { 100 * rng.below(most + 1) } else { rng.below(100 * most + 1) }
}

const member_names: List<Text> = [
  "Ann",
  "ANN",
  "Ann.",
  "A.nn",
  "Ann Lee",
  "Ann\u{ff0e}Lee",
  "Ann… Lee",
  "Lee, Bo",
  "lee,  bo",
  "Lee. Bo",
]

// There are few values, so that tows often tie, repeat and land on or just past a window's end.
fn random_tow(number: Int, plans: [Plan], edit rng: random.Rng) -> Tow {
  Tow {
    id: "C{number}",
    member: member_names[rng.below(member_names.size)],
    plan: plans[rng.below(plans.size)],
    vehicle: ["ABO12", "AB012"][rng.below(2)],
    fault: ["flat tire", "flat tires", "flattire"][rng.below(3)],
    second: 86_400 * (1 + rng.below(8)) + rng.below(2),
    miles: random_amount(9, edit rng),
  }
}

// Leaves out any that differs from another only in id, since that would stop the run.
fn random_tows(count: Int, plans: [Plan], edit rng: random.Rng) -> List<Tow> {
  var tows = List<Tow>()
  for number in 0..count {
    tow = random_tow(number, plans, edit rng)
    if model.find_same_tow(tow, tows) is none { tows.push(tow) }
  }

  tows
}

// Spells the names in any way, and gives the time in any zone, with or without its :00 seconds.
fn row_of(tow: Tow, edit rng: random.Rng) -> Text {
  (offset, minutes) = [("Z", 0), ("-05:00", -300), ("+05:30", 330)][rng.below(3)]
  clock = model.clock_text(tow.second + 60 * minutes)
  local = if rng.below(2) == 0 { clock.trim_suffix(":00") } else { clock[..] }
  plan = respell_name(tow.plan.name, edit rng)
  vehicle = respell_plate(tow.vehicle, edit rng)
  fault = respell_fault(tow.fault, edit rng)
  "{tow.id},\"{tow.member}\",{plan},{vehicle},\"{fault}\",{local}{offset},{two_places(tow.miles)}"
}

// Draws rates and tows, and writes the rates file.
fn random_club(edit rng: random.Rng) -> (Prices, List<Tow>) {
  prices = Prices { hookup_fee: random_amount(90, edit rng), per_mile: random_amount(9, edit rng) }
  plans = ["Basic", "Plus RV"].map(name => Plan { name, allowance: random_amount(15, edit rng) })
  tows = random_tows(rng.below(40), plans, edit rng)
  var settings = plans.map(plan => "plan {plan.name} = {two_places(plan.allowance)}")
  settings.push("hookup fee = {two_places(prices.hookup_fee)}")
  settings.push("rate per mile = {two_places(prices.per_mile)}")

  // The limit is often just enough for the longest tow, and so is less than its incident's total.
  longest = (tows.map(tow => tow.miles).max() else 0) + rng.below(2)
  if rng.below(4) > 0 { settings.push("longest tow = {two_places(longest)}") }
  rng.shuffle(edit settings)
  write_file("rates", settings.join("\n"))
  (prices, tows)
}

// Returns the tows in the order that they were written.
fn write_shuffled(name: Str, tows: [Tow], edit rng: random.Rng) -> List<Tow> {
  var shuffled = copy tows
  rng.shuffle(edit shuffled)
  write_file(name, csv_of(shuffled.map(tow => row_of(tow, edit rng))))
  shuffled
}

// Writes about a third of the tows, whatever their times, so that files overlap and tows come late.
fn write_export(name: Str, tows: [Tow], edit rng: random.Rng) -> List<Tow> {
  chosen = tows.filter(_ => rng.below(3) == 0)
  write_shuffled(name, chosen, edit rng)
}

// Writes an export for each day. Returns the files' names, and each of their tows once.
fn write_days(count: Int, tows: [Tow], edit rng: random.Rng) -> (List<Text>, List<Tow>) {
  names = List.filled_by(count, day => "day{day}")
  var written = List<Tow>()
  for name in names {
    for tow in write_export(name, tows, edit rng) { written.push_unique(tow) }
  }

  (names, written)
}

test "the whole output is a simple model's, for any tows and rates" (seed: u32) with scenarios {
  with_tool(() => {
    var rng = random.new(seed)
    (prices, tows) = random_club(edit rng)
    _ = write_shuffled("tows", tows, edit rng)
    expect run_command("tows rates") == CommandResult { stdout: model.output(tows, prices) }
  })
}

test "punctuation in a fault or a plate doesn't give a repeat a fresh allowance" with scenarios {
  tows = """
    id,member,plan,vehicle,fault,time,miles,notes
    C1,Ann,Basic,ABC 123,flat tire,2027-01-02T08:00:00Z,3,"rim 17"", bent"
    C2,Ann,Basic,ABC 123,flat-tire,2027-01-02T09:00:00Z,5,
    C3,Ann,Basic,ABC 123,"Flat, tire.",2027-01-02T10:00:00Z,5,
    C4,Ann,Basic,A.B.C.123,flat tire,2027-01-02T11:00:00Z,5,

    """
  stdout = """
    C1: club pays $78.50, Ann owes $0.00, of $78.50
      ABC123 was towed 3 miles for flat tire at 2027-01-02T08:00:00Z.
      New incident: no earlier tow of this vehicle for this fault.
      The Basic plan covers 5 miles per incident: 5 miles available, 2 miles left after this tow.
      The club pays the $65.00 hookup fee and for 3 miles, and the member for 0 miles, at $4.50 a mile.

    C2: club pays $74.00, Ann owes $13.50, of $87.50
      ABC123 was towed 5 miles for flat tire at 2027-01-02T09:00:00Z.
      Repeat of C1: same vehicle and fault, within 48 hours of 2027-01-02T08:00:00Z.
      The Basic plan covers 5 miles per incident: 2 miles available, 0 miles left after this tow.
      The club pays the $65.00 hookup fee and for 2 miles, and the member for 3 miles, at $4.50 a mile.

    C3: club pays $65.00, Ann owes $22.50, of $87.50
      ABC123 was towed 5 miles for flat tire at 2027-01-02T10:00:00Z.
      Repeat of C1: same vehicle and fault, within 48 hours of 2027-01-02T08:00:00Z.
      The Basic plan covers 5 miles per incident: 0 miles available, 0 miles left after this tow.
      The club pays the $65.00 hookup fee and for 0 miles, and the member for 5 miles, at $4.50 a mile.

    C4: club pays $65.00, Ann owes $22.50, of $87.50
      ABC123 was towed 5 miles for flat tire at 2027-01-02T11:00:00Z.
      Repeat of C1: same vehicle and fault, within 48 hours of 2027-01-02T08:00:00Z.
      The Basic plan covers 5 miles per incident: 0 miles available, 0 miles left after this tow.
      The club pays the $65.00 hookup fee and for 0 miles, and the member for 5 miles, at $4.50 a mile.

    """
  with_tool(() => {
    write_file("tows", tows)
    expect run_command("tows rates") == CommandResult { stdout }
  })
}

test "other words, other signs and a letter for a digit each get their own" with scenarios {
  tows = """
    id,member,plan,vehicle,fault,time,miles
    C1,Ann,Basic,AB0 123,flat tire,2027-01-02T08:00:00Z,5
    C2,Ann,Basic,AB0 123,flattire,2027-01-02T09:00:00Z,5
    C3,Ann,Basic,AB0 123,flat/tire,2027-01-02T10:00:00Z,5
    C4,Ann,Basic,ABO 123,flat tire,2027-01-02T11:00:00Z,5
    """
  with_tool(() => {
    write_file("tows", tows)
    result = run_command("tows rates")
    expect result.exit_code == 0
    expect first_lines(result.stdout)
      == ["C1", "C2", "C3", "C4"].map(id => "{id}: club pays $87.50, Ann owes $0.00, of $87.50")
  })
}

test "a tow of exactly the longest is billed, and its incident may go further" with scenarios {
  tows = """
    id,member,plan,vehicle,fault,time,miles
    C1,Bob,Plus,XYZ 789,engine,2027-01-02T08:00:00Z,1200
    C2,Bob,Plus,XYZ 789,engine,2027-01-04T08:00:00Z,10

    """
  stdout = """
    C1: club pays $515.00, Bob owes $4950.00, of $5465.00
      XYZ789 was towed 1200 miles for engine at 2027-01-02T08:00:00Z.
      New incident: no earlier tow of this vehicle for this fault.
      The Plus plan covers 100 miles per incident: 100 miles available, 0 miles left after this tow.
      The club pays the $65.00 hookup fee and for 100 miles, and the member for 1100 miles, at $4.50 a mile.

    C2: club pays $65.00, Bob owes $45.00, of $110.00
      XYZ789 was towed 10 miles for engine at 2027-01-04T08:00:00Z.
      Repeat of C1: same vehicle and fault, within 48 hours of 2027-01-02T08:00:00Z.
      The Plus plan covers 100 miles per incident: 0 miles available, 0 miles left after this tow.
      The club pays the $65.00 hookup fee and for 0 miles, and the member for 10 miles, at $4.50 a mile.

    """
  with_tool(() => {
    write_file("tows", tows)
    write_file("rates", "{rates_text}longest tow = 1200\n")
    expect run_command("tows rates") == CommandResult { stdout }
  })
}

test "a tow that's longer than the longest stops the run" with scenarios {
  (setting, limit, miles) =
    each(("", "1000", "84211"), ("", "1000", "1000.01"), ("Longest Tow = 300", "300", "300.01"))
  tows = csv_of([
    "C1,Bob,Plus,XYZ 789,engine,2027-01-02T08:00:00Z,{limit}",
    "C2,Ann,Basic,ABC 123,battery,2027-01-02T09:00:00Z,{miles}",
  ])
  with_tool(() => {
    write_file("tows", tows)
    write_file("rates", rates_text + setting)
    expect run_command("tows rates") == refused([too_far("tows:3", miles, limit)])
  })
}

test "a bad first tow stops its repeat from being billed" with scenarios {
  with_tool(() => {
    write_file("bad", csv_of(rows).replace("-04:00,3", "-04:00,3\u{1b}"))
    expect run_command("bad rates")
      == refused(["bad:2: miles has a line break or a control character: U+001B"])
  })
}

test "bad rates stop the run" with scenarios {
  with_tool(() => {
    write_file("bad", rates_text.replace("hookup fee", "hookup"))
    expect run_command("tows bad") == refused([
      `bad:1: "hookup" isn't hookup fee, rate per mile, longest tow or plan NAME`,
      "bad: hookup fee isn't set",
    ])
  })
}

test "no callouts, a missing file and wrong arguments" with scenarios {
  with_tool(() => {
    write_file("empty", columns)
    expect run_command("empty rates") == CommandResult {}
    expect run_command("x rates") == failed(2, "x: no such file or folder")
    expect run_command("tows").exit_code == 2
    expect run_command("--help").stdout.contains("CALLOUTS RATES")
    expect run_command("--help").stdout.contains("--member NAME")
  })
}

fn damaged(text: Str, position: u16, new_byte: u8?) -> List<u8> {
  var bytes = copy text.bytes
  at = Int(position) % bytes.size
  if new_byte is some(byte) { bytes[at] = byte } else { bytes.truncate(at) }
  bytes
}

// The first cell of each row below the header. This is only right for a file with no quoted cell.
fn ids_in(file: Str) -> List<Text> {
  file.lines()[1..]
    .filter(line => not line.is_blank())
    .map(line => Text(unicode.trim(line.cut(',').0)))
    .sorted()
}

fn billed_ids(stdout: Str) -> List<Text> {
  stdout.lines()
    .filter(line => line.contains(": club pays "))
    .map(line => Text(line.cut_text(": club pays ").0))
    .sorted()
}

test "a damaged file is billed in full or refused, and never both" (
  in_rates: Bool,
  position: u16,
  new_byte: u8?,
) with scenarios {
  with_tool(() => {
    bytes = damaged(if in_rates { rates_text } else { csv_of(rows) }, position, new_byte)
    write_file(if in_rates { "rates" } else { "tows" }, bytes)
    result = run_command("tows rates")
    if result.exit_code == 0 {
      expect result.stderr == ""
      expect billed_ids(result.stdout)
        == ids_in(if in_rates { csv_of(rows) } else { bytes.utf8_lossy() })
    } else {
      expect result.exit_code == if bytes.utf8() is none { 2 } else { 1 }
      expect result.stdout == "" and result.stderr != ""
    }
  })
}

// A drawn byte is seldom one of those that could join, split or hide a row.
test "no damage to the file's structure loses a row" {
  club = rates_file.read_club(rates_text)
  new_byte = each(u8('\n'), '\r', ',', '"', ' ', '#')
  for position in 0..csv_of(rows).size {
    text = damaged(csv_of(rows), u16(position), new_byte).utf8_lossy()
    contents = callouts_file.read_callouts(text, club)
    if not contents.problems.is_empty() { continue }
    expect contents.records.map(record => record.callout.id).sorted() == ids_in(text)
  }
}

test "a reader that goes away ends the tool with 141" with scenarios {
  with_tool(() => {
    process = start_command("tows rates")
    process.close_output()
    expect process.wait_for_exit(1m) == 141
  })
}

const ann_first = "C1,Ann Lee,Basic,ABC 123,battery,2027-01-02T09:00:00-05:00,3"
const ann_repeat = "C2,Ann Lee,Basic,ABC 123,battery,2027-01-03T22:30:00Z,12"

test "a repeat of a billed tow draws on what that tow left" with scenarios {
  stdout = """
    C2: club pays $74.00, Ann Lee owes $45.00, of $119.00
      ABC123 was towed 12 miles for battery at 2027-01-03T22:30:00Z.
      Repeat of C1: same vehicle and fault, within 48 hours of 2027-01-02T14:00:00Z.
      The Basic plan covers 5 miles per incident: 2 miles available, 0 miles left after this tow.
      The club pays the $65.00 hookup fee and for 2 miles, and the member for 10 miles, at $4.50 a mile.

    C3: club pays $155.00, Bo Diaz owes $0.00, of $155.00
      XYZ789 was towed 20 miles for brakes at 2027-01-03T23:00:00Z.
      New incident: no earlier tow of this vehicle for this fault.
      The Plus plan covers 100 miles per incident: 100 miles available, 80 miles left after this tow.
      The club pays the $65.00 hookup fee and for 20 miles, and the member for 0 miles, at $4.50 a mile.

    Total: 2 new, 0 corrected, 0 already billed: club pays $229.00, members owe $45.00, of $274.00

    """
  with_tool(() => {
    write_file("tows", csv_of([
      ann_repeat,
      "C3,Bo Diaz,Plus,XYZ 789,brakes,2027-01-03T23:00:00Z,20",
    ]))
    write_file("sat", csv_of([ann_first]))
    expect run_command("tows rates sat") == CommandResult { stdout }
  })
}

test "overlapping exports, each with its own header, bill no tow twice" with scenarios {
  tows = csv_of([
    "C2,Ann Lee,BASIC,abc-123,Battery.,2027-01-03T17:30:00-05:00,12.00",
    "C4,Ann Lee,Basic,ABC 123,battery,2027-01-04T14:00:00Z,1",
    "C5,Ann Lee,Basic,ABC 123,battery,2027-01-04T14:00:01Z,6",
  ])
  sun = """
    miles,time,fault,vehicle,plan,member,id,note
    12,2027-01-03T22:30:00Z,battery,ABC 123,Basic,Ann Lee,C2,paid
    3,2027-01-02T14:00:00Z,battery,ABC123,Basic,Ann Lee,C1,

    """
  stdout = """
    C4: club pays $65.00, Ann Lee owes $4.50, of $69.50
      ABC123 was towed 1 mile for battery at 2027-01-04T14:00:00Z.
      Repeat of C1: same vehicle and fault, within 48 hours of 2027-01-02T14:00:00Z.
      The Basic plan covers 5 miles per incident: 0 miles available, 0 miles left after this tow.
      The club pays the $65.00 hookup fee and for 0 miles, and the member for 1 mile, at $4.50 a mile.

    C5: club pays $87.50, Ann Lee owes $4.50, of $92.00
      ABC123 was towed 6 miles for battery at 2027-01-04T14:00:01Z.
      New incident: over 48 hours since C1 opened the last one, at 2027-01-02T14:00:00Z.
      The Basic plan covers 5 miles per incident: 5 miles available, 0 miles left after this tow.
      The club pays the $65.00 hookup fee and for 5 miles, and the member for 1 mile, at $4.50 a mile.

    Total: 2 new, 0 corrected, 1 already billed: club pays $152.50, members owe $9.00, of $161.50

    """
  with_tool(() => {
    write_file("tows", tows)
    write_file("sun", sun)
    write_file("sat", csv_of([ann_first]))
    expect run_command("tows rates sun sat") == CommandResult { stdout }
  })
}

test "a billed callout can't be amended" with scenarios {
  with_tool(() => {
    write_file("tows", csv_of([ann_first.replace(",3", ",4"), ann_repeat]))
    write_file("sat", csv_of([ann_first]))
    expect run_command("tows rates sat") == refused([already_billed("tows:2", "C1", "sat:2")])
  })
}

test "a bad record in a billed file stops the run, and every file's are listed" with scenarios {
  with_tool(() => {
    write_file("tows", csv_of([ann_repeat]))
    write_file("fri", csv_of([]))
    write_file("sat", csv_of([ann_first, "C7,Bo Diaz,Gold,XYZ 789,brakes,2027-01-02T15:00:00Z,2"]))
    no_plan = unknown_plan("sat:3", "Gold")
    expect run_command("tows rates fri sat") == refused([no_plan])

    write_file("tows", csv_of(["{ann_repeat}00"]))
    write_file("fri", "")
    expect run_command("tows rates fri sat")
      == refused([too_far("tows:2", "1200", "1000"), "fri:1: there's no header row", no_plan])
  })
}

test "an unreadable billed file exits with 2, even after a bad record" with scenarios {
  with_tool(() => {
    write_file("bad", "")
    expect run_command(each("tows rates x", "tows rates tows x", "bad rates bad x"))
      == failed(2, "x: no such file or folder")
  })
}

test "a late tow that uses up the allowance corrects its billed repeat" with scenarios {
  tows = csv_of([ann_first, "C6,Bo Diaz,Plus,XYZ 789,brakes,2027-01-05T08:00:00Z,20"])
  billed = csv_of([ann_repeat])
  stdout = """
    C1: club pays $78.50, Ann Lee owes $0.00, of $78.50
      ABC123 was towed 3 miles for battery at 2027-01-02T14:00:00Z.
      New incident: no earlier tow of this vehicle for this fault.
      The Basic plan covers 5 miles per incident: 5 miles available, 2 miles left after this tow.
      The club pays the $65.00 hookup fee and for 3 miles, and the member for 0 miles, at $4.50 a mile.

    Correction to C2: club pays $13.50 less, Ann Lee owes $13.50 more
      Was: club $87.50, member $31.50. Now: club $74.00, member $45.00.
      ABC123 was towed 12 miles for battery at 2027-01-03T22:30:00Z.
      Repeat of C1: same vehicle and fault, within 48 hours of 2027-01-02T14:00:00Z.
      The Basic plan covers 5 miles per incident: 2 miles available, 0 miles left after this tow.
      The club pays the $65.00 hookup fee and for 2 miles, and the member for 10 miles, at $4.50 a mile.

    C6: club pays $155.00, Bo Diaz owes $0.00, of $155.00
      XYZ789 was towed 20 miles for brakes at 2027-01-05T08:00:00Z.
      New incident: no earlier tow of this vehicle for this fault.
      The Plus plan covers 100 miles per incident: 100 miles available, 80 miles left after this tow.
      The club pays the $65.00 hookup fee and for 20 miles, and the member for 0 miles, at $4.50 a mile.

    Total: 2 new, 1 corrected, 0 already billed: club pays $220.00, members owe $13.50, of $233.50

    """
  with_tool(() => {
    write_file("tows", tows)
    write_file("billed", billed)
    expect run_command("tows rates billed") == CommandResult { stdout }
  })
}

test "a late tow that moves the 48 hours gives a billed tow its own allowance" with scenarios {
  tows = csv_of(["C9,Ann Lee,Basic,ABC 123,battery,2027-01-01T00:00:00Z,1"])
  billed = csv_of([
    "C1,Ann Lee,Basic,ABC 123,battery,2027-01-02T12:00:00Z,4",
    "C2,Ann Lee,Basic,ABC 123,battery,2027-01-03T12:00:00Z,8",
  ])
  stdout = """
    C9: club pays $69.50, Ann Lee owes $0.00, of $69.50
      ABC123 was towed 1 mile for battery at 2027-01-01T00:00:00Z.
      New incident: no earlier tow of this vehicle for this fault.
      The Basic plan covers 5 miles per incident: 5 miles available, 4 miles left after this tow.
      The club pays the $65.00 hookup fee and for 1 mile, and the member for 0 miles, at $4.50 a mile.

    Correction to C2: club pays $18.00 more, Ann Lee owes $18.00 less
      Was: club $69.50, member $31.50. Now: club $87.50, member $13.50.
      ABC123 was towed 8 miles for battery at 2027-01-03T12:00:00Z.
      New incident: over 48 hours since C9 opened the last one, at 2027-01-01T00:00:00Z.
      The Basic plan covers 5 miles per incident: 5 miles available, 0 miles left after this tow.
      The club pays the $65.00 hookup fee and for 5 miles, and the member for 3 miles, at $4.50 a mile.

    Total: 1 new, 1 corrected, 0 already billed: club pays $87.50, members owe -$18.00, of $69.50

    """
  with_tool(() => {
    write_file("tows", tows)
    write_file("billed", billed)
    expect run_command("tows rates billed") == CommandResult { stdout }
  })
}

test "a late tow that wins a tie sets another plan, for just its own fault" with scenarios {
  tows = csv_of(["C1,Ann Lee,Basic,ABC 123,battery,2027-01-02T14:00:00Z,2"])
  billed = csv_of([
    "C2,Bo Diaz,Plus,ABC 123,battery,2027-01-02T14:00:00Z,60",
    "C3,Bo Diaz,Plus,ABC 123,brakes,2027-01-02T18:00:00Z,60",
  ])
  stdout = """
    C1: club pays $74.00, Ann Lee owes $0.00, of $74.00
      ABC123 was towed 2 miles for battery at 2027-01-02T14:00:00Z.
      New incident: no earlier tow of this vehicle for this fault.
      The Basic plan covers 5 miles per incident: 5 miles available, 3 miles left after this tow.
      The club pays the $65.00 hookup fee and for 2 miles, and the member for 0 miles, at $4.50 a mile.

    Correction to C2: club pays $256.50 less, Bo Diaz owes $256.50 more
      Was: club $335.00, member $0.00. Now: club $78.50, member $256.50.
      ABC123 was towed 60 miles for battery at 2027-01-02T14:00:00Z.
      Repeat of C1: same vehicle and fault, within 48 hours of 2027-01-02T14:00:00Z.
      The Basic plan covers 5 miles per incident: 3 miles available, 0 miles left after this tow.
      The club pays the $65.00 hookup fee and for 3 miles, and the member for 57 miles, at $4.50 a mile.

    Total: 1 new, 1 corrected, 0 already billed: club pays -$182.50, members owe $256.50, of $74.00

    """
  with_tool(() => {
    write_file("tows", tows)
    write_file("billed", billed)
    expect run_command("tows rates billed") == CommandResult { stdout }
  })
}

test "sending a billed file again charges nobody" with scenarios {
  with_tool(() => {
    write_file("tows", csv_of([ann_first, ann_repeat]))
    expect run_command(each("tows rates tows", "tows rates tows tows")) == nothing_new(copies: 2)
  })
}

test "a total that's too large to count stops just a run that would print it" with scenarios {
  with_tool(() => {
    write_file("rates", rates_text.replace("65", "50000000000000000"))
    write_file("tows", csv_of([ann_first, ann_repeat]))
    write_file("empty", columns)
    expect run_command("tows rates empty") == total_too_large()
    expect run_command("tows rates").exit_code == 0
  })
}

test "with billed files too, the whole output is a simple model's" (seed: u32) with scenarios {
  with_tool(() => {
    var rng = random.new(seed)
    (prices, tows) = random_club(edit rng)
    (names, billed) = write_days(1 + rng.below(3), tows, edit rng)
    today = write_export("tows", tows, edit rng)
    expect run_command("tows rates {names.join(" ")}")
      == CommandResult { stdout: model.output_after(billed, today, prices) }
  })
}

test "shuffling the billed files or their rows changes no byte of the output" (seed: u32)
    with scenarios {
  with_tool(() => {
    var rng = random.new(seed), names: List<Text> = ["fri", "sat", "sun"]
    (_, tows) = random_club(edit rng)
    files = (names + ["tows"]).map(name => (name, write_export(name, tows, edit rng)))
    expected = run_command("tows rates {names.join(" ")}")
    for (name, file_tows) in files { _ = write_shuffled(name, file_tows, edit rng) }
    rng.shuffle(edit names)
    expect expected.exit_code == 0 and run_command("tows rates {names.join(" ")}") == expected
  })
}

// Reads an amount such as "13.50, Ann" or "13.50 less, Ann", in cents.
fn cents_at_start(text: Str) -> Int {
  (amount, direction) = text.cut(',').0.cut(' ')
  cents = amount.replace(".", "").to_int() else panic("{amount} is an amount")
  if direction == "less" { -cents } else { cents }
}

// Posts each statement and correction to its tow's account, as a clerk would, from its first line.
fn post(stdout: Str, edit accounts: Map<Text, (Int, Int)>) {
  for line in first_lines(stdout) {
    if line.is_empty() or line.starts_with("Total: ") { continue }
    id = line.trim_prefix("Correction to ").cut(':').0
    expect accounts.has(id) == line.starts_with("Correction to ")
    amounts = line.split('$').list()
    (club, member) = accounts.get(id) else (0, 0)
    accounts[id] = (club + cents_at_start(amounts[1]), member + cents_at_start(amounts[2]))
  }
}

test "run by run, each tow's statement and corrections add up to its bill from one run" (seed: u32)
    with scenarios {
  with_tool(() => {
    var rng = random.new(seed), accounts = Map<Text, (Int, Int)>()
    (_, tows) = random_club(edit rng)
    (names, sent) = write_days(4, tows, edit rng)
    for day, name in names {
      post(run_command("{name} rates {names[..day].join(" ")}").stdout, edit accounts)
    }

    _ = write_shuffled("tows", sent, edit rng)
    var from_one_run = Map<Text, (Int, Int)>()
    post(run_command("tows rates").stdout, edit from_one_run)
    expect accounts.size == sent.size and accounts == from_one_run
  })
}

test "a member is shown just their own statements, with no total" with scenarios {
  tows = csv_of([
    "C3,Ann Lee,Basic,ABC 123,battery,2027-01-03T17:30:00-05:00,12",
    "C2,Bo Diaz,Plus,XYZ 789,flat tire,2027-01-02T18:00:00Z,40",
    "C1,Ann Lee,Basic,ABC 123,battery,2027-01-02T09:00:00-05:00,3",
    "C4,Cy Park,Basic,JKL 456,engine,2027-01-04T08:00:00Z,9",
  ])
  stdout = """
    C1: club pays $78.50, Ann Lee owes $0.00, of $78.50
      ABC123 was towed 3 miles for battery at 2027-01-02T14:00:00Z.
      New incident: no earlier tow of this vehicle for this fault.
      The Basic plan covers 5 miles per incident: 5 miles available, 2 miles left after this tow.
      The club pays the $65.00 hookup fee and for 3 miles, and the member for 0 miles, at $4.50 a mile.

    C3: club pays $74.00, Ann Lee owes $45.00, of $119.00
      ABC123 was towed 12 miles for battery at 2027-01-03T22:30:00Z.
      Repeat of C1: same vehicle and fault, within 48 hours of 2027-01-02T14:00:00Z.
      The Basic plan covers 5 miles per incident: 2 miles available, 0 miles left after this tow.
      The club pays the $65.00 hookup fee and for 2 miles, and the member for 10 miles, at $4.50 a mile.

    """
  with_tool(() => {
    write_file("tows", tows)
    expect run_command(`tows rates --member "Ann Lee"`) == CommandResult { stdout }
  })
}

test "the whole name has to match, in any case or spacing, and is shown as written" with scenarios {
  tows = csv_of([
    "C1,Ann Leeson,Basic,QRS 111,engine,2027-01-02T08:00:00Z,7",
    "C2,ANN LEE,Basic,ABC 123,battery,2027-01-02T10:00:00Z,4",
    "C3,Ann Lee,Basic,ABC 123,flat tire,2027-01-02T15:00:00Z,6.5",
  ])
  stdout = """
    C2: club pays $83.00, ANN LEE owes $0.00, of $83.00
      ABC123 was towed 4 miles for battery at 2027-01-02T10:00:00Z.
      New incident: no earlier tow of this vehicle for this fault.
      The Basic plan covers 5 miles per incident: 5 miles available, 1 mile left after this tow.
      The club pays the $65.00 hookup fee and for 4 miles, and the member for 0 miles, at $4.50 a mile.

    C3: club pays $87.50, Ann Lee owes $6.75, of $94.25
      ABC123 was towed 6.5 miles for flat tire at 2027-01-02T15:00:00Z.
      New incident: no earlier tow of this vehicle for this fault.
      The Basic plan covers 5 miles per incident: 5 miles available, 0 miles left after this tow.
      The club pays the $65.00 hookup fee and for 5 miles, and the member for 1.5 miles, at $4.50 a mile.

    """
  with_tool(() => {
    write_file("tows", tows)
    expect run_command(`--member "ann  lee" tows rates`) == CommandResult { stdout }
  })
}

// Ann and Bo each have a late tow, a correction and a copy. Di's tow is new, and Cy's is billed.
fn with_four_members(scene: fn()) {
  with_tool(() => {
    write_file("tows", csv_of([
      "C1,Ann Lee,Basic,ABC 123,battery,2027-01-02T14:00:00Z,3",
      "C2,Ann Lee,Basic,ABC 123,battery,2027-01-03T22:30:00Z,12",
      "C3,Bo Diaz,Basic,XYZ 789,flat tire,2027-01-03T23:00:00Z,8",
      "C5,Bo Diaz,Basic,XYZ 789,flat tire,2027-01-03T09:00:00Z,5",
      "C6,Di Shaw,Plus,MNO 222,lockout,2027-01-04T09:00:00Z,2",
    ]))
    write_file("mon", csv_of([
      "C2,Ann Lee,Basic,ABC 123,battery,2027-01-03T22:30:00Z,12",
      "C3,Bo Diaz,Basic,XYZ 789,flat tire,2027-01-03T23:00:00Z,8",
      "C4,Cy Park,Plus,JKL 456,engine,2027-01-03T23:30:00Z,30",
    ]))
    scene()
  })
}

test "a member's total has just their own statements, corrections and copies" with scenarios {
  stdout = """
    C1: club pays $78.50, Ann Lee owes $0.00, of $78.50
      ABC123 was towed 3 miles for battery at 2027-01-02T14:00:00Z.
      New incident: no earlier tow of this vehicle for this fault.
      The Basic plan covers 5 miles per incident: 5 miles available, 2 miles left after this tow.
      The club pays the $65.00 hookup fee and for 3 miles, and the member for 0 miles, at $4.50 a mile.

    Correction to C2: club pays $13.50 less, Ann Lee owes $13.50 more
      Was: club $87.50, member $31.50. Now: club $74.00, member $45.00.
      ABC123 was towed 12 miles for battery at 2027-01-03T22:30:00Z.
      Repeat of C1: same vehicle and fault, within 48 hours of 2027-01-02T14:00:00Z.
      The Basic plan covers 5 miles per incident: 2 miles available, 0 miles left after this tow.
      The club pays the $65.00 hookup fee and for 2 miles, and the member for 10 miles, at $4.50 a mile.

    Total: 1 new, 1 corrected, 1 already billed: club pays $65.00, members owe $13.50, of $78.50

    """
  with_four_members(() => {
    arguments = each(`tows rates mon --member "Ann Lee"`, `tows rates --member "Ann Lee" mon`)
    expect run_command(arguments) == CommandResult { stdout }
  })
}

test "a member with only a new tow has none of the others' copies counted" with scenarios {
  stdout = """
    C6: club pays $74.00, Di Shaw owes $0.00, of $74.00
      MNO222 was towed 2 miles for lockout at 2027-01-04T09:00:00Z.
      New incident: no earlier tow of this vehicle for this fault.
      The Plus plan covers 100 miles per incident: 100 miles available, 98 miles left after this tow.
      The club pays the $65.00 hookup fee and for 2 miles, and the member for 0 miles, at $4.50 a mile.

    Total: 1 new, 0 corrected, 0 already billed: club pays $74.00, members owe $0.00, of $74.00

    """
  with_four_members(() => {
    expect run_command(`--member "Di Shaw" tows rates mon`) == CommandResult { stdout }
  })
}

test "a member with nothing new or corrected gets just the total" with scenarios {
  with_four_members(() => {
    expect run_command(`tows rates mon --member "Cy Park"`) == nothing_new(copies: 0)
  })
}

test "another member's tow still uses up the allowance, and causes a correction" with scenarios {
  bo_first = ann_first.replace("Ann Lee", "Bo Diaz")
  with_tool(() => {
    write_file("both", csv_of([bo_first, ann_repeat]))
    expect first_lines(run_command(`both rates --member "Ann Lee"`).stdout)
      == ["C2: club pays $74.00, Ann Lee owes $45.00, of $119.00"]

    write_file("tows", csv_of([bo_first]))
    write_file("sun", csv_of([ann_repeat]))
    expect first_lines(run_command(`tows rates sun --member "Ann Lee"`).stdout) == [
      "Correction to C2: club pays $13.50 less, Ann Lee owes $13.50 more",
      "Total: 0 new, 1 corrected, 0 already billed: club pays -$13.50, members owe $13.50, of $0.00",
    ]
  })
}

test "only the member's own total has to be small enough to count" with scenarios {
  with_four_members(() => {
    write_file("rates", rates_text.replace("65", "50000000000000000"))
    write_file("empty", columns)
    expect run_command(`tows rates empty --member "Di Shaw"`).exit_code == 0
    expect run_command(`tows rates empty --member "Ann Lee"`) == total_too_large()
  })
}

test "a name with no tow in any file is a mistake, and is repeated as it was given" with scenarios {
  name = each("Ann Leigh", "Ann", " aNN  Leigh ", "Ann-Lee", "Zoë O’Neil")
  with_four_members(() => {
    write_file("empty", columns)
    files = each("tows rates mon", "tows rates", "empty rates", "empty rates empty")
    expect run_command("{files} --member '{name}'") == unknown_member(name)
  })
}

test "a blank, missing or second name is a wrong argument, whatever the files" with scenarios {
  (name, problem) = each(
    ("''", "can't be blank"),
    ("'  '", "can't be blank"),
    ("'\t\u{a0}\u{200b}'", "can't be blank"),
    ("'. \u{ff0e}…'", "can't be blank"),
    ("", "needs a value"),
    ("Ann --member Bob", "was given twice"),
  )
  with_tool(() => {
    result = run_command("{each("tows", "missing")} rates --member {name}")
    expect result.exit_code == 2 and result.stdout == "" and result.stderr.contains(problem)
  })
}

test "anyone's bad record stops a member's run, and comes before an unknown name" with scenarios {
  with_tool(() => {
    write_file("tows", csv_of([ann_first, "C7,Bo Diaz,Gold,XYZ 789,brakes,2027-01-02T15:00:00Z,2"]))
    expect run_command("tows rates --member '{each("Ann Lee", "Bo Diaz", "Ann Leigh")}'")
      == refused([unknown_plan("tows:3", "Gold")])
  })
}

test "for one member too, the whole output is a simple model's" (seed: u32) with scenarios {
  with_tool(() => {
    var rng = random.new(seed)
    (prices, tows) = random_club(edit rng)
    (files, billed) = write_days(rng.below(4), tows, edit rng)
    today = write_export("tows", tows, edit rng)
    for name in ["Ann", "Ann Lee", "Lee, Bo", "Lee Bo"] {
      typed = respell_member(name, edit rng)
      expected = if not (today + billed).any(tow => model.is_shown(tow, name)) {
        unknown_member(typed)
      } else if files.is_empty() {
        CommandResult { stdout: model.output(today, prices, name) }
      } else {
        CommandResult { stdout: model.output_after(billed, today, prices, name) }
      }

      expect run_command("tows rates {files.join(" ")} --member '{typed}'") == expected
    }
  })
}

test "a billed tow isn't billed again under another id" with scenarios {
  with_tool(() => {
    write_file("tows", csv_of([
      "7,Ann Lee,Basic,ABC 123,battery,2027-01-02T14:00:00Z,5",
      "8,Bo Diaz,Plus,XYZ 789,brakes,2027-01-03T08:00:00Z,20",
    ]))
    write_file("billed", csv_of(["007,Ann Lee,Basic,ABC 123,battery,2027-01-02T14:00:00Z,5"]))
    expect run_command("tows rates billed{each("", " --member 'Bo Diaz'")}")
      == refused([same_tow("tows:2", "7", "007", "billed:2")])
  })
}

test "of two new rows for one tow, the later line is the bad one" with scenarios {
  with_tool(() => {
    write_file("tows", csv_of([
      "C1,Ann Lee,Basic,ABC 123,battery,2027-01-02T14:00:00Z,5",
      "C2,Bo Diaz,Plus,XYZ 789,brakes,2027-01-03T08:00:00Z,20",
      "c1,Ann Lee,BASIC,abc-123,Battery.,2027-01-02T09:00:00-05:00,5.00",
    ]))
    expect run_command("tows rates") == refused([same_tow("tows:4", "c1", "C1", "tows:2")])
  })
}

test "a run is refused for just the new rows that the model finds bad" (seed: u32) with scenarios {
  with_tool(() => {
    var rng = random.new(seed), problems = List<Text>()
    (prices, with_plates) = random_club(edit rng)
    stand_in = model.placeholders[rng.below(model.placeholders.size)]
    drawn = with_plates.map(tow => {
      if rng.below(8) == 0 { Tow { ..tow, vehicle: stand_in } } else { tow }
    })

    renumbered = drawn.filter(_ => rng.below(4) == 0).map(tow => Tow { ..tow, id: "0{tow.id}" })
    tows = drawn + renumbered
    billed = write_export("billed", tows, edit rng)
    today = write_export("tows", tows, edit rng)
    for at, tow in today {
      if billed.has(tow) { continue }
      earlier = billed + today[..at]
      if model.find_same_tow(tow, earlier) is some(n) {
        place = if n < billed.size { "billed:{n + 2}" } else { "tows:{n - billed.size + 2}" }
        problems.push(same_tow("tows:{at + 2}", tow.id, earlier[n].id, place))
      } else if tow.vehicle == stand_in {
        problems.push(placeholder("tows:{at + 2}", stand_in))
      }
    }

    accepted = CommandResult { stdout: model.output_after(billed, today, prices) }
    expect run_command("tows rates billed")
      == if problems.is_empty() { accepted } else { refused(problems) }
    expect run_command("billed rates billed")
      == CommandResult { stdout: model.output_after(billed, billed, prices) }
  })
}

test "a placeholder doesn't join two strangers' tows" with scenarios {
  with_tool(() => {
    write_file("tows", csv_of([
      "C1,Ann Lee,Basic,N/A,battery,2027-01-02T09:00:00Z,5",
      "C2,Bob Diaz,Plus,N/A,battery,2027-01-02T12:00:00Z,80",
    ]))
    expect run_command("tows rates")
      == refused([placeholder("tows:2", "N/A"), placeholder("tows:3", "N/A")])
  })
}

test "a placeholder is a whole vehicle, and never a fault" with scenarios {
  with_tool(() => {
    write_file("tows", csv_of([
      "C1,Ann Lee,Basic,NA 1,unknown,2027-01-02T09:00:00Z,5",
      "C2,Bob Diaz,Plus,No-Plate,battery,2027-01-02T12:00:00Z,80",
    ]))
    expect run_command("tows rates") == refused([placeholder("tows:3", "NOPLATE")])
  })
}

test "renumbered rows and placeholders that are already billed are ruled on as before"
    with scenarios {
  seven = "7,Ann Lee,Basic,ABC 123,battery,2027-01-02T14:00:00Z,5"
  no_plate = "C3,Bob Diaz,Plus,N/A,brakes,2027-01-02T15:00:00Z,80"
  stdout = """
    C4: club pays $65.00, Ann Lee owes $22.50, of $87.50
      ABC123 was towed 5 miles for battery at 2027-01-02T14:00:01Z.
      Repeat of 007: same vehicle and fault, within 48 hours of 2027-01-02T14:00:00Z.
      The Basic plan covers 5 miles per incident: 0 miles available, 0 miles left after this tow.
      The club pays the $65.00 hookup fee and for 0 miles, and the member for 5 miles, at $4.50 a mile.

    C5: club pays $87.50, Cy Park owes $4.50, of $92.00
      NONE2 was towed 6 miles for unknown at 2027-01-03T08:00:00Z.
      New incident: no earlier tow of this vehicle for this fault.
      The Basic plan covers 5 miles per incident: 5 miles available, 0 miles left after this tow.
      The club pays the $65.00 hookup fee and for 5 miles, and the member for 1 mile, at $4.50 a mile.

    Total: 2 new, 0 corrected, 2 already billed: club pays $152.50, members owe $27.00, of $179.50

    """
  with_tool(() => {
    write_file("tows", csv_of([
      seven,
      no_plate,
      "C4,Ann Lee,Basic,ABC 123,battery,2027-01-02T14:00:01Z,5",
      "C5,Cy Park,Basic,NONE 2,unknown,2027-01-03T08:00:00Z,6",
    ]))
    write_file("billed", csv_of(["00{seven}", seven, no_plate]))
    expect run_command("tows rates billed") == CommandResult { stdout }
  })
}

test "a full stop in a name doesn't hide a member's tow, but a comma makes another name"
    with scenarios {
  stdout = """
    C2: club pays $65.00, Ann B Lee owes $22.50, of $87.50
      ABC123 was towed 5 miles for battery at 2027-01-03T09:00:00Z.
      Repeat of C1: same vehicle and fault, within 48 hours of 2027-01-02T14:00:00Z.
      The Basic plan covers 5 miles per incident: 0 miles available, 0 miles left after this tow.
      The club pays the $65.00 hookup fee and for 0 miles, and the member for 5 miles, at $4.50 a mile.

    C4: club pays $74.00, ANN B.LEE owes $0.00, of $74.00
      ABC123 was towed 2 miles for flat tire at 2027-01-03T11:00:00Z.
      New incident: no earlier tow of this vehicle for this fault.
      The Basic plan covers 5 miles per incident: 5 miles available, 3 miles left after this tow.
      The club pays the $65.00 hookup fee and for 2 miles, and the member for 0 miles, at $4.50 a mile.

    Total: 2 new, 0 corrected, 0 already billed: club pays $139.00, members owe $22.50, of $161.50

    """
  with_tool(() => {
    write_file("tows", csv_of([
      "C2,Ann B Lee,Basic,ABC 123,battery,2027-01-03T09:00:00Z,5",
      `C3,"Ann B, Lee",Basic,JKL 456,engine,2027-01-03T10:00:00Z,9`,
      "C4,ANN B.LEE,Basic,ABC 123,flat tire,2027-01-03T11:00:00Z,2",
    ]))
    write_file("billed", csv_of(["C1,Ann B. Lee,Basic,ABC 123,battery,2027-01-02T14:00:00Z,5"]))
    expect run_command(`tows rates billed --member "Ann B. Lee"`) == CommandResult { stdout }
  })
}

test "a time may leave out its seconds, even in a copy" with scenarios {
  stdout = """
    C2: club pays $74.00, Ann Lee owes $9.00, of $83.00
      ABC123 was towed 4 miles for battery at 2027-01-04T14:00:00Z.
      Repeat of C1: same vehicle and fault, within 48 hours of 2027-01-02T14:00:00Z.
      The Basic plan covers 5 miles per incident: 2 miles available, 0 miles left after this tow.
      The club pays the $65.00 hookup fee and for 2 miles, and the member for 2 miles, at $4.50 a mile.

    C3: club pays $83.00, Ann Lee owes $0.00, of $83.00
      ABC123 was towed 4 miles for battery at 2027-01-04T14:01:00Z.
      New incident: over 48 hours since C1 opened the last one, at 2027-01-02T14:00:00Z.
      The Basic plan covers 5 miles per incident: 5 miles available, 1 mile left after this tow.
      The club pays the $65.00 hookup fee and for 4 miles, and the member for 0 miles, at $4.50 a mile.

    Total: 2 new, 0 corrected, 1 already billed: club pays $157.00, members owe $9.00, of $166.00

    """
  with_tool(() => {
    write_file("tows", csv_of([
      "C1,Ann Lee,Basic,ABC 123,battery,2027-01-02T09:00-05:00,3",
      "C2,Ann Lee,Basic,ABC 123,battery,2027-01-04T14:00Z,4",
      "C3,Ann Lee,Basic,ABC 123,battery,2027-01-04 19:31+05:30,4",
    ]))
    write_file("billed", csv_of(["C1,Ann Lee,Basic,ABC 123,battery,2027-01-02T14:00:00Z,3"]))
    expect run_command("tows rates billed") == CommandResult { stdout }
  })
}

test "a header that runs on into a callout is refused, in either form of time" with scenarios {
  last_heading = each("", ",note")
  row = "C1,Ann,Basic,V1,belt,2027-01-02T09:00{each(":00", "")}Z,5{last_heading}"
  below = each("", "\n{ann_repeat}{last_heading}")
  with_tool(() => {
    write_file("tows", "{columns}{last_heading}{row}{below}")
    expect run_command("tows rates") == refused([header_runs_on("tows:1")])
  })
}

test "a billed file may have a heading that's a time without seconds, and be sent again"
    with scenarios {
  billed = "{columns},2027-01-02T23:59Z\n{ann_first},\n"
  with_tool(() => {
    write_file("sat", billed)
    expect run_command("sat rates sat") == nothing_new(copies: 1)

    write_file("tows", "{billed}{ann_repeat},\n")
    expect run_command("tows rates sat") == refused([header_runs_on("tows:1")])
  })
}

test "a refusal gives the code of a character that can't be seen" with scenarios {
  with_tool(() => {
    write_file("tows", csv_of(["C1,Ann Lee,Basic,ABC 123\u{200e},battery,2027-01-02T14:00:00Z,5"]))
    expect run_command("tows rates")
      == refused(["tows:2: vehicle has a line break or a control character: U+200E"])
  })
}
