import random
import ./input { BadFile }
import ./messages { too_far, unknown_plan, with_line }
import ./rates_file { read_club }
import ./samples { basic, columns, rates_text }
import ./spellings { chars_with, line_ends, respell_fault, respell_plate }

// A good row, without its id.
const tow_cells = "Ann,Basic,V1,belt,2027-01-04T09:30:00Z,3"

const time_advice = "should be a real time with an offset, such as 2027-01-04T09:30:00-05:00"

fn contents_of(text: Str) -> Contents { read_callouts(text, read_club(rates_text)) }

fn read_all(text: Str) -> List<Callout> {
  contents = contents_of(text)
  if not contents.own_problems.is_empty() { fail BadFile { problems: contents.own_problems } }
  contents.records.map(record => record.callout)
}

fn problems(text: Str) -> List<Text> { contents_of(text).own_problems.map(with_line) }

test "columns are found by name in a spreadsheet's export" {
  text = "\u{feff}Miles,Time,Note,Fault,Vehicle,Plan,Member, ID\r\n,,,,,,,\r\n"
    + "12.5,1970-01-01 01:00:00-05:00,\"17\"\", bent\",Flat  Tire,abc-123,BASIC,\"Lee, Ann\", C1\r\n"
  expect read_all(text) == [
    Callout {
      time: Moment.epoch() + 6h,
      id: "C1",
      member: "Lee, Ann",
      plan: basic,
      breakdown: Breakdown { vehicle: "ABC123", fault: "flat tire" },
      miles: 12.5,
    },
  ]
}

test "a curly apostrophe doesn't make another fault" {
  expect breakdown_of("V1", "won\u{2019}t start") == breakdown_of("V1", "won't start")
}

test "a plate ignores just dashes and full stops, and in a fault they and commas are spaces" {
  ignored = chars_with("Dash") + ".\u{ff0e}…".char_list()
  for c in chars_with(each("Punctuation", "Symbol", "Number")) {
    breakdown = breakdown_of("A{c}1", "a{c}1")
    expect (breakdown.vehicle == "A1") == ignored.has(c)
    expect (breakdown.fault == "a 1") == (ignored.has(c) or c is ',' | '\u{ff0c}')
    expect breakdown.fault != "a1"
    expect name_key("a{c}1") is not "a1" | "a 1"
  }
}

test "punctuation still counts in an id, a plan and a heading" {
  mark = each("-", ".", ",")
  expect read_all("{columns}\nC1,{tow_cells}\nC 1,{tow_cells}\n\"C{mark}1\",{tow_cells}").size == 3
  expect problems("{columns}\nC1,{tow_cells.replace("Basic", "\"Basic{mark}\"")}")
    == [unknown_plan("2", "Basic{mark}")]
  expect problems(columns.replace("miles", "\"miles{mark}\"")) == ["1: the header lacks miles"]
}

fn quoted(cell: Str) -> Text { `"` + cell.replace(`"`, `""`) + `"` }

fn csv_with_breakdown(vehicle: Str, fault: Str) -> Text {
  "{columns}\nC1,Ann,Basic,{quoted(vehicle)},{quoted(fault)},2027-01-04T09:30:00Z,3"
}

fn breakdown_of(vehicle: Str, fault: Str) -> Breakdown {
  read_all(csv_with_breakdown(vehicle, fault))[0].breakdown
}

// Each is in the form that's compared, so two different strings of them are two different names.
const plate_letters = "ABCDEFGHIJKLMNOPQRSTUVWXYZ0123456789ÉЖΣ,/"
const fault_letters = "abcdefghijklmnopqrstuvwxyz0123456789éжσ/'\""

fn random_word(letters: Str, edit rng: random.Rng) -> Text {
  chars = letters.char_list()
  var word = ""
  for _ in 0..=rng.below(20) { word.push_char(chars[rng.below(chars.size)]) }
  word
}

fn is_only_signs(name: Str) -> Bool { name.bytes.all(byte => `.,/-'" `.bytes.has(byte)) }

// Getting back the very name that was drawn shows both that its spellings match each other, and
// that they match no spelling of another name.
fn check_spellings(vehicle: Str, fault: Str, edit rng: random.Rng) {
  for _ in 0..5 {
    spelled = (respell_plate(vehicle, edit rng), respell_fault(fault, edit rng))
    if is_only_signs(vehicle) or is_only_signs(fault) {
      column = if is_only_signs(vehicle) { "vehicle" } else { "fault" }
      expect problems(csv_with_breakdown(spelled.0, spelled.1))
        == ["2: {column} has no letter or digit"]
    } else {
      expect breakdown_of(spelled.0, spelled.1) == Breakdown { vehicle, fault }
    }
  }
}

test "any spelling of a plate or a fault is read as that one, and as no other" (seed: u32) {
  var rng = random.new(seed)
  vehicle = random_word(plate_letters, edit rng)
  fault = List.filled_by(1 + rng.below(4), _ => random_word(fault_letters, edit rng)).join(" ")
  check_spellings(vehicle, fault, edit rng)
}

test "a plate or a fault of signs alone is refused in any spelling" (seed: u32) {
  var rng = random.new(seed)
  signs = each("/", ".", "./", "-", ",")
  check_spellings(signs, "belt", edit rng)
  check_spellings("V1", signs, edit rng)
}

test "names that are only alike don't match" {
  plate = each("B0A1", "BOAI", "OBA1", "BOA01", "BOOA1", "BÖA1", "BO\u{410}1", "BOA,1")
  expect vehicle_key(plate) != vehicle_key("BOA1")
  fault = each("flattire", "flat/tire", "tire flat", "flat tires", "fl.at tire")
  expect breakdown_of("V1", fault) != breakdown_of("V1", "flat tire")
}

test "a header is required, and callouts aren't" {
  expect read_all(columns) == []
  expect problems(each("", "\n\n", ",,\n,,\n")) == ["1: there's no header row"]
  expect problems("id,member,vehicle,fault,time,miles,Miles\nx")
    == ["1: the header lacks plan, repeats miles"]
}

test "every bad record is reported with its line" {
  text = """
    {columns}
    a,Ann,Basic,V1,belt,2027-01-04T09:30:00Z,-3
    a,Ann,Basic,V1,belt,2027-01-04T09:30:00Z,3
    b,Ann,Gold,V1,belt,2027-01-04T09:30:00Z,3

    c, ,Basic,V1,belt,2027-01-04T09:30:00Z,3
    d,Ann,Basic,--,belt,2027-01-04T09:30:00Z,3
    e,Ann,Basic,V1,\u{200b},2027-01-04T09:30:00Z,3
    f,Ann,Basic,V1,belt,2027-01-04T09:30:00,3
    g,Ann,Basic,V1,belt,2027-02-29T09:30:00Z,3
    h,"Ann\tLee",Basic,V1,belt,2027-01-04T09:30:00Z,3
    i,Ann,Basic,V1,belt,2027-01-04T09:30:00Z,1,200
    j,Ann
    k,Ann,Basic,V1,belt,2027-01-04T09:30:00Z,90000000000000000
    good,Ann,Basic,V1,belt,2027-01-04T09:30:00Z,3
    l,"Ann,Basic,V1,belt,2027-01-04T09:30:00Z,3
    m,Ann
    """
  expect problems(text) == [
    `2: miles "-3" should be a number such as 12.50, with no sign`,
    `3: id "a" is already used on line 2`,
    `4: plan "Gold" isn't in the rates file`,
    "6: member is blank",
    "7: vehicle has no letter or digit",
    "8: fault is blank",
    "9: time \"2027-01-04T09:30:00\" {time_advice}",
    "10: time \"2027-02-29T09:30:00Z\" {time_advice}",
    "11: member has a line break or a control character: U+0009",
    "12: expected 7 cells, but found 8",
    "13: expected 7 cells, but found 2",
    `14: miles "90000000000000000" is too large: the longest tow is 1000 miles`,
    "16: {open_quote}",
  ]
}

test "miles that are too many to count are over the limit too" {
  miles = "9".repeat(30)
  expect problems("{columns}\nC1,Ann,Basic,V1,belt,2027-01-04T09:30:00Z,{miles}")
    == [too_far("2", miles, "1000")]
}

test "a cost that's too large to count is refused, whatever the limit" {
  miles = "90000000000000000"
  text = "{columns}\nC1,Ann,Basic,V1,belt,2027-01-04T09:30:00Z,{miles}"
  message = "the cost of {miles}.00 miles is too large to count"
  expect read_callouts(text, read_club("{rates_text}longest tow = {miles}"))
    == Contents { records: [], own_problems: [Problem { line: 2, message }] }
}

test "an invisible character doesn't make an id new" {
  expect problems("{columns}\nC1,{tow_cells}\n\u{feff}C1,{tow_cells}")
    == ["3: id \"\u{feff}C1\" is already used on line 2"]
}

type Flaw =
  | blank(Column)
  | control(Column)
  | bad_plan
  | bad_time
  | bad_miles
  | too_far
  | short
  | long

type Row = good | twice | blank | flawed(Flaw)

// Writes a row's cells in the given order, with an ignored note among them.
fn row_text(cells: [Text], order: [Int], edit rng: random.Rng) -> Text {
  order
    .map(at => {
      cell = cells[at]
      needs_quotes = cell.has(',') or cell.has('"')
      if needs_quotes or rng.below(4) == 0 { quoted(cell) } else { cell }
    })
    .join(",")
}

fn add_flaw(edit cells: List<Text>, edit order: List<Int>, flaw: Flaw) {
  match flaw {
    :blank(column) => cells[Int(column)] = ""
    :control(column) => cells[Int(column)].add("\u{1b}")
    :bad_plan => cells[Int(Column.plan)] = "Gold"
    :bad_time => cells[Int(Column.time)] = "noon"
    :bad_miles => cells[Int(Column.miles)] = "-1"
    :too_far => cells[Int(Column.miles)] = "1000.01"
    :short => order.truncate(order.size - 1)
    :long => order.push(0)
  }
}

// A file, with the callouts in its good rows and the lines that its good and bad rows start on.
data Written {
  text: Text,
  callouts: List<Callout> = [],
  good_lines: List<Int> = [],
  bad_lines: List<Int> = [],
}

fn write_rows(rows: [Row], seed: u32) -> Written {
  var rng = random.new(seed), order = List.filled_by(8, at => Int(at))
  rng.shuffle(edit order)
  headings = "{columns},note".split(',').map(name => Text(name))
  var file = Written { text: ["", "\u{feff}"][rng.below(2)] + row_text(headings, order, edit rng) }
  for n, row in rows {
    file.text.add(["\n", "\r\n"][rng.below(2)])
    line = file.text.count("\n") + 1
    if row is :blank {
      file.text.add(["", " ", ",,,,,,,", `"", `][rng.below(4)])
      continue
    }

    // There are few values, so that rows often differ only in their ids.
    callout = Callout {
      time: Moment.epoch() + 1h * rng.below(2),
      id: ["C", "#", "id"][rng.below(3)] + "{n}",
      member: ["Ann", `Lee, "Bo"`][rng.below(2)],
      plan: basic,
      breakdown: Breakdown { vehicle: "V1", fault: "belt" },
      miles: Hundredths.units(725 * rng.below(2)),
    }

    note = ["", `rim 17"`, "a, b"][rng.below(3)]
    var cells: List<Text> = [
      callout.id,
      callout.member,
      "Basic",
      "V1",
      "belt",
      "{callout.time}",
      "{callout.miles}",
      note,
    ]
    var row_order = copy order
    if row is :flawed(flaw) {
      add_flaw(edit cells, edit row_order, flaw)
      file.bad_lines.push(line)
    } else {
      file.callouts.push(callout)
      file.good_lines.push(line)
    }

    file.text.add(row_text(cells, row_order, edit rng))
    if row is :twice {
      file.bad_lines.push(line + 1)
      file.text.add("\n{row_text(cells, order, edit rng)}")
    }
  }

  file.text.add(["", "\n"][rng.below(2)])
  file
}

fn check_bad_lines(file: Written) {
  expect contents_of(file.text).own_problems.map(problem => problem.line else 0) == file.bad_lines
}

test "a file of good rows is accepted, however it's laid out" (blanks: List<Bool>, seed: u32) {
  file = write_rows(blanks.map(is_blank => if is_blank { Row.blank } else { Row.good }), seed)
  expect read_all(file.text) == file.callouts
}

test "one bad row refuses the file, wherever it is" (flaw: Flaw, seed: u32) {
  var rows = List.filled(3, Row.good)
  rows[each(0..3)] = :flawed(flaw)
  file = write_rows(rows, seed)
  expect file.bad_lines.size == 1
  check_bad_lines(file)
}

test "the lines that are reported are those of the bad rows" (rows: List<Row>, seed: u32) {
  check_bad_lines(write_rows(rows, seed))
}

test "the good records keep their lines, even among bad ones" (rows: List<Row>, seed: u32) {
  file = write_rows(rows, seed)
  records = contents_of(file.text).records
  expect records.map(record => record.callout) == file.callouts
  expect records.map(record => record.line) == file.good_lines
}

test "a ditto mark that a spreadsheet has quoted isn't a fault" {
  ditto = tow_cells.replace("belt", `""""`)
  expect problems("{columns}\nC1,{tow_cells}\nC2,{ditto}") == ["3: fault has no letter or digit"]
}

test "no cell of signs alone names a member, a vehicle or a fault" {
  name = each("Ann", "V1", "belt")
  signs = chars_with(each("Punctuation", "Math_Symbol", "Modifier_Symbol", "Modifier_Letter"))
  var text = Text(columns)
  for n, sign in signs {
    // Unicode counts U+3164 as a letter, though it's invisible.
    cell = "{sign} {sign}\u{3164}".replace(`"`, `""`)
    text.add("\nC{n},{tow_cells.replace(name, "\"{cell}\"")}")
  }

  expect problems(text).size == signs.size
}

test "one letter or digit, in any script, is name enough" {
  cells = tow_cells.replace(each("Ann", "V1", "belt"), each("x", "#7", "(ж)", "京", "٣"))
  expect read_all("{columns}\nC1,{cells}").size == 1
}

fn csv_with_time(towed_at: Str) -> Text { "{columns}\nC1,Ann,Basic,V1,belt,{towed_at},3" }

// A few of the days, hours and minutes are out of range, and then both forms have to be refused.
test "leaving out :00 seconds changes nothing, in any form of time" (seed: u32) {
  var rng = random.new(seed)
  year = [0, 9999, rng.below(10_000)][rng.below(3)]
  date = "{year.zero_pad(4)}-{(1 + rng.below(12)).zero_pad(2)}-{(1 + rng.below(31)).zero_pad(2)}"
  clock = "{rng.below(25).zero_pad(2)}:{rng.below(61).zero_pad(2)}"
  for separator in ["T", "t", " "] {
    for offset in ["Z", "z", "-05:00", "+05:30", "-00:00", "+0530", "-0500", "+14", "-05"] {
      start = "{date}{separator}{clock}"
      expected = read_all(csv_with_time("{start}:00{offset}")) catch _ { [] }
      expect (read_all(csv_with_time("{start}{offset}")) catch _ { [] }) == expected
    }
  }
}

test "a time still needs its minutes and an offset, and a fraction needs its seconds" {
  ending =
    each("09:30", "09Z", "09-05:00", "09+05Z", "09:3Z", "09:30:Z", "09:30.5Z", "09:30 Z", "09:3é")
  towed_at = "2027-01-04T{ending}"
  expect problems(csv_with_time(towed_at)) == ["2: time \"{towed_at}\" {time_advice}"]
}

fn csv_with_marks(column: Column, marks: Str) -> Text {
  var cells = "C1,{tow_cells.replace(",3", ",35")}".split(',').map(cell => Text(cell))
  cells[Int(column)].insert(1, marks)
  "{columns}\n{cells.join(",")}"
}

// Whether the message has this character's code, as Unicode writes it, and no other.
fn ends_with_code(message: Str, c: Char) -> Bool {
  code = message.cut_text("U+").1 else return false
  code.parse_digits(16) == Int(c) and code == code.upper_ascii() and code.size >= 4
}

test "in every column, a refusal gives the code of the cell's first control character" {
  column = each(Column.all)
  for c in chars_with("Control") + chars_with("Bidi_Control") {
    if line_ends.has("{c}") { continue }
    [message] = problems(csv_with_marks(column, "{c}\u{200f}")) else panic("one row is bad")
    expect message.starts_with("2: {column.name} has ") and ends_with_code(message, c)
  }
}

test "a time or miles that's refused for any invisible character gives its code too" {
  column = each(Column.time, Column.miles)
  for c in chars_with("Default_Ignorable_Code_Point") {
    [message] = problems(csv_with_marks(column, "{c}")) else panic("one row is bad")
    expect message.starts_with("2: {column.name} ") and ends_with_code(message, c)
  }
}

// The rest of this file checks one rule: each row is one line. A quote that's left open, or a line
// break in a cell, refuses the file on that line. Nothing below it is read, so no row can hide
// there.

const open_quote = "a quote isn't closed, so the rest wasn't checked: each row has to be one line"

const odd_line_end = "a cell has a line break, so the rest wasn't checked: "
  + "each row has to be one line, and lines should end with LF or CR LF"

fn with_note(row: Str, note: Str, at: Int) -> Text {
  var cells = row.split(',').map(cell => Text(cell))
  cells.insert(at, note)
  cells.join(",")
}

test "an open quote is refused on its own line, in any column of any row" {
  at = each(0..=7)
  (opens, closes) = each((1, 2), (1, 3), (2, 3))
  lines = List.filled_by(4, n => {
    row = if n == 0 { Text(columns) } else { "C{n},{tow_cells}" }
    with_note(row, if n == opens or n == closes { `"` } else { "note" }, at)
  })

  expect problems(lines.join(each("\n", "\r\n"))) == ["{opens + 1}: {open_quote}"]
}

test "an open quote is refused on its own line, in the header too" {
  expect problems("{columns},\"note\nC1,{tow_cells},\"") == ["1: {open_quote}"]
}

test "an open quote is refused on its own line, whatever the cells around it hold" {
  in_first_column = """
    note,{columns}
    ",C1,Ann,Basic,V1,belt,2027-01-04T08:00:00,5
    ",C2,{tow_cells}
    """
  in_last_column = """
    {columns},notes
    C1,Bob,Plus,XYZ 789,brakes,2027-01-02T08:00:00Z,2,"see below
    C2,Ann,Basci,ABC 123,battery,2027-01-02 09:00,5,rim 17"
    C3,Ann,Basic,ABC 123,battery,2027-01-02T15:00:00Z,5,
    """
  expect problems(each(in_first_column, in_last_column)) == ["2: {open_quote}"]
}

// A row with these flaws, and a note that's written as it is, with no quoting.
fn noted_row(id: Str, flaws: [Flaw], note: Str, at: Int) -> Text {
  var cells = "{id},{tow_cells}".split(',').map(cell => Text(cell))
  var order = List.filled_by(cells.size, n => Int(n))
  for flaw in flaws { add_flaw(edit cells, edit order, flaw) }
  with_note(order.map(n => cells[n]).join(","), note, min(at, order.size))
}

// Puts the two notes in each column in turn, in two rows that have these flaws.
fn check_open_quote(note: Str, flaws: [Flaw], next_note: Str, next_flaws: [Flaw]) {
  for at in 0..=7 {
    lines = [
      with_note(columns, "note", at),
      noted_row("C1", flaws, note, at),
      noted_row("C2", next_flaws, next_note, at),
    ]
    for line_end in ["\n", "\r\n"] { expect problems(lines.join(line_end)) == ["2: {open_quote}"] }
  }
}

test "an open quote is refused on its own line, as a ditto mark in rows with any flaws" (
  above: [Flaw; 3],
  below: [Flaw; 3],
) {
  for count in 0..=3 { check_open_quote(`"`, above[..count], `"`, below[..count]) }
}

test "an open quote is refused on its own line, among words in rows with any flaw" (flaw: Flaw) {
  check_open_quote(`"it just died`, [flaw], `rim is 17"`, [])
  check_open_quote(`"it just died`, [], `rim is 17"`, [flaw])
}

test "a note may have commas, quotes or a time, but not even an honest line break" {
  note = each(
    "a,b,c,d\ne,f,g,h,i",
    "called at\n2027-01-04T09:00:00Z",
    "as,C0,\n{tow_cells}",
    "plan:\nBasic",
    "\nlate, cold\n",
    "Joe's, 1 Elm St, Troy, NY\nThanks,",
    "keys in\nglovebox",
    "rim 17\"\",\nbent",
  )
  above = "{columns},note\nC1,{tow_cells},"
  expect read_all("{above}\"{note.replace("\n", "")}\"").size == 1
  expect problems("{above}\"{note}\"") == ["2: {open_quote}"]
}

test "broken quoting within a line is reported, after the bad records above it" {
  (note, kind) = each((`rim 17"`, csv.ErrorKind.bare_quote), (`"a"b`, :text_after_quote))
  expect problems("{columns},note\nC1\n\nC2,{tow_cells},{note}\nC3")
    == ["2: expected 8 cells, but found 1", "4: {kind.message()}, so the rest wasn't checked"]
}

// The break is at the start of a cell, inside it or at its end, in the header, a callout or a row
// that's otherwise blank.
test "a line break of any kind, in any cell, is refused on the line where its row starts" {
  line_end = each(line_ends)
  message = if line_end.ends_with("\n") { open_quote } else { odd_line_end }
  rows: List<Text> = ["{columns},note", "C1,{tow_cells},late", ",,,,,,,", "C2,{tow_cells},"]
  for n, row in rows {
    cells = row.split(',').map(cell => Text(cell))
    for at, cell in cells {
      for cut in 0..=cell.size {
        var broken = copy cells, lines = copy rows
        broken[at] = "\"{cell[..cut]}{line_end}{cell[cut..]}\""
        lines[n] = broken.join(",")
        expect problems(lines.join("\n")) == ["{n + 1}: {message}"]

        // Without its quotes, an LF just ends the row.
        if line_end.ends_with("\n") { continue }
        expect problems(lines.join("\r\n").replace(`"`, "")) == ["{n + 1}: {message}"]
      }
    }
  }
}

test "a lone CR is a line break, even between two quotes" {
  text = """
    {columns},notes
    C1,Bob,Plus,XYZ 789,brakes,2027-01-02T08:00:00Z,2,"\rC2,Ann,Basic,ABC 123,battery,2027-01-02T09:00:00Z,5,"
    C3,Ann,Basic,ABC 123,battery,2027-01-02T15:00:00Z,5,
    """
  expect problems(text) == ["2: {odd_line_end}"]
}

test "a file whose lines end in NEL isn't taken for a header alone" {
  expect problems("{columns},note\u{85}C1,{tow_cells},late\u{85}") == ["1: {odd_line_end}"]
}

test "however its lines end, or even if they don't, a file is read whole or refused" {
  ends = line_ends + [" ", ""]
  at = each(0..=7)
  lines = [Text(columns), "C1,{tow_cells}", "C2,{tow_cells}"].map(row => with_note(row, "note", at))
  for first in ends {
    for second in ends {
      callouts = read_all("{lines[0]}{first}{lines[1]}{second}{lines[2]}") catch _ { continue }
      expect callouts.size == 2
    }
  }
}
