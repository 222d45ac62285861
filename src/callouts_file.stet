// Reads callouts from CSV. Columns are found by name, and any others are ignored.
import csv
import unicode
import ./incidents { Breakdown, Callout }
import ./input {
  BadRecord, Problem, char_code, has_odd_line_end, invisible_note, line_end_advice, parse_time,
  read_digits,
}
import ./keys { fault_key, id_key, name_key, vehicle_key }
import ./pricing { Hundredths, Miles, miles_text }
import ./rates_file { Club }
import ./run_on { TimeHeading, find_time_heading }

part callouts_file_spec

pub data Record { line: Int, callout: Callout }

// `records` are the file's good rows. `own_problems` refuse it whatever the other files hold, and
// the ledger finds the problems that depend on those. Each list is in line order.
pub data Contents {
  records: List<Record>,
  own_problems: List<Problem>,
  time_heading: TimeHeading? = none,
}

type Column = id | member | plan | vehicle | fault | time | miles

// `positions` has a place in the row for every column.
type Header { width: Size, positions: Map<Column, Size> }

fn read_header(cells: [Text]) -> Header {
  claim if succeeds { result.width == cells.size }
  claim if succeeds {
    every column, at in result.positions { at < cells.size and is_heading_of(column, cells[at]) }
  }

  names = cells.map(cell => name_key(cell))
  var positions = Map<Column, Size>(), mistakes = List<Text>()
  for column in Column.all {
    if names.find_where(name => name == column.name) is some(at) {
      positions[column] = at
      if names.count(name => name == column.name) > 1 { mistakes.push("repeats {column.name}") }
    } else {
      mistakes.push("lacks {column.name}")
    }
  }

  if not mistakes.is_empty() {
    fail BadRecord { message: "the header {mistakes.join(", ")}" }
  }

  Header { width: cells.size, positions }
}

// Leaves out the letters that are invisible, or that are marks such as a double prime.
fn is_letter_or_digit(c: Char) -> Bool {
  (unicode.is_letter(c) or unicode.is_digit(c))
    and not unicode.is_default_ignorable(c)
    and unicode.category(c) is not :modifier_letter
}

fn Header.cell(self, row: [Text], column: Column) -> Text {
  text = unicode.trim(row[@positions[column]])
  if text.chars.all(c => c.is_space() or unicode.is_default_ignorable(c)) {
    fail BadRecord { message: "{column.name} is blank" }
  }

  if text.chars.first_where(c => c.is_unsafe_to_print()) is some(control) {
    fail BadRecord {
      message: "{column.name} has a line break or a control character: {char_code(control)}",
    }
  }

  // A ditto mark, a dash or a question mark stands in for a name, and would match the wrong tows.
  if column is :member | :vehicle | :fault and not text.chars.any(is_letter_or_digit) {
    fail BadRecord { message: "{column.name} has no letter or digit" }
  }

  text
}

// An offset is required, since 48 hours on a local clock can be 47 or 49 real ones.
fn read_time(text: Str) -> Moment {
  parse_time(text) else fail BadRecord {
    message: "time \"{text}\" should be a real time with an offset, such as 2027-01-04T09:30:00-05:00"
      + invisible_note(text),
  }
}

// Miles beyond the longest tow are taken for a mistake, such as an odometer reading.
fn read_miles(text: Str, longest_tow: Miles) -> Miles {
  if read_digits<Hundredths>("miles", text) is some(miles) and miles <= longest_tow { return miles }
  fail BadRecord {
    message: "miles \"{text}\" is too large: the longest tow is {miles_text(longest_tow)}",
  }
}

// `id_lines` has the line of each id so far, by its key. A bad record adds its id too, so that one
// run finds both it and its duplicate.
fn read_record(
  row: [Text],
  line: Int,
  header: Header,
  club: Club,
  edit id_lines: Map<Text, Int>,
) -> Record {
  claim if succeeds { row.size == header.width }
  claim if succeeds {
    every column: Column {
      header.positions.get(column) is some(at)
        and at < row.size
        and has_value(result.callout, column, row[at], club)
    }
  }

  claim if succeeds {
    id_key(result.callout.id) returns _
      and not (old id_lines).has(id_key(result.callout.id))
      and id_lines.has(id_key(result.callout.id))
  }

  claim every used, _ in old id_lines { id_lines.has(used) }
  claim if succeeds { result.callout.miles <= club.longest_tow }
  claim if succeeds { club.rates.cost(result.callout.miles) is not none }

  if row.size != header.width {
    fail BadRecord { message: "expected {header.width} cells, but found {row.size}" }
  }

  id = header.cell(row, :id)
  key = id_key(id)
  if id_lines.get(key) is some(earlier) {
    fail BadRecord { message: "id \"{id}\" is already used on line {earlier}" }
  }

  id_lines[key] = line
  member = header.cell(row, :member)
  plan_name = header.cell(row, :plan)
  plan = club.plans.get(name_key(plan_name))
    else fail BadRecord { message: "plan \"{plan_name}\" isn't in the rates file" }

  vehicle = vehicle_key(header.cell(row, :vehicle))
  fault = fault_key(header.cell(row, :fault))
  towed_at = read_time(header.cell(row, :time))
  miles = read_miles(header.cell(row, :miles), club.longest_tow)
  if club.rates.cost(miles) is none {
    fail BadRecord { message: "the cost of {miles} miles is too large to count" }
  }

  breakdown = Breakdown { vehicle, fault }
  Record { line, callout: Callout { time: towed_at, id, member, plan, breakdown, miles } }
}

const one_line_rule = "each row has to be one line"

// CSV is given one line at a time, so that no stray quote can take in the next line.
fn read_row(line: Str) -> List<Text> {
  claim if succeeds { has_cells(result, csv.cells_of(line.bytes, ',')) }
  claim if succeeds { not has_odd_line_end(line) }

  if has_odd_line_end(line) {
    fail BadRecord {
      message: "a cell has a line break, so the rest wasn't checked: {one_line_rule}, and {line_end_advice}",
    }
  }

  // Unlike `csv.reader`, this doesn't take each line for the start of a file, and drop its BOM.
  var reader = csv.reader_with_blank_lines(line, ',')
  has_row = reader.next() catch e {
    message = "{e.kind.message()}, so the rest wasn't checked"
    fail BadRecord {
      message: if e.kind is :unclosed_quote { "{message}: {one_line_rule}" } else { message },
    }
  }

  if has_row { reader.row } else { [""] }
}

// Returns the next row that isn't blank. Spreadsheets write an empty row as a line of commas.
// `line` counts the lines that have been read, so it ends as the number of that row's line.
fn next_row(lines: [Str], edit line: Size) -> List<Text>? {
  proved require line <= lines.size and hide_no_line(lines[..line])
  claim if succeeds { line <= lines.size and hide_no_line(lines[..line]) }
  spec unread = filled_lines(lines[old line..])
  claim if succeeds { (result is none) == (unread.size == 0) }
  claim if succeeds and result is none { hide_no_line(lines) }
  claim if succeeds and result is some(row) {
    has_cells(row, unread[0]) and filled_lines(lines[line..]) == unread[1..]
  }

  while line < lines.size {
    invariant line <= lines.size and hide_no_line(lines[..line])
    invariant filled_lines(lines[line..]) == unread

    line += 1
    row = read_row(lines[line - 1])
    if not row.all(cell => cell.is_blank()) { return row }
  }

  none
}

// Nothing may be billed if there are problems, since skipping a bad callout could give its repeat a
// fresh allowance. The good records are still returned, to be compared with other files'.
pub fn read_callouts(text: Str, club: Club) -> Contents {
  // Each line below the header is blank or is one callout, and no other line hides inside it.
  spec rows = filled_lines(text.lines())
  claim if result.own_problems.is_empty() { result.records.size == rows.size - 1 }
  claim if result.own_problems.is_empty() { hide_no_line(text.lines()) }
  claim if result.own_problems.is_empty() {
    every at, record in result.records { is_read_from(record.callout, rows[at + 1], rows[0], club) }
  }

  // Nobody is billed from a file with a tow over the limit.
  claim every record in result.records { record.callout.miles <= club.longest_tow }

  // `Rates.split` would panic on a tow that can't be priced.
  claim every record in result.records { club.rates.cost(record.callout.miles) is not none }

  // No tow is billed twice under one id, however that id was typed or pasted.
  claim every at, record in result.records {
    every i in 0..at {
      id_key(result.records[i].callout.id) != id_key(record.callout.id)
    }
  }

  lines = text.lines()
  var line: Size = 0
  var records = List<Record>(), problems = List<Problem>(), id_lines = Map<Text, Int>()
  var time_heading: TimeHeading? = none
  {
    headings = next_row(lines, edit line) else {
      problems.push(Problem { line: 1, message: "there's no header row" })
      return Contents { records, own_problems: problems }
    }

    // Only the ledger knows if the file is billed, so suppose that it is. The ledger asks again.
    time_heading = find_time_heading(headings, line)
    if time_heading is some(heading) and heading.problem(is_billed: true) is some(problem) {
      return Contents { records, own_problems: [problem], time_heading }
    }

    header = read_header(headings)
    spec var done = 1
    while next_row(lines, edit line) is some(row) {
      invariant 1 <= done <= rows.size and filled_lines(lines[line..]) == rows[done..]
      invariant records.size + problems.size == done - 1
      invariant if problems.is_empty() {
        every at, record in records { is_read_from(record.callout, rows[at + 1], rows[0], club) }
      }

      invariant every record in records {
        id_key(record.callout.id) returns _ and id_lines.has(id_key(record.callout.id))
      }

      spec done += 1
      records.push(read_record(row, line, header, club, edit id_lines)) catch e {
        problems.push(Problem { line, message: e.message })
      }
    }
  } catch BadRecord(bad) {
    problems.push(Problem { line, message: bad.message })
  }

  Contents { records, own_problems: problems, time_heading }
}
