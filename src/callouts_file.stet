// Reads callouts from CSV. Columns are found by name, and any others are ignored.
import csv
import time
import unicode
import ./incidents { Breakdown, Callout }
import ./input {
  BadFile, BadRecord, Problem, has_odd_line_end, is_dash, line_end_advice, name_key, plain_form,
  read_amount,
}
import ./pricing { Hundredths }
import ./rates_file { Club }

part callouts_file_spec

type Column = id | member | plan | vehicle | fault | time | miles

// `positions` has a place in the row for every column.
type Header { width: Size, positions: Map<Column, Size> }

fn is_time(text: Str) -> Bool { time.parse(unicode.trim(text)) is not none }

fn read_header(cells: [Text]) -> Header {
  claim if succeeds { result.width == cells.size }
  claim if succeeds {
    every column, at in result.positions { at < cells.size and is_heading_of(column, cells[at]) }
  }

  // Otherwise the callouts would pass for the headings of ignored columns.
  if cells.any(cell => has_odd_line_end(cell) or is_time(cell)) {
    fail BadRecord { message: "the header runs on into a callout: {line_end_advice}" }
  }

  names = cells.map(cell => name_key(cell))
  var positions = Map<Column, Size>(), mistakes = List<Text>()
  for column in Column.all {
    if names.find_where(name => name == column.name) is some(at) {
      positions[column] = at
      if names.count(name => name == column.name) > 1 { mistakes.push("repeats {column.name}") }
    } else {
      mistakes.push("lacks {column.name}")
    }
  }

  if not mistakes.is_empty() {
    fail BadRecord { message: "the header {mistakes.join(", ")}" }
  }

  Header { width: cells.size, positions }
}

// Leaves out the letters that are invisible, or that are marks such as a double prime.
fn is_letter_or_digit(c: Char) -> Bool {
  (unicode.is_letter(c) or unicode.is_digit(c))
    and not unicode.is_default_ignorable(c)
    and unicode.category(c) is not :modifier_letter
}

fn Header.cell(self, row: [Text], column: Column) -> Text {
  text = unicode.trim(row[@positions[column]])
  if text.chars.all(c => c.is_space() or unicode.is_default_ignorable(c)) {
    fail BadRecord { message: "{column.name} is blank" }
  }

  if text.chars.any(c => c.is_unsafe_to_print()) {
    fail BadRecord { message: "{column.name} has a line break or a control character" }
  }

  // A ditto mark, a dash or a question mark stands in for a name, and would match the wrong tows.
  if column is :member | :vehicle | :fault and not text.chars.any(is_letter_or_digit) {
    fail BadRecord { message: "{column.name} has no letter or digit" }
  }

  text
}

// The form in which ids are compared. Unlike a name's, it keeps their case.
fn id_key(id: Str) -> Text { unicode.nfc(plain_form(id)) }

// A plate is the same plate with or without its spaces and dashes.
fn read_vehicle(text: Str) -> Text {
  var joined = ""
  for c in text.chars {
    if not c.is_space() and not is_dash(c) { joined.push_char(c) }
  }

  unicode.upper(name_key(joined))
}

// An offset is required, since 48 hours on a local clock can be 47 or 49 real ones.
fn read_time(text: Str) -> Moment {
  time.parse(text) else fail BadRecord {
    message: "time \"{text}\" should be a real time with an offset, such as 2027-01-04T09:30:00-05:00",
  }
}

// `id_lines` has the line of each id so far, by its key. A bad record adds its id too, so that one
// run finds both it and its duplicate.
fn read_callout(
  row: [Text],
  line: Int,
  header: Header,
  club: Club,
  edit id_lines: Map<Text, Int>,
) -> Callout {
  claim if succeeds { row.size == header.width }
  claim if succeeds {
    every column: Column {
      header.positions.get(column) is some(at)
        and at < row.size
        and has_value(result, column, row[at], club)
    }
  }

  claim if succeeds {
    id_key(result.id) returns _
      and not (old id_lines).has(id_key(result.id))
      and id_lines.has(id_key(result.id))
  }

  claim every used, _ in old id_lines { id_lines.has(used) }

  if row.size != header.width {
    fail BadRecord { message: "expected {header.width} cells, but found {row.size}" }
  }

  id = header.cell(row, :id)
  key = id_key(id)
  if id_lines.get(key) is some(earlier) {
    fail BadRecord { message: "id \"{id}\" is already used on line {earlier}" }
  }

  id_lines[key] = line
  member = header.cell(row, :member)
  plan_name = header.cell(row, :plan)
  plan = club.plans.get(name_key(plan_name))
    else fail BadRecord { message: "plan \"{plan_name}\" isn't in the rates file" }

  vehicle = read_vehicle(header.cell(row, :vehicle))
  fault = name_key(header.cell(row, :fault))
  towed_at = read_time(header.cell(row, :time))
  miles = read_amount<Hundredths>("miles", header.cell(row, :miles))
  if club.rates.cost(miles) is none {
    fail BadRecord { message: "the cost of {miles} miles is too large to count" }
  }

  Callout { time: towed_at, id, member, plan, breakdown: Breakdown { vehicle, fault }, miles }
}

const cell_ends = ascii_set(",\r\n")

// A ditto mark is a whole cell, so what's between two has a cell's edge at each end.
fn is_between_dittos(cell: Str) -> Bool {
  [first, .., last] = cell.bytes else return false
  cell_ends.has(first) and cell_ends.has(last) and (first == ',' or last == ',')
}

// The callout may be a bad one, so it can lack two cells, and either its time or its plan.
fn looks_like_callout(text: Str, club: Club) -> Bool {
  text.count(",") >= Column.all.size - 2
    and text.split_in(cell_ends).any(piece => is_time(piece) or club.plans.has(name_key(piece)))
}

// To CSV, all that's between two stray quotes is one cell, as with ditto marks on two rows. In an
// ignored column, that would lose a tow.
fn hides_a_row(cell: Str, club: Club) -> Bool {
  cell.has('\n') and (is_between_dittos(cell) or looks_like_callout(cell, club))
}

// Moves to the next row that isn't blank. Spreadsheets write an empty row as a line of commas.
fn next_row(edit reader: csv.Reader, club: Club) -> Bool {
  proved require reads_commas(reader)
  claim reads_commas(reader)
  spec unread = filled_rows((old reader).remaining())
  claim if succeeds { result == (unread.size > 0) }
  claim if succeeds and result {
    has_cells(reader.row, unread[0]) and filled_rows(reader.remaining()) == unread[1..]
  }

  while reader.next() {
    invariant reads_commas(reader)
    invariant filled_rows(reader.remaining()) == unread

    if reader.row.any(cell => hides_a_row(cell, club)) {
      fail BadRecord { message: "a quote runs on into another callout, so the rest wasn't checked" }
    }

    if not reader.row.all(cell => cell.is_blank()) { return true }
  }

  false
}

// Returns every callout or fails. Skipping a bad one could give its repeat a fresh allowance.
pub fn read_callouts(text: Str, club: Club) -> List<Callout> {
  // Each line below the header is blank or is one callout, and no other line hides inside it.
  spec rows = filled_lines(text.lines())
  claim if succeeds { result.size == rows.size - 1 }
  claim if succeeds {
    every line in text.lines() { not has_odd_line_end(line) }
  }

  claim if succeeds {
    every at, callout in result { is_read_from(callout, rows[at + 1], rows[0], club) }
  }

  // `Rates.split` would panic on a tow that can't be priced.
  claim if succeeds {
    every callout in result { club.rates.cost(callout.miles) is not none }
  }

  // No tow is billed twice under one id, however that id was typed or pasted.
  claim if succeeds {
    every at, callout in result {
      every i in 0..at { id_key(result[i].id) != id_key(callout.id) }
    }
  }

  var reader = csv.reader(text, ',')
  var callouts = List<Callout>(), problems = List<Problem>(), id_lines = Map<Text, Int>()
  {
    if not next_row(edit reader, club) { fail BadRecord { message: "there's no header row" } }
    header = read_header(reader.row)
    spec var done = 1
    while next_row(edit reader, club) {
      invariant reads_commas(reader)
      invariant 1 <= done <= rows.size and filled_rows(reader.remaining()) == rows[done..]
      invariant callouts.size + problems.size == done - 1
      invariant if problems.is_empty() {
        every at, callout in callouts { is_read_from(callout, rows[at + 1], rows[0], club) }
      }

      invariant every callout in callouts { club.rates.cost(callout.miles) is not none }
      invariant every callout in callouts {
        id_key(callout.id) returns _ and id_lines.has(id_key(callout.id))
      }

      spec done += 1
      callouts.push(read_callout(reader.row, reader.line, header, club, edit id_lines)) catch e {
        problems.push(Problem { line: reader.line, message: e.message })
      }
    }
  } catch e {
    problems.push(match e {
      BadRecord(bad) => Problem { line: reader.line, message: bad.message }
      csv.ParseError(bad) => Problem {
        line: bad.line,
        message: "{bad.kind.message()}, so the rest wasn't checked",
      }
    })
  }

  if not problems.is_empty() { fail BadFile { problems } }
  callouts
}
