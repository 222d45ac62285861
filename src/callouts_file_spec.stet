// Says what it means for callouts to be a file's rows. A proof sees a cell as its bytes.
part of callouts_file

spec fn is_blank_row(cells: [List<u8>]) -> Bool {
  every cell in cells {
    every code in utf8_chars(cell) { is_blank_char(code) }
  }
}

// Each line is one row, with the cells that the CSV standard gives it. Blank rows are left out.
spec fn filled_lines(lines: [Str]) -> List<List<List<u8>>> {
  lines.map(line => csv.cells_of(line.bytes, ',')).filter(row => not is_blank_row(row))
}

// An editor shows each of these as one line too.
spec fn hide_no_line(lines: [Str]) -> Bool {
  every line in lines { not has_odd_line_end(line) }
}

spec fn has_cells(row: [Text], cells: [List<u8>]) -> Bool {
  row.size == cells.size and every at, cell in row { cell.bytes == cells[at] }
}

// Whether a Str can hold these bytes.
spec fn is_text(bytes: [u8]) -> Bool { is_utf8(bytes) and bytes.size <= 1 << 48 }

spec fn is_heading_of(column: Column, heading: [u8]) -> Bool {
  is_text(heading) and name_key(heading) returns _ and name_key(heading) == column.name
}

// Whether the callout's value for this column is the one that's written in `cell`.
spec fn has_value(callout: Callout, column: Column, cell: [u8], club: Club) -> Bool {
  if not (is_text(cell) and unicode.trim(cell) returns _) { return false }
  text = unicode.trim(cell)
  match column {
    :id => callout.id == text
    :member => callout.member == text
    :plan => name_key(text) returns _ and club.plans.get(name_key(text)) == callout.plan
    :vehicle => vehicle_key(text) returns _ and callout.breakdown.vehicle == vehicle_key(text)
    :fault => fault_key(text) returns _ and callout.breakdown.fault == fault_key(text)
    :time => parse_time(text) returns _ and parse_time(text) == callout.time
    :miles => Hundredths.read(text) returns _ and Hundredths.read(text) == callout.miles
  }
}

// Each of the callout's values comes from this row's cell under the heading for that value.
spec fn is_read_from(
  callout: Callout,
  cells: [List<u8>],
  headings: [List<u8>],
  club: Club,
) -> Bool {
  cells.size == headings.size and every column: Column {
    any at, heading in headings {
      is_heading_of(column, heading) and has_value(callout, column, cells[at], club)
    }
  }
}
