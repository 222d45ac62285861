// A row with a billed id has to be a copy of the first billed row with that id. Any other is new.
part of ledger

// The map's keys come from `id_key`.
fn first_rows_by_id(billed_files: [File]) -> Map<Text, Row> {
  claim every key, row in result {
    id_key(row.record.callout.id) returns _ and id_key(row.record.callout.id) == key
  }

  claim every _, row in result { is_billed(row.record.callout, billed_files) }
  claim has_every_id(result, billed_files)

  var firsts = Map<Text, Row>()
  for file in billed_files {
    for record in file.contents.records {
      key = id_key(record.callout.id)
      if not firsts.has(key) { firsts[key] = Row { file: file.name, record } }
    }
  }

  firsts
}

fn billed_row_of(callout: Callout, billed_by_id: Map<Text, Row>) -> Row? {
  // A run with no billed tows needn't work out each key again.
  if billed_by_id.is_empty() { none } else { billed_by_id.get(id_key(callout.id)) }
}

fn is_new(callout: Callout, billed_by_id: Map<Text, Row>) -> Bool {
  billed_row_of(callout, billed_by_id) is none
}

// Whether the callouts file looks like a billed file that's being sent again.
fn is_sent_again(callouts: File, billed_by_id: Map<Text, Row>) -> Bool {
  records = callouts.contents.records
  not records.is_empty() and records.all(record => not is_new(record.callout, billed_by_id))
}

// A callout holds its id and member as they're written, and the rest in the form that's compared,
// so copies are equal callouts.
fn copy_problem(record: Record, billed_by_id: Map<Text, Row>) -> Problem? {
  billed = try billed_row_of(record.callout, billed_by_id)
  if billed.record.callout == record.callout { return none }
  Problem {
    line: record.line,
    message: "id \"{record.callout.id}\" is already billed at {billed.place()}, and this row isn't a copy of that one",
  }
}
