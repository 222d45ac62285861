// A new callout can't be another row but for its id, or one tow would be billed twice.
part of ledger

// All of a callout but its id.
data Details { time: Moment, member: Str, plan: read Plan, breakdown: read Breakdown, miles: Miles }

fn details_of(tow: Callout) -> Details {
  Details {
    time: tow.time,
    member: tow.member,
    plan: tow.plan,
    breakdown: tow.breakdown,
    miles: tow.miles,
  }
}

// Finds the first row with the details of each of the callouts, counting the billed files first.
// It goes backwards, so that an earlier row replaces a later one, and other billed tows take no
// room.
fn first_rows_by_details(callouts: File, billed_files: [File]) -> Map<Details, Row> {
  claim every record in callouts.contents.records { result.has(details_of(record.callout)) }
  claim every details, first in result { details_of(first.record.callout) == details }
  claim every _, first in result {
    is_billed(first.record.callout, billed_files) or callouts.contents.records.has(first.record)
  }

  claim every file in billed_files {
    every record in file.contents.records {
      if result.get(details_of(record.callout)) is some(first) {
        is_billed(first.record.callout, billed_files)
      }
    }
  }

  var firsts = Map<Details, Row>()
  for record in reverse callouts.contents.records {
    firsts[details_of(record.callout)] = Row { file: callouts.name, record }
  }

  for file in reverse billed_files {
    for record in reverse file.contents.records {
      details = details_of(record.callout)
      if firsts.has(details) { firsts[details] = Row { file: file.name, record } }
    }
  }

  firsts
}

// `first` is the first row with this record's details, which may be its own.
fn renumbering_problem(record: Record, first: Row) -> Problem? {
  (id, first_id) = (record.callout.id[..], first.record.callout.id[..])
  if id == first_id { return none }
  Problem {
    line: record.line,
    message: "id \"{id}\" is the same tow as \"{first_id}\" at {first.place()}: only the id differs",
  }
}
