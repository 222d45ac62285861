// Puts a run's files together, and tells the tows that are already billed from the new ones.
import ./callouts_file { Contents, Record }
import ./incidents { Breakdown, Callout, Plan }
import ./input { Problem }
import ./keys { id_key, vehicle_key }
import ./pricing { Miles }

pub data File { name: Text, contents: Contents }

// Each tow is in `billed` or `new` once, however many files have it. `copies` has the rows of the
// callouts file that are already billed.
pub data Tows { billed: List<Callout>, new: List<Callout>, copies: List<Callout> }

pub data Refusal { file: Text, problems: List<Problem> }

// A run is refused whole, with every file that has a problem.
pub data BadFiles { refusals: List<Refusal> }

// These stand in for a plate, so they'd join strangers' tows.
const placeholders: List<Text> =
  ["N/A", "NA", "none", "unknown", "TBD", "no plate"].map(vehicle_key)

fn has_placeholder(tow: Callout) -> Bool { placeholders.has(tow.breakdown.vehicle) }

// The first record that has an id, or the first that has a tow's details.
data Original { file: Str, record: read Record }

fn Original.place(self) -> Text { "{@file}:{@record.line}" }

// All of a callout but its id.
data Details { time: Moment, member: Str, plan: read Plan, breakdown: read Breakdown, miles: Miles }

fn details_of(tow: Callout) -> Details {
  Details {
    time: tow.time,
    member: tow.member,
    plan: tow.plan,
    breakdown: tow.breakdown,
    miles: tow.miles,
  }
}

pub spec fn callouts_in(file: File) -> [Callout] {
  file.contents.records.map(record => record.callout)
}

pub spec fn is_billed(callout: Callout, billed_files: [File]) -> Bool {
  any file in billed_files {
    any record in file.contents.records { record.callout == callout }
  }
}

// Whether every billed row with this callout's id is a copy of it.
spec fn agrees_with(callout: Callout, billed_files: [File]) -> Bool {
  every file in billed_files {
    every record in file.contents.records {
      id_key(record.callout.id) returns _
        and id_key(callout.id) returns _
        and if id_key(record.callout.id) == id_key(callout.id) { record.callout == callout }
    }
  }
}

// Whether the two would be copies if they had the same id.
spec fn is_same_tow(a: Callout, b: Callout) -> Bool { Callout { ..a, id: b.id } == b }

spec fn is_good(file: File, billed_files: [File]) -> Bool {
  file.contents.own_problems.is_empty()
    and every record in file.contents.records { agrees_with(record.callout, billed_files) }
}

// Whether no billed row, and no row of this file with another id, is the same tow.
spec fn is_own_tow(tow: Callout, callouts: File, billed_files: [File]) -> Bool {
  (every file in billed_files {
    every record in file.contents.records { not is_same_tow(tow, record.callout) }
  })
    and every record in callouts.contents.records {
      record.callout.id == tow.id or not is_same_tow(tow, record.callout)
    }
}

spec fn may_be_new(tow: Callout, callouts: File, billed_files: [File]) -> Bool {
  is_own_tow(tow, callouts, billed_files) and not has_placeholder(tow)
}

spec fn has_every_id(originals: Map<Text, Original>, billed_files: [File]) -> Bool {
  every file in billed_files {
    every record in file.contents.records {
      id_key(record.callout.id) returns _ and originals.has(id_key(record.callout.id))
    }
  }
}

fn originals_by_key(billed_files: [File]) -> Map<Text, Original> {
  claim every key, original in result {
    id_key(original.record.callout.id) returns _ and id_key(original.record.callout.id) == key
  }

  claim every _, original in result { is_billed(original.record.callout, billed_files) }
  claim has_every_id(result, billed_files)

  var originals = Map<Text, Original>()
  for file in billed_files {
    for record in file.contents.records {
      key = id_key(record.callout.id)
      if not originals.has(key) { originals[key] = Original { file: file.name, record } }
    }
  }

  originals
}

fn original_of(callout: Callout, originals: Map<Text, Original>) -> Original? {
  // A run with no billed tows needn't work out each key again.
  if originals.is_empty() { none } else { originals.get(id_key(callout.id)) }
}

// A callout holds its id and member as they're written, and the rest in the form that's compared,
// so copies are equal callouts.
fn conflict(record: Record, originals: Map<Text, Original>) -> Problem? {
  original = try original_of(record.callout, originals)
  if original.record.callout == record.callout { return none }
  Problem {
    line: record.line,
    message: "id \"{record.callout.id}\" is already billed at {original.place()}, and this row isn't a copy of that one",
  }
}

spec fn is_copy_or_new(callout: Callout, originals: Map<Text, Original>) -> Bool {
  original_of(callout, originals) returns _
    and if original_of(callout, originals) is some(original) { original.record.callout == callout }
}

// Finds the first row with the details of each of the callouts, counting the billed files first.
// It goes backwards, so that an earlier row replaces a later one, and other billed tows take no
// room.
fn originals_by_details(callouts: File, billed_files: [File]) -> Map<Details, Original> {
  claim every record in callouts.contents.records { result.has(details_of(record.callout)) }
  claim every details, first in result { details_of(first.record.callout) == details }
  claim every _, first in result {
    is_billed(first.record.callout, billed_files) or callouts.contents.records.has(first.record)
  }

  claim every file in billed_files {
    every record in file.contents.records {
      if result.get(details_of(record.callout)) is some(first) {
        is_billed(first.record.callout, billed_files)
      }
    }
  }

  var firsts = Map<Details, Original>()
  for record in reverse callouts.contents.records {
    firsts[details_of(record.callout)] = Original { file: callouts.name, record }
  }

  for file in reverse billed_files {
    for record in reverse file.contents.records {
      details = details_of(record.callout)
      if firsts.has(details) { firsts[details] = Original { file: file.name, record } }
    }
  }

  firsts
}

fn renumbering(record: Record, first: Original) -> Problem? {
  (id, first_id) = (record.callout.id[..], first.record.callout.id[..])
  if id == first_id { return none }
  Problem {
    line: record.line,
    message: "id \"{id}\" is the same tow as \"{first_id}\" at {first.place()}: only the id differs",
  }
}

fn placeholder(record: Record) -> Problem? {
  if not has_placeholder(record.callout) { return none }
  vehicle = record.callout.breakdown.vehicle
  Problem {
    line: record.line,
    message: "vehicle \"{vehicle}\" is a placeholder: give the plate or the VIN",
  }
}

// A billed callout can't be amended, so these rules spare the billed files and their copies.
fn new_callout_problems(
  callouts: File,
  billed_files: [File],
  originals: Map<Text, Original>,
) -> List<Problem> {
  proved require every _, original in originals { is_billed(original.record.callout, billed_files) }
  proved require has_every_id(originals, billed_files)
  spec records = callouts.contents.records
  claim if records.all(record => is_copy_or_new(record.callout, originals)) {
    result.is_empty() == every record in records {
      is_billed(record.callout, billed_files) or may_be_new(record.callout, callouts, billed_files)
    }
  }

  firsts = originals_by_details(callouts, billed_files)
  callouts.contents.records.filter_map(record => {
    // Renumbering comes first, since giving such a row its plate would bill that tow twice.
    problem = try (renumbering(record, firsts[details_of(record.callout)]) else placeholder(record))
    if original_of(record.callout, originals) is none { problem } else { none }
  })
}

fn refusal(file: File, originals: Map<Text, Original>, others: [Problem]) -> Refusal? {
  claim (result is none)
    == (file.contents.own_problems.is_empty()
      and others.is_empty()
      and file.contents.records.all(record => is_copy_or_new(record.callout, originals)))

  conflicts = file.contents.records.filter_map(record => conflict(record, originals))
  problems = file.contents.own_problems + conflicts + others
  if problems.is_empty() { return none }
  Refusal { file: file.name, problems: problems.sorted_by(problem => problem.line else 0) }
}

// Whether the callouts file looks like a billed file that's being sent again.
fn is_sent_again(callouts: File, originals: Map<Text, Original>) -> Bool {
  records = callouts.contents.records
  not records.is_empty()
    and records.all(record => original_of(record.callout, originals) is not none)
}

fn header_refusal(callouts: File, originals: Map<Text, Original>) -> Refusal? {
  heading = try callouts.contents.time_heading
  problem = try heading.problem(is_billed: is_sent_again(callouts, originals))
  Refusal { file: callouts.name, problems: [problem] }
}

// A heading may be a time only if it has no seconds, and the file has callouts that are all billed.
spec fn has_allowed_header(callouts: File, billed_files: [File]) -> Bool {
  heading = callouts.contents.time_heading else return true
  rows = callouts_in(callouts)
  not heading.has_seconds and rows.size > 0 and every tow in rows { is_billed(tow, billed_files) }
}

// Returns every tow or fails, since a bad record in one file could be a first tow for another.
pub fn merge(take callouts: File, billed_files: [File]) -> Tows {
  spec rows = callouts_in(old callouts)
  claim succeeds
    == (is_good(old callouts, billed_files)
      and every file in billed_files { is_good(file, billed_files) }
      and every tow in rows {
        is_billed(tow, billed_files) or may_be_new(tow, old callouts, billed_files)
      }
      and has_allowed_header(old callouts, billed_files))

  // The billed tows are those of the billed files, and the new ones are all the other rows.
  claim if succeeds {
    every tow in result.billed { is_billed(tow, billed_files) }
  }

  claim if succeeds {
    every file in billed_files {
      every record in file.contents.records { result.billed.has(record.callout) }
    }
  }

  claim if succeeds {
    result.new == rows.filter(tow => not is_billed(tow, billed_files))
  }

  claim if succeeds {
    result.copies == rows.filter(tow => is_billed(tow, billed_files))
  }

  claim if succeeds { result.copies.size == rows.size - result.new.size }

  // No tow is counted twice or billed again, however its id was typed or pasted.
  claim if succeeds {
    every at, tow in result.billed {
      every i in 0..at { id_key(result.billed[i].id) != id_key(tow.id) }
    }
  }

  claim if succeeds {
    every tow in result.new {
      every other in result.billed { id_key(other.id) != id_key(tow.id) }
    }
  }

  // Nor is any tow billed again under another id.
  claim if succeeds {
    every tow in result.new {
      every other in result.billed { not is_same_tow(tow, other) }
    }
  }

  claim if succeeds {
    every tow in result.new {
      every other in result.new { tow.id == other.id or not is_same_tow(tow, other) }
    }
  }

  // No new tow can share an incident with a stranger's through a listed placeholder.
  claim if succeeds {
    every tow in result.new { not has_placeholder(tow) }
  }

  claim if succeeds and rows.all_distinct(tow => tow.id) {
    (result.new + result.billed).all_distinct(tow => tow.id)
  }

  originals = originals_by_key(billed_files)
  var refusals = billed_files.filter_map(file => refusal(file, originals, []))
  new_problems = new_callout_problems(callouts, billed_files, originals)
  own = header_refusal(callouts, originals) else refusal(callouts, originals, new_problems)
  if own is some(first) { refusals.insert(0, first) }
  if not refusals.is_empty() { fail BadFiles { refusals } }

  billed = originals.map((_, original) => original.record.callout)
  var new = List<Callout>(), copies = List<Callout>()
  for record in take callouts.contents.records {
    if original_of(record.callout, originals) is none {
      new.push(take record.callout)
    } else {
      copies.push(take record.callout)
    }
  }

  Tows { billed, new, copies }
}
