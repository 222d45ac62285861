// Puts a run's files together, and tells the tows that are already billed from the new ones.
import ./callouts_file { Contents, Record, id_key }
import ./incidents { Callout }
import ./input { Problem }

pub data File { name: Text, contents: Contents }

// Each tow is here once, however many files have it. `copies` counts the rows of the callouts file
// that are already billed.
pub data Tows { billed: List<Callout>, new: List<Callout>, copies: Size }

pub data Refusal { file: Text, problems: List<Problem> }

// A run is refused whole, with every file that has a problem.
pub data BadFiles { refusals: List<Refusal> }

// The first record that has an id, among all the billed files.
data Original { file: Str, record: read Record }

fn originals_by_key(billed_files: [File]) -> Map<Text, Original> {
  var originals = Map<Text, Original>()
  for file in billed_files {
    for record in file.contents.records {
      key = id_key(record.callout.id)
      if not originals.has(key) { originals[key] = Original { file: file.name, record } }
    }
  }

  originals
}

fn original_of(callout: Callout, originals: Map<Text, Original>) -> Original? {
  // A run with no billed tows needn't work out each key again.
  if originals.is_empty() { none } else { originals.get(id_key(callout.id)) }
}

// A callout holds its id and member as they're written, and the rest in the form that's compared,
// so copies are equal callouts.
fn conflict(record: Record, originals: Map<Text, Original>) -> Problem? {
  original = try original_of(record.callout, originals)
  if original.record.callout == record.callout { return none }
  place = "{original.file}:{original.record.line}"
  Problem {
    line: record.line,
    message: "id \"{record.callout.id}\" is already billed at {place}, and this row isn't a copy of that one",
  }
}

fn refusal(file: File, originals: Map<Text, Original>) -> Refusal? {
  conflicts = file.contents.records.filter_map(record => conflict(record, originals))
  problems = file.contents.problems + conflicts
  if problems.is_empty() { return none }
  Refusal { file: file.name, problems: problems.sorted_by(problem => problem.line else 0) }
}

// Returns every tow or fails, since a bad record in one file could be a first tow for another.
pub fn merge(take callouts: File, billed_files: [File]) -> Tows {
  originals = originals_by_key(billed_files)
  var refusals = billed_files.filter_map(file => refusal(file, originals))
  if refusal(callouts, originals) is some(first) { refusals.insert(0, first) }
  if not refusals.is_empty() { fail BadFiles { refusals } }

  billed = originals.map((_, original) => original.record.callout)
  var new = List<Callout>(), copies: Size = 0
  for record in take callouts.contents.records {
    if original_of(record.callout, originals) is none {
      new.push(take record.callout)
    } else {
      copies += 1
    }
  }

  Tows { billed, new, copies }
}
