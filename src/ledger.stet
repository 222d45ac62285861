// Puts a run's files together, and tells the tows that are billed from the new ones. Copies,
// renumbered tows and placeholders each have a part, and the rule on headers is in run_on.stet.
import ./callouts_file { Contents, Record }
import ./incidents { Breakdown, Callout, Plan }
import ./input { Problem }
import ./keys { id_key, vehicle_key }
import ./pricing { Miles }

part ledger_copies
part ledger_placeholders
part ledger_renumbering
part ledger_spec

pub data File { name: Text, contents: Contents }

// Each tow is in `billed` or `new` once, however many files have it. `copies` has the rows of the
// callouts file that are already billed.
pub data Tows { billed: List<Callout>, new: List<Callout>, copies: List<Callout> }

pub data Refusal { file: Text, problems: List<Problem> }

// A run is refused whole, with every file that has a problem.
pub data BadFiles { refusals: List<Refusal> }

// A record and the name of its file, so that a message can point to it.
data Row { file: Str, record: read Record }

fn Row.place(self) -> Text { "{@file}:{@record.line}" }

// Returns every tow or fails, since a bad record in one file could be a first tow for another.
pub fn merge(take callouts: File, billed_files: [File]) -> Tows {
  claim succeeds == are_acceptable(old callouts, billed_files)

  // The billed tows are those of the billed files, and the new ones are all the other rows.
  spec rows = callouts_in(old callouts)
  claim if succeeds { are_tows_of(result.billed, billed_files) }
  claim if succeeds {
    result.new == rows.filter(tow => not is_billed(tow, billed_files))
  }

  claim if succeeds {
    result.copies == rows.filter(tow => is_billed(tow, billed_files))
  }

  // No tow is counted twice or billed again, and no placeholder joins a new tow to a stranger's.
  claim if succeeds { repeats_no_billed_id(result) and renumbers_no_tow(result) }
  claim if succeeds {
    every tow in result.new { not has_placeholder(tow) }
  }

  // `billing.bill` requires this.
  claim if succeeds and rows.all_distinct(tow => tow.id) {
    (result.new + result.billed).all_distinct(tow => tow.id)
  }

  billed_by_id = first_rows_by_id(billed_files)
  var refusals = billed_files.filter_map(file => rows_refusal(file, billed_by_id, []))
  new_problems = new_callout_problems(callouts, billed_files, billed_by_id)
  callouts_refusal =
    header_refusal(callouts, billed_by_id) else rows_refusal(callouts, billed_by_id, new_problems)
  if callouts_refusal is some(first) { refusals.insert(0, first) }
  if not refusals.is_empty() { fail BadFiles { refusals } }

  billed = billed_by_id.map((_, row) => row.record.callout)
  var new = List<Callout>(), copies = List<Callout>()
  for record in take callouts.contents.records {
    if is_new(record.callout, billed_by_id) {
      new.push(take record.callout)
    } else {
      copies.push(take record.callout)
    }
  }

  Tows { billed, new, copies }
}

fn header_refusal(callouts: File, billed_by_id: Map<Text, Row>) -> Refusal? {
  heading = try callouts.contents.time_heading
  problem = try heading.problem(is_billed: is_sent_again(callouts, billed_by_id))
  Refusal { file: callouts.name, problems: [problem] }
}

// `new_problems` are those of the file's new callouts, so a billed file has none.
fn rows_refusal(file: File, billed_by_id: Map<Text, Row>, new_problems: [Problem]) -> Refusal? {
  claim (result is none)
    == (file.contents.own_problems.is_empty()
      and new_problems.is_empty()
      and file.contents.records.all(record => is_copy_or_new(record.callout, billed_by_id)))

  conflicts = file.contents.records.filter_map(record => copy_problem(record, billed_by_id))
  problems = file.contents.own_problems + conflicts + new_problems
  if problems.is_empty() { return none }
  Refusal { file: file.name, problems: problems.sorted_by(problem => problem.line else 0) }
}

// A billed callout can't be amended, so these rules spare the billed files and their copies.
fn new_callout_problems(
  callouts: File,
  billed_files: [File],
  billed_by_id: Map<Text, Row>,
) -> List<Problem> {
  proved require every _, row in billed_by_id { is_billed(row.record.callout, billed_files) }
  proved require has_every_id(billed_by_id, billed_files)
  spec records = callouts.contents.records
  claim if records.all(record => is_copy_or_new(record.callout, billed_by_id)) {
    result.is_empty() == every record in records {
      is_billed(record.callout, billed_files) or may_be_new(record.callout, callouts, billed_files)
    }
  }

  firsts = first_rows_by_details(callouts, billed_files)
  callouts.contents.records.filter_map(record => {
    // Renumbering comes first, since giving such a row its plate would bill that tow twice.
    first = firsts[details_of(record.callout)]
    problem = try (renumbering_problem(record, first) else placeholder_problem(record))
    if is_new(record.callout, billed_by_id) { problem } else { none }
  })
}
