// The refusals that several tests expect. They're written out here, so that a change to the
// program's words fails a test. A place is a file and a line, as in "sat:2", or just a line.
import ./input { Problem }

pub fn already_billed(place: Str, id: Str, billed_place: Str) -> Text {
  "{place}: id \"{id}\" is already billed at {billed_place}, and this row isn't a copy of that one"
}

pub fn same_tow(place: Str, id: Str, first_id: Str, first_place: Str) -> Text {
  "{place}: id \"{id}\" is the same tow as \"{first_id}\" at {first_place}: only the id differs"
}

pub fn placeholder(place: Str, vehicle: Str) -> Text {
  "{place}: vehicle \"{vehicle}\" is a placeholder: give the plate or the VIN"
}

pub fn unknown_plan(place: Str, plan: Str) -> Text {
  "{place}: plan \"{plan}\" isn't in the rates file"
}

pub fn too_far(place: Str, miles: Str, limit: Str) -> Text {
  "{place}: miles \"{miles}\" is too large: the longest tow is {limit} miles"
}

pub fn header_runs_on(place: Str) -> Text {
  "{place}: the header runs on into a callout: lines should end with LF or CR LF"
}

// A problem with the whole file is given line 0.
pub fn with_line(problem: Problem) -> Text { "{problem.line else 0}: {problem.message}" }
