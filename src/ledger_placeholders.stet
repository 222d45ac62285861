// A new callout can't have a placeholder for its plate, since that would join strangers' tows.
part of ledger

const placeholders: List<Text> =
  ["N/A", "NA", "none", "unknown", "TBD", "no plate"].map(vehicle_key)

fn has_placeholder(tow: Callout) -> Bool { placeholders.has(tow.breakdown.vehicle) }

fn placeholder_problem(record: Record) -> Problem? {
  if not has_placeholder(record.callout) { return none }
  vehicle = record.callout.breakdown.vehicle
  Problem {
    line: record.line,
    message: "vehicle \"{vehicle}\" is a placeholder: give the plate or the VIN",
  }
}
