# Notes

## Open questions for the owner
- **Where does a member's plan come from?** The spec doesn't say. Each callout names the plan that
  its member held at the time, in a `plan` column. It also has an `id`, so that a bill can be traced.
- **Is a tow at exactly 48 hours a repeat?** We say yes. Any later is a new incident.
- **What if two members, or two plans, share an incident?** The spec defines a repeat by vehicle and
  fault alone. So it's one incident, the first tow's plan sets the allowance, and each tow's excess
  is owed by the member who called for that tow.
- **Can an incident span two files?** A run knows only the file that it's given. A repeat whose first
  tow is in another file would get a fresh allowance, so a file has to hold whole incidents.
- **Does the club have a list of faults?** We take any words, so "battery" and "dead battery" are
  different faults, and each gets its own allowance. "Same", "ditto" and "N/A" are taken as names
  too, of a fault or a vehicle. With a list, we could refuse any other fault.
- **Should names that only look alike match?** We say no. `O` and `0`, a Latin and a Cyrillic `A`,
  `AB.123` and `AB123`, and "flat-tire", "flat tire" and "flat tire." all differ, so each gets its
  own allowance. Case follows Unicode's default rules, by which the Turkish faults "ARIZA" and
  "arıza" differ too. Matching more could deny a different vehicle or fault its own allowance.
- **Do clerks need notes of several lines?** We allow them, so we have to guess when stray quotes
  have swallowed a callout (see below). The guess can refuse a real note, and can miss a row whose
  time and plan are both bad, or that lacks over two cells. One line for each callout would be exact.
- **Should a file have to end with a line break?** We say no, as CSV does. So a file that was cut off
  inside its last cell can be accepted, and `112.25` miles billed as `11`.
- **Is any tow too long, or any date too far off, to believe?** We set no limit. An odometer reading
  is billed as miles, and a repeat with a mistyped year gets a fresh allowance.

## What must always hold
1. A repeat tow never gets a fresh allowance. All the tows of an incident together get no more than
   the miles that the plan covers.
2. A different vehicle, a different fault or a tow outside the 48 hours always gets its own full
   allowance.
3. A member pays for no mile while the incident has allowance left, and it's spent in time order.
4. What the club pays and what the member owes add up to the callout's cost, to the cent, and
   neither is negative.
5. Shuffling the callouts changes nobody's bill.
6. Nobody is billed from a file with a bad record, since that record could be another's first tow.
7. Each callout in an accepted file is printed exactly once, with its own amounts and true reasons.

## Other rules
- Faults, plans, column names and settings match whatever their case, extra spaces or invisible
  characters. Curly quotes, any dash, an ellipsis and full-width characters match their plain forms.
  Vehicles also ignore all spaces, dashes and minus signs, so `abc-123` is `ABC 123`. A statement
  shows these names in the form that was compared, but a plan keeps its case from the rates file.
- Tows at the same instant are taken in the order of their ids, compared as text, so `C10` comes
  before `C9`. Two records that differ only in id are billed as two tows.
- Two ids are the same if they'd match as faults, except that their case counts.
- Times are compared to the microsecond, and aren't checked against today's date.
- A tow of 0 miles costs the hookup fee, and can open an incident.
- Blank rows are skipped, and spaces around a cell are dropped. A blank cell, or one with a line
  break or a control character, makes a bad record, unless its column is ignored.
- A member, a vehicle or a fault needs a letter or a digit, so a ditto mark or `?` is a bad record.
- Two stray quotes would hide a callout. So in any column, a quoted cell with a line break counts as
  broken quoting if both its quotes stand alone, as ditto marks do, or if it has five or more
  commas and one of its pieces is a time or a plan.
- Lines end with LF or CR LF. Any other line break inside a heading, a setting or a comment is
  refused, and so is a heading that's a time, since either could hide a record.
- Both prices and at least one plan have to be set, and nothing may be set twice.
- Only the first mistake in each record is reported. A bad header or broken CSV quoting ends the
  checking there, and callouts aren't checked until the rates are good.
