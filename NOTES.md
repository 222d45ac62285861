# Notes

## What must always hold
These hold across the callouts file and all the billed files.

1. A repeat tow never gets a fresh allowance, even if its vehicle or fault is spelled in another of
   the ways that match. All the tows of an incident together get no more than the miles that the plan
   covers. A different vehicle, a different fault or a tow outside the 48 hours always gets its own
   full allowance.
2. A member pays for no mile while the incident has allowance left, and it's spent in time order.
3. What the club pays and what the member owes add up to the callout's cost, to the cent, and
   neither is negative.
4. Shuffling the billed files or any file's rows changes nothing on standard output, and leaving out
   a time's `:00` seconds changes no bill.
5. Nobody is billed if any file has a bad record, since that record could be another's first tow. A
   tow of more miles than the longest tow is a bad record, and so is a new callout whose vehicle is a
   listed placeholder.
6. In an accepted file, each line below the header is a blank row or is exactly one callout.
7. Each new callout's statement is printed exactly once, with its own amounts and true reasons. A
   billed tow gets one correction if its shares have changed, and otherwise nothing. `--member` prints
   all of that member's, just as the whole run would, and nobody else's.
8. However tows are split among runs, and however late they come, each tow's statement plus its
   corrections equals its bill from one run over them all, given the same rates and every earlier
   file.
9. No tow is billed twice. Sending a billed file again charges nobody, and no new callout is billed
   if only its id sets it apart from another tow.
10. The total adds up exactly the statements and corrections that are printed above it.
11. A name that has no tow in any file is refused, so it never looks like a member who owes nothing.
12. A billed file that has been accepted stays accepted, given the same rates and billed files.

## Other rules
### Incidents and totals
- A callout names the `plan` that its member held at the time. An incident's first tow sets its
  allowance, whoever calls for a repeat and whatever their plan. Each tow's excess is owed by the
  member who called for that tow.
- Tows at the same instant are taken in the order of their ids, compared as text, so `C10` comes
  before `C9`.
- A tow at exactly 48 hours is a repeat. Times are compared to the microsecond, and finer digits are
  dropped. There's no limit on dates, so a mistyped year opens another incident.
- A billed file with no callouts still counts as one, so the run ends with a total.
- Each of the total's three sums has to fit in a signed 64-bit count of cents. Only the finished
  sums count, so a large charge and a large refund may cancel out. With `--member`, only that
  member's sums have to fit.

### Spellings
- Vehicles, faults, plans, column names and settings match whatever their case, extra spaces or
  invisible characters. Curly quotes, any dash or minus sign, an ellipsis and full-width characters
  match their plain forms. A statement shows a plan in its plain form, with its case from the rates
  file.
- Two ids are the same if they'd match as plans, except that their case counts. That holds across
  files too, so ids that match but aren't the same letter for letter make a bad record.
- Names that only look alike don't match, such as a Latin and a Cyrillic `A`, or `.` and `。`. Case
  follows Unicode's default rules, by which the Turkish faults "ARIZA" and "arıza" differ.

### What's refused
- Blank rows are skipped, and spaces at either end of a cell's value are dropped. A blank cell, or
  one with a control character, makes a bad record, unless its column is ignored. A cell of only
  invisible characters is called blank.
- A member, a vehicle or a fault needs a letter or a digit, so a ditto mark or `?` is a bad record.
- A time or an amount with an invisible character is refused with that character's code, even in the
  rates.
- Lines end with LF or CR LF. A lone CR, a vertical tab, a form feed, NEL, U+2028 and U+2029 count as
  line breaks too, and are refused anywhere in either file, except at the edge of a line of the rates.
- A heading that's a time is refused, since the header may have run on into a callout. One without
  seconds is allowed in a billed file, and in a callouts file that has callouts which are all billed.
- Both prices and at least one plan have to be set, and nothing may be set twice.
- A `--member` name of only spaces, full stops and invisible characters is blank. It's refused before
  any file is read, and so is a second `--member`, since dropping either name would hide that
  member's bills.

### How problems are reported
- The first unreadable file ends the run, and no bad record is listed then. An unknown `--member`
  name is reported only if every file is good, since a bad record could be that member's only tow.
- Only the first mistake in each record is reported. A bad header, a line break in a cell or broken
  CSV quoting ends the checking of that file, and no callouts or billed file is checked until the
  rates are good.
- Problems are listed in the order of the command line, and then by line. A refused file's good rows
  are still compared with the other files' rows.
- Each row is compared with the first billed row that has its id, in the order of the command line.
  If it isn't a copy, it's the bad record, even if it's in another billed file.
- A row is checked for being the same tow as another only once its cells are good, and then for a
  placeholder. So a renumbered row isn't asked for its plate, which would make it a second tow.
- A "same tow" message names that tow's first row in the billed files, in the order of the command
  line, or else its first row in the callouts file.
