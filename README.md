# Tow Coverage Adjudicator

`towcover` splits the cost of each tow between a roadside club and its member, and says why. Tows of
the same vehicle for the same fault, within 48 hours of the first, are one incident and share one
mileage allowance.

    stet build -o tmp/towcover
    tmp/towcover example/callouts.csv example/rates.txt

It prints a statement for each callout, in time order, with times in UTC. The second one here is:

    C2: club pays $74.00, Ann Lee owes $45.00, of $119.00
      ABC123 was towed 12 miles for battery at 2027-01-03T22:30:00Z.
      Repeat of C1: same vehicle and fault, within 48 hours of 2027-01-02T14:00:00Z.
      The Basic plan covers 5 miles per incident: 2 miles available, 0 miles left after this tow.
      The club pays the $65.00 hookup fee and for 2 miles, and the member for 10 miles, at $4.50 a mile.

## The files
All are UTF-8. Miles and dollars are plain numbers with up to two decimal places.

**Callouts** are CSV, with these columns in any order. Other columns are ignored.

    id,member,plan,vehicle,fault,time,miles
    C1,Ann Lee,Basic,ABC 123,battery,2027-01-02T09:00:00-05:00,3

Each `id` is unique in its file, `plan` is one from the rates file, and `time` ends with an offset or
`Z`. A time needs its minutes, but may leave out its seconds, as in `2027-01-02T09:00-05:00`.

**Each row is one line.** A quoted cell may have commas and doubled quotes, but a line break of any
kind is a bad record, even in a heading or a note.

A file needn't end with a line break, so **one that was cut short can't always be detected.** If it
ends partway through `112.25`, that tow may be billed as 11 miles.

**Rates** give the two prices, and the miles that each plan covers per incident.

    # Lines like this one are comments.
    hookup fee = 65.00
    rate per mile = 4.50
    plan Basic = 5
    plan Plus = 100
    longest tow = 300

`longest tow` is optional, and is 1000 miles if it isn't set. A callout of more miles than that, such
as an odometer reading, is a bad record. The limit is on each tow, and not on an incident's total.

## Billing day by day
A run knows only the files that it's given. After the rates, give those that earlier runs billed:

    tmp/towcover today.csv rates.txt billed/*.csv

Each is a callouts file with its own header. All the tows are ruled on together, but only the new
ones, which are in no billed file, get statements. No file is written, so add `today.csv` to the
billed files yourself once it's billed.

**Copies.** An id may be in several files, if the rows are copies: the same id and member letter for
letter, and the same plan, vehicle, fault, instant and miles, however those are written. Copies are
one tow. Any other row with a billed id is a bad record.

**The same tow under another id.** A new callout is a bad record if it would be a copy of another row
but for its id, as when a spreadsheet saves `007` as `7`. The other row may be in a billed file or in
the callouts file, and of two new rows the later is the bad one. **Rows that differ in anything else
are still two tows,** even by a second or by one letter's case in the member. Billed files that already
have such rows are accepted, and so are copies of those rows.

**Corrections.** A tow that's reported late can use up an allowance, set another plan or move the 48
hours. Each billed tow whose shares change gets a correction, in time order among the statements. It
has these two lines, and then the last four of its statement as it now stands:

    Correction to C2: club pays $13.50 less, Ann Lee owes $13.50 more
      Was: club $87.50, member $31.50. Now: club $74.00, member $45.00.

**The total** ends a run that has billed files:

    Total: 2 new, 1 corrected, 0 already billed: club pays $220.00, members owe $13.50, of $233.50

"Already billed" counts the rows of the callouts file that are copies. The two shares add up the
statements and the corrections, so either may be negative. "Of" is the cost of the new tows.

**Limits.**
- The program can't know what was really charged. It prices every tow by the rates given, so
  **changing the rates makes no correction.**
- Billed files are checked by those rates too, so old plans have to stay listed, and `longest tow`
  can't go below a billed tow's miles.
- A billed callout can't be amended.
- **Give every billed file,** since even an old tow can decide where a later incident begins. A year
  of daily files takes seconds at most.

## One member's bills
    tmp/towcover today.csv rates.txt billed/*.csv --member "Ann Lee"

This prints only that member's statements and corrections. The option may come before or after the
files, and needs no billed files. Everyone's tows are still checked and ruled on, so each bill is the
one that the whole run prints, and its reason may name another member's tow of the same vehicle.

The whole name has to match, as plans do: case and extra spaces don't count, but "Ann Lee" isn't "Ann
Leeson". Here a full stop also counts as a space, so "Ann B. Lee" is "Ann B Lee". Other punctuation
still counts, so "Lee, Ann" isn't "Lee Ann". Each statement shows the name as its row has it. The
program can't tell two people with one name apart, so **both are shown.**

A run with billed files ends with that member's own total, where "already billed" counts their rows
in the callouts file that are copies. If they have nothing new or corrected, it's the only line.

If no file has a tow for the name, the run says `no callouts for member "Ann Leigh"` on standard
error, prints nothing else and exits with 2. A blank name exits with 2 as well.

**This doesn't bill the other members,** so run `today.csv` without `--member` before you add it to
the billed files.

## The same vehicle and fault
Case doesn't count. A vehicle ignores spaces, dashes and full stops, so `abc-123` and `A.B.C.123` are
`ABC 123`. In a fault, each dash, full stop and comma counts as a space, and extra spaces are dropped,
so "flat-tire" and "Flat, tire." are "flat tire". Statements show the form that was compared.

The matching goes no further: "flattire" and "flat/tire" aren't "flat tire", and `O` isn't `0`.
**Other words make another fault, with a fresh allowance.** A repeat for "battery" mustn't be written
as "dead battery" or "same".

**Placeholders.** A new callout is a bad record if its whole vehicle matches `N/A`, `NA`, `none`,
`unknown`, `TBD` or `no plate`, since that would join strangers' tows. Give the plate or the VIN.
**Other placeholders, such as `XXX`, aren't detected,** and a fault can be any words. Billed files that
already have a placeholder are accepted, and so are copies of those rows.

## Who pays
A tow costs the hookup fee plus its miles at the rate. The member pays for the miles beyond what's
left of the allowance. Each of those amounts is rounded to the nearest cent, with half a cent going
up. The club pays the rest, which includes the hookup fee on every tow, even a repeat.

## Bad records
If any file has a bad record, nothing is billed, since skipping a first tow would give its repeat a fresh
allowance. The bad records are listed on standard error, by file and line. A cell that's refused for a
control character, such as a pasted direction mark, is reported with the first one's code, as in
`U+200E`.

The exit code is 0 if everything was billed, 1 for bad records or a total that's too large to count,
2 for wrong arguments, a member with no callouts or a file that can't be read, and 3 if the output
couldn't be written. A closed pipe, as with `| head`, gives 141.

## What's proved, and what's only tested
The proofs cover runs that finish. They don't rule out a crash, such as running out of memory.
Four jobs that the rules below rely on are only tested:
- **Reading the command line and the rates file,** including the longest tow and its default, and
  refusing a blank name.
- **Reading a time that has no seconds,** and so that leaving out `:00` changes no bill.
- **Deciding when two spellings are the same** id, member, vehicle, fault, plan or heading. The
  tests use random spellings. Plates are also tried with every space, dash and invisible character
  in Unicode, and both plates and faults with every punctuation mark and symbol.
- **Laying out the output.** Which statements and corrections a run should print is proved, and so
  are the total's figures. That each then appears once, in order and with only blank lines between,
  is only tested. So is the line that shows the total.

**Reading.** It's proved that if a callouts file or a billed file is accepted:
- Each line below the header, unless its cells are blank, becomes exactly one callout. Its values
  come from that line's cells, under the right headings.
- No callout has more miles than the longest tow.
- No two of its callouts have the same id, and each one's cost is small enough to count exactly.

That doesn't say which files are accepted. It's only tested that good files are, that each bad
record is found and reported on its line, and that every kind of line break in a cell is refused.

**Ruling.** It's proved, for any callouts and rates, that:
- Each callout gets exactly one ruling, and allowances are spent in time order. Ids break a tie.
- A repeat tow joins its incident and gets only what's left. No incident is covered for more miles
  than its first tow's plan allows.
- Every other tow opens an incident, with its plan's full allowance.
- The member is charged for just the miles beyond the allowance, rounded as above, and the two
  shares add up to the cost.
- Shuffling the callouts changes no ruling.

That no amount is negative is checked on every run.

**Billed files.** It's proved, for the callouts that were read, that:
- No new callout is billed if it differs from another row only in its id, or if its vehicle is on the
  program's list of placeholders. That this list is the one above is only tested.
- The files are accepted together just when no new callout is like that, no file has a bad record of
  its own, all the rows that share an id are copies, and the callouts file's header isn't refused for
  a heading that's a time without seconds (see NOTES.md). Finding such a heading is only tested.
- Every tow in a billed file is ruled on once, however many copies it has.
- Each new callout gets one statement, and no billed tow gets another. A billed tow gets one
  correction if the new tows change its shares, and otherwise nothing.
- Sending a billed file again charges nobody.
- If the earlier bills were right, then after this run each tow has been charged just what one run
  over all the tows would charge it.
- What a correction adds to one share, it takes from the other.
- The order of the billed tows and of the new ones changes no statement or correction.
- The total's counts and sums are exact, and it's refused just when a sum is too large to count.

A correction's old shares are worked out again from the files and rates that this run is given. So
they're what was really charged **only if the rates are the same and every billed file is given.**
It's only tested that a whole series of runs adds up, and that shuffling the files or their rows
changes no byte of the output.

**One member.** It's proved that with `--member`:
- All of that member's statements and corrections are chosen for printing, and nobody else's. They
  have the whole run's amounts, reasons and order.
- The total adds up just those, and "already billed" counts just that member's copies.
- The name is found just when one of the run's tows is theirs, and nothing is printed on standard
  output unless it's found.

**Printing.** It's proved that:
- Nothing is billed unless all the files were accepted.
- A run that bills exits with 0 only if all of its output was written.
- A statement's first line has its own callout's id, member, two shares and cost. A correction's
  first two have its id, member, old and new shares, and how much more or less each share is.
- The line that gives the incident is true. "Repeat of" names the first tow of its incident. "No
  earlier tow" means that no file has one of that vehicle for that fault. "Over 48 hours since" names
  the tow that opened the last such incident, which was over 48 hours before.

The other lines, which give the tow, the allowance and the miles that each side pays for, are only
tested. So are the way that times are written, that no name adds a line to a statement, the error
messages and which code each failure exits with. Four tests compare the command's whole output with
that of a separate, simple version, with and without billed files and `--member`, on random rates,
tows, spellings and time zones.

A million callouts took about 4 seconds and 800 MB. A day's run took 0.3 seconds after a year of
daily files with 73,000 tows, and 4 seconds and 1 GB after a million billed tows.
