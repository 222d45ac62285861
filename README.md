# Tow Coverage Adjudicator

`towcover` splits the cost of each tow between a roadside club and its member, and says why. Tows of
the same vehicle for the same fault, within 48 hours of the first, are one incident and share one
mileage allowance.

    stet build -o tmp/towcover
    tmp/towcover example/callouts.csv example/rates.txt

It prints a statement for each callout, in time order, with times in UTC. The second one here is:

    C2: club pays $74.00, Ann Lee owes $45.00, of $119.00
      ABC123 was towed 12 miles for battery at 2027-01-03T22:30:00Z.
      Repeat of C1: same vehicle and fault, within 48 hours of 2027-01-02T14:00:00Z.
      The Basic plan covers 5 miles per incident: 2 miles available, 0 miles left after this tow.
      The club pays the $65.00 hookup fee and for 2 miles, and the member for 10 miles, at $4.50 a mile.

## The files
Both are UTF-8. Miles and dollars are plain numbers with up to two decimal places.

**Callouts** are CSV, with these columns in any order. Other columns are ignored.

    id,member,plan,vehicle,fault,time,miles
    C1,Ann Lee,Basic,ABC 123,battery,2027-01-02T09:00:00-05:00,3

Each `id` is unique, `plan` is one from the rates file, and `time` ends with an offset or `Z`.
A run knows only its own file, so **include the first tow of every incident that's in it.**

**Each row is one line.** A quoted cell may have commas and doubled quotes, but a line break of any
kind is a bad record, even in a heading or a note.

A file needn't end with a line break, so **one that was cut short can't always be detected.** If it
ends partway through `112.25`, that tow may be billed as 11 miles.

**Rates** give the two prices, and the miles that each plan covers per incident.

    # Lines like this one are comments.
    hookup fee = 65.00
    rate per mile = 4.50
    plan Basic = 5
    plan Plus = 100
    longest tow = 300

`longest tow` is optional, and is 1000 miles if it isn't set. A callout of more miles than that, such
as an odometer reading, is a bad record. The limit is on each tow, and not on an incident's total.

## The same vehicle and fault
Case doesn't count. A vehicle ignores spaces, dashes and full stops, so `abc-123` and `A.B.C.123` are
`ABC 123`. In a fault, each dash, full stop and comma counts as a space, and extra spaces are dropped,
so "flat-tire" and "Flat, tire." are "flat tire". Statements show the form that was compared.

The matching goes no further: "flattire" and "flat/tire" aren't "flat tire", and `O` isn't `0`.
**Other words make another fault, with a fresh allowance.** A repeat for "battery" mustn't be written
as "dead battery" or "same".

## Who pays
A tow costs the hookup fee plus its miles at the rate. The member pays for the miles beyond what's
left of the allowance. Each of those amounts is rounded to the nearest cent, with half a cent going
up. The club pays the rest, which includes the hookup fee on every tow, even a repeat.

## Bad records
If any record is bad, nothing is billed, since skipping a first tow would give its repeat a fresh
allowance. The bad records are listed on standard error, by file and line.

The exit code is 0 if everything was billed, 1 for bad records, 2 for wrong arguments or a file that
can't be read, and 3 if the output couldn't be written. A closed pipe, as with `| head`, gives 141.

## What's proved, and what's only tested
The proofs cover runs that finish. They don't rule out a crash, such as running out of memory.

**Reading.** It's proved that if the callouts file is accepted:
- Each line below the header, unless its cells are blank, becomes exactly one callout. Its values
  come from that line's cells, under the right headings.
- No callout has more miles than the longest tow.
- No two callouts have the same id, and each one's cost is small enough to count exactly.

That doesn't say which files are accepted. It's only tested that good files are, that each bad
record is found and reported on its line, and that every kind of line break in a cell is refused.
Reading the rates file, including the longest tow and its default, is only tested.

**Matching.** The proofs take ids, vehicles, faults, plans and headings in the form that's compared.
Finding that form is only tested: drawn spellings of one plate or fault match, and those of
different ones don't. Plates are also tried with every space, dash and invisible character in
Unicode, and both plates and faults with every punctuation mark and symbol.

**Ruling.** It's proved, for any callouts and rates, that:
- Each callout gets exactly one ruling, and allowances are spent in time order. Ids break a tie.
- A repeat tow joins its incident and gets only what's left. No incident is covered for more miles
  than its first tow's plan allows.
- Every other tow opens an incident, with its plan's full allowance.
- The member is charged for just the miles beyond the allowance, rounded as above, and the two
  shares add up to the cost.
- Shuffling the callouts changes no ruling.

That no amount is negative is checked on every run.

**Printing.** It's proved that:
- No statement is printed unless both files were accepted.
- A run that bills prints one statement for each callout that was read, in time order, and nothing
  else on standard output but the blank lines between them.
- When it's asked to bill, it exits with 0 only if every statement was printed.
- A statement's first line has its own callout's id, member, two shares and cost.
- Its third line is true. "Repeat of" names the first tow of its incident. "No earlier tow" means
  that the file has none of that vehicle for that fault. "Over 48 hours since" names the tow that
  opened the last such incident, which was over 48 hours before.

A statement's other lines, which give the tow, the allowance and the miles that each side pays for,
are only tested. So are the way that times are written, that no name adds a line to a statement,
the error messages and which code each failure exits with. One test compares the command's whole
output with a plain model's, on drawn rates, tows, spellings and time zones.

A million callouts took about 3 seconds and 800 MB.
