# Tow Coverage Adjudicator

`towcover` is a command for the claims clerks of a roadside club. It splits the cost of each tow
between the club and its member, and says why. A member's plan covers some miles for each incident.
Tows of the same vehicle for the same fault, within 48 hours of the first, are one incident and share
that allowance.

Build it, and then give it a file of callouts and a file of rates. Every example here runs from the
project's top folder.

    stet build -o tmp/towcover
    tmp/towcover example/callouts.csv example/rates.txt

It prints a statement for each callout, in time order, with times in UTC. The second one here is:

    C2: club pays $74.00, Ann Lee owes $45.00, of $119.00
      ABC123 was towed 12 miles for battery at 2027-01-03T22:30:00Z.
      Repeat of C1: same vehicle and fault, within 48 hours of 2027-01-02T14:00:00Z.
      The Basic plan covers 5 miles per incident: 2 miles available, 0 miles left after this tow.
      The club pays the $65.00 hookup fee and for 2 miles, and the member for 10 miles, at $4.50 a mile.

## The files
Every file has to be UTF-8. Miles and dollars are plain numbers with up to two decimal places.

**Callouts** are CSV, with these columns in any order. Other columns are ignored.

    id,member,plan,vehicle,fault,time,miles
    C1,Ann Lee,Basic,ABC 123,battery,2027-01-02T09:00:00-05:00,3

Each `id` is unique in its file, `plan` is one from the rates file, and `time` ends with an offset or
`Z`. A time needs its minutes, but may leave out its seconds, as in `2027-01-02T09:00-05:00`.

**Each row is one line.** A quoted cell may have commas and doubled quotes, but a line break of any
kind is a bad record, even in a heading or a note. **A quoted cell can have no spaces outside its
quotes,** so `C1,"Lee, Ann",Basic` is read and `C1, "Lee, Ann",Basic` is refused.

**Leave out canceled callouts.** A `status` column is ignored like any other, so every row is billed
as a tow. Even a tow of 0 miles costs the hookup fee, and can start the 48 hours.

A file needn't end with a line break, so **one that was cut short can't always be detected.** If it
ends partway through `112.25`, that tow may be billed as 11 miles.

**Rates** give the two prices, and the miles that each plan covers per incident.

    # Lines like this one are comments.
    hookup fee = 65.00
    rate per mile = 4.50
    plan Basic = 5
    plan Plus = 100
    longest tow = 300

`longest tow` is optional, and is 1000 miles if it isn't set. A callout of more miles than that, such
as an odometer reading, is a bad record. The limit is on each tow, and not on an incident's total.

## Billing day by day
A run knows only the files that it's given. After the rates, give those that earlier runs billed:

    tmp/towcover example/today.csv example/rates.txt example/billed/*.csv

Each billed file is a callouts file with its own header. All the tows are ruled on together, but only
the new ones, which are in no billed file, get statements. No file is written, so add `today.csv` to
the billed files yourself once it's billed.

**Copies.** An id may be in several files, if the rows are copies: the same id and member letter for
letter, and the same plan, vehicle, fault, instant and miles, however those are written. Copies are
one tow. Any other row with a billed id is a bad record.

**The same tow under another id.** A new callout is a bad record if it would be a copy of another row
but for its id, as when a spreadsheet saves `007` as `7`. The other row may be in a billed file or in
the callouts file, and of two new rows the later is the bad one. **Rows that differ in anything else
are still two tows,** even by a second or by one letter's case in the member. Billed files that already
have such rows are accepted, and so are copies of those rows.

**Corrections.** A tow that's reported late can use up an allowance, set another plan or move the 48
hours. Each billed tow whose shares change gets a correction, in time order among the statements. In
the example, C1 is reported after its repeat C2 was billed. The correction has these two lines, and
then the last four of C2's statement as it now stands:

    Correction to C2: club pays $13.50 less, Ann Lee owes $13.50 more
      Was: club $87.50, member $31.50. Now: club $74.00, member $45.00.

**The total** ends a run that has billed files:

    Total: 2 new, 1 corrected, 0 already billed: club pays $220.00, members owe $13.50, of $233.50

"Already billed" counts the rows of the callouts file that are copies. The two shares add up the
statements and the corrections, so either may be negative. "Of" is the cost of the new tows.

**Limits.**
- The program can't know what was really charged. It prices every tow by the rates given, so
  **changing the rates makes no correction.**
- **A correction can refund more than was charged,** after a change of rates or a run that missed a
  billed file. Its old shares are worked out again, from the rates and files that this run is given.
- Billed files are checked by those rates too, so old plans have to stay listed, and `longest tow`
  can't go below a billed tow's miles.
- A billed callout can't be amended.
- **Give every billed file,** since even an old tow can decide where a later incident begins. A year
  of daily files takes seconds at most.

## One member's bills
To print only one member's statements and corrections, give their name:

    tmp/towcover example/today.csv example/rates.txt example/billed/*.csv --member "Ann Lee"

The option may come before or after the files, and needs no billed files. Everyone's tows are still
checked and ruled on, so each bill is the one that the whole run prints, and its reason may name
another member's tow of the same vehicle.

The whole name has to match, as plans do: case and extra spaces don't count, but "Ann Lee" isn't "Ann
Leeson". Here a full stop also counts as a space, so "Ann B. Lee" is "Ann B Lee". Other punctuation
still counts, so "Lee, Ann" isn't "Lee Ann". Each statement shows the name as its row has it. The
program can't tell two people with one name apart, so **both are shown.**

A run with billed files ends with that member's own total, where "already billed" counts their rows
in the callouts file that are copies. If they have nothing new or corrected, it's the only line.

If no file has a tow for the name, the run says `no callouts for member "Ann Leigh"` on standard
error, prints nothing else and exits with 2. A blank name exits with 2 as well.

**This doesn't bill the other members,** so run `today.csv` without `--member` before you add it to
the billed files.

## The same vehicle and fault
Case doesn't count. A vehicle ignores spaces, dashes and full stops, so `abc-123` and `A.B.C.123` are
`ABC 123`. In a fault, each dash, full stop and comma counts as a space, and extra spaces are dropped,
so "flat-tire" and "Flat, tire." are "flat tire". Statements show the form that was compared.

The matching goes no further: "flattire" and "flat/tire" aren't "flat tire", and `O` isn't `0`.
**Other words make another fault, with a fresh allowance.** A repeat for "battery" mustn't be written
as "dead battery" or "same".

**Placeholders.** A new callout is a bad record if its whole vehicle matches `N/A`, `NA`, `none`,
`unknown`, `TBD` or `no plate`, since that would join strangers' tows. Give the plate or the VIN.
**Other placeholders, such as `XXX`, aren't detected,** and a fault can be any words. Billed files that
already have a placeholder are accepted, and so are copies of those rows.

## Who pays
A tow costs the hookup fee plus its miles at the rate. The member pays for the miles beyond what's
left of the allowance. Each of those amounts is rounded to the nearest cent, with half a cent going
up. The club pays the rest, which includes the hookup fee on every tow, even a repeat.

## Bad records
If any file has a bad record, nothing is billed, since skipping a first tow would give its repeat a fresh
allowance. The bad records are listed on standard error, by file and line. A cell that's refused for a
control character, such as a pasted direction mark, is reported with the first one's code, as in
`U+200E`.

The exit code is 0 if everything was billed, 1 for bad records or a total that's too large to count,
2 for wrong arguments, a member with no callouts or a file that can't be read, and 3 if the output
couldn't be written. A closed pipe, as with `| head`, gives 141.

## What's proved
The proofs hold for any input, in runs that finish. They don't rule out a crash, such as running out
of memory, and they rely on the jobs that the next section lists as only tested.

- **Reading.** In an accepted file of callouts, each line below the header is blank or is exactly one
  callout, with the values under its headings. No id is used twice, no tow is over the longest tow,
  and each cost can be counted exactly.
- **Incidents.** Each callout is ruled on once, in time order, and ids break a tie. A repeat gets
  only what's left of its incident's allowance, and every other tow gets a full one. No incident is
  covered for more than its first tow's plan allows. Shuffling the tows changes no bill.
- **Shares.** The member pays for just the miles beyond the allowance, rounded as above, and the two
  shares add up to the cost. What a correction adds to one share, it takes from the other.
- **Refusals.** Nothing is billed unless all the files are accepted. They're refused just when reading
  them found a bad record or a heading that isn't allowed (see NOTES.md), a row with a billed id isn't
  a copy, or a new callout has a listed placeholder or is another row but for its id.
- **Billed files.** Each billed tow is ruled on once, and gets one correction if the new tows change
  its shares, and otherwise nothing. Each new callout gets one statement, and sending a billed file
  again charges nobody. If the earlier bills were right, and came from these rates and billed files,
  each tow has now been charged what one run over them all would charge.
- **The total.** Its counts and sums are exact, and it's refused just when a sum is too large.
- **One member.** `--member` chooses all of that member's statements and corrections, as the whole
  run has them, and nobody else's. The total covers just those and that member's copies. The name is
  found just when a tow is theirs, and otherwise nothing is printed on standard output.
- **Printing.** A statement's first line and a correction's first two have the right id, member and
  amounts. The line that says "Repeat of" or "New incident" is true, and names the right tow. A run
  that bills exits with 0 only if all of its output was written.

That no tow's cost or share is negative is checked on every run.

## What's only tested
- It's only tested that the command line and the rates are read rightly, including the longest tow
  and a blank name, and that a time means the same without its `:00` seconds.
- Tests alone check that good files are accepted, and that each bad record is found and reported on
  its line. That includes line breaks in cells, headings that are times and the list of placeholders.
- Deciding when two spellings are the same id, member, vehicle, fault, plan or heading is tested on
  random spellings, and on Unicode's spaces, dashes, punctuation and invisible characters.
- The layout is only tested: that each statement and correction appears once and in order, their
  other lines, the total's line, how times are written, and that no name adds a line.
- The error messages, and which code each failure exits with, are only tested.
- Random runs test that a whole series of days adds up, and that shuffling files or rows changes no
  byte of the output. Four tests compare the whole output with that of a separate, simple version.

`stet prove` checks the proofs, and `stet test --scripts` runs the tests.

## Speed
A million callouts took about 4 seconds and 800 MB. A day's run took 0.3 seconds after a year of
daily files with 73,000 tows, and 4 seconds and 1 GB after a million billed tows.
