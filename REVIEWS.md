# Reviews

## 2027-01-06, at 92149f7
**No bug found.**

### What was tried
All of it was run through the built program.
- 9,600 runs against a separate model, in series of four days, with late tows, copies, ties, time
  zones, tows a microsecond either side of 48 hours, and `--member`. Every statement's and
  correction's first line, total and exit code agreed.
- Odd arguments, times, amounts and rates, up to the largest that can be counted, and Unicode
  spellings of members, plates and faults.
- Files that are empty, cut short, joined together, given twice, linked, piped from the program
  itself or not UTF-8, and output that can't be written.
- A million tows, as new, billed, tied or bad rows: 3 to 14 seconds, and about 1 GB at most. Also
  10,000 billed files, 200,000 columns and a cell of a megabyte, each in under a second.

### Gaps for the owner to decide
These follow from rules in README.md or NOTES.md, so they aren't counted as bugs. But each can hurt
someone, with exit code 0 and no warning. The worst are first. The rates are example/rates.txt, and
the plan is Basic unless another is named.

1. **After a change of rates, a correction can refund more than was charged.** A (3 January, 09:00)
   and its repeat B (4 January, 12:00) are 5 miles each, so Ann is billed $22.50 for B. The rate goes
   up to $6, and a late tow (2 January, 09:00) moves the 48 hours. B's correction says "Was: club
   $65.00, member $30.00" and "Ann Lee owes $30.00 less", which is $7.50 more than she paid.
2. **A placeholder is taken for a vehicle.** Ann's 5 miles and, three hours later, Bob's 80 miles on
   Plus both have the vehicle `N/A` and the same fault. They're one incident, so Bob owes $360.00
   where his own plan would cover it all. He owes the same if they really share a car, since the
   first tow sets the allowance.
3. **A file that's cut short in its last number is billed.** With `112.25` cut to `11` in
   example/callouts.csv, Bob owes $0.00 and not $55.13. The rates are open to it too: with
   `plan Plus = 100` cut to `10`, he owes $460.13.
4. **A tow whose id has changed is billed twice.** If `007` is billed, and a spreadsheet saves the
   same row as `7`, it's billed as a repeat of itself: another $65.00 for the club, and $22.50 for a
   member whose 5 miles were covered. So is `c1` after `C1`.
5. **`--member` can show a member as owing nothing when they do.** If "Ann B. Lee" has a billed tow,
   and today's is written "Ann B Lee" and owes $22.50, `--member "Ann B. Lee"` prints only a total of
   $0.00. So does any member's name once today's file is among the billed files, which is likely by
   the time that they ring about the bill.
6. **A repeat gets a fresh allowance after a small slip.** Each of these does it: "wont start" after
   "won't start", "battery!" after "battery", "same" as the fault, `ABC/123` after `ABC123`, 2026
   typed for 2027, and leaving out a billed file. On a 5-mile repeat, the club loses $22.50.
7. **Two people with one name share one `--member` listing,** so a clerk could read one the other's
   bills. The ticket accepts this.
8. **A header that runs on into a file's only callout can hide it.** It takes a missing line break,
   an ignored last column, and a time that's in the first column or has no offset. This file prints
   nothing:
   `time,id,member,plan,vehicle,fault,miles,note2027-01-03T09:00:00Z,A,Ann Lee,Basic,V1,belt,7,ok`

### What's called proved
README.md called it proved that every statement is printed, and that none of a member's is left out.
The claims on the output share `spaced`, `spaced_entry` and `ending` with the code, and those have no
claims. In a scratch copy that dropped each run's second entry, and printed the club's sum as the
members', the claims of `print_bill` and `run` were still proved. README.md now says that choosing
the entries is proved, and that laying them out is only tested.
