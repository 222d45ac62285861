# Reviews

## 2027-01-06, at 92149f7
**No bug found.**

### What was tried
All of it was run through the built program.
- 9,600 runs against a separate model, in series of four days, with late tows, copies, ties, time
  zones, tows a microsecond either side of 48 hours, and `--member`. Every statement's and
  correction's first line, total and exit code agreed.
- Odd arguments, times, amounts and rates, up to the largest that can be counted, and Unicode
  spellings of members, plates and faults.
- Files that are empty, cut short, joined together, given twice, linked, piped from the program
  itself or not UTF-8, and output that can't be written.
- A million tows, as new, billed, tied or bad rows: 3 to 14 seconds, and about 1 GB at most. Also
  10,000 billed files, 200,000 columns and a cell of a megabyte, each in under a second.

### Gaps for the owner to decide
These follow from rules in README.md or NOTES.md, so they aren't counted as bugs. But each can hurt
someone, with exit code 0 and no warning. The worst are first. The rates are example/rates.txt, and
the plan is Basic unless another is named.

1. **After a change of rates, a correction can refund more than was charged.** A (3 January, 09:00)
   and its repeat B (4 January, 12:00) are 5 miles each, so Ann is billed $22.50 for B. The rate goes
   up to $6, and a late tow (2 January, 09:00) moves the 48 hours. B's correction says "Was: club
   $65.00, member $30.00" and "Ann Lee owes $30.00 less", which is $7.50 more than she paid.
2. **A placeholder is taken for a vehicle.** Ann's 5 miles and, three hours later, Bob's 80 miles on
   Plus both have the vehicle `N/A` and the same fault. They're one incident, so Bob owes $360.00
   where his own plan would cover it all. He owes the same if they really share a car, since the
   first tow sets the allowance.
3. **A file that's cut short in its last number is billed.** With `112.25` cut to `11` in
   example/callouts.csv, Bob owes $0.00 and not $55.13. The rates are open to it too: with
   `plan Plus = 100` cut to `10`, he owes $460.13.
4. **A tow whose id has changed is billed twice.** If `007` is billed, and a spreadsheet saves the
   same row as `7`, it's billed as a repeat of itself: another $65.00 for the club, and $22.50 for a
   member whose 5 miles were covered. So is `c1` after `C1`.
5. **`--member` can show a member as owing nothing when they do.** If "Ann B. Lee" has a billed tow,
   and today's is written "Ann B Lee" and owes $22.50, `--member "Ann B. Lee"` prints only a total of
   $0.00. So does any member's name once today's file is among the billed files, which is likely by
   the time that they ring about the bill.
6. **A repeat gets a fresh allowance after a small slip.** Each of these does it: "wont start" after
   "won't start", "battery!" after "battery", "same" as the fault, `ABC/123` after `ABC123`, 2026
   typed for 2027, and leaving out a billed file. On a 5-mile repeat, the club loses $22.50.
7. **Two people with one name share one `--member` listing,** so a clerk could read one the other's
   bills. The ticket accepts this.
8. **A header that runs on into a file's only callout can hide it.** It takes a missing line break,
   an ignored last column, and a time that's in the first column or has no offset. This file prints
   nothing:
   `time,id,member,plan,vehicle,fault,miles,note2027-01-03T09:00:00Z,A,Ann Lee,Basic,V1,belt,7,ok`

### What's called proved
README.md called it proved that every statement is printed, and that none of a member's is left out.
The claims on the output share `spaced`, `spaced_entry` and `ending` with the code, and those have no
claims. In a scratch copy that dropped each run's second entry, and printed the club's sum as the
members', the claims of `print_bill` and `run` were still proved. README.md now says that choosing
the entries is proved, and that laying them out is only tested.

## 2027-01-06, at 326bfdf
**No bug found.** This review looked where the one above didn't.

### What was tried
All of it was run through the built program.
- 4,000 runs against a new model, comparing every byte of the output, and so the reason lines too.
  They had random rates, columns, quoting and offsets, ids that look like output, and dates from the
  year 1 to 9999, with and without billed files and `--member`. All agreed.
- Other programs' exports: a byte order mark before a quote, UTF-16, Windows-1252, semicolons,
  `sep=,`, CR CR LF, Ctrl-Z and NUL padding. Each was billed rightly or refused.
- 16,722 pairs of spellings from Unicode 14's case, accent and full-width tables, as plates and as
  faults. All matched but the documented `ı`, the obsolete `ŉ` and nine full-width signs such as `￥`.
- Input, output and error pipes that stall for 70 seconds, a terminal, signals, closed streams,
  limits on file size and open files, and odd file names. No cut-short output exited with 0.
- 300,000 tows with long or Cyrillic names, a plan each, or in one chain that a late tow regroups,
  and 365 cumulative exports with two million rows. Each took under 4 seconds.
- A clerk's slips from one day to the next, which gave most of the gaps below.

### More gaps for the owner to decide
Like gaps 1 to 8, these follow from README.md or NOTES.md, and each exits with 0 and no warning. The
worst are first. The rates are example/rates.txt, and the plan is Basic unless another is named.

9. **A file that's put among the billed files too early is never billed.** Ann rings, so the clerk
   runs `today.csv` with `--member "Ann Lee"`, and then files it. Bob's 40 miles in that file are
   never charged, and no later run mentions them. README.md warns of this, but nothing detects it.
10. **Two runs that miss each other's file are never put right, and can refund what was never paid.**
    Two clerks bill A (3 January, 09:00) and its repeat B (4 January, 12:00) at the same time. Each is
    5 miles, and Ann owes $0.00 for each. A later run with both files makes no correction. After a
    late tow (2 January, 09:00), B's correction says "Was: club $65.00, member $22.50" and "Ann Lee
    owes $22.50 less". Unlike gap 1, this needs no change of rates.
11. **A wrong bill can't be put right.** If 12.5 miles is typed as `125`, Ann is billed $540.00 and
    not $33.75. The mended row is refused as new, and mending it in the billed file prints no
    correction, so her $506.25 has to be refunded by hand.
12. **A placeholder is taken for a fault.** Two 5-mile tows of Ann's car, 27 hours apart and for
    different faults, are both entered as `unknown` or `other`. She owes $22.50 for the second.
13. **Two real plates can be one vehicle.** `B-AB 123` and `BA-B 123` match, as would one number in
    two states. With the same fault three hours apart, Bob owes $360.00, as in gap 2.
14. **Lowering a plan takes back miles from an open incident.** Ann is towed 80 miles on Plus, which
    leaves her 20. Plus goes down to 50 overnight, and she owes $90.00 for her 20-mile repeat.
15. **A canceled callout counts as a tow.** A `status` column is ignored, so its row is billed and
    uses up the allowance. Even at 0 miles it starts the 48 hours: on Plus, tows of 60 and 90 miles,
    47 and 49 hours after it, are then two incidents, and the club pays $225.00 more for the second.
16. **A tie can go to the later id.** Bob's `C9` (Plus, 80 miles) and Ann's `C10` (5 miles) have the
    same vehicle, fault and instant. `C10` sets the allowance, so Bob owes $360.00.

### Two refusals that NOTES.md doesn't make plain
Each exits with 1, names the line and bills nobody, which an owner could fairly want.
- "Spaces around a cell are dropped" doesn't hold outside quotes, so `A, "Lee, Ann",Basic,…` is
  refused.
- Names match whatever their "invisible characters", but a pasted direction mark, such as U+200E
  after a plate, is refused as a control character. The message doesn't say which character it is.
