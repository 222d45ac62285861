#!/bin/sh
# Bills a day after a year of daily files, with 73,000 tows. Each file repeats the day before's rows.
# Each of today's 200 tows comes an hour before one on the year's first day, and uses its allowance.
set -eu

printf 'hookup fee = 65\nrate per mile = 4.50\nplan Basic = 5\n' > rates
mkdir billed
awk 'function rows(file, prefix, day, hour,    date, n) {
  date = sprintf("2027-%02d-%02d", month_of[day], day_of[day])
  for (n = 0; n < 200; n++) {
    printf "%s%d-%d,Ann,Basic,V%dX%d,belt,%sT%s:00:00Z,7\n", prefix, day, n, day % 7, n, date, hour > file
  }
}
BEGIN {
  header = "id,member,plan,vehicle,fault,time,miles"
  split("31 28 31 30 31 30 31 31 30 31 30 31", days_in)
  for (month = 1; month <= 12; month++) {
    for (date = 1; date <= days_in[month]; date++) { month_of[++day] = month; day_of[day] = date }
  }

  for (day = 1; day <= 365; day++) {
    file = "billed/" day ".csv"
    print header > file
    rows(file, "B", day, "12")
    if (day > 1) rows(file, "B", day - 1, "12")
    close(file)
  }

  print header > "today"
  rows("today", "B", 365, "12")
  rows("today", "L", 1, "11")
}'

"$PROGRAM" today rates billed/*.csv > out
test "$(grep -c '^L1-.*: club pays \$87.50, Ann owes \$9.00, of \$96.50$' out)" = 200
test "$(grep -c '^Correction to B1-.*: club pays \$22.50 less, Ann owes \$22.50 more$' out)" = 200
counts='200 new, 200 corrected, 200 already billed'
test "$(tail -n 1 out)" = "Total: $counts: club pays \$13000.00, members owe \$6300.00, of \$19300.00"
