#!/bin/sh
# Bills 200,000 callouts, given newest first. Half are one long incident, and the rest are a first
# tow each, so a search through earlier tows or through incidents would take far too long.
set -eu

printf 'hookup fee = 65\nrate per mile = 4.50\nplan Basic = 5\n' > rates
awk 'BEGIN {
  print "id,member,plan,vehicle,fault,time,miles"
  for (n = 99999; n >= 0; n--) {
    time = sprintf("2027-01-%02dT%02d:%02d:%02dZ", 1 + int(n / 86400), n / 3600 % 24, n / 60 % 60, n % 60)
    printf "R%d,Ann,Basic,SAME,belt,%s,7\n", n, time
    printf "F%d,Bob,Basic,V%d,belt,%s,7\n", n, n, time
  }
}' > tows

"$PROGRAM" tows rates > out
test "$(grep -c 'Bob owes \$9.00, of \$96.50$' out)" = 100000
test "$(grep -c 'Ann owes \$31.50, of \$96.50$' out)" = 99999
grep -q '^R0: club pays \$87.50, Ann owes \$9.00' out

# Each callout is printed once, even when the output fills many buffers.
sed 1d tows | cut -d, -f1 | LC_ALL=C sort > given
grep ': club pays ' out | cut -d: -f1 | LC_ALL=C sort | cmp - given

# One member's statements are the same ones, in the same order.
"$PROGRAM" tows rates --member bob > just_bob
awk 'BEGIN { RS = "" } /, Bob owes / { printf "%s%s\n", count++ ? "\n" : "", $0 }' out | cmp - just_bob

# The same tows under other ids are all refused, each with its own billed row.
sed '2,$s/^/0/' tows > renumbered
code=0
"$PROGRAM" renumbered rates tows > out 2> err || code=$?
test "$code" = 1
test ! -s out
test "$(grep -c '^towcover: renumbered:\([0-9]*\): .* same tow .* at tows:\1: ' err)" = 200000
