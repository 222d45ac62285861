#!/bin/sh
# Tests the output and exit codes of the built program, $PROGRAM. It runs in an empty folder.
set -eu

# Runs a command, saves what it prints in the files out and err, and checks its exit code.
expect_exit() {
  expected_code=$1
  shift
  code=0
  "$@" > out 2> err || code=$?
  if [ "$code" != "$expected_code" ]; then
    echo "$*: expected exit code $expected_code, but got $code: $(cat err)"
    exit 1
  fi
}

expect_text() {
  grep -qF -- "$2" "$1" || { echo "expected '$2' in $1, but got: $(cat "$1")"; exit 1; }
}

printf 'hookup fee = 65\nrate per mile = 4.50\nplan Basic = 5\n' > rates
cat > tows <<'END'
id,member,plan,vehicle,fault,time,miles
C2,Ann,Basic,V1,belt,2027-01-05T09:00:00Z,12
C1,Ann,Basic,V1,belt,2027-01-04T09:00:00Z,3
END
expect_exit 0 "$PROGRAM" tows rates
expect_text out 'C1: club pays $78.50, Ann owes $0.00, of $78.50'
expect_text out 'C2: club pays $74.00, Ann owes $45.00, of $119.00'

expect_exit 2 "$PROGRAM" tows rates --member 'Ann Leigh'
expect_text err 'no callouts for member "Ann Leigh"'
test ! -s out

if [ -w /dev/full ]; then
  expect_exit 3 sh -c '"$PROGRAM" tows rates > /dev/full'
  expect_text err 'the output is incomplete'
fi

echo 'C3,Ann,Gold,V1,belt,2027-01-04T09:00:00Z,3' >> tows
expect_exit 1 "$PROGRAM" tows rates
expect_text err 'tows:4: plan "Gold"'
test ! -s out

expect_exit 2 "$PROGRAM" missing rates
expect_text err 'no such file or folder'

expect_exit 0 "$PROGRAM" --help
expect_text out usage
