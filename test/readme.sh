#!/bin/sh
# Runs each example in README.md, and checks that the lines it shows as output are printed.
set -eu

project=$(dirname "$0")/..
cp -R "$project/example" .
mkdir tmp
ln -s "$PROGRAM" tmp/towcover

grep '^    tmp/towcover ' "$project/README.md" > commands
sh -e commands > out

# The output that it shows is the indented blocks that say what the club pays.
awk 'BEGIN { RS = "" } /^    / && /: club pays /' "$project/README.md" | cut -c5- > shown
test -s shown
if grep -vxFf out shown; then
  echo "README.md shows the lines above, but its examples don't print them"
  exit 1
fi
