#!/bin/sh
# An index that's been updated more times than a program may have files open can still be merged.
set -eu

mkdir site
echo 'ป่าไม้' > site/forest.txt
"$PROGRAM" build ix site > /dev/null
for number in $(seq 100); do
  echo "ข่าว $number" > "site/$number.txt"
  "$PROGRAM" update ix site > /dev/null
done
"$PROGRAM" withdraw ix forest.txt > /dev/null
before=$("$PROGRAM" search ix า)
cp -R ix extras

ulimit -n 64
"$PROGRAM" update ix site 2>&1 | grep -q 'too many files are open; merge the index$'
test "$("$PROGRAM" merge ix)" = 'merged 102 files into one'
test "$("$PROGRAM" search ix า)" = "$before"
test "$("$PROGRAM" merge extras --extras)" = 'merged 101 files into one'
test "$("$PROGRAM" search extras า)" = "$before"
