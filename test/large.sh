#!/bin/sh
# Runs large inputs through the built program, $PROGRAM. It starts in an empty folder.
set -eu

expect() {
  [ "$1" = "$2" ] || { echo "$3: expected $2, but got $1"; exit 1; }
}

# One transaction of 500,000 changes rolls 100,000 of them back, while 100,000 small ones commit.
awk 'BEGIN {
  value = sprintf("%0100d", 0)
  print "big: begin"
  for (i = 0; i < 500000; i++) {
    if (i == 300000) print "big: savepoint mark"
    if (i == 400000) print "big: rollback to mark"
    print "big: put " (i >= 300000 && i < 400000 ? "never" : "key") i " " value
    if (i % 5 == 0) print "small: begin\nsmall: put counter " i "\nsmall: commit"
  }
  print "big: commit"
}' > script

"$PROGRAM" db init
"$PROGRAM" db subscribe search > /dev/null
"$PROGRAM" db run script > replies
expect "$(grep -c '"committed"' replies)" 100001 "commits reported"

"$PROGRAM" db feed search > feed
expect "$(grep -c '"change"' feed)" 500000 "changes in the feed"
expect "$(grep -c never feed || true)" 0 "rolled-back changes in the feed"
expect "$(tail -n 400002 feed | head -n 1)" '{"type":"begin","position":100001,"session":"big"}' \
  "the start of the last transaction"

# Spilling changes nothing.
"$PROGRAM" db --spill-bytes 1000000000 feed search > unspilled
cmp feed unspilled

# The large transaction began before all the others, so it holds the log until it's acknowledged.
"$PROGRAM" db checkpoint
"$PROGRAM" db ack search 100000
"$PROGRAM" db feed search > rest
tail -n 400002 feed | cmp - rest
"$PROGRAM" db ack search 100001
expect "$(ls db | grep -c '^log-')" 1 "segments left"
expect "$("$PROGRAM" db table | grep -c '"row"')" 400001 "rows in the table"
