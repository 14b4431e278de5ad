#!/bin/sh
# Runs large inputs through the built program, $PROGRAM. It starts in an empty folder.
set -eu

expect() {
  [ "$1" = "$2" ] || { echo "$3: expected $2, but got $1"; exit 1; }
}

# One transaction of 500,000 changes rolls 100,000 of them back, while 100,000 small ones commit.
awk 'BEGIN {
  value = sprintf("%0100d", 0)
  print "big: begin"
  for (i = 0; i < 500000; i++) {
    if (i == 300000) print "big: savepoint mark"
    if (i == 400000) print "big: rollback to mark"
    print "big: put " (i >= 300000 && i < 400000 ? "never" : "key") i " " value
    if (i % 5 == 0) print "small: begin\nsmall: put counter " i "\nsmall: commit"
  }
  print "big: commit"
}' > script

"$PROGRAM" db init
"$PROGRAM" db subscribe search > /dev/null
"$PROGRAM" db subscribe narrow key49 > /dev/null
"$PROGRAM" db run script > replies
expect "$(grep -c '"committed"' replies)" 100001 "commits reported"

"$PROGRAM" db feed search > feed
expect "$(grep -c '"change"' feed)" 500000 "changes in the feed"
expect "$(grep -c never feed || true)" 0 "rolled-back changes in the feed"
expect "$(tail -n 400002 feed | head -n 1)" '{"type":"begin","position":100001,"session":"big"}' \
  "the start of the last transaction"

# Spilling changes nothing.
"$PROGRAM" db --spill-bytes 1000000000 feed search > unspilled
cmp feed unspilled

# One who follows a few keys skips all the small transactions, and then swaps those keys for others.
"$PROGRAM" db feed narrow --limit 1 | grep '"change"' > narrow
grep '"key":"key49' feed | cmp - narrow
"$PROGRAM" db ack narrow 100001
"$PROGRAM" db watch narrow counter key0 key1 key2 > /dev/null
"$PROGRAM" db feed narrow > narrow
expect "$(grep -c '"drop"' narrow)" "$(grep -c '"key":"key49' feed)" "keys dropped by the watch"
grep '"row"' narrow > added
"$PROGRAM" db table | grep -E '"key":"(counter|key[012])' | cmp - added
"$PROGRAM" db ack narrow 100001 1

# The large transaction began before all the others, so it holds the log until it's acknowledged.
"$PROGRAM" db checkpoint
"$PROGRAM" db ack search 100000
"$PROGRAM" db feed search > rest
tail -n 400002 feed | cmp - rest

# So a rewind can go back over all of it.
"$PROGRAM" db rewind search 0 > /dev/null
"$PROGRAM" db feed search > again
tail -n +3 feed | cmp - again
"$PROGRAM" db ack search 100001
expect "$(ls db | grep -c '^log-')" 1 "segments left"
expect "$("$PROGRAM" db table | grep -c '"row"')" 400001 "rows in the table"

# A key and a value of about 20 MB each span segments, and are whole wherever they're printed.
seq -s - 2600000 | tr -d '\n' > word
fill() { printf '%s' "$1"; cat word; printf '%s' "$2"; cat word; printf '%s\n' "$3"; }
"$PROGRAM" wide init
{
  printf 'subscribe early\nw: begin\n'
  fill 'w: put k' ' v' ''
  printf 'w: commit\ncheckpoint\nsubscribe late\nw: begin\nw: delete k'
  cat word
  printf '\nw: commit\n'
} | "$PROGRAM" wide run > /dev/null

fill '{"type":"change","key":"k' '","before":null,"after":"v' '"}' > inserted
fill '{"type":"row","key":"k' '","value":"v' '"}' > row
fill '{"type":"change","key":"k' '","before":"v' '","after":null}' > deleted
"$PROGRAM" wide feed early > early
"$PROGRAM" wide feed late > late
sed -n 4p early | cmp - inserted
sed -n 7p early | cmp - deleted
sed -n 2p late | cmp - row
sed -n 5p late | cmp - deleted

# So are they in a watch.
"$PROGRAM" wide subscribe chooser x > /dev/null
{ printf 'w: begin\n'; fill 'w: put k' ' v' ''; printf 'w: commit\n'; } | "$PROGRAM" wide run > /dev/null
printf 'watch chooser k\nwatch chooser x\n' | "$PROGRAM" wide run > /dev/null
"$PROGRAM" wide feed chooser > chooser
sed -n 4p chooser | cmp - row
{ printf '{"type":"drop","key":"k'; cat word; printf '"}\n'; } > dropped
sed -n 7p chooser | cmp - dropped
