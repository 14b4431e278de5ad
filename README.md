# changefeed

changefeed keeps a table of keys and values in a folder, and tells other programs about every change
that's committed to it. Use it to keep a copy of that table, such as a search index, exactly up to date.

You change the table with scripts, in which several sessions can each have a transaction open. A
program that wants the changes is a *subscriber*. It first gets a *snapshot* of the table, and then a
*feed* of every later transaction, whole and in commit order, with nothing that was rolled back. Each
commit that changes something has a *position*, counted from 1. A subscriber acknowledges the position
that it has reached, and its feed resumes there, even after a kill or a power cut.

[The last section](#whats-proved-and-whats-only-tested) says how much of that is proved, and how much is
only tested.

## Try it

From the top of this project, build the program, create a database, and run
[a script](examples/shop.script) in which two sessions change a shop's prices while `search` subscribes.
Then print that subscriber's feed:

    stet build -o tmp/changefeed
    tmp/changefeed tmp/shop init
    tmp/changefeed tmp/shop run examples/shop.script
    tmp/changefeed tmp/shop feed search

The last command prints the table as it was when `search` subscribed, and the two commits since. The
jam that `bo` rolled back isn't there.

    {"type":"snapshot_begin","position":1}
    {"type":"row","key":"tea","value":"3.00"}
    {"type":"snapshot_end","position":1}
    {"type":"begin","position":2,"session":"ann"}
    {"type":"change","key":"tea","before":"3.00","after":"3.20"}
    {"type":"commit","position":2}
    {"type":"begin","position":3,"session":"bo"}
    {"type":"change","key":"scone","before":null,"after":"2.50"}
    {"type":"commit","position":3}

A feed repeats itself until it's acknowledged. Acknowledge position 2, and it has only the last three
lines:

    tmp/changefeed tmp/shop ack search 2
    tmp/changefeed tmp/shop feed search

## Commands

`changefeed DIR COMMAND` works on the database in the folder DIR, and prints one JSON object on each line.
Every step of a script goes into a *log*, and a *checkpoint* saves the table so that old log can be
freed. A subscriber can follow just the keys with some *prefixes*. A *watch* changes those, and each
watch takes the next *revision* number.

| Command | What it does |
|-|-|
| `init [--segment-bytes N]` | Creates a database in an empty folder. Log is freed a segment (4 MiB) at a time |
| `run [SCRIPT]` | Runs a script, or standard input. A reply is printed only once it's durable |
| `table` | Prints the committed table, as a snapshot |
| `subscribe NAME [PREFIX...]` | Adds a subscriber to the keys with those prefixes, or else to every key. Its snapshot is those rows as they are now |
| `watch NAME [PREFIX...]` | Replaces its prefixes from the latest commit on, and prints that position and the watch's revision |
| `feed NAME [--limit N] [--follow]` | Prints what it hasn't acknowledged, and can wait for more. It stops right after the Nth transaction that it prints, or for 0, after any snapshot |
| `ack NAME POSITION [REVISION]` | Records that it has its snapshot, and all up to that position and that revision (0) |
| `rewind NAME POSITION` | Moves its acknowledged position back, if the log from there is still kept, and prints that position once it's durable |
| `unsubscribe NAME` | Drops it, and frees what it held |
| `checkpoint` | Saves the table and frees log. `run` does this by itself as the log grows |
| `status` | Prints the latest position, the byte of the log that each party needs, and each subscriber's latest prefixes and acknowledged revision |

`run` and `checkpoint` wait for any other of the two to end. The rest work while a script is running,
though `table` holds up its commits while it rebuilds the table: about 0.7 s for a million rows, and
longer if several run at once. So does `rewind` while it reads the log: about 0.5 s for 400 MB.

A prefix is one word, and is compared byte for byte. On the command line, put `--` before any that
starts with a dash.

`--spill-bytes N` sets how much of a transaction is kept in memory as it's read from the log (64 KiB).
The rest goes to a temporary file.

The exit code is 1 if a request or a script's line was refused, 2 for a wrong argument, folder or
malformed line, and 3 if a file can't be read or written, or is damaged. A feed or a table whose
reader goes away ends with 141.

## Scripts

A line is `SESSION: STEP`, where the step is `begin`, `get KEY`, `put KEY VALUE`, `delete KEY`,
`savepoint NAME`, `rollback to NAME`, `release NAME`, `commit` or `rollback`. A key or a name is one
word, and a value is the rest of the line. A line may also be a comment that starts with `#`, or any
command above but `init` and `run`, without options.

A comment needs a line of its own. So a `subscribe` or a `watch` with a prefix that starts with `#` is
malformed, though that prefix works on the command line. Keys, values and names may have `#` anywhere,
except that a line that starts with it is a comment.

A session reads its own writes, and otherwise the latest commit. A write to a key that another open
transaction has written is refused. After any refused step, the transaction can only be rolled back,
wholly or to a savepoint, and the script goes on. A malformed line ends the script. What's open is
rolled back, and what was committed stays.

A `subscribe`, `watch`, `unsubscribe`, `ack` or `rewind` needs a line break after it, even on the last
line, in a file as on standard input. Without one it may have been cut short, so it's malformed: it
does nothing, and the exit code is 2. Any other last line counts with or without a line break.

## Writing a subscriber

Keep a position and a revision with your data. The revision starts at 0. A kill can cut the output
anywhere, so hold lines back until one of these, and then apply them together:

| At this line | Do this | And save |
|-|-|-|
| `snapshot_end` | Replace your data with its `row`s | its position |
| `commit` | Set each `change`'s key to its `after`, or remove it for null | its position |
| `watch_end` | Add each `row`, and remove each `drop`'s key | its position and its revision |
| `progress` | Nothing, since none of your keys has changed | its position |

You then hold exactly the table's rows at that position, under your prefixes. Once you've saved them,
run `ack NAME POSITION REVISION` with both numbers. If you repeat that before each `feed`, you get
each transaction and each watch exactly once.

**A saved position or a backup is good only for the subscription that it came from.** The program can't
tell whose position it's given, so an `ack` of another's may succeed, and skip rows with no warning.
After the database is restored from a copy, every subscriber has to `unsubscribe` and `subscribe` anew.
Whoever subscribes anew acknowledges nothing, not even by that repeated `ack`, until it has saved the
new snapshot. Its revision starts at 0 again.

A transaction has only the changes to your keys, and is left out if it has none, so positions may
skip. If the feed reaches the latest commit without having printed its position, and you haven't
acknowledged it either, it prints a `progress` line. Acknowledge those too, or you'll hold the log.

### Changing the keys

Go on from "Try it":

    tmp/changefeed tmp/shop subscribe menu tea
    tmp/changefeed tmp/shop ack menu 3
    tmp/changefeed tmp/shop watch menu scone
    printf 'cy: begin\ncy: put tea 3.40\ncy: commit\n' | tmp/changefeed tmp/shop run
    tmp/changefeed tmp/shop feed menu

The last command prints:

    {"type":"watch_begin","position":3,"revision":1,"prefixes":["scone"]}
    {"type":"row","key":"scone","value":"2.50"}
    {"type":"drop","key":"tea"}
    {"type":"watch_end","position":3,"revision":1}
    {"type":"progress","position":4}

A watch comes after the transactions through its position. Later commits use its prefixes, even if
they began before it. Each watch takes the next revision, even if it changes nothing, and is repeated
until that revision or a later one is acknowledged.

A revision goes with the positions from its own through the next revision's, or else through the
latest commit. Any other pair is refused, as is going back in either number. So here `ack menu 3`
leaves the watch in the feed, `ack menu 3 1` takes it out, `ack menu 4` is refused, and `ack menu 4 1`
acknowledges it all.

### After restoring a subscriber's backup

A saved position or a backup is good only for the subscription that it came from. So don't rewind if,
since the backup, the database was restored or the name was subscribed anew. Instead `unsubscribe`,
`subscribe` anew, and acknowledge nothing until you've saved the new snapshot.

Otherwise, a backup is behind what you've acknowledged, and `ack` refuses to go back. Stop your feed,
since one that's running goes on from where it is. Then `rewind` to the position that's saved in the
backup, and `ack` that position and the backup's revision, as before any feed. Go on from "Try it", with
a backup from position 2:

    tmp/changefeed tmp/shop ack search 3
    tmp/changefeed tmp/shop rewind search 2
    tmp/changefeed tmp/shop ack search 2 0
    tmp/changefeed tmp/shop feed search

`rewind` prints `{"type":"rewound","name":"search","position":2}`. The feed has no snapshot, and starts
with the commit at position 3. The position may be from before you subscribed, and rewinding to the
one that's already acknowledged changes nothing.

A rewind is refused, with exit code 1 and no change, if:
- the subscriber is unknown, or hasn't acknowledged its snapshot;
- the position is later than the one acknowledged;
- a transaction that committed after the position began before the `log_start` in `status`, even if
  that file is still there;
- the position is before a watch that you've acknowledged, since that watch is no longer kept.

In the last two cases, `unsubscribe`, `subscribe` anew, and replace your data with the new snapshot. Do
the same if the `ack` is refused. Your backup is then from just before an acknowledged watch at that
same position, which the feed won't repeat.

No log is kept in case of a rewind. It uses what recovery or any subscriber still holds, so the next
checkpoint or acknowledgment may put a position out of reach. Once rewound, you hold that log yourself.

## If the log is damaged

Before its first line, `run` reads all the log that the table would need after a new commit, even the
records of transactions that never committed. If any of that is damaged, cut short or missing, it
runs no line, prints nothing on standard output, reports the problem and exits with 3. Damage in log
that's kept only for a subscriber doesn't stop it, nor does the torn end that a kill leaves.

A cut costs only what it took. `table` works if every commit that it needs lies before the cut. A feed
prints each whole transaction before it, which can be acknowledged, and exits with 3 only if it needs
more.

**The way out is the `checkpoint` command,** on the command line, since a script's line wouldn't be
run. It saves the table, which then no longer needs that log, and `run` works again. It exits with 3
too if `table` does, or if the log's end is lost while a killed writer's transaction is open. Then
the folder has to be restored from a copy, or filled anew from what `table` prints, if it still can.
Read [Limits](#limits) before you make or restore a copy.

**After a restore, every subscriber has to `unsubscribe` and `subscribe` anew,** as it does if the
folder was filled anew. A saved position or a backup is good only for the subscription that it came
from, and the restored database gives the same positions to other commits. Whoever subscribes anew
acknowledges nothing until it has saved the new snapshot.

**A subscriber whose feed stops at the damage** can't get the transactions behind it. After the
`checkpoint`, it should `unsubscribe`, `subscribe` again, and replace its data with the new snapshot.
It mustn't `ack` past the damage, which would skip changes that it never got.

Damage that's done while a script is running isn't noticed by that script. It goes on reporting
commits, which may then be unreadable.

## Limits

- **A long open transaction makes catching up in small batches slow.** Each `feed` reads the log again
  from where that transaction began, even if it wrote nothing. Behind one that stayed open for 600,000
  commits, repeating `feed --limit 200` and `ack` took six minutes, where one `feed` took 2 s.
- **Don't copy the folder with hard links,** as `cp -al` does, **and don't replace it while a script is
  running.** Either can lose commits that were reported. Make an ordinary copy, while no command is running.
- **A damaged checkpoint makes the table unreadable,** even if all the log is still there.
- **An older build calls a newer database damaged.** Try the newer build before you restore anything.
- **A stalled subscriber can fill the disk,** since its log is kept until it acknowledges or is
  unsubscribed.

## How it works

The file `catalog` has the end of the durable log, the checkpoint and each subscriber's place. Saving
it is what commits a batch, so a torn end of the log is never read. Each place also says where the
oldest transaction that was open there began. The *decoder*, which gathers the log's mixed records into
whole transactions, starts from that byte, and the log is freed only before the earliest of those
places. Recovery and snapshots use the same decoder as the feed.

A watch's rows aren't stored. Like a snapshot's, they're rebuilt from a checkpoint and the log after
it, which are kept until it's acknowledged. So each waiting watch costs a feed one pass over those:
about 0.3 s for a million rows. A feed with prefixes still reads all of the log.

A rewind reads the log forward to the subscriber's place, from the last place of a subscriber or the
checkpoint that's early enough, or else from `log_start`. It checks that each commit which it goes
back over began in that stretch. The decoder passes over what's left of a rolled-back transaction
that began earlier.

The file `reserve` holds disk space for saving the catalog, which has to come before any log is freed.
A checkpoint's table may borrow some of it, but never the part that `ack` and `unsubscribe` need. A table
that was saved and never recorded is removed by the checkpoint that failed, or after a kill by the next
writer, or by an `ack` or an `unsubscribe` that finds the disk full.

The writer and `table` hold the table in memory, and the writer its open transactions too. A snapshot
holds only the rows that it prints, and a watch only those that it adds or drops. The rest of the feed
holds no rows: it decoded a transaction of 2 million changes and 230 MB in under 14 MB of memory.

## What's proved, and what's only tested

You can rely on the promises in bold below. Part of each is proved, for every input, and the rest is
only tested. `stet prove --list-claims` prints the exact words of what's proved.

No proof covers the bytes in the files, so it's only tested that they read back as they were written,
with keys and values of up to about 20 MB. Reading a command or a script's words is also only tested,
and so are the form of the JSON, what a reply or `status` says, and the locks that keep commands apart.

**Your feed has whole transactions, in commit order, and nothing that was rolled back.** It's proved
that the log gains a committed transaction just when a `commit` is given a position, with just the
changes that survived. It's also proved that a feed which doesn't fail prints the transactions in the
log that it reads, in order, with each change to your keys once and in full, and no other change. That
proof supposes that a transaction's changes come back unchanged from memory or the temporary file, which
is only tested. It's also only tested that a feed accepts every sound log, prints nothing wrong before
it fails, and doesn't stop before your `--limit`.

**Your snapshot plus your feed is the table.** It's proved that the table at any point in the log, plus
the commits after that point, is the table at the end, and that the writer logs the right `before` for
each change. It's also proved that `feed` asks for the snapshot at your position, and goes on from that
same position. Rebuilding the snapshot from the files is only tested, and so is this promise as a whole.

**A session's step does what it says, and leaves other sessions' transactions alone.** This is proved
for any mix of steps in one run. So is the rule that a step is refused just when it has no transaction,
begins a second one, names an unknown savepoint, writes another's key, or follows a refusal without
rolling back.

**A commit that was reported survives a kill or a power cut.** It's proved that its reply is printed
only after the calls to save it have succeeded, and that a script runs no line until it has read the log
that a commit would need. That commits and acknowledgments do survive is only tested. It's also only
tested that damage is noticed, and that a cut in the log costs only what it took.

**Nothing moves your place in the feed but a command that names you.** It's proved that no commit,
checkpoint or other subscriber's command changes your position, your prefixes or your waiting watches.
It's also proved that an `ack` moves you to just the position and revision that you gave, and skips no
later watch. That every valid `ack` is accepted is only tested.

**A watch takes effect at its position.** It's proved that the feed prints each watch right after the
commit at its position, and each commit under the prefixes that applied to it. It's also proved that a
`progress` line never comes before a commit or a watch that it would skip. It's only tested that a
watch's rows are rebuilt correctly, and that a `progress` line comes whenever it's due.

**A rewind takes you back to just that position, or else is refused and changes nothing.** It's proved
that it moves nobody else, never goes forward or past an acknowledged watch, goes back only over
transactions whose log is still kept, saves nothing if it's refused, and is reported only after the call
to save it has succeeded. It's only tested that every valid rewind is accepted, and that the feed then
starts at the right place.

**Log that somebody still needs is never freed.** It's proved that freeing space removes no log and no
checkpoint that's recorded as needed by recovery, an open transaction, a subscriber or a watch, and that
the writer records every open transaction. It's only tested that unneeded files really go, and that a
checkpoint which is still being saved is left alone.

**A script that's cut short changes no subscriber by mistake.** It's proved that a script adds, drops,
moves or changes a subscriber only if a line break had arrived as it read that line, and that it never
takes a word that starts with `#` for a prefix. That it accepts the lines which it should is only
tested.

**A full disk can be emptied with `ack` or `unsubscribe`,** unless another program takes the room that
they borrow. This is only tested, on a simulated disk that counts bytes where a real one counts blocks.
All that's proved is that a script saves no step until its call to set room aside has succeeded.

As it runs, the program also checks each record's checksum, that the log's records fit together, and
that each `before` matches the table that it's rebuilding.

The tests compare the program against a plain model. They also simulate kills, power cuts, a failing
disk and commands that run at once, damage the log, cut scripts short at every byte, open databases from
older builds, and kill the built program under load. `stet test --scripts` runs them. Each `.tests` file
in src/ is named for its subject, or for the module that it tests, and their helpers are in
harness.tests, expected.tests, model.tests and modeled_script.tests.
