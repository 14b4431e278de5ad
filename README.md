# changefeed

A table of keys and values, kept in a folder, with a feed of its committed changes. Scripted
sessions mix their steps in one log. Each subscriber gets a snapshot, and then every later
transaction, whole and in commit order. It can follow just some keys, and change its choice later.

## Try it

    stet build -o tmp/changefeed
    tmp/changefeed tmp/shop init
    tmp/changefeed tmp/shop run examples/shop.script
    tmp/changefeed tmp/shop feed search

The last command prints:

    {"type":"snapshot_begin","position":1}
    {"type":"row","key":"tea","value":"3.00"}
    {"type":"snapshot_end","position":1}
    {"type":"begin","position":2,"session":"ann"}
    {"type":"change","key":"tea","before":"3.00","after":"3.20"}
    {"type":"commit","position":2}
    {"type":"begin","position":3,"session":"bo"}
    {"type":"change","key":"scone","before":null,"after":"2.50"}
    {"type":"commit","position":3}

After `tmp/changefeed tmp/shop ack search 2`, the feed has only the last three lines.

## Commands

`changefeed DIR COMMAND` prints one JSON object on each line.

| Command | What it does |
|-|-|
| `init [--segment-bytes N]` | Creates a database in an empty folder. Log is freed a segment (4 MiB) at a time |
| `run [SCRIPT]` | Runs a script, or standard input. A reply is printed only once it's durable |
| `table` | Prints the committed table, as a snapshot |
| `subscribe NAME [PREFIX...]` | Adds a subscriber to the keys with those prefixes, or else to every key. Its snapshot is those rows as they are now |
| `watch NAME [PREFIX...]` | Replaces its prefixes from the latest commit on, and prints that position and the watch's revision |
| `feed NAME [--limit N] [--follow]` | Prints what it hasn't acknowledged, and can wait for more. It stops right after the Nth transaction that it prints, or for 0, after any snapshot |
| `ack NAME POSITION [REVISION]` | Records that it has its snapshot, and all up to that position and that revision (0) |
| `rewind NAME POSITION` | Moves its acknowledged position back, if the log from there is still kept, and prints that position once it's durable |
| `unsubscribe NAME` | Drops it, and frees what it held |
| `checkpoint` | Saves the table and frees log. `run` does this by itself as the log grows |
| `status` | Prints the latest position, the byte of the log that each party needs, and each subscriber's latest prefixes and acknowledged revision |

`run` and `checkpoint` wait for any other of the two to end. The rest work while a script is running,
though `table` holds up its commits while it rebuilds the table: about 0.7 s for a million rows, and
longer if several run at once. So does `rewind` while it reads the log: about 0.5 s for 400 MB.

A prefix is one word, and is compared byte for byte. On the command line, put `--` before any that
starts with a dash.

`--spill-bytes N` sets how much of a transaction the decoder keeps in memory (64 KiB).

The exit code is 1 if a request or a script's line was refused, 2 for a wrong argument, folder or
malformed line, and 3 if a file can't be read or written, or is damaged. A feed or a table whose
reader goes away ends with 141.

## Scripts

A line is `SESSION: STEP`, where the step is `begin`, `get KEY`, `put KEY VALUE`, `delete KEY`,
`savepoint NAME`, `rollback to NAME`, `release NAME`, `commit` or `rollback`. A key or a name is one
word, and a value is the rest of the line. A line may also be a comment that starts with `#`, or any
command above but `init` and `run`, without options.

A comment needs a line of its own. So a `subscribe` or a `watch` with a prefix that starts with `#` is
malformed, though that prefix works on the command line. Keys, values and names may have `#` anywhere,
except that a line that starts with it is a comment.

A session reads its own writes, and otherwise the latest commit. A write to a key that another open
transaction has written is refused. After any refused step, the transaction can only be rolled back,
wholly or to a savepoint, and the script goes on. A malformed line ends the script, and what's open
is rolled back.

A `subscribe`, `watch`, `unsubscribe`, `ack` or `rewind` needs a line break after it, even on the last
line, in a file as on standard input. Without one it may have been cut short, so it's malformed: it
does nothing, and the exit code is 2. Any other last line counts with or without a line break.

## Writing a subscriber

Keep a position and a revision with your data. The revision starts at 0. A kill can cut the output
anywhere, so hold lines back until one of these, and then apply them together:

| At this line | Do this | And save |
|-|-|-|
| `snapshot_end` | Replace your data with its `row`s | its position |
| `commit` | Set each `change`'s key to its `after`, or remove it for null | its position |
| `watch_end` | Add each `row`, and remove each `drop`'s key | its position and its revision |
| `progress` | Nothing, since none of your keys has changed | its position |

You then hold exactly the table's rows at that position, under your prefixes. Once you've saved them,
run `ack NAME POSITION REVISION` with both numbers. If you repeat that before each `feed`, you get
each transaction and each watch exactly once.

**A saved position or a backup is good only for the subscription that it came from.** The program can't
tell whose position it's given, so an `ack` of another's may succeed, and skip rows with no warning.
After the database is restored from a copy, every subscriber has to `unsubscribe` and `subscribe` anew.
Whoever subscribes anew acknowledges nothing, not even by that repeated `ack`, until it has saved the
new snapshot. Its revision starts at 0 again.

A transaction has only the changes to your keys, and is left out if it has none, so positions may
skip. If the feed reaches the latest commit without having printed its position, and you haven't
acknowledged it either, it prints a `progress` line. Acknowledge those too, or you'll hold the log.

### Changing the keys

Go on from "Try it":

    tmp/changefeed tmp/shop subscribe menu tea
    tmp/changefeed tmp/shop ack menu 3
    tmp/changefeed tmp/shop watch menu scone
    printf 'cy: begin\ncy: put tea 3.40\ncy: commit\n' | tmp/changefeed tmp/shop run
    tmp/changefeed tmp/shop feed menu

The last command prints:

    {"type":"watch_begin","position":3,"revision":1,"prefixes":["scone"]}
    {"type":"row","key":"scone","value":"2.50"}
    {"type":"drop","key":"tea"}
    {"type":"watch_end","position":3,"revision":1}
    {"type":"progress","position":4}

A watch comes after the transactions through its position. Later commits use its prefixes, even if
they began before it. Each watch takes the next revision, even if it changes nothing, and is repeated
until that revision or a later one is acknowledged.

A revision goes with the positions from its own through the next revision's, or else through the
latest commit. Any other pair is refused, as is going back in either number. So here `ack menu 3`
leaves the watch in the feed, `ack menu 3 1` takes it out, `ack menu 4` is refused, and `ack menu 4 1`
acknowledges it all.

### After restoring a subscriber's backup

A saved position or a backup is good only for the subscription that it came from. So don't rewind if,
since the backup, the database was restored or the name was subscribed anew. Instead `unsubscribe`,
`subscribe` anew, and acknowledge nothing until you've saved the new snapshot.

Otherwise, a backup is behind what you've acknowledged, and `ack` refuses to go back. Stop your feed,
since one that's running goes on from where it is. Then `rewind` to the position that's saved in the
backup, and `ack` that position and the backup's revision, as before any feed. Go on from "Try it", with
a backup from position 2:

    tmp/changefeed tmp/shop ack search 3
    tmp/changefeed tmp/shop rewind search 2
    tmp/changefeed tmp/shop ack search 2 0
    tmp/changefeed tmp/shop feed search

`rewind` prints `{"type":"rewound","name":"search","position":2}`. The feed has no snapshot, and starts
with the commit at position 3. The position may be from before you subscribed, and rewinding to the
one that's already acknowledged changes nothing.

A rewind is refused, with exit code 1 and no change, if:
- the subscriber is unknown, or hasn't acknowledged its snapshot;
- the position is later than the one acknowledged;
- a transaction that committed after the position began before the `log_start` in `status`, even if
  that file is still there;
- the position is before a watch that you've acknowledged, since that watch is no longer kept.

In the last two cases, `unsubscribe`, `subscribe` anew, and replace your data with the new snapshot. Do
the same if the `ack` is refused. Your backup is then from just before an acknowledged watch at that
same position, which the feed won't repeat.

No log is kept in case of a rewind. It uses what recovery or any subscriber still holds, so the next
checkpoint or acknowledgment may put a position out of reach. Once rewound, you hold that log yourself.

## If the log is damaged

Before its first line, `run` reads all the log that the table would need after a new commit, even the
records of transactions that never committed. If any of that is damaged, cut short or missing, it
runs no line, prints nothing on standard output, reports the problem and exits with 3. Damage in log
that's kept only for a subscriber doesn't stop it, nor does the torn end that a kill leaves.

A cut costs only what it took. `table` works if every commit that it needs lies before the cut. A feed
prints each whole transaction before it, which can be acknowledged, and exits with 3 only if it needs
more.

**The way out is the `checkpoint` command,** on the command line, since a script's line wouldn't be
run. It saves the table, which then no longer needs that log, and `run` works again. It exits with 3
too if `table` does, or if the log's end is lost while a killed writer's transaction is open. Then
the folder has to be restored from a copy, or filled anew from what `table` prints, if it still can.

**After a restore, every subscriber has to `unsubscribe` and `subscribe` anew,** as it does if the
folder was filled anew. A saved position or a backup is good only for the subscription that it came
from, and the restored database gives the same positions to other commits. Whoever subscribes anew
acknowledges nothing until it has saved the new snapshot.

**A subscriber whose feed stops at the damage** can't get the transactions behind it. After the
`checkpoint`, it should `unsubscribe`, `subscribe` again, and replace its data with the new snapshot.
It mustn't `ack` past the damage, which would skip changes that it never got.

Damage that's done while a script is running isn't noticed by that script. It goes on reporting
commits, which may then be unreadable.

## How it works

The file `catalog` has the end of the durable log, the checkpoint and each subscriber's place. Saving
it is what commits a batch, so a torn end of the log is never read. Each place also says where the
oldest transaction that was open there began. The decoder starts from that byte, and the log is
freed only before the earliest of them. Recovery and snapshots use the same decoder as the feed.

A watch's rows aren't stored. Like a snapshot's, they're rebuilt from a checkpoint and the log after
it, which are kept until it's acknowledged. So each waiting watch costs a feed one pass over those:
about 0.3 s for a million rows. A feed with prefixes still reads all of the log.

A rewind reads the log forward to the subscriber's place, from the last place of a subscriber or the
checkpoint that's early enough, or else from `log_start`. It checks that each commit which it goes
back over began in that stretch. The decoder passes over what's left of a rolled-back transaction
that began earlier.

The file `reserve` holds disk space for saving the catalog, which has to come before any log is freed.
A checkpoint's table may borrow some of it, but never the part that `ack` and `unsubscribe` need. A table
that was saved and never recorded is removed by the checkpoint that failed, or after a kill by the next
writer, or by an `ack` or an `unsubscribe` that finds the disk full.

The writer and `table` hold the table in memory, and the writer its open transactions too. A snapshot
holds only the rows that it prints, and a watch only those that it adds or drops. The rest of the feed
holds no rows: it decoded a transaction of 2 million changes and 230 MB in under 14 MB of memory.

## What's proved, and what's only tested

src/history.stet says what a log means: which transactions it has open, and which have committed,
with which changes. The writer and the decoder are each proved against that.
`stet prove --list-claims` has the exact words.

All the proofs below share two gaps, which only tests cover. They're about records, so they stop where
bytes go to a file or come from one. And they start from a request that has been understood, so they
cover neither reading the command line or a script's words (but for the rule on `#`), nor what a printed
reply or `status` says.

Proved of that meaning:
- A feed has only changes that were logged by a transaction that committed, and a rollback to a
  savepoint leaves none of those that were made since.
- Wherever the log is cut, the table there plus the feed from there is the table at the end.
- The changes under some prefixes are enough to keep the rows under them right, and touch no other.
- Dropping the log before the oldest open transaction changes no later transaction.

Proved of the writer, for any mix of sessions' steps in one run:
- A step is refused just when it has no transaction, begins a second one, names no savepoint, writes
  another's key, or follows a refusal without rolling back. Otherwise it does what it says. No step
  changes another session's transaction.
- The feed gains a transaction just when a `commit` is given a position. That transaction has the
  session's surviving changes, and the next position.
- Its table is the one that it started from plus that feed, and every "before" there is right. That
  is the table which it hands over to be saved as a checkpoint, under its own position.
- Each commit record names the oldest transaction that's still open, and the catalog is always told
  to keep the log of every open transaction.
- If steps logged anything, their replies are printed only after the calls to sync the log and to
  save its new end in the catalog have succeeded. Each piece of log that's written is synced.
- It saves no step until its call to set the reserve aside has succeeded. The reserve is the disk
  space that's kept for freeing log on a full disk.
- After each step, less than 1 MiB of log and replies waits in memory.

Proved of a script:
- No line is run until the decoder has read the log from the checkpoint's oldest open transaction
  to the end of the durable log, without a failure. That the decoder fails on damage is only tested.
- It adds, drops or moves a subscriber, or changes its prefixes, only if a line break was waiting in
  its input as it read the line.
- The parser gives a `subscribe` or a `watch` no prefix that starts with `#`. That it refuses such a
  line, and accepts the others, is only tested.

Proved of the decoder, in calls that succeed:
- It emits just the transactions that commit after its start in the records that it reads: each
  in order, with each surviving change to a wanted key once, and no other. It leaves out only those
  with no such change, and the positions that it reads have no gap. This supposes that a list of
  changes reads back as it was written, spilled or not, which is only tested.
- `feed` asks for the snapshot at the subscriber's position, under its prefixes, and prints it before
  any transaction. It decodes from that same position and revision, and each poll goes on from where
  the last one ended.
- `feed` decodes each commit under the prefixes of its revision, and prints each watch in its turn,
  right after the commit at its position. For a watch it asks for the rows at that position whose
  keys are under just one of the two sets of prefixes, and prints each as a `row` or a `drop`.
- A `progress` line comes only once the commits through its position, and the watches that were
  waiting, have been printed.
- Each poll gets to the latest commit and the last watch, unless it reaches its limit. That this limit
  is your `--limit`, and so that a feed doesn't end early, is only tested.
- `feed` prints each event that the decoder emits, as one line, with its key and values in full,
  however large. A table that's rebuilt gets each emitted change in full, and a subscriber's
  snapshot has every row of that table in full. This takes the JSON library's encoding as right.

Proved of what's kept:
- The catalog never lets go of a segment or a checkpoint that it records as needed by recovery, an
  open transaction, a subscriber or a watch, and never takes back what it has let go. After a
  checkpoint, an `ack` or an `unsubscribe`, one of those needs the first byte that it keeps.
- Freeing space removes only leftover temporary files, and segments and checkpoints that a saved
  catalog doesn't need. A new writer cuts the log by removing only segments beyond its durable end.
- A table that's removed as unrecorded is not the checkpoint's, a snapshot's or a watch's, in the
  catalog that was just read. That no writer is about to record it is only tested.
- In the catalog, a new subscriber starts at the latest commit. No commit, checkpoint or other
  subscriber's request changes its position, its prefixes or its watches, or drops its snapshot. If
  it's behind, they don't move its place in the log either.
- An `ack` moves just that subscriber, to just that position and revision. It neither changes nor
  skips a later watch.

Proved of a rewind:
- It moves just that subscriber, to just that position, and leaves its revision, its prefixes and its
  waiting watches alone. A rewind to the acknowledged position leaves it at the same place in the log.
- It's accepted only after the snapshot was acknowledged, never forward, and never to before the last
  acknowledged watch. It has read each commit that it goes back over, and none of those transactions
  began before the byte from which the subscriber then holds the log.
- It changes no file but the catalog, saves nothing if it's refused, and is reported only after its
  call to save the catalog has succeeded.

Checked at run time: every record's checksum, that the log's records fit together, that a place in
the catalog moves back only by a rewind, and, whenever a table is rebuilt, that each change's
"before" matches it.

Only tested:
- That the log, the checkpoints, the catalog and the spill file read back what was written, with
  keys and values of up to about 20 MB, and that commits, acknowledgments and rewinds survive a
  kill, a power cut or a failing disk.
- That a table which is rebuilt from a checkpoint and the decoder's changes is the right one. So
  "snapshot plus feed is the table" is proved of the log and the writer, but only tested from end to end.
- That the decoder accepts every log that the writer makes, and that it prints nothing wrong before
  it fails.
- That the locks keep commands that run at once apart, and that unneeded files really go.
- That a `progress` line comes whenever it's due, that every `ack` and `rewind` that should be
  accepted is, and that older databases open.
- That the feed after a rewind starts at the right record, and that a running feed goes on through one.
- That a cut in the log costs only what it took.
- That the JSON that's printed has the right form.
- That a full disk can be emptied, whatever became of a checkpoint, and that an unfinished one doesn't
  add to the room that the next needs. The tests' disk counts bytes, where a real one counts blocks.
- That spilling writes at most twice what it is given, however often a transaction rolls back.

The tests compare against a plain model, simulate kills, power cuts, a failing disk and commands that
run at once, damage the log, cut scripts short at every byte, kill the built program under load, and
run copies of it side by side.
