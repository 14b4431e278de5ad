# changefeed

A table of keys and values, kept in a folder, with a feed of its committed changes. Scripted
sessions mix their steps in one log. Each subscriber gets a snapshot, and then every later
transaction, whole and in commit order.

## Try it

    stet build -o tmp/changefeed
    tmp/changefeed tmp/shop init
    tmp/changefeed tmp/shop run examples/shop.script
    tmp/changefeed tmp/shop feed search

The last command prints:

    {"type":"snapshot_begin","position":1}
    {"type":"row","key":"tea","value":"3.00"}
    {"type":"snapshot_end","position":1}
    {"type":"begin","position":2,"session":"ann"}
    {"type":"change","key":"tea","before":"3.00","after":"3.20"}
    {"type":"commit","position":2}
    {"type":"begin","position":3,"session":"bo"}
    {"type":"change","key":"scone","before":null,"after":"2.50"}
    {"type":"commit","position":3}

After `tmp/changefeed tmp/shop ack search 2`, the feed has only the last three lines.

## Commands

`changefeed DIR COMMAND` prints one JSON object on each line.

| Command | What it does |
|-|-|
| `init [--segment-bytes N]` | Creates a database in an empty folder. Log is freed a segment (4 MiB) at a time |
| `run [SCRIPT]` | Runs a script, or standard input. A reply is printed only once it's durable |
| `table` | Prints the committed table, as a snapshot |
| `subscribe NAME` | Adds a subscriber, whose snapshot is the table as it is now |
| `feed NAME [--limit N] [--follow]` | Prints what it hasn't acknowledged, up to N transactions, and can wait for more |
| `ack NAME POSITION` | Records that it has its snapshot, and all up to that position |
| `unsubscribe NAME` | Drops it, and frees what it held |
| `checkpoint` | Saves the table and frees log. `run` does this by itself as the log grows |
| `status` | Prints the latest position, and the byte of the log that each party needs |

`run` and `checkpoint` wait for any other of the two to end. The rest work while a script is running.
`--spill-bytes N` sets how much of a transaction the decoder keeps in memory (64 KiB).

The exit code is 1 if a request or a script's line was refused, 2 for a wrong argument, folder or
malformed line, and 3 if a file can't be read or written, or is damaged.

## Scripts

A line is `SESSION: STEP`, where the step is `begin`, `get KEY`, `put KEY VALUE`, `delete KEY`,
`savepoint NAME`, `rollback to NAME`, `release NAME`, `commit` or `rollback`. A key or a name is one
word, and a value is the rest of the line. A line may also be a comment that starts with `#`, or any
command above but `init` and `run`, without options.

A session reads its own writes, and otherwise the latest commit. A write to a key that another open
transaction has written is refused. After any refused step, the transaction can only be rolled back,
wholly or to a savepoint, and the script goes on. A malformed line ends the script.

## Writing a subscriber

Apply a snapshot or a transaction only when you see its `snapshot_end` or `commit` line, since a
kill can cut the output anywhere. Save that position with your data, and then `ack` it. If you `ack`
your saved position again before each `feed`, you get each transaction exactly once.

## How it works

The file `catalog` has the end of the durable log, the checkpoint and each subscriber's place. Saving
it is what commits a batch, so a torn end of the log is never read. Each place also says where the
oldest transaction that was open there began. The decoder starts from that byte, and the log is
freed only before the earliest of them. Recovery and snapshots use the same decoder as the feed.

The writer, `table` and a snapshot hold the table in memory, and the writer its open transactions
too. The feed doesn't: it decoded a transaction of 2 million changes and 230 MB in under 14 MB of memory.

## What's proved, and what's only tested

Proved:
- The catalog never lets go of a segment or a checkpoint that it records as needed by recovery, an
  open transaction or a subscriber. After a checkpoint, an `ack` or an `unsubscribe`, one of those
  needs the first byte that it keeps. Working out where an open transaction began, and matching
  files to the catalog, are only tested.
- In the catalog, a new subscriber starts at the latest commit. Neither a commit, a checkpoint nor
  another subscriber's request changes its position or drops its snapshot.
- In the writer's table, only a commit changes anything, and it takes the next position.
- The writer prints the replies to a batch that logged anything only after its calls to sync the log
  and to save the catalog have succeeded. That those calls make it durable is only tested.

Checked at run time: every record's checksum, that a feed's positions have no gap, and, whenever a
table is rebuilt, that each change's "before" matches it.

Only tested: that transactions arrive whole, in order and without rolled-back changes, that a
snapshot plus its feed is the table, and that commits and acknowledgments survive. The tests compare
against a plain model, simulate kills, power cuts, a failing disk and commands that run at once, and
kill the built program under load.
