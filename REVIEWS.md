# Reviews

## 2027-01-07, at 4a6e3c8

### What was tried
- 240 random stories against a separate model, with savepoints, kills, checkpoints, prefixes, watches,
  odd text, and small segments and spill limits. Every feed matched, and each of about 15,800 rewinds
  was accepted or refused just as README.md says.
- Three followers that acknowledged, watched, rewound and restored backups for a minute, while they
  and the writer were being killed. Each ended with exactly its rows of the table.
- 300,000 open sessions, savepoints or prefixes, 3,000 subscribers, and a value of 1.1 GB. Each command
  took seconds at most. A feed with 300 waiting watches took 20 s, a cost that README.md names.
- Odd names and positions, a byte-order mark, CR LF, full and closed output, a linked folder, a nested
  database, piping the program into itself, and files that were cut short, changed or replaced.
- Not tried: a real full disk or power cut.

### Bug: a log that's cut short also takes the intact commits before the cut
    changefeed db init
    printf 'ann: begin\nann: put tea 3.00\nann: commit\nbo: begin\nbo: put scone 2.50\nbo: rollback\n' |
      changefeed db run
    truncate -s -1 db/log-000000000000
    changefeed db table
    changefeed db checkpoint

**The right answer:** `table` prints `tea`, and `checkpoint` succeeds, so that `run` works again. The
lost byte is from a transaction that was rolled back, after the last commit, and none is open. Rule 6
says that a reported commit is never lost, and NOTES.md that a writer goes on "if the log's end was
lost and the table doesn't need it". Both commands do succeed if that byte is changed and not lost, or
if `bo`'s value has 70,000 bytes (but not 60,000).

**What it did:** `table`, `checkpoint` and `run` all exit with 3, and say "log-000000000000 is cut
short". No row can be read, and README.md's only advice is then to restore from a copy. The data is
all there: after `truncate -s +1` on that file, `table` prints `tea`.

A feed loses the same way. Subscribe, commit 1,000 one-row transactions, run `checkpoint`, and cut the
log's last byte. `feed` should print the 999 whole transactions and then stop at the damage. It prints
none of them, even with `--limit 1`, and exits with 3.

### Gaps for the owner to decide
Each of these was seen, and may be deliberate. In the first four, a subscriber ends up with wrong data.

1. **The database is restored from a copy,** as README.md advises after damage. Copy it at position 1,
   commit and acknowledge 2, restore the copy, and commit `b` and `c`. `ack s 2 0` succeeds, and the
   feed has only `c`. The subscriber keeps the lost commit and never gets `b`, with no warning. Nothing
   tells subscribers to start anew after such a restore.
2. **An `ack` for what was never printed is believed** (NOTES.md), and README.md says to repeat the
   `ack` before each feed. `s` follows `a`, and has saved position 2. With no commit between, someone
   runs `unsubscribe s` and `subscribe s a b`. Its usual `ack s 2 0` then discards the new snapshot, so
   it never gets the existing `b` rows, with no warning.
3. **A backup from an earlier subscription of that name** passes both `rewind` and `ack`, even if it
   was made under other prefixes. After subscribing anew to `b`, `rewind s 1` and `ack s 1 0` succeed
   for a backup that holds the `a` rows, which then stay for good.
4. **A backup from just before an acknowledged watch** (an open question in NOTES.md). `rewind` to the
   watch's position succeeds, and the feed goes on under the new prefixes without the watch's rows.
   Only the `ack` that README.md asks for shows it. The ticket's own steps, `rewind` and then `feed`,
   give no warning.
5. **Damage while a script is running** (README.md). Change a byte of the log between two commits of one
   `run`. It reports both and exits with 0, and `table` then exits with 3. The same happens with no bad
   disk, if the folder is replaced by a fresh copy of itself between the two commits.
6. **A comment after a command isn't one.** The line `subscribe s # all keys` succeeds, and follows only
   the prefixes `#`, `all` and `keys`. Only `status` shows it.

## 2027-01-07, a second look, at 8f01fbe

The bug above is still there. This review looked where that one didn't.

### What was tried
- A disk of fixed size, in two ways: the built program under a tracer that refuses any write past a
  limit, counted in 4 KiB blocks, and the tests' simulated disk, which counts bytes.
- 1,748 runs of the built program, over every command but `init` and `status`, each with a kill, an I/O
  error, "no space" or an interruption at one system call. None lost or half did anything. The one
  oddity: if listing the folder gives "no space", `unsubscribe` works, but says that there's no such
  subscriber.
- Every Unicode character but the five spaces in keys and values, and all but NUL as prefixes. All came
  back exactly. Options in each place, odd folder names, and the largest numbers for options.
- SIGINT, SIGTERM and SIGHUP in a feed and in half a line of a script. A terminal, a socket and
  non-blocking pipes. A writer beside 16 acknowledging subscribers, or three loops of `table` on a
  million rows: no commit waited over 1 s.
- Not tried: a real full file system, a real power cut, or several users sharing a folder.

### Bug 1: a `checkpoint` that fails on a full disk can leave it impossible to empty
    changefeed db init
    changefeed db subscribe s
    printf 'w: begin\nw: put k %065500d\nw: commit\n' 0 | changefeed db run
    # The disk is now full. In src/full_disk.tests, that's leave_room(0).
    changefeed db checkpoint
    changefeed db ack s 1
    changefeed db unsubscribe s

**The right answer:** `checkpoint` may fail, but `ack` and `unsubscribe` succeed. NOTES.md says that they
use a reserve on a full disk, and README.md that "a full disk can be emptied". They do succeed if the
value has 60,000 or 70,000 bytes.

**What it did:** `checkpoint` exits with 3, and so does every `ack`, `unsubscribe` and `checkpoint` after
it, with "catalog: the disk is full". No other program has taken any room. `reserve` is gone, and there's
a new `table-000000000001`. Deleting that file by hand lets `unsubscribe` work. With 201 such commits,
26 MB of log was stuck in the same way. Both kinds of disk showed the short case.

It takes a table that only just fits in the free space plus the reserve, but of any size. With a value of
1,000,000 bytes, it happened with 229 free blocks, and not with 228 or 230.

### Bug 2: after an interrupted `checkpoint`, the next one needs room for the table twice
    changefeed db init
    printf 'w: begin\nw: put k %01000000d\nw: commit\n' 0 | changefeed db run
    # The disk has 1,500,000 bytes free. Kill a checkpoint just before it saves the catalog:
    strace -e inject=renameat:signal=KILL:when=2 changefeed db checkpoint
    changefeed db checkpoint

**The right answer:** the second `checkpoint` succeeds, as the first does if it isn't killed. NOTES.md asks
only for "room for the table", and the disk had half as much again.

**What it did:** it exits with 3 each time, also after another commit, so the log is never freed. It works
once `table-000000000001` is deleted by hand. It happens with no kill too, if the table fits and the
catalog then doesn't: 245 free blocks, or `leave_room(1_000_030)`. There, less room works better, since
`checkpoint` succeeds with 230 to 244 blocks, or after `leave_room(999_000)`.

### More gaps for the owner to decide
Each of these was seen, and may be deliberate.

7. **One idle transaction makes catching up in batches take minutes.** A session runs `begin`, writes
   nothing, and rolls back after 600,000 one-row commits by another (280 MB of log). A subscriber then
   repeats `feed s --limit 200` and `ack`. That took 366 s, against 10 s without the idle session, or
   2 s for one `feed`. Half as many commits took 92 s. README.md says where the decoder starts, but not
   that each `feed` pays for it again.
8. **A copy made with hard links can overwrite the original's commits.** Commit `a`, run `cp -al db copy`,
   commit `b` in `db`, and commit `c` in `copy`. `db`'s table then has `a` and `c`, with exit code 0, and
   the reported commit of `b` is gone. README.md advises restoring from a copy, but not how to make one.
9. **Damage far before a rewind's position stops it.** `slow` is at 0, `s` at 99 and the checkpoint at 100.
   Change a byte of commit 1. `feed s` works, but `rewind s 98` exits with 3, though commits 99 and 100 are
   intact. NOTES.md gives that exit only for damage in "the log that it goes back over".
10. **A damaged checkpoint makes the table unreadable even while the whole log is there.** Commit a row,
    run `checkpoint`, and change a byte of `table-000000000001`. `table` and `checkpoint` exit with 3.
11. **An older build calls a newer database damaged.** A `run` from before prefixes was still going when
    today's build ran `subscribe` and `watch`. Its next commit failed with "the database is damaged".
    Nothing was lost, but README.md's advice for damage is to restore from a copy.
