# Reviews

## 2027-01-07, at 4a6e3c8

### What was tried
- 240 random stories against a separate model, with savepoints, kills, checkpoints, prefixes, watches,
  odd text, and small segments and spill limits. Every feed matched, and each of about 15,800 rewinds
  was accepted or refused just as README.md says.
- Three followers that acknowledged, watched, rewound and restored backups for a minute, while they
  and the writer were being killed. Each ended with exactly its rows of the table.
- 300,000 open sessions, savepoints or prefixes, 3,000 subscribers, and a value of 1.1 GB. Each command
  took seconds at most. A feed with 300 waiting watches took 20 s, a cost that README.md names.
- Odd names and positions, a byte-order mark, CR LF, full and closed output, a linked folder, a nested
  database, piping the program into itself, and files that were cut short, changed or replaced.
- Not tried: a real full disk or power cut.

### Bug: a log that's cut short also takes the intact commits before the cut
    changefeed db init
    printf 'ann: begin\nann: put tea 3.00\nann: commit\nbo: begin\nbo: put scone 2.50\nbo: rollback\n' |
      changefeed db run
    truncate -s -1 db/log-000000000000
    changefeed db table
    changefeed db checkpoint

**The right answer:** `table` prints `tea`, and `checkpoint` succeeds, so that `run` works again. The
lost byte is from a transaction that was rolled back, after the last commit, and none is open. Rule 6
says that a reported commit is never lost, and NOTES.md that a writer goes on "if the log's end was
lost and the table doesn't need it". Both commands do succeed if that byte is changed and not lost, or
if `bo`'s value has 70,000 bytes (but not 60,000).

**What it did:** `table`, `checkpoint` and `run` all exit with 3, and say "log-000000000000 is cut
short". No row can be read, and README.md's only advice is then to restore from a copy. The data is
all there: after `truncate -s +1` on that file, `table` prints `tea`.

A feed loses the same way. Subscribe, commit 1,000 one-row transactions, run `checkpoint`, and cut the
log's last byte. `feed` should print the 999 whole transactions and then stop at the damage. It prints
none of them, even with `--limit 1`, and exits with 3.

### Gaps for the owner to decide
Each of these was seen, and may be deliberate. In the first four, a subscriber ends up with wrong data.

1. **The database is restored from a copy,** as README.md advises after damage. Copy it at position 1,
   commit and acknowledge 2, restore the copy, and commit `b` and `c`. `ack s 2 0` succeeds, and the
   feed has only `c`. The subscriber keeps the lost commit and never gets `b`, with no warning. Nothing
   tells subscribers to start anew after such a restore.
2. **An `ack` for what was never printed is believed** (NOTES.md), and README.md says to repeat the
   `ack` before each feed. `s` follows `a`, and has saved position 2. With no commit between, someone
   runs `unsubscribe s` and `subscribe s a b`. Its usual `ack s 2 0` then discards the new snapshot, so
   it never gets the existing `b` rows, with no warning.
3. **A backup from an earlier subscription of that name** passes both `rewind` and `ack`, even if it
   was made under other prefixes. After subscribing anew to `b`, `rewind s 1` and `ack s 1 0` succeed
   for a backup that holds the `a` rows, which then stay for good.
4. **A backup from just before an acknowledged watch** (an open question in NOTES.md). `rewind` to the
   watch's position succeeds, and the feed goes on under the new prefixes without the watch's rows.
   Only the `ack` that README.md asks for shows it. The ticket's own steps, `rewind` and then `feed`,
   give no warning.
5. **Damage while a script is running** (README.md). Change a byte of the log between two commits of one
   `run`. It reports both and exits with 0, and `table` then exits with 3. The same happens with no bad
   disk, if the folder is replaced by a fresh copy of itself between the two commits.
6. **A comment after a command isn't one.** The line `subscribe s # all keys` succeeds, and follows only
   the prefixes `#`, `all` and `keys`. Only `status` shows it.
