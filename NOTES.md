# Notes

## Open questions
SPEC.md is a brief, so these were decided here.

- **Does an open transaction outlive the run that began it?** No. The end of a script rolls it
  back, and so does a kill. Otherwise a later script could commit half of an earlier one's work.
- **What if two sessions write the same key?** A script can't wait, so the second write is refused.
- **Can a subscriber get a transaction twice?** Yes, until it acknowledges it. Positions let it tell.
- **May a stalled subscriber fill the disk?** Yes. Its log is kept until it is unsubscribed.

## What must always hold
These speak of the keys that I follow.

1. I see each transaction whole, and in the order of the commits, with none missing.
2. I never see a change that was rolled back, to a savepoint or altogether, or that was never
   committed.
3. After each whole snapshot, transaction, watch or progress line, I hold exactly the table's rows at
   that position under my prefixes at that point, whenever I subscribed.
4. Each change's "before" is the value that I hold for that key.
5. After a kill or a power cut, my feed resumes right after the position and the revision that I
   acknowledged, or the position of a later rewind that was reported.
6. A commit that was reported, or that any subscriber saw, is never lost.
7. Log that I or an open transaction still need is never freed.
8. A commit is never reported on top of log that was already unreadable when its script began, if
   the table needs that log.
9. Cutting a script short at any byte never adds, drops or moves a subscriber, or changes its
   prefixes, in a way that the whole script didn't ask for.
10. The feed prints every surviving change in full, however large.
11. No acknowledgment, kill or checkpoint makes me miss a watch that I haven't acknowledged by its
    revision or a later one.
12. One subscriber's prefixes, watches and rewinds never change the table or another's feed.
13. A rewind that's refused changes nothing.
14. Neither `table` nor a feed fails for a cut that lies after all the log it needs.
15. No checkpoint, however it ends, keeps `ack` or `unsubscribe` from emptying a full disk.
16. A checkpoint that failed or was killed never adds to the room that the next one needs, and more
    room never makes one fail.

## Other rules
- Settled by the owner: `table` may hold up commits while it rebuilds the table.
- Settled by the owner: a script ends with an error if there's no room for a checkpoint that its
  steps made due. It leaves the reserve alone.
- Settled by the owner: `checkpoint` needn't get past a lost end of the log while a killed writer's
  transaction is open.
- Settled by the owner: a prefix that isn't UTF-8 gives exit code 2.
- Settled by the owner: a rewind to before an acknowledged watch is refused, even if the watch changed
  nothing. One to that watch's own position is accepted, and the watch isn't repeated.
- Settled by the owner: `ack` and `rewind` don't check which subscription a position came from. The rules
  above hold only for a subscriber who starts anew after the database is restored, as README.md says.
- A commit with no surviving change takes no position, and isn't in the feed. Its reply's position
  is null.
- The feed has every surviving write in order, even two to one key, or one that keeps the value.
  Deleting a key that doesn't exist is no change, and locks nothing.
- `commit` after a refused step rolls the transaction back, and counts as refused.
- A savepoint stays after a rollback to it. If a name is used twice, it means the later one.
  `release` forgets that savepoint and those after it, and keeps their changes.
- A value can't be empty, span lines, or begin or end with a space.
- On the command line a subscriber's name may be any text, though a script can name only one word.
- A prefix that another one covers, as `a` covers `ab`, is still kept and printed.
- What a script committed before a malformed line stays committed.
- A CR alone isn't a line break. A last line that would be malformed even with a line break gets
  that mistake's message, and not the one about the break.
- A commit that wasn't reported, because of a kill or a failing disk, may or may not have happened.
  The same goes for a rewind, and for a watch, where asking again takes another revision.
- A killed writer's open transactions hold their log until the next `run` or `checkpoint`.
- Repeating an `ack` succeeds. One for an earlier position or revision is refused, so that a
  subscriber who has lost data finds out. One for a commit or a watch that was never printed is
  believed.
- A rewind needs all the log of each transaction that committed after its position. It needs none of
  one that was rolled back, and not the commit at the position itself.
- A rewind leaves the revision, the prefixes and the waiting watches as they are. If a build from
  before `rewind` recorded the acknowledgment of the watch, its position is unknown, and it counts as
  being at the last position that build recorded.
- A rewind reads the log that it goes back over, and exits with 3 if that's damaged or cut, even in a
  transaction that was rolled back. It frees no log, so it doesn't use the reserve, and on a full disk
  it exits with 3 too.
- A position above 2^56 is malformed, for `rewind` as for `ack`, and gives exit code 2.
- A feed ends with an error, and never skips, if another command drops its subscriber or
  acknowledges past it, in position or in revision, and the feed can't go on. If the name is
  subscribed again, a follower goes on only if its position, revision and prefixes fit the new one.
- A watch that's waiting holds the checkpoint that was the latest when it was made, and the log from
  there. So `needs_log_from` can move back at a `watch`.
- On a full disk, `ack`, `unsubscribe` and `checkpoint` use a reserve, in a script too. So does the
  rollback of a killed writer's transactions. It's 64 KiB, or more if the catalog is over half of
  that, and no session's step is saved until it has been set aside again. A `subscribe` or a `watch`
  that needs a larger reserve fails unless there's room for that too.
- A checkpoint after new commits still needs room for the table. That may take all of the reserve but
  what `ack` and `unsubscribe` need: a little more than the catalog, and 4 KiB more while a transaction
  is open. A checkpoint that can't leave that much fails. Either way it puts the rest back if it fits.
- An `ack` or an `unsubscribe` that competes with a running command for the last room may exit with 3,
  and can be repeated. If one has spent the reserve and another program takes that room, nothing can be
  saved until some is freed.
- A feed needs room to spill unless `--spill-bytes` is raised. `run`, `checkpoint` and `table` use
  memory if they can't spill.
- A feed isn't disturbed by other subscribers' commands, or by a checkpoint.
- A damaged file is reported when it's read, and is never repaired. If the log's end was lost and
  the table doesn't need it, the next writer leaves zeros there, which a feed reports as damage.
