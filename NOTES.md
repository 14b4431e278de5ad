# Notes

## What must always hold
"I" am a subscriber, and these speak of the keys that I follow. They suppose that I use a saved position
only for the subscription that it came from, as README.md says.

1. I see each transaction whole, with every surviving change in full, however large. They come in the
   order of the commits, with none missing.
2. I never see a change that was rolled back, to a savepoint or altogether, or that was never
   committed.
3. After each whole snapshot, transaction, watch or progress line, I hold exactly the table's rows at
   that position under my prefixes at that point, whenever I subscribed. Each change's "before" is the
   value that I hold for that key.
4. My feed resumes right after the position and the revision that I acknowledged, or the position of a
   later rewind that was reported. No kill, power cut, checkpoint or acknowledgment makes me miss a
   watch that I haven't acknowledged by its revision or a later one.
5. A commit that was reported, or that any subscriber saw, is never lost. So none is reported on top of
   log that the table needs and that was already unreadable when its script began.
6. Log that I or an open transaction still need is never freed.
7. Cutting a script short at any byte never adds, drops or moves a subscriber, or changes its
   prefixes, in a way that the whole script didn't ask for.
8. No subscriber's command and no checkpoint changes the table, or disturbs another's feed.
9. A rewind that's refused changes nothing.
10. Neither `table` nor a feed fails for a cut that lies after all the log it needs.
11. No checkpoint, however it ends, keeps `ack` or `unsubscribe` from emptying a full disk, or adds to
    the room that the next checkpoint needs by failing or being killed. More room never makes one fail.

## Other rules

### Scripts
- A transaction doesn't outlive the run that began it. The end of the script rolls it back, and so does
  a kill, though it then holds its log until the next `run` or `checkpoint`.
- A commit with no surviving change takes no position, and isn't in the feed. Its reply's position
  is null.
- The feed has every surviving write in order, even two to one key, or one that keeps the value.
  Deleting a key that doesn't exist is no change, and locks nothing.
- `commit` after a refused step rolls the transaction back, and counts as refused.
- A savepoint stays after a rollback to it. If a name is used twice, it means the later one.
  `release` forgets that savepoint and those after it, and keeps their changes.
- A value can't be empty, span lines, or begin or end with a space.
- A CR alone isn't a line break. A last line that would be malformed even with a line break gets
  that mistake's message, and not the one about the break.

### Subscribers
- On the command line a subscriber's name may be any text, though a script can name only one word.
- A prefix that isn't UTF-8, or a position above 2^56, gives exit code 2.
- A prefix that another one covers, as `a` covers `ab`, is still kept and printed.
- An `ack` for a commit or a watch that was never printed is believed.
- A watch that's waiting holds the checkpoint that was the latest when it was made, and the log from
  there. So `needs_log_from` can move back at a `watch`.
- A rewind needs none of the log of a transaction that was rolled back to have been kept, nor the commit
  at the position itself.
- An acknowledged watch stops a rewind even if it changed nothing. If a build from before `rewind`
  recorded that acknowledgment, the watch counts as being at the last position that build recorded.
- A feed ends with an error, and never skips, if another command drops its subscriber or
  acknowledges past it, in position or in revision, and the feed can't go on. If the name is
  subscribed again, a follower goes on only if its position, revision and prefixes fit the new one.

### Kills and damage
- A commit, a rewind or a watch that wasn't reported, because of a kill or a failing disk, may or may
  not have happened. Asking for the watch again takes another revision.
- A damaged file is reported when it's read, and is never repaired. If the log's end was lost and
  the table doesn't need it, the next writer leaves zeros there, which a feed reports as damage.
- A rewind exits with 3 if any log that it reads is damaged or cut. That's the log which it goes back
  over, even a transaction that was rolled back, and also the log before its position that it reads on
  the way there.

### A full disk
- The reserve is 64 KiB, or more if the catalog is over half of that. No session's step is saved until
  it has been set aside, and a `subscribe` or a `watch` that needs a larger one fails unless there's
  room for that too.
- `ack`, `unsubscribe` and `checkpoint` use the reserve, in a script too, and so does the rollback of a
  killed writer's transactions. `rewind` doesn't, and exits with 3. Nor does a checkpoint that a script's
  steps made due, and the script then ends with an error.
- A checkpoint after new commits still needs room for the table. That may take all of the reserve but
  what `ack` and `unsubscribe` need: a little more than the catalog, and 4 KiB more while a transaction
  is open. A checkpoint that can't leave that much fails. Either way it puts the rest back if it fits.
- An `ack` or an `unsubscribe` that competes with a running command for the last room may exit with 3,
  and can be repeated. If one has spent the reserve and another program takes that room, nothing can be
  saved until some is freed.
- A feed needs room to spill unless `--spill-bytes` is raised. `run`, `checkpoint` and `table` use
  memory if they can't spill.
