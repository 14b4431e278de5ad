// The database's one writer. It logs the sessions' steps in batches, and holds their replies back
// until the batch is durable.
import io
import ./catalog { Catalog }
import ./checkpoints
import ./database { Database, Extent }
import ./history { draft_of }
import ./log
import ./output { Message }
import ./records { Cursor, TransactionId }
import ./reserve { Borrower }
import ./sessions { Sessions, Step }

const batch_bytes = 1 << 20

// After a failure it mustn't be used again.
pub type Engine {
  database: Database,
  lock: io.Lock,
  sessions: Sessions,
  writer: log.Writer,
  published: Cursor,
  checkpoint: Cursor,
  checkpoint_bytes: Size,
  segment_bytes: log.SegmentBytes,
  replies: Text = "",
  pub readonly refusals: Size = 0,
}
  // What's logged is just what the sessions' steps gave, after any end to a dead writer's work.
  claim @writer.added == @sessions.log
    or @writer.added.first()?.record == :abort_all and @writer.added[1..] == @sessions.log

// Takes over from the last writer, and rolls back what that one left open. One that will commit has
// to read the whole log, while one that will only take a checkpoint may get past damage.
pub fn Engine.open(store: Database, extent: Extent) -> Engine {
  // Only the one writer cuts the log's torn end off, at a head that it read after it took over.
  claim before Database.latest(_, read) { Database.become_writer returned _ and read == extent }
  claim before log.Writer.open(_, end, needed_from) {
    last Database.latest returned found
      and end == found.0.head.offset
      and needed_from == found.0.checkpoint.restart
  }

  claim if succeeds { result.published.position == result.sessions.position }

  // Its sessions go on from the table at that head.
  claim if succeeds {
    last Database.latest returned found
      and identical(result.sessions.first_rows, found.1)
      and result.sessions.first_position == found.0.head.position
  }

  lock = store.become_writer()
  (current, table) = store.latest(extent)

  // The last writer may have died in a checkpoint. What that left mustn't take this one's room.
  store.remove_unrecorded(lock)
  store.finish_sweep() catch io.Error { reason: :full, .. } {}

  head = current.head
  var writer = log.Writer.open(store.segments(current), head.offset, current.checkpoint.restart)
  if head.open_since() is not none { writer.add(:abort_all) }
  var engine = Engine {
    database: store,
    lock,
    sessions: Sessions(table, head.position),
    writer,
    published: head,
    checkpoint: current.checkpoint,
    checkpoint_bytes: checkpoints.size(store.folder, current.checkpoint.position),
    segment_bytes: current.segment_bytes,
  }

  engine.save_log()
  engine
}

// Runs a step from that line of the script.
pub fn Engine.run(edit self, line: Size, session: Str, step: Step) {
  claim never uses Stdout except [Engine.save_and_reply]

  // However long the script, less than 1 MiB of its log and replies waits in memory.
  claim if succeeds { @writer.end() - @published.offset + @replies.size < 1 << 20 }

  outcome = @sessions.run(session, step, @writer.end())
  if outcome.record is some(record) { @writer.add(record) }
  if outcome.reply is some(reply) {
    match reply {
      :value(key, value) => @reply(:value(output.Value { session, key, value }))
      :committed(position) => @reply(:committed(output.Committed { session, position }))
      :rolled_back => @reply(:rolled_back(output.RolledBack { session }))
      :refused(refusal) => @refuse(line, refusal.message)
    }
  }

  if @writer.end() - @published.offset + @replies.size >= batch_bytes { @end_batch() }
}

fn Engine.reply(edit self, message: Message) { @replies.add(message.line()) }

pub fn Engine.refuse(edit self, line: Size, reason: Str) {
  @refusals += 1
  @reply(:refused(output.Refused { line, reason }))
}

fn Engine.has_unsaved_log(self) -> Bool { @writer.end() != @published.offset }

// Ends a batch of steps: makes it durable, prints its replies, and takes a checkpoint if it made
// one due. A batch that logged nothing needs no room on the disk.
pub fn Engine.end_batch(edit self) {
  has_logged = @has_unsaved_log()
  @save_and_reply()
  if has_logged { @checkpoint_if_due() }
}

// Every step has to be saved first.
pub fn Engine.checkpoint_if_due(edit self) {
  proved require @published.position == @sessions.position

  // Saving the table pays once it spares recovery, or frees, as much log as it writes.
  gain = max(@published.offset - @checkpoint.offset, @published.restart - @checkpoint.restart)
  if gain >= max(@checkpoint_bytes, @segment_bytes) { @save_checkpoint(:due_checkpoint) }
}

// Takes a checkpoint that was asked for, even on a full disk.
pub fn Engine.take_checkpoint(edit self) {
  @save_and_reply()
  store = copy @database
  reserve.repaying(store, () => {
    reserve.lend(store, :requested_checkpoint, () => store.finish_sweep())
    @save_checkpoint(:requested_checkpoint)
  })
}

// Saves the committed table, so that recovery no longer needs the log that led to it. Every step
// has to be saved first. Unlike the rest, this can be tried again after a failure.
fn Engine.save_checkpoint(edit self, borrower: Borrower) {
  proved require @published.position == @sessions.position
  claim @published == old @published and @sessions.position == old @sessions.position

  // The file has the table at the position in its name, and is saved before the catalog names it.
  claim before checkpoints.save(_, position, table) {
    position == old @sessions.position and identical(table, old @sessions.rows)
  }

  claim before Catalog.checkpoint_head(_) {
    checkpoints.save returned _ or old @sessions.position <= old @checkpoint.position
  }

  saved = {
    if @published.position > @checkpoint.position {
      reserve.lend_for_table(@database, borrower, () => {
        checkpoints.save(@database.folder, @published.position, @sessions.rows)
        @checkpoint_bytes = checkpoints.size(@database.folder, @published.position)
      })
    }

    reserve.lend(@database, borrower, () => @database.update(current => current.checkpoint_head()))
  } catch io.Error(error) {
    @database.remove_unrecorded(@lock)
    fail error
  }

  @checkpoint = saved.checkpoint
  @database.sweep(saved)
}

// Makes the steps so far durable, shows them to other processes, and then prints their replies.
fn Engine.save_and_reply(edit self) {
  claim if succeeds { @published.position == @sessions.position }
  claim if succeeds { @published.offset == @writer.end() and @replies.is_empty() }
  claim before io.write_stdout(_) {
    Database.update returned _ and Catalog.move_head returned _
      or (old @published).offset == (old @writer).end()
  }

  // The sessions' log never takes the room that it would need to be freed.
  claim before log.Writer.sync(_) {
    reserve.fill_before_logging returned _ or (old @published).offset == (old @writer).end()
  }

  if @has_unsaved_log() { reserve.fill_before_logging(@database) }
  @save_log()
  if not @replies.is_empty() { io.write_stdout(replace(edit @replies, "")) }
}

// Syncs the log and moves the catalog's head to its end, which is what commits it. It doesn't fill
// the reserve first, so recovery can call it to end a dead writer's transactions on a full disk.
fn Engine.save_log(edit self) {
  claim before Database.update(_, _) { log.Writer.sync returned _ }

  // The catalog is told to keep the log of every transaction that's open.
  claim before Catalog.move_head(_, head) {
    head.offset == (old @writer).end()
      and head.position == old @sessions.position
      and every id: TransactionId {
        if draft_of(old @sessions.log, id) is not none { head.restart <= id }
      }
  }

  head = Cursor.at(@sessions.position, @writer.end(), @sessions.oldest_open())
  if head != @published {
    @writer.sync()
    _ = @database.update(current => current.move_head(head))
    @published = head
  }
}

// Rolls back what the script left open.
pub fn Engine.finish(edit self, last_line: Size) {
  for session in @sessions.unfinished() { @run(last_line, session, :rollback) }
  @end_batch()
}
