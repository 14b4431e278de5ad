// A database's folder. Any number of processes may use it at once, and they take short turns at its
// catalog.
import bytes
import file_changes
import file_trees
import io
import ./catalog { Catalog }
import ./checkpoints
import ./decoder as decoding { Decoder }
import ./frames { Damaged, Offset }
import ./log
import ./records { Cursor, Position }
import ./rows { Rows }
import ./selections { Selection }
import ./spill

pub table FolderProblem | message: Str {
  not_a_database        | "there's no database in that folder"
  not_empty             | "a new database needs an empty folder"
}

// How far a rebuild reads. The table needs the log only through its last commit, but the next
// commit will need all of it, even the records of transactions that never committed.
pub type Extent = through_commit | whole_log

pub data Database { folder: Path, spill_bytes: spill.BlockBytes }

fn Database.catalog_path(self) -> Path { "{@folder}/catalog" }

pub fn Database.create(self, segment_bytes: log.SegmentBytes) {
  io.make_folders(@folder) catch io.Error { reason: :not_folder, .. } {
    fail FolderProblem.not_empty
  }

  _turn = @take_turn()
  if not io.list_names(@folder).all(name => file_trees.is_unfinished(name)) {
    fail FolderProblem.not_empty
  }

  @save(Catalog(segment_bytes))
}

// Nothing may be printed during a turn, since the output's reader may be waiting for one too.
pub fn Database.take_turn(self) -> io.Lock {
  io.lock("{@folder}/") catch io.Error { reason: :missing | :not_folder, .. } {
    fail FolderProblem.not_a_database
  }
}

// Waits until no other process is writing to the log, and keeps them out.
pub fn Database.become_writer(self) -> io.Lock {
  _ = @catalog()  // So that a mistyped folder isn't left with a lock file.
  io.lock(@writer_lock_path())
}

fn Database.writer_lock_path(self) -> Path { "{@folder}/writer.lock" }

pub fn Database.catalog(self) -> Catalog {
  claim if succeeds { io.sync returned _ }

  saved = io.read(@catalog_path()) catch io.Error {
    reason: :missing | :not_folder | :is_folder,
    ..,
  } {
    fail FolderProblem.not_a_database
  }

  // Whoever saved it may not have synced its name yet, and a power cut mustn't take back anything
  // that we go on to show.
  io.sync(@folder)

  var reader = frames.Reader("the catalog", 0, saved.size)
  if reader.next((at, size) => copy saved[at..at + size]) is some(payload)
      and bytes.try_decode<Catalog>(payload) is some(found) {
    return found
  }

  fail Damaged { problem: "the catalog can't be read" }
}

// The size of the catalog's file.
pub fn Database.catalog_bytes(self) -> Size { io.open(@catalog_path()).size() }

fn Database.save(self, changed: Catalog) {
  claim if succeeds { io.save(durable: true) returned _ }

  var frame = List<u8>()
  frames.put(edit frame, 0, bytes.encode(changed))
  io.save(@catalog_path(), frame)
}

// Changes the catalog durably, and returns it.
pub fn Database.update<E>(self, change: fn(edit Catalog) fails E) -> Catalog {
  claim if succeeds { io.save returned _ }
  claim if succeeds {
    last Database.save(_, saved) returned _ and identical(saved, result)
  }

  claim before Database.catalog(_) { Database.take_turn returned _ }
  claim never uses Stdout

  _turn = @take_turn()
  var current = @catalog()
  change(edit current)
  @save(current)
  current
}

pub fn Database.segments(self, current: Catalog) -> log.Segments {
  log.Segments { folder: @folder, size: current.segment_bytes }
}

pub fn Database.decoder(self, current: Catalog, start: Cursor) -> Decoder {
  Decoder(@segments(current), start, @spill_bytes)
}

// Rebuilds the wanted rows of the table at `target`, from the checkpoint `base` and the commits
// since.
pub fn Database.table_at(
  self,
  current: Catalog,
  base: Cursor,
  target: Position,
  wanted: Selection,
  extent: Extent = :through_commit,
) -> Rows {
  // The replay starts where the checkpoint was saved, and checks each change's "before".
  claim before Decoder.advance(replay, through, _, replayed, limit, _) {
    replay.start == base
      and through == target
      and identical(replayed, wanted)
      and limit is none
      and last checkpoints.load(_, base.position, loaded) returned _
      and identical(loaded, wanted)
  }

  claim if succeeds and extent is :whole_log {
    last Decoder.check_rest(replayed, end) returned _
      and replayed.start == base
      and end == current.head.offset
  }

  claim never uses rows.set except [rows.apply]

  var table = checkpoints.load(@folder, base.position, wanted), replay = @decoder(current, base)
  apply_through(edit table, edit replay, target, current.head.offset, wanted)
  if extent is :whole_log { replay.check_rest(current.head.offset) }
  table
}

fn apply_through(
  edit table: Rows,
  edit replay: Decoder,
  target: Position,
  end: Offset,
  wanted: Selection,
) {
  proved require replay.is_sound()
  claim if succeeds { replay.is_sound() and replay.start == old replay.start }

  // Each change that the decoder emits is applied in full.
  claim before decoding.send(_, _, _) { is_last_change_applied() }
  claim if succeeds { is_last_change_applied() }

  _ = replay.advance(target, end, wanted, none, event => {
    if event is :change(change) { rows.apply(edit table, change) }
  })
}

spec fn is_last_change_applied() -> Bool {
  not decoding.send called
    or last decoding.send(event, _, _) returned _
      and if event is :change(change) {
        last rows.apply(_, applied) returned _ and applied == change
      }
}

// Returns the catalog, and the table at its head.
pub fn Database.latest(self, extent: Extent) -> (Catalog, Rows) {
  claim before Database.catalog(_) { Database.take_turn returned _ }
  claim never uses Stdout
  claim if succeeds {
    last Database.table_at(_, read, base, target, wanted, reached) returned table
      and (every key: Text { wanted.has(key) })
      and identical(table, result.1)
      and identical(read, result.0)
      and reached == extent
      and base == result.0.checkpoint
      and target == result.0.head.position
  }

  _turn = @take_turn()  // Otherwise a new checkpoint could free the files that we're reading.
  current = @catalog()
  table = @table_at(
    current,
    current.checkpoint,
    current.head.position,
    Selection.all(),
    extent,
  ) catch io.Error { reason: :full, .. } {
    // Recovery comes before any checkpoint, so it can't wait for one to make room. The writer had
    // these transactions in memory too.
    unspilled = Database { ..self, spill_bytes: Int.max_value() }
    unspilled.table_at(current, current.checkpoint, current.head.position, Selection.all(), extent)
  }

  (current, table)
}

// Removes the files that nobody needs. It takes no turn, since what one catalog has let go is
// never needed by a later one. If a crash brings a file back, the next sweep removes it.
pub fn Database.sweep(self, saved: Catalog) {
  claim before Database.remove(_, name) { is_ours(name) and not is_needed(saved, name) }
  claim never uses files except [files.read, Database.remove, file_changes.remove_temps]

  for name in io.list_names(@folder) {
    if is_unneeded(saved, name) { @remove(name) }
  }

  _ = file_changes.remove_temps(@folder)
}

// Sweeps for a caller who has no change to save. A catalog that was only read may come from a save
// whose sync failed, and a later sync needn't make that good. A power cut could then bring back an
// older one, which needs the files that were swept. So a sweep goes only by a save that succeeded.
fn Database.resave_and_sweep(self) {
  @sweep(@update(_ => {}))
}

// Sweeps if a crash kept a sweep from finishing. It needs room to save the catalog only then.
pub fn Database.finish_sweep(self) {
  current = @catalog()
  if io.list_names(@folder).any(name => is_unneeded(current, name)) { @resave_and_sweep() }
}

// Removes what a checkpoint wrote and never recorded, which takes no room to do. The caller has to
// hold the writer's lock, or the writer might be about to record it.
pub fn Database.remove_unrecorded(self, _writer: io.Lock) {
  claim before Database.remove(_, name) {
    last Database.catalog returned current and any position: Position {
      name == checkpoints.file_name(position) and current.is_unrecorded(position)
    }
  }

  claim never uses files except [files.read, io.sync, Database.remove, file_changes.remove_temps]

  saved = @catalog()
  for name in io.list_names(@folder) {
    if checkpoints.position_of(name) is some(position) and saved.is_unrecorded(position) {
      @remove(name)
    }
  }

  _ = file_changes.remove_temps(@folder)
}

// Makes room by removing whatever a crash left behind.
pub fn Database.remove_leftovers(self) {
  @remove_unrecorded_if_idle()
  @resave_and_sweep()
}

// A writer that's running has done this for itself.
fn Database.remove_unrecorded_if_idle(self) {
  writer = io.lock(@writer_lock_path(), wait: 0s) catch io.Error { reason: :busy | :denied, .. } {
    return
  }

  @remove_unrecorded(writer)
}

fn Database.remove(self, name: Str) { io.remove("{@folder}/{name}", durable: false) }

spec fn is_ours(name: Str) -> Bool {
  any number: Size {
    name == log.segment_name(number) or name == checkpoints.file_name(number)
  }
}

// Whether recovery, an open transaction or a subscriber may read that file, now or later.
spec fn is_needed(saved: Catalog, name: Str) -> Bool {
  is_log_from(saved, saved.checkpoint.restart, name)
    or is_log_from(saved, saved.head.restart, name)
    or (any later: Position {
      later >= saved.checkpoint.position and name == checkpoints.file_name(later)
    })
    or any _, subscriber in saved.subscribers {
      is_log_from(saved, subscriber.cursor.restart, name)
        or (subscriber.snapshot_base is some(base) and is_read_from(saved, base, name))
        or any watch in subscriber.watches { is_read_from(saved, watch.base, name) }
    }
}

// Whether a rebuild from the checkpoint `base` may read that file.
spec fn is_read_from(saved: Catalog, base: Cursor, name: Str) -> Bool {
  is_log_from(saved, base.restart, name) or name == checkpoints.file_name(base.position)
}

// Whether that file holds any byte of the log from `start` on.
spec fn is_log_from(saved: Catalog, start: Offset, name: Str) -> Bool {
  any at: Offset {
    at >= start and name == log.segment_name(at / saved.segment_bytes)
  }
}

fn is_unneeded(saved: Catalog, name: Str) -> Bool {
  claim if result { is_ours(name) and not is_needed(saved, name) }

  if log.segment_number(name) is some(number) { return saved.can_remove_segment(number) }
  checkpoints.position_of(name) is some(position) and saved.can_remove_table(position)
}
