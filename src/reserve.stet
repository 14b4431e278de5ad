// The file `reserve`, which holds disk space. Freeing log takes a save of the catalog first, so
// without some room set aside, a disk that the log had filled could never be emptied.
//
// Its full size is enough for any such save. Its least size is just what `ack` and `unsubscribe`
// need, and the difference is spare.
import bytes
import io
import ./catalog { Catalog }
import ./database { Database, FolderProblem }
import ./frames { Damaged }

const step_bytes = 1 << 16
const disk_block_bytes = 4096

// How much of the reserve is given up. A whole loan also removes whatever a crash left behind.
pub type Loan = spare | whole

// Who may take what, on finding the disk full. The work gets each loan in turn, until it succeeds.
pub table Borrower     | for_table: [Loan] | for_rest: [Loan] {
  // An `ack`, an `unsubscribe`, or the recovery that starts a script, which may have one of those.
  // It puts nothing back, since `fill_before_logging` will do that.
  letting_go           | []                | [:whole]

  // A checkpoint that a script's steps made due takes nothing.
  due_checkpoint       | []                | []

  // A checkpoint that was asked for. Its table keeps the room that it takes, so that gets only
  // what's spare. Its recovery, its sweep and its catalog may take it all. Once it has recovered,
  // it runs inside `repaying`, and so has to put back what it takes from then on, if that fits.
  requested_checkpoint | [:spare]          | [:spare, :whole]
}

// Runs work other than saving a table. That work has to be safe to repeat after a failure.
pub fn lend<T, E>(
  store: Database,
  borrower: Borrower,
  work: fn() -> T fails E | io.Error | Damaged | FolderProblem,
) -> T {
  retry(store, borrower.for_rest, work)
}

// Saves a checkpoint's table. Any checkpoint fails here unless the least reserve fits beside that
// table, even if it was an `ack` that spent it.
pub fn lend_for_table<E>(
  store: Database,
  borrower: Borrower,
  save_table: fn() fails E | io.Error | Damaged | FolderProblem,
) {
  retry(store, borrower.for_table, save_table)
  grow_to_least(store)
}

// Runs a checkpoint. Whether that succeeds or the disk fails it, the reserve is then filled to its
// least size, and on to the size that it had, as far as there's room for each.
pub fn repaying<E>(store: Database, checkpoint: fn() fails E | io.Error | Damaged | FolderProblem) {
  held = size(store)
  checkpoint() catch io.Error(error) {
    repay(store, held)
    fail error
  }

  repay(store, held)
}

fn repay(store: Database, held: Int) {
  {
    grow_to_least(store)
    grow_to(store, held)
  } catch io.Error { reason: :full, .. } {}
}

fn retry<T, E>(
  store: Database,
  loans: [Loan],
  work: fn() -> T fails E | io.Error | Damaged | FolderProblem,
) -> T {
  for loan in loans {
    return work() catch io.Error { reason: :full, .. } {
      give_up(store, loan)
      continue
    }
  }

  work()
}

fn give_up(store: Database, loan: Loan) {
  match loan {
    :spare => shrink_to_least(store)
    :whole => {
      shrink_to(store, 0)
      store.remove_leftovers()
    }
  }
}

// Call this before the sessions' steps are logged, or they could take the room to free their log.
pub fn fill_before_logging(store: Database) { grow_to(store, full_size(store.catalog_bytes())) }

// Call this during the turn in which a `subscribe` or a `watch` is about to save a larger catalog.
pub fn fill_before_catalog_grows(store: Database, grown: Catalog) {
  full = full_size(bytes.encode(grown).size)
  held = size(store)
  wanted = match level_to_keep(held, full) {
    :empty => 0
    :least => least_size(store, grown)
    :full => full
  }

  // This goes by `held`, so that it doesn't take back room that an `ack` has borrowed since.
  if wanted > held { grow_to(store, wanted) }
}

type Level = empty | least | full

// As the catalog grows, a reserve of the size `held` stays at its level, so that a nearly full disk
// needn't refuse a subscriber. Once the catalog needs more than one step, the level is always full.
fn level_to_keep(held: Int, full: Int) -> Level {
  if full > step_bytes or held >= full { :full } else if held > 0 { :least } else { :empty }
}

// The catalog's numbers grow with the log, so its next copy may be larger.
fn full_size(catalog_bytes: Size) -> Int { (2 * catalog_bytes).round_up(step_bytes) }

// The part of the reserve that no table may take, since every subscriber has to be able to let go.
fn least_size(store: Database, current: Catalog) -> Int {
  now = store.catalog_bytes()
  largest = frames.max_header_bytes + current.largest_bytes()

  // The rollback of a killed writer's transactions may start a new block of the log.
  rollback = if current.head.open_since() is not none { disk_block_bytes } else { 0 }
  min(room_to_grow(now, max(largest, now)) + rollback, full_size(now))
}

// The room that a file needs beside it, to be saved again and again as it grows to `largest`.
fn room_to_grow(now: Size, largest: Size) -> Int {
  require now <= largest

  // A save holds two copies at once, whether the disk counts bytes or whole blocks.
  claim now + result >= 2 * largest
  claim on_disk(now) + on_disk(result) >= 2 * on_disk(largest)

  largest + (largest - now) + (on_disk(largest) - on_disk(now))
}

fn on_disk(size: Int) -> Int { size.round_up(disk_block_bytes) }

fn path(store: Database) -> Path { "{store.folder}/reserve" }

fn size(store: Database) -> Int { io.stat(path(store))?.size else 0 }

fn grow_to_least(store: Database) {
  _turn = store.take_turn()
  grow_to(store, least_size(store, store.catalog()))
}

fn shrink_to_least(store: Database) {
  _turn = store.take_turn()
  shrink_to(store, least_size(store, store.catalog()))
}

// The file grows in place, since a new copy would need room beside what's there.
fn grow_to(store: Database, wanted: Int) {
  if size(store) >= wanted { return }

  file = io.open_to_write(path(store))
  kept = file.size()
  {
    file.write_at(kept, List.filled(max(wanted - kept, 0), u8(0)))
    file.sync()
  } catch error {
    shrink_to(store, kept)
    fail error
  }
}

fn shrink_to(store: Database, kept: Int) {
  if kept == 0 { return io.remove(path(store)) }
  if size(store) <= kept { return }

  file = io.open_to_write(path(store))
  file.resize(min(kept, file.size()))  // An `ack` may just have removed it, and a hole is no room.
}
