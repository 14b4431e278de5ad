import system { FakeDisk }

with Fs, Disk, FileInfo, FileControl = FakeDisk.new()

type SmallBlock = Int where 1 <= it <= 9
type Which = left | middle | right
type Edit = add(Which, List<u8>) | truncate(Which, u8)

fn bytes_written() -> Int { Disk.write_at.calls.sum(call => call.args.data.size) }

test "spools that share a file agree with plain lists" (block: SmallBlock, edits: List<Edit>) {
  var store = Store(".", block)
  var spools = List.filled_by(3, _ => Spool()), plain = List.filled(3, List<u8>())
  for step in edits {
    match step {
      :add(which, data) => {
        store.add(edit spools[Int(which)], data)
        plain[Int(which)].extend(data)
      }
      :truncate(which, kept) => {
        size = Int(kept) % (plain[Int(which)].size + 1)
        store.truncate(edit spools[Int(which)], size)
        plain[Int(which)].truncate(size)
      }
    }

    for i, spool in spools {
      size = store.size_of(spool)
      expect store.read(spool, 0, size) == plain[i]
      expect store.read(spool, size / 3, size / 2) == plain[i][size / 3..size / 3 + size / 2]
    }
  }

  added = edits.sum(step => if step is :add(_, data) { data.size } else { 0 })
  expect bytes_written() <= 2 * added
}

test "freed blocks are used again, and the file goes with the last of them" {
  var store = Store(".", 4), lasting = Spool()
  store.add(edit lasting, "abc")
  expect store.file is none

  store.add(edit lasting, "d")
  for _ in 0..10 {
    var passing = Spool()
    store.add(edit passing, "12345678")
    store.discard(passing)
  }

  expect store.file?.size() == 8
  expect io.list_names(".").is_empty()
  store.discard(lasting)
  expect store.file is none

  var later = Spool()
  store.add(edit later, "abc")
  expect store.file is none
}

// Another process's sweep locks a temporary file to see whether it's in use.
test "a spool spills even if a sweep gets to the new file first" {
  var store = Store(".", 4), spool = Spool()
  for _ in 0..each(1, 3) { Disk.lock.answer_next(:failed(:busy)) }
  store.add(edit spool, "abcde")
  expect store.read(spool, 0, 5) == "abcde".bytes
}

test "a folder that is always busy is reported" {
  var store = Store(".", 4), spool = Spool()
  for _ in 0..max_tries { Disk.lock.answer_next(:failed(:busy)) }
  expect store.add(edit spool, "abcde") fails io.Error { reason: :busy, .. }
}

// Adds `undone` bytes and takes them back, 50 times, as a loop of rollbacks to a savepoint does.
fn expect_cheap_retries(limit: BlockBytes, kept: Size, undone: Size) {
  var store = Store(".", limit), spool = Spool()
  store.add(edit spool, "x".repeat(kept))
  for _ in 0..50 {
    store.add(edit spool, "y".repeat(undone))
    store.truncate(edit spool, kept)
  }

  expect bytes_written() <= 2 * (kept + 50 * undone)
  expect Disk.write_at.calls.is_empty() == (kept + undone < limit)
}

test "rollbacks at the edge of a block don't write it again each time" {
  expect_cheap_retries(1000, 999, 1)
}

test "wherever a savepoint lies, at most twice what was added is written" {
  expect_cheap_retries(each(1..=9), each(0..20), each(1..10))
}
