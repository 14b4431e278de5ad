// Byte strings that overflow to disk. Each keeps less than a limit in memory, and the rest goes in
// blocks to a temporary file that all share. It has no name, so a kill leaves no data behind.
import file_changes
import io
import ./frames { Damaged }

const max_tries = 100

pub type BlockBytes = Int where it >= 1

// Its bytes are those of its blocks, in order, and then its tail. It can't be copied, since two
// copies would free the same blocks.
pub unique type Spool { blocks: List<Size> = [], tail: List<u8> = [] }

pub fn Spool.new() -> Spool { Spool {} }

pub type Store {
  folder: Path,
  limit: BlockBytes,
  block_bytes: BlockBytes,
  file: io.File? = none,  // open only while a block is in use
  block_count: Size = 0,
  free_blocks: List<Size> = [],
}
  claim every method { @limit == old @limit }

// A block is half the limit, so one that a rollback has read back isn't spilled again at once.
pub fn Store.new(take folder: Path, limit: BlockBytes) -> Store {
  Store { folder, limit, block_bytes: limit.ceil_div(2) }
}

pub fn Store.size_of(self, spool: Spool) -> Size { @spilled_size(spool) + spool.tail.size }

fn Store.spilled_size(self, spool: Spool) -> Size { spool.blocks.size * @block_bytes }

pub fn Store.add(edit self, edit spool: Spool, data: [u8]) {
  // However large a spool grows, less than the limit stays in memory.
  claim if succeeds { spool.tail.size < @limit }

  spool.tail.extend(data)
  var spilled = 0
  while spool.tail.size - spilled >= @limit {
    spool.blocks.push(@write_block(spool.tail[spilled..spilled + @block_bytes]))
    spilled += @block_bytes
  }

  // A new list gives back the room that a long value took.
  if spilled > 0 { spool.tail = copy spool.tail[spilled..] }
}

fn Store.write_block(edit self, data: [u8]) -> Size {
  if @file is none { @file = create_file(@folder) }
  block = @free_blocks.pop() else @block_count
  @block_count = max(@block_count, block + 1)
  file = @file else panic("the file was just opened")
  file.write_at(block * @block_bytes, data)
  block
}

// A new file has a name for a moment, in which another process's sweep may take it for a leftover.
fn create_file(folder: Path) -> io.File {
  for _ in 1..max_tries {
    return file_changes.create_unnamed(folder) catch io.Error { reason: :busy, .. } { continue }
  }

  file_changes.create_unnamed(folder)
}

pub fn Store.read(self, spool: Spool, start: Size, size: Size) -> List<u8> {
  require start + size <= @size_of(spool)

  var found = List<u8>()
  while found.size < size {
    at = start + found.size
    within = at % @block_bytes
    wanted = min(size - found.size, @block_bytes - within)
    if spool.blocks.get(at / @block_bytes) is some(block) {
      file = @file else panic("the file is open while a spool has a block")
      found.append(file.read_exact(block * @block_bytes + within, wanted)
        else fail Damaged { problem: "the spill file is cut short" })
    } else {
      in_tail = at - @spilled_size(spool)
      found.extend(spool.tail[in_tail..in_tail + wanted])
    }
  }

  found
}

// Keeps a spool's first `size` bytes.
pub fn Store.truncate(edit self, edit spool: Spool, size: Size) {
  require size <= @size_of(spool)

  if size >= @spilled_size(spool) { return spool.tail.truncate(size - @spilled_size(spool)) }

  whole_blocks = size / @block_bytes
  spool.tail = @read(spool, whole_blocks * @block_bytes, size % @block_bytes)
  @free_blocks.append(spool.blocks.split_off(whole_blocks))
  if @free_blocks.size == @block_count { self = Store(@folder, @limit) }
}

pub fn Store.discard(edit self, take spool: Spool) { @truncate(edit spool, 0) }
