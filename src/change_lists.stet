// Lists of changes that overflow to disk, as frames in a spool.
import bytes
import ./frames
import ./records { Change }
import ./spill

// `items` is what it should hold. That it does is only tested, and is the condition `reads_back`.
pub unique type ChangeList {
  spool: spill.Spool,
  size: Size = 0,  // in bytes
  pub readonly items: ProofOnly<List<Change>> = proof_only([]),
  sizes: ProofOnly<List<Size>> = proof_only([0]),  // with none of the items, with one, and so on
}
  claim @sizes.size == @items.size + 1 and @sizes[@items.size] == @size
  claim every count, size in @sizes { count <= size }

// A place between two changes.
pub type Mark { size: Size, pub readonly count: ProofOnly<Int> }

pub fn ChangeList.new() -> ChangeList { ChangeList { spool: spill.Spool() } }

pub fn ChangeList.add(edit self, edit store: spill.Store, change: Change) {
  claim if succeeds { @items == old @items + [change] }
  claim every mark: Mark {
    if (old self).has_mark(mark) { @has_mark(mark) }
  }

  var frame = List<u8>()
  frames.put(edit frame, @size, bytes.encode(change))
  store.add(edit @spool, frame)
  @size += frame.size
  @items = proof_only(@items + [change])
  @sizes = proof_only(@sizes + [@size])
}

pub fn ChangeList.mark(self) -> Mark {
  claim result.count == @items.size and @has_mark(result)

  Mark { size: @size, count: proof_only(@items.size) }
}

pub spec fn ChangeList.has_mark(self, mark: Mark) -> Bool {
  0 <= mark.count <= @items.size and @sizes.get(mark.count) == mark.size
}

pub fn ChangeList.cut_to(edit self, edit store: spill.Store, mark: Mark) {
  proved require @has_mark(mark)
  claim if succeeds { @items == (old @items)[..mark.count] }
  claim every other: Mark {
    if (old self).has_mark(other) and other.count <= mark.count { @has_mark(other) }
  }

  store.truncate(edit @spool, mark.size)
  @size = mark.size
  @items = proof_only(@items[..mark.count])
  @sizes = proof_only(@sizes[..mark.count + 1])
}

pub fn ChangeList.discard(take self, edit store: spill.Store) { store.discard(take @spool) }

pub spec data Tally { calls: Int = 0 }

pub type Reader {
  frames: frames.Reader,
  pub readonly tally: ProofOnly<Tally> = proof_only(Tally {}),
}

pub fn ChangeList.reader(self) -> Reader {
  Reader { frames: frames.Reader("the spill file", 0, @size) }
}

pub fn ChangeList.next(self, store: spill.Store, edit reader: Reader) -> Change? {
  claim reader.tally.calls == old reader.tally.calls + 1

  reader.tally = proof_only(Tally { calls: reader.tally.calls + 1 })
  payload = try reader.frames.next((at, size) => store.read(@spool, at, size))
  bytes.try_decode<Change>(payload) else panic("a gathered change reads back")
}

// Whether each list that was read has given its items in order, and then none.
pub spec fn reads_back() -> Bool {
  every ChangeList.next(list, _, reader) returned found {
    found == list.items.get(reader.tally.calls - 1)
  }
}
