import system { FakeDisk }

with Fs, Disk, FileInfo, FileControl = FakeDisk.new()

type BlockSize = Int where 1 <= it <= 40
type Which = left | right
type Edit = add(Which, Change) | mark(Which) | cut_to(Which, u8) | discard(Which)

data Plain { changes: List<Change> = [], marks: List<(Mark, Size)> = [] }

fn contents(list: ChangeList, store: spill.Store) -> List<Change> {
  var reader = list.reader(), found = List<Change>()
  while list.next(store, edit reader) is some(change) { found.push(change) }
  found
}

// The decoder's proof takes this for granted.
test "lists that share a file read back as plain ones do" (block: BlockSize, edits: List<Edit>) {
  var store = spill.Store(".", block)
  var lists = List.filled_by(2, _ => ChangeList()), plain = List.filled(2, Plain {})
  for step in edits {
    match step {
      :add(which, change) => {
        lists[Int(which)].add(edit store, change)
        plain[Int(which)].changes.push(change)
      }
      :mark(which) => {
        edit model = plain[Int(which)]
        model.marks.push((lists[Int(which)].mark(), model.changes.size))
      }
      :cut_to(which, luck) => {
        edit model = plain[Int(which)]
        if model.marks.is_empty() { continue }
        model.marks.truncate(Int(luck) % model.marks.size + 1)
        (mark, count) = model.marks[model.marks.size - 1]
        lists[Int(which)].cut_to(edit store, mark)
        model.changes.truncate(count)
      }
      :discard(which) => {
        replace(edit lists[Int(which)], ChangeList()).discard(edit store)
        plain[Int(which)] = Plain {}
      }
    }

    for i, list in lists { expect contents(list, store) == plain[i].changes }
  }
}
