// What the database has promised. It's saved whole and atomically, and nothing counts until it's in
// here: log beyond the head isn't committed, even if it reached the disk.
import bytes { Bytes }
import ./log
import ./records { Cursor }

pub type Catalog {
  pub readonly segment_bytes: log.SegmentBytes,
  pub readonly head: Cursor = Cursor {},  // the end of the durable log
}

pub Catalog is Bytes { is_saved = true }

pub fn Catalog.new(segment_bytes: log.SegmentBytes) -> Catalog { Catalog { segment_bytes } }

// Publishes the log up to `head`.
pub fn Catalog.move_head(edit self, head: Cursor) {
  require @head.is_at_or_before(head)
  claim @head == head

  @head = head
}
