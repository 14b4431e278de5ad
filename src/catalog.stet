// What the database has promised. It's saved whole and atomically, and nothing counts until it's in
// here: log beyond the head isn't committed, even if it reached the disk.
import bytes { Bytes }
import ./frames { Offset }
import ./log
import ./records { Cursor, Position }

pub type Catalog {
  pub readonly segment_bytes: log.SegmentBytes,
  pub readonly head: Cursor = Cursor {},        // the end of the durable log
  pub readonly checkpoint: Cursor = Cursor {},  // where the table was last saved
  pub readonly freed: Offset = 0,               // the log before this may be gone
}
  // The log is kept for recovery, and so for every open transaction.
  claim @freed <= @checkpoint.restart and @checkpoint.is_at_or_before(@head)

pub Catalog is Bytes { is_saved = true }

pub fn Catalog.new(segment_bytes: log.SegmentBytes) -> Catalog { Catalog { segment_bytes } }

// Publishes the log up to `head`.
pub fn Catalog.move_head(edit self, head: Cursor) {
  require @head.is_at_or_before(head)
  claim @head == head

  @head = head
}

// Records that the table has been saved as it is at the head.
pub fn Catalog.checkpoint_head(edit self) {
  claim @checkpoint == @head and @head == old @head
  claim @freed >= old @freed

  @checkpoint = @head
  @free_unneeded()
}

fn Catalog.free_unneeded(edit self) { @freed = @checkpoint.restart }

pub fn Catalog.can_remove_segment(self, number: Size) -> Bool {
  claim result == ((number + 1) * @segment_bytes <= @freed)

  // No byte goes from the start of the oldest open transaction on, or that recovery would read.
  claim if result {
    (number + 1) * @segment_bytes <= min(@head.restart, @checkpoint.restart)
  }

  number < @freed / @segment_bytes
}

// A later table than the checkpoint's has to stay, since the writer may be about to record it.
pub fn Catalog.can_remove_table(self, position: Position) -> Bool {
  position < @checkpoint.position
}
