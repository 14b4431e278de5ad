// What the shared log holds. The records of different transactions are mixed in it, in the order
// that their steps ran.
import bytes { Bytes }
import ./frames { Offset }

// Commits that change something are numbered from 1, with no gaps. 0 is the empty table.
pub type Position = Size

// A transaction is known by the offset of its `begin` record.
pub type TransactionId = Offset

// None stands for a row that doesn't exist.
pub data Change { key: Text, before: Text?, after: Text? }

pub Change is Bytes { is_saved = true }

// A savepoint's `depth` is how many of the transaction's savepoints lie beneath it.
pub type Record =
  | begin(session: Text)
  | change(id: TransactionId, change: Change)
  | savepoint(id: TransactionId, depth: Size)
  | rollback_to(id: TransactionId, depth: Size)
  | commit(id: TransactionId, position: Position, oldest_open: TransactionId?)
  | abort(id: TransactionId)
  | abort_all  // The last writer died with transactions open.

pub Record is Bytes { is_saved = true }

// A place between two records, from which decoding can resume. Its `restart` may leave out an open
// transaction that's known to be rolled back later.
pub data Cursor {
  position: Position = 0,  // the last commit before it
  offset: Offset = 0,
  restart: Offset = 0,  // where the oldest transaction that's open here began, or else `offset`
} where restart <= offset

pub Cursor is Bytes { is_saved = true }

pub fn Cursor.at(position: Position, offset: Offset, oldest_open: TransactionId?) -> Cursor {
  Cursor { position, offset, restart: oldest_open else offset }
}

// Where the oldest transaction that's open here began, or none if none is.
pub fn Cursor.open_since(self) -> Offset? {
  if @restart < @offset { @restart } else { none }
}

// The same place, for a reader who needs no transaction that began before `start`.
pub fn Cursor.not_before(self, start: Offset) -> Cursor {
  Cursor { ..self, restart: max(@restart, start) }
}

pub fn Cursor.is_at_or_before(self, other: Cursor) -> Bool {
  @position <= other.position and @offset <= other.offset and @restart <= other.restart
}
