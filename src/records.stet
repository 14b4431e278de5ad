// What the shared log holds. The records of different transactions are mixed in it, in the order
// that their steps ran.
import bytes { Bytes }
import ./frames { Offset }

// Commits that change something are numbered from 1, with no gaps. 0 is the empty table.
pub type Position = Size

// A transaction is known by the offset of its `begin` record.
pub type TransactionId = Offset

// None stands for a row that doesn't exist.
pub data Change { key: Text, before: Text?, after: Text? }

pub Change is Bytes { is_saved = true }

// A savepoint's `depth` is how many of the transaction's savepoints lie beneath it.
pub type Record =
  | begin(session: Text)
  | change(id: TransactionId, change: Change)
  | savepoint(id: TransactionId, depth: Size)
  | rollback_to(id: TransactionId, depth: Size)
  | commit(id: TransactionId, position: Position, oldest_open: TransactionId?)
  | abort(id: TransactionId)

pub Record is Bytes { is_saved = true }
