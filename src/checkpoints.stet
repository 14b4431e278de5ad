// Copies of the table, one file for each position that was saved. A file never changes.
import bytes { Bytes }
import io
import ./frames { Damaged, Offset }
import ./records { Position }
import ./rows { Rows }
import ./selections { Selection }

// The last piece shows that the file is whole.
type Piece = row(key: Text, value: Text) | end(position: Position)

Piece is Bytes { is_saved = true }

pub fn file_name(position: Position) -> Text { "table-{position.zero_pad(12)}" }

pub fn position_of(name: Str) -> Position? {
  claim every position: Position { (result == position) == (file_name(position) == name) }

  position = try Size.of(try (try name.strip_prefix("table-")).parse_digits(10))
  if file_name(position) == name { position } else { none }
}

// The size of that checkpoint's file.
pub fn size(folder: Path, position: Position) -> Size {
  if position == 0 { 0 } else { io.open("{folder}/{file_name(position)}").size() }
}

pub fn save(folder: Path, position: Position, table: Rows) {
  require position > 0

  io.save_with("{folder}/{file_name(position)}", write => {
    var at: Offset = 0
    for key, value in table { write(frame_of(:row(key, value), edit at)) }
    write(frame_of(:end(position), edit at))
  })
}

fn frame_of(piece: Piece, edit at: Offset) -> List<u8> {
  var frame = List<u8>()
  frames.put(edit frame, at, bytes.encode(piece))
  at += frame.size
  frame
}

// Keeps only the wanted rows in memory.
pub fn load(folder: Path, position: Position, wanted: Selection = Selection.all()) -> Rows {
  claim if succeeds {
    every key, _ in result { wanted.has(key) }
  }

  var table = Rows()
  if position == 0 { return table }  // The empty table has no file.

  name = file_name(position)
  file = io.open("{folder}/{name}")
  var reader = frames.Reader(name, 0, file.size())
  while reader.next((at, count) => file.read_exact(at, count) else fail incomplete(name))
      is some(payload) {
    match bytes.try_decode<Piece>(payload) {
      some(:row(key, value)) => if wanted.has(key) { table[key] = value }
      some(:end(saved)) if saved == position => return table
      else => break
    }
  }

  fail incomplete(name)
}

fn incomplete(name: Str) -> Damaged {
  Damaged { problem: "{name} isn't that table, or not all of it" }
}
