import system { FakeDisk }

with Fs, Disk, FileInfo, FileControl = FakeDisk.new()

type SmallSize = Int where 8 <= it <= 100

fn segments_of(size: SegmentBytes) -> Segments {
  io.make_folders("db")
  Segments { folder: "db", size }
}

// Returns the log's new end.
fn append(segments: Segments, end: Offset, added: [Record]) -> Offset {
  var writer = Writer.open(segments, end)
  for record in added { writer.add(record) }
  writer.sync()
  writer.end()
}

fn records_in(segments: Segments, start: Offset, end: Offset) -> List<Record> {
  var reader = Reader(segments, start, end), found = List<Record>()
  while reader.next() is some(entry) { found.push(entry.record) }
  found
}

test "records read back across segments, writers and a power cut" (
  size: SmallSize,
  first: List<Record>,
  second: List<Record>,
) {
  segments = segments_of(size)
  middle = append(segments, 0, first)
  end = append(segments, middle, second)
  Disk.restart(0)
  expect records_in(segments, 0, end) == first + second
  expect records_in(segments, middle, end) == second
}

test "a new writer drops what lies beyond the end that it's given" {
  segments = segments_of(32)
  kept = append(segments, 0, [:begin("kept")])
  _ = append(segments, kept, [:begin("lost".repeat(50))])
  end = append(segments, kept, [:abort(0)])
  expect records_in(segments, 0, end) == [:begin("kept"), :abort(0)]
  expect io.list_names("db") == ["log-000000000000"]
  expect io.read("db/log-000000000000").size == end
}

test "a segment that is cut short is neither read nor continued" {
  segments = segments_of(100)
  end = append(segments, 0, [:begin("ann")])
  io.open_to_write("db/log-000000000000").resize(end - 1)
  expect records_in(segments, 0, end) fails Damaged { .. }
  expect append(segments, end, [:abort(0)]) fails Damaged { .. }
}

test segment_number {
  "log-000000000012"     => 12
  "log-12"               => none
  "log-000000000012.bak" => none
  "catalog"              => none
}
