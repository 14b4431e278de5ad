import system { FakeDisk }

with Fs, Disk, FileInfo, FileControl = FakeDisk.new()

test "a table reads back" (table: Rows) {
  save(".", 7, table)
  expect load(".", 7) == table
}

test "a file that is cut short anywhere, or is another position's, is refused" {
  save(".", 7, Map.of_pairs([("a", "1"), ("b", "2")]))
  saved = io.read("table-000000000007")
  io.save("table-000000000008", saved)
  expect load(".", 8) fails Damaged { .. }
  for kept in 0..saved.size {
    io.save("table-000000000007", saved[..kept])
    expect load(".", 7) fails Damaged { .. }
  }
}
