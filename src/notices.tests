fn Backlog.write_all(edit self) -> Text {
  var text = ""
  while @take_next() is some(piece) {
    expect piece.size < piece_bytes or not piece.has('\n')
    text.add("{piece}\n")
    @mark_written()
  }

  text
}

test "every notice is written once and in order, in pieces that a pipe takes whole" (
  sizes: List<u16>,
) {
  notices = sizes.map(size => "{size}".pad_end(Int(size) % 5000) + "\n".repeat(Int(size) % 3))
  var backlog = Backlog.new()
  for notice in notices { backlog.add(notice) }
  expect backlog.write_all() == notices.map(notice => "{notice}\n").join("")
  expect backlog.is_cleared()
}

test "a running estimate is skipped only while the last one is waiting" {
  var backlog = Backlog.new()
  backlog.add("gap 1")
  backlog.add_estimate("first")
  backlog.add_estimate("second")
  backlog.add("gap 2")
  expect backlog.write_all() == "gap 1\nfirst\ngap 2\n"

  backlog.add_estimate("third")
  expect backlog.write_all() == "third\n"
}
