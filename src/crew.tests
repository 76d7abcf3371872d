import ./exploring { Omission }

test "a job that's left behind or called off found nothing, and the others' findings are kept" {
  var board = Board.new()
  board.post(List.filled_by(3, effort => Job.sweep([], effort, 1)))
  expect board.take_next()?.0 == 0 and board.take_next()?.0 == 1

  found = Findings { omissions: [Omission { path: [], obstacle: :vanished }] }
  board.hand_in(1, found)
  board.call_off()
  expect board.take_next() is none and not board.is_done()

  nothing = Findings { is_interrupted: true }
  expect board.collect() == [nothing, found, nothing]

  board.hand_in(0, found)
  expect board.is_done() and board.collect().is_empty()
}
