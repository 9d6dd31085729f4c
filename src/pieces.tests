test "a repeated piece doesn't stand in for a missing one" {
  var pieces = Pieces.new(2)
  pieces.mark(1)
  pieces.mark(1)
  expect not pieces.is_complete()

  pieces.mark(0)
  expect pieces.is_complete()
}

test "only missing pieces are tried again" {
  var pieces = Pieces.new(4)
  expect List.filled_by(4, _ => pieces.next_to_try()) == [0, 1, 2, 3]

  pieces.mark(0)
  pieces.mark(2)
  expect List.filled_by(3, _ => pieces.next_to_try()) == [1, 3, 1]
}
