const checkpoint = Checkpoint { job: 0, progress: 100, attempt: 1 }

fn piece(index: Size) -> Piece { Piece { checkpoint, index, count: 2 } }

fn answers(edit shelf: Shelf, message: Message) -> List<Message> {
  var output = Output {}
  _ = serve_shelf(edit shelf, Letter { from: :desktop(0), to: :desktop(1), message }, edit output)
  expect output.letters.all(letter => letter.from == :desktop(1) and letter.to == :desktop(0))
  output.letters.map(letter => letter.message)
}

test "a piece is confirmed each time, in case the first answer was lost" {
  var shelf = Shelf.new([])
  for index in [0, 0, 1, 1] {
    expect answers(edit shelf, :store(piece(index))) == [:stored(piece(index))]
  }
}

test "only a complete checkpoint can be fetched" {
  var shelf = Shelf.new([])
  _ = answers(edit shelf, :store(piece(0)))
  expect answers(edit shelf, :fetch(piece(0))).is_empty()

  _ = answers(edit shelf, :store(piece(1)))
  expect answers(edit shelf, :fetch(piece(0))) == [:fetched(piece(0))]

  _ = answers(edit shelf, :superseded(Checkpoint { ..checkpoint, progress: 101 }))
  expect answers(edit shelf, :fetch(piece(0))).is_empty()
}
