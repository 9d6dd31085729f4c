const older = Checkpoint { job: 0, progress: 100, attempt: 1 }
const newer = Checkpoint { job: 0, progress: 200, attempt: 1 }

test "a checkpoint is complete once, when its last piece arrives" {
  var shelf = Shelf.new([older])
  expect not shelf.store(newer, 2, 3)
  expect not shelf.store(newer, 0, 3)
  expect not shelf.store(newer, 2, 3)
  expect shelf.complete == [older]

  expect shelf.store(newer, 1, 3)
  expect not shelf.store(newer, 1, 3)
  expect shelf.complete == [older, newer] and shelf.partial.is_empty()
}

test "pieces of different checkpoints don't add up" {
  var shelf = Shelf.new([])
  expect not shelf.store(older, 0, 2)
  expect not shelf.store(newer, 1, 2)
  expect not shelf.store(Checkpoint { ..older, attempt: 2 }, 1, 2)
}

test "discarding removes only the same job's older checkpoints, whole or not" {
  other_job = Checkpoint.original(1)
  newest = Checkpoint { ..newer, progress: 300 }
  var shelf = Shelf.new([older, other_job, newer])
  _ = shelf.store(Checkpoint { ..older, progress: 150 }, 0, 2)
  _ = shelf.store(newest, 0, 2)

  shelf.discard_older_than(newer)
  expect shelf.complete == [other_job, newer]
  expect shelf.partial.keys() == [newest]
}

test "saves that evictions cut short don't pile up" {
  other_job = Checkpoint { job: 1, progress: 5, attempt: 1 }
  var shelf = Shelf.new([older])
  _ = shelf.store(other_job, 0, 2)
  for attempt in 2..=50 { _ = shelf.store(Checkpoint { ..newer, attempt }, 0, 2) }
  expect shelf.partial.keys() == [other_job, Checkpoint { ..newer, attempt: 50 }]
  expect shelf.complete == [older]

  // A straggler from an earlier attempt doesn't disturb the save in progress.
  _ = shelf.store(Checkpoint { ..newer, attempt: 49 }, 1, 2)
  expect shelf.store(Checkpoint { ..newer, attempt: 50 }, 1, 2)
}
