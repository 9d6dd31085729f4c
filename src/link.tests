expect Link {}.piece_count(1000) == 1
expect Link {}.piece_count(800_000_000) == 80
expect Link {}.piece_count(800_001_000) == 81

expect Link {}.transfer_time(80) == 82
expect Link { loss: 50, max_delay: 3 }.transfer_time(80) == 330
expect Link { loss: 50, min_delay: 30, max_delay: 30 }.transfer_time(80) == 554
expect Link { loss: 50, min_delay: 30, max_delay: 30 }.transfer_time(1) == 64
expect Link { loss: 90, max_delay: 3 }.transfer_time(80) == 8016
expect Link { loss: 99, max_delay: 3 }.transfer_time(80) == 800_028

test "the largest state on the worst link has a transfer time" {
  worst = Link { bytes_per_second: 1000, loss: 99 }
  expect worst.transfer_time(worst.piece_count(1_000_000_000_000_000)) == 10_000_000_000_000_002
}
