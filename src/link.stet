// What the network is like, and how long it takes to move a saved state over it.
import ./units { ByteCount, Length, Seconds }

pub type Percent = Int where 0 <= it <= 100

// Nothing would ever load over a network that loses everything.
pub type LossPercent = Int where 0 <= it <= 99

pub data Link {
  bytes_per_second: ByteCount = 10_000_000,
  loss: LossPercent = 0,
  duplicates: Percent = 0,
  min_delay: Length = 1,
  max_delay: Length = 1,
} where min_delay <= max_delay

// A state travels in pieces, each as large as the link carries in a second.
pub type PieceCount = Int where 1 <= it <= 1_000_000_000_000

pub fn Link.piece_count(self, state_bytes: ByteCount) -> PieceCount {
  claim (result - 1) * @bytes_per_second < state_bytes <= result * @bytes_per_second

  state_bytes.ceil_div(@bytes_per_second)
}

// Whether there's time for all the tries that the pieces should need, at one a second, and then for
// the slowest round trip.
pub spec fn Link.has_time_for(self, pieces: Int, time: Seconds) -> Bool {
  (time - 2 * @max_delay) * (100 - @loss) * (100 - @loss) >= pieces * 10_000
}

// The time to expect for moving this many pieces. Each takes a message there and one back, and is
// tried again until both get through.
pub fn Link.transfer_time(self, pieces: PieceCount) -> Seconds {
  claim result > pieces
  claim @has_time_for(pieces, result)

  // It's not a second more than that, unless losses come together with delays.
  claim if @loss == 0 or @max_delay == 1 { not @has_time_for(pieces, result - 1) }

  delivered = 100 - @loss
  tries = (pieces * 100 * 100).ceil_div(delivered * delivered)

  // Near the end, seconds are wasted on repeating pieces whose answers are still on their way. None
  // is wasted if a round trip takes just its least 2 seconds.
  waste = min(closing_round_trips(@loss), pieces) * (@min_delay + @max_delay - 2)
  tries + max(2 + waste, 2 * @max_delay)
}

// How many round trips to allow for the last few pieces. These were measured, and rounded up.
table closing_round_trips(loss: LossPercent) -> Int {
  0       => 1
  1..=10  => 2
  11..=30 => 3
  31..=60 => 4
  61..=90 => 7
  else    => 13
}
