// What the network is like, and how long it takes to move a saved state over it.
import ./units { ByteCount, Length, Seconds }

pub type Percent = Int where 0 <= it <= 100

// Nothing would ever load over a network that loses everything.
pub type LossPercent = Int where 0 <= it <= 99

pub data Link {
  bytes_per_second: ByteCount = 10_000_000,
  loss: LossPercent = 0,
  duplicates: Percent = 0,
  min_delay: Length = 1,
  max_delay: Length = 1,
} where min_delay <= max_delay

// A state travels in pieces, each as large as the link carries in a second.
pub type PieceCount = Int where 1 <= it <= 1_000_000_000_000

pub fn Link.piece_count(self, state_bytes: ByteCount) -> PieceCount {
  claim (result - 1) * @bytes_per_second < state_bytes <= result * @bytes_per_second

  state_bytes.ceil_div(@bytes_per_second)
}

// Whether this is just enough time for the pieces, at one try a second and then the last round
// trip.
pub spec fn Link.is_time_for(self, pieces: Int, time: Seconds) -> Bool {
  tries = time - 2 * @max_delay
  successes_in_10_000 = (100 - @loss) * (100 - @loss)
  (tries - 1) * successes_in_10_000 < pieces * 10_000 <= tries * successes_in_10_000
}

// The time to expect for moving this many pieces. Each takes a message there and one back, and is
// tried again until both get through.
pub fn Link.transfer_time(self, pieces: PieceCount) -> Seconds {
  claim result > pieces
  claim @is_time_for(pieces, result)

  delivered = 100 - @loss
  (pieces * 100 * 100).ceil_div(delivered * delivered) + 2 * @max_delay
}
