// What the network is like, and how long it takes to move a saved state over it.
import ./units { ByteCount, Length, Seconds }

pub type Percent = Int where 0 <= it <= 100

// Nothing would ever load over a network that loses everything.
pub type LossPercent = Int where 0 <= it <= 99

pub data Link {
  bytes_per_second: ByteCount = 10_000_000,
  loss: LossPercent = 0,
  duplicates: Percent = 0,
  min_delay: Length = 1,
  max_delay: Length = 1,
} where min_delay <= max_delay

// A state travels in pieces, each as large as the link carries in a second.
pub type PieceCount = Int where 1 <= it <= 1_000_000_000_000

pub fn Link.piece_count(self, state_bytes: ByteCount) -> PieceCount {
  claim (result - 1) * @bytes_per_second < state_bytes <= result * @bytes_per_second

  state_bytes.ceil_div(@bytes_per_second)
}

// The time to expect for moving this many pieces. Each takes a message there and one back, and is
// tried again until both get through.
pub fn Link.transfer_time(self, pieces: PieceCount) -> Seconds {
  claim result > pieces

  delivered = 100 - @loss
  (pieces * 100 * 100).ceil_div(delivered * delivered) + 2 * @max_delay
}
