// A simulated network that loses, repeats, delays and reorders letters.
import random
import ./link { Link, Percent }
import ./office { Schedule }
import ./protocol { Address, Letter }
import ./units { Seconds }

pub data Traffic { sent: Int = 0, lost: Int = 0, repeated: Int = 0 }

pub type Network {
  link: Link,
  unplugged: List<Schedule>,  // One for each desktop.
  rng: random.Rng,
  arrivals: Map<Seconds, List<Letter>> = Map(),
  pub readonly traffic: Traffic = Traffic {},
  pub readonly posted: ProofOnly<List<Letter>> = proof_only([]),  // Every letter ever sent.
}
  // Whatever else it does, it makes up no letter and alters none.
  claim every _, letters in @arrivals {
    every letter in letters { @posted.has(letter) }
  }

pub fn Network.new(link: Link, take unplugged: List<Schedule>, seed: Int) -> Network {
  Network { link, unplugged, rng: random.new(seed) }
}

pub fn Network.send(edit self, now: Seconds, take letter: Letter) {
  claim @posted == old @posted + [old letter]

  @posted = proof_only(@posted + [letter])

  // A desktop that loads from its own shelf doesn't need the network.
  if letter.from == letter.to { return @arrivals.get_or_insert(now + 1, []).push(letter) }

  @traffic.sent += 1
  arrival = now + @delay()
  if @happens(@link.loss) or @is_unplugged(letter.from, now) or @is_unplugged(letter.to, arrival) {
    @traffic.lost += 1
    return
  }

  if @happens(@link.duplicates) {
    echo = now + @delay()
    if not @is_unplugged(letter.to, echo) {
      @traffic.repeated += 1
      @arrivals.get_or_insert(echo, []).push(letter)
    }
  }

  @arrivals.get_or_insert(arrival, []).push(letter)
}

// This has to be called for every second.
pub fn Network.take_arrivals(edit self, now: Seconds) -> List<Letter> {
  claim every letter in result { @posted.has(letter) }

  @arrivals.swap_remove(now) else []
}

fn Network.delay(edit self) -> Seconds { @rng.between(@link.min_delay, @link.max_delay) }

fn Network.happens(edit self, chance: Percent) -> Bool { @rng.below(100) < chance }

fn Network.is_unplugged(self, node: Address, time: Seconds) -> Bool {
  node is :desktop(id) and @unplugged[id].covers(time)
}
