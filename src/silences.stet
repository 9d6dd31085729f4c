// The spells in which one desktop fell out of touch, and the outages that are expected from them.
import ./units { Seconds, day, hour }

pub type Silences {
  pub readonly dates: List<Seconds> = [],  // Each is that of the last report before a silence.
  outages: List<Seconds> = [],             // When each that was ever expected is or was due.
}

pub fn Silences.new() -> Silences { Silences {} }

pub fn Silences.learn(edit self, date: Seconds) {
  require if @dates.last() is some(last) { last < date }

  first = @dates.partition_point(earlier => earlier < date - 25 * hour)
  if @dates.get(first) is some(earlier) and earlier <= date - 23 * hour {
    @outages.push(date + day)
  }

  @dates.push(date)
}

// An outage is no longer expected in the second that it's due.
pub fn Silences.next_outage(self, now: Seconds) -> Seconds? {
  @outages.get(@outages.partition_point(outage => outage <= now))
}
