// The spells in which one desktop fell out of touch, and the outages that are expected from them.
import ./units { Seconds, day, hour }

pub type Silences {
  pub readonly dates: List<Seconds> = [],  // Each is that of the last report before a silence.
  outages: List<Seconds> = [],             // When each that was ever expected is or was due.
}
  claim are_in_order(@dates) and are_in_order(@outages)
  claim every time: Seconds { @outages.has(time) == is_outage_expected(@dates, time) }

// Whether a silence came just 24 hours before this time, and 23 to 25 hours after another.
pub spec fn is_outage_expected(dates: [Seconds], time: Seconds) -> Bool {
  any date in dates {
    time == date + 86_400 and any other in dates { 82_800 <= date - other <= 90_000 }
  }
}

// Whether this is the first outage that's expected after `now`, or is none if there's none.
pub spec fn is_next_outage(dates: [Seconds], now: Seconds, outage: Seconds?) -> Bool {
  opaque
  (if outage is some(next) { next > now and is_outage_expected(dates, next) })
    and every time: Seconds {
      if time > now and is_outage_expected(dates, time) { outage is some(next) and next <= time }
    }
}

spec fn are_in_order(times: [Seconds]) -> Bool {
  every later in 0..times.size {
    every earlier in 0..later { times[earlier] < times[later] }
  }
}

pub fn Silences.new() -> Silences { Silences {} }

pub fn Silences.learn(edit self, date: Seconds) {
  require if @dates.last() is some(last) { last < date }
  claim @dates == old @dates + [date]

  first = @dates.partition_point(earlier => earlier < date - 25 * hour)
  if @dates.get(first) is some(earlier) and earlier <= date - 23 * hour {
    @outages.push(date + day)
  }

  @dates.push(date)
}

// An outage is no longer expected in the second that it's due.
pub fn Silences.next_outage(self, now: Seconds) -> Seconds? {
  claim is_next_outage(@dates, now, result)

  @outages.get(@outages.partition_point(outage => outage <= now))
}
