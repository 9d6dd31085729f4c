// One desktop's idle stretches, and what the matchmaker expects from them.
import ./units { Seconds, day, hour }

// Older stretches are forgotten, so that a change of habits shows within a few weeks.
const max_remembered = 100

// The owner left at `start`, and came back `length` later.
pub data Stretch { start: Seconds, length: Seconds }

pub type History { pub readonly stretches: List<Stretch> = [] }

pub fn History.new() -> History { History {} }

// A desktop reports its stretches again and again, so a repeat is ignored.
pub fn History.learn(edit self, stretch: Stretch) {
  // A new stretch is remembered as it was reported, and only the oldest makes room for it.
  claim if (old @stretches).last() is some(last) and stretch.start <= last.start {
    @stretches == old @stretches
  } else {
    @stretches == (old @stretches)[if old @stretches.size == 100 { 1 } else { 0 }..] + [stretch]
  }

  if @stretches.last() is some(last) and stretch.start <= last.start { return }

  if @stretches.size == max_remembered { @stretches.remove(0) }
  @stretches.push(stretch)
}

// Whether it's right to expect an owner who left at `start` back at `until`. Outages don't count.
pub spec fn is_expected_return(
  past: [Stretch],
  start: Seconds,
  now: Seconds,
  until: Seconds,
) -> Bool {
  opaque
  longer = past.filter(stretch => stretch.length > now - start)
  alike = longer.filter(stretch => is_within_an_hour(stretch.start, start))
  if alike.size > 0 { return is_median(until - start, alike) }
  if longer.size > 0 { return is_median(until - start, longer) }
  until - now == now - start
}

// This compares times of day, so a minute to midnight is near a minute past, on any day.
spec fn is_within_an_hour(a: Seconds, b: Seconds) -> Bool {
  (a - b + 3600).floor_mod(86_400) <= 7200
}

// Fewer than half of the stretches were shorter than this, and no more than half were longer.
spec fn is_median(length: Seconds, stretches: [Stretch]) -> Bool {
  2 * stretches.count(stretch => stretch.length < length) < stretches.size
    and 2 * stretches.count(stretch => stretch.length > length) <= stretches.size
}

// Returns how much longer an owner who left at `start` can be expected to stay away.
//
// Only stretches that lasted longer than this one has so far say anything about it. The best
// guides are those that began at about the same time of day, which tells lunch from the night.
pub fn History.expected_remaining(self, start: Seconds, now: Seconds) -> Seconds {
  claim is_expected_return(@stretches, start, now, now + result)

  // It never hopes for a stretch that this desktop hasn't had, beyond as long again.
  claim result == now - start
    or (result > 0 and any stretch in @stretches { stretch.length == now - start + result })

  elapsed = now - start
  longer = @stretches.filter(stretch => stretch.length > elapsed)
  alike = longer.filter(stretch => is_near_in_the_day(stretch.start, start))
  prove longer == @stretches.filter(stretch => stretch.length > now - start)
  prove alike == longer.filter(stretch => is_within_an_hour(stretch.start, start))
  typical = median_length(alike) else median_length(longer) else (2 * elapsed)
  typical - elapsed
}

pub fn History.typical_length(self) -> Seconds? { median_length(@stretches) }

fn is_near_in_the_day(a: Seconds, b: Seconds) -> Bool {
  claim result == is_within_an_hour(a, b)

  apart = (a - b).floor_mod(day)
  min(apart, day - apart) <= hour
}

// Of two middle lengths this takes the shorter, since hoping for too much loses work.
fn median_length(stretches: [Stretch]) -> Seconds? {
  claim (result is none) == stretches.is_empty()
  claim if result is some(length) { is_median(length, stretches) }
  claim if result is some(length) {
    any stretch in stretches { stretch.length == length }
  }

  if stretches.is_empty() { return none }

  var lengths = stretches.map(stretch => stretch.length)
  lengths.sort()
  middle = (lengths.size - 1) / 2
  proof counts_around(lengths, middle)
  lengths[middle]
}

// In a sorted list, what's less than an item comes before it, and what's greater comes after.
proof fn counts_around(sorted: [Int], at: Int) {
  require 0 <= at < sorted.size
  require every later in 0..sorted.size {
    every earlier in 0..later { sorted[earlier] <= sorted[later] }
  }

  claim sorted.count(length => length < sorted[at]) <= at
  claim sorted.count(length => length > sorted[at]) < sorted.size - at
}
