// What the matchmaker has learned about one desktop's idle stretches.
import ./units { Seconds, day, hour }

// Older stretches are forgotten, so that a change of habits shows within a few weeks.
const max_remembered = 100

// The owner left at `start`, and came back `length` later.
pub data Stretch { start: Seconds, length: Seconds }

pub type History { stretches: List<Stretch> = [] }

pub fn History.new() -> History { History {} }

// A desktop reports its last stretch again and again, so a repeat is ignored.
pub fn History.learn(edit self, stretch: Stretch) {
  if @stretches.last() is some(last) and stretch.start <= last.start { return }

  if @stretches.size == max_remembered { @stretches.remove(0) }
  @stretches.push(stretch)
}

// Returns how much longer a desktop that's been idle since `start` can be expected to stay so.
//
// Only stretches that lasted longer than this one has so far say anything about it. The best
// guides are those that began at about the same time of day, which tells lunch from the night.
pub fn History.expected_remaining(self, start: Seconds, now: Seconds) -> Seconds {
  elapsed = now - start
  longer = @stretches.filter(stretch => stretch.length > elapsed)
  alike = longer.filter(stretch => is_near_in_the_day(stretch.start, start))
  typical = median_length(alike) else median_length(longer) else (2 * elapsed)
  typical - elapsed
}

pub fn History.typical_length(self) -> Seconds? { median_length(@stretches) }

fn is_near_in_the_day(a: Seconds, b: Seconds) -> Bool {
  apart = (a - b).floor_mod(day)
  min(apart, day - apart) <= hour
}

// Of two middle lengths this takes the shorter, since hoping for too much loses work.
fn median_length(stretches: [Stretch]) -> Seconds? {
  if stretches.is_empty() { return none }

  var lengths = stretches.map(stretch => stretch.length)
  lengths.sort()
  lengths[(lengths.size - 1) / 2]
}
