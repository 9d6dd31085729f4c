import ./units { minute }

fn history_of(stretches: [(Seconds, Seconds)]) -> History {
  var history = History.new()
  for (start, length) in stretches { history.learn(Stretch { start, length }) }
  history
}

// A coffee break, lunch and the night, on each of three days.
fn office_habits() -> History {
  var stretches = List<(Seconds, Seconds)>()
  for midnight in [0, day, 2 * day] {
    stretches.push((midnight + 10 * hour, 10 * minute))
    stretches.push((midnight + 12 * hour, hour))
    stretches.push((midnight + 17 * hour, 16 * hour))
  }

  history_of(stretches)
}

fn expected_on_day_4(left_at: Seconds, elapsed: Seconds) -> Seconds {
  office_habits().expected_remaining(3 * day + left_at, 3 * day + left_at + elapsed)
}

test "the time of day tells a coffee break from lunch and from the night" {
  expect expected_on_day_4(10 * hour + 20 * minute, 0) == 10 * minute
  expect expected_on_day_4(12 * hour, 15 * minute) == 45 * minute
  expect expected_on_day_4(18 * hour, 0) == 16 * hour
}

test "at an unusual time, every stretch is a guide" {
  expect expected_on_day_4(15 * hour, 0) == hour
}

test "a break that overruns is judged by the longer stretches" {
  expect expected_on_day_4(10 * hour, 10 * minute) == 50 * minute
  expect expected_on_day_4(10 * hour, 2 * hour) == 14 * hour
}

test "with nothing to go by, a stretch is expected to last as long again" {
  expect History.new().expected_remaining(100, 400) == 300
  expect expected_on_day_4(17 * hour, 20 * hour) == 20 * hour
}

test "times on either side of midnight are near each other" {
  history = history_of([(6 * hour, 100), (12 * hour, 100), (day - minute, 5000)])
  expect history.expected_remaining(2 * day + minute, 2 * day + minute) == 5000
}

test "a repeated or late report is learned only once" {
  expect history_of([(0, 10), (50, 900), (50, 900), (0, 10), (50, 900)]).stretches.size == 2
}

test "old habits are forgotten" {
  var history = History.new()
  expect history.typical_length() is none

  for n in 0..500 {
    history.learn(Stretch { start: n * day, length: if n < 440 { 60 } else { 900 } })
  }

  expect history.typical_length() == 900
}

test "no more is expected than the longest stretch, or than as long again" (
  stretches: List<(u16, u16)>,
  start: u16,
  elapsed: u16,
) {
  history = history_of(stretches.map(((began, length)) => (Int(began), Int(length))))
  expected = history.expected_remaining(start, Int(start) + elapsed)
  expect expected >= 0
  expect expected == elapsed or stretches.any(((_, length)) => length == elapsed + expected)
}
