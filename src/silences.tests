fn outage_after(dates: [Seconds], now: Seconds) -> Seconds? {
  var silences = Silences.new()
  for date in dates { silences.learn(date) }
  silences.next_outage(now)
}

test "a silence that comes 23 to 25 hours after another is expected again 24 hours later" {
  gap = each(23 * hour, day, 25 * hour)
  expect outage_after([5, 5 + gap], now: 6 + gap) == 5 + gap + day
}

test "no other silence is expected again" {
  gap = each(hour, 23 * hour - 1, 25 * hour + 1, 2 * day)
  expect outage_after([5, 5 + gap], now: 6 + gap) is none
  expect outage_after([5], now: 6) is none
}

test "each outage is expected until its own second, whatever silences came between" {
  dates = [0, 5 * hour, 9 * hour, day, day + 2 * hour, day + 9 * hour]
  expect outage_after(dates, now: 2 * day - 1) == 2 * day
  expect outage_after(dates, now: 2 * day) == 2 * day + 9 * hour
  expect outage_after(dates, now: 2 * day + 9 * hour) is none
}
