type Early = Int where 0 <= it <= 30
type Short = Int where 1 <= it <= 8

test "a schedule covers just the times that one of its periods does" (spans: List<(Early, Short)>) {
  periods = spans.map(((from, length)) => Period { from, to: from + length })
  schedule = Schedule.of(periods)
  for time in 0..40 {
    expect schedule.covers(time) == periods.any(period => period.from <= time < period.to)
  }
}
