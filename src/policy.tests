import ./units { day, hour, max_days }

expect time_needed(1202, work_left: 10 * hour) == 3005
expect time_needed(1202, work_left: 240) == 2644
expect time_needed(3, work_left: 10) == 7

fn choose_among(expectations: [Seconds], needed: Seconds) -> Int? {
  candidates = expectations.map(expected => Candidate { desktop: 0, idle_since: 0, expected })
  choose_desktop(candidates, needed)
}

expect choose_among([], 1) is none
expect choose_among([99, 50], 100) is none
expect choose_among([99, 100], 100) == 1
expect choose_among([200, 900, 900, 300], 100) == 1

test "a guest saves more often where it will be interrupted sooner" {
  expect SavePolicy.learned.plan(0, 16 * hour, 200).interval == 4800
  expect SavePolicy.learned.plan(0, hour, 200).interval == 1200
}

test "a smaller state is saved more often" {
  expect SavePolicy.learned.plan(0, hour, 2).interval == 120
}

test "a guest works at least as long as it takes to save" {
  expect SavePolicy.learned.plan(0, 0, 200).interval == 200
}

test "the last save ends before the owner is expected" {
  expect SavePolicy.learned.plan(1000, hour, 200).last_save
    == LastSave { at: 1000 + hour - 250, expected_end: 1000 + hour }
}

expect SavePolicy.fixed(600).plan(0, hour, 200) == SavePlan { interval: 600, last_save: none }

test "the longest times don't overflow" {
  longest = max_days * day
  expect SavePolicy.learned.plan(longest, longest, longest).interval > longest
}
