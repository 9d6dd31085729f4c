// Checks on generated offices that a guest has something to show when its stay is expected to end.
import random
import ../link { Link }
import ../office { Copies, Job, Office }
import ../rooms { machine, office_with, punctual_desk, repeated }
import ../simulation { Simulation }
import ../units { Seconds, day, hour, minute }

// The network loses nothing, and the jobs range from those that fit any stretch to those that fit
// none.
fn punctual_office(seed: Int, copies: Copies) -> Office {
  var rng = random.new(seed)
  duration = 3000
  link = Link { bytes_per_second: 1000, max_delay: [1, 1, 4][rng.below(3)] }
  jobs = List.filled_by(rng.between(1, 6), _ => Job {
    name: "job",
    work: rng.between(1, [20, 500][rng.below(2)]),
    state_bytes: 1000 * rng.between(1, [5, 100][rng.below(2)]),
    submitted_at: rng.between(300, 1000),
  })

  machines = List.filled_by(rng.between(copies, copies + 2), _ => punctual_desk(edit rng, duration))
  Office { duration, link, copies, jobs, machines }
}

// Returns how many guests stayed until their owners were expected.
fn check_full_stays(seed: Int, copies: Copies = 1) -> Int {
  var simulation = Simulation.new(punctual_office(seed, copies), :learned, seed), full_stays = 0
  while not simulation.is_over() {
    _ = simulation.step()
    for desktop in simulation.desktops {
      offer = desktop.guest?.orders.offer else continue
      if offer.expected_until != simulation.now { continue }

      expect simulation.ledger.stay_of(offer.attempt).useful > 0
      full_stays += 1
    }
  }

  full_stays
}

test "a guest that stays until its owner is expected has stored some work" (seed: u32) {
  _ = check_full_stays(seed, each(1, 3))
}

test "the punctual offices have many guests that stay until their owners are expected" {
  var full_stays = 0
  for seed in 0..100 { full_stays += check_full_stays(seed) }
  expect full_stays > 500
}

// Returns how many guests were still at work as their stays drew to a close, with time to finish.
fn check_close_finishes(seed: Int, copies: Copies = 1) -> Int {
  var simulation = Simulation.new(punctual_office(seed, copies), :learned, seed)
  var deadlines = Map<Int, Seconds>()
  while not simulation.is_over() {
    _ = simulation.step()
    for desktop in simulation.desktops {
      guest = desktop.guest else continue
      offer = guest.orders.offer
      to_finish = offer.work - guest.progress + offer.load_time
      time_left = offer.expected_until - simulation.now
      if guest.activity() is :working and to_finish <= time_left <= offer.load_time * 5 / 4 {
        deadlines[offer.job] = offer.expected_until
      }
    }

    for job, deadline in deadlines {
      expect simulation.now < deadline or simulation.matchmaker.jobs[job].is_finished()
    }
  }

  deadlines.size
}

test "a guest that has time to finish near the end of its stay has its result by then" (seed: u32) {
  _ = check_close_finishes(seed, each(1, 3))
}

test "the punctual offices have many guests that only just have time to finish" {
  var close_finishes = 0
  for seed in 0..200 { close_finishes += check_close_finishes(seed) }
  expect close_finishes > 20
}

// The owner never comes, and the job is submitted after the second outage. The first two are the
// matchmaker's only warning, and it can't place one more exactly than the report before it.
test "a guest that meets a nightly outage has stored some work by then" (seed: u32) {
  set_time_limit(120s)
  var rng = random.new(seed)
  (first, length) = (rng.between(1, 3 * hour), rng.between(3 * minute, hour))
  outages = repeated((first, first + length), cycle: day, times: 4)
  job = Job {
    name: "job",
    work: 9 * day,
    state_bytes: 1_000_000_000 * rng.between(1, 300),
    submitted_at: first + day + rng.below(day),
  }

  office = Office { ..office_with([machine([], outages)]), duration: first + 3 * day, jobs: [job] }
  var simulation = Simulation.new(office, :learned, seed), met = 0
  while not simulation.is_over() {
    _ = simulation.step()
    if not outages[2..].any(((from, _)) => from == simulation.now) { continue }

    guest = simulation.desktops[0].guest else continue
    stay = simulation.ledger.stay_of(guest.orders.offer.attempt)
    expect stay.useful > 0 or stay.moving + stay.working <= 10
    met += 1
  }

  expect met > 0
}
