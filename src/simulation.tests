import random
import ./ledger { Tally }
import ./link { Link }
import ./office { Copies, Job, Machine, Schedule }
import ./rooms {
  flickering_desk, has_resumed_work, machine, office_with, part_of, punctual_desk, repeated, run,
  schedule, tallies, unsteady_desk, usual_job,
}
import ./samples { lease }
import ./units { day, hour, minute }

fn Simulation.hosts(self) -> List<Int> { @ledger.stays.map((_, stay) => stay.desktop) }

// A transfer of 5 pieces takes 6 seconds. The run ends a second before the last one is confirmed.
test "a lone desktop finishes a job, with the matchmaker as its keeper" {
  done = run(office_with([machine()]))
  expect tallies(done) == [Tally { useful: 1000, moving: 6, saving: 4 * 6 }]
  expect done.ledger.milestones[0].at == 21 + 6 + 1000 + 4 * 6 - 1
}

// The guest works from 27 to 327, saves until 333, and works on until 400.
test "an evicted job loses only what it hadn't saved, and resumes elsewhere" {
  done = run(office_with([machine(present: [(400, 5000)]), machine()]))
  expect done.hosts() == [0, 1]
  expect tallies(done) == [
    Tally { useful: 300, moving: 6, saving: 6, lost: 67 },
    Tally { useful: 700, moving: 6, saving: 3 * 6 },
  ]
}

// The second save begins at 633.
test "an eviction in the middle of a save falls back on the older checkpoint" {
  done = run(office_with([machine(present: [(636, 5000)]), machine()]))
  expect tallies(done)[0] == Tally { useful: 300, moving: 6, saving: 6 + 3, lost: 300 }
  expect done.finished_jobs == 1
}

test "a job moves on from an unplugged host" {
  done = run(office_with([machine(unplugged: [(400, 5000)]), machine()]))
  expect done.ledger.stays.map((_, stay) => stay.departure) == [:lease_expired, none]
  expect done.finished_jobs == 1
}

test "a job waits for an unplugged peer that has its only checkpoint" {
  done = run(office_with([machine(present: [(400, 500)]), machine(unplugged: [(350, 2000)])]))
  expect done.ledger.milestones[0].at > 2700
  expect tallies(done).sum(tally => tally.lost) == 67
}

test "a job finishes over a network that loses half of everything" (seed: u8) {
  link = Link { loss: 50, duplicates: 20, max_delay: 8 }
  office = office_with([machine(present: [(400, 900)]), machine(present: [(800, 1200)])], link)
  expect run(office, each(SavePolicy.learned, :fixed(300)), seed).finished_jobs == 1
}

test "a job that no idle stretch could load is never placed" {
  breaks = repeated((60, 100), cycle: 100, times: 50)
  done = run(office_with([machine(present: breaks)], Link { bytes_per_second: 500_000 }))
  expect done.hosts().is_empty()
}

test "once the stretches are learned, a guest saves just before each one ends" {
  breaks = repeated((300, 400), cycle: 400, times: 12)
  office = office_with([machine(present: breaks), machine(present: [(0, 5000)])])
  learned = run(office, :learned)
  expect learned.finished_jobs == 1 and tallies(learned)[1..].all(tally => tally.lost <= 3)
  expect run(office, :fixed(300)).ledger.milestones[0].progress == 0
}

// The last piece leaves at 400. The matchmaker hears of the eviction at 409, places the job again
// at 410, and hears of the checkpoint at 416.
test "a save that's reported after the job has moved on isn't wasted" {
  slow = Link { min_delay: 8, max_delay: 8 }
  done = run(office_with([machine(present: [(401, 5000)]), machine()], slow), :fixed(308))
  expect done.ledger.stays.map((_, stay) => (stay.resumed_from, stay.departure))
    == [(0, :evicted), (0, :overtaken), (308, none)]
  expect tallies(done).all(tally => tally.lost == 0)
}

// The mean time that loading took in 40 runs, as a percentage of the load time that was offered.
fn loading_percentage(link: Link, pieces: Int) -> Int {
  job = Job { name: "job", work: 1, state_bytes: pieces * link.bytes_per_second }
  office = Office { duration: 50_000, link, jobs: [job], machines: [machine()] }
  var taken = 0, offered = 0
  for seed in 0..40 {
    var simulation = Simulation.new(office, :learned, seed)
    while tallies(simulation).all(tally => tally.unsaved == 0) {
      for event in simulation.step() {
        if event is :arrived(_, orders) { offered += orders.offer.load_time }
      }
    }

    taken += tallies(simulation).sum(tally => tally.moving)
  }

  100 * taken / offered
}

// The 5% over is for the luck of the runs.
test "loading takes no longer on average than the offer says, and not far less" {
  set_time_limit(120s)
  (min_delay, max_delay) = each((1, 1), (1, 30), (30, 30))
  link = Link { loss: each(0, 5, 30, 60), min_delay, max_delay }
  expect 50 <= loading_percentage(link, each(12, 100)) <= 105
}

// The job's state is 500 pieces, and its first keeper is unplugged for 200 seconds in every 400.
test "a save isn't taken from a steady keeper when an unsteady one comes back" {
  outages = repeated((200, 400), cycle: 400, times: 25)
  machines = [machine(), machine([(0, 10_000)], outages), machine([(0, 10_000)])]
  office = office_with(machines, Link { bytes_per_second: 100_000 })
  expect run(Office { ..office, duration: 10_000 }).finished_jobs == 1
}

// Runs the office, and checks that no save on its first desktop takes longer than this.
fn run_with_saves_within(longest: Seconds, office: Office, seed: Int) -> Simulation {
  var simulation = Simulation.new(office, :fixed(300), seed), saving_for = 0
  while not simulation.is_over() {
    _ = simulation.step()
    is_saving = simulation.desktops[0].guest?.activity() == :saving
    saving_for = if is_saving { saving_for + 1 } else { 0 }
    expect saving_for <= longest
  }

  simulation
}

fn check_saves_end(seed: Int, copies: Copies, has_vaults: Bool = false) {
  var rng = random.new(seed)
  duration = 20_000
  peers = List.filled_by(rng.between(copies, copies + 2), _ => unsteady_desk(edit rng, duration))
  link = Link { bytes_per_second: 1000 * rng.between(80, 500), max_delay: rng.between(1, 5) }
  machines = ([machine()] + peers).map(desk => {
    Machine { ..desk, is_vault: has_vaults and rng.chance(0.5) }
  })

  office = Office { ..office_with(machines, link), duration, copies }

  // It takes up to 3 minutes to give a keeper up. The matchmaker is the last one.
  one_try = link.transfer_time(link.piece_count(usual_job.state_bytes)) + 3 * minute
  done = run_with_saves_within((peers.size - copies + 2) * one_try, office, seed)
  expect done.finished_jobs == 1
}

test "however its peers are unplugged, a save takes at most one try for each keeper" (seed: u32) {
  check_saves_end(seed, 1)
}

test "a save of several copies takes at most one more try for each spare keeper" (seed: u32) {
  check_saves_end(seed, 2 + seed % 3)
}

test "however often vaults come and go, a save takes at most one try for each keeper" (seed: u32) {
  check_saves_end(seed, 1 + seed % 4, has_vaults: true)
}

// The host is plugged in for 20 seconds or more of each cycle, which is enough to keep its lease.
// A peer may be steady, fall silent, or stay in touch without ever being there when the host is.
test "a save ends, whichever desktops come and go, its host too" (seed: u32) {
  var rng = random.new(seed)
  (duration, cycle, copies) = (40_000, 10 * rng.between(3, 10), Copies(rng.between(1, 3)))
  host_hours = part_of(edit rng, cycle, least: 20)
  host = Machine { ..flickering_desk(cycle, host_hours, duration), present: schedule([]) }
  peers = List.filled_by(rng.between(copies, copies + 2), _ => {
    peer = match rng.below(4) {
      0 => machine(present: [(0, duration)])
      1 => unsteady_desk(edit rng, duration)
      else => flickering_desk(cycle, part_of(edit rng, cycle, least: 1), duration)
    }

    Machine { ..peer, is_vault: rng.chance(0.3) }
  })

  link = Link { bytes_per_second: 1000 * rng.between(300, 5000) }
  office = Office { ..office_with([host] + peers, link), duration, copies }

  // Each spare keeper may be tried until it's overdue. Then the matchmaker gets a piece in all but
  // two of the seconds that the host is plugged in.
  pieces = link.piece_count(usual_job.state_bytes)
  one_try = 2 * (link.transfer_time(pieces) + lease)
  last_try = (pieces.ceil_div(host_hours.to - host_hours.from - 2) + 1) * cycle
  done = run_with_saves_within((peers.size - copies + 1) * one_try + last_try, office, seed)
  expect done.ledger.milestones[0].progress > 0
}

// It never falls silent, so each save creeps through to it, unless that takes over 258 seconds.
test "a save ends though its vault is plugged in for only one second at a time" {
  (duration, cycle) = (10_000, each(2, 10, 30, 120))
  keeper: Address = if cycle == 120 { :matchmaker } else { :desktop(2) }
  outages = repeated((1, cycle), cycle, times: duration / cycle)
  vault = Machine { ..machine([(0, duration)], outages), is_vault: true }
  office = Office { ..office_with([machine(), machine([(0, duration)]), vault]), duration }
  var simulation = Simulation.new(office, :fixed(300), 1), saves = List<(Int, List<Address>)>()
  while not simulation.is_over() {
    for event in simulation.step() {
      if event is :adopted(counted) { saves.push((counted.checkpoint.progress, counted.keepers)) }
    }
  }

  expect saves == [(300, [keeper]), (600, [keeper]), (900, [keeper]), (1000, [:matchmaker])]
}

// The desktops that the matchmaker has a report from that's less than a lease old.
fn Simulation.in_touch(self, second: Seconds) -> List<Int> {
  ids = List.filled_by(@desktops.size, id => id)
  ids.filter(id => @matchmaker.desktops[id].reported_at is some(time) and second - time < lease)
}

// The host is desktop 0. A save's first pieces show on their keepers' shelves a second later.
test "however soon it follows another, a save begins at the first desktops in touch" (seed: u32) {
  var rng = random.new(seed)
  (duration, copies) = (4000, Copies(rng.between(1, 3)))
  peers = List.filled_by(rng.between(copies, copies + 2), _ => {
    Machine { ..unsteady_desk(edit rng, duration), is_vault: rng.chance(0.5) }
  })

  link = Link { bytes_per_second: 1000 * rng.between(500, 20_000) }
  job = Job { ..usual_job, work: duration }
  office = Office { duration, link, copies, jobs: [job], machines: [machine()] + peers }
  order = List.filled_by(peers.size, at => at + 1).sorted_by(id => not peers[id - 1].is_vault)

  var simulation = Simulation.new(office, :fixed(rng.between(1, 15)), seed)
  var in_touch = List<List<Int>>(), last_save = 0, due_at: List<Int>? = none, checked = 0
  while not simulation.is_over() {
    second = simulation.now
    _ = simulation.step()
    in_touch.push(simulation.in_touch(second))
    if due_at.take() is some(keepers) {
      reached = order.filter(id => {
        simulation.desktops[id].shelf.partial.any((kept, _) => kept.progress == last_save)
      })

      expect reached == keepers.filter(id => not office.machines[id].unplugged.covers(second))
      checked += 1
    }

    guest = simulation.desktops[0].guest else continue
    if guest.activity() is not :saving or guest.progress == last_save { continue }
    last_save = guest.progress

    // Who's in touch can change during the second in which orders are sent.
    sent_at = guest.orders.lease_until - lease
    if in_touch[sent_at] != in_touch[sent_at - 1] { continue }

    able = order.filter(id => in_touch[sent_at].has(id))
    due_at = if able.size < copies { [] } else { copy able[..copies] }
  }

  expect checked > 0
}

// Breaks of 60 and 300 seconds come by turns, and the job takes 102 to load. The desktop is
// unplugged through the first four, and the job is submitted before the fifth.
test "a job isn't placed in a short break that the desktop has only had while unplugged" {
  present = [(0, 100), (160, 400), (700, 1100), (1160, 1400), (1700, 2100), (2160, 3000)]
  desk = machine(present, unplugged: [(0, 750), (1000, 1750)])
  office = office_with([desk], Link { bytes_per_second: 500_000 })
  job = Job { ..usual_job, submitted_at: 2000 }
  expect run(Office { ..office, duration: 3000, jobs: [job] }).hosts().is_empty()
}

test "after a long outage, the matchmaker learns the last 100 stretches" {
  desk = machine(repeated((5, 10), cycle: 10, times: 150), unplugged: [(20, 1600)])
  learned = run(office_with([desk])).matchmaker.desktops[0].history.stretches
  expect learned.map(stretch => stretch.start) == List.filled_by(100, n => 500 + 10 * n)
}

// The network loses nothing, and the jobs range from those that fit any stretch to those that fit
// none.
fn punctual_office(seed: Int, copies: Copies) -> Office {
  var rng = random.new(seed)
  duration = 3000
  link = Link { bytes_per_second: 1000, max_delay: [1, 1, 4][rng.below(3)] }
  jobs = List.filled_by(rng.between(1, 6), _ => Job {
    name: "job",
    work: rng.between(1, [20, 500][rng.below(2)]),
    state_bytes: 1000 * rng.between(1, [5, 100][rng.below(2)]),
    submitted_at: rng.between(300, 1000),
  })

  machines = List.filled_by(rng.between(copies, copies + 2), _ => punctual_desk(edit rng, duration))
  Office { duration, link, copies, jobs, machines }
}

// Returns how many guests stayed until their owners were expected.
fn check_full_stays(seed: Int, copies: Copies = 1) -> Int {
  var simulation = Simulation.new(punctual_office(seed, copies), :learned, seed), full_stays = 0
  while not simulation.is_over() {
    _ = simulation.step()
    for desktop in simulation.desktops {
      offer = desktop.guest?.orders.offer else continue
      if offer.expected_until != simulation.now { continue }

      expect simulation.ledger.stay_of(offer.attempt).useful > 0
      full_stays += 1
    }
  }

  full_stays
}

test "a guest that stays until its owner is expected has stored some work" (seed: u32) {
  _ = check_full_stays(seed, each(1, 3))
}

test "the punctual offices have many guests that stay until their owners are expected" {
  var full_stays = 0
  for seed in 0..100 { full_stays += check_full_stays(seed) }
  expect full_stays > 500
}

// Returns how many guests were still at work as their stays drew to a close, with time to finish.
fn check_close_finishes(seed: Int, copies: Copies = 1) -> Int {
  var simulation = Simulation.new(punctual_office(seed, copies), :learned, seed)
  var deadlines = Map<Int, Seconds>()
  while not simulation.is_over() {
    _ = simulation.step()
    for desktop in simulation.desktops {
      guest = desktop.guest else continue
      offer = guest.orders.offer
      to_finish = offer.work - guest.progress + offer.load_time
      time_left = offer.expected_until - simulation.now
      if guest.activity() is :working and to_finish <= time_left <= offer.load_time * 5 / 4 {
        deadlines[offer.job] = offer.expected_until
      }
    }

    for job, deadline in deadlines {
      expect simulation.now < deadline or simulation.matchmaker.jobs[job].is_finished()
    }
  }

  deadlines.size
}

test "a guest that has time to finish near the end of its stay has its result by then" (seed: u32) {
  _ = check_close_finishes(seed, each(1, 3))
}

test "the punctual offices have many guests that only just have time to finish" {
  var close_finishes = 0
  for seed in 0..200 { close_finishes += check_close_finishes(seed) }
  expect close_finishes > 20
}

// The owner never comes, and the job is submitted after the second outage. The first two are the
// matchmaker's only warning, and it can't place one more exactly than the report before it.
test "a guest that meets a nightly outage has stored some work by then" (seed: u32) {
  set_time_limit(120s)
  var rng = random.new(seed)
  (first, length) = (rng.between(1, 3 * hour), rng.between(3 * minute, hour))
  outages = repeated((first, first + length), cycle: day, times: 4)
  job = Job {
    name: "job",
    work: 9 * day,
    state_bytes: 1_000_000_000 * rng.between(1, 300),
    submitted_at: first + day + rng.below(day),
  }

  office = Office { ..office_with([machine([], outages)]), duration: first + 3 * day, jobs: [job] }
  var simulation = Simulation.new(office, :learned, seed), met = 0
  while not simulation.is_over() {
    _ = simulation.step()
    if not outages[2..].any(((from, _)) => from == simulation.now) { continue }

    guest = simulation.desktops[0].guest else continue
    stay = simulation.ledger.stay_of(guest.orders.offer.attempt)
    expect stay.useful > 0 or stay.moving + stay.working <= 10
    met += 1
  }

  expect met > 0
}

// Whenever the job's first stay ends, some of its work is on the peer. From then on the peer is
// never plugged in for as long as a load takes, and the host's owner may look in now and then.
test "however often a load is interrupted, the job resumes" (seed: u32) {
  var rng = random.new(seed)
  (trouble_from, duration) = (3000, 30_000)
  plugged_in = rng.between(60, 190)
  cycle = plugged_in + rng.between(1, 500)
  first_outage = (trouble_from + plugged_in, trouble_from + cycle)
  outages = repeated(first_outage, cycle, times: duration / cycle)
  gap = rng.between(2000, duration)
  visits = repeated((trouble_from, trouble_from + 9), cycle: gap, times: duration / gap)
  link = Link { bytes_per_second: 1000 * rng.between(100, 250), max_delay: rng.between(1, 5) }
  office = office_with([machine(visits), machine([(0, duration)], outages)], link)
  job = Job { ..usual_job, work: duration }
  done = run(Office { ..office, duration, jobs: [job] }, :fixed(300), seed)
  expect has_resumed_work(done)
}

// The job is saved to desktops 1 and 2. After its eviction they're plugged in by turns, each for
// less time than the load of 500 pieces takes.
test "a load finishes in one stay, though its keepers are never plugged in together" {
  keepers = List.filled_by(2, turn => {
    machine([(0, 9000)], repeated((3000 + 300 * turn, 3300 + 300 * turn), cycle: 600, times: 10))
  })

  office = office_with([machine([(3000, 3009)])] + keepers, Link { bytes_per_second: 100_000 })
  job = Job { ..usual_job, work: 9000 }
  done = run(Office { ..office, duration: 6000, copies: 2, jobs: [job] })
  expect done.ledger.stays.map((_, stay) => stay.departure) == [:evicted, none]
  expect has_resumed_work(done)
}

// All is steady until the job is evicted. From then on its host and its keepers flicker, and stay
// in touch, but for one keeper that's always there.
test "a load ends if one keeper is steady, however its host and the others flicker" (seed: u32) {
  var rng = random.new(seed)
  (evicted_at, duration) = (3000, 30_000)
  (cycle, copies) = (10 * rng.between(3, 10), Copies(rng.between(2, 4)))
  hours = List.filled_by(copies + 1, _ => part_of(edit rng, cycle, least: 20))
  steady = rng.between(1, copies)
  machines = List.filled_by(copies + 1, id => {
    outages = flickering_desk(cycle, hours[id], duration).unplugged.periods
    Machine {
      ..machine(present: [if id == 0 { (evicted_at, evicted_at + 9) } else { (0, duration) }]),
      unplugged: Schedule.of(outages.filter(outage => id != steady and outage.from >= evicted_at)),
    }
  })

  link = Link { bytes_per_second: 1000 * rng.between(300, 5000) }
  job = Job { ..usual_job, work: duration }
  office = Office { duration, link, copies, jobs: [job], machines }

  // A move may have to wait a cycle for the host. The steady keeper may be given up too, but by
  // then it has sent a piece in all but two of the seconds that the host was plugged in.
  pieces = link.piece_count(job.state_bytes)
  overdue = 2 * (link.transfer_time(pieces) + lease)
  laps = pieces.ceil_div((overdue / cycle - 1) * (hours[0].to - hours[0].from - 2))
  var simulation = Simulation.new(office, :fixed(300), seed)
  while not has_resumed_work(simulation) {
    _ = simulation.step()
    expect not simulation.is_over()
    expect tallies(simulation).all(tally => tally.moving <= laps * copies * (overdue + 2 * cycle))
  }
}
