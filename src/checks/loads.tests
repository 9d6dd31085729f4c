// Checks on many runs that a load ends, and takes about as long as it's expected to.
import random
import ../link { Link }
import ../office { Copies, Job, Machine, Office, Schedule }
import ../rooms {
  flickering_desk, has_resumed_work, machine, office_with, part_of, repeated, run, tallies,
  usual_job,
}
import ../samples { lease }
import ../simulation { Simulation }

// The mean time that loading took in 40 runs, as a percentage of the load time that was offered.
fn loading_percentage(link: Link, pieces: Int) -> Int {
  job = Job { name: "job", work: 1, state_bytes: pieces * link.bytes_per_second }
  office = Office { duration: 50_000, link, jobs: [job], machines: [machine()] }
  var taken = 0, offered = 0
  for seed in 0..40 {
    var simulation = Simulation.new(office, :learned, seed)
    while tallies(simulation).all(tally => tally.unsaved == 0) {
      for event in simulation.step() {
        if event is :arrived(_, orders) { offered += orders.offer.load_time }
      }
    }

    taken += tallies(simulation).sum(tally => tally.moving)
  }

  100 * taken / offered
}

// The 5% over is for the luck of the runs.
test "loading takes no longer on average than the offer says, and not far less" {
  set_time_limit(120s)
  (min_delay, max_delay) = each((1, 1), (1, 30), (30, 30))
  link = Link { loss: each(0, 5, 30, 60), min_delay, max_delay }
  expect 50 <= loading_percentage(link, each(12, 100)) <= 105
}

// Whenever the job's first stay ends, some of its work is on a keeper. From then on that keeper is
// never plugged in for as long as a load takes, and the host's owner may look in now and then.
test "however often a load is interrupted, the job resumes" (seed: u32) {
  var rng = random.new(seed)
  (trouble_from, duration) = (3000, 30_000)
  plugged_in = rng.between(60, 190)
  cycle = plugged_in + rng.between(1, 500)
  first_outage = (trouble_from + plugged_in, trouble_from + cycle)
  outages = repeated(first_outage, cycle, times: duration / cycle)
  gap = rng.between(2000, duration)
  visits = repeated((trouble_from, trouble_from + 9), cycle: gap, times: duration / gap)
  link = Link { bytes_per_second: 1000 * rng.between(100, 250), max_delay: rng.between(1, 5) }
  office = office_with([machine(visits), machine([(0, duration)], outages)], link)
  job = Job { ..usual_job, work: duration }
  done = run(Office { ..office, duration, jobs: [job] }, :fixed(300), seed)
  expect has_resumed_work(done)
}

// All is steady until the job is evicted. From then on its host and its keepers flicker, and stay
// in touch, but for one keeper that's always there.
test "a load ends if one keeper is steady, however its host and the others flicker" (seed: u32) {
  var rng = random.new(seed)
  (evicted_at, duration) = (3000, 30_000)
  (cycle, copies) = (10 * rng.between(3, 10), Copies(rng.between(2, 4)))
  hours = List.filled_by(copies + 1, _ => part_of(edit rng, cycle, least: 20))
  steady = rng.between(1, copies)
  machines = List.filled_by(copies + 1, id => {
    outages = flickering_desk(cycle, hours[id], duration).unplugged.periods
    Machine {
      ..machine(present: [if id == 0 { (evicted_at, evicted_at + 9) } else { (0, duration) }]),
      unplugged: Schedule.of(outages.filter(outage => id != steady and outage.from >= evicted_at)),
    }
  })

  link = Link { bytes_per_second: 1000 * rng.between(300, 5000) }
  job = Job { ..usual_job, work: duration }
  office = Office { duration, link, copies, jobs: [job], machines }

  // A move may have to wait a cycle for the host. The steady keeper may be given up too, but by
  // then it has sent a piece in all but two of the seconds that the host was plugged in.
  pieces = link.piece_count(job.state_bytes)
  overdue = 2 * (link.transfer_time(pieces) + lease)
  laps = pieces.ceil_div((overdue / cycle - 1) * (hours[0].to - hours[0].from - 2))
  var simulation = Simulation.new(office, :fixed(300), seed)
  while not has_resumed_work(simulation) {
    _ = simulation.step()
    expect not simulation.is_over()
    expect tallies(simulation).all(tally => tally.moving <= laps * copies * (overdue + 2 * cycle))
  }
}
