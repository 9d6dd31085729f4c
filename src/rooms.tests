// The parts that tests build their offices from, and a way to run one.
import random
import ./ledger { Tally }
import ./link { Link }
import ./office { Job, Machine, Office, Period, Schedule }
import ./policy { SavePolicy }
import ./simulation { Simulation }
import ./units { Seconds }

// From one second up to another, which it doesn't include.
pub type Span = (Seconds, Seconds)

pub fn schedule(spans: [Span]) -> Schedule {
  Schedule.of(spans.map(((from, to)) => Period { from, to }))
}

// The span, and then the same again after each cycle.
pub fn repeated(first: Span, cycle: Seconds, times: Int) -> List<Span> {
  List.filled_by(times, n => (first.0 + cycle * n, first.1 + cycle * n))
}

// Any part of a cycle but the whole, and at least `least` seconds of it.
pub fn part_of(edit rng: random.Rng, cycle: Int, least: Int) -> Period {
  from = rng.below(cycle)
  Period { from, to: from + rng.between(least, max(least, [5, cycle - 1][rng.below(2)])) }
}

pub fn machine(present: [Span] = [], unplugged: [Span] = []) -> Machine {
  Machine { name: "desk", present: schedule(present), unplugged: schedule(unplugged) }
}

// The outages go on for the whole run, and may be closer together than a save takes.
pub fn unsteady_desk(edit rng: random.Rng, duration: Int) -> Machine {
  cycle = rng.between(200, 900)
  length = rng.between(1, cycle - 1)
  first = rng.below(cycle)
  outages = repeated((first, first + length), cycle, times: duration / cycle)
  machine(present: [(0, duration)], unplugged: outages)
}

// It's plugged in for a part of each cycle, and is unplugged for the rest.
pub fn flickering_desk(cycle: Int, plugged_in: Period, duration: Int) -> Machine {
  outages = repeated((plugged_in.to - cycle, plugged_in.from), cycle, times: duration / cycle + 2)
  machine(present: [(0, duration)], unplugged: outages)
}

// Its idle stretches are all the same length, so after the first its owner is always on time.
pub fn punctual_desk(edit rng: random.Rng, duration: Int) -> Machine {
  away = rng.between(5, 250)
  cycle = away + rng.between(10, 50)
  machine(present: repeated((away, cycle), cycle, times: duration / cycle + 1))
}

// On the default link its state is 5 pieces.
pub const usual_job = Job { name: "job", work: 1000, state_bytes: 50_000_000 }

pub fn office_with(machines: [Machine], link: Link = Link {}) -> Office {
  Office { duration: 5000, link, jobs: [usual_job], machines: copy machines }
}

pub fn run(office: Office, policy: SavePolicy = :fixed(300), seed: Int = 1) -> Simulation {
  var simulation = Simulation.new(office, policy, seed)
  while not simulation.is_over() { _ = simulation.step() }
  simulation
}

// There's one for each stay, in order.
pub fn tallies(simulation: Simulation) -> List<Tally> {
  simulation.ledger.stays.map((_, stay) => simulation.ledger.tally(stay))
}

pub fn has_resumed_work(simulation: Simulation) -> Bool {
  simulation.ledger.stays.any((_, stay) => stay.resumed_from > 0 and stay.working > 0)
}
