// Runs made-up offices, and checks the rules in NOTES.md after every second, with a view of all the
// nodes that none of them has.
import random
import ./link { Link }
import ./office { Job, Machine, Office, Period, Schedule }
import ./policy { SavePolicy }
import ./protocol { Address, Departure, Event }
import ./shelf { Checkpoint }
import ./simulation { Simulation }

// Owners and outages are done with soon after this time, so every job should finish in the end.
const troubled_until = 1500

// `visits` has each owner's hours as they were drawn, so the audit needn't ask a Schedule.
data Trial { office: Office, visits: List<List<Period>> }

fn random_periods(edit rng: random.Rng, most_periods: Int, longest: Int) -> List<Period> {
  List.filled_by(rng.between(0, most_periods), _ => {
    from = rng.below(troubled_until)
    Period { from, to: from + rng.between(1, longest) }
  })
}

fn troubled_office(edit rng: random.Rng) -> Trial {
  link = Link {
    bytes_per_second: 1000,
    loss: [0, 10, 30, 60][rng.below(4)],
    duplicates: [0, 20, 100][rng.below(3)],
    max_delay: [1, 4, 30][rng.below(3)],
  }

  jobs = List.filled_by(rng.between(1, 4), _ => Job {
    name: "job",
    work: rng.between(1, 500),
    state_bytes: rng.between(1000, 12_000),
    submitted_at: rng.below(300),
  })

  var machines = List<Machine>(), visits = List<List<Period>>()
  for _ in 0..rng.between(1, 4) {
    present = random_periods(edit rng, 20, [2, 60][rng.below(2)])
    unplugged = Schedule.of(random_periods(edit rng, 2, 400))
    machines.push(Machine { name: "desk", present: Schedule.of(present), unplugged })
    visits.push(present)
  }

  Trial { office: Office { duration: 50_000, link, jobs, machines }, visits }
}

// What an onlooker in the room has seen of one owner.
data Owner { visits: List<Period>, away_since: Int? = none, time_away: Int = 0 }

fn Owner.watch(edit self, second: Int) {
  if @visits.any(visit => visit.from <= second < visit.to) {
    @away_since = none
  } else {
    @away_since = @away_since else second
    @time_away += 1
  }
}

fn complete_copies(world: Simulation) -> List<(Checkpoint, Address)> {
  var copies = world.matchmaker.shelf.complete.map(checkpoint => (checkpoint, Address.matchmaker))
  for id, desktop in world.desktops {
    for checkpoint in desktop.shelf.complete { copies.push((checkpoint, :desktop(id))) }
  }

  copies
}

fn check_guests(world: Simulation, owners: [Owner]) {
  var running = Set<Int>()
  for id, desktop in world.desktops {
    expect desktop.idle_since == owners[id].away_since
    expect world.idle_time[id] == owners[id].time_away

    guest = desktop.guest else continue
    expect owners[id].away_since is not none
    expect not running.has(guest.orders.offer.job)
    running.add(guest.orders.offer.job)
  }
}

fn check_checkpoints(world: Simulation, before: [(Checkpoint, Address)]) {
  copies = complete_copies(world)
  for record in world.matchmaker.jobs {
    expect copies.has((record.newest.checkpoint, record.newest.holder))
  }

  for (checkpoint, holder) in copies {
    if world.ledger.stays.get(checkpoint.attempt) is some(stay) {
      expect holder != :desktop(stay.desktop)
      expect checkpoint.progress <= stay.resumed_from + stay.working
    }
  }

  for (gone, holder) in before {
    expect copies.has((gone, holder))
      or copies.any(((kept, _)) => kept.job == gone.job and kept.progress > gone.progress)
  }
}

fn check_arrivals(world: Simulation, second: Int, events: [Event]) {
  for event in events {
    :arrived(_, orders) = event else continue
    job = world.office.jobs[orders.offer.job]
    expect second >= job.submitted_at
    expect (orders.offer.expected_until - second) * world.office.link.bytes_per_second
      >= job.state_bytes
  }
}

fn check_accounts(world: Simulation, guest_seconds: Int) {
  var total = 0, useful = List.filled(world.office.jobs.size, 0)
  for _, stay in world.ledger.stays {
    tally = world.ledger.tally(stay)
    expect tally.lost >= 0
    total += tally.total()
    useful[stay.job] += tally.useful
  }

  expect total == guest_seconds
  expect useful == world.matchmaker.jobs.map(record => record.newest.checkpoint.progress)
}

fn audit(seed: Int) -> Simulation {
  var rng = random.new(seed)
  trial = troubled_office(edit rng)
  policy: SavePolicy = if rng.chance(0.5) { :learned } else { :fixed(rng.between(1, 100)) }

  var world = Simulation.new(trial.office, policy, seed), guest_seconds = 0
  var owners = trial.visits.map(visits => Owner { visits })
  while not world.is_over() {
    second = world.now
    before = complete_copies(world)
    events = world.step()
    guest_seconds += world.desktops.count(desktop => desktop.guest is not none)
    for edit owner in owners { owner.watch(second) }

    check_guests(world, owners)
    check_checkpoints(world, before)
    check_arrivals(world, second, events)
    if not events.is_empty() { check_accounts(world, guest_seconds) }
  }

  for id, job in world.office.jobs {
    expect world.matchmaker.shelf.complete.any(kept => kept.job == id and kept.progress == job.work)
  }

  world
}

test "the rules hold in every second, and every job finishes once things calm down" (seed: u32) {
  set_time_limit(120s)
  _ = audit(seed)
}

test "the audited offices reach every way that a guest can leave" {
  set_time_limit(120s)
  var seen = Set<Departure>()
  for seed in 0..120 {
    for _, stay in audit(seed).ledger.stays {
      if stay.departure is some(departure) { seen.add(departure) }
    }
  }

  expect seen == Set.of(Departure.all)
}

test "the same office and seed give the same run" {
  expect audit(7).ledger.stays == audit(7).ledger.stays
}
