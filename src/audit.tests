// Runs made-up offices, and checks the rules in NOTES.md after every second, with a view of all the
// nodes that none of them has.
import random
import ./history { Stretch }
import ./ledger { Tally }
import ./office { Copies, Office, Period }
import ./policy { SavePolicy }
import ./protocol { Address, Departure, Event, Offer }
import ./shelf { Checkpoint }
import ./simulation { Simulation }
import ./trials { Trial, daily_office, troubled_office }
import ./units { day, hour, minute }

// What an onlooker in the room has seen of one owner, and of the reports from that owner's desktop.
data Owner {
  visits: List<Period>,
  away_since: Int? = none,
  time_away: Int = 0,
  absences: List<Stretch> = [],
  last_report: Int? = none,
  silences: List<Int> = [],
}

fn Owner.watch(edit self, second: Int) {
  if @visits.any(visit => visit.from <= second < visit.to) {
    if @away_since.take() is some(start) {
      @absences.push(Stretch { start, length: second - start })
    }
  } else {
    @away_since = @away_since else second
    @time_away += 1
  }
}

// `latest` is the date of the latest report that the matchmaker has by the end of this second.
fn Owner.watch_reports(edit self, second: Int, latest: Int?, lease: Int) {
  if @last_report is some(last) and second - last == lease { @silences.push(last) }
  @last_report = latest
}

// When README.md says to expect outages, going by the silences that are over.
fn Owner.expected_outages(self) -> List<Int> {
  repeats = @silences.filter(date => {
    date != @last_report and @silences.any(other => 82_800 <= date - other <= 90_000)
  })

  repeats.map(date => date + 86_400)
}

fn Owner.next_outage(self, second: Int) -> Int {
  @expected_outages().filter(outage => outage > second).min() else Int.max_value()
}

fn complete_copies(world: Simulation) -> List<(Checkpoint, Address)> {
  var copies = world.matchmaker.shelf.complete.map(checkpoint => (checkpoint, Address.matchmaker))
  for id, desktop in world.desktops {
    for checkpoint in desktop.shelf.complete { copies.push((checkpoint, :desktop(id))) }
  }

  copies
}

// This goes by the shelves alone, whatever the matchmaker has heard.
fn is_safe(checkpoint: Checkpoint, copies: [(Checkpoint, Address)], office: Office) -> Bool {
  copies.has((checkpoint, :matchmaker))
    or copies.count(((kept, _)) => kept == checkpoint) >= office.copies
}

fn check_guests(world: Simulation, owners: [Owner]) {
  var running = Set<Int>()
  for id, desktop in world.desktops {
    expect desktop.idle_since == owners[id].away_since
    expect world.idle_time[id] == owners[id].time_away

    guest = desktop.guest else continue
    expect owners[id].away_since is not none
    expect not running.has(guest.orders.offer.job)
    running.add(guest.orders.offer.job)
  }
}

fn check_checkpoints(world: Simulation, before: [(Checkpoint, Address)]) {
  copies = complete_copies(world)
  for record in world.matchmaker.jobs {
    keepers = record.newest.keepers
    expect keepers.all(keeper => copies.has((record.newest.checkpoint, keeper)))
    expect keepers == [:matchmaker]
      or (not keepers.has(:matchmaker) and Set.of(keepers).size == world.office.copies)
  }

  for (checkpoint, node) in copies {
    if world.ledger.stays.get(checkpoint.attempt) is some(stay) {
      expect node != :desktop(stay.desktop)
      expect checkpoint.progress <= stay.resumed_from + stay.working
    }
  }

  for (gone, node) in before {
    expect copies.has((gone, node)) or copies.any(((kept, _)) => {
      kept.job == gone.job and kept.progress > gone.progress and is_safe(kept, copies, world.office)
    })
  }
}

// Whichever reports were lost, one that gets through tells of every stretch that had ended by then.
fn check_histories(world: Simulation, owners: [Owner]) {
  for id, record in world.matchmaker.desktops {
    reported_at = world.matchmaker.roster.reported_at[id] else continue
    ended = owners[id].absences.filter(absence => absence.start + absence.length <= reported_at)
    expect record.history.stretches == ended.last_items(100)
  }
}

// When README.md says to expect the owner back. It shares no code with the matchmaker.
fn expected_return(past: [Stretch], start: Int, now: Int) -> Int {
  longer = past.filter(stretch => start + stretch.length > now)
  alike = longer.filter(stretch => {
    gap = (stretch.start % 86_400 - start % 86_400).abs()
    gap <= 3600 or gap >= 82_800
  })

  lengths = (if alike.is_empty() { longer } else { alike }).map(stretch => stretch.length)
  median =
    lengths.filter(length => 2 * lengths.count(other => other <= length) >= lengths.size).min()
  start + (median else (2 * (now - start)))
}

// What README.md says that a job needs, when its newest checkpoint has this much progress.
fn needed(offer: Offer, progress: Int) -> Int {
  offer.load_time + min(offer.load_time / 2, offer.work - progress) + offer.load_time
}

// Checks each offer in the second that it's made, and notes which desktop it was for.
fn check_offers(
  world: Simulation,
  second: Int,
  owners: [Owner],
  edit offers: Map<Int, (Int, Offer)>,
) {
  link = world.office.link
  for id, record in world.matchmaker.desktops {
    offer = record.placement?.offer else continue
    if offers.has(offer.attempt) { continue }
    offers[offer.attempt] = (id, offer)

    past = record.history.stretches
    expect past.all(stretch => owners[id].absences.has(stretch))
    expect offer.expected_until
      == min(expected_return(past, offer.idle_since, second), owners[id].next_outage(second))

    progress = world.matchmaker.jobs[offer.job].newest.checkpoint.progress
    expect offer.expected_until - second >= link.max_delay + needed(offer, progress)

    // A piece gets across only if neither it nor the request for it is lost.
    delivered = 100 - link.loss
    sending_time = offer.load_time - 2 * link.max_delay
    expect sending_time * link.bytes_per_second * delivered * delivered
      >= world.office.jobs[offer.job].state_bytes * 100 * 100
  }
}

fn check_arrivals(world: Simulation, second: Int, events: [Event], offers: Map<Int, (Int, Offer)>) {
  for event in events {
    :arrived(id, orders) = event else continue
    offer = orders.offer
    job = world.office.jobs[offer.job]
    expect offers[offer.attempt] == (id, offer)
    expect world.desktops[id].idle_since == offer.idle_since
    expect second >= job.submitted_at
    time_left = offer.expected_until - second
    expect time_left >= needed(offer, orders.newest.progress)
    expect time_left * world.office.link.bytes_per_second > 2 * job.state_bytes
  }
}

// What an onlooker saw one guest do. It took its job from `from` to `to`.
data Lodger { job: Int, from: Int, to: Int, moving: Int = 0, saving: Int = 0 }

// An attempt's checkpoint was the first to hold this part of a job.
data Advance { job: Int, attempt: Int, from: Int, to: Int }

// A second set of books, kept without the ledger.
data Books { lodgers: Map<Int, Lodger> = Map(), advances: List<Advance> = [] }

fn Books.stored_progress(self, job: Int) -> Int {
  @advances.last_where(advance => advance.job == job)?.to else 0
}

fn Books.watch(edit self, world: Simulation, events: [Event]) {
  for desktop in world.desktops {
    guest = desktop.guest else continue
    offer = guest.orders.offer
    edit lodger = @lodgers.get_or_insert(offer.attempt, Lodger {
      job: offer.job,
      from: guest.progress,
      to: guest.progress,
    })

    expect guest.progress == lodger.to + Int(guest.activity() is :working)
    lodger.to = guest.progress
    lodger.moving += Int(guest.activity() is :moving)
    lodger.saving += Int(guest.activity() is :saving)
  }

  for event in events {
    :adopted(counted) = event else continue
    Checkpoint { job, progress, attempt } = counted.checkpoint
    @advances.push(Advance { job, attempt, from: @stored_progress(job), to: progress })
  }
}

// Work is lost if another attempt stored it first, or if it left with its guest.
fn Books.tally(self, attempt: Int, is_still_there: Bool) -> Tally {
  lodger = @lodgers[attempt]
  var tally = Tally { moving: lodger.moving, saving: lodger.saving }
  for advance in @advances {
    if advance.job != lodger.job { continue }
    overlap = max(min(advance.to, lodger.to) - max(advance.from, lodger.from), 0)
    if advance.attempt == attempt { tally.useful += overlap } else { tally.lost += overlap }
  }

  beyond = max(lodger.to - @stored_progress(lodger.job), 0)
  if is_still_there { tally.unsaved += beyond } else { tally.lost += beyond }
  tally
}

fn check_accounts(world: Simulation, books: Books, guest_seconds: Int) {
  var total = 0, useful = List.filled(world.office.jobs.size, 0)
  for attempt, stay in world.ledger.stays {
    tally = world.ledger.tally(stay)
    is_still_there = world.desktops[stay.desktop].guest?.orders.offer.attempt == attempt

    // A guest can be sent away in the second that it arrives, before the onlooker sees it.
    expect tally
      == if books.lodgers.has(attempt) { books.tally(attempt, is_still_there) } else { Tally {} }
    expect tally.lost >= 0
    total += tally.total()
    useful[stay.job] += tally.useful
  }

  expect total == guest_seconds
  expect useful == world.matchmaker.jobs.map(record => record.newest.checkpoint.progress)
}

data Outcome { world: Simulation, owners: List<Owner>, offers: Map<Int, (Int, Offer)> }

fn audit(trial: Trial, policy: SavePolicy, seed: Int) -> Outcome {
  var world = Simulation.new(trial.office, policy, seed), books = Books {}, guest_seconds = 0
  var owners = trial.visits.map(visits => Owner { visits }), offers = Map<Int, (Int, Offer)>()
  lease = trial.office.link.transfer_time(2 * minute)
  while not world.is_over() {
    second = world.now
    before = complete_copies(world)
    events = world.step()
    guest_seconds += world.desktops.count(desktop => desktop.guest is not none)
    for id, edit owner in owners {
      owner.watch(second)
      owner.watch_reports(second, world.matchmaker.roster.reported_at[id], lease)
    }

    books.watch(world, events)

    check_guests(world, owners)
    check_checkpoints(world, before)
    check_histories(world, owners)
    check_offers(world, second, owners, edit offers)
    check_arrivals(world, second, events, offers)
    if not events.is_empty() { check_accounts(world, books, guest_seconds) }
  }

  for id, job in world.office.jobs {
    expect world.matchmaker.shelf.complete.any(kept => kept.job == id and kept.progress == job.work)
  }

  Outcome { world, owners, offers }
}

fn audit_troubled(seed: Int, copies: Copies = 1, has_vaults: Bool = false) -> Simulation {
  var rng = random.new(seed)
  var trial = troubled_office(edit rng, copies)
  policy: SavePolicy = if rng.chance(0.5) { :learned } else { :fixed(rng.between(1, 100)) }
  if policy is :fixed(interval) { trial.office.duration += saving_time(trial.office, interval) }
  for edit machine in trial.office.machines { machine.is_vault = has_vaults and rng.chance(0.5) }
  audit(trial, policy, seed).world
}

// A short interval on a poor network can call for days of saving.
fn saving_time(office: Office, interval: Int) -> Int {
  link = office.link
  office.jobs.sum(
    job => job.work / interval * link.transfer_time(link.piece_count(job.state_bytes))
  )
}

fn audit_daily(seed: Int, lateness: Int) -> Outcome {
  var rng = random.new(seed)
  outcome = audit(daily_office(edit rng, lateness), :learned, seed)

  // Every visit outlasts an outage, so no stretch goes unreported for long.
  for id, owner in outcome.owners {
    learned = outcome.world.matchmaker.desktops[id].history.stretches
    for absence in owner.absences {
      expect learned.has(absence) or absence.start + absence.length > outcome.world.now - hour
    }
  }

  outcome
}

test "the rules hold in every second, and every job finishes once things calm down" (seed: u32) {
  set_time_limit(120s)
  _ = audit_troubled(seed)
}

test "the rules hold with several copies, and every job still finishes" (seed: u32) {
  set_time_limit(120s)
  _ = audit_troubled(seed, copies: [2, 2, 3, 9][seed % 4])
}

test "the rules hold with vaults, which take guests too, and every job still finishes" (seed: u32) {
  set_time_limit(120s)
  _ = audit_troubled(seed, copies: [1, 1, 2, 3][seed % 4], has_vaults: true)
}

// A guest that's seen loading from two keepers in turn has had its load moved.
test "the audited offices with two copies move loads, and leave copies on other nodes than keepers" {
  set_time_limit(120s)
  var moved_loads = 0, spare_copies = 0
  for seed in 0..200 {
    var rng = random.new(seed), loading_from = Map<Int, Address>()
    var world = Simulation.new(troubled_office(edit rng, 2).office, :learned, seed)
    while not world.is_over() {
      _ = world.step()
      for desktop in world.desktops {
        guest = desktop.guest else continue
        orders = guest.orders
        if guest.unfinished_load()?.checkpoint != orders.newest { continue }
        earlier = loading_from.put(orders.offer.attempt, orders.load_from) else continue
        moved_loads += Int(earlier != orders.load_from)
      }

      spare_copies += complete_copies(world).count(((checkpoint, node)) => {
        newest = world.matchmaker.jobs[checkpoint.job].newest
        checkpoint == newest.checkpoint and not newest.keepers.has(node)
      })
    }
  }

  expect moved_loads > 5 and spare_copies > 0
}

test "jobs that save after each second of work finish, though the network loses 60%" {
  set_time_limit(120s)
  expect audit_troubled(2_363_107_880).finished_jobs == 3
}

test "the audited offices reach every way that a guest can leave" {
  set_time_limit(120s)
  var seen = Set<Departure>()
  for seed in 0..120 {
    for _, stay in audit_troubled(seed).ledger.stays {
      if stay.departure is some(departure) { seen.add(departure) }
    }
  }

  expect seen == Set.of(Departure.all)
}

test "the same office and seed give the same run" {
  expect audit_troubled(7).ledger.stays == audit_troubled(7).ledger.stays
}

test "the rules hold over days of loosely kept routines" (seed: u32) {
  set_time_limit(120s)
  _ = audit_daily(seed, lateness: 40 * minute)
}

// An offer that's made just after the owner's return, before that's reported, takes the break to
// have overrun. The desktop refuses it, so it has no stay.
test "after two days of a strict routine, each guest is told when the owner will be back" {
  set_time_limit(120s)
  outcome = audit_daily(each(0..8), lateness: 0)
  var checked = 0
  for attempt, _ in outcome.world.ledger.stays {
    (id, offer) = outcome.offers[attempt]
    back =
      outcome.owners[id].visits.first_where(visit => visit.from > offer.idle_since) else continue
    if back.from < 2 * day { continue }

    // An outage may be expected before the owner is.
    outages = outcome.owners[id].expected_outages()
    if offer.expected_until < back.from and outages.has(offer.expected_until) { continue }

    expect offer.expected_until == back.from
    checked += 1
  }

  expect checked > 0
}
