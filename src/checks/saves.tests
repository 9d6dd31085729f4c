// Checks on generated outages that a save ends, and that it begins at the right keepers.
import random
import ../link { Link }
import ../office { Copies, Job, Machine, Office }
import ../rooms {
  flickering_desk, machine, office_with, part_of, schedule, unsteady_desk, usual_job,
}
import ../samples { lease }
import ../simulation { Simulation }
import ../units { Seconds, minute }

// Runs the office, and checks that no save on its first desktop takes longer than this.
fn run_with_saves_within(longest: Seconds, office: Office, seed: Int) -> Simulation {
  var simulation = Simulation.new(office, :fixed(300), seed), saving_for = 0
  while not simulation.is_over() {
    _ = simulation.step()
    is_saving = simulation.desktops[0].guest?.activity() == :saving
    saving_for = if is_saving { saving_for + 1 } else { 0 }
    expect saving_for <= longest
  }

  simulation
}

fn check_saves_end(seed: Int, copies: Copies, has_vaults: Bool = false) {
  var rng = random.new(seed)
  duration = 20_000
  peers = List.filled_by(rng.between(copies, copies + 2), _ => unsteady_desk(edit rng, duration))
  link = Link { bytes_per_second: 1000 * rng.between(80, 500), max_delay: rng.between(1, 5) }
  machines = ([machine()] + peers).map(desk => {
    Machine { ..desk, is_vault: has_vaults and rng.chance(0.5) }
  })

  office = Office { ..office_with(machines, link), duration, copies }

  // It takes up to 3 minutes to give a keeper up. The matchmaker is the last one.
  one_try = link.transfer_time(link.piece_count(usual_job.state_bytes)) + 3 * minute
  done = run_with_saves_within((peers.size - copies + 2) * one_try, office, seed)
  expect done.finished_jobs == 1
}

test "however its peers are unplugged, a save takes at most one try for each keeper" (seed: u32) {
  check_saves_end(seed, 1)
}

test "a save of several copies takes at most one more try for each spare keeper" (seed: u32) {
  check_saves_end(seed, 2 + seed % 3)
}

test "however often vaults come and go, a save takes at most one try for each keeper" (seed: u32) {
  check_saves_end(seed, 1 + seed % 4, has_vaults: true)
}

// The host is plugged in for 20 seconds or more of each cycle, which is enough to keep its lease.
// A peer may be steady, fall silent, or stay in touch without ever being there when the host is.
test "a save ends, whichever desktops come and go, its host too" (seed: u32) {
  var rng = random.new(seed)
  (duration, cycle, copies) = (40_000, 10 * rng.between(3, 10), Copies(rng.between(1, 3)))
  host_hours = part_of(edit rng, cycle, least: 20)
  host = Machine { ..flickering_desk(cycle, host_hours, duration), present: schedule([]) }
  peers = List.filled_by(rng.between(copies, copies + 2), _ => {
    peer = match rng.below(4) {
      0 => machine(present: [(0, duration)])
      1 => unsteady_desk(edit rng, duration)
      else => flickering_desk(cycle, part_of(edit rng, cycle, least: 1), duration)
    }

    Machine { ..peer, is_vault: rng.chance(0.3) }
  })

  link = Link { bytes_per_second: 1000 * rng.between(300, 5000) }
  office = Office { ..office_with([host] + peers, link), duration, copies }

  // Each spare keeper may be tried until it's overdue. Then the matchmaker gets a piece in all but
  // two of the seconds that the host is plugged in.
  pieces = link.piece_count(usual_job.state_bytes)
  one_try = 2 * (link.transfer_time(pieces) + lease)
  last_try = (pieces.ceil_div(host_hours.to - host_hours.from - 2) + 1) * cycle
  done = run_with_saves_within((peers.size - copies + 1) * one_try + last_try, office, seed)
  expect done.ledger.milestones[0].progress > 0
}

// The desktops that the matchmaker has a report from that's less than a lease old.
fn Simulation.in_touch(self, second: Seconds) -> List<Int> {
  ids = List.filled_by(@desktops.size, id => id)
  ids.filter(id => @matchmaker.roster.reported_at[id] is some(time) and second - time < lease)
}

// The host is desktop 0. A save's first pieces show on their keepers' shelves a second later.
test "however soon it follows another, a save begins at the first desktops in touch" (seed: u32) {
  var rng = random.new(seed)
  (duration, copies) = (4000, Copies(rng.between(1, 3)))
  peers = List.filled_by(rng.between(copies, copies + 2), _ => {
    Machine { ..unsteady_desk(edit rng, duration), is_vault: rng.chance(0.5) }
  })

  link = Link { bytes_per_second: 1000 * rng.between(500, 20_000) }
  job = Job { ..usual_job, work: duration }
  office = Office { duration, link, copies, jobs: [job], machines: [machine()] + peers }
  order = List.filled_by(peers.size, at => at + 1).sorted_by(id => not peers[id - 1].is_vault)

  var simulation = Simulation.new(office, :fixed(rng.between(1, 15)), seed)
  var in_touch = List<List<Int>>(), latest_progress = 0, due_at: List<Int>? = none, checked = 0
  while not simulation.is_over() {
    second = simulation.now
    _ = simulation.step()
    in_touch.push(simulation.in_touch(second))
    if due_at.take() is some(keepers) {
      reached = order.filter(id => {
        simulation.desktops[id].shelf.partial.any((kept, _) => kept.progress == latest_progress)
      })

      expect reached == keepers.filter(id => not office.machines[id].unplugged.covers(second))
      checked += 1
    }

    guest = simulation.desktops[0].guest else continue
    if guest.activity() is not :saving or guest.progress == latest_progress { continue }
    latest_progress = guest.progress

    // Who's in touch can change during the second in which orders are sent.
    sent_at = guest.orders.lease_until - lease
    if in_touch[sent_at] != in_touch[sent_at - 1] { continue }

    able = order.filter(id => in_touch[sent_at].has(id))
    due_at = if able.size < copies { [] } else { copy able[..copies] }
  }

  expect checked > 0
}
