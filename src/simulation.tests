// Worked examples of a whole room. The long and generated checks are in checks/ and audit.tests.
import ./ledger { Tally }
import ./link { Link }
import ./office { Job, Machine }
import ./rooms { has_resumed_work, machine, office_with, repeated, run, tallies, usual_job }

fn Simulation.hosts(self) -> List<Int> { @ledger.stays.map((_, stay) => stay.desktop) }

// A transfer of 5 pieces takes 6 seconds. The run ends a second before the last one is confirmed.
test "a lone desktop finishes a job, with the matchmaker as its keeper" {
  done = run(office_with([machine()]))
  expect tallies(done) == [Tally { useful: 1000, moving: 6, saving: 4 * 6 }]
  expect done.ledger.milestones[0].at == 21 + 6 + 1000 + 4 * 6 - 1
}

// The guest works from 27 to 327, saves until 333, and works on until 400.
test "an evicted job loses only what it hadn't saved, and resumes elsewhere" {
  done = run(office_with([machine(present: [(400, 5000)]), machine()]))
  expect done.hosts() == [0, 1]
  expect tallies(done) == [
    Tally { useful: 300, moving: 6, saving: 6, lost: 67 },
    Tally { useful: 700, moving: 6, saving: 3 * 6 },
  ]
}

// The second save begins at 633.
test "an eviction in the middle of a save falls back on the older checkpoint" {
  done = run(office_with([machine(present: [(636, 5000)]), machine()]))
  expect tallies(done)[0] == Tally { useful: 300, moving: 6, saving: 6 + 3, lost: 300 }
  expect done.finished_jobs == 1
}

test "a job moves on from an unplugged host" {
  done = run(office_with([machine(unplugged: [(400, 5000)]), machine()]))
  expect done.ledger.stays.map((_, stay) => stay.departure) == [:lease_expired, none]
  expect done.finished_jobs == 1
}

test "a job waits for an unplugged keeper that has its only checkpoint" {
  done = run(office_with([machine(present: [(400, 500)]), machine(unplugged: [(350, 2000)])]))
  expect done.ledger.milestones[0].at > 2700
  expect tallies(done).sum(tally => tally.lost) == 67
}

test "a job finishes over a network that loses half of everything" (seed: u8) {
  link = Link { loss: 50, duplicates: 20, max_delay: 8 }
  office = office_with([machine(present: [(400, 900)]), machine(present: [(800, 1200)])], link)
  expect run(office, each(SavePolicy.learned, :fixed(300)), seed).finished_jobs == 1
}

test "a job that no idle stretch could load is never placed" {
  breaks = repeated((60, 100), cycle: 100, times: 50)
  done = run(office_with([machine(present: breaks)], Link { bytes_per_second: 500_000 }))
  expect done.hosts().is_empty()
}

// Breaks of 60 and 300 seconds come by turns, and the job takes 102 to load. The desktop is
// unplugged through the first four, and the job is submitted before the fifth.
test "a job isn't placed in a short break that the desktop has only had while unplugged" {
  present = [(0, 100), (160, 400), (700, 1100), (1160, 1400), (1700, 2100), (2160, 3000)]
  desk = machine(present, unplugged: [(0, 750), (1000, 1750)])
  office = office_with([desk], Link { bytes_per_second: 500_000 })
  job = Job { ..usual_job, submitted_at: 2000 }
  expect run(Office { ..office, duration: 3000, jobs: [job] }).hosts().is_empty()
}

test "after a long outage, the matchmaker learns the last 100 stretches" {
  desk = machine(repeated((5, 10), cycle: 10, times: 150), unplugged: [(20, 1600)])
  learned = run(office_with([desk])).matchmaker.desktops[0].history.stretches
  expect learned.map(stretch => stretch.start) == List.filled_by(100, n => 500 + 10 * n)
}

test "once the stretches are learned, a guest saves just before each one ends" {
  breaks = repeated((300, 400), cycle: 400, times: 12)
  office = office_with([machine(present: breaks), machine(present: [(0, 5000)])])
  learned = run(office, :learned)
  expect learned.finished_jobs == 1 and tallies(learned)[1..].all(tally => tally.lost <= 3)
  expect run(office, :fixed(300)).ledger.milestones[0].progress == 0
}

// The last piece leaves at 400. The matchmaker hears of the eviction at 409, places the job again
// at 410, and hears of the checkpoint at 416.
test "a save that's reported after the job has moved on isn't wasted" {
  slow = Link { min_delay: 8, max_delay: 8 }
  done = run(office_with([machine(present: [(401, 5000)]), machine()], slow), :fixed(308))
  expect done.ledger.stays.map((_, stay) => (stay.resumed_from, stay.departure))
    == [(0, :evicted), (0, :overtaken), (308, none)]
  expect tallies(done).all(tally => tally.lost == 0)
}

// The job's state is 500 pieces, and its first keeper is unplugged for 200 seconds in every 400.
test "a save isn't taken from a steady keeper when an unsteady one comes back" {
  outages = repeated((200, 400), cycle: 400, times: 25)
  machines = [machine(), machine([(0, 10_000)], outages), machine([(0, 10_000)])]
  office = office_with(machines, Link { bytes_per_second: 100_000 })
  expect run(Office { ..office, duration: 10_000 }).finished_jobs == 1
}

// It never falls silent, so each save creeps through to it, unless that takes over 258 seconds.
test "a save ends though its vault is plugged in for only one second at a time" {
  (duration, cycle) = (10_000, each(2, 10, 30, 120))
  keeper: Address = if cycle == 120 { :matchmaker } else { :desktop(2) }
  outages = repeated((1, cycle), cycle, times: duration / cycle)
  vault = Machine { ..machine([(0, duration)], outages), is_vault: true }
  office = Office { ..office_with([machine(), machine([(0, duration)]), vault]), duration }
  var simulation = Simulation.new(office, :fixed(300), 1), saves = List<(Int, List<Address>)>()
  while not simulation.is_over() {
    for event in simulation.step() {
      if event is :adopted(counted) { saves.push((counted.checkpoint.progress, counted.keepers)) }
    }
  }

  expect saves == [(300, [keeper]), (600, [keeper]), (900, [keeper]), (1000, [:matchmaker])]
}

// The job is saved to desktops 1 and 2. After its eviction they're plugged in by turns, each for
// less time than the load of 500 pieces takes.
test "a load finishes in one stay, though its keepers are never plugged in together" {
  keepers = List.filled_by(2, turn => {
    machine([(0, 9000)], repeated((3000 + 300 * turn, 3300 + 300 * turn), cycle: 600, times: 10))
  })

  office = office_with([machine([(3000, 3009)])] + keepers, Link { bytes_per_second: 100_000 })
  job = Job { ..usual_job, work: 9000 }
  done = run(Office { ..office, duration: 6000, copies: 2, jobs: [job] })
  expect done.ledger.stays.map((_, stay) => stay.departure) == [:evicted, none]
  expect has_resumed_work(done)
}
