import random
import ./trials { troubled_office }

// The ticket's words, for the second that has just been run.
fn is_stranded(run: Simulation, job: JobId) -> Bool {
  run.desktops.all(desktop => desktop.guest?.orders.offer.job != job)
    and run.matchmaker.jobs[job].newest.keepers.all(keeper => {
      :desktop(id) = keeper else return false
      run.office.machines[id].unplugged.periods.any(outage => outage.from < run.now <= outage.to)
    })
}

// Returns how long the jobs were stranded in all.
fn check_stranding(seed: Int) -> Seconds {
  var rng = random.new(seed)
  office = Office { ..troubled_office(edit rng).office, duration: 2000 }
  var run = Simulation.new(office, :learned, seed), stranding = Stranding.new(office.jobs.size)
  var counted = List.filled(office.jobs.size, 0)
  while not run.is_over() {
    events = run.step()
    stranding.watch(run, events)
    for job, edit seconds in counted {
      seconds += Int(is_stranded(run, job))
      expect stranding.time_of(run, job) == seconds
    }
  }

  counted.sum()
}

test "a job's stranded time is right after every second" (seed: u32) { _ = check_stranding(seed) }

test "the troubled offices often strand a job" {
  var stranded = 0
  for seed in 0..200 { stranded += Int(check_stranding(seed) > 0) }
  expect stranded > 20
}
