import random
import ./office { Copies }
import ./trials { troubled_office }

// These two are about the second that has just been run.
fn is_unplugged(run: Simulation, id: Int) -> Bool {
  run.office.machines[id].unplugged.periods.any(outage => outage.from < run.now <= outage.to)
}

fn is_stranded(run: Simulation, job: JobId) -> Bool {
  run.desktops.all(desktop => desktop.guest?.orders.offer.job != job)
    and run.matchmaker.jobs[job].newest.keepers.all(
      keeper => keeper is :desktop(id) and is_unplugged(run, id)
    )
}

// Returns how long the jobs were stranded in all.
fn check_stranding(seed: Int, copies: Copies) -> Seconds {
  var rng = random.new(seed)
  office = Office { ..troubled_office(edit rng, copies).office, duration: 2000 }
  var run = Simulation.new(office, :learned, seed), stranding = Stranding.new(office.jobs.size)
  var counted = List.filled(office.jobs.size, 0)
  while not run.is_over() {
    events = run.step()
    stranding.watch(run, events)
    unplugged = run.desktops.count(desktop => is_unplugged(run, desktop.id))
    for job, edit seconds in counted {
      expect unplugged >= copies or stranding.time_of(run, job) == seconds

      seconds += Int(is_stranded(run, job))
      expect stranding.time_of(run, job) == seconds
    }
  }

  counted.sum()
}

test "stranded time is right after every second, and needs as many outages as copies" (seed: u32) {
  _ = check_stranding(seed, each(1, 2, 3))
}

test "the troubled offices often strand a job, and sometimes one with two copies" {
  (copies, least) = each((1, 20), (2, 3))
  var stranded = 0
  for seed in 0..200 { stranded += Int(check_stranding(seed, copies) > 0) }
  expect stranded > least
}
