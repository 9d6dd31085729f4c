// An onlooker's account of how long each job was stranded: on no desktop, while every keeper of its
// newest checkpoint was unplugged.
import ./office { Machine, Office, is_within }
import ./protocol { Address, Event, are_desktops_in_order }
import ./shelf { JobId }
import ./simulation { Simulation }
import ./units { Seconds }

// How a job has stood since its latest event, and how long it had been stranded before that.
type Spell {
  since: Seconds = 0,
  is_hosted: Bool = false,
  keepers: List<Address> = [:matchmaker],
  stranded_before: Seconds = 0,
}

// There's a spell for each job. Only an event costs time, however many jobs are waiting.
pub type Stranding { spells: List<Spell> }

pub fn Stranding.new(jobs: Size) -> Stranding { Stranding { spells: List.filled(jobs, Spell {}) } }

// Call this after each step, with its events.
pub fn Stranding.watch(edit self, run: Simulation, events: [Event]) {
  for event in events {
    match event {
      :arrived(_, orders) => {
        @begin_spell(run, orders.offer.job)
        @spells[orders.offer.job].is_hosted = true
      }
      :left(attempt, _) => {
        job = run.ledger.stay_of(attempt).job
        @begin_spell(run, job)
        @spells[job].is_hosted = false
      }
      :adopted(counted) => {
        @begin_spell(run, counted.checkpoint.job)
        @spells[counted.checkpoint.job].keepers = counted.keepers
      }
    }
  }
}

// How long the job has been stranded so far, in all.
pub fn Stranding.time_of(self, run: Simulation, job: JobId) -> Seconds {
  @spells[job].stranded_until(run.now, run.office)
}

// The second that has just been run is the new spell's first.
fn Stranding.begin_spell(edit self, run: Simulation, job: JobId) {
  edit spell = @spells[job]
  spell.stranded_before = spell.stranded_until(run.now - 1, run.office)
  spell.since = run.now - 1
}

fn Spell.stranded_until(self, end: Seconds, office: Office) -> Seconds {
  @stranded_before + if @is_hosted { 0 } else { time_unplugged(@keepers, @since, end, office) }
}

// How long the keepers were all unplugged at once.
fn time_unplugged(keepers: [Address], from: Seconds, to: Seconds, office: Office) -> Seconds {
  var total = 0, time = from
  while time < to {
    var next = to, are_all_unplugged = true
    for keeper in keepers {
      :desktop(id) = keeper else return 0
      outages = office.machines[id].unplugged
      next = outages.next_change(time, next)
      if not outages.covers(time) { are_all_unplugged = false }
    }

    if are_all_unplugged { total += next - time }
    time = next
  }

  total
}

spec fn is_cut_off(machine: Machine, time: Seconds) -> Bool {
  is_within(time, machine.unplugged.periods)
}

spec fn are_unplugged(keepers: [Address], machines: [Machine], time: Seconds) -> Bool {
  every keeper in keepers {
    keeper is :desktop(id) and machines.get(id) is some(machine) and is_cut_off(machine, time)
  }
}

// While fewer desktops are unplugged than the office keeps copies, no job is stranded.
pub proof fn few_outages_strand_no_job(run: Simulation, time: Seconds) {
  require run.office.machines.count(machine => is_cut_off(machine, time)) < run.office.copies
  claim every record in run.matchmaker.jobs {
    not are_unplugged(record.newest.keepers, run.office.machines, time)
  } by {
    each_keeper_is_an_outage(record.newest.keepers, run.office.machines, time)
  }
}

proof fn each_keeper_is_an_outage(keepers: [Address], machines: [Machine], time: Seconds) {
  decreases keepers.size
  claim if are_desktops_in_order(keepers) and are_unplugged(keepers, machines, time) {
    machines.count(machine => is_cut_off(machine, time)) >= keepers.size
  }

  if keepers.last() is some(:desktop(id)) and 0 <= id < machines.size {
    each_keeper_is_an_outage(keepers[..keepers.size - 1], machines[..id], time)
  }
}
