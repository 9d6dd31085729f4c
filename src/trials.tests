// Made-up offices for the audit.
import random
import ./link { Link }
import ./office { Copies, Job, Machine, Office, Period, Schedule }
import ./office_file
import ./units { day, hour, minute, show_length }

// Owners and outages are done with soon after this time, so every job should finish in the end.
const troubled_until = 1500

// `visits` has each owner's hours as they were drawn, so the audit needn't ask a Schedule.
pub data Trial { office: Office, visits: List<List<Period>> }

fn random_periods(edit rng: random.Rng, most_periods: Int, longest: Int) -> List<Period> {
  List.filled_by(rng.between(0, most_periods), _ => {
    from = rng.below(troubled_until)
    Period { from, to: from + rng.between(1, longest) }
  })
}

// Owners come and go every few seconds, and the network is often very poor. The smallest rooms
// have one peer too few for their copies.
pub fn troubled_office(edit rng: random.Rng, copies: Copies = 1) -> Trial {
  link = Link {
    bytes_per_second: 1000,
    loss: [0, 10, 30, 60][rng.below(4)],
    duplicates: [0, 20, 100][rng.below(3)],
    max_delay: [1, 4, 30][rng.below(3)],
  }

  jobs = List.filled_by(rng.between(1, 4), _ => Job {
    name: "job",
    work: rng.between(1, 500),
    state_bytes: rng.between(1000, 12_000),
    submitted_at: rng.below(300),
  })

  var machines = List<Machine>(), visits = List<List<Period>>()
  for _ in 0..rng.between(copies, copies + 3) {
    present = random_periods(edit rng, 20, [2, 60][rng.below(2)])
    unplugged = Schedule.of(random_periods(edit rng, 2, 400))
    machines.push(Machine { name: "desk", present: Schedule.of(present), unplugged })
    visits.push(present)
  }

  Trial { office: Office { duration: 50_000, link, copies, jobs, machines }, visits }
}

// In a daily office, owners and outages come on each of this many days, and then no more.
const working_days = 4

// Two or three visits in a day, which may run past midnight. The breaks can be too short for a job.
fn random_routine(edit rng: random.Rng) -> List<Period> {
  var from = rng.between(3 * hour, 16 * hour)
  List.filled_by(rng.between(2, 3), _ => {
    visit = Period { from, to: from + rng.between(90 * minute, 3 * hour) }
    from = visit.to + [2 * minute, 10 * minute, 50 * minute][rng.below(3)]
    visit
  })
}

fn line_for(keyword: Str, days: Str, period: Period) -> Text {
  "{keyword} {days} {show_length(period.from % day)}-{show_length(period.to % day)}\n"
}

// Each owner keeps to a routine, up to `lateness` behind it. The office is read from text, so the
// audit covers all the way from the user's hours to the guest's eviction.
pub fn daily_office(edit rng: random.Rng, lateness: Int) -> Trial {
  var text = "run 10d\nspeed 1MB/s\nduplicates 5%\n"
  text.add("loss {[0, 5, 20][rng.below(3)]}%\ndelay 1s-{[1, 5][rng.below(2)]}s\n")

  // The last job comes when there's a pattern to go by.
  for number in [1, 2, 3] {
    work = rng.between(4 * hour, 14 * hour)
    megabytes = [5, 100, 900][rng.below(3)]
    text.add("job j{number} {work}s {megabytes}MB from {number} {show_length(rng.below(day))}\n")
  }

  visits = List.filled_by(rng.between(1, 3), id => {
    outage = rng.below(23 * hour)
    text.add("desktop d{id}\n")
    text.add(line_for("unplugged", "1-{working_days}", Period {
      from: outage,
      to: outage + 20 * minute,
    }))

    routine = random_routine(edit rng)
    var periods = List<Period>()
    for midnight in 0..working_days * day by day {
      for usual in routine {
        shift = midnight + rng.between(0, lateness)
        visit = Period { from: usual.from + shift, to: usual.to + shift }
        text.add(line_for("present", "{visit.from / day + 1}", visit))
        periods.push(visit)
      }
    }

    periods
  })

  Trial { office: office_file.parse(text) catch mistake { panic("{mistake.message}") }, visits }
}
