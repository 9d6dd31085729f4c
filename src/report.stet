// Says how far each job got, and what the borrowed time went on.
import printf
import unicode
import ./ledger { Stay, Tally }
import ./simulation { Simulation }
import ./stranding { Stranding }
import ./units { Seconds, show_length, show_time }

// The sum of several stays.
type Account { tally: Tally = Tally {}, stays: Int = 0, evictions: Int = 0 }

const tally_titles: List<Text> = ["useful", "saving", "moving", "lost", "unsaved"]

pub fn report(run: Simulation, stranding: Stranding) -> Text {
  var by_job = List.filled(run.office.jobs.size, Account {})
  var by_desktop = List.filled(run.desktops.size, Account {}), all = Account {}
  for _, stay in run.ledger.stays {
    tally = run.ledger.tally(stay)
    by_job[stay.job].add(stay, tally)
    by_desktop[stay.desktop].add(stay, tally)
    all.add(stay, tally)
  }

  tables = [job_table(run, by_job), desktop_table(run, by_desktop)].join("\n")
  "{headline(run)}\n{tables}\n{summary(run, all, stranding)}"
}

fn Account.add(edit self, stay: Stay, tally: Tally) {
  @tally.add(tally)
  @stays += 1
  if stay.departure == :evicted { @evictions += 1 }
}

// These are in the order of `tally_titles`.
fn Account.amounts(self) -> List<Seconds> {
  [@tally.useful, @tally.saving, @tally.moving, @tally.lost, @tally.unsaved]
}

fn Account.row(self, name: Str, last_cells: [Text]) -> List<Text> {
  row_of(name, @amounts().map(amount => show_length(amount)), last_cells)
}

fn row_of(name: Str, tally_cells: [Text], last_cells: [Text]) -> List<Text> {
  var row: List<Text> = [name]
  row.extend(tally_cells)
  row.extend(last_cells)
  row
}

fn headline(run: Simulation) -> Text {
  jobs = run.office.jobs.size.with_noun("job", "jobs")
  "Finished {run.finished_jobs.with_commas()} of {jobs} in {show_length(run.now)}.\n"
}

fn job_table(run: Simulation, accounts: [Account]) -> Text {
  var rows: List<List<Text>> = [row_of("job", tally_titles, ["stays", "finished"])]
  for id, job in run.office.jobs {
    account = accounts[id]
    rows.push(account.row(job.name, ["{account.stays}", outcome(run, id, account)]))
  }

  unicode.format_table(rows, [:left, :right, :right, :right, :right, :right, :right, :left])
}

fn outcome(run: Simulation, id: Int, account: Account) -> Text {
  job = run.office.jobs[id]
  milestone = run.ledger.milestones[id]
  if milestone.progress == job.work { return show_time(milestone.at) }
  if job.submitted_at >= run.now { return "no, not yet submitted" }
  if account.stays > 0 { return "no, {milestone.progress * 100 / job.work}% stored" }

  record = run.matchmaker.jobs[id]
  (load_time, needed) = (show_length(record.load_time), show_length(record.needs()))
  "no, never placed (loads in {load_time}, needs {needed} idle)"
}

fn desktop_table(run: Simulation, accounts: [Account]) -> Text {
  var rows: List<List<Text>> = [
    row_of("desktop", tally_titles, ["unused", "evictions", "typical idle"]),
  ]
  for id, machine in run.office.machines {
    account = accounts[id]
    unused = show_length(run.idle_time[id] - account.tally.total())
    typical = run.matchmaker.desktops[id].history.typical_length().map(show_length) else "unknown"
    rows.push(account.row(machine.name, [unused, "{account.evictions}", typical]))
  }

  unicode.format_table(rows, [
    :left,
    :right,
    :right,
    :right,
    :right,
    :right,
    :right,
    :right,
    :right,
  ])
}

fn summary(run: Simulation, all: Account, stranding: Stranding) -> Text {
  borrowed = all.tally.total()
  var text = "Guests borrowed {show_length(borrowed)} of {show_length(run.idle_time.sum())} idle.\n"
  if borrowed > 0 {
    shares = List.filled_by(tally_titles.size, at => {
      "{percentage(all.amounts()[at], borrowed)} {tally_titles[at]}"
    })

    text.add("That was {shares.join(", ")}.\n")
  }

  for id, job in run.office.jobs {
    stranded = stranding.time_of(run, id)
    if stranded == 0 { continue }

    name = printf.replace_control_chars(job.name)
    text.add("{name} was stranded for {show_length(stranded)} by unplugged keepers.\n")
  }

  traffic = run.network.traffic
  text.add("The network lost {traffic.lost.with_commas()} and repeated ")
  text.add("{traffic.repeated.with_commas()} of {traffic.sent.with_noun("message", "messages")}.\n")
  text
}

fn percentage(part: Seconds, whole: Seconds) -> Text {
  "{(100.0 * F64(part) / F64(whole)).to_fixed(1)}%"
}
