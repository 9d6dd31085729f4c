import random
import ./ledger { Tally }
import ./trials { troubled_office }

// A desktop's sample of one second, and how far that left its guest's job.
data Seen { sample: Sample, progress: Seconds }

// A guest that's still there has lost work only if another attempt's save was reported late.
fn shows_late_report(run: Simulation) -> Bool {
  run.ledger.stays.any((_, stay) => stay.departure is none and run.ledger.tally(stay).lost > 0)
}

// Marks every second of a run, which often ends while the jobs are still going. Returns true if the
// run had a late report.
fn check_marks(seed: Int) -> Bool {
  var rng = random.new(seed)
  var office = troubled_office(edit rng).office
  office.duration = rng.between(1000, 3000)

  var run = Simulation.new(office, :learned, seed), seconds = List<Seen>(), had_late_report = false
  while not run.is_over() {
    if not run.step().is_empty() and shows_late_report(run) { had_late_report = true }
    for desktop in run.desktops {
      seconds.push(Seen { sample: sample_of(desktop), progress: desktop.guest?.progress else 0 })
    }
  }

  // A job's letter is on each second of its stored work, and on none of them twice.
  marks = seconds.map(seen => (mark(run, seen.sample), seen.progress))
  for id, milestone in run.ledger.milestones {
    useful = marks.filter(((text, _)) => text == letter_of(id)).map(((_, progress)) => progress)
    expect useful.sorted() == List.filled_by(milestone.progress, at => at + 1)
  }

  // The other marks add up to what the report says.
  var all = Tally {}
  for _, stay in run.ledger.stays { all.add(run.ledger.tally(stay)) }
  for (symbol, total) in [
    (">", all.moving),
    ("s", all.saving),
    ("x", all.lost),
    ("?", all.unsaved),
  ] {
    expect marks.count(((text, _)) => text == symbol) == total
  }

  had_late_report
}

test "each second's mark says what became of that second" (seed: u32) { _ = check_marks(seed) }

test "the marks are right in runs with a late report, which are rare" {
  set_time_limit(120s)
  var late_reports = 0
  for seed in 0..700 { late_reports += Int(check_marks(seed)) }
  expect late_reports > 0
}
