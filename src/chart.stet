// Draws each day of a run, with a row for each desktop.
import unicode
import ./desktop { Desktop }
import ./protocol { Activity }
import ./shelf { Attempt, JobId }
import ./simulation { Simulation }
import ./units { Seconds, day, minute }

// Each mark shows the middle second of this much time.
const mark_length = 20 * minute
const marks_per_day = day / mark_length
const ruler = "0h       3h       6h       9h       12h      15h      18h      21h"

// Whether work was useful is known only later, so a sample says how far the job had got.
type Sample = owner | unused | guest(attempt: Attempt, activity: Activity, progress: Seconds)

// There's a column for each mark, with a sample for each desktop.
pub type Chart { columns: List<List<Sample>> = [] }

pub fn Chart.new() -> Chart { Chart {} }

// Call this after each step.
pub fn Chart.watch(edit self, run: Simulation) {
  if run.now % mark_length != mark_length / 2 { return }

  @columns.push(run.desktops.map(sample_of))
}

fn sample_of(desktop: Desktop) -> Sample {
  guest = desktop.guest else return if desktop.idle_since is none { :owner } else { :unused }
  :guest(guest.orders.offer.attempt, guest.activity(), guest.progress)
}

pub fn Chart.draw(self, run: Simulation) -> Text {
  var rows = List<List<Text>>()
  for first in 0..@columns.size by marks_per_day {
    columns = @columns[first..].first_items(marks_per_day)
    rows.push(["day {first / marks_per_day + 1}", ruler])
    for id, machine in run.office.machines {
      rows.push([machine.name, columns.map(column => mark(run, column[id])).join("")])
    }

    rows.push([])
  }

  var letters = List<List<Text>>()
  for id, job in run.office.jobs { letters.push([letter_of(id), job.name]) }

  unicode.format_table(rows, [])
    + "# owner   . unused   > moving   s saving   x lost   ? unsaved   A-Z useful work on:\n"
    + unicode.format_table(letters, [])
}

fn mark(run: Simulation, sample: Sample) -> Text {
  match sample {
    :owner => "#"
    :unused => "."
    :guest(_, :moving, _) => ">"
    :guest(_, :saving, _) => "s"
    :guest(attempt, :working, progress) => match run.ledger.fate_of(attempt, progress) {
      :useful => letter_of(run.ledger.stay_of(attempt).job)
      :lost => "x"
      :unsaved => "?"
    }
  }
}

// After Z the letters begin again.
fn letter_of(job: JobId) -> Text { "{Char('A' + u8(job % 26))}" }
