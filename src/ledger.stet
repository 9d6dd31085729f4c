// An onlooker's account of what became of every borrowed second.
import ./policy { DesktopId }
import ./protocol { Activity, Departure, Event }
import ./shelf { Attempt, JobId }
import ./units { Seconds }

// One attempt's time on a desktop.
pub data Stay {
  job: JobId,
  desktop: DesktopId,
  resumed_from: Seconds,
  departure: Departure? = none,
  moving: Seconds = 0,
  working: Seconds = 0,
  saving: Seconds = 0,
  useful: Seconds = 0,  // The part of `working` that the job has kept.
}

pub data Tally {
  useful: Seconds = 0,
  saving: Seconds = 0,
  moving: Seconds = 0,
  lost: Seconds = 0,
  unsaved: Seconds = 0,  // Work that a guest still holds, and could yet save or lose.
}

pub fn Tally.total(self) -> Seconds { @useful + @saving + @moving + @lost + @unsaved }

pub fn Tally.add(edit self, other: Tally) {
  @useful += other.useful
  @saving += other.saving
  @moving += other.moving
  @lost += other.lost
  @unsaved += other.unsaved
}

// How far a job's newest checkpoint has got, and when the matchmaker learned of it.
pub data Milestone { progress: Seconds = 0, at: Seconds = 0 }

pub type Ledger {
  pub readonly stays: Map<Attempt, Stay> = Map(),
  pub readonly milestones: List<Milestone>,  // One for each job.
}

pub fn Ledger.new(jobs: Size) -> Ledger { Ledger { milestones: List.filled(jobs, Milestone {}) } }

pub fn Ledger.record(edit self, now: Seconds, event: Event) {
  match event {
    :arrived(desktop, orders) => {
      resumed_from = orders.newest.checkpoint.progress
      @stays[orders.offer.attempt] = Stay { job: orders.offer.job, desktop, resumed_from }
    }
    :left(attempt, departure) => @stay(attempt).departure = departure
    :adopted(stored) => {
      // Only the advance is useful. If two attempts did the same work, the second one's is lost.
      checkpoint = stored.checkpoint
      advance = checkpoint.progress - @milestones[checkpoint.job].progress
      @stay(checkpoint.attempt).useful += advance
      @milestones[checkpoint.job] = Milestone { progress: checkpoint.progress, at: now }
    }
  }
}

pub fn Ledger.count_second(edit self, attempt: Attempt, activity: Activity) {
  edit stay = @stay(attempt)
  match activity {
    :moving => stay.moving += 1
    :working => stay.working += 1
    :saving => stay.saving += 1
  }
}

pub fn Ledger.tally(self, stay: Stay) -> Tally {
  claim result.useful + result.saving + result.moving + result.lost + result.unsaved
    == stay.moving + stay.working + stay.saving

  ahead = stay.resumed_from + stay.working - @milestones[stay.job].progress
  unsaved = if stay.departure is none and ahead > 0 { ahead } else { 0 }
  Tally {
    useful: stay.useful,
    saving: stay.saving,
    moving: stay.moving,
    lost: stay.working - stay.useful - unsaved,
    unsaved,
  }
}

pub fn Ledger.stay_of(self, attempt: Attempt) -> Stay { @stay(attempt) }

fn Ledger.stay(self, attempt: Attempt) -> edit Stay {
  @stays.get(attempt) else panic("a guest arrives before it does anything")
}
