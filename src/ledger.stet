// An onlooker's account of what became of every borrowed second.
import ./policy { DesktopId }
import ./protocol { Activity, Departure, Event }
import ./shelf { Attempt, Checkpoint, JobId }
import ./units { Seconds }

// One attempt's time on a desktop.
pub data Stay {
  job: JobId,
  desktop: DesktopId,
  resumed_from: Seconds,
  departure: Departure? = none,
  moving: Seconds = 0,
  working: Seconds = 0,
  saving: Seconds = 0,
  useful: Seconds = 0,  // The part of `working` that the job has kept.
}

pub data Tally {
  useful: Seconds = 0,
  saving: Seconds = 0,
  moving: Seconds = 0,
  lost: Seconds = 0,
  unsaved: Seconds = 0,  // Work that a guest still holds, and could yet save or lose.
}

pub fn Tally.total(self) -> Seconds { @useful + @saving + @moving + @lost + @unsaved }

pub fn Tally.add(edit self, other: Tally) {
  @useful += other.useful
  @saving += other.saving
  @moving += other.moving
  @lost += other.lost
  @unsaved += other.unsaved
}

// How far a job's newest checkpoint has got, and when the matchmaker learned of it.
pub data Milestone { progress: Seconds = 0, at: Seconds = 0 }

pub type Ledger {
  pub readonly stays: Map<Attempt, Stay> = Map(),
  pub readonly milestones: List<Milestone>,  // One for each job.

  // Each job's adopted checkpoints, in order. Of several in a row by one attempt, it's the last.
  adopted: List<List<Checkpoint>>,
}
  // A job's useful time, over all its stays, is just the progress of its newest checkpoint.
  claim every job in 0..@milestones.size {
    @stays.values().sum(stay => if stay.job == job { stay.useful } else { 0 })
      == @milestones[job].progress
  }

  // A stay is credited only with work that it did, and that the job's checkpoint has reached.
  claim every _, stay in @stays {
    0 <= stay.useful <= stay.working
      and @milestones.get(stay.job) is some(milestone)
      and stay.resumed_from + stay.useful <= milestone.progress
  }

pub fn Ledger.new(jobs: Size) -> Ledger {
  Ledger {
    milestones: List.filled(jobs, Milestone {}),
    adopted: List.filled(jobs, List<Checkpoint>()),
  }
}

// The seconds that guests have spent, in all.
pub spec fn Ledger.borrowed(self) -> Seconds {
  @stays.values().sum(stay => stay.moving + stay.working + stay.saving)
}

// Whether no job has gone back, and each is as far on as its furthest checkpoint among the events.
spec fn follow(milestones: [Milestone], before: [Milestone], events: [Event]) -> Bool {
  milestones.size == before.size and every job in 0..milestones.size {
    progress = milestones[job].progress
    progress >= before[job].progress
      and (every event in events {
        if event is :adopted(counted) and counted.checkpoint.job == job {
          counted.checkpoint.progress <= progress
        }
      })
      and (progress == before[job].progress or any event in events {
        event is :adopted(counted)
          and counted.checkpoint.job == job
          and counted.checkpoint.progress == progress
      })
  }
}

// Enters what happened in one second, and what each guest spent it on.
pub fn Ledger.enter_second(edit self, now: Seconds, events: [Event], busy: [(Attempt, Activity)]) {
  claim @borrowed() == (old self).borrowed() + busy.size
  claim follow(@milestones, old @milestones, events)

  for at, event in events {
    invariant @borrowed() == (old self).borrowed()
    invariant follow(@milestones, old @milestones, events[..at])

    @record(now, event)
  }

  for at, (attempt, activity) in busy {
    invariant @borrowed() == (old self).borrowed() + at

    @count_second(attempt, activity)
  }
}

fn Ledger.record(edit self, now: Seconds, event: Event) {
  claim @borrowed() == (old self).borrowed()

  // Work becomes useful only when a checkpoint is adopted, and only for that checkpoint's job.
  claim @milestones.size == (old @milestones).size
  claim every job in 0..@milestones.size {
    @milestones[job].progress
      == if event is :adopted(counted) and counted.checkpoint.job == job {
        counted.checkpoint.progress
      } else {
        (old @milestones)[job].progress
      }
  }

  match event {
    :arrived(desktop, orders) => {
      @begin_stay(orders.offer.attempt, orders.offer.job, desktop, orders.newest.progress)
    }
    :left(attempt, departure) => @stay(attempt).departure = departure
    :adopted(counted) => @credit(now, counted.checkpoint)
  }
}

fn Ledger.begin_stay(
  edit self,
  attempt: Attempt,
  job: JobId,
  desktop: DesktopId,
  resumed_from: Seconds,
) {
  require not @stays.has(attempt), resumed_from <= @milestones[job].progress

  @stays[attempt] = Stay { job, desktop, resumed_from }
}

// Only the advance is useful. If two attempts did the same work, the second one's is lost.
fn Ledger.credit(edit self, now: Seconds, checkpoint: Checkpoint) {
  advance = checkpoint.progress - @milestones[checkpoint.job].progress
  edit stay = @stay(checkpoint.attempt)
  if advance <= 0
      or stay.job != checkpoint.job
      or checkpoint.progress > stay.resumed_from + stay.working {
    panic("an adopted checkpoint holds new work that its attempt did")
  }

  stay.useful += advance
  @milestones[checkpoint.job] = Milestone { progress: checkpoint.progress, at: now }

  edit adopted = @adopted[checkpoint.job]
  if adopted.last()?.attempt == checkpoint.attempt { _ = adopted.pop() }
  adopted.push(checkpoint)
}

fn Ledger.count_second(edit self, attempt: Attempt, activity: Activity) {
  // The second is counted once, under what it was spent on, and nothing else changes.
  claim @borrowed() == (old self).borrowed() + 1
  claim @milestones == old @milestones
  claim @stays.get(attempt) is some(stay)
    and (old @stays).get(attempt) is some(was)
    and stay.moving == was.moving + Int(activity is :moving)
    and stay.working == was.working + Int(activity is :working)
    and stay.saving == was.saving + Int(activity is :saving)

  edit stay = @stay(attempt)
  match activity {
    :moving => stay.moving += 1
    :working => stay.working += 1
    :saving => stay.saving += 1
  }
}

pub fn Ledger.tally(self, stay: Stay) -> Tally {
  claim result.useful + result.saving + result.moving + result.lost + result.unsaved
    == stay.moving + stay.working + stay.saving
  claim result.useful == stay.useful
    and result.saving == stay.saving
    and result.moving == stay.moving

  // Lost time isn't a remainder that can make up for a mistake elsewhere.
  claim if @stays.values().has(stay) { result.lost >= 0 and result.unsaved >= 0 }

  // A guest that has left holds nothing, and one that's still there holds what's past the
  // checkpoint.
  claim result.unsaved
    == if stay.departure is not none {
      0
    } else {
      max(stay.resumed_from + stay.working - @milestones[stay.job].progress, 0)
    }

  ahead = stay.resumed_from + stay.working - @milestones[stay.job].progress
  unsaved = if stay.departure is none and ahead > 0 { ahead } else { 0 }
  Tally {
    useful: stay.useful,
    saving: stay.saving,
    moving: stay.moving,
    lost: stay.working - stay.useful - unsaved,
    unsaved,
  }
}

pub type Fate = useful | lost | unsaved

// What has become of the second of work with which an attempt brought its job to `progress`.
pub fn Ledger.fate_of(self, attempt: Attempt, progress: Seconds) -> Fate {
  stay = @stay(attempt)
  first = @adopted[stay.job].first_where(checkpoint => checkpoint.progress >= progress)
    else return if stay.departure is none { :unsaved } else { :lost }
  if first.attempt == attempt { :useful } else { :lost }
}

pub fn Ledger.stay_of(self, attempt: Attempt) -> Stay { @stay(attempt) }

fn Ledger.stay(self, attempt: Attempt) -> edit Stay {
  @stays.get(attempt) else panic("a guest arrives before it does anything")
}
