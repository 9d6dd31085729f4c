// The terms that the matchmaker's claims use. In each, `was` is the matchmaker before a change.
part of matchmaker

// Whether an offer that's made `now` is true to its job, to the link and to the host's history.
pub spec fn is_fair(offer: Offer, now: Seconds, job: Job, link: Link, past: History) -> Bool {
  offer.work == job.work
    and (offer.pieces - 1) * link.bytes_per_second < job.state_bytes
    and job.state_bytes <= offer.pieces * link.bytes_per_second
    and link.has_time_for(offer.pieces, offer.load_time)
    and is_expected_end(past.stretches, offer.idle_since, now, offer.expected_until)
    and now + link.max_delay + offer.load_time <= offer.expected_until
}

// Whether this desktop's job, if it has one, is one that it had before or has been fairly offered.
pub spec fn Matchmaker.has_fair_job(self, id: DesktopId, was: Matchmaker, now: Seconds) -> Bool {
  desktop = @desktops.get(id) else return true
  offer = desktop.placement?.offer else return true
  was.desktops.get(id)?.placement?.offer == offer
    or (desktop.idle_since == offer.idle_since
      and @jobs.get(offer.job) is some(record)
      and is_fair(offer, now, record.job, @link, desktop.history))
}

// Whether the link, the jobs and the number of desktops are as they were.
pub spec fn Matchmaker.has_same_office(self, was: Matchmaker) -> Bool {
  @link == was.link
    and @desktops.size == was.desktops.size
    and @jobs.size == was.jobs.size
    and every id in 0..@jobs.size { @jobs[id].job == was.jobs[id].job }
}

// Whether the job's newest checkpoint has at least this much progress.
pub spec fn Matchmaker.has_reached(self, job: JobId, progress: Seconds) -> Bool {
  @jobs.get(job) is some(record) and record.newest.checkpoint.progress >= progress
}

// Whether the holder is a desktop, and one of these letters reports that it has the whole
// checkpoint.
pub spec fn is_reported(stored: Stored, letters: [Letter]) -> Bool {
  any letter in letters {
    letter.message is :status(status) and status.vouches_for(stored)
  }
}

// Whether each job's newest checkpoint is the one that it was, or else is further on and is
// complete, either on the matchmaker's own shelf or by its holder's report.
pub spec fn Matchmaker.adopts_soundly(self, was: Matchmaker, inbox: [Letter]) -> Bool {
  @jobs.size == was.jobs.size and every id in 0..@jobs.size {
    newest = @jobs[id].newest
    newest == was.jobs[id].newest
      or (newest.checkpoint.progress > was.jobs[id].newest.checkpoint.progress
        and (newest.holder is :matchmaker or is_reported(newest, inbox)))
  }
}

// Whether all that has gone from its own shelf is older than its job's newest checkpoint.
pub spec fn Matchmaker.drops_soundly(self, was: Matchmaker) -> Bool {
  every had in was.shelf.complete {
    @shelf.complete.has(had) or @has_reached(had.job, had.progress + 1)
  }
}

// Whether it may send this letter. Only a desktop reports or saves.
pub spec fn Matchmaker.may_send(self, letter: Letter) -> Bool {
  match letter.message {
    :superseded(newest) => @has_reached(newest.job, newest.progress)
    :orders(orders) => orders.keeper != letter.to
    :stored(_) | :fetched(_) => true
    :status(_) | :store(_) | :fetch(_) => false
  }
}

pub spec fn Matchmaker.sends_soundly(self, before: Output, after: Output) -> Bool {
  every letter in after.letters { before.letters.has(letter) or @may_send(letter) }
}

// This is `adopts_soundly` for one report.
spec fn Matchmaker.adopts_from(self, was: Matchmaker, status: Status) -> Bool {
  @jobs.size == was.jobs.size and every id in 0..@jobs.size {
    newest = @jobs[id].newest
    newest == was.jobs[id].newest
      or (newest.checkpoint.progress > was.jobs[id].newest.checkpoint.progress
        and status.vouches_for(newest))
  }
}

spec fn Matchmaker.has_same_checkpoints(self, was: Matchmaker) -> Bool {
  @jobs.size == was.jobs.size
    and every id in 0..@jobs.size { @jobs[id].newest == was.jobs[id].newest }
}

// Whether the candidate has no job, and is described as its own reports and history have it.
spec fn Matchmaker.is_free(self, candidate: Candidate, now: Seconds) -> Bool {
  desktop = @desktops.get(candidate.desktop) else return false
  desktop.placement is none
    and desktop.idle_since == candidate.idle_since
    and is_expected_end(
      desktop.history.stretches,
      candidate.idle_since,
      now,
      now + candidate.expected,
    )
}

spec fn are_distinct(candidates: [Candidate]) -> Bool {
  every later in 0..candidates.size {
    every earlier in 0..later { candidates[earlier].desktop < candidates[later].desktop }
  }
}
