// The terms that the matchmaker's claims use. In each, `was` is the matchmaker before a change.
part of matchmaker

// Whether an idle stretch should end at `until`, which is the owner's expected return or the next
// expected outage, whichever is sooner.
pub spec fn is_expected_return_or_outage(
  stretches: [Stretch],
  silences: [Seconds],
  start: Seconds,
  now: Seconds,
  until: Seconds,
) -> Bool {
  opaque
  any away: Seconds, outage: Seconds? {
    is_expected_return(stretches, start, now, now + away)
      and is_next_outage(silences, now, outage)
      and until == if outage is some(time) and time < now + away { time } else { now + away }
  }
}

spec fn JobRecord.is_sized_for(self, link: Link) -> Bool {
  @pieces == link.piece_count(@job.state_bytes) and @load_time == link.transfer_time(@pieces)
}

// Whether an offer that's made `now` is true to its job, to the link and to the host's history.
pub spec fn is_fair(
  offer: Offer,
  now: Seconds,
  record: JobRecord,
  link: Link,
  host: DesktopRecord,
) -> Bool {
  job = record.job
  offer.work == job.work
    and (offer.pieces - 1) * link.bytes_per_second < job.state_bytes
    and job.state_bytes <= offer.pieces * link.bytes_per_second
    and link.has_time_for(offer.pieces, offer.load_time)
    and is_expected_return_or_outage(
      host.history.stretches, host.silences.dates, offer.idle_since, now, offer.expected_until,
    )
    and offer.leaves_time(now + link.max_delay, record.newest.checkpoint.progress)
}

// Whether this desktop's job, if it has one, is one that it had before or has been fairly offered.
pub spec fn Matchmaker.has_fair_job(self, id: DesktopId, was: Matchmaker, now: Seconds) -> Bool {
  desktop = @desktops.get(id) else return true
  offer = desktop.placement?.offer else return true
  was.desktops.get(id)?.placement?.offer == offer
    or (desktop.idle_since == offer.idle_since
      and @jobs.get(offer.job) is some(record)
      and is_fair(offer, now, record, @link, desktop))
}

// Whether the link, the jobs, the vaults and the numbers of copies and desktops are as they were.
pub spec fn Matchmaker.has_same_office(self, was: Matchmaker) -> Bool {
  @link == was.link
    and @roster.copies == was.roster.copies
    and @roster.save_order.is_vault == was.roster.save_order.is_vault
    and @desktops.size == was.desktops.size
    and @jobs.size == was.jobs.size
    and every id in 0..@jobs.size { @jobs[id].job == was.jobs[id].job }
}

// Whether the job's newest checkpoint has at least this much progress.
pub spec fn Matchmaker.has_reached(self, job: JobId, progress: Seconds) -> Bool {
  @jobs.get(job) is some(record) and record.newest.checkpoint.progress >= progress
}

// Whether the node is a desktop, and its latest report had the whole checkpoint.
pub spec fn Matchmaker.has_heard_of(self, checkpoint: Checkpoint, node: Address) -> Bool {
  node is :desktop(id) and @desktops.get(id) is some(desktop) and desktop.complete.has(checkpoint)
}

// Whether the node is a desktop, and one of these letters reports that it has the whole
// checkpoint.
pub spec fn is_reported(checkpoint: Checkpoint, node: Address, letters: [Letter]) -> Bool {
  any letter in letters {
    letter.message is :status(status)
      and node == :desktop(status.desktop)
      and status.complete.has(checkpoint)
  }
}

// Whether it knows of a copy on a desktop only from that desktop's own reports.
pub spec fn Matchmaker.hears_soundly(self, was: Matchmaker, inbox: [Letter]) -> Bool {
  every id, desktop in @desktops {
    every checkpoint in desktop.complete {
      was.has_heard_of(checkpoint, :desktop(id)) or is_reported(checkpoint, :desktop(id), inbox)
    }
  }
}

// Whether each job's newest checkpoint is the one that it was, or else is further on and is
// complete, either on the matchmaker's own shelf or by each keeper's report.
pub spec fn Matchmaker.adopts_soundly(self, was: Matchmaker, inbox: [Letter]) -> Bool {
  @jobs.size == was.jobs.size and every id in 0..@jobs.size {
    newest = @jobs[id].newest
    newest == was.jobs[id].newest
      or (newest.checkpoint.progress > was.jobs[id].newest.checkpoint.progress
        and every keeper in newest.keepers {
          keeper is :matchmaker
            or was.has_heard_of(newest.checkpoint, keeper)
            or is_reported(newest.checkpoint, keeper, inbox)
        })
  }
}

// Whether all that has gone from its own shelf is older than its job's newest checkpoint.
pub spec fn Matchmaker.drops_soundly(self, was: Matchmaker) -> Bool {
  every had in was.shelf.complete {
    @shelf.complete.has(had) or @has_reached(had.job, had.progress + 1)
  }
}

// Whether it may send this letter. Only a desktop reports or saves.
pub spec fn Matchmaker.may_send(self, letter: Letter) -> Bool {
  match letter.message {
    :superseded(newest) => @has_reached(newest.job, newest.progress)
    :orders(orders) => not orders.save_to.has(letter.to)
      and orders.newest.job == orders.offer.job
      and @has_reached(orders.offer.job, orders.newest.progress)
    :stored(_) | :fetched(_) => true
    :status(_) | :store(_) | :fetch(_) => false
  }
}

pub spec fn Matchmaker.sends_soundly(self, before: Output, after: Output) -> Bool {
  every letter in after.letters { before.letters.has(letter) or @may_send(letter) }
}

// Whether the events tell of each job's new checkpoint, and of none that's further on than that.
pub spec fn Matchmaker.tells_of_adoptions(
  self,
  was: Matchmaker,
  before: Output,
  after: Output,
) -> Bool {
  @jobs.size == was.jobs.size
    and (every event in before.events { after.events.has(event) })
    and (every event in after.events {
      before.events.has(event)
        or (event is :adopted(counted)
          and @has_reached(counted.checkpoint.job, counted.checkpoint.progress))
    })
    and every id in 0..@jobs.size {
      @jobs[id].newest == was.jobs[id].newest or after.events.has(:adopted(@jobs[id].newest))
    }
}

// This is `adopts_soundly` for the reports that it had already heard.
spec fn Matchmaker.adopts_reported(self, was: Matchmaker) -> Bool {
  @jobs.size == was.jobs.size and every id in 0..@jobs.size {
    newest = @jobs[id].newest
    newest == was.jobs[id].newest
      or (newest.checkpoint.progress > was.jobs[id].newest.checkpoint.progress
        and every keeper in newest.keepers { was.has_heard_of(newest.checkpoint, keeper) })
  }
}

spec fn Matchmaker.has_same_checkpoints(self, was: Matchmaker) -> Bool {
  @jobs.size == was.jobs.size
    and every id in 0..@jobs.size { @jobs[id].newest == was.jobs[id].newest }
}

// Whether the candidate has no job, and is described as its own reports and history have it.
spec fn Matchmaker.is_free(self, candidate: Candidate, now: Seconds) -> Bool {
  desktop = @desktops.get(candidate.desktop) else return false
  desktop.placement is none
    and desktop.idle_since == candidate.idle_since
    and is_expected_return_or_outage(
      desktop.history.stretches,
      desktop.silences.dates,
      candidate.idle_since,
      now,
      now + candidate.expected,
    )
}

spec fn are_distinct(candidates: [Candidate]) -> Bool {
  every later in 0..candidates.size {
    every earlier in 0..later { candidates[earlier].desktop < candidates[later].desktop }
  }
}

// Whether it's holding the offer's job for this desktop, at least until the given time.
pub spec fn Matchmaker.holds(self, host: DesktopId, offer: Offer, until: Seconds) -> Bool {
  @desktops.get(host)?.placement is some(placement)
    and placement.offer == offer
    and until <= placement.lease_until
}

// Whether one of these letters is the desktop's report that it's done with the offer.
pub spec fn is_given_up(host: DesktopId, offer: Offer, letters: [Letter]) -> Bool {
  any letter in letters {
    letter.message is :status(status) and status.desktop == host and status.ends(offer)
  }
}

// Whether each lease still stands, unless it has run out or its desktop has given it up.
pub spec fn Matchmaker.keeps_leases(self, was: Matchmaker, now: Seconds, inbox: [Letter]) -> Bool {
  every host in 0..was.desktops.size {
    if was.desktops[host].placement is some(lease) {
      @holds(host, lease.offer, lease.lease_until)
        or now >= lease.lease_until
        or is_given_up(host, lease.offer, inbox)
    }
  }
}

// Whether it stands by each lease that it has sent, in the same way.
pub spec fn Matchmaker.grants_soundly(
  self,
  before: Output,
  after: Output,
  now: Seconds,
  inbox: [Letter],
) -> Bool {
  every letter in after.letters {
    if not before.letters.has(letter) and letter.message is :orders(orders) {
      letter.to is :desktop(host)
        and (@holds(host, orders.offer, orders.lease_until)
          or now >= orders.lease_until
          or is_given_up(host, orders.offer, inbox))
    }
  }
}

// Whether no lease was granted after `now`, so that a renewal can't shorten one.
pub spec fn Matchmaker.is_not_ahead_of(self, now: Seconds) -> Bool {
  every desktop in @desktops {
    if desktop.placement is some(placement) { placement.lease_until <= now + @roster.lease_length }
  }
}

spec fn Matchmaker.only_adds_leases(self, was: Matchmaker) -> Bool {
  @desktops.size == was.desktops.size and every id in 0..@desktops.size {
    was.desktops[id].placement is none or @desktops[id].placement == was.desktops[id].placement
  }
}

// Whether the job is set aside, no other desktop has it, and the host has reported the idle
// stretch.
spec fn Matchmaker.may_lease(self, host: DesktopId, offer: Offer) -> Bool {
  @jobs.get(offer.job)?.is_placed == true
    and @roster.has_report_since(host, offer.idle_since)
    and every id, desktop in @desktops { id == host or desktop.placement?.offer.job != offer.job }
}
