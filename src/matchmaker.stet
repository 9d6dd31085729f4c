// The rules of the one node that's always on. It knows a desktop only from that desktop's reports.
part matchmaker_terms

import ./history { History, Stretch, is_expected_return }
import ./keepers { Route }
import ./link { Link, PieceCount }
import ./office { Copies, Job }
import ./policy { Candidate, DesktopId, SavePolicy, choose_desktop, time_needed }
import ./protocol {
  Address, Counted, Letter, Offer, Orders, Output, Status, are_desktops_in_order, heartbeat,
  serve_shelf,
}
import ./roster { Roster }
import ./save_order { SaveOrder }
import ./shelf { Attempt, Checkpoint, JobId, Shelf }
import ./silences { Silences, is_next_outage }
import ./units { Seconds }

// A lease lasts for the time that this many heartbeats should take to get there and back.
const heartbeats_per_lease = 12

pub type JobRecord {
  pub readonly job: Job,
  pub readonly pieces: PieceCount,
  pub readonly load_time: Seconds,
  pub readonly newest: Counted,
  is_placed: Bool = false,
}

pub type DesktopRecord {
  pub readonly history: History,
  pub readonly silences: Silences = Silences.new(),
  idle_since: Seconds? = none,
  pub readonly complete: List<Checkpoint> = [],  // The checkpoints in its latest report.
  pub readonly placement: Placement? = none,
}

pub data Placement { offer: Offer, route: Route, lease_until: Seconds }

pub type Matchmaker {
  pub readonly link: Link,
  pub readonly roster: Roster,
  policy: SavePolicy,
  pub readonly shelf: Shelf,
  pub readonly jobs: List<JobRecord>,
  pub readonly desktops: List<DesktopRecord>,
  last_attempt: Attempt = 0,
}
  claim @roster.size() == @desktops.size and @roster.lease_length == lease_length(@link)

  // Each job's pieces and load time are those of its whole state, on this link.
  claim every record in @jobs { record.is_sized_for(@link) }

  // If it says that a job's newest checkpoint is on its own shelf, all of that checkpoint is there.
  claim every id, record in @jobs {
    record.newest.checkpoint.job == id
      and (not record.newest.keepers.has(:matchmaker)
        or @shelf.complete.has(record.newest.checkpoint))
  }

  // Otherwise it names as many different desktops as the office asks for.
  claim every record in @jobs { record.newest.has_copies(@roster.copies) }

  // A job is leased to one desktop at most.
  claim every desktop in @desktops {
    if desktop.placement is some(placement) { @jobs.get(placement.offer.job)?.is_placed == true }
  }
  claim every one in 0..@desktops.size {
    every other in 0..@desktops.size {
      if one != other
          and @desktops[one].placement is some(a)
          and @desktops[other].placement is some(b) {
        a.offer.job != b.offer.job
      }
    }
  }

  // It knows of an idle stretch only from a report, so any later report is from after its start.
  claim every id, desktop in @desktops {
    if desktop.idle_since is some(start) { @roster.has_report_since(id, start) }
  }
  claim every id, desktop in @desktops {
    if desktop.placement is some(placement) {
      @roster.has_report_since(id, placement.offer.idle_since)
    }
  }

pub fn Matchmaker.new(
  link: Link,
  copies: Copies,
  policy: SavePolicy,
  jobs: [Job],
  save_order: SaveOrder,
) -> Matchmaker {
  claim result.link == link
    and result.roster.copies == copies
    and result.roster.save_order == save_order
  claim result.desktops.size == save_order.is_vault.size and result.jobs.size == jobs.size
  claim every id in 0..jobs.size { result.jobs[id].job == jobs[id] }
  claim every desktop in result.desktops {
    desktop.placement is none and desktop.complete.is_empty()
  }

  claim every record in result.jobs {
    record.newest.keepers == [:matchmaker] and record.newest.checkpoint.progress == 0
  }

  Matchmaker {
    link,
    roster: Roster.new(copies, save_order, lease_length(link)),
    policy,
    shelf: Shelf.new(List.filled_by(jobs.size, id => Checkpoint.original(id))),
    jobs: List.filled_by(jobs.size, id => JobRecord.new(id, jobs[id], link)),
    desktops: List.filled(save_order.is_vault.size, DesktopRecord { history: History.new() }),
  }
}

fn JobRecord.new(id: JobId, job: Job, link: Link) -> JobRecord {
  pieces = link.piece_count(job.state_bytes)
  JobRecord {
    job,
    pieces,
    load_time: link.transfer_time(pieces),
    newest: Counted { checkpoint: Checkpoint.original(id), keepers: [:matchmaker] },
  }
}

pub fn JobRecord.is_finished(self) -> Bool { @newest.checkpoint.progress == @job.work }

pub fn JobRecord.needs(self) -> Seconds {
  time_needed(@load_time, work_left: @job.work - @newest.checkpoint.progress)
}

// How much longer the idle stretch should last, until the owner comes or the desktop is unplugged.
fn DesktopRecord.expected_idle(self, idle_since: Seconds, now: Seconds) -> Seconds {
  claim is_expected_return_or_outage(
    @history.stretches,
    @silences.dates,
    idle_since,
    now,
    now + result,
  )

  expected = @history.expected_remaining(idle_since, now)
  outage = @silences.next_outage(now) else return expected
  min(expected, outage - now)
}

pub fn Matchmaker.tick(edit self, now: Seconds, inbox: [Letter], edit output: Output) {
  proved require @is_not_ahead_of(now)
  claim @has_same_office(old self) and @is_not_ahead_of(now)

  // A job goes only where the desktop's own history promises enough time for the job's own size.
  claim every id in 0..@desktops.size { @has_fair_job(id, old self, now) }

  // It drops a checkpoint, or tells a desktop to, only for a newer one that counts.
  claim @hears_soundly(old self, inbox) and @adopts_soundly(old self, inbox)
  claim @drops_soundly(old self)
  claim @sends_soundly(old output, output)
  claim @tells_of_adoptions(old self, old output, output)

  // It takes a job back only when the lease has run out, or the desktop says that it's done with
  // it.
  claim @keeps_leases(old self, now, inbox)
  claim @grants_soundly(old output, output, now, inbox)

  for letter in inbox {
    invariant @has_same_office(old self) and @is_not_ahead_of(now)
    invariant @keeps_leases(old self, now, inbox)
      and @grants_soundly(old output, output, now, inbox)
    invariant @hears_soundly(old self, inbox)
    invariant @adopts_soundly(old self, inbox) and @drops_soundly(old self)
    invariant @tells_of_adoptions(old self, old output, output)
    invariant @sends_soundly(old output, output)
    invariant every id in 0..@desktops.size {
      if @desktops[id].placement is some(placement) {
        (old @desktops)[id].placement?.offer == placement.offer
      }
    }

    // The matchmaker alone decides what's superseded, so it takes nobody's word for that.
    if letter.message is :superseded(_) { continue }

    if serve_shelf(edit @shelf, letter, edit output) is some(checkpoint) {
      @adopt(Counted { checkpoint, keepers: [:matchmaker] }, edit output)
    }

    if letter.message is :status(status) { @hear_status(now, status, edit output) }
  }

  if now % heartbeat == 0 {
    @expire_leases(now)
    @place_waiting_jobs(now, edit output)
  }
}

fn Matchmaker.hear_status(edit self, now: Seconds, status: Status, edit output: Output) {
  was_in_touch = @roster.is_in_touch(now, :desktop(status.desktop))
  edit desktop = @desktops[status.desktop]
  if @roster.reported_at[status.desktop] is some(latest) {
    if status.sent_at <= latest { return }
    if not was_in_touch { desktop.silences.learn(latest) }
  }

  @roster.note_report(status.desktop, status.sent_at)
  desktop.idle_since = status.idle_since
  desktop.complete = status.complete
  for stretch in status.stretches { desktop.history.learn(stretch) }

  @review_shelf(status, edit output)
  @review_placement(now, status, edit output)
}

fn Matchmaker.review_shelf(edit self, status: Status, edit output: Output) {
  claim @has_same_office(old self) and @drops_soundly(old self)
  claim @adopts_reported(old self) and @tells_of_adoptions(old self, old output, output)
  claim every letter in output.letters {
    (old output).letters.has(letter) or letter.message is :superseded(_)
  }

  claim @sends_soundly(old output, output)

  for checkpoint in status.complete {
    if not checkpoint.supersedes(@jobs[checkpoint.job].newest.checkpoint) { continue }

    keepers = @desktops_with(checkpoint)
    if keepers.size >= @roster.copies { @adopt(Counted { checkpoint, keepers }, edit output) }
  }

  sender = Address.desktop(status.desktop)
  for checkpoint in status.complete + status.partial {
    newest = @jobs[checkpoint.job].newest.checkpoint
    if newest.supersedes(checkpoint) { output.send(:matchmaker, sender, :superseded(newest)) }
  }
}

// The desktops that have reported all of this very checkpoint, even those that are now silent.
fn Matchmaker.desktops_with(self, checkpoint: Checkpoint) -> List<Address> {
  claim are_desktops_in_order(result)
  claim every node in result { @has_heard_of(checkpoint, node) }

  var nodes = List<Address>()
  for id, desktop in @desktops {
    if desktop.complete.has(checkpoint) { nodes.push(:desktop(id)) }
  }

  nodes
}

// Makes a checkpoint that counts the one that its job resumes from, if it's the newest.
fn Matchmaker.adopt(edit self, counted: Counted, edit output: Output) {
  proved require counted.has_copies(@roster.copies)
  proved require not counted.keepers.has(:matchmaker) or @shelf.complete.has(counted.checkpoint)

  // No job ever goes back to less progress.
  claim @jobs.size == (old @jobs).size
  claim every id in 0..@jobs.size {
    @jobs[id].newest.checkpoint.progress >= (old @jobs)[id].newest.checkpoint.progress
  }

  edit record = @jobs[counted.checkpoint.job]
  if not counted.checkpoint.supersedes(record.newest.checkpoint) { return }

  record.newest = counted
  @shelf.discard_older_than(counted.checkpoint)
  output.events.push(:adopted(counted))
}

fn Matchmaker.review_placement(edit self, now: Seconds, status: Status, edit output: Output) {
  placement = @desktops[status.desktop].placement else return
  offer = placement.offer
  has_heard_offer = status.last_attempt == offer.attempt
  if status.idle_since != offer.idle_since or (has_heard_offer and status.guest is none) {
    return @release(status.desktop)
  }

  // If it's waiting to load and every keeper is silent, let the lease run out and free the desktop.
  has_loaded = has_heard_offer and status.guest?.activity != :moving
  newest = @jobs[offer.job].newest
  if not has_loaded and not @can_reach(now, newest) { return }

  route = placement.route.revised(@roster, now, status, newest, offer.overdue_after)
  @grant_lease(now, status.desktop, offer, route, edit output)
}

fn Matchmaker.expire_leases(edit self, now: Seconds) {
  claim @has_same_office(old self) and @has_same_checkpoints(old self)
  claim every id in 0..@desktops.size {
    was = (old @desktops)[id].placement
    @desktops[id].placement
      == if was is some(lease) and now >= lease.lease_until { none } else { was }
  }

  for id in 0..@desktops.size {
    if @desktops[id].placement is some(placement) and now >= placement.lease_until { @release(id) }
  }
}

fn Matchmaker.release(edit self, id: DesktopId) {
  placement = @desktops[id].placement.take() else panic("only a desktop with a job is released")
  @jobs[placement.offer.job].is_placed = false
}

// Earlier jobs choose first, and one that fits nowhere doesn't hold up the rest.
fn Matchmaker.place_waiting_jobs(edit self, now: Seconds, edit output: Output) {
  proved require @is_not_ahead_of(now)
  claim @has_same_office(old self) and @has_same_checkpoints(old self)
  claim @sends_soundly(old output, output)
  claim every id in 0..@desktops.size { @has_fair_job(id, old self, now) }
  claim @is_not_ahead_of(now) and @only_adds_leases(old self)
  claim @grants_soundly(old output, output, now, [])

  if not @jobs.any(record => @is_waiting(now, record)) { return }

  var candidates = @free_desktops(now)
  for id in 0..@jobs.size {
    invariant every candidate in candidates { @is_free(candidate, now) }
    invariant are_distinct(candidates)

    if candidates.is_empty() { return }
    if not @is_waiting(now, @jobs[id]) { continue }

    // The offer has to get there before loading can begin.
    at = choose_desktop(candidates, @jobs[id].needs() + @link.max_delay) else continue
    @place(now, id, candidates.remove(at), edit output)
  }
}

fn Matchmaker.is_waiting(self, now: Seconds, record: JobRecord) -> Bool {
  not record.is_placed
    and not record.is_finished()
    and now >= record.job.submitted_at
    and @can_reach(now, record.newest)
}

fn Matchmaker.free_desktops(self, now: Seconds) -> List<Candidate> {
  claim every candidate in result { @is_free(candidate, now) }
  claim are_distinct(result)

  var candidates = List<Candidate>()
  for id, desktop in @desktops {
    invariant every candidate in candidates { candidate.desktop < id and @is_free(candidate, now) }

    idle_since = desktop.idle_since else continue
    if desktop.placement is none and @roster.is_in_touch(now, :desktop(id)) {
      expected = desktop.expected_idle(idle_since, now)
      candidates.push(Candidate { desktop: id, idle_since, expected })
    }
  }

  candidates
}

fn Matchmaker.place(edit self, now: Seconds, id: JobId, host: Candidate, edit output: Output) {
  proved require 0 <= id < @jobs.size and not @jobs[id].is_placed
  proved require @is_free(host, now)

  // `has_fair_job` is the rule for where a job goes. It leaves out that the job has work left, and
  // that the load time is the link's whole estimate, with its closing round trips.
  proved require @jobs[id].newest.checkpoint.progress < @jobs[id].job.work
  claim @desktops[host.desktop].placement?.offer.load_time
    == @link.transfer_time(@link.piece_count(@jobs[id].job.state_bytes))

  @last_attempt += 1
  @jobs[id].is_placed = true
  record = @jobs[id]
  offer = Offer {
    attempt: @last_attempt,
    job: id,
    work: record.job.work,
    pieces: record.pieces,
    load_time: record.load_time,
    overdue_after: 2 * (record.load_time + @roster.lease_length),
    idle_since: host.idle_since,
    expected_until: now + host.expected,
  }

  route = Route.new(@roster, now, host.desktop, record.newest)
  @grant_lease(now, host.desktop, offer, route, edit output)
}

// Begins or renews a lease, and tells the host.
fn Matchmaker.grant_lease(
  edit self,
  now: Seconds,
  host: DesktopId,
  offer: Offer,
  take route: Route,
  edit output: Output,
) {
  proved require @may_lease(host, offer)

  placement = Placement { offer, route, lease_until: now + @roster.lease_length }
  output.send(:matchmaker, :desktop(host), :orders(@orders_for(now, host, placement)))
  @desktops[host].placement = placement
}

// The saves are planned afresh each time, for what's now expected of the host.
fn Matchmaker.orders_for(self, now: Seconds, host: DesktopId, placement: Placement) -> Orders {
  offer = placement.offer
  desktop = @desktops[host]
  expected = desktop.expected_idle(offer.idle_since, now)
  Orders {
    offer,
    newest: @jobs[offer.job].newest.checkpoint,
    load_from: placement.route.load_from.keeper,
    save_to: placement.route.save_to,
    plan: @policy.plan(now, expected, save_time: offer.load_time),
    next_outage: desktop.silences.next_outage(now),
    lease_until: placement.lease_until,
  }
}

fn Matchmaker.can_reach(self, now: Seconds, counted: Counted) -> Bool {
  counted.keepers.any(keeper => @roster.is_in_touch(now, keeper))
}

fn lease_length(link: Link) -> Seconds { link.transfer_time(heartbeats_per_lease * heartbeat) }
