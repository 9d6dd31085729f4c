// The rules that each office computer follows.
part desktop_terms

import ./guest { Guest }
import ./history { History, Stretch }
import ./policy { DesktopId, time_needed }
import ./protocol {
  Activity, Departure, Letter, Offer, Orders, Output, Status, heartbeat, serve_shelf,
}
import ./shelf { Attempt, Checkpoint, JobId, Shelf }
import ./transfers { Load, holds_piece }
import ./units { Seconds }

pub type Desktop {
  pub readonly id: DesktopId,
  pub readonly shelf: Shelf,
  pub readonly guest: Guest? = none,
  pub readonly idle_since: Seconds? = none,
  history: History = History.new(),
  kept_loads: Map<JobId, Load> = Map(),  // These are no checkpoints, so they stay off the shelf.
  last_attempt: Attempt = 0,
  next_report: Seconds = 0,
}
  // A guest belongs to the latest offer, and to the idle stretch that's under way.
  claim if @guest is some(guest) {
    @idle_since == guest.orders.offer.idle_since and @last_attempt == guest.orders.offer.attempt
  }

  // A guest takes over its job's kept load.
  claim if @guest is some(guest) { not @kept_loads.has(guest.orders.offer.job) }

pub fn Desktop.new(id: DesktopId) -> Desktop { Desktop { id, shelf: Shelf.new([]) } }

// Lives through one second. Returns what a guest spent it on, or none if there was no guest.
pub fn Desktop.tick(
  edit self,
  now: Seconds,
  is_owner_present: Bool,
  inbox: [Letter],
  edit output: Output,
) -> Activity? {
  claim if is_owner_present { result is none and @guest is none }
  claim (@idle_since is none) == is_owner_present
  claim if is_owner_present { Guest.spend_second never called }

  // The matchmaker counts on this when it gives a silent desktop's job to another.
  claim (result is none) == (@guest is none)
  claim if @guest is some(guest) { now < guest.orders.lease_until }
  claim @follows_orders(old self, inbox) and @starts_in_time(old self, now)
  claim @keeps_refusing(old self, now, now + 1)

  // What it reports is true, and its guest saves the whole state to another node.
  claim @id == old @id
  claim tells_of_no_adoption(old output, output)
  claim every letter in output.letters {
    (old output).letters.has(letter) or @may_send(letter, now + 1)
  }

  claim if (old self).saves_elsewhere() and name_other_keepers(inbox, @id) {
    @saves_elsewhere() and every letter in output.letters {
      (old output).letters.has(letter) or not is_save_to_self(letter)
    }
  }

  // Whoever comes or goes, each job's unfinished load has just the pieces that have reached it.
  claim @invents_no_piece(old self, inbox)
  claim @loses_no_piece(old self, inbox)

  // A desktop gives up a checkpoint only when it's told of one with more progress.
  claim every had in old @shelf.complete {
    @shelf.complete.has(had) or any letter in inbox {
      letter.message is :superseded(newest)
        and newest.job == had.job
        and newest.progress > had.progress
    }
  }

  @watch_owner(now, is_owner_present, edit output)
  for letter in inbox {
    invariant if (old self).saves_elsewhere() and name_other_keepers(inbox, @id) {
      @saves_elsewhere()
    }

    invariant every sent in output.letters {
      (old output).letters.has(sent) or sent.message is :stored(_) | :fetched(_)
    }

    invariant @follows_orders(old self, inbox) and @starts_in_time(old self, now)
    invariant @invents_no_piece(old self, inbox) and @loses_no_piece(old self, inbox)

    @hear(now, letter, edit output)
  }

  if @guest?.reason_to_leave(now) is some(reason) { @dismiss(now, reason, edit output) }
  if now >= @next_report { @report(now, edit output) }

  edit guest = @guest else return none
  guest.spend_second(now, :desktop(@id), edit output)
}

fn Desktop.watch_owner(edit self, now: Seconds, is_present: Bool, edit output: Output) {
  if is_present and @idle_since is some(start) {
    @dismiss(now, :evicted, edit output)
    @history.learn(Stretch { start, length: now - start })
    @idle_since = none
    @next_report = now
  } else if not is_present and @idle_since is none {
    @idle_since = now
    @next_report = now
  }
}

fn Desktop.hear(edit self, now: Seconds, letter: Letter, edit output: Output) {
  // A job is taken only in the idle stretch that it was meant for, and with the time that it needs.
  claim if old @guest is none and @guest is some(guest) {
    offer = guest.orders.offer
    @idle_since == offer.idle_since and offer.leaves_time(now, guest.progress)
  }

  // It has that time before the outage that its orders expect, too.
  claim if old @guest is none
      and @guest is some(guest)
      and guest.orders.next_outage is some(outage) {
    Offer { ..guest.orders.offer, expected_until: outage }.leaves_time(now, guest.progress)
  }

  if serve_shelf(edit @shelf, letter, edit output) is not none { @next_report = now }

  if edit @guest is some(guest) {
    guest.hear(now, letter)
  } else if letter.message is :orders(orders) and orders.offer.attempt > @last_attempt {
    // The report tells the matchmaker the answer. A refused attempt is never taken up later.
    @last_attempt = orders.offer.attempt
    @next_report = now
    if @is_still_good(now, orders) {
      @guest = Guest.new(orders, @kept_loads.swap_remove(orders.offer.job))
      output.events.push(:arrived(@id, orders))
    }
  }
}

// The matchmaker may have acted on old news, and its offer may have been held up.
fn Desktop.is_still_good(self, now: Seconds, orders: Orders) -> Bool {
  offer = orders.offer
  needed = time_needed(offer.load_time, work_left: offer.work - orders.newest.progress)
  @idle_since == offer.idle_since
    and needed <= orders.idle_time_left(now)
    and now < orders.lease_until
}

// Whatever work the guest hadn't saved goes with it, but a load that it hadn't finished stays.
fn Desktop.dismiss(edit self, now: Seconds, reason: Departure, edit output: Output) {
  guest = @guest.take() else return
  if guest.unfinished_load() is some(load) { @kept_loads[guest.orders.offer.job] = load }
  output.events.push(:left(guest.orders.offer.attempt, reason))
  @next_report = now
}

fn Desktop.report(edit self, now: Seconds, edit output: Output) {
  status = Status {
    desktop: @id,
    sent_at: now,
    idle_since: @idle_since,
    stretches: @history.stretches,
    last_attempt: @last_attempt,
    guest: @guest?.status(),
    complete: @shelf.complete,
    partial: @shelf.partial.keys(),
  }

  output.send(:desktop(@id), :matchmaker, :status(status))
  @next_report = now + heartbeat
}
