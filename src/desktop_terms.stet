// The terms that a desktop's claims use. In each, `was` is the desktop before a change.
part of desktop

// Whether it isn't running the offer and won't from `now` on, however late the orders turn up.
pub spec fn Desktop.is_done_with(self, offer: Offer, now: Seconds) -> Bool {
  (offer.idle_since < now and @idle_since != offer.idle_since)
    or offer.attempt < @last_attempt
    or (offer.attempt == @last_attempt and @guest is none)
}

// Whether it's still done, at `later`, with each offer that it was done with at `earlier`.
pub spec fn Desktop.keeps_refusing(self, was: Desktop, earlier: Seconds, later: Seconds) -> Bool {
  every offer: Offer {
    if was.is_done_with(offer, earlier) { @is_done_with(offer, later) }
  }
}

// Whether any guest runs on the orders that it had, or on some in the inbox.
pub spec fn Desktop.follows_orders(self, was: Desktop, inbox: [Letter]) -> Bool {
  orders = @guest?.orders else return true
  was.guest?.orders == orders or any letter in inbox { letter.message == :orders(orders) }
}

// Whether a guest that's new can load, work and save in what's left of the expected stretch.
pub spec fn Desktop.starts_in_time(self, was: Desktop, now: Seconds) -> Bool {
  guest = @guest else return true
  offer = guest.orders.offer
  was.guest?.orders.offer == offer or offer.leaves_time(now, guest.saved_progress)
}

// The job's unfinished load on this desktop, whether its guest is still here or has left.
spec fn Desktop.load_of(self, job: JobId) -> Load? {
  if @guest is some(guest) and guest.orders.offer.job == job { return guest.unfinished_load() }
  @kept_loads.get(job)
}

spec fn brings_piece(inbox: [Letter], checkpoint: Checkpoint, index: Int) -> Bool {
  any letter in inbox {
    letter.message is :fetched(piece) and piece.checkpoint == checkpoint and piece.index == index
  }
}

// Whether each piece that it holds is one that it had, or one that the inbox brought.
spec fn Desktop.invents_no_piece(self, was: Desktop, inbox: [Letter]) -> Bool {
  every job: JobId, checkpoint: Checkpoint, index: Int {
    if holds_piece(@load_of(job), checkpoint, index) {
      holds_piece(was.load_of(job), checkpoint, index) or brings_piece(inbox, checkpoint, index)
    }
  }
}

// Whether the inbox brings all that the load lacks.
spec fn completes(inbox: [Letter], load: Load) -> Bool {
  every index in 0..load.pieces.arrived.size {
    load.pieces.arrived[index] or brings_piece(inbox, load.checkpoint, index)
  }
}

spec fn offers_another(inbox: [Letter], job: JobId, checkpoint: Checkpoint) -> Bool {
  any letter in inbox {
    letter.message is :orders(orders) and orders.offer.job == job and orders.newest != checkpoint
  }
}

// Whether `load` has all that `had` had, and beyond that only what the inbox brought.
spec fn carries_on(load: Load, had: Load, inbox: [Letter]) -> Bool {
  load.checkpoint == had.checkpoint
    and load.pieces.arrived.size == had.pieces.arrived.size
    and every index in 0..had.pieces.arrived.size {
      load.pieces.arrived[index] == had.pieces.arrived[index]
        or (load.pieces.arrived[index] and brings_piece(inbox, had.checkpoint, index))
    }
}

// Whether each load carries on, unless it's now finished or its job was offered another checkpoint.
spec fn Desktop.loses_no_piece(self, was: Desktop, inbox: [Letter]) -> Bool {
  every job: JobId {
    if was.load_of(job) is some(had) {
      (@load_of(job) is some(load) and carries_on(load, had, inbox))
        or completes(inbox, had)
        or offers_another(inbox, job, had.checkpoint)
    }
  }
}

// Whether it really is done with each offer that the report says it is.
pub spec fn Desktop.stands_by(self, status: Status, now: Seconds) -> Bool {
  every offer: Offer {
    if status.ends(offer) { @is_done_with(offer, now) }
  }
}

// Whether it may send this letter. Only the matchmaker gives orders or lets checkpoints go.
pub spec fn Desktop.may_send(self, letter: Letter, now: Seconds) -> Bool {
  match letter.message {
    :status(status) =>
      status.desktop == @id and status.complete == @shelf.complete and @stands_by(status, now)
    :store(piece) => letter.from == :desktop(@id)
      and @guest is some(guest)
      and piece.checkpoint.job == guest.orders.offer.job
      and piece.checkpoint.progress == guest.progress
      and piece.count == guest.orders.offer.pieces
    :stored(_) | :fetch(_) | :fetched(_) => true
    :orders(_) | :superseded(_) => false
  }
}

pub spec fn Desktop.saves_elsewhere(self) -> Bool {
  if @guest is some(guest) { guest.avoids(:desktop(@id)) }
}

pub spec fn name_other_keepers(inbox: [Letter], host: DesktopId) -> Bool {
  every letter in inbox {
    if letter.message is :orders(orders) { not orders.save_to.has(:desktop(host)) }
  }
}

pub spec fn is_save_to_self(letter: Letter) -> Bool {
  letter.message is :store(_) and letter.to == letter.from
}

// Only the matchmaker can say that a checkpoint counts.
pub spec fn tells_of_no_adoption(before: Output, after: Output) -> Bool {
  (every event in before.events { after.events.has(event) })
    and every event in after.events { before.events.has(event) or event is not :adopted(_) }
}
