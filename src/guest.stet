// One attempt at a job on a borrowed desktop. It loads, and then works and saves by turns.
import ./pieces { Pieces }
import ./protocol { Activity, Address, Departure, GuestStatus, Letter, Orders, Output }
import ./shelf { Checkpoint }
import ./transfers { Load, Save, holds_piece }
import ./units { Seconds }

type Phase = loading(load: Load, keeper: Address) | working | saving(Save)

pub type Guest {
  pub readonly orders: Orders,
  pub readonly progress: Seconds,
  pub readonly saved_progress: Seconds,
  phase: Phase,
  working_since: Seconds = 0,
}
  claim @saved_progress <= @progress

  // A load is of the whole state that it will work on from.
  claim if @phase is :loading(load, _) {
    load.checkpoint.progress == @progress and load.pieces.arrived.size == @orders.offer.pieces
  }

  // A save is of the whole state as it is now.
  claim if @phase is :saving(save) {
    save.piece_count == @orders.offer.pieces
      and save.checkpoint == Checkpoint {
        job: @orders.offer.job,
        progress: @progress,
        attempt: @orders.offer.attempt,
      }
  }

// Carries on with the load that an earlier guest left, if that was of the very same checkpoint.
pub fn Guest.new(orders: Orders, take kept: Load? = none) -> Guest {
  // A job's state is always the same size.
  require if kept is some(load) { load.pieces.arrived.size == orders.offer.pieces }

  // It begins with just the pieces that were kept of the checkpoint that it's told to load.
  claim result.unfinished_load()?.checkpoint == orders.newest
  claim every index: Int {
    holds_piece(result.unfinished_load(), orders.newest, index)
      == holds_piece(old kept, orders.newest, index)
  }

  checkpoint = orders.newest
  load = match take kept {
    some(begun) if begun.checkpoint == checkpoint => begun
    else => Load { checkpoint, pieces: Pieces.new(orders.offer.pieces) }
  }

  Guest {
    orders,
    progress: checkpoint.progress,
    saved_progress: checkpoint.progress,
    phase: :loading(load, orders.load_from),
  }
}

// Whether neither the save that's under way nor the next one would go to this node.
pub spec fn Guest.avoids(self, host: Address) -> Bool {
  not @orders.save_to.has(host)
    and if @phase is :saving(save) {
      every each in save.copies { each.keeper != host }
    }
}

// Whether its last save has fallen due, and there's still time for its work and its result.
spec fn Guest.can_just_finish(self, now: Seconds) -> Bool {
  offer = @orders.offer
  @orders.plan.last_save is some(last_save)
    and last_save.at <= now
    and 0 < offer.work - @progress <= last_save.expected_end - offer.load_time - now
}

pub fn Guest.activity(self) -> Activity {
  match @phase {
    :loading(_, _) => :moving
    :working => :working
    :saving(_) => :saving
  }
}

pub fn Guest.status(self) -> GuestStatus {
  GuestStatus { activity: @activity(), progress: @progress }
}

pub fn Guest.unfinished_load(self) -> Load? {
  :loading(load, _) = @phase else return none
  load
}

pub fn Guest.hear(edit self, now: Seconds, letter: Letter) {
  claim @progress == old @progress

  // Only the matchmaker's orders change the lease, and nothing changes the offer.
  claim @orders == old @orders or letter.message == :orders(@orders)
  claim @orders.offer == (old @orders).offer

  // A save goes to no desktop that its orders didn't name.
  claim every id: Int {
    if (old self).avoids(:desktop(id)) and not @orders.save_to.has(:desktop(id)) {
      @avoids(:desktop(id))
    }
  }

  // Loading ends only with the arrival of the last piece that was missing.
  claim if old @phase is :loading(had, _) and @phase is not :loading(_, _) {
    letter.message is :fetched(piece) and every at in 0..had.pieces.arrived.size {
      had.pieces.arrived[at] or (at == piece.index and piece.checkpoint == had.checkpoint)
    }
  }

  // Saving ends only when every keeper has confirmed every piece, or on word that the work counts.
  claim if old @phase is :saving(had) and @phase is not :saving(_) {
    (letter.message is :orders(orders) and orders.newest.progress == @progress)
      or (letter.message is :stored(piece) and every each in had.copies {
        every at in 0..each.pieces.arrived.size {
          each.pieces.arrived[at]
            or (letter.from == each.keeper
              and at == piece.index
              and piece.checkpoint == had.checkpoint)
        }
      })
  }

  match letter.message {
    :orders(orders) => @follow(now, orders)
    :fetched(piece) => if edit @phase is :loading(load, _) {
      load.receive(piece)
      if load.pieces.is_complete() { @get_to_work(now) }
    }
    :stored(piece) => if edit @phase is :saving(save) {
      save.confirm(letter.from, piece)
      if save.is_confirmed() { @get_to_work(now) }
    }
    :status(_) | :superseded(_) | :store(_) | :fetch(_) => {}
  }
}

fn Guest.follow(edit self, now: Seconds, orders: Orders) {
  // Later orders have a later lease, which sorts out those that the network reordered.
  if orders.offer != @orders.offer or orders.lease_until <= @orders.lease_until { return }

  @orders = orders
  match edit @phase {
    :loading(load, keeper) => if load.checkpoint == orders.newest { keeper = orders.load_from }
    :working => {}
    :saving(save) => if orders.newest.progress == @progress {
      @get_to_work(now)  // The save got through, and only its confirmations didn't.
    } else {
      save.aim_at(now, orders.save_to.of_save(@progress))
    }
  }
}

pub fn Guest.reason_to_leave(self, now: Seconds) -> Departure? {
  claim if now >= @orders.lease_until { result is not none }

  if @saved_progress == @orders.offer.work { return :finished }
  if now >= @orders.lease_until { return :lease_expired }

  // An earlier attempt's save was reported late. What this one began from may be discarded.
  if @orders.newest.progress > @progress { return :overtaken }
  none
}

// Spends one second on `host`, and returns what it went on.
pub fn Guest.spend_second(edit self, now: Seconds, host: Address, edit output: Output) -> Activity {
  claim @progress == old @progress + if result is :working { 1 } else { 0 }
  claim @orders == old @orders

  // Time alone ends no load, and it never asks for a piece that it has.
  claim (result is :moving) == (old @phase is :loading(_, _))
  claim every letter in output.letters {
    if not (old output).letters.has(letter) and letter.message is :fetch(piece) {
      not holds_piece((old self).unfinished_load(), piece.checkpoint, piece.index)
    }
  }

  // Once its last save has fallen due, a guest that can finish in time works on.
  claim if old @phase is :working and (old self).can_just_finish(now) { result is :working }

  // No unconfirmed copy is left going to a desktop once it's overdue.
  claim if @phase is :saving(save) {
    every each in save.copies {
      each.keeper is :matchmaker
        or each.pieces.is_complete()
        or now - each.started_at < @orders.offer.overdue_after
    }
  }

  if @phase is :working and @is_save_due(now) { @begin_save(now) }

  match edit @phase {
    :loading(load, keeper) => load.fetch_next(host, keeper, edit output)
    :working => @progress += 1
    :saving(save) => {
      // A host that keeps its lease can reach the matchmaker, so the save will end there.
      if save.is_overdue(now, @orders.offer.overdue_after) { save.hand_to_matchmaker(now) }
      save.send_next(host, edit output)
    }
  }

  @activity()
}

fn Guest.is_save_due(self, now: Seconds) -> Bool {
  work_left = @orders.offer.work - @progress
  if work_left == 0 { return true }

  if @orders.plan.last_save is some(last_save) and last_save.at <= now {
    // Any other save would take the time that the result needs.
    if now + work_left + @orders.offer.load_time <= last_save.expected_end { return false }
    if @working_since < last_save.at { return true }
  }

  @progress - @saved_progress >= @orders.plan.interval
}

fn Guest.begin_save(edit self, now: Seconds) {
  offer = @orders.offer
  checkpoint = Checkpoint { job: offer.job, progress: @progress, attempt: offer.attempt }
  var save = Save.new(checkpoint, offer.pieces)
  if @progress == offer.work {
    save.hand_to_matchmaker(now)  // The finished state is the user's result.
  } else {
    save.aim_at(now, @orders.save_to.of_save(@progress))
  }

  @phase = :saving(save)
}

fn Guest.get_to_work(edit self, now: Seconds) {
  @saved_progress = @progress
  @phase = :working
  @working_since = now
}
