// What the nodes say to each other. Any message may be lost, repeated, late or out of order, so
// each one is safe to hear twice, and what matters is said again until it has had its effect.
import ./history { Stretch }
import ./link { PieceCount }
import ./policy { DesktopId, SavePlan }
import ./shelf { Attempt, Checkpoint, JobId, Shelf }
import ./units { Seconds }

// How often a desktop reports to the matchmaker, and how often the matchmaker places jobs.
pub const heartbeat = 10

pub type Address = matchmaker | desktop(DesktopId)

pub data Letter { from: Address, to: Address, message: Message }

pub type Message =
  | status(Status)
  | orders(Orders)
  | superseded(Checkpoint)  // This one counts, so older ones may go.
  | store(Piece)
  | stored(Piece)
  | fetch(Piece)
  | fetched(Piece)

pub data Piece { checkpoint: Checkpoint, index: Size, count: PieceCount }

// All that the matchmaker needs to know of a desktop, so that a lost report leaves no gap.
pub data Status {
  desktop: DesktopId,
  sent_at: Seconds,
  idle_since: Seconds?,  // This is none while the owner is present.
  stretches: List<Stretch> = [],  // The latest that have ended, in order.
  last_attempt: Attempt = 0,  // The latest that it was offered. A guest always belongs to this one.
  guest: GuestStatus? = none,
  complete: List<Checkpoint> = [],
  partial: List<Checkpoint> = [],
} where (idle_since else sent_at) <= sent_at

// The progress tells one of the guest's saves from the next.
pub data GuestStatus { activity: Activity, progress: Seconds }

pub type Activity = moving | working | saving

// The terms on which a job was placed. They don't change during an attempt.
pub data Offer {
  attempt: Attempt,
  job: JobId,
  work: Seconds,
  pieces: PieceCount,
  load_time: Seconds,
  overdue_after: Seconds,   // How long a load, or one copy of a save, may take.
  idle_since: Seconds,      // This names the idle stretch that the matchmaker had in mind.
  expected_until: Seconds,  // When that stretch was expected to end, as of the placement.
}

// Whether a guest that starts then, from that much progress, can load, work and save before the
// expected end, which is the owner's return or an outage. The work is all that's left, or else half
// a load time, rounded down.
pub spec fn Offer.leaves_time(self, start: Seconds, progress: Seconds) -> Bool {
  to_work = (@expected_until - @load_time) - (start + @load_time)
  progress + to_work >= @work or 2 * to_work + 1 >= @load_time
}

// Whether the report shows that an offer is over: its idle stretch has ended, or it was heard and
// no guest came of it or is left.
pub spec fn Status.ends(self, offer: Offer) -> Bool {
  (@sent_at > offer.idle_since and @idle_since != offer.idle_since)
    or (@last_attempt == offer.attempt and @guest is none)
}

// A checkpoint that counts, and its keepers: the nodes that made it count, in the file's order.
pub data Counted { checkpoint: Checkpoint, keepers: List<Address> }

// Whether its keepers are the matchmaker alone, or else at least this many different desktops.
pub spec fn Counted.has_copies(self, copies: Int) -> Bool {
  @keepers == [:matchmaker] or (@keepers.size >= copies and are_desktops_in_order(@keepers))
}

pub spec fn are_desktops_in_order(nodes: [Address]) -> Bool {
  (every node in nodes { node is :desktop(_) }) and every later in 0..nodes.size {
    every earlier in 0..later {
      nodes[earlier] is :desktop(a) and nodes[later] is :desktop(b) and a < b
    }
  }
}

// Where a guest is to save. A new save may begin at any moment, so `fresh` is always there for it.
pub data Destinations { fresh: List<Address>, under_way: ReportedSave? = none }

// A save that the host has reported, and where it's to go from now on.
pub data ReportedSave { progress: Seconds, save_to: List<Address> }

// Where the save of this much progress goes, to all of them at once.
pub fn Destinations.of_save(self, progress: Seconds) -> [Address] {
  if @under_way is some(save) and save.progress == progress { save.save_to } else { @fresh }
}

// Whether any save would go to this node.
pub spec fn Destinations.has(self, node: Address) -> Bool {
  @fresh.has(node) or (@under_way is some(save) and save.save_to.has(node))
}

// The first orders of an attempt offer the job, and later ones renew its lease.
pub data Orders {
  offer: Offer,
  newest: Checkpoint,
  load_from: Address,  // One of that checkpoint's keepers.
  save_to: Destinations,
  plan: SavePlan,
  next_outage: Seconds? = none,  // When the host is next expected to be unplugged.
  lease_until: Seconds,          // From this second on, the job may be placed somewhere else.
}

// An offer is repeated as it was made, so an outage that has come to be expected since may leave
// less time than the offer says.
pub fn Orders.idle_time_left(self, now: Seconds) -> Seconds {
  outage = @next_outage else return @offer.expected_until - now
  min(@offer.expected_until, outage) - now
}

pub table Departure | text: Str {
  evicted           | "the owner came back"
  lease_expired     | "its lease ran out"
  overtaken         | "a newer checkpoint turned up"
  finished          | "it's finished"
}

// What a node tells an onlooker. No other node hears of these.
pub type Event =
  | arrived(DesktopId, Orders)
  | left(Attempt, Departure)
  | adopted(Counted)  // The job now resumes from this checkpoint.

pub data Output { letters: List<Letter> = [], events: List<Event> = [] }

pub fn Output.send(edit self, from: Address, to: Address, take message: Message) {
  @letters.push(Letter { from, to, message })
}

// Every node answers for its shelf in this way. Returns the checkpoint that the letter completed.
pub fn serve_shelf(edit shelf: Shelf, letter: Letter, edit output: Output) -> Checkpoint? {
  // A checkpoint goes only on word that one with more progress counts.
  claim every had in old shelf.complete {
    shelf.complete.has(had)
      or (letter.message is :superseded(newest)
        and newest.job == had.job
        and newest.progress > had.progress)
  }

  // Only a piece that was really sent counts toward a checkpoint, and only as what it says it is.
  claim before Shelf.store(_, checkpoint, index, count) {
    letter.message == :store(Piece { checkpoint, index, count })
  }

  // It hands out pieces only of a checkpoint that it has in full.
  claim every sent in output.letters {
    if not (old output).letters.has(sent) and sent.message is :fetched(piece) {
      shelf.complete.has(piece.checkpoint)
    }
  }

  match letter.message {
    :store(piece) => {
      output.send(letter.to, letter.from, :stored(piece))
      if shelf.store(piece.checkpoint, piece.index, piece.count) { return piece.checkpoint }
    }
    :fetch(piece) => if shelf.complete.has(piece.checkpoint) {
      output.send(letter.to, letter.from, :fetched(piece))
    }
    :superseded(newest) => shelf.discard_older_than(newest)
    :status(_) | :orders(_) | :stored(_) | :fetched(_) => {}
  }

  none
}
