import random
import ./policy { SavePlan }
import ./protocol { Address, Event, Message, Piece }
import ./samples { first_orders }
import ./shelf { Checkpoint }

data Second { activity: Activity?, output: Output }

fn Desktop.live(
  edit self,
  now: Seconds,
  heard: [Message] = [],
  is_present: Bool = false,
  from: Address = :matchmaker,
) -> Second {
  inbox = heard.map(message => Letter { from, to: :desktop(0), message })
  var output = Output {}
  activity = @tick(now, is_present, inbox, edit output)
  Second { activity, output }
}

fn Second.status(self) -> Status? {
  for letter in @output.letters {
    if letter.message is :status(status) { return status }
  }

  none
}

fn idle_from_the_start() -> Desktop {
  var desktop = Desktop.new(0)
  _ = desktop.live(0)
  desktop
}

test "a desktop reports at each heartbeat, and at once when its owner comes or goes" {
  var desktop = Desktop.new(0), times = List<Seconds>()
  for now in 0..40 {
    if desktop.live(now, is_present: 13 <= now < 25).status() is not none { times.push(now) }
  }

  expect times == [0, 10, 13, 23, 25, 35]
  expect desktop.live(45).status()?.stretches == [Stretch { start: 0, length: 13 }]
}

test "a returning owner evicts the guest in that second" {
  var desktop = idle_from_the_start()
  expect desktop.live(1, [:orders(first_orders)]).activity == :moving

  second = desktop.live(2, is_present: true)
  expect second.activity is none
  expect second.output.events == [:left(1, :evicted)]
  expect second.output.letters.size == 1 and second.status() is some(Status { guest: none, .. })
}

test "an offer is refused while the owner is present, and in a later idle stretch" {
  var desktop = idle_from_the_start()
  _ = desktop.live(1, is_present: true)
  second = desktop.live(2, [:orders(first_orders)], is_present: each(true, false))
  expect second.activity is none
  expect second.status() is some(Status { last_attempt: 1, guest: none, .. })
}

// The owner is expected at 50. The job needs 4 + 2 + 4 seconds, or 4 + 1 + 4 with a second left.
test "an offer is refused once too little of the expected stretch is left" {
  (progress, last_chance) = each((0, 40), (9, 41))
  var orders = first_orders
  orders.newest.progress = progress

  var in_time = idle_from_the_start(), too_late = idle_from_the_start()
  expect in_time.live(last_chance, [:orders(orders)]).activity == :moving
  expect too_late.live(last_chance + 1, [:orders(orders)]).activity is none
}

test "an offer is refused if an expected outage leaves it less time than it needs" {
  orders = Orders { ..first_orders, next_outage: 30 }
  var in_time = idle_from_the_start(), too_late = idle_from_the_start()
  expect in_time.live(20, [:orders(orders)]).activity == :moving
  expect too_late.live(21, [:orders(orders)]).activity is none
}

test "a guest goes when its lease runs out, and a late renewal doesn't bring it back" {
  var desktop = idle_from_the_start()
  _ = desktop.live(1, [:orders(Orders { ..first_orders, lease_until: 3 })])
  expect desktop.live(2).activity == :moving
  expect desktop.live(3).output.events == [:left(1, :lease_expired)]
  expect desktop.live(4, [:orders(first_orders)]).activity is none
}

test "a peer's checkpoint is kept and reported even while the owner is present" {
  checkpoint = Checkpoint { job: 3, progress: 60, attempt: 2 }
  var desktop = Desktop.new(0)
  _ = desktop.live(0, is_present: true)
  second = desktop.live(1, [:store(Piece { checkpoint, index: 0, count: 1 })], is_present: true)
  expect second.status() is some(status) and status.complete == [checkpoint]
}

const pieces_in_a_state = 6

// Of a job's three checkpoints, two have the same progress and differ only in who made them.
fn random_checkpoint(edit rng: random.Rng) -> Checkpoint {
  (progress, attempt) = [(5, 1), (5, 1), (5, 1), (5, 2), (9, 2)][rng.below(5)]
  Checkpoint { job: rng.below(2), progress, attempt }
}

fn random_keeper(edit rng: random.Rng) -> Address { :desktop(rng.between(1, 3)) }

// These are for a guest that never gets as far as saving.
fn orders_to_load(newest: Checkpoint, attempt: Attempt, idle_since: Seconds) -> Orders {
  Orders {
    ..first_orders,
    offer: Offer {
      ..first_orders.offer,
      attempt,
      job: newest.job,
      work: 9999,
      pieces: pieces_in_a_state,
      idle_since,
      expected_until: 9999,
    },
    newest,
    plan: SavePlan { interval: 9999, last_save: none },
  }
}

// An offer that may be refused, a renewal that may overtake the guest or name another keeper, a
// piece that may be of another checkpoint, or a peer's request for a piece.
fn random_message(edit rng: random.Rng, desktop: Desktop, now: Seconds) -> Message {
  checkpoint = random_checkpoint(edit rng)
  piece = Piece { checkpoint, index: rng.below(pieces_in_a_state), count: pieces_in_a_state }
  lease_until = now + rng.below(30)
  load_from = random_keeper(edit rng)
  guest = desktop.guest else {
    if rng.chance(0.5) { return [Message.fetch(piece), :fetched(piece)][rng.below(2)] }
    orders = orders_to_load(checkpoint, desktop.last_attempt + 1, desktop.idle_since else 0)
    return :orders(Orders { ..orders, load_from, lease_until })
  }

  newest = Checkpoint { ..checkpoint, job: guest.orders.offer.job }

  match rng.below(10) {
    0 => :orders(Orders { ..guest.orders, newest, load_from, lease_until })
    1 => :fetch(piece)
    2..=5 => :fetched(piece)
    else => :fetched(Piece { ..piece, checkpoint: guest.orders.newest })
  }
}

// What an onlooker knows of the loads at one desktop. It's written from the rules in NOTES.md.
data Loads {
  under_way: Checkpoint? = none,
  reached: List<Piece> = [],  // Those of the load that's under way, and of the unfinished ones.
}

fn Loads.watch(edit self, message: Message, events: [Event]) {
  // The owner comes before the mail, and a guest that leaves for another reason has read it first.
  if events.any(event => event is :left(_, :evicted)) { @under_way = none }

  if message is :fetched(piece) and piece.checkpoint == @under_way {
    @reached.push_unique(piece)
    if @reached.count(each => each.checkpoint == piece.checkpoint) == piece.count {
      @reached.retain(each => each.checkpoint != piece.checkpoint)
      @under_way = none
    }
  }

  for event in events {
    @under_way = none
    :arrived(_, orders) = event else continue
    checkpoint = orders.newest
    @reached.retain(each => each.checkpoint == checkpoint or each.checkpoint.job != checkpoint.job)
    @under_way = checkpoint
  }
}

test "a job works just when one whole checkpoint has come, and fetches no kept piece" (seed: u32) {
  var rng = random.new(seed), desktop = idle_from_the_start(), loads = Loads {}
  for now in 1..1000 {
    message = random_message(edit rng, desktop, now)
    from = if message is :orders(_) { Address.matchmaker } else { random_keeper(edit rng) }
    second = desktop.live(now, [message], is_present: rng.chance(0.05), from: from)
    loads.watch(message, second.output.events)
    expect (second.activity == :moving) == (loads.under_way is not none)

    // Kept pieces are no checkpoint, so the desktop neither serves nor reports them.
    for letter in second.output.letters {
      if letter.message is :fetch(piece) {
        expect piece.checkpoint == loads.under_way and not loads.reached.has(piece)

        // It asks the keeper that its latest orders name, if they're for this checkpoint.
        orders = desktop.guest?.orders else panic("only a guest fetches")
        expect orders.newest != piece.checkpoint or letter.to == orders.load_from
      } else {
        expect letter.message is :status(status) and (status.complete + status.partial).is_empty()
      }
    }
  }
}
