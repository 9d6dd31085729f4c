import ./policy { LastSave, SavePlan }
import ./protocol { Destinations, Message, Piece, ReportedSave }
import ./samples { first_orders }

// A guest on desktop 0, with a clock and all that it has sent.
type Rig { guest: Guest, now: Seconds = 0, sent: List<Letter> = [] }

// Returns the first letter of each second's activity. Keepers answer at once, if they answer at
// all.
fn Rig.run(edit self, seconds: Int, is_answered: Bool = true) -> Text {
  var activities = ""
  for _ in 0..seconds {
    if @guest.reason_to_leave(@now) is not none { break }

    var output = Output {}
    activities.add(@guest.spend_second(@now, :desktop(0), edit output).name[..1])
    @now += 1
    @sent.extend(output.letters)
    if not is_answered { continue }

    for letter in output.letters {
      if letter.message is :fetch(piece) { @tell(letter.to, :fetched(piece)) }
      if letter.message is :store(piece) { @tell(letter.to, :stored(piece)) }
    }
  }

  activities
}

fn Rig.tell(edit self, from: Address, message: Message) {
  @guest.hear(@now, Letter { from, to: :desktop(0), message })
}

fn rig_for(orders: Orders) -> Rig { Rig { guest: Guest.new(orders) } }

fn saved_at(progress: Seconds) -> Checkpoint { Checkpoint { job: 0, progress, attempt: 1 } }

// The job's newest checkpoint has this much progress, and is on desktop 1.
fn orders_from(progress: Seconds) -> Orders {
  Orders { ..first_orders, newest: saved_at(progress), load_from: :desktop(1) }
}

test "a guest loads, saves to its keeper as it works, and sends the result to the matchmaker" {
  var rig = rig_for(first_orders)
  expect rig.run(99) == "mmwwwwsswwwwsswwss"
  expect rig.guest.reason_to_leave(rig.now) == :finished

  var keepers = rig.sent.map(letter => letter.to)
  keepers.dedup()
  expect keepers == [:matchmaker, :desktop(1), :matchmaker]
}

test "a guest resumes from its checkpoint" {
  var rig = rig_for(orders_from(7))
  expect rig.run(99) == "mmwwwss"
  expect rig.sent[0].to == :desktop(1)
}

// When its last save falls due, the guest has 7 seconds of work left, and its load time is 4.
fn orders_until(expected_end: Seconds, interval: Seconds) -> Orders {
  Orders {
    ..first_orders,
    plan: SavePlan { interval, last_save: LastSave { at: 5, expected_end } },
  }
}

test "the last save is an extra one" {
  var rig = rig_for(orders_until(15, interval: 99))
  expect rig.run(99) == "mmwwwsswwwwwwwss"
}

test "once its last save is due, a guest that can just finish makes none but its final one" {
  var rig = rig_for(orders_until(16, interval: each(3, 4, 99)))
  expect rig.run(99) == "mmwwwwwwwwwwss"
}

test "a guest that can finish still saves as usual before its last save is due" {
  var rig = rig_for(orders_until(99, interval: 2))
  expect rig.run(99) == "mmwwsswwwwwwwwss"
}

test "a guest that turns out not to have time to finish saves after all" {
  var rig = rig_for(orders_until(16, interval: 99))
  expect rig.run(7) == "mmwwwww"

  rig.tell(:matchmaker, :orders(Orders { ..orders_until(15, interval: 99), lease_until: 101 }))
  expect rig.run(99) == "sswwwwwss"
}

test "nothing is computed until the whole state has arrived" {
  var rig = rig_for(first_orders)
  expect rig.run(5, is_answered: false) == "mmmmm"
  expect rig.run(3) == "mmw"
}

test "a save starts again at a new keeper, and the old one's answers don't count" {
  var rig = rig_for(first_orders)
  expect rig.run(7) == "mmwwwws"

  rig.tell(:matchmaker, :orders(Orders {
    ..first_orders,
    save_to: Destinations { fresh: [:desktop(2)] },
    lease_until: 101,
  }))

  for index in 0..2 {
    rig.tell(:desktop(1), :stored(Piece { checkpoint: saved_at(4), index, count: 2 }))
  }

  expect rig.run(3) == "ssw"
  expect rig.sent.last()?.to == :desktop(2)
}

test "word from the matchmaker ends a save whose confirmations were lost" {
  var rig = rig_for(first_orders)
  expect rig.run(6) + rig.run(3, is_answered: false) == "mmwwwwsss"

  rig.tell(:matchmaker, :orders(Orders { ..orders_from(4), lease_until: 101 }))
  expect rig.run(1) == "w"
}

test "only later orders for the same attempt renew the lease" {
  var rig = rig_for(first_orders), other = Orders { ..first_orders, lease_until: 500 }
  other.offer.attempt = 2
  rig.tell(:matchmaker, :orders(Orders { ..first_orders, lease_until: 120 }))
  rig.tell(:matchmaker, :orders(Orders { ..first_orders, lease_until: 110 }))
  rig.tell(:matchmaker, :orders(other))
  expect rig.guest.reason_to_leave(119) is none
  expect rig.guest.reason_to_leave(120) == :lease_expired
}

test "a guest gives way to a checkpoint that's ahead of it" {
  var rig = rig_for(first_orders)
  rig.tell(:matchmaker, :orders(Orders { ..orders_from(4), lease_until: 101 }))
  expect rig.guest.reason_to_leave(0) == :overtaken
}

// Has this keeper confirm these pieces of the first save.
fn Rig.confirm(edit self, keeper: Int, indexes: [Size]) {
  for index in indexes {
    piece = Piece { checkpoint: saved_at(4), index, count: 2 }
    @tell(:desktop(keeper), :stored(piece))
  }
}

// Where each piece went in the next second, and which piece it was.
fn Rig.next_pieces(edit self) -> List<(Address, Int)> {
  @sent.clear()
  _ = @run(1, is_answered: false)
  @sent.filter_map(letter => {
    (:store(piece) | :fetch(piece)) = letter.message else return none
    (letter.to, Int(piece.index))
  })
}

const two_keepers = Orders {
  ..first_orders,
  save_to: Destinations { fresh: [:desktop(1), :desktop(2)] },
}

test "two keepers take no longer than one, and the result goes to the matchmaker alone" {
  var rig = rig_for(two_keepers)
  expect rig.run(99) == "mmwwwwsswwwwsswwss"

  one_save: List<Address> = [:desktop(1), :desktop(2), :desktop(1), :desktop(2)]
  expect rig.sent[2..].map(letter => letter.to) == one_save + one_save + [:matchmaker, :matchmaker]
}

test "each keeper is sent what it hasn't confirmed, until they all have" {
  var rig = rig_for(two_keepers)
  expect rig.run(6) == "mmwwww"
  expect rig.next_pieces() == [(:desktop(1), 0), (:desktop(2), 0)]

  rig.confirm(1, [0, 1])
  rig.confirm(2, [1])
  expect rig.next_pieces() == [(:desktop(2), 0)]

  rig.confirm(2, [0])
  expect rig.run(1) == "w"
}

test "only the copy whose keeper is replaced starts again" {
  var rig = rig_for(two_keepers)
  expect rig.run(7) == "mmwwwws"

  save_to = Destinations { fresh: [:desktop(2), :desktop(3)] }
  rig.tell(:matchmaker, :orders(Orders { ..first_orders, save_to, lease_until: 101 }))
  expect rig.next_pieces() == [(:desktop(2), 1), (:desktop(3), 0)]

  rig.tell(:matchmaker, :orders(Orders {
    ..first_orders,
    save_to: Destinations { fresh: [:matchmaker] },
    lease_until: 102,
  }))

  expect rig.next_pieces() == [(:matchmaker, 0)]
}

test "a save that the orders name keeps its keepers, and the next goes to the fresh ones" {
  var rig = rig_for(first_orders)
  expect rig.run(7) == "mmwwwws"

  save_to = Destinations {
    fresh: [:desktop(2)],
    under_way: ReportedSave { progress: 4, save_to: [:desktop(1)] },
  }

  rig.tell(:matchmaker, :orders(Orders { ..first_orders, save_to, lease_until: 101 }))
  expect rig.run(5) == "swwww"
  expect rig.sent.last()?.to == :desktop(1)
  expect rig.next_pieces() == [(:desktop(2), 0)]
}

test "an overdue save starts again at the matchmaker alone, and the next goes to its keepers" {
  var rig = rig_for(two_keepers)
  expect rig.run(6) + rig.run(19, is_answered: false) == "mmwwww" + "s".repeat(19)

  rig.confirm(1, [0, 1])
  expect rig.next_pieces() == [(:desktop(2), 1)]
  expect rig.next_pieces() == [(:matchmaker, 0)]

  rig.tell(:matchmaker, :orders(Orders { ..two_keepers, lease_until: 101 }))
  expect rig.next_pieces() == [(:matchmaker, 1)]
  expect rig.run(6) == "sswwww"
  expect rig.next_pieces() == [(:desktop(1), 0), (:desktop(2), 0)]
}

test "each copy is timed from its own start, and one that's confirmed is never overdue" {
  var rig = rig_for(two_keepers)
  _ = rig.run(6) + rig.run(10, is_answered: false)
  rig.confirm(2, [0, 1])

  save_to = Destinations { fresh: [:desktop(2), :desktop(3)] }
  rig.tell(:matchmaker, :orders(Orders { ..two_keepers, save_to, lease_until: 101 }))
  _ = rig.run(19, is_answered: false)
  expect rig.next_pieces() == [(:desktop(3), 1)]
  expect rig.next_pieces() == [(:matchmaker, 0)]
}

test "a copy to the matchmaker keeps its confirmed pieces, however long it takes" {
  var rig = rig_for(Orders { ..first_orders, save_to: Destinations { fresh: [:matchmaker] } })
  expect rig.run(7) + rig.run(50, is_answered: false) == "mmwwww" + "s".repeat(51)
  expect rig.run(2) == "sw"
}

// The load is of 3 pieces. The first has come from desktop 1, and the second is on its way.
test "a load that's moved to another keeper fetches only the rest" {
  var orders = orders_from(7)
  orders.offer.pieces = 3
  var rig = rig_for(orders)
  expect rig.run(1) + rig.run(1, is_answered: false) == "mm"

  orders.load_from = :desktop(2)
  rig.tell(:matchmaker, :orders(Orders { ..orders, lease_until: 101 }))
  expect rig.next_pieces() == [(:desktop(2), 2)]

  late = Piece { checkpoint: saved_at(7), index: 1, count: 3 }
  rig.tell(:desktop(1), :fetched(late))
  expect rig.next_pieces() == [(:desktop(2), 2)]

  // The new keeper's piece of another checkpoint doesn't finish the load.
  rig.tell(:desktop(2), :fetched(Piece { ..late, checkpoint: saved_at(4), index: 2 }))
  expect rig.run(2) == "mw"
}
