import ./protocol { Counted }
import ./samples { first_orders }
import ./shelf { Checkpoint }

fn Ledger.work(edit self, attempt: Attempt, seconds: Seconds) {
  var orders = first_orders
  orders.offer.attempt = attempt
  @record(0, :arrived(0, orders))
  for _ in 0..seconds { @count_second(attempt, :working) }
}

fn Ledger.adopt(edit self, attempt: Attempt, progress: Seconds) {
  checkpoint = Checkpoint { job: 0, progress, attempt }
  @record(0, :adopted(Counted { checkpoint, keepers: [:matchmaker] }))
}

fn Ledger.tally_of(self, attempt: Attempt) -> Tally { @tally(@stay(attempt)) }

test "work is unsaved until it's stored or its guest leaves" {
  var ledger = Ledger.new(1)
  ledger.work(1, 7)
  for activity in [Activity.moving, :moving, :saving] { ledger.count_second(1, activity) }
  expect ledger.tally_of(1) == Tally { moving: 2, saving: 1, unsaved: 7 }

  ledger.adopt(1, 4)
  expect ledger.tally_of(1) == Tally { moving: 2, saving: 1, useful: 4, unsaved: 3 }

  ledger.record(0, :left(1, :evicted))
  expect ledger.tally_of(1) == Tally { moving: 2, saving: 1, useful: 4, lost: 3 }
}

test "work that two attempts did is useful once" {
  var ledger = Ledger.new(1)
  ledger.work(1, 4)
  ledger.record(0, :left(1, :evicted))
  ledger.work(2, 6)

  ledger.adopt(1, 4)  // The news of the first attempt's save is late.
  ledger.adopt(2, 6)
  expect ledger.tally_of(1) == Tally { useful: 4 }
  expect ledger.tally_of(2) == Tally { useful: 2, lost: 4 }
}
