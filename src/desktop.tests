import ./protocol { Message, Piece }
import ./samples { first_orders }
import ./shelf { Checkpoint }

data Second { activity: Activity?, output: Output }

fn Desktop.live(
  edit self,
  now: Seconds,
  heard: [Message] = [],
  is_present: Bool = false,
) -> Second {
  inbox = heard.map(message => Letter { from: :matchmaker, to: :desktop(0), message })
  var output = Output {}
  activity = @tick(now, is_present, inbox, edit output)
  Second { activity, output }
}

fn Second.status(self) -> Status? {
  for letter in @output.letters {
    if letter.message is :status(status) { return status }
  }

  none
}

fn idle_from_the_start() -> Desktop {
  var desktop = Desktop.new(0)
  _ = desktop.live(0)
  desktop
}

test "a desktop reports at each heartbeat, and at once when its owner comes or goes" {
  var desktop = Desktop.new(0), times = List<Seconds>()
  for now in 0..40 {
    if desktop.live(now, is_present: 13 <= now < 25).status() is not none { times.push(now) }
  }

  expect times == [0, 10, 13, 23, 25, 35]
  expect desktop.live(45).status()?.stretches == [Stretch { start: 0, length: 13 }]
}

test "a returning owner evicts the guest in that second" {
  var desktop = idle_from_the_start()
  expect desktop.live(1, [:orders(first_orders)]).activity == :moving

  second = desktop.live(2, is_present: true)
  expect second.activity is none
  expect second.output.events == [:left(1, :evicted)]
  expect second.output.letters.size == 1 and second.status() is some(Status { guest: none, .. })
}

test "an offer is refused while the owner is present, and in a later idle stretch" {
  var desktop = idle_from_the_start()
  _ = desktop.live(1, is_present: true)
  second = desktop.live(2, [:orders(first_orders)], is_present: each(true, false))
  expect second.activity is none
  expect second.status() is some(Status { last_attempt: 1, guest: none, .. })
}

// The owner is expected at 50. The job needs 4 + 2 + 4 seconds, or 4 + 1 + 4 with a second left.
test "an offer is refused once too little of the expected stretch is left" {
  (progress, last_chance) = each((0, 40), (9, 41))
  var orders = first_orders
  orders.newest.checkpoint.progress = progress

  var in_time = idle_from_the_start(), too_late = idle_from_the_start()
  expect in_time.live(last_chance, [:orders(orders)]).activity == :moving
  expect too_late.live(last_chance + 1, [:orders(orders)]).activity is none
}

test "a guest goes when its lease runs out, and a late renewal doesn't bring it back" {
  var desktop = idle_from_the_start()
  _ = desktop.live(1, [:orders(Orders { ..first_orders, lease_until: 3 })])
  expect desktop.live(2).activity == :moving
  expect desktop.live(3).output.events == [:left(1, :lease_expired)]
  expect desktop.live(4, [:orders(first_orders)]).activity is none
}

test "a peer's checkpoint is kept and reported even while the owner is present" {
  checkpoint = Checkpoint { job: 3, progress: 60, attempt: 2 }
  var desktop = Desktop.new(0)
  _ = desktop.live(0, is_present: true)
  second = desktop.live(1, [:store(Piece { checkpoint, index: 0, count: 1 })], is_present: true)
  expect second.status() is some(status) and status.complete == [checkpoint]
}
