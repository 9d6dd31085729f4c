import ./office { Period }
import ./shelf { Checkpoint }

// Sends a letter in each of the first `count` seconds. Returns when each arrival was sent and came.
fn journeys(edit network: Network, from: Address, to: Address, count: Int) -> List<(Int, Int)> {
  var seen = List<(Int, Int)>()
  for now in 0..count + 10 {
    for letter in network.take_arrivals(now) {
      if letter.message is :superseded(stamp) { seen.push((stamp.progress, now)) }
    }

    stamp = Checkpoint { job: 0, progress: now, attempt: 0 }
    if now < count {
      network.send(now, Letter { from, to, message: :superseded(stamp) })
    }
  }

  seen
}

fn network_with(link: Link, unplugged: [Period] = []) -> Network {
  Network.new(link, [Schedule.of(unplugged)], 1)
}

test "a perfect network delivers each letter once, a second later" {
  var network = network_with(Link {})
  expect journeys(edit network, :matchmaker, :desktop(0), 3) == [(0, 1), (1, 2), (2, 3)]
}

test "a poor network loses, repeats and reorders about as much as it was told to" {
  var network = network_with(Link { loss: 30, duplicates: 10, min_delay: 2, max_delay: 5 })
  seen = journeys(edit network, :matchmaker, :desktop(0), 2000)
  traffic = network.traffic
  expect 530 < traffic.lost < 670 and 100 < traffic.repeated < 180
  expect seen.size == traffic.sent - traffic.lost + traffic.repeated
  expect Set.of(seen.map(((sent, came)) => came - sent)) == Set.of([2, 3, 4, 5])
  expect not seen.map(((sent, _)) => sent).is_sorted()
}

test "an unplugged desktop neither sends nor hears, except from itself" {
  outage = [Period { from: 1, to: 3 }]
  var sender = network_with(Link {}, outage), hearer = network_with(Link {}, outage)
  var alone = network_with(Link { loss: 99 }, outage)
  expect journeys(edit sender, :desktop(0), :matchmaker, 4) == [(0, 1), (3, 4)]
  expect journeys(edit hearer, :matchmaker, :desktop(0), 4) == [(2, 3), (3, 4)]
  expect journeys(edit alone, :desktop(0), :desktop(0), 4).size == 4
}
