import random
import ./history { Stretch }
import ./protocol { Activity, GuestStatus, Piece }
import ./samples { lease }
import ./units { day, hour }

// Any desktop that isn't heard from again in this time has fallen silent.
const long_gap = lease + 3

// This loads in 102 seconds, so it needs 255, and its offer takes one more.
const large = Job { name: "large", work: 9 * hour, state_bytes: 1_000_000_000 }
const small = Job { name: "small", work: hour, state_bytes: 1_000_000 }

fn room(size: Size, vaults: [DesktopId] = []) -> SaveOrder {
  SaveOrder.new(List.filled_by(size, id => vaults.has(id)))
}

fn matchmaker_for(jobs: [Job]) -> Matchmaker { Matchmaker.new(Link {}, 1, :learned, jobs, room(3)) }

// A desktop that was left at the start of day 2. The day before, it stayed idle for `usually`.
fn idle(desktop: DesktopId, usually: Seconds) -> Status {
  Status {
    desktop,
    sent_at: day,
    idle_since: day,
    stretches: [Stretch { start: 0, length: usually }],
  }
}

fn busy(desktop: DesktopId) -> Status { Status { desktop, sent_at: 0, idle_since: none } }

// Hears these reports, `elapsed` into day 2.
fn Matchmaker.after(edit self, elapsed: Seconds, reports: [Status]) -> Output {
  inbox = reports.map(status => Letter {
    from: :desktop(status.desktop),
    to: :matchmaker,
    message: :status(Status { ..status, sent_at: day + elapsed }),
  })

  var output = Output {}
  @tick(day + elapsed, inbox, edit output)
  output
}

fn orders_in(output: Output) -> List<Orders> {
  output.letters.filter_map(letter => if letter.message is :orders(orders) { orders } else { none })
}

// The job and the desktop of each letter of orders.
fn placed(output: Output) -> List<(JobId, Address)> {
  output.letters.filter_map(letter => {
    :orders(orders) = letter.message else return none
    (orders.offer.job, letter.to)
  })
}

fn hosting(desktop: DesktopId, activity: Activity = :working, progress: Seconds = 50) -> Status {
  Status { ..idle(desktop, hour), last_attempt: 1, guest: GuestStatus { activity, progress } }
}

fn saved(progress: Seconds) -> Checkpoint { Checkpoint { job: 0, progress, attempt: 1 } }

test "earlier jobs get the desktops that should stay idle longest" {
  var matchmaker = matchmaker_for([large, small, small])
  output = matchmaker.after(0, [idle(0, hour), idle(1, 9 * hour), busy(2)])
  expect placed(output) == [(0, :desktop(1)), (1, :desktop(0))]
}

test "a job that couldn't load, work and save in time lets a smaller one go first" {
  var too_short = matchmaker_for([large, small]), long_enough = matchmaker_for([large, small])
  expect placed(too_short.after(0, [idle(0, 255)])) == [(1, :desktop(0))]
  expect placed(long_enough.after(0, [idle(0, 256)])) == [(0, :desktop(0))]
}

test "a job that's nearly finished needs time for just the work that's left" {
  keeper = Status { ..busy(1), complete: [saved(large.work - 20)] }
  var too_short = matchmaker_for([large]), long_enough = matchmaker_for([large])
  expect placed(too_short.after(0, [idle(0, 224), keeper])).is_empty()
  expect placed(long_enough.after(0, [idle(0, 225), keeper])) == [(0, :desktop(0))]
}

test "a job waits until it's submitted" {
  var matchmaker = matchmaker_for([Job { ..small, submitted_at: day + 10 }])
  expect placed(matchmaker.after(0, [idle(0, hour)])).is_empty()
  expect placed(matchmaker.after(10, [])) == [(0, :desktop(0))]
}

test "an offer is repeated until it's answered, and an evicted job resumes from its checkpoint" {
  var matchmaker = matchmaker_for([large])
  offer = orders_in(matchmaker.after(0, [idle(0, hour)]))[0].offer
  expect orders_in(matchmaker.after(5, [idle(0, hour)]))[0].offer == offer

  output =
    matchmaker.after(10, [busy(0), idle(1, hour), Status { ..busy(2), complete: [saved(7)] }])
  expect placed(output) == [(0, :desktop(1))]

  orders = orders_in(output)[0]
  expect orders.newest == saved(7) and orders.load_from == :desktop(2)
}

test "a silent host's job moves only when its lease has run out" {
  var matchmaker = matchmaker_for([large])
  expect orders_in(matchmaker.after(0, [idle(0, hour)]))[0].lease_until == day + lease
  expect placed(matchmaker.after(120, [idle(1, hour)])).is_empty()
  expect placed(matchmaker.after(130, [])) == [(0, :desktop(1))]
}

test "a desktop has a silence once it has been out of touch, dated by its last report" {
  var matchmaker = matchmaker_for([])
  for elapsed in [500, 621, 743, 753, 9000] { _ = matchmaker.after(elapsed, [busy(0)]) }
  expect matchmaker.desktops[0].silences.dates == [day + 621, day + 753]
}

test "a guest saves to a desktop that's in touch, or else to the matchmaker" {
  var matchmaker = matchmaker_for([large])
  expect orders_in(matchmaker.after(0, [idle(2, hour), busy(0), busy(1)]))[0].save_to.of_save(50)
    == [:desktop(0)]
  expect orders_in(matchmaker.after(long_gap, [busy(1), hosting(2)]))[0].save_to.of_save(50)
    == [:desktop(1)]
  expect orders_in(matchmaker.after(2 * long_gap, [hosting(2)]))[0].save_to.of_save(50)
    == [:matchmaker]
}

test "a keeper that's back in touch gets the next save, and not the one that's under way" {
  var matchmaker = matchmaker_for([large])
  saving = hosting(2, :saving)
  expect orders_in(matchmaker.after(0, [idle(2, hour), busy(1)]))[0].save_to.of_save(50)
    == [:desktop(1)]
  expect orders_in(matchmaker.after(100, [busy(0), saving]))[0].save_to.of_save(50) == [:desktop(1)]
  expect orders_in(matchmaker.after(130, [busy(0), saving]))[0].save_to.of_save(50) == [:matchmaker]
  expect orders_in(matchmaker.after(140, [busy(1), saving]))[0].save_to.of_save(50) == [:matchmaker]
  expect orders_in(matchmaker.after(150, [hosting(2)]))[0].save_to.of_save(50) == [:desktop(0)]
}

test "an old checkpoint is let go for a complete one, and not for a partial one" {
  var matchmaker = matchmaker_for([large])
  old_keeper = Status { ..busy(0), complete: [saved(10)] }
  _ = matchmaker.after(1, [old_keeper, Status { ..busy(1), partial: [saved(20)] }])
  expect matchmaker.after(2, [old_keeper]).letters.is_empty()

  _ = matchmaker.after(3, [Status { ..busy(1), complete: [saved(20)] }])
  expect matchmaker.after(4, [old_keeper]).letters
    == [Letter { from: :matchmaker, to: :desktop(0), message: :superseded(saved(20)) }]
}

test "a job whose checkpoint is out of reach isn't left holding a desktop" {
  var matchmaker = matchmaker_for([large])
  loading = hosting(0, :moving)
  _ = matchmaker.after(0, [idle(0, hour), Status { ..busy(1), complete: [saved(10)] }])
  expect placed(matchmaker.after(100, [loading])).size == 1
  expect placed(matchmaker.after(130, [loading])).is_empty()
  expect placed(matchmaker.after(230, [loading])).is_empty()
  expect matchmaker.desktops[0].placement is none
}

test "a job is finished when its result is on the matchmaker's shelf" {
  var matchmaker = matchmaker_for([small]), output = Output {}
  piece = Piece { checkpoint: saved(hour), index: 0, count: 1 }
  letter = Letter { from: :desktop(0), to: :matchmaker, message: :store(piece) }
  matchmaker.tick(1, [letter], edit output)
  expect matchmaker.jobs[0].is_finished() and matchmaker.shelf.complete == [saved(hour)]
  expect placed(matchmaker.after(0, [idle(1, hour)])).is_empty()
}

test "the matchmaker drops nothing on another node's word" {
  var matchmaker = matchmaker_for([small]), output = Output {}
  letter = Letter { from: :desktop(0), to: :matchmaker, message: :superseded(saved(10)) }
  matchmaker.tick(1, [letter], edit output)
  expect matchmaker.shelf.complete == [Checkpoint.original(0)]
}

// A room of six desktops, which keeps two copies of each checkpoint.
fn two_copies(vaults: [DesktopId] = []) -> Matchmaker {
  Matchmaker.new(Link {}, 2, :learned, [large], room(6, vaults))
}

fn desktops(ids: [DesktopId]) -> List<Address> { ids.map(id => Address.desktop(id)) }

// Hears from these peers and then from the host, and returns where the host is told to save.
fn Matchmaker.save_keepers_after(
  edit self,
  elapsed: Seconds,
  peers: [DesktopId],
  host: Status,
) -> List<Address> {
  orders_in(@after(elapsed, peers.map(busy) + [host]))[0].save_to
    .of_save(host.guest?.progress else 0)
}

test "a save goes to the next desktops in touch, or to the matchmaker alone if they're too few" {
  var matchmaker = two_copies()
  expect matchmaker.save_keepers_after(0, [0, 1, 2, 5], idle(3, hour)) == desktops([5, 0])
  expect matchmaker.save_keepers_after(long_gap, [1, 2], hosting(3)) == desktops([1, 2])
  expect matchmaker.save_keepers_after(2 * long_gap, [2], hosting(3)) == [:matchmaker]
}

test "a silent keeper's copy moves past the save's last keeper, and in the end to the matchmaker" {
  var matchmaker = two_copies()
  saving = hosting(3, :saving)
  expect matchmaker.save_keepers_after(0, [4, 0], idle(3, hour)) == desktops([4, 0])
  expect matchmaker.save_keepers_after(long_gap, [5, 0, 1, 2], saving) == desktops([0, 1])
  expect matchmaker.save_keepers_after(2 * long_gap, [4, 5, 0, 2], saving) == desktops([0, 2])
  expect matchmaker.save_keepers_after(3 * long_gap, [4, 5, 1, 2], saving) == [:matchmaker]
  expect matchmaker.save_keepers_after(3 * long_gap + 10, [4, 5, 0, 1, 2], saving) == [:matchmaker]
  expect matchmaker.save_keepers_after(3 * long_gap + 20, [], hosting(3)) == desktops([4, 5])
}

test "two keepers that fall silent together are both replaced" {
  var matchmaker = two_copies()
  saving = hosting(0, :saving)
  expect matchmaker.save_keepers_after(0, [1, 3], idle(0, hour)) == desktops([1, 3])
  expect matchmaker.save_keepers_after(long_gap, [2, 4, 5], saving) == desktops([4, 5])
}

test "a save goes to the vaults in touch first, and never to its host" {
  var matchmaker = two_copies(vaults: [1, 2, 3, 5])
  expect matchmaker.save_keepers_after(0, [0, 1, 2, 4, 5], idle(3, hour)) == desktops([1, 2])
  expect matchmaker.save_keepers_after(long_gap, [0, 2, 4, 5], hosting(3)) == desktops([2, 5])
  expect matchmaker.save_keepers_after(2 * long_gap, [0, 1, 4], hosting(3)) == desktops([1, 4])
  expect matchmaker.save_keepers_after(3 * long_gap, [5], hosting(3)) == [:matchmaker]
}

test "a vault that's back in touch gets the next save, and no copy of the one that's under way" {
  var matchmaker = two_copies(vaults: [1, 5])
  saving = hosting(3, :saving)
  expect matchmaker.save_keepers_after(0, [0, 2, 4, 5], idle(3, hour)) == desktops([5, 4])
  expect matchmaker.save_keepers_after(5, [1], saving) == desktops([5, 4])
  expect matchmaker.save_keepers_after(long_gap, [0, 1, 2, 4], saving) == desktops([4, 0])
  expect matchmaker.save_keepers_after(2 * long_gap, [0, 1, 2, 5], saving) == desktops([0, 2])
  expect matchmaker.save_keepers_after(3 * long_gap, [1, 2, 4, 5], saving) == [:matchmaker]
  expect matchmaker.save_keepers_after(3 * long_gap + 10, [], hosting(3)) == desktops([1, 5])
}

test "a save that follows another with no report of work between picks its keepers afresh" {
  var matchmaker = two_copies(vaults: [1])
  expect matchmaker.save_keepers_after(0, [4, 5], idle(3, hour)) == desktops([4, 5])
  expect matchmaker.save_keepers_after(5, [1], hosting(3, :saving)) == desktops([4, 5])
  expect matchmaker.save_keepers_after(15, [], hosting(3, :saving, progress: 51))
    == desktops([1, 4])
}

// Where README.md says that a save goes, in any order. `under_way` is empty for a new save.
fn plain_keepers(
  order: [Address],
  copies: Copies,
  in_touch: [Address],
  under_way: [Address],
) -> Set<Address> {
  if under_way.has(:matchmaker) { return Set.of([Address.matchmaker]) }

  after_last = (order.find_last_where(peer => under_way.has(peer)) else -1) + 1
  able = (under_way + order[after_last..]).filter(peer => in_touch.has(peer))
  if able.size < copies { Set.of([Address.matchmaker]) } else { Set.of(able[..copies]) }
}

// The rounds are so far apart that a peer is silent in any that it misses.
test "whoever is a vault and whoever falls silent, saves go where a plain model says" (seed: u32) {
  var rng = random.new(seed)
  everyone = List.filled_by(rng.between(1, 12), id => id)
  host = rng.below(everyone.size)
  copies = Copies(rng.between(1, 4))
  vault_chance = rng.float()
  vaults = everyone.filter(_ => rng.chance(vault_chance))
  remaining = (everyone[host..] + everyone[..host]).filter(id => not vaults.has(id))
  order = (vaults + remaining).filter(id => id != host)

  var matchmaker = Matchmaker.new(Link {}, copies, :learned, [large], room(everyone.size, vaults))
  _ = matchmaker.after(0, [idle(host, hour)])
  var keepers = List<Address>()
  for round in 0..20 {
    peers = order.filter(_ => rng.chance(0.7))
    is_saving = round > 0 and rng.chance(0.7)
    under_way = if is_saving { copy keepers } else { [] }
    status = hosting(host, if is_saving { :saving } else { :working })
    keepers = matchmaker.save_keepers_after(1 + long_gap * round, peers, status)
    expect Set.of(keepers) == plain_keepers(desktops(order), copies, desktops(peers), under_way)
  }
}

fn keeping(desktop: DesktopId, checkpoints: [Checkpoint]) -> Status {
  Status { ..busy(desktop), complete: copy checkpoints }
}

test "a checkpoint counts once two desktops have reported it, and only then may older ones go" {
  var matchmaker = two_copies()
  _ = matchmaker.after(1, [keeping(1, [saved(10)]), keeping(2, [saved(10)])])

  // One desktop is one copy however often it reports, and another attempt's checkpoint is no copy.
  both = keeping(2, [saved(10), saved(20)])
  namesake = keeping(3, [Checkpoint { ..saved(20), attempt: 2 }])
  for elapsed in [2, 3] {
    expect matchmaker.after(elapsed, [both, namesake, Status { ..busy(0), partial: [saved(20)] }])
      == Output {}
  }

  expect matchmaker.after(4, [keeping(0, [saved(20)]), both]) == Output {
    letters: [Letter { from: :matchmaker, to: :desktop(2), message: :superseded(saved(20)) }],
    events: [:adopted(Counted { checkpoint: saved(20), keepers: desktops([0, 2]) })],
  }
}

test "a silent desktop's report still counts, and one that comes too late adds no keeper" {
  var matchmaker = two_copies()
  _ = matchmaker.after(1, [keeping(4, [saved(10)])])
  _ = matchmaker.after(501, [keeping(2, [saved(10)]), keeping(1, [saved(10)])])
  expect matchmaker.jobs[0].newest == Counted { checkpoint: saved(10), keepers: desktops([2, 4]) }
}

// Hears from these keepers of a checkpoint and then from the host. Returns where the host is told
// to load it from, if it gets any orders.
fn Matchmaker.load_keeper_after(
  edit self,
  elapsed: Seconds,
  keepers: [DesktopId],
  host: Status,
) -> Address? {
  output = @after(elapsed, keepers.map(id => keeping(id, [saved(10)])) + [host])
  orders_in(output).first()?.load_from
}

test "a job loads from its own desktop if that's a keeper, and else from the first in the file" {
  var at_keeper = two_copies(), elsewhere = two_copies()
  expect at_keeper.load_keeper_after(0, [1], Status { ..idle(4, hour), complete: [saved(10)] })
    == :desktop(4)
  expect elsewhere.load_keeper_after(0, [4, 1], idle(3, hour)) == :desktop(1)
}

test "a job is placed as soon as any keeper is in touch" {
  var matchmaker = two_copies()
  expect matchmaker.load_keeper_after(0, [1, 4], busy(3)) is none
  expect matchmaker.load_keeper_after(130, [], idle(3, hour)) is none
  expect matchmaker.load_keeper_after(140, [4], idle(3, hour)) == :desktop(4)
}

test "a load moves only from a silent keeper, and its lease stands until they're all silent" {
  var matchmaker = two_copies()
  loading = hosting(3, :moving)
  expect matchmaker.load_keeper_after(0, [1, 4], idle(3, hour)) == :desktop(1)
  expect matchmaker.load_keeper_after(120, [4], loading) == :desktop(1)
  expect matchmaker.load_keeper_after(130, [4], loading) == :desktop(4)
  expect matchmaker.load_keeper_after(140, [1, 4], loading) == :desktop(4)
  expect matchmaker.load_keeper_after(240, [1], loading) == :desktop(4)
  expect matchmaker.load_keeper_after(270, [], loading) == :desktop(1)
  expect matchmaker.load_keeper_after(370, [], loading) is none
}

// The job is placed on desktop 3, and is overdue after 2 * (102 + lease) seconds.
fn three_copies_loading() -> Matchmaker {
  var matchmaker = Matchmaker.new(Link {}, 3, :learned, [large], room(6))
  expect matchmaker.load_keeper_after(0, [1, 2, 4], idle(3, hour)) == :desktop(1)
  matchmaker
}

// Hears from these keepers and the loading host, every 100 seconds after `from` and then at `to`.
fn Matchmaker.load_keeper_at(
  edit self,
  from: Seconds,
  to: Seconds,
  keepers: [DesktopId],
) -> Address? {
  loading = hosting(3, :moving)
  for elapsed in from + 100..to by 100 { _ = @load_keeper_after(elapsed, keepers, loading) }
  @load_keeper_after(to, keepers, loading)
}

test "an overdue load moves to the next keeper, wrapping round, and is timed afresh" {
  var matchmaker = three_copies_loading()
  for lap, (stays_at, moves_to) in [(1, 2), (2, 4), (4, 1)] {
    (since, overdue) = (448 * lap, 448 * (lap + 1))
    expect matchmaker.load_keeper_at(since, overdue - 1, [1, 2, 4]) == :desktop(stays_at)
    expect matchmaker.load_keeper_at(overdue - 1, overdue, [1, 2, 4]) == :desktop(moves_to)
  }
}

test "an overdue load passes over silent keepers, and moves as soon as another is in touch" {
  var passing = three_copies_loading(), waiting = three_copies_loading()
  expect passing.load_keeper_at(0, 448, [1, 4]) == :desktop(4)
  expect waiting.load_keeper_at(0, 448, [1]) == :desktop(1)
  expect waiting.load_keeper_at(448, 449, [1, 4]) == :desktop(4)
}

test "a load that has left a silent keeper is timed afresh too" {
  var matchmaker = three_copies_loading()
  expect matchmaker.load_keeper_at(0, 200, [2, 4]) == :desktop(2)
  expect matchmaker.load_keeper_at(200, 647, [1, 2, 4]) == :desktop(2)
  expect matchmaker.load_keeper_at(647, 648, [1, 2, 4]) == :desktop(4)
}

test "a load from the host's own shelf stays there" {
  var matchmaker = two_copies()
  _ = matchmaker.load_keeper_after(0, [4], Status { ..idle(3, hour), complete: [saved(10)] })
  expect matchmaker.load_keeper_at(0, 999, [4]) == :desktop(3)
}
