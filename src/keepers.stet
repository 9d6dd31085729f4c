// The matchmaker's choices of keepers: which one a guest loads from, and which ones it saves to.
part keepers_terms

import ./policy { DesktopId }
import ./protocol { Address, Counted, Destinations, ReportedSave, Status }
import ./roster { Roster }
import ./units { Seconds }

// Where one guest is told to load from and to save.
pub data Route { load_from: TimedKeeper, save_to: Destinations }

// The keeper to load from, and when orders first named it, even if those were lost.
pub data TimedKeeper { keeper: Address, since: Seconds }

// The route that goes with a new offer. `newest` is the job's newest checkpoint.
pub fn Route.new(roster: Roster, now: Seconds, host: DesktopId, newest: Counted) -> Route {
  proved require newest.has_copies(roster.copies)
  claim not result.save_to.has(:desktop(host))

  Route {
    load_from: TimedKeeper { keeper: first_load_keeper(roster, now, host, newest), since: now },
    save_to: Destinations { fresh: choose_save_keepers(roster, now, host, saving_to: []) },
  }
}

// The route that answers the host's report. It carries on with any load or save that's reported.
pub fn Route.revised(
  self,
  roster: Roster,
  now: Seconds,
  report: Status,
  newest: Counted,
  overdue_after: Seconds,
) -> Route {
  proved require newest.has_copies(roster.copies)
  claim not result.save_to.has(:desktop(report.desktop))

  host = report.desktop
  var route = Route.new(roster, now, host, newest)
  if report.guest is some(guest) {
    match guest.activity {
      :moving => {
        route.load_from.keeper =
          next_load_keeper(roster, now, host, newest, @load_from, overdue_after)
      }
      :working => {}
      :saving => {
        save_to = choose_save_keepers(roster, now, host, @save_to.of_save(guest.progress))
        route.save_to.under_way = ReportedSave { progress: guest.progress, save_to }
      }
    }
  }

  // Only a change of keeper times a load afresh.
  if route.load_from.keeper == @load_from.keeper { route.load_from.since = @load_from.since }
  route
}

// A load begins at the host's own shelf if that's a keeper, and else at the first keeper in touch.
fn first_load_keeper(roster: Roster, now: Seconds, host: DesktopId, newest: Counted) -> Address {
  proved require newest.has_copies(roster.copies)
  claim newest.keepers.has(result)
  claim if newest.keepers.has(:desktop(host)) { result == :desktop(host) }

  keepers = newest.keepers
  if keepers.has(:desktop(host)) { return :desktop(host) }

  // While they're all silent, orders go only to a guest that has already loaded.
  keepers.first_where(keeper => roster.is_in_touch(now, keeper)) else keepers[0]
}

// A load that's under way moves only if its keeper is silent, or if it's overdue.
fn next_load_keeper(
  roster: Roster,
  now: Seconds,
  host: DesktopId,
  newest: Counted,
  current: TimedKeeper,
  overdue_after: Seconds,
) -> Address {
  proved require newest.has_copies(roster.copies)
  claim newest.keepers.has(result)
  claim if newest.keepers.has(:desktop(host)) { result == :desktop(host) }

  // Any other load that's overdue leaves its keeper, if there's another in touch.
  claim if not newest.keepers.has(:desktop(host)) and now - current.since >= overdue_after {
    every other in newest.keepers {
      if other != current.keeper and roster.has_fresh_report(now, other) {
        result != current.keeper and roster.has_fresh_report(now, result)
      }
    }
  }

  keepers = newest.keepers
  if not keepers.has(:desktop(host)) and keepers.find(current.keeper) is some(at) {
    if now - current.since >= overdue_after {
      // If no later keeper is in touch, it wraps round to the first that is.
      if keepers[at + 1..].first_where(keeper => roster.is_in_touch(now, keeper)) is some(next) {
        return next
      }
    } else if roster.is_in_touch(now, current.keeper) {
      return current.keeper
    }
  }

  first_load_keeper(roster, now, host, newest)
}

// Each host saves to the first desktops in its save order that are in touch. `saving_to` has the
// keepers of any save that's under way, in that order. A change of keeper starts a copy again, so
// one moves only if its keeper is silent, and only to a desktop after the last of them. At worst
// the save ends on the matchmaker.
fn choose_save_keepers(
  roster: Roster,
  now: Seconds,
  host: DesktopId,
  saving_to: [Address],
) -> List<Address> {
  require 0 <= host < roster.size()
  claim not result.has(:desktop(host))
  claim result == [:matchmaker] or result.size == roster.copies

  // The keepers are the first in the save order that may keep the save, unless those are too few.
  claim result == [:matchmaker] or are_first_choices(roster, now, host, saving_to, result)
  claim if result == [:matchmaker] {
    possible_keepers(roster, now, host, saving_to).size < roster.copies
  }

  var keepers = List<Address>(), may_add = saving_to.is_empty()
  for turn in 0..roster.save_order.turns() {
    invariant keepers.size < roster.copies and are_in_save_order(roster, host, keepers)
    invariant may_add == is_past(roster, host, saving_to, roster.save_order.rank_at(host, turn))
    invariant every keeper in keepers {
      keeper is :desktop(kept)
        and may_keep(roster, now, host, saving_to, kept)
        and roster.save_order.rank(host, kept) < roster.save_order.rank_at(host, turn)
    }

    invariant every other in 0..roster.size() {
      if may_keep(roster, now, host, saving_to, other)
          and roster.save_order.rank(host, other) < roster.save_order.rank_at(host, turn) {
        keepers.has(:desktop(other))
      }
    }

    id = roster.save_order.desktop_at(host, turn) else continue
    node = Address.desktop(id)
    if (may_add or saving_to.has(node)) and roster.is_in_touch(now, node) { keepers.push(node) }
    if keepers.size == roster.copies { return keepers }
    if node == saving_to.last() { may_add = true }
  }

  proof pigeonhole(
    possible_keepers(roster, now, host, saving_to),
    id => Address.desktop(id),
    keepers,
  )
  [:matchmaker]
}
