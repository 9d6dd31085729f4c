// The terms that the claims about a save's keepers use.
part of keepers

// Whether a save is new, or else this rank comes after that of its last keeper.
spec fn is_past(roster: Roster, host: DesktopId, saving_to: [Address], rank: Int) -> Bool {
  last = saving_to.last() else return true
  last is :desktop(id)
    and 0 <= id < roster.size()
    and id != host
    and roster.save_order.rank(host, id) < rank
}

// Whether this is another desktop in touch that has a copy of the save, or that a copy may move on
// to. A copy never moves back, so silent keepers can't start a save over for ever. It's the guest
// that gives up a keeper that stays in touch but is too slow, when its copy is overdue.
spec fn may_keep(
  roster: Roster,
  now: Seconds,
  host: DesktopId,
  saving_to: [Address],
  id: DesktopId,
) -> Bool {
  id != host
    and roster.has_fresh_report(now, :desktop(id))
    and (saving_to.has(:desktop(id))
      or is_past(roster, host, saving_to, roster.save_order.rank(host, id)))
}

spec fn possible_keepers(
  roster: Roster,
  now: Seconds,
  host: DesktopId,
  saving_to: [Address],
) -> [DesktopId] {
  range_list(0, roster.size()).filter(id => may_keep(roster, now, host, saving_to, id))
}

spec fn precedes(roster: Roster, host: DesktopId, one: Address, other: Address) -> Bool {
  one is :desktop(a)
    and other is :desktop(b)
    and roster.save_order.rank(host, a) < roster.save_order.rank(host, b)
}

spec fn are_in_save_order(roster: Roster, host: DesktopId, keepers: [Address]) -> Bool {
  every later in 0..keepers.size {
    every earlier in 0..later { precedes(roster, host, keepers[earlier], keepers[later]) }
  }
}

// Whether these may all keep the save, and any other desktop that may comes after them all.
spec fn are_first_choices(
  roster: Roster,
  now: Seconds,
  host: DesktopId,
  saving_to: [Address],
  keepers: [Address],
) -> Bool {
  are_in_save_order(roster, host, keepers)
    and (every keeper in keepers {
      keeper is :desktop(id) and may_keep(roster, now, host, saving_to, id)
    })
    and every id in 0..roster.size() {
      if may_keep(roster, now, host, saving_to, id) and not keepers.has(:desktop(id)) {
        every keeper in keepers { precedes(roster, host, keeper, :desktop(id)) }
      }
    }
}
