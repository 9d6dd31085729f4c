// The terms for claims about all the nodes together.
part of simulation

// Whether each keeper really has the whole checkpoint.
spec fn is_stored(counted: Counted, matchmaker: Matchmaker, desktops: [Desktop]) -> Bool {
  every keeper in counted.keepers {
    match keeper {
      :matchmaker => matchmaker.shelf.complete.has(counted.checkpoint)
      :desktop(id) =>
        desktops.get(id) is some(desktop) and desktop.shelf.complete.has(counted.checkpoint)
    }
  }
}

// Whether each copy that the matchmaker has heard of is still there, unless a newer one counts.
spec fn is_well_informed(matchmaker: Matchmaker, desktops: [Desktop]) -> Bool {
  every id, record in matchmaker.desktops {
    every listed in record.complete {
      (desktops.get(id) is some(desktop) and desktop.shelf.complete.has(listed))
        or matchmaker.has_reached(listed.job, listed.progress + 1)
    }
  }
}

// Whether all that has gone from the desktop's shelf is older than its job's newest checkpoint.
spec fn drops_soundly(desktop: Desktop, was: Desktop, matchmaker: Matchmaker) -> Bool {
  every had in was.shelf.complete {
    desktop.shelf.complete.has(had) or matchmaker.has_reached(had.job, had.progress + 1)
  }
}

// Whether the matchmaker is holding any guest's job for it, as long as the guest thinks that it is.
spec fn is_leased(desktop: Desktop, matchmaker: Matchmaker) -> Bool {
  if desktop.guest is some(guest) {
    matchmaker.holds(desktop.id, guest.orders.offer, guest.orders.lease_until)
  }
}

spec fn is_leased_or_expired(desktop: Desktop, matchmaker: Matchmaker, now: Seconds) -> Bool {
  is_leased(desktop, matchmaker)
    or (desktop.guest is some(guest) and now >= guest.orders.lease_until)
}

// Whether the letter could arrive now, or at any later time, and mislead nobody.
spec fn is_harmless(
  letter: Letter,
  matchmaker: Matchmaker,
  desktops: [Desktop],
  now: Seconds,
) -> Bool {
  match letter.message {
    :status(status) => desktops.get(status.desktop) is some(desktop)
      and desktop.stands_by(status, now)
      and every listed in status.complete {
        desktop.shelf.complete.has(listed)
          or matchmaker.has_reached(listed.job, listed.progress + 1)
      }
    :orders(orders) => letter.to is :desktop(host)
      and not orders.save_to.has(letter.to)
      and (matchmaker.holds(host, orders.offer, orders.lease_until)
        or now >= orders.lease_until
        or (desktops.get(host) is some(desktop) and desktop.is_done_with(orders.offer, now)))
    :superseded(newest) => matchmaker.has_reached(newest.job, newest.progress)
    :store(_) => letter.to != letter.from
    :stored(_) | :fetch(_) | :fetched(_) => true
  }
}

spec fn are_harmless(
  letters: [Letter],
  matchmaker: Matchmaker,
  desktops: [Desktop],
  now: Seconds,
) -> Bool {
  every letter in letters { is_harmless(letter, matchmaker, desktops, now) }
}

spec fn is_mail_for(id: Int, inbox: [Letter], posted: [Letter]) -> Bool {
  every letter in inbox { letter.to == :desktop(id) and posted.has(letter) }
}

// What the other nodes rely on, once a desktop has lived through the second that begins at `now`.
spec fn has_ticked(desktop: Desktop, was: Desktop, matchmaker: Matchmaker, now: Seconds) -> Bool {
  desktop.id == was.id
    and desktop.saves_elsewhere()
    and desktop.starts_in_time(was, now)
    and desktop.keeps_refusing(was, now, now + 1)
    and drops_soundly(desktop, was, matchmaker)
    and is_leased(desktop, matchmaker)
}

spec fn is_from_one_of(letter: Letter, desktops: [Desktop], count: Int, now: Seconds) -> Bool {
  not is_save_to_self(letter) and any id in 0..count {
    desktops.get(id) is some(desktop) and desktop.may_send(letter, now)
  }
}
