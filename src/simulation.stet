// Runs every node a second at a time, with only the network between them.
part simulation_terms

import ./desktop { Desktop, is_save_to_self, tells_of_no_adoption }
import ./ledger { Ledger }
import ./matchmaker { Matchmaker }
import ./network { Network }
import ./office { Office, is_within }
import ./policy { SavePolicy }
import ./protocol { Activity, Address, Counted, Event, Letter, Output }
import ./save_order { SaveOrder }
import ./shelf { Attempt, Checkpoint }
import ./units { Seconds }

pub type Simulation {
  pub readonly office: Office,
  pub readonly now: Seconds = 0,
  pub readonly network: Network,
  pub readonly matchmaker: Matchmaker,
  pub readonly desktops: List<Desktop>,
  pub readonly ledger: Ledger,
  pub readonly idle_time: List<Seconds>,  // How long each desktop's owner has been away in all.
  inboxes: List<List<Letter>>,            // One for each desktop.
  pub readonly finished_jobs: Int = 0,
}
  // Each node is working from the office that the user described.
  claim @desktops.size == @office.machines.size and @inboxes.size == @desktops.size
  claim @matchmaker.desktops.size == @desktops.size and @matchmaker.link == @office.link
  claim @matchmaker.roster.copies == @office.copies
  claim every id, machine in @office.machines {
    @matchmaker.roster.save_order.is_vault.get(id) == machine.is_vault
  }
  claim @matchmaker.jobs.size == @office.jobs.size
    and every id, job in @office.jobs { @matchmaker.jobs[id].job == job }
  claim every id, desktop in @desktops { desktop.id == id }

  // No guest ran in the last second on a desktop whose owner was there.
  claim every id, desktop in @desktops {
    desktop.guest is none or not is_within(@now - 1, @office.machines[id].present.periods)
  }

  // Each job's newest checkpoint is complete on each of its keepers, and those are as many
  // different desktops as the office asks for, or else the matchmaker.
  claim every record in @matchmaker.jobs { is_stored(record.newest, @matchmaker, @desktops) }
  claim every record in @matchmaker.jobs { record.newest.has_copies(@office.copies) }

  // No desktop has ever saved a checkpoint to itself.
  claim every letter in @network.posted { not is_save_to_self(letter) }

  // No job is on two desktops.
  claim every one in 0..@desktops.size {
    every other in 0..@desktops.size {
      if one != other and @desktops[one].guest is some(a) and @desktops[other].guest is some(b) {
        a.orders.offer.job != b.orders.offer.job
      }
    }
  }

  // A job's useful time in the ledger is the progress of that stored checkpoint.
  claim @ledger.milestones.size == @matchmaker.jobs.size and every id, record in @matchmaker.jobs {
    @ledger.milestones[id].progress == record.newest.checkpoint.progress
  }

  // The rest is why those stay true.
  claim @matchmaker.is_not_ahead_of(@now)
  claim every inbox in @inboxes { inbox.is_empty() }
  claim every desktop in @desktops {
    desktop.saves_elsewhere() and is_leased(desktop, @matchmaker)
  }
  claim is_well_informed(@matchmaker, @desktops)
  claim are_harmless(@network.posted, @matchmaker, @desktops, @now)

pub fn Simulation.new(office: Office, policy: SavePolicy, seed: Int) -> Simulation {
  claim identical(result.office, office) and result.now == 0 and result.ledger.borrowed() == 0

  count = office.machines.size
  save_order = SaveOrder.new(office.machines.map(machine => machine.is_vault))
  Simulation {
    office,
    network: Network.new(office.link, office.machines.map(machine => machine.unplugged), seed),
    matchmaker: Matchmaker.new(office.link, office.copies, policy, office.jobs, save_order),
    desktops: List.filled_by(count, id => Desktop.new(id)),
    ledger: Ledger.new(office.jobs.size),
    idle_time: List.filled(count, 0),
    inboxes: List.filled(count, List<Letter>()),
  }
}

pub fn Simulation.is_over(self) -> Bool {
  @now == @office.duration or @finished_jobs == @office.jobs.size
}

// Runs the second that begins at `now`, and returns what happened in it.
pub fn Simulation.step(edit self) -> List<Event> {
  claim @now == old @now + 1 and identical(@office, old @office)

  // No node loses a checkpoint, unless its job's newest one, which is complete, is further on.
  claim @matchmaker.drops_soundly(old @matchmaker)
  claim every id, desktop in @desktops { drops_soundly(desktop, (old @desktops)[id], @matchmaker) }

  // Each new placement is fair, and a guest arrives only with time left to load, work and save.
  claim every id in 0..@desktops.size {
    @matchmaker.has_fair_job(id, old @matchmaker, old @now)
      and @desktops[id].starts_in_time((old @desktops)[id], old @now)
  }

  // The ledger gains one second for each guest.
  claim @ledger.borrowed()
    == (old @ledger).borrowed() + @desktops.count(desktop => desktop.guest is not none)

  var for_matchmaker = List<Letter>(), output = Output {}
  for letter in take @network.take_arrivals(@now) {
    invariant @inboxes.size == @desktops.size
    invariant every sorted in for_matchmaker { @network.posted.has(sorted) }
    invariant every id, inbox in @inboxes { is_mail_for(id, inbox, @network.posted) }

    match letter.to {
      :matchmaker => for_matchmaker.push(letter)
      :desktop(id) => @inboxes[id].push(letter)
    }
  }

  @matchmaker.tick(@now, for_matchmaker, edit output)

  // The letters that it heard were true, so what it has decided is sound.
  prove are_harmless(@network.posted, @matchmaker, @desktops, @now)
  prove are_harmless(output.letters, @matchmaker, @desktops, @now)
  prove every record in @matchmaker.jobs { is_stored(record.newest, @matchmaker, @desktops) }
  prove every desktop in @desktops { is_leased_or_expired(desktop, @matchmaker, @now) }

  spec from_matchmaker = output
  var busy = List<(Attempt, Activity)>()
  for id, edit desktop in @desktops {
    invariant @desktops.size == (old @desktops).size and @inboxes.size == @desktops.size
    invariant every at in id..@desktops.size {
      identical(@desktops[at], (old @desktops)[at])
        and is_mail_for(at, @inboxes[at], @network.posted)
    }

    invariant tells_of_no_adoption(from_matchmaker, output)
    invariant busy.size == @desktops[..id].count(each => each.guest is not none)
    invariant every at in 0..id {
      @inboxes[at].is_empty()
        and has_ticked(@desktops[at], (old @desktops)[at], @matchmaker, @now)
        and (@desktops[at].guest is none
          or not is_within(@now, @office.machines[at].present.periods))
    }

    invariant every letter in output.letters {
      from_matchmaker.letters.has(letter) or is_from_one_of(letter, @desktops, id, @now + 1)
    }

    is_owner_present = @office.machines[id].present.covers(@now)
    if not is_owner_present { @idle_time[id] += 1 }

    if desktop.tick(@now, is_owner_present, @inboxes[id], edit output) is some(activity) {
      guest = desktop.guest else panic("only a guest has an activity")
      busy.push((guest.orders.offer.attempt, activity))
    }

    @inboxes[id].clear()
  }

  // No desktop has gone back on a report, so the letters stay harmless for the next second.
  prove are_harmless(@network.posted, @matchmaker, @desktops, @now + 1)
  prove are_harmless(output.letters, @matchmaker, @desktops, @now + 1)

  @ledger.enter_second(@now, output.events, busy)
  prove every id in 0..@matchmaker.jobs.size {
    @ledger.milestones[id].progress <= @matchmaker.jobs[id].newest.checkpoint.progress
  }

  prove every id in 0..@matchmaker.jobs.size {
    @ledger.milestones[id].progress >= @matchmaker.jobs[id].newest.checkpoint.progress
  }

  @finished_jobs += output.events.count(event => is_finish(event, @office))
  for letter in take output.letters {
    invariant are_harmless(@network.posted, @matchmaker, @desktops, @now + 1)

    @network.send(@now, letter)
  }

  @now += 1
  output.events
}

fn is_finish(event: Event, office: Office) -> Bool {
  event is :adopted(counted)
    and counted.checkpoint.progress == office.jobs[counted.checkpoint.job].work
}
