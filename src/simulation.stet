// Runs every node a second at a time, with only the network between them.
import ./desktop { Desktop }
import ./ledger { Ledger }
import ./matchmaker { Matchmaker }
import ./network { Network }
import ./office { Office }
import ./policy { SavePolicy }
import ./protocol { Activity, Event, Letter, Output }
import ./shelf { Attempt }
import ./units { Seconds }

pub type Simulation {
  pub readonly office: Office,
  pub readonly now: Seconds = 0,
  pub readonly network: Network,
  pub readonly matchmaker: Matchmaker,
  pub readonly desktops: List<Desktop>,
  pub readonly ledger: Ledger,
  pub readonly idle_time: List<Seconds>,  // How long each desktop's owner has been away in all.
  inboxes: List<List<Letter>>,            // One for each desktop.
  pub readonly finished_jobs: Int = 0,
}
  claim @matchmaker.is_not_ahead_of(@now)

pub fn Simulation.new(office: Office, policy: SavePolicy, seed: Int) -> Simulation {
  count = office.machines.size
  Simulation {
    office,
    network: Network.new(office.link, office.machines.map(machine => machine.unplugged), seed),
    matchmaker: Matchmaker.new(office.link, policy, office.jobs, count),
    desktops: List.filled_by(count, id => Desktop.new(id)),
    ledger: Ledger.new(office.jobs.size),
    idle_time: List.filled(count, 0),
    inboxes: List.filled(count, List<Letter>()),
  }
}

pub fn Simulation.is_over(self) -> Bool {
  @now == @office.duration or @finished_jobs == @office.jobs.size
}

// Runs the second that begins at `now`, and returns what happened in it.
pub fn Simulation.step(edit self) -> List<Event> {
  var for_matchmaker = List<Letter>(), output = Output {}
  for letter in take @network.take_arrivals(@now) {
    match letter.to {
      :matchmaker => for_matchmaker.push(letter)
      :desktop(id) => @inboxes[id].push(letter)
    }
  }

  @matchmaker.tick(@now, for_matchmaker, edit output)
  var busy = List<(Attempt, Activity)>()
  for id, edit desktop in @desktops {
    is_owner_present = @office.machines[id].present.covers(@now)
    if not is_owner_present { @idle_time[id] += 1 }

    if desktop.tick(@now, is_owner_present, @inboxes[id], edit output) is some(activity) {
      guest = desktop.guest else panic("only a guest has an activity")
      busy.push((guest.orders.offer.attempt, activity))
    }

    @inboxes[id].clear()
  }

  for event in output.events { @record(event) }
  for (attempt, activity) in busy { @ledger.count_second(attempt, activity) }
  for letter in take output.letters { @network.send(@now, letter) }

  @now += 1
  output.events
}

fn Simulation.record(edit self, event: Event) {
  @ledger.record(@now, event)
  :adopted(stored) = event else return
  if stored.checkpoint.progress == @office.jobs[stored.checkpoint.job].work { @finished_jobs += 1 }
}
