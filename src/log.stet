// Tells the story of a run, a line for each event.
import printf
import ./protocol { Address, Event }
import ./simulation { Simulation }
import ./units { Seconds, show_length, show_time }

// `time` is the second in which the event happened, and `run` is as that second left it.
pub fn log_line(run: Simulation, time: Seconds, event: Event) -> Text {
  "{show_time(time)}  {printf.replace_control_chars(describe(run, time, event))}\n"
}

fn describe(run: Simulation, time: Seconds, event: Event) -> Text {
  jobs = run.office.jobs
  match event {
    :arrived(desktop, orders) => {
      offer = orders.offer
      start = show_length(orders.newest.progress)
      "{jobs[offer.job].name} starts on {name_of(run, :desktop(desktop))} from {start} "
        + "(expected idle {show_length(orders.idle_time_left(time))}, "
        + "load {show_length(offer.load_time)}, save every {show_length(orders.plan.interval)})"
    }
    :left(attempt, departure) => {
      stay = run.ledger.stay_of(attempt)
      reached = show_length(stay.resumed_from + stay.working)
      "{jobs[stay.job].name} leaves {name_of(run, :desktop(stay.desktop))} at {reached}: "
        + departure.text
    }
    :adopted(counted) => {
      job = jobs[counted.checkpoint.job]
      progress = counted.checkpoint.progress
      if progress == job.work { return "{job.name} has its result" }

      keepers = counted.keepers.map(keeper => name_of(run, keeper)).join(", ")
      "{job.name} is saved at {show_length(progress)} on {keepers}"
    }
  }
}

fn name_of(run: Simulation, node: Address) -> Str {
  match node {
    :matchmaker => "the matchmaker"
    :desktop(id) => run.office.machines[id].name
  }
}
