// What the user supplies: the jobs, the desktops with their owners' hours, and the network.
import ./link { Link }
import ./units { ByteCount, Length, Seconds }

pub data Office { duration: Length, link: Link, jobs: List<Job>, machines: List<Machine> }

pub data Job { name: Text, work: Length, state_bytes: ByteCount, submitted_at: Seconds = 0 }

pub data Machine { name: Text, present: Schedule, unplugged: Schedule }

// This includes `from`, and not `to`.
pub data Period { from: Seconds, to: Seconds } where from < to

// The periods are in order, with a gap after each.
pub type Schedule { periods: List<Period> }

// The periods may be in any order, and may overlap.
pub fn Schedule.of(periods: [Period]) -> Schedule {
  var merged = List<Period>()
  for period in periods.sorted_by(each => each.from) {
    if edit merged.last() is some(last) and period.from <= last.to {
      last.to = max(last.to, period.to)
    } else {
      merged.push(period)
    }
  }

  Schedule { periods: merged }
}

pub fn Schedule.covers(self, time: Seconds) -> Bool {
  next = @periods.partition_point(period => period.to <= time)
  @periods.get(next) is some(period) and period.from <= time
}
