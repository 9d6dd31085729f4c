// What the user supplies: the jobs, the desktops with their owners' hours, and the network.
import ./link { Link }
import ./units { ByteCount, Length, Seconds }

// How many desktops have to keep each checkpoint.
pub type Copies = Int where 1 <= it <= 9

pub data Office {
  duration: Length,
  link: Link,
  copies: Copies = 1,
  jobs: List<Job>,
  machines: List<Machine>,
}

pub data Job { name: Text, work: Length, state_bytes: ByteCount, submitted_at: Seconds = 0 }

pub data Machine { name: Text, present: Schedule, unplugged: Schedule, is_vault: Bool = false }

// This includes `from`, and not `to`.
pub data Period { from: Seconds, to: Seconds } where from < to

pub type Schedule { pub readonly periods: List<Period> }
  // The periods are in order, with a gap after each.
  claim every later in 0..@periods.size {
    every earlier in 0..later { @periods[earlier].to < @periods[later].from }
  }

pub spec fn is_within(time: Seconds, periods: [Period]) -> Bool {
  any period in periods { period.from <= time < period.to }
}

// The periods may be in any order, and may overlap.
pub fn Schedule.of(periods: [Period]) -> Schedule {
  // Merging them neither adds a second nor loses one.
  claim every time: Seconds { is_within(time, result.periods) == is_within(time, periods) }

  var merged = List<Period>()
  by_start = periods.sorted_by(each => each.from)
  for at, period in by_start {
    invariant every done in merged { at > 0 and done.from <= by_start[at - 1].from }
    invariant every time: Seconds { is_within(time, merged) == is_within(time, by_start[..at]) }

    if edit merged.last() is some(last) and period.from <= last.to {
      last.to = max(last.to, period.to)
    } else {
      merged.push(period)
    }
  }

  Schedule { periods: merged }
}

pub fn Schedule.covers(self, time: Seconds) -> Bool {
  claim result == is_within(time, @periods)

  next = @periods.partition_point(period => period.to <= time)
  @periods.get(next) is some(period) and period.from <= time
}

// The first second after `time` in which a period begins or has ended, or `limit` if that's sooner.
pub fn Schedule.next_change(self, time: Seconds, limit: Seconds) -> Seconds {
  claim result <= limit and (result > time or result == limit)
  claim every later in time..result { is_within(later, @periods) == is_within(time, @periods) }

  period = @periods.get(@periods.partition_point(each => each.to <= time)) else return limit
  min(if time < period.from { period.from } else { period.to }, limit)
}
