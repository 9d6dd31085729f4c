// How the matchmaker uses a desktop's expected idle time: where a job goes, and when it saves.
import ./units { Length, Seconds }

pub type DesktopId = Int

// A free desktop that has been idle since `idle_since`, and should stay so for `expected` more.
pub data Candidate { desktop: DesktopId, idle_since: Seconds, expected: Seconds }

// The idle time that a job needs: enough to load it, do some work and save that.
pub fn time_needed(load_time: Seconds, work_left: Seconds) -> Seconds {
  require work_left >= 0

  2 * load_time + min(load_time / 2, work_left)
}

// Returns the position of the candidate that should stay idle longest, or the first of equals.
pub fn choose_desktop(candidates: [Candidate], needed: Seconds) -> Int? {
  claim (result is none) == candidates.all(candidate => candidate.expected < needed)
  claim if result is some(at) {
    0 <= at < candidates.size and candidates[at].expected >= needed
  }

  claim if result is some(at) {
    every other in candidates { other.expected <= candidates[at].expected }
  }

  best = try candidates.find_max_by(candidate => candidate.expected)
  if candidates[best].expected >= needed { best } else { none }
}

// `fixed` ignores the history, to show what learning is worth.
pub type SavePolicy = learned | fixed(Length)

pub data SavePlan {
  interval: Seconds,  // Save after this much work.
  last_save: LastSave?,
}

// One more save falls due at this time, to be done before the idle stretch is expected to end.
pub data LastSave { at: Seconds, expected_end: Seconds }

// Plans the saves of a guest whose host should stay idle for `expected` more.
pub fn SavePolicy.plan(self, now: Seconds, expected: Seconds, save_time: Seconds) -> SavePlan {
  require expected >= 0, save_time >= 1

  match self {
    :fixed(interval) => SavePlan { interval, last_save: none }
    :learned => SavePlan {
      interval: save_interval(expected, save_time),
      last_save: LastSave {
        at: now + expected - save_time - save_time / 4,  // A quarter more allows for bad luck.
        expected_end: now + expected,
      },
    }
  }
}

// Young's formula, which balances the time spent saving against the work that an eviction loses.
fn save_interval(expected: Seconds, save_time: Seconds) -> Seconds {
  require expected >= 0, save_time >= 1
  claim result >= save_time

  max((2 * save_time * expected).isqrt(), save_time)
}
