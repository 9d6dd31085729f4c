// Reads an office from its text. README.md describes the lines.
import ./link { Link, LossPercent, Percent }
import ./office { Copies, Job, Machine, Office, Period, Schedule }
import ./units {
  ByteCount, Length, Seconds, day, max_days, parse_length, parse_size, parse_time_of_day,
}

// `line` is none if the fault is in the file as a whole.
pub data Mistake { line: Int?, message: Text }

type Problem { message: Text }
type DayNumber = Int where 1 <= it <= max_days

// The same hours on each of several days. If they run past midnight, they end after `day`.
type Routine { first_day: DayNumber, last_day: DayNumber, hours: Period }

type MachineDraft {
  name: Text,
  present: List<Routine> = [],
  unplugged: List<Routine> = [],
  is_vault: Bool = false,
}

type Draft {
  duration: Length? = none,
  link: Link = Link {},
  copies: Copies = 1,
  jobs: List<Job> = [],
  machines: List<MachineDraft> = [],
  given: Set<Text> = Set(),  // Each setting, job and desktop so far.
}

pub fn parse(text: Str) -> Office {
  var draft = Draft {}
  for index, line in text.trim_prefix("\u{feff}").lines() {
    (content, _comment) = line.cut('#')
    draft.add_line(content.words().list()) catch problem {
      fail Mistake { line: index + 1, message: problem.message }
    }
  }

  draft.finish() catch problem { fail Mistake { line: none, message: problem.message } }
}

fn Draft.add_line(edit self, words: [Str]) {
  keyword = words.first() else return
  rest = words[1..]
  match keyword {
    "run" | "speed" | "loss" | "duplicates" | "delay" | "copies" => @add_setting(keyword, rest)
    "job" => @add_job(rest)
    "desktop" => {
      [name] = rest else fail expected("desktop NAME")
      @give_once("desktop {name}")
      @machines.push(MachineDraft { name })
    }
    "present" => @last_machine(keyword).present.append(parse_routines(keyword, rest))
    "unplugged" => @last_machine(keyword).unplugged.append(parse_routines(keyword, rest))
    "vault" => {
      edit machine = @last_machine(keyword)
      if not rest.is_empty() { fail expected("nothing after vault") }
      machine.is_vault = true
    }
    else => fail misread(
      keyword,
      "run, speed, loss, duplicates, delay, copies, job, desktop, present, unplugged or vault",
    )
  }
}

fn Draft.add_setting(edit self, keyword: Str, words: [Str]) {
  [value] = words else fail expected("one value after {keyword}")
  @give_once(keyword)

  match keyword {
    "run" => @duration = length_of(value)
    "speed" => @link.bytes_per_second = speed_of(value)
    "loss" =>
      @link.loss = LossPercent.of(percent_of(value)) else fail misread(value, "a loss below 100%")
    "duplicates" => @link.duplicates = percent_of(value)
    "copies" => @copies = copies_of(value)
    else => {
      (low, high) = value.cut('-')
      min_delay = length_of(low)
      max_delay = length_of(high else low)
      if min_delay > max_delay { fail misread(value, "the shorter delay first") }
      @link = Link { ..@link, min_delay, max_delay }
    }
  }
}

fn Draft.add_job(edit self, words: [Str]) {
  usage = "job NAME WORK SIZE, which may end with: from DAY TIME"
  [name, work, size, ..] = words else fail expected(usage)
  @give_once("job {name}")

  job = Job {
    name,
    work: length_of(work),
    state_bytes: parse_size(size)
      else fail misread(size, "a size such as 800MB, from 1KB to 1000TB"),
    submitted_at: match words[3..] {
      [] => 0
      ["from", number, time] => (day_of(number) - 1) * day + time_of(time)
      else => fail expected(usage)
    },
  }

  @jobs.push(job)
}

fn Draft.give_once(edit self, what: Str) {
  if @given.has(what) { fail Problem { message: "{what} is given twice" } }
  @given.add(what)
}

fn Draft.last_machine(self, keyword: Str) -> edit MachineDraft fails Problem {
  @machines.last() else fail expected("a desktop line before {keyword}")
}

fn Draft.finish(self) -> Office {
  duration = @duration else fail expected("a line such as: run 7d")
  if @jobs.is_empty() { fail expected("at least one job") }
  if @machines.is_empty() { fail expected("at least one desktop") }

  machines = @machines.map(draft => Machine {
    name: draft.name,
    present: schedule_of(draft.present, duration),
    unplugged: schedule_of(draft.unplugged, duration),
    is_vault: draft.is_vault,
  })

  Office { duration, link: @link, copies: @copies, jobs: @jobs, machines }
}

// Reads words such as "1-5,8-12", "09:00-12:30" and "13:15-17:30".
fn parse_routines(keyword: Str, words: [Str]) -> List<Routine> {
  if words.size < 2 {
    fail expected("{keyword} DAYS FROM-TO, as in: {keyword} 1-5 09:00-17:30")
  }

  var routines = List<Routine>()
  for days in words[0].split(',') {
    (first, last) = days.cut('-')
    first_day = day_of(first)
    last_day = day_of(last else first)
    if first_day > last_day { fail misread(days, "the earlier day first") }

    for word in words[1..] {
      routines.push(Routine { first_day, last_day, hours: hours_of(word) })
    }
  }

  routines
}

fn hours_of(word: Str) -> Period {
  (start, some(end)) = word.cut('-') else fail misread(word, "hours such as 09:00-17:30")
  from = time_of(start)
  clock = time_of(end)
  to = if clock < from { clock + day } else { clock }
  if from == to { fail misread(word, "two different times") }
  Period { from, to }
}

// Days after the end of the run are left out, since they can't matter.
fn schedule_of(routines: [Routine], duration: Length) -> Schedule {
  var periods = List<Period>()
  for routine in routines {
    for number in routine.first_day..=min(routine.last_day, duration.ceil_div(day)) {
      midnight = (number - 1) * day
      periods.push(Period { from: midnight + routine.hours.from, to: midnight + routine.hours.to })
    }
  }

  Schedule.of(periods)
}

fn length_of(word: Str) -> Length {
  parse_length(word) else fail misread(word, "a length such as 2h30m, from 1s to {max_days}d")
}

fn speed_of(word: Str) -> ByteCount {
  if word.strip_suffix("/s") is some(size) and parse_size(size) is some(bytes) { return bytes }
  fail misread(word, "a speed such as 10MB/s")
}

fn time_of(word: Str) -> Seconds {
  parse_time_of_day(word) else fail misread(word, "a time such as 09:30")
}

fn day_of(word: Str) -> DayNumber {
  if word.parse_digits(10) is some(number) and DayNumber.of(number) is some(valid) { return valid }
  fail misread(word, "a day from 1 to {max_days}")
}

fn copies_of(word: Str) -> Copies {
  if word.parse_digits(10) is some(number) and Copies.of(number) is some(valid) { return valid }
  fail misread(word, "a number of copies from 1 to 9")
}

fn percent_of(word: Str) -> Percent {
  if word.strip_suffix("%")?.parse_digits(10) is some(number)
      and Percent.of(number) is some(valid) {
    return valid
  }

  fail misread(word, "a whole percentage such as 5%")
}

fn expected(what: Str) -> Problem { Problem { message: "expected {what}" } }

fn misread(word: Str, what: Str) -> Problem { expected("{what}, but found '{word}'") }
