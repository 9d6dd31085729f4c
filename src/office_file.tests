import ./rooms { schedule }
import ./units { hour, minute }

const every_kind_of_line = """
  # A comment.
  run 2d
  speed 2MB/s
  loss 5%   # Another.
  duplicates 1%
  delay 2s-1m
  copies 9

  job bridge 1h30m 800MB
  job flood 45s 1KB from 2 17:00

  desktop ann
    present 1-9 13:00-17:30 09:00-12:00
    present 1 11:00-13:00
    unplugged 1,7-8 23:00-01:00
  desktop spare
    vault
  """

test "every kind of line is read" {
  office = parse(every_kind_of_line)
  expect office.duration == 2 * day and office.copies == 9
  expect office.link
    == Link { bytes_per_second: 2_000_000, loss: 5, duplicates: 1, min_delay: 2, max_delay: 60 }
  expect office.jobs == [
    Job { name: "bridge", work: 90 * minute, state_bytes: 800_000_000 },
    Job { name: "flood", work: 45, state_bytes: 1000, submitted_at: 41 * hour },
  ]

  evening = 17 * hour + 30 * minute
  present = schedule([(9 * hour, evening), (33 * hour, 36 * hour), (37 * hour, day + evening)])
  expect office.machines == [
    Machine { name: "ann", present, unplugged: schedule([(23 * hour, 25 * hour)]) },
    Machine { name: "spare", present: schedule([]), unplugged: schedule([]), is_vault: true },
  ]
}

test "the network is perfect unless it's described" {
  expect parse("\u{feff}run 1h\r\njob a 1s 1KB\r\ndesktop b\r\n").link == Link {}
}

expect parse("run 1h\ndelay 4s\njob a 1s 1KB\ndesktop b").link
  == Link { min_delay: 4, max_delay: 4 }

expect parse("run 1h\njob a 1s 1KB\ndesktop b").copies == 1

fn complaint(text: Str) -> Text {
  _ = parse(text) catch mistake {
    return if mistake.line is some(line) { "{line}: {mistake.message}" } else { mistake.message }
  }

  "nothing"
}

test complaint {
  ""                                   => "expected a line such as: run 7d"
  "run 1d\ndesktop a"                  => "expected at least one job"
  "run 1d\njob a 1h 1MB"               => "expected at least one desktop"
  "run 1d\n\nrun 2d"                   => "3: run is given twice"
  "desktop a\ndesktop a"               => "2: desktop a is given twice"
  "job a 1h 1MB\njob a 2h 1MB"         => "2: job a is given twice"
  "run"                                => "1: expected one value after run"
  "desktop a b"                        => "1: expected desktop NAME"
  "speed 10MB"                         => "1: expected a speed such as 10MB/s, but found '10MB'"
  "loss 100%"                          => "1: expected a loss below 100%, but found '100%'"
  "loss 0.5%"                          => "1: expected a whole percentage such as 5%, but found '0.5%'"
  "delay 3s-1s"                        => "1: expected the shorter delay first, but found '3s-1s'"
  "copies 0"                           => "1: expected a number of copies from 1 to 9, but found '0'"
  "copies -1"                          => "1: expected a number of copies from 1 to 9, but found '-1'"
  "copies two"                         => "1: expected a number of copies from 1 to 9, but found 'two'"
  "copies 2 3"                         => "1: expected one value after copies"
  "copies 1\ncopies 1"                 => "2: copies is given twice"
  "job a 0h 1MB"                       => "1: expected a length such as 2h30m, from 1s to 10000d, but found '0h'"
  "job a 1h 0MB"                       => "1: expected a size such as 800MB, from 1KB to 1000TB, but found '0MB'"
  "job a 1h 1MB from 0 09:00"          => "1: expected a day from 1 to 10000, but found '0'"
  "job a 1h"                           => "1: expected job NAME WORK SIZE, which may end with: from DAY TIME"
  "job a 1h 1MB from 2"                => "1: expected job NAME WORK SIZE, which may end with: from DAY TIME"
  "present 1 09:00-10:00"              => "1: expected a desktop line before present"
  "desktop a\npresent 1"               => "2: expected present DAYS FROM-TO, as in: present 1-5 09:00-17:30"
  "desktop a\npresent 5-1 09:00-10:00" => "2: expected the earlier day first, but found '5-1'"
  "desktop a\npresent 1 09:00"         => "2: expected hours such as 09:00-17:30, but found '09:00'"
  "desktop a\npresent 1 09:00-25:00"   => "2: expected a time such as 09:30, but found '25:00'"
  "desktop a\npresent 1 24:00-00:00"   => "2: expected two different times, but found '24:00-00:00'"
  "vault\ndesktop a"                   => "1: expected a desktop line before vault"
  "vault a"                            => "1: expected a desktop line before vault"
  "desktop a\nvault\nvault a"          => "3: expected nothing after vault"
}

expect complaint("walk 1d").starts_with("1: expected run, speed, ")
