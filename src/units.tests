test parse_length {
  "45s"                  => 45
  "2h30m"                => 9000
  "90m"                  => 5400
  "1d1h1m1s"             => 90_061
  "0s"                   => none
  ""                     => none
  "12"                   => none
  "30m2h"                => none
  "-5m"                  => none
  "1.5h"                 => none
  "10001d"               => none
  "9223372036854775807d" => none
}

test parse_time_of_day {
  "00:00"       => 0
  "9:30"        => 34_200
  "09:30:15"    => 34_215
  "24:00"       => 86_400
  "24:01"       => none
  "09:60"       => none
  "09:5"        => none
  "0930"        => none
  ":30"         => none
  "09:30:15:00" => none
}

test parse_size {
  "1KB"    => 1000
  "800MB"  => 800_000_000
  "1000TB" => 1_000_000_000_000_000
  "1001TB" => none
  "0GB"    => none
  "GB"     => none
  "800"    => none
}

expect show_length(0) == "0:00:00"
expect show_length(100 * hour + 61) == "100:01:01"
expect show_time(0) == "day 1 00:00:00"
expect show_time(2 * day + 17 * hour + 5) == "day 3 17:00:05"

type TimeOfDay = Int where 0 <= it <= day

test "a time of day reads back as it was written" (time: TimeOfDay) {
  expect parse_time_of_day(show_length(time)) == time
}
