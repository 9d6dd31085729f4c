// Lengths of time, times of day and sizes, as people write them.

// A length of time, or a time counted from midnight at the start of day 1.
pub type Seconds = Int

pub const minute = 60
pub const hour = 60 * minute
pub const day = 24 * hour

// These bounds are far beyond any office. They keep sums and products of inputs within 64 bits.
pub const max_days = 10_000
pub type Length = Int where 1 <= it <= max_days * day
pub type ByteCount = Int where 1_000 <= it <= 1_000_000_000_000_000

const time_units: [(u8, Int); 4] = [('d', day), ('h', hour), ('m', minute), ('s', 1)]

// Reads a length such as "45s" or "2h30m". The units have to come in falling order.
pub fn parse_length(text: Str) -> Length? {
  var rest = text, total: i128 = 0
  for (letter, seconds) in time_units {
    if rest.bytes.cut(letter) is (digits, some(after)) {
      total += i128(try digits.parse_digits(10)) * seconds
      rest = try after.utf8()
    }
  }

  if rest.is_empty() { Length.of(total) } else { none }
}

// Reads "09:30" or "09:30:15", up to "24:00".
pub fn parse_time_of_day(text: Str) -> Seconds? {
  parts = text.split(':').list()
  if not 2 <= parts.size <= 3 or parts[0].size > 2 { return none }

  hours = try parts[0].parse_digits(10)
  minutes = try parse_sixtieths(parts[1])
  seconds = if parts.size == 3 { try parse_sixtieths(parts[2]) } else { 0 }
  time = Int(hours) * hour + minutes * minute + seconds
  if time <= day { time } else { none }
}

fn parse_sixtieths(text: Str) -> Int? {
  number = try text.parse_digits(10)
  if text.size == 2 and number < 60 { Int(number) } else { none }
}

const size_units: [(Str, Int); 4] = [
  ("KB", 1_000),
  ("MB", 1_000_000),
  ("GB", 1_000_000_000),
  ("TB", 1_000_000_000_000),
]

// Reads a size such as "800MB".
pub fn parse_size(text: Str) -> ByteCount? {
  for (suffix, bytes) in size_units {
    if text.strip_suffix(suffix) is some(digits) {
      return ByteCount.of(i128(try digits.parse_digits(10)) * bytes)
    }
  }

  none
}

// Writes a length as hours, minutes and seconds, so that a column of them adds up exactly.
pub fn show_length(length: Seconds) -> Text {
  require length >= 0

  "{length / hour}:{(length % hour / minute).zero_pad(2)}:{(length % minute).zero_pad(2)}"
}

pub fn show_time(time: Seconds) -> Text {
  "day {time / day + 1} {show_length(time % day).pad_start(8, '0')}"
}
