// Reads numbers and times of day as people say them, such as "twenty-five" or "half past one".
import unicode
import ./times { dawn, dusk, midnight, since_dusk }
import ./vocabulary { is_full_until, is_until }
import ./words { Word, is_capitalized_at, key_at, spells }

// `value` was read from the words before `end`. `may_be_name` is for a lone word that could as
// well be part of a name, as in "the Three Tuns" or "Dawn".
pub data Reading { value: Int, end: Int, may_be_name: Bool = false }

// The value of a time that no clock shows, or that contradicts itself. It's outside the night.
const no_time = 24 * 60

const number_words: List<Text> = [
  "zero", "one", "two", "three", "four", "five", "six", "seven", "eight", "nine", "ten", "eleven",
  "twelve", "thirteen", "fourteen", "fifteen", "sixteen", "seventeen", "eighteen", "nineteen",
]

const tens_words: List<Text> = [
  "twenty", "thirty", "forty", "fifty", "sixty", "seventy", "eighty", "ninety",
]

fn number_named(key: Str) -> Int? {
  if tens_words.find_where(word => word == key) is some(at) { return 20 + 10 * at }
  number_words.find_where(word => word == key)
}

// No time has more than four digits.
fn short_number(key: Str) -> Int? {
  if key.size <= 4 { key.parse_digits(10) } else { none }
}

// Reads "25", "twenty five" or "twenty-five".
pub fn number(words: [Word], at: Int) -> Reading? {
  key = key_at(words, at)
  if short_number(key) is some(value) { return Reading { value, end: at + 1 } }

  (first, joined) = key.cut('-')
  value = try number_named(first)
  if value >= 20 and number_named(joined else key_at(words, at + 1)) is some(units) and units < 10 {
    return Reading { value: value + units, end: if joined is none { at + 2 } else { at + 1 } }
  }

  if joined is none { Reading { value, end: at + 1 } } else { none }
}

// Returns whether a number begins here, even one that he can't read, such as "2ish" or "a hundred".
pub fn starts_number(words: [Word], at: Int) -> Bool {
  first = key_at(words, at).cut('-').0.trim_suffix("ish")
  first.chars.first() is some(char) and (unicode.is_digit(char) or char is '¼'..='¾')
    or number_named(first) is not none
    or is_fraction_or_round(if first == "a" { key_at(words, at + 1).cut('-').0 } else { first })
}

fn is_fraction_or_round(key: Str) -> Bool { key is "half" | "quarter" | "hundred" | "thousand" }

pub fn is_minutes_word(key: Str) -> Bool { key is "minutes" | "minute" | "mins" | "min" }

// Returns minutes since dusk, counting on through the next day. Without "am" or "pm", an hour is
// the one that falls in the night.
fn clock_value(hour: Int, minute: Int, suffix: Str) -> Int {
  if hour > 24 or minute > 59 { return no_time }
  hour_of_day = match suffix {
    "am" if hour == 12 => 0
    "pm" if hour < 12 => hour + 12
    "" if 9 <= hour <= 12 => hour + 12
    else => hour
  }

  since_dusk(hour_of_day, minute)
}

// Reads "11", "11:30pm", "2330", "eleven thirty", "one o'clock", "midnight" or "12 midnight".
fn clock_reading(words: [Word], at: Int) -> Reading? {
  key = key_at(words, at)
  match key {
    "dusk" => return Reading { value: dusk, end: at + 1, may_be_name: true }
    "midnight" => return Reading { value: midnight, end: at + 1, may_be_name: true }
    "dawn" => return Reading { value: dawn, end: at + 1, may_be_name: true }
    else => {}
  }

  bare = key.strip_suffix("am") else key.strip_suffix("pm") else key
  var suffix = key[bare.size..], hour = 0, minute = 0, end = at + 1
  if bare.cut(':') is (hours, some(minutes)) {
    (hour, minute) = (try short_number(hours), try short_number(minutes))

    // No clock shows "11.5", which might mean 11:05, 11:30 or 11:50.
    if minutes.size != 2 { return Reading { value: no_time, end } }
  } else if bare.size > 2 and short_number(bare) is some(both) {
    (hour, minute) = (both / 100, both % 100)
  } else {
    hour = try (short_number(bare) else number_named(key))
    if suffix == "" and number(words, end) is some(more) { (minute, end) = (more.value, more.end) }
  }

  if key_at(words, end) is "o'clock" | "oclock" { end += 1 }
  if suffix == "" and key_at(words, end) is "am" | "pm" {
    (suffix, end) = (key_at(words, end), end + 1)
  }

  value = clock_value(hour, minute, suffix)
  match key_at(words, end) {
    "midnight" if value == midnight => Reading { value, end: end + 1 }
    "midnight" | "noon" | "midday" => Reading { value: no_time, end: end + 1 }
    else => Reading { value, end, may_be_name: end == at + 1 and suffix == "" and not key.has(':') }
  }
}

fn minutes_named(key: Str) -> Int? {
  match key {
    "half" => 30
    "quarter" => 15
    else => number_named(key)
  }
}

// Reads "half past one", "a quarter to two", "ten-past 11", "quarter till two" or "half eleven".
fn offset_reading(words: [Word], at: Int, may_start_range: Bool) -> Reading? {
  start = if key_at(words, at) == "a" { at + 1 } else { at }
  if key_at(words, start).strip_suffix("-past") is some(minutes) {
    return shifted(try clock_reading(words, start + 1), try minutes_named(minutes))
  }

  offset = if key_at(words, start) is "half" | "quarter" {
    Reading { value: try minutes_named(key_at(words, start)), end: start + 1 }
  } else {
    try number(words, at)
  }

  says_minutes = is_minutes_word(key_at(words, offset.end))
  link = if says_minutes { offset.end + 1 } else { offset.end }
  match key_at(words, link) {
    "past" => shifted(try clock_reading(words, link + 1), offset.value)
    "to" => {
      // "11 to 12" is a range, and so is "from ten to one", unless another end follows it.
      hour = try clock_reading(words, link + 1)
      next = key_at(words, hour.end)
      has_other_end = is_full_until(next) or next is "to" | "-"
      is_range = key_at(words, at) == "10" or may_start_range and not has_other_end
      is_offset =
        says_minutes or offset.value is 5 | 15 | 20 | 25 or offset.value == 10 and not is_range
      if is_offset { shifted(hour, -offset.value) } else { none }
    }
    _ if key_at(words, start) == "half" => shifted(try clock_reading(words, link), 30)
    // "Ten till two" is a range, and "20 minutes till two" is a length with an end.
    key if is_until(key) and not says_minutes and clock_reading(words, start) is none =>
      shifted(try clock_reading(words, link + 1), -offset.value)
    else => none
  }
}

fn shifted(hour: Reading, minutes: Int) -> Reading {
  Reading {
    value: if hour.value == no_time { no_time } else { hour.value + minutes },
    end: hour.end,
  }
}

// Reads a time as minutes since dusk, which may be outside the night.
pub fn time_at(words: [Word], at: Int) -> Reading? {
  offset_reading(words, at, key_at(words, at - 1) == "from") else clock_reading(words, at)
}

// Each has the first and last minutes of the night that it can describe.
const parts_of_day: List<(Text, Int, Int)> = [
  ("in the morning", midnight, dawn),
  ("this morning", midnight, dawn),
  ("in the afternoon", no_time, no_time),
  ("in the evening", dusk, midnight),
  ("in the night", dusk, dawn),
  ("at night", dusk, dawn),
  ("last night", dusk, dawn),
]

// Reads on through any words such as "in the morning" that follow a time.
pub fn with_part_of_day(words: [Word], time: Reading) -> Reading {
  (text, first, last) =
    parts_of_day.first_where(((text, _, _)) => spells(words, time.end, text)) else return time
  end = time.end + text.words().count()

  // As in "until 2 in the Morning Star".
  is_place = is_capitalized_at(words, end - 1)
    and is_capitalized_at(words, end)
    and not is_capitalized_at(words, time.end)
  if is_place { return time }
  Reading { value: if first <= time.value <= last { time.value } else { no_time }, end }
}

// Returns whether a time that comes after this word is only near the truth.
pub fn blurs(words: [Word], at: Int) -> Bool {
  key_at(words, at) is "about" | "around" | "roughly" | "approximately" | "nearly" | "almost"
      | "over" | "under" | "than" | "least" | "most" | "past" | "gone"
    or spells(words, at - 1, "close to")
}

// Returns whether the words from `end` on make a time or a length only near the truth.
pub fn blurs_after(words: [Word], end: Int) -> Bool {
  ["ish", "at most", "at least", "at the latest", "at the earliest"].any(
    ending => spells(words, end, ending)
  )
}

// Returns whether the lone number before `end` is only part of a time, as in "two oh five".
pub fn is_part_of_time(words: [Word], end: Int) -> Bool {
  starts_number(words, end)
    or key_at(words, end) is "past" | "oh" | "o"
    or key_at(words, end) is "a" | "p" and key_at(words, end + 1) == "m"
    or key_at(words, end) is "of" | "before" | "after" and time_at(words, end + 1) is not none
}
