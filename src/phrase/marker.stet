// The word that brings a time, such as "from" or "until", and what he expects after each.
import /src/lengths { duration_at }
import /src/puzzle { Puzzle }
import /src/spoken_time {
  Reading, blurs, blurs_after, is_part_of_time, starts_number, time_at, with_part_of_day,
}
import /src/vocabulary { is_until }
import /src/words { Word, is_capitalized_at, key_at }

// Which of a phrase's times a marker gives.
pub type Slot = from | until | at

// After a marker that `promises_time`, a number is always a time. One that `is_loose` doesn't say
// that a time is coming at all.
pub table Marker | slot: Slot | promises_time: Bool | is_loose: Bool {
  from           | :from      | true                | false
  since          | :from      | false               | false
  between        | :from      | false               | false
  until          | :until     | true                | false
  to             | :until     | false               | false
  dash           | :until     | false               | true
  at             | :at        | false               | false
  vague          | :at        | false               | false
  absent         | :at        | false               | true
}

// `awaits_and` is whether "between" has brought a start that has no end yet.
pub fn Marker.of(words: [Word], at: Int, awaits_and: Bool) -> Marker {
  if blurs(words, at) { return :vague }
  match key_at(words, at) {
    "from" => :from
    "since" => :since
    "between" => :between
    key if is_until(key) => :until
    "to" => :to
    "and" if awaits_and => :to
    "-" => :dash
    "at" => :at
    "before" | "after" | "by" => :vague
    else => :absent
  }
}

// In the methods below, `start` is the position after the marker.

// Returns the time that the marker brings. It fails at a promised number that he can't read.
pub fn Marker.time(self, words: [Word], start: Int) -> Reading? {
  time = time_at(words, start)
  is_owed = @promises_time and starts_number(words, start)
  if time is none and is_owed and duration_at(words, start) is none { fail Puzzle.inexact }
  time
}

// Returns whether what follows can't be a name. "From dawn" is a time, though "from Dawn" may not
// be.
pub fn Marker.rules_out_name(self, words: [Word], start: Int) -> Bool {
  @promises_time and (starts_number(words, start) or not is_capitalized_at(words, start))
}

// Returns the time with any words such as "in the morning" that belong to it, or fails if it isn't
// exact.
pub fn Marker.exact(self, words: [Word], time: Reading) -> Reading {
  if self is :vague { fail Puzzle.vague }
  if time.may_be_name and is_part_of_time(words, time.end) { fail Puzzle.inexact }
  whole = with_part_of_day(words, time)
  if blurs_after(words, whole.end) { fail Puzzle.inexact }
  whole
}
