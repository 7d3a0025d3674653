// Reads a length of time, such as "for an hour", and holds the rule that it's read whole or
// refused.
//
// A piece that he didn't read gives itself away in one of three ways:
// - It adjoins the length, as in "1/2 an hour" or "an hour and a bit". `Length.read` refuses that.
// - It was read as a time of day, as in "1.5 hours" or "for 2". `Length.note_time` refuses that.
// - It has a unit, and is anywhere in the answer, as in "1h 30 mins". `Length.whole` refuses that.
import ./puzzle { Puzzle }
import ./spoken_time {
  Reading, blurs, blurs_after, is_minutes_word, number, starts_number, time_at,
}
import ./vocabulary { is_a_or_an, is_until }
import ./words { Word, is_capitalized_at, key_at, spells }

// The length that one answer gives, and the signs that there was more of it.
pub type Length {
  minutes: Int? = none,
  has_loose_time: Bool = false,   // A time came with no word before it to say that it's a time.
  has_unread_unit: Bool = false,  // A word such as "30mins" went to a name or to the setting.
}

pub fn Length.new() -> Length { Length {} }

// Reads any length that begins here, and returns the position after it.
pub fn Length.read(edit self, words: [Word], at: Int) -> Int? {
  start = if key_at(words, at) == "for" { at + 1 } else { at }
  Reading { value, end, .. } = try duration_at(words, start)
  if blurs(words, start - 1) or blurs_after(words, end) { fail Puzzle.inexact }
  if has_piece_before(words, start, end) or has_piece_after(words, end) { fail Puzzle.inexact }
  if @minutes is not none { fail Puzzle.two_times }
  @minutes = value
  end
}

// Takes note that the words from `start` up to `end` were read as a time, or fails if they're a
// piece of a length. A loose time had no word such as "until" before it.
pub fn Length.note_time(edit self, words: [Word], start: Int, end: Int, is_loose: Bool) {
  follows_for = key_at(words, start - 1) == "for" and starts_number(words, start)
  if follows_for or has_unit_or_fraction_at(words, end) { fail Puzzle.inexact }
  if is_loose { @has_loose_time = true }
}

// Takes note of a word that's going to a name or to the setting.
pub fn Length.note_word(edit self, words: [Word], at: Int) {
  if has_unit(words, at) { @has_unread_unit = true }
}

// Returns the minutes, once the whole answer has been read. It fails if an unread unit may belong
// with them, or with a loose time, as in "2 and a bit hours".
pub fn Length.whole(self) -> Int? {
  if @has_unread_unit and (@minutes is not none or @has_loose_time) { fail Puzzle.inexact }
  @minutes
}

fn is_hours_word(key: Str) -> Bool { key is "hours" | "hour" | "hrs" | "hr" }

// Reads "20 minutes", "half an hour", "2 hours 10 minutes" or "an hour and a half", as minutes.
pub fn duration_at(words: [Word], at: Int) -> Reading? {
  is_half_hour = spells(words, at, "half an hour")
    or spells(words, at, "a half") and is_hours_word(key_at(words, at + 2))
  if is_half_hour { return Reading { value: 30, end: at + 3 } }
  if spells(words, at, "a quarter of an hour") { return Reading { value: 15, end: at + 5 } }

  count = if is_a_or_an(key_at(words, at)) {
    Reading { value: 1, end: at + 1 }
  } else {
    try number(words, at)
  }

  if is_minutes_word(key_at(words, count.end)) {
    return Reading { value: count.value, end: count.end + 1 }
  }

  if spells(words, count.end, "and a half hours") {
    return Reading { value: count.value * 60 + 30, end: count.end + 4 }
  }

  if not is_hours_word(key_at(words, count.end)) { return none }

  (minutes, end) = (count.value * 60, count.end + 1)
  if spells(words, end, "and a half") { return Reading { value: minutes + 30, end: end + 3 } }
  rest = if key_at(words, end) == "and" { end + 1 } else { end }
  if number(words, rest) is some(more) and is_minutes_word(key_at(words, more.end)) {
    return Reading { value: minutes + more.value, end: more.end + 1 }
  }

  Reading { value: minutes, end }
}

// Returns whether the words from here on make a length of a number before them, or add to one.
fn has_unit_or_fraction_at(words: [Word], at: Int) -> Bool {
  key = key_at(words, at)
  is_minutes_word(key)
    or is_hours_word(key)
    or spells(words, at, "and a quarter")
    or spells(words, at, "and a half")
}

const beside_a_unit = ascii_set("0123456789-")
const letters_of_hours = ascii_set("hours")

// Returns whether this word has a unit of time in it, as "hours", "30mins" and "1h30" do. After a
// number, so has any slip for "hours". "The Happy Hour" and "Min" are names.
fn has_unit(words: [Word], at: Int) -> Bool {
  key = key_at(words, at)
  may_be_name = key == "min" or key_at(words, at - 1) == "the" or key_at(words, at - 2) == "the"
  if may_be_name and is_capitalized_at(words, at) { return false }
  is_counted =
    starts_number(words, at) or key_at(words, at - 1) == "an" or number(words, at - 1) is not none
  key.split_in(beside_a_unit).any(
    part => is_hours_word(part)
      or is_minutes_word(part)
      or is_counted and (part == "m" or part.has('h') and part.trim_chars(letters_of_hours) == "")
  )
}

fn joins_lengths(key: Str) -> Bool {
  key is "and" | "," | "-" | "plus" | "minus" | "less" | "then" | "a" | "another"
}

// A capital marks a name, unless the length that runs up to `end` has one too.
fn is_name_beside_length(words: [Word], at: Int, end: Int) -> Bool {
  is_capitalized_at(words, at) and not is_capitalized_at(words, end - 1)
}

// Returns whether more of the length comes before the part that was read from `start` up to `end`.
fn has_piece_before(words: [Word], start: Int, end: Int) -> Bool {
  // As in "three quarters of an hour".
  before = key_at(words, start - 1)
  if before is "of" | "half" | "twice" { return true }

  // As in "1 to 2 hours", whose first number could pass for a time.
  is_linked = before is "and" | "to" | "-"
    and (key_at(words, start - 2) == "hundred" or number(words, start - 2) is not none)
  if is_linked { return true }

  // Any other number is a piece unless it's a time, as in "1/2 an hour" or "one hundred ten
  // minutes".
  var last = start - 1
  while joins_lengths(key_at(words, last)) { last -= 1 }
  if starts_number(words, last) { return time_at(words, last) is none }

  // So is a number with one word after it, as in "1 day". But neither "the three tuns" nor "until 2
  // alone" is an amount, and "for" begins a new length.
  count = number(words, last - 1) else return false
  is_other = key_at(words, last - 2) is "the" | "with" | "at" | "from" | "since" | "to"
    or is_until(key_at(words, last - 2))
    or key_at(words, last) is "for" | "am" | "pm"
    or is_name_beside_length(words, last, end)
  count.end == last and not is_other
}

// Returns whether more of the length comes after the part that was read up to `end`.
fn has_piece_after(words: [Word], end: Int) -> Bool {
  // As in "an hour past midnight" or "2 hours and a quarter".
  after = key_at(words, end)
  if after is "past" | "earlier" | "ago" | "plus" | "twice" or has_unit_or_fraction_at(words, end) {
    return true
  }

  var next = end
  while joins_lengths(key_at(words, next)) { next += 1 }

  // A plain number that comes straight after it, or after "and", is always a piece.
  is_linked = next == end or next == end + 1 and after == "and"
  if is_linked and number(words, next) is not none { return true }

  // Any other number is a piece unless it's a time or a name, as in "1 hour 30mns".
  if starts_number(words, next) {
    is_time = time_at(words, next) is some(time) and not time.may_be_name
    return not is_time and not is_name_beside_length(words, next, end)
  }

  // As in "an hour and a bit".
  is_vague = key_at(words, next) is "bit" | "more" | "change"
    or key_at(words, next) is "some" | "little" | "while"
      and key_at(words, next + 1) is "" | "," | "with" | "more" | "longer"
  next > end and is_vague
}
