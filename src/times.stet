// Times in the night, which runs from 9pm until 5am.

pub const dusk = 0
pub const dawn = 480

const minutes_in_day = 24 * 60
const dusk_time_of_day = 21 * 60

pub const midnight = minutes_in_day - dusk_time_of_day

// Minutes since dusk.
pub type Minute = Int where dusk <= it <= dawn

// Both ends are included, so a single minute has `from == until`.
pub data Span { from: Minute, until: Minute } where from <= until

pub fn Span.at(minute: Minute) -> Span { Span { from: minute, until: minute } }

pub fn Span.covers(self, minute: Int) -> Bool { @from <= minute <= @until }

pub fn Span.contains(self, other: Span) -> Bool { @from <= other.from and other.until <= @until }

pub fn Span.overlaps(self, other: Span) -> Bool { @from <= other.until and other.from <= @until }

pub fn Span.first_shared_minute(self, other: Span) -> Minute? {
  if @overlaps(other) { max(@from, other.from) } else { none }
}

// Returns the minutes that lie between two spans, or 0 if they overlap.
pub fn Span.gap_to(self, other: Span) -> Int {
  max(0, max(other.from - @until, @from - other.until))
}

// Returns the shortest span that covers both.
pub fn Span.joined(self, other: Span) -> Span {
  Span { from: min(@from, other.from), until: max(@until, other.until) }
}

fn time_of_day(minute: Minute) -> Int { (dusk_time_of_day + minute) % minutes_in_day }

// Returns the minutes from dusk until a 24-hour clock next shows this time, which may be past dawn.
pub fn since_dusk(hour: Int, minute: Int) -> Int {
  (hour * 60 + minute - dusk_time_of_day).floor_mod(minutes_in_day)
}

// Returns a time such as "11:05". No two times in one night have the same digits.
pub fn digits(minute: Minute) -> Text {
  "{(time_of_day(minute) / 60 + 11) % 12 + 1}:{(time_of_day(minute) % 60).zero_pad(2)}"
}

// Returns a span such as "11:05–1:30", or "11:05" for a single minute.
pub fn Span.digits(self) -> Text {
  if @from == @until { digits(@from) } else { "{digits(@from)}–{digits(@until)}" }
}

// Returns a time such as "11:05pm".
pub fn clock(minute: Minute) -> Text {
  digits(minute) + if time_of_day(minute) < minutes_in_day / 2 { "am" } else { "pm" }
}

expect clock(dusk) == "9:00pm" and clock(dawn) == "5:00am"
expect clock(179) == "11:59pm" and clock(180) == "12:00am" and clock(245) == "1:05am"
expect since_dusk(0, 0) == midnight and since_dusk(5, 0) == dawn and since_dusk(20, 59) > dawn
