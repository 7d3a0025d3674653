// The times of day that an answer has given so far.
import ./marker { Marker }
import /src/puzzle { Puzzle }
import /src/spoken_time { Reading }
import /src/times { Minute, dawn, dusk }

pub type GivenTimes {
  pub readonly from: Minute? = none,
  pub readonly until: Minute? = none,
  pub readonly at: Minute? = none,
  is_from_between: Bool = false,  // The start came after "between".
  promised_end: Int? = none,  // The position after the last time that "from" or "until" brought.
}

pub fn GivenTimes.new() -> GivenTimes { GivenTimes {} }

// Returns whether "and" would bring an end, as it does in "between 10 and 1".
pub fn GivenTimes.awaits_and(self) -> Bool { @is_from_between and @until is none }

// Returns whether a time that "from" or "until" brought comes straight before this position.
pub fn GivenTimes.promised_one_ends_at(self, at: Int) -> Bool { @promised_end == at }

fn set_once(edit slot: Minute?, value: Int) {
  if slot is not none { fail Puzzle.two_times }
  slot = Minute.of(value) else fail Puzzle.outside_night
}

pub fn GivenTimes.add(edit self, marker: Marker, time: Reading) {
  match marker.slot {
    :from => set_once(edit @from, time.value)
    :until => set_once(edit @until, time.value)
    :at => set_once(edit @at, time.value)
  }

  if marker is :between { @is_from_between = true }
  if marker.promises_time { @promised_end = time.end }
}

pub fn GivenTimes.add_whole_night(edit self) {
  set_once(edit @from, dusk)
  set_once(edit @until, dawn)
}
