import ./times { Minute, clock }
import ./words { split }

// Returns the time that the whole text names.
fn time_of(text: Str) -> Text? {
  typed = split(text)
  reading = try time_at(typed, 0)
  if reading.end != typed.size { return none }
  if Minute.of(reading.value) is some(minute) { clock(minute) } else { "outside" }
}

test "every time reads back as the clock shows it" {
  for minute in dusk..=dawn { expect time_of(clock(minute)) == clock(minute) }
}

test "one time can be said in many ways" {
  expect time_of(
    each(
      "11:30",
      "11.30 PM",
      "2330",
      "1130",
      "23:30",
      "11 30",
      "eleven thirty",
      "half past eleven",
      "half 11",
      "thirty minutes to midnight",
    )
  ) == "11:30pm"
  expect time_of(each("12", "12am", "0:00", "24:00", "midnight", "twelve o'clock")) == "12:00am"
  expect time_of(each("a quarter to two", "1:45 a.m.", "one forty-five", "one forty five", "0145"))
    == "1:45am"
  expect time_of(each("ten to one", "10 minutes to 1")) == "12:50am"
  expect time_of("twenty-five past 4") == "4:25am"
}

test "a time outside the night isn't moved into it" {
  expect time_of(
    each("8:59", "5:01", "11am", "1pm", "12pm", "25:00", "1:60", "five to nine", "9999")
  ) == "outside"
  expect time_of(each("ten to 25:00", "quarter to 12 noon", "quarter till 11.5")) == "outside"
}

test "ranges and names aren't single times" {
  expect time_of(each("11 to 12", "10 to 1", "tom", "sam", "one-eyed", "99999999999999999999", ""))
    is none
}

test "one digit after the point isn't a number of minutes" {
  for hour in [9, 10, 11, 12, 1, 2, 3, 4] {
    for digit in 0..=9 {
      expect time_of("{hour}.{digit}") == "outside" and time_of("{hour}:{digit}") == "outside"
      expect time_of("{hour}.0{digit}") == time_of("{hour} {digit}")
    }
  }
}
