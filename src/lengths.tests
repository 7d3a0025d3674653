// src/phrase.tests and src/draft.tests try the rule about whole lengths on whole answers.
import ./words { split }

fn length_of(text: Str) -> Int? {
  typed = split(text)
  reading = try duration_at(typed, 0)
  if reading.end == typed.size { reading.value } else { none }
}

test "lengths of time" {
  expect length_of(
    each(
      "90 minutes",
      "ninety mins",
      "an hour and a half",
      "one and a half hours",
      "1 hour 30 minutes",
    )
  ) == 90
  expect length_of(each("half an hour", "a half hour")) == 30 and length_of("two hours") == 120
  expect length_of("a minute") == 1 and length_of("a quarter of an hour") == 15
  expect length_of(each("20", "a drink")) is none
}
