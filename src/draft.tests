import ./wording { sentence }

// "Where were you at 11pm?"
fn scene(last: Blank = :company) -> Draft {
  Draft {
    wants: [:place, :end, last],
    asked_minute: 120,
    timing: Timing.starting_at(120),
    allows_sea: true,
  }
}

// Returns the finished statement, the blank that he'd ask about next, or his objection.
fn after(take draft: Draft, answers: [Str]) -> Text {
  for answer in answers {
    draft = draft.with_answer(answer, ["Old Tom"]) catch e { return e.reply }
  }

  if draft.next_blank() is some(blank) { return "asks {blank.name}" }
  sentence(draft.entry(1) else panic("a finished draft has no entry"))
}

test "he asks for what's missing, one thing at a time" {
  expect after(scene(), ["the Drowned Rat"]) == "asks place"
  expect after(scene(), ["the Drowned Rat", "Culver"]) == "asks end"
  expect after(scene(), ["the Drowned Rat", "Culver", "I left at midnight"]) == "asks company"
  expect after(scene(), ["the Drowned Rat", "Culver", "I left at midnight", "tom, Ann and ann"])
    == "I was at Culver (the Drowned Rat) from 11:00pm until 12:00am, with Old Tom and Ann and nobody else."
}

test "names that come unasked needn't be everyone" {
  expect after(scene(), ["Culver with Ann for 20 minutes"])
    == "I was at Culver from 11:00pm until 11:20pm, with Ann."
}

test "a stay can start earlier, but has to cover the minute that he asked about" {
  expect after(scene(), ["Culver since 10", "11:30", "alone"])
    == "I was at Culver from 10:00pm until 11:30pm, alone."
  expect after(scene(), ["Culver", "11", "alone"]) == "I was at Culver at 11:00pm, alone."
  expect after(scene(), [each("Culver at 11:30", "Culver from 9 to 10")])
    == "I'm asking about 11:00pm."
  expect after(scene(), ["Culver", "10:30"]) == "That would end before it began, at 11:00pm."
  expect after(scene(), ["Culver", "for 7 hours"]) == "The night ran from 9pm until 5am."
}

test "the sea needs no details, and isn't always an answer" {
  expect after(scene(), ["rowing to Culver with Ann"]) == "I was at sea at 11:00pm."
  expect after(Draft { ..scene(), allows_sea: false }, ["at sea"])
    == "A harbor, please. Not the sea."
}

test "an alibi needs a witness" {
  expect after(scene(:witness), ["Culver until 12", "nobody"]) == Blank.witness.hint
}

test "an answer that adds nothing gets a hint" {
  expect after(scene(), [each("", "...", "I was")]) == Blank.place.hint
  expect after(scene(), ["Culver", "ages"]) == Blank.end.hint
}

test "a statement about someone else" {
  other = Draft { ..scene(), wants: [:place], subject: "Old Tom", allows_sea: false }
  expect after(other, ["with me at Dunlin"]) == "Old Tom was at Dunlin at 11:00pm."
}

test "a leading question" {
  leading = Draft { wants: [:agreement], place: :harbor(:culver), timing: Timing.starting_at(120) }
  expect after(leading, ["yes"]) == "I was at Culver at 11:00pm."
  expect after(leading, ["no"]) == "I was not at Culver at 11:00pm."
  expect after(leading, ["perhaps"]) == "Yes or no."
}

test "an answer that only starts like a yes or a no is neither" {
  leading = Draft { wants: [:agreement], place: :harbor(:culver), timing: Timing.starting_at(120) }
  expect after(leading, [each("indeed not", "no doubt", "no idea", "yes, at Dunlin")])
    == "Yes or no."
}

test "he doesn't make an exact time out of part of what was said" {
  answer = each("for 1.5 hours", "for three quarters of an hour", "for less than an hour")
  expect after(scene(), ["Culver", answer]) == "Be exact, in hours and minutes."
}

test "a length and an end together say when a stay began" {
  expect after(scene(), ["Culver for 2 hours until midnight", "alone"])
    == "I was at Culver from 10:00pm until 12:00am, alone."
  expect after(scene(), ["Culver for 5 minutes until midnight"]) == "I'm asking about 11:00pm."
}

test "times that agree are taken together, and times that don't are refused" {
  agreeing = each("at 11 from 10 until 12", "from 10 until 12 for 2 hours", "at 10 for 2 hours")
  expect after(scene(), ["Culver {agreeing}", "alone"])
    == "I was at Culver from 10:00pm until 12:00am, alone."
  expect after(scene(), [each("at 9 from 10 until 12", "from 10 until 12 for an hour")])
    == Puzzle.two_times.reply
}

test "a made-up place doesn't move you" {
  expect after(scene(), ["the Pig and Eel", "Culver", "11", "alone"])
    == "I was at Culver (the Pig and Eel) at 11:00pm, alone."
  expect after(scene(), ["the Rowing Club in Culver", "11", "alone"])
    == "I was at Culver (the Rowing Club) at 11:00pm, alone."
}

test "Tom is still Old Tom when Old Tom is in the statement already" {
  expect after(scene(), ["Culver with Old Tom", "until 12 with Tom"])
    == "I was at Culver from 11:00pm until 12:00am, with Old Tom."
}

test "a harbor that you're bound for or have left is refused at any question, unless you're at sea" {
  way = each("to", "went to", "on the way to", "close to", "heading for", "had LEFT", "leaving")
  for harbor in Harbor.all {
    for moving in ["{way} {harbor.title}", "{way} {harbor.title[..3]}"] {
      for blank in Blank.all.filter(blank => blank is not :agreement) {
        // Where he expects names, "Ash" is a person.
        if blank is :company | :witness and not moving.ends_with(harbor.title) { continue }
        asked = Draft { wants: [blank, :place, :time], allows_sea: true }
        for answer in [moving, "the inn, {moving} until 12", "from Culver {moving}"] {
          expect after(asked, [answer]).contains("where you were at that minute")
        }
      }

      for answer in ["rowing {moving}", "at sea, {moving}", "{moving}, at sea"] {
        expect after(scene(), [answer]) == "I was at sea at 11:00pm."
      }
    }
  }
}

test "a harbor is where you were if those words come anywhere but straight before it" {
  answer = each(
    "from Culver",
    "went to the inn at Culver",
    "Culver to see a man",
    "Culver for a drink",
    "left my boat in Culver",
    "Culver, leaving at 11",
  )
  expect scene().with_answer(answer, []).place == :harbor(:culver)
}

// "I have nothing for you from 11:01pm until 1:44am."
fn hole() -> Draft { Draft.in_hole(Span { from: 121, until: 284 }) }

test "for a hole he asks for each end of the stay, and assumes neither" {
  expect after(hole(), ["Brackby with Ann"]) == "asks start"
  expect after(hole(), [each("Brackby until 12 with Ann", "Brackby at 11:30 with Ann")])
    == "asks start"
  expect after(hole(), [each("Brackby from 11:05 with Ann", "Brackby since 11:05")]) == "asks end"
  expect after(hole(), ["Brackby at 11:30 with Ann", "11:05"]) == "asks end"
  expect after(hole(), ["Brackby for an hour"]) == "Starting when?"
  expect after(hole(), ["Brackby at 11:30", "for an hour"]) == "Starting when?"
}

test "the ends of a stay in a hole can come in any order, bare or not" {
  answers: List<Str> = each(
    ["Brackby", "11:05", "12:05"],
    ["Brackby", "I came at 11:05", "I left at 12:05"],
    ["Brackby until 12:05", "11:05"],
    ["Brackby until 12:05", "since 11:05"],
    ["Brackby", "until 12:05", "11:05"],
    ["Brackby from 11:05", "12:05"],
    ["Brackby from 11:05", "for an hour"],
    ["Brackby until 12:05", "for an hour"],
    ["Brackby for an hour until 12:05"],
    ["Brackby at 11:05 for an hour"],
    ["Brackby at 11:05 until 12:05"],
    ["Brackby at 11:30", "11:05", "12:05"],
    ["Brackby at 1", "11:05", "12:05"],
    ["from 11:05", "Brackby", "12:05"],
    ["until 12:05", "Brackby", "11:05"],
    ["Brackby from 11:30", "from 11:05", "12:05"],
    ["Brackby from 11:30", "for an hour until 12:05"],
  )
  expect after(hole(), answers + ["Ann"])
    == "I was at Brackby from 11:05pm until 12:05am, with Ann and nobody else."
}

test "a stay in a hole can't end before it began" {
  expect after(hole(), [each("Brackby from 12:30", "Brackby from 12:30 with Ann"), "12"])
    == "That would end before it began, at 12:30am."
  expect after(hole(), ["Brackby until 12", "12:30"])
    == "That would end before it began, at 12:30am."
}

test "a stay in a hole keeps within its minutes" {
  expect after(hole(), ["Culver from 11:01 until 11:01 with Ann"])
    == "I was at Culver at 11:01pm, with Ann."
  expect after(hole(), ["Culver from 1:44 until 1:44 with Ann"])
    == "I was at Culver at 1:44am, with Ann."
  outside = each(
    "from 11 until 12",
    "from 1 until 1:45",
    "from 11",
    "until 1:45",
    "at 3",
    "for 2 minutes until 11:02",
  )
  expect after(hole(), ["Culver {outside}"])
    == "I'm asking about 11:01pm until 1:44am. Keep within that."
}

test "a hole needs a harbor, and someone new" {
  expect after(hole(), ["at sea"]) == "A harbor, please. Not the sea."
  stay = "Culver from 12 until 1"
  expect after(hole(), ["{stay} alone"]) == Blank.witness.hint
  expect after(hole(), [stay, "nobody"]) == Blank.witness.hint
  expect after(hole(), [stay, each("Old Tom", "tom", "only the old Tom")])
    .starts_with("Nobody there is new")
  expect after(hole(), [stay, "Tom and Ann"])
    == "I was at Culver from 12:00am until 1:00am, with Old Tom and Ann and nobody else."
}

test "a stay that's over the limit is refused, however its times were given" {
  limited = Draft { ..each(scene(), Draft { ..scene(), subject: "Old Tom" }), longest_stay: 60 }
  answers: List<Str> = each(
    ["Culver until 12:01"],
    ["Culver for 61 minutes"],
    ["Culver since 9:59"],
    ["Culver since 10:30", "11:31"],
    ["until 12", "Culver from 10:59"],
  )
  expect after(limited, answers) == "That's 61 minutes. I'll believe no stay of more than 60."
  expect after(limited, ["Culver until 12"]) == "asks company"
}

test "time at sea isn't a stay, so it has no limit" {
  expect after(Draft { ..scene(), longest_stay: 60 }, ["at sea until 2"])
    == "I was at sea from 11:00pm until 2:00am."
}

// Returns the statement after this answer to a question that takes any stay, unless he objects.
fn told(answer: Str, blank: Blank = :place) -> Draft? {
  Draft { wants: [blank, :time] }.with_answer(answer, []) catch _ { none }
}

// What may follow a time, and the made-up place that it gives.
const after_a_time: List<(Text, Text?)> = [
  ("", none),
  ("by myself", none),
  ("I think", none),
  ("only with Tom", none),
  ("waiting for Silas", "waiting for Silas"),
  ("playing cards", "playing cards"),
  ("the inn", "the inn"),
  ("at the Three Tuns", "the Three Tuns"),
  ("in the Morning Star", "in the Morning Star"),
]

test "a time after from, until or till is that time, and is no part of the place" {
  marker = each("from", "until", "till", "til")
  for (time, meant) in [
    ("2", "2:00am"),
    ("eleven", "11:00pm"),
    ("1130", "11:30pm"),
    ("midnight", "12:00am"),
    ("dawn", "5:00am"),
    ("12 midnight", "12:00am"),
    ("twelve o'clock midnight", "12:00am"),
    ("2 in the morning", "2:00am"),
    ("2:30am in the morning", "2:30am"),
    ("half past twelve in the morning", "12:30am"),
    ("10 in the evening", "10:00pm"),
    ("11 at night", "11:00pm"),
    ("half-past two", "2:30am"),
    ("a quarter-past 11", "11:15pm"),
    ("ten-past one", "1:10am"),
    ("quarter till two", "1:45am"),
    ("a quarter until midnight", "11:45pm"),
    ("twenty-five till 2", "1:35am"),
  ] {
    for (rest, setting) in after_a_time {
      answer = "Culver {marker} {time} {rest}"
      draft = told(answer) else panic("he objects to {answer}")
      expect (answer, draft.span().map(wording.when), draft.setting)
        == (answer, "at {meant}", setting)
    }
  }
}

test "any other number after from, until or till is read rightly, or he objects" {
  (lead, blank) = each(("Culver", Blank.place), ("with Tom", Blank.place), ("Tom", Blank.company))
  for (time, meant) in [
    ("2", "2:00am"),
    ("2 in the morning", "2:00am"),
    ("two-thirty", "2:30am"),
    ("two oh five", "2:05am"),
    ("2h30", "2:30am"),
    ("2:30:00", "2:30am"),
    ("half-past-two", "2:30am"),
    ("quarter-to two", "1:45am"),
    ("ten of two", "1:50am"),
    ("٢", "2:00am"),
    ("2ish", "no time"),
    ("elevenish", "no time"),
    ("ten-eleven", "no time"),
    ("ten past", "no time"),
    ("half past", "no time"),
    ("twenty-five", "no time"),
    ("a hundred", "no time"),
    ("one thousand", "no time"),
    ("99999", "no time"),
    ("12 noon", "no time"),
    ("11 midnight", "no time"),
    ("11 in the morning", "no time"),
    ("2 in the afternoon", "no time"),
    ("2 p m", "no time"),
  ] {
    for marker in ["from", "until", "till"] {
      for (rest, setting) in after_a_time {
        answer = "{lead} {marker} {time} {rest}"
        draft = told(answer, blank) else continue
        expect (answer, draft.span().map(wording.when)) == (answer, "at {meant}")
        expect draft.setting is none or draft.setting == setting
        expect draft.company.names.all(name => name == "Tom")
      }
    }
  }
}

test "a place keeps a number or a quarter that isn't a time" {
  setting = each("the French Quarter", "the old quarter", "pier 5", "a letter from Dawn Smith")
  expect after(scene(), ["{setting} {each("until", "till")} 12", "Culver", "alone"])
    == "I was at Culver ({setting}) from 11:00pm until 12:00am, alone."
}

test "when you left is never written as when you came, nor the other way round" {
  for time in ["12:05", "at 12:05", "at five past twelve"] {
    for left in [
      "I left", "Left there", "I left the inn", "we departed", "I went home", "I set off",
    ] {
      expect not after(hole(), ["Brackby", "{left} {time}", "1", "Ann"]).contains("from 12:05am")
      expect not after(hole(), ["Brackby for an hour, {left} {time}", "Ann"])
        .contains("from 12:05am")
      expect after(hole(), ["Brackby from 11:30", "{left} {time}", "Ann"]).contains("until 12:05am")
    }

    for came in ["I came", "Arrived", "I came to the inn", "we landed"] {
      expect not after(hole(), ["Brackby from 11:30", "{came} {time}", "Ann"])
        .contains("until 12:05am")
      expect not after(scene(), ["Brackby", "{came} {time}", "Ann"]).contains("until 12:05am")
      expect after(hole(), ["Brackby", "{came} {time}", "1", "Ann"]).contains("from 12:05am")
    }
  }
}

// Returns whether he objects to this length, or leaves the end blank, or takes all of its minutes.
fn is_never_cut(length: Str, minutes: Int?) -> Bool {
  from_nine = Draft.about(0, [:place, :end])
  ["for {length}", "{length}", "with Tom for {length}", "for {length} with Tom"].all(answer => {
    [from_nine, Draft { ..from_nine, place: :harbor(:culver) }].all(asked => {
      draft = asked.with_answer(answer, []) catch _ { return true }
      draft.left() is none or draft.span()?.until == minutes
    })
  })
}

test "hours and minutes are taken together or not at all, however each is spelled" {
  set_time_limit(120s)
  hours: List<(Text, Int?)> = [
    ("1 hour", 60),
    ("two hrs", 120),
    ("an hr", 60),
    ("1hr", 60),
    ("2hours", 120),
    ("1h", 60),
    ("1 h", 60),
    ("one-hour", 60),
    ("hour", 60),
    ("1 huor", 60),
    ("an huor", 60),
    ("a couple of hours", 120),
    ("SEVERAL HOURS", none),
  ]
  minutes: List<(Text, Int?)> = [
    ("30 minutes", 30),
    ("ten mins", 10),
    ("30mins", 30),
    ("30m", 30),
    ("30 m", 30),
    ("30mns", 30),
    ("10", 10),
    ("half", 30),
    ("a quarter", 15),
    ("1/2", 30),
    ("½", 30),
    ("a bit", none),
    ("a few minutes", none),
  ]
  for (first, first_value) in hours {
    for (second, second_value) in minutes {
      total = if (first_value, second_value) is (some(a), some(b)) { some(a + b) } else { none }
      for link in [" ", " and ", ", ", " plus ", " - "] {
        length = "{first}{link}{second}"
        expect (length, is_never_cut(length, total)) == (length, true)
      }
    }
  }
}

test "no other piece of a length passes for the length, or for the end" {
  (length, minutes) = each(
    ("½ an hour", 30),
    ("1/2 an hour", 30),
    ("two and half hours", 150),
    ("2 and three quarter hours", 165),
    ("1,5 hours", 90),
    ("an hour less a quarter", 45),
    ("1h30 and 10 minutes", 100),
    ("An Hour And Half", 90),
    ("1 Day 10 Minutes", 1450),
    ("twice 20 minutes", 40),
  )
  expect is_never_cut(length, minutes)
}

test "a length with a vague piece has no exact end" {
  more = each("plus", "and more", "and a while", "and then some", "and a little longer")
  expect is_never_cut("an hour {more}", none) and is_never_cut("A Few Hours And 10 Minutes", none)
}

test "a length is still read beside a time, or a name that has a number or a unit in it" {
  answer = each(
    "the Three Tuns 20 minutes",
    "the three tuns for 20 minutes",
    "pier 3 for 20 minutes",
    "for 20 minutes at pier 3",
    "the Happy Hour for 20 minutes",
    "for 20 minutes, Three Tuns",
    "with Min and Mr H for 20 minutes",
    "from 11:00 20 minutes",
    "from 11 pm, 20 minutes",
    "for 20 minutes, 11:00",
    "for 20 minutes and a drink",
  )
  expect scene().with_answer(answer, []).span() == Span { from: 120, until: 140 }
}

test "outside a hole, repeating the start that he assumes tells him nothing" {
  expect after(scene(), ["Culver", "from 11"]) == Blank.end.hint
}

test "outside a hole, a new start keeps the end that he has, but he asks for it again" {
  moved = scene().with_answer("Culver until 12", []).with_answer("from 10", [])
  expect moved.span() == Span { from: 60, until: 180 } and moved.next_blank() == :end
}
