import ./phrase/names { NotAName }
import ./times { dawn, dusk }

fn place(text: Str) -> Phrase { parse(text, expects_names: false) }

fn people(text: Str) -> Phrase { parse(text, expects_names: true) }

test "a whole scene can come in one phrase" {
  expect place(
    "I was playing cards at the Rose and Crown in Culver from 11 until half past 12, with old tom and my aunt"
  )
    == Phrase {
      harbor: :culver,
      setting: "playing cards at the Rose and Crown",
      from: 120,
      until: 210,
      names: ["Old Tom", "my aunt"],
    }

  expect place("with Ann at Dunlin for an hour")
    == Phrase { harbor: :dunlin, duration: 60, names: ["Ann"] }
}

test "a harbor may be shortened, but not inside another name" {
  expect place(each("Eelmouth", "at EELMOUTH harbour.", "eel", "in eelm"))
    == Phrase { harbor: :eelmouth }
  expect place("the eel shop") == Phrase { setting: "the eel shop" }
  expect people("Ash") == Phrase { names: ["Ash"] }
  expect people("the vicar of Culver") == Phrase { names: ["the vicar of Culver"] }
}

test "what you were doing isn't part of a name" {
  expect people(
    each("Tom playing cards", "Tom for a drink", "Tom at the inn", "Tom was with me")
  ).names == ["Tom"]
}

test "ranges of time" {
  expect place(each("from ten to one", "between 10 and 1", "since 10pm, till 1am"))
    == Phrase { from: 60, until: 240 }
  expect place(each("10-1", "10 to 1", "10pm-1am")) == Phrase { at: 60, until: 240 }
  expect place("until ten to one") == Phrase { until: 230 }
  expect place("all night") == Phrase { from: dusk, until: dawn }
}

test "a number or a time of day can be part of a name" {
  expect place("at Three Tuns at three") == Phrase { setting: "Three Tuns", at: 360 }
  expect place("pier 3") == Phrase { setting: "pier 3" }
  expect people("Dawn, Two Fingers and one-eyed Pete until dawn")
    == Phrase { names: ["Dawn", "Two Fingers", "One-eyed Pete"], until: dawn }
}

test "saying that nobody else was there" {
  expect people(each("alone", "nobody", "no one", "just me", "I was on my own"))
    == Phrase { is_everyone: true }
  expect place(
    each("alone with Tom", "with nobody but Tom", "only with Tom", "with Tom and no one else")
  ) == Phrase { names: ["Tom"], is_everyone: true }
  expect place("just fishing") == Phrase { setting: "fishing" }
}

test "rowing to a harbor isn't being there" {
  phrase = place(each("at sea", "rowing from Culver to Dunlin", "adrift off Fulmar"))
  expect phrase.is_at_sea and phrase.harbor is none
  expect not place("at the Sea Dog").is_at_sea
}

test "he won't guess at a hedge, a denial or a vague time" {
  expect place(
    each("not at Culver", "I wasn't at Culver", "Culver or Dunlin", "Culver without Tom")
  ) fails :hedged
  expect place(each("before 11", "around midnight", "near Culver")) fails :vague
  expect place("until 7") fails :outside_night
  expect place("Culver then Dunlin") fails :two_harbors
  expect place("at 11, at 12") fails :two_times
  expect people("with her") fails :pronoun
  expect people("with him") fails NotAName { words: "Him" }
}

const jumble_words: List<Text> = [
  "at", "from", "until", "to", "for", "and", "with", "of", "the", ",", "-", "half", "past", "ten",
  "11:30", "9999", "hours", "a", "culver", "cul", "Tom", "alone", "rowing", "between", "dawn", "é",
]

test "no jumble of words makes it panic" (choices: List<u8>, noise: Text, expects_names: Bool) {
  jumble = choices.map(choice => jumble_words[choice % jumble_words.size]).join(" ")
  phrase = parse(each(jumble, noise), expects_names) catch _ { return }
  expect phrase.names.all(name => not name.is_empty()) and phrase.setting != ""
}

test "the README's examples" {
  expect place(each("Culver", "cul")) == Phrase { harbor: :culver }
  expect place("playing cards at the Drowned Rat").setting == "playing cards at the Drowned Rat"
  expect place("11:30").at == 150 and place("half past one").at == 270
  expect place("from 10 to midnight") == Phrase { from: 60, until: 180 }
  expect place("for half an hour") == Phrase { duration: 30 }
  expect people("with Old Tom and my aunt") == Phrase { names: ["Old Tom", "my aunt"] }
  expect people("nobody but Tom") == Phrase { names: ["Tom"], is_everyone: true }
  expect place("the Drowned Rat in Culver until 2:30 with Old Tom")
    == Phrase { harbor: :culver, setting: "the Drowned Rat", until: 330, names: ["Old Tom"] }
}

// Returns each way to deny or doubt something, with the ways that people type it.
fn denials() -> List<Text> {
  verbs = "was were is are did do does had have has could would should must ca wo ai".words().list()
  verbs.flat_map(verb => ["{verb}n't", "{verb}n’t", "{verb}nt", "{verb}N'T", "{verb} not"])
    + "cannot,never,neither,nor,nowhere,anywhere,might,may have,could have,must have".split(',')
      .map(text => "{text}")
    + "probably,possibly,maybe,perhaps,I guess,I suppose".split(',').map(text => "{text}")
}

test "a denial or a doubt is refused, wherever it comes in an answer that's otherwise good" {
  parts: List<Text> = ["the inn", "at Culver", "from 10 until 11", "with Tom"]
  expects_names = each(false, true)
  expect parse(parts.join(" "), expects_names).harbor == :culver
  for denial in denials() {
    for at in 0..=parts.size {
      expect parse((parts[..at] + [denial] + parts[at..]).join(" "), expects_names) fails :hedged
    }
  }
}

test "a harbor or a person that an answer rules out is never taken as given" {
  excluding =
    each("but", "except", "apart from", "other than", "rather than", "instead of", "away from")
  expect place("some inn {excluding} Culver") fails :hedged
  expect people("the whole crew {excluding} Tom") fails :hedged
}

test "short of a harbor isn't in it" {
  short_of = each("near", "off", "outside", "close to", "far from", "on the way to", "towards")
  expect place("{short_of} Culver") fails _
}

test "after nobody, but brings the one who was there" {
  expect people(each("nobody but Tom", "no one was there but Tom", "alone but for Tom"))
    == Phrase { names: ["Tom"], is_everyone: true }
}

const exact_times: List<Text> = ["11:30", "half past one", "2am", "ten to one", "eleven thirty"]
const exact_lengths: List<Text> = ["an hour", "20 minutes", "half an hour", "two hours"]

test "no time or length of time is exact once a word has blurred it" {
  blur = each(
    "about",
    "around",
    "roughly",
    "approximately",
    "nearly",
    "almost",
    "over",
    "under",
    "less than",
    "more than",
    "at least",
    "at most",
    "close to",
  )
  for lead in ["", "Culver", "Culver until", "Culver for", "Culver with Tom for"] {
    for exact in exact_times + exact_lengths + ["all night"] {
      expect place("{lead} {blur} {exact}") fails _
      for ending in ["ish", "at the latest", "at most"] {
        expect place("{lead} {exact} {ending}") fails _
      }
    }
  }
}

test "a length of time is read whole, or else refused" {
  var lengths: List<(Text, Int)> = [
    ("quarter of an hour", 15),
    ("three quarters of an hour", 45),
    ("half of an hour", 30),
    ("a hundred and twenty minutes", 120),
    ("one hundred ten minutes", 110),
  ]
  for hours in 1..=4 {
    for (fraction, minutes) in [("25", 15), ("5", 30), ("50", 30), ("75", 45)] {
      lengths.push(("{hours}.{fraction} hours", 60 * hours + minutes))
    }

    lengths.push(("{hours} hours and a quarter", 60 * hours + 15))
    lengths.push(("{hours} and a quarter hours", 60 * hours + 15))
    lengths.push(("{hours} and a half hours", 60 * hours + 30))
    for minutes in 1..60 {
      lengths.push(("{hours} hours {minutes}", 60 * hours + minutes))
      lengths.push(("{hours} hours and {minutes}", 60 * hours + minutes))
      expect place("for {hours} hours and {minutes} minutes").duration == 60 * hours + minutes
    }
  }

  for (text, minutes) in lengths {
    for lead in ["", "Culver for"] {
      phrase = place("{lead} {text}") catch _ { continue }
      expect phrase.duration is none or phrase.duration == minutes
      expect phrase.at is none and phrase.from is none and phrase.until is none
    }
  }
}

test "a range of lengths, or a length that shifts a time, isn't a length of stay" {
  expect place(
    each("1-2 hours", "for 1 to 2 hours", "until an hour past midnight", "an hour earlier")
  ) fails _
}

test "exact times stay exact beside ordinary words" {
  for exact in exact_times {
    expect place("the Half Moon in Culver until {exact} and then home").until is not none
  }

  for exact in exact_lengths {
    expect place("looking about for {exact} and a drink at 11:30").duration is not none
    expect place("from 10 for {exact} with Two Fingers").duration is not none
  }
}

test "a list is everyone only if the word that limits it is about the people" {
  limit = each("just", "only")
  others: List<Text> = ["fishing", "at Culver", "for an hour", "until 2", "from 10", "20 minutes"]
  for other in others {
    for text in [
      "{limit} {other} with Tom",
      "with Tom {limit} {other}",
      "with Tom, {limit} {other}",
      "by the fire myself {other} with Tom",
      "{other} with Tom and myself",
    ] {
      expect place(text).names == ["Tom"] and not place(text).is_everyone
    }

    for company in [
      "{limit} with Tom",
      "with {limit} Tom",
      "with Tom {limit}",
      "{limit} me, with Tom",
    ] {
      expect place("{other} {company}").names == ["Tom"] and place("{other} {company}").is_everyone
    }
  }

  expect people(each("{limit} myself", "by myself")) == Phrase { is_everyone: true }
}

test "an inn keeps its name, whichever part of a harbor's name or time of day is in it" {
  var signs = List<Text>()
  for harbor in Harbor.all {
    for size in 3..harbor.title.size {
      short = harbor.title[..size]
      signs.append(["the Pig and {short}", "{short} and Pie", "the {short} and Pie"])
    }
  }

  for word in ["Dawn", "Dusk", "Midnight", "Two", "Ten"] { signs.push("the Fox and {word}") }
  for sign in signs + ["the Rowing Club"] {
    expect place(sign) == Phrase { setting: sign }
    expect place("at {sign} in Culver") == Phrase { harbor: :culver, setting: sign }
  }
}

test "a harbor that you were in is never dropped for the sea" {
  for (sea, idiom) in idioms.idioms {
    if idiom is not :sea { continue }
    for ashore in ["{sea} at Culver", "{sea}, in Culver", "Culver, then {sea}"] {
      expect place(ashore) fails _
    }

    for way in ["from", "to", "off", "near", "past", "out of", "towards", "between Dunlin and"] {
      expect place("{sea} {way} Culver").is_at_sea
    }
  }
}
