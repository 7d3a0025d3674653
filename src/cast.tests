// These tests type names as answers, since a name goes through the parser before it's identified.
import random { Rng }
import ./draft { Draft }
import ./wording { as_he_says, capitalized, listed }
import ./facts

// Returns whom he takes this answer to name, when he has asked who was with you.
fn heard(answer: Str, known: [Text] = []) -> List<Text>? {
  answered = Draft.about(120, [:company]).with_answer(answer, known) catch _ { return none }
  answered.company.names
}

// Returns the first text that shows some of these people, and means others when it's typed back.
fn misheard(known: [Text]) -> Text? {
  for name in known {
    for shown in [name, as_he_says(name)] {
      for typed in [shown, capitalized(shown), shown.upper_ascii(), "with {shown} until 2"] {
        if heard(typed, known) != [name] { return "{typed} among {known}" }
      }
    }
  }

  // Each name comes first, last, and on each side of its neighbors.
  for first in 0..known.size {
    rotated = known[first..] + known[..first]
    for people in [rotated, rotated.reversed()] {
      spoken = listed(people.map(name => as_he_says(name)))
      lists: List<Text> = [
        people.join(", "),
        people.join(" and "),
        "{listed(people)} and nobody else",
        spoken,
      ]
      if lists.first_where(typed => heard(typed, known) != people) is some(typed) { return typed }
    }
  }

  none
}

// Returns everyone that he knows after these answers.
fn cast_after(answers: [Text]) -> List<Text> {
  var known = List<Text>()
  for answer in answers {
    for name in heard(answer, known) else [] { known.push_unique(name) }
  }

  known
}

// Words that mean something to the parser, or that change when they're tidied or capitalized.
const awkward_words = """
  Tom old aunt b the a an my your his some of and , - with only was near playing Culver cul
  between since until till by to past half quarter hour hours minutes one ten twenty 3 11.30 pm
  sir officer too dawn all night ı ſtill ǆo ß é e\u{301} T\u{34f}om 1a.m-x m-x o’dea
  """

fn jumble(edit rng: Rng) -> Text {
  choices = awkward_words.words().list()
  List.filled_by(1 + rng.below(4), _ => choices[rng.below(choices.size)]).join(" ")
}

test "a name means the same person when it's typed back, whoever else he knows" {
  set_time_limit(120s)
  var names_tried = 0
  for seed in 0..1500 {
    var rng = random.new(seed)
    known = cast_after(List.filled_by(6, _ => jumble(edit rng)))
    expect misheard(known) is none
    names_tried += known.size
  }

  expect names_tried > 5000  // Refusing the awkward names wouldn't pass.
}

test "so does a name made of any characters" (answers: List<Text>) {
  expect misheard(cast_after(answers.first_items(8))) is none
}

test "your aunt is my aunt" {
  expect heard(each("your aunt", "Your aunt", "YOUR AUNT"), ["Tom", "my aunt"]) == ["my aunt"]
  expect heard("my wife", cast_after(["your wife"])) == ["your wife"]
}

test "a shorter name and a longer one stay two people, once he has both" {
  known = cast_after(["Tom", "Old Tom", "Big Ann and Little Ann", "Ann", "Mr B", "Mr A", "B", "A"])
  expect known == ["Tom", "Old Tom", "Big Ann", "Little Ann", "Ann", "Mr B", "Mr A"]
  expect misheard(known) is none
}

test "two names aren't read as a time when they're listed together" {
  expect heard("Between and Dawn") == ["Between", "Dawn"]
  expect heard("Tom and Dawn between 10 and 1") == ["Tom", "Dawn"]
  expect heard("between 10 and 1 with Tom and Dawn") == ["Tom", "Dawn"]
  expect cast_after(["One", "a half hours"]) == ["One"]
}

test "a name can end in half or quarter, though an end comes straight after it" {
  name = each("my better half", "O'dea Since Half", "Quarter", "a quarter", "Aunt Past Quarter")
  expect heard("with {name} until 2") == [name]
}

test "a time doesn't become part of a name" {
  expect heard("Tom until 2 drinking rum") == ["Tom"]
  expect heard(each("Tom since 10 only", "Tom since ten only")) is none
}

test "he refuses a name that would be another word once it's written down" {
  expect heard(each("ı", "ſtill", "1a.m-x")) is none
}

test "a name has no invisible part" { expect heard("T\u{34f}om\u{fe0f}") == ["Tom"] }

// Returns his objection to this answer, when he has asked who was with you.
fn objection_to(answer: Str) -> Text? {
  _ = Draft.about(120, [:company]).with_answer(answer, []) catch e { return e.reply }
  none
}

// Returns each way to put one more part among these.
fn with_inserted(parts: [Text], extra: Text) -> List<List<Text>> {
  List.filled_by(parts.size + 1, at => parts[..at] + [extra] + parts[at..])
}

test "sir or officer, set off by commas, changes no answer to any question" {
  address = each("sir", "Sir.", "officer", "OFFICER!", "sir, officer")
  answers: List<Text> = [
    "Tom",
    "Tom only",
    "Tom, Ann",
    "alone",
    "cul",
    "the inn, Culver, until 2, with Tom",
    "at sea",
    "11",
    "for an hour",
    "yes",
    "no, I wasn't",
  ]
  for blank in draft.Blank.all {
    asked = Draft { wants: [blank], allows_sea: true }
    for answer in answers {
      plain: Draft? = asked.with_answer(answer, []) catch _ { none }
      for parts in with_inserted(answer.split(',').map(part => "{part}"), address) {
        polite: Draft? = asked.with_answer(parts.join(", "), []) catch _ { none }
        expect polite == plain
      }
    }
  }
}

test "a name with a digit or a remark anywhere in it is quoted back, wherever it's listed" {
  stray = each("again", "too", "also", "then", "as", "who", "same", "him", "them", "B2", "٣")
  names = with_inserted(["Old", "Tom"], capitalized(stray)).map(parts => parts.join(" "))
  for name in names + [capitalized(stray), "my {stray}", "Sir", "Old Tom Sir"] {
    for people in with_inserted(["Ann", "the vicar"], name) {
      expect objection_to(people.join(" and ")) is some(reply) and reply.contains("‘{name}’")
    }
  }
}

test "any other words make a name, even ones that have a remark's letters in them" {
  name = each(
    "Thomas",
    "Tooley",
    "Samuel",
    "Athena",
    "Nasir",
    "Sir John",
    "Officer Dibble",
    "the officer",
  )
  for people in with_inserted(["Ann", "the vicar"], name) {
    expect heard(people.join(each(", ", " and "))) == people
  }
}

test "an officer who was with you isn't dropped when he's typed back in a list" {
  known = cast_after(["officer", "Tom and Ann"])
  expect known == ["the officer", "Tom", "Ann"] and misheard(known) is none
}

// Returns each way to keep some of these, in order.
fn selections(items: [Text]) -> List<List<Text>> {
  var chosen: List<List<Text>> = [[]]
  for item in items { chosen += chosen.map(some_items => some_items + [item]) }
  chosen
}

test "part of a name is that person just when it says who he is and whose he is" {
  // The words that say who he is, those that say whose, and the whole name.
  (who, whose, name) = each(
    ("old tom", "", "Old Tom"),
    ("friend", "", "a friend of Tom"),
    ("old landlord", "", "the old landlord of the Rat"),
    ("son", "", "my son of a friend of Ann"),
    ("such friend", "", "Such A Friend of Tom"),
    ("tom's wife", "tom's", "Tom's Wife"),
    ("aunt's cook's boy", "aunt's cook's", "my aunt's cook's boy"),
    ("friend", "tom's", "a friend of Tom's wife"),
  )
  for part in selections(name.lower_ascii().words().map(word => "{word}"))[1..] {
    is_him = who.words().any(word => part.has(word)) and whose.words().all(word => part.has(word))
    for lead in ["", "the", "my", "your"] {
      if part.all(word => word is "the" | "a" | "my") {
        expect heard("{lead} {part.join(" ")}", [name]) is none
        continue
      }

      some([meant]) = heard("{lead} {part.join(" ")}", [name]) else panic("{part} isn't one name")
      expect (meant == name) == is_him
    }
  }
}

test "different names in a list are as many people, in either order, whoever he knows" {
  names: List<Text> = ["Old Tom Cobb", "Old Tom", "Tom", "Cobb", "Young Tom", "the wife of Tom"]
  for known in selections(names) {
    for people in selections(names).filter(people => 1 <= people.size <= 3) {
      meant = heard(listed(people), known) else []
      expect meant.size == people.size
        and heard(listed(people.reversed()), known) == meant.reversed()
      for at, name in people {
        if known.has(name) { expect meant[at] == name }
      }
    }
  }
}

test "one name twice in a list is one person, and a short name in a list can be someone he knows" {
  expect heard("the vicar, Ann and VICAR") == ["the vicar", "Ann"]
  expect heard("Tom, Ann and the Tom", ["Old Tom", "Big Ann"]) == ["Old Tom", "Big Ann"]
  expect heard("Tom", ["a friend of Tom", "Old Tom"]) == ["Old Tom"]
}

test "a name means the same, whichever people that he knows are in the statement already" {
  known: List<Text> = ["Old Tom", "Big Ann", "Little Ann", "the landlord of the Rat"]
  typed = each("Tom", "Ann", "Big Ann", "the landlord", "Zed")
  some([meant]) = heard(typed, known) else panic("{typed} isn't one name")
  for present in selections(known) {
    begun = Draft { wants: [:time], company: facts.Company { names: present } }
    expect Set.of(begun.with_answer("at 11 with {typed}", known).company.names)
      == Set.of(present + [meant])
  }
}

// Returns each order of each two or three of these.
fn short_lists(names: [Text]) -> List<List<Text>> {
  selections(names).flat_map(people => match people {
    [a, b] => [[a, b], [b, a]]
    [a, b, c] => [[a, b, c], [a, c, b], [b, a, c], [b, c, a], [c, a, b], [c, b, a]]
    else => []
  })
}

// Each is one person, though most have a word that could begin a place, a pastime or a time.
const awkward_people: List<Text> = [
  "Tom",
  "Ash",
  "Midnight",
  "the dancing master",
  "my brother in law",
  "the man from Culver",
  "the old singing nun",
  "the under butler",
  "Ann until 12 playing cards",
  "Fishing Sam",
]

test "he takes a list whole or objects, and its order never changes who is in it" {
  set_time_limit(120s)
  (blank, lead, ending) = each(
    (draft.Blank.company, "", ""),
    (draft.Blank.company, "", " and nobody else"),
    (draft.Blank.place, "Culver with only ", ""),
  )
  asked = Draft.about(180, [blank])
  var first_heard = Map<List<Text>, List<Text>>()
  for people in short_lists(awkward_people) {
    for list in [people.join(" and "), people.join(", "), listed(people)] {
      answered = asked.with_answer("{lead}{list}{ending}", []) catch _ { continue }
      names = answered.company.names.sorted()
      expect (list, names) == (list, first_heard.get_or_insert(people.sorted(), names))

      // After a comma, "Fishing Sam" can't be told from "fishing alone".
      if not list.ends_with(", Fishing Sam") { expect (list, names.size) == (list, people.size) }
    }
  }

  expect first_heard.size >= 60  // Objecting to every list wouldn't pass.
}

test "a description can begin with a pastime, and is never cut down to its first word" {
  lead = each("the", "a", "an", "my", "your", "his", "their", "our", "Tom's", "a friend of the")
  for pastime in "playing drinking eating mending fishing singing dancing rowing".words() {
    name = "{lead} {pastime} partner"
    expect heard("{name} and Ann").map(names => names.join("|").lower_ascii())
      == "{name}|ann".lower_ascii()
  }
}

test "nobody is called just the, a, my or his" {
  word = each("the", "a", "an", "my", "your", "his", "their", "our")
  for rest in ["", "under butler", "in laws", "Dunlin cousin", "only friend", "for an hour"] {
    for list in ["{word} {rest}", "Tom and {word} {rest}", "{word} {rest}, Tom"] {
      expect heard(list) is none
    }
  }
}

test "words after a name that can't be more of the list are no reason to object" {
  expect heard(
    each(
      "Tom playing cards at the inn",
      "Tom, at Culver, playing cards",
      "Tom at the inn, Culver",
      "Tom at Culver, 11",
      "Tom playing cards and nobody else at Culver",
      "Tom at Culver and me",
      "drinking and singing with Tom",
      "at the Fox and Hounds with Tom",
    )
  ) == ["Tom"]
  expect heard(each("Tom at Culver with Ann", "Tom at Culver and with Ann")) == ["Tom", "Ann"]
  expect heard(each("alone, drinking and singing", "at the Fox and Hounds, alone")) == []
}

test "two people are one only if the same word says whose they are" {
  owners: List<Text> = ["my", "his", "her", "their", "Tom's", "Silas'", "Silas’s", "the Smiths’"]
  (before, after) = each(("", "wife"), ("", "old cook"), ("a friend of", "son"))
  for first in owners {
    known = cast_after(["{before} {first} {after}"])
    expect known.size == 1

    // "My" may be left out, so the bare words don't say that she's anyone else's.
    expect (heard("{before} {after}", known) == known) == (first == "my")
    for later in owners {
      meant = heard("{before} {later} {after}", known) else panic("he objects to {later}")
      expect (first, later, meant == known) == (first, later, first == later)
    }
  }
}
