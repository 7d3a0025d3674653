// The people in the story, and which of them a typed name means.
import ./notebook { Entry }
import ./vocabulary { is_a_or_an, is_ignored_in_name, is_plain_determiner, says_whose }
import ./words { split }

// Returns everyone whom the entries name, in order of first mention.
pub fn names_in(entries: [Entry]) -> List<Text> {
  var names = List<Text>()
  for entry in entries {
    match entry.fact.whereabouts {
      :ashore(_, company) => for name in company.names { names.push_unique(name) }
      :other_at(name, _) => names.push_unique(name)
      :at_sea | :not_at(_) => {}
    }
  }

  names
}

// Returns the words that tell one person from another.
fn telling_words(name: Str) -> List<Text> {
  keys = split(name).map(word => word.key)
  telling = keys.filter(key => not is_ignored_in_name(key))
  match telling {
    [] => keys.last_items(1)
    [first, _, ..] if is_a_or_an(first) => telling[1..]
    else => telling
  }
}

// Facts compare names exactly, so a name that he has heard is always given its first spelling.
fn first_spelling(typed: Str, heard: [Text]) -> Text {
  claim telling_words(result) == telling_words(typed)

  wanted = telling_words(typed)
  heard.first_where(name => telling_words(name) == wanted) else typed
}

// Returns whether these words can stand for the name. They have to say who he is, which "Tom"
// doesn't for "a friend of Tom", and whose he is, which "wife" doesn't for "Tom's wife".
fn is_short_for(part: [Text], name: Str) -> Bool {
  whole = telling_words(name)
  before_of = whole[..(whole.find("of") else whole.size)]
  part.all(word => whole.has(word))
    and before_of.any(word => not is_plain_determiner(word) and part.has(word))
    and whole.all(word => part.has(word) or not says_whose(word))
}

// Part of a name will do, as "Tom" does for "Old Tom", unless it fits two people.
fn identify(name: Str, known: [Text]) -> Text {
  claim if known.has(name) { result == name }
  claim known.has(result) or result == name

  if known.has(name) { return name }
  part = telling_words(name)
  if known.filter(whole => is_short_for(part, whole)) is [only] { only } else { name }
}

// Whom a name would mean if it came alone.
data Guess { name: Text, person: Text }

// Returns whom each name in one list means. A short name is someone new if another name in the list
// would be the same person.
pub fn identify_all(typed: [Text], known: [Text]) -> List<Text> {
  claim result.size == typed.size
  claim every person in result { known.has(person) or typed.has(person) }

  // Nobody that he knows is taken for someone else, whatever the other names are.
  claim every at in 0..typed.size {
    if known.has(typed[at]) { result[at] == typed[at] }
  }

  // Two different names are two people.
  claim every a in 0..typed.size, b in 0..typed.size {
    if telling_words(typed[a]) != telling_words(typed[b]) { result[a] != result[b] }
  }

  heard = known + typed
  names = typed.map(name => if known.has(name) { name } else { first_spelling(name, heard) })
  guesses = names.map(name => Guess { name, person: identify(name, known) })
  guesses.map(guess => {
    is_shared = guesses.any(other => other.person == guess.person and other.name != guess.name)
    if is_shared { guess.name } else { guess.person }
  })
}

test "a known name keeps its first spelling" {
  known: List<Text> = ["Old Tom", "the Vicar", "Big Ann", "Little Ann", "Tom's Wife"]
  expect identify_all([each("OLD TOM", "Tom")], known) == ["Old Tom"]
  expect identify_all(["Vicar"], known) == ["the Vicar"]
  expect identify_all(["Ann", "Young Tom"], known) == ["Ann", "Young Tom"]
}
