// The people in the story, and which of them a typed name means.
import ./notebook { Entry }
import ./words { split }

// Returns everyone whom the entries name, in order of first mention.
pub fn names_in(entries: [Entry]) -> List<Text> {
  var names = List<Text>()
  for entry in entries {
    match entry.fact.whereabouts {
      :ashore(_, company) => for name in company.names { names.push_unique(name) }
      :other_at(name, _) => names.push_unique(name)
      :at_sea | :not_at(_) => {}
    }
  }

  names
}

// Returns the words that tell one person from another. "Your" isn't one, since he says it for "my".
fn telling_words(name: Str) -> List<Text> {
  keys = split(name).map(word => word.key)
  telling = keys.filter(key => key is not ("the" | "my" | "your"))
  match telling {
    [] => keys.last_items(1)
    ["a" | "an", _, ..] => telling[1..]
    else => telling
  }
}

// Facts compare names exactly, so a name that he knows is always given its first spelling. Part of
// a name will do, as "Tom" does for "Old Tom", unless it fits two people.
pub fn identify(typed: Str, known: [Text]) -> Text {
  // Nobody that he knows is taken for someone else, whatever the other names are.
  claim if known.has(typed) { result == typed }
  claim known.has(result) or result == typed

  wanted = telling_words(typed)
  if known.has(typed) or wanted.is_empty() { return typed }
  if known.first_where(name => telling_words(name) == wanted) is some(same) { return same }
  fitting = known.filter(name => wanted.all(word => telling_words(name).has(word)))
  if fitting is [only] { only } else { typed }
}

test "a known name keeps its first spelling" {
  known: List<Text> = ["Old Tom", "the Vicar", "Big Ann", "Little Ann", "Tom's Wife"]
  expect identify(each("OLD TOM", "Tom"), known) == "Old Tom"
  expect identify("Vicar", known) == "the Vicar"
  expect identify("Ann", known) == "Ann" and identify("Young Tom", known) == "Young Tom"
}
