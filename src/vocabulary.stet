// The kinds of small word that he goes by. Each function takes a word's key.
//
// Where two lists nearly agree, one is built on the other, and its comment says what the difference
// does to an answer. src/vocabulary.tests has a case for each.
import ./chart { Harbor }

// Determiners.

// These don't tell one person from another. "Your" is here since he says it for "my".
pub fn is_ignored_in_name(key: Str) -> Bool { key is "the" | "my" | "your" }

// These are ignored only at the start of a name, since "Mr A" isn't "Mr B".
pub fn is_a_or_an(key: Str) -> Bool { key is "a" | "an" }

// These say neither who someone is nor whose.
pub fn is_plain_determiner(key: Str) -> Bool { is_ignored_in_name(key) or is_a_or_an(key) }

// A name needs another word after these. "Her" isn't one, since it may be the person herself, as in
// "with her singing". Nor is "some", which he takes for a name.
pub fn needs_noun(key: Str) -> Bool { is_plain_determiner(key) or key is "his" | "their" | "our" }

// A name that opens with one of these is written as it was typed, like "her cook". Any other gets
// capitals, and that goes for "Our Ann" and "Their Cook".
pub fn opens_description(key: Str) -> Bool {
  is_plain_determiner(key) or key is "his" | "her" | "some"
}

pub fn is_possessive(key: Str) -> Bool { key.ends_with("'s") or key.ends_with("s'") }

// Part of a name has to keep these, so "wife" isn't "his wife". It can leave out "our", so "Ann" is
// "Our Ann".
pub fn says_whose(key: Str) -> Bool { key is "his" | "her" | "their" or is_possessive(key) }

// Words that bring the end of a stay.

// Only these settle the words before them. "Cul till 2" is at Culver, and "from ten to one till 2"
// starts at 12:50.
pub fn is_full_until(key: Str) -> Bool { key is "until" | "till" }

// "Til" brings an end too, but settles nothing before it. "Cul til 2" is at a place called "Cul",
// and "from ten to one til 2" starts at 10:00.
pub fn is_until(key: Str) -> Bool { is_full_until(key) or key == "til" }

// Words that come between the parts of an answer.

pub fn is_preposition(key: Str) -> Bool {
  key is "at" | "in" | "on" | "inside" | "under" | "behind" | "to" | "from"
}

pub fn is_pastime(key: Str) -> Bool {
  key is "playing" | "drinking" | "eating" | "mending" | "fishing" | "singing" | "dancing"
    | "talking" | "sleeping" | "praying" | "having"
}

pub fn starts_activity(key: Str) -> Bool { key is "for" | "while" or is_pastime(key) }

// A place or an activity could begin with these, so the name before one ends there.
pub fn cuts_name(key: Str) -> Bool { is_preposition(key) or starts_activity(key) }

pub fn is_separator(key: Str) -> Bool { key is "and" | "," | "-" }

pub fn is_address(key: Str) -> Bool { key is "sir" | "officer" }

// A number or a shortened harbor before one of these stands alone, since no name could run on into
// them. That leaves out most of the activities that `cuts_name` has, as in "Three Dancing Bears".
pub fn ends_name(key: Str) -> Bool {
  key is "" | "," | "-" | "and" | "with" | "alone" | "for"
    or is_full_until(key)
    or is_preposition(key)
    or Harbor.from_name(key) is not none
}
