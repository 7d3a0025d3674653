// What makes a good name, and how he writes one down.
import unicode
import /src/puzzle { Puzzle }
import /src/vocabulary { is_a_or_an, is_possessive, needs_noun, opens_description }
import /src/wording { capitalized }
import /src/words { Word, key_at, split }

// Words that stood where a name would, but that hold a remark or a number, as "Tom Again" does,
// or that name nobody, as "the" does.
pub data NotAName { words: Text }

// Returns whether the name so far needs another word, as "the" and "Tom's" do, but "Mr A" doesn't.
pub fn is_unfinished(name: [Word]) -> Bool {
  last = name.last()?.key else return false
  is_initial = is_a_or_an(last) and name.size > 1 and key_at(name, name.size - 2) != "of"
  needs_noun(last) and not is_initial or is_possessive(last)
}

// Returns the name as he writes it, or fails if it's only a pronoun.
pub fn written(name: [Word]) -> Text {
  if name is [only] {
    if only.key is "her" | "someone" | "somebody" | "you" { fail Puzzle.pronoun }

    // Typed back in a list, a bare "Officer" would be dropped as a way of addressing him.
    if only.key == "officer" { return "the officer" }
  }

  is_description = opens_description(name[0].key)
  parts = List.filled_by(name.size, at => {
    word = name[at]
    if is_description {
      if at == 0 { word.key } else { word.typed }
    } else if word.key is "the" | "of" {
      word.key
    } else {
      capitalized(word.typed)
    }
  })

  parts.join(" ")
}

fn is_remark(key: Str) -> Bool {
  key is "again" | "too" | "also" | "then" | "as" | "who" | "same" | "him" | "them"
}

// Fails unless this could be what someone is called.
pub fn check(name: Str) {
  words = split(name)
  is_no_name = name.chars.any(unicode.is_digit)
    or words.all(word => needs_noun(word.key))
    or words.last()?.key == "sir"
    or words.any(word => is_remark(word.key))
  if is_no_name { fail NotAName { words: name } }
}
