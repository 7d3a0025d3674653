// Set words that say something of the whole answer, such as "at sea", "nobody else" or "maybe".
import /src/words { Word, key_at, spells }

pub type Idiom = sea | all_night | nobody_else | only | company | exception | hedge | filler

// An idiom has to come before any shorter one that it begins with.
pub const idioms: List<(Text, Idiom)> = [
  ("out at sea", :sea),
  ("at sea", :sea),
  ("on the water", :sea),
  ("rowing", :sea),
  ("afloat", :sea),
  ("adrift", :sea),
  ("all night", :all_night),
  ("nobody else", :nobody_else),
  ("no one else", :nobody_else),
  ("nobody", :nobody_else),
  ("no one", :nobody_else),
  ("no-one", :nobody_else),
  ("noone", :nobody_else),
  ("none", :nobody_else),
  ("all alone", :nobody_else),
  ("alone", :nobody_else),
  ("by myself", :nobody_else),
  ("on my own", :nobody_else),
  ("just me", :nobody_else),
  ("only me", :nobody_else),
  ("just myself", :nobody_else),
  ("only myself", :nobody_else),
  ("only", :only),
  ("just", :only),
  ("with", :company),
  ("but for", :exception),
  ("but", :exception),
  ("not", :hedge),
  ("no", :hedge),
  ("never", :hedge),
  ("cannot", :hedge),
  ("neither", :hedge),
  ("nor", :hedge),
  ("nowhere", :hedge),
  ("anywhere", :hedge),
  ("apart from", :hedge),
  ("away from", :hedge),
  ("far from", :hedge),
  ("other than", :hedge),
  ("rather than", :hedge),
  ("instead of", :hedge),
  ("without", :hedge),
  ("except", :hedge),
  ("or", :hedge),
  ("maybe", :hedge),
  ("perhaps", :hedge),
  ("probably", :hedge),
  ("possibly", :hedge),
  ("might", :hedge),
  ("may have", :hedge),
  ("could have", :hedge),
  ("must have", :hedge),
  ("i guess", :hedge),
  ("i suppose", :hedge),
  ("i think", :filler),
  ("it was", :filler),
  ("that was", :filler),
  ("of course", :filler),
  ("i", :filler),
  ("me", :filler),
  ("myself", :filler),
  ("we", :filler),
  ("was", :filler),
  ("were", :filler),
  ("stayed", :filler),
  ("there", :filler),
  ("still", :filler),
]

// Returns whether this is a word such as "wasn't", with its apostrophe or without.
fn is_negated_verb(key: Str) -> Bool {
  key.ends_with("n't")
    or key.strip_suffix("nt") is some(verb)
      and verb is "was" | "were" | "is" | "are" | "did" | "do" | "does" | "had" | "have" | "has"
        | "could" | "would" | "should" | "must" | "ca" | "wo" | "ai"
}

// Returns the idiom that begins here, after its text.
pub fn idiom_at(words: [Word], at: Int) -> (Text, Idiom)? {
  key = key_at(words, at)
  if is_negated_verb(key) { return (key, :hedge) }
  (text, idiom) = try idioms.first_where(((text, _)) => spells(words, at, text))
  (text, idiom)
}
