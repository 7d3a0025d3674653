// Splits what the player types into words.
import unicode

// `key` is the word in lower case, which is what the parsers compare.
pub data Word { typed: Text, key: Text }

fn is_digit_at(chars: [Char], at: Int) -> Bool { chars.get(at) is some(char) and char.is_digit() }

fn is_letter_at(chars: [Char], at: Int) -> Bool {
  chars.get(at) is some(char) and unicode.is_letter(char)
}

// Returns the text that stands for this character, with spaces wherever a word ends.
fn spaced(chars: [Char], at: Size) -> Text {
  char = chars[at]
  match char {
    ':' | '.' if is_digit_at(chars, at - 1) and is_digit_at(chars, at + 1) => ":"
    '.' => ""
    '-'
      if is_letter_at(chars, at - 1)
        and is_letter_at(chars, at + 1)
        and not follows_time(chars, at) => "-"
    '-' | '–' | '—' => " - "
    ',' | ';' => " , "
    '&' | '+' => " and "
    '’' => "'"
    ':' | '!' | '?' | '"' | '“' | '”' | '(' | ')' => " "
    _ if not unicode.is_printable(char) => " "
    // A name mustn't depend on a character that the player can't see.
    _ if unicode.is_default_ignorable(char) => ""
    else => "{char}"
  }
}

// Returns whether this position comes straight after a time such as "11pm".
fn follows_time(chars: [Char], at: Int) -> Bool {
  is_digit_at(chars, at - 3) and chars[at - 1].lower_ascii() == 'm'
}

// A comma or a dash is a word of its own. Most other punctuation is dropped.
pub fn split(text: Str) -> List<Word> {
  chars = text.char_list()
  plain = List.filled_by(chars.size, at => spaced(chars, at)).join("")
  unicode.words(plain).map(typed => Word { typed, key: unicode.lower(unicode.nfc(typed)) })
}

// Returns "" past either end, which matches no word.
pub fn key_at(words: [Word], at: Int) -> Str {
  if words.get(at) is some(word) { word.key } else { "" }
}

// Returns whether the words from `at` on begin with this phrase, which is in lower case.
pub fn spells(words: [Word], at: Int, phrase: Str) -> Bool {
  for offset, key in phrase.words().list() {
    if key_at(words, at + offset) != key { return false }
  }

  true
}

pub fn is_capitalized_at(words: [Word], at: Int) -> Bool {
  words.get(at) is some(word) and word.typed.chars.first() is some(char) and unicode.is_upper(char)
}

fn keys(text: Str) -> Text { split(text).map(word => word.key).join("|") }

expect keys("  At Culver, with Mrs. O’Dea & One-Eyed Pete!")
  == "at|culver|,|with|mrs|o'dea|and|one-eyed|pete"

expect keys("11.30 p.m. 11pm-midnight 1-2:15") == "11:30|pm|11pm|-|midnight|1|-|2:15"
