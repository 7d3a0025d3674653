// Numbered names, for the scripts here and the tests in src/.

// Returns a name that no other number gets. It counts in letters, since a name can't hold a digit.
// The Inspector's digest has these names in it, so their spelling mustn't change.
pub fn numbered_name(initial: Char, number: Int) -> Text {
  "{initial}" + "{number}".bytes.map(digit => "{Char(digit - '0' + 'q')}").join("")
}
