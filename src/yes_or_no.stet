// Reads the answer to a yes-or-no question.
import ./vocabulary { is_address }
import ./words { spells, split }

// A reply has to come before any shorter one that it begins with.
const replies: List<(Text, Bool)> = [
  ("no", false),
  ("n", false),
  ("nay", false),
  ("nope", false),
  ("never", false),
  ("wrong", false),
  ("not", false),
  ("i wasn't", false),
  ("i wasnt", false),
  ("i was not", false),
  ("yes", true),
  ("y", true),
  ("aye", true),
  ("yeah", true),
  ("yep", true),
  ("correct", true),
  ("indeed", true),
  ("that's right", true),
  ("it is", true),
  ("i was", true),
]

// Returns whether the answer is a yes or a no, or none if any of it says something else.
pub fn agreement(text: Str) -> Bool? {
  words =
    split(text).filter(word => word.key is not ("," | "-" | "there") and not is_address(word.key))
  var agrees: Bool? = none, position = 0
  while position < words.size {
    (reply, is_yes) = try replies.first_where(((reply, _)) => spells(words, position, reply))
    if agrees == (not is_yes) { return none }
    agrees = is_yes
    position += reply.words().count()
  }

  agrees
}
