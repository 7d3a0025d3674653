// The words that were cut off a list of names, as "at the inn" is in "Tom at the inn". They go to
// the setting, unless they may hold more of the list.
import /src/vocabulary { cuts_name, is_pastime, is_separator }
import /src/words { Word, key_at }

// Words that would be cut off a name, but may hold more of the list, as "in law and Tom" does.
pub data UnclearList { words: Text }

// It runs from `start` until he's given names again.
pub type Tail {
  start: Int,
  may_hold_names: Bool,
  is_in_place: Bool = false,  // It has reached a place after "at" that the preview will show.
  separator: Text? = none,    // The "and", comma or dash that another name could come after now.
}

// `at` is the first word that's cut off.
pub fn Tail.new(words: [Word], at: Int) -> Tail {
  // "Tom and Singing Sam" may be two people.
  is_listed = is_pastime(key_at(words, at)) and key_at(words, at - 1) == "and"
  Tail { start: if is_listed { at - 1 } else { at }, may_hold_names: is_listed }
}

// Returns whether this word could begin a name, if it came next.
pub fn Tail.may_resume_list(self, key: Str) -> Bool {
  separator = @separator else return false

  // "Tom at Culver, playing cards" is just Tom, but anything after "and" may be someone.
  not @is_in_place and (separator == "and" or not cuts_name(key))
}

// Takes note of the next word that goes to the setting.
pub fn Tail.add(edit self, key: Str, shows_setting: Bool) {
  if is_separator(key) {
    if @separator != "and" { @separator = key }
    return
  }

  if @may_resume_list(key) { @may_hold_names = true }
  if key == "at" { @is_in_place = shows_setting }
  @separator = none
}

// A place ends at a harbor, a time or an idiom, so Ann is no part of it in "at Culver and Ann".
pub fn Tail.end_place(edit self) { @is_in_place = false }

// No name is owed after "and nobody else".
pub fn Tail.note_nobody_else(edit self) { @separator = none }

// Fails if the tail, which runs up to `end`, may hold names. `has_names` is whether any came
// before.
pub fn Tail.check(self, words: [Word], end: Int, has_names: Bool) {
  if not @may_hold_names { return }

  // "Drinking and singing with Tom" and "drinking and singing alone" are cut off no name.
  is_about_you =
    not has_names and (key_at(words, end) == "with" or words.any(word => word.key == "alone"))
  if is_about_you { return }
  typed = words[@start..end].map(word => word.typed)
  fail UnclearList { words: typed.join(" ").replace(" ,", ",") }
}
