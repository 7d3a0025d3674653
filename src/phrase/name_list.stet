// The people that an answer names, gathered a word at a time.
import ./names
import ./tail { Tail }
import /src/facts { Company }
import /src/vocabulary { cuts_name, is_pastime, is_separator }
import /src/words { Word, key_at }

type Mode =
  | unopened   // Nothing has called for names yet.
  | open       // Words are taken for names.
  | cut(Tail)  // A place or an activity has interrupted the names.

pub type NameList {
  mode: Mode,
  names: List<Text> = [],
  name: List<Word> = [],  // The words so far of the name that's being read.
  pub readonly has_nobody_else: Bool = false,
  has_only: Bool = false,  // An "only" or a "just" was about the people.
}

pub fn NameList.new(is_open: Bool) -> NameList {
  NameList { mode: if is_open { :open } else { :unopened } }
}

pub fn NameList.is_open(self) -> Bool { @mode is :open }

pub fn NameList.has_names(self) -> Bool { not @names.is_empty() }

pub fn NameList.is_inside_name(self) -> Bool { not @name.is_empty() }

pub fn NameList.is_name_unfinished(self) -> Bool { names.is_unfinished(@name) }

// Returns whether this word could begin a name, though the list was cut off before it.
pub fn NameList.may_resume(self, key: Str) -> Bool {
  @mode is :cut(tail) and tail.may_resume_list(key)
}

fn NameList.end_name(edit self) {
  if @name.is_empty() { return }
  @names.push(names.written(@name))
  @name.clear()
}

fn NameList.check_tail(self, words: [Word], end: Int) {
  if @mode is :cut(tail) { tail.check(words, end, @has_names()) }
}

// Takes the words after this one, such as "with", for names.
pub fn NameList.open(edit self, words: [Word], at: Int) {
  @check_tail(words, at)
  @mode = :open
}

// Takes this word for part of the list, or returns false if it belongs to the setting.
pub fn NameList.read(edit self, words: [Word], at: Int, shows_setting: Bool) -> Bool {
  word = words[at]
  is_description = is_pastime(word.key) and @is_name_unfinished()  // as in "the dancing master"
  if @is_open() and cuts_name(word.key) and not is_description {
    @end_name()
    @mode = :cut(Tail.new(words, at))
  }

  if edit @mode is :cut(tail) { tail.add(word.key, shows_setting) }
  if not @is_open() { return false }

  if is_separator(word.key) {
    @end_name()
  } else {
    if key_at(words, at - 1) is "only" | "just" { @note_only() }
    @name.push(word)
  }

  true
}

// Ends the name or the place that was being read, since a harbor, a time or an idiom has come.
pub fn NameList.interrupt(edit self) {
  @end_name()
  if edit @mode is :cut(tail) { tail.end_place() }
}

pub fn NameList.note_nobody_else(edit self) {
  @has_nobody_else = true
  if edit @mode is :cut(tail) { tail.note_nobody_else() }
}

pub fn NameList.note_only(edit self) { @has_only = true }

// Returns who was named, once all the words have been read.
pub fn NameList.finish(take self, words: [Word]) -> Company {
  @end_name()
  @check_tail(words, words.size)
  is_everyone = @has_nobody_else or @has_only and @has_names()
  Company { names: take @names, is_everyone }
}
