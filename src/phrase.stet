// Picks the place, the times and the companions out of a short phrase.
import unicode
import ./chart { Harbor }
import ./lengths { Length, duration_at }
import ./phrase/idioms { idiom_at }
import ./phrase/names
import ./puzzle { Puzzle }
import ./spoken_time {
  blurs, blurs_after, is_part_of_time, starts_number, time_at, with_part_of_day,
}
import ./times { Minute, dawn, dusk }
import ./vocabulary {
  cuts_name, ends_name, is_address, is_pastime, is_preposition, is_separator, is_until,
  starts_activity,
}
import ./words { Word, is_capitalized_at, key_at, spells, split }

// `setting` is whatever else was said of the place, such as "the Drowned Rat". `at` is a time that
// came with no word for a start or an end.
pub data Phrase {
  harbor: Harbor? = none,
  is_at_sea: Bool = false,
  setting: Text? = none,
  at: Minute? = none,
  from: Minute? = none,
  until: Minute? = none,
  duration: Int? = none,
  names: List<Text> = [],
  is_everyone: Bool = false,
}

// Returns whether the setting has one of these verbs, and not just a name like "the Left Bank".
fn Phrase.has_verb(self, verbs: [Str]) -> Bool {
  words = split(@setting else "")
  for at in 0..words.size {
    if key_at(words, at - 1) != "the" and verbs.any(verb => spells(words, at, verb)) { return true }
  }

  false
}

pub fn Phrase.speaks_of_coming(self) -> Bool {
  @has_verb(["came", "arrived", "arriving", "landed", "reached", "got"])
}

pub fn Phrase.speaks_of_leaving(self) -> Bool {
  @has_verb([
    "left", "leaving", "departed", "went home", "went away", "went off", "set off", "set out",
    "rowed off", "rowed away",
  ])
}

// Words that would be cut off a name, but may hold more of the list, as "in law and Tom" does.
pub data UnclearList { words: Text }

// The words that were cut off a list of names, from `start` until he's given names again.
type Tail {
  start: Int,
  may_hold_names: Bool,
  is_in_place: Bool = false,  // They've reached a place after "at" that the preview will show.
  separator: Text? = none,    // The "and", comma or dash that another name could come after now.
}

// Words go to `name` while `is_naming`, and otherwise to `setting`.
type Parser {
  words: List<Word>,
  is_naming: Bool,
  shows_setting: Bool,
  position: Int = 0,
  phrase: Phrase = Phrase {},
  length: Length = Length.new(),
  harbors: List<Harbor> = [],
  name: List<Word> = [],
  setting: List<Word> = [],
  tail: Tail? = none,
  time_end: Int? = none,  // The position after the last time that "from" or "until" brought.
  says_only: Bool = false,
  says_ashore: Bool = false,  // A harbor was given as a place, and not as part of a crossing.
  says_coming_or_going: Bool = false,
  says_between: Bool = false,  // A time has come after "between", so "and" can bring its end.
}

fn Parser.key(self, offset: Int = 0) -> Str { key_at(@words, @position + offset) }

// Returns whether the next word could begin a name, though the list was cut off before it.
fn Parser.may_resume_list(self) -> Bool {
  tail = @tail else return false
  separator = tail.separator else return false

  // "Tom at Culver, playing cards" is just Tom, but anything after "and" may be someone.
  not tail.is_in_place and (separator == "and" or not cuts_name(@key()))
}

// Returns whether the next word would start a new part of the phrase, and not continue one, as
// "Eel" does in "the Pig and Eel".
fn Parser.is_between_parts(self) -> Bool {
  may_be_name = @is_naming or @may_resume_list() and not @key().chars.any(unicode.is_digit)
  not may_be_name and (@setting.is_empty() or ends_name(@key(-1)) and @key(-1) != "and")
}

fn Parser.end_name(edit self) {
  if @name.is_empty() { return }
  @phrase.names.push(names.written(@name))
  @name.clear()
}

// Sends the words from here on to the setting.
fn Parser.start_tail(edit self) {
  // "Tom and Singing Sam" may be two people.
  is_listed = is_pastime(@key()) and @key(-1) == "and"
  @end_name()
  @is_naming = false
  @tail = Tail {
    start: if is_listed { @position - 1 } else { @position },
    may_hold_names: is_listed,
  }
}

// Takes note of the next word, which is going to the setting.
fn Parser.extend_tail(edit self) {
  (key, may_be_name) = (copy @key(), @may_resume_list())
  edit tail = @tail else return
  if is_separator(key) {
    if tail.separator != "and" { tail.separator = key }
    return
  }

  if may_be_name { tail.may_hold_names = true }
  if key == "at" { tail.is_in_place = @shows_setting }
  tail.separator = none
}

fn Parser.end_tail(edit self) {
  tail = @tail.take() else return
  if not tail.may_hold_names { return }

  // "Drinking and singing with Tom" and "drinking and singing alone" are cut off no name.
  is_about_you =
    @phrase.names.is_empty() and (@key() == "with" or @words.any(word => word.key == "alone"))
  if is_about_you { return }
  typed = @words[tail.start..@position].map(word => word.typed)
  fail UnclearList { words: typed.join(" ").replace(" ,", ",") }
}

fn Parser.start_names(edit self) {
  @end_tail()
  @is_naming = true
}

fn set_time(edit slot: Minute?, value: Int) {
  if slot is not none { fail Puzzle.two_times }
  slot = Minute.of(value) else fail Puzzle.outside_night
}

// Returns whether "quarter till two" ends a name here, as in "the old quarter till two". Only the
// preview can settle that, so he objects if it wouldn't show the name.
fn Parser.is_quarter_a_name(self, is_marked: Bool) -> Bool {
  if @is_naming {
    if @name.is_empty() and @words[@position].typed == "quarter" { fail Puzzle.inexact }
    return not ends_name(@key())
  }

  if is_marked or @key() == "a" or @is_between_parts() { return false }
  if not @shows_setting { fail Puzzle.inexact }
  true
}

fn Parser.read_time(edit self) -> Bool {
  marker = copy @key()
  is_start = marker is "from" | "since" | "between"
  is_end = is_until(marker)
    or marker is "to" | "-"
    or marker == "and" and @says_between and @phrase.until is none
  is_vague = marker is "before" | "after" | "by" or blurs(@words, @position)
  is_marked = is_start or is_end or is_vague or marker == "at"
  start = if is_marked { @position + 1 } else { @position }

  // After these words, a number is always a time, and so is "dawn", though "Dawn" may not be.
  promises_time = marker == "from" or is_until(marker)
  is_number = starts_number(@words, start)
  is_sure = promises_time and (is_number or not is_capitalized_at(@words, start))
  bare = time_at(@words, start) else {
    if is_sure and is_number and duration_at(@words, start) is none { fail Puzzle.inexact }
    return false
  }

  counts_back = @words[start..bare.end].any(word => is_until(word.key))
  if counts_back and @is_quarter_a_name(is_marked) { return false }

  next = key_at(@words, bare.end)
  stands_alone =
    (is_marked or @is_between_parts()) and (ends_name(next) or @is_naming and starts_activity(next))
  if bare.may_be_name and not stands_alone {
    if not is_sure { return false }
    if is_part_of_time(@words, bare.end) { fail Puzzle.inexact }
  }

  if is_vague { fail Puzzle.vague }
  reading = with_part_of_day(@words, bare)
  if blurs_after(@words, reading.end) { fail Puzzle.inexact }
  @length.note_time(@words, start, reading.end, is_loose: not is_marked or marker == "-")
  if marker == "between" { @says_between = true }

  edit slot = if is_start { @phrase.from } else if is_end { @phrase.until } else { @phrase.at }
  set_time(edit slot, reading.value)
  if promises_time { @time_end = reading.end }
  @position = reading.end
  true
}

fn Parser.read_length(edit self) -> Bool {
  @position = @length.read(@words, @position) else return false
  true
}

fn Parser.read_idiom(edit self) -> Bool {
  (text, idiom) = idiom_at(@words, @position) else return false

  // As in "the Rowing Club" or "my rowing partner".
  if idiom is :sea and (@key(-1) == "the" or text == "rowing" and names.is_unfinished(@name)) {
    return false
  }

  match idiom {
    :sea => @phrase.is_at_sea = true
    :all_night => {
      if blurs(@words, @position - 1) or blurs_after(@words, @position + 2) { fail Puzzle.inexact }
      @length.note_time(@words, @position, @position + 2, is_loose: false)
      set_time(edit @phrase.from, dusk)
      set_time(edit @phrase.until, dawn)
    }
    :nobody_else => {
      @phrase.is_everyone = true
      if edit @tail is some(tail) { tail.separator = none }
    }
    // As in "only with Tom" or "with Tom only", but not "with Tom for only an hour".
    :only => if @key(1) == "with" or @is_naming and @key(1) is "" | "," { @says_only = true }
    :company => @start_names()
    // "Nobody but Tom" says who was there. "Everyone but Tom" says who wasn't.
    :exception => if @phrase.is_everyone { @start_names() } else { fail Puzzle.hedged }
    :hedge => fail Puzzle.hedged
    :filler => {}
  }

  @position += text.words().count()
  true
}

// A harbor can be cut to its first three letters or more, where that can't be part of a name.
fn Parser.read_harbor(edit self) -> Bool {
  if @is_naming and @key(-1) == "of" { return false }  // as in "the vicar of Culver"
  is_coming_or_going = @key(-1) is "to" | "for" | "left" | "leaving"
  starts_part = @is_between_parts() or is_coming_or_going and not @is_naming
  may_be_short = @key().size >= 3 and starts_part and ends_name(@key(1)) and @key(1) != "and"
  short = Harbor.all.first_where(each => may_be_short and each.name.starts_with(@key()))
  harbor = Harbor.from_name(@key()) else short else return false
  is_short_of_it = @key(-1) is "near" | "off" | "outside" | "toward" | "towards"
  if is_short_of_it and not @phrase.is_at_sea { fail Puzzle.vague }
  is_on_course = is_coming_or_going or @key(-1) is "from" | "of" | "past" | "between" | "and"
  if not (is_short_of_it or is_on_course) { @says_ashore = true }
  if is_coming_or_going { @says_coming_or_going = true }

  if is_preposition(@key(-1)) and @setting.last()?.key == @key(-1) { _ = @setting.pop() }
  @harbors.push_unique(harbor)
  @position += if @key(1) is "harbor" | "harbour" { 2 } else { 1 }
  true
}

fn Parser.read_plain_word(edit self) {
  word = @words[@position]
  @length.note_word(@words, @position)

  // as in "the dancing master"
  is_description = is_pastime(word.key) and names.is_unfinished(@name)
  if @is_naming and cuts_name(word.key) and not is_description { @start_tail() }

  if not @is_naming {
    @extend_tail()
    if word.key is not ("," | "-") { @setting.push(word) }
  } else if is_separator(word.key) {
    @end_name()
  } else {
    // "Waiting" isn't a second person in "Tom until 2 waiting for Silas".
    if @position == @time_end and not @phrase.names.is_empty() { fail Puzzle.unclear_name }
    if @key(-1) is "only" | "just" { @says_only = true }
    @name.push(word)
  }

  @position += 1
}

// Returns the setting without the small words that joined it to the rest of the phrase.
fn trimmed(setting: [Word]) -> Text? {
  last = try setting.find_last_where(
    word => not is_preposition(word.key) and word.key is not ("and" | "of")
  )
  first = try setting.find_where(word => word.key is not ("at" | "and"))
  setting[first..=last].map(word => word.typed).join(" ")
}

// Drops each "sir" or "officer" that commas set off from the rest of the answer.
fn without_address(words: [Word]) -> List<Word> {
  var kept = List<Word>()
  for at, word in words {
    is_set_off = words.size > 1 and [at - 1, at + 1].all(side => key_at(words, side) is "" | ",")
    if not (is_address(word.key) and is_set_off) { kept.push(word) }
  }

  kept
}

fn read_phrase(text: Str, expects_names: Bool, shows_setting: Bool) -> Phrase {
  words = without_address(split(text))
  var parser = Parser { words, is_naming: expects_names, shows_setting }
  while parser.position < parser.words.size {
    if parser.read_time() or parser.read_length() or parser.read_idiom() or parser.read_harbor() {
      parser.end_name()
      if edit parser.tail is some(tail) { tail.is_in_place = false }
    } else {
      parser.read_plain_word()
    }
  }

  parser.end_name()
  parser.end_tail()
  var phrase = take parser.phrase
  phrase.setting = trimmed(parser.setting)
  if parser.says_only and not phrase.names.is_empty() { phrase.is_everyone = true }
  phrase.duration = parser.length.whole()

  if phrase.is_at_sea and parser.says_ashore { fail Puzzle.sea_and_harbor }

  // Someone who is "rowing from Culver to Dunlin" is in neither.
  if not phrase.is_at_sea {
    if parser.says_coming_or_going { fail Puzzle.coming_or_going }
    if parser.harbors.size > 1 { fail Puzzle.two_harbors }
    phrase.harbor = parser.harbors.first()
  }

  phrase
}

fn reads_back(name: Str) -> Bool {
  phrase = read_phrase(name, expects_names: true, shows_setting: false) catch _ { return false }
  phrase == Phrase { names: [name] }
}

// If `expects_names`, words are taken for people's names until one says otherwise.
// `shows_setting` is whether the phrase's setting will be in the preview, and not just dropped.
pub fn parse(text: Str, expects_names: Bool, shows_setting: Bool = true) -> Phrase {
  phrase = read_phrase(text, expects_names, shows_setting)
  for name in phrase.names { names.check(name) }

  // The player may have to give a name again, so he takes none that he'd read differently then.
  if not phrase.names.all(name => reads_back(name)) { fail Puzzle.unclear_name }
  phrase
}
