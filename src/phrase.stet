// Picks the place, the times and the companions out of a short phrase.
import unicode
import ./chart { Harbor }
import ./lengths { Length, duration_at }
import ./phrase/given_place { GivenPlace, bearing_after }
import ./phrase/idioms { idiom_at }
import ./phrase/name_list { NameList }
import ./phrase/names
import ./puzzle { Puzzle }
import ./spoken_time {
  blurs, blurs_after, is_part_of_time, starts_number, time_at, with_part_of_day,
}
import ./times { Minute, dawn, dusk }
import ./vocabulary { ends_name, is_address, is_preposition, is_until, starts_activity }
import ./words { Word, is_capitalized_at, key_at, spells, split }

// `setting` is whatever else was said of the place, such as "the Drowned Rat". `at` is a time that
// came with no word for a start or an end.
pub data Phrase {
  harbor: Harbor? = none,
  is_at_sea: Bool = false,
  setting: Text? = none,
  at: Minute? = none,
  from: Minute? = none,
  until: Minute? = none,
  duration: Int? = none,
  names: List<Text> = [],
  is_everyone: Bool = false,
}

// Returns whether the setting has one of these verbs, and not just a name like "the Left Bank".
fn Phrase.has_verb(self, verbs: [Str]) -> Bool {
  words = split(@setting else "")
  for at in 0..words.size {
    if key_at(words, at - 1) != "the" and verbs.any(verb => spells(words, at, verb)) { return true }
  }

  false
}

pub fn Phrase.speaks_of_coming(self) -> Bool {
  @has_verb(["came", "arrived", "arriving", "landed", "reached", "got"])
}

pub fn Phrase.speaks_of_leaving(self) -> Bool {
  @has_verb([
    "left", "leaving", "departed", "went home", "went away", "went off", "set off", "set out",
    "rowed off", "rowed away",
  ])
}

type Parser {
  words: List<Word>,
  people: NameList,
  shows_setting: Bool,
  position: Int = 0,
  phrase: Phrase = Phrase {},
  length: Length = Length.new(),
  place: GivenPlace = GivenPlace.new(),
  setting: List<Word> = [],
  time_end: Int? = none,       // The position after the last time that "from" or "until" brought.
  says_between: Bool = false,  // A time has come after "between", so "and" can bring its end.
}

fn Parser.key(self, offset: Int = 0) -> Str { key_at(@words, @position + offset) }

// Returns whether the next word would start a new part of the phrase, and not continue one, as
// "Eel" does in "the Pig and Eel".
fn Parser.is_between_parts(self) -> Bool {
  may_be_name =
    @people.is_open() or @people.may_resume(@key()) and not @key().chars.any(unicode.is_digit)
  not may_be_name and (@setting.is_empty() or ends_name(@key(-1)) and @key(-1) != "and")
}

fn set_time(edit slot: Minute?, value: Int) {
  if slot is not none { fail Puzzle.two_times }
  slot = Minute.of(value) else fail Puzzle.outside_night
}

// Returns whether "quarter till two" ends a name here, as in "the old quarter till two". Only the
// preview can settle that, so he objects if it wouldn't show the name.
fn Parser.is_quarter_a_name(self, is_marked: Bool) -> Bool {
  if @people.is_open() {
    if not @people.is_inside_name() and @words[@position].typed == "quarter" { fail Puzzle.inexact }
    return not ends_name(@key())
  }

  if is_marked or @key() == "a" or @is_between_parts() { return false }
  if not @shows_setting { fail Puzzle.inexact }
  true
}

fn Parser.read_time(edit self) -> Bool {
  marker = copy @key()
  is_start = marker is "from" | "since" | "between"
  is_end = is_until(marker)
    or marker is "to" | "-"
    or marker == "and" and @says_between and @phrase.until is none
  is_vague = marker is "before" | "after" | "by" or blurs(@words, @position)
  is_marked = is_start or is_end or is_vague or marker == "at"
  start = if is_marked { @position + 1 } else { @position }

  // After these words, a number is always a time, and so is "dawn", though "Dawn" may not be.
  promises_time = marker == "from" or is_until(marker)
  is_number = starts_number(@words, start)
  is_sure = promises_time and (is_number or not is_capitalized_at(@words, start))
  bare = time_at(@words, start) else {
    if is_sure and is_number and duration_at(@words, start) is none { fail Puzzle.inexact }
    return false
  }

  counts_back = @words[start..bare.end].any(word => is_until(word.key))
  if counts_back and @is_quarter_a_name(is_marked) { return false }

  next = key_at(@words, bare.end)
  stands_alone = (is_marked or @is_between_parts())
    and (ends_name(next) or @people.is_open() and starts_activity(next))
  if bare.may_be_name and not stands_alone {
    if not is_sure { return false }
    if is_part_of_time(@words, bare.end) { fail Puzzle.inexact }
  }

  if is_vague { fail Puzzle.vague }
  reading = with_part_of_day(@words, bare)
  if blurs_after(@words, reading.end) { fail Puzzle.inexact }
  @length.note_time(@words, start, reading.end, is_loose: not is_marked or marker == "-")
  if marker == "between" { @says_between = true }

  edit slot = if is_start { @phrase.from } else if is_end { @phrase.until } else { @phrase.at }
  set_time(edit slot, reading.value)
  if promises_time { @time_end = reading.end }
  @position = reading.end
  true
}

fn Parser.read_length(edit self) -> Bool {
  @position = @length.read(@words, @position) else return false
  true
}

fn Parser.read_idiom(edit self) -> Bool {
  (text, idiom) = idiom_at(@words, @position) else return false

  // As in "the Rowing Club" or "my rowing partner".
  if idiom is :sea and (@key(-1) == "the" or text == "rowing" and @people.is_name_unfinished()) {
    return false
  }

  match idiom {
    :sea => @place.note_sea()
    :all_night => {
      if blurs(@words, @position - 1) or blurs_after(@words, @position + 2) { fail Puzzle.inexact }
      @length.note_time(@words, @position, @position + 2, is_loose: false)
      set_time(edit @phrase.from, dusk)
      set_time(edit @phrase.until, dawn)
    }
    :nobody_else => @people.note_nobody_else()
    // As in "only with Tom" or "with Tom only", but not "with Tom for only an hour".
    :only => if @key(1) == "with" or @people.is_open() and @key(1) is "" | "," {
      @people.note_only()
    }
    :company => @people.open(@words, @position)
    // "Nobody but Tom" says who was there. "Everyone but Tom" says who wasn't.
    :exception => if @people.has_nobody_else {
      @people.open(@words, @position)
    } else {
      fail Puzzle.hedged
    }
    :hedge => fail Puzzle.hedged
    :filler => {}
  }

  @position += text.words().count()
  true
}

// A harbor can be cut to its first three letters or more, where that can't be part of a name.
fn Parser.read_harbor(edit self) -> Bool {
  if @people.is_open() and @key(-1) == "of" { return false }  // as in "the vicar of Culver"
  bearing = bearing_after(@key(-1))
  starts_part = @is_between_parts() or bearing is :coming_or_going and not @people.is_open()
  may_be_short = @key().size >= 3 and starts_part and ends_name(@key(1)) and @key(1) != "and"
  short = Harbor.all.first_where(each => may_be_short and each.name.starts_with(@key()))
  harbor = Harbor.from_name(@key()) else short else return false

  @place.note_harbor(harbor, bearing)
  if is_preposition(@key(-1)) and @setting.last()?.key == @key(-1) { _ = @setting.pop() }
  @position += if @key(1) is "harbor" | "harbour" { 2 } else { 1 }
  true
}

fn Parser.read_plain_word(edit self) {
  word = @words[@position]
  @length.note_word(@words, @position)
  if not @people.read(@words, @position, @shows_setting) {
    if word.key is not ("," | "-") { @setting.push(word) }
  } else if @position == @time_end and @people.is_inside_name() and @people.has_names() {
    // "Waiting" isn't a second person in "Tom until 2 waiting for Silas".
    fail Puzzle.unclear_name
  }

  @position += 1
}

// Returns the setting without the small words that joined it to the rest of the phrase.
fn trimmed(setting: [Word]) -> Text? {
  last = try setting.find_last_where(
    word => not is_preposition(word.key) and word.key is not ("and" | "of")
  )
  first = try setting.find_where(word => word.key is not ("at" | "and"))
  setting[first..=last].map(word => word.typed).join(" ")
}

// Drops each "sir" or "officer" that commas set off from the rest of the answer.
fn without_address(words: [Word]) -> List<Word> {
  var kept = List<Word>()
  for at, word in words {
    is_set_off = words.size > 1 and [at - 1, at + 1].all(side => key_at(words, side) is "" | ",")
    if not (is_address(word.key) and is_set_off) { kept.push(word) }
  }

  kept
}

fn read_phrase(text: Str, expects_names: Bool, shows_setting: Bool) -> Phrase {
  words = without_address(split(text))
  var parser = Parser { words, people: NameList.new(is_open: expects_names), shows_setting }
  while parser.position < parser.words.size {
    if parser.read_time() or parser.read_length() or parser.read_idiom() or parser.read_harbor() {
      parser.people.interrupt()
    } else {
      parser.read_plain_word()
    }
  }

  company = parser.people.finish(parser.words)
  var phrase = take parser.phrase
  (phrase.names, phrase.is_everyone) = (company.names, company.is_everyone)
  phrase.setting = trimmed(parser.setting)
  phrase.duration = parser.length.whole()
  (phrase.harbor, phrase.is_at_sea) = (parser.place.harbor(), parser.place.is_at_sea)
  phrase
}

fn reads_back(name: Str) -> Bool {
  phrase = read_phrase(name, expects_names: true, shows_setting: false) catch _ { return false }
  phrase == Phrase { names: [name] }
}

// If `expects_names`, words are taken for people's names until one says otherwise.
// `shows_setting` is whether the phrase's setting will be in the preview, and not just dropped.
pub fn parse(text: Str, expects_names: Bool, shows_setting: Bool = true) -> Phrase {
  phrase = read_phrase(text, expects_names, shows_setting)
  for name in phrase.names { names.check(name) }

  // The player may have to give a name again, so he takes none that he'd read differently then.
  if not phrase.names.all(name => reads_back(name)) { fail Puzzle.unclear_name }
  phrase
}
