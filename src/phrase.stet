// Picks the place, the times and the companions out of a short phrase.
import unicode
import ./chart { Harbor }
import ./lengths { Length }
import ./phrase/given_place { GivenPlace, bearing_after }
import ./phrase/given_times { GivenTimes }
import ./phrase/idioms { idiom_at }
import ./phrase/marker { Marker }
import ./phrase/name_list { NameList }
import ./phrase/names
import ./puzzle { Puzzle }
import ./spoken_time { Reading, blurs, blurs_after }
import ./times { Minute }
import ./vocabulary { ends_name, is_address, is_preposition, is_until, starts_activity }
import ./words { Word, key_at, spells, split }

// `setting` is whatever else was said of the place, such as "the Drowned Rat". `at` is a time that
// came with no word for a start or an end.
pub data Phrase {
  harbor: Harbor? = none,
  is_at_sea: Bool = false,
  setting: Text? = none,
  at: Minute? = none,
  from: Minute? = none,
  until: Minute? = none,
  duration: Int? = none,
  names: List<Text> = [],
  is_everyone: Bool = false,
}

// Returns whether the setting has one of these verbs, and not just a name like "the Left Bank".
fn Phrase.has_verb(self, verbs: [Str]) -> Bool {
  words = split(@setting else "")
  for at in 0..words.size {
    if key_at(words, at - 1) != "the" and verbs.any(verb => spells(words, at, verb)) { return true }
  }

  false
}

pub fn Phrase.speaks_of_coming(self) -> Bool {
  @has_verb(["came", "arrived", "arriving", "landed", "reached", "got"])
}

pub fn Phrase.speaks_of_leaving(self) -> Bool {
  @has_verb([
    "left", "leaving", "departed", "went home", "went away", "went off", "set off", "set out",
    "rowed off", "rowed away",
  ])
}

// The parser decides which part of the phrase each word belongs to. Each part keeps what it's
// given, and judges that by its own rules.
type Parser {
  words: List<Word>,
  shows_setting: Bool,
  position: Int = 0,
  people: NameList,
  place: GivenPlace = GivenPlace.new(),
  times: GivenTimes = GivenTimes.new(),
  length: Length = Length.new(),
  setting: List<Word> = [],  // The words that no other part took.
}

fn Parser.key(self, offset: Int = 0) -> Str { key_at(@words, @position + offset) }

// Returns whether the next word would start a new part of the phrase, and not continue one, as
// "Eel" does in "the Pig and Eel".
fn Parser.is_between_parts(self) -> Bool {
  may_be_name =
    @people.is_open() or @people.may_resume(@key()) and not @key().chars.any(unicode.is_digit)
  not may_be_name and (@setting.is_empty() or ends_name(@key(-1)) and @key(-1) != "and")
}

// Returns whether a time such as "quarter till two" is the end of a name, as in "the old quarter
// till two". Only the preview can settle that, so he objects if it wouldn't show the name.
fn Parser.is_quarter_a_name(self, marker: Marker, start: Int, time: Reading) -> Bool {
  if not @words[start..time.end].any(word => is_until(word.key)) { return false }
  if @people.is_open() {
    if not @people.is_inside_name() and @words[@position].typed == "quarter" { fail Puzzle.inexact }
    return not ends_name(@key())
  }

  if marker is not :absent or @key() == "a" or @is_between_parts() { return false }
  if not @shows_setting { fail Puzzle.inexact }
  true
}

// Returns whether a time of one word is part of a name, as in "Three Tuns" or "pier 3".
fn Parser.is_lone_word_a_name(self, marker: Marker, start: Int, time: Reading) -> Bool {
  if not time.may_be_name or marker.rules_out_name(@words, start) { return false }
  next = key_at(@words, time.end)
  stands_alone = (marker is not :absent or @is_between_parts())
    and (ends_name(next) or @people.is_open() and starts_activity(next))
  not stands_alone
}

fn Parser.read_time(edit self) -> Bool {
  marker = Marker.of(@words, @position, @times.awaits_and())
  start = if marker is :absent { @position } else { @position + 1 }
  bare = marker.time(@words, start) else return false
  if @is_quarter_a_name(marker, start, bare) or @is_lone_word_a_name(marker, start, bare) {
    return false
  }

  time = marker.exact(@words, bare)
  @length.note_time(@words, start, time.end, marker.is_loose)
  @times.add(marker, time)
  @position = time.end
  true
}

fn Parser.read_length(edit self) -> Bool {
  @position = @length.read(@words, @position) else return false
  true
}

fn Parser.read_all_night(edit self, end: Int) {
  if blurs(@words, @position - 1) or blurs_after(@words, end) { fail Puzzle.inexact }
  @length.note_time(@words, @position, end, is_loose: false)
  @times.add_whole_night()
}

fn Parser.read_idiom(edit self) -> Bool {
  (text, idiom) = idiom_at(@words, @position) else return false

  // As in "the Rowing Club" or "my rowing partner".
  if idiom is :sea and (@key(-1) == "the" or text == "rowing" and @people.is_name_unfinished()) {
    return false
  }

  end = @position + text.words().count()
  match idiom {
    :sea => @place.note_sea()
    :all_night => @read_all_night(end)
    :nobody_else => @people.note_nobody_else()
    // As in "only with Tom" or "with Tom only", but not "with Tom for only an hour".
    :only => if @key(1) == "with" or @people.is_open() and @key(1) is "" | "," {
      @people.note_only()
    }
    :company => @people.open(@words, @position)
    // "Nobody but Tom" says who was there. "Everyone but Tom" says who wasn't.
    :exception => if @people.has_nobody_else {
      @people.open(@words, @position)
    } else {
      fail Puzzle.hedged
    }
    :hedge => fail Puzzle.hedged
    :filler => {}
  }

  @position = end
  true
}

// A harbor can be cut to its first three letters or more, where that can't be part of a name.
fn Parser.read_harbor(edit self) -> Bool {
  if @people.is_open() and @key(-1) == "of" { return false }  // as in "the vicar of Culver"
  bearing = bearing_after(@key(-1))
  starts_part = @is_between_parts() or bearing is :coming_or_going and not @people.is_open()
  may_be_short = @key().size >= 3 and starts_part and ends_name(@key(1)) and @key(1) != "and"
  short = Harbor.all.first_where(each => may_be_short and each.name.starts_with(@key()))
  harbor = Harbor.from_name(@key()) else short else return false

  @place.note_harbor(harbor, bearing)
  if is_preposition(@key(-1)) and @setting.last()?.key == @key(-1) { _ = @setting.pop() }
  @position += if @key(1) is "harbor" | "harbour" { 2 } else { 1 }
  true
}

fn Parser.read_plain_word(edit self) {
  word = @words[@position]
  @length.note_word(@words, @position)
  if @people.read(@words, @position, @shows_setting) {
    // "Waiting" isn't a second person in "Tom until 2 waiting for Silas".
    is_further_name = @people.is_inside_name() and @people.has_names()
    if is_further_name and @times.promised_one_ends_at(@position) { fail Puzzle.unclear_name }
  } else if word.key is not ("," | "-") {
    @setting.push(word)
  }

  @position += 1
}

// Returns the setting without the small words that joined it to the rest of the phrase.
fn trimmed(setting: [Word]) -> Text? {
  last = try setting.find_last_where(
    word => not is_preposition(word.key) and word.key is not ("and" | "of")
  )
  first = try setting.find_where(word => word.key is not ("at" | "and"))
  setting[first..=last].map(word => word.typed).join(" ")
}

// Drops each "sir" or "officer" that commas set off from the rest of the answer.
fn without_address(words: [Word]) -> List<Word> {
  var kept = List<Word>()
  for at, word in words {
    is_set_off = words.size > 1 and [at - 1, at + 1].all(side => key_at(words, side) is "" | ",")
    if not (is_address(word.key) and is_set_off) { kept.push(word) }
  }

  kept
}

fn read_phrase(text: Str, expects_names: Bool, shows_setting: Bool) -> Phrase {
  words = without_address(split(text))
  var parser = Parser { words, people: NameList.new(is_open: expects_names), shows_setting }
  while parser.position < parser.words.size {
    if parser.read_time() or parser.read_length() or parser.read_idiom() or parser.read_harbor() {
      parser.people.interrupt()
    } else {
      parser.read_plain_word()
    }
  }

  // If more than one of these three would object, he gives the first objection.
  company = parser.people.finish(parser.words)
  duration = parser.length.whole()
  harbor = parser.place.harbor()
  Phrase {
    harbor,
    is_at_sea: parser.place.is_at_sea,
    setting: trimmed(parser.setting),
    at: parser.times.at,
    from: parser.times.from,
    until: parser.times.until,
    duration,
    names: company.names,
    is_everyone: company.is_everyone,
  }
}

fn reads_back(name: Str) -> Bool {
  phrase = read_phrase(name, expects_names: true, shows_setting: false) catch _ { return false }
  phrase == Phrase { names: [name] }
}

// If `expects_names`, words are taken for people's names until one says otherwise.
// `shows_setting` is whether the phrase's setting will be in the preview, and not just dropped.
pub fn parse(text: Str, expects_names: Bool, shows_setting: Bool = true) -> Phrase {
  phrase = read_phrase(text, expects_names, shows_setting)
  for name in phrase.names { names.check(name) }

  // The player may have to give a name again, so he takes none that he'd read differently then.
  if not phrase.names.all(name => reads_back(name)) { fail Puzzle.unclear_name }
  phrase
}
