// A statement that's still being made. A question leaves blanks in it, and answers fill them.
import ./cast
import ./chart { Harbor }
import ./facts { Company, Fact, Whereabouts }
import ./notebook { Entry }
import ./phrase { Phrase, parse }
import ./phrase/names { NotAName }
import ./phrase/tail { UnclearList }
import ./puzzle { Puzzle }
import ./times { Minute, Span, clock }
import ./yes_or_no { agreement }

// `hint` is what the officer says to an answer that tells him nothing new.
pub table Blank | hint: Str                                   | example: Str {
  place         | "Name a harbor on the chart."               | "a harbor, or a place that you make up"
  setting       | "Name the place. Any place."                | "the Drowned Rat, my aunt's loft…"
  time          | "Give me a time."                           | "11:30, half past one, from 2 until 3…"
  start         | "Give me a time."                           | "11:30, half past one…"
  end           | "Give me a time."                           | "a time, or “for half an hour”"
  company       | "Give me names, or say you were alone."     | "Old Tom and the vicar, alone…"
  witness       | "An alibi needs a witness. Give me a name." | "Old Tom and the vicar…"
  agreement     | "Yes or no."                                | "yes or no"
}

pub type Place = harbor(Harbor) | sea

pub data Draft {
  wants: List<Blank>,  // What he asks for, in order. It must cover a missing place or time.
  subject: Text? = none,  // Who it's about, if not you.
  asked_minute: Minute? = none,  // The span has to cover this.
  hole: Span? = none,  // The span has to lie within this, and the company needs someone new.
  longest_stay: Int? = none,  // In minutes from start to end.
  allows_sea: Bool = false,
  place: Place? = none,
  setting: Text? = none,
  span: Span? = none,
  has_start: Bool = false,  // This is only kept for a hole. Elsewhere he assumes a start.
  has_end: Bool = false,
  company: Company = Company {},
  agrees: Bool? = none,
}

// `prompt` asks for the draft's first blank.
pub data Question { prompt: Text, draft: Draft }

pub fn Draft.about(minute: Minute, wants: [Blank]) -> Draft {
  Draft { wants, asked_minute: minute, span: Span.at(minute) }
}

pub fn Draft.in_hole(missing: Span) -> Draft {
  Draft { wants: [:place, :start, :end, :witness], hole: missing }
}

// An answer that he can't use. It changes nothing, and the player tries again.
pub data Objection { reply: Text }

fn Draft.is_filled(self, blank: Blank) -> Bool {
  // He can't check anything that happened on open water, so he doesn't ask.
  if @place == :sea { return true }
  match blank {
    :place => @place is not none
    :setting => @setting is not none
    :time => @span is not none
    :start => @has_start
    :end => @has_end
    :company => @company.is_everyone or not @company.names.is_empty()
    :witness => not @company.names.is_empty()
    :agreement => @agrees is not none
  }
}

pub fn Draft.next_blank(self) -> Blank? { @wants.first_where(blank => not @is_filled(blank)) }

// These return the ends of a stay in a hole, once you've given them.
pub fn Draft.came(self) -> Minute? {
  if @has_start { @span?.from } else { none }
}

pub fn Draft.left(self) -> Minute? {
  if @has_end { @span?.until } else { none }
}

// Returns what the draft says so far, once it has a place and a time.
pub fn Draft.entry(self, question: Int) -> Entry? {
  whereabouts: Whereabouts = match try @place {
    :sea => :at_sea
    :harbor(harbor) if @agrees == false => :not_at(harbor)
    :harbor(harbor) => if @subject is some(name) {
      :other_at(name, harbor)
    } else {
      :ashore(harbor, @company)
    }
  }

  setting = if whereabouts is :at_sea { none } else { @setting }
  Entry { source: :answer(question), fact: Fact { span: try @span, whereabouts }, setting }
}

fn Draft.take_place(edit self, said: Phrase) {
  if said.is_at_sea {
    if not @allows_sea { fail Objection { reply: "A harbor, please. Not the sea." } }
    @place = :sea
  }

  if said.harbor is some(harbor) { @place = :harbor(harbor) }
}

// He drops no time that the answer gave, and changes none.
spec fn keeps_times(kept: Span?, said: Phrase) -> Bool {
  (if said.from is some(from) { kept?.from == from })
    and (if said.until is some(until) { kept?.until == until })
    and (if said.at is some(at) { kept is some(span) and span.covers(at) })
    and if said.duration is some(minutes) {
      kept is some(span) and span.until - span.from == minutes
    }
}

fn Draft.take_times(edit self, said: Phrase, blank: Blank) {
  claim if succeeds { keeps_times(@span, said) }

  // A bare time says when a stay ended, if that's what he asked, and otherwise when it was.
  is_bare_end = blank is :end and said.from is none and said.until is none and said.duration is none
  start: Minute? = if is_bare_end { none } else { said.from else said.at }
  end = if is_bare_end { said.at } else { said.until }
  if start is none and end is none and said.duration is none { return }

  from = if start is none and end is some(last) and said.duration is some(minutes) {
    Minute.of(last - minutes) else fail Puzzle.outside_night
  } else {
    start else @span?.from else end else fail Objection { reply: "Starting when?" }
  }

  until = if said.duration is some(minutes) and end is none {
    Minute.of(from + minutes) else fail Puzzle.outside_night
  } else {
    end else max(from, if said.from is not none { @span?.until else from } else { from })
  }

  if until < from {
    fail Objection { reply: "That would end before it began, at {clock(from)}." }
  }

  span = Span { from, until }
  if said.duration is some(minutes) and minutes != until - from { fail Puzzle.two_times }
  if said.at is some(at) and not span.covers(at) { fail Puzzle.two_times }
  if @asked_minute is some(asked) and not span.covers(asked) {
    fail Objection { reply: "I'm asking about {clock(asked)}." }
  }

  @span = span
  @has_end = end is not none or said.duration is not none
}

// In a hole he assumes neither end of a stay, and keeps the one that he has until he gets the
// other.
fn Draft.take_times_in_hole(edit self, said: Phrase, blank: Blank) {
  claim if succeeds { keeps_times(@span, said) }

  var times = copy said
  if said.from is none and said.until is none and said.duration is none {
    if said.at is none { return }
    if blank is :start { times.from = said.at }
    if blank is :end { times.until = said.at }
  } else {
    times.from = said.from else said.at
  }

  // A length and one end settle the other.
  if times.duration is none or times.until is none { times.from = times.from else @came() }
  if times.duration is none or times.from is none { times.until = times.until else @left() }

  @span = none
  @take_times(times, blank)
  @has_start = times.from is not none or times.duration is not none
}

fn Draft.take_company(edit self, said: Phrase, is_asked: Bool, known: [Text]) {
  // Someone who was listed twice would make his own short name fit two people.
  heard = Set.of(known + @company.names).keys()
  for name in cast.identify_all(said.names, heard) { @company.names.push_unique(name) }

  // He asks for everyone, so that's what an answer to him lists. Names that come unasked may not
  // be.
  if said.is_everyone or is_asked and not said.names.is_empty() { @company.is_everyone = true }
  if @wants.has(:witness) and @company.is_everyone and @company.names.is_empty() {
    fail Objection { reply: Blank.witness.hint }
  }
}

// A time with no "from" or "until" answers what he asked, or starts a length. He objects if the
// words around it say that it's the other end of the stay.
fn check_bare_time(said: Phrase, blank: Blank) {
  if said.at is none or said.from is not none or said.until is not none { return }
  if blank is :start or said.duration is not none {
    if said.speaks_of_leaving() {
      fail Objection { reply: "That's when you left. When did you come?" }
    }
  } else if blank is :end and said.speaks_of_coming() {
    fail Objection { reply: "That's when you came. Until when did you stay?" }
  }
}

fn Draft.take_answer(edit self, text: Str, blank: Blank, known: [Text]) {
  if blank is :agreement {
    @agrees = agreement(text)
    return
  }

  asks_names = blank is :company | :witness
  takes_setting = @setting is none and blank is :place | :setting
  said = parse(text, expects_names: asks_names, shows_setting: takes_setting)
  @take_place(said)
  check_bare_time(said, blank)
  if @hole is none { @take_times(said, blank) } else { @take_times_in_hole(said, blank) }
  if @subject is none { @take_company(said, asks_names, known) }
  if takes_setting { @setting = said.setting }
}

// Objects to a stay that wouldn't fill the hole. Whether there's time to row is left to the
// notebook.
fn Draft.check_hole(self, known: [Text]) {
  hole = @hole else return
  if @span is some(span) and not hole.contains(span) {
    fail Objection {
      reply: "I'm asking about {clock(hole.from)} until {clock(hole.until)}. Keep within that.",
    }
  }

  if not @company.names.is_empty() and @company.names.all(name => known.has(name)) {
    fail Objection { reply: "Nobody there is new to me. Give me a name that I haven't heard." }
  }
}

fn Draft.check_length(self) {
  (some(longest), some(span)) = (@longest_stay, @span) else return
  length = span.until - span.from
  if length > longest and @place != :sea {
    fail Objection {
      reply: "That's {length} minutes. I'll believe no stay of more than {longest}.",
    }
  }
}

// Returns the draft with this answer in it. `known` has the names that he has heard.
pub fn Draft.with_answer(self, text: Str, known: [Text]) -> Draft {
  // No answer changes what he'll stand for.
  claim if succeeds {
    result.hole == @hole and result.longest_stay == @longest_stay and result.wants == @wants
  }

  claim if succeeds
      and @longest_stay is some(longest)
      and result.span is some(span)
      and result.place != :sea {
    span.until - span.from <= longest
  }

  claim if succeeds and @hole is some(hole) and result.span is some(span) {
    hole.from <= span.from and span.until <= hole.until
  }

  claim if succeeds and @hole is not none and not result.company.names.is_empty() {
    any name in result.company.names { not known.has(name) }
  }

  blank = @next_blank() else panic("a finished draft was given an answer")
  var answered = copy self
  answered.take_answer(text, blank, known) catch e {
    fail match e {
      Objection(objection) => objection
      Puzzle(puzzle) => Objection { reply: puzzle.reply }
      NotAName(stray) => Objection { reply: "‘{stray.words}’ isn't a name. Names, please." }
      UnclearList(cut) => Objection {
        reply: "I can't tell who's who in ‘{cut.words}’. Just their names, please.",
      }
    }
  }

  answered.check_hole(known)
  answered.check_length()
  if answered == self { fail Objection { reply: blank.hint } }
  answered
}
