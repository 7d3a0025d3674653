// A statement that's still being made. A question leaves blanks in it, and answers fill them.
import ./cast
import ./chart { Harbor }
import ./facts { Company, Fact, Whereabouts }
import ./notebook { Entry }
import ./phrase { Phrase, parse }
import ./phrase/names { NotAName }
import ./phrase/tail { UnclearList }
import ./puzzle { Puzzle }
import ./times { Minute, Span, clock }
import ./timing { Asked, EndsTooSoon, Timing, keeps_times }
import ./yes_or_no { agreement }

// `hint` is what the officer says to an answer that tells him nothing new.
pub table Blank | hint: Str                                   | example: Str {
  place         | "Name a harbor on the chart."               | "a harbor, or a place that you make up"
  setting       | "Name the place. Any place."                | "the Drowned Rat, my aunt's loft…"
  time          | "Give me a time."                           | "11:30, half past one, from 2 until 3…"
  start         | "Give me a time."                           | "11:30, half past one…"
  end           | "Give me a time."                           | "a time, or “for half an hour”"
  company       | "Give me names, or say you were alone."     | "Old Tom and the vicar, alone…"
  witness       | "An alibi needs a witness. Give me a name." | "Old Tom and the vicar…"
  agreement     | "Yes or no."                                | "yes or no"
}

pub type Place = harbor(Harbor) | sea

pub data Draft {
  wants: List<Blank>,  // What he asks for, in order. It must cover a missing place or time.
  subject: Text? = none,  // Who it's about, if not you.
  asked_minute: Minute? = none,  // The span has to cover this.
  hole: Span? = none,  // The span has to lie within this, and the company needs someone new.
  longest_stay: Int? = none,  // In minutes from start to end.
  allows_sea: Bool = false,
  place: Place? = none,
  setting: Text? = none,
  timing: Timing? = none,
  company: Company = Company {},
  agrees: Bool? = none,
}

// `prompt` asks for the draft's first blank.
pub data Question { prompt: Text, draft: Draft }

pub fn Draft.about(minute: Minute, wants: [Blank]) -> Draft {
  Draft { wants, asked_minute: minute, timing: Timing.starting_at(minute) }
}

pub fn Draft.in_hole(missing: Span) -> Draft {
  Draft { wants: [:place, :start, :end, :witness], hole: missing }
}

// An answer that he can't use. It changes nothing, and the player tries again.
pub data Objection { reply: Text }

fn Draft.is_filled(self, blank: Blank) -> Bool {
  // He can't check anything that happened on open water, so he doesn't ask.
  if @place == :sea { return true }
  match blank {
    :place => @place is not none
    :setting => @setting is not none
    :time => @timing is not none
    :start => @came() is not none
    :end => @left() is not none
    :company => @company.is_everyone or not @company.names.is_empty()
    :witness => not @company.names.is_empty()
    :agreement => @agrees is not none
  }
}

pub fn Draft.next_blank(self) -> Blank? { @wants.first_where(blank => not @is_filled(blank)) }

pub fn Draft.span(self) -> Span? { @timing?.span }

// These return each end of the stay, once he has it.
pub fn Draft.came(self) -> Minute? { @timing?.came() }

pub fn Draft.left(self) -> Minute? { @timing?.left() }

// Returns what the draft says so far, once it has a place and a time.
pub fn Draft.entry(self, question: Int) -> Entry? {
  whereabouts: Whereabouts = match try @place {
    :sea => :at_sea
    :harbor(harbor) if @agrees == false => :not_at(harbor)
    :harbor(harbor) => if @subject is some(name) {
      :other_at(name, harbor)
    } else {
      :ashore(harbor, @company)
    }
  }

  setting = if whereabouts is :at_sea { none } else { @setting }
  Entry { source: :answer(question), fact: Fact { span: try @span(), whereabouts }, setting }
}

fn Draft.take_place(edit self, said: Phrase) {
  if said.is_at_sea {
    if not @allows_sea { fail Objection { reply: "A harbor, please. Not the sea." } }
    @place = :sea
  }

  if said.harbor is some(harbor) { @place = :harbor(harbor) }
}

fn Draft.take_times(edit self, said: Phrase, blank: Blank) {
  claim if succeeds { keeps_times(@span(), said) }

  asked: Asked = match blank {
    :start => :start
    :end => :end
    else => :neither
  }

  // In a hole he assumes neither end of a stay.
  revised = timing.revised(@timing, said, asked, assumes_start: @hole is none) else return
  if @asked_minute is some(minute) and not revised.span.covers(minute) {
    fail Objection { reply: "I'm asking about {clock(minute)}." }
  }

  @timing = revised
}

fn Draft.take_company(edit self, said: Phrase, is_asked: Bool, known: [Text]) {
  // Someone who was listed twice would make his own short name fit two people.
  heard = Set.of(known + @company.names).keys()
  for name in cast.identify_all(said.names, heard) { @company.names.push_unique(name) }

  // He asks for everyone, so that's what an answer to him lists. Names that come unasked may not
  // be.
  if said.is_everyone or is_asked and not said.names.is_empty() { @company.is_everyone = true }
  if @wants.has(:witness) and @company.is_everyone and @company.names.is_empty() {
    fail Objection { reply: Blank.witness.hint }
  }
}

fn Draft.take_answer(edit self, text: Str, blank: Blank, known: [Text]) {
  if blank is :agreement {
    @agrees = agreement(text)
    return
  }

  asks_names = blank is :company | :witness
  takes_setting = @setting is none and blank is :place | :setting
  said = parse(text, expects_names: asks_names, shows_setting: takes_setting)
  @take_place(said)
  @take_times(said, blank)
  if @subject is none { @take_company(said, asks_names, known) }
  if takes_setting { @setting = said.setting }
}

// Objects to a stay that wouldn't fill the hole. Whether there's time to row is left to the
// notebook.
fn Draft.check_hole(self, known: [Text]) {
  hole = @hole else return
  if @span() is some(span) and not hole.contains(span) {
    fail Objection {
      reply: "I'm asking about {clock(hole.from)} until {clock(hole.until)}. Keep within that.",
    }
  }

  if not @company.names.is_empty() and @company.names.all(name => known.has(name)) {
    fail Objection { reply: "Nobody there is new to me. Give me a name that I haven't heard." }
  }
}

fn Draft.check_length(self) {
  (some(longest), some(span)) = (@longest_stay, @span()) else return
  length = span.until - span.from
  if length > longest and @place != :sea {
    fail Objection {
      reply: "That's {length} minutes. I'll believe no stay of more than {longest}.",
    }
  }
}

// Returns the draft with this answer in it. `known` has the names that he has heard.
pub fn Draft.with_answer(self, text: Str, known: [Text]) -> Draft {
  // No answer changes what he'll stand for.
  claim if succeeds {
    result.hole == @hole and result.longest_stay == @longest_stay and result.wants == @wants
  }

  claim if succeeds
      and @longest_stay is some(longest)
      and result.span() is some(span)
      and result.place != :sea {
    span.until - span.from <= longest
  }

  claim if succeeds and @hole is some(hole) and result.span() is some(span) {
    hole.from <= span.from and span.until <= hole.until
  }

  claim if succeeds and @hole is not none and not result.company.names.is_empty() {
    any name in result.company.names { not known.has(name) }
  }

  blank = @next_blank() else panic("a finished draft was given an answer")
  var answered = copy self
  answered.take_answer(text, blank, known) catch e {
    fail match e {
      Objection(objection) => objection
      Puzzle(puzzle) => Objection { reply: puzzle.reply }
      EndsTooSoon(stay) => Objection {
        reply: "That would end before it began, at {clock(stay.from)}.",
      }
      NotAName(stray) => Objection { reply: "‘{stray.words}’ isn't a name. Names, please." }
      UnclearList(cut) => Objection {
        reply: "I can't tell who's who in ‘{cut.words}’. Just their names, please.",
      }
    }
  }

  answered.check_hole(known)
  answered.check_length()
  if answered == self { fail Objection { reply: blank.hint } }
  answered
}
