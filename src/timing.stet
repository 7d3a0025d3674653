// When a stay was, as far as he has been told, and how an answer changes that.
import ./phrase { Phrase }
import ./puzzle { Puzzle }
import ./times { Minute, Span }

// He asks for an end that he doesn't have. Until he gets it, that end of `span` is only as far as
// the answers have reached.
pub data Timing { span: Span, has_start: Bool, has_end: Bool }

// A stay starts at the minute that he asks about, unless you say otherwise.
pub fn Timing.starting_at(minute: Minute) -> Timing {
  Timing { span: Span.at(minute), has_start: true, has_end: false }
}

pub fn Timing.came(self) -> Minute? {
  if @has_start { @span.from } else { none }
}

pub fn Timing.left(self) -> Minute? {
  if @has_end { @span.until } else { none }
}

// A stay that would end before this start.
pub data EndsTooSoon { from: Minute }

fn span_between(from: Minute, until: Minute) -> Span {
  if until < from { fail EndsTooSoon { from } }
  Span { from, until }
}

// Which time he has just asked for.
pub type Asked = start | end | neither

// The ends that one answer gives. `moment` is a time within the stay that stands for neither.
data Ends { from: Minute? = none, until: Minute? = none, moment: Minute? = none }

// Decides what a time with no "from" or "until" means. It starts a stay whose end or length comes
// with it, and otherwise answers what he asked. He objects if its words say that it's the other
// end.
fn ends_in(said: Phrase, asked: Asked) -> Ends {
  if said.at is none or said.from is not none or said.until is not none {
    Ends { from: said.from else said.at, until: said.until }
  } else if asked is :start or said.duration is not none {
    if said.speaks_of_leaving() { fail Puzzle.left_for_came }
    Ends { from: said.at }
  } else if asked is :end {
    if said.speaks_of_coming() { fail Puzzle.came_for_left }
    Ends { until: said.at }
  } else {
    Ends { moment: said.at }
  }
}

// A length and one end settle the other. He goes by an earlier answer's end only if this has none.
fn with_length(before: Timing?, given: Ends, minutes: Int) -> Timing {
  came = if given.until is none { given.from else before?.came() } else { given.from }
  from = if came is some(start) {
    start
  } else {
    left = given.until else before?.left() else fail Puzzle.no_start
    Minute.of(left - minutes) else fail Puzzle.outside_night
  }

  until = given.until else Minute.of(from + minutes) else fail Puzzle.outside_night
  span = span_between(from, until)
  if until - from != minutes { fail Puzzle.two_times }
  Timing { span, has_start: true, has_end: true }
}

// The stay starts where it did, unless the answer moves it. He asks for its end again unless this
// answer gives one.
fn with_start_assumed(before: Timing?, given: Ends) -> Timing {
  from = given.from
    else given.moment
    else before?.came()
    else given.until
    else panic("no time was given")
  reached = if given.from is none { from } else { max(from, before?.span.until else from) }
  Timing {
    span: span_between(from, given.until else reached),
    has_start: true,
    has_end: given.until is not none,
  }
}

// He keeps the end that he has until he gets the other.
fn with_nothing_assumed(before: Timing?, given: Ends) -> Timing {
  (came, left) = (given.from else before?.came(), given.until else before?.left())
  from = came else given.moment else left else panic("no time was given")
  Timing {
    span: span_between(from, left else from),
    has_start: came is not none,
    has_end: left is not none,
  }
}

// He drops no time that the answer gave, and changes none.
pub spec fn keeps_times(kept: Span?, said: Phrase) -> Bool {
  (if said.from is some(from) { kept?.from == from })
    and (if said.until is some(until) { kept?.until == until })
    and (if said.at is some(at) { kept is some(span) and span.covers(at) })
    and if said.duration is some(minutes) {
      kept is some(span) and span.until - span.from == minutes
    }
}

// Returns the timing after this answer, or none if the answer has no time in it.
pub fn revised(before: Timing?, said: Phrase, asked: Asked, assumes_start: Bool) -> Timing? {
  claim if succeeds { keeps_times(result?.span, said) }

  given = ends_in(said, asked)
  timing = if said.duration is some(minutes) {
    with_length(before, given, minutes)
  } else if given == Ends {} {
    return none
  } else if assumes_start {
    with_start_assumed(before, given)
  } else {
    with_nothing_assumed(before, given)
  }

  if said.at is some(at) and not timing.span.covers(at) { fail Puzzle.two_times }
  timing
}
