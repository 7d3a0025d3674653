// A player for tests, who gives the Inspector as little as he can: stays of no length, each beside
// the last, and otherwise just what he has said before. That makes for the longest interviews.
import ./cast
import ./chart { Harbor }
import ./draft { Draft }
import ./facts { Company, Fact, conflict }
import ./interview { Interview }
import ./notebook { Entry }
import ./times { Minute, Span, clock }
import ./wording { listed }
import /test/letters { numbered_name }

// Returns a name that no other question gets.
pub fn stranger(question: Int) -> Text { numbered_name('Z', question) }

fn stays_at(game: Interview, minute: Int) -> List<Entry> {
  game.book.entries.filter(
    entry => entry.fact.whereabouts is :ashore(_, _) and entry.fact.span.covers(minute)
  )
}

fn harbor_at(game: Interview, minute: Int) -> Harbor? {
  stays_at(game, minute).first()?.fact.harbor()
}

// Stays on for a minute where he was, or comes a minute early to where he went if the notebook
// forbids that, or else gets as near to an end of the hole as he can.
fn stay_in(hole: Span, game: Interview) -> Text {
  for offset in 0..=hole.until - hole.from {
    for minute in [hole.from + offset, hole.until - offset] {
      harbor = Harbor.all.first_where(each => is_open(each, minute, game)) else continue
      return "{harbor.title} from {clock(minute)} for 0 minutes with {stranger(game.number)}"
    }
  }

  panic("question {game.number} has no safe answer")
}

fn is_open(harbor: Harbor, minute: Minute, game: Interview) -> Bool {
  call = Fact { span: Span.at(minute), whereabouts: :ashore(harbor, Company {}) }
  game.book.entries.all(entry => conflict(entry.fact, call) is none)
}

fn time_together(draft: Draft, game: Interview) -> Text {
  together = game.book.entries.first_where(
    entry => cast.names_in([entry]).has(draft.company.names[0])
      and entry.fact.whereabouts is :ashore(_, _)
  )
  clock(together?.fact.span.from else panic("you were never together"))
}

pub fn reply(game: Interview) -> Text {
  :asking(_, draft) = game.stage else panic("the interview is over")
  if draft.hole is some(hole) { return stay_in(hole, game) }
  minute = draft.span()?.from else return time_together(draft, game)
  alibi = Harbor.all.first_where(harbor => harbor != game.real.landing.harbor)
  harbor = harbor_at(game, minute) else alibi else panic("there's one harbor")
  company = cast.names_in(stays_at(game, minute))
  match draft.next_blank() else panic("nothing was asked") {
    :place => harbor.title
    :setting => "the inn"
    :time | :start | :end => "for 0 minutes"
    :company => if company.is_empty() { "alone" } else { listed(company) }
    :witness => stranger(game.number)
    :agreement => if draft.place == :harbor(harbor) { "yes" } else { "no" }
  }
}

// Answers until the verdict, or until the question with this number has been put.
pub fn play(edit game: Interview, stop_at: Int? = none) {
  while game.stage is :asking(_, _) and game.number != stop_at { game.answer(reply(game)) }
}
