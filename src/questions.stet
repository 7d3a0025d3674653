// What the officer asks, and in what order. The Inspector borrows some of these questions.
import random { Rng }
import ./draft { Blank, Draft, Question }
import ./notebook { Entry }
import ./recall
import ./smuggling { RealNight, middle, time_step }
import ./times { Minute, Span, clock, dawn, dusk }
import ./wording { pick, sentence }

pub type Topic =
  | alibi  // Where were you during the landing?
  | alibi_again
  | early_sighting
  | late_sighting
  | gap  // Where were you at a time that you haven't accounted for?
  | again(recall.Angle)

pub const agenda: List<Topic> = [
  :alibi,
  :early_sighting,
  :gap,
  :late_sighting,
  :again(:harbor_again),
  :gap,
  :again(:company_again),
  :again(:companions_harbor),
  :gap,
  :again(:leading),
  :again(:harbor_again),
  :again(:companions_time),
  :again(:company_again),
  :alibi_again,
]

fn alibi(real: RealNight) -> Question {
  minute = middle(real.landing.span)
  prompt = "Forty wheels of {real.cheese} came ashore at {real.landing.harbor.title}, and you swear you weren't there. So where were you at {clock(minute)}?"
  Question { prompt, draft: Draft.about(minute, [:place, :end, :witness]) }
}

fn alibi_again(real: RealNight) -> Question {
  minute = middle(real.landing.span)
  prompt = "That's all. Oh, one more thing. At {clock(minute)}, as the {real.cheese} came ashore, who was with you? Name everyone."
  Question { prompt, draft: Draft.about(minute, [:company, :place]) }
}

fn about_sighting(seen: Entry, edit rng: Rng) -> Question {
  harbor = seen.fact.harbor() else panic("a sighting has no harbor")
  ask = pick(
    ["Whereabouts did you go?", "What door were you knocking at?", "What place keeps such hours?"],
    edit rng,
  )
  draft = Draft.about(seen.fact.span.from, [:setting, :end, :company])
  Question { prompt: "{sentence(seen)} {ask}", draft: Draft { ..draft, place: :harbor(harbor) } }
}

// Returns the minute that's furthest from any that you've accounted for, if there's one left.
fn least_explained_minute(entries: [Entry]) -> Minute? {
  yours = entries.filter(entry => entry.fact.whereabouts is :ashore(_, _) | :at_sea)
  var furthest: Minute? = none, distance = 0
  for minute in dusk..=dawn by time_step {
    nearest = yours.map(entry => entry.fact.span.gap_to(Span.at(minute))).min() else dawn
    if nearest > distance { (furthest, distance) = (minute, nearest) }
  }

  furthest
}

fn gap(minute: Minute, edit rng: Rng) -> Question {
  time = clock(minute)
  prompt = pick(
    [
      "There's a hole in your night. Where were you at {time}?",
      "The foghorn sounded at {time}. Where were you when you heard it?",
      "Every dog on the coast was barking at {time}. Where were you?",
      "Somebody's oars went past my window at {time}. Where were you?",
      "It came on to drizzle at {time}. Where were you then?",
    ],
    edit rng,
  )
  Question {
    prompt,
    draft: Draft { ..Draft.about(minute, [:place, :end, :company]), allows_sea: true },
  }
}

// `number` is the new question's, from 1, and `entries` is the notebook so far.
pub fn ask_from(
  topic: Topic,
  number: Int,
  real: RealNight,
  entries: [Entry],
  edit rng: Rng,
) -> Question {
  match topic {
    :alibi => alibi(real)
    :early_sighting => about_sighting(real.early_sighting, edit rng)
    :late_sighting => about_sighting(real.late_sighting, edit rng)
    :gap => {
      minute =
        least_explained_minute(entries) else return recall.ask(:leading, number, entries, edit rng)
      gap(minute, edit rng)
    }
    :again(angle) => recall.ask(angle, number, entries, edit rng)
    :alibi_again => alibi_again(real)
  }
}

// Returns the officer's question with this number, or none if he has run out.
pub fn ask(number: Int, real: RealNight, entries: [Entry], edit rng: Rng) -> Question? {
  ask_from(try agenda.get(number - 1), number, real, entries, edit rng)
}

// Returns what he says to get a blank filled that the question itself didn't ask for.
pub fn follow_up(draft: Draft, blank: Blank) -> Text {
  all_along = if draft.span() is some(span) and span.from < span.until {
    " all that while"
  } else {
    ""
  }

  match blank {
    :place => if draft.setting is some(setting) {
      "“{wording.capitalized(setting)}.” In which harbor?"
    } else {
      "In which harbor?"
    }
    :setting => "Whereabouts, exactly?"
    :time => "When was that?"
    :start => "When did you come?"
    :end => "Until when did you stay?"
    :company => "Who was with you{all_along}? Name everyone."
    :witness => "Who can swear to it? Name everyone who was with you{all_along}."
    :agreement => "Yes or no?"
  }
}
