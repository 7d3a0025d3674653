// What the Inspector asks, and in what order.
import random { Rng }
import ./draft { Draft, Question }
import ./holes { Hole }
import ./notebook { Entry }
import ./questions { Angle }
import ./smuggling { RealNight }
import ./times { clock }

pub const longest_stay = 60

const opening: List<Angle> = [:alibi, :early_sighting, :late_sighting]

// What he has still to ask, apart from the holes, which he finds in the notebook.
pub type Plan { has_asked_last: Bool = false }

pub fn Plan.new() -> Plan { Plan {} }

fn about_hole(hole: Hole) -> Question {
  missing = hole.missing
  prompt = "I have nothing for you from {clock(missing.from)} until {clock(missing.until)}. Where did you put in?"
  Question { prompt, draft: Draft.in_hole(missing) }
}

fn Plan.choose(
  edit self,
  number: Int,
  real: RealNight,
  entries: [Entry],
  edit rng: Rng,
) -> Question? {
  if number <= opening.size {
    return questions.ask_from(opening[number - 1], number, real, entries, edit rng)
  }

  if holes.widest(entries) is some(hole) { return about_hole(hole) }
  if @has_asked_last { return none }
  @has_asked_last = true
  questions.ask_from(:alibi_again, number, real, entries, edit rng)
}

// Returns the question with this number, from 1, or none if he has run out. `entries` is the
// notebook so far.
pub fn Plan.ask(
  edit self,
  number: Int,
  real: RealNight,
  entries: [Entry],
  edit rng: Rng,
) -> Question? {
  var question = try @choose(number, real, entries, edit rng)
  question.draft.longest_stay = longest_stay
  question
}
