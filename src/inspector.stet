// What the Inspector asks, and in what order.
import random { Rng }
import ./draft { Draft, Question }
import ./holes { Hole, has_no_hole }
import ./notebook { Entry, can_all_be_true }
import ./questions { Topic }
import ./recall { questions_in_sight }
import ./smuggling { RealNight }
import ./times { clock }

pub const longest_stay = 60

const opening: List<Topic> = [:alibi, :early_sighting, :late_sighting]

// What he has still to ask, apart from the holes, which he finds in the notebook.
pub type Plan {
  to_revisit: List<Int> = [],  // The questions whose stays he hasn't gone back over.
  has_asked_last: Bool = false,
}

pub fn Plan.new() -> Plan { Plan {} }

// Drops this question's stay from those that he has still to go back over.
pub fn Plan.forget(edit self, question: Int) { @to_revisit.retain(other => other != question) }

fn about_hole(hole: Hole) -> Question {
  missing = hole.missing
  prompt = "I have nothing for you from {clock(missing.from)} until {clock(missing.until)}. Where did you put in?"
  Question { prompt, draft: Draft.in_hole(missing) }
}

// He takes a stay that has scrolled away. A changed story may leave none, and then he takes the
// oldest.
fn Plan.take_old_stay(edit self, number: Int, edit rng: Rng) -> Int {
  out_of_sight = @to_revisit.filter(question => question < number - questions_in_sight)
  chosen = rng.choice(out_of_sight) else @to_revisit[0]
  @forget(chosen)
  chosen
}

fn Plan.choose(
  edit self,
  number: Int,
  real: RealNight,
  entries: [Entry],
  edit rng: Rng,
) -> Question? {
  if number <= opening.size {
    @to_revisit.push(number)
    return questions.ask_from(opening[number - 1], number, real, entries, edit rng)
  }

  if holes.widest(entries) is some(hole) {
    @to_revisit.push(number)
    @has_asked_last = false  // Changing your story at his last question can open a hole.
    return about_hole(hole)
  }

  if not @to_revisit.is_empty() {
    question = @take_old_stay(number, edit rng)
    return recall.revisit(question, entries, edit rng)
  }

  if @has_asked_last { return none }
  @has_asked_last = true
  questions.ask_from(:alibi_again, number, real, entries, edit rng)
}

// Returns the question with this number, from 1, or none if he has run out. `entries` is the
// notebook so far.
pub fn Plan.ask(
  edit self,
  number: Int,
  real: RealNight,
  entries: [Entry],
  edit rng: Rng,
) -> Question? {
  claim if result is none and can_all_be_true(entries) { has_no_hole(entries) }
  claim if result is some(question) { question.draft.longest_stay == 60 }

  var question = try @choose(number, real, entries, edit rng)
  question.draft.longest_stay = longest_stay
  question
}
