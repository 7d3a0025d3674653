// One interview, from the first question to the verdict.
import random { Rng }
import ./cast
import ./draft { Draft, Question }
import ./holes { has_no_hole }
import ./inspector { Plan }
import ./nights { can_both_be_true, is_fair_reason }
import ./notebook {
  Clash, Entry, Notebook, can_all_be_true, is_first_clash, places_witnesses, without,
}
import ./questions
import ./remarks
import ./smuggling { RealNight }
import ./wording { strike_notice }

pub table Opponent | title: Str {
  officer          | "the officer"
  inspector        | "the Inspector"
}

pub fn Opponent.other(self) -> Opponent {
  if self is :officer { :inspector } else { :officer }
}

pub type Stage =
  | asking(Question, Draft)  // The question as he put it, and the statement so far.
  | accused(Clash)
  | cleared

pub type Speaker = officer | player | narrator

// Something that was said during the question with this number.
pub data Line { question: Int, speaker: Speaker, text: Text }

const alibi_question = 1

// `number` is the current question's, from 1.
pub type Interview {
  pub readonly opponent: Opponent,
  pub readonly real: RealNight,
  pub readonly book: Notebook,
  pub readonly stage: Stage,
  pub readonly number: Int,
  pub readonly transcript: List<Line>,
  pub readonly struck: Int? = none,  // The question whose answer he has struck out.
  changed_at: Int? = none,           // The question at which he struck it out.
  plan: Plan,                        // Only the Inspector uses this.
  rng: Rng,
}
  // Nobody is accused over a story that could be true, or over something that isn't in the book.
  claim if @stage is :accused(clash) {
    @book.entries.has(clash.earlier) and not can_both_be_true(clash.earlier.fact, clash.later.fact)
  }
  claim if @stage is :accused(clash) { is_first_clash(clash, @book.entries) }
  claim if @stage is :accused(clash) {
    is_fair_reason(clash.reason, clash.earlier.fact, clash.later.fact)
  }
  // The Inspector lets nobody go whose night has a hole.
  claim if @opponent is :inspector and @stage is :cleared { has_no_hole(@book.entries) }
  // His limit on a stay holds at every question, even after you start an answer over.
  claim if @opponent is :inspector and @stage is :asking(asked, current) {
    asked.draft.longest_stay == 60 and current.longest_stay == 60
  }
  // A struck answer isn't in the notebook, and is neither half of an accusation.
  claim if @struck is some(question) {
    question < @number and every entry in @book.entries { entry.source != :answer(question) }
  }
  claim if @stage is :accused(clash) { clash.later.source == :answer(@number) }
  // No question's number is used again, so a struck answer can't come back.
  claim @stage is :cleared or every entry in @book.entries {
    if entry.source is :answer(question) { question < @number }
  }
  claim every method { strikes_one_answer_at_most(old self, self) }

// The notebook loses nothing but the one answer that's struck, and that's never the alibi.
spec fn strikes_one_answer_at_most(was: Interview, now: Interview) -> Bool {
  (was.struck is none or now.struck == was.struck) and every entry in was.book.entries {
    now.book.entries.has(entry)
      or was.struck is none
        and entry.source is :answer(question)
        and question != 1
        and now.struck == question
  }
}

fn next_question(
  opponent: Opponent,
  number: Int,
  real: RealNight,
  entries: [Entry],
  edit plan: Plan,
  edit rng: Rng,
) -> Question? {
  match opponent {
    :officer => questions.ask(number, real, entries, edit rng)
    :inspector => plan.ask(number, real, entries, edit rng)
  }
}

// The same seed, opponent and answers always give the same interview.
pub fn Interview.new(seed: Int, opponent: Opponent = :officer) -> Interview {
  claim result.book.entries == result.real.evidence + [result.real.oath()]
  claim places_witnesses(result.book.entries)

  var rng = random.new(seed), plan = Plan.new()
  real = RealNight.new(edit rng)
  book = real.opening_notebook()
  first = next_question(opponent, 1, real, book.entries, edit plan, edit rng)
    else panic("he has nothing to ask")
  transcript: List<Line> = [Line { question: 1, speaker: :officer, text: first.prompt }]
  Interview {
    opponent,
    real,
    book,
    stage: :asking(first, first.draft),
    number: 1,
    transcript,
    plan,
    rng,
  }
}

fn Interview.say(edit self, speaker: Speaker, text: Str) {
  @transcript.push(Line { question: @number, speaker, text })
}

// A statement that fits with all the earlier ones is written down. Any other is quoted back at you.
pub spec fn is_judged(entry: Entry, before: [Entry], after: [Entry], stage: Stage) -> Bool {
  if can_all_be_true(before + [entry]) {
    stage is not :accused(_) and after == before + [entry]
  } else {
    stage is :accused(clash) and clash.later == entry and after == before
  }
}

// Judges a statement, after striking out any answer that it replaces, and moves on if it stands.
// That's one method, since Interview's claims don't hold between those steps.
fn Interview.record(edit self, entry: Entry, replaces: Int? = none) {
  proved require @stage is not :cleared, entry.source == :answer(@number)
  proved require if replaces is some(question) {
    @struck is none and question != alibi_question and question < @number
  }

  claim if replaces is some(question) {
    @struck == question
      and is_judged(entry, without(question, old @book.entries), @book.entries, @stage)
  } else {
    @struck == old @struck and is_judged(entry, old @book.entries, @book.entries, @stage)
  }

  if replaces is some(question) {
    @say(:narrator, strike_notice(question))
    @struck = question
    @changed_at = @number
    @plan.forget(question)
    @book.strike_out(question)
  }

  if @book.write(entry) is some(clash) {
    @stage = :accused(clash)
    return
  }

  if replaces is none {
    remark = remarks.remark(entry, @book.entries[..@book.entries.size - 1], edit @rng)
    @transcript.push(Line { question: @number, speaker: :narrator, text: remark })
  }

  next = next_question(@opponent, @number + 1, @real, @book.entries, edit @plan, edit @rng) else {
    @stage = :cleared
    return
  }

  @number += 1
  @stage = :asking(next, next.draft)
  @say(:officer, next.prompt)
}

// Returns the statement as it would stand after this answer, or fails with his objection.
pub fn Interview.preview(self, text: Str) -> Draft {
  :asking(_, current) = @stage else panic("an answer came after the verdict")
  current.with_answer(text, cast.names_in(@book.entries))
}

pub fn Interview.answer(edit self, text: Str) {
  claim if fails { identical(self, old self) }

  // He objects only if the preview did.
  claim if (old self).preview(text) returns _ { succeeds }

  // He acts on just the statement that the preview showed, and only once it's finished.
  claim if succeeds {
    shown = (old self).preview(text)
    if shown.next_blank() is none and shown.entry(old @number) is some(entry) {
      is_judged(entry, old @book.entries, @book.entries, @stage)
    } else {
      @stage is :asking(_, _) and @book.entries == old @book.entries
    }
  }

  :asking(question, _) = @stage else panic("an answer came after the verdict")
  answered = @preview(text)
  @stage = :asking(question, answered)
  @say(:player, text)
  if answered.next_blank() is some(blank) {
    @say(:officer, questions.follow_up(answered, blank))
  } else {
    @record(answered.entry(@number) else panic("a question didn't ask for a place and a time"))
  }
}

// Takes back the answers to the current question, none of which is in the notebook yet.
pub fn Interview.start_over(edit self) {
  claim @book.entries == old @book.entries and @number == old @number
  claim @stage
    == if old @stage is :asking(asked, _) { :asking(asked, asked.draft) } else { old @stage }

  :asking(question, current) = copy @stage else return
  if current == question.draft { return }
  @stage = :asking(question, question.draft)
  @say(:narrator, "You ask to start that again.")
  @say(:officer, question.prompt)
}

// Whether you may change your story.
pub type Offer =
  | strike(Int)      // He would strike out your answer to this question.
  | too_long_at_sea  // The Inspector could be left with a hole that has no safe answer.
  | nothing

pub fn Interview.offer(self) -> Offer {
  // Any answer but the alibi may be struck, once. Only the Inspector refuses, and only time at sea.
  claim if @struck is none
      and @stage is :accused(clash)
      and clash.earlier.source is :answer(question)
      and question != 1 {
    result == :strike(question)
      or result is :too_long_at_sea
        and @opponent is :inspector
        and clash.later.fact.whereabouts is :at_sea
  } else {
    result is :nothing
  }

  :accused(clash) = @stage else return :nothing
  :answer(question) = clash.earlier.source else return :nothing
  if @struck is not none or question == alibi_question { return :nothing }

  others = @book.entries.filter(entry => entry.source != :answer(question))
  if @opponent is :inspector and holes.could_block_a_hole(clash.later, others) {
    return :too_long_at_sea
  }

  :strike(question)
}

// Strikes out the answer that he has quoted, if that's allowed, and judges your new statement
// again. It may still clash with another entry.
pub fn Interview.change_story(edit self) {
  claim if (old self).offer() is :strike(question) and old @stage is :accused(clash) {
    @struck == question
      and is_judged(clash.later, without(question, old @book.entries), @book.entries, @stage)
  } else {
    identical(self, old self)
  }

  (:strike(question), :accused(clash)) = (@offer(), copy @stage) else return
  @record(clash.later, replaces: question)
}

// Returns the question whose answer he struck out, if he then arrested you again over the same
// statement.
pub fn Interview.struck_in_vain(self) -> Int? {
  if @stage is :accused(_) and @changed_at == @number { @struck } else { none }
}
