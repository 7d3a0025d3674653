import codec
import sha256
import ./chart { Harbor }
import ./draft { Objection }
import ./facts { Company, Fact }
import ./holes
import ./liar { Liar }
import ./night_seven { officers_first_six }
import ./plodder
import ./questions { agenda }
import ./times { Minute, Span, clock, dawn, dusk }
import ./wording { as_he_says, listed }

fn alibi_harbor(game: Interview) -> Harbor {
  Harbor.all.first_where(harbor => harbor != game.real.landing.harbor)
    else panic("there's one harbor")
}

test "a liar who keeps to one possible story always survives" {
  for seed in 0..300 {
    var game = Interview.new(seed)
    Liar.new(game.real, seed).play(edit game)
    expect game.stage is :cleared and game.number == agenda.size
  }
}

test "telling the truth clashes with the oath" (seed: Int) {
  var game = Interview.new(seed)
  game.answer("{game.real.landing.harbor.title} for 5 minutes with Tom")
  expect game.stage is :accused(clash) and clash.earlier == game.real.oath()
}

test "your mate was seen at the landing, so can't be your witness" (seed: Int) {
  var game = Interview.new(seed)
  mate = cast.names_in(game.real.evidence)[0]
  game.answer("{alibi_harbor(game).title} for 0 minutes with {mate.lower_ascii()}")
  expect game.stage is :accused(clash)
    and clash.earlier.fact.whereabouts == :other_at(mate, game.real.landing.harbor)
}

test "he quotes his evidence before an answer that clashes too" {
  var game = Interview.new(7)
  game.answer("Brackby from 10:45 until 2:20 with Old Tom")
  game.answer("the inn at Culver for 0 minutes, alone")
  expect game.stage is :accused(clash) and clash.earlier == game.real.early_sighting
}

test "an answer can be taken back until it's written down" {
  var game = Interview.new(1)
  game.answer(game.real.landing.harbor.title)
  game.start_over()
  game.answer("{alibi_harbor(game).title} for 5 minutes with Tom")
  expect game.number == 2
}

// Returns an answer that's at odds with the liar's own story, if the blank is one that can trap.
fn slip(liar: Liar, game: Interview) -> Text? {
  :asking(_, draft) = game.stage else return none
  usual = liar.reply(game)
  match try draft.next_blank() {
    :place => if usual == "Culver" { "Dunlin" } else { "Culver" }
    :company => "a stranger"
    :agreement => if usual == "yes" { "no" } else { "yes" }
    else => none
  }
}

test "a slip is caught at once, from every angle" {
  for at, topic in agenda {
    if topic is not (:again(_) | :alibi_again) { continue }
    for seed in 0..20 {
      var game = Interview.new(seed)
      liar = Liar.new(game.real, seed)
      liar.play(edit game, stop_at: at + 1)
      while slip(liar, game) is none { game.answer(liar.reply(game)) }
      game.answer(slip(liar, game) else panic("there was a slip to make"))
      liar.play(edit game)
      expect game.stage is :accused(clash) and clash.later.source == :answer(at + 1)
    }
  }
}

const loose_answers: List<Text> = [
  "Ashwick",
  "Brackby",
  "Culver",
  "Dunlin",
  "Eelmouth",
  "Fulmar",
  "at sea",
  "the inn",
  "Tom",
  "Ann and Tom",
  "alone",
  "yes",
  "no",
  "for 0 minutes",
  "for 7 minutes",
  "for an hour",
  "since 11",
  "until 5",
  "1:03",
  "at sea until 4:59",
  "with my aunt",
  "with Old Tom",
  "your aunt",
  "with Between",
  "with Dawn",
  "Big Ann",
  "Little Ann",
  "with Ten and Cul",
  "Tom by 3 only",
]

// Returns short answers that would get the current question into the notebook, if there are any.
fn safe_answers(game: Interview) -> List<Text>? {
  :asking(_, draft) = game.stage else return none
  minute = draft.span()?.from
  at_that_minute =
    game.book.entries.filter(entry => minute is some(asked) and entry.fact.span.covers(asked))
  company = cast.names_in(at_that_minute.filter(entry => entry.fact.whereabouts is :ashore(_, _)))
  replies: List<Text> = match draft.next_blank() else panic("nothing was asked") {
    :place => Harbor.all.map(harbor => "{harbor.title}") + ["at sea"]
    :setting => ["the inn"]
    :time => game.book.entries.map(entry => clock(entry.fact.span.from))
    :start => [draft.hole?.from, draft.hole?.until].filter_map(edge => edge.map(clock))
    :end => ["for 0 minutes"]
    :witness if draft.hole is not none => [plodder.stranger(game.number)]
    :company | :witness => [listed(company.map(name => as_he_says(name))), "alone", "Zed"]
    :agreement => ["yes", "no"]
  }

  for reply in replies {
    var next = copy game
    next.answer(reply) catch _ { continue }
    if next.number > game.number or next.stage is :cleared { return [reply] }
    if safe_answers(next) is some(rest) { return [reply] + rest }
  }

  none
}

fn loose_answer(_game: Interview, edit rng: Rng) -> Text { wording.pick(loose_answers, edit rng) }

// Returns the interview one question on, if thirty random answers get there without an accusation.
// If `may_change`, it changes the story whenever that's offered and lets it go on.
fn after_random_answers(
  game: Interview,
  random_answer: fn(Interview, edit Rng) -> Text,
  edit rng: Rng,
  may_change: Bool = false,
) -> Interview? {
  var next = copy game
  for _ in 0..30 {
    next.answer(random_answer(next, edit rng)) catch _ {}
    if may_change { try_changing_story(edit next) }
    if next.stage is :accused(_) { next = game }
    if next.number > game.number or next.stage is :cleared { return next }
  }

  none
}

test "however odd the story so far, the next question has a safe answer" {
  set_time_limit(120s)
  for seed in 0..150 {
    var game = Interview.new(seed), rng = random.new(seed)
    while game.stage is :asking(_, _) {
      answers = safe_answers(game) else panic("night {seed} has no way past question {game.number}")
      if after_random_answers(game, loose_answer, edit rng) is some(next) {
        game = next
      } else {
        for answer in answers { game.answer(answer) }
      }
    }

    expect game.stage is :cleared
  }
}

// Returns a loose answer, or a whole stay near the time that he's asking about.
fn odd_answer(game: Interview, edit rng: Rng) -> Text {
  :asking(_, draft) = game.stage else panic("the interview is over")
  near = draft.hole else draft.span() else Span { from: dusk, until: dawn }
  if rng.chance(0.5) { return loose_answer(game, edit rng) }
  from = max(dusk, rng.between(near.from, near.until) - rng.below(2) * rng.below(62))
  known = cast.names_in(game.book.entries)
  names = rng.sample(known + [plodder.stranger(game.number)], rng.below(2))
    + rng.sample([plodder.stranger(game.number)], rng.below(2))
  company = if names.is_empty() { "" } else { " with {listed(names)}" }
  "{Harbor.all[rng.below(6)].title} from {clock(from)} for {rng.below(62)} minutes{company}"
}

// This uses none of the Inspector's own search for holes.
fn most_spare_minutes(entries: [Entry]) -> Int {
  stays = entries
    .filter(entry => entry.fact.whereabouts is :ashore(_, _))
    .map(entry => entry.fact)
    .sorted_by(fact => fact.span.from)
  var latest = copy stays[0], most = 0
  for stay in stays {
    (some(from), some(to)) = (latest.harbor(), stay.harbor()) else panic("a stay has a harbor")
    most = max(most, stay.span.from - latest.span.until - chart.rowing_minutes(from, to))
    if stay.span.until > latest.span.until { latest = stay }
  }

  most
}

test "however odd the story, the Inspector's next question has a safe answer, and he stops with no hole left" {
  set_time_limit(120s)
  for seed in 0..60 {
    var game = Interview.new(seed, :inspector), rng = random.new(seed)
    while game.stage is :asking(_, _) {
      answers = safe_answers(game) else panic("night {seed} has no way past question {game.number}")
      if after_random_answers(game, odd_answer, edit rng) is some(next) {
        game = next
      } else {
        for answer in answers { game.answer(answer) }
      }
    }

    expect game.stage is :cleared and most_spare_minutes(game.book.entries) <= 20
    expect game.book.entries.all(
      entry => entry.source is :oath or entry.fact.span.until - entry.fact.span.from <= 60
    )
  }
}

fn with_ann(harbor: Harbor, minute: Minute) -> Entry {
  fact = Fact { span: Span.at(minute), whereabouts: :ashore(harbor, Company { names: ["Ann"] }) }
  Entry { source: :answer(4), fact }
}

test "a hole can be filled even if the oath forbids staying on where you were" {
  var forbidden = 0
  for seed in 0..1000 {
    var game = Interview.new(seed, :inspector)
    plodder.play(edit game, stop_at: 4)
    landing = game.real.landing
    var book = copy game.book
    if book.write(with_ann(landing.harbor, landing.span.from - 1)) is not none { continue }
    hole = holes.find(book.entries).first_where(each => each.missing.from == landing.span.from)
      else continue
    forbidden += 1
    expect book.write(with_ann(landing.harbor, hole.missing.from)) is not none
    expect book.write(with_ann(alibi_harbor(game), hole.missing.until)) is none
  }

  expect forbidden > 5
}

test "the Inspector runs out of questions even if every stay takes no time" {
  set_time_limit(120s)
  var game = Interview.new(7, :inspector)
  plodder.play(edit game)
  expect game.stage is :cleared and most_spare_minutes(game.book.entries) == 20
  expect game.number == 477
}

test "he doesn't go back to one stay twice running while there are others" {
  for seed in 0..100 {
    var game = Interview.new(seed)
    Liar.new(game.real, seed).play(edit game)
    answers = game.book.entries.filter(entry => entry.source is :answer(_))
    for at in 1..agenda.size {
      // A question about a companion has fewer scenes to choose from.
      if not (agenda[at] is :again(angle) and not angle.needs_companion) { continue }
      (last, this) = (answers[at - 1].fact.span, answers[at].fact.span)
      expect not answers[..at].any(
        told => told.fact.span.overlaps(last) and told.fact.span.overlaps(this)
      )
    }
  }
}

test "the notebook holds his evidence, the oath, and one statement for each question" (seed: Int) {
  var game = Interview.new(seed)
  Liar.new(game.real, seed).play(edit game)
  opening = game.real.evidence + [game.real.oath()]
  expect game.book.entries[..opening.size] == opening
  expect game.book.entries[opening.size..].map(entry => entry.source)
    == List.filled_by(14, at => notebook.Source.answer(at + 1))
}

// If a question named another time, an honest answer to it could be written down as a clash.
test "a question names the time, the person and the harbor that its answer will be about" {
  for seed in 0..100 {
    var game = Interview.new(seed)
    liar = Liar.new(game.real, seed)
    while copy game.stage is :asking(question, _) {
      draft = question.draft
      var parts = draft.company.names.map(name => as_he_says(name))
      if draft.subject is some(name) { parts.push(as_he_says(name)) }
      if draft.span() is some(span) { parts.push(" {clock(span.from)}") }
      if draft.place is some(:harbor(harbor)) { parts.push(harbor.title) }
      expect not parts.is_empty() and parts.all(part => question.prompt.contains(part))
      expect game.transcript.last()?.text == question.prompt
      liar.play(edit game, stop_at: game.number + 1)
    }
  }
}

test "an answer about a companion is written down about them, and not about you" (seed: Int) {
  var game = Interview.new(seed)
  liar = Liar.new(game.real, seed)
  number = 1 + (agenda.find(:again(:companions_harbor)) else panic("he never asks that"))
  liar.play(edit game, stop_at: number)
  prompt = copy game.transcript[game.transcript.size - 1].text
  liar.play(edit game, stop_at: number + 1)
  expect game.book.entries.last()?.fact.whereabouts is some(:other_at(name, _))
    and prompt.contains(as_he_says(name))
}

test "the sexton can't be with you while he's seeing your mate in another harbor" {
  var game = Interview.new(0)
  expect wording.sentence(game.real.evidence[2]) == "The sexton saw Hetty at Ashwick at 2:05am."
  game.answer("Culver for 0 minutes with the sexton")
  expect game.stage is :accused(clash)
    and wording.sentence(clash.earlier) == "The sexton was at Ashwick at 2:05am."
    and wording.explanation(clash) == "That puts the sexton at both Ashwick and Culver at 2:05am."
}

test "denying that you were at the landing isn't a confession" {
  var game = Interview.new(0)
  expect game.answer(
    each("I wasnt at Ashwick", "anywhere but Ashwick") + " until 2:10 with Tom"
  ) fails Objection { .. }
}

test "a short stay isn't a denial of the mate that you were seen with" {
  var game = Interview.new(0)
  game.answer("Culver for 0 minutes with Tom")
  game.answer(each("the inn for just 1 minute", "enjoying myself for 1 minute") + " with Ann")
  expect game.number == 3
}

// If this fails, a question, a remark, the reading of an answer or the order of random draws has
// changed, either in the game or in the players that this test uses. To see what, `trace(said)`
// here and at the last commit that passed, and compare them. Mend the code unless every difference
// was asked for. Only then put in the new digest, and say why in the commit.
test "the officer's interviews stay word for word as they were" {
  var said = ""
  for seed in 0..40 {
    var game = Interview.new(seed), rng = random.new(seed)
    while game.stage is :asking(_, _)
        and after_random_answers(game, loose_answer, edit rng) is some(next) {
      game = next
    }

    var kept_to = Interview.new(seed)
    Liar.new(kept_to.real, seed).play(edit kept_to)
    for each_game in [game, kept_to] {
      for line in each_game.transcript { said.add("{line.text}\n") }
      for entry in each_game.book.entries { said.add("{wording.sentence(entry)}\n") }
    }
  }

  expect codec.hex(sha256.sha256(said))
    == "a051e633235f4c8b0ef12124e366e37c380fa22562f553f25f872e4723f68a5c"
}

test "a changed story loses the quoted answer, gains the new one, and goes on" {
  var game = Interview.new(7)
  for answer in officers_first_six()[..2] { game.answer(answer) }
  game.answer("Culver from 11:10 until 1 with only Ann")
  :accused(clash) = copy game.stage else panic("there was time to row")
  expect game.offer() == :strike(2) and clash.earlier.source == :answer(2)
  kept = game.book.entries.filter(entry => entry != clash.earlier)
  said = game.transcript.size
  game.change_story()
  expect game.book.entries == kept + [clash.later] and game.number == 4 and game.struck == 2
  expect game.transcript[said].text == "He strikes out your answer to question 2."
  expect game.transcript[said + 1].text.contains("saw you at Dunlin")

  game.answer("the chapel until 3:10 alone")
  plodder.play(edit game)
  expect game.stage is :cleared and game.number == 14
  expect not game.transcript[said..].any(line => line.text.contains("the inn"))
}

// Returns the interview one question on, by odd answers if they get there and else by safe ones.
// From question `change_at`, it changes the story whenever that's offered and lets it go on.
fn one_question_on(game: Interview, change_at: Int, edit rng: Rng) -> Interview {
  may_change = game.number >= change_at
  if after_random_answers(game, odd_answer, edit rng, may_change) is some(next) { return next }

  // A changed story can close both ends of a hole, which are all that `safe_answers` tries.
  answers: List<Text> = if game.stage is :asking(_, draft) and draft.hole is not none {
    [plodder.reply(game)]
  } else {
    safe_answers(game) else panic("there's no way past question {game.number}")
  }

  var next = copy game
  for answer in answers { next.answer(answer) }
  next
}

// Asks to change the story, and checks that the notebook loses just what it may.
fn try_changing_story(edit game: Interview) {
  before = copy game
  game.change_story()
  if before.offer() is not :strike(_) {
    expect game.stage == before.stage and game.book.entries == before.book.entries
    return
  }

  lost = before.book.entries.filter(entry => not game.book.entries.has(entry))
  expect before.struck is none and before.stage is :accused(clash) and lost == [clash.earlier]
  expect lost[0].source is :answer(question) and question > 1
}

// Checks that a question speaks only of people and places that are in the notebook.
fn expect_nothing_struck(question: Question, entries: [Entry]) {
  (draft, known) = (question.draft, cast.names_in(entries))
  expect draft.company.names.all(name => known.has(name))
  if draft.subject is some(name) { expect known.has(name) }
  if draft.setting is not none { expect entries.any(entry => entry.setting == draft.setting) }
}

test "wherever a story is changed, each question has a safe answer, and he lets you go in the end" {
  set_time_limit(120s)
  opponent = each(Opponent.all)
  var changed_at = Set<Int>()
  for seed in 0..80 {
    var game = Interview.new(seed, opponent), rng = random.new(seed)
    change_at = rng.between(1, if opponent is :officer { 14 } else { 30 })
    while copy game.stage is :asking(question, _) {
      expect_nothing_struck(question, game.book.entries)
      next = one_question_on(game, change_at, edit rng)
      if next.struck != game.struck { changed_at.add(game.number) }
      game = next
    }

    expect game.stage is :cleared
    expect if opponent is :officer {
      game.number == 14
    } else {
      most_spare_minutes(game.book.entries) <= 20
    }

    // Each question has its one statement, but for the struck one.
    expect game.book.entries.filter_map(entry => if entry.source is :answer(number) {
      some(number)
    } else {
      none
    }) == List.filled_by(game.number, at => at + 1).filter(number => number != game.struck)
  }

  expect changed_at.size >= 8
}
