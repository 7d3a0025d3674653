import codec
import random
import sha256
import ./draft { Objection }
import ./interview { Interview }
import ./night_seven { five_stays, four_stays, inspectors_first_three, too_soon, too_soon_twice }
import ./plodder
import ./wording { sentence }
import ./chart

fn after_opening(answers: [Text] = []) -> Interview {
  var game = Interview.new(7, :inspector)
  for answer in inspectors_first_three + answers { game.answer(answer) }
  game
}

fn asked(game: Interview) -> Text { game.transcript.last()?.text else "" }

fn hole_prompt(from: Str, until: Str) -> Text {
  "I have nothing for you from {from} until {until}. Where did you put in?"
}

test "a night has the same sightings, oath and first question for both" (seed: Int) {
  (officers, inspectors) = (Interview.new(seed), Interview.new(seed, :inspector))
  expect inspectors.book.entries == officers.book.entries and asked(inspectors) == asked(officers)
}

test "after the alibi and the two sightings, he asks about the widest hole" {
  expect holes.find(Interview.new(7, :inspector).book.entries).size == 3
  game = after_opening()
  expect game.number == 4 and asked(game) == hole_prompt("11:01pm", "1:44am")
  expect holes.find(game.book.entries).map(hole => hole.spare_minutes) == [70, 140, 50, 60]
}

test "he objects to a stay that doesn't fill the hole, and says why" {
  var game = after_opening()
  for (answer, why) in [
    ("at sea", "Not the sea"),
    ("Brackby from 11 until 12 with Ann", "Keep within that"),
    ("Culver from 1 until 1:45 with Ann", "Keep within that"),
    ("Brackby from 11:05 until 12:06 with Ann", "no stay of more than 60"),
    ("Brackby from 11:05 until 12:05 alone", "needs a witness"),
    ("Brackby from 11:05 until 12:05 with Tom", "Nobody there is new"),
    ("Brackby from 11:05 until 12:05 with Silas and the harbor watch", "Nobody there is new"),
  ] {
    game.answer(answer) catch objection { expect objection.reply.contains(why) }
    expect game.stage == after_opening().stage and game.transcript == after_opening().transcript
  }
}

test "he objects to a long alibi, which the officer takes" {
  var game = Interview.new(7, :inspector), officers = Interview.new(7)
  expect game.answer("Culver from 1 until 2:30 with Tom") fails Objection { .. }
  officers.answer("Culver from 1 until 2:30 with Tom")
  expect game.number == 1 and officers.number == 2
}

test "a stay can be given a part at a time, and what it leaves may still be a hole" {
  game = after_opening(["Brackby", "11:05", "12:05", "Ann"])
  expect game.book.entries.last().map(sentence)
    == "I was at Brackby from 11:05pm until 12:05am, with Ann and nobody else."
  expect game.number == 5 and asked(game) == hole_prompt("12:06am", "1:44am")
}

test "of two equal holes he takes the earlier" {
  game = after_opening(["Brackby from 11:10 until 12:10 with Ann"])
  expect holes.find(game.book.entries).count(hole => hole.spare_minutes == 70) == 2
  expect asked(game) == hole_prompt("9:01pm", "10:44pm")
}

test "too little time to row is a clash, for you or for a companion" {
  expect after_opening(["Culver from 11:10 until midnight with Ann"]).stage is :accused(clash)
    and clash.earlier.source == :answer(2)
    and wording.explanation(clash).contains("25 minutes' row between Brackby and Culver")
  expect after_opening(["Culver from 12:30 until 1:30 with Ann and Silas"]).stage is :accused(clash)
    and sentence(clash.earlier).contains("saw Silas at Eelmouth")
  expect after_opening(["Culver from 12:30 until 1:30 with Ann and Tom"]).number == 5
}

test "he asks about holes until none is left" {
  for at, from in ["11:01pm", "12:06am", "9:01pm", "3:11am", "2:01am"] {
    game = after_opening(five_stays[..at])
    expect game.number == 4 + at and asked(game).starts_with("I have nothing for you from {from} ")
  }

  expect holes.find(after_opening(five_stays).book.entries) == []
}

test "21 spare minutes get another question" {
  game = after_opening(five_stays[..4] + ["Dunlin from 2:20 until 2:49 with Eve"])
  expect holes.find(game.book.entries).map(hole => hole.spare_minutes) == [21]
  expect game.number == 9 and asked(game) == hole_prompt("2:50am", "3:09am")
}

// Returns the questions at which you gave a stay that the current one could be about.
fn stays_asked_about(game: Interview, stays: Int) -> List<Int> {
  :asking(question, _) = game.stage else panic("the interview is over")
  game.book.entries.filter_map(entry => {
    (:answer(number), :ashore(_, company)) = (entry.source, entry.fact.whereabouts) else return none
    is_meant = if question.draft.span() is some(span) {
      entry.fact.span.overlaps(span)
    } else {
      company.names.has(question.draft.company.names[0])
    }

    if is_meant and number <= stays { some(number) } else { none }
  })
}

test "he goes back over all eight stays, and lets you go after 17 questions" {
  var game = after_opening(five_stays), revisited = List<Int>()
  for number in 9..=16 {
    revisited.append(stays_asked_about(game, 8))
    plodder.play(edit game, stop_at: number + 1)
  }

  expect revisited.sorted() == [1, 2, 3, 4, 5, 6, 7, 8] and revisited[0] is not (7 | 8)
  expect asked(game).contains("At 1:45am") and asked(game).contains("who was with you?")
  plodder.play(edit game)
  expect game.stage is :cleared and game.number == 17
}

// Fills each hole with a stay of any length, anywhere that's safe, often with an old friend along.
fn with_holes_filled(seed: Int) -> Interview {
  var game = Interview.new(seed, :inspector), rng = random.new(seed)
  plodder.play(edit game, stop_at: 4)
  while copy game.stage is :asking(_, draft) and draft.hole is some(hole) {
    from = rng.between(hole.from, hole.until)
    times = "from {clock(from)} until {clock(rng.between(from, min(from + 60, hole.until)))}"
    friend = if rng.chance(0.5) { " and {plodder.stranger(1)}" } else { "" }
    var next = copy game
    next.answer(
      "{chart.Harbor.all[rng.below(6)].title} {times} with {plodder.stranger(game.number)}{friend}"
    )
    if next.stage is not :accused(_) { game = next }
  }

  game
}

test "on any night he goes back once over each stay, but not one that's still in sight" {
  var first_picks = Set<Int>(), kinds = Set<Text>()
  for seed in 0..60 {
    var game = with_holes_filled(seed), revisited = List<Int>()
    stays = game.number - 1
    for number in stays + 1..=2 * stays {
      [stay] =
        stays_asked_about(game, stays) else panic("night {seed} has an unclear question {number}")
      expect stay < number - 2
      revisited.push(stay)
      if number == stays + 1 and game.stage is :asking(_, draft) {
        kinds.add("{draft.wants} {draft.subject is none}")
        first_picks.add(stay)
      }

      plodder.play(edit game, stop_at: number + 1)
    }

    expect revisited.sorted() == List.filled_by(stays, at => at + 1)
    expect asked(game).starts_with("That's all.")
    plodder.play(edit game)
    expect game.stage is :cleared and game.number == 2 * stays + 1
  }

  expect first_picks.size > 5 and kinds.size == recall.Angle.all.size
}

test "he objects to a stay of more than an hour at every question that takes one" (seed: u8) {
  var game = with_holes_filled(seed)
  while copy game.stage is :asking(_, draft) {
    from = min(draft.span()?.from else 0, times.dawn - 61)
    game.answer("from {clock(from)} for 61 minutes") catch objection {
      expect objection.reply.contains("61 minutes") or draft.next_blank() == :agreement
    }

    expect game.stage is :asking(_, after) and after == draft
    plodder.play(edit game, stop_at: game.number + 1)
  }
}

test "the same night and answers give the same interview, whatever was refused on the way" (
  seed: u8,
) {
  var game = with_holes_filled(seed), again = Interview.new(seed, :inspector)
  plodder.play(edit game)
  for line in game.transcript.filter(line => line.speaker is :player) {
    expect again.answer("perhaps") fails Objection { .. }
    again.answer(line.text)
  }

  expect again.transcript == game.transcript and again.stage is :cleared
}

// If this fails, `trace(said)` here and at the last commit that passed, and compare them. The cause
// may be in a question that he shares with the officer, or in `with_holes_filled` or the plodder.
// Mend it unless every difference was asked for. Only then put in the new digest, and say why in
// the commit.
test "the Inspector's interviews stay word for word as they were" {
  var said = ""
  for seed in 0..20 {
    var game = with_holes_filled(seed)
    plodder.play(edit game)
    for line in game.transcript { said.add("{line.text}\n") }
    for entry in game.book.entries { said.add("{sentence(entry)}\n") }
  }

  expect codec.hex(sha256.sha256(said))
    == "75f969e9de88d1cb4e78cf25b26a1a5d2ba347ba93eb4173cadad0d86194e864"
}

test "he goes back over the stay that changed your story, and not the one that he struck out" {
  var game = after_opening([too_soon]), revisited = List<Int>()
  game.change_story()
  expect game.number == 5 and asked(game) == hole_prompt("12:01am", "1:44am")
  for answer in four_stays { game.answer(answer) }
  for number in 9..=15 {
    expect game.number == number and not asked(game).contains("the inn")
    revisited.append(stays_asked_about(game, 8))
    plodder.play(edit game, stop_at: number + 1)
  }

  expect revisited.sorted() == [1, 3, 4, 5, 6, 7, 8]
  plodder.play(edit game)
  expect game.stage is :cleared and game.number == 16
}

test "a statement that clashes with a second answer too is still grounds for arrest" {
  var game = after_opening(too_soon_twice)
  expect game.offer() == :strike(2)
  game.change_story()
  expect game.stage is :accused(clash) and clash.earlier.source == :answer(4)
  expect game.offer() is :nothing and game.number == 5
}

test "a change at his last question opens a hole, which he fills and goes back over before he ends" {
  var game = after_opening(five_stays)
  plodder.play(edit game, stop_at: 17)
  last_question = asked(game)
  game.answer("Culver from 1:20 until 1:45 with Tom")
  expect game.offer() == :strike(5)
  game.change_story()

  // He has been back over the struck stay, and what you said then of 12:30 still stands.
  expect game.number == 18 and asked(game) == hole_prompt("12:31am", "1:19am")
  game.answer("Culver from 12:35 until 12:40 with Gil")
  game.answer("Culver from 12:50 until 1 with Fay")
  for stay in [18, 19] {
    expect game.number == stay + 2 and stays_asked_about(game, 19) == [stay]
    plodder.play(edit game, stop_at: game.number + 1)
  }

  expect asked(game) == last_question
  plodder.play(edit game)
  expect game.stage is :cleared and game.number == 22
}

// Plays on until he asks where you were during a stay in a hole, in a way that lets you say that
// you were at sea. Returns that stay too.
pub fn asked_where_again(seed: Int) -> (Interview, Entry)? {
  var game = with_holes_filled(seed)
  stays = game.number - 1
  while copy game.stage is :asking(_, draft) {
    if draft.allows_sea and stays_asked_about(game, stays) is [stay] and stay > 3 {
      told = try game.book.entries.first_where(entry => entry.source == :answer(stay))
      return (copy game, copy told)
    }

    plodder.play(edit game, stop_at: game.number + 1)
  }

  none
}

// The plodder closes in on the sea from both sides, so he'd find a hole that can't be filled.
test "he takes time at sea in place of a stay only if every hole can still be filled" {
  set_time_limit(120s)
  var taken = 0, refused = 0
  for seed in 0..40 {
    (asked_again, told) = asked_where_again(seed) else continue
    for times in ["", wording.when(told.fact.span)] {
      var game = copy asked_again
      game.answer("at sea {times}")
      before = copy game
      game.change_story()
      if before.offer() is :too_long_at_sea {
        expect times != "" and told.fact.span.until - told.fact.span.from >= 19
        expect game.stage == before.stage and game.book.entries == before.book.entries
        refused += 1
      } else {
        plodder.play(edit game)
        expect game.stage is :cleared and holes.find(game.book.entries) == []
        expect game.book.entries.any(entry => entry.fact.whereabouts is :at_sea)
        taken += 1
      }
    }
  }

  expect taken > 20 and refused > 3
}
