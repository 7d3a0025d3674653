// Plays the longest kind of interview against the Inspector in the built program, PROGRAM: hundreds
// of stays that take no time, each gone back over, a late change of story, and then the ending.
import ./letters { numbered_name }
import ./program { Program }
import /src/cast
import /src/chart { Harbor }
import /src/interview { Interview }
import /src/times { clock }

// Returns answers of which one is safe, once the opening is over.
fn guesses(game: Interview) -> List<Text> {
  :asking(_, draft) = game.stage else panic("the interview is over")
  if draft.hole is some(hole) {
    name = numbered_name('Z', game.number)
    return Harbor.all.map(
      harbor => "{harbor.title} from {clock(hole.from)} for 0 minutes with {name}"
    )
  }

  told = game.book.entries.first_where(
    entry => entry.source is :answer(_)
      and if draft.span() is some(span) {
        entry.fact.span.overlaps(span)
      } else {
        cast.names_in([entry]) == draft.company.names
      }
  ) else panic("he asked about no stay")
  harbor = told.fact.harbor() else panic("a stay has a harbor")
  company = cast.names_in([told]).first() else "nobody"
  time = clock(draft.asked_minute else told.fact.span.from)
  ["yes", "no", "{harbor.title} at {time} with {company}"]
}

// Returns the game after the first guess that gets past its question, and that guess.
fn one_question_on(game: Interview) -> (Interview, Text) {
  for guess in guesses(game) {
    var next = copy game
    next.answer(guess) catch _ { continue }
    if next.number > game.number or next.stage is :cleared { return (next, guess) }
  }

  panic("question {game.number} has no safe answer")
}

// Returns the game after you deny where you were and change your story, if that's possible here.
fn denied(game: Interview) -> Interview? {
  var next = copy game
  next.answer("no") catch _ { return none }
  if next.offer() is not :strike(_) { return none }
  next.change_story()
  next
}

fn main() {
  var program = Program.start(night: 7)
  program.wait_for("send for the Inspector")
  program.press("i")
  program.wait_for("the Inspector wants")
  program.press("\r")

  // The same night and answers give the same interview, so this copy says what he'll ask.
  var game = Interview.new(7, :inspector)
  for answer in [
    "Culver until 1:45 with Tom",
    "the inn until 10:45 with Silas",
    "the chapel until 3:10 alone",
  ] {
    game.answer(answer) catch objection { panic("he objected: {objection.reply}") }
    program.press("{answer}\r")
  }

  while game.stage is :asking(_, _) {
    program.wait_for("Question {game.number},")
    if game.number > 450 and denied(game) is some(changed) {
      program.press("no\r")
      program.wait_for("ctrl+x change my story")
      program.press("\x18")
      program.wait_for("He strikes out your answer")
      game = changed
      continue
    }

    (next, answer) = one_question_on(game)
    program.press("\x1b[200~{answer}\x1b[201~\r")
    game = next
  }

  if game.number < 500 { panic("that took only {game.number} questions") }
  program.wait_for("You beat the Inspector in {game.number} questions.")
  program.wait_for("You changed your story once.")
  program.press(" ")
  program.wait_for("watch again")
  program.press("\x1b[H")
  program.wait_for("(9:01)")
  program.quit()
}
