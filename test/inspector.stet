// Plays the longest kind of interview against the Inspector in the built program, PROGRAM: hundreds
// of stays that take no time, each gone back over, a late change of story, and then the ending.
import exec
import net
import settings
import tasks
import extra/tui
import /src/cast
import /src/chart { Harbor }
import /src/interview { Interview }
import /src/times { clock }

// Plays the program's output on `screen`, which is a terminal emulator, until that shows `text`.
fn wait_for(terminal: net.Conn, edit screen: tui.Pane, text: Str) {
  while not screen.frame(0).text().contains(text) {
    output = tasks.limit_waits(10s, () => terminal.next()) catch _ { none }
    _ = screen.push(output else panic("it didn't show {text}, but {screen.frame(0).text()}"))
  }
}

// Returns answers of which one is safe, once the opening is over.
fn guesses(game: Interview) -> List<Text> {
  :asking(_, draft) = game.stage else panic("the interview is over")
  if draft.hole is some(hole) {
    name = "Z" + "{game.number}".bytes.map(digit => "{Char(digit - '0' + 'q')}").join("")
    return Harbor.all.map(
      harbor => "{harbor.title} from {clock(hole.from)} for 0 minutes with {name}"
    )
  }

  told = game.book.entries.first_where(
    entry => entry.source is :answer(_)
      and if draft.span is some(span) {
        entry.fact.span.overlaps(span)
      } else {
        cast.names_in([entry]) == draft.company.names
      }
  ) else panic("he asked about no stay")
  harbor = told.fact.harbor() else panic("a stay has a harbor")
  company = cast.names_in([told]).first() else "nobody"
  time = clock(draft.asked_minute else told.fact.span.from)
  ["yes", "no", "{harbor.title} at {time} with {company}"]
}

// Returns the game after the first guess that gets past its question, and that guess.
fn one_question_on(game: Interview) -> (Interview, Text) {
  for guess in guesses(game) {
    var next = copy game
    next.answer(guess) catch _ { continue }
    if next.number > game.number or next.stage is :cleared { return (next, guess) }
  }

  panic("question {game.number} has no safe answer")
}

// Returns the game after you deny where you were and change your story, if that's possible here.
fn denied(game: Interview) -> Interview? {
  var next = copy game
  next.answer("no") catch _ { return none }
  if next.offer() is not :strike(_) { return none }
  next.change_story()
  next
}

fn main() {
  program = settings.program("PROGRAM") else panic("PROGRAM isn't set")
  options = exec.Start {
    input: :terminal,
    output: :terminal,
    rows: 24,
    columns: 80,
    input_permit: exec.any_input(),
  }

  :started(child) = exec.start("{program} 7", options) else panic("it didn't start")
  terminal = Exec.stream(child, :input) else panic("it has no terminal")
  var screen = tui.Pane.new(80, 24, 0)
  wait_for(terminal, edit screen, "send for the Inspector")
  terminal.add("i".bytes)
  wait_for(terminal, edit screen, "the Inspector wants")
  terminal.add("\r".bytes)

  // The same night and answers give the same interview, so this copy says what he'll ask.
  var game = Interview.new(7, :inspector)
  for answer in [
    "Culver until 1:45 with Tom",
    "the inn until 10:45 with Silas",
    "the chapel until 3:10 alone",
  ] {
    game.answer(answer) catch objection { panic("he objected: {objection.reply}") }
    terminal.add("{answer}\r".bytes)
  }

  while game.stage is :asking(_, _) {
    wait_for(terminal, edit screen, "Question {game.number},")
    if game.number > 450 and denied(game) is some(changed) {
      terminal.add("no\r".bytes)
      wait_for(terminal, edit screen, "ctrl+x change my story")
      terminal.add("\x18".bytes)
      wait_for(terminal, edit screen, "He strikes out your answer")
      game = changed
      continue
    }

    (next, answer) = one_question_on(game)
    terminal.add("\x1b[200~{answer}\x1b[201~\r".bytes)
    game = next
  }

  if game.number < 500 { panic("that took only {game.number} questions") }
  wait_for(terminal, edit screen, "You beat the Inspector in {game.number} questions.")
  wait_for(terminal, edit screen, "You changed your story once.")
  terminal.add(" ".bytes)
  wait_for(terminal, edit screen, "watch again")
  terminal.add("\x1b[H".bytes)
  wait_for(terminal, edit screen, "(9:01)")
  terminal.add("\x11".bytes)

  // Read to the end, since it can't end while the terminal's buffer is full.
  while tasks.limit_waits(10s, () => terminal.next()) is not none {}
  if not exec.wait_for_end(child) is :exited(0) { panic("it didn't end cleanly") }
}
