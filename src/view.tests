// The desk at which tests play the game, and the ways to read its screen. The tests themselves are
// in src/view/, which has a file for each subject.
import ./cast
import ./liar { Liar }
import ./paging { Page }
import ./plodder
import /test/letters { numbered_name }

pub const ctrl_n = "\x0e"
pub const ctrl_q = "\x11"
pub const ctrl_r = "\x12"
pub const ctrl_x = "\x18"
pub const down = "\x1b[B"

// A Session runs the view with no terminal.
pub type Desk { pub app: App, pub session: ui.Session }

pub type Window = (Int, Int)  // Columns and rows.

pub fn Desk.of(take app: App, size: Window = (80, 24)) -> Desk {
  Desk { app, session: ui.Session.new(size) }
}

// Sits down at the briefing. On night 0, the cheese is landed at Ashwick around 2:05am, with Hetty.
pub fn Desk.new(size: Window = (80, 24), night: Int = 0, opponent: Opponent = :officer) -> Desk {
  Desk.of(App.new(night, opponent), size)
}

// Faces him, and gives these answers.
pub fn Desk.after(
  answers: [Text],
  opponent: Opponent = :officer,
  size: Window = (80, 24),
  night: Int = 7,
) -> Desk {
  var desk = Desk.new(size, night, opponent)
  for answer in [""] + answers { _ = desk.press("{answer}\r") }
  desk
}

// Faces the officer or the Inspector on night 7, and gives these answers.
pub fn Desk.with_either(answers: [Text]) -> Desk { Desk.after(answers, each(Opponent.all)) }

pub fn Desk.arrested(size: Window = (80, 24)) -> Desk {
  Desk.after(["Eelmouth until 2 with Tom"], size: size)
}

pub fn Desk.survived(size: Window = (80, 24)) -> Desk {
  var desk = Desk.after([], size: size)
  _ = desk.lie_until(none)
  desk
}

// Returns the text on the screen after these keys are typed.
pub fn Desk.press(edit self, keys: Str) -> Text {
  @session.send_keys(keys)
  @session.render((edit provider) => with ui.View = edit provider { show(edit @app) }).text()
}

pub fn Desk.lie_until(edit self, question: Int?) -> Text {
  liar = Liar.new(@app.game.real, 0)
  while @app.game.stage is :asking(_, _) and @app.game.number != question {
    _ = @press("{liar.reply(@app.game)}\r")
  }

  @press("")
}

// Keeps to the story so far until he lets you go, and skips the replay.
pub fn Desk.keep_to_story(edit self) -> Text {
  while @app.game.stage is :asking(_, _) {
    @app.typed = plodder.reply(@app.game)
    @app.submit(Page { top: 0, end: 0, is_last: true })
  }

  @press(" ")
}

// Returns the preview of an answer, and clears the answer away.
pub fn Desk.preview_of(edit self, answer: Str) -> Text {
  shown = preview_on(@press(answer))
  _ = @press("\x15")
  shown
}

// Gives an answer that has to cost nothing, clears it away, and returns his objection to it.
pub fn Desk.objection_to(edit self, answer: Str) -> Text {
  before = copy @app.game
  shown = preview_on(@press("{answer}\r"))
  expect @app.refused == answer and @app.game.stage == before.stage
  expect @app.game.transcript == before.transcript and @app.game.book.entries == before.book.entries
  _ = @press("\x15")
  shown
}

pub fn Desk.title(edit self) -> Text { @press("").lines()[0] }

// Returns the statement that he last wrote down, or the one that he accused you over.
pub fn Desk.last_statement(self) -> notebook.Entry? {
  if @app.game.stage is :accused(clash) { clash.later } else { @app.game.book.entries.last() }
}

pub fn Desk.last_said(self) -> Text? { @app.game.transcript.last()?.text }

pub fn Desk.last_companions(self) -> List<Text> {
  cast.names_in(@app.game.book.entries.last_items(1))
}

pub fn pasted(text: Str) -> Text { "\x1b[200~{text}\x1b[201~" }

// Returns words that never repeat, so that one part of a preview can't pass for another.
pub fn rambling(words: Size) -> Text {
  List.filled_by(words, at => numbered_name('W', at)).join(" ")
}

// Where a text wraps depends on the window, so tests compare texts without their spaces.
pub fn squeezed(text: Str) -> Text { text.words().list().join("") }

// Returns what's to the left of the chart.
pub fn text_pane(screen: Str, columns: Size) -> Text {
  chars = screen.lines().flat_map(line => copy line.char_list().first_items(text_width(columns)))
  squeezed(chars.map(char => "{char}").join(""))
}

// Returns whether the text is on an 80-column screen, to the left of the chart and any scroll bar.
pub fn says(screen: Str, text: Str) -> Bool {
  text_pane(screen, 80).replace("┃", "").contains(squeezed(text))
}

// Returns what's under the input, which follows the last rule, down to the first line of help.
pub fn preview_on(screen: Str) -> Text {
  lines = screen.lines()
  rule = lines.find_last_where(line => line.starts_with("─")) else return ""
  below = lines[rule + 2..]
  end = below.find_where(line => line.cut(' ').0 is "↓" | "tab" | "down" | "escape")
    else panic("there's no help")
  squeezed(below[..end].join(" "))
}
