// A Session runs the view with no terminal.
import ./liar { Liar }

type Desk { app: App, session: ui.Session }

// Sits down on night 0, whose cheese is landed at Ashwick around 2:05am, with Hetty.
fn Desk.new(size: (Int, Int) = (80, 24)) -> Desk {
  Desk { app: App.new(0), session: ui.Session.new(size) }
}

// Returns the text on the screen after these keys are typed.
fn Desk.press(edit self, keys: Str) -> Text {
  @session.send_keys(keys)
  @session.render((edit provider) => with ui.View = edit provider { show(edit @app) }).text()
}

fn Desk.lie_until(edit self, question: Int?) -> Text {
  liar = Liar.new(@app.game.real, 0)
  while @app.game.stage is :asking(_, _) and @app.game.number != question {
    _ = @press("{liar.reply(@app.game)}\r")
  }

  @press("")
}

test "the briefing comes first, beside the chart and the rowing times" {
  screen = Desk.new().press("")
  expect screen.contains("untaxed Gouda at Ashwick") and screen.contains("His notes won't.")
  expect screen.contains("░ Brackby ░")
  expect screen.contains("Culver        50  25   ·  20  35  50")
}

test "the interview shows his evidence and his question" {
  screen = Desk.new().press("\r")
  expect screen.contains(" 2:05am  Hetty at Ashwick")
    and screen.contains("Sworn: not at Ashwick, 1:35am–2:35am")
  expect screen.contains("Question 1 of 14") and screen.contains("Forty wheels of Gouda")
}

test "what he'll write is shown before Enter, and is what he writes" {
  var desk = Desk.new()
  expect desk.press("\rthe inn").contains("So far: I was at ____ (the inn) at 2:05am…")
  line = "I was at Fulmar (the inn) from 2:05am until 2:10am, with Tom."
  expect desk.press("\rful until 2.10 with tom").contains("He'll write: {line}")
  expect desk.press("\r").contains("Question 2 of 14")
  expect desk.app.game.book.entries.last().map(sentence) == line
}

test "a name that he hasn't heard is pointed out, in case it's a slip of the finger" {
  expect Desk.new().press("\rCulver with hety").contains("New to him: Hety.")
  expect not Desk.new().press("\rCulver with hetty").contains("New to him")
}

test "Ctrl-Q quits an interview, and q is just a letter" {
  var desk = Desk.new()
  expect desk.press("\rq").contains("› q") and not desk.session.has_quit()
  _ = desk.press("\x11")
  expect desk.session.has_quit()
}

test "an answer that he can't use stays to be corrected" {
  var desk = Desk.new()
  screen = desk.press("\rCulver or Dunlin\r")
  expect screen.contains("› Culver or Dunlin") and screen.contains("Tell me what did happen")
  expect desk.app.game.transcript.size == 1
}

test "Escape takes back an unfinished answer" {
  var desk = Desk.new()
  expect desk.press("\rAshwick\r").contains("So far: I was at Ashwick")
  expect desk.press("\x1b").contains("So far: I was at ____")
}

test "old answers scroll away, even in a tall window" {
  var desk = Desk.new((120, 200))
  _ = desk.press("\r")
  expect desk.lie_until(3).contains("the vicar")
  expect not desk.lie_until(4).contains("the vicar")
}

test "an accusation quotes both halves of the clash" {
  var desk = Desk.new((160, 24))
  screen = desk.press("\rCulver for 5 minutes with Hetty\r")
  expect screen.contains("“The sexton saw Hetty at Ashwick at 2:05am.”")
  expect screen.contains("“I was at Culver from 2:05am until 2:10am, with Hetty.”")
  expect screen.contains("That puts Hetty at both Ashwick and Culver at 2:05am.")
  expect desk.press("r").contains("Question 1 of 14") and desk.app.night == 0
}

test "a narrow window swaps the conversation for the chart" {
  var desk = Desk.new((50, 24))
  expect not desk.press("\r").contains("Minutes' row")
  expect desk.press("\t").contains("Minutes' row")
  expect desk.press("\t").contains("His sightings")
}

test "no keys in any window make it panic" (keys: Text, columns: u8, rows: u8) {
  set_time_limit(120s)
  var desk = Desk.new((columns, rows % 60))
  _ = desk.press("\r{keys}\r{keys}\r")
  expect desk.app.game.number >= 1
}

test "a survivor watches both nights play out" {
  var desk = Desk.new()
  _ = desk.press("\r")
  start = desk.lie_until(none)
  expect start.contains("The night you told                       The night you had")
  expect start.contains("muffled the oars") and not start.contains("landed the Gouda")

  for _ in 0..240 {
    desk.session.advance(40ms)
    _ = desk.press("")
  }

  end = desk.press("")
  expect end.contains("1:35–2:35  Ashwick landed the Gouda") and end.contains("the vicar")
  expect end.char_list().count(char => char is '⠁'..='⣿') > 80
  expect desk.session.next_timeout() is none
  expect desk.press(" ") == start and desk.press(" ") == end
  expect desk.press("n").contains("Last night you landed")
}

test "a narrow window stacks the two nights" {
  var desk = Desk.new((50, 60))
  _ = desk.press("\r")
  _ = desk.lie_until(none)
  screen = desk.press(" ")
  expect screen.contains("\nThe night you told") and screen.contains("\nThe night you had")
}
