// Typing an answer, its preview, and the keys that work meanwhile.
import /src/view { Desk, ctrl_q, says }
import /src/wording { sentence }

const readme: [u8] = embed "../../README.md"

test "the interview in README.md runs as shown" {
  text = readme.utf8_lossy()
  (_, some(rest)) = text.cut_text("### A short interview") else panic("README.md has no interview")
  shown = rest.cut('#').0.lines().filter_map(line => line.strip_prefix("    "))
  var desk = Desk.after([]), said = ""
  for line in shown {
    if line.strip_prefix("› ") is some(answer) {
      _ = desk.press("{answer}\r")
      said = ""
    } else {
      said.add(line)
      expect says(desk.press(""), said)
    }
  }

  expect desk.app.game.stage is :accused(_)
  in_time: List<Text> = [
    "the Drowned Rat",
    "Culver",
    "2:30",
    "Old Tom",
    "the chapel until 1:20 with my aunt",
  ]
  expect Desk.after(in_time).app.game.number == 3
}

test "what he'll write is shown before Enter, and is what he writes" {
  var desk = Desk.new()
  expect desk.press("\rthe inn").contains("So far: I was at ____ (the inn) at 2:05am…")
  line = "I was at Fulmar (the inn) from 2:05am until 2:10am, with Tom."
  expect desk.press("\rful until 2.10 with tom").contains("He'll write: {line}")
  expect desk.press("\r").contains("Question 2 of 14")
  expect desk.app.game.book.entries.last().map(sentence) == line
}

test "a name that he hasn't heard is pointed out, in case it's a slip of the finger" {
  expect Desk.new().press("\rCulver with hety").contains("New to him: Hety.")
  expect not Desk.new().press("\rCulver with hetty").contains("New to him")
}

test "an answer that he can't use stays to be corrected" {
  var desk = Desk.new()
  screen = desk.press("\rCulver or Dunlin\r")
  expect screen.contains("› Culver or Dunlin") and screen.contains("Tell me what did happen")
  expect desk.app.game.transcript.size == 1
}

test "Escape takes back an unfinished answer" {
  var desk = Desk.new()
  expect desk.press("\rAshwick\r").contains("So far: I was at Ashwick")
  expect desk.press("\x1b").contains("So far: I was at ____")
}

test "he follows up an answer by asking for each part that it lacks" {
  (end, all_along) = each(("2:30", " all that while"), ("1:45", ""))
  var desk = Desk.after([])
  for (answer, asked) in [
    ("the Drowned Rat", "“The Drowned Rat.” In which harbor?"),
    ("Culver", "Until when did you stay?"),
    (end, "Who can swear to it? Name everyone who was with you{all_along}."),
  ] {
    expect says(desk.press("{answer}\r"), asked) and desk.last_said() == asked
  }
}

test "a second Escape has nothing to take back" {
  var desk = Desk.after(["Culver"])
  for _ in 0..2 { _ = desk.press("\x1b") }
  said = desk.app.game.transcript.map(line => line.text)
  expect said[1..]
    == ["Culver", "Until when did you stay?", "You ask to start that again.", said[0]]
  expect says(desk.press(""), "You ask to start that again. {said[0]}")
}

test "Ctrl-Q quits an interview, and q is just a letter" {
  var desk = Desk.new()
  expect desk.press("\rq").contains("› q") and not desk.session.has_quit()
  _ = desk.press(ctrl_q)
  expect desk.session.has_quit()
}
