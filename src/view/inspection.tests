// Choosing the Inspector, his title line, his holes and his ending.
import /src/cast
import /src/night_seven { five_stays, inspectors_first_three }
import /src/view { Desk, ctrl_n, ctrl_r, down, pasted, preview_on, rambling, squeezed, text_pane }

test "i on the briefing changes opponents, and the briefing gives the chosen one's rules" {
  for night in 0..20 {
    var desk = Desk.new(night: night)
    officers = desk.press("")
    expect officers.contains("i send for the Inspector") and not desk.title().contains("Inspector")
    expect not officers.contains("minutes")
    rules = text_pane(desk.press("i"), 80)
    for rule in [
      "More than 20 minutes",
      "someone new",
      "over 60 minutes",
      "each name is one person.",
    ] {
      expect rules.contains(squeezed(rule))
    }

    expect desk.title() == "An Alibi in the Fog · the Inspector · night {night}"
    expect desk.press("i") == officers
  }
}

test "Ctrl-R and Ctrl-N keep the opponent" {
  var desk = Desk.new(night: 7)
  first_question = desk.press("i\r")
  expect desk.title().contains("Inspector") and desk.title().ends_with("Question 1, 3 holes left")
  expect desk.press("Eelmouth until 2 with Tom\r").contains("You're under arrest.")
  expect desk.title().contains("Inspector") and desk.title().ends_with("question 1, 3 holes left")
  expect desk.press(ctrl_r) == first_question
  _ = desk.press("Eelmouth until 2 with Tom\r")
  expect text_pane(desk.press(ctrl_n), 80).contains(squeezed("the Inspector wants the whole night"))
  expect desk.press("i\r").contains("Question 1 of 14") and not desk.title().contains("Inspector")
}

test "the title line counts the holes that are left" {
  expect Desk.after(inspectors_first_three, :inspector)
    .title()
    .ends_with("Question 4, 4 holes left")
  expect Desk.after(inspectors_first_three + five_stays, :inspector)
    .title()
    .ends_with("Question 9, 0 holes left")
  short_of_it = five_stays[..4] + ["Dunlin from 2:20 until 2:49 with Eve"]
  expect Desk.after(inspectors_first_three + short_of_it, :inspector)
    .title()
    .ends_with("Question 9, 1 hole left")
}

test "the title line names the Inspector, whatever the window and the night" {
  night = each(7, 99_999, Int.min_value())
  for columns in [20, 30, 38, 50, 60, 74, 80, 130] {
    var desk = Desk.new((columns, 40), night, :inspector)
    expect desk.title().contains("Inspector")
    _ = desk.press("\r")
    expect desk.title().contains("Inspector") and (columns < 38 or desk.title().ends_with("left"))
    _ = desk.press("{desk.app.game.real.landing.harbor.title} for 0 minutes with Tom\r")
    expect desk.app.game.stage is :accused(_) and desk.title().contains("Inspector")
    expect columns < 80
      or desk.title().contains("night {night} ") and desk.title().ends_with("left")
  }
}

test "the preview of a stay in a hole has a blank for each end that he lacks" {
  var desk = Desk.after(inspectors_first_three, :inspector)
  expect desk.press("").contains("So far: I was at ____ from ____ until ____…")
  expect desk.press("Brackby at 11:30").contains("So far: I was at Brackby from ____ until ____…")
  screen = desk.press("\x15Brackby until 12:05\r")
  expect screen.contains("from ____ until 12:05am…") and screen.contains("When did you come?")
  expect desk.press("11:05\r").contains("So far: I was at Brackby from 11:05pm until 12:05am…")
  expect desk.press("Ann")
    .contains("He'll write: I was at Brackby from 11:05pm until 12:05am, with Ann and nobody")
}

test "a hole's minutes stay in sight through his follow-ups, however long the answers" {
  var desk = Desk.after(inspectors_first_three, :inspector, each((80, 24), (40, 24)))
  for answer in ["the inn {rambling(400)}", "Brackby", "11:05", "12:05", "Ann {rambling(400)}"] {
    var screen = desk.press(pasted(answer))
    loop {
      expect desk.app.game.number == 4 and screen.contains("Missing: 11:01pm until 1:44am")
      if not screen.contains("↓") { break }
      screen = desk.press(down)
    }

    _ = desk.press("\r")
  }

  expect desk.press("").contains("Missing: 12:06am until 1:44am")
  expect not Desk.after(inspectors_first_three + five_stays, :inspector)
    .press("")
    .contains("Missing")
}

test "at 80 by 24, a question about a hole is shown whole, beside the chart" {
  screen = Desk.after(inspectors_first_three, :inspector).press("")
  asked = "I have nothing for you from 11:01pm until 1:44am. Where did you put in?"
  expect text_pane(screen, 80).contains(squeezed(asked)) and screen.contains("░ Brackby ░")
}

test "the Inspector's objections cost nothing, and he gives no warning of a clash" {
  var desk = Desk.after(inspectors_first_three, :inspector)
  expect desk.objection_to("at sea").contains(squeezed("Not the sea."))
  expect desk.objection_to("Brackby from 11:05 until 12:06 with Ann").contains("61minutes")
  expect preview_on(desk.press("Culver from 11:10 until midnight with Ann")) == squeezed(
    "He'll write: I was at Culver from 11:10pm until 12:00am, with Ann. New to him: Ann."
  )
  expect desk.press("\r").contains("At question 2 you told me:")
}

test "the ending says that you beat the Inspector, and in how many questions" {
  var desk = Desk.after(inspectors_first_three + five_stays, :inspector)
  expect desk.keep_to_story().contains("You beat the Inspector in 17 questions.")
  expect desk.title().contains("Inspector") and not Desk.survived().press("").contains("Inspector")
  _ = desk.press(ctrl_r)
  expect desk.title().ends_with("Question 1, 3 holes left")
}

test "however many stays you gave the Inspector, the ending scrolls to each" {
  set_time_limit(120s)
  (answers, stays) = each((inspectors_first_three + five_stays, 8), (List<Text>(), 238))
  var desk = Desk.after(answers, :inspector, each((80, 24), (60, 24)))
  _ = desk.keep_to_story()
  var screens: List<Text> = [desk.press("\x1b[H")]
  while screens.size == 1 or screens[screens.size - 1] != screens[screens.size - 2] {
    screens.push(desk.press(down.repeat(2)))
  }

  // Where the two nights are side by side, the one that you told is on the left.
  told = screens.map(
    screen => text_pane(screen, if screen.contains("told   ") { 80 } else { 60 }).replace("┃", "")
  )
  for entry in desk.app.game.book.entries {
    if not (entry.source is :answer(question) and question <= stays) { continue }
    parts = cast.names_in([entry]).map(name => "{name}({entry.fact.span.digits()})")
    expect told.any(
      text => parts.all(part => text.contains(part))
        and text.contains(squeezed(entry.setting else ""))
    )
  }
}
