// Changing your story with Ctrl-X.
import /src/app { App }
import /src/inspector
import /src/liar { Liar }
import /src/night_seven {
  five_stays, four_stays, inspectors_first_three, officers_first_six, too_soon, too_soon_twice,
}
import /src/paging { Page }
import /src/view { Desk, ctrl_n, ctrl_r, ctrl_x, pasted, preview_on, rambling, says, squeezed }
import /src/wording

const offer_help = "ctrl+x change my story"

// Checks that you're under arrest over this quotation, and can't change your story.
fn Desk.expect_no_offer(edit self, quoted: Str) {
  screen = @press("")
  expect says(screen, quoted) and says(screen, "You're under arrest.")
  expect not screen.contains("ctrl+x") and @press(ctrl_x) == screen
}

test "Ctrl-X strikes out the quoted answer, and the interview goes on" {
  var desk = Desk.after(inspectors_first_three + [too_soon], :inspector)
  accusation = desk.press("")
  expect says(accusation, "At question 2 you told me:") and accusation.contains(offer_help)
  expect desk.press("x marks the spot\r{pasted(ctrl_x)}") == accusation
  screen = desk.press(ctrl_x)
  expect says(screen, "He strikes out your answer to question 2.")
  expect says(screen, "I have nothing for you from 12:01am until 1:44am.")
  expect desk.title().ends_with("Question 5, 4 holes left") and desk.app.typed == ""
}

test "you can change your story only once, until Ctrl-R or Ctrl-N" {
  var desk = Desk.after(inspectors_first_three + [too_soon], :inspector)
  (accusation, changed) = (desk.press(""), desk.press(ctrl_x))
  _ = desk.press("Fulmar from 12:10 until 12:30 with Dick\r")
  desk.expect_no_offer("At question 4 you told me:")

  if each(ctrl_r, ctrl_n) == ctrl_n {
    _ = desk.press(ctrl_n)
    expect desk.app.is_briefing and desk.app.game.struck is none
  } else {
    _ = desk.press(ctrl_r)
    for answer in inspectors_first_three + [too_soon] { _ = desk.press("{answer}\r") }
    expect desk.press("") == accusation and desk.press(ctrl_x) == changed
  }
}

test "you can't strike out your oath, a sighting, a witness or your alibi" {
  Desk.after(["Eelmouth until 2 with Tom"], :inspector).expect_no_offer("You swore this morning:")
  for (answer, quoted) in [
    ("Culver from 12:30 until 1:30 with Ann and Silas", "saw Silas at Eelmouth"),
    ("Ashwick from 11:05 until 11:10 with Ann", "saw you at Brackby"),
    ("Ashwick from 12:30 until 1:30 with Ann", "At question 1 you told me:"),
  ] {
    Desk.after(inspectors_first_three + [answer], :inspector).expect_no_offer(quoted)
  }

  var desk = Desk.new()
  _ = desk.press("\rCulver for 0 minutes with the sexton\r")
  desk.expect_no_offer("The sexton was at Ashwick")
}

test "a name that was only in the struck answer is new to him again" {
  var answers = inspectors_first_three + [too_soon]
  answers[1] = "the inn until 11 with Silas and Meg"
  var desk = Desk.after(answers, :inspector)
  _ = desk.press(ctrl_x)
  expect preview_on(desk.press("Dunlin from 12:25 until 1:20 with Meg"))
    .contains(squeezed("New to him: Meg"))
  expect desk.press("\r").contains("Question 6,") and desk.last_companions() == ["Meg"]
}

test "the officer lets you change your story too" {
  var desk = Desk.after(officers_first_six()[..2] + ["Culver from 11:10 until 1 with only Ann"])
  expect says(desk.press(""), "At question 2 you told me:") and desk.press("").contains(offer_help)
  screen = desk.press(ctrl_x)
  expect screen.contains("Question 4 of 14") and says(screen, "saw you at Dunlin")
  expect says(screen, "He strikes out your answer to question 2.")
}

test "a second arrest over the same statement says what was struck, from its top" {
  var desk = Desk.after(inspectors_first_three + too_soon_twice, :inspector)
  desk.session.resize((80, 12))
  expect desk.press("\x1b[F").contains(offer_help)
  expect says(desk.press(ctrl_x), "He strikes out your answer to question 2.")
  desk.session.resize((80, 24))
  desk.expect_no_offer("At question 4 you told me:")
}

test "only an arrest that comes straight after the change says that it wasn't enough" {
  var desk = Desk.after(inspectors_first_three + too_soon_twice, :inspector)
  expect says(desk.press(""), "He puts down his pen.")
  expect says(desk.press(ctrl_x), "He strikes out your answer to question 2. It isn't enough.")

  var later = Desk.after(inspectors_first_three + [too_soon], :inspector)
  screen = later.press("{ctrl_x}Fulmar from 12:10 until 12:30 with Dick\r")
  expect says(screen, "He puts down his pen.") and not says(screen, "He strikes out")
}

test "he says why he won't let you change your story to a long time at sea" {
  for night in 0..40 {
    (game, told) = inspector.asked_where_again(night) else continue
    if told.fact.span.until - told.fact.span.from < 50 { continue }
    answers = game.transcript.filter(line => line.speaker is :player).map(line => line.text)
    at_sea = "at sea {wording.when(told.fact.span)}"
    var desk = Desk.after(answers + [at_sea], :inspector, night: night)
    return desk.expect_no_offer("He won't trade that stay for so long at sea.")
  }

  panic("he never asked about a long stay")
}

test "the chart gives way to what he says after a change of story" {
  var desk = Desk.after(inspectors_first_three + [too_soon], :inspector, (60, 24))
  expect desk.press("\t").contains("Minutes' row")
  expect desk.press(ctrl_x).contains("He strikes out your answer to question 2.")
}

test "the ending says that you changed your story, and has nothing of the struck answer" {
  var answers = inspectors_first_three + [too_soon]
  answers[1] = each(answers[1], "the inn until 11 with Silas and Meg")
  var desk = Desk.after(answers, :inspector)
  _ = desk.press(ctrl_x)
  for answer in four_stays { _ = desk.press("{answer}\r") }
  ending = desk.keep_to_story()
  expect ending.contains("You beat the Inspector in 16 questions. You changed your story once.")
  expect ending.contains("You made up 6 people and 1 place.")

  desk.session.resize((80, 40))
  whole = desk.press("")
  expect whole.contains("10:45       Brackby with Silas") and whole.contains("the chapel")
  expect not whole.contains("inn") and not whole.contains("Meg")
}

test "the officer's ending says that you changed your story, only if you did" {
  var desk = Desk.after(officers_first_six()[..2] + ["Culver from 11:10 until 1 with only Ann"])
  _ = desk.press("{ctrl_x}{officers_first_six()[3]}\r")
  expect desk.keep_to_story().contains("\nYou changed your story once.")
  expect desk.app.game.number == 14 and not Desk.survived().press("").contains("changed")
  expect not Desk.after(inspectors_first_three + five_stays, :inspector)
    .keep_to_story()
    .contains("changed")
}

test "at 80 by 24, the conversation says what he struck, at any question" {
  set_time_limit(120s)
  var changed = 0
  for night in 0..12 {
    var desk = Desk.of(App.new(night, is_briefing: false))
    liar = Liar.new(desk.app.game.real, night, flourish: " {rambling(1 + 40 * (night % 2))}")
    while desk.app.game.stage is :asking(_, _) {
      for slip in ["Culver", "Dunlin", "Fulmar", "no", "Ann {rambling(80)} at Culver"] {
        var app = copy desk.app
        app.typed = slip
        app.submit(Page { top: 0, end: 0, is_last: true })
        :strike(question) = app.game.offer() else continue
        var slipped = Desk.of(app)
        expect slipped.press("").contains(offer_help)
        screen = slipped.press(ctrl_x)

        // His next question comes first, and one that quotes the long name needs all the room.
        if slipped.app.game.transcript.last() is some(line) and line.text.contains(rambling(40)) {
          continue
        }

        expect says(screen, "He strikes out your answer to question {question}.")
        changed += 1
      }

      desk.app.typed = liar.reply(desk.app.game)
      desk.app.submit(Page { top: 0, end: 0, is_last: true })
    }
  }

  expect changed > 20
}
