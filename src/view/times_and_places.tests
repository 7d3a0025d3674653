// When and where he takes your words to put you.
import /src/night_seven { inspectors_first_three, officers_first_six }
import /src/view { Desk, squeezed }
import /src/wording { sentence }

test "a harbor that you'd left, or hadn't reached, isn't where you were" {
  var desk = Desk.after([])
  for answer in [
    "I had left Eelmouth by then",
    "leaving Eelmouth",
    "heading for Dunlin",
    "sailing to Dunlin",
  ] {
    expect desk.objection_to(answer).contains(squeezed("where you were at that minute"))
  }

  expect desk.press("from Culver\r").contains("So far: I was at Culver at 1:45am")
}

test "rowing to a harbor is being at sea" {
  desk = Desk.after(officers_first_six()[..2] + ["rowing to Dunlin"])
  expect desk.last_statement().map(sentence) == "I was at sea at 12:20am."
}

test "a harbor's name means that harbor, even inside a made-up one" {
  expect Desk.after(["the Dunlin Arms until 2 with Tom"]).last_statement().map(sentence)
    == "I was at Dunlin (the Arms) from 1:45am until 2:00am, with Tom."
}

test "a plain time is read, whatever comes after it" {
  (answer, written) = each(
    ("Culver from 12 midnight till 2 with Tom", "Culver from 12:00am until 2:00am"),
    ("Culver until 2 in the morning with Tom", "Culver from 1:45am until 2:00am"),
    ("Culver until half-past two with Tom", "Culver from 1:45am until 2:30am"),
    (
      "Culver until 2 waiting for Silas with Tom",
      "Culver (waiting for Silas) from 1:45am until 2:00am",
    ),
    (
      "the Three Tuns in Culver until 2 with Tom",
      "Culver (the Three Tuns) from 1:45am until 2:00am",
    ),
  )
  expect Desk.after([answer]).last_statement().map(sentence) == "I was at {written}, with Tom."
}

test "a stay by yourself keeps its end" {
  desk = Desk.with_either([officers_first_six()[0], "the inn until 11 by myself"])
  expect desk.last_statement().map(sentence)
    == "I was at Brackby (the inn) from 10:45pm until 11:00pm, alone."
}

test "quarter till two is 1:45" {
  desk = Desk.with_either(["Culver", "quarter till two", "Tom"])
  expect desk.last_statement().map(sentence)
    == "I was at Culver at 1:45am, with Tom and nobody else."
}

test "ten till two is a stretch of time" {
  expect Desk.after(["Culver ten till two with Tom"]).last_statement().map(sentence)
    == "I was at Culver from 10:00pm until 2:00am, with Tom."
}

test "he objects to a time that may be a length, or the end of a place that he wouldn't show" {
  expect Desk.after(["Culver"]).objection_to(each("for 2", "the old quarter till two"))
    == squeezed("“Be exact, in hours and minutes.”")
}

test "when you left isn't taken for when you came" {
  var desk = Desk.after(inspectors_first_three + ["Brackby"], :inspector)
  expect desk.objection_to("I left at 12:05").contains(squeezed("when you left"))
}

test "in a hole, a length needs a start, and when you came isn't taken for when you left" {
  var desk = Desk.after(inspectors_first_three, :inspector)
  expect desk.objection_to("Brackby for half an hour") == squeezed("“Starting when?”")
  _ = desk.press("Brackby from 11:05\r")
  expect desk.objection_to("I came at 11:30")
    == squeezed("“That's when you came. Until when did you stay?”")
}

test "1 hr 30 mins is 90 minutes, which hides no clash and is over the Inspector's limit" {
  length: Text = each("for 1 hr 30 mins", "for 1 hour 30 mins")
  expect Desk.after(["Culver"]).preview_of(length).contains(squeezed("from 1:45am until 3:15am"))
  expect Desk.after(["Culver", length, "Tom"]).app.game.stage is :accused(clash)
    and clash.earlier.fact.harbor() == :dunlin
  expect Desk.after(["Culver"], :inspector)
    .objection_to(length)
    .contains(squeezed("That's 90 minutes."))
}

test "2 hrs 15 minutes isn't 15 minutes" {
  expect Desk.after(["Culver"]).preview_of("for 2 hrs 15 minutes").contains("until4:00am")
}

test "1 hour 30mins isn't an hour" {
  expect Desk.with_either(["Culver"]).objection_to("for 1 hour 30mins").contains("Beexact")
}

test "a piece of a length that he doesn't know gets past him, as README.md warns" {
  expect Desk.after(["Culver for an hour and ages with Tom"]).last_statement().map(sentence)
    == "I was at Culver (ages) from 1:45am until 2:45am, with Tom."
}
