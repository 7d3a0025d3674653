// Whom he takes your words to name.
import /src/night_seven { inspectors_first_three, officers_first_six }
import /src/view { Desk, preview_on, squeezed }
import /src/wording { sentence }

test "calling him sir or officer adds nobody to the story" {
  var desk = Desk.after(officers_first_six())
  expect desk.press("").contains("1:55am")
  expect desk.press("Tom, sir\rCulver, officer\r").contains("Question 8 of 14")
  expect desk.last_statement().map(sentence)
    == "I was at Culver at 1:55am, with Tom and nobody else."
}

test "he objects to a name with a remark in it, and the question stands" {
  var desk = Desk.after(officers_first_six())
  for (answer, name) in [
    ("Tom again", "Tom Again"),
    ("Tom too", "Tom Too"),
    ("Tom sir", "Tom Sir"),
    ("the same", "the same"),
    ("Tom, as before", "As Before"),
  ] {
    expect desk.objection_to(answer).contains(squeezed("‘{name}’"))
  }

  expect desk.press("").contains("Question 7 of 14")
  expect desk.press("Tom\rCulver\r").contains("Question 8 of 14")
}

test "stray words aren't witnesses, though Sir John and the officer may be" {
  var desk = Desk.after([])
  for (answer, name) in [
    ("Culver with Tom 1-2", "Tom 1"),
    ("Culver until 2 with Tom and then Ann", "Then Ann"),
    ("Culver until 2 with Tom, who is my cousin", "Who Is My Cousin"),
  ] {
    expect desk.objection_to(answer).contains(squeezed("‘{name}’"))
  }

  _ = desk.press("Culver until 2 with Sir John, Thomas and the officer\r")
  expect desk.last_companions() == ["Sir John", "Thomas", "the officer"]
}

test "a story that changes to a friend's Tom or to your own wife doesn't pass" {
  (first, later) = each(("a friend of Tom", "Tom"), ("Tom's wife", "my wife"))
  var desk = Desk.after(officers_first_six(first))
  expect preview_on(desk.press(later)).contains(squeezed("New to him: {later}."))
  expect desk.press("\rCulver\r").contains("At question 1 you told me:")
  expect desk.app.game.stage is :accused(clash) and clash.earlier.source == :answer(1)
}

test "the landlord is the landlord of the Rat, and Tom is Old Tom" {
  (first, later) = each(("the landlord of the Rat", "the landlord"), ("Old Tom", "Tom"))
  var desk = Desk.after(officers_first_six(first))
  expect desk.press("{later}\rCulver\r").contains("Question 8 of 14")
  expect desk.last_companions() == [first]
}

test "two names in one list are two companions" {
  people: List<Text> = each(["Old Tom", "Tom"], ["Tom", "Old Tom"], ["the wife of Tom", "Tom"])
  expect Desk.after(["Culver until 2 with {people.join(" and ")}"]).last_companions() == people
}

test "your wife isn't another man's" {
  (his, written) = each(("his wife", "his wife"), ("Silas' wife", "Silas' Wife"))
  var desk = Desk.after(officers_first_six("Tom and {his}"))
  expect preview_on(desk.press("Tom and my wife at Culver"))
    .contains(squeezed("New to him: my wife."))
  expect desk.press("\r").contains("At question 1 you told me:")

  kept = Desk.after(officers_first_six("Tom and {his}") + ["Tom and {his} at Culver"])
  expect kept.app.game.number == 8 and kept.last_companions() == ["Tom", written]
}

test "your wife is new to the Inspector, though he has heard of Tom's" {
  var desk = Desk.after(
    officers_first_six("Tom and his wife")[..1] + inspectors_first_three[1..],
    :inspector,
  )
  shown = preview_on(desk.press("Brackby from 11:05 until 12 with my wife"))
  expect shown.contains(squeezed("New to him: my wife."))
  _ = desk.press("\r")
  expect desk.app.game.number == 5 and desk.last_companions() == ["my wife"]
}

test "the dancing master is a name, in either order, and isn't the singing nun" {
  first: List<Text> = ["Culver until 2", "the dancing master and Tom"]
  expect Desk.with_either(first[..1])
    .preview_of(first[1])
    .ends_with(
      squeezed(
        "with the dancing master and Tom and nobody else. New to him: the dancing master and Tom."
      )
    )

  told = first + officers_first_six()[1..]
  expect Desk.after(told + ["Tom and the dancing master at Culver"]).app.game.number == 8
  changed = Desk.after(told + ["Tom and the singing nun at Culver"])
  expect changed.app.game.stage is :accused(clash) and clash.earlier.source == :answer(1)
}

test "he objects to cutting words off a name if more of the list may be in them, and quotes them" {
  var desk = Desk.with_either(["Culver until 2"])
  for (answer, quoted) in [
    ("my brother in law and Tom", "in law and Tom"),
    ("my brother in law, Tom", "in law, Tom"),
    ("the man from Dunlin and Tom", "from Dunlin and Tom"),
    ("Tom at Culver and Ann", "at Culver and Ann"),
    ("Tom at the Fox and Hounds", "at the Fox and Hounds"),
    ("Tom and Singing Sam", "and Singing Sam"),
    ("my brother in law and under butler Jim", "in law and under butler Jim"),
  ] {
    expect desk.objection_to(answer).contains(squeezed("‘{quoted}’"))
  }
}

test "a pastime, a harbor or nobody else can follow a name" {
  answer: Text = each("Tom playing cards", "Tom at Culver and nobody else")
  expect Desk.with_either(["Culver until 2", answer]).last_statement().map(sentence)
    == "I was at Culver from 1:45am until 2:00am, with Tom and nobody else."
}

test "a place that the preview shows can have an and in it, after a name" {
  desk = Desk.with_either(["Culver until 2 with Tom at the Fox and Hounds"])
  expect desk.last_statement().map(sentence)
    == "I was at Culver (the Fox and Hounds) from 1:45am until 2:00am, with Tom."
}

test "he objects to words after a list that may or may not be more of it" {
  (answer, reply) = each(
    ("Culver with Tom until 2 waiting for Silas", "I can't tell where that name ends."),
    (
      "with Tom at Culver, the Drowned Rat",
      "I can't tell who's who in ‘at Culver, the Drowned Rat’. Just their names, please.",
    ),
  )
  expect Desk.after([]).objection_to(answer) == squeezed("“{reply}”")
}

test "his singing teacher is a name, but a lone her before a pastime isn't" {
  var desk = Desk.after(["Culver until 2"])
  expect desk.objection_to("her singing teacher") == squeezed("“Names, please.”")
  _ = desk.press("his singing teacher\r")
  expect desk.last_companions() == ["his singing teacher"]
}

test "a place after at can swallow the rest of a list, as README.md warns" {
  desk = Desk.after(["Culver until 2 with only my man at arms and Tom"])
  expect desk.last_statement().map(sentence)
    == "I was at Culver (arms and Tom) from 1:45am until 2:00am, with my man and nobody else."
}
