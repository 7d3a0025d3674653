// The accusation, the ending, and the keys that leave them.
import /src/story
import /src/view { Desk, ctrl_n, ctrl_q, ctrl_r, pasted, preview_on, squeezed, text_pane }

test "an accusation quotes both halves of the clash" {
  var desk = Desk.new((160, 24))
  screen = desk.press("\rCulver for 5 minutes with Hetty\r")
  expect screen.contains("“The sexton saw Hetty at Ashwick at 2:05am.”")
  expect screen.contains("“I was at Culver from 2:05am until 2:10am, with Hetty.”")
  expect screen.contains("That puts Hetty at both Ashwick and Culver at 2:05am.")
  expect desk.press(ctrl_r).contains("Question 1 of 14") and desk.app.night == 0
}

test "an accusation over an old answer says which it was, and quotes it as it was previewed" {
  var desk = Desk.new()
  alibi = "I was at Culver (the inn) from 2:05am until 2:30am, with my aunt."
  expect preview_on(desk.press("\rthe inn in Culver until 2:30 with my aunt"))
    .contains(squeezed(alibi))
  _ = desk.press("\r")
  _ = desk.press("the loft for 0 minutes with Hetty\r")
  _ = desk.press("at sea\r")
  screen = desk.press("the quay from 2:50 until 3:25 with your aunt\r")
  accusation = """
    He puts down his pen.
    At question 1 you told me: “{alibi}”
    And now you tell me: “I was at Brackby (the quay) from 2:50am until 3:25am, with my aunt.”
    It's 25 minutes' row between Culver and Brackby, and you had 20 minutes.
    You're under arrest.
    """
  expect text_pane(screen, 80).contains(squeezed(accusation))
}

test "an accusation isn't hidden behind the chart in a narrow window" {
  var desk = Desk.new((60, 24))
  screen = desk.press("\r\tCulver for 5 minutes with Hetty\r")
  expect screen.contains("“The sexton saw Hetty at Ashwick at 2:05am.”")
}

test "a survivor watches both nights play out" {
  var desk = Desk.new()
  _ = desk.press("\r")
  start = desk.lie_until(none)
  expect start.contains("The night you told                       The night you had")
  expect start.contains("muffled the oars") and not start.contains("landed the Gouda")

  for _ in 0..240 {
    desk.session.advance(40ms)
    _ = desk.press("")
  }

  end = desk.press("")
  expect end.contains("1:35–2:35  Ashwick landed the Gouda") and end.contains("the vicar")
  expect end.char_list().count(char => char is '⠁'..='⣿') > 80
  expect desk.session.next_timeout() is none
  expect desk.press(" ") == start and desk.press(" ") == end
  expect desk.press(ctrl_n).contains("Last night you landed")
}

test "a narrow window stacks the two nights" {
  var desk = Desk.new((50, 60))
  _ = desk.press("\r")
  _ = desk.lie_until(none)
  screen = desk.press(" ")
  expect screen.contains("\nThe night you told") and screen.contains("\nThe night you had")
}

test "the ending lists every stay that you told him of" {
  var desk = Desk.new((70, 60))
  _ = desk.press("\r")
  _ = desk.lie_until(none)
  told = squeezed(desk.press(" ").cut_text("The night you had").0)
  stops = story.stops(desk.app.game.book.entries)
  rows = stops.map(stop => "{stop.span.digits()} {stop.harbor.title} {stop.note}")
  expect told.ends_with(squeezed(rows.join(" "))) and told.contains("thevicar")
}

test "inns in three harbors are three places, and the ending rates how much you made up" {
  (people, count, rating) = each(
    ("Tom", "1 person", "Thin as whey, but it held."),
    ("Tom and Ann", "2 people", "A good firm story, with no holes."),
    ("Tom, Ann, Dick, Bess and Cole", "5 people", "A good firm story, with no holes."),
    ("Tom, Ann, Dick, Bess, Cole and Eve", "6 people", "Ripe. They'll be telling it for years."),
  )
  var desk = Desk.after([
    "the inn in Culver until 2 with only {people}",
    "the inn until 11 with only Silas",
    "at sea",
    "the inn until 3:10 alone",
    "Brackby",
    "at sea",
    "alone at Dunlin",
    "Culver",
    "at sea",
    "no",
    "Culver",
    "10:45 at Brackby",
    "alone at Dunlin",
    "{people} at Culver",
  ])
  expect desk.press(" ").contains("You made up {count} and 3 places. {rating}")
}

test "an accusation stays while you go on typing, until Ctrl-R" {
  var desk = Desk.arrested()
  accusation = desk.press("")
  expect accusation.contains("You're under arrest.")
  expect desk.press("no, not quite right\r") == accusation and not desk.session.has_quit()
  expect desk.press(ctrl_r).contains("Question 1 of 14") and desk.app.night == 7
}

test "an ending stays while you go on typing, until Ctrl-N" {
  var desk = Desk.survived()
  ending = desk.press("")
  expect ending.contains("You may go.")
  expect desk.press("nrq\r") == ending and not desk.session.has_quit()
  expect desk.press(ctrl_n).contains("Last night you landed")
}

// Returns both verdicts, in a window that holds them and in one where they scroll.
fn verdicts() -> List<Desk> {
  [(80, 24), (40, 20)].flat_map(size => [Desk.arrested(size), Desk.survived(size)])
}

test "no text that's typed or pasted leaves a verdict, or changes what it says" {
  set_time_limit(120s)
  var texts = List.filled_by(95, at => "{Char(u8(32 + at))}") + ["\r", "\n", "é", "老"]
  texts.push(pasted("nrq\r{ctrl_n}{ctrl_r}{ctrl_q}"))
  var desks = verdicts()
  for edit desk in desks {
    screen = desk.press("")
    for text in texts {
      // Twice, since a second Space takes the replay back to its start.
      _ = desk.press(text)
      expect desk.press(text) == screen and not desk.session.has_quit()
    }
  }
}

test "each verdict's help line gives the keys that leave it, and they work" {
  key = each(ctrl_n, ctrl_q, ctrl_r)
  var desks = verdicts()
  for edit desk in desks {
    help = squeezed("ctrl+r retry this night  ctrl+n new night  ctrl+q quit")
    expect squeezed(desk.press("")).contains(help)
    _ = desk.press(key)
    expect desk.session.has_quit() == (key == ctrl_q) and desk.app.is_briefing == (key == ctrl_n)
    expect (desk.app.game.stage is :asking(_, _)) == (key != ctrl_q)
    if key == ctrl_r { expect desk.app.night == 7 and desk.app.game.number == 1 }
  }
}
