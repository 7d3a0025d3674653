// What's on the screen during the briefing and the interview, in windows of many sizes.
import random
import /src/chart { Harbor, rowing_minutes }
import /src/liar { Liar }
import /src/questions { agenda }
import /src/times { clock }
import /src/view { Desk, ctrl_q, pasted, preview_on, squeezed }
import /src/wording { sentence }

const too_small = "The window is too small."

test "the briefing comes first, beside the chart and the rowing times" {
  screen = Desk.new().press("")
  expect screen.contains("untaxed Gouda at Ashwick") and screen.contains("His notes won't.")
  expect screen.contains("░ Brackby ░")
  expect screen.contains("Culver        50  25   ·  20  35  50")
}

test "the interview shows his evidence and his question" {
  screen = Desk.new().press("\r")
  expect screen.contains(" 2:05am  Hetty at Ashwick")
    and screen.contains("Sworn: not at Ashwick, 1:35am–2:35am")
  expect screen.contains("Question 1 of 14") and screen.contains("Forty wheels of Gouda")
}

test "all that he holds against you is on screen, on any night" {
  for night in 0..50 {
    var desk = Desk.new(night: night)
    lines = desk.press("\r").lines().map(line => "{line}")
    entries = copy desk.app.game.book.entries
    for at, entry in entries.filter(entry => entry.placed_witness() is none) {
      (line, span) = (lines[2 + at], entry.fact.span)
      parts: List<Text> = match entry.fact.whereabouts {
        :ashore(harbor, company) => ["  you at {harbor.title}"] + company.names
        :other_at(name, harbor) => ["  {name} at {harbor.title}"]
        :not_at(harbor) => ["not at {harbor.title}"]
        :at_sea => panic("nobody is seen at sea")
      }

      expect parts.all(part => line.contains(part))
      expect line.contains(clock(span.from)) and line.contains(clock(span.until))
    }

    // Where a witness was can only count against someone who names him.
    for entry in entries {
      name = entry.placed_witness() else continue
      for answer in ["with {name}", "Culver for 0 minutes with {name}"] {
        shown = preview_on(desk.press("\x15{pasted(answer)}"))
        expect shown.contains(squeezed("His witness: {sentence(entry)}"))
          and not shown.contains("Newtohim")
      }
    }
  }
}

test "the screen has every rowing time, and they're the same at each question" {
  table_rows: List<Text> = [
    "Minutes' row Ash Bra Cul Dun Eel Ful",
    "Ashwick        ·  25  50  55  40  20",
    "Brackby       25   ·  25  40  35  35",
    "Culver        50  25   ·  20  35  50",
    "Dunlin        55  40  20   ·  25  50",
    "Eelmouth      40  35  35  25   ·  25",
    "Fulmar        20  35  50  50  25   ·",
  ]
  var desk = Desk.new(each((80, 24), (80, 18)))
  _ = desk.press("\r")
  for question in 1..=agenda.size {
    screen = desk.lie_until(question)
    expect desk.app.game.number == question and table_rows.all(row => screen.contains(row))
  }
}

test "old answers scroll away, even in a tall window" {
  var desk = Desk.new((120, 200))
  _ = desk.press("\r")
  expect desk.lie_until(3).contains("the vicar")
  expect not desk.lie_until(4).contains("the vicar")
}

test "a narrow window swaps the conversation for the chart" {
  var desk = Desk.new((50, 24))
  expect not desk.press("\r").contains("Minutes' row")
  expect desk.press("\t").contains("Minutes' row")
  expect desk.press("\t").contains("His sightings")
}

test "whatever he says next is on screen, however often you've looked at the chart" {
  set_time_limit(120s)
  for seed in 0..6 {
    var rng = random.new(seed), desk = Desk.new((40 + 6 * seed, 24))
    liar = Liar.new(desk.app.game.real, seed)
    var screen = desk.press("{"\t".repeat(seed)}\r")
    while desk.app.game.stage is :asking(_, _) {
      said = desk.app.game.transcript.last() else panic("he asked nothing")
      expect squeezed(screen).contains(squeezed(said.text))
      _ = desk.press("\t".repeat(rng.below(3)))
      has_begun = desk.app.game.stage is :asking(asked, current) and current != asked.draft
      screen = if has_begun and rng.chance(0.1) {
        desk.press("\x1b")
      } else {
        desk.press("{pasted(liar.reply(desk.app.game))}\r")
      }
    }
  }
}

test "a narrow window has the rowing times to Fulmar" {
  expect squeezed(Desk.new((30, 30)).press("\r\t")).contains("As·2550554020")
}

test "in any window in which he takes an answer, every rowing time can be read" {
  set_time_limit(120s)
  var playable = 0
  for columns in 19..=75 {
    for rows in [18, 24, 40] {
      var desk = Desk.new((columns, rows))
      if squeezed(desk.press("\r")).contains(squeezed(too_small)) { continue }
      playable += 1
      lines = desk.press("\t").lines().map(line => line.words().map(word => "{word}"))
      expect lines.any(
        words => words.size >= 6
          and Harbor.all.all(to => to.title.starts_with(words.last_items(6)[Int(to)]))
      )
      for from in Harbor.all {
        minutes = Harbor.all.map(to => if to == from { "·" } else { "{rowing_minutes(from, to)}" })
        expect lines.any(
          words => words.size >= 7
            and words.last_items(6) == minutes
            and from.title.starts_with(words[words.size - 7])
        )
      }
    }
  }

  expect playable > 100
}

test "a window that's too small for the question and the preview takes no answer" {
  var desk = Desk.new((20, 5), night: 7)
  expect squeezed(desk.press("\rCulver until 2 with Tom\r")).contains(squeezed(too_small))
  expect desk.app.game.transcript.size == 1
  _ = desk.press(ctrl_q)
  expect desk.session.has_quit()
}

test "what's been typed outlasts a window that was too small" {
  var desk = Desk.new()
  _ = desk.press("\rCulver until 3 with Tom")
  desk.session.resize((80, 8))
  expect desk.press("\r").contains(too_small) and desk.app.game.number == 1
  desk.session.resize((80, 24))
  expect desk.press("").contains("He'll write: I was at Culver")
  expect desk.press("\r").contains("Question 2 of 14")
}

test "no keys in any window make it panic" (keys: Text, columns: u8, rows: u8) {
  set_time_limit(480s)
  var desk = Desk.new((columns, rows % 60))
  _ = desk.press("\r{keys}\r{keys}\r")
  expect desk.app.game.number >= 1
}
