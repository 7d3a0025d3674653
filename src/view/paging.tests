// He acts only on a preview that was shown in full, a page at a time if need be.
import random
import /src/liar { Liar }
import /src/view { Desk, down, pasted, preview_on, rambling, squeezed, text_pane }
import /src/wording { sentence }

// Returns whether these previews, in order, showed every part of the text.
fn was_shown(text: Str, previews: [Text]) -> Bool {
  whole = copy squeezed(text).bytes
  var seen = 0
  for preview in previews {
    for start in 0..=seen {
      size = min(preview.size, whole.size - start)
      if whole[start..start + size] == preview.bytes[..size] { seen = max(seen, start + size) }
    }
  }

  seen == whole.size
}

test "in any window, he takes an answer only with his sightings, his question and the preview" {
  set_time_limit(120s)
  for columns in [0, 1, 19, 20, 27, 36, 50, 73, 74, 80, 130] {
    for rows in 0..32 {
      var desk = Desk.new((columns, rows))
      screen = desk.press("\r{pasted("Culver until 3 with 老汤姆")}")
      (game, pane) = (copy desk.app.game, text_pane(screen, columns))
      var previews: List<Text> = [preview_on(screen)], last = screen
      while last.contains("↓") {
        last = desk.press(down)
        previews.push(preview_on(last))
      }

      _ = desk.press("\r")
      if desk.app.game.number == 1 {
        expect previews == [""] and (columns < 36 or rows < 20)
        continue
      }

      expect pane.contains(squeezed(game.transcript[0].text))
        and squeezed(last).contains("ctrl+qquit")
      expect pane.contains("12:30amyouatEelmouth,withHetty") and pane.contains("1:35am–2:35am")
      expect was_shown(
        "He'll write: I was at Culver from 2:05am until 3:00am, with 老汤姆.",
        previews,
      )
    }
  }
}

test "a long preview has to be read to its end, and again once it's edited" {
  var desk = Desk.new()
  _ = desk.press("\r{pasted("{rambling(425)} in Culver until 3 with Tom")}")
  expect desk.app.typed.size > 2000
  for ending in ["with Tom.", "with Tomb."] {
    for _ in 0..3 {
      expect desk.press("\r").contains("↓ Read on first.") and desk.app.game.number == 1
      _ = desk.press(down)
    }

    expect preview_on(desk.press("")).contains(squeezed(ending))
    if ending == "with Tom." { expect desk.press("b").contains("He'll write:") }
  }

  expect desk.press("\r").contains("Question 2 of 14")
}

test "however long the names and places so far, 80 by 24 has room to answer" {
  set_time_limit(120s)
  var desk = Desk.new()
  _ = desk.press("\r")
  liar = Liar.new(desk.app.game.real, 0, flourish: " {rambling(400)}")
  while desk.app.game.stage is :asking(_, _) {
    said = desk.app.game.transcript.size
    var screen = desk.press(pasted(liar.reply(desk.app.game)))
    while screen.contains("↓") { screen = desk.press(down) }
    _ = desk.press("\r")
    expect desk.app.game.transcript.size > said
  }

  expect desk.app.game.stage is :cleared
  expect desk.app.game.transcript.any(line => line.speaker is :officer and line.text.size > 1000)
}

test "whatever is typed or resized, he acts only on a statement that was shown in full" {
  set_time_limit(120s)
  var acted_on = 0, acted_on_pages = 0
  for seed in 0..24 {
    var rng = random.new(seed), desk = Desk.new(), previews = List<Text>()
    liar = Liar.new(desk.app.game.real, seed, flourish: " {rambling(1 + 8 * seed)}")
    _ = desk.press("\r")
    for _ in 0..80 {
      if desk.app.game.stage is not :asking(_, _) { break }
      keys: Text = match rng.below(12) {
        0..=2 => "\x15{pasted(liar.reply(desk.app.game))}"
        3 => pasted(" with {rambling(rng.below(150))}")
        4..=6 => "\r"
        7..=9 => down
        10 => wording.pick(["\t", "\x7f", "x"], edit rng)
        else => {
          desk.session.resize((15 + rng.below(80), 14 + rng.below(20)))
          ""
        }
      }

      before = desk.last_statement()
      screen = desk.press(keys)
      if desk.last_statement() is some(entry) and before != entry {
        shown = "He'll write: {sentence(entry)}"
        expect keys == "\r" and was_shown(shown, previews)
        acted_on += 1
        if not was_shown(shown, previews.last_items(1)) { acted_on_pages += 1 }
        previews.clear()
      }

      previews.push(preview_on(screen))
    }
  }

  expect acted_on > 15 and acted_on_pages > 3
}
