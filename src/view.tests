// A Session runs the view with no terminal.
import random
import ./cast
import ./chart { Harbor, rowing_minutes }
import ./night_seven {
  five_stays, four_stays, inspectors_first_three, officers_first_six, too_soon, too_soon_twice,
}
import ./inspector
import ./liar { Liar }
import ./plodder
import ./story
import ./paging { Page }

const ctrl_n = "\x0e"
const ctrl_q = "\x11"
const ctrl_r = "\x12"
const ctrl_x = "\x18"

type Desk { app: App, session: ui.Session }

type Window = (Int, Int)  // Columns and rows.

fn Desk.of(take app: App, size: Window = (80, 24)) -> Desk {
  Desk { app, session: ui.Session.new(size) }
}

// Sits down at the briefing. On night 0, the cheese is landed at Ashwick around 2:05am, with Hetty.
fn Desk.new(size: Window = (80, 24), night: Int = 0, opponent: Opponent = :officer) -> Desk {
  Desk.of(App.new(night, opponent), size)
}

// Returns the text on the screen after these keys are typed.
fn Desk.press(edit self, keys: Str) -> Text {
  @session.send_keys(keys)
  @session.render((edit provider) => with ui.View = edit provider { show(edit @app) }).text()
}

fn Desk.lie_until(edit self, question: Int?) -> Text {
  liar = Liar.new(@app.game.real, 0)
  while @app.game.stage is :asking(_, _) and @app.game.number != question {
    _ = @press("{liar.reply(@app.game)}\r")
  }

  @press("")
}

test "the briefing comes first, beside the chart and the rowing times" {
  screen = Desk.new().press("")
  expect screen.contains("untaxed Gouda at Ashwick") and screen.contains("His notes won't.")
  expect screen.contains("░ Brackby ░")
  expect screen.contains("Culver        50  25   ·  20  35  50")
}

test "the interview shows his evidence and his question" {
  screen = Desk.new().press("\r")
  expect screen.contains(" 2:05am  Hetty at Ashwick")
    and screen.contains("Sworn: not at Ashwick, 1:35am–2:35am")
  expect screen.contains("Question 1 of 14") and screen.contains("Forty wheels of Gouda")
}

test "what he'll write is shown before Enter, and is what he writes" {
  var desk = Desk.new()
  expect desk.press("\rthe inn").contains("So far: I was at ____ (the inn) at 2:05am…")
  line = "I was at Fulmar (the inn) from 2:05am until 2:10am, with Tom."
  expect desk.press("\rful until 2.10 with tom").contains("He'll write: {line}")
  expect desk.press("\r").contains("Question 2 of 14")
  expect desk.app.game.book.entries.last().map(sentence) == line
}

test "a name that he hasn't heard is pointed out, in case it's a slip of the finger" {
  expect Desk.new().press("\rCulver with hety").contains("New to him: Hety.")
  expect not Desk.new().press("\rCulver with hetty").contains("New to him")
}

test "Ctrl-Q quits an interview, and q is just a letter" {
  var desk = Desk.new()
  expect desk.press("\rq").contains("› q") and not desk.session.has_quit()
  _ = desk.press(ctrl_q)
  expect desk.session.has_quit()
}

test "an answer that he can't use stays to be corrected" {
  var desk = Desk.new()
  screen = desk.press("\rCulver or Dunlin\r")
  expect screen.contains("› Culver or Dunlin") and screen.contains("Tell me what did happen")
  expect desk.app.game.transcript.size == 1
}

test "Escape takes back an unfinished answer" {
  var desk = Desk.new()
  expect desk.press("\rAshwick\r").contains("So far: I was at Ashwick")
  expect desk.press("\x1b").contains("So far: I was at ____")
}

test "old answers scroll away, even in a tall window" {
  var desk = Desk.new((120, 200))
  _ = desk.press("\r")
  expect desk.lie_until(3).contains("the vicar")
  expect not desk.lie_until(4).contains("the vicar")
}

test "an accusation quotes both halves of the clash" {
  var desk = Desk.new((160, 24))
  screen = desk.press("\rCulver for 5 minutes with Hetty\r")
  expect screen.contains("“The sexton saw Hetty at Ashwick at 2:05am.”")
  expect screen.contains("“I was at Culver from 2:05am until 2:10am, with Hetty.”")
  expect screen.contains("That puts Hetty at both Ashwick and Culver at 2:05am.")
  expect desk.press(ctrl_r).contains("Question 1 of 14") and desk.app.night == 0
}

test "a narrow window swaps the conversation for the chart" {
  var desk = Desk.new((50, 24))
  expect not desk.press("\r").contains("Minutes' row")
  expect desk.press("\t").contains("Minutes' row")
  expect desk.press("\t").contains("His sightings")
}

test "no keys in any window make it panic" (keys: Text, columns: u8, rows: u8) {
  set_time_limit(480s)
  var desk = Desk.new((columns, rows % 60))
  _ = desk.press("\r{keys}\r{keys}\r")
  expect desk.app.game.number >= 1
}

test "a survivor watches both nights play out" {
  var desk = Desk.new()
  _ = desk.press("\r")
  start = desk.lie_until(none)
  expect start.contains("The night you told                       The night you had")
  expect start.contains("muffled the oars") and not start.contains("landed the Gouda")

  for _ in 0..240 {
    desk.session.advance(40ms)
    _ = desk.press("")
  }

  end = desk.press("")
  expect end.contains("1:35–2:35  Ashwick landed the Gouda") and end.contains("the vicar")
  expect end.char_list().count(char => char is '⠁'..='⣿') > 80
  expect desk.session.next_timeout() is none
  expect desk.press(" ") == start and desk.press(" ") == end
  expect desk.press(ctrl_n).contains("Last night you landed")
}

test "a narrow window stacks the two nights" {
  var desk = Desk.new((50, 60))
  _ = desk.press("\r")
  _ = desk.lie_until(none)
  screen = desk.press(" ")
  expect screen.contains("\nThe night you told") and screen.contains("\nThe night you had")
}

const down = "\x1b[B"
const too_small = "The window is too small."

fn pasted(text: Str) -> Text { "\x1b[200~{text}\x1b[201~" }

// Where a text wraps depends on the window, so the tests below compare texts without their spaces.
fn squeezed(text: Str) -> Text { text.words().list().join("") }

// Returns words that never repeat, so that one part of a preview can't pass for another.
// They count in letters, since a name can't hold a digit.
fn rambling(words: Size) -> Text {
  List
    .filled_by(words, at => "W" + "{at}".bytes.map(digit => "{Char(digit - '0' + 'q')}").join(""))
    .join(" ")
}

// Returns what's to the left of the chart.
fn text_pane(screen: Str, columns: Size) -> Text {
  chars = screen.lines().flat_map(line => copy line.char_list().first_items(text_width(columns)))
  squeezed(chars.map(char => "{char}").join(""))
}

// Returns what's under the input, which follows the last rule, down to the first line of help.
fn preview_on(screen: Str) -> Text {
  lines = screen.lines()
  rule = lines.find_last_where(line => line.starts_with("─")) else return ""
  below = lines[rule + 2..]
  end = below.find_where(line => line.cut(' ').0 is "↓" | "tab" | "down" | "escape")
    else panic("there's no help")
  squeezed(below[..end].join(" "))
}

// Returns the statement that he last wrote down, or the one that he accused you over.
fn Desk.last_statement(self) -> notebook.Entry? {
  if @app.game.stage is :accused(clash) { clash.later } else { @app.game.book.entries.last() }
}

// Returns whether these previews, in order, showed every part of the text.
fn was_shown(text: Str, previews: [Text]) -> Bool {
  whole = copy squeezed(text).bytes
  var seen = 0
  for preview in previews {
    for start in 0..=seen {
      size = min(preview.size, whole.size - start)
      if whole[start..start + size] == preview.bytes[..size] { seen = max(seen, start + size) }
    }
  }

  seen == whole.size
}

test "a window that's too small for the question and the preview takes no answer" {
  var desk = Desk.new((20, 5), night: 7)
  expect squeezed(desk.press("\rCulver until 2 with Tom\r")).contains(squeezed(too_small))
  expect desk.app.game.transcript.size == 1
  _ = desk.press(ctrl_q)
  expect desk.session.has_quit()
}

test "what's been typed outlasts a window that was too small" {
  var desk = Desk.new()
  _ = desk.press("\rCulver until 3 with Tom")
  desk.session.resize((80, 8))
  expect desk.press("\r").contains(too_small) and desk.app.game.number == 1
  desk.session.resize((80, 24))
  expect desk.press("").contains("He'll write: I was at Culver")
  expect desk.press("\r").contains("Question 2 of 14")
}

test "in any window, he takes an answer only with his sightings, his question and the preview" {
  set_time_limit(120s)
  for columns in [0, 1, 19, 20, 27, 36, 50, 73, 74, 80, 130] {
    for rows in 0..32 {
      var desk = Desk.new((columns, rows))
      screen = desk.press("\r{pasted("Culver until 3 with 老汤姆")}")
      (game, pane) = (copy desk.app.game, text_pane(screen, columns))
      var previews: List<Text> = [preview_on(screen)], last = screen
      while last.contains("↓") {
        last = desk.press(down)
        previews.push(preview_on(last))
      }

      _ = desk.press("\r")
      if desk.app.game.number == 1 {
        expect previews == [""] and (columns < 36 or rows < 20)
        continue
      }

      expect pane.contains(squeezed(game.transcript[0].text))
        and squeezed(last).contains("ctrl+qquit")
      expect pane.contains("12:30amyouatEelmouth,withHetty") and pane.contains("1:35am–2:35am")
      expect was_shown(
        "He'll write: I was at Culver from 2:05am until 3:00am, with 老汤姆.",
        previews,
      )
    }
  }
}

test "a long preview has to be read to its end, and again once it's edited" {
  var desk = Desk.new()
  _ = desk.press("\r{pasted("{rambling(425)} in Culver until 3 with Tom")}")
  expect desk.app.typed.size > 2000
  for ending in ["with Tom.", "with Tomb."] {
    for _ in 0..3 {
      expect desk.press("\r").contains("↓ Read on first.") and desk.app.game.number == 1
      _ = desk.press(down)
    }

    expect preview_on(desk.press("")).contains(squeezed(ending))
    if ending == "with Tom." { expect desk.press("b").contains("He'll write:") }
  }

  expect desk.press("\r").contains("Question 2 of 14")
}

test "however long the names and places so far, 80 by 24 has room to answer" {
  set_time_limit(120s)
  var desk = Desk.new()
  _ = desk.press("\r")
  liar = Liar.new(desk.app.game.real, 0, flourish: " {rambling(400)}")
  while desk.app.game.stage is :asking(_, _) {
    said = desk.app.game.transcript.size
    var screen = desk.press(pasted(liar.reply(desk.app.game)))
    while screen.contains("↓") { screen = desk.press(down) }
    _ = desk.press("\r")
    expect desk.app.game.transcript.size > said
  }

  expect desk.app.game.stage is :cleared
  expect desk.app.game.transcript.any(line => line.speaker is :officer and line.text.size > 1000)
}

test "whatever is typed or resized, he acts only on a statement that was shown in full" {
  set_time_limit(120s)
  var acted_on = 0, acted_on_pages = 0
  for seed in 0..24 {
    var rng = random.new(seed), desk = Desk.new(), previews = List<Text>()
    liar = Liar.new(desk.app.game.real, seed, flourish: " {rambling(1 + 8 * seed)}")
    _ = desk.press("\r")
    for _ in 0..80 {
      if desk.app.game.stage is not :asking(_, _) { break }
      keys: Text = match rng.below(12) {
        0..=2 => "\x15{pasted(liar.reply(desk.app.game))}"
        3 => pasted(" with {rambling(rng.below(150))}")
        4..=6 => "\r"
        7..=9 => down
        10 => wording.pick(["\t", "\x7f", "x"], edit rng)
        else => {
          desk.session.resize((15 + rng.below(80), 14 + rng.below(20)))
          ""
        }
      }

      before = desk.last_statement()
      screen = desk.press(keys)
      if desk.last_statement() is some(entry) and before != entry {
        shown = "He'll write: {sentence(entry)}"
        expect keys == "\r" and was_shown(shown, previews)
        acted_on += 1
        if not was_shown(shown, previews.last_items(1)) { acted_on_pages += 1 }
        previews.clear()
      }

      previews.push(preview_on(screen))
    }
  }

  expect acted_on > 15 and acted_on_pages > 3
}

test "the screen has every rowing time, and they're the same at each question" {
  table_rows: List<Text> = [
    "Minutes' row Ash Bra Cul Dun Eel Ful",
    "Ashwick        ·  25  50  55  40  20",
    "Brackby       25   ·  25  40  35  35",
    "Culver        50  25   ·  20  35  50",
    "Dunlin        55  40  20   ·  25  50",
    "Eelmouth      40  35  35  25   ·  25",
    "Fulmar        20  35  50  50  25   ·",
  ]
  var desk = Desk.new(each((80, 24), (80, 18)))
  _ = desk.press("\r")
  for question in 1..=agenda.size {
    screen = desk.lie_until(question)
    expect desk.app.game.number == question and table_rows.all(row => screen.contains(row))
  }
}

test "all that he holds against you is on screen, on any night" {
  for night in 0..50 {
    var desk = Desk.new(night: night)
    lines = desk.press("\r").lines().map(line => "{line}")
    entries = copy desk.app.game.book.entries
    for at, entry in entries.filter(entry => entry.placed_witness() is none) {
      (line, span) = (lines[2 + at], entry.fact.span)
      parts: List<Text> = match entry.fact.whereabouts {
        :ashore(harbor, company) => ["  you at {harbor.title}"] + company.names
        :other_at(name, harbor) => ["  {name} at {harbor.title}"]
        :not_at(harbor) => ["not at {harbor.title}"]
        :at_sea => panic("nobody is seen at sea")
      }

      expect parts.all(part => line.contains(part))
      expect line.contains(clock(span.from)) and line.contains(clock(span.until))
    }

    // Where a witness was can only count against someone who names him.
    for entry in entries {
      name = entry.placed_witness() else continue
      for answer in ["with {name}", "Culver for 0 minutes with {name}"] {
        shown = preview_on(desk.press("\x15{pasted(answer)}"))
        expect shown.contains(squeezed("His witness: {sentence(entry)}"))
          and not shown.contains("Newtohim")
      }
    }
  }
}

test "an accusation over an old answer says which it was, and quotes it as it was previewed" {
  var desk = Desk.new()
  alibi = "I was at Culver (the inn) from 2:05am until 2:30am, with my aunt."
  expect preview_on(desk.press("\rthe inn in Culver until 2:30 with my aunt"))
    .contains(squeezed(alibi))
  _ = desk.press("\r")
  _ = desk.press("the loft for 0 minutes with Hetty\r")
  _ = desk.press("at sea\r")
  screen = desk.press("the quay from 2:50 until 3:25 with your aunt\r")
  accusation = """
    He puts down his pen.
    At question 1 you told me: “{alibi}”
    And now you tell me: “I was at Brackby (the quay) from 2:50am until 3:25am, with my aunt.”
    It's 25 minutes' row between Culver and Brackby, and you had 20 minutes.
    You're under arrest.
    """
  expect text_pane(screen, 80).contains(squeezed(accusation))
}

test "the ending lists every stay that you told him of" {
  var desk = Desk.new((70, 60))
  _ = desk.press("\r")
  _ = desk.lie_until(none)
  told = squeezed(desk.press(" ").cut_text("The night you had").0)
  stops = story.stops(desk.app.game.book.entries)
  rows = stops.map(stop => "{stop.span.digits()} {stop.harbor.title} {stop.note}")
  expect told.ends_with(squeezed(rows.join(" "))) and told.contains("thevicar")
}

test "an accusation isn't hidden behind the chart in a narrow window" {
  var desk = Desk.new((60, 24))
  screen = desk.press("\r\tCulver for 5 minutes with Hetty\r")
  expect screen.contains("“The sexton saw Hetty at Ashwick at 2:05am.”")
}

test "whatever he says next is on screen, however often you've looked at the chart" {
  set_time_limit(120s)
  for seed in 0..6 {
    var rng = random.new(seed), desk = Desk.new((40 + 6 * seed, 24))
    liar = Liar.new(desk.app.game.real, seed)
    var screen = desk.press("{"\t".repeat(seed)}\r")
    while desk.app.game.stage is :asking(_, _) {
      said = desk.app.game.transcript.last() else panic("he asked nothing")
      expect squeezed(screen).contains(squeezed(said.text))
      _ = desk.press("\t".repeat(rng.below(3)))
      has_begun = desk.app.game.stage is :asking(asked, current) and current != asked.draft
      screen = if has_begun and rng.chance(0.1) {
        desk.press("\x1b")
      } else {
        desk.press("{pasted(liar.reply(desk.app.game))}\r")
      }
    }
  }
}

test "a narrow window has the rowing times to Fulmar" {
  expect squeezed(Desk.new((30, 30)).press("\r\t")).contains("As·2550554020")
}

test "in any window in which he takes an answer, every rowing time can be read" {
  set_time_limit(120s)
  var playable = 0
  for columns in 19..=75 {
    for rows in [18, 24, 40] {
      var desk = Desk.new((columns, rows))
      if squeezed(desk.press("\r")).contains(squeezed(too_small)) { continue }
      playable += 1
      lines = desk.press("\t").lines().map(line => line.words().map(word => "{word}"))
      expect lines.any(
        words => words.size >= 6
          and Harbor.all.all(to => to.title.starts_with(words.last_items(6)[Int(to)]))
      )
      for from in Harbor.all {
        minutes = Harbor.all.map(to => if to == from { "·" } else { "{rowing_minutes(from, to)}" })
        expect lines.any(
          words => words.size >= 7
            and words.last_items(6) == minutes
            and from.title.starts_with(words[words.size - 7])
        )
      }
    }
  }

  expect playable > 100
}

// Faces him, and gives these answers.
fn Desk.after(
  answers: [Text],
  opponent: Opponent = :officer,
  size: Window = (80, 24),
  night: Int = 7,
) -> Desk {
  var desk = Desk.new(size, night, opponent)
  for answer in [""] + answers { _ = desk.press("{answer}\r") }
  desk
}

// Gives an answer that has to cost nothing, clears it away, and returns his objection to it.
fn Desk.objection_to(edit self, answer: Str) -> Text {
  before = copy @app.game
  shown = preview_on(@press("{answer}\r"))
  expect @app.refused == answer and @app.game.stage == before.stage
  expect @app.game.transcript == before.transcript and @app.game.book.entries == before.book.entries
  _ = @press("\x15")
  shown
}

fn Desk.last_companions(self) -> List<Text> { cast.names_in(@app.game.book.entries.last_items(1)) }

test "calling him sir or officer adds nobody to the story" {
  var desk = Desk.after(officers_first_six())
  expect desk.press("").contains("1:55am")
  expect desk.press("Tom, sir\rCulver, officer\r").contains("Question 8 of 14")
  expect desk.last_statement().map(sentence)
    == "I was at Culver at 1:55am, with Tom and nobody else."
}

test "he objects to a name with a remark in it, and the question stands" {
  var desk = Desk.after(officers_first_six())
  for (answer, name) in [
    ("Tom again", "Tom Again"),
    ("Tom too", "Tom Too"),
    ("Tom sir", "Tom Sir"),
    ("the same", "the same"),
    ("Tom, as before", "As Before"),
  ] {
    expect desk.objection_to(answer).contains(squeezed("‘{name}’"))
  }

  expect desk.press("").contains("Question 7 of 14")
  expect desk.press("Tom\rCulver\r").contains("Question 8 of 14")
}

test "stray words aren't witnesses, though Sir John and the officer may be" {
  var desk = Desk.after([])
  for (answer, name) in [
    ("Culver with Tom 1-2", "Tom 1"),
    ("Culver until 2 with Tom and then Ann", "Then Ann"),
    ("Culver until 2 with Tom, who is my cousin", "Who Is My Cousin"),
  ] {
    expect desk.objection_to(answer).contains(squeezed("‘{name}’"))
  }

  _ = desk.press("Culver until 2 with Sir John, Thomas and the officer\r")
  expect desk.last_companions() == ["Sir John", "Thomas", "the officer"]
}

test "a story that changes to a friend's Tom or to your own wife doesn't pass" {
  (first, later) = each(("a friend of Tom", "Tom"), ("Tom's wife", "my wife"))
  var desk = Desk.after(officers_first_six(first))
  expect preview_on(desk.press(later)).contains(squeezed("New to him: {later}."))
  expect desk.press("\rCulver\r").contains("At question 1 you told me:")
  expect desk.app.game.stage is :accused(clash) and clash.earlier.source == :answer(1)
}

test "the landlord is the landlord of the Rat, and Tom is Old Tom" {
  (first, later) = each(("the landlord of the Rat", "the landlord"), ("Old Tom", "Tom"))
  var desk = Desk.after(officers_first_six(first))
  expect desk.press("{later}\rCulver\r").contains("Question 8 of 14")
  expect desk.last_companions() == [first]
}

test "two names in one list are two companions" {
  people: List<Text> = each(["Old Tom", "Tom"], ["Tom", "Old Tom"], ["the wife of Tom", "Tom"])
  expect Desk.after(["Culver until 2 with {people.join(" and ")}"]).last_companions() == people
}

test "a harbor that you'd left, or hadn't reached, isn't where you were" {
  var desk = Desk.after([])
  for answer in [
    "I had left Eelmouth by then",
    "leaving Eelmouth",
    "heading for Dunlin",
    "sailing to Dunlin",
  ] {
    expect desk.objection_to(answer).contains(squeezed("where you were at that minute"))
  }

  expect desk.press("from Culver\r").contains("So far: I was at Culver at 1:45am")
}

test "rowing to a harbor is being at sea" {
  desk = Desk.after(officers_first_six()[..2] + ["rowing to Dunlin"])
  expect desk.last_statement().map(sentence) == "I was at sea at 12:20am."
}

fn Desk.arrested(size: Window = (80, 24)) -> Desk {
  Desk.after(["Eelmouth until 2 with Tom"], size: size)
}

fn Desk.survived(size: Window = (80, 24)) -> Desk {
  var desk = Desk.after([], size: size)
  _ = desk.lie_until(none)
  desk
}

test "an accusation stays while you go on typing, until Ctrl-R" {
  var desk = Desk.arrested()
  accusation = desk.press("")
  expect accusation.contains("You're under arrest.")
  expect desk.press("no, not quite right\r") == accusation and not desk.session.has_quit()
  expect desk.press(ctrl_r).contains("Question 1 of 14") and desk.app.night == 7
}

test "an ending stays while you go on typing, until Ctrl-N" {
  var desk = Desk.survived()
  ending = desk.press("")
  expect ending.contains("You may go.")
  expect desk.press("nrq\r") == ending and not desk.session.has_quit()
  expect desk.press(ctrl_n).contains("Last night you landed")
}

// Returns both verdicts, in a window that holds them and in one where they scroll.
fn verdicts() -> List<Desk> {
  [(80, 24), (40, 20)].flat_map(size => [Desk.arrested(size), Desk.survived(size)])
}

test "no text that's typed or pasted leaves a verdict, or changes what it says" {
  set_time_limit(120s)
  var texts = List.filled_by(95, at => "{Char(u8(32 + at))}") + ["\r", "\n", "é", "老"]
  texts.push(pasted("nrq\r{ctrl_n}{ctrl_r}{ctrl_q}"))
  var desks = verdicts()
  for edit desk in desks {
    screen = desk.press("")
    for text in texts {
      // Twice, since a second Space takes the replay back to its start.
      _ = desk.press(text)
      expect desk.press(text) == screen and not desk.session.has_quit()
    }
  }
}

test "each verdict's help line gives the keys that leave it, and they work" {
  key = each(ctrl_n, ctrl_q, ctrl_r)
  var desks = verdicts()
  for edit desk in desks {
    help = squeezed("ctrl+r retry this night  ctrl+n new night  ctrl+q quit")
    expect squeezed(desk.press("")).contains(help)
    _ = desk.press(key)
    expect desk.session.has_quit() == (key == ctrl_q) and desk.app.is_briefing == (key == ctrl_n)
    expect (desk.app.game.stage is :asking(_, _)) == (key != ctrl_q)
    if key == ctrl_r { expect desk.app.night == 7 and desk.app.game.number == 1 }
  }
}

fn Desk.title(edit self) -> Text { @press("").lines()[0] }

test "i on the briefing changes opponents, and the briefing gives the chosen one's rules" {
  for night in 0..20 {
    var desk = Desk.new(night: night)
    officers = desk.press("")
    expect officers.contains("i send for the Inspector") and not desk.title().contains("Inspector")
    expect not officers.contains("minutes")
    rules = text_pane(desk.press("i"), 80)
    for rule in [
      "More than 20 minutes",
      "someone new",
      "over 60 minutes",
      "each name is one person.",
    ] {
      expect rules.contains(squeezed(rule))
    }

    expect desk.title() == "An Alibi in the Fog · the Inspector · night {night}"
    expect desk.press("i") == officers
  }
}

test "Ctrl-R and Ctrl-N keep the opponent" {
  var desk = Desk.new(night: 7)
  first_question = desk.press("i\r")
  expect desk.title().contains("Inspector") and desk.title().ends_with("Question 1, 3 holes left")
  expect desk.press("Eelmouth until 2 with Tom\r").contains("You're under arrest.")
  expect desk.title().contains("Inspector") and desk.title().ends_with("question 1, 3 holes left")
  expect desk.press(ctrl_r) == first_question
  _ = desk.press("Eelmouth until 2 with Tom\r")
  expect text_pane(desk.press(ctrl_n), 80).contains(squeezed("the Inspector wants the whole night"))
  expect desk.press("i\r").contains("Question 1 of 14") and not desk.title().contains("Inspector")
}

test "the title line counts the holes that are left" {
  expect Desk.after(inspectors_first_three, :inspector)
    .title()
    .ends_with("Question 4, 4 holes left")
  expect Desk.after(inspectors_first_three + five_stays, :inspector)
    .title()
    .ends_with("Question 9, 0 holes left")
  short_of_it = five_stays[..4] + ["Dunlin from 2:20 until 2:49 with Eve"]
  expect Desk.after(inspectors_first_three + short_of_it, :inspector)
    .title()
    .ends_with("Question 9, 1 hole left")
}

test "the title line names the Inspector, whatever the window and the night" {
  night = each(7, 99_999, Int.min_value())
  for columns in [20, 30, 38, 50, 60, 74, 80, 130] {
    var desk = Desk.new((columns, 40), night, :inspector)
    expect desk.title().contains("Inspector")
    _ = desk.press("\r")
    expect desk.title().contains("Inspector") and (columns < 38 or desk.title().ends_with("left"))
    _ = desk.press("{desk.app.game.real.landing.harbor.title} for 0 minutes with Tom\r")
    expect desk.app.game.stage is :accused(_) and desk.title().contains("Inspector")
    expect columns < 80
      or desk.title().contains("night {night} ") and desk.title().ends_with("left")
  }
}

test "the preview of a stay in a hole has a blank for each end that he lacks" {
  var desk = Desk.after(inspectors_first_three, :inspector)
  expect desk.press("").contains("So far: I was at ____ from ____ until ____…")
  expect desk.press("Brackby at 11:30").contains("So far: I was at Brackby from ____ until ____…")
  screen = desk.press("\x15Brackby until 12:05\r")
  expect screen.contains("from ____ until 12:05am…") and screen.contains("When did you come?")
  expect desk.press("11:05\r").contains("So far: I was at Brackby from 11:05pm until 12:05am…")
  expect desk.press("Ann")
    .contains("He'll write: I was at Brackby from 11:05pm until 12:05am, with Ann and nobody")
}

test "a hole's minutes stay in sight through his follow-ups, however long the answers" {
  var desk = Desk.after(inspectors_first_three, :inspector, each((80, 24), (40, 24)))
  for answer in ["the inn {rambling(400)}", "Brackby", "11:05", "12:05", "Ann {rambling(400)}"] {
    var screen = desk.press(pasted(answer))
    loop {
      expect desk.app.game.number == 4 and screen.contains("Missing: 11:01pm until 1:44am")
      if not screen.contains("↓") { break }
      screen = desk.press(down)
    }

    _ = desk.press("\r")
  }

  expect desk.press("").contains("Missing: 12:06am until 1:44am")
  expect not Desk.after(inspectors_first_three + five_stays, :inspector)
    .press("")
    .contains("Missing")
}

test "at 80 by 24, a question about a hole is shown whole, beside the chart" {
  screen = Desk.after(inspectors_first_three, :inspector).press("")
  asked = "I have nothing for you from 11:01pm until 1:44am. Where did you put in?"
  expect text_pane(screen, 80).contains(squeezed(asked)) and screen.contains("░ Brackby ░")
}

test "the Inspector's objections cost nothing, and he gives no warning of a clash" {
  var desk = Desk.after(inspectors_first_three, :inspector)
  expect desk.objection_to("at sea").contains(squeezed("Not the sea."))
  expect desk.objection_to("Brackby from 11:05 until 12:06 with Ann").contains("61minutes")
  expect preview_on(desk.press("Culver from 11:10 until midnight with Ann")) == squeezed(
    "He'll write: I was at Culver from 11:10pm until 12:00am, with Ann. New to him: Ann."
  )
  expect desk.press("\r").contains("At question 2 you told me:")
}

// Keeps to the story so far until he lets you go, and skips the replay.
fn Desk.keep_to_story(edit self) -> Text {
  while @app.game.stage is :asking(_, _) {
    @app.typed = plodder.reply(@app.game)
    @app.submit(Page { top: 0, end: 0, is_last: true })
  }

  @press(" ")
}

test "the ending says that you beat the Inspector, and in how many questions" {
  var desk = Desk.after(inspectors_first_three + five_stays, :inspector)
  expect desk.keep_to_story().contains("You beat the Inspector in 17 questions.")
  expect desk.title().contains("Inspector") and not Desk.survived().press("").contains("Inspector")
  _ = desk.press(ctrl_r)
  expect desk.title().ends_with("Question 1, 3 holes left")
}

test "however many stays you gave the Inspector, the ending scrolls to each" {
  set_time_limit(120s)
  (answers, stays) = each((inspectors_first_three + five_stays, 8), (List<Text>(), 238))
  var desk = Desk.after(answers, :inspector, each((80, 24), (60, 24)))
  _ = desk.keep_to_story()
  var screens: List<Text> = [desk.press("\x1b[H")]
  while screens.size == 1 or screens[screens.size - 1] != screens[screens.size - 2] {
    screens.push(desk.press(down.repeat(2)))
  }

  // Where the two nights are side by side, the one that you told is on the left.
  told = screens.map(
    screen => text_pane(screen, if screen.contains("told   ") { 80 } else { 60 }).replace("┃", "")
  )
  for entry in desk.app.game.book.entries {
    if not (entry.source is :answer(question) and question <= stays) { continue }
    parts = cast.names_in([entry]).map(name => "{name}({entry.fact.span.digits()})")
    expect told.any(
      text => parts.all(part => text.contains(part))
        and text.contains(squeezed(entry.setting else ""))
    )
  }
}

const offer_help = "ctrl+x change my story"

// Returns whether the text is on an 80-column screen, to the left of the chart and any scroll bar.
fn says(screen: Str, text: Str) -> Bool {
  text_pane(screen, 80).replace("┃", "").contains(squeezed(text))
}

// Checks that you're under arrest over this quotation, and can't change your story.
fn Desk.expect_no_offer(edit self, quoted: Str) {
  screen = @press("")
  expect says(screen, quoted) and says(screen, "You're under arrest.")
  expect not screen.contains("ctrl+x") and @press(ctrl_x) == screen
}

test "Ctrl-X strikes out the quoted answer, and the interview goes on" {
  var desk = Desk.after(inspectors_first_three + [too_soon], :inspector)
  accusation = desk.press("")
  expect says(accusation, "At question 2 you told me:") and accusation.contains(offer_help)
  expect desk.press("x marks the spot\r{pasted(ctrl_x)}") == accusation
  screen = desk.press(ctrl_x)
  expect says(screen, "He strikes out your answer to question 2.")
  expect says(screen, "I have nothing for you from 12:01am until 1:44am.")
  expect desk.title().ends_with("Question 5, 4 holes left") and desk.app.typed == ""
}

test "you can change your story only once, until Ctrl-R or Ctrl-N" {
  var desk = Desk.after(inspectors_first_three + [too_soon], :inspector)
  (accusation, changed) = (desk.press(""), desk.press(ctrl_x))
  _ = desk.press("Fulmar from 12:10 until 12:30 with Dick\r")
  desk.expect_no_offer("At question 4 you told me:")

  if each(ctrl_r, ctrl_n) == ctrl_n {
    _ = desk.press(ctrl_n)
    expect desk.app.is_briefing and desk.app.game.struck is none
  } else {
    _ = desk.press(ctrl_r)
    for answer in inspectors_first_three + [too_soon] { _ = desk.press("{answer}\r") }
    expect desk.press("") == accusation and desk.press(ctrl_x) == changed
  }
}

test "you can't strike out your oath, a sighting, a witness or your alibi" {
  Desk.after(["Eelmouth until 2 with Tom"], :inspector).expect_no_offer("You swore this morning:")
  for (answer, quoted) in [
    ("Culver from 12:30 until 1:30 with Ann and Silas", "saw Silas at Eelmouth"),
    ("Ashwick from 11:05 until 11:10 with Ann", "saw you at Brackby"),
    ("Ashwick from 12:30 until 1:30 with Ann", "At question 1 you told me:"),
  ] {
    Desk.after(inspectors_first_three + [answer], :inspector).expect_no_offer(quoted)
  }

  var desk = Desk.new()
  _ = desk.press("\rCulver for 0 minutes with the sexton\r")
  desk.expect_no_offer("The sexton was at Ashwick")
}

test "a name that was only in the struck answer is new to him again" {
  var answers = inspectors_first_three + [too_soon]
  answers[1] = "the inn until 11 with Silas and Meg"
  var desk = Desk.after(answers, :inspector)
  _ = desk.press(ctrl_x)
  expect preview_on(desk.press("Dunlin from 12:25 until 1:20 with Meg"))
    .contains(squeezed("New to him: Meg"))
  expect desk.press("\r").contains("Question 6,") and desk.last_companions() == ["Meg"]
}

test "the officer lets you change your story too" {
  var desk = Desk.after(officers_first_six()[..2] + ["Culver from 11:10 until 1 with only Ann"])
  expect says(desk.press(""), "At question 2 you told me:") and desk.press("").contains(offer_help)
  screen = desk.press(ctrl_x)
  expect screen.contains("Question 4 of 14") and says(screen, "saw you at Dunlin")
  expect says(screen, "He strikes out your answer to question 2.")
}

test "a second arrest over the same statement says what was struck, from its top" {
  var desk = Desk.after(inspectors_first_three + too_soon_twice, :inspector)
  desk.session.resize((80, 12))
  expect desk.press("\x1b[F").contains(offer_help)
  expect says(desk.press(ctrl_x), "He strikes out your answer to question 2.")
  desk.session.resize((80, 24))
  desk.expect_no_offer("At question 4 you told me:")
}

test "he says why he won't let you change your story to a long time at sea" {
  for night in 0..40 {
    (game, told) = inspector.asked_where_again(night) else continue
    if told.fact.span.until - told.fact.span.from < 50 { continue }
    answers = game.transcript.filter(line => line.speaker is :player).map(line => line.text)
    at_sea = "at sea {wording.when(told.fact.span)}"
    var desk = Desk.after(answers + [at_sea], :inspector, night: night)
    return desk.expect_no_offer("He won't trade that stay for so long at sea.")
  }

  panic("he never asked about a long stay")
}

test "the chart gives way to what he says after a change of story" {
  var desk = Desk.after(inspectors_first_three + [too_soon], :inspector, (60, 24))
  expect desk.press("\t").contains("Minutes' row")
  expect desk.press(ctrl_x).contains("He strikes out your answer to question 2.")
}

test "the ending says that you changed your story, and has nothing of the struck answer" {
  var answers = inspectors_first_three + [too_soon]
  answers[1] = each(answers[1], "the inn until 11 with Silas and Meg")
  var desk = Desk.after(answers, :inspector)
  _ = desk.press(ctrl_x)
  for answer in four_stays { _ = desk.press("{answer}\r") }
  ending = desk.keep_to_story()
  expect ending.contains("You beat the Inspector in 16 questions. You changed your story once.")
  expect ending.contains("You made up 6 people and 1 place.")

  desk.session.resize((80, 40))
  whole = desk.press("")
  expect whole.contains("10:45       Brackby with Silas") and whole.contains("the chapel")
  expect not whole.contains("inn") and not whole.contains("Meg")
}

test "the officer's ending says that you changed your story, only if you did" {
  var desk = Desk.after(officers_first_six()[..2] + ["Culver from 11:10 until 1 with only Ann"])
  _ = desk.press("{ctrl_x}{officers_first_six()[3]}\r")
  expect desk.keep_to_story().contains("\nYou changed your story once.")
  expect desk.app.game.number == 14 and not Desk.survived().press("").contains("changed")
  expect not Desk.after(inspectors_first_three + five_stays, :inspector)
    .keep_to_story()
    .contains("changed")
}

test "at 80 by 24, the conversation says what he struck, at any question" {
  set_time_limit(120s)
  var changed = 0
  for night in 0..12 {
    var desk = Desk.of(App.new(night, is_briefing: false))
    liar = Liar.new(desk.app.game.real, night, flourish: " {rambling(1 + 40 * (night % 2))}")
    while desk.app.game.stage is :asking(_, _) {
      for slip in ["Culver", "Dunlin", "Fulmar", "no", "Ann {rambling(80)} at Culver"] {
        var app = copy desk.app
        app.typed = slip
        app.submit(Page { top: 0, end: 0, is_last: true })
        :strike(question) = app.game.offer() else continue
        var slipped = Desk.of(app)
        expect slipped.press("").contains(offer_help)
        screen = slipped.press(ctrl_x)

        // His next question comes first, and one that quotes the long name needs all the room.
        if slipped.app.game.transcript.last() is some(line) and line.text.contains(rambling(40)) {
          continue
        }

        expect says(screen, "He strikes out your answer to question {question}.")
        changed += 1
      }

      desk.app.typed = liar.reply(desk.app.game)
      desk.app.submit(Page { top: 0, end: 0, is_last: true })
    }
  }

  expect changed > 20
}

// Faces the officer or the Inspector on night 7, and gives these answers.
fn Desk.with_either(answers: [Text]) -> Desk { Desk.after(answers, each(Opponent.all)) }

// Returns the preview of an answer, and clears the answer away.
fn Desk.preview_of(edit self, answer: Str) -> Text {
  shown = preview_on(@press(answer))
  _ = @press("\x15")
  shown
}

test "the dancing master is a name, in either order, and isn't the singing nun" {
  first: List<Text> = ["Culver until 2", "the dancing master and Tom"]
  expect Desk.with_either(first[..1])
    .preview_of(first[1])
    .ends_with(
      squeezed(
        "with the dancing master and Tom and nobody else. New to him: the dancing master and Tom."
      )
    )

  told = first + officers_first_six()[1..]
  expect Desk.after(told + ["Tom and the dancing master at Culver"]).app.game.number == 8
  changed = Desk.after(told + ["Tom and the singing nun at Culver"])
  expect changed.app.game.stage is :accused(clash) and clash.earlier.source == :answer(1)
}

test "he objects to cutting words off a name if more of the list may be in them, and quotes them" {
  var desk = Desk.with_either(["Culver until 2"])
  for (answer, quoted) in [
    ("my brother in law and Tom", "in law and Tom"),
    ("my brother in law, Tom", "in law, Tom"),
    ("the man from Dunlin and Tom", "from Dunlin and Tom"),
    ("Tom at Culver and Ann", "at Culver and Ann"),
    ("Tom at the Fox and Hounds", "at the Fox and Hounds"),
    ("Tom and Singing Sam", "and Singing Sam"),
    ("my brother in law and under butler Jim", "in law and under butler Jim"),
  ] {
    expect desk.objection_to(answer).contains(squeezed("‘{quoted}’"))
  }
}

test "a pastime, a harbor or nobody else can follow a name" {
  answer: Text = each("Tom playing cards", "Tom at Culver and nobody else")
  expect Desk.with_either(["Culver until 2", answer]).last_statement().map(sentence)
    == "I was at Culver from 1:45am until 2:00am, with Tom and nobody else."
}

test "a place that the preview shows can have an and in it, after a name" {
  desk = Desk.with_either(["Culver until 2 with Tom at the Fox and Hounds"])
  expect desk.last_statement().map(sentence)
    == "I was at Culver (the Fox and Hounds) from 1:45am until 2:00am, with Tom."
}

test "a plain time is read, whatever comes after it" {
  (answer, written) = each(
    ("Culver from 12 midnight till 2 with Tom", "Culver from 12:00am until 2:00am"),
    ("Culver until 2 in the morning with Tom", "Culver from 1:45am until 2:00am"),
    ("Culver until half-past two with Tom", "Culver from 1:45am until 2:30am"),
    (
      "Culver until 2 waiting for Silas with Tom",
      "Culver (waiting for Silas) from 1:45am until 2:00am",
    ),
    (
      "the Three Tuns in Culver until 2 with Tom",
      "Culver (the Three Tuns) from 1:45am until 2:00am",
    ),
  )
  expect Desk.after([answer]).last_statement().map(sentence) == "I was at {written}, with Tom."
}

test "a stay by yourself keeps its end" {
  desk = Desk.with_either([officers_first_six()[0], "the inn until 11 by myself"])
  expect desk.last_statement().map(sentence)
    == "I was at Brackby (the inn) from 10:45pm until 11:00pm, alone."
}

test "quarter till two is 1:45" {
  desk = Desk.with_either(["Culver", "quarter till two", "Tom"])
  expect desk.last_statement().map(sentence)
    == "I was at Culver at 1:45am, with Tom and nobody else."
}

test "when you left isn't taken for when you came" {
  var desk = Desk.after(inspectors_first_three + ["Brackby"], :inspector)
  expect desk.objection_to("I left at 12:05").contains(squeezed("when you left"))
}

test "1 hr 30 mins is 90 minutes, which hides no clash and is over the Inspector's limit" {
  length: Text = each("for 1 hr 30 mins", "for 1 hour 30 mins")
  expect Desk.after(["Culver"]).preview_of(length).contains(squeezed("from 1:45am until 3:15am"))
  expect Desk.after(["Culver", length, "Tom"]).app.game.stage is :accused(clash)
    and clash.earlier.fact.harbor() == :dunlin
  expect Desk.after(["Culver"], :inspector)
    .objection_to(length)
    .contains(squeezed("That's 90 minutes."))
}

test "2 hrs 15 minutes isn't 15 minutes" {
  expect Desk.after(["Culver"]).preview_of("for 2 hrs 15 minutes").contains("until4:00am")
}

test "1 hour 30mins isn't an hour" {
  expect Desk.with_either(["Culver"]).objection_to("for 1 hour 30mins").contains("Beexact")
}

test "your wife isn't another man's" {
  (his, written) = each(("his wife", "his wife"), ("Silas' wife", "Silas' Wife"))
  var desk = Desk.after(officers_first_six("Tom and {his}"))
  expect preview_on(desk.press("Tom and my wife at Culver"))
    .contains(squeezed("New to him: my wife."))
  expect desk.press("\r").contains("At question 1 you told me:")

  kept = Desk.after(officers_first_six("Tom and {his}") + ["Tom and {his} at Culver"])
  expect kept.app.game.number == 8 and kept.last_companions() == ["Tom", written]
}

test "your wife is new to the Inspector, though he has heard of Tom's" {
  var desk = Desk.after(
    officers_first_six("Tom and his wife")[..1] + inspectors_first_three[1..],
    :inspector,
  )
  shown = preview_on(desk.press("Brackby from 11:05 until 12 with my wife"))
  expect shown.contains(squeezed("New to him: my wife."))
  _ = desk.press("\r")
  expect desk.app.game.number == 5 and desk.last_companions() == ["my wife"]
}

test "inns in three harbors are three places" {
  var desk = Desk.after([
    "the inn in Culver until 2 with only Tom",
    "the inn until 11 with only Silas",
    "at sea",
    "the inn until 3:10 alone",
    "Brackby",
    "at sea",
    "alone at Dunlin",
    "Culver",
    "at sea",
    "no",
    "Culver",
    "10:45 at Brackby",
    "alone at Dunlin",
    "Tom at Culver",
  ])
  expect desk.press(" ").contains("You made up 1 person and 3 places.")
}
