// The screen on which he asks and you answer.
import extra/term_ui as ui
import extra/tui { Frame, Run, Style }
import ./app { App }
import ./cast
import ./draft { Blank, Draft }
import ./interview { Interview, Line }
import ./notebook { Entry }
import ./paging { Room }
import ./palette { alarm, muted, officer, plain, player, strong }
import ./recall { questions_in_sight }
import ./times { Minute, clock }
import ./wording { aside, listed, sentence, when, with_whom }

const least_width = 20

// His own wording always fits in this many cells. A question that quotes a very long name or place
// may lose its start, so that no answer can make the window too small for a later one.
const question_cells = 240

fn sighting_row(entry: Entry) -> Text {
  what = match entry.fact.whereabouts {
    :ashore(harbor, company) => "you at {harbor.title}{with_whom(company)}"
    :other_at(name, harbor) => "{name} at {harbor.title}"
    :at_sea | :not_at(_) => panic("a sighting is always in a harbor")
  }

  "{clock(entry.fact.span.from).pad_start(7)}  {what}"
}

fn evidence(game: Interview, width: Size) -> List<List<Run>> {
  landing = game.real.landing
  oath =
    "Sworn: not at {landing.harbor.title}, {clock(landing.span.from)}–{clock(landing.span.until)}"
  var lines: List<Run> = [Run { text: "His sightings", style: muted }]
  for entry in game.real.evidence {
    if entry.placed_witness() is none { lines.push(Run { text: sighting_row(entry) }) }
  }

  lines.push(Run { text: oath, style: strong })

  // His question may scroll away as he follows it up, so a hole's minutes are kept here.
  if game.stage is :asking(_, draft) and draft.hole is some(hole) {
    lines.push(Run {
      text: "Missing: {clock(hole.from)} until {clock(hole.until)}",
      style: officer,
    })
  }

  lines.flat_map(line => tui.wrap([line], width))
}

fn show_rows(rows: [List<Run>], height: Size) {
  ui.canvas(height: :fixed(height), (edit frame) => {
    for at, row in rows { frame.put_row(0, at, row) }
  })
}

fn run_for(line: Line, is_past: Bool) -> Run {
  match line.speaker {
    :officer => Run { text: line.text, style: Style { ..officer, dim: is_past } }
    :player => Run { text: "› {line.text}", style: Style { ..player, dim: is_past } }
    :narrator => Run { text: line.text, style: Style { italic: true, dim: is_past } }
  }
}

// Old answers go out of sight however tall the window is, since remembering them is the game.
fn draw_transcript(edit frame: Frame, game: Interview) {
  var rows = List<List<Run>>(), question = 0
  for line in game.transcript {
    if line.question < game.number - questions_in_sight { continue }
    if line.question != question { rows.push([]) }
    question = line.question

    // His remark on the last answer is still news.
    is_news = line.speaker is :narrator and line.question == game.number - 1
    rows.append(
      tui.wrap([run_for(line, line.question < game.number and not is_news)], frame.columns)
    )
  }

  for at, row in rows { frame.put_row(0, frame.rows - rows.size + at, row) }
}

pub fn conversation(game: Interview, width: Size) {
  sightings = evidence(game, width)
  show_rows(sightings, sightings.size)
  ui.separator()
  ui.canvas((edit frame) => draw_transcript(edit frame, game))
}

fn clock_or_blank(minute: Minute?) -> Text { minute.map(clock) else "____" }

// Neither end of a stay in a hole is shown until it has been given.
fn times_so_far(draft: Draft) -> Text {
  if draft.hole is none {
    return if draft.span() is some(span) { when(span) } else { "at ____" }
  }

  "from {clock_or_blank(draft.came())} until {clock_or_blank(draft.left())}"
}

// Returns an unfinished statement, with a line for each part that it lacks.
fn with_blanks(draft: Draft) -> Text {
  who = if draft.subject is some(name) { "{wording.capitalized(name)} was" } else { "I was" }
  place = if draft.place is some(:harbor(harbor)) { harbor.title } else { "____" }
  "{who} at {place}{aside(draft.setting)} {times_so_far(draft)}{with_whom(draft.company)}…"
}

// A misspelled name would be a different person, so the player is told which names are new.
fn new_names(draft: Draft, game: Interview) -> Run {
  known = cast.names_in(game.book.entries)
  names = draft.company.names.filter(name => not known.has(name))
  is_noted = not names.is_empty() and draft.place != :sea
  Run { text: if is_noted { " New to him: {listed(names)}." } else { "" }, style: muted }
}

// The sightings have no room for their witnesses, so the player is told where one was on naming
// him.
fn named_witnesses(draft: Draft, game: Interview) -> Run {
  placed = game.real.evidence.filter(
    entry => entry.placed_witness() is some(name)
      and (draft.company.names.has(name) or draft.subject == name)
  )
  Run { text: placed.map(entry => " His witness: {sentence(entry)}").join(""), style: muted }
}

// Shows how he'll take what's been typed, so that nothing is written down by surprise. It never
// says whether that would clash.
fn preview(app: App, current: Draft) -> List<Run> {
  answered = app.preview() catch objection {
    if app.refused == app.typed { return [Run { text: "“{objection.reply}”", style: alarm }] }
    if not app.typed.is_blank() { return [Run { text: "“{objection.reply}”", style: muted }] }
    if current.next_blank() == :agreement { return [] }
    return [Run { text: "So far: {with_blanks(current)}", style: muted }]
  }

  if answered.next_blank() is none and answered.entry(app.game.number) is some(entry) {
    return [
      Run { text: "He'll write: ", style: officer },
      Run { text: sentence(entry), style: strong },
      new_names(answered, app.game),
      named_witnesses(answered, app.game),
    ]
  }

  [
    Run { text: "So far: ", style: muted },
    Run { text: with_blanks(answered), style: plain },
    new_names(answered, app.game),
    named_witnesses(answered, app.game),
  ]
}

// Returns how many of these rows the preview may take without hiding the sightings or what he has
// just asked, or none if that's too few. `width` is the conversation's.
pub fn preview_room(game: Interview, width: Size, rows: Int) -> Room? {
  if width < least_width { return none }
  asked = game.transcript.last() else panic("an interview starts with a question")
  question_rows = min(tui.wrap([run_for(asked, false)], width).size, question_cells.ceil_div(width))

  // The other three are the input and two separators.
  Room.of(rows - evidence(game, width).size - question_rows - 3)
}

pub fn answer_box(edit app: App, current: Draft, columns: Size, room: Room) {
  blank: Blank = current.next_blank() else panic("he's waiting on a finished statement")
  rows = tui.wrap(preview(app, current), columns)
  lines = rows.map(row => row.map(run => run.text).join(""))
  page = app.bookmark.page(lines, room)

  ui.separator()
  ui.row(() => {
    ui.label("› ", style: player)
    if ui.text_input("answer", edit app.typed, placeholder: blank.example) { app.submit(page) }
  })

  // Two rows are kept for the preview, so that the screen doesn't jump as it grows.
  show_rows(
    rows[page.top..page.end],
    if page.is_last { max(2, page.end - page.top) } else { page.end - page.top },
  )
  if not page.is_last { ui.label("↓ Read on first.", style: alarm) }
  if rows.size > room
      and ui.is_pressed(:down, help: if page.is_last { "read again" } else { "read on" }) {
    app.bookmark.turn(lines, room)
  }

  if ui.is_pressed(:escape, help: "start this answer over") { app.start_over() }
}
