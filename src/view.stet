// Which screen is shown, and the parts that the screens share.
import extra/term_ui as ui
import ./app { App, random_night }
import ./chart_view
import ./draft { Draft }
import ./ending_view
import ./holes { most_spare_minutes }
import ./inspector { longest_stay }
import ./interview { Interview, Opponent }
import ./interview_view
import ./notebook { Clash }
import ./palette { alarm, muted, officer, player, strong }
import ./questions { agenda }
import ./times { clock }
import ./wording { attribution, explanation, sentence, strike_notice }

// The narrowest that the text may be beside the chart.
const least_text_width = 36
const chart_gap = 2
const title_rows = 1

fn is_narrow(columns: Size) -> Bool { columns < least_text_width + chart_view.width }

fn text_width(columns: Size) -> Size {
  if is_narrow(columns) { columns } else { columns - chart_view.width - chart_gap }
}

const game_name = "An Alibi in the Fog"

// The Inspector is always named, so the game's name and then the night give way if `room` is short.
fn inspectors_title(night: Str, room: Int) {
  name = Opponent.inspector.title
  both = "{game_name} · {name}"
  title = if both.char_count() + night.char_count() < room {
    both
  } else {
    wording.capitalized(name)
  }

  ui.label(title, style: strong, width: :fixed(title.char_count()))
  ui.label(if title.char_count() + night.char_count() < room { night } else { " " }, style: muted)
}

fn title_bar(app: App, status: Str, columns: Size) {
  night = " · night {app.night}"
  ui.row(() => {
    if app.game.opponent is :inspector {
      inspectors_title(night, columns - status.char_count())
    } else {
      ui.label(game_name, style: strong)
      ui.label(night, style: muted)
    }

    ui.spacer()
    ui.label(status, style: muted)
  })
}

// Returns the words that follow "question" in the title line.
fn progress(game: Interview) -> Text {
  match game.opponent {
    :officer => "{game.number} of {agenda.size}"
    :inspector =>
      "{game.number}, {holes.find(game.book.entries).size.with_noun("hole", "holes")} left"
  }
}

// The rowing times matter more than the picture, so a short window shows just those.
fn chart_pane() {
  ui.canvas(width: :fixed(chart_view.width), (edit frame) => {
    has_room = frame.rows >= chart_view.height + chart_view.table_height
    if has_room {
      chart_view.draw_coast(edit frame)
      chart_view.draw_harbors(edit frame)
    }

    chart_view.draw_rowing_table(edit frame, if has_room { chart_view.height } else { 0 })
  })
}

fn beside_chart(edit prefers_chart: Bool, columns: Size, text: fn()) {
  ui.row(height: :fill, gap: chart_gap, () => {
    if not (is_narrow(columns) and prefers_chart) { ui.column(width: :fill, text) }
    if not is_narrow(columns) or prefers_chart { chart_pane() }
  })

  if is_narrow(columns) and ui.is_pressed(:tab, help: "chart") { prefers_chart = not prefers_chart }
}

fn officers_rules(story: Str) {
  ui.text("\n{story} the customs officer wants the whole story.\n\nMake it up, in short phrases:")
  ui.text(
    "  the Drowned Rat in Culver\n  until half past one\n  with Old Tom and my aunt",
    style: player,
  )
  ui.text(
    "\nHe accuses you only if your words and his sightings can't all be true. Leave time to row, and keep your names straight: each name is one person.\n\nYour answers fade. His notes won't."
  )
}

fn inspectors_rules(story: Str) {
  ui.text("\n{story} the Inspector wants the whole night. Make it up, in short phrases.")
  ui.text(
    "\nMore than {most_spare_minutes} minutes in no harbor, not counting the row, is a hole. Fill each with a stay ashore and someone new:"
  )
  ui.text("  Culver from 11 until 12 with Ann", style: player)
  ui.text("No stay may last over {longest_stay} minutes, and he goes back over every one.")
  ui.text(
    "\nHe accuses you only if your words and his sightings can't all be true. Leave time to row, and keep your names straight: each name is one person."
  )
}

fn briefing(edit app: App, columns: Size) {
  title_bar(app, "", columns)
  (real, opponent) = (app.game.real, app.game.opponent)
  story = "Last night you landed forty wheels of untaxed {real.cheese} at {real.landing.harbor.title}. You've just sworn that you weren't there, and now"
  beside_chart(edit app.prefers_chart, columns, () => ui.scroll("briefing", () => match opponent {
    :officer => officers_rules(story)
    :inspector => inspectors_rules(story)
  }))

  if ui.is_pressed(:enter, help: "face him") {
    (app.is_briefing, app.prefers_chart) = (false, false)
  }

  if ui.is_pressed(:char('i'), help: "send for {opponent.other().title}") {
    app = App.new(app.night, opponent.other())
  }

  if ui.is_pressed(:char('q'), help: "quit") { ui.quit() }
  ui.key_help()
}

// The interview's help can't just take the rows that it needs, since the keys that it lists depend
// on the room that it leaves.
table rows_for_help(columns: Size) -> Size {
  0..=28  => 4
  29..=41 => 3
  42..=69 => 2
  else    => 1
}

fn questioning(edit app: App, current: Draft, columns: Size, rows: Size) {
  help_rows = rows_for_help(columns)
  width = text_width(columns)
  if interview_view.preview_room(app.game, width, rows - title_rows - help_rows) is some(room) {
    title_bar(app, "Question {progress(app.game)}", columns)
    beside_chart(
      edit app.prefers_chart,
      columns,
      () => interview_view.conversation(app.game, width),
    )
    interview_view.answer_box(edit app, current, columns, room)
    ui.column(height: :fixed(help_rows), () => ui.key_help())
  } else {
    ui.text("The window is too small. Enlarge it to go on.", style: alarm)
    ui.key_help()
  }

  if ui.is_pressed(:char('q'), mods: :ctrl, help: "quit") { ui.quit() }
}

fn accusation(edit app: App, clash: Clash, columns: Size) {
  title_bar(app, "Caught at question {progress(app.game)}", columns)
  offer = app.game.offer()

  // A second arrest scrolls under its own name, so that it starts from its top.
  (name, opening) = match app.game.struck_in_vain() {
    some(question) => ("second accusation", "{strike_notice(question)} It isn't enough.")
    none => ("accusation", "He puts down his pen.")
  }

  beside_chart(edit app.prefers_chart, columns, () => ui.scroll(name, () => {
    ui.text("\n{opening}")
    ui.text("\n{attribution(clash.earlier)}", style: officer)
    ui.text("“{sentence(clash.earlier)}”", style: player)
    ui.text("\nAnd now you tell me:", style: officer)
    ui.text("“{sentence(clash.later)}”", style: player)
    ui.text("\n{explanation(clash)}", style: officer)
    ui.text("\nYou're under arrest. So is the cheese.", style: alarm)
    if offer is :too_long_at_sea { ui.text("He won't trade that stay for so long at sea.") }
  }))

  if offer is :strike(_) and ui.is_pressed(:char('x'), mods: :ctrl, help: "change my story") {
    app.change_story()
  }

  closing_keys(edit app)
}

// These take Ctrl, since the player may still be typing when the verdict comes.
fn closing_keys(edit app: App) {
  if ui.is_pressed(:char('r'), mods: :ctrl, help: "retry this night") {
    app = App.new(app.night, app.game.opponent, is_briefing: false)
  }

  if ui.is_pressed(:char('n'), mods: :ctrl, help: "new night") {
    app = App.new(random_night(), app.game.opponent)
  }

  if ui.is_pressed(:char('q'), mods: :ctrl, help: "quit") { ui.quit() }
  ui.key_help()
}

fn screen(edit app: App, columns: Size, rows: Size) {
  if app.is_briefing { return briefing(edit app, columns) }
  match copy app.game.stage {
    :asking(_, current) => questioning(edit app, current, columns, rows)
    :accused(clash) => accusation(edit app, clash, columns)
    :cleared => {
      title_bar(app, clock(app.replay_minute), columns)
      ending_view.show(edit app, columns)
      closing_keys(edit app)
    }
  }
}

// This runs again after every key or timer, so the state changes only inside a handler.
pub fn show(edit app: App) {
  ui.with_size((columns, rows) => screen(edit app, columns, rows))
}
