// Which screen is shown, and the parts that the screens share.
import extra/term_ui as ui
import ./app { App, random_night }
import ./chart_view
import ./ending_view
import ./interview_view
import ./notebook { Clash }
import ./palette { alarm, muted, officer, player, strong }
import ./questions { agenda }
import ./times { clock }
import ./wording { attribution, explanation, sentence }

// The narrowest that the text may be beside the chart.
const least_text_width = 36

fn title_bar(app: App, status: Str) {
  ui.row(() => {
    ui.label("An Alibi in the Fog", style: strong)
    ui.label(" · night {app.night}", style: muted)
    ui.spacer()
    ui.label(status, style: muted)
  })
}

// The rowing times matter more than the picture, so a short window shows just those.
fn chart_pane() {
  ui.canvas(width: :fixed(chart_view.width), (edit frame) => {
    has_room = frame.rows >= chart_view.height + chart_view.table_height
    if has_room {
      chart_view.draw_coast(edit frame)
      chart_view.draw_harbors(edit frame)
    }

    chart_view.draw_rowing_table(edit frame, if has_room { chart_view.height } else { 0 })
  })
}

fn beside_chart(edit prefers_chart: Bool, columns: Size, text: fn()) {
  is_narrow = columns < least_text_width + chart_view.width
  ui.row(height: :fill, gap: 2, () => {
    if not (is_narrow and prefers_chart) { ui.column(width: :fill, text) }
    if not is_narrow or prefers_chart { chart_pane() }
  })

  if is_narrow and ui.is_pressed(:tab, help: "chart") { prefers_chart = not prefers_chart }
}

fn briefing(edit app: App, columns: Size) {
  title_bar(app, "")
  real = app.game.real
  story = "Last night you landed forty wheels of untaxed {real.cheese} at {real.landing.harbor.title}. You've just sworn that you weren't there, and now the customs officer wants the whole story."
  beside_chart(edit app.prefers_chart, columns, () => ui.scroll("briefing", () => {
    ui.text("\n{story}\n\nMake it up, in short phrases:")
    ui.text(
      "  the Drowned Rat in Culver\n  until half past one\n  with Old Tom and my aunt",
      style: player,
    )
    ui.text(
      "\nHe accuses you only if your words and his sightings can't all be true. Leave time to row, and keep your names straight: each name is one person.\n\nYour answers fade. His notes won't."
    )
  }))

  if ui.is_pressed(:enter, help: "face him") { app.is_briefing = false }
  if ui.is_pressed(:char('q'), help: "quit") { ui.quit() }
}

fn accusation(edit app: App, clash: Clash, columns: Size) {
  title_bar(app, "Caught at question {app.game.number} of {agenda.size}")
  beside_chart(edit app.prefers_chart, columns, () => ui.scroll("accusation", () => {
    ui.text("\nHe puts down his pen.")
    ui.text("\n{attribution(clash.earlier)}", style: officer)
    ui.text("“{sentence(clash.earlier)}”", style: player)
    ui.text("\nAnd now you tell me:", style: officer)
    ui.text("“{sentence(clash.later)}”", style: player)
    ui.text("\n{explanation(clash)}", style: officer)
    ui.text("\nYou're under arrest. So is the cheese.", style: alarm)
  }))

  closing_keys(edit app)
}

fn closing_keys(edit app: App) {
  if ui.is_pressed(:char('r'), help: "retry this night") {
    app = App.new(app.night, is_briefing: false)
  }

  if ui.is_pressed(:char('n'), help: "new night") { app = App.new(random_night()) }
  if ui.is_pressed(:char('q'), help: "quit") { ui.quit() }
}

fn screen(edit app: App, columns: Size) {
  if app.is_briefing { return briefing(edit app, columns) }
  match copy app.game.stage {
    :asking(_, current) => {
      title_bar(app, "Question {app.game.number} of {agenda.size}")
      beside_chart(edit app.prefers_chart, columns, () => interview_view.conversation(app.game))
      interview_view.answer_box(edit app, current, columns)
    }
    :accused(clash) => accusation(edit app, clash, columns)
    :cleared => {
      title_bar(app, clock(app.replay_minute))
      ending_view.show(edit app, columns)
      closing_keys(edit app)
    }
  }
}

// This runs again after every key or timer, so the state changes only inside a handler.
pub fn show(edit app: App) {
  ui.with_size((columns, _) => screen(edit app, columns))
  ui.key_help()
}
