// The screen for a survivor, on which the invented night and the real one play out side by side.
import extra/term_ui as ui
import extra/tui { Run, Style }
import ./app { App }
import ./chart_view
import ./palette { muted, officer, player, strong }
import ./route_view
import ./smuggling { Stop }
import ./story
import ./times { Minute, dawn, digits, dusk }

// Two minutes of the night pass in each tick, so the replay takes about ten seconds.
const tick = 40ms
const minutes_per_tick = 2

const gap = 2

data Panel { title: Text, stops: List<Stop>, style: Style }

fn chart(panel: Panel, now: Minute) {
  ui.label(panel.title, style: Style { ..panel.style, bold: true })
  ui.canvas(height: :fixed(chart_view.height), (edit frame) => {
    route_view.draw_night(edit frame, panel.stops, now, panel.style)
  })
}

fn stop_row(stop: Stop, style: Style) {
  until = if stop.span.until > stop.span.from { "–{digits(stop.span.until)}" } else { "" }
  ui.row(gap: 1, () => {
    ui.label("{digits(stop.span.from).pad_start(5)}{until}", style: muted, width: :fixed(11))
    ui.styled_text(
      [Run { text: stop.harbor.title, style }, Run { text: " {stop.note}" }],
      width: :fill,
    )
  })
}

fn Panel.stops_by(self, now: Minute) -> List<Stop> { @stops.filter(stop => stop.span.from <= now) }

fn side_by_side(panels: [Panel], now: Minute) {
  ui.row(
    height: :fill,
    gap: gap,
    () => for panel in panels {
      ui.column(width: :fill, () => {
        chart(panel, now)
        reached = panel.stops_by(now)
        ui.scroll_list(
          panel.title,
          reached.size,
          follows_end: true,
          at => stop_row(reached[at], panel.style),
        )
      })
    },
  )
}

fn stacked(panels: [Panel], now: Minute) {
  ui.scroll(
    "nights",
    () => for panel in panels {
      chart(panel, now)
      for stop in panel.stops_by(now) { stop_row(stop, panel.style) }
    },
  )
}

pub fn show(edit app: App, columns: Size) {
  entries = copy app.game.book.entries
  panels = [
    Panel { title: "The night you told", stops: story.stops(entries), style: player },
    Panel {
      title: "The night you had",
      stops: app.game.real.stops,
      style: Style { color: :magenta },
    },
  ]
  now = app.replay_minute

  ui.text("He shuts his notebook. “It could have happened. You may go.”", style: officer)

  // These share a row, since the lists of stays need the rest.
  var record = List<Text>()
  if app.game.opponent is :inspector {
    record.push("You beat the Inspector in {app.game.number} questions.")
  }

  if app.game.struck is not none { record.push("You changed your story once.") }
  if not record.is_empty() { ui.text(record.join(" "), style: strong) }

  if columns >= 2 * chart_view.width + gap {
    side_by_side(panels, now)
  } else {
    stacked(panels, now)
  }

  ui.text(story.review(entries), style: strong)
  if now < dawn and ui.every("replay", tick) {
    app.replay_minute = min(now + minutes_per_tick, dawn)
  }

  if ui.is_pressed(:char(' '), help: if now < dawn { "skip" } else { "watch again" }) {
    app.replay_minute = if now < dawn { dawn } else { dusk }
  }
}
