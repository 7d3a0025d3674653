// What the screen shows, and what each key does.
import extra/term_ui as ui
import ./chart_view

pub fn show() {
  ui.canvas(height: :fixed(chart_view.height), (edit frame) => chart_view.draw_bay(edit frame))
  ui.canvas((edit frame) => chart_view.draw_rowing_table(edit frame))
  if ui.is_pressed(:char('q'), help: "quit") { ui.quit() }
  ui.key_help()
}
