// A Session runs the view with no terminal.

test "the screen shows the chart and the rowing times" {
  var session = ui.Session.new((80, 24))
  screen = session.render((edit provider) => with ui.View = edit provider { show() }).text()
  expect screen.contains("░ Brackby ░")
  expect screen.contains("Culver        50  25   ·  20  35  50")
}
