import ./times { Span }

test "the boat leaves one harbor and reaches the next, even if it's the same one" {
  (from, to) = (each(Harbor.all), each(Harbor.all))
  stops = [
    Stop { harbor: from, span: Span { from: 0, until: 10 }, note: "" },
    Stop { harbor: to, span: Span.at(70), note: "" },
  ]
  expect track(stops, 10).last() == Dot.of(from) and track(stops, 70).last() == Dot.of(to)
  expect track(stops, 40).last() != Dot.of(from) and track(stops, 40).last() != Dot.of(to)

  var frame = Frame.new((chart_view.width, chart_view.height))
  draw_night(edit frame, stops, 70, Style {})
  expect frame.text().lines()[to.row].char_list()[to.column] == '◆'
  expect Harbor.all.all(harbor => frame.text().contains(harbor.title))
}
