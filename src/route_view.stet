// Draws a night's route on the chart, as far as it had got by some minute.
import extra/tui { Frame, Style }
import ./chart { Harbor }
import ./chart_view
import ./smuggling { Stop }
import ./times { Minute }

// The wake is drawn in braille, whose cells are two dots wide and four tall.
const blank_braille = 0x2800
const dot_bits: [[u32; 2]; 4] = [[0x01, 0x08], [0x02, 0x10], [0x04, 0x20], [0x40, 0x80]]

data Dot { x: Int, y: Int }

fn Dot.of(harbor: Harbor) -> Dot { Dot { x: 2 * harbor.column + 1, y: 4 * harbor.row + 2 } }

fn Dot.cell(self) -> (Int, Int) { (@x / 2, @y / 4) }

fn Dot.toward(self, goal: Dot, part: Int, whole: Int) -> Dot {
  Dot { x: @x + (goal.x - @x) * part / whole, y: @y + (goal.y - @y) * part / whole }
}

const middle_of_bay = Dot { x: chart_view.width, y: 2 * chart_view.height }

// Returns the dots from one harbor to the next. A trip that returns to its harbor goes a little way
// out and back.
fn crossing(from: Harbor, to: Harbor) -> List<Dot> {
  start = Dot.of(from)
  end = if from == to { start.toward(middle_of_bay, 1, 2) } else { Dot.of(to) }
  steps = max((end.x - start.x).abs(), (end.y - start.y).abs()) / 2
  dots = List.filled_by(steps + 1, step => start.toward(end, step, steps))
  if from == to { dots + dots.reversed() } else { dots }
}

// Returns the boat's track up to this minute. Each crossing takes all the time that there is for
// it.
fn track(stops: [Stop], now: Minute) -> List<Dot> {
  var dots: List<Dot> = [Dot.of(stops[0].harbor)]
  for at in 1..stops.size {
    (left, reached) = (stops[at - 1], stops[at])
    if now <= left.span.until { break }
    leg = crossing(left.harbor, reached.harbor)
    elapsed = min(now, reached.span.from) - left.span.until
    dots.extend(leg[..leg.size * elapsed / (reached.span.from - left.span.until)])
  }

  dots
}

// The stops are in order, with time between them. There's at least one, since you're seen at dusk.
pub fn draw_night(edit frame: Frame, stops: [Stop], now: Minute, style: Style) {
  chart_view.draw_coast(edit frame)
  dots = track(stops, now)
  var cells = Map<(Int, Int), u32>()
  for dot in dots {
    cells.get_or_insert(dot.cell(), blank_braille) |= dot_bits[dot.y % 4][dot.x % 2]
  }

  for (column, row), code in cells {
    frame.put(column, row, "{Char.of(code) else panic("braille is valid Unicode")}", style)
  }

  chart_view.draw_harbors(edit frame)
  for stop in stops.filter(stop => stop.span.from <= now) {
    frame.put(stop.harbor.column, stop.harbor.row, "●", style)
  }

  (column, row) = dots[dots.size - 1].cell()
  frame.put(column, row, "◆", Style { ..style, bold: true })
}
