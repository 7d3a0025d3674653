// Draws the chart of the bay, and the table of rowing times.
import extra/tui { Frame, Style }
import ./chart { Harbor, rowing_minutes }
import ./palette { muted, plain, strong }

pub const width = 38
pub const height = 11
pub const table_height = 7

const coast: List<Text> = [
  "░░░░░░░░░░░░░░░░░░░░░░░░░░░░░░░░░░░░░░",
  "░░░░░░░░░░░░░░░░   ░░░░░░░░░░░░░░░░░░░",
  "░░░░░░░░░░░░           ░░░░     ░░░░░░",
  "░░░░░                             ░░░░",
  "░░                                 ░░░",
  "                                    ░░",
  "                                   ░░░",
  "                                  ░░░░",
  "  ░░░░                       ░░░░░░░░░",
  "░░░░░░░░░░░░          ░░░░░░░░░░░░░░░░",
  "  ░░░░░░░      ░░░░░░░░░░░░░░░░░░░░░░░",
]

const waves = [(2, 6), (13, 4), (23, 3), (18, 6), (27, 5), (13, 9)]

const land = Style { color: :green, dim: true }
const water = Style { color: :blue }

// Where each harbor's name starts.
table label_cell(harbor: Harbor) -> (Int, Int) {
  :ashwick  => (1, 2)
  :brackby  => (13, 0)
  :culver   => (28, 1)
  :dunlin   => (30, 8)
  :eelmouth => (16, 10)
  :fulmar   => (2, 9)
}

pub fn draw_coast(edit frame: Frame) {
  for row, line in coast { frame.put(0, row, line, land) }
  for (column, row) in waves { frame.put(column, row, "~", water) }
}

pub fn draw_harbors(edit frame: Frame) {
  for harbor in Harbor.all {
    (column, row) = label_cell(harbor)
    frame.put(column, row, " {harbor.title} ", strong)
    frame.put(harbor.column, harbor.row, "●", strong)
  }
}

// A frame that's narrower than the chart gets shorter names, so that it loses none of the times.
pub fn draw_rowing_table(edit frame: Frame, top: Int) {
  is_narrow = frame.columns < width
  (margin, name_width, cell_width) = if is_narrow { (0, 2, 3) } else { (1, 12, 4) }
  left = margin + name_width
  if not is_narrow { frame.put(margin, top, "Minutes' row", muted) }
  for index, from in Harbor.all {
    heading = from.title.first_bytes(cell_width - 1)
    frame.put(left + cell_width * index, top, heading.pad_start(cell_width), muted)
    frame.put(margin, top + 1 + index, from.title.first_bytes(name_width), plain)
    for column, to in Harbor.all {
      cell = if from == to { "·" } else { "{rowing_minutes(from, to)}" }
      frame.put(left + cell_width * column, top + 1 + index, cell.pad_start(cell_width), Style {
        dim: from == to,
      })
    }
  }
}
