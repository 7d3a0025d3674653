// Shows a text that's too long for its place a page at a time, so that its last page can't be
// reached without passing every other.

// A page needs a row of text, and one to say that more follows.
pub type Room = Int where it >= 2

// The rows from `top` up to `end`.
pub data Page { top: Size, end: Size, is_last: Bool }

// The player has turned past the first `top` of these rows.
pub type Bookmark { rows: List<Text> = [], top: Size = 0 }
  claim @top <= @rows.size

pub fn Bookmark.new() -> Bookmark { Bookmark {} }

// What was read of one text counts for no other.
pub spec fn Bookmark.rows_read(self, rows: [Text]) -> Int {
  if @rows == rows { @top } else { 0 }
}

pub fn Bookmark.page(self, rows: [Text], room: Room) -> Page {
  claim result.top <= @rows_read(rows)
  claim result.is_last == (result.end == rows.size)
  claim if result.is_last {
    0 <= result.end - result.top <= room
  } else {
    0 < result.end - result.top < room
  }

  claim if rows.size <= room { result.top == 0 and result.is_last }

  top = if rows.size > room and @rows == rows { @top } else { 0 }
  is_last = rows.size - top <= room
  Page { top, end: if is_last { rows.size } else { top + room - 1 }, is_last }
}

// Goes on to the next page, or from the last back to the first.
pub fn Bookmark.turn(edit self, rows: [Text], room: Room) {
  claim {
    shown = (old self).page(rows, room)
    @rows_read(rows) == if shown.is_last { 0 } else { shown.end }
  }

  page = @page(rows, room)
  self = Bookmark { rows, top: if page.is_last { 0 } else { page.end } }
}
