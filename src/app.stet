// The state of the whole program: which screen is up, the interview, and what's being typed.
import ./draft { Draft }
import ./interview { Interview, Opponent, is_judged }
import ./paging { Bookmark, Page }
import ./times { Minute, dusk }

pub type App {
  pub readonly night: Int,  // The interview's seed.
  pub readonly game: Interview,
  pub is_briefing: Bool,
  pub typed: Text = "",
  // The answer that he last objected to, so that the objection stands out until it's edited.
  pub readonly refused: Text? = none,
  // How much of a long preview has been read.
  pub bookmark: Bookmark,
  // A narrow window has room for the conversation or the chart, but not both.
  pub prefers_chart: Bool = false,
  // How far the closing replay has got.
  pub replay_minute: Minute = dusk,
}

pub fn App.new(night: Int, opponent: Opponent = :officer, is_briefing: Bool = true) -> App {
  App { night, game: Interview.new(night, opponent), is_briefing, bookmark: Bookmark.new() }
}

pub fn random_night() -> Int { 1 + Random.below(99_999) }

// Returns the statement that the screen shows for what's been typed, or fails with his objection.
pub fn App.preview(self) -> Draft { @game.preview(@typed.trim()) }

// Gives him what's been typed, unless there's more of its preview after the page that's on screen.
// If he objects, it stays to be corrected.
pub fn App.submit(edit self, page: Page) {
  claim if page.is_last and (old self).preview() returns shown {
    if shown.next_blank() is none and shown.entry(old @game.number) is some(entry) {
      is_judged(entry, old @game.book.entries, @game.book.entries, @game.stage)
    } else {
      @game.stage is :asking(_, _) and @game.book.entries == old @game.book.entries
    }
  } else {
    identical(@game, old @game) and @typed == old @typed
  }

  if not page.is_last { return }
  @game.answer(@typed.trim()) catch _ {
    @refused = @typed
    return
  }

  @listen()
}

pub fn App.start_over(edit self) {
  @game.start_over()
  @listen()
}

pub fn App.change_story(edit self) {
  @game.change_story()
  @listen()
}

// Clears the answer away, and the chart too if it would hide what he says next.
fn App.listen(edit self) {
  (@typed, @refused, @bookmark, @prefers_chart) = ("", none, Bookmark.new(), false)
}
