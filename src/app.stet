// The state of the whole program: which screen is up, the interview, and what's being typed.
import ./interview { Interview }
import ./paging { Bookmark }
import ./times { Minute, dusk }

pub type App {
  pub readonly night: Int,  // The interview's seed.
  pub readonly game: Interview,
  pub is_briefing: Bool,
  pub typed: Text = "",
  // The answer that he last objected to, so that the objection stands out until it's edited.
  pub readonly refused: Text? = none,
  // How much of a long preview has been read.
  pub bookmark: Bookmark,
  // A narrow window has room for the conversation or the chart, but not both.
  pub prefers_chart: Bool = false,
  // How far the closing replay has got.
  pub replay_minute: Minute = dusk,
}

pub fn App.new(night: Int, is_briefing: Bool = true) -> App {
  App { night, game: Interview.new(night), is_briefing, bookmark: Bookmark.new() }
}

pub fn random_night() -> Int { 1 + Random.below(99_999) }

// Gives him what's been typed. If he objects, it stays to be corrected.
pub fn App.submit(edit self) {
  @game.answer(@typed.trim()) catch _ {
    @refused = @typed
    return
  }

  (@typed, @refused, @bookmark) = ("", none, Bookmark.new())
}

pub fn App.start_over(edit self) {
  @game.start_over()
  (@typed, @refused, @bookmark) = ("", none, Bookmark.new())
}
