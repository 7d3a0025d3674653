// Where an answer puts you, from the harbors that it mentions and any word of the sea.
import /src/chart { Harbor }
import /src/puzzle { Puzzle }

// How you stood to a harbor.
pub type Bearing = ashore | coming_or_going | on_course | short_of_it

// The word before a harbor's name gives its bearing.
pub table bearing_after(key: Str) -> Bearing {
  "to" or "for" or "left" or "leaving" => :coming_or_going
  "from" or "of" or "past" or "between" or "and" => :on_course
  "near" or "off" or "outside" or "toward" or "towards" => :short_of_it
  else                                 => :ashore
}

data Mention { harbor: Harbor, bearing: Bearing }

pub type GivenPlace { pub readonly is_at_sea: Bool = false, mentions: List<Mention> = [] }

pub fn GivenPlace.new() -> GivenPlace { GivenPlace {} }

pub fn GivenPlace.note_sea(edit self) { @is_at_sea = true }

// "Off Fulmar" is too vague, unless you've already said that you were at sea.
pub fn GivenPlace.note_harbor(edit self, harbor: Harbor, bearing: Bearing) {
  if bearing is :short_of_it and not @is_at_sea { fail Puzzle.vague }
  @mentions.push_unique(Mention { harbor, bearing })
}

// Returns the harbor that you were in, if any, once the whole answer has been read.
pub fn GivenPlace.harbor(self) -> Harbor? {
  // Someone who is "rowing from Culver to Dunlin" is in neither.
  if @is_at_sea {
    if @mentions.any(each => each.bearing is :ashore) { fail Puzzle.sea_and_harbor }
    return none
  }

  if @mentions.any(each => each.bearing is :coming_or_going) { fail Puzzle.coming_or_going }
  harbor = try @mentions.first()?.harbor
  if @mentions.any(each => each.harbor != harbor) { fail Puzzle.two_harbors }
  harbor
}
